test "a field's name has a type and an offset, and a plus sign for a place in an element" {
  expect FieldName.read("0x19:03") == FieldName { type_number: 25, offset: 3 }
  expect FieldName.read("1:0xa+") == FieldName { type_number: 1, offset: 10, is_place: true }
  text = each("0:0", "0:0+", "4294967295:4294967295", "4294967295:4294967295+")
  expect FieldName.read(text).map(it => "{it}") == text
}

test "a field's name is refused if it isn't TYPE:WORD or TYPE:WORD+, with 32-bit numbers" {
  expect FieldName.read(each("", "1", "1+", "1:", ":2", "1::2", "1:2:", "1:2:3", "1:2,1:3")) is none
  expect FieldName.read(each("1:+", "1:2++", "1:+2", "+1:2", "1+:2", "1:2+3", "1:0x+")) is none
  expect FieldName.read(each("-1:2", "1:-2", "1: 2", "1:2 +", "1:2+ ", "0X1:2", "1:none")) is none
  expect FieldName.read(each("0x100000000:2", "1:4294967296", "1:4294967296+")) is none
}
