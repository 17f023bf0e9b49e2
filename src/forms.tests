const pairs = Form.array(Array { head: 3, size: 2 })

test "a head's words have their own fields, and the elements share theirs" {
  expect List.filled_by(8, offset => pairs.field_at(offset)) == [0, 1, 2, 3, 4, 3, 4, 3]
  expect [2, 4, 8].map(length => pairs.field_count(length)) == [2, 4, 5]
  expect pairs.stride_of(each(0..3)) > dump.max_words and pairs.stride_of(each(3, 4)) == 2
}

test "a neighbor is in the same head, or the same element" {
  expect List.filled_by(5, field => pairs.neighbor(field, -1)) == [none, 0, 1, none, 3]
  expect List.filled_by(5, field => pairs.neighbor(field, 1)) == [1, 2, none, 4, none]
}

test "going through the fields visits each word of a block once" {
  (head, size, length) = (u32(each(0..5)), u32(each(1..5)), each(1..12))
  form = each(Form.record, Form.array(Array { head, size }))
  var offsets = List<Int>()
  for field in 0..form.field_count(length) {
    expect field < length
    for offset in field..length by form.stride_of(field) {
      offsets.push(offset)
      expect form.field_at(offset) == field
    }
  }

  expect offsets.sorted() == List.filled_by(length, offset => offset)
}

test "the largest head and size don't overflow" {
  form = Form.array(Array { head: each(1, 0xffff_ffff), size: 0xffff_ffff })
  expect form.field_count(1 << 30) == 1 << 30 and form.field_at(1 << 30) == 1 << 30
}

test "an --array has a type, and then a head and a size, or none" {
  expect Declaration.read("0x19:3:02") == Declaration { type_number: 25, form: pairs }
  expect Declaration.read("0:none") == Declaration { type_number: 0, form: :record }
  text = each("4294967295:4294967295:4294967295", "1:0:1", "7:none")
  expect Declaration.read(text).map(it => "{it}") == text
}

test "an --array is refused if it isn't TYPE:HEAD:SIZE or TYPE:none, with numbers in range" {
  expect Declaration.read(each("", "1", "1:", "1:2", "1:2:", ":2:3", "1::3", "1:2:3:", "1:2:3:4"))
    is none
  expect Declaration.read(each("none", "none:none", "1:None", "1:none:", "1:none:2", "1:2:none"))
    is none
  expect Declaration.read(each("1:2:0", "1:2:0x0", "-1:2:3", "1:+2:3", "1: 2:3", "0X1:2:3")) is none
  expect Declaration.read(each("0x100000000:2:3", "1:4294967296:3", "1:2:0x100000001")) is none
}

fn guessed(head: u32, size: ElementSize) -> Form { :array(Array { head, size, is_guessed: true }) }

test "a guess takes three different lengths, in any order" {
  expect guess([4]) == :record and guess([4, 4, 4]) == :record and guess([6, 4, 6, 4]) == :record
  expect guess([13, 3, 7, 3]) == guessed(3, 2)
  expect guess([22, 16, 1, 31]) == guessed(1, 3)
  expect guess([5, 7, 9, 10]) == guessed(5, 1)
}

test "a type that's named is never guessed" {
  plan = Plan.of(
    [Declaration { type_number: 1, form: pairs }, Declaration { type_number: 2, form: :record }],
    guesses: true,
  )
  expect [u32(1), 2, 3].map(number => plan.form_for(number, [1, 2, 3]))
    == [pairs, :record, guessed(1, 1)]
  expect Plan {}.form_for(3, [1, 2, 3]) == :record
}
