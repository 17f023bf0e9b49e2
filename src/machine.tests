test "a span is one number or a range" {
  expect Span.read("0xffffffff") == Span { low: 0xffff_ffff, high: 0xffff_ffff }
  expect Span.read("16-0x20") == Span { low: 16, high: 32 }
  expect Span.read(each("", "-1", "1-", "2-1", "1-2-3", "0x100000000")) is none
}

test "null is 0, or anything in a span" {
  machine = Machine { nulls: [Span { low: 5, high: 6 }, Span { low: 9, high: 9 }] }
  expect List.filled_by(12, i => u32(i)).filter(word => machine.is_null(word)) == [0, 5, 6, 9]
}
