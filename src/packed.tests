test "numbers come back as they went in, and adding to one leaves the rest" (
  any: List<u32>,
  shift: u8,
) {
  largest = u32.max_value() >> Int(shift % 32)
  var numbers = any.map(number => number & largest) + [0, largest]
  var list = Packed.of(numbers, width_for(largest))
  for i in 0..numbers.size by 2 {
    list.add_to(i, largest - numbers[i])
    numbers[i] = largest
  }

  expect List.filled_by(numbers.size, i => list.at(i)) == numbers
}

expect [u32(0), 0xff, 0x100, 0xff_ffff, 0x100_0000].map(width_for) == [1, 1, 2, 3, 4]
