test "numbers come back as they went in, and adding to one leaves the rest" (
  any: List<u32>,
  shift: u8,
) {
  largest = u32.max_value() >> Int(shift % 32)
  var numbers = any.map(number => number & largest) + [0, largest]
  var list = Packed.of(numbers, width_for(largest))
  for i in 0..numbers.size by 2 {
    list.add_to(i, largest - numbers[i])
    numbers[i] = largest
  }

  expect List.filled_by(numbers.size, i => list.at(i)) == numbers
}

test "a number in a range is found, among those asked about" {
  list = Packed.of([5, 9, 4, 7, 8, 6], each(1, 2, 3, 4))
  expect list.find_between(0, 6, 5, 7) == 0 and list.find_between(1, 6, 5, 7) == 3
  expect list.find_between(4, 6, 5, 7) == 5 and list.find_between(4, 5, 5, 7) is none
}

expect [u32(0), 0xff, 0x100, 0xff_ffff, 0x100_0000].map(width_for) == [1, 1, 2, 3, 4]
