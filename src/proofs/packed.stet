part of packed

proof fn one_is_raised(
  before: [u8],
  after: [u8],
  width: Width,
  numbers: [Int],
  position: Int,
  more: u32,
) {
  spec at = width * position

  require holds(before, width, numbers),
    0 <= position < numbers.size,
    0 <= at,
    at + 4 <= before.size
  require numbers[position] + more < limit_of(width), after.size == before.size
  require after.load_le32(at) == before.load_le32(at) + more
  require every i in 0..after.size { at <= i < at + 4 or after[i] == before[i] }

  claim 0 <= numbers[position]
    and holds(after, width, numbers.with_item_at(position, numbers[position] + more))

  unfold holds(before, width, numbers)
  prove number_at(before, width, at) == numbers[position]
  prove number_at(after, width, at) == numbers[position] + more by { cases width }
  prove every i in 0..after.size { at <= i < at + width or after[i] == before[i] } by {
    cases width
  }

  prove every j in 0..numbers.size {
    j == position or number_at(after, width, width * j) == number_at(before, width, width * j)
  } by {
    cases width
  }

  unfold holds(after, width, numbers.with_item_at(position, numbers[position] + more))
}

pub proof fn holds_some(bytes: [u8], width: Width, numbers: [Int], from: Int, to: Int) {
  require holds(bytes, width, numbers), 0 <= from <= to <= numbers.size
  claim 0 <= width * from <= width * to <= bytes.size
    and holds(bytes[width * from..], width, numbers[from..to])

  unfold holds(bytes, width, numbers)
  prove 0 <= width * from <= width * to <= bytes.size by { cases width }
  prove every i in 0..to - from {
    number_at(bytes[width * from..], width, width * i) == numbers[from + i]
  } by {
    prove number_at(bytes, width, width * (from + i)) == numbers[from + i]
    cases width
  }

  unfold holds(bytes[width * from..], width, numbers[from..to])
}

pub proof fn holds_none(bytes: [u8], width: Width) {
  claim holds(bytes, width, [])

  unfold holds(bytes, width, [])
}

pub proof fn holds_one(bytes: [u8], width: Width, numbers: [Int], at: Int) {
  require holds(bytes, width, numbers), 0 <= at < numbers.size
  claim number_at(bytes, width, width * at) == numbers[at]

  unfold holds(bytes, width, numbers)
}

// Copying one list's bytes to the end of another's joins their numbers.
pub proof fn holds_both(
  before: [u8],
  more: [u8],
  after: [u8],
  width: Width,
  first: [Int],
  second: [Int],
) {
  spec middle = width * first.size

  require holds(before, width, first), holds(more, width, second), after.size == before.size
  require middle + width * second.size <= after.size, width * second.size <= more.size
  require every i in 0..middle { after[i] == before[i] }
  require every i in middle..middle + width * second.size { after[i] == more[i - middle] }

  claim holds(after, width, first + second)

  prove every i, number in first + second { number_at(after, width, width * i) == number } by {
    if i < first.size {
      holds_one(before, width, first, i)
    } else {
      holds_one(more, width, second, i - first.size)
    }

    cases width
  }

  unfold holds(after, width, first + second)
}
