part of packed

pub proof fn holds_some(bytes: [u8], width: Width, numbers: [Int], from: Int, to: Int) {
  require holds(bytes, width, numbers), 0 <= from <= to <= numbers.size
  claim 0 <= width * from <= width * to <= bytes.size
    and holds(bytes[width * from..], width, numbers[from..to])
}

pub proof fn holds_none(bytes: [u8], width: Width) { claim holds(bytes, width, []) }

pub proof fn holds_one(bytes: [u8], width: Width, numbers: [Int], at: Int) {
  require holds(bytes, width, numbers), 0 <= at < numbers.size
  claim number_at(bytes, width, width * at) == numbers[at]
}

// Copying one list's bytes to the end of another's joins their numbers.
pub proof fn holds_both(
  before: [u8],
  more: [u8],
  after: [u8],
  width: Width,
  first: [Int],
  second: [Int],
) {
  spec middle = width * first.size

  require holds(before, width, first), holds(more, width, second), after.size == before.size
  require middle + width * second.size <= after.size, width * second.size <= more.size
  require every i in 0..middle { after[i] == before[i] }
  require every i in middle..middle + width * second.size { after[i] == more[i - middle] }

  claim holds(after, width, first + second)
}
