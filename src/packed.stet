// A list of numbers, each in as few bytes as the largest might need.

part proofs/packed

// The bytes end with this many spare ones, so that a fixed number can be read at any item.
pub const spare_bytes = 32

pub type Width = Int where 1 <= it <= 4

pub type Packed {
  pub readonly bytes: List<u8>,
  pub readonly width: Width,
  pub readonly numbers: ProofOnly<List<Int>>,
}
  claim @bytes.size == @width * @numbers.size + spare_bytes
  claim holds(@bytes, @width, @numbers)

// The number that starts at this byte.
pub spec fn number_at(bytes: [u8], width: Width, at: Int) -> Int {
  byte_at(bytes, at)
    + (if width > 1 { 0x100 * byte_at(bytes, at + 1) } else { 0 })
    + (if width > 2 { 0x1_0000 * byte_at(bytes, at + 2) } else { 0 })
    + (if width > 3 { 0x100_0000 * byte_at(bytes, at + 3) } else { 0 })
}

spec fn byte_at(bytes: [u8], at: Int) -> Int { bytes.get(at) else 0 }

// Whether the bytes begin with these numbers.
pub spec fn holds(bytes: [u8], width: Width, numbers: [Int]) -> Bool {
  opaque

  width * numbers.size <= bytes.size
    and every i, number in numbers { number_at(bytes, width, width * i) == number }
}

// The least number that doesn't fit.
pub spec fn limit_of(width: Width) -> Int {
  if width == 1 {
    0x100
  } else if width == 2 {
    0x1_0000
  } else if width == 3 {
    0x100_0000
  } else {
    1 << 32
  }
}

pub fn width_for(largest: u32) -> Width {
  claim largest < limit_of(result)

  if largest < 0x100 {
    1
  } else if largest < 0x1_0000 {
    2
  } else if largest < 0x100_0000 {
    3
  } else {
    4
  }
}

pub fn Packed.of(numbers: [u32], width: Width) -> Packed {
  proved require every number in numbers { number < limit_of(width) }
  claim result.width == width and result.numbers == numbers

  var bytes = List.filled(width * numbers.size + spare_bytes, u8(0))

  // Each number overwrites the last one's high bytes, which are zeros.
  for i, number in numbers { bytes.store_le32(width * i, number) }

  Packed { bytes, width, numbers: proof_only(numbers) }
}

// Returns the number that starts at this byte.
pub inline fn item(bytes: [u8], width: Width, at: Int) -> u32 {
  claim result == number_at(bytes, width, at)

  bytes.load_le32(at) & (u32.max_value() >> (32 - 8 * width))
}

pub inline fn Packed.at(self, position: Int) -> u32 {
  claim if 0 <= position < @numbers.size { result == @numbers[position] }

  item(@bytes, @width, @width * position)
}

// Returns the first position from `from` up to `end` whose number is from `low` to `high`.
pub fn Packed.find_between(self, from: Size, end: Size, low: u32, high: u32) -> Int? {
  require low <= high, @width * end + spare_bytes <= @bytes.size
  claim if result is some(at) { from <= at < end and low <= @numbers[at] <= high }
  claim every at in from..(result else end) { not low <= @numbers[at] <= high }

  (bytes, width) = (@bytes[..@width * end + 4], @width)
  var at = width * from
  spec var position = Int(from)
  while at + 4 < bytes.size {
    invariant from <= position and at == width * position and (position <= end or position == from)

    prove position < end and at / width == position

    if item(bytes, width, at) -% low <= high - low { return at / width }
    at += width
    spec position += 1
  }

  none
}

pub inline fn Packed.add_to(edit self, position: Int, more: u32) {
  proved require 0 <= position < @numbers.size and @numbers[position] + more < limit_of(@width)
  claim @width == old @width
  claim @numbers == (old @numbers).with_item_at(position, (old @numbers)[position] + more)

  @bytes.store_le32(@width * position, @bytes.load_le32(@width * position) + more)
  @numbers = proof_only(@numbers.with_item_at(position, @numbers[position] + more))
}
