// A list of numbers, each in as few bytes as the largest might need.

// The bytes end with this many spare ones, so that a fixed number can be read at any item.
pub const spare_bytes = 32

pub type Width = Int where 1 <= it <= 4

pub type Packed { pub readonly bytes: List<u8>, pub readonly width: Width }

pub fn width_for(largest: u32) -> Width { max(largest.bit_width().ceil_div(8), 1) }

// The numbers fit in the width.
pub fn Packed.of(numbers: [u32], width: Width) -> Packed {
  var bytes = List.filled(width * numbers.size + spare_bytes, u8(0))

  // Each number overwrites the last one's high bytes, which are zeros.
  for i, number in numbers { bytes.store_le32(width * i, number) }
  Packed { bytes, width }
}

// Returns the number that starts at this byte.
pub inline fn item(bytes: [u8], width: Width, at: Int) -> u32 {
  bytes.load_le32(at) & (u32.max_value() >> (32 - 8 * width))
}

pub inline fn Packed.at(self, position: Int) -> u32 { item(@bytes, @width, @width * position) }

// Returns the first position from `from` up to `end` whose number is from `low` to `high`.
pub fn Packed.find_between(self, from: Size, end: Size, low: u32, high: u32) -> Int? {
  require low <= high

  (bytes, width) = (@bytes[..@width * end + 4], @width)
  var at = width * from
  while at + 4 < bytes.size {
    if item(bytes, width, at) -% low <= high - low { return at / width }
    at += width
  }

  none
}

// The sum has to fit in the width.
pub inline fn Packed.add_to(edit self, position: Int, more: u32) {
  @bytes.store_le32(@width * position, @bytes.load_le32(@width * position) + more)
}
