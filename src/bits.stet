// Bitmaps, in which bit i is bit i % 8 of byte i / 8.

import masks

// The most bytes that `positions` takes, so that each position fits in 16 bits.
pub const most_bytes = 8192

pub inline fn has(bitmap: [u8], at: Int) -> Bool { (bitmap[at >> 3] >> (at & 7)) & 1 == 1 }
pub inline fn set(edit bitmap: [u8], at: Int) { bitmap[at >> 3] |= u8(1) << (at & 7) }
pub inline fn clear(edit bitmap: [u8], at: Int) { bitmap[at >> 3] &= ~(u8(1) << (at & 7)) }

// There has to be a set bit at `from` or after it.
pub fn next_set(bitmap: [u8], from: Int) -> Int {
  var at = from
  while bitmap[at >> 3] >> (at & 7) == 0 { at = (at | 7) + 1 }
  at + (bitmap[at >> 3] >> (at & 7)).trailing_zeros()
}

const positions_by_byte: List<[u16; 8]> = List.filled_by(256, positions_in)

fn positions_in(byte: Int) -> [u16; 8] {
  var found = [u16(0); 8], count = 0
  for bit in 0..8 {
    if (byte >> bit) & 1 == 0 { continue }
    found[count] = u16(bit)
    count += 1
  }

  found
}

// Lists the bits that are set at the start of `found`, and returns how many there are. No branch
// depends on the bits, so a loop over the list is much faster than one that tests each of them.
pub simd fn positions(bitmap: [u8], edit found: [u16]) -> Size {
  require bitmap.size <= most_bytes, found.size >= 8 * bitmap.size
  claim result <= 8 * bitmap.size

  var count: Size = 0, base = [u16(0); 8]
  for i in 0..bitmap.size {
    byte = bitmap[i]
    row = positions_by_byte[Int(byte)]
    for k in 0..8 { found[count + k] = row[k] +% base[k] }
    for k in 0..8 { base[k] = base[k] +% 8 }
    count += byte.count_ones()
  }

  count
}

// The bitmap's size is a multiple of 8.
pub simd fn count_set(bitmap: [u8]) -> Int {
  var total = 0
  for i in 0..bitmap.size / 8 { total += bitmap.load_le64(8 * i).count_ones() }
  total
}

// Lists the first `most` bits that are set. The bitmap's size is a multiple of 8.
pub simd fn first_positions(bitmap: [u8], most: Int) -> List<u32> {
  var found = List<u32>()
  for i in 0..bitmap.size / 8 {
    var rest = bitmap.load_le64(8 * i)
    while rest != 0 {
      if found.size == most { return found }
      found.push(u32(64 * i + masks.first_set_bit(rest)))
      rest = masks.clear_first_set_bit(rest)
    }
  }

  found
}
