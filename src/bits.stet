// Bitmaps, in which bit i is bit i % 8 of byte i / 8.

part proofs/bits

import masks

// The most bytes that `positions` takes, so that each position fits in 16 bits.
pub const most_bytes = 8192

pub spec fn is_set(bitmap: [u8], at: Int) -> Bool {
  0 <= at < 8 * bitmap.size and has_bit(bitmap[at / 8], at % 8)
}

// How many of the bits before this one are set.
pub spec fn rank(bitmap: [u8], at: Int) -> Int {
  claim 0 <= result <= max(at, 0)

  if at <= 0 { 0 } else { rank(bitmap, at - 1) + Int(is_set(bitmap, at - 1)) }
}

// Whether `found` has just the set bits before `end`, in order.
pub spec fn lists(bitmap: [u8], end: Int, found: [u16]) -> Bool {
  found.size == rank(bitmap, end)
    and (every i, at in found { at < end and is_set(bitmap, at) and rank(bitmap, at) == i })
    and every at in 0..end {
      if is_set(bitmap, at) {
        rank(bitmap, at) < found.size and found[rank(bitmap, at)] == at
      }
    }
}

pub inline fn has(bitmap: [u8], at: Int) -> Bool {
  claim result == is_set(bitmap, at)

  (bitmap[at >> 3] >> (at & 7)) & 1 == 1
}

pub inline fn set(edit bitmap: [u8], at: Int) {
  claim every i: Int { is_set(bitmap, i) == (i == at or is_set(old bitmap, i)) }

  bitmap[at >> 3] |= u8(1) << (at & 7)
}

pub inline fn clear(edit bitmap: [u8], at: Int) {
  claim every i: Int { is_set(bitmap, i) == (i != at and is_set(old bitmap, i)) }

  bitmap[at >> 3] &= ~(u8(1) << (at & 7))
}

// There has to be a set bit at `from` or after it.
pub fn next_set(bitmap: [u8], from: Int) -> Int {
  claim from <= result and is_set(bitmap, result)
  claim every i in from..result { not is_set(bitmap, i) }

  var at = from
  while bitmap[at >> 3] >> (at & 7) == 0 {
    invariant from <= at and every i in from..at { not is_set(bitmap, i) }

    at = (at | 7) + 1
  }

  proof lowest_from(bitmap[at / 8], at % 8)
  at + (bitmap[at >> 3] >> (at & 7)).trailing_zeros()
}

const positions_by_byte: List<[u16; 8]> = List.filled_by(256, positions_in)

fn positions_in(byte: Int) -> [u16; 8] {
  var found = [u16(0); 8], count = 0
  for bit in 0..8 {
    if (byte >> bit) & 1 == 0 { continue }
    found[count] = u16(bit)
    count += 1
  }

  found
}

// The build works this out, so that a proof can rely on the table.
const table_is_right: Bool = are_rows_right(positions_by_byte)

fn are_rows_right(rows: [[u16; 8]]) -> Bool {
  rows.size == 256 and every byte in 0..256 {
    every i in 0..8 { is_row_right(u8(byte), rows[byte], i) }
  }
}

fn is_row_right(byte: u8, row: [u16; 8], i: Int) -> Bool {
  (i >= byte.count_ones()
      or (row[i] < 8 and (byte >> Int(row[i])) & 1 == 1 and ones_below(byte, row[i]) == i))
    and ((byte >> i) & 1 == 0 or row.get(ones_below(byte, i)) == u16(i))
}

fn ones_below(byte: u8, bit: Int) -> Int { (Int(byte) & ((1 << bit) - 1)).count_ones() }

// Lists the bits that are set at the start of `found`, and returns how many there are. No branch
// depends on the bits, so a loop over the list is much faster than one that tests each of them.
pub simd fn positions(bitmap: [u8], edit found: [u16]) -> Size {
  require bitmap.size <= most_bytes, found.size >= 8 * bitmap.size
  claim result <= 8 * bitmap.size
  claim lists(bitmap, 8 * bitmap.size, found[..result])

  var count: Size = 0, base = [u16(0); 8]
  for i in 0..bitmap.size {
    invariant every k in 0..8 { base[k] == 8 * i % 65536 }

    byte = bitmap[i]
    row = positions_by_byte[Int(byte)]
    for k in 0..8 { found[count + k] = row[k] +% base[k] }

    proof byte_is_listed(bitmap, i, count, found)
    for k in 0..8 { base[k] = base[k] +% 8 }
    count += byte.count_ones()
  }

  count
}

// The bitmap's size is a multiple of 8.
pub simd fn count_set(bitmap: [u8]) -> Int {
  require bitmap.size % 8 == 0
  claim result == rank(bitmap, 8 * bitmap.size)

  var total = 0
  for i in 0..bitmap.size / 8 {
    invariant total == rank(bitmap, 64 * i)

    proof rank_in_word(bitmap, 8 * i, 64)
    total += bitmap.load_le64(8 * i).count_ones()
  }

  total
}

// Lists the first `most` bits that are set. The bitmap's size is a multiple of 8.
pub simd fn first_positions(bitmap: [u8], most: Int) -> List<u32> {
  require bitmap.size % 8 == 0, most >= 0
  claim result.size == min(most, rank(bitmap, 8 * bitmap.size))
  claim every i, at in result { is_set(bitmap, at) and rank(bitmap, at) == i }

  var found = List<u32>()
  for i in 0..bitmap.size / 8 {
    invariant found.size == rank(bitmap, 64 * i) <= most

    var rest = bitmap.load_le64(8 * i)
    spec var from = 64 * i
    proof word_has_bits(bitmap, 8 * i)
    while rest != 0 {
      invariant 64 * i <= from <= 64 * i + 64 and found.size == rank(bitmap, from) <= most
      invariant every k in 0..64 {
        has_bit(rest, k) == (64 * i + k >= from and is_set(bitmap, 64 * i + k))
      }

      spec next = 64 * i + masks.first_set_bit(rest)
      proof rank_skips(bitmap, from, next)
      if found.size == most { return found }
      found.push(u32(64 * i + masks.first_set_bit(rest)))
      spec from = next + 1
      rest = masks.clear_first_set_bit(rest)
    }

    proof rank_skips(bitmap, from, 64 * i + 64)
  }

  found
}
