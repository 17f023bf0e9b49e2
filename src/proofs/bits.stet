part of bits

pub proof fn rank_grows(bitmap: [u8], from: Int, to: Int) {
  require from <= to
  claim rank(bitmap, from) <= rank(bitmap, to)
  claim if from < to and is_set(bitmap, from) { rank(bitmap, from) < rank(bitmap, to) }
}

pub proof fn rank_skips(bitmap: [u8], from: Int, to: Int) {
  require from <= to, every at in from..to { not is_set(bitmap, at) }
  claim rank(bitmap, from) == rank(bitmap, to)
}

pub proof fn word_has_bits(bitmap: [u8], byte: Int) {
  require 0 <= byte, byte + 8 <= bitmap.size
  claim every k in 0..64 {
    has_bit(bitmap.load_le64(byte), k) == is_set(bitmap, 8 * byte + k)
  }
}

pub proof fn rank_in_word(bitmap: [u8], byte: Int, count: Int) {
  require 0 <= byte, byte + 8 <= bitmap.size, 0 <= count <= 64
  claim rank(bitmap, 8 * byte + count)
    == rank(bitmap, 8 * byte) + count_ones(bitmap.load_le64(byte), count)

  word_has_bits(bitmap, byte)
  if count > 0 { rank_in_word(bitmap, byte, count - 1) }
}

proof fn lowest_from(byte: u8, from: Int) {
  require 0 <= from < 8, byte >> from != 0

  spec first = from + (byte >> from).trailing_zeros()
  claim from <= first < 8 and has_bit(byte, first)
  claim every k in 0..8 {
    if from <= k < first { not has_bit(byte, k) }
  }
}

proof fn rank_in_byte(bitmap: [u8], at: Int, count: Int) {
  require 0 <= at < bitmap.size, 0 <= count <= 8
  claim rank(bitmap, 8 * at + count) == rank(bitmap, 8 * at) + ones_below(bitmap[at], count)

  if count > 0 {
    rank_in_byte(bitmap, at, count - 1)
    one_more_below(bitmap[at], count - 1)
  }
}

proof fn one_more_below(byte: u8, bit: Int) {
  require 0 <= bit < 8
  claim ones_below(byte, bit + 1) == ones_below(byte, bit) + Int(has_bit(byte, bit))

  claim ones_below(byte, 8) == byte.count_ones()
}

proof fn row_is_right(byte: u8) {
  claim every i in 0..8 { is_row_right(byte, positions_by_byte[byte], i) }

  prove table_is_right
  prove are_rows_right(positions_by_byte)
}

proof fn byte_is_listed(bitmap: [u8], at: Int, count: Int, found: [u16]) {
  require 0 <= at < bitmap.size <= most_bytes, 0 <= count, count + 8 <= found.size
  require lists(bitmap, 8 * at, found[..count])
  require every j in 0..8 {
    found[count + j] == positions_by_byte[bitmap[at]][j] +% u16(8 * at)
  }

  claim lists(bitmap, 8 * at + 8, found[..count + bitmap[at].count_ones()])

  byte = bitmap[at]
  row = positions_by_byte[byte]
  row_is_right(byte)
  rank_in_byte(bitmap, at, 8)
  prove every i in count..count + byte.count_ones() {
    found[i] < 8 * at + 8 and is_set(bitmap, found[i]) and rank(bitmap, found[i]) == i
  } by {
    rank_in_byte(bitmap, at, row[i - count])
  }
}

// Nothing is set between two bits that are listed one after the other.
pub proof fn none_is_between(bitmap: [u8], end: Int, found: [u16], n: Int) {
  require lists(bitmap, end, found), 0 <= n <= found.size, end >= 0

  spec from = if n == 0 { 0 } else { found[n - 1] + 1 }
  spec to = if n == found.size { end } else { Int(found[n]) }
  claim from <= to
  claim every at in from..to { not is_set(bitmap, at) } by {
    rank_grows(bitmap, from, at)
    rank_grows(bitmap, at, to)
  }

  if to < from { rank_grows(bitmap, to, from - 1) }
}

// The set bit that has this many before it.
pub spec fn select(bitmap: [u8], count: Int, end: Int) -> Int {
  require 0 <= count < rank(bitmap, end)
  claim 0 <= result < end and is_set(bitmap, result) and rank(bitmap, result) == count

  if rank(bitmap, end - 1) == count { end - 1 } else { select(bitmap, count, end - 1) }
}

// Two set bits have ranks in the same order.
pub proof fn rank_orders(bitmap: [u8], at: Int, other: Int) {
  require is_set(bitmap, at)
  claim (at < other) == (rank(bitmap, at) < rank(bitmap, other))
}

pub proof fn low_ones_are_counted(word: u64, count: Int) {
  require 0 < count <= 64
  claim (word & (u64.max_value() >> (64 - count))).count_ones() == count_ones(word, count)

  if count == 64 {
    prove word & (u64.max_value() >> (64 - count)) == word
      and word.count_ones() == count_ones(word, 64)
  } else {
    prove (word & (u64.max_value() >> (64 - count))).count_ones() == count_ones(word, count) by {
      cases count
    }
  }
}

// A word with the same bits as some of a bitmap has as many set.
pub proof fn rank_adds_word(bitmap: [u8], from: Int, word: u64, count: Int) {
  require 0 <= from,
    0 <= count <= 64,
    every k in 0..count { has_bit(word, k) == is_set(bitmap, from + k) }
  claim rank(bitmap, from + count) == rank(bitmap, from) + count_ones(word, count)

  if count > 0 { rank_adds_word(bitmap, from, word, count - 1) }
}

pub proof fn listed_rise(bitmap: [u8], end: Int, found: [u16]) {
  require lists(bitmap, end, found)
  claim every j in 0..found.size {
    every i in 0..j { found[i] < found[j] }
  }
}

pub proof fn none_is_set(bitmap: [u8]) {
  claim if rank(bitmap, 8 * bitmap.size) == 0 {
    every at in 0..8 * bitmap.size { not is_set(bitmap, at) }
  }
}
