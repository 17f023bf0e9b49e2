// Reads the numbers in a window of a snapshot's text, sixteen at a time.
//
// It only takes the usual spelling: at most 8 hexadecimal digits or 10 decimal ones, with a gap of
// one or two bytes after each. Anything else is left to the plain parser, in dump.stet.

import masks
import cpu/simd as vectors
import cpu/simd512
import ./bits

pub const window_bytes = 4096

// Each number takes two bytes or more, and a vector may run past the last of them.
pub const capacity = window_bytes / 2 + 128

// What comes before a number. The first byte is the low one, and the other is 0xff if there's just
// one.
pub type Gap = u16

pub const space: Gap = 0xff20
pub const line_feed: Gap = 0xff0a

// The window is copied to `text`, after a margin that makes it safe to read back from any number.
const margin = 64

// This follows the window, so that a vector's spare lanes hold valid numbers.
const filler: List<u8> = "0 ".repeat(64).into_bytes()

// How much of the filler is searched for ends, at least. `convert` may read the ends of sixteen
// numbers past the window's last, which takes 32 bytes, and this has one number to spare. Over 64
// wouldn't fit in `end_marks`.
const marked_filler = 34

// The first `count` values are the window's numbers. There's a gap before each, and after the last.
pub type Numbers {
  text: List<u8>,
  end_marks: List<u8>,
  ends: List<u16>,
  pub readonly values: List<u32>,
  pub readonly gaps: List<Gap>,
  pub readonly count: Size = 0,
}
  claim @text.size == text_bytes and @end_marks.size == mark_bytes and @ends.size == most_ends
  claim @values.size == capacity and @gaps.size == capacity and @count <= window_bytes / 2

// With room for every 16-bit position, the text can be read with no checks.
const text_bytes = (1 << 16) + margin + 4

const mark_bytes = window_bytes / 8 + 16
const most_ends = window_bytes + 256

pub fn Numbers.new() -> Numbers {
  Numbers {
    text: List.filled(text_bytes, u8(0)),
    end_marks: List.filled(mark_bytes, u8(0)),
    ends: List.filled(most_ends, u16(0)),
    values: List.filled(capacity, u32(0)),
    gaps: List.filled(capacity, Gap(0)),
  }
}

// Returns false if anything is unusual. The window ends with a gap, and `before` is the last byte
// of the gap that it follows.
pub fn Numbers.read(edit self, before: u8, window: [u8]) -> Bool {
  require window.size <= window_bytes
  claim never panics

  if not (window.last() is some(last) and last <= ' ') { return false }
  size = window.size
  @text[margin - 1] = before
  @text[margin + size..margin + size + filler.size].copy_from(filler)

  // Positions count from 8 bytes before the window, so that `before` has the first mark, as if an
  // earlier number ended there.
  edit marks = @end_marks[..1 + 8 * (size + marked_filler).ceil_div(64)]
  marks[0] = 0x80
  copy_and_mark(window, edit @text[margin..], edit marks[1..])
  end_count = bits.positions(marks, edit @ends)
  count = @ends[..end_count].partition_point(end => end < size + 8) - 1

  // This always holds, since no two marks are next to each other, but it's cheaper to test.
  if not 0 <= count <= window_bytes / 2 { return false }
  @count = count
  convert(@text, @ends, @count + 1, edit @values, edit @gaps)
}

inline fn is_gap(byte: u8) -> Bool { (byte <= ' ') | (byte == ':') }

// Copies the window to `text`, and marks the first byte of each gap there.
simd fn copy_and_mark(window: [u8], edit text: [u8], edit marks: [u8]) {
  require marks.size <= window_bytes, window.size <= 8 * marks.size, text.size > 8 * window_bytes

  simd512.enable()
  rows = window.size / 64
  var carry: u64 = 1
  for i in 0..rows {
    var row = [u8(0); 64]
    for k in 0..64 { row[k] = window[64 * i + k] }
    for k in 0..64 { text[64 * i + k] = row[k] }
    marks.store_le64(8 * i, gap_starts(row, edit carry))
  }

  text[64 * rows..window.size].copy_from(window[64 * rows..])
  for i in rows..marks.size / 8 {
    var row = [u8(0); 64]
    for k in 0..64 { row[k] = text[64 * i + k] }
    marks.store_le64(8 * i, gap_starts(row, edit carry))
  }
}

// `carry` says whether the last byte so far was in a gap.
inline fn gap_starts(row: [u8; 64], edit carry: u64) -> u64 {
  in_gaps = masks.bitmask_x64(k => is_gap(row[k]))
  starts = in_gaps & ~((in_gaps <<% 1) | carry)
  carry = in_gaps >> 63
  starts
}

// A lane holds a number, or four bytes of its text with the first of them lowest.
type Row = [u32; 16]

// A lane's top is its decimal digits before the last eight. This is fixed by the largest 32-bit
// number, 4,294,967,295. With this top, a larger number wraps, which shows in its sum.
const largest_top = 42

// Number i lies between ends i and i + 1. A lane with bad text computes nonsense, which may wrap,
// and leaves a trace in `faults`.
simd fn convert(
  text: [u8],
  ends: [u16],
  count: Size,
  edit values: [u32],
  edit gaps: [Gap],
) -> Bool {
  require text.size == text_bytes, ends.size > count + 16
  require values.size >= count + 16, gaps.size >= count + 16

  simd512.enable()
  vectors.enable_gathers()
  from_end = text[margin - 8..]
  from_4_back = text[margin - 12..]
  from_8_back = text[margin - 16..]
  var faults = [u8(0); 64], misfits = [u32(0); 16]
  for row in 0..count.ceil_div(16) {
    at = 16 * row
    var opening = [u32(0); 16], top = [u32(0); 16], high = [u32(0); 16], low = [u32(0); 16]
    for k in 0..16 { opening[k] = from_end.load_le32(Int(ends[at + k])) }
    for k in 0..16 { high[k] = from_8_back.load_le32(Int(ends[at + k + 1])) }
    for k in 0..16 { low[k] = from_4_back.load_le32(Int(ends[at + k + 1])) }

    var gap = [u32(0); 16], limits = [u32(0); 16], scale = [u32(0); 16]
    var digit_weights = [u32(0); 16], pair_weights = [u32(0); 16]
    for k in 0..16 {
      is_wide = opening[k] & 0xffff < 0x2100
      gap[k] = if is_wide { opening[k] } else { opening[k] | 0xff00 }
      lead = ((if is_wide { opening[k] >> 16 } else { opening[k] >> 8 }) ^ 0x3030) & 0xffff
      is_hex = lead == 0x7830 ^ 0x3030
      length = u32(ends[at + k + 1]) -% u32(ends[at + k]) -% (if is_wide { u32(2) } else { 1 })
      digit_bits = (if is_hex { length -% 2 } else { length }) <<% 3

      // Digits become their values, and whatever comes before them becomes 0.
      low[k] = (low[k] ^ 0x3030_3030) & ~shifted_right(0xffff_ffff, digit_bits)
      high[k] = (high[k] ^ 0x3030_3030) & shifted_left(0xffff_ffff, 64 - min(digit_bits, 64))
      top[k] = shifted_left(lead, 80 -% digit_bits) & 0xffff

      misfits[k] = if digit_bits -% 8 > (if is_hex { u32(56) } else { 72 }) {
        1
      } else {
        misfits[k]
      }

      limits[k] = if is_hex { 0x0f0f_0f0f } else { 0x0909_0909 }
      digit_weights[k] = if is_hex { 0x0110_0110 } else { 0x010a_010a }
      pair_weights[k] = if is_hex { 0x0001_0100 } else { 0x0001_0064 }
      scale[k] = if is_hex { 0x1_0000 } else { 10_000 }
    }

    top_pairs = pairs_of(bytes_of(top), limits, digit_weights, edit faults)
    highs = quads_of(pairs_of(with_letters(high), limits, digit_weights, edit faults), pair_weights)
    lows = quads_of(pairs_of(with_letters(low), limits, digit_weights, edit faults), pair_weights)
    tops = quads_of(top_pairs, [1; 16])
    var value = [u32(0); 16]
    for k in 0..16 {
      rest = highs[k] *% scale[k] +% lows[k]
      value[k] = tops[k] *% 100_000_000 +% rest
      misfits[k] = if (tops[k] > largest_top) | (value[k] < rest) { 1 } else { misfits[k] }
    }

    for k in 0..16 { values[at + k] = value[k] }
    for k in 0..16 { gaps[at + k] = u16.wrap(gap[k]) }
  }

  faults.all(fault => fault == 0) and misfits.all(misfit => misfit == 0)
}

inline fn shifted_left(lane: u32, by: u32) -> u32 {
  if by > 31 { 0 } else { lane <<% Int(by) }
}

inline fn shifted_right(lane: u32, by: u32) -> u32 {
  if by > 31 { 0 } else { lane >> Int(by) }
}

inline fn bytes_of(row: Row) -> [u8; 64] {
  var bytes = [u8(0); 64]
  for k in 0..16 { bytes.store_le32(4 * k, row[k]) }
  bytes
}

// Turns a to f, in either case, into 10 to 15, and any other byte that's not a digit into more.
inline fn with_letters(row: Row) -> [u8; 64] {
  var digits = bytes_of(row)
  for k in 0..64 {
    letter = (digits[k] | 0x20) -% 0x71
    digits[k] = if digits[k] <= 9 { digits[k] } else { letter.saturating_add(10) }
  }

  digits
}

// This and `quads_of` are each spelled as one multiply-and-add instruction is defined.
inline fn pairs_of(
  digits: [u8; 64],
  limits: Row,
  weights: Row,
  edit faults: [u8; 64],
) -> [i16; 32] {
  limit = bytes_of(limits)
  for k in 0..64 { faults[k] |= digits[k].saturating_sub(limit[k]) }

  weight = bytes_of(weights)
  var pairs = [i16(0); 32]
  for k in 0..32 {
    first = i32(digits[2 * k]) * i32(i8.wrap(weight[2 * k]))
    second = i32(digits[2 * k + 1]) * i32(i8.wrap(weight[2 * k + 1]))
    pairs[k] = i16((first + second).clamp(-32768, 32767))
  }

  pairs
}

inline fn quads_of(pairs: [i16; 32], weights: Row) -> Row {
  weight_bytes = bytes_of(weights)
  var weight = [i16(0); 32], quads = [u32(0); 16]
  for k in 0..32 { weight[k] = i16.wrap(weight_bytes.load_le16(2 * k)) }
  for k in 0..16 {
    first = i32(pairs[2 * k]) * i32(weight[2 * k])
    quads[k] = u32.wrap(first +% i32(pairs[2 * k + 1]) * i32(weight[2 * k + 1]))
  }

  quads
}
