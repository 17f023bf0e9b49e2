// Parses a piece of a snapshot's text, apart from the other pieces.
//
// A window that has nothing but blocks, in the usual spelling, is read with vectors. Any other is
// read a line at a time, by the plain parser's functions.

part proofs/piece

import masks
import cpu/simd512
import ./bits
import ./dump
import ./numbers { Gap, Numbers, capacity, line_feed, space, window_bytes }
import ./segment { Segment }

pub type Piece {
  pub readonly segment: Segment,
  pub readonly roots: List<u32>,
  pub readonly has_roots: Bool,  // whether it has a `roots` line, even a bare one
  pub readonly has_end: Bool,
  pub readonly is_blank: Bool,  // whether it has only comments and empty lines
  pub readonly is_sound: Bool,  // what the segment said while it was in the cache
}
  claim @segment.is_laid_out()
  claim @is_sound == (@segment.addresses.is_empty() or @segment.has_sound_blocks())

pub fn Piece.into_segment(take self) -> Segment { take @segment }

// This holds the piece so far, and scratch space that's worth keeping for the next.
pub type Parser {
  segment: Segment = Segment {},
  roots: List<u32> = [],
  has_roots: Bool = false,
  has_end: Bool = false,
  is_blank: Bool = true,
  numbers: Numbers,
  line_marks: List<u8>,
  line_starts: List<u16>,
  words: List<u32>,
}
  claim @line_marks.size == capacity / 8 and @line_starts.size == capacity
  claim @words.size == capacity

pub fn Parser.new() -> Parser {
  Parser {
    numbers: Numbers.new(),
    line_marks: List.filled(capacity / 8, u8(0)),
    line_starts: List.filled(capacity, u16(0)),
    words: List.filled(capacity, u32(0)),
  }
}

// The text has whole lines, and the piece takes over the memory of `spare`. Returns none if it's
// malformed, and leaves the plain parser to say how.
pub fn Parser.parse(edit self, text: [u8], take spare: Segment = Segment {}) -> Piece? {
  claim never panics

  @segment = spare
  @segment.clear()
  reserve_for(text, edit @segment)
  (@has_roots, @has_end, @is_blank) = (false, false, true)
  @roots.clear()

  var rest = text
  while not rest.is_empty() {
    size =
      (rest.first_items(window_bytes).find_last('\n') else rest.find('\n') else rest.size - 1) + 1
    block_count = @segment.block_count()
    if @has_end or not @add_usual_lines(rest[..size]) {
      @segment.keep_blocks(block_count)
      if not @add_any_lines(rest[..size]) { return none }
    }

    rest = rest[size..]
  }

  is_sound = @segment.block_count() == 0 or @segment.is_sound()
  Piece {
    segment: replace(edit @segment, Segment {}),
    roots: @roots,
    has_roots: @has_roots,
    has_end: @has_end,
    is_blank: @is_blank,
    is_sound,
  }
}

// A list that doubles as it grows would waste memory, so this guesses from an eighth of the text.
simd fn reserve_for(text: [u8], edit segment: Segment) {
  claim never panics
  claim segment == old segment

  var lines = 0, spaces = 0
  for i in 0..text.size / 512 {
    lines += masks.bitmask_x64(k => text[512 * i + k] == '\n').count_ones()
    spaces += masks.bitmask_x64(k => text[512 * i + k] == ' ').count_ones()
  }

  // Each word follows a space, and so does each line's type. Eight times the sample would often
  // fall just short, so this adds an eighth for the blocks, and a sixteenth for the words, which
  // take more memory. Those margins only affect time and memory.
  words = max(spaces - lines, 0)
  segment.reserve(8 * lines + lines, 8 * words + words / 2)
}

fn Parser.add_any_lines(edit self, text: [u8]) -> Bool {
  proved require @segment.is_laid_out()
  claim never panics
  claim if result { @segment.is_laid_out() }

  for whole_line in text.split('\n') {
    line = dump.without_comment(whole_line) catch _ { return false }
    if line.is_empty() { continue }
    if @has_end { return false }

    @is_blank = false
    (keyword, rest) = dump.cut_word(line)
    if line == "end" {
      @has_end = true
    } else if keyword == "roots" {
      @has_roots = true
      dump.append_words(rest, edit @roots) catch _ { return false }
    } else {
      block = dump.parse_block(line, edit @segment.words) catch _ { return false }
      @segment.addresses.push(block.address)
      @segment.type_numbers.push(block.type_number)
      @segment.firsts.push(block.first + block.size)
    }
  }

  true
}

// The text fits in a window, or else is one long line. If this returns false, it may have added a
// part.
fn Parser.add_usual_lines(edit self, text: [u8]) -> Bool {
  proved require @segment.is_laid_out()
  claim never panics
  claim @segment.is_laid_out() and @segment.addresses.size >= old @segment.addresses.size

  if text.last() != '\n' { return false }

  var rest = text, before: u8 = '\n'
  while rest.size > window_bytes {
    size = (rest[..window_bytes].find_last(' ') else return false) + 1
    if not @add_window(before, rest[..size]) { return false }
    (rest, before) = (rest[size..], ' ')
  }

  if not @add_window(before, rest) { return false }
  @is_blank = false
  true
}

fn Parser.add_window(edit self, before: u8, window: [u8]) -> Bool {
  proved require @segment.is_laid_out() and window.size <= window_bytes
  proved require before == '\n' or @segment.addresses.size > 0
  claim never panics
  claim @segment.is_laid_out() and @segment.addresses.size >= old @segment.addresses.size
  claim if result and window.last() != '\n' { @segment.addresses.size > 0 }

  if not @numbers.read(before, window) { return false }

  // The gap after the last number counts too, so a window that ends a line has one start more.
  count = @numbers.count
  edit marks = @line_marks[..8 * (count + 1).ceil_div(64)]
  if not mark_lines(@numbers.gaps, count + 1, edit marks) { return false }
  if @segment.words.size + count > dump.max_words { return false }

  start_count = bits.positions(marks, edit @line_starts)
  ends_line = window.last() == '\n'
  values = @numbers.values
  if before != '\n' {
    @segment.words.extend(values[..count])
    @segment.firsts[@segment.block_count()] = u32(@segment.words.size)
    return true
  }

  if not ends_line {
    if count < 3 { return false }
    @segment.add(values[0], values[1], values[2..count])
    return true
  }

  if start_count == 0 { return false }
  proof lines_are_long(@numbers.gaps, count + 1, marks, @line_starts[..start_count])
  add_blocks(values, @line_starts[..start_count], edit @words, edit @segment)
  true
}

const after_type: Gap = 0x203a       // ": "
const carriage_return: Gap = 0x0a0d  // "\r\n"
const trailing_space: Gap = 0x0a20   // " \n"

// Marks the gaps that end a line. Returns whether each line begins with an address, a space, a type
// and a colon, and has only spaces after that.
simd fn mark_lines(gaps: [Gap], count: Size, edit marks: [u8]) -> Bool {
  require gaps.size == capacity, count <= capacity - 64, marks.size == 8 * count.ceil_div(64)
  claim never panics
  claim every at in 0..8 * marks.size {
    bits.is_set(marks, at) == (at < count and is_line_gap(gaps, at))
  }

  claim if result {
    every at in 0..count { is_after_header(gaps, at) }
  }

  simd512.enable()
  var faults: u64 = 0, earlier: u64 = 0
  for i in 0..marks.size / 8 {
    invariant every at in 0..64 * i {
      bits.is_set(marks, at) == (at < count and is_line_gap(gaps, at))
    }

    invariant has_bit(earlier, 63) == is_line_gap(gaps, 64 * i - 1)
    invariant has_bit(earlier, 62) == is_line_gap(gaps, 64 * i - 2)
    invariant if faults == 0 {
      every at in 0..min(64 * i, count) { is_after_header(gaps, at) }
    }

    row = gaps[64 * i..64 * i + 64]
    used = u64.max_value() >> max(64 * (i + 1) - count, 0)
    spaces = masks.bitmask_x64(k => row[k] == space)
    colons = masks.bitmask_x64(k => row[k] == after_type)
    lines = masks.bitmask_x64(k => {
      (row[k] == line_feed) | (row[k] == carriage_return) | (row[k] == trailing_space)
    })

    addresses = (lines <<% 1) | (earlier >> 63)
    types = (lines <<% 2) | (earlier >> 62)
    row_faults = used & (~(spaces | colons | lines) | (addresses & ~spaces) | (types ^ colons))
    prove every k in 0..64 { has_bit(addresses, k) == is_line_gap(gaps, 64 * i + k - 1) }

    prove every k in 0..64 { has_bit(types, k) == is_line_gap(gaps, 64 * i + k - 2) }

    prove every at in 64 * i..min(64 * i + 64, count) {
      if row_faults == 0 { is_after_header(gaps, at) }
    } by {
      k = at - 64 * i
      prove has_bit(used, k)
      prove if has_bit(addresses, k) { has_bit(spaces, k) }
      prove if has_bit(types, k) { has_bit(colons, k) }
    }

    faults |= row_faults
    marks.store_le64(8 * i, lines & used)

    earlier = lines
  }

  faults == 0
}

// Each line has the values from its start up to the next start, and at least three of them.
simd fn add_blocks(values: [u32], starts: [u16], edit scratch: [u32], edit segment: Segment) {
  require values.size == capacity, scratch.size == capacity, starts.size > 0
  proved require segment.is_laid_out()
    and segment.words.size + starts[starts.size - 1] <= dump.max_words
  proved require every start in starts {
    start <= window_bytes / 2 and start <= starts[starts.size - 1]
  }

  proved require every i in 1..starts.size { starts[i - 1] + 3 <= starts[i] }
  claim never panics
  claim segment.is_laid_out() and segment.addresses.size >= old segment.addresses.size

  simd512.enable()
  count = starts.size - 1
  (old_blocks, old_words) = (segment.block_count(), segment.words.size)
  segment.addresses.grow_by(count, 0)
  segment.type_numbers.grow_by(count, 0)
  segment.firsts.grow_by(count, 0)
  edit addresses = segment.addresses[old_blocks..old_blocks + count]
  edit type_numbers = segment.type_numbers[old_blocks..old_blocks + count]
  edit ends = segment.firsts[old_blocks + 1..old_blocks + 1 + count]

  var word_count = 0
  for i in 0..count {
    invariant 0 <= word_count <= starts[i]

    start = Int(starts[i])
    size = Int(starts[i + 1]) - start - 2
    line = values[start..start + 34]
    (addresses[i], type_numbers[i]) = (line[0], line[1])

    // Copying a fixed number of words saves a branch, and the next block overwrites the surplus.
    edit words = scratch[word_count..word_count + 32]
    for k in 0..32 { words[k] = line[2 + k] }
    if size > 32 {
      scratch[word_count..word_count + size].copy_from(values[start + 2..start + 2 + size])
    }

    word_count += size
    ends[i] = u32(old_words + word_count)
  }

  segment.words.extend(scratch[..word_count])
}
