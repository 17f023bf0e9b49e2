// The shapes of block that are common enough to be counted as they're read, and not kept whole.
//
// They're chosen from a sample. A poor choice costs time or memory, but can't change a finding: a
// word is only ruled out as a tag once it has really been seen with too many values.

import parallel
import ./findings { max_tag_values }
import ./segment { Segment }

// A block's words fit in one row of this many lanes, or else it's kept whole.
pub const row_words = 32

// Shape 0 stands for all the blocks that are kept whole.
pub const whole: u16 = 0
const max_shapes = 1024

// A word that could be a tag has a column, numbered from 1, in which its values are counted.
pub const no_column: u16 = 0

pub data Shape { type_number: u32, size: u32, columns: [u16; row_words] }

// How many of the words before this offset have a column.
pub fn Shape.columns_before(self, offset: Int) -> Int {
  @columns[..offset].count(column => column != no_column)
}

// `slots` is a hash table of the shapes, in which an empty slot has size 0.
pub type Shapes {
  pub readonly list: List<Shape>,
  pub readonly column_count: Size = 1,
  slots: List<Slot>,
}

type Slot { type_number: u32 = 0, size: u16 = 0, shape: u16 = whole }

const slot_bits = 12

pub fn Shapes.new() -> Shapes {
  Shapes {
    list: [Shape { type_number: 0, size: 0, columns: [no_column; row_words] }],
    slots: List.filled(1 << slot_bits, Slot {}),
  }
}

inline fn Shapes.slot_of(self, type_number: u32, size: u32) -> Int {
  slots = @slots[..1 << slot_bits]
  var at = Int(((type_number *% 32 +% size) *% 0x9e37_79b1) >> (32 - slot_bits))
  while (slots[at].type_number != type_number) | (slots[at].size != size) {
    if slots[at].size == 0 { break }
    at = (at + 1) % (1 << slot_bits)
  }

  at
}

pub inline fn Shapes.find(self, type_number: u32, size: u32) -> u16 {
  @slots[@slot_of(type_number, size)].shape
}

pub simd fn Shapes.find_all(self, segment: Segment) -> List<u16> {
  var found = List.filled(segment.block_count(), whole)
  (type_numbers, firsts) = (segment.type_numbers[..found.size], segment.firsts[..found.size + 1])
  for at in 0..found.size {
    found[at] = @find(type_numbers[at], firsts[at + 1] - firsts[at])
  }

  found
}

// The words of some blocks of each type and size, one block after another.
type Samples = Map<(u32, u32), List<u32>>

const most_samples = 8 * max_tag_values

// Adds the shapes that are seen `enough` times. The first look finds the commonest cheaply.
pub fn Shapes.survey(edit self, segments: [Segment], enough: Int) {
  for one_in in [32, 4] {
    samples = @sample(segments, one_in).entry_list()
    chosen = parallel.map(samples, entry => possible_tags(entry.value, entry.key.1, enough))
    for i, entry in samples {
      if chosen[i] is some(offsets) and @list.size < max_shapes {
        @add(entry.key.0, entry.key.1, offsets)
      }
    }
  }
}

// Takes the unknown shapes from the start of each segment.
fn Shapes.sample(self, segments: [Segment], one_in: Int) -> Samples {
  groups = parallel.map(segments.chunks(max(segments.size.ceil_div(4), 16)).list(), group => {
    var samples = Samples()
    for segment in group {
      for at in 0..segment.block_count().ceil_div(one_in) {
        block = segment.block(at)
        if block.size > row_words or @find(block.type_number, block.size) != whole { continue }
        edit found = samples.get_or_insert((block.type_number, block.size), [])
        if found.size < most_samples * Int(block.size) { found.extend(segment.words_of(at)) }
      }
    }

    samples
  })

  var samples = Samples()
  for group in groups {
    for key, found in group { samples.get_or_insert(key, []).extend(found) }
  }

  samples
}

// Returns the words that have few enough values to be tags, or none if it's too early to say.
fn possible_tags(words: [u32], size: Int, enough: Int) -> List<Int>? {
  count = min(words.size / size, most_samples)
  if count < enough { return none }

  var offsets = List<Int>(), values = Set<u32>()
  for offset in 0..size {
    values.clear()
    for i in 0..count {
      values.add(words[i * size + offset])
      if values.size > max_tag_values { break }
    }

    if values.size > max_tag_values { continue }
    if enough * values.size > 8 * count { return none }
    offsets.push(offset)
  }

  offsets
}

fn Shapes.add(edit self, type_number: u32, size: u32, tag_offsets: [Int]) {
  var shape = Shape { type_number, size, columns: [no_column; row_words] }
  for offset in tag_offsets {
    shape.columns[offset] = u16(@column_count)
    @column_count += 1
  }

  @slots[@slot_of(type_number, size)] = Slot {
    type_number,
    size: u16(size),
    shape: u16(@list.size),
  }

  @list.push(shape)
}
