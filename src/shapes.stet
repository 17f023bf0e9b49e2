// The shapes of block that are common enough to be counted as they're read, and not stored.
//
// They're chosen from a sample. A poor choice costs time or memory, but can't change a finding: a
// word is only ruled out as a tag once it has really been seen with too many values.

import parallel
import ./census
import ./findings { max_tag_values }
import ./segment { Segment }

// A block's words fit in one row of this many lanes, or else it's stored.
pub const row_words = 32

// Shape 0 stands for all the blocks that are stored, and not counted.
pub const no_shape: u16 = 0
pub const max_shapes = 1024

// A word that could be a tag has a column, numbered from 1, in which its values are counted.
pub const no_column: u16 = 0

pub data Shape { type_number: u32, size: u32, columns: [u16; row_words] }

// How many of the words before this offset have a column.
pub fn Shape.columns_before(self, offset: Int) -> Int {
  claim result == census.tags_before(@columns, offset)

  @columns[..offset].count(column => column != no_column)
}

// `slots` is a hash table of the shapes, in which an empty slot is 0.
pub type Shapes {
  pub readonly list: List<Shape>,
  pub readonly column_count: Size = 1,
  slots: List<Slot>,
  pub readonly columns: ProofOnly<List<Column>>,
} where slots.size == 1 << slot_bits
  claim @columns.size == @column_count and have_columns(@list, @columns)
  claim every slot in @slots { slot == 0 or is_slot_of(@list, slot) }

// The word that a column is for.
pub spec data Column { type_number: u32, size: Int, offset: Int }

// Whether shape 0 has no words, and no column is for two different words.
pub spec fn have_columns(list: [Shape], columns: [Column]) -> Bool {
  0 < list.size <= max_shapes and columns.size > 0 and list[0].size == 0 and every shape in list {
    shape.size <= row_words and every offset, column in shape.columns {
      column == no_column
        or (offset < shape.size
          and columns.get(column)
            == Column { type_number: shape.type_number, size: shape.size, offset })
    }
  }
}

spec fn is_slot_of(list: [Shape], slot: Slot) -> Bool {
  list.get(slot % (1 << 16)) is some(shape)
    and slot / (1 << 32) == shape.type_number
    and slot / (1 << 16) % (1 << 16) == shape.size
}

// Whether a block of this type and size may be given this shape.
pub spec fn is_shape_of(list: [Shape], number: Int, type_number: u32, size: Int) -> Bool {
  list.get(number) is some(shape)
    and (number == no_shape or (shape.type_number == type_number and shape.size == size))
}

pub spec fn are_shapes_of(list: [Shape], numbers: [u16], segment: Segment) -> Bool {
  segment.is_laid_out() and numbers.size == segment.addresses.size and every at, number in numbers {
    is_shape_of(list, number, segment.type_numbers[at], segment.firsts[at + 1] - segment.firsts[at])
  }
}

// Whether this has all the shapes and columns of an earlier one, under the same numbers.
pub spec fn Shapes.extends(self, earlier: Shapes) -> Bool {
  earlier.list.is_prefix_of(@list) and earlier.columns.is_prefix_of(@columns)
}

// From the high end, a slot has a type number, and then 16 bits each for a size and its shape.
type Slot = u64

const slot_bits = 12

pub fn Shapes.new() -> Shapes {
  Shapes {
    list: [Shape { type_number: 0, size: 0, columns: [no_column; row_words] }],
    slots: List.filled(1 << slot_bits, Slot(0)),
    columns: proof_only([Column { type_number: 0, size: 0, offset: 0 }]),
  }
}

// All the sizes that are too long for a row have the same key, which is never added.
inline fn key_of(type_number: u32, size: u32) -> Slot {
  claim result == (1 << 32) * type_number + (1 << 16) * min(size, row_words + 1)

  (u64(type_number) <<% 32) | (u64(min(size, row_words + 1)) << 16)
}

// Returns the slot that has this key, or else an empty one.
inline fn slot_of(slots: [Slot], key: Slot) -> Int {
  require slots.size == 1 << slot_bits
  claim 0 <= result < slots.size
    and (slots[result] == 0 or slots[result] / (1 << 16) == key / (1 << 16))

  var at = Int((key *% 0x9e37_79b9_7f4a_7c15) >> (64 - slot_bits))
  while slots[at] ^ key >= 1 << 16 and slots[at] != 0 { at = (at + 1) % (1 << slot_bits) }
  at
}

pub inline fn Shapes.find(self, type_number: u32, size: u32) -> u16 {
  claim is_shape_of(@list, result, type_number, size)

  u16.wrap(@slots[slot_of(@slots, key_of(type_number, size))])
}

pub simd fn Shapes.find_all(self, segment: Segment) -> List<u16> {
  proved require segment.is_laid_out()
  claim are_shapes_of(@list, result, segment)

  var found = List.filled(segment.block_count(), no_shape)
  (type_numbers, firsts) = (segment.type_numbers[..found.size], segment.firsts[..found.size + 1])
  for at in 0..found.size {
    found[at] = @find(type_numbers[at], firsts[at + 1] - firsts[at])
  }

  found
}

// Where some blocks of each type and size are.
type Samples = Map<(u32, u32), List<Place>>
type Place { segment: u32, first_word: u32 }

// A word that shows many values in few samples may well have more to come. So `enough` samples only
// vouch for this many values, and a word with more needs more samples, in proportion. Any number
// gives the same findings. A lower one stores more blocks, and a higher one wastes more columns.
const vouched_values = 8

// With the usual `enough` of 64, this many samples vouch for as many values as a tag can have.
const most_samples = 64 * max_tag_values / vouched_values

// Adds the shapes that are seen `enough` times. A quick look finds the commonest, and a closer one
// is only worthwhile if that found any that are new.
pub fn Shapes.survey(edit self, segments: [Segment], enough: Int) {
  claim @extends(old self)

  known = @list.size
  @add_common(segments, @sample(segments, 32), enough)
  if @list.size > known or known == 1 { @add_common(segments, @sample(segments, 4), enough) }
}

fn Shapes.add_common(edit self, segments: [Segment], groups: [Samples], enough: Int) {
  claim @extends(old self)

  var seen = Set<(u32, u32)>()
  for group in groups {
    for key, _ in group { seen.add(key) }
  }

  keys = seen.keys()
  chosen = parallel.map(keys, key => {
    var words = List<u32>()
    for place in groups.flat_map(group => copy (group.get(key) else [])).first_items(most_samples) {
      words.extend(segments[place.segment].words[place.first_word..][..key.1])
    }

    possible_tags(words, key.1, enough)
  })

  for i, (type_number, size) in keys {
    if chosen[i] is some(offsets) and @list.size < max_shapes { @add(type_number, size, offsets) }
  }
}

// Takes the unknown shapes from the start of each segment.
fn Shapes.sample(self, segments: [Segment], one_in: Int) -> List<Samples> {
  share = max(segments.size.ceil_div(4), 16)
  parallel.filled_by(segments.size.ceil_div(share), k => {
    var samples = Samples()
    for i, segment in segments.chunk_up_to(k, share) {
      for at in 0..segment.block_count().ceil_div(one_in) {
        block = segment.block(at)
        if block.size > row_words or @find(block.type_number, block.size) != no_shape { continue }
        edit found = samples.get_or_insert((block.type_number, block.size), [])
        if found.size == most_samples { continue }
        found.push(Place { segment: u32(k * share + i), first_word: block.first })
      }
    }

    samples
  })
}

// Returns the offsets that have few enough values to be tags, or none if it's too early to say.
// `words` has one sampled block after another.
fn possible_tags(words: [u32], size: Int, enough: Int) -> List<Int>? {
  count = words.size / size
  if count < enough { return none }

  var offsets = List<Int>(), values = Set<u32>()
  for offset in 0..size {
    values.clear()
    for i in 0..count {
      values.add(words[i * size + offset])
      if values.size > max_tag_values { break }
    }

    if values.size > max_tag_values { continue }
    if enough * values.size > vouched_values * count { return none }
    offsets.push(offset)
  }

  offsets
}

fn Shapes.add(edit self, type_number: u32, size: u32, tag_offsets: [Int]) {
  require size <= row_words, @list.size < max_shapes, tag_offsets.all(offset => 0 <= offset < size)
  claim @extends(old self)

  var shape = Shape { type_number, size, columns: [no_column; row_words] }
  for offset in tag_offsets {
    shape.columns[offset] = u16(@column_count)
    @columns = proof_only(@columns + [Column { type_number, size, offset }])
    @column_count += 1
  }

  key = key_of(type_number, size)
  @slots[slot_of(@slots, key)] = key + u64(@list.size)
  @list.push(shape)
}
