// Counts what the blocks of each common shape hold, so that their words needn't be kept.
//
// Each word's aim is counted for its field. If the word could be a tag, the aims on each side of it
// are also counted under its value. Each worker has a census of its own, and they're added up
// later.

import hint
import masks
import cpu/simd512
import ./bits
import ./evidence { Aim, Evidence, Witness }
import ./findings { max_tag_values }
import ./lookup { margin }
import ./segment { Segment }
import ./shapes { Shape, Shapes, no_column, row_words, whole }

// A tag is kept as the slot that it has in its column.
pub type TagSlot = u8

pub type Census {
  recent: List<Recent> = [],  // for each shape
  fields: List<List<Evidence>> = [],  // for each shape, all that isn't in `recent`
  slots: List<Slot> = [],  // for each column, a hash table of max_tag_values slots
  is_overfull: List<Bool> = [],  // for each column, whether it has too many values after all
  cases: List<[Evidence; 2]> = [[Evidence {}; 2]],  // about the words before and after a tag
  columns: List<u16> = [],  // scratch space, for each word of a segment
}

// Small counts can be added a row at a time. They're passed on before they overflow. Lanes past the
// shape's size count the next block's words, and are never read.
type Recent {
  counts: [[u8; row_words]; 4] = [[0; row_words]; 4],
  blocks: u8 = 0,
  unwitnessed: u32,  // a bit for each field that hasn't had an invalid value
}

// The rest of the values are nulls.
const counted_aims: [Aim; 4] = [:start, :middle, :stray, :nowhere]

// An empty slot has case 0, and a tag that belongs in another slot. Case 0 is never read.
type Slot { tag: u32, case: u32 = 0 }

// A segment's words and their aims, which have a Lookup's margins.
pub data Observed { snapshot: u32, first_block: Int, segment: read Segment, aims: [Aim] }

// Each block's shape, and a slot for each word that has a column.
pub data Counted { shapes: List<u16>, tags: List<TagSlot> }

pub fn Census.new() -> Census { Census {} }

pub fn Census.count(edit self, shapes: Shapes, observed: Observed) -> Counted {
  for shape in shapes.list[@recent.size..] {
    @recent.push(Recent { unwitnessed: u32((1 << Int(shape.size)) - 1) })
    @fields.push(List.filled(shape.size, Evidence {}))
  }

  while @is_overfull.size < shapes.column_count {
    @is_overfull.push(false)
    for slot in 0..max_tag_values { @slots.push(Slot { tag: u32(slot ^ 1) }) }
  }

  @columns.grow_to(observed.segment.words.size + 64, no_column)
  Counted { shapes: @count_fields(shapes, observed), tags: @count_cases(observed) }
}

simd fn Census.count_fields(edit self, shapes: Shapes, observed: Observed) -> List<u16> {
  simd512.enable()
  segment = observed.segment
  var found = List.filled(segment.block_count(), whole)
  firsts = segment.firsts[..found.size + 1]
  type_numbers = segment.type_numbers[..found.size]
  for at in 0..found.size {
    found[at] = shapes.find(type_numbers[at], firsts[at + 1] - firsts[at])
  }

  for at, shape in found {
    first = Int(firsts[at])
    if shape == whole {
      @columns[first..firsts[at + 1]].fill(no_column)
      continue
    }

    edit columns = @columns[first..first + row_words]
    for k in 0..row_words { columns[k] = shapes.list[shape].columns[k] }

    aims = observed.aims[margin + first..margin + first + row_words]
    edit recent = @recent[shape]
    for i in 0..4 {
      for k in 0..row_words {
        recent.counts[i][k] =
          recent.counts[i][k] +% (if aims[k] == counted_aims[i] { u8(1) } else { 0 })
      }
    }

    recent.blocks += 1
    invalid = masks.bitmask_x32(k => (aims[k] == :stray) | (aims[k] == :nowhere))
    if (recent.blocks == 255) | (invalid & recent.unwitnessed != 0) {
      @catch_up(shape, observed, at, invalid)
    }
  }

  @columns[segment.words.size..segment.words.size + 64].fill(no_column)
  found
}

// Notes the new witnesses in this block, and passes on the shape's counts if they're full.
fn Census.catch_up(edit self, shape: Int, observed: Observed, at: Int, invalid: u32) {
  hint.no_inline()
  edit recent = @recent[shape]
  block = u32(observed.first_block + at)
  for offset, value in observed.segment.words_of(at) {
    if ((invalid & recent.unwitnessed) >> offset) & 1 == 0 { continue }
    @fields[shape][offset].offer(Witness { snapshot: observed.snapshot, block, value })
  }

  recent.unwitnessed &= ~invalid
  if recent.blocks == 255 {
    recent.add_to(edit @fields[shape])
    recent = Recent { unwitnessed: recent.unwitnessed }
  }
}

fn Recent.add_to(self, edit fields: [Evidence]) {
  for offset, edit field in fields {
    var nulls = Int(@blocks)
    for i in 0..4 {
      field.tally.add_many(counted_aims[i], @counts[i][offset])
      nulls -= @counts[i][offset]
    }

    field.tally.add_many(:null, nulls)
  }
}

const batch_words = 2048

simd fn Census.count_cases(edit self, observed: Observed) -> List<TagSlot> {
  simd512.enable()
  var tags = List<TagSlot>(), marks = [u8(0); batch_words / 8]
  var positions = [u16(0); batch_words], slots = [TagSlot(0); batch_words]
  words = observed.segment.words[..]
  for from in 0..words.size by batch_words {
    rows = min(words.size - from, batch_words).ceil_div(64)
    for row in 0..rows {
      columns = @columns[from + 64 * row..from + 64 * row + 64]
      marks.store_le64(8 * row, masks.bitmask_x64(k => columns[k] != no_column))
    }

    count = bits.positions(marks[..8 * rows], edit positions)
    for i in 0..count {
      at = from + positions[i]
      (column, tag) = (Int(@columns[at]), words[at])
      var slot = home_of(tag)
      if @slots[max_tag_values * column + slot].tag != tag { slot = @find_slot(column, tag) }
      found = @slots[max_tag_values * column + slot]
      slots[i] = u8(slot)

      // At a block's edge, one side is another block's word. That side is never read.
      edit case = @cases[found.case]
      for side in 0..2 {
        aim = observed.aims[margin + at + 2 * side - 1]
        if case[side].tally.count(aim) == 0 { note(edit case[side], observed, at + 2 * side - 1) }
        case[side].tally.add(aim)
      }
    }

    tags.extend(slots[..count])
  }

  tags.shrink_to_fit()
  tags
}

// The usual tags, which are small numbers, never collide.
inline fn home_of(tag: u32) -> Int {
  Int((tag +% (((tag >> 6) *% 0x9e37_79b1) >> 26)) % max_tag_values)
}

// Adds the tag if it's new. If there's no room, the column is given up, and any slot will do.
fn Census.find_slot(edit self, column: Int, tag: u32) -> Int {
  hint.no_inline()
  if @is_overfull[column] { return 0 }
  for step in 0..max_tag_values {
    at = (home_of(tag) + step) % max_tag_values
    edit slot = @slots[max_tag_values * column + at]
    if slot.case == 0 {
      slot = Slot { tag, case: u32(@cases.size) }
      @cases.push([Evidence {}; 2])
    }

    if slot.tag == tag { return at }
  }

  @is_overfull[column] = true
  0
}

// Offers this word of the segment as a witness, if it is one.
fn note(edit evidence: Evidence, observed: Observed, at: Int) {
  hint.no_inline()
  value = observed.segment.words.get(at) else return
  if not observed.aims[margin + at].is_invalid { return }
  block = observed.first_block + observed.segment.firsts.partition_point(first => first <= at) - 1
  evidence.offer(Witness { snapshot: observed.snapshot, block: u32(block), value })
}

// Adds what's known of a shape's fields to `seen`.
pub fn Census.add_fields(self, shape: Int, edit seen: [Evidence]) {
  var fields = copy (@fields.get(shape) else return)
  @recent[shape].add_to(edit fields)
  for offset, field in fields { seen[offset].merge(field) }
}

// Adds what's known of a field to the groups of its neighbor's values. Returns false if the
// neighbor has too many values to be a tag.
pub fn Census.add_cases(
  self,
  shape: Shape,
  offset: Int,
  tag_offset: Int,
  edit groups: Map<u32, Evidence>,
) -> Bool {
  column = shape.columns[tag_offset]
  if column == no_column or @is_overfull.get(column) == true { return false }
  for slot in @slots_of(column) {
    if slot.case == 0 { continue }
    groups.get_or_insert(slot.tag, Evidence {}).merge(@cases[slot.case][Int(offset > tag_offset)])
  }

  true
}

// Returns a bit for each slot of the column that has one of these tags.
pub fn Census.slots_with(self, column: Int, tags: [u32]) -> u64 {
  var found: u64 = 0
  for at, slot in @slots_of(column) {
    if slot.case != 0 and tags.has(slot.tag) { found |= u64(1) << at }
  }

  found
}

// A worker that has had no work since a column was added has no slots for it.
fn Census.slots_of(self, column: Int) -> [Slot] {
  @slots.slice(max_tag_values * column, max_tag_values * (column + 1)) else []
}
