// Counts what the blocks of each common shape hold, so that their words needn't be kept.
//
// Each word's aim is counted for its field. If the word could be a tag, the aims on each side of it
// are also counted under its value. Each worker has a census of its own, and they're added up
// later.

import masks
import cpu/simd512
import ./bits
import ./evidence { Aim, Evidence }
import ./findings { max_tag_values }
import ./lookup { margin }
import ./rows { Observed, Row }
import ./shapes { Shape, Shapes, no_column, row_words, whole }

// A tag is kept as the slot that it has in its column.
pub type TagSlot = u8

pub type Census {
  rows: List<ShapeRow> = [],
  head_rows: Map<u32, List<Row>> = Map(),  // for each type
  slots: List<Slot> = [],  // for each column, a hash table of max_tag_values slots
  is_overfull: List<Bool> = [],  // for each column, whether it has too many values after all
  case_of_slot: List<u32> = [],  // 0 for an empty slot
  cases: List<Case> = [[Evidence {}; 2]],
  columns: List<u16> = [],  // scratch space, for each word of a segment
}

// This is about the word before a tag, and the word after it. At a block's edge, one of those is
// another block's word, and that side is never read.
type Case = [Evidence; 2]

// The columns are a copy of the shape's, to save the hot loop a lookup.
type ShapeRow { row: Row, columns: [u16; row_words] }

// A case's tallies are raised by `credit` at a time, in advance. For each pair of aims beside the
// tag, its slot counts down how much of that is unused, so that most words touch one cache line. An
// empty slot has a tag that belongs elsewhere.
type Slot { tag: u32, unused: [u8; 28] = [0; 28] }

const credit = 256

// Two slots of padding keep the columns' first slots from all competing for one place in the cache.
const column_slots = max_tag_values + 2

inline fn pair_of(before: Aim, after: Aim) -> Int { Aim.all.size * Int(before) + Int(after) }

// Each block's shape, and a slot for each word that has a column.
pub data Counted { shapes: List<u16>, tags: List<TagSlot> }

pub fn Census.new() -> Census { Census {} }

pub fn Census.count(edit self, shapes: Shapes, observed: Observed) -> Counted {
  for shape in shapes.list[@rows.size..] {
    @rows.push(ShapeRow { row: Row.new(shape.size), columns: shape.columns })
  }

  while @is_overfull.size < shapes.column_count {
    @is_overfull.push(false)
    @case_of_slot.grow_by(column_slots, 0)
    for slot in 0..column_slots { @slots.push(Slot { tag: u32(slot ^ 1) }) }
  }

  @columns.grow_to(observed.segment.words.size + 64, no_column)
  Counted { shapes: @count_fields(shapes, observed), tags: @count_cases(observed) }
}

simd fn Census.count_fields(edit self, shapes: Shapes, observed: Observed) -> List<u16> {
  segment = observed.segment
  found = shapes.find_all(segment)
  end = segment.words.size + 64
  aims = observed.aims[margin..margin + end]
  var at = 0
  loop {
    at = add_rows(found, segment.firsts, at, aims, edit @columns[..end], edit @rows)
    if at == found.size { break }
    if found[at] == whole {
      @columns[segment.firsts[at]..segment.firsts[at + 1]].fill(no_column)
    } else {
      @rows[found[at]].row.catch_up(observed, segment.firsts[at])
    }

    at += 1
  }

  @columns[segment.words.size..end].fill(no_column)
  found
}

// Counts blocks, and says which column each of their words has, until one needs more care. Returns
// that block's position, or else the number of blocks.
simd fn add_rows(
  shapes: [u16],
  firsts: [u32],
  from: Size,
  aims: [Aim],
  edit columns: [u16],
  edit rows: [ShapeRow],
) -> Size {
  require firsts.size > shapes.size, aims.size == columns.size

  simd512.enable()
  for at in from..shapes.size {
    if shapes[at] == whole { return at }
    first = Int(firsts[at])
    edit counter = rows[shapes[at]]
    edit of_block = columns[first..first + row_words]
    for k in 0..row_words { of_block[k] = counter.columns[k] }
    if counter.row.add(aims[first..first + row_words]) { return at }
  }

  shapes.size
}

// Counts the first `size` words of the segment's block at this position.
pub simd fn Census.count_head(edit self, observed: Observed, at: Int, size: Size) {
  simd512.enable()
  block = observed.segment.block(at)
  edit rows = @head_rows.get_or_insert(block.type_number, [])
  while rows.size < size / row_words { rows.push(Row.new(row_words)) }
  for i, edit row in rows[..size / row_words] {
    first = block.first + row_words * i
    aims = observed.aims[margin + first..margin + first + row_words]
    if row.add(aims) { row.catch_up(observed, first) }
  }
}

const batch_words = 2048

simd fn Census.count_cases(edit self, observed: Observed) -> List<TagSlot> {
  simd512.enable()
  var tags = List<TagSlot>(), marks = [u8(0); batch_words / 8]
  var positions = [u16(0); batch_words], found = [TagSlot(0); batch_words]
  for from in 0..observed.segment.words.size by batch_words {
    words = observed.segment.words[from..].first_items(batch_words)
    rows = words.size.ceil_div(64)
    for row in 0..rows {
      columns = @columns[from + 64 * row..from + 64 * row + 64]
      marks.store_le64(8 * row, masks.bitmask_x64(k => columns[k] != no_column))
    }

    count = bits.positions(marks[..8 * rows], edit positions)
    aims = observed.aims[margin + from - 1..margin + from + words.size + 1]
    var done = 0
    while done < count {
      columns = @columns[from..from + words.size]
      done += use_credit(
        positions[done..count],
        words,
        columns,
        aims,
        edit @slots,
        edit found[done..count],
      )
      if done == count { break }
      found[done] = @count_slowly(observed, from + positions[done])
      done += 1
    }

    tags.extend(found[..count])
  }

  tags.shrink_to_fit()
  tags
}

// Counts the words at these positions until one needs more care, and returns how many it did.
// `aims` starts a word early.
fn use_credit(
  positions: [u16],
  words: [u32],
  columns: [u16],
  aims: [Aim],
  edit slots: [Slot],
  edit found: [TagSlot],
) -> Int {
  require columns.size == words.size, aims.size == words.size + 2, found.size == positions.size

  for i, at in positions {
    tag = words[at]
    home = home_of(tag)
    edit slot = slots[column_slots * Int(columns[at]) + home]
    edit unused = slot.unused[pair_of(aims[at], aims[Int(at) + 2])]
    if slot.tag != tag or unused == 0 { return i }
    unused -= 1
    found[i] = u8(home)
  }

  positions.size
}

// A number below 64, as most tags are, is its own hash.
inline fn home_of(tag: u32) -> Int { Int((tag *% 0x0409_e377) >> 26) }

// Counts the word at this position in the segment. If its column is overfull, any slot will do.
fn Census.count_slowly(edit self, observed: Observed, at: Int) -> TagSlot {
  column = Int(@columns[at])
  slot = @find_slot(column, observed.segment.words[at]) else return 0
  aims = [observed.aims[margin + at - 1], observed.aims[margin + at + 1]]
  edit unused = @slots[column_slots * column + slot].unused[pair_of(aims[0], aims[1])]
  if unused > 0 {
    unused -= 1
    return u8(slot)
  }

  unused = credit - 1
  for side, edit evidence in @cases[@case_of_slot[column_slots * column + slot]] {
    if evidence.witness is none { observed.offer(at + 2 * side - 1, edit evidence) }
    evidence.tally.add_many(aims[side], credit)
  }

  u8(slot)
}

// Adds the tag if it's new. If there's no room, the column is given up.
fn Census.find_slot(edit self, column: Int, tag: u32) -> Int? {
  if @is_overfull[column] { return none }
  for step in 0..max_tag_values {
    slot = (home_of(tag) + step) % max_tag_values
    at = column_slots * column + slot
    if @case_of_slot[at] == 0 {
      (@slots[at].tag, @case_of_slot[at]) = (tag, u32(@cases.size))
      @cases.push([Evidence {}; 2])
    }

    if @slots[at].tag == tag { return slot }
  }

  @is_overfull[column] = true
  none
}

// Adds what's known of a shape's fields to `seen`.
pub fn Census.add_fields(self, shape: Int, edit seen: [Evidence]) {
  if @rows.get(shape) is some(counter) { counter.row.add_to(edit seen) }
}

// The same for the heads of a type's long blocks.
pub fn Census.add_heads(self, type_number: u32, edit seen: [Evidence]) {
  rows = @head_rows.get(type_number) else return
  for i, row in rows { row.add_to(edit seen[row_words * i..]) }
}

// Adds what's known of a field to the groups of its neighbor's values. Returns false if the
// neighbor has too many values to be a tag.
pub fn Census.add_cases(
  self,
  shape: Shape,
  offset: Int,
  tag_offset: Int,
  edit groups: Map<u32, Evidence>,
) -> Bool {
  column = shape.columns[tag_offset]
  if column == no_column or @is_overfull.get(column) == true { return false }
  side = Int(offset > tag_offset)
  for at in @filled_slots(column) {
    edit group = groups.get_or_insert(@slots[at].tag, Evidence {})
    group.merge(@cases[@case_of_slot[at]][side])
    for before in Aim.all {
      for after in Aim.all {
        unused = @slots[at].unused[pair_of(before, after)]
        group.tally.add_many([before, after][side], -Int(unused))
      }
    }
  }

  true
}

// Returns a bit for each slot of the column that has one of these tags.
pub fn Census.slots_with(self, column: Int, tags: [u32]) -> u64 {
  var found: u64 = 0
  for at in @filled_slots(column) {
    if tags.has(@slots[at].tag) { found |= u64(1) << (at % column_slots) }
  }

  found
}

fn Census.filled_slots(self, column: Int) -> List<Int> {
  // A worker that has had no work since the column was added has no slots for it.
  if column >= @is_overfull.size { return [] }
  all = List.filled_by(max_tag_values, slot => column_slots * column + slot)
  all.filter(at => @case_of_slot[at] != 0)
}
