// Counts what the blocks of each common shape hold, so that their words needn't be stored.
//
// Each word's aim is counted for its field. If the word could be a tag, the aims on each side of it
// are also counted under its value. Each worker has a census of its own, and they're added up
// later.

part proofs/census

import masks
import cpu/simd512
import ./bits
import ./evidence { Aim, Evidence, Witness }
import ./findings { max_tag_values }
import ./lookup { margin }
import ./meaning { Memory, was_seen_with, were_seen }
import ./rows { Observed, Row }
import ./segment { Segment }
import ./shapes { Column, Shape, Shapes, are_shapes_of, no_column, no_shape, row_words }

// A tag is kept as the slot that it has in its column.
pub type TagSlot = u8

pub type Census {
  rows: List<ShapeRow> = [],
  prefix_rows: Map<u32, List<Row>> = Map(),  // for each type
  slots: List<Slot> = [],  // for each column, a hash table of max_tag_values slots
  is_overfull: List<Bool> = [],  // for each column, whether it has too many values after all
  case_of_slot: List<u32> = [],  // 0 for an empty slot
  cases: List<Case> = [[Evidence {}; 2]],
  pub readonly columns: List<u16> = [],  // scratch space, for each word of a segment
}

// This is about the word before a tag, and the word after it. At a block's edge, one of those is
// another block's word, and that side is never read.
type Case = [Evidence; 2]

// The columns are a copy of the shape's, to save the hot loop a lookup.
type ShapeRow { row: Row, columns: [u16; row_words] }

// A case's tallies are raised by `credit` at a time, in advance. For each pair of aims beside the
// tag, its slot counts down how much of that is unused, so that most words touch one cache line. An
// empty slot has a tag that belongs elsewhere.
type Slot { tag: u32, unused: [u8; pair_room] = [0; pair_room] }

// It has to be at least 25, for the pairs of aims. The rest pads a slot to 32 bytes, half a cache
// line, which only affects speed.
const pair_room = 28

const credit = 256

// Two slots of padding keep the columns' first slots from all competing for one place in the cache.
const column_slots = max_tag_values + 2

inline fn pair_of(before: Aim, after: Aim) -> Int { Aim.all.size * Int(before) + Int(after) }

// Each block's shape, and a slot for each word that has a column.
pub data Counted { shapes: List<u16>, tags: List<TagSlot> }

// Whether each witness was really seen where the census says that it was.
pub spec fn Census.is_true(self, memories: [Memory], shapes: Shapes) -> Bool {
  are_rows_true(memories, shapes.list, @rows)
    and are_prefixes_true(memories, @prefix_rows)
    and @are_cases_true(memories, shapes.columns)
}

// Whether the column has this tag in this slot, or has been given up.
pub spec fn Census.has_tag(self, column: Int, slot: Int, tag: u32) -> Bool {
  at = column_slots * column + slot
  0 <= column < @is_overfull.size
    and 0 <= slot < max_tag_values
    and (@is_overfull[column]
      or (at < @case_of_slot.size
        and at < @slots.size
        and @case_of_slot[at] != 0
        and @slots[at].tag == tag))
}

// Whether each tag still has the slot that it had in the earlier census.
pub spec fn Census.extends(self, earlier: Census) -> Bool {
  earlier.is_overfull.size <= @is_overfull.size
    and (every column, was_overfull in earlier.is_overfull {
      @is_overfull[column] or not was_overfull
    })
    and earlier.slots.size <= @slots.size
    and earlier.case_of_slot.size <= @case_of_slot.size
    and every at, case in earlier.case_of_slot {
      case == 0
        or (@case_of_slot[at] != 0
          and (at >= earlier.slots.size or @slots[at].tag == earlier.slots[at].tag))
    }
}

// How many of the words before this one have a column.
pub spec fn tags_before(columns: [u16], at: Int) -> Int {
  claim 0 <= result <= max(at, 0)

  if at <= 0 {
    0
  } else {
    tags_before(columns, at - 1) + Int(columns.get(at - 1) is some(it) and it != no_column)
  }
}

// Whether `columns` has the column of each word in the first `count` blocks.
pub spec fn are_columns_of(
  list: [Shape],
  numbers: [u16],
  firsts: [u32],
  count: Int,
  columns: [u16],
) -> Bool {
  count <= numbers.size and count < firsts.size and every block in 0..count {
    list.get(numbers[block]) is some(shape)
      and firsts[block + 1] <= columns.size
      and every at in Int(firsts[block])..Int(firsts[block + 1]) {
        columns[at] == (shape.columns.get(at - firsts[block]) else no_column)
      }
  }
}

// Whether `tags` has a slot for each of the first `end` words that has a column.
pub spec fn Census.has_tags(self, columns: [u16], words: [u32], end: Int, tags: [TagSlot]) -> Bool {
  end <= words.size
    and end <= columns.size
    and tags.size == tags_before(columns, end)
    and every at in 0..end {
      columns[at] == no_column
        or (tags.get(tags_before(columns, at)) is some(slot)
          and @has_tag(columns[at], slot, words[at]))
    }
}

// A segment's columns are followed by this many empty ones, since `mark_columns` reads 64 at a
// time, and `add_rows` writes a full row for the last block. It can't be raised without the
// lookup's `margin`, since as many spare aims are taken.
const spare_columns = 64

pub fn Census.new() -> Census { Census {} }

pub fn Census.count(edit self, shapes: Shapes, observed: Observed) -> Counted {
  proved require observed.is_true() and @is_true(observed.memories, shapes)
  claim @is_true(observed.memories, shapes) and @extends(old self)
  spec of = observed.segment
  claim are_shapes_of(shapes.list, result.shapes, of)
  claim are_columns_of(shapes.list, result.shapes, of.firsts, of.addresses.size, @columns)
  claim @has_tags(@columns, of.words, of.words.size, result.tags)

  add_shapes(shapes, edit @rows, observed.memories)
  @add_columns(shapes, observed.memories)
  @columns.grow_to(observed.segment.words.size + spare_columns, no_column)
  found = count_fields(
    shapes,
    observed,
    edit @columns[..observed.segment.words.size + spare_columns],
    edit @rows,
  )
  proof columns_have_homes(observed, shapes, found, @columns)
  tags = @count_cases(observed, proof_only(shapes.columns))
  Counted { shapes: found, tags }
}

fn add_shapes(shapes: Shapes, edit rows: List<ShapeRow>, memories: ProofOnly<List<Memory>>) {
  proved require are_rows_true(memories, shapes.list, rows)
  claim are_rows_true(memories, shapes.list, rows) and rows.size == shapes.list.size

  for number in rows.size..shapes.list.size {
    shape = shapes.list[number]
    rows.push(ShapeRow { row: Row.new(shape.size), columns: shape.columns })
  }
}

fn Census.add_columns(edit self, shapes: Shapes, memories: ProofOnly<List<Memory>>) {
  proved require @are_cases_true(memories, shapes.columns)
  claim @are_cases_true(memories, shapes.columns) and @extends(old self)
  claim @is_overfull.size == shapes.column_count

  while @is_overfull.size < shapes.column_count {
    invariant @are_cases_true(memories, shapes.columns) and @extends(old self)

    @is_overfull.push(false)
    @case_of_slot.grow_by(column_slots, 0)
    @slots.append(List.filled_by(column_slots, slot => Slot { tag: u32(slot) ^ 1 }))
  }
}

simd fn count_fields(
  shapes: Shapes,
  observed: Observed,
  edit columns: [u16],
  edit rows: [ShapeRow],
) -> List<u16> {
  spec of = observed.segment
  proved require observed.is_true() and are_rows_true(observed.memories, shapes.list, rows)
  claim are_rows_true(observed.memories, shapes.list, rows)
    and are_shapes_of(shapes.list, result, of)
  claim are_columns_of(shapes.list, result, of.firsts, of.addresses.size, columns)
  claim every at in of.words.size..columns.size { columns[at] == no_column }

  firsts = observed.segment.firsts
  found = shapes.find_all(observed.segment)
  aims = observed.aims[margin..margin + columns.size]
  var at: Size = 0
  loop {
    invariant are_rows_true(observed.memories, shapes.list, rows)

    at = add_rows(found, firsts, at, aims, edit columns, edit rows, proof_only(shapes.list))
    if at == found.size { break }
    if found[at] == no_shape {
      columns[firsts[at]..firsts[at + 1]].fill(no_column)
    } else {
      rows[found[at]].row.catch_up(observed, at, 0)
    }

    at += 1
  }

  columns[observed.segment.words.size..].fill(no_column)
  found
}

// Counts blocks, and says which column each of their words has, until one needs more care. Returns
// that block's position, or else the number of blocks.
simd fn add_rows(
  shapes: [u16],
  firsts: [u32],
  from: Size,
  aims: [Aim],
  edit columns: [u16],
  edit rows: [ShapeRow],
  list: ProofOnly<List<Shape>>,
) -> Size {
  require firsts.size > shapes.size, aims.size == columns.size
  proved require are_columns_of(list, shapes, firsts, from, columns)
  proved require rows.size <= list.size
    and every number, it in rows { it.columns == list[number].columns }
  proved require every j in 0..firsts.size {
    every i in 0..j { firsts[i] <= firsts[j] }
  }

  proved require every at, shape in shapes {
    shape == no_shape or firsts[at + 1] - firsts[at] <= row_words
  }

  claim from <= result <= shapes.size and are_columns_of(list, shapes, firsts, result, columns)
  claim if result < shapes.size and shapes[result] != no_shape {
    are_columns_of(list, shapes, firsts, result + 1, columns)
  }

  claim every number, it in rows {
    it.columns == (old rows)[number].columns and it.row.fields == (old rows)[number].row.fields
  }

  simd512.enable()
  for at in from..shapes.size {
    if shapes[at] == no_shape { return at }
    first = Int(firsts[at])
    edit counter = rows[shapes[at]]
    edit of_block = columns[first..first + row_words]
    for k in 0..row_words { of_block[k] = counter.columns[k] }
    if counter.row.add(aims[first..first + row_words]) { return at }
  }

  shapes.size
}

// Counts the first `size` words of the segment's block at this position.
pub fn Census.count_prefix(
  edit self,
  observed: Observed,
  at: Int,
  size: Size,
  shapes: ProofOnly<Shapes>,
) {
  proved require observed.is_true() and @is_true(observed.memories, shapes)
  claim @is_true(observed.memories, shapes) and @extends(old self)

  add_prefix(
    observed,
    at,
    size,
    edit @prefix_rows.get_or_insert(observed.segment.type_numbers[at], []),
  )
}

simd fn add_prefix(observed: Observed, at: Int, size: Size, edit rows: List<Row>) {
  require 0 <= at < observed.segment.block_count(), size <= observed.segment.block(at).size
  proved require observed.is_true()
  spec type_number = observed.segment.type_numbers[at]
  proved require is_prefix_true(observed.memories, type_number, rows)
  claim is_prefix_true(observed.memories, type_number, rows)

  simd512.enable()
  while rows.size < size / row_words { rows.push(Row.new(row_words)) }

  for i in 0..size / row_words {
    invariant is_prefix_true(observed.memories, type_number, rows)

    edit row = rows[i]
    first = observed.segment.firsts[at] + row_words * i
    aims = observed.aims[margin + first..margin + first + row_words]
    if row.add(aims) { row.catch_up(observed, at, row_words * i) }
  }
}

const batch_words = 2048

simd fn Census.count_cases(
  edit self,
  observed: Observed,
  homes: ProofOnly<List<Column>>,
) -> List<TagSlot> {
  spec all = observed.segment.words
  proved require observed.is_true() and @are_cases_true(observed.memories, homes)
  proved require have_homes(observed, homes, @columns)
  proved require all.size + spare_columns <= @columns.size
    and every at in all.size..all.size + spare_columns { @columns[at] == no_column }
  claim @are_cases_true(observed.memories, homes) and @extends(old self)
  claim @has_tags(@columns, all, all.size, result)

  simd512.enable()
  var tags = List<TagSlot>(), marks = [u8(0); batch_words / 8]
  var positions = [u16(0); batch_words], found = [TagSlot(0); batch_words]
  for from in 0..observed.segment.words.size by batch_words {
    size = min(observed.segment.words.size - from, batch_words)
    rows = size.ceil_div(64)
    mark_columns(@columns[from..from + 64 * rows], edit marks[..8 * rows])
    count = bits.positions(marks[..8 * rows], edit positions)
    spec before = self
    prove every at in 0..64 * rows {
      bits.is_set(marks[..8 * rows], at) == (@columns[from + at] != no_column)
    }

    @count_batch(observed, from, size, positions[..count], edit found[..count], homes)
    proof batch_has_tags(
      before,
      self,
      all,
      from,
      size,
      marks[..8 * rows],
      positions[..count],
      tags,
      found[..count],
    )
    tags.extend(found[..count])
  }

  tags.shrink_to_fit()
  tags
}

inline fn mark_columns(columns: [u16], edit marks: [u8]) {
  require columns.size == 8 * marks.size
  proved require columns.size % 64 == 0
  claim every at, column in columns { bits.is_set(marks, at) == (column != no_column) }

  for row in 0..columns.size / 64 {
    of_row = columns[64 * row..64 * row + 64]
    marked = masks.bitmask_x64(k => of_row[k] != no_column)
    marks.store_le64(8 * row, marked)
  }
}

// Counts the words at these positions, among the `size` that begin at `from`, and finds their
// slots.
inline fn Census.count_batch(
  edit self,
  observed: Observed,
  from: Size,
  size: Size,
  positions: [u16],
  edit found: [TagSlot],
  homes: ProofOnly<List<Column>>,
) {
  spec all = observed.segment.words
  proved require observed.is_true() and @are_cases_true(observed.memories, homes)
  proved require have_homes(observed, homes, @columns) and found.size == positions.size
  proved require from + size <= all.size and all.size <= @columns.size
  proved require every at in positions { at < size and @columns[from + at] != no_column }
  claim @are_cases_true(observed.memories, homes) and @extends(old self)
  claim every i, at in positions { @has_tag(@columns[from + at], found[i], all[from + at]) }

  words = observed.segment.words[from..from + size]
  aims = observed.aims[margin + from - 1..margin + from + size + 1]
  var done = 0
  while done < positions.size {
    invariant @are_cases_true(observed.memories, homes)
      and @extends(old self)
      and 0 <= done <= positions.size
    invariant every i in 0..done {
      @has_tag(@columns[from + positions[i]], found[i], all[from + positions[i]])
    }

    columns = @columns[from..from + size]
    used = use_credit(positions[done..], words, columns, aims, edit @slots, edit found[done..])

    done += used
    if done == positions.size { break }
    slot = @count_slowly(observed, from + positions[done], homes)
    found[done] = slot
    done += 1
  }
}

// Counts the words at these positions until one needs more care, and returns how many it did.
// `aims` starts a word early.
fn use_credit(
  positions: [u16],
  words: [u32],
  columns: [u16],
  aims: [Aim],
  edit slots: [Slot],
  edit found: [TagSlot],
) -> Int {
  require columns.size == words.size, aims.size == words.size + 2, found.size == positions.size
  claim 0 <= result <= positions.size
    and every at, slot in slots { slot.tag == (old slots)[at].tag }
  claim every i in 0..result {
    is_at_home(positions[i], words, columns, old slots, found[i])
  }

  for i, at in positions {
    tag = words[at]
    home = home_of(tag)
    edit slot = slots[column_slots * Int(columns[at]) + home]
    edit unused = slot.unused[pair_of(aims[at], aims[Int(at) + 2])]
    if slot.tag != tag or unused == 0 { return i }
    unused -= 1
    found[i] = u8(home)
  }

  positions.size
}

// A number below 64, as most tags are, is its own hash.
inline fn home_of(tag: u32) -> Int { Int((tag *% 0x0409_e377) >> 26) }

// Counts the word at this position in the segment. If its column is overfull, any slot will do.
fn Census.count_slowly(
  edit self,
  observed: Observed,
  at: Int,
  homes: ProofOnly<List<Column>>,
) -> TagSlot {
  proved require observed.is_true() and @are_cases_true(observed.memories, homes)
  proved require have_homes(observed, homes, @columns) and 0 <= at < observed.segment.words.size
  proved require @columns.get(at) is some(it) and it != no_column
  claim @are_cases_true(observed.memories, homes) and @extends(old self)
  claim @has_tag(@columns[at], result, observed.segment.words[at])

  column = Int(@columns[at])
  slot = @find_slot(column, observed.segment.words[at], observed.memories, homes) else return 0
  aims = [observed.aims[margin + at - 1], observed.aims[margin + at + 1]]
  edit unused = @slots[column_slots * column + slot].unused[pair_of(aims[0], aims[1])]
  if unused > 0 {
    unused -= 1
    return u8(slot)
  }

  unused = credit - 1
  edit case = @cases[@case_of_slot[column_slots * column + slot]]

  for side in 0..2 {
    edit evidence = case[side]
    if evidence.witness is none {
      observed.offer(at + 2 * side - 1, edit evidence)
      proof if evidence.witness is some(it) {
        neighbor_was_seen(observed, homes, @columns, at, side, it)
      }
    }

    evidence.tally.add_many(aims[side], credit)
  }

  u8(slot)
}

// Adds the tag if it's new. If there's no room, the column is given up.
fn Census.find_slot(
  edit self,
  column: Int,
  tag: u32,
  memories: ProofOnly<List<Memory>>,
  homes: ProofOnly<List<Column>>,
) -> Int? {
  proved require @are_cases_true(memories, homes)
  claim @are_cases_true(memories, homes)
    and @extends(old self)
    and @has_tag(column, result else 0, tag)
  claim result is none or not @is_overfull[column]

  if @is_overfull[column] { return none }
  for step in 0..max_tag_values {
    slot = (home_of(tag) + step) % max_tag_values
    at = column_slots * column + slot
    if @case_of_slot[at] == 0 {
      (@slots[at].tag, @case_of_slot[at]) = (tag, u32(@cases.size))
      @cases.push([Evidence {}; 2])
    }

    if @slots[at].tag == tag { return slot }
  }

  @is_overfull[column] = true
  none
}

// Adds what's known of a shape's fields to `seen`.
pub fn Census.add_fields(
  self,
  shape: Int,
  edit seen: [Evidence],
  memories: ProofOnly<List<Memory>>,
  shapes: ProofOnly<Shapes>,
) {
  proved require @is_true(memories, shapes) and 0 <= shape < shapes.list.size
  spec type_number = shapes.list[shape].type_number
  proved require were_seen(memories, type_number, 0, seen)
  claim were_seen(memories, type_number, 0, seen)

  if @rows.get(shape) is some(counter) { counter.row.add_to(edit seen) }
}

// The same for the prefixes of a type's long blocks.
pub fn Census.add_prefixes(
  self,
  type_number: u32,
  edit seen: [Evidence],
  memories: ProofOnly<List<Memory>>,
  shapes: ProofOnly<Shapes>,
) {
  proved require @is_true(memories, shapes) and were_seen(memories, type_number, 0, seen)
  claim were_seen(memories, type_number, 0, seen)

  rows = @prefix_rows.get(type_number) else return
  for i, row in rows { row.add_to(edit seen[row_words * i..]) }
}

// Adds what's known of a field to the groups of its neighbor's values. Returns false if the
// neighbor has too many values to be a tag.
pub fn Census.add_cases(
  self,
  shape: Shape,
  offset: Int,
  tag_offset: Int,
  edit groups: Map<u32, Evidence>,
  memories: ProofOnly<List<Memory>>,
  shapes: ProofOnly<Shapes>,
) -> Bool {
  proved require @is_true(memories, shapes) and shapes.list.has(shape)
  proved require 0 <= offset < shape.size and (offset == tag_offset - 1 or offset == tag_offset + 1)
  claim are_kept_or_seen(old groups, groups, memories, shape.type_number, offset, tag_offset)

  column = shape.columns[tag_offset]
  if column == no_column or @is_overfull.get(column) == true { return false }
  side = Int(offset > tag_offset)
  for at in @filled_slots(column) {
    invariant are_kept_or_seen(old groups, groups, memories, shape.type_number, offset, tag_offset)

    edit group = groups.get_or_insert(@slots[at].tag, Evidence {})
    group.merge(@cases[@case_of_slot[at]][side])
    for before in Aim.all {
      for after in Aim.all {
        unused = @slots[at].unused[pair_of(before, after)]
        group.tally.add_many([before, after][side], -Int(unused))
      }
    }
  }

  true
}

// Returns a bit for each slot of the column that has one of these tags. The column is one that
// `add_cases` accepted.
pub fn Census.slots_with(self, column: Int, tags: [u32]) -> u64 {
  require column != no_column, @is_overfull.get(column) != true
  claim every slot in 0..max_tag_values {
    every tag: u32 {
      if @has_tag(column, slot, tag) { has_bit(result, slot) == tags.has(tag) }
    }
  }

  var found: u64 = 0
  if column >= @is_overfull.size { return found }
  for slot in 0..max_tag_values {
    invariant every k in 0..64 {
      has_bit(found, k) == (k < slot and @is_among(column_slots * column + k, tags))
    }

    at = column_slots * column + slot
    is_wanted = @case_of_slot[at] != 0 and tags.has(@slots[at].tag)
    found |= if is_wanted { u64(1) <<% slot } else { 0 }
  }

  found
}

fn Census.filled_slots(self, column: Int) -> List<Int> {
  claim every at in result {
    0 <= at - column_slots * column < max_tag_values
      and @case_of_slot.get(at) is some(case)
      and case != 0
  }

  // A worker that has had no work since the column was added has no slots for it.
  if column >= @is_overfull.size { return [] }
  all = List.filled_by(max_tag_values, slot => column_slots * column + slot)
  all.filter(at => @case_of_slot[at] != 0)
}
