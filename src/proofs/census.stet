part of census

spec fn are_rows_true(memories: [Memory], list: [Shape], rows: [ShapeRow]) -> Bool {
  rows.size <= list.size and every number, it in rows {
    it.columns == list[number].columns
      and it.row.fields.size == list[number].size
      and were_seen(memories, list[number].type_number, 0, it.row.fields)
  }
}

spec fn is_prefix_true(memories: [Memory], type_number: u32, rows: [Row]) -> Bool {
  every i, row in rows {
    row.fields.size == row_words and were_seen(memories, type_number, row_words * i, row.fields)
  }
}

spec fn are_prefixes_true(memories: [Memory], prefixes: Map<u32, List<Row>>) -> Bool {
  every type_number, rows in prefixes { is_prefix_true(memories, type_number, rows) }
}

// A side that's outside the block may have any witness.
spec fn is_side_true(
  memories: [Memory],
  home: Column,
  tag: u32,
  side: Int,
  witness: Witness?,
) -> Bool {
  offset = home.offset + 2 * side - 1
  not 0 <= offset < home.size
    or was_seen_with(memories, home.type_number, offset, home.offset, tag, witness)
}

spec fn is_case_true(memories: [Memory], home: Column, tag: u32, case: Case) -> Bool {
  is_side_true(memories, home, tag, 0, case[0].witness)
    and is_side_true(memories, home, tag, 1, case[1].witness)
}

// Whether each filled slot has a true case of its own, and no tag is at home in an empty one.
spec fn Census.are_cases_true(self, memories: [Memory], homes: [Column]) -> Bool {
  @is_overfull.size <= homes.size
    and @slots.size == column_slots * @is_overfull.size
    and @case_of_slot.size == @slots.size
    and @cases.size > 0
    and (every at, case in @case_of_slot {
      if case == 0 {
        home_of(@slots[at].tag) != at % column_slots
      } else {
        case < @cases.size
          and is_case_true(memories, homes[at / column_slots], @slots[at].tag, @cases[case])
      }
    })
    and every j, case in @case_of_slot {
      case == 0 or every i in 0..j { @case_of_slot[i] != case }
    }
}

// Whether each tag has the witness that it had before, or else one that was seen beside it here.
spec fn are_kept_or_seen(
  before: Map<u32, Evidence>,
  groups: Map<u32, Evidence>,
  memories: [Memory],
  type_number: u32,
  offset: Int,
  tag_offset: Int,
) -> Bool {
  every tag, group in groups {
    (before.get(tag) is some(earlier) and earlier.witness == group.witness)
      or was_seen_with(memories, type_number, offset, tag_offset, tag, group.witness)
  }
}

spec fn Census.is_among(self, at: Int, tags: [u32]) -> Bool {
  @case_of_slot.get(at) is some(case)
    and case != 0
    and @slots.get(at) is some(slot)
    and tags.has(slot.tag)
}

spec fn is_at_home(at: Int, words: [u32], columns: [u16], slots: [Slot], slot: TagSlot) -> Bool {
  words.get(at) is some(tag)
    and columns.get(at) is some(column)
    and slot == home_of(tag)
    and slots.get(column_slots * column + slot) is some(it)
    and it.tag == tag
}

// Whether each word that has a column is the word that the column is for.
spec fn have_homes(observed: Observed, homes: [Column], columns: [u16]) -> Bool {
  opaque

  every at in 0..observed.segment.words.size { has_home(observed.segment, homes, columns, at) }
}

spec fn has_home(of: Segment, homes: [Column], columns: [u16], at: Int) -> Bool {
  if not (of.is_laid_out() and 0 <= at < of.words.size and at < columns.size) { return false }
  block = segment.block_with(of, at, of.addresses.size)
  columns[at] == no_column
    or homes.get(columns[at]) == Column {
      type_number: of.type_numbers[block],
      size: of.firsts[block + 1] - of.firsts[block],
      offset: at - of.firsts[block],
    }
}

proof fn columns_have_homes(observed: Observed, shapes: Shapes, numbers: [u16], columns: [u16]) {
  spec of = observed.segment

  require are_shapes_of(shapes.list, numbers, of)
  require are_columns_of(shapes.list, numbers, of.firsts, of.addresses.size, columns)

  claim have_homes(observed, shapes.columns, columns)

  prove every at in 0..of.words.size { has_home(of, shapes.columns, columns, at) } by {
    block = segment.block_with(of, at, of.addresses.size)
    shape = shapes.list[numbers[block]]
    prove columns.get(at) == (shape.columns.get(at - of.firsts[block]) else no_column)
  }

  unfold have_homes(observed, shapes.columns, columns)
}

proof fn neighbor_was_seen(
  observed: Observed,
  homes: [Column],
  columns: [u16],
  at: Int,
  side: Int,
  witness: Witness,
) {
  spec of = observed.segment

  require observed.is_true(),
    have_homes(observed, homes, columns),
    0 <= at < of.words.size,
    0 <= side < 2
  require at < columns.size, columns[at] != no_column, observed.shows(at + 2 * side - 1, witness)

  claim columns[at] < homes.size
    and is_side_true(observed.memories, homes[columns[at]], of.words[at], side, witness)
}

proof fn marks_count_tags(columns: [u16], from: Int, marks: [u8], count: Int) {
  require 0 <= from, 0 <= count <= 8 * marks.size, from + 8 * marks.size <= columns.size
  require every at in 0..8 * marks.size {
    bits.is_set(marks, at) == (columns[from + at] != no_column)
  }

  claim tags_before(columns, from + count) == tags_before(columns, from) + bits.rank(marks, count)

  if count > 0 { marks_count_tags(columns, from, marks, count - 1) }
}

proof fn batch_has_tags(
  before: Census,
  after: Census,
  words: [u32],
  from: Int,
  size: Int,
  marks: [u8],
  positions: [u16],
  tags: [TagSlot],
  found: [TagSlot],
) {
  spec columns = after.columns

  require before.has_tags(columns, words, from, tags),
    after.extends(before),
    0 <= from,
    0 <= size <= 8 * marks.size
  require from + size <= words.size, from + 8 * marks.size <= columns.size
  require every at in 0..8 * marks.size {
    bits.is_set(marks, at) == (columns[from + at] != no_column)
  }

  require every at in size..8 * marks.size { not bits.is_set(marks, at) }
  require bits.lists(marks, 8 * marks.size, positions), found.size == positions.size
  require every i, at in positions {
    at < size and after.has_tag(columns[from + at], found[i], words[from + at])
  }

  claim after.has_tags(columns, words, from + size, tags + found)

  marks_count_tags(columns, from, marks, size)
  prove every at in 0..from + size {
    columns[at] == no_column
      or ((tags + found).get(tags_before(columns, at)) is some(slot)
        and after.has_tag(columns[at], slot, words[at]))
  } by {
    if at >= from { marks_count_tags(columns, from, marks, at - from) }
  }
}

// What was true of some snapshots and shapes stays so when there are more.
pub proof fn stays_true(
  census: Census,
  memories: [Memory],
  next: Memory,
  shapes: Shapes,
  more: Shapes,
) {
  require census.is_true(memories, shapes), more.extends(shapes)
  claim census.is_true(memories + [next], more)
}
