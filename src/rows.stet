// Counts the aims of up to 32 neighboring fields at once.

import masks
import ./evidence { Aim, Evidence, Witness }
import ./lookup { margin }
import ./segment { Segment }
import ./shapes { row_words }

// A segment's words and their aims, which have a Lookup's margins.
pub data Observed { snapshot: u32, first_block: Int, segment: read Segment, aims: [Aim] }

// Offers this word of the segment as a witness, if it is one.
pub fn Observed.offer(self, at: Int, edit evidence: Evidence) {
  value = @segment.words.get(at) else return
  if not @aims[margin + at].is_invalid { return }
  block = @first_block + @segment.firsts.partition_point(first => first <= at) - 1
  evidence.offer(Witness { snapshot: @snapshot, block: u32(block), value })
}

// The latest counts take a byte each, and are moved to `fields` before they overflow. Lanes past
// the last field count whatever words come next, and are never read.
pub type Row {
  counts: [u8; 4 * row_words] = [0; 4 * row_words],
  room: Int = most_counted,
  unwitnessed: u32,  // a bit for each field that hasn't had an invalid value
  fields: List<Evidence>,
}

const most_counted = 255

// `counts` has a lane for each field and each aim but null, which is the first.
const counted_aims: List<u8> = List.filled_by(4 * row_words, i => u8(1 + i / row_words))

pub fn Row.new(size: Int) -> Row {
  Row { unwitnessed: u32((1 << size) - 1), fields: List.filled(size, Evidence {}) }
}

// Returns true if `catch_up` has to be called next.
pub inline fn Row.add(edit self, aims: [Aim]) -> Bool {
  require aims.size == row_words

  var twice = [u8(0); 2 * row_words]
  for k in 0..row_words { twice[k] = u8(Int(aims[k])) }
  for k in 0..row_words { twice[row_words + k] = twice[k] }
  for half in 0..2 {
    for k in 0..2 * row_words {
      count = @counts[2 * row_words * half + k]
      is_counted = twice[k] == counted_aims[2 * row_words * half + k]
      @counts[2 * row_words * half + k] = if is_counted { count +% 1 } else { count }
    }
  }

  @room -= 1
  invalid = masks.bitmask_x32(k => twice[k] >= u8(Int(Aim.stray)))
  @room == 0 or invalid & @unwitnessed != 0
}

// Notes the new witnesses among the words just added, which start at `first`, and makes room.
pub fn Row.catch_up(edit self, observed: Observed, first: Int) {
  for offset, edit field in @fields {
    if field.witness is none { observed.offer(first + offset, edit field) }
    if field.witness is not none { @unwitnessed &= ~(u32(1) << offset) }
  }

  if @room == 0 {
    add_counts(@counts, most_counted, edit @fields)
    (@counts, @room) = ([0; 4 * row_words], most_counted)
  }
}

// Adds all that's known of these fields to the first items of `seen`.
pub fn Row.add_to(self, edit seen: [Evidence]) {
  for offset, field in @fields { seen[offset].merge(field) }
  add_counts(@counts, most_counted - @room, edit seen[..@fields.size])
}

fn add_counts(counts: [u8], total: Int, edit fields: [Evidence]) {
  for offset, edit field in fields {
    var nulls = total
    for i in 0..4 {
      count = counts[row_words * i + offset]
      field.tally.add_many(Aim.all[i + 1], count)
      nulls -= count
    }

    field.tally.add_many(:null, nulls)
  }
}
