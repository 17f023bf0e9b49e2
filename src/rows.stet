// Counts the aims of up to 32 neighboring fields at once.

import masks
import ./evidence { Aim, Evidence, Witness }
import ./lookup { margin }
import ./meaning { Memory, is_run_of, was_seen, were_seen }
import ./segment { Segment }
import ./shapes { row_words }

// A segment's words and their aims, which have a Lookup's margins.
pub data Observed {
  snapshot: u32,
  first_block: Int,
  segment: read Segment,
  aims: [Aim],
  memories: ProofOnly<List<Memory>>,
}

// Whether the segment really is a part of its snapshot, and the aims are right.
pub spec fn Observed.is_true(self) -> Bool {
  @memories.get(@snapshot) is some(memory)
    and is_run_of(memory.objects, @first_block, @segment)
    and margin + @segment.words.size <= @aims.size
    and every i, word in @segment.words { @aims[margin + i] == memory.aim_of(word) }
}

// Whether the segment's block at this position has a word at this offset.
pub spec fn Observed.has(self, block: Int, offset: Int) -> Bool {
  @segment.is_laid_out()
    and 0 <= block < @segment.addresses.size
    and 0 <= offset < @segment.firsts[block + 1] - @segment.firsts[block]
}

// Offers this word of the segment as a witness, if it is one.
pub fn Observed.offer(self, at: Int, edit evidence: Evidence) {
  proved require @is_true()
  claim evidence.witness == old evidence.witness
    or (evidence.witness is some(it) and @shows(at, it))

  value = @segment.words.get(at) else return
  if not @aims[margin + at].is_invalid { return }
  block = @segment.firsts.partition_point(first => first <= at) - 1
  offset = u32(at - @segment.firsts[block])
  witness = Witness { snapshot: @snapshot, block: u32(@first_block + block), offset, value }
  evidence.offer(witness)
}

// Whether the witness is this word of the segment.
pub spec fn Observed.shows(self, at: Int, witness: Witness) -> Bool {
  opaque

  block = witness.block - @first_block
  witness.snapshot == @snapshot
    and @segment.words.get(at) == witness.value
    and @aims.get(margin + at) is some(:stray | :nowhere)
    and @has(block, 0)
    and @segment.firsts[block] <= at < @segment.firsts[block + 1]
    and witness.offset == at - @segment.firsts[block]
}

pub proof fn shown_word_was_seen(observed: Observed, block: Int, offset: Int, witness: Witness) {
  spec of = observed.segment

  require observed.is_true(),
    observed.has(block, offset),
    observed.shows(of.firsts[block] + offset, witness)

  claim was_seen(observed.memories, of.type_numbers[block], offset, witness)
  claim witness.snapshot == observed.snapshot and witness.block == observed.first_block + block

  other = witness.block - observed.first_block
  if other != block {
    segment.firsts_rise(of, min(other, block) + 1, max(other, block))
  }
}

// The latest counts take a byte each, and are moved to `fields` before they overflow. Lanes past
// the last field count whatever words come next, and are never read.
pub type Row {
  counts: [u8; 4 * row_words] = [0; 4 * row_words],
  room: Int = most_counted,
  unwitnessed: u32,  // a bit for each field that hasn't had an invalid value
  pub readonly fields: List<Evidence>,
}

const most_counted = 255

// `counts` has a lane for each field and each aim but null, which is the first.
const counted_aims: List<u8> = List.filled_by(4 * row_words, i => u8(1 + i / row_words))

pub fn Row.new(size: Int) -> Row {
  claim result.fields.size == size and every field in result.fields { field.witness is none }

  Row { unwitnessed: u32((1 << size) - 1), fields: List.filled(size, Evidence {}) }
}

// Returns true if `catch_up` has to be called next.
pub inline fn Row.add(edit self, aims: [Aim]) -> Bool {
  require aims.size == row_words
  claim @fields == old @fields

  var twice = [u8(0); 2 * row_words]
  for k in 0..row_words { twice[k] = u8(Int(aims[k])) }
  for k in 0..row_words { twice[row_words + k] = twice[k] }
  for half in 0..2 {
    for k in 0..2 * row_words {
      count = @counts[2 * row_words * half + k]
      is_counted = twice[k] == counted_aims[2 * row_words * half + k]
      @counts[2 * row_words * half + k] = if is_counted { count +% 1 } else { count }
    }
  }

  @room -= 1
  invalid = masks.bitmask_x32(k => twice[k] >= u8(Int(Aim.stray)))
  @room == 0 or invalid & @unwitnessed != 0
}

// Notes the new witnesses among the words just added, and makes room. Those words are in the
// segment's block at this position, from `offset` on.
pub fn Row.catch_up(edit self, observed: Observed, block: Int, offset: Int) {
  proved require observed.is_true()
    and observed.has(block, offset)
    and observed.has(block, offset + @fields.size - 1)
  spec type_number = observed.segment.type_numbers[block]
  proved require were_seen(observed.memories, type_number, offset, @fields)
  claim @fields.size == old @fields.size
    and were_seen(observed.memories, type_number, offset, @fields)

  first = observed.segment.firsts[block] + offset
  for i in 0..@fields.size {
    edit field = @fields[i]
    if field.witness is none {
      observed.offer(first + i, edit field)
      proof if field.witness is some(it) { shown_word_was_seen(observed, block, offset + i, it) }
    }

    if field.witness is not none { @unwitnessed &= ~(u32(1) << i) }
  }

  if @room == 0 {
    add_counts(@counts, most_counted, edit @fields)
    (@counts, @room) = ([0; 4 * row_words], most_counted)
  }
}

// Adds all that's known of these fields to the first items of `seen`.
pub fn Row.add_to(self, edit seen: [Evidence]) {
  claim every i, it in seen {
    it.witness == (old seen)[i].witness or (i < @fields.size and it.witness == @fields[i].witness)
  }

  for offset, field in @fields { seen[offset].merge(field) }
  add_counts(@counts, most_counted - @room, edit seen[..@fields.size])
}

fn add_counts(counts: [u8], total: Int, edit fields: [Evidence]) {
  claim every i, field in fields { field.witness == (old fields)[i].witness }

  for offset, edit field in fields {
    var nulls = total
    for i in 0..4 {
      count = counts[row_words * i + offset]
      field.tally.add_many(Aim.all[i + 1], count)
      nulls -= count
    }

    field.tally.add_many(:null, nulls)
  }
}
