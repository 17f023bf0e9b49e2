// What a snapshot holds, and what its words point at. This is the plain statement that the claims
// about the fast code are made in, and none of it is built.

part proofs/meaning

import ./evidence { Aim, Evidence, Witness }
import ./forms { Form }
import ./machine { Machine }
import ./segment { Segment, are_sound }

// A block, with its words.
pub spec data Object { address: Int, type_number: u32, words: List<u32> }

pub spec fn Object.end(self) -> Int { @address + 4 * @words.size }

// A block is known by its position among the objects, which are in order of address.
pub spec data Memory { objects: List<Object>, roots: List<u32>, machine: Machine }

pub spec fn object_in(segment: Segment, at: Int) -> Object {
  require segment.is_laid_out(), 0 <= at < segment.addresses.size

  (from, to) = (segment.firsts[at], segment.firsts[at + 1])
  Object {
    address: segment.addresses[at],
    type_number: segment.type_numbers[at],
    words: if to <= segment.words.size { segment.words[from..to] } else { [] },
  }
}

// The blocks of the first `count` segments.
pub spec fn objects_of(segments: [Segment], count: Int) -> [Object] {
  if not 0 < count <= segments.size { return [] }
  last = segments[count - 1]
  if not last.is_laid_out() { return [] }
  objects_of(segments, count - 1)
    + range_list(0, last.addresses.size).map(at => object_in(last, at))
}

// The position of the block that has this address.
pub spec fn owner_of(objects: [Object], address: Int) -> Int? {
  opaque

  claim if result is some(at) {
    0 <= at < objects.size and objects[at].address <= address < objects[at].end()
  } else {
    every object in objects { not object.address <= address < object.end() }
  }

  objects.find_where(object => object.address <= address < object.end())
}

// What the word is, as README.md puts it. A word that validly points at a block is never null.
pub spec fn aim_of(objects: [Object], machine: Machine, word: u32) -> Aim {
  opaque

  is_null = word == 0 or any span in machine.nulls { span.low <= word <= span.high }
  at = owner_of(objects, word) else return if is_null { :null } else { :nowhere }
  if objects[at].address == word { return :start }
  if not machine.starts_only { :middle } else if is_null { :null } else { :stray }
}

pub spec fn Memory.aim_of(self, word: u32) -> Aim { aim_of(@objects, @machine, word) }

// The block that the word would keep alive, if it were a link.
pub spec fn Memory.target_of(self, word: u32) -> Int? {
  if @aim_of(word) is :start | :middle { owner_of(@objects, word) } else { none }
}

// Whether the witness's block has this word at this offset.
pub spec fn has_word(memories: [Memory], witness: Witness, offset: Int, word: u32) -> Bool {
  memories.get(witness.snapshot) is some(memory)
    and memory.objects.get(witness.block) is some(object)
    and object.words.get(offset) == word
}

// Whether the witness's block is of this type and has its value at this offset, and that value
// can't be a valid link in its snapshot.
pub spec fn was_seen(memories: [Memory], type_number: u32, offset: Int, witness: Witness) -> Bool {
  witness.offset == offset
    and has_word(memories, witness, offset, witness.value)
    and memories[witness.snapshot].objects[witness.block].type_number == type_number
    and memories[witness.snapshot].aim_of(witness.value) is :stray | :nowhere
}

// Whether each word's witness was seen there. The first word is at offset `first`.
pub spec fn were_seen(
  memories: [Memory],
  type_number: u32,
  first: Int,
  fields: [Evidence],
) -> Bool {
  every i, field in fields {
    if field.witness is some(witness) { was_seen(memories, type_number, first + i, witness) }
  }
}

// Whether the witness was seen in one of this field's words.
pub spec fn was_seen_in(
  memories: [Memory],
  type_number: u32,
  form: Form,
  field: Int,
  witness: Witness,
) -> Bool {
  form.field_of(witness.offset) == field
    and was_seen(memories, type_number, witness.offset, witness)
}

pub spec fn were_seen_in(
  memories: [Memory],
  type_number: u32,
  form: Form,
  fields: [Evidence],
) -> Bool {
  every field, it in fields {
    if it.witness is some(witness) { was_seen_in(memories, type_number, form, field, witness) }
  }
}

// Whether the witness, if there is one, was seen at this offset with this tag beside it.
pub spec fn was_seen_with(
  memories: [Memory],
  type_number: u32,
  offset: Int,
  tag_offset: Int,
  tag: u32,
  witness: Witness?,
) -> Bool {
  if witness is some(it) {
    was_seen(memories, type_number, offset, it) and has_word(memories, it, tag_offset, tag)
  } else {
    true
  }
}

// Whether each tag's witness was seen in this field, with that tag beside it. `tag_offset` is the
// tag's field.
pub spec fn were_seen_with(
  memories: [Memory],
  type_number: u32,
  form: Form,
  field: Int,
  tag_offset: Int,
  groups: Map<u32, Evidence>,
) -> Bool {
  every tag, group in groups {
    if group.witness is some(it) {
      was_seen_in(memories, type_number, form, field, it)
        and has_word(memories, it, it.offset - field + tag_offset, tag)
    }
  }
}

// Whether the blocks are aligned, not empty, within memory, in order and apart.
pub spec fn are_apart(objects: [Object]) -> Bool {
  (every it in objects {
    it.address > 0 and it.address % 4 == 0 and it.address < it.end() <= 1 << 32
  }) and every i in 1..objects.size { objects[i - 1].end() <= objects[i].address }
}

// Whether the segment's blocks are the objects from `first` on.
pub spec fn is_run_of(objects: [Object], first: Int, segment: Segment) -> Bool {
  segment.has_sound_blocks()
    and 0 <= first
    and first + segment.addresses.size <= objects.size
    and every at in 0..segment.addresses.size {
      objects[first + at] == object_in(segment, at)
        and objects[first + at].end() == segment.end_of(at)
    }
}

// How many blocks the segments before this one have.
pub spec fn first_block_of(segments: [Segment], k: Int) -> Int {
  claim result >= 0

  if 0 < k <= segments.size {
    first_block_of(segments, k - 1) + segments[k - 1].addresses.size
  } else {
    0
  }
}

// Whether the objects are just the segments' blocks.
pub spec fn are_split_into(objects: [Object], segments: [Segment]) -> Bool {
  are_apart(objects)
    and objects.size == first_block_of(segments, segments.size)
    and every k, segment in segments { is_run_of(objects, first_block_of(segments, k), segment) }
}
