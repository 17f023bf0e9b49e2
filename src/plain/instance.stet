// A block in one of several snapshots, or one of its elements.
//
// This is part of the reference for src/layouts.stet. Only the tests run it, so keep it simple, and
// don't merge it with the code that it checks.

import ../evidence { Aim, Witness }
import ../forms { Form }
import ./heap { Heap }
import ../snapshot { Block }

// These are positions, in the list of heaps and in that heap's blocks. An element's words have the
// same offsets as the first element's, but are really `shift` further on.
pub data Instance { snapshot: u32, block: u32, shift: Size = 0 }

pub fn Instance.block_in(self, heaps: [Heap]) -> Block { heaps[@snapshot].blocks[@block] }

pub fn Instance.has(self, heaps: [Heap], offset: Size) -> Bool {
  @shift + offset < @block_in(heaps).size
}

pub fn Instance.word(self, heaps: [Heap], offset: Size) -> u32 {
  heaps[@snapshot].words[@block_in(heaps).position_of(@shift + offset)]
}

pub fn Instance.aim(self, heaps: [Heap], offset: Size) -> Aim {
  heaps[@snapshot].aims[@block_in(heaps).position_of(@shift + offset)]
}

// Returns the word at this offset, if it can't be a valid link.
pub fn Instance.witness(self, heaps: [Heap], offset: Size) -> Witness? {
  if not @aim(heaps, offset).is_invalid { return none }
  Witness {
    snapshot: @snapshot,
    block: @block,
    offset: u32(@shift + offset),
    value: @word(heaps, offset),
  }
}

pub spec fn are_of_type(heaps: [Heap], instances: [Instance], type_number: u32) -> Bool {
  every instance in instances {
    heaps.get(instance.snapshot) is some(heap)
      and heap.blocks.get(instance.block) is some(block)
      and block.type_number == type_number
  }
}

// Whether each instance's word at this offset would be in the field that has that offset.
pub spec fn are_in_step(instances: [Instance], form: Form, offset: Int) -> Bool {
  every instance in instances { form.field_of(instance.shift + offset) == offset }
}

// Whether a block of this type has the witness's value in this field, and it isn't a valid link.
pub spec fn was_seen(
  heaps: [Heap],
  type_number: u32,
  form: Form,
  field: Int,
  witness: Witness,
) -> Bool {
  offset = witness.offset
  heaps.get(witness.snapshot) is some(heap)
    and heap.blocks.get(witness.block) is some(block)
    and block.type_number == type_number
    and form.field_of(offset) == field
    and offset < block.size
    and heap.words.get(block.first + offset) == witness.value
    and heap.aims.get(block.first + offset) is some(aim)
    and aim is :stray | :nowhere
}

// Whether the witness's block has this word at this offset.
pub spec fn has_word(heaps: [Heap], witness: Witness, offset: Int, word: u32) -> Bool {
  heaps.get(witness.snapshot) is some(heap)
    and heap.blocks.get(witness.block) is some(block)
    and 0 <= offset < block.size
    and heap.words.get(block.first + offset) == word
}
