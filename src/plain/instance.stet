// A block in one of several snapshots.

import ../evidence { Aim, Witness }
import ./heap { Heap }
import ../snapshot { Block }

// These are positions, in the list of heaps and in that heap's blocks.
pub data Instance { snapshot: u32, block: u32 }

pub fn Instance.block_in(self, heaps: [Heap]) -> Block { heaps[@snapshot].blocks[@block] }

pub fn Instance.word(self, heaps: [Heap], offset: Size) -> u32 {
  heaps[@snapshot].words[@block_in(heaps).position_of(offset)]
}

pub fn Instance.aim(self, heaps: [Heap], offset: Size) -> Aim {
  heaps[@snapshot].aims[@block_in(heaps).position_of(offset)]
}

// Returns the word at this offset, if it can't be a valid link.
pub fn Instance.witness(self, heaps: [Heap], offset: Size) -> Witness? {
  if not @aim(heaps, offset).is_invalid { return none }
  Witness { snapshot: @snapshot, block: @block, value: @word(heaps, offset) }
}

pub spec fn are_of_type(heaps: [Heap], instances: [Instance], type_number: u32) -> Bool {
  every instance in instances {
    heaps.get(instance.snapshot) is some(heap)
      and heap.blocks.get(instance.block) is some(block)
      and block.type_number == type_number
  }
}

// Whether a block of this type has the witness's value at this offset, and it isn't a valid link.
pub spec fn was_seen(heaps: [Heap], type_number: u32, offset: Int, witness: Witness) -> Bool {
  heaps.get(witness.snapshot) is some(heap)
    and heap.blocks.get(witness.block) is some(block)
    and block.type_number == type_number
    and 0 <= offset < block.size
    and heap.words.get(block.first + offset) == witness.value
    and heap.aims.get(block.first + offset) is some(aim)
    and aim is :stray | :nowhere
}

// Whether the witness's block has this word at this offset.
pub spec fn has_word(heaps: [Heap], witness: Witness, offset: Int, word: u32) -> Bool {
  heaps.get(witness.snapshot) is some(heap)
    and heap.blocks.get(witness.block) is some(block)
    and 0 <= offset < block.size
    and heap.words.get(block.first + offset) == word
}
