// What a trace should keep. This is the plain statement that the claims about the traces are made
// in, and none of it is built. A set of blocks is a bitmap. The cautious trace has empty layouts,
// and so calls no word data.

import ./bits { is_set }
import ./findings { Layouts, is_called_data }
import ./meaning { Memory, owner_of }

// Whether the kept blocks include the target of every root, and of every word in a kept block that
// wasn't called data.
pub spec fn is_closed(memory: Memory, layouts: Layouts, kept: [u8]) -> Bool {
  (every root in memory.roots {
    if owner_of(memory.objects, root) is some(block) { is_set(kept, block) }
  })
    and every block, object in memory.objects {
      every offset, word in object.words {
        if is_set(kept, block) and memory.target_of(word) is some(target) {
          is_called_data(layouts, object, offset) or is_set(kept, target)
        }
      }
    }
}

// Whether no closed set of blocks can do without this one.
pub spec fn is_needed(memory: Memory, layouts: Layouts, block: Int) -> Bool {
  opaque

  0 <= block < memory.objects.size and every kept: List<u8> {
    if is_closed(memory, layouts, kept) { is_set(kept, block) }
  }
}

// Whether nothing is kept that could have been left out.
pub spec fn is_least(memory: Memory, layouts: Layouts, kept: [u8]) -> Bool {
  every block in 0..8 * kept.size {
    if is_set(kept, block) { is_needed(memory, layouts, block) }
  }
}

// Whether this word of the holder was called data, and points at the target.
pub spec fn holds_at(
  memory: Memory,
  layouts: Layouts,
  holder: Int,
  offset: Int,
  target: Int,
) -> Bool {
  memory.objects.get(holder) is some(object)
    and object.words.get(offset) is some(word)
    and is_called_data(layouts, object, offset)
    and memory.target_of(word) == target
}

// Whether a data word of a kept block points at the target.
pub spec fn is_held(memory: Memory, layouts: Layouts, kept: [u8], target: Int) -> Bool {
  any holder, object in memory.objects {
    is_set(kept, holder)
      and any offset in 0..object.words.size { holds_at(memory, layouts, holder, offset, target) }
  }
}

pub proof fn root_is_needed(memory: Memory, layouts: Layouts, root: u32) {
  require memory.roots.has(root)
  claim if owner_of(memory.objects, root) is some(block) { is_needed(memory, layouts, block) }

  if owner_of(memory.objects, root) is some(block) { unfold is_needed(memory, layouts, block) }
}

pub proof fn target_is_needed(memory: Memory, layouts: Layouts, block: Int, offset: Int) {
  require is_needed(memory, layouts, block), 0 <= block < memory.objects.size

  spec object = memory.objects[block]

  require 0 <= offset < object.words.size, not is_called_data(layouts, object, offset)

  claim if memory.target_of(object.words[offset]) is some(target) {
    is_needed(memory, layouts, target)
  }

  unfold is_needed(memory, layouts, block)
  if memory.target_of(object.words[offset]) is some(target) {
    unfold is_needed(memory, layouts, target)
  }
}

// What's needed when some words are ignored is also needed when none is.
pub proof fn needed_by_cautious(memory: Memory, layouts: Layouts, block: Int) {
  require is_needed(memory, layouts, block)
  claim 0 <= block < memory.objects.size and is_needed(memory, Layouts(), block)

  prove every kept: List<u8> {
    if is_closed(memory, Layouts(), kept) { is_closed(memory, layouts, kept) }
  }

  unfold is_needed(memory, layouts, block)
  unfold is_needed(memory, Layouts(), block)
}

pub proof fn needed_is_kept(memory: Memory, layouts: Layouts, kept: List<u8>, block: Int) {
  require is_needed(memory, layouts, block), is_closed(memory, layouts, kept), kept.size < 1 << 32
  claim is_set(kept, block)

  unfold is_needed(memory, layouts, block)
}
