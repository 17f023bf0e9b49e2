// What a trace should keep. This is the plain statement that the claims about the traces are made
// in, and none of it is built. A set of blocks is a bitmap. The cautious trace has empty layouts,
// and so calls no word data.

import ./bits { is_set }
import ./findings { Layouts, is_called_data }
import ./meaning { Memory, owner_of }

// Whether the kept blocks include the target of every root, and of every word in a kept block that
// wasn't called data.
pub spec fn is_closed(memory: Memory, layouts: Layouts, kept: [u8]) -> Bool {
  (every root in memory.roots {
    if owner_of(memory.objects, root) is some(block) { is_set(kept, block) }
  })
    and every block, object in memory.objects {
      every offset, word in object.words {
        if is_set(kept, block) and memory.target_of(word) is some(target) {
          is_called_data(layouts, object, offset) or is_set(kept, target)
        }
      }
    }
}

// Whether no closed set of blocks can do without this one.
pub spec fn is_needed(memory: Memory, layouts: Layouts, block: Int) -> Bool {
  opaque

  0 <= block < memory.objects.size and every kept: List<u8> {
    if is_closed(memory, layouts, kept) { is_set(kept, block) }
  }
}

// Whether nothing is kept that could have been left out.
pub spec fn is_least(memory: Memory, layouts: Layouts, kept: [u8]) -> Bool {
  every block in 0..8 * kept.size {
    if is_set(kept, block) { is_needed(memory, layouts, block) }
  }
}

// Whether this word of the holder was called data, and points at the target.
pub spec fn holds_at(
  memory: Memory,
  layouts: Layouts,
  holder: Int,
  offset: Int,
  target: Int,
) -> Bool {
  memory.objects.get(holder) is some(object)
    and object.words.get(offset) is some(word)
    and is_called_data(layouts, object, offset)
    and memory.target_of(word) == target
}

// Whether a data word of a kept block points at the target.
pub spec fn is_held(memory: Memory, layouts: Layouts, kept: [u8], target: Int) -> Bool {
  any holder, object in memory.objects {
    is_set(kept, holder)
      and any offset in 0..object.words.size { holds_at(memory, layouts, holder, offset, target) }
  }
}
