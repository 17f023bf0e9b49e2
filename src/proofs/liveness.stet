part of liveness

pub proof fn root_is_needed(memory: Memory, layouts: Layouts, root: u32) {
  require memory.roots.has(root)
  claim if owner_of(memory.objects, root) is some(block) { is_needed(memory, layouts, block) }
}

pub proof fn target_is_needed(memory: Memory, layouts: Layouts, block: Int, offset: Int) {
  require is_needed(memory, layouts, block), 0 <= block < memory.objects.size

  spec object = memory.objects[block]

  require 0 <= offset < object.words.size, not is_called_data(layouts, object, offset)

  claim if memory.target_of(object.words[offset]) is some(target) {
    is_needed(memory, layouts, target)
  }
}

// What's needed when some words are ignored is also needed when none is.
pub proof fn needed_by_cautious(memory: Memory, layouts: Layouts, block: Int) {
  require is_needed(memory, layouts, block)
  claim 0 <= block < memory.objects.size and is_needed(memory, Layouts(), block)
}

pub proof fn needed_is_kept(memory: Memory, layouts: Layouts, kept: List<u8>, block: Int) {
  require is_needed(memory, layouts, block), is_closed(memory, layouts, kept), kept.size < 1 << 32
  claim is_set(kept, block)
}
