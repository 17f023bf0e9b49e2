// Marks the blocks that the roots lead to.

import ./heap { Heap }
import ./snapshot { Block }

// How many places ahead in the queue a block's words are fetched into the cache.
const lookahead = 8

// Returns whether each block is kept.
pub fn mark(heap: Heap) -> List<Bool> {
  claim is_closed(heap, result)

  // Nothing is kept that could have been left out.
  claim every other: List<Bool> {
    if is_closed(heap, other) { is_within(result, other) }
  }

  var kept = List.filled(heap.blocks.size, false), queue = List<u32>()
  for i, target in heap.root_targets {
    invariant are_queued(kept, queue)
    invariant every earlier in heap.root_targets[..i] { is_safe(kept, earlier) }

    keep(target, edit kept, edit queue)
  }

  // With a queue, unlike a stack, the next few blocks are known early enough to prefetch them.
  var next = 0
  while next < queue.size {
    invariant are_queued(kept, queue) and are_roots_safe(heap, kept)
    invariant every i in 0..next { is_scanned(heap, heap.blocks[queue[i]], kept) }

    if queue.get(next + 2 * lookahead) is some(later) { heap.blocks.prefetch(later) }
    if queue.get(next + lookahead) is some(soon) { heap.targets.prefetch(heap.blocks[soon].first) }
    scan(heap, heap.blocks[queue[next]], edit kept, edit queue)
    next += 1
  }

  kept
}

inline fn scan(heap: Heap, block: Block, edit kept: [Bool], edit queue: List<u32>) {
  proved require are_queued(kept, queue)
  claim are_queued(kept, queue) and is_within(old kept, kept) and queue.starts_with(old queue)
  claim is_scanned(heap, block, kept)

  for offset in 0..Int(block.size) {
    keep(heap.targets[block.first + offset], edit kept, edit queue)
  }
}

inline fn keep(target: u32, edit kept: [Bool], edit queue: List<u32>) {
  if target < kept.size and not kept[target] {
    kept[target] = true
    queue.push(target)
  }
}

// Whether the kept blocks include the target of every root, and of every word in a kept block.
pub spec fn is_closed(heap: Heap, kept: [Bool]) -> Bool {
  kept.size == heap.blocks.size and are_roots_safe(heap, kept) and every i, block in heap.blocks {
    if kept[i] { is_scanned(heap, block, kept) }
  }
}

spec fn are_roots_safe(heap: Heap, kept: [Bool]) -> Bool {
  every target in heap.root_targets { is_safe(kept, target) }
}

spec fn is_scanned(heap: Heap, block: Block, kept: [Bool]) -> Bool {
  every offset in 0..Int(block.size) {
    heap.targets.get(block.first + offset) is some(target) and is_safe(kept, target)
  }
}

// Whether the queue has just the kept blocks.
spec fn are_queued(kept: [Bool], queue: [u32]) -> Bool {
  (every block in queue { block < kept.size and kept[block] }) and every i in 0..kept.size {
    if kept[i] {
      any block in queue { block == i }
    }
  }
}

// Whether the target is kept, or isn't a block at all.
spec fn is_safe(kept: [Bool], target: u32) -> Bool { target >= kept.size or kept[target] }

pub spec fn is_within(inner: [Bool], outer: [Bool]) -> Bool {
  inner.size == outer.size and every i in 0..inner.size {
    if inner[i] { outer[i] }
  }
}
