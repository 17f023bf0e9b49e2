// Marks the blocks that the roots lead to.
//
// This is the reference for src/tracing.stet. Only the tests run it, so keep it simple, and don't
// merge it with the code that it checks.

import ./heap { Heap }
import ../findings { Layouts }
import ./layouts { is_called_data }
import ../snapshot { Block }

// Whether each block is kept, by each trace.
pub type Traces { pub readonly cautious: List<Bool>, pub readonly refined: List<Bool> }
  // The refined trace never keeps a block that the cautious trace frees.
  claim is_within(@refined, @cautious)

pub fn trace_twice(heap: Heap, learned: Layouts) -> Traces {
  claim is_closed(heap, Layouts(), result.cautious) and is_least(heap, Layouts(), result.cautious)
  claim is_closed(heap, learned, result.refined) and is_least(heap, learned, result.refined)

  // With no findings, no word is data.
  cautious = mark(heap, Layouts())
  refined = mark(heap, learned)

  // The refined trace is the least that's closed under its rules, so it's within this one.
  prove is_closed(heap, learned, cautious)
  Traces { cautious, refined }
}

// Returns whether each block is kept.
fn mark(heap: Heap, learned: Layouts) -> List<Bool> {
  claim is_closed(heap, learned, result) and is_least(heap, learned, result)

  var kept = List.filled(heap.blocks.size, false), queue = List<u32>()
  for target in heap.root_targets {
    if is_new(target, kept) { keep(target, edit kept, edit queue) }
  }

  var next = 0
  while next < queue.size {
    invariant every i in 0..next { is_scanned(heap, learned, heap.blocks[queue[i]], kept) }

    scan(heap, learned, heap.blocks[queue[next]], edit kept, edit queue)
    next += 1
  }

  kept
}

fn scan(heap: Heap, learned: Layouts, block: Block, edit kept: [Bool], edit queue: List<u32>) {
  proved require are_queued(kept, queue)
  claim are_queued(kept, queue) and is_within(old kept, kept) and queue.starts_with(old queue)
  claim is_scanned(heap, learned, block, kept)

  for offset in 0..Int(block.size) {
    target = heap.targets[block.position_of(offset)]
    if is_new(target, kept) and not layouts.is_data(learned, heap, block, offset) {
      keep(target, edit kept, edit queue)
    }
  }
}

fn is_new(target: u32, kept: [Bool]) -> Bool { target < kept.size and not kept[target] }

fn keep(target: u32, edit kept: [Bool], edit queue: List<u32>) {
  kept[target] = true
  queue.push(target)
}

// Whether nothing is kept that could have been left out.
spec fn is_least(heap: Heap, learned: Layouts, kept: [Bool]) -> Bool {
  every other: List<Bool> {
    if is_closed(heap, learned, other) { is_within(kept, other) }
  }
}

// Whether the kept blocks include the target of every root, and of every word in a kept block that
// wasn't called data.
spec fn is_closed(heap: Heap, learned: Layouts, kept: [Bool]) -> Bool {
  kept.size == heap.blocks.size and are_roots_safe(heap, kept) and every i, block in heap.blocks {
    if kept[i] { is_scanned(heap, learned, block, kept) }
  }
}

spec fn are_roots_safe(heap: Heap, kept: [Bool]) -> Bool {
  every target in heap.root_targets { is_safe(kept, target) }
}

spec fn is_scanned(heap: Heap, learned: Layouts, block: Block, kept: [Bool]) -> Bool {
  every offset in 0..Int(block.size) {
    is_called_data(learned, heap, block, offset)
      or (heap.targets.get(block.first + offset) is some(target) and is_safe(kept, target))
  }
}

// Whether the queue has just the kept blocks.
spec fn are_queued(kept: [Bool], queue: [u32]) -> Bool {
  (every block in queue { block < kept.size and kept[block] }) and every i in 0..kept.size {
    if kept[i] {
      any block in queue { block == i }
    }
  }
}

// Whether the target is kept, or isn't a block at all.
spec fn is_safe(kept: [Bool], target: u32) -> Bool { target >= kept.size or kept[target] }

spec fn is_within(inner: [Bool], outer: [Bool]) -> Bool {
  inner.size == outer.size and every i in 0..inner.size {
    if inner[i] { outer[i] }
  }
}
