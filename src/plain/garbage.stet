// Lists the extra garbage, which only the refined trace frees, and finds what was holding it.
//
// This is the reference for src/garbage.stet. Only the tests run it, so keep it simple, and don't
// merge it with the code that it checks.

import ./heap { Heap }
import ./tracing { Traces }

// A data word, in a block that both traces keep.
pub data Holder { block: u32, offset: u32 }

// A block with no holder is only reached through other extra garbage.
pub data Extra { block: u32, holder: Holder? }

// Whether this word of a kept block points at the target.
spec fn holds(heap: Heap, kept: [Bool], block: Int, offset: Int, target: Int) -> Bool {
  kept.get(block) == true
    and heap.blocks.get(block) is some(it)
    and 0 <= offset < it.size
    and heap.targets.get(it.first + offset) is some(found)
    and found == target
}

// Whether no word before this one does.
spec fn has_none_before(
  heap: Heap,
  kept: [Bool],
  end_block: Int,
  end_offset: Int,
  target: Int,
) -> Bool {
  every block, it in heap.blocks {
    every offset in 0..Int(it.size) {
      if block < end_block or (block == end_block and offset < end_offset) {
        not holds(heap, kept, block, offset, target)
      }
    }
  }
}

// Whether it's the first word that does, or else there's none.
spec fn is_first(heap: Heap, kept: [Bool], target: Int, holder: Holder?) -> Bool {
  it = holder else return has_none_before(heap, kept, heap.blocks.size, 0, target)
  holds(heap, kept, it.block, it.offset, target)
    and has_none_before(heap, kept, it.block, it.offset, target)
}

spec fn comes_before(a: Extra, b: Extra) -> Bool {
  if (a.holder is none) == (b.holder is none) { a.block < b.block } else { b.holder is none }
}

pub fn find_extra(heap: Heap, traces: Traces) -> List<Extra> {
  require traces.refined.size == heap.blocks.size

  // It has just the blocks that the cautious trace keeps and the refined one frees.
  claim every it in result {
    traces.cautious.get(it.block) == true and not traces.refined[it.block]
  }

  claim every block, is_kept in traces.cautious {
    if is_kept and not traces.refined[block] {
      any it in result { it.block == block }
    }
  }

  // Each has its first holder. Those that have one come first, and then the rest, each in order.
  claim every it in result { is_first(heap, traces.refined, it.block, it.holder) }
  claim every i in 1..result.size { comes_before(result[i - 1], result[i]) }

  var held = List<Extra>(), rest = List<Extra>()
  for block, holder in first_holders(heap, traces.refined) {
    invariant every it in held + rest {
      it.block < block
        and traces.cautious[it.block]
        and not traces.refined[it.block]
        and is_first(heap, traces.refined, it.block, it.holder)
    }

    invariant (every it in held { it.holder is not none })
      and every it in rest { it.holder is none }
    invariant every i in 1..held.size { held[i - 1].block < held[i].block }
    invariant every i in 1..rest.size { rest[i - 1].block < rest[i].block }
    invariant every n in 0..block {
      if traces.cautious[n] and not traces.refined[n] {
        (any it in held { it.block == n }) or any it in rest { it.block == n }
      }
    }

    if not traces.cautious[block] or traces.refined[block] { continue }
    extra = Extra { block: u32(block), holder }
    if holder is none { rest.push(extra) } else { held.push(extra) }
  }

  held + rest
}

// Returns the first word of a kept block that points at each block.
fn first_holders(heap: Heap, kept: [Bool]) -> List<Holder?> {
  claim result.size == heap.blocks.size
  claim every target, holder in result { is_first(heap, kept, target, holder) }

  var holders = List<Holder?>.filled(heap.blocks.size, none)
  for position, block in heap.blocks {
    invariant holders.size == heap.blocks.size and every target, holder in holders {
      if holder is none {
        has_none_before(heap, kept, position, 0, target)
      } else {
        is_first(heap, kept, target, holder)
      }
    }

    if not kept[position] { continue }
    for offset in 0..Int(block.size) {
      invariant holders.size == heap.blocks.size and every target, holder in holders {
        if holder is none {
          has_none_before(heap, kept, position, offset, target)
        } else {
          is_first(heap, kept, target, holder)
        }
      }

      target = heap.targets[block.position_of(offset)]
      if target < holders.size and holders[target] is none {
        holders[target] = Holder { block: u32(position), offset: u32(offset) }
      }
    }
  }

  holders
}
