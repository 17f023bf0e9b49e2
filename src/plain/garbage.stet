// Lists the extra garbage, which only the refined trace frees, and finds what was holding it.

import ./heap { Heap }
import ./tracing { Traces }

// A data word, in a block that both traces keep.
pub data Holder { block: u32, offset: u32 }

// A block with no holder is only reached through other extra garbage.
pub data Extra { block: u32, holder: Holder? }

// The blocks that have a holder come first, and then the rest, each in order of address.
pub fn find_extra(heap: Heap, traces: Traces) -> List<Extra> {
  var is_unlisted =
    List.filled_by(heap.blocks.size, i => traces.cautious[i] and not traces.refined[i])
  var extras = List<Extra>()
  for position, block in heap.blocks {
    if not traces.refined[position] { continue }
    for offset in 0..Int(block.size) {
      target = heap.targets[block.position_of(offset)]
      if target < is_unlisted.size and is_unlisted[target] {
        is_unlisted[target] = false
        extras.push(Extra {
          block: target,
          holder: Holder { block: u32(position), offset: u32(offset) },
        })
      }
    }
  }

  extras.sort_by_int(extra => extra.block)
  for position, is_left in is_unlisted {
    if is_left { extras.push(Extra { block: u32(position), holder: none }) }
  }

  extras
}
