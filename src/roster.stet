// The shape and address of each block in a segment, in about two bytes a block.

import masks
import ./shapes { max_shapes }
import ./snapshot { word_bytes }

// An entry is a block's shape, plus max_shapes times the number of words from the start of the
// block before. If that's 0, the block has an anchor.
pub type Entry = u16

const step_limit = (1 << 16) / max_shapes

// One block in this many has an anchor even if its step would fit, so that one is always near.
const row_blocks = 64

type Anchor { position: u32, address: u32 }

pub type Roster { pub readonly entries: List<Entry>, anchors: List<Anchor> }

pub inline fn shape_in(entry: Entry) -> Int { Int(entry % max_shapes) }

// The addresses are rising.
pub simd fn Roster.of(take block_shapes: List<u16>, addresses: [u32]) -> Roster {
  require addresses.size == block_shapes.size

  var entries = block_shapes, anchors = List<Anchor>()
  for first in 0..entries.size by row_blocks {
    edit row = entries[first..].first_items(row_blocks)
    row_addresses = addresses[first..first + row.size]
    var is_far = [u8(0); row_blocks]
    for k in 1..row.size {
      step = (row_addresses[k] -% row_addresses[k - 1]) / word_bytes
      row[k] |= u16((if step < step_limit { step } else { 0 }) * max_shapes)
      is_far[k] = if step < step_limit { 0 } else { 1 }
    }

    var rest = masks.bitmask_x64(k => is_far[k] == 1) | 1
    while rest != 0 {
      k = masks.first_set_bit(rest)
      anchors.push(Anchor { position: u32(first + k), address: row_addresses[k] })
      rest = masks.clear_first_set_bit(rest)
    }
  }

  anchors.shrink_to_fit()
  Roster { entries, anchors }
}

pub fn Roster.address_at(self, position: Int) -> u32 {
  anchor = @anchors[@anchors.partition_point(it => it.position <= position) - 1]
  steps = @entries[anchor.position..position + 1].sum(entry => Int(entry) / max_shapes)
  u32(anchor.address + word_bytes * steps)
}
