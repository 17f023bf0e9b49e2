// The shape and address of each block in a segment, in about two bytes a block.

part proofs/roster

import masks
import ./shapes { max_shapes }
import ./snapshot { word_bytes }

// An entry is a block's shape, plus max_shapes times the number of words from the start of the
// block before. If that's 0, the block has an anchor.
pub type Entry = u16

const step_limit = (1 << 16) / max_shapes

// One block in this many has an anchor even if its step would fit, so that one is always near.
const row_blocks = 64

type Anchor { position: u32, address: u32 }

pub type Roster {
  pub readonly entries: List<Entry>,
  anchors: List<Anchor>,
  pub readonly addresses: ProofOnly<List<u32>>,
}
  claim @addresses.size == @entries.size
    and are_anchored(@entries, @anchors, @addresses, @entries.size)

// Whether an entry that has a step has the right one.
spec fn has_step(entry: Entry, addresses: [u32], at: Int) -> Bool {
  entry < max_shapes
    or (0 < at < addresses.size and addresses[at] == addresses[at - 1] + 4 * (entry / max_shapes))
}

// Whether the anchors are those of just the blocks before `end` that have no step, in order.
spec fn are_anchored(entries: [Entry], anchors: [Anchor], addresses: [u32], end: Int) -> Bool {
  0 <= end <= entries.size
    and (end == 0 or (anchors.size > 0 and anchors[0].position == 0))
    and (every at in 0..end { has_step(entries[at], addresses, at) })
    and every n, it in anchors {
      next = anchors.get(n + 1)?.position else end
      it.position < next <= end
        and addresses.get(it.position) == it.address
        and entries[it.position] < max_shapes
        and every at in it.position + 1..next { entries[at] >= max_shapes }
    }
}

pub inline fn shape_in(entry: Entry) -> Int { Int(entry % max_shapes) }

pub simd fn Roster.of(take block_shapes: List<u16>, addresses: [u32]) -> Roster {
  require addresses.size == block_shapes.size
  proved require every shape in block_shapes { shape < max_shapes }
  proved require every address in addresses { address % 4 == 0 }
  proved require every i in 1..addresses.size { addresses[i - 1] < addresses[i] }
  claim result.addresses == addresses
  claim every i, entry in result.entries { shape_in(entry) == (old block_shapes)[i] }

  spec given = block_shapes
  var entries = block_shapes, anchors = List<Anchor>()
  for first in 0..entries.size by row_blocks {
    size = min(entries.size - first, row_blocks)
    var rest = add_steps(edit entries[first..first + size], addresses[first..first + size])
    prove every i in first..first + size {
      has_step(entries[i], addresses, i)
        and has_bit(rest, i - first) == (entries[i] < max_shapes)
        and shape_in(entries[i]) == given[i]
    }

    spec var from = first
    while rest != 0 {
      invariant first <= from <= first + size and are_anchored(entries, anchors, addresses, from)
      invariant every k in 0..64 {
        has_bit(rest, k) == (from <= first + k < first + size and entries[first + k] < max_shapes)
      }

      at = first + masks.first_set_bit(rest)
      prove at == from or from > 0
      proof steps_go_on(entries, anchors, addresses, from, at)
      proof anchor_is_added(entries, anchors, addresses, at)
      anchors.push(Anchor { position: u32(at), address: addresses[at] })
      rest = masks.clear_first_set_bit(rest)
      spec from = at + 1
    }

    prove every i in from..first + size {
      not has_bit(rest, i - first) and entries[i] >= max_shapes
    }
  }

  anchors.shrink_to_fit()
  Roster { entries, anchors, addresses: proof_only(addresses) }
}

// Adds each step that fits to its block's shape, and returns a bit for each block that has none.
inline fn add_steps(edit row: [Entry], addresses: [u32]) -> u64 {
  require 0 < row.size <= row_blocks, addresses.size == row.size
  proved require every shape in row { shape < max_shapes }
  proved require every address in addresses { address % 4 == 0 }
  proved require every i in 1..addresses.size { addresses[i - 1] < addresses[i] }
  claim every k, entry in row {
    shape_in(entry) == (old row)[k] and has_step(entry, addresses, k)
  }

  claim every k in 0..64 { has_bit(result, k) == (k < row.size and row[k] < max_shapes) }

  var is_far = [u8(0); row_blocks]
  for k in 1..row.size {
    step = (addresses[k] -% addresses[k - 1]) / word_bytes
    row[k] = row[k] +% u16((if step < step_limit { step } else { 0 }) * max_shapes)
    is_far[k] = if step < step_limit { 0 } else { 1 }
  }

  is_far[0] = 1
  masks.bitmask_x64(k => is_far[k] == 1)
}

pub fn Roster.address_at(self, position: Int) -> u32 {
  claim @addresses.get(position) == result

  anchor = @anchors[@anchors.partition_point(it => it.position <= position) - 1]
  var address = Int(anchor.address)
  for at in anchor.position + 1..position + 1 {
    address += word_bytes * (Int(@entries[at]) / max_shapes)
  }

  u32(address)
}
