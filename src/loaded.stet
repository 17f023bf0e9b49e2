// A snapshot in the form that the fast code takes, and its conversions to and from the plain
// parser's form, which has all the blocks in one list.

import parallel
import ./dump
import ./segment { Segment, are_sound, firsts_rise }
import ./snapshot { Block, Snapshot }

const blocks_per_segment = 2048

pub type Loaded { pub readonly segments: List<Segment>, pub readonly roots: List<u32> }
  // The blocks are aligned, not empty, within memory, in order of address and apart.
  claim are_sound(@segments)

pub fn Loaded.of(take segments: List<Segment>, take roots: List<u32>) -> Loaded {
  proved require are_sound(segments)

  Loaded { segments, roots }
}

pub fn Loaded.into_parts(take self) -> (List<Segment>, List<u32>) { (take @segments, take @roots) }

// This sorts the blocks, and fails if they can't all be in one heap.
pub fn as_snapshot(take segments: List<Segment>, take roots: List<u32>) -> Snapshot {
  proved require every segment in segments { segment.is_laid_out() }
  proved require segments.sum(it => it.words.size) <= dump.max_words
  claim never panics

  var blocks = List<Block>(), words = List<u32>()
  blocks.reserve(room_for(segments, segment => segment.block_count()))
  words.reserve(room_for(segments, segment => segment.words.size))
  spec all = segments
  for k, segment in take segments {
    invariant words.size == all[..k].sum(it => it.words.size)
    invariant every block in blocks { block.first + block.size <= words.size }

    base = u32(words.size)
    words.extend(segment.words)
    for at in 0..segment.block_count() {
      proof firsts_rise(segment, at + 1, segment.addresses.size)
      block = segment.block(at)
      blocks.push(Block { ..block, first: base + block.first })
    }
  }

  Snapshot.of(blocks, words, roots)
}

// Adds up a size, as far as the most blocks or words that a heap could have.
inline fn room_for(segments: [Segment], size_of: fn(Segment) -> Size) -> Size {
  var total: Size = 0
  for segment in segments { total = min(total + size_of(segment), dump.max_words) }
  total
}

pub fn in_segments(snapshot: Snapshot) -> Loaded {
  claim never panics

  count = snapshot.blocks.size
  segments = parallel.filled_by(count.ceil_div(blocks_per_segment), k => {
    segment_of(snapshot, k * blocks_per_segment, min((k + 1) * blocks_per_segment, count))
  })

  Loaded { segments, roots: snapshot.roots }
}

fn segment_of(snapshot: Snapshot, from: Size, to: Size) -> Segment {
  require from < to <= snapshot.blocks.size, to - from <= blocks_per_segment
  claim never panics
  claim result.has_sound_blocks() and result.addresses[0] == snapshot.blocks[from].address
  claim result.end_of(result.addresses.size - 1) == snapshot.blocks[to - 1].end()

  var segment = Segment {}
  segment.reserve(to - from, snapshot.blocks[from..to].sum(block => Int(block.size)))
  for at in from..to {
    invariant segment.is_laid_out() and segment.addresses.size == at - from
    invariant every i in 0..at - from {
      segment.addresses[i] == snapshot.blocks[from + i].address
        and segment.end_of(i) == snapshot.blocks[from + i].end()
    }

    invariant 4 * segment.words.size <= if at == from { 0 } else { snapshot.blocks[at - 1].end() }

    block = snapshot.blocks[at]
    words = snapshot.words[block.first..Int(block.first) + block.size]
    segment.add(block.address, block.type_number, words)
  }

  segment
}
