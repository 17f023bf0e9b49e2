// Marks the blocks that the roots lead to.
//
// The refined trace comes first. The cautious one carries on from it, through the data words that
// it passed over, so no block is scanned twice. While many blocks are waiting, they're swept in
// order of address, which reads memory in order and lets each worker have a range of its own.

import parallel
import ./bits
import ./digest { Digest }
import ./graph { Edges, Graph }
import ./cells { Target, block_of }
import ./packed { Width, spare_bytes }

// A sweep reads whole bitmaps, so it only pays if about one block in this many is waiting.
const sweep_ratio = 1024

const batch_blocks = 2048

// Each is a bitmap of the blocks. The cautious trace keeps both `refined` and `extra`, so it keeps
// all that the refined trace does. `held` has the extra blocks that a data word of a refined one
// points at.
pub data Traces { refined: List<u8>, extra: List<u8>, held: List<u8> }

// The number of workers doesn't change the result.
pub fn trace_twice(
  digest: Digest,
  graph: Graph,
  worker_count: Int,
  ratio: Int = sweep_ratio,
) -> Traces {
  require worker_count > 0, ratio > 0

  size = graph.span / 8
  var tracer = Tracer {
    digest,
    graph,
    few: graph.span / ratio,
    marks: List.filled_by(worker_count, _ => List.filled(2 * size, u8(0))),
    waiting: List.filled(size, u8(0)),
    scanned: List.filled(size, u8(0)),
  }

  for target in digest.root_targets { bits.set(edit tracer.marks[0], target) }
  tracer.finish(data_offset: 0)
  refined = copy tracer.scanned

  var held = List.filled(size, u8(0))
  for marks in tracer.marks { add_new(marks[size..], refined, edit held) }
  add_new(held, refined, edit tracer.marks[0][..size])
  tracer.finish(data_offset: u32(graph.span))

  var extra = List.filled(size, u8(0))
  add_new(tracer.scanned, refined, edit extra)
  Traces { refined, extra, held }
}

// Each worker has a bitmap of the edges that it has seen, whose upper half is for data words.
type Tracer {
  digest: read Digest,
  graph: read Graph,
  few: Int,  // the most waiting blocks that aren't worth a sweep
  marks: List<List<u8>>,
  waiting: List<u8>,
  scanned: List<u8>,
}

// Scans blocks until none is waiting. If `data_offset` is the span, data words are followed too.
fn Tracer.finish(edit self, data_offset: u32) {
  share = max(@scanned.size.ceil_div(@marks.size).round_up(8), 8)
  share_count = @scanned.size.ceil_div(share)
  loop {
    count = @find_waiting(share)
    if count == 0 { return }
    if count <= @few {
      @walk(data_offset)
      continue
    }

    edit marks = @marks[..]
    edit scanned = @scanned[..]
    waiting = @waiting[..]
    parallel.each_index(share_count, k => {
      range = Range { digest: @digest, graph: @graph, first_byte: k * share, data_offset }
      range.sweep(waiting.chunk_up_to(k, share), edit marks[k], edit scanned.chunk_up_to(k, share))
    })
  }
}

// Finds the blocks that have been marked but not scanned, and returns how many there are.
fn Tracer.find_waiting(edit self, share: Int) -> Int {
  var counts = List.filled(@waiting.size.ceil_div(share), 0)
  edit waiting = @waiting[..]
  (all_marks, scanned) = (@marks[..], @scanned[..])
  parallel.each_index(counts.size, k => {
    edit found = waiting.chunk_up_to(k, share)
    (from, to) = (k * share, k * share + found.size)
    found.fill(0)
    for marks in all_marks { add_new(marks[from..to], scanned[from..to], edit found) }
    counts[k] = bits.count_set(found)
  })

  counts.sum()
}

// Adds the bits of `marks` that aren't in `known`.
simd fn add_new(marks: [u8], known: [u8], edit found: [u8]) {
  require marks.size == found.size, known.size == found.size

  for i in 0..found.size { found[i] |= marks[i] & ~known[i] }
}

// Returns the bit that an edge sets. Taking the offset from an edge that isn't data wraps around.
inline fn mark_of(edge: Target, data_offset: u32) -> u32 {
  min(block_of(edge), block_of(edge) -% data_offset)
}

// Follows one edge at a time, as a long chain needs, until there are enough for a sweep.
fn Tracer.walk(edit self, data_offset: u32) {
  var stack = bits.first_positions(@waiting, @few), at = 0
  while stack.size <= 2 * @few and stack.pop() is some(block) {
    if bits.has(@scanned, block) { continue }
    bits.set(edit @scanned, block)
    if not @digest.parts[at].has_block(block) { at = @digest.part_of(block) }
    source = @graph.parts[at]
    position = block - @digest.parts[at].first_block
    for i in source.firsts[position]..source.firsts[position + 1] {
      mark = mark_of(source.edges.at(i), data_offset)
      bits.set(edit @marks[0], mark)
      if mark < @graph.span and not bits.has(@scanned, mark) { stack.push(mark) }
    }
  }
}

// The blocks that one worker sweeps, whose bits start at this byte of a bitmap.
type Range { digest: read Digest, graph: read Graph, first_byte: Int, data_offset: u32 }

// Scans the waiting blocks, and any further on in the range that it marks on the way.
simd fn Range.sweep(self, waiting: [u8], edit marks: [u8], edit scanned: [u8]) {
  var fresh = [u8(0); batch_blocks / 8], blocks = [u16(0); batch_blocks]
  var scratch = Box.of(Scratch {})
  for from in 0..scanned.size by batch_blocks / 8 {
    size = min(scanned.size - from, batch_blocks / 8)
    edit known = scanned[from..from + size]
    marked = marks[@first_byte + from..@first_byte + from + size]
    earlier = waiting[from..from + size]
    for i in 0..size {
      fresh[i] = earlier[i] | (marked[i] & ~known[i])
      known[i] |= fresh[i]
    }

    base = 8 * (@first_byte + from)
    var rest = blocks[..bits.positions(fresh[..size], edit blocks)]
    while rest.first() is some(first) {
      at = @digest.part_of(base + first)
      holder = @digest.parts[at]
      count = rest.partition_point(block => base + block < holder.end_block())
      shift = i32(base - holder.first_block)
      scan(@graph.parts[at], rest[..count], shift, @data_offset, edit scratch, edit marks)
      rest = rest[count..]
    }
  }
}

// How many places ahead a block's edges are fetched into the cache.
const lookahead = 24

type Scratch {
  blocks: [u32; batch_blocks + lookahead] = [0; batch_blocks + lookahead],
  edges: [u8; (batch_blocks + 1) * spare_bytes] = [0; (batch_blocks + 1) * spare_bytes],
}

// Marks the edges of a part's blocks, whose positions there are `shift` more than those given.
simd fn scan(
  source: Edges,
  blocks: [u16],
  shift: i32,
  data_offset: u32,
  edit scratch: Scratch,
  edit marks: [u8],
) {
  require blocks.size <= batch_blocks

  (firsts, edges, width) = (source.firsts[..], source.edges.bytes[..], source.edges.width)
  for i, block in blocks {
    scratch.blocks[i] = u32(Int(block) + shift)
    firsts.prefetch(scratch.blocks[i])
  }

  scratch.blocks[blocks.size..blocks.size + lookahead].fill(0)
  for block in scratch.blocks[..lookahead] { edges.prefetch(width * firsts[block]) }

  // Copying a fixed number of bytes saves a branch, and the next block overwrites the surplus.
  var copied: Size = 0
  for i in 0..blocks.size {
    edges.prefetch(width * firsts[scratch.blocks[i + lookahead]])
    block = Int(scratch.blocks[i])
    (end, first) = (firsts[block + 1], firsts[block])
    (from, size) = (width * first, width * Int(end - first))
    if size > spare_bytes {
      mark_all(edges[from..], size, width, data_offset, edit marks)
      continue
    }

    row = edges[from..from + spare_bytes]
    for k in 0..spare_bytes { scratch.edges[copied + k] = row[k] }
    copied += size
  }

  mark_all(scratch.edges, copied, width, data_offset, edit marks)
}

// Marks the edges in the first `size` bytes.
simd fn mark_all(edges: [u8], size: Size, width: Width, data_offset: u32, edit marks: [u8]) {
  require size + 4 <= edges.size

  var at: Size = 0
  while at < size {
    bits.set(edit marks, mark_of(packed.item(edges, width, at), data_offset))
    at += width
  }
}
