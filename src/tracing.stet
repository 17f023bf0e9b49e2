// Marks the blocks that the roots lead to.
//
// The refined trace comes first. The cautious one carries on from it, through the data words that
// it passed over, so no block is scanned twice. While many blocks are waiting, they're swept in
// order of address, which reads memory in order and lets each worker have a range of its own.

part proofs/tracing

import parallel
import ./bits { is_set }
import ./cells { Target, block_of }
import ./digest { Digest, Part, are_consecutive, span_of }
import ./findings { Layouts, is_called_data }
import ./graph { Edges, Graph, edge_has_word, offset_of, word_has_edge }
import ./liveness { is_closed, is_held, is_least, is_needed }
import ./meaning { Memory, owner_of }
import ./packed { Width, holds, spare_bytes }
import ./lookup

// A sweep reads whole bitmaps, so it only pays if about one block in this many is waiting.
const sweep_ratio = 1024

const batch_blocks = 2048

// Each is a bitmap of the blocks. The cautious trace keeps both `refined` and `extra`.
pub data Traces {
  refined: List<u8>,
  extra: List<u8>,
  held: List<u8>,
  cautious: ProofOnly<List<u8>>,
}

pub spec fn Traces.are_of(self, memory: Memory, layouts: Layouts) -> Bool {
  size = span_of(memory) / 8
  @refined.size == size
    and @extra.size == size
    and @held.size == size
    and @cautious.size == size
    // Each trace keeps just what its roots lead to.
    and is_closed(memory, Layouts(), @cautious)
    and is_least(memory, Layouts(), @cautious)
    and is_closed(memory, layouts, @refined)
    and is_least(memory, layouts, @refined)
    and every block in 0..8 * size {
      // The refined trace keeps nothing that the cautious one frees.
      (is_set(@cautious, block) or not is_set(@refined, block))
        and is_set(@extra, block) == (is_set(@cautious, block) and not is_set(@refined, block))
        and is_set(@held, block)
          == (is_set(@extra, block) and is_held(memory, layouts, @refined, block))
    }
}

// The number of workers doesn't change the result.
pub fn trace_twice(
  source: Digest,
  graph: Graph,
  worker_count: Int,
  ratio: Int = sweep_ratio,
) -> Traces {
  require worker_count > 0, ratio > 0
  proved require graph.is_of(source) and source.is_true(graph.shapes)
  claim result.are_of(source.memory, graph.layouts)

  spec first = Phase { memory: source.memory, layouts: graph.layouts, follows_data: false }
  spec second = Phase { ..first, follows_data: true }
  proof graph_is_traceable(source, graph, first)
  size = graph.span / 8
  var tracer = Tracer {
    digest: source,
    graph,
    few: graph.span / ratio,
    marks: List.filled_by(worker_count, _ => List.filled(2 * size, u8(0))),
    waiting: List.filled(size, u8(0)),
    scanned: List.filled(size, u8(0)),
  }

  mark_roots(source.root_targets, edit tracer.marks[0])
  tracer.finish(data_offset: 0, proof_only(first))
  refined = copy tracer.scanned
  spec first_marks = tracer.marks
  proof trace_is_done(first, first_marks, refined)

  held = find_held(tracer.marks, refined)
  proof held_is_right(first, first_marks, refined, held)
  add_new(held, refined, edit tracer.marks[0][..size])
  proof held_begin(first, first_marks, tracer.marks, refined, held)
  tracer.finish(data_offset: u32(graph.span), proof_only(second))

  var extra = List.filled(size, u8(0))
  add_new(tracer.scanned, refined, edit extra)
  Traces { refined, extra, held, cautious: proof_only(tracer.scanned) }
}

fn mark_roots(targets: [u32], edit marks: [u8]) {
  claim every mark: Int {
    is_set(marks, mark) == (is_set(old marks, mark) or any it in targets { it == mark })
  }

  for target in targets { bits.set(edit marks, target) }
}

// Finds the blocks that aren't kept, but that some worker has seen a data word point at.
fn find_held(all_marks: [List<u8>], kept: [u8]) -> List<u8> {
  claim result.size == kept.size and every block in 0..8 * kept.size {
    is_set(result, block)
      == (is_marked(all_marks, all_marks.size, 8 * kept.size + block) and not is_set(kept, block))
  }

  var held = List.filled(kept.size, u8(0))
  _ = find_new(all_marks, kept.size, kept, edit held)
  held
}

// Each worker has a bitmap of the edges that it has seen, whose upper half is for data words.
type Tracer {
  digest: read Digest,
  graph: read Graph,
  few: Int,  // the most waiting blocks that aren't worth a sweep
  marks: List<List<u8>>,
  waiting: List<u8>,
  scanned: List<u8>,
}

// Scans blocks until none is waiting. If `data_offset` is the span, data words are followed too.
fn Tracer.finish(edit self, data_offset: u32, phase: ProofOnly<Phase>) {
  proved require is_traceable(@digest, @graph, phase) and data_offset == phase.offset()
  proved require phase.allows(@marks, @scanned) and @waiting.size == @scanned.size
  claim phase.allows(@marks, @scanned)
    and @waiting.size == @scanned.size
    and is_finished(@marks, @scanned)

  share = max(@scanned.size.ceil_div(@marks.size).round_up(8), 8)
  loop {
    // Only needed blocks are marked, and each scanned block's targets are, so it ends closed and
    // least.
    invariant phase.allows(@marks, @scanned) and @waiting.size == @scanned.size

    count = find_waiting(@marks, @scanned, share, edit @waiting)
    if count == 0 { return }
    if count <= @few {
      @walk(data_offset, phase)
    } else {
      sweep_all(@digest, @graph, @waiting, share, data_offset, edit @marks, edit @scanned, phase)
    }
  }
}

fn sweep_all(
  source: Digest,
  graph: Graph,
  waiting: [u8],
  share: Size,
  data_offset: u32,
  edit marks: [List<u8>],
  edit scanned: [u8],
  phase: ProofOnly<Phase>,
) {
  proved require is_traceable(source, graph, phase) and data_offset == phase.offset()
  proved require phase.allows(marks, scanned)
    and waiting.size == scanned.size
    and phase.wants_all(waiting)
  claim phase.allows(marks, scanned)

  prove every k in 0..marks.size { phase.wants_all(marks[k]) }
  parallel.each_index(scanned.size.ceil_div(share), k => {
    invariant phase.allows(marks, scanned)

    spec marks_before = marks
    spec scanned_before = scanned
    range = Range { digest: source, graph, first_byte: k * share, data_offset, phase }
    range.sweep(waiting, edit marks[k], edit scanned.chunk_up_to(k, share))
    proof sweep_is_allowed(
      phase,
      marks_before,
      marks,
      k,
      scanned_before,
      scanned,
      k * share,
      min(k * share + share, scanned.size),
    )
  })
}

// Finds the blocks that have been marked but not scanned, and returns how many there are.
fn find_waiting(all_marks: [List<u8>], scanned: [u8], share: Size, edit waiting: [u8]) -> Int {
  require share > 0, waiting.size == scanned.size
  claim every block in 0..8 * waiting.size {
    is_set(waiting, block) == is_waiting(all_marks, scanned, block)
  }

  claim if result == 0 { is_finished(all_marks, scanned) }

  var counts = List.filled(waiting.size.ceil_div(share), Size(0))
  parallel.each_index(counts.size, k => {
    invariant every block in 0..8 * min(k * share, waiting.size) {
      is_set(waiting, block) == is_waiting(all_marks, scanned, block)
    }

    invariant (any j in 0..k { counts[j] > 0 })
      or every block in 0..8 * min(k * share, waiting.size) {
        not is_waiting(all_marks, scanned, block)
      }

    counts[k] = find_new(
      all_marks,
      k * share,
      scanned.chunk_up_to(k, share),
      edit waiting.chunk_up_to(k, share),
    )
  })

  counts.sum()
}

// Finds the marks from this byte on that aren't in `known`, and returns how many there are.
fn find_new(all_marks: [List<u8>], from: Size, known: [u8], edit found: [u8]) -> Size {
  require known.size == found.size
  claim every at in 0..8 * found.size {
    is_set(found, at)
      == (is_marked(all_marks, all_marks.size, 8 * from + at) and not is_set(known, at))
  }

  claim if result == 0 {
    every at in 0..8 * found.size { not is_set(found, at) }
  }

  found.fill(0)
  for marks in all_marks { add_new(marks[from..from + found.size], known, edit found) }

  proof bits.none_is_set(found)
  bits.count_set(found)
}

// Adds the bits of `marks` that aren't in `known`.
pub simd fn add_new(marks: [u8], known: [u8], edit found: [u8]) {
  require marks.size == found.size, known.size == found.size
  claim every at in 0..8 * found.size {
    is_set(found, at) == (is_set(old found, at) or (is_set(marks, at) and not is_set(known, at)))
  }

  for i in 0..found.size { found[i] |= marks[i] & ~known[i] }
}

// Returns the bit that an edge sets. Taking the offset from an edge that isn't data wraps around.
inline fn mark_of(edge: Target, data_offset: u32) -> u32 {
  claim if data_offset <= 1 << 30 { result == mark_for(edge, data_offset) }

  min(block_of(edge), block_of(edge) -% data_offset)
}

// Follows one edge at a time, as a long chain needs, until there are enough for a sweep.
fn Tracer.walk(edit self, data_offset: u32, phase: ProofOnly<Phase>) {
  proved require is_traceable(@digest, @graph, phase) and data_offset == phase.offset()
  proved require phase.allows(@marks, @scanned)
    and phase.wants_all(@waiting)
    and @waiting.size == @scanned.size
  claim phase.allows(@marks, @scanned)

  var stack = bits.first_positions(@waiting, @few), at = 0
  proof span_is_known(@digest, @graph, phase)
  while stack.size <= 2 * @few {
    invariant phase.allows(@marks, @scanned)
      and every it in stack { it < @graph.span and phase.wants(it) }

    block = stack.pop() else break
    if bits.has(@scanned, block) { continue }
    spec marks_before = @marks
    spec scanned_before = @scanned
    bits.set(edit @scanned, block)
    if not @digest.parts[at].has_block(block) { at = @digest.part_of(block) }
    source = @graph.parts[at]
    position = block - @digest.parts[at].first_block
    proof block_is_traceable(@digest, @graph, phase, at, position)
    spec edges = edges_at(source, position)
    first = Int(source.firsts[position])
    edit marks = @marks[0][..]
    for i in first..source.firsts[position + 1] {
      invariant every it in stack { it < @graph.span and phase.wants(it) }
      invariant every it: Int {
        is_set(marks, it)
          == (is_set(marks_before[0], it) or has_mark(edges, i - first, data_offset, it))
      }

      mark = mark_of(source.edges.at(i), data_offset)
      prove mark == mark_for(edges[i - first], data_offset)
        and has_mark(edges, edges.size, data_offset, mark)
      proof given_is_wanted(phase, block, mark)
      bits.set(edit marks, mark)
      if mark < @graph.span and not bits.has(@scanned, mark) { stack.push(mark) }
    }

    proof block_is_allowed(phase, marks_before, @marks, scanned_before, @scanned, block)
  }
}

// The blocks that one worker sweeps, whose bits start at this byte of a bitmap.
type Range {
  digest: read Digest,
  graph: read Graph,
  first_byte: Size,
  data_offset: u32,
  phase: ProofOnly<Phase>,
}

// Scans the range's waiting blocks, and any further on in it that it marks on the way.
simd fn Range.sweep(self, waiting: [u8], edit marks: [u8], edit scanned: [u8]) {
  proved require @is_ready() and @phase.wants_all(waiting) and @phase.wants_all(marks)
  proved require 8 * (@first_byte + scanned.size) <= @phase.span()
  claim @phase.has_swept(8 * @first_byte, old marks, marks, old scanned, scanned)

  var fresh = [u8(0); batch_blocks / 8], blocks = [u16(0); batch_blocks]
  var scratch = Box.of(Scratch {})
  for from in 0..scanned.size by batch_blocks / 8 {
    invariant @phase.has_swept(8 * @first_byte, old marks, marks, old scanned, scanned)

    size = min(scanned.size - from, batch_blocks / 8)
    start = @first_byte + from
    spec marks_before = marks
    spec before = scanned
    take_fresh(
      waiting[start..start + size],
      marks[start..start + size],
      edit scanned[from..from + size],
      edit fresh[..size],
    )
    prove every at in 0..8 * scanned.size {
      is_set(scanned, at) == (is_set(before, at) or is_set(fresh[..size], at - 8 * from))
    }

    count = bits.positions(fresh[..size], edit blocks)
    proof bits.listed_rise(fresh[..size], 8 * size, blocks[..count])
    @scan_batch(8 * start, blocks[..count], edit scratch, edit marks)

    proof batch_is_swept(
      @phase,
      8 * @first_byte,
      old marks,
      marks_before,
      marks,
      old scanned,
      before,
      scanned,
      fresh[..size],
      8 * from,
    )
  }
}

// Finds the blocks that were waiting or have been marked since, and counts them as scanned.
inline fn take_fresh(waiting: [u8], marked: [u8], edit scanned: [u8], edit fresh: [u8]) {
  require waiting.size == fresh.size, marked.size == fresh.size, scanned.size == fresh.size
  claim every at in 0..8 * fresh.size {
    (is_set(waiting, at) or is_set(marked, at) or not is_set(fresh, at))
      and is_set(scanned, at) == (is_set(old scanned, at) or is_set(fresh, at))
  }

  for i in 0..fresh.size {
    fresh[i] = waiting[i] | (marked[i] & ~scanned[i])
    scanned[i] |= fresh[i]
  }
}

// Scans these blocks, which count from `base`, a part at a time.
inline fn Range.scan_batch(
  self,
  base: Size,
  blocks: [u16],
  edit scratch: Scratch,
  edit marks: [u8],
) {
  proved require @is_ready() and @phase.wants_all(marks)
  proved require every it in blocks { base + it < @phase.span() and @phase.wants(base + it) }
  proved require every j in 0..blocks.size {
    every i in 0..j { blocks[i] < blocks[j] }
  }

  claim @phase.wants_all(marks) and is_within(old marks, marks)
  claim every it in blocks { @phase.is_scanned(base + it, marks) }

  var done = 0
  proof span_is_known(@digest, @graph, @phase)
  while done < blocks.size {
    at = @digest.part_of(base + blocks[done])
    holder = @digest.parts[at]
    count = blocks[done..].partition_point(block => base + block < holder.end_block())
    in_part = blocks[done..done + count]
    shift = i32(base - holder.first_block)
    prove every it in in_part {
      has_edges(@graph.parts[at], it + shift)
        and @phase.is_given_by(base + it, edges_at(@graph.parts[at], it + shift))
    } by {
      block_is_traceable(@digest, @graph, @phase, at, it + shift)
    }

    spec before = marks
    scan(@graph.parts[at], in_part, shift, @data_offset, edit scratch, edit marks)
    proof scan_is_wanted(@phase, @graph.parts[at], in_part, base, shift, before, marks)

    done += count
  }
}

// How many places ahead a block's edges are fetched into the cache.
const lookahead = 24

type Scratch {
  blocks: [u32; batch_blocks + lookahead] = [0; batch_blocks + lookahead],
  edges: [u8; (batch_blocks + 1) * spare_bytes] = [0; (batch_blocks + 1) * spare_bytes],
}

// Marks the edges of a part's blocks, whose positions there are `shift` more than those given.
simd fn scan(
  source: Edges,
  blocks: [u16],
  shift: i32,
  data_offset: u32,
  edit scratch: Scratch,
  edit marks: [u8],
) {
  require blocks.size <= batch_blocks
  proved require data_offset <= 1 << 30 and every it in blocks { has_edges(source, it + shift) }
  claim every mark: Int {
    is_set(marks, mark)
      == (is_set(old marks, mark)
        or have_mark(source, blocks, blocks.size, shift, data_offset, mark))
  }

  (firsts, edges, width) = (source.firsts[..], source.edges.bytes[..], source.edges.width)
  for i, block in blocks {
    invariant every j in 0..i { scratch.blocks[j] == blocks[j] + shift }

    scratch.blocks[i] = u32(Int(block) + shift)
    firsts.prefetch(scratch.blocks[i])
  }

  scratch.blocks[blocks.size..blocks.size + lookahead].fill(0)
  for block in scratch.blocks[..lookahead] { edges.prefetch(width * firsts[block]) }

  // Copying a fixed number of bytes saves a branch, and the next block overwrites the surplus.
  var copied: Size = 0
  spec var pending: List<Int> = []
  proof packed.holds_none(scratch.edges, width)
  for i in 0..blocks.size {
    invariant copied == width * pending.size and holds(scratch.edges, width, pending)
    invariant every mark: Int {
      (is_set(marks, mark) or has_mark(pending, pending.size, data_offset, mark))
        == (is_set(old marks, mark) or have_mark(source, blocks, i, shift, data_offset, mark))
    }

    edges.prefetch(width * firsts[scratch.blocks[i + lookahead]])
    block = Int(scratch.blocks[i])
    (end, first) = (firsts[block + 1], firsts[block])
    (from, size) = (width * first, width * Int(end - first))
    spec of_block = edges_at(source, block)
    proof packed.holds_some(edges, width, source.edges.numbers, first, end)
    proof one_more_block(source, blocks, i, shift, data_offset)
    if size > spare_bytes {
      mark_all(edges[from..], size, width, data_offset, edit marks, proof_only(of_block))
      continue
    }

    spec before = scratch.edges
    row = edges[from..from + spare_bytes]
    for k in 0..spare_bytes { scratch.edges[copied + k] = row[k] }
    proof packed.holds_both(before, edges[from..], scratch.edges, width, pending, of_block)
    proof marks_join(pending, of_block, data_offset)
    copied += size
    spec pending += of_block
  }

  mark_all(scratch.edges, copied, width, data_offset, edit marks, proof_only(pending))
}

// Marks the edges in the first `size` bytes.
simd fn mark_all(
  edges: [u8],
  size: Size,
  width: Width,
  data_offset: u32,
  edit marks: [u8],
  numbers: ProofOnly<List<Int>>,
) {
  require size + 4 <= edges.size
  proved require data_offset <= 1 << 30
    and size == width * numbers.size
    and holds(edges, width, numbers)
  claim every mark: Int {
    is_set(marks, mark)
      == (is_set(old marks, mark) or has_mark(numbers, numbers.size, data_offset, mark))
  }

  var at: Size = 0
  spec var done = 0
  while at < size {
    invariant 0 <= done <= numbers.size and at == width * done
    invariant every mark: Int {
      is_set(marks, mark) == (is_set(old marks, mark) or has_mark(numbers, done, data_offset, mark))
    }

    proof packed.holds_one(edges, width, numbers, done)
    bits.set(edit marks, mark_of(packed.item(edges, width, at), data_offset))
    at += width
    spec done += 1
  }
}
