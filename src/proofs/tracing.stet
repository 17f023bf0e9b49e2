part of tracing

// One of the two traces.
spec data Phase { memory: Memory, layouts: Layouts, follows_data: Bool }

spec fn Phase.span(self) -> Int { span_of(@memory) }

spec fn Phase.offset(self) -> Int {
  if @follows_data { @span() } else { 0 }
}

spec fn Phase.obeyed(self) -> Layouts {
  if @follows_data { Layouts() } else { @layouts }
}

// The bit that this word of a block sets, if it has a target.
spec fn Phase.mark_at(self, block: Int, offset: Int) -> Int? {
  object = try @memory.objects.get(block)
  target = try @memory.target_of(try object.words.get(offset))
  if is_called_data(@obeyed(), object, offset) { target + @span() } else { target }
}

spec fn Phase.size_of(self, block: Int) -> Int { @memory.objects.get(block)?.words.size else 0 }

spec fn Phase.gives(self, block: Int, mark: Int) -> Bool {
  opaque

  any offset in 0..@size_of(block) { @mark_at(block, offset) == mark }
}

// Whether the trace may set this bit. The second has no use for the upper half.
spec fn Phase.wants(self, mark: Int) -> Bool {
  if mark < @span() {
    return 0 <= mark < @memory.objects.size and is_needed(@memory, @obeyed(), mark)
  }

  @follows_data or any block in 0..@memory.objects.size {
    is_needed(@memory, @obeyed(), block) and @gives(block, mark)
  }
}

spec fn Phase.wants_all(self, bitmap: [u8]) -> Bool {
  every mark in 0..8 * bitmap.size {
    if is_set(bitmap, mark) { @wants(mark) }
  }
}

spec fn is_within(inner: [u8], outer: [u8]) -> Bool {
  inner.size == outer.size
    and every at in 0..8 * inner.size { is_set(outer, at) or not is_set(inner, at) }
}

// Whether one of the first `count` workers has set this bit.
spec fn is_marked(marks: [List<u8>], count: Int, mark: Int) -> Bool {
  any k in 0..min(count, marks.size) { is_set(marks[k], mark) }
}

spec fn is_waiting(marks: [List<u8>], scanned: [u8], block: Int) -> Bool {
  is_marked(marks, marks.size, block) and not is_set(scanned, block)
}

spec fn is_finished(marks: [List<u8>], scanned: [u8]) -> Bool {
  every block in 0..8 * scanned.size { not is_waiting(marks, scanned, block) }
}

spec fn Phase.is_scanned(self, block: Int, marks: [u8]) -> Bool {
  every mark in 0..2 * @span() {
    if @gives(block, mark) { is_set(marks, mark) }
  }
}

spec fn is_reached(marks: [List<u8>], scanned: [u8], mark: Int) -> Bool {
  is_marked(marks, marks.size, mark) or is_set(scanned, mark)
}

// What's true between any two steps of a trace: it has only what it needs, and has seen the targets
// of the roots and of each block that it has scanned.
spec fn Phase.allows(self, marks: [List<u8>], scanned: [u8]) -> Bool {
  marks.size > 0
    and 8 * scanned.size == @span()
    and @wants_all(scanned)
    and (every it in marks { it.size == 2 * scanned.size and @wants_all(it) })
    and @has_followed(marks, scanned)
}

spec fn Phase.has_followed(self, marks: [List<u8>], scanned: [u8]) -> Bool {
  opaque

  (every root in @memory.roots {
    if owner_of(@memory.objects, root) is some(block) { is_reached(marks, scanned, block) }
  })
    and every block in 0..@span() {
      every mark in 0..2 * @span() {
        if is_set(scanned, block) and @gives(block, mark) { is_reached(marks, scanned, mark) }
      }
    }
}

// Whether a sweep added only what it should, and marked the targets of each block that it scanned.
spec fn Phase.has_swept(
  self,
  base: Int,
  old_marks: [u8],
  marks: [u8],
  old_scanned: [u8],
  scanned: [u8],
) -> Bool {
  @wants_all(marks)
    and is_within(old_marks, marks)
    and is_within(old_scanned, scanned)
    and every at in 0..8 * scanned.size {
      if is_set(scanned, at) and not is_set(old_scanned, at) {
        @wants(base + at) and @is_scanned(base + at, marks)
      }
    }
}

spec fn mark_for(edge: Int, offset: Int) -> Int {
  if edge / 2 >= offset { edge / 2 - offset } else { edge / 2 }
}

// Whether one of the first `count` edges sets this bit.
spec fn has_mark(edges: [Int], count: Int, offset: Int, mark: Int) -> Bool {
  any i in 0..min(count, edges.size) { mark_for(edges[i], offset) == mark }
}

spec fn has_edges(source: Edges, position: Int) -> Bool {
  0 <= position < source.firsts.size - 1
    and source.firsts[position] <= source.firsts[position + 1] <= source.edges.numbers.size
}

spec fn edges_at(source: Edges, position: Int) -> [Int] {
  if has_edges(source, position) {
    source.edges.numbers[source.firsts[position]..source.firsts[position + 1]]
  } else {
    []
  }
}

// Whether one of the first `count` blocks has an edge that sets this bit.
spec fn have_mark(
  source: Edges,
  blocks: [u16],
  count: Int,
  shift: Int,
  offset: Int,
  mark: Int,
) -> Bool {
  any i in 0..min(count, blocks.size) { block_has_mark(source, blocks[i] + shift, offset, mark) }
}

spec fn block_has_mark(source: Edges, position: Int, offset: Int, mark: Int) -> Bool {
  opaque

  has_mark(edges_at(source, position), edges_at(source, position).size, offset, mark)
}

proof fn one_more_block(source: Edges, blocks: [u16], i: Int, shift: Int, offset: Int) {
  require 0 <= i < blocks.size

  spec edges = edges_at(source, blocks[i] + shift)
  claim every mark: Int {
    have_mark(source, blocks, i + 1, shift, offset, mark)
      == (have_mark(source, blocks, i, shift, offset, mark)
        or has_mark(edges, edges.size, offset, mark))
  }
}

proof fn marks_join(first: [Int], second: [Int], offset: Int) {
  spec both = first + second
  claim every mark: Int {
    has_mark(both, both.size, offset, mark)
      == (has_mark(first, first.size, offset, mark) or has_mark(second, second.size, offset, mark))
  }
}

spec fn Phase.is_given_by(self, block: Int, edges: [Int]) -> Bool {
  every mark: Int {
    has_mark(edges, edges.size, @offset(), mark) == @gives(block, mark)
  }
}

spec fn is_traceable(source: Digest, graph: Graph, phase: Phase) -> Bool {
  opaque

  identical(source.memory, phase.memory)
    and identical(graph.layouts, phase.layouts)
    and graph.is_of(source)
    and source.is_true(graph.shapes)
}

spec fn Range.is_ready(self) -> Bool {
  is_traceable(@digest, @graph, @phase) and @data_offset == @phase.offset()
}

proof fn graph_is_traceable(source: Digest, graph: Graph, phase: Phase) {
  require identical(source.memory, phase.memory), identical(graph.layouts, phase.layouts)
  require graph.is_of(source), source.is_true(graph.shapes)
  claim is_traceable(source, graph, phase) and phase.span() <= 1 << 30

  meaning.objects_are_few(source.memory.objects, source.memory.objects.size)
}

proof fn span_is_known(source: Digest, graph: Graph, phase: Phase) {
  require is_traceable(source, graph, phase)
  claim graph.span == phase.span() <= 1 << 30 and graph.parts.size == source.parts.size
  claim identical(source.memory, phase.memory)
    and are_consecutive(source.parts, source.memory.objects.size)

  meaning.objects_are_few(source.memory.objects, source.memory.objects.size)
}

proof fn edge_sets_mark(phase: Phase, block: Int, offset: Int) {
  require 0 <= block < phase.memory.objects.size
  claim if graph.edge_for(phase.memory, phase.layouts, phase.memory.objects[block], offset)
      is some(edge) {
    phase.mark_at(block, offset) == mark_for(edge, phase.offset())
  } else {
    phase.mark_at(block, offset) is none
  }
}

proof fn block_is_traceable(source: Digest, graph: Graph, phase: Phase, k: Int, position: Int) {
  require is_traceable(source, graph, phase),
    0 <= k < source.parts.size,
    0 <= position < source.parts[k].roster.entries.size

  spec block = source.parts[k].first_block + position
  claim k < graph.parts.size and has_edges(graph.parts[k], position)
  claim phase.is_given_by(block, edges_at(graph.parts[k], position))

  (edges, holder) = (graph.parts[k], source.parts[k])
  word_has_edge(edges, holder, phase.memory, graph.shapes, phase.layouts, position, 0)
  numbers = edges_at(edges, position)
  prove every i, edge in numbers { phase.gives(block, mark_for(edge, phase.offset())) } by {
    offset = offset_of(holder, position, edges.firsts[position] + i)
    edge_has_word(
      edges,
      holder,
      phase.memory,
      graph.shapes,
      phase.layouts,
      position,
      edges.firsts[position] + i,
    )
    edge_sets_mark(phase, block, offset)
  }

  prove every offset in 0..phase.size_of(block) {
    if phase.mark_at(block, offset) is some(mark) {
      has_mark(numbers, numbers.size, phase.offset(), mark)
    }
  } by {
    word_has_edge(edges, holder, phase.memory, graph.shapes, phase.layouts, position, offset)
  }
}

proof fn word_gives(phase: Phase, block: Int, offset: Int) {
  claim if phase.mark_at(block, offset) is some(mark) {
    phase.gives(block, mark) and 0 <= mark < 2 * phase.span()
  }
}

proof fn given_is_wanted(phase: Phase, block: Int, mark: Int) {
  require block < phase.span(), phase.wants(block), phase.gives(block, mark)
  claim phase.wants(mark) and 0 <= mark < 2 * phase.span()
}

proof fn scan_is_wanted(
  phase: Phase,
  source: Edges,
  blocks: [u16],
  base: Int,
  shift: Int,
  before: [u8],
  after: [u8],
) {
  require phase.wants_all(before), before.size == after.size, phase.span() <= 1 << 30
  require every it in blocks {
    base + it < phase.span()
      and phase.wants(base + it)
      and phase.is_given_by(base + it, edges_at(source, it + shift))
  }

  require every mark: Int {
    is_set(after, mark)
      == (is_set(before, mark)
        or have_mark(source, blocks, blocks.size, shift, phase.offset(), mark))
  }

  claim phase.wants_all(after) and is_within(before, after)
  claim every it in blocks { phase.is_scanned(base + it, after) }

  prove every it in blocks {
    every mark: Int {
      if phase.gives(base + it, mark) { phase.wants(mark) }
    }
  }
}

proof fn batch_is_swept(
  phase: Phase,
  base: Int,
  first_marks: [u8],
  old_marks: [u8],
  marks: [u8],
  first_scanned: [u8],
  old_scanned: [u8],
  scanned: [u8],
  fresh: [u8],
  from: Int,
) {
  require phase.has_swept(base, first_marks, old_marks, first_scanned, old_scanned)
  require phase.wants_all(marks), is_within(old_marks, marks), scanned.size == old_scanned.size
  require every at in 0..8 * scanned.size {
    is_set(scanned, at) == (is_set(old_scanned, at) or is_set(fresh, at - from))
  }

  require every at in 0..8 * fresh.size {
    if is_set(fresh, at) {
      phase.wants(base + from + at) and phase.is_scanned(base + from + at, marks)
    }
  }

  claim phase.has_swept(base, first_marks, marks, first_scanned, scanned)
}

// A step is allowed if one worker marked the targets of all the blocks that it scanned.
proof fn step_is_allowed(
  phase: Phase,
  old_marks: [List<u8>],
  marks: [List<u8>],
  k: Int,
  old_scanned: [u8],
  scanned: [u8],
) {
  require phase.allows(old_marks, old_scanned),
    0 <= k < old_marks.size,
    marks.size == old_marks.size
  require every j, it in marks { j == k or it == old_marks[j] }
  require phase.has_swept(0, old_marks[k], marks[k], old_scanned, scanned)
  claim phase.allows(marks, scanned)

  prove every mark in 0..2 * phase.span() {
    is_reached(marks, scanned, mark) or not is_reached(old_marks, old_scanned, mark)
  }
}

proof fn sweep_is_allowed(
  phase: Phase,
  old_marks: [List<u8>],
  marks: [List<u8>],
  k: Int,
  old_scanned: [u8],
  scanned: [u8],
  from: Int,
  to: Int,
) {
  require phase.allows(old_marks, old_scanned),
    0 <= k < old_marks.size,
    marks.size == old_marks.size
  require every j, it in marks { j == k or it == old_marks[j] }
  require 0 <= from <= to <= scanned.size, scanned.size == old_scanned.size
  require every i, byte in scanned { from <= i < to or byte == old_scanned[i] }
  require phase.has_swept(
    8 * from,
    old_marks[k],
    marks[k],
    old_scanned[from..to],
    scanned[from..to],
  )
  claim phase.allows(marks, scanned)

  step_is_allowed(phase, old_marks, marks, k, old_scanned, scanned)
}

proof fn block_is_allowed(
  phase: Phase,
  old_marks: [List<u8>],
  marks: [List<u8>],
  old_scanned: [u8],
  scanned: [u8],
  block: Int,
) {
  require phase.allows(old_marks, old_scanned),
    marks.size == old_marks.size,
    phase.span() <= 1 << 30
  require block < phase.span(),
    phase.wants(block),
    scanned.size == old_scanned.size,
    marks[0].size == old_marks[0].size
  require every j, it in marks { j == 0 or it == old_marks[j] }
  require every at: Int {
    is_set(scanned, at) == (at == block or is_set(old_scanned, at))
  }

  require every mark: Int {
    is_set(marks[0], mark) == (is_set(old_marks[0], mark) or phase.gives(block, mark))
  }

  claim phase.allows(marks, scanned)

  step_is_allowed(phase, old_marks, marks, 0, old_scanned, scanned)
}

proof fn trace_is_done(phase: Phase, marks: [List<u8>], scanned: [u8]) {
  require phase.allows(marks, scanned), is_finished(marks, scanned)
  claim is_closed(phase.memory, phase.obeyed(), scanned)
    and is_least(phase.memory, phase.obeyed(), scanned)

  prove every block, object in phase.memory.objects {
    every offset, word in object.words {
      if is_set(scanned, block) and phase.memory.target_of(word) is some(target) {
        is_called_data(phase.obeyed(), object, offset) or is_set(scanned, target)
      }
    }
  }
}

proof fn held_is_right(phase: Phase, marks: [List<u8>], kept: List<u8>, held: [u8]) {
  require not phase.follows_data,
    phase.allows(marks, kept),
    is_closed(phase.memory, phase.layouts, kept)
  require held.size == kept.size, phase.span() <= 1 << 30
  require every block in 0..8 * kept.size {
    is_set(held, block)
      == (is_marked(marks, marks.size, 8 * kept.size + block) and not is_set(kept, block))
  }

  claim every block in 0..8 * kept.size {
    is_set(held, block)
      == (is_held(phase.memory, phase.layouts, kept, block) and not is_set(kept, block))
  }

  prove every holder in 0..phase.memory.objects.size {
    every block in 0..phase.span() {
      if is_needed(phase.memory, phase.layouts, holder)
          and phase.gives(holder, phase.span() + block) {
        is_held(phase.memory, phase.layouts, kept, block)
      }
    }
  }

  prove every holder in 0..phase.memory.objects.size {
    every offset in 0..phase.memory.objects[holder].words.size {
      every block in 0..phase.span() {
        if is_set(kept, holder)
            and liveness.holds_at(phase.memory, phase.layouts, holder, offset, block) {
          is_marked(marks, marks.size, phase.span() + block)
        }
      }
    }
  } by {
    word_gives(phase, holder, offset)
    unfold phase.has_followed(marks, kept)
  }
}

// The cautious trace needs all that the refined one keeps, and all that its data words hold.
proof fn cautious_needs(memory: Memory, layouts: Layouts, kept: [u8]) {
  require is_least(memory, layouts, kept)
  claim every block in 0..8 * kept.size {
    if is_set(kept, block) or is_held(memory, layouts, kept, block) {
      block < memory.objects.size and is_needed(memory, Layouts(), block)
    }
  }
}

proof fn held_begin(
  first: Phase,
  old_marks: [List<u8>],
  marks: [List<u8>],
  kept: [u8],
  held: [u8],
) {
  require not first.follows_data, first.allows(old_marks, kept), is_finished(old_marks, kept)
  require is_closed(first.memory, first.layouts, kept), is_least(first.memory, first.layouts, kept)
  require every block in 0..8 * kept.size {
    is_set(held, block)
      == (is_held(first.memory, first.layouts, kept, block) and not is_set(kept, block))
  }

  require marks.size == old_marks.size,
    marks[0].size == old_marks[0].size,
    every j, it in marks { j == 0 or it == old_marks[j] }
  require every block in 0..8 * kept.size {
    is_set(marks[0], block) == (is_set(old_marks[0], block) or is_set(held, block))
  }

  spec second = Phase { ..first, follows_data: true }
  claim second.allows(marks, kept)

  cautious_needs(first.memory, first.layouts, kept)
  prove every it in old_marks {
    every block in 0..8 * kept.size { is_set(kept, block) or not is_set(it, block) }
  }
}
