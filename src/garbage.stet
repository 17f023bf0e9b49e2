// Adds up what each trace kept, and finds what was holding the extra garbage.

part proofs/garbage

import parallel
import ./bits { is_set, rank }
import ./digest { Digest, Part, span_of }
import ./findings { Layouts }
import ./graph { Edges, Graph }
import ./liveness { holds_at, is_held }
import ./lookup { middles_before }
import ./meaning { Memory }
import ./cells { block_of, is_start }
import ./roster { shape_in }
import ./shapes { Shape, no_shape }
import ./segment
import ./tracing { Traces }

pub data Amount { blocks: Int = 0, words: Int = 0 }

pub fn Amount.plus(self, other: Amount) -> Amount {
  Amount { blocks: @blocks + other.blocks, words: @words + other.words }
}

pub fn Amount.minus(self, other: Amount) -> Amount {
  Amount { blocks: @blocks - other.blocks, words: @words - other.words }
}

// A data word, in a block that both traces keep.
pub data Holder { block: u32, offset: u32, value: u32 }

// A block with no holder is only reached through other extra garbage.
pub data Extra { block: u32, holder: Holder? }

// The keys of `extra_by_type` are type numbers, in no particular order.
pub data Totals {
  all: Amount = Amount {},
  refined: Amount = Amount {},
  extra_by_type: Map<u32, Amount> = Map(),
}

pub fn Totals.extra(self) -> Amount {
  var sum = Amount {}
  for _, amount in @extra_by_type { sum = sum.plus(amount) }
  sum
}

fn Totals.add_extra(edit self, type_number: u32, amount: Amount) {
  edit sum = @extra_by_type.get_or_insert(type_number, Amount {})
  sum = sum.plus(amount)
}

pub fn add_up(digest: Digest, all_shapes: [Shape], traces: Traces) -> Totals {
  groups = digest.parts.chunks(max(digest.parts.size.ceil_div(8), 16)).list()
  var totals = Totals {}
  for group in parallel.map(groups, parts => totals_of(parts, all_shapes, traces)) {
    totals.all = totals.all.plus(group.all)
    totals.refined = totals.refined.plus(group.refined)
    for number, amount in group.extra_by_type { totals.add_extra(number, amount) }
  }

  totals
}

fn totals_of(parts: [Part], all_shapes: [Shape], traces: Traces) -> Totals {
  var totals = Totals {}
  var refined = List.filled(all_shapes.size, 0), extra = List.filled(all_shapes.size, 0)
  for source in parts {
    totals.all = totals.all.plus(Amount { blocks: source.block_count(), words: source.word_count })
    count_shapes(source, traces.refined, edit refined)
    count_shapes(source, traces.extra, edit extra)
    for block in source.stored.blocks {
      amount = Amount { blocks: 1, words: block.size }
      if bits.has(traces.refined, block.position) { totals.refined = totals.refined.plus(amount) }
      if bits.has(traces.extra, block.position) { totals.add_extra(block.type_number, amount) }
    }
  }

  for i, shape in all_shapes {
    if i == no_shape { continue }
    totals.refined = totals.refined.plus(amount_of(shape, refined[i]))
    if extra[i] > 0 {
      totals.add_extra(shape.type_number, amount_of(shape, extra[i]))
    }
  }

  totals
}

fn amount_of(shape: Shape, blocks: Int) -> Amount { Amount { blocks, words: blocks * shape.size } }

const batch_bytes = 256

// Counts the part's blocks that are in the bitmap, by their shapes.
fn count_shapes(source: Part, bitmap: [u8], edit counts: [Int]) {
  var found = [u16(0); 8 * batch_bytes]
  end = source.end_block().ceil_div(8)
  for from in source.first_block / 8..end by batch_bytes {
    count = bits.positions(bitmap[from..min(from + batch_bytes, end)], edit found)
    for position in found[..count] {
      // The first and last bytes may have bits of other parts.
      if source.roster.entries.get(8 * from + position - source.first_block) is some(entry) {
        counts[shape_in(entry)] += 1
      }
    }
  }
}

// Whether the list has the first `most` blocks of extra garbage, or else all of them. Those that a
// kept block's data word points at come first, each with the first such word, and then the rest,
// each in order of address.
pub spec fn is_listing(
  memory: Memory,
  layouts: Layouts,
  traces: Traces,
  most: Int,
  extras: [Extra],
) -> Bool {
  end = 8 * traces.extra.size
  extras.size == min(most, rank(traces.extra, end)) and every i, it in extras {
    is_set(traces.extra, it.block)
      and if it.holder is some(holder) {
        i == rank(traces.held, it.block)
          and holder.is_first(memory, layouts, traces.refined, it.block)
      } else {
        not is_held(memory, layouts, traces.refined, it.block)
          and i
            == rank(traces.held, end) + rank(traces.extra, it.block) - rank(traces.held, it.block)
      }
  }
}

// Whether it's a data word of a kept block, with its real value, that points at the target, and no
// earlier one does.
pub spec fn Holder.is_first(
  self,
  memory: Memory,
  layouts: Layouts,
  kept: [u8],
  target: Int,
) -> Bool {
  is_set(kept, @block)
    and holds_at(memory, layouts, @block, @offset, target)
    and memory.objects[@block].words[@offset] == @value
    and every block in 0..@block + 1 {
      every offset in 0..(if block == @block {
        Int(@offset)
      } else {
        memory.objects[block].words.size
      }) {
        not (is_set(kept, block) and holds_at(memory, layouts, block, offset, target))
      }
    }
}

pub fn list_extra(
  source: Digest,
  all_shapes: [Shape],
  graph: Graph,
  traces: Traces,
  most: Size,
) -> List<Extra> {
  proved require source.is_true(all_shapes) and graph.is_of(source)
  proved require traces.are_of(source.memory, graph.layouts)
  claim is_listing(source.memory, graph.layouts, traces, most, result)

  var extras =
    find_holders(source, all_shapes, graph, traces, bits.first_positions(traces.held, most))
  spec end = 8 * traces.extra.size
  if extras.size < most {
    var rest = List.filled(traces.extra.size, u8(0))
    tracing.add_new(traces.extra, traces.held, edit rest)
    proof ranks_add_up(traces.held, rest, traces.extra, end)
    others = bits.first_positions(rest, most - extras.size)
    prove every it in others {
      rank(rest, it) == rank(traces.extra, it) - rank(traces.held, it)
    } by {
      ranks_add_up(traces.held, rest, traces.extra, it)
    }

    extras.append(others.map(block => Extra { block, holder: none }))
  } else {
    proof rank_is_less(traces.held, traces.extra, end)
  }

  extras
}

// Finds the first holder of each block in `held`.
fn find_holders(
  source: Digest,
  all_shapes: [Shape],
  graph: Graph,
  traces: Traces,
  held: [u32],
) -> List<Extra> {
  proved require source.is_true(all_shapes) and graph.is_of(source)
  proved require every i, block in held {
    is_set(traces.held, block)
      and rank(traces.held, block) == i
      and is_held(source.memory, graph.layouts, traces.refined, block)
  }

  claim result.size == held.size and every i, it in result {
    it.block == held[i]
      and it.holder is some(holder)
      and holder.is_first(source.memory, graph.layouts, traces.refined, it.block)
  }

  spec goal = Goal {
    memory: source.memory,
    layouts: graph.layouts,
    kept: traces.refined,
    held,
    bitmap: traces.held,
  }

  var search = Search {
    extras: held.map(block => Extra { block, holder: none }),
    is_wanted: copy traces.held,
    left: held.size,
  }

  for k, edges in graph.parts {
    invariant goal.has_none_before(
      search,
      if k == source.parts.size { source.memory.objects.size } else { source.parts[k].first_block },
    )

    if search.left == 0 { break }
    cursor = Cursor {
      digest: source,
      all_shapes,
      source: source.parts[k],
      edges,
      layouts: graph.layouts,
    }

    search.try_part(cursor, held, graph.span, traces.refined, proof_only(goal))
  }

  proof search_ends(goal, search)
  take search.extras
}

// The blocks to list, a bit for each that still has no holder, and how many those are.
type Search { extras: List<Extra>, is_wanted: List<u8>, left: Int }

fn Search.try_part(
  edit self,
  take cursor: Cursor,
  held: [u32],
  span: Int,
  kept: [u8],
  goal: ProofOnly<Goal>,
) {
  spec start = old cursor
  proved require cursor.is_true() and cursor.is_at(-1) and goal.is_for(cursor, held, span, kept)
  proved require goal.is_met_by(self) and goal.has_none_before(self, cursor.source.first_block)
  claim goal.is_met_by(self)
  claim goal.has_none_before(self, start.source.first_block + start.source.roster.entries.size)

  (source, edges) = (cursor.source, cursor.edges)
  highest = held[held.size - 1]
  proof held_rise(goal, self)
  if edges.lowest_held > highest {
    proof part_holds_none(goal, self, start, highest)
    return
  }

  // These are the edges of the data words that point at any block up to the highest.
  (low, high) = (u32(2 * span), u32(2 * (span + highest) + 1))
  var from: Size = 0
  end = edges.firsts[source.block_count()]
  loop {
    invariant cursor.is_like(start) and cursor.is_at(cursor.edge) and cursor.edge < from
    invariant goal.is_met_by(self) and goal.has_none_before(self, source.first_block)

    found = edges.edges.find_between(from, end, low, high)
    proof edges_are_passed(goal, self, start, from, found else max(from, end), highest)
    i = found else break
    from = i + 1
    target = Int(block_of(edges.edges.at(i))) - span
    if not bits.has(@is_wanted, target) { continue }

    holder = cursor.advance_to(i, target)
    if not bits.has(kept, holder.block) {
      proof edge_is_passed(goal, self, start, i, cursor.block)
      continue
    }

    spec before = self
    proof target_is_listed(goal, self, target)
    proof holder_is_first(goal, self, start, i, holder, u32(target))
    place = held.partition_point(block => block < target)
    prove place == rank(goal.bitmap, target)
    bits.clear(edit @is_wanted, target)
    @left -= 1
    @extras[place].holder = holder
    proof holder_is_noted(goal, before, self, start, i, place, holder)
  }

  proof part_is_passed(goal, self, start, max(from, end))
}

// Goes through a part's edges in order, and keeps track of the word that each came from.
type Cursor {
  digest: read Digest,
  all_shapes: [Shape],
  source: read Part,
  edges: read Edges,
  layouts: ProofOnly<Layouts>,
  edge: Int = -1,
  word: Int = -1,
  middle_count: Int = 0,
  block: Int = -1,
  block_start: Int = 0,
  block_end: Int = 0,
}

fn Cursor.advance_to(edit self, edge: Int, target: Int) -> Holder {
  proved require @is_true() and @is_at(@edge) and @edge < edge < @edges.edges.numbers.size
  proved require 0 <= target and @edges.edges.numbers[edge] / 2 == span_of(@digest.memory) + target
  claim @is_like(old self) and @edge == edge and @is_at(edge)
  claim result.block == @source.first_block + @block and @is_holder(edge, target, result)

  spec start = self
  while @edge < edge {
    invariant @is_like(start)
      and @edge <= edge
      and @has_word(@edge)
      and @has_block()
      and @word >= start.word

    next = bits.next_set(@source.pointers, @word + 1)
    proof next_word_has_edge(self, next)
    (@edge, @word) = (@edge + 1, next)
    @middle_count += Int(not is_start(@edges.edges.at(@edge)))
  }

  while @block_end <= @word {
    invariant @is_like(start) and @edge == edge and @has_word(edge) and @has_block()

    size = @source.type_and_size(@all_shapes, @block + 1, @digest.memory).1
    proof graph.word_is_known(@source, @digest.memory, @all_shapes, @layouts, @block + 1, 0)
    (@block, @block_start, @block_end) = (@block + 1, @block_end, @block_end + size)
  }

  proof cursor_has_holder(self, target)
  value = if is_start(@edges.edges.at(edge)) {
    @digest.address_of(target, proof_only(@all_shapes))
  } else {
    @source.middles[@middle_count - 1]
  }

  Holder { block: u32(@source.first_block + @block), offset: u32(@word - @block_start), value }
}
