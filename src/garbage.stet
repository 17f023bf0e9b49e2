// Adds up what each trace kept, and finds what was holding the extra garbage.

import parallel
import ./bits
import ./digest { Digest, Part }
import ./graph { Edges, Graph }
import ./index { inside }
import ./tracing { Traces }

pub data Amount { blocks: Int = 0, words: Int = 0 }

pub fn Amount.plus(self, other: Amount) -> Amount {
  Amount { blocks: @blocks + other.blocks, words: @words + other.words }
}

pub fn Amount.minus(self, other: Amount) -> Amount {
  Amount { blocks: @blocks - other.blocks, words: @words - other.words }
}

// A data word, in a block that both traces keep.
pub data Holder { block: u32, offset: u32, value: u32 }

// A block with no holder is only reached through other extra garbage.
pub data Extra { block: u32, holder: Holder? }

// The keys of `extra_by_type` are type numbers, in no particular order.
pub data Totals {
  all: Amount = Amount {},
  refined: Amount = Amount {},
  extra_by_type: Map<u32, Amount> = Map(),
}

pub fn Totals.extra(self) -> Amount {
  var sum = Amount {}
  for _, amount in @extra_by_type { sum = sum.plus(amount) }
  sum
}

fn Totals.add_extra(edit self, type_number: u32, amount: Amount) {
  edit sum = @extra_by_type.get_or_insert(type_number, Amount {})
  sum = sum.plus(amount)
}

pub fn add_up(digest: Digest, traces: Traces) -> Totals {
  parallel.fold(
    digest.parts.size,
    8,
    Totals {},
    (edit totals, i) => totals.add_part(digest.parts[i], traces),
    (edit totals, take later) => {
      totals.all = totals.all.plus(later.all)
      totals.refined = totals.refined.plus(later.refined)
      for number, amount in later.extra_by_type { totals.add_extra(number, amount) }
    },
  )
}

fn Totals.add_part(edit self, source: Part, traces: Traces) {
  @all = @all.plus(Amount { blocks: source.block_count(), words: source.word_count })
  for at, position in source.whole.positions {
    block = source.whole.blocks.block(at)
    amount = Amount { blocks: 1, words: block.size }
    if bits.has(traces.refined, position) { @refined = @refined.plus(amount) }
    if bits.has(traces.extra, position) { @add_extra(block.type_number, amount) }
  }
}

// Lists at most `most` blocks. Those that have a holder come first, and then the rest, each in
// order of address.
pub fn list_extra(digest: Digest, graph: Graph, traces: Traces, most: Int) -> List<Extra> {
  held = bits.first_positions(traces.held, most)
  var extras = held.map(block => Extra { block, holder: none })
  var search = Search { digest, held, is_wanted: copy traces.held, left: held.size }
  for i, edges in graph.parts {
    if search.left == 0 { break }
    search.try_part(digest.parts[i], edges, graph.span, traces.refined, edit extras)
  }

  if extras.size < most {
    rest = List.filled_by(traces.extra.size, i => traces.extra[i] & ~traces.held[i])
    for block in bits.first_positions(rest, most - extras.size) {
      extras.push(Extra { block, holder: none })
    }
  }

  extras
}

// Looks for the first holder of each block in `held`, which is in order.
type Search { digest: read Digest, held: [u32], is_wanted: List<u8>, left: Int }

fn Search.try_part(
  edit self,
  source: Part,
  edges: Edges,
  span: Int,
  refined: [u8],
  edit extras: [Extra],
) {
  highest = @held[@held.size - 1]
  if edges.lowest_held > highest { return }

  var cursor = Cursor { digest: @digest, source, edges }
  for i, edge in edges.edges[..edges.firsts[source.block_count()]] {
    target = Int(edge & ~inside) - span
    if not (0 <= target <= highest and bits.has(@is_wanted, target)) { continue }
    holder = cursor.advance_to(i, target)
    if not bits.has(refined, holder.block) { continue }

    bits.clear(edit @is_wanted, target)
    @left -= 1
    extras[@held.partition_point(block => block < target)].holder = holder
  }
}

// Goes through a part's edges in order, and keeps track of the word that each came from.
type Cursor {
  digest: read Digest,
  source: read Part,
  edges: read Edges,
  edge: Int = -1,
  word: Int = -1,
  middle_count: Int = 0,
  block: Int = -1,
  block_start: Int = 0,
  block_end: Int = 0,
}

fn Cursor.advance_to(edit self, edge: Int, target: Int) -> Holder {
  while @edge < edge {
    @edge += 1
    @word = bits.next_set(@source.pointers, @word + 1)
    @middle_count += Int(@edges.edges[@edge] >= inside)
  }

  while @block_end <= @word {
    @block += 1
    @block_start = @block_end
    @block_end += @digest.shape_in(@source, @block).size
  }

  is_middle = @edges.edges[edge] >= inside
  Holder {
    block: u32(@source.first_block + @block),
    offset: u32(@word - @block_start),
    value: if is_middle { @source.middles[@middle_count - 1] } else { @digest.address_of(target) },
  }
}
