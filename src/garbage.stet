// Adds up what each trace kept, and finds what was holding the extra garbage.

import parallel
import ./bits
import ./digest { Digest, Part }
import ./graph { Edges, Graph }
import ./cells { block_of, is_start }
import ./roster { shape_in }
import ./shapes { Shape }
import ./tracing { Traces }

pub data Amount { blocks: Int = 0, words: Int = 0 }

pub fn Amount.plus(self, other: Amount) -> Amount {
  Amount { blocks: @blocks + other.blocks, words: @words + other.words }
}

pub fn Amount.minus(self, other: Amount) -> Amount {
  Amount { blocks: @blocks - other.blocks, words: @words - other.words }
}

// A data word, in a block that both traces keep.
pub data Holder { block: u32, offset: u32, value: u32 }

// A block with no holder is only reached through other extra garbage.
pub data Extra { block: u32, holder: Holder? }

// The keys of `extra_by_type` are type numbers, in no particular order.
pub data Totals {
  all: Amount = Amount {},
  refined: Amount = Amount {},
  extra_by_type: Map<u32, Amount> = Map(),
}

pub fn Totals.extra(self) -> Amount {
  var sum = Amount {}
  for _, amount in @extra_by_type { sum = sum.plus(amount) }
  sum
}

fn Totals.add_extra(edit self, type_number: u32, amount: Amount) {
  edit sum = @extra_by_type.get_or_insert(type_number, Amount {})
  sum = sum.plus(amount)
}

pub fn add_up(digest: Digest, all_shapes: [Shape], traces: Traces) -> Totals {
  groups = digest.parts.chunks(max(digest.parts.size.ceil_div(8), 16)).list()
  var totals = Totals {}
  for group in parallel.map(groups, parts => totals_of(parts, all_shapes, traces)) {
    totals.all = totals.all.plus(group.all)
    totals.refined = totals.refined.plus(group.refined)
    for number, amount in group.extra_by_type { totals.add_extra(number, amount) }
  }

  totals
}

fn totals_of(parts: [Part], all_shapes: [Shape], traces: Traces) -> Totals {
  var totals = Totals {}
  var refined = List.filled(all_shapes.size, 0), extra = List.filled(all_shapes.size, 0)
  for source in parts {
    totals.all = totals.all.plus(Amount { blocks: source.block_count(), words: source.word_count })
    count_shapes(source, traces.refined, edit refined)
    count_shapes(source, traces.extra, edit extra)
    for block in source.whole.blocks {
      amount = Amount { blocks: 1, words: block.size }
      if bits.has(traces.refined, block.position) { totals.refined = totals.refined.plus(amount) }
      if bits.has(traces.extra, block.position) { totals.add_extra(block.type_number, amount) }
    }
  }

  for i, shape in all_shapes {
    if i == shapes.whole { continue }
    totals.refined = totals.refined.plus(amount_of(shape, refined[i]))
    if extra[i] > 0 {
      totals.add_extra(shape.type_number, amount_of(shape, extra[i]))
    }
  }

  totals
}

fn amount_of(shape: Shape, blocks: Int) -> Amount { Amount { blocks, words: blocks * shape.size } }

const batch_bytes = 256

// Counts the part's blocks that are in the bitmap, by their shapes.
fn count_shapes(source: Part, bitmap: [u8], edit counts: [Int]) {
  var found = [u16(0); 8 * batch_bytes]
  end = source.end_block().ceil_div(8)
  for from in source.first_block / 8..end by batch_bytes {
    count = bits.positions(bitmap[from..min(from + batch_bytes, end)], edit found)
    for position in found[..count] {
      // The first and last bytes may have bits of other parts.
      if source.roster.entries.get(8 * from + position - source.first_block) is some(entry) {
        counts[shape_in(entry)] += 1
      }
    }
  }
}

// Lists at most `most` blocks. Those that have a holder come first, and then the rest, each in
// order of address.
pub fn list_extra(
  digest: Digest,
  all_shapes: [Shape],
  graph: Graph,
  traces: Traces,
  most: Int,
) -> List<Extra> {
  held = bits.first_positions(traces.held, most)
  var extras = held.map(block => Extra { block, holder: none })
  var search = Search { digest, all_shapes, held, is_wanted: copy traces.held, left: held.size }
  for i, edges in graph.parts {
    if search.left == 0 { break }
    search.try_part(digest.parts[i], edges, graph.span, traces.refined, edit extras)
  }

  if extras.size < most {
    rest = List.filled_by(traces.extra.size, i => traces.extra[i] & ~traces.held[i])
    for block in bits.first_positions(rest, most - extras.size) {
      extras.push(Extra { block, holder: none })
    }
  }

  extras
}

// Looks for the first holder of each block in `held`, which is in order.
type Search {
  digest: read Digest,
  all_shapes: [Shape],
  held: [u32],
  is_wanted: List<u8>,
  left: Int,
}

fn Search.try_part(
  edit self,
  source: Part,
  edges: Edges,
  span: Int,
  refined: [u8],
  edit extras: [Extra],
) {
  highest = @held[@held.size - 1]
  if edges.lowest_held > highest { return }

  // These are the edges of the data words that point at any block up to the highest.
  (low, high) = (u32(2 * span), u32(2 * (span + highest) + 1))
  var cursor = Cursor { digest: @digest, all_shapes: @all_shapes, source, edges }, from = 0
  while edges.edges.find_between(from, edges.firsts[source.block_count()], low, high) is some(i) {
    from = i + 1
    target = Int(block_of(edges.edges.at(i))) - span
    if not bits.has(@is_wanted, target) { continue }
    holder = cursor.advance_to(i, target)
    if not bits.has(refined, holder.block) { continue }

    bits.clear(edit @is_wanted, target)
    @left -= 1
    extras[@held.partition_point(block => block < target)].holder = holder
  }
}

// Goes through a part's edges in order, and keeps track of the word that each came from.
type Cursor {
  digest: read Digest,
  all_shapes: [Shape],
  source: read Part,
  edges: read Edges,
  edge: Int = -1,
  word: Int = -1,
  middle_count: Int = 0,
  block: Int = -1,
  block_start: Int = 0,
  block_end: Int = 0,
}

fn Cursor.advance_to(edit self, edge: Int, target: Int) -> Holder {
  while @edge < edge {
    @edge += 1
    @word = bits.next_set(@source.pointers, @word + 1)
    @middle_count += Int(not is_start(@edges.edges.at(@edge)))
  }

  while @block_end <= @word {
    @block += 1
    @block_start = @block_end
    @block_end += @source.type_and_size(@all_shapes, @block).1
  }

  is_middle = not is_start(@edges.edges.at(edge))
  Holder {
    block: u32(@source.first_block + @block),
    offset: u32(@word - @block_start),
    value: if is_middle { @source.middles[@middle_count - 1] } else { @digest.address_of(target) },
  }
}
