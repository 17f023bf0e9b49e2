// Turns a digest's targets into the edges of a graph, and marks those that were called data.

import masks
import parallel
import ./census { Census, TagSlot }
import ./digest { Counts, Digest, Part, span_for }
import ./findings { Layout, Layouts }
import ./cells { block_of }
import ./packed { Packed }
import ./roster { Entry, shape_in }
import ./shapes { Shape, row_words }
import ./whole { Kept, Whole }

// An edge is a target, whose block is raised by the graph's `span` if its word was called data.
pub type Graph { pub readonly span: Size, pub readonly parts: List<Edges> }

// A part's block i has the edges from `firsts[i]` up to `firsts[i + 1]`.
pub data Edges {
  firsts: List<u32>,
  edges: Packed,
  lowest_held: u32,  // the lowest block that a data word points at
}

// Which words of a type are data. `always` has a bit for each.
type Rule { always: List<u32>, tagged: List<Tagged> }
type Tagged { offset: Size, tag_offset: Size, data_tags: List<u32> }

// The same for a shape, as one worker counted it. Only a field that has its tag is in `tagged`.
type ShapeRule {
  size: Size,
  tag_count: Size,
  words: u32,  // a bit for each
  always: u32 = 0,
  tagged: List<TaggedSlot> = [],
  is_simple: Bool = false,  // whether it's counted, and has no tagged field
}

// The tag is this one of the block's tags, and `data_slots` has a bit for each that means data.
type TaggedSlot { offset: Size, tag: Size, data_slots: u64 }

pub type Rules { by_type: Map<u32, Rule>, by_worker: List<List<ShapeRule>> }

pub fn Rules.of(layouts: Layouts, counts: Counts) -> Rules {
  var by_type = Map<u32, Rule>()
  for number, layout in layouts { by_type[number] = rule_of(layout) }
  by_worker = counts.censuses.map(census => {
    counts.shapes.list.map(shape => shape_rule(shape, by_type.get(shape.type_number), census))
  })

  Rules { by_type, by_worker }
}

fn shape_rule(shape: Shape, of_type: read Rule?, census: Census) -> ShapeRule {
  words = low_bits(shape.size)
  tag_count = shape.columns_before(row_words)
  var made = ShapeRule { size: shape.size, tag_count, words }
  rule = of_type else return made
  made.always = rule.always[0] & words
  for field in rule.tagged {
    if max(field.offset, field.tag_offset) >= shape.size { continue }
    made.tagged.push(TaggedSlot {
      offset: field.offset,
      tag: shape.columns_before(field.tag_offset),
      data_slots: census.slots_with(shape.columns[field.tag_offset], field.data_tags),
    })
  }

  made.is_simple = shape.size > 0 and made.tagged.is_empty()
  made
}

fn rule_of(layout: Layout) -> Rule {
  var rule = Rule { always: List.filled(layout.fields.size.ceil_div(32), u32(0)), tagged: [] }
  for offset, field in layout.fields {
    match field.class {
      :untagged(:data(_)) => rule.always[offset / 32] |= u32(1) << (offset % 32)
      :untagged(_) => {}
      :tagged(split) => {
        data_tags = split.cases.filter(case => case.verdict is :data(_)).map(case => case.tag)
        rule.tagged.push(Tagged { offset, tag_offset: split.tag_offset, data_tags })
      }
    }
  }

  rule
}

// The targets move from the digest to the graph.
pub fn Graph.of(edit digest: Digest, rules: Rules) -> Graph {
  span = span_for(digest.block_count())
  var parts =
    List.filled(digest.parts.size, Edges { firsts: [], edges: no_edges(), lowest_held: 0 })
  edit sources = digest.parts[..]
  parallel.each_index(parts.size, k => { parts[k] = edges_of(edit sources[k], rules, u32(span)) })
  Graph { span, parts }
}

fn no_edges() -> Packed { Packed.of([], 1) }

// How far a pass over a part's blocks has got.
type Progress { block: Size = 0, word: Size = 0, tag: Size = 0 }

simd fn edges_of(edit source: Part, rules: Rules, span: u32) -> Edges {
  var firsts = List.filled(source.block_count() + 1, u32(0))
  var data_words = List.filled(source.word_count / 64 + 2, u64(0))
  var at = Progress {}, whole_count = 0
  by_shape = rules.by_worker[source.worker][..]
  loop {
    at = add_simple(
      source.roster.entries,
      by_shape,
      source.pointers,
      at,
      edit firsts,
      edit data_words,
    )
    shape = shape_in(source.roster.entries.get(at.block) else break)
    var size = by_shape[shape].size
    if shape == shapes.whole {
      block = source.whole.blocks[whole_count]
      mark_whole(rules.by_type[block.type_number], source.whole, block, at.word, edit data_words)
      size = block.size
      whole_count += 1
    } else {
      add_bits(edit data_words, at.word, by_shape[shape].data_in(source.tags[at.tag..]))
    }

    firsts[at.block + 1] = firsts[at.block] + count_bits(source.pointers, at.word, size)
    at = Progress {
      block: at.block + 1,
      word: at.word + size,
      tag: at.tag + by_shape[shape].tag_count,
    }
  }

  var edges = replace(edit source.targets, no_edges())
  lowest_held = mark_edges(source.pointers, data_words, span, edit edges)
  Edges { firsts, edges, lowest_held }
}

// Counts the edges and marks the data words of each block, up to one that isn't simple.
simd fn add_simple(
  entries: [Entry],
  rules: [ShapeRule],
  pointers: [u8],
  from: Progress,
  edit firsts: [u32],
  edit data_words: [u64],
) -> Progress {
  require firsts.size > entries.size

  var word: Int = from.word, tag: Int = from.tag, edge_count = firsts[from.block]
  for block in from.block..entries.size {
    rule = rules[shape_in(entries[block])]
    if not rule.is_simple { return Progress { block, word, tag } }
    add_bits(edit data_words, word, rule.always)
    edge_count += u32((bits_at(pointers, word) & rule.words).count_ones())
    firsts[block + 1] = edge_count
    word += rule.size
    tag += rule.tag_count
  }

  Progress { block: entries.size, word, tag }
}

// Returns a bit for each data word of the block whose tags these begin with.
fn ShapeRule.data_in(self, tags: [TagSlot]) -> u32 {
  var mask = @always
  for field in @tagged {
    mask |= u32((field.data_slots >> Int(tags[field.tag])) & 1) << field.offset
  }

  mask
}

// Marks the data words of a block whose first word is `at`. A tagged field without its tag isn't
// data.
inline fn mark_whole(rule: Rule, kept: Whole, block: Kept, at: Int, edit data_words: [u64]) {
  size = Int(block.size)
  for done in 0..size by 32 {
    mask = rule.always[done / 32] & low_bits(min(size - done, 32))
    add_bits(edit data_words, at + done, mask)
  }

  for field in rule.tagged {
    if field.offset >= size { break }
    if field.tag_offset < size and field.data_tags.has(kept.word(block, field.tag_offset)) {
      add_bits(edit data_words, at + field.offset, 1)
    }
  }
}

// Raises the edges of the data words, and returns the lowest block that they point at.
inline fn mark_edges(pointers: [u8], data_words: [u64], span: u32, edit edges: Packed) -> u32 {
  var earlier = 0, lowest = span
  for i in 0..pointers.size / 8 {
    row = pointers.load_le64(8 * i)
    var marked = row & data_words[i]
    while marked != 0 {
      at = earlier + (row & (marked ^ (marked - 1))).count_ones() - 1
      lowest = min(lowest, block_of(edges.at(at)))
      edges.add_to(at, 2 * span)
      marked = masks.clear_first_set_bit(marked)
    }

    earlier += row.count_ones()
  }

  lowest
}

inline fn low_bits(count: Int) -> u32 { u32((u64(1) << count) - 1) }

inline fn bits_at(bitmap: [u8], at: Int) -> u32 { u32.wrap(bitmap.load_le64(at >> 3) >> (at & 7)) }

inline fn count_bits(bitmap: [u8], at: Int, size: Int) -> u32 {
  var count = 0
  for done in 0..size by 32 {
    count += (bits_at(bitmap, at + done) & low_bits(min(size - done, 32))).count_ones()
  }

  u32(count)
}

inline fn add_bits(edit bitmap: [u64], at: Int, mask: u32) {
  bitmap[at >> 6] |= u64(mask) <<% (at & 63)
  bitmap[(at >> 6) + 1] |= (u64(mask) >> 1) >> (63 - (at & 63))
}
