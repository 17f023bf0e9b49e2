// Turns a digest's targets into the edges of a graph, and marks those that were called data.

import masks
import parallel
import ./digest { Digest, Part }
import ./findings { Layout, Layouts }
import ./index { Target, inside }

// An edge is a target, plus the graph's `span` if its word was called data. The span is the number
// of blocks, rounded up so that a bitmap of them has whole words.
pub type Graph { pub readonly span: Size, pub readonly parts: List<Edges> }

// A part's block i has the edges from `firsts[i]` up to `firsts[i + 1]`.
pub data Edges {
  firsts: List<u32>,
  edges: List<Target>,
  lowest_held: u32,  // the lowest block that a data word points at
}

pub inline fn Edges.of_block(self, at: Int) -> [Target] { @edges[@firsts[at]..@firsts[at + 1]] }

// Which words of a type are data. `always` has a bit for each.
type Rule { always: List<u32>, tagged: List<Tagged> }
type Tagged { offset: Size, tag_offset: Size, data_tags: List<u32> }

pub type Rules { by_type: Map<u32, Rule> }

pub fn Rules.of(layouts: Layouts) -> Rules {
  var by_type = Map<u32, Rule>()
  for number, layout in layouts { by_type[number] = rule_of(layout) }
  Rules { by_type }
}

fn rule_of(layout: Layout) -> Rule {
  var rule = Rule { always: List.filled(layout.fields.size.ceil_div(32), u32(0)), tagged: [] }
  for offset, field in layout.fields {
    match field.class {
      :untagged(:data(_)) => rule.always[offset / 32] |= u32(1) << (offset % 32)
      :untagged(_) => {}
      :tagged(split) => {
        data_tags = split.cases.filter(case => case.verdict is :data(_)).map(case => case.tag)
        rule.tagged.push(Tagged { offset, tag_offset: split.tag_offset, data_tags })
      }
    }
  }

  rule
}

// The targets move from the digest to the graph.
pub fn Graph.of(edit digest: Digest, rules: Rules) -> Graph {
  span = digest.block_count().round_up(64)
  var parts = List.filled(digest.parts.size, Edges { firsts: [], edges: [], lowest_held: 0 })
  edit sources = digest.parts[..]
  parallel.each_index(parts.size, k => { parts[k] = edges_of(edit sources[k], rules, u32(span)) })
  Graph { span, parts }
}

simd fn edges_of(edit source: Part, rules: Rules, span: u32) -> Edges {
  var firsts = List.filled(source.block_count() + 1, u32(0))
  var data_words = List.filled(source.word_count / 64 + 2, u64(0))
  var at = 0, edge_count = 0
  for block in 0..source.block_count() {
    words = source.whole.blocks.words_of(block)
    mark_whole(rules.by_type[source.whole.blocks.type_numbers[block]], words, at, edit data_words)
    for done in 0..words.size by 32 {
      edge_count += bits_at(source.pointers, at + done, min(words.size - done, 32)).count_ones()
    }

    at += words.size
    firsts[block + 1] = u32(edge_count)
  }

  var edges = source.targets.take()
  lowest_held = mark_edges(source.pointers, data_words, span, edit edges)
  Edges { firsts, edges, lowest_held }
}

// Marks the data words of a block whose first word is `at`. A tagged field without its tag isn't
// data.
inline fn mark_whole(rule: Rule, words: [u32], at: Int, edit data_words: [u64]) {
  for done in 0..words.size by 32 {
    mask = rule.always[done / 32] & low_bits(min(words.size - done, 32))
    add_bits(edit data_words, at + done, mask)
  }

  for field in rule.tagged {
    if field.offset >= words.size { break }
    if words.get(field.tag_offset) is some(tag) and field.data_tags.has(tag) {
      add_bits(edit data_words, at + field.offset, 1)
    }
  }
}

// Adds the span to the edges of the data words, and returns the lowest of their targets.
inline fn mark_edges(pointers: [u8], data_words: [u64], span: u32, edit edges: [Target]) -> u32 {
  var earlier = 0, lowest = span
  for i in 0..pointers.size / 8 {
    row = pointers.load_le64(8 * i)
    var marked = row & data_words[i]
    while marked != 0 {
      edit edge = edges[earlier + (row & (marked ^ (marked - 1))).count_ones() - 1]
      lowest = min(lowest, edge & ~inside)
      edge += span
      marked = masks.clear_first_set_bit(marked)
    }

    earlier += row.count_ones()
  }

  lowest
}

inline fn low_bits(count: Int) -> u32 { u32((u64(1) << count) - 1) }

inline fn bits_at(bitmap: [u8], at: Int, count: Int) -> u32 {
  u32.wrap(bitmap.load_le64(at >> 3) >> (at & 7)) & low_bits(count)
}

inline fn add_bits(edit bitmap: [u64], at: Int, mask: u32) {
  bitmap[at >> 6] |= u64(mask) <<% (at & 63)
  bitmap[(at >> 6) + 1] |= (u64(mask) >> 1) >> (63 - (at & 63))
}
