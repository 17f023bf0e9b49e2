// Turns a digest's targets into the edges of a graph, and marks those that were called data.

part proofs/graph

import masks
import parallel
import ./bits { is_set, rank }
import ./cells { block_of }
import ./census { Census, TagSlot, tags_before }
import ./digest { Counts, Digest, Part, span_for, span_of }
import ./findings { Layout, Layouts, Split, class_of, is_called_data, shift_at }
import ./index { target_for }
import ./lookup
import ./meaning { Memory, Object }
import ./packed { Packed, limit_of }
import ./roster { Entry, shape_in }
import ./segment { Segment }
import ./shapes { Shape, no_column, no_shape, row_words }
import ./stored { StoredBlock, StoredBlocks }

// An edge is a target, whose block is raised by the graph's `span` if its word was called data.
pub type Graph {
  pub readonly span: Size,
  pub readonly parts: List<Edges>,
  pub readonly layouts: ProofOnly<Layouts>,
  pub readonly shapes: ProofOnly<List<Shape>>,
}

// A part's block i has the edges from `firsts[i]` up to `firsts[i + 1]`.
pub data Edges {
  firsts: List<u32>,
  edges: Packed,
  lowest_held: u32,  // no data word points at a lower block
}

// Whether there's an edge for just the words that have a target, in order, and it's raised just
// if its word was called data.
pub spec fn Edges.are_of(self, source: Part, memory: Memory, layouts: Layouts) -> Bool {
  opaque

  (of, pointers) = (source.source.segment, source.pointers)
  @firsts.size == of.firsts.size
    and (every at, first in of.firsts { @firsts[at] == rank(pointers, first) })
    and @edges.numbers.size == rank(pointers, of.words.size)
    and every at, word in of.words {
      is_data = is_data_word(source.first_block, of, memory, layouts, at)
      target = target_for(memory.objects, word)
      if is_set(pointers, at) {
        @edges.numbers.get(rank(pointers, at))
            == target + (if is_data { 2 * span_of(memory) } else { 0 })
          and (not is_data or @lowest_held <= target / 2)
      }
    }
}

// Whether this word of a segment was called data.
pub spec fn is_data_word(
  first_block: Int,
  of: Segment,
  memory: Memory,
  layouts: Layouts,
  at: Int,
) -> Bool {
  opaque

  if not (of.is_laid_out() and 0 <= at < of.words.size) { return false }
  block = segment.block_with(of, at, of.addresses.size)
  memory.objects.get(first_block + block) is some(object)
    and is_called_data(layouts, object, at - of.firsts[block])
}

pub spec fn Graph.is_of(self, source: Digest) -> Bool {
  @span == span_of(source.memory)
    and @parts.size == source.parts.size
    and every k, edges in @parts { edges.are_of(source.parts[k], source.memory, @layouts) }
}

// What a word's class means for the refined trace. A tag's offset is in the word's own block, which
// may end before it. The word is then followed.
type Treatment = follow | ignore | by_tag(tag_offset: Int, split: read Split)

inline fn treatment_of(layout: Layout, offset: Size) -> Treatment {
  field = layout.form.field_at(offset)
  match layout.fields[field].class {
    :untagged(:data(_)) | :stated(_) => :ignore
    :untagged(_) => :follow
    :tagged(split, _) => :by_tag(split.tag_offset + offset - field, split)
  }
}

// How to find the data words of a type's stored blocks. An array goes by its layout, since a bit
// for each word would take as many as its longest block has.
type TypeRule = record(RecordRule) | array(read Layout)

// Which words of a record are data. `always` has a bit for each.
type RecordRule { always: List<u32>, tagged: List<Tagged> }
type Tagged { offset: Size, tag_offset: Size, data_tags: List<u32> }

// The same for a shape, as one worker counted it. Only a field that has its tag is in `tagged`.
type ShapeRule {
  size: Size,
  tag_count: Size,
  words: u32,  // a bit for each
  always: u32 = 0,
  tagged: List<TaggedSlot> = [],
  is_simple: Bool = false,  // whether it's counted, and has no tagged field
}

// The tag is this one of the block's tags, and `data_slots` has a bit for each that means data.
type TaggedSlot { offset: Size, tag: Size, data_slots: u64 }

// A stored block goes by its type's rule, and a counted one by its shape's.
pub type Rules {
  by_type: Map<u32, TypeRule>,
  by_worker: List<List<ShapeRule>>,
  pub readonly layouts: read Layouts,
  pub readonly counts: ProofOnly<Counts>,
}
  claim are_rules_of(@by_type, @layouts) and @by_worker.size == @counts.censuses.size
  claim every k, rules in @by_worker {
    are_shape_rules(rules, @counts.shapes.list, @layouts, @counts.censuses[k])
  }

pub fn Rules.of(layouts: Layouts, counts: Counts) -> Rules {
  claim identical(result.layouts, layouts) and identical(result.counts, counts)

  var by_type = Map<u32, TypeRule>()
  for number, layout in layouts {
    invariant every key, rule in by_type { layouts.has(key) and rule.is_for(layouts, key) }

    by_type[number] = match layout.form {
      :record => :record(record_rule(layout, proof_only(layouts), number))
      :array(_) => :array(layout)
    }
  }

  by_worker = counts.censuses.map(census => shape_rules(counts.shapes, layouts, census))
  Rules { by_type, by_worker, layouts, counts: proof_only(counts) }
}

fn shape_rules(all: shapes.Shapes, layouts: Layouts, counter: Census) -> List<ShapeRule> {
  claim are_shape_rules(result, all.list, layouts, counter)

  all.list.map(shape => shape_rule(shape, layouts, counter))
}

fn shape_rule(shape: Shape, layouts: Layouts, counter: Census) -> ShapeRule {
  require shape.size <= row_words
  claim result.is_for(shape, layouts, counter)

  var always: u32 = 0, tagged = List<TaggedSlot>()
  for offset in 0..Int(shape.size) {
    invariant every k in 0..32 {
      has_bit(always, k) == (k < offset and is_always_data(layouts, shape.type_number, k))
    }

    // The list has just the tagged words so far.
    invariant every it in tagged { it.is_for(shape, layouts, counter) }
    invariant are_all_tagged(tagged, shape, layouts, offset)

    match treatment_of(layouts[shape.type_number], offset) {
      :follow => {}
      :ignore => { always |= u32(1) << offset }
      :by_tag(tag_offset, split) => {
        if tag_offset >= shape.size { continue }
        tagged.push(TaggedSlot {
          offset,
          tag: shape.columns_before(tag_offset),
          data_slots: counter.slots_with(shape.columns[tag_offset], data_tags_of(split)),
        })
      }
    }
  }

  (tag_count, words) = (shape.columns_before(row_words), low_bits(shape.size))
  is_simple = shape.size > 0 and tagged.is_empty()
  ShapeRule { size: shape.size, tag_count, words, always, tagged, is_simple }
}

fn record_rule(layout: Layout, layouts: ProofOnly<Layouts>, type_number: u32) -> RecordRule {
  proved require layouts.get(type_number) == layout and layout.form is :record
  claim result.is_for(layouts, type_number)

  var rule = RecordRule { always: List.filled(layout.fields.size.ceil_div(32), u32(0)), tagged: [] }
  for offset in 0..layout.fields.size {
    invariant layout.fields.size <= 32 * rule.always.size
      and rule.covers(layouts, type_number, offset)

    match treatment_of(layout, offset) {
      :follow => {}
      :ignore => { rule.always[offset / 32] |= u32(1) << (offset % 32) }
      :by_tag(tag_offset, split) =>
        rule.tagged.push(Tagged { offset, tag_offset, data_tags: data_tags_of(split) })
    }
  }

  rule
}

fn data_tags_of(split: Split) -> List<u32> {
  claim every tag: u32 { result.has(tag) == split.calls_data(tag) }

  split.cases.filter(case => case.verdict is :data(_)).map(case => case.tag)
}

// The targets move from the digest to the graph.
pub fn Graph.of(edit source: Digest, rules: Rules) -> Graph {
  spec list = rules.counts.shapes.list
  proved require source.is_true(list) and source.can_be_traced(rules.counts.censuses)

  // A word's edge is raised just if that word was called data.
  claim result.is_of(source) and identical(result.layouts, rules.layouts) and result.shapes == list
  claim source.is_true(list) and identical(source.memory, old source.memory)

  span = span_for(source.block_count())
  var parts =
    List.filled(source.parts.size, Edges { firsts: [], edges: no_edges(), lowest_held: 0 })
  memory = source.memory
  edit sources = source.parts[..]
  spec before = sources
  parallel.each_index(parts.size, k => {
    invariant every j in 0..k {
      sources[j].is_true(memory, list)
        and sources[j].first_block == before[j].first_block
        and sources[j].roster.entries == before[j].roster.entries
        and parts[j].are_of(sources[j], memory, rules.layouts)
    }

    parts[k] = edges_of(edit sources[k], rules, u32(span), memory)
  })

  Graph { span, parts, layouts: proof_only(rules.layouts), shapes: proof_only(list) }
}

fn no_edges() -> Packed { Packed.of([], 1) }

fn edges_of(edit source: Part, rules: Rules, span: u32, memory: ProofOnly<Memory>) -> Edges {
  spec list = rules.counts.shapes.list
  spec censuses = rules.counts.censuses
  proved require source.is_true(memory, list)
    and source.has_targets(memory)
    and span == span_of(memory)
  proved require source.worker < censuses.size and source.has_tags(censuses[source.worker])
  claim result.are_of(source, memory, rules.layouts) and source.is_true(memory, list)
  claim source.first_block == old source.first_block
    and source.roster.entries == old source.roster.entries

  spec scene = Scene {
    source,
    memory,
    layouts: rules.layouts,
    list,
    counter: censuses[source.worker],
  }

  spec words = source.source.segment.words
  proof scene_is_true(scene, rules.counts.shapes)
  (firsts, data_words) = find_data(source, rules, proof_only(scene))
  proof lookup.target_is_at_rank(memory.objects, memory.machine, words, source.pointers, words.size)
  proof digest.targets_fit(memory, words)
  proof bits.rank_skips(source.pointers, words.size, 8 * source.pointers.size)
  var edges = replace(edit source.targets, no_edges())
  lowest_held = mark_edges(source.pointers, data_words, span, edit edges)
  made = Edges { firsts, edges, lowest_held }

  made
}

// How far a pass over a part's blocks has got.
type Progress { block: Size = 0, word: Size = 0, tag: Size = 0 }

// Returns each block's first edge, and a bit for each word that was called data.
simd fn find_data(source: Part, rules: Rules, scene: ProofOnly<Scene>) -> (List<u32>, List<u64>) {
  proved require scene.is_true()
    and identical(scene.source, source)
    and identical(scene.layouts, rules.layouts)
  proved require source.worker < rules.by_worker.size
    and scene.has_rules(rules.by_worker[source.worker])
  spec of = source.source.segment
  claim result.0.size == of.firsts.size and scene.has_firsts(result.0, of.addresses.size)
  claim scene.has_data(result.1, of.words.size)

  var firsts = List.filled(source.block_count() + 1, u32(0))
  var data_words = List.filled(source.word_count / 64 + 2, u64(0))
  var at = Progress {}, stored_count = 0
  by_shape = rules.by_worker[source.worker][..]
  loop {
    // The blocks so far have their first edges, and a bit for just their data words.
    invariant firsts.size == of.firsts.size and scene.has_reached(at, firsts, data_words)

    at = add_simple(
      source.roster.entries,
      by_shape,
      source.pointers,
      at,
      edit firsts,
      edit data_words,
      scene,
    )
    shape = shape_in(source.roster.entries.get(at.block) else break)
    spec (before, object) = (data_words, scene.object(at.block))
    proof block_is_known(scene, by_shape, at.block)
    var size = by_shape[shape].size
    if shape == no_shape {
      block = source.stored.blocks[stored_count]
      if block.position != source.first_block + at.block {
        panic("a block that has no shape was stored")
      }

      rules.mark_stored(source.stored, block, at.word, edit data_words, scene)
      size = block.size
      stored_count += 1
    } else {
      mask = by_shape[shape].data_in(source.tags[at.tag..])
      proof mask_is_data(scene, by_shape, at.block, mask)
      add_bits(edit data_words, at.word, mask)
    }

    proof data_is_added(scene, at.block, before, data_words)
    firsts[at.block + 1] = firsts[at.block] + count_bits(source.pointers, at.word, size)
    at = Progress {
      block: at.block + 1,
      word: at.word + size,
      tag: at.tag + by_shape[shape].tag_count,
    }
  }

  (firsts, data_words)
}

// Counts the edges and marks the data words of each block, up to one that isn't simple.
simd fn add_simple(
  entries: [Entry],
  rules: [ShapeRule],
  pointers: [u8],
  from: Progress,
  edit firsts: [u32],
  edit data_words: [u64],
  scene: ProofOnly<Scene>,
) -> Progress {
  require firsts.size > entries.size
  proved require scene.is_true()
    and scene.has_rules(rules)
    and scene.has_reached(from, firsts, data_words)
  proved require entries == scene.source.roster.entries and pointers == scene.source.pointers
  claim scene.has_reached(result, firsts, data_words)

  var word: Int = from.word, tag: Int = from.tag, edge_count = firsts[from.block]
  for block in from.block..entries.size {
    invariant scene.is_at(block, word, tag)
      and scene.has_firsts(firsts, block)
      and scene.has_data(data_words, word)
    invariant edge_count == rank(pointers, word)

    rule = rules[shape_in(entries[block])]
    if not rule.is_simple { return Progress { block, word, tag } }
    spec before = data_words
    proof block_is_known(scene, rules, block)
    proof mask_is_data(scene, rules, block, rule.always)
    add_bits(edit data_words, word, rule.always)
    proof data_is_added(scene, block, before, data_words)
    edge_count += u32(count_row(pointers, word, rule.words, proof_only(rule.size)))
    firsts[block + 1] = edge_count
    word += rule.size
    tag += rule.tag_count
  }

  Progress { block: entries.size, word, tag }
}

// Returns a bit for each data word of the block whose tags these begin with.
fn ShapeRule.data_in(self, tags: [TagSlot]) -> u32 {
  claim @gives(tags, @tagged.size, result)

  var mask = @always
  for field in @tagged {
    is_data = (field.data_slots >> Int(tags[field.tag])) & 1 == 1
    mask |= u32(Int(is_data)) << field.offset
  }

  mask
}

// Marks the data words of a stored block whose first word is `at`.
inline fn Rules.mark_stored(
  self,
  stored: StoredBlocks,
  block: StoredBlock,
  at: Int,
  edit data_words: [u64],
  scene: ProofOnly<Scene>,
) {
  proved require identical(scene.layouts, @layouts) and stored.has(scene.memory, block)
  spec object = scene.memory.objects[block.position]
  claim adds_data(old data_words, data_words, at, scene.layouts, object)

  match @by_type[block.type_number] {
    :record(rule) => mark_record(rule, stored, block, at, edit data_words, scene)
    :array(layout) => mark_array(layout, stored, block, at, edit data_words, scene)
  }
}

// This marks 32 words at a time, and then looks at each tagged field.
inline fn mark_record(
  rule: RecordRule,
  stored: StoredBlocks,
  block: StoredBlock,
  at: Int,
  edit data_words: [u64],
  scene: ProofOnly<Scene>,
) {
  proved require rule.is_for(scene.layouts, block.type_number) and stored.has(scene.memory, block)
  spec object = scene.memory.objects[block.position]
  claim adds_data(old data_words, data_words, at, scene.layouts, object)

  size = Int(block.size)
  for done in 0..size by 32 {
    invariant every i in 0..64 * data_words.size {
      is_marked(data_words, i)
        == (is_marked(old data_words, i)
          or (0 <= i - at < min(done, size)
            and is_always_data(scene.layouts, block.type_number, i - at)))
    }

    words = low_bits(min(size - done, 32))
    mask = rule.always[done / 32] & words

    prove every k in 0..32 {
      has_bit(mask, k)
        == (done + k < size and is_always_data(scene.layouts, block.type_number, done + k))
    }

    add_bits(edit data_words, at + done, mask)
  }

  spec untagged = data_words
  for n, field in rule.tagged {
    invariant every i in 0..64 * data_words.size {
      is_marked(data_words, i)
        == (is_marked(untagged, i)
          or (0 <= i - at < size
            and is_called_data(scene.layouts, object, i - at)
            and any j in 0..n { rule.tagged[j].offset == i - at }))
    }

    if field.offset >= size { break }
    is_data = field.tag_offset < size and field.data_tags.has(stored.word(block, field.tag_offset))
    if is_data { add_bits(edit data_words, at + field.offset, 1) }
  }
}

// This goes a word at a time.
fn mark_array(
  layout: Layout,
  stored: StoredBlocks,
  block: StoredBlock,
  at: Int,
  edit data_words: [u64],
  scene: ProofOnly<Scene>,
) {
  proved require scene.layouts.get(block.type_number) == layout and stored.has(scene.memory, block)
  spec object = scene.memory.objects[block.position]
  claim adds_data(old data_words, data_words, at, scene.layouts, object)

  for offset in 0..Int(block.size) {
    invariant every i in 0..64 * data_words.size {
      is_marked(data_words, i)
        == (is_marked(old data_words, i)
          or (0 <= i - at < offset and is_called_data(scene.layouts, object, i - at)))
    }

    if is_data_in(layout, stored, block, offset, scene) {
      add_bits(edit data_words, at + offset, 1)
    }
  }
}

inline fn is_data_in(
  layout: Layout,
  stored: StoredBlocks,
  block: StoredBlock,
  offset: Size,
  scene: ProofOnly<Scene>,
) -> Bool {
  proved require scene.layouts.get(block.type_number) == layout and stored.has(scene.memory, block)
  claim result == is_called_data(scene.layouts, scene.memory.objects[block.position], offset)

  match treatment_of(layout, offset) {
    :follow => false
    :ignore => true
    :by_tag(tag_offset, split) => {
      if tag_offset >= block.size { return false }
      tag = stored.word(block, tag_offset)
      split.cases.any(case => case.tag == tag and case.verdict is :data(_))
    }
  }
}

// Raises the edges of the data words, and returns the lowest block that they point at.
simd fn mark_edges(pointers: [u8], data_words: [u64], span: u32, edit edges: Packed) -> u32 {
  spec targets = old edges.numbers
  proved require pointers.size % 8 == 0 and edges.numbers.size == rank(pointers, 8 * pointers.size)
  proved require 4 * span <= limit_of(edges.width)
    and every target in edges.numbers { 0 <= target < 2 * span }
  claim are_raised(pointers, data_words, span, targets, edges.numbers, 8 * pointers.size, result)

  var earlier = 0, lowest = span
  prove are_raised(pointers, data_words, span, targets, targets, 0, lowest) by {
    prove every at in 0..8 * pointers.size {
      if is_set(pointers, at) { rank(pointers, at) < targets.size }
    }
  }

  for i in 0..pointers.size / 8 {
    invariant earlier == rank(pointers, 64 * i) and edges.width == old edges.width

    row = pointers.load_le64(8 * i)
    var marked = row & data_words[i]
    spec var from = 64 * i
    proof bits.word_has_bits(pointers, 8 * i)

    while marked != 0 {
      // The data words before `from` have had their edges raised, and `marked` has the rest.
      invariant 64 * i <= from <= 64 * i + 64 and edges.width == old edges.width
      invariant are_raised(pointers, data_words, span, targets, edges.numbers, from, lowest)
      invariant every k in 0..64 {
        has_bit(marked, k)
          == (64 * i + k >= from
            and is_set(pointers, 64 * i + k)
            and is_marked(data_words, 64 * i + k))
      }

      spec word = 64 * i + masks.first_set_bit(marked)

      proof ones_up_to_first(row, marked)
      proof bits.rank_in_word(pointers, 8 * i, masks.first_set_bit(marked) + 1)
      at = earlier + (row & (marked ^ (marked - 1))).count_ones() - 1
      prove at == rank(pointers, word) and is_set(pointers, word) and is_marked(data_words, word)
      proof one_is_raised(pointers, data_words, span, targets, edges.numbers, from, word, lowest)
      lowest = min(lowest, block_of(edges.at(at)))
      edges.add_to(at, 2 * span)
      marked = masks.clear_first_set_bit(marked)
      spec from = word + 1
    }

    proof bits.rank_in_word(pointers, 8 * i, 64)
    earlier += row.count_ones()
  }

  lowest
}

inline fn low_bits(count: Int) -> u32 {
  require 0 <= count <= 32
  claim result == (1 << count) - 1
  claim every k in 0..32 { has_bit(result, k) == (k < count) }

  u32((u64(1) << count) - 1)
}

// Counts the set bits among the `size` at this position, for which `mask` has a bit each.
inline fn count_row(bitmap: [u8], at: Int, mask: u32, size: ProofOnly<Int>) -> Int {
  proved require 0 < size <= 32 and mask == (1 << size) - 1
  claim result == rank(bitmap, at + size) - rank(bitmap, at)

  row = bitmap.load_le64(at >> 3) >> (at & 7)
  proof row_is_counted(bitmap, at, size)
  (row & u64(mask)).count_ones()
}

inline fn count_bits(bitmap: [u8], at: Int, size: Int) -> u32 {
  proved require size >= 0
  claim result == rank(bitmap, at + size) - rank(bitmap, at)

  var count = 0
  for done in 0..size by 32 {
    in_row = min(size - done, 32)
    count += count_row(bitmap, at + done, low_bits(in_row), proof_only(in_row))
  }

  u32(count)
}

inline fn add_bits(edit bitmap: [u64], at: Int, mask: u32) {
  claim every i in 0..64 * bitmap.size {
    is_marked(bitmap, i)
      == (is_marked(old bitmap, i) or (0 <= i - at < 32 and has_bit(mask, i - at)))
  }

  bitmap[at >> 6] |= u64(mask) <<% (at & 63)
  bitmap[(at >> 6) + 1] |= (u64(mask) >> 1) >> (63 - (at & 63))
}
