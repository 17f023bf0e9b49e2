part of graph

spec fn is_always_data(layouts: Layouts, type_number: u32, offset: Int) -> Bool {
  class_of(layouts, type_number, offset) is some(:untagged(:data(_)) | :stated(_))
}

// Whether the rule says just what the layouts do of the type's fields before `end`.
spec fn RecordRule.covers(self, layouts: Layouts, type_number: u32, end: Int) -> Bool {
  (every at in 0..32 * @always.size {
    has_bit(@always[at / 32], at % 32) == (at < end and is_always_data(layouts, type_number, at))
  })
    and (every it in @tagged {
      it.offset < end
        and class_of(layouts, type_number, it.offset) is some(:tagged(split, _))
        and split.tag_offset == it.tag_offset
        and every tag: u32 { it.data_tags.has(tag) == split.calls_data(tag) }
    })
    and (every at in 0..end {
      if class_of(layouts, type_number, at) is some(:tagged(_, _)) {
        any it in @tagged { it.offset == at }
      }
    })
    and every j in 0..@tagged.size {
      every i in 0..j { @tagged[i].offset < @tagged[j].offset }
    }
}

spec fn RecordRule.is_for(self, layouts: Layouts, type_number: u32) -> Bool {
  opaque

  layouts.get(type_number) is some(layout)
    and layout.form is :record
    and @covers(layouts, type_number, layout.fields.size)
}

spec fn TypeRule.is_for(self, layouts: Layouts, type_number: u32) -> Bool {
  match self {
    :record(rule) => rule.is_for(layouts, type_number)
    :array(layout) => layouts.get(type_number) == layout
  }
}

spec fn are_rules_of(by_type: Map<u32, TypeRule>, layouts: Layouts) -> Bool {
  every number, rule in by_type { rule.is_for(layouts, number) }
}

spec fn TaggedSlot.is_for(self, shape: Shape, layouts: Layouts, counter: Census) -> Bool {
  shift = shift_at(layouts, shape.type_number, @offset)
  @offset < shape.size
    and class_of(layouts, shape.type_number, @offset) is some(:tagged(split, _))
    and 0 <= split.tag_offset + shift < shape.size <= row_words
    and shape.columns[split.tag_offset + shift] != no_column
    and @tag == tags_before(shape.columns, split.tag_offset + shift)
    and every slot in 0..64 {
      every tag: u32 {
        if counter.has_tag(shape.columns[split.tag_offset + shift], slot, tag) {
          has_bit(@data_slots, slot) == split.calls_data(tag)
        }
      }
    }
}

spec fn ShapeRule.is_for(self, shape: Shape, layouts: Layouts, counter: Census) -> Bool {
  opaque

  @size == shape.size <= row_words
    and @tag_count == tags_before(shape.columns, row_words)
    and @words == (1 << @size) - 1
    and (not @is_simple or (@size > 0 and @tagged.size == 0))
    and (every k in 0..32 {
      has_bit(@always, k) == (k < @size and is_always_data(layouts, shape.type_number, k))
    })
    and (every it in @tagged { it.is_for(shape, layouts, counter) })
    and are_all_tagged(@tagged, shape, layouts, @size)
}

// Whether the list has each word before `end` that depends on a tag, and has that tag.
spec fn are_all_tagged(tagged: [TaggedSlot], shape: Shape, layouts: Layouts, end: Int) -> Bool {
  every at in 0..end {
    if class_of(layouts, shape.type_number, at) is some(:tagged(split, _))
        and split.tag_offset + shift_at(layouts, shape.type_number, at) < shape.size {
      any it in tagged { it.offset == at }
    }
  }
}

spec fn are_shape_rules(
  rules: [ShapeRule],
  list: [Shape],
  layouts: Layouts,
  counter: Census,
) -> Bool {
  rules.size == list.size
    and every number, rule in rules { rule.is_for(list[number], layouts, counter) }
}

// Whether the mask has the words that are always data, and those of the first `count` tagged fields
// whose tags say so.
spec fn ShapeRule.gives(self, tags: [TagSlot], count: Int, mask: u32) -> Bool {
  0 <= count <= @tagged.size and every k in 0..32 {
    has_bit(mask, k)
      == (has_bit(@always, k) or any i in 0..count {
        @tagged[i].offset == k
          and tags.get(@tagged[i].tag) is some(slot)
          and has_bit(@tagged[i].data_slots, slot)
      })
  }
}

spec fn is_marked(bitmap: [u64], at: Int) -> Bool {
  0 <= at < 64 * bitmap.size and has_bit(bitmap[at / 64], at % 64)
}

proof fn row_is_counted(bitmap: [u8], at: Int, size: Int) {
  require 0 <= at, at / 8 + 8 <= bitmap.size, 0 < size <= 32

  spec row = bitmap.load_le64(at >> 3) >> (at & 7)
  claim (row & u64((1 << size) - 1)).count_ones() == rank(bitmap, at + size) - rank(bitmap, at)

  bits.word_has_bits(bitmap, at / 8)
  bits.rank_adds_word(bitmap, at, row, size)
  bits.low_ones_are_counted(row, size)
  prove u64.max_value() >> (64 - size) == (1 << size) - 1
}

proof fn ones_up_to_first(row: u64, marked: u64) {
  require marked != 0

  spec count = masks.first_set_bit(marked) + 1
  claim (row & (marked ^ (marked - 1))).count_ones() == count_ones(row, count)

  prove marked ^ (marked - 1) == u64.max_value() >> (64 - count)
  bits.low_ones_are_counted(row, count)
}

// Whether the edges of just the data words before `end` have been raised.
spec fn are_raised(
  pointers: [u8],
  data_words: [u64],
  span: Int,
  targets: [Int],
  edges: [Int],
  end: Int,
  lowest: Int,
) -> Bool {
  edges.size == targets.size and every at in 0..8 * pointers.size {
    is_raised = at < end and is_marked(data_words, at)
    if is_set(pointers, at) {
      targets.get(rank(pointers, at)) is some(target)
        and edges[rank(pointers, at)] == target + (if is_raised { 2 * span } else { 0 })
        and (not is_raised or lowest <= target / 2)
    }
  }
}

proof fn one_is_raised(
  pointers: [u8],
  data_words: [u64],
  span: Int,
  targets: [Int],
  edges: [Int],
  from: Int,
  word: Int,
  lowest: Int,
) {
  spec at = rank(pointers, word)

  require are_raised(pointers, data_words, span, targets, edges, from, lowest), from <= word
  require is_set(pointers, word), is_marked(data_words, word), at < edges.size
  require every n in from..word { not (is_set(pointers, n) and is_marked(data_words, n)) }

  claim are_raised(
    pointers,
    data_words,
    span,
    targets,
    edges.with_item_at(at, edges[at] + 2 * span),
    word + 1,
    min(lowest, edges[at] / 2),
  )

  prove every n in 0..8 * pointers.size {
    n == word or not is_set(pointers, n) or rank(pointers, n) != at
  } by {
    bits.rank_grows(pointers, min(n, word), max(n, word))
  }
}

// All that's known while a part's data words are found.
spec data Scene {
  source: Part,
  memory: Memory,
  layouts: Layouts,
  list: List<Shape>,
  counter: Census,
}

spec fn Scene.segment(self) -> Segment { @source.source.segment }

spec fn Scene.object(self, block: Int) -> Object {
  @memory.objects.get(@source.first_block + block)
    else Object { address: 0, type_number: 0, words: [] }
}

spec fn Scene.is_true(self) -> Bool {
  @source.is_true(@memory, @list)
    and @source.has_tags(@counter)
    and have_no_other_columns(@list)
    and @segment().is_laid_out()
    and @source.roster.entries.size == @segment().addresses.size
    and @source.word_count == @segment().words.size
    and @source.stored.is_true(@memory)
}

spec fn have_no_other_columns(list: [Shape]) -> Bool {
  opaque

  list.size > 0 and list[0].size == 0 and every shape in list {
    every offset, column in shape.columns { offset < shape.size or column == no_column }
  }
}

proof fn scene_is_true(scene: Scene, all: shapes.Shapes) {
  require scene.source.is_true(scene.memory, scene.list),
    scene.source.has_tags(scene.counter),
    all.list == scene.list
  claim scene.is_true() and scene.source.pointers.size % 8 == 0
  claim lookup.marks_pointers(
    scene.memory.objects,
    scene.memory.machine,
    scene.segment().words,
    scene.source.pointers,
  )
}

spec fn Scene.has_rules(self, rules: [ShapeRule]) -> Bool {
  are_shape_rules(rules, @list, @layouts, @counter)
}

spec fn Scene.is_at(self, block: Int, word: Int, tag: Int) -> Bool {
  0 <= block < @segment().firsts.size
    and word == @segment().firsts[block]
    and tag == tags_before(@source.source.columns, word)
}

spec fn Scene.has_firsts(self, firsts: [u32], last: Int) -> Bool {
  last < firsts.size
    and last < @segment().firsts.size
    and every at in 0..last + 1 { firsts[at] == rank(@source.pointers, @segment().firsts[at]) }
}

// Whether the bitmap has just the data words before `end`.
spec fn Scene.has_data(self, data_words: [u64], end: Int) -> Bool {
  @source.word_count <= 64 * data_words.size and every at in 0..64 * data_words.size {
    is_marked(data_words, at)
      == (at < end and is_data_word(@source.first_block, @segment(), @memory, @layouts, at))
  }
}

spec fn Scene.has_reached(self, at: Progress, firsts: [u32], data_words: [u64]) -> Bool {
  @is_at(at.block, at.word, at.tag)
    and @has_firsts(firsts, at.block)
    and @has_data(data_words, at.word)
}

// Whether `after` has gained just the data words of the object, whose first word is `at`.
spec fn adds_data(before: [u64], after: [u64], at: Int, layouts: Layouts, object: Object) -> Bool {
  after.size == before.size and every i in 0..64 * after.size {
    is_marked(after, i)
      == (is_marked(before, i)
        or (0 <= i - at < object.words.size and is_called_data(layouts, object, i - at)))
  }
}

// A word of a part's segment is that word of its object.
pub proof fn word_is_known(
  source: Part,
  memory: Memory,
  list: [Shape],
  layouts: Layouts,
  block: Int,
  offset: Int,
) {
  spec of = source.source.segment

  require source.is_true(memory, list), 0 <= block < source.roster.entries.size

  claim of.is_laid_out()
    and block < of.addresses.size
    and source.first_block + block < memory.objects.size
  spec object = memory.objects[source.first_block + block]
  claim of.firsts[block + 1] <= of.words.size
    and object.words.size == of.firsts[block + 1] - of.firsts[block]
  claim object.type_number == of.type_numbers[block]
  claim if 0 <= offset < object.words.size {
    at = of.firsts[block] + offset
    object.words[offset] == of.words[at]
      and is_data_word(source.first_block, of, memory, layouts, at)
        == is_called_data(layouts, object, offset)
      and is_set(source.pointers, at)
        == lookup.has_target(memory.objects, memory.machine, object.words[offset])
  }

  unfold source.is_true(memory, list)
  if 0 <= offset < of.firsts[block + 1] - of.firsts[block] {
    at = of.firsts[block] + offset
    other = segment.block_with(of, at, of.addresses.size)
    if other != block {
      segment.firsts_rise(of, min(other, block) + 1, max(other, block))
    }
  }
}

proof fn data_is_added(scene: Scene, block: Int, before: [u64], after: [u64]) {
  spec of = scene.segment()

  require scene.is_true(), 0 <= block < of.addresses.size, scene.has_data(before, of.firsts[block])
  require adds_data(before, after, of.firsts[block], scene.layouts, scene.object(block))

  claim scene.has_data(after, of.firsts[block + 1])

  prove every at in 0..64 * after.size {
    is_marked(after, at)
      == (at < of.firsts[block + 1]
        and is_data_word(scene.source.first_block, of, scene.memory, scene.layouts, at))
  } by {
    word_is_known(
      scene.source,
      scene.memory,
      scene.list,
      scene.layouts,
      block,
      at - of.firsts[block],
    )
  }
}

// The columns of a block's words are its shape's.
proof fn tags_are_the_shapes(columns: [u16], first: Int, size: Int, shape: Shape, count: Int) {
  require 0 <= first, 0 <= count <= size, first + size <= columns.size
  require every at in first..first + size {
    columns[at] == (shape.columns.get(at - first) else no_column)
  }

  claim tags_before(columns, first + count)
    == tags_before(columns, first) + tags_before(shape.columns, count)

  if count > 0 { tags_are_the_shapes(columns, first, size, shape, count - 1) }
}

proof fn no_more_tags(columns: [u16], from: Int, to: Int) {
  require 0 <= from <= to, every at, column in columns { at < from or column == no_column }
  claim tags_before(columns, to) == tags_before(columns, from)

  if from < to { no_more_tags(columns, from, to - 1) }
}

proof fn block_is_known(scene: Scene, rules: [ShapeRule], block: Int) {
  spec (of, columns) = (scene.segment(), scene.source.source.columns)

  require scene.is_true(), scene.has_rules(rules), 0 <= block < of.addresses.size

  spec number = shape_in(scene.source.roster.entries[block])
  spec size = of.firsts[block + 1] - of.firsts[block]
  claim number < rules.size and scene.source.first_block + block < scene.memory.objects.size
  claim scene.object(block).words.size == size and of.firsts[block + 1] <= columns.size
  claim if number == no_shape {
    not rules[number].is_simple
  } else {
    rules[number].size == size
      and 0 < size <= 32
      and rules[number].words == (1 << size) - 1
      and scene.list[number].size == size
      and scene.list[number].type_number == scene.object(block).type_number
  }

  claim rules[number].tagged.size == 0 or not rules[number].is_simple
  claim tags_before(columns, of.firsts[block + 1])
    == tags_before(columns, of.firsts[block]) + rules[number].tag_count
  claim every at in Int(of.firsts[block])..Int(of.firsts[block + 1]) {
    columns[at] == (scene.list[number].columns.get(at - of.firsts[block]) else no_column)
  }

  word_is_known(scene.source, scene.memory, scene.list, scene.layouts, block, 0)
  shape = scene.list[number]
  tags_are_the_shapes(columns, of.firsts[block], size, shape, size)
  no_more_tags(shape.columns, shape.size, size)
  no_more_tags(shape.columns, shape.size, row_words)
}

proof fn mask_is_data(scene: Scene, rules: [ShapeRule], block: Int, mask: u32) {
  spec (of, columns) = (scene.segment(), scene.source.source.columns)

  require scene.is_true(), scene.has_rules(rules), 0 <= block < of.addresses.size

  spec number = shape_in(scene.source.roster.entries[block])
  spec first = tags_before(columns, of.firsts[block])

  require number != no_shape, number < rules.size
  require if rules[number].tagged.size == 0 and mask == rules[number].always {
    true
  } else {
    first <= scene.source.tags.size
      and rules[number].gives(scene.source.tags[first..], rules[number].tagged.size, mask)
  }

  spec object = scene.object(block)
  claim every k in 0..32 {
    has_bit(mask, k) == (k < object.words.size and is_called_data(scene.layouts, object, k))
  }

  (rule, shape) = (rules[number], scene.list[number])
  block_is_known(scene, rules, block)
  unfold rule.is_for(shape, scene.layouts, scene.counter)
  prove every it in rule.tagged {
    scene.source.tags.get(first + it.tag) is some(slot)
      and has_bit(it.data_slots, slot) == is_called_data(scene.layouts, object, it.offset)
  } by {
    slot_says_data(scene, rules, block, it)
  }
}

proof fn slot_says_data(scene: Scene, rules: [ShapeRule], block: Int, field: TaggedSlot) {
  spec (of, columns) = (scene.segment(), scene.source.source.columns)

  require scene.is_true(), scene.has_rules(rules), 0 <= block < of.addresses.size

  spec number = shape_in(scene.source.roster.entries[block])

  require number != no_shape,
    number < rules.size,
    field.is_for(scene.list[number], scene.layouts, scene.counter)

  claim scene.source.tags.get(tags_before(columns, of.firsts[block]) + field.tag) is some(slot)
    and has_bit(field.data_slots, slot)
      == is_called_data(scene.layouts, scene.object(block), field.offset)

  shape = scene.list[number]
  if class_of(scene.layouts, shape.type_number, field.offset) is some(:tagged(split, _)) {
    tag_offset = split.tag_offset + shift_at(scene.layouts, shape.type_number, field.offset)
    word_is_known(scene.source, scene.memory, scene.list, scene.layouts, block, tag_offset)
    tags_are_the_shapes(columns, of.firsts[block], shape.size, shape, tag_offset)
    unfold scene.source.has_tags(scene.counter)
  }
}

// The edge that this word of an object would have.
pub spec fn edge_for(memory: Memory, layouts: Layouts, object: Object, offset: Int) -> Int? {
  word = try object.words.get(offset)
  target = try memory.target_of(word)
  2 * target
    + Int(memory.aim_of(word) is :middle)
    + if is_called_data(layouts, object, offset) { 2 * span_of(memory) } else { 0 }
}

// Where a word's edge is, if it has one.
pub proof fn word_has_edge(
  edges: Edges,
  source: Part,
  memory: Memory,
  list: [Shape],
  layouts: Layouts,
  block: Int,
  offset: Int,
) {
  spec of = source.source.segment

  require edges.are_of(source, memory, layouts),
    source.is_true(memory, list),
    0 <= block < source.roster.entries.size

  claim of.is_laid_out()
    and block < of.addresses.size
    and source.first_block + block < memory.objects.size
  spec object = memory.objects[source.first_block + block]
  claim edges.firsts.size == source.roster.entries.size + 1
    and object.words.size == of.firsts[block + 1] - of.firsts[block]
  claim edges.firsts[block] == rank(source.pointers, of.firsts[block])
    and edges.firsts[block + 1] == rank(source.pointers, of.firsts[block + 1])
  claim edges.firsts[block] <= edges.firsts[block + 1] <= edges.edges.numbers.size
  claim if 0 <= offset < object.words.size {
    at = of.firsts[block] + offset
    if edge_for(memory, layouts, object, offset) is some(edge) {
      is_set(source.pointers, at)
        and edges.firsts[block] <= rank(source.pointers, at) < edges.firsts[block + 1]
        and edges.edges.numbers[rank(source.pointers, at)] == edge
        and (edge < 2 * span_of(memory) or edges.lowest_held <= edge / 2 - span_of(memory))
    } else {
      not is_set(source.pointers, at)
    }
  }

  word_is_known(source, memory, list, layouts, block, offset)
  unfold edges.are_of(source, memory, layouts)
  bits.rank_grows(source.pointers, of.firsts[block], of.firsts[block + 1])
  if 0 <= offset < object.words.size {
    at = of.firsts[block] + offset
    bits.rank_grows(source.pointers, at, of.firsts[block + 1])
  }
}

// Which word of the block has the edge at this position.
pub spec fn offset_of(source: Part, block: Int, position: Int) -> Int {
  firsts = source.source.segment.firsts
  if not (0 <= block < firsts.size - 1
      and 0 <= position < rank(source.pointers, firsts[block + 1])) {
    return -1
  }

  bits.select(source.pointers, position, firsts[block + 1]) - firsts[block]
}

pub proof fn edge_has_word(
  edges: Edges,
  source: Part,
  memory: Memory,
  list: [Shape],
  layouts: Layouts,
  block: Int,
  position: Int,
) {
  require edges.are_of(source, memory, layouts),
    source.is_true(memory, list),
    0 <= block < source.roster.entries.size
  require block + 1 < edges.firsts.size, edges.firsts[block] <= position < edges.firsts[block + 1]

  spec offset = offset_of(source, block, position)
  claim memory.objects.get(source.first_block + block) is some(object)
    and 0 <= offset < object.words.size
    and position < edges.edges.numbers.size
    and edge_for(memory, layouts, object, offset) == edges.edges.numbers[position]

  word_has_edge(edges, source, memory, list, layouts, block, offset)
  first = source.source.segment.firsts[block]
  bits.rank_orders(source.pointers, first + offset, first)
}
