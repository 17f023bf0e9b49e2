part of garbage

proof fn ranks_add_up(few: [u8], rest: [u8], all: [u8], end: Int) {
  require few.size == all.size, rest.size == all.size
  require every at in 0..8 * all.size {
    Int(is_set(all, at)) == Int(is_set(few, at)) + Int(is_set(rest, at))
  }

  claim rank(all, end) == rank(few, end) + rank(rest, end)

  if end > 0 { ranks_add_up(few, rest, all, end - 1) }
}

proof fn rank_is_less(few: [u8], all: [u8], end: Int) {
  require few.size == all.size,
    every at in 0..8 * all.size { is_set(all, at) or not is_set(few, at) }
  claim rank(few, end) <= rank(all, end)

  if end > 0 { rank_is_less(few, all, end - 1) }
}

// A search is for the holders of `held`, which are the first blocks of `bitmap`.
spec data Goal {
  memory: Memory,
  layouts: Layouts,
  kept: List<u8>,
  held: List<u32>,
  bitmap: List<u8>,
}

spec fn Goal.is_for(self, cursor: Cursor, held: [u32], span: Int, kept: [u8]) -> Bool {
  @is_about(cursor) and @held == held and span == span_of(@memory) and @kept == kept
}

spec fn Goal.is_about(self, cursor: Cursor) -> Bool {
  identical(@memory, cursor.digest.memory)
    and identical(@layouts, cursor.layouts)
    and cursor.is_true()
}

spec fn Goal.holds(self, block: Int, offset: Int, target: Int) -> Bool {
  is_set(@kept, block) and holds_at(@memory, @layouts, block, offset, target)
}

// Whether each block is either still wanted, or has its first holder.
spec fn Goal.is_met_by(self, search: Search) -> Bool {
  opaque

  search.extras.size == @held.size
    and search.left == search.extras.count(it => it.holder is none)
    and (every at in 0..8 * search.is_wanted.size {
      is_set(@bitmap, at) or not is_set(search.is_wanted, at)
    })
    and every i, it in search.extras {
      it.block == @held[i]
        and is_set(@bitmap, it.block)
        and rank(@bitmap, it.block) == i
        and if it.holder is some(holder) {
          not is_set(search.is_wanted, it.block)
            and holder.is_first(@memory, @layouts, @kept, it.block)
        } else {
          is_set(search.is_wanted, it.block)
        }
    }
}

// Whether no block before `end` holds one that's still wanted.
spec fn Goal.has_none_before(self, search: Search, end: Int) -> Bool {
  opaque

  every target in @held {
    every block in 0..min(end, @memory.objects.size) {
      every offset in 0..@memory.objects[block].words.size {
        not (is_set(search.is_wanted, target) and @holds(block, offset, target))
      }
    }
  }
}

// The same for the words of a part whose edges are before `end`.
spec fn Goal.has_no_edge_before(self, search: Search, cursor: Cursor, end: Int) -> Bool {
  end <= 0 or every edge in 0..end { @is_passed(search, cursor, edge) }
}

spec fn Goal.is_passed(self, search: Search, cursor: Cursor, edge: Int) -> Bool {
  opaque

  every target in @held {
    every at in 0..cursor.source.roster.entries.size {
      not (is_set(search.is_wanted, target)
        and is_set(@kept, cursor.source.first_block + at)
        and cursor.has_edge(at, edge)
        and cursor.edges.edges.numbers.get(edge) is some(number)
        and number / 2 == span_of(@memory) + target)
    }
  }
}

spec fn Cursor.has_edge(self, at: Int, edge: Int) -> Bool {
  0 <= at < @edges.firsts.size - 1 and @edges.firsts[at] <= edge < @edges.firsts[at + 1]
}

spec fn Cursor.is_true(self) -> Bool {
  @digest.is_true(@all_shapes)
    and @source.is_true(@digest.memory, @all_shapes)
    and @edges.are_of(@source, @digest.memory, @layouts)
}

spec fn Cursor.is_like(self, other: Cursor) -> Bool {
  identical(@digest, other.digest)
    and identical(@source, other.source)
    and identical(@edges, other.edges)
    and identical(@layouts, other.layouts)
    and @all_shapes == other.all_shapes
}

spec fn Cursor.has_word(self, edge: Int) -> Bool {
  memory = @digest.memory
  @edge == edge
    and (if edge == -1 {
      @word == -1
    } else {
      is_set(@source.pointers, @word) and rank(@source.pointers, @word) == edge
    })
    and @middle_count
      == middles_before(memory.objects, memory.machine, @source.source.segment.words, @word + 1)
}

spec fn Cursor.has_block(self) -> Bool {
  firsts = @source.source.segment.firsts
  if @block == -1 { return @block_end == 0 }
  0 <= @block < @source.roster.entries.size
    and firsts.get(@block) is some(first)
    and first == @block_start <= @word
    and firsts.get(@block + 1) is some(end)
    and end == @block_end
}

spec fn Cursor.is_at(self, edge: Int) -> Bool { @has_word(edge) and @has_block() }

// Whether the holder is the word that has this edge, and it's a data word that points at the
// target.
spec fn Cursor.is_holder(self, edge: Int, target: Int, holder: Holder) -> Bool {
  at = holder.block - @source.first_block
  0 <= at < @source.roster.entries.size
    and @has_edge(at, edge)
    and @source.source.segment.firsts.get(at) is some(first)
    and rank(@source.pointers, first + holder.offset) == edge
    and holds_at(@digest.memory, @layouts, holder.block, holder.offset, target)
    and @digest.memory.objects[holder.block].words[holder.offset] == holder.value
}

proof fn next_word_has_edge(cursor: Cursor, next: Int) {
  spec memory = cursor.digest.memory
  spec words = cursor.source.source.segment.words

  require cursor.is_true(),
    cursor.has_word(cursor.edge),
    cursor.word < next,
    is_set(cursor.source.pointers, next)
  require every at in cursor.word + 1..next { not is_set(cursor.source.pointers, at) }

  claim rank(cursor.source.pointers, next) == cursor.edge + 1
    and cursor.edge + 1 < cursor.edges.edges.numbers.size
  claim middles_before(memory.objects, memory.machine, words, next + 1)
    == cursor.middle_count + cursor.edges.edges.numbers[cursor.edge + 1] % 2
  claim cursor.source.source.segment.firsts.get(0) == 0

  bits.rank_skips(cursor.source.pointers, cursor.word + 1, next)
  lookup.middles_are_pointers(
    memory.objects,
    memory.machine,
    words,
    cursor.source.pointers,
    cursor.word + 1,
    next,
  )
}

proof fn cursor_has_holder(cursor: Cursor, target: Int) {
  spec memory = cursor.digest.memory
  spec numbers = cursor.edges.edges.numbers

  require cursor.is_true(),
    cursor.is_at(cursor.edge),
    0 <= cursor.edge < numbers.size,
    cursor.word < cursor.block_end
  require 0 <= target, numbers[cursor.edge] / 2 == span_of(memory) + target

  spec block = cursor.source.first_block + cursor.block
  spec offset = cursor.word - cursor.block_start
  claim cursor.block >= 0
    and cursor.has_edge(cursor.block, cursor.edge)
    and target < memory.objects.size
  claim holds_at(memory, cursor.layouts, block, offset, target)
  claim if numbers[cursor.edge] % 2 == 0 {
    memory.objects[block].words[offset] == memory.objects[target].address
  } else {
    cursor.source.middles.get(cursor.middle_count - 1) == memory.objects[block].words[offset]
  }

  graph.word_has_edge(
    cursor.edges, cursor.source, memory, cursor.all_shapes, cursor.layouts, cursor.block, offset,
  )
  graph.word_is_known(
    cursor.source, memory, cursor.all_shapes, cursor.layouts, cursor.block, offset,
  )
  words = cursor.source.source.segment.words
  lookup.middle_is_in_turn(memory.objects, memory.machine, words, words.size)
}

proof fn search_ends(goal: Goal, search: Search) {
  require goal.is_met_by(search),
    search.left == 0 or goal.has_none_before(search, goal.memory.objects.size)
  require every block in goal.held { is_held(goal.memory, goal.layouts, goal.kept, block) }
  claim search.extras.size == goal.held.size and every i, it in search.extras {
    it.block == goal.held[i]
      and it.holder is some(holder)
      and holder.is_first(goal.memory, goal.layouts, goal.kept, it.block)
  }
}

proof fn held_rise(goal: Goal, search: Search) {
  require goal.is_met_by(search)
  claim goal.is_in_order()
}

spec fn Goal.is_in_order(self) -> Bool {
  (every i, block in @held { is_set(@bitmap, block) and rank(@bitmap, block) == i })
    and every j in 0..@held.size {
      every i in 0..j { @held[i] < @held[j] }
    }
}

proof fn target_is_listed(goal: Goal, search: Search, target: Int) {
  require goal.is_met_by(search), goal.is_in_order(), goal.held.size > 0
  require is_set(search.is_wanted, target), target <= goal.held[goal.held.size - 1]
  claim goal.held.get(rank(goal.bitmap, target)) is some(it) and it == target

  listed = goal.held[rank(goal.bitmap, target)]
  bits.rank_grows(goal.bitmap, min(target, Int(listed)), max(target, Int(listed)))
}

// A word that holds a block has an edge that says so.
proof fn holder_has_edge(goal: Goal, cursor: Cursor, block: Int, offset: Int, target: Int) {
  spec at = block - cursor.source.first_block

  require goal.is_about(cursor), 0 <= at < cursor.source.roster.entries.size
  require holds_at(goal.memory, goal.layouts, block, offset, target)

  claim at < cursor.source.source.segment.firsts.size
  spec word = cursor.source.source.segment.firsts[at] + offset
  spec edge = rank(cursor.source.pointers, word)
  claim is_set(cursor.source.pointers, word)
    and cursor.has_edge(at, edge)
    and cursor.edges.lowest_held <= target
  claim cursor.edges.edges.numbers.get(edge) is some(number)
    and number / 2 == span_of(goal.memory) + target

  graph.word_has_edge(
    cursor.edges, cursor.source, goal.memory, cursor.all_shapes, goal.layouts, at, offset,
  )
}

// Each block's edges come before those of the next.
proof fn edges_rise(cursor: Cursor, low: Int, high: Int) {
  require cursor.is_true(), 0 <= low <= high <= cursor.source.roster.entries.size
  claim cursor.edges.firsts.size == cursor.source.roster.entries.size + 1
    and cursor.edges.firsts[low] <= cursor.edges.firsts[high]

  of = cursor.source.source.segment
  unfold cursor.edges.are_of(cursor.source, cursor.digest.memory, cursor.layouts)
  segment.firsts_rise(of, low, high)
}

proof fn part_holds_none(goal: Goal, search: Search, cursor: Cursor, highest: Int) {
  spec end = cursor.source.first_block + cursor.source.roster.entries.size

  require goal.is_about(cursor), goal.has_none_before(search, cursor.source.first_block)
  require highest < cursor.edges.lowest_held, every target in goal.held { target <= highest }

  claim goal.has_none_before(search, end)

  prove every target in goal.held {
    every block in cursor.source.first_block..min(end, goal.memory.objects.size) {
      every offset in 0..goal.memory.objects[block].words.size {
        not goal.holds(block, offset, target)
      }
    }
  } by {
    holder_has_edge(goal, cursor, block, offset, target)
  }
}

proof fn edges_are_passed(
  goal: Goal,
  search: Search,
  cursor: Cursor,
  from: Int,
  to: Int,
  highest: Int,
) {
  spec span = span_of(goal.memory)

  require goal.has_no_edge_before(search, cursor, from),
    0 <= from <= to,
    every target in goal.held { target <= highest }
  require every edge in from..to {
    not (cursor.edges.edges.numbers.get(edge) is some(number)
      and 2 * span <= number <= 2 * (span + highest) + 1)
  }

  claim goal.has_no_edge_before(search, cursor, to)
}

// An edge can be passed if its target isn't wanted, or its block, which is `at`, isn't kept.
proof fn edge_is_passed(goal: Goal, search: Search, cursor: Cursor, edge: Int, at: Int) {
  require cursor.is_true(),
    goal.has_no_edge_before(search, cursor, edge),
    0 <= edge < cursor.edges.edges.numbers.size
  require not is_set(search.is_wanted, cursor.edges.edges.numbers[edge] / 2 - span_of(goal.memory))
    or (at < cursor.source.roster.entries.size
      and cursor.has_edge(at, edge)
      and not is_set(goal.kept, cursor.source.first_block + at))
  claim goal.has_no_edge_before(search, cursor, edge + 1)

  if at < cursor.source.roster.entries.size and cursor.has_edge(at, edge) {
    prove every other in 0..cursor.source.roster.entries.size {
      other == at or not cursor.has_edge(other, edge)
    } by {
      edges_rise(cursor, min(at, other) + 1, max(at, other))
    }
  }
}

// No word whose edge has been passed holds a block that's still wanted.
proof fn passed_word_holds_none(
  goal: Goal,
  search: Search,
  cursor: Cursor,
  end: Int,
  block: Int,
  offset: Int,
  target: u32,
) {
  spec at = block - cursor.source.first_block

  require goal.is_about(cursor),
    0 <= at < cursor.source.roster.entries.size,
    goal.has_no_edge_before(search, cursor, end)
  require goal.held.has(target), is_set(search.is_wanted, target), goal.holds(block, offset, target)

  claim at < cursor.source.source.segment.firsts.size
  spec word = cursor.source.source.segment.firsts[at] + offset
  spec edge = rank(cursor.source.pointers, word)
  claim end <= edge and cursor.has_edge(at, edge) and is_set(cursor.source.pointers, word)

  holder_has_edge(goal, cursor, block, offset, target)
}

proof fn holder_is_first(
  goal: Goal,
  search: Search,
  cursor: Cursor,
  edge: Int,
  holder: Holder,
  target: u32,
) {
  require goal.is_about(cursor),
    cursor.is_holder(edge, target, holder),
    is_set(goal.kept, holder.block)
  require goal.held.has(target), is_set(search.is_wanted, target)
  require goal.has_none_before(search, cursor.source.first_block),
    goal.has_no_edge_before(search, cursor, edge)
  claim holder.is_first(goal.memory, goal.layouts, goal.kept, target)

  (first_block, firsts) = (cursor.source.first_block, cursor.source.source.segment.firsts)
  at = holder.block - first_block
  prove every block in 0..holder.block + 1 {
    every offset in 0..(if block == holder.block {
      Int(holder.offset)
    } else {
      goal.memory.objects[block].words.size
    }) {
      not goal.holds(block, offset, target)
    }
  } by {
    if block < first_block {} else {
      passed_word_holds_none(goal, search, cursor, edge, block, offset, target)
      if block < holder.block {
        edges_rise(cursor, block - first_block + 1, at)
      } else {
        bits.rank_orders(cursor.source.pointers, firsts[at] + offset, firsts[at] + holder.offset)
      }
    }
  }
}

proof fn holder_is_noted(
  goal: Goal,
  before: Search,
  after: Search,
  cursor: Cursor,
  edge: Int,
  place: Int,
  holder: Holder,
) {
  require goal.is_met_by(before),
    goal.is_in_order(),
    0 <= place < goal.held.size,
    place < before.extras.size

  spec target = goal.held[place]

  require is_set(before.is_wanted, target),
    holder.is_first(goal.memory, goal.layouts, goal.kept, target)
  require after.extras
    == before.extras.with_item_at(place, Extra { ..before.extras[place], holder })
  require after.left == before.left - 1, after.is_wanted.size == before.is_wanted.size
  require every at: Int {
    is_set(after.is_wanted, at) == (at != target and is_set(before.is_wanted, at))
  }

  require goal.has_none_before(before, cursor.source.first_block),
    goal.has_no_edge_before(before, cursor, edge)

  claim goal.is_met_by(after)
  claim goal.has_none_before(after, cursor.source.first_block)
    and goal.has_no_edge_before(after, cursor, edge)
}

proof fn part_is_passed(goal: Goal, search: Search, cursor: Cursor, passed: Int) {
  spec count = cursor.source.roster.entries.size
  spec end = cursor.source.first_block + count

  require goal.is_about(cursor), goal.has_none_before(search, cursor.source.first_block)
  require goal.has_no_edge_before(search, cursor, passed),
    cursor.edges.firsts.get(count) is some(last) and last <= passed

  claim goal.has_none_before(search, end)

  prove every target in goal.held {
    every block in cursor.source.first_block..min(end, goal.memory.objects.size) {
      every offset in 0..goal.memory.objects[block].words.size {
        not (is_set(search.is_wanted, target) and goal.holds(block, offset, target))
      }
    }
  } by {
    passed_word_holds_none(goal, search, cursor, passed, block, offset, target)
    edges_rise(cursor, block - cursor.source.first_block + 1, count)
  }
}
