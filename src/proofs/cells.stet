part of cells

pub proof fn extents_rise(extents: [Extent], i: Int, j: Int) {
  require are_in_order(extents), 0 <= i <= j < extents.size
  claim 0 <= extents[i].start < extents[i].end and extents[j].start < extents[j].end
  claim i == j or extents[i].end <= extents[j].start
}

proof fn one_more_marked(
  done: Blocks,
  first: Int,
  n: Int,
  start: u32,
  last: u32,
  before: u32,
  after: u32,
) {
  require done.is_valid(), done.to < done.extents.size, done.are_marked(first + n, before)
  require done.extents[done.to] == Extent { start: 16 * first + start, end: 16 * first + last + 1 }
  require after
    == before
      | (if start / 16 == n { u32(1) << Int(start % 16) } else { 0 })
      | (if last / 16 == n { u32(1 << 16) << Int(last % 16) } else { 0 })
  claim Blocks { ..done, to: done.to + 1 }.are_marked(first + n, after)

  more = Blocks { ..done, to: done.to + 1 }
  prove every k in 0..16 { has_bit(after, k) == more.has_first(16 * (first + n) + k) }
}

// How the blocks go on from one word to the next.
proof fn next_word(blocks: Blocks, word: Int) {
  require blocks.is_valid()
  claim blocks.has_word(word) == (blocks.is_open(word) or blocks.has_first(word))
  claim not (blocks.is_open(word) and blocks.has_first(word))
  claim if blocks.has_last(word) { blocks.has_word(word) }
  claim blocks.is_open(word + 1) == (blocks.has_word(word) and not blocks.has_last(word))
}

proof fn starts_are_counted(blocks: Blocks, word: Int, next: Int, bits: u64, count: Int) {
  require blocks.is_valid(), blocks.is_next(word, next), 0 <= count <= 16
  require every k in 0..16 { has_bit(bits, k) == blocks.has_first(word + k) }
  claim blocks.is_next(word + count, next + count_ones(bits, count))

  if count > 0 { starts_are_counted(blocks, word, next, bits, count - 1) }
}

// What's left of the subtraction, from bit k up.
spec fn difference_from(mark: u32, k: Int, is_open: Bool) -> Int {
  require 0 <= k <= 16

  2 * ((mark >> 16) >> k) - ((mark & 0xffff) >> k) - Int(is_open)
}

proof fn difference_step(mark: u32, k: Int, is_open: Bool) {
  require 0 <= k < 16, not (is_open and has_bit(mark, k))

  spec is_covered = is_open or has_bit(mark, k)

  require is_covered or not has_bit(mark, 16 + k)

  claim difference_from(mark, k, is_open)
    == 2 * difference_from(mark, k + 1, is_covered and not has_bit(mark, 16 + k)) + Int(is_covered)

  prove (mark >> 16) >> k == 2 * ((mark >> 16) >> (k + 1)) + Int(has_bit(mark, 16 + k))

  prove (mark & 0xffff) >> k == 2 * ((mark & 0xffff) >> (k + 1)) + Int(has_bit(mark, k))
}

proof fn halving(number: i32, k: Int) {
  require 0 <= k < 16
  claim number >> k == 2 * (number >> (k + 1)) + Int(has_bit(u32.wrap(number), k))
}

proof fn difference_covers(blocks: Blocks, number: Int, mark: u32, borrow: i32, count: Int) {
  require blocks.is_valid(), blocks.are_marked(number, mark), 0 <= count <= 16
  require borrow == -Int(blocks.is_open(16 * number))

  spec covered = covered_by(mark, borrow)
  claim covered >> count == difference_from(mark, count, blocks.is_open(16 * number + count))
  claim every k in 0..count {
    has_bit(u32.wrap(covered), k) == blocks.has_word(16 * number + k)
  }

  if count > 0 {
    word = 16 * number + (count - 1)
    difference_covers(blocks, number, mark, borrow, count - 1)
    prove has_bit(mark, count - 1) == blocks.has_first(word)
      and has_bit(mark, 16 + (count - 1)) == blocks.has_last(word)

    next_word(blocks, word)
    difference_step(mark, count - 1, blocks.is_open(word))
    halving(covered, count - 1)
  }
}

proof fn mark_makes_cell(blocks: Blocks, number: Int, mark: u32, earlier: u32, borrow: i32) {
  require blocks.is_valid(), blocks.are_marked(number, mark), blocks.is_next(16 * number, earlier)
  require borrow == -Int(blocks.is_open(16 * number))

  spec covered = covered_by(mark, borrow)
  claim blocks.are_in(number, cell_with(earlier, covered, mark))
  claim covered >> 16 == -Int(blocks.is_open(16 * number + 16))
  claim blocks.is_next(16 * number + 16, earlier + (mark & 0xffff).count_ones())

  difference_covers(blocks, number, mark, borrow, 16)
  starts_are_counted(blocks, 16 * number, earlier, mark, 16)
  cell_has_its_parts(earlier, covered, mark)
}

proof fn cell_has_its_parts(earlier: u32, covered: i32, mark: u32) {
  spec cell = cell_with(earlier, covered, mark)
  claim every k in 0..16 { has_bit(cell, k) == has_bit(mark, k) }
  claim every k in 0..16 { has_bit(cell, 16 + k) == has_bit(u32.wrap(covered), k) }
  claim cell >> 32 == earlier
}

proof fn low_bits_are_counted(bits: u32, last: Int) {
  require 0 <= last < 16
  claim count_ones(bits, last + 1) == (bits <<% (31 - last)).count_ones() by { cases last }
  claim (bits <<% 16).count_ones() == (bits & 0xffff).count_ones()
}

// Two runs of blocks, one after the other, make one run.
pub proof fn runs_join(low: Blocks, high: Blocks, number: Int, earlier: Cell, later: Cell) {
  require low.is_valid(),
    high.is_valid(),
    low.extents == high.extents,
    low.to == high.from,
    low.from < low.to
  require low.are_in(number, earlier), high.are_in(number, later)

  spec both = Blocks { ..low, to: high.to }
  spec last = (low.extents[low.to - 1].end - 1) / 16
  claim if number < last and later == 0 { both.are_in(number, earlier) }
  claim if number == last { both.are_in(number, joined(earlier, later)) }
  claim if number > last and earlier == 0 { both.are_in(number, later) }

  if number == last {
    cell = joined(earlier, later)
    bit = (low.extents[low.to - 1].end - 1) % 16
    prove low.has_word(16 * number + bit) and has_bit(earlier, 16 + bit)

    prove cell >> 32 == earlier >> 32
  }
}

// A cell gives the block that has a word, if one does.
pub proof fn cell_has_target(blocks: Blocks, word: Int, cell: Cell, address: u32) {
  require blocks.is_valid(),
    0 <= word,
    blocks.are_in(word / 16, cell),
    word % 16 == address / 4 % 16
  require blocks.to < 1 << 30

  spec target = target_in(u32.wrap(cell), u32(cell >> 32), address)
  claim (target == no_target) == not blocks.has_word(word)
  claim if target != no_target {
    blocks.from <= target / 2 < blocks.to
      and blocks.extents[target / 2].start <= word < blocks.extents[target / 2].end
      and (target % 2 == 0) == (blocks.extents[target / 2].start == word and address % 4 == 0)
  }

  (number, bit, marks) = (word / 16, word % 16, u32.wrap(cell))
  if blocks.has_word(word) {
    starts_are_counted(blocks, 16 * number, cell >> 32, marks, bit + 1)
    next = (cell >> 32) + count_ones(marks, bit + 1)
    last_start_has_word(blocks, word, next)
    target_is(marks, u32(cell >> 32), address, next - 1)
  }
}

proof fn last_start_has_word(blocks: Blocks, word: Int, next: Int) {
  require blocks.is_valid(), blocks.has_word(word), blocks.is_next(word + 1, next)
  claim next > blocks.from and blocks.extents[next - 1].start <= word < blocks.extents[next - 1].end
  claim blocks.has_first(word) == (blocks.extents[next - 1].start == word)
}

proof fn target_is(marks: u32, earlier: u32, address: u32, block: Int) {
  spec bit = Int(address / 4 % 16)

  require has_bit(marks, 16 + bit),
    0 <= block < 1 << 30,
    block == earlier + count_ones(marks, bit + 1) - 1

  claim target_in(marks, earlier, address)
    == 2 * block + Int(not (has_bit(marks, bit) and address % 4 == 0))

  low_bits_are_counted(marks, bit)
}
