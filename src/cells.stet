// The cells of an index, each of which says where the blocks are in sixteen words.
//
// Each word has two bits: whether a block covers it, and whether one starts there. With a running
// count of the starts, those give the block's position in the snapshot.

part proofs/cells

import ./snapshot { word_bytes }

pub const cell_words = 16

// From the low end, a cell has 16 bits for its starts, 16 for the words that are covered, and 32
// for the number of blocks that start before it.
pub type Cell = u64

// A block's words, counting from the first word of cell 0.
pub spec data Extent { start: Int, end: Int }

// The blocks from `from` up to `to`, of all those in `extents`.
pub spec data Blocks { extents: List<Extent>, from: Int, to: Int }

pub spec fn are_in_order(extents: [Extent]) -> Bool {
  opaque

  (every it in extents { 0 <= it.start < it.end }) and every j in 0..extents.size {
    every i in 0..j { extents[i].end <= extents[j].start }
  }
}

pub spec fn Blocks.is_valid(self) -> Bool {
  0 <= @from <= @to <= @extents.size and are_in_order(@extents)
}

pub spec fn Blocks.has_first(self, word: Int) -> Bool {
  any i in max(@from, 0)..min(@to, @extents.size) { @extents[i].start == word }
}

pub spec fn Blocks.has_last(self, word: Int) -> Bool {
  any i in max(@from, 0)..min(@to, @extents.size) { @extents[i].end == word + 1 }
}

pub spec fn Blocks.has_word(self, word: Int) -> Bool {
  any i in max(@from, 0)..min(@to, @extents.size) { @extents[i].start <= word < @extents[i].end }
}

// Whether a block has both this word and the one before it.
spec fn Blocks.is_open(self, word: Int) -> Bool {
  any i in max(@from, 0)..min(@to, @extents.size) { @extents[i].start < word < @extents[i].end }
}

// Whether `next` is the first of the blocks that doesn't start before this word.
pub spec fn Blocks.is_next(self, word: Int, next: Int) -> Bool {
  0 <= @from <= next <= @to <= @extents.size
    and (next == @from or @extents[next - 1].start < word)
    and (next == @to or word <= @extents[next].start)
}

// Whether the cell with this number says where the blocks are. If it has none, any count will do.
pub spec fn Blocks.are_in(self, number: Int, cell: Cell) -> Bool {
  opaque

  (every k in 0..16 { has_bit(cell, k) == @has_first(16 * number + k) })
    and (every k in 0..16 { has_bit(cell, 16 + k) == @has_word(16 * number + k) })
    and (cell == 0 or @is_next(16 * number, cell >> 32))
}

// Whether the mark has each block's first word in its low half, and its last word in its high one.
pub spec fn Blocks.are_marked(self, number: Int, mark: u32) -> Bool {
  opaque

  (every k in 0..16 { has_bit(mark, k) == @has_first(16 * number + k) })
    and every k in 0..16 { has_bit(mark, 16 + k) == @has_last(16 * number + k) }
}

// Whether these are the marks of the cells from `first` on.
pub spec fn Blocks.have_marks(self, first: Int, marks: [u32]) -> Bool {
  every i, mark in marks { @are_marked(first + i, mark) }
}

// Marks the blocks that come next after those that are `done`. A block's word is `shift` after the
// place of its mark, and the first mark is for the cell `first`.
pub simd fn mark_blocks(
  addresses: [u32],
  firsts: [u32],
  shift: u32,
  edit marks: [u32],
  done: ProofOnly<Blocks>,
  first: ProofOnly<Int>,
) {
  require firsts.size == addresses.size + 1
  proved require done.is_valid() and done.to + addresses.size <= done.extents.size
  proved require done.have_marks(first, marks)
  proved require every i, address in addresses {
    done.extents[done.to + i].start == 16 * first + address / 4 - shift
      and done.extents[done.to + i].end
        == done.extents[done.to + i].start + firsts[i + 1] - firsts[i]
      and shift <= address / 4
      and address / 4 + firsts[i + 1] - firsts[i] <= 1 << 30
  }

  claim Blocks { ..done, to: done.to + addresses.size }.have_marks(first, marks)

  for i, address in addresses {
    invariant Blocks { ..done, to: done.to + i }.have_marks(first, marks)

    start = address / word_bytes -% shift
    last = start +% firsts[i + 1] -% firsts[i] -% 1
    spec before = marks
    marks[start / cell_words] |= u32(1) << Int(start % cell_words)
    marks[last / cell_words] |= u32(1 << 16) << Int(last % cell_words)
    proof extents_rise(done.extents, done.to + i, done.to + i)
    prove done.extents[done.to + i]
      == Extent { start: 16 * first + start, end: 16 * first + last + 1 }
    prove every n, mark in marks {
      Blocks { ..done, to: done.to + i + 1 }.are_marked(first + n, mark)
    } by {
      one_more_marked(Blocks { ..done, to: done.to + i }, first, n, start, last, before[n], mark)
    }
  }
}

// Writes the cells of all but the last of the marks, and returns that one's.
pub inline fn fill(
  marks: [u32],
  first_block: u32,
  edit cells: [Cell],
  blocks: ProofOnly<Blocks>,
  first: ProofOnly<Int>,
) -> Cell {
  require marks.size > 0
  proved require blocks.is_valid() and blocks.from == first_block and blocks.from < blocks.to
  proved require blocks.have_marks(first, marks) and 16 * first <= blocks.extents[blocks.from].start
  claim marks.size - 1 <= cells.size
  claim every i in 0..marks.size - 1 { blocks.are_in(first + i, cells[i]) }
  claim every i in marks.size - 1..cells.size { cells[i] == (old cells)[i] }
  claim blocks.are_in(first + marks.size - 1, result)

  // Taking a block's first bit from the bit after its last leaves just the bits that it covers.
  var earlier = first_block, borrow: i32 = 0
  last = marks.size - 1
  for offset in 0..last {
    // The borrow is a block that runs on into this cell, and `earlier` counts those that began
    // before it.
    invariant borrow == -Int(blocks.is_open(16 * (first + offset)))
      and blocks.is_next(16 * (first + offset), earlier)

    mark = marks[offset]
    proof mark_makes_cell(blocks, first + offset, mark, earlier, borrow)
    covered = covered_by(mark, borrow)
    cells[offset] = cell_with(earlier, covered, mark)
    borrow = covered >> 16
    earlier += u32((mark & 0xffff).count_ones())
  }

  proof mark_makes_cell(blocks, first + last, marks[last], earlier, borrow)
  cell_with(earlier, covered_by(marks[last], borrow), marks[last])
}

inline fn covered_by(mark: u32, borrow: i32) -> i32 {
  require -1 <= borrow <= 0

  2 * i32(mark >> 16) - i32(mark & 0xffff) + borrow
}

inline fn cell_with(earlier: u32, covered: i32, mark: u32) -> Cell {
  (u64(earlier) <<% 32) | u64((u32.wrap(covered) <<% 16) | (mark & 0xffff))
}

// Adds the blocks of a later segment to an earlier one's cell.
pub inline fn joined(earlier: Cell, later: Cell) -> Cell { earlier | (later & 0xffff_ffff) }

// A target is twice a block's position, plus 1 unless the address is that of its first byte.
pub type Target = u32

pub const no_target: Target = 0xffff_ffff

pub inline fn block_of(target: Target) -> u32 { target >> 1 }
pub inline fn is_start(target: Target) -> Bool { target & 1 == 0 }

// `marks` and `earlier` are the halves of the address's cell.
pub inline fn target_in(marks: u32, earlier: u32, address: u32) -> Target {
  bit = Int(address / word_bytes % cell_words)

  // This word's bit becomes the highest, and the later words' bits are shifted out.
  starts = marks <<% (31 - bit)
  at_start = (starts >= 1 << 31) & (address % word_bytes == 0)

  // This only wraps for an address that's before every block, and then it isn't used.
  target = (earlier +% u32(starts.count_ones()) -% 1) <<% 1
  if (marks >> (16 + bit)) & 1 == 0 { no_target } else if at_start { target } else { target | 1 }
}
