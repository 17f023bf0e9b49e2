// Finds the block that has an address, with one read of a table that's too large for the cache.
//
// Each word of memory has two bits: whether a block covers it, and whether one starts there. With a
// running count of the starts, those give the block's position in the snapshot. Memory is split
// into pages, and all the pages that have no block share one empty set of cells.

import parallel
import cpu/simd as vectors
import cpu/simd512
import ./segment { Segment }
import ./snapshot { word_bytes }

const cell_words = 16
const page_cells = 64
const cell_bytes = cell_words * word_bytes
const page_bytes = page_cells * cell_bytes

// From the low end, a cell has 16 bits for its starts, 16 for the words that are covered, and 32
// for the number of blocks that start before it.
type Cell = u64

// A target is a block's position, plus `inside` unless the address is that of its first byte.
pub type Target = u32

pub const inside: Target = 1 << 31
pub const no_target: Target = 0xffff_ffff

// The blocks all lie from `low` to `high`. Each page in that range has the position of its first
// cell, which is 0 for the empty cells.
pub type Index {
  pub readonly low: u32,
  pub readonly high: u32,
  pages: List<u32>,
  cells: List<Cell>,
}

// The segments are those of a loaded snapshot.
pub fn Index.of(segments: [Segment]) -> Index {
  low = segments.first()?.addresses[0] else 0
  high = u32((segments.last()?.last_block().end() else 1) - 1)
  first_page = Int(low) / page_bytes
  var pages = List.filled(Int(high) / page_bytes - first_page + 1, u32(0)), cell_count = page_cells
  for runs in parallel.map(segments, page_runs) {
    for (first, last) in runs {
      for edit page in pages[first - first_page..last - first_page + 1] {
        if page != 0 { continue }
        page = u32(cell_count)
        cell_count += page_cells
      }
    }
  }

  var bounds = List<Int>(), first_blocks = List<Int>(), block_count = 0
  for segment in segments {
    bounds.push(cell_of(pages, low, segment.addresses[0]))
    first_blocks.push(block_count)
    block_count += segment.block_count()
  }

  // A segment may end in the cell where the next one begins, so its last cell is added afterward.
  bounds.push(cell_count)
  var cells = List.filled(cell_count, Cell(0))
  last_cells = parallel.map_parts(edit cells, bounds, (k, edit part) => {
    fill_cells(segments[k], first_blocks[k], pages, low, edit part)
  })

  for k, (offset, cell) in reverse last_cells {
    edit shared = cells[bounds[k] + offset]
    shared = cell | (shared & 0xffff_ffff)
  }

  Index { low, high, pages, cells }
}

// Returns the first and last page of each run of pages that have the segment's blocks.
simd fn page_runs(segment: Segment) -> List<(Int, Int)> {
  var runs = List<(Int, Int)>(), first = Int(segment.addresses[0]) / page_bytes
  for at in 1..segment.block_count() {
    // Blocks that start this close together can't skip a page.
    if segment.addresses[at] - segment.addresses[at - 1] <= page_bytes { continue }
    runs.push((first, (segment.block(at - 1).end() - 1) / page_bytes))
    first = Int(segment.addresses[at]) / page_bytes
  }

  runs.push((first, (segment.last_block().end() - 1) / page_bytes))
  runs
}

inline fn cell_of(pages: [u32], low: u32, address: Int) -> Int {
  pages[address / page_bytes - Int(low) / page_bytes] + address / cell_bytes % page_cells
}

// Writes all but the last of the segment's cells, and returns that one and its offset.
simd fn fill_cells(
  segment: Segment,
  first_block: Int,
  pages: [u32],
  low: u32,
  edit cells: [Cell],
) -> (Int, Cell) {
  first = cell_of(pages, low, segment.addresses[0])
  last = cell_of(pages, low, segment.last_block().end() - 1) - first

  // These mark each block's first word in their low halves, and its last word in their high ones.
  var marks = List.filled(last + 1, u32(0))
  for at in 0..segment.block_count() {
    block = segment.block(at)
    start = Int(block.address)
    end = block.end() - word_bytes
    marks[cell_of(pages, low, start) - first] |= u32(1) << (start / word_bytes % cell_words)
    marks[cell_of(pages, low, end) - first] |= u32(1 << 16) << (end / word_bytes % cell_words)
  }

  // Taking a block's first bit from the bit after its last leaves just the bits that it covers.
  var earlier = u64(first_block), borrow = 0, cell = Cell(0)
  for offset, mark in marks {
    starts = mark & 0xffff
    covered = 2 * Int(mark >> 16) - Int(starts) + borrow
    cell = (earlier <<% 32) | (u64(covered & 0xffff) << 16) | u64(starts)
    if offset < last { cells[offset] = cell }
    borrow = covered >> 16
    earlier += u64(starts.count_ones())
  }

  (last, cell)
}

pub fn Index.find(self, address: u32) -> Target {
  if not @low <= address <= @high { return no_target }
  cell = @cells[cell_of(@pages, @low, address)]
  target_in(u32.wrap(cell), u32(cell >> 32), address)
}

inline fn target_in(marks: u32, earlier: u32, address: u32) -> Target {
  bit = Int(address / word_bytes % cell_words)

  // This word's bit becomes the highest, and the later words' bits are shifted out.
  starts = marks <<% (31 - bit)
  is_start = (starts >= 1 << 31) & (address % word_bytes == 0)

  // This only wraps for an address that's before every block, and then it isn't used.
  block = earlier +% u32(starts.count_ones()) -% 1
  if (marks >> (16 + bit)) & 1 == 0 { no_target } else if is_start { block } else { block | inside }
}

// Looks up many addresses, which are all from `low` to `high`, so that their reads overlap.
pub simd fn Index.find_all(self, addresses: [u32], edit targets: [Target]) {
  require addresses.size % 16 == 0, targets.size == addresses.size

  simd512.enable()
  vectors.enable_gathers()
  pages = @pages[..]
  cells = @cells[..]
  first_page = @low / page_bytes
  for row in 0..addresses.size / 16 {
    at = 16 * row
    var places = [u32(0); 16]
    for k in 0..16 {
      places[k] = pages[Int(addresses[at + k] / page_bytes -% first_page)]
    }

    for k in 0..16 {
      targets[at + k] = places[k] +% addresses[at + k] / cell_bytes % page_cells
    }
  }

  for row in 0..addresses.size / 16 {
    at = 16 * row
    var found = [Cell(0); 16], marks = [u32(0); 16], earlier = [u32(0); 16]
    for k in 0..16 { found[k] = cells[Int(targets[at + k])] }
    for k in 0..16 {
      (marks[k], earlier[k]) = (u32.wrap(found[k]), u32(found[k] >> 32))
    }

    for k in 0..16 {
      targets[at + k] = target_in(marks[k], earlier[k], addresses[at + k])
    }
  }
}
