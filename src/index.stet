// Finds the block that has an address, with one read of a table that's too large for the cache.
//
// Each word of memory has two bits: whether a block covers it, and whether one starts there. With a
// running count of the starts, those give the block's position in the snapshot. Memory is split
// into pages, and all the pages that have no block share one empty set of cells.

import parallel
import cpu/simd512
import ./segment { Segment }
import ./snapshot { word_bytes }

const cell_words = 16
const page_cells = 64
const cell_bytes = cell_words * word_bytes
const page_bytes = page_cells * cell_bytes

// From the low end, a cell has 16 bits for its starts, 16 for the words that are covered, and 32
// for the number of blocks that start before it.
type Cell = u64

// A target is twice a block's position, plus 1 unless the address is that of its first byte.
pub type Target = u32

pub const no_target: Target = 0xffff_ffff

pub inline fn block_of(target: Target) -> u32 { target >> 1 }
pub inline fn is_start(target: Target) -> Bool { target & 1 == 0 }

// The blocks all lie from `low`, which isn't 0, to `high`. Each page in that range has the position
// of its first cell, which is 0 for the empty cells.
pub type Index {
  pub readonly low: u32,
  pub readonly high: u32,
  pages: List<u32>,
  cells: List<Cell>,
}

// The segments are those of a loaded snapshot.
pub fn Index.of(segments: [Segment]) -> Index {
  low = segments.first()?.addresses[0] else word_bytes
  high = u32((segments.last()?.last_block().end() else (2 * word_bytes)) - 1)
  first_page = Int(low) / page_bytes
  var pages = List.filled(Int(high) / page_bytes - first_page + 1, u32(0)), cell_count = page_cells
  runs = parallel.map(segments, runs_of)
  for of_segment in runs {
    for run in of_segment {
      for edit page in pages[run.first_page - first_page..run.last_page - first_page + 1] {
        if page != 0 { continue }
        page = u32(cell_count)
        cell_count += page_cells
      }
    }
  }

  var bounds = List<Int>(), first_blocks = List<Int>(), block_count = 0
  for segment in segments {
    bounds.push(cell_of(pages, low, segment.addresses[0]))
    first_blocks.push(block_count)
    block_count += segment.block_count()
  }

  // A segment may end in the cell where the next one begins, so its last cell is added afterward.
  bounds.push(cell_count)
  var cells = List.filled(cell_count, Cell(0))
  last_cells = parallel.map_parts(edit cells, bounds, (k, edit part) => {
    fill_cells(segments[k], runs[k], first_blocks[k], pages, low, edit part)
  })

  for k, (offset, cell) in reverse last_cells {
    edit shared = cells[bounds[k] + offset]
    shared = cell | (shared & 0xffff_ffff)
  }

  Index { low, high, pages, cells }
}

// A segment's blocks from `first` up to `end`, which skip no page, so their cells are consecutive.
type Run { first: Int, end: Int, first_page: Int, last_page: Int }

simd fn runs_of(segment: Segment) -> List<Run> {
  var runs = List<Run>(), first = 0
  while first < segment.block_count() {
    end = first + close_count(segment.addresses[first..])
    first_page = Int(segment.addresses[first]) / page_bytes
    runs.push(Run {
      first,
      end,
      first_page,
      last_page: (segment.block(end - 1).end() - 1) / page_bytes,
    })

    first = end
  }

  runs
}

// Counts the addresses before the first step that's long enough to skip a page.
inline fn close_count(addresses: [u32]) -> Int {
  for i in 1..addresses.size {
    if addresses[i] -% addresses[i - 1] > page_bytes { return i }
  }

  addresses.size
}

inline fn cell_of(pages: [u32], low: u32, address: Int) -> Int {
  pages[address / page_bytes - Int(low) / page_bytes] + address / cell_bytes % page_cells
}

// Writes all but the last of the segment's cells, and returns that one and its offset.
simd fn fill_cells(
  segment: Segment,
  runs: [Run],
  first_block: Int,
  pages: [u32],
  low: u32,
  edit cells: [Cell],
) -> (Int, Cell) {
  first = cell_of(pages, low, segment.addresses[0])
  last = cell_of(pages, low, segment.last_block().end() - 1) - first

  // These mark each block's first word in their low halves, and its last word in their high ones.
  var marks = List.filled(last + 1, u32(0))
  for run in runs {
    address = segment.addresses[run.first]
    mark_blocks(
      segment.addresses[run.first..run.end],
      segment.firsts[run.first..run.end + 1],
      address - address % cell_bytes,
      edit marks[cell_of(pages, low, address) - first..],
    )
  }

  // Taking a block's first bit from the bit after its last leaves just the bits that it covers.
  var earlier = u32(first_block), borrow: i32 = 0
  for offset in 0..last {
    mark = marks[offset]
    covered = 2 * i32(mark >> 16) - i32(mark & 0xffff) + borrow
    cells[offset] = cell_with(earlier, covered, mark)
    borrow = covered >> 16
    earlier += u32((mark & 0xffff).count_ones())
  }

  mark = marks[last]
  (last, cell_with(earlier, 2 * i32(mark >> 16) - i32(mark & 0xffff) + borrow, mark))
}

inline fn cell_with(earlier: u32, covered: i32, mark: u32) -> Cell {
  (u64(earlier) <<% 32) | u64((u32.wrap(covered) <<% 16) | (mark & 0xffff))
}

// The first mark is for the cell at `base`. The blocks are sound, so no step here wraps.
simd fn mark_blocks(addresses: [u32], firsts: [u32], base: u32, edit marks: [u32]) {
  require firsts.size == addresses.size + 1

  for i, address in addresses {
    start = (address -% base) / word_bytes
    last = start +% firsts[i + 1] -% firsts[i] -% 1
    marks[start / cell_words] |= u32(1) << Int(start % cell_words)
    marks[last / cell_words] |= u32(1 << 16) << Int(last % cell_words)
  }
}

pub fn Index.find(self, address: u32) -> Target {
  if not @low <= address <= @high { return no_target }
  cell = @cells[cell_of(@pages, @low, address)]
  target_in(u32.wrap(cell), u32(cell >> 32), address)
}

inline fn target_in(marks: u32, earlier: u32, address: u32) -> Target {
  bit = Int(address / word_bytes % cell_words)

  // This word's bit becomes the highest, and the later words' bits are shifted out.
  starts = marks <<% (31 - bit)
  at_start = (starts >= 1 << 31) & (address % word_bytes == 0)

  // This only wraps for an address that's before every block, and then it isn't used.
  target = (earlier +% u32(starts.count_ones()) -% 1) <<% 1
  if (marks >> (16 + bit)) & 1 == 0 { no_target } else if at_start { target } else { target | 1 }
}

// The most addresses that `find_all` takes.
pub const most_addresses = 2048

pub data Batch {
  addresses: [u32; most_addresses] = [0; most_addresses],
  targets: [Target; most_addresses] = [0; most_addresses],
}

// Looks up the words at these positions, which are all from `low` to `high`. The cells are fetched
// well before they're read, so that the waits for them overlap.
pub simd fn Index.find_all(self, words: [u32], positions: [u16], edit batch: Batch) {
  require positions.size <= most_addresses

  simd512.enable()
  (pages, cells, low) = (@pages[..], @cells[..], @low)
  edit addresses = batch.addresses
  edit targets = batch.targets
  for i, position in positions {
    address = words[position]
    place = cell_of(pages, low, address)
    cells.prefetch(place)
    (addresses[i], targets[i]) = (address, u32(place))
  }

  // The last row's spare lanes read the empty cells.
  rows = positions.size.ceil_div(16)
  targets[positions.size..16 * rows].fill(0)
  for row in 0..rows {
    at = 16 * row
    var found = [Cell(0); 16], marks = [u32(0); 16], earlier = [u32(0); 16]
    for k in 0..16 { found[k] = cells[Int(targets[at + k])] }
    for k in 0..16 {
      (marks[k], earlier[k]) = (u32.wrap(found[k]), u32(found[k] >> 32))
    }

    for k in 0..16 {
      targets[at + k] = target_in(marks[k], earlier[k], addresses[at + k])
    }
  }
}
