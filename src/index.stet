// Finds the block that has an address, with one read of a table that's too large for the cache.
//
// Memory is split into pages, and all the pages that have no block share one empty set of cells.

part proofs/index

import parallel
import cpu/simd512
import ./cells { Blocks, Cell, Extent, Target, are_in_order, cell_words, no_target, target_in }
import ./meaning {
  Object, are_apart, are_split_into, first_block_of, is_run_of, objects_of, owner_of,
}
import ./segment { Segment, are_sound }
import ./snapshot { word_bytes }

const page_cells = 64
const cell_bytes = cell_words * word_bytes
const page_bytes = page_cells * cell_bytes

// What a plain search of the blocks finds.
pub spec fn target_for(objects: [Object], address: Int) -> Int {
  at = owner_of(objects, address) else return no_target
  2 * at + Int(objects[at].address != address)
}

// Each page from `low` to `high` has the position of its first cell, which is 0 for the empty
// cells.
pub type Index {
  pub readonly low: u32,
  pub readonly high: u32,
  pages: List<u32>,
  cells: List<Cell>,
  pub readonly objects: ProofOnly<List<Object>>,
}
  claim 0 < @low <= @high and @objects.size < 1 << 30
  claim every it in @objects { @low <= it.address and it.end() <= @high + 1 }
  claim has_targets(@pages, @cells, @low, @objects)

pub fn Index.of(segments: [Segment]) -> Index {
  proved require are_sound(segments)
  claim result.objects == objects_of(segments, segments.size)

  spec objects = objects_of(segments, segments.size)
  proof meaning.objects_are_the_blocks(segments)
  low = segments.first()?.addresses[0] else word_bytes
  high = u32((segments.last()?.last_block().end() else (2 * word_bytes)) - 1)
  proof objects_are_between(objects, segments)

  runs = parallel.map(segments, runs_of)
  (pages, cell_count) = number_pages(segments, runs, low, high)
  spec extents = extents_of(objects, pages, low)
  proof segments_have_extents(objects, segments, runs, pages, low)
  table = cells_of(segments, runs, pages, low, cell_count, proof_only(extents))
  proof cells_have_targets(objects, pages, table, low)
  Index { low, high, pages, cells: table, objects: proof_only(objects) }
}

// Gives cells to each page that a run is in, and returns the pages and the number of cells.
fn number_pages(segments: [Segment], runs: [List<Run>], low: u32, high: u32) -> (List<u32>, Int) {
  proved require are_sound(segments) and runs.size == segments.size
  proved require every k, segment in segments { are_runs_of(segment, runs[k]) }
  claim are_numbered(result.0)
  claim every of_segment in runs { have_cells(result.0, low, of_segment) }

  first_page = Int(low) / page_bytes
  var pages = List.filled(Int(high) / page_bytes - first_page + 1, u32(0)), cell_count = page_cells
  spec var top = -first_page
  for k, of_segment in runs {
    invariant k == runs.size or top + first_page <= segments[k].addresses[0] / page_bytes

    for i, run in of_segment {
      invariant are_numbered_to(pages, cell_count, top)
      invariant top + first_page
        <= if i == 0 { segments[k].addresses[0] / page_bytes } else { of_segment[i - 1].last_page }
      invariant every j in 0..k { have_cells(pages, low, runs[j]) }
      invariant every j in 0..i {
        has_cells(pages, low, of_segment[j].first_page, of_segment[j].last_page)
      }

      proof top_rises(pages, cell_count, top, run.first_page - first_page)
      number_run(
        run.first_page - first_page,
        run.last_page - first_page,
        edit pages,
        edit cell_count,
      )
      spec top = run.last_page - first_page
    }
  }

  (pages, cell_count)
}

inline fn number_run(first: Int, last: Int, edit pages: [u32], edit cell_count: Int) {
  require 0 <= first <= last < pages.size
  proved require are_numbered_to(pages, cell_count, first)
  claim are_numbered_to(pages, cell_count, last)
  claim every at, page in pages {
    page != 0 or (not first <= at <= last and (old pages)[at] == 0)
  }

  for at in first..last + 1 {
    invariant are_numbered_to(pages, cell_count, max(first, at - 1))

    if pages[at] != 0 { continue }
    pages[at] = u32(cell_count)
    cell_count += page_cells
  }
}

fn cells_of(
  segments: [Segment],
  runs: [List<Run>],
  pages: [u32],
  low: u32,
  cell_count: Int,
  extents: ProofOnly<List<Extent>>,
) -> List<Cell> {
  proved require are_numbered(pages) and runs.size == segments.size and are_in_order(extents)
  proved require extents.size == first_block_of(segments, segments.size)
  proved require every k, segment in segments {
    has_extents(segment, runs[k], pages, low, blocks_of(segments, extents, k))
  }

  claim every number, cell in result {
    Blocks { extents, from: 0, to: extents.size }.are_in(number, cell)
  }

  var bounds = List<Int>(), first_blocks = List<Int>(), block_count = 0
  for k, segment in segments {
    invariant bounds.size == k
      and first_blocks.size == k
      and block_count == first_block_of(segments, k)
    invariant every j in 0..k {
      first_blocks[j] == first_block_of(segments, j)
        and bounds[j] == first_cell(blocks_of(segments, extents, j))
    }

    proof segment_has_cells(segment, runs[k], pages, low, blocks_of(segments, extents, k))
    bounds.push(cell_of(pages, low, segment.addresses[0]))
    first_blocks.push(block_count)
    block_count += segment.block_count()
  }

  // A segment may end in the cell where the next one begins, so its last cell is added afterward.
  bounds.push(cell_count)
  var table = List.filled(cell_count, Cell(0))
  last_cells = parallel.map_parts(edit table, bounds, (k, edit part) => {
    blocks = share_of(segments, extents, k)
    fill_cells(segments[k], runs[k], first_blocks[k], pages, low, edit part, blocks)
  })

  prove every k in 0..segments.size {
    is_filled(blocks_of(segments, extents, k), table[bounds[k]..bounds[k + 1]], last_cells[k])
  }

  join_cells(last_cells, bounds, edit table, proof_only(segments), extents)
  table
}

fn join_cells(
  last_cells: [(Int, Cell)],
  bounds: [Int],
  edit table: [Cell],
  segments: ProofOnly<List<Segment>>,
  extents: ProofOnly<List<Extent>>,
) {
  spec count = segments.size
  proved require last_cells.size == count
    and bounds.size == count + 1
    and bounds[count] == table.size
  proved require extents.size == first_block_of(segments, count) and are_in_order(extents)
  proved require every k in 0..count {
    0 <= bounds[k] <= bounds[k + 1] <= table.size
      and bounds[k] == first_cell(blocks_of(segments, extents, k))
      and blocks_of(segments, extents, k).is_valid()
      and segments[k].addresses.size > 0
      and is_filled(blocks_of(segments, extents, k), table[bounds[k]..bounds[k + 1]], last_cells[k])
  }

  proved require every number in 0..bounds[0] { table[number] == 0 }
  claim every number, cell in table {
    Blocks { extents, from: 0, to: extents.size }.are_in(number, cell)
  }

  for k, (offset, cell) in reverse last_cells {
    invariant every number in 0..bounds[k] { table[number] == (old table)[number] }
    invariant every number in bounds[k]..table.size {
      blocks_from(segments, extents, k).are_in(number, table[number])
    }

    spec before = table
    edit shared = table[bounds[k] + offset]
    shared = cells.joined(cell, shared)
    prove every number in bounds[k]..table.size {
      blocks_from(segments, extents, k).are_in(number, table[number])
    } by {
      filled_part_joins(
        blocks_of(segments, extents, k),
        blocks_from(segments, extents, k + 1),
        (old table)[bounds[k]..bounds[k + 1]],
        last_cells[k],
        number,
        before[number],
      )
    }
  }
}

// A segment's blocks from `first` up to `end`, which skip no page, so their cells are consecutive.
type Run { first: Int, end: Int, first_page: Int, last_page: Int }

simd fn runs_of(segment: Segment) -> List<Run> {
  proved require segment.has_sound_blocks()
  claim are_runs_of(segment, result)

  var runs = List<Run>(), first = 0
  while first < segment.block_count() {
    invariant 0 <= first <= segment.addresses.size and are_runs_to(segment, runs, first)
    decreases segment.addresses.size - first

    end = first + close_count(segment.addresses[first..])
    first_page = Int(segment.addresses[first]) / page_bytes
    runs.push(Run {
      first,
      end,
      first_page,
      last_page: (segment.block(end - 1).end() - 1) / page_bytes,
    })

    first = end
  }

  runs
}

// Counts the addresses before the first step that's long enough to skip a page.
inline fn close_count(addresses: [u32]) -> Int {
  for i in 1..addresses.size {
    if addresses[i] -% addresses[i - 1] > page_bytes { return i }
  }

  addresses.size
}

inline fn cell_of(pages: [u32], low: u32, address: Int) -> Int {
  pages[address / page_bytes - Int(low) / page_bytes] + address / cell_bytes % page_cells
}

// Writes all but the last of the segment's cells, and returns that one and its offset.
simd fn fill_cells(
  segment: Segment,
  runs: [Run],
  first_block: Int,
  pages: [u32],
  low: u32,
  edit table: [Cell],
  blocks: ProofOnly<Blocks>,
) -> (Int, Cell) {
  proved require are_numbered(pages) and has_extents(segment, runs, pages, low, blocks)
  proved require blocks.from == first_block
  claim if every cell in old table { cell == 0 } { is_filled(blocks, table, result) }

  proof segment_has_cells(segment, runs, pages, low, blocks)
  first = cell_of(pages, low, segment.addresses[0])
  last = cell_of(pages, low, segment.last_block().end() - 1) - first
  var marks = List.filled(last + 1, u32(0))

  for i, run in runs {
    invariant Blocks {
      ..blocks,
      to: blocks.from + if i == 0 { 0 } else { runs[i - 1].end },
    }.have_marks(first, marks)

    address = segment.addresses[run.first]
    shift = u32(cell_words * (address / cell_bytes - (cell_of(pages, low, address) - first)))
    proof run_is_shifted(segment, runs, pages, low, blocks, i)
    cells.mark_blocks(
      segment.addresses[run.first..run.end],
      segment.firsts[run.first..run.end + 1],
      shift,
      edit marks,
      proof_only(Blocks { ..blocks, to: blocks.from + run.first }),
      proof_only(first),
    )
  }

  (last, cells.fill(marks, u32(first_block), edit table, blocks, proof_only(first)))
}

pub fn Index.find(self, address: u32) -> Target {
  claim result == target_for(@objects, address)

  if not @low <= address <= @high { return no_target }
  cell = @cells[cell_of(@pages, @low, address)]
  target_in(u32.wrap(cell), u32(cell >> 32), address)
}

// The most addresses that `find_all` takes.
pub const most_addresses = 2048

pub data Batch {
  addresses: [u32; most_addresses] = [0; most_addresses],
  targets: [Target; most_addresses] = [0; most_addresses],
}

// Looks up the words at these positions, which are all from `low` to `high`. The cells are fetched
// well before they're read, so that the waits for them overlap.
pub simd fn Index.find_all(self, words: [u32], positions: [u16], edit batch: Batch) {
  require positions.size <= most_addresses
  claim every i, position in positions {
    position < words.size
      and batch.addresses[i] == words[position]
      and batch.targets[i] == target_for(@objects, words[position])
  }

  simd512.enable()
  (pages, table, low) = (@pages[..], @cells[..], @low)
  edit addresses = batch.addresses
  edit targets = batch.targets
  for i, position in positions {
    invariant every j in 0..i {
      positions[j] < words.size
        and addresses[j] == words[positions[j]]
        and is_cell_of(pages, low, addresses[j], targets[j])
    }

    address = words[position]
    place = cell_of(pages, low, address)
    table.prefetch(place)
    (addresses[i], targets[i]) = (address, u32(place))
  }

  // The last row's spare lanes read the empty cells.
  rows = positions.size.ceil_div(16)
  targets[positions.size..16 * rows].fill(0)
  for row in 0..rows {
    invariant every j in 16 * row..positions.size {
      is_cell_of(pages, low, addresses[j], targets[j])
    }

    at = 16 * row
    var found = [Cell(0); 16], marks = [u32(0); 16], earlier = [u32(0); 16]
    for k in 0..16 {
      invariant every j in 0..k { table.get(targets[at + j]) == found[j] }

      found[k] = table[Int(targets[at + k])]
    }

    for k in 0..16 {
      invariant every j in 0..k {
        marks[j] == u32.wrap(found[j]) and earlier[j] == found[j] >> 32
      }

      (marks[k], earlier[k]) = (u32.wrap(found[k]), u32(found[k] >> 32))
    }

    for k in 0..16 {
      invariant every j in 0..min(at + k, positions.size) {
        targets[j] == target_for(@objects, addresses[j])
      }

      proof target_is_found(pages, table, low, @objects, addresses[at + k])
      targets[at + k] = target_in(marks[k], earlier[k], addresses[at + k])
    }
  }
}
