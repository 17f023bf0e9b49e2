part of index

// The cells leave out the empty pages, so a word has another number among them, which is its place.

spec fn page_at(pages: [u32], low: u32, page: Int) -> Int { pages.get(page - low / 4096) else 0 }

spec fn place_of(pages: [u32], low: u32, word: Int) -> Int {
  16 * page_at(pages, low, word / 1024) + word % 1024
}

spec fn is_cell_of(pages: [u32], low: u32, address: u32, cell: Int) -> Bool {
  0 <= address / 4096 - low / 4096 < pages.size and cell == cell_of(pages, low, address)
}

spec fn has_targets(pages: [u32], table: [Cell], low: u32, objects: [Object]) -> Bool {
  opaque

  every address: u32 { has_target(pages, table, low, objects, address) }
}

spec fn has_target(pages: [u32], table: [Cell], low: u32, objects: [Object], address: u32) -> Bool {
  if not 0 <= address / 4096 - low / 4096 < pages.size { return true }
  cell = table.get(page_at(pages, low, address / 4096) + address / 64 % 64) else return true
  target_in(u32.wrap(cell), u32(cell >> 32), address) == target_for(objects, address)
}

proof fn target_is_found(pages: [u32], table: [Cell], low: u32, objects: [Object], address: u32) {
  require has_targets(pages, table, low, objects)
  claim has_target(pages, table, low, objects, address)
}

// Whether the pages that have cells have them in order, and neighbors have them side by side.
spec fn are_numbered(pages: [u32]) -> Bool {
  opaque

  (every page in pages { page % 64 == 0 })
    and (every j in 0..pages.size {
      every i in 0..j { pages[j] == 0 or pages[i] < pages[j] }
    })
    and every j in 1..pages.size {
      pages[j] == 0 or pages[j - 1] == 0 or pages[j] == pages[j - 1] + 64
    }
}

// The same partway through, when no page after `top` has cells.
spec fn are_numbered_to(pages: [u32], cell_count: Int, top: Int) -> Bool {
  are_numbered(pages) and is_top(pages, cell_count, top)
}

spec fn is_top(pages: [u32], cell_count: Int, top: Int) -> Bool {
  opaque

  cell_count > 0 and cell_count % 64 == 0 and every at, page in pages {
    page == 0
      or (at <= top
        and page < cell_count
        and (page + 64 == cell_count
          or at < top - 1
          or (at == top - 1 and top < pages.size and pages[top] != 0)))
  }
}

proof fn top_rises(pages: [u32], cell_count: Int, top: Int, higher: Int) {
  require is_top(pages, cell_count, top), top <= higher
  claim is_top(pages, cell_count, higher)
}

spec fn has_cells(pages: [u32], low: u32, first_page: Int, last_page: Int) -> Bool {
  low / 4096 <= first_page
    and last_page - low / 4096 < pages.size
    and every at in first_page - low / 4096..last_page - low / 4096 + 1 { pages[at] != 0 }
}

spec fn have_cells(pages: [u32], low: u32, runs: [Run]) -> Bool {
  every run in runs { has_cells(pages, low, run.first_page, run.last_page) }
}

proof fn places_are_consecutive(pages: [u32], low: u32, from: Int, to: Int) {
  require are_numbered(pages), 0 <= from <= to, has_cells(pages, low, from / 1024, to / 1024)
  claim place_of(pages, low, to) - place_of(pages, low, from) == to - from

  pages_are_consecutive(pages, from / 1024 - low / 4096, to / 1024 - low / 4096)
}

proof fn pages_are_consecutive(pages: [u32], first: Int, last: Int) {
  require are_numbered(pages), 0 <= first <= last < pages.size
  require every at in first..last + 1 { pages[at] != 0 }
  claim pages[last] == pages[first] + 64 * (last - first)

  if first < last { pages_are_consecutive(pages, first, last - 1) }
}

// Whether the runs have the segment's blocks up to `end`, one after another.
spec fn are_runs_to(segment: Segment, runs: [Run], end: Int) -> Bool {
  segment.has_sound_blocks()
    and (if runs.size == 0 { 0 } else { runs[runs.size - 1].end }) == end
    and every i, run in runs {
      run.first == (if i == 0 { 0 } else { runs[i - 1].end })
        and 0 <= run.first < run.end <= segment.addresses.size
        and run.first_page == segment.addresses[run.first] / 4096
        and run.last_page == (segment.end_of(run.end - 1) - 1) / 4096
    }
}

spec fn are_runs_of(segment: Segment, runs: [Run]) -> Bool {
  are_runs_to(segment, runs, segment.addresses.size)
}

// The run that has this block.
spec fn run_with(segment: Segment, runs: [Run], at: Int, count: Int) -> Int {
  require are_runs_of(segment, runs), 0 < count <= runs.size, 0 <= at < runs[count - 1].end
  claim 0 <= result < count and runs[result].first <= at < runs[result].end

  if runs[count - 1].first <= at { count - 1 } else { run_with(segment, runs, at, count - 1) }
}

proof fn block_has_cells(of: Segment, runs: [Run], pages: [u32], low: u32, at: Int) {
  require are_runs_of(of, runs), have_cells(pages, low, runs), 0 <= at < of.addresses.size
  claim has_cells(pages, low, of.addresses[at] / 4096, (of.end_of(at) - 1) / 4096)

  run = runs[run_with(of, runs, at, runs.size)]
  segment.blocks_rise(of, run.first, at)
  segment.blocks_rise(of, at, run.end - 1)
}

spec fn extent_of(pages: [u32], low: u32, address: Int, end: Int) -> Extent {
  start = place_of(pages, low, address / 4)
  Extent { start, end: start + (end - address) / 4 }
}

spec fn extents_of(objects: [Object], pages: [u32], low: u32) -> [Extent] {
  objects.map(it => extent_of(pages, low, it.address, it.end()))
}

spec fn all_have_cells(objects: [Object], pages: [u32], low: u32) -> Bool {
  every it in objects {
    has_cells(pages, low, it.address / 4096, (it.end() - 1) / 4096)
  }
}

spec fn blocks_of(segments: [Segment], extents: [Extent], k: Int) -> Blocks {
  Blocks { extents, from: first_block_of(segments, k), to: first_block_of(segments, k + 1) }
}

// A closure can't say `proof_only` itself.
fn share_of(segments: [Segment], extents: ProofOnly<List<Extent>>, k: Int) -> ProofOnly<Blocks> {
  proof_only(blocks_of(segments, extents, k))
}

spec fn blocks_from(segments: [Segment], extents: [Extent], k: Int) -> Blocks {
  Blocks { extents, from: first_block_of(segments, k), to: extents.size }
}

spec fn first_cell(blocks: Blocks) -> Int { (blocks.extents.get(blocks.from)?.start else 0) / 16 }

spec fn last_cell(blocks: Blocks) -> Int {
  ((blocks.extents.get(blocks.to - 1)?.end else 1) - 1) / 16
}

// Whether `blocks` has the places of the segment's blocks.
spec fn has_extents(segment: Segment, runs: [Run], pages: [u32], low: u32, blocks: Blocks) -> Bool {
  opaque

  are_runs_of(segment, runs)
    and have_cells(pages, low, runs)
    and blocks.is_valid()
    and blocks.to == blocks.from + segment.addresses.size
    and every at, address in segment.addresses {
      blocks.extents[blocks.from + at] == extent_of(pages, low, address, segment.end_of(at))
    }
}

proof fn objects_are_between(objects: [Object], segments: [Segment]) {
  require are_split_into(objects, segments)
  claim objects.size < 1 << 30
  claim every it in objects {
    segments.size > 0
      and segments[0].addresses[0] <= it.address
      and it.end()
        <= segments[segments.size - 1].end_of(segments[segments.size - 1].addresses.size - 1)
  }

  meaning.objects_are_few(objects, objects.size)
  if segments.size > 0 {
    prove every i in 1..objects.size { objects[0].end() <= objects[i].address }
  }
}

proof fn segments_have_extents(
  objects: [Object],
  segments: [Segment],
  runs: [List<Run>],
  pages: [u32],
  low: u32,
) {
  require are_split_into(objects, segments), are_numbered(pages), runs.size == segments.size
  require every k, it in segments { are_runs_of(it, runs[k]) and have_cells(pages, low, runs[k]) }

  spec extents = extents_of(objects, pages, low)
  claim all_have_cells(objects, pages, low) and are_in_order(extents)
  claim every k, it in segments {
    has_extents(it, runs[k], pages, low, blocks_of(segments, extents, k))
  }

  prove every i, it in objects {
    has_cells(pages, low, it.address / 4096, (it.end() - 1) / 4096)
  } by {
    k = meaning.segment_with(segments, i, segments.size)
    first = first_block_of(segments, k)
    block_has_cells(segments[k], runs[k], pages, low, i - first)
  }

  extents_are_in_order(objects, pages, low)
}

// The places of a block's words are its extent, and no other word's place is in it.
proof fn extent_has_word(object: Object, pages: [u32], low: u32, word: Int) {
  require are_numbered(pages),
    object.address > 0,
    object.address % 4 == 0,
    object.words.size > 0,
    word >= 0
  require has_cells(pages, low, object.address / 4096, (object.end() - 1) / 4096)

  spec extent = extent_of(pages, low, object.address, object.end())
  spec place = place_of(pages, low, word)
  spec is_mapped = page_at(pages, low, word / 1024) != 0
  claim 1024 <= extent.start and extent.end == extent.start + object.words.size
  claim (extent.start <= place < extent.end) == (object.address <= 4 * word < object.end())
  claim (extent.start == place) == (object.address == 4 * word)
  claim if is_mapped and object.end() <= 4 * word { extent.end <= place }

  (first, last) = (object.address / 4, object.address / 4 + object.words.size - 1)
  places_are_consecutive(pages, low, first, last)
}

proof fn extents_are_in_order(objects: [Object], pages: [u32], low: u32) {
  require are_apart(objects), are_numbered(pages), all_have_cells(objects, pages, low)

  spec extents = extents_of(objects, pages, low)
  claim are_in_order(extents)

  prove every i, it in extents { 0 <= it.start < it.end } by {
    extent_has_word(objects[i], pages, low, 0)
  }

  prove every j in 0..extents.size {
    every i in 0..j { extents[i].end <= extents[j].start }
  } by {
    extent_has_word(objects[i], pages, low, objects[j].address / 4)
  }
}

proof fn segment_has_cells(of: Segment, runs: [Run], pages: [u32], low: u32, blocks: Blocks) {
  require are_numbered(pages), has_extents(of, runs, pages, low, blocks)
  claim are_runs_of(of, runs) and blocks.is_valid() and blocks.to == blocks.from + of.addresses.size
  claim is_cell_of(pages, low, of.addresses[0], first_cell(blocks))
  claim is_cell_of(pages, low, u32(of.end_of(of.addresses.size - 1) - 1), last_cell(blocks))
  claim 16 * first_cell(blocks) <= blocks.extents[blocks.from].start

  unfold has_extents(of, runs, pages, low, blocks)
  last = of.addresses.size - 1
  block_has_cells(of, runs, pages, low, 0)
  block_has_cells(of, runs, pages, low, last)
  places_are_consecutive(pages, low, of.addresses[last] / 4, (of.end_of(last) - 1) / 4)
}

proof fn run_is_shifted(of: Segment, runs: [Run], pages: [u32], low: u32, blocks: Blocks, i: Int) {
  require are_numbered(pages),
    has_extents(of, runs, pages, low, blocks),
    are_runs_of(of, runs),
    0 <= i < runs.size
  require blocks.is_valid(), blocks.to == blocks.from + of.addresses.size

  spec run = runs[i]
  spec address = of.addresses[run.first]
  claim 0 <= address / 4096 - low / 4096 < pages.size
  claim every at in run.first..run.end {
    blocks.extents[blocks.from + at].start
        == of.addresses[at] / 4 - 16 * (address / 64 - cell_of(pages, low, address))
      and blocks.extents[blocks.from + at].end
        == blocks.extents[blocks.from + at].start + of.firsts[at + 1] - of.firsts[at]
      and blocks.extents[blocks.from].start <= blocks.extents[blocks.from + at].start
  } by {
    unfold has_extents(of, runs, pages, low, blocks)
    segment.blocks_rise(of, run.first, at)
    segment.blocks_rise(of, at, run.end - 1)
    cells.extents_rise(blocks.extents, blocks.from, blocks.from + at)
    places_are_consecutive(pages, low, address / 4, of.addresses[at] / 4)
  }
}

// Whether a segment's part of the table has all its cells but the last, which is given apart.
spec fn is_filled(blocks: Blocks, part: [Cell], last: (Int, Cell)) -> Bool {
  last.0 == last_cell(blocks) - first_cell(blocks)
    and 0 <= last.0 <= part.size
    and (every i in 0..last.0 { blocks.are_in(first_cell(blocks) + i, part[i]) })
    and (every i in last.0..part.size { part[i] == 0 })
    and blocks.are_in(last_cell(blocks), last.1)
}

proof fn filled_part_joins(
  low: Blocks,
  high: Blocks,
  part: [Cell],
  last: (Int, Cell),
  number: Int,
  cell: Cell,
) {
  spec at = number - first_cell(low)

  require low.is_valid(),
    high.is_valid(),
    low.extents == high.extents,
    low.to == high.from,
    low.from < low.to
  require is_filled(low, part, last), at >= 0
  require high.from == high.to or first_cell(high) == first_cell(low) + part.size
  require if at < part.size { cell == part[at] } else { high.are_in(number, cell) }

  claim Blocks { ..low, to: high.to }.are_in(
    number,
    if at == last.0 { cells.joined(last.1, cell) } else { cell },
  )

  if at < last.0 {
    prove low.are_in(first_cell(low) + at, part[at])
  } else if at == last.0 {
    cells.runs_join(low, high, number, last.1, cell)
  }
}

proof fn cells_have_targets(objects: [Object], pages: [u32], table: [Cell], low: u32) {
  spec extents = extents_of(objects, pages, low)

  require are_apart(objects),
    are_numbered(pages),
    all_have_cells(objects, pages, low),
    are_in_order(extents)
  require every number, cell in table {
    Blocks { extents, from: 0, to: extents.size }.are_in(number, cell)
  }

  claim has_targets(pages, table, low, objects)

  meaning.objects_are_few(objects, objects.size)
  blocks = Blocks { extents, from: 0, to: extents.size }
  prove every address: u32 { has_target(pages, table, low, objects, address) } by {
    place = place_of(pages, low, address / 4)
    cell = table[cell_of(pages, low, address)]
    cells.cell_has_target(blocks, place, cell, address)
    target = target_in(u32.wrap(cell), u32(cell >> 32), address)
    if target != no_target {
      extent_has_word(objects[target / 2], pages, low, address / 4)
      meaning.owner_is(objects, target / 2, address)
    } else if owner_of(objects, address) is some(at) {
      extent_has_word(objects[at], pages, low, address / 4)
      prove extents[at].start <= place < extents[at].end
    }
  }
}
