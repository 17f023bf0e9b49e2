fn plain_find(blocks: [Block], address: u32) -> Hit? {
  position = try blocks.find_where(block => {
    block.address <= address < Int(block.address) + 4 * Int(block.size)
  })

  Hit { block: u32(position), is_start: blocks[position].address == address }
}

// Lays out a block after each gap, for as long as they fit in memory.
fn laid_out(from: Int, gaps_and_sizes: [(Int, Int)]) -> Snapshot {
  var blocks = List<Block>(), address = from
  for (gap, size) in gaps_and_sizes {
    address += 4 * gap
    if address + 4 * size > 1 << 32 { break }
    blocks.push(Block { address: u32(address), type_number: 0, first: 0, size: u32(size) })
    address += 4 * size
  }

  Snapshot.of(blocks, List.filled(Int(blocks.map(block => block.size).max() else 0), u32(0)), [])
}

fn expect_plain_answers(snapshot: Snapshot, addresses: [Int]) {
  for number in addresses {
    address = u32.of(number) else continue
    expect find(snapshot, address) == plain_find(snapshot.blocks, address)
  }
}

table Length | words: Int {
  one        | 1
  two        | 2
  five       | 5
  under_cell | 31
  cell       | 32
  over_cell  | 33
  under_page | 1023
  page       | 1024
  many_pages | 2500
}

test "the edges of each block are found as a plain search finds them" (
  lengths: List<(Length?, Length)>,
  elsewhere: u32,
) {
  snapshot = laid_out(4, lengths.map(((gap, size)) => (gap?.words else 0, size.words)))
  var addresses: List<Int> = [0, elsewhere, 0xffff_ffff]
  for block in snapshot.blocks {
    for step in -4..=4 { addresses.extend([block.address + step, block.end() + step]) }
  }

  expect_plain_answers(snapshot, addresses)
}

test "every byte is found, at the bottom of memory and at the top" {
  pattern: List<(Int, Int)> = [(0, 1), (0, 1), (3, 26), (0, 70), (40, 2000), (2100, 3), (0, 32)]
  span = 4 * pattern.sum(((gap, size)) => gap + size)
  from = each(4, (1 << 32) - span)
  snapshot = laid_out(from, pattern)
  expect snapshot.blocks.size == pattern.size
  expect_plain_answers(snapshot, List.filled_by(span + 200, i => from - 100 + i))
}
