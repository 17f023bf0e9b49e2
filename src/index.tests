import ./cells { Target, no_target }
import ./snapshot { Block }

fn plain_find(blocks: [Block], address: u32) -> Target {
  position = blocks.find_where(block => {
    block.address <= address < Int(block.address) + 4 * Int(block.size)
  }) else return no_target

  u32(2 * position + Int(blocks[position].address != address))
}

// Lays out a block after each gap, for as long as they fit in memory.
fn laid_out(from: Int, gaps_and_sizes: [(Int, Int)]) -> List<Block> {
  var blocks = List<Block>(), address = from
  for (gap, size) in gaps_and_sizes {
    address += 4 * gap
    if address + 4 * size > 1 << 32 { break }
    blocks.push(Block { address: u32(address), type_number: 0, first: 0, size: u32(size) })
    address += 4 * size
  }

  blocks
}

fn expect_plain_answers(blocks: [Block], per_segment: Int, numbers: [Int]) {
  index = Index.of(blocks.chunks(per_segment).map(run => {
    var segment = Segment {}
    for block in run {
      segment.add(block.address, 0, List.filled(block.size, u32(0)))
    }

    segment
  }))

  var addresses = numbers.filter_map(number => u32.of(number))
  for address in addresses { expect index.find(address) == plain_find(blocks, address) }

  addresses.retain(address => index.low <= address <= index.high)
  var found = Batch {}
  for batch in addresses.chunks(most_addresses) {
    index.find_all(batch, List.filled_by(batch.size, i => u16(i)), edit found)
    expect found.targets[..batch.size] == batch.map(address => plain_find(blocks, address))
  }
}

// These are on each side of a cell's size and of a page's.
table Length | words: Int {
  one        | 1
  two        | 2
  five       | 5
  under_cell | 15
  cell       | 16
  over_cell  | 17
  under_page | 1023
  page       | 1024
  many_pages | 2500
}

test "the edges of each block are found as a plain search finds them" (
  lengths: List<(Length?, Length)>,
  per_segment: u8,
  elsewhere: u32,
) {
  blocks = laid_out(4, lengths.map(((gap, size)) => (gap?.words else 0, size.words)))
  var addresses: List<Int> = [0, elsewhere, 0xffff_ffff]
  for block in blocks {
    for step in -4..=4 { addresses.extend([block.address + step, block.end() + step]) }
  }

  expect_plain_answers(blocks, 1 + per_segment % 4, addresses)
}

test "every byte is found, at the bottom of memory and at the top" {
  pattern: List<(Int, Int)> = [(0, 1), (0, 1), (3, 26), (0, 70), (40, 2000), (2100, 3), (0, 32)]
  span = 4 * pattern.sum(((gap, size)) => gap + size)
  from = each(4, (1 << 32) - span)
  blocks = laid_out(from, pattern)
  expect blocks.size == pattern.size
  expect_plain_answers(blocks, each(1, 7), List.filled_by(span + 200, i => from - 100 + i))
}
