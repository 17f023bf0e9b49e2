// Blocks at awkward addresses, and the addresses worth looking up among them. The tests of the
// index and of src/plain's search both use these.
import ./snapshot { Block }

// These are on each side of the size of one of the index's cells, of two, and of a page.
pub table Length  | words: Int {
  one             | 1
  two             | 2
  five            | 5
  under_cell      | 15
  cell            | 16
  over_cell       | 17
  under_two_cells | 31
  two_cells       | 32
  over_two_cells  | 33
  under_page      | 1023
  page            | 1024
  many_pages      | 2500
}

pub data Placing { blocks: List<Block>, addresses: List<u32> }

// Each block has a size, and may have a gap before it. The addresses are near the blocks' edges.
pub fn around_edges(lengths: [(Length?, Length)], elsewhere: u32) -> Placing {
  blocks = laid_out(4, lengths.map(((gap, size)) => (gap?.words else 0, size.words)))
  var numbers: List<Int> = [0, elsewhere, 0xffff_ffff]
  for block in blocks {
    for step in -4..=4 { numbers.extend([block.address + step, block.end() + step]) }
  }

  Placing { blocks, addresses: numbers.filter_map(number => u32.of(number)) }
}

// A few blocks at the bottom of memory or at its top, and every address in and around them.
pub fn every_byte(is_at_top: Bool) -> Placing {
  pattern: List<(Int, Int)> = [(0, 1), (0, 1), (3, 26), (0, 70), (40, 2000), (2100, 3), (0, 32)]
  span = 4 * pattern.sum(((gap, size)) => gap + size)
  from = if is_at_top { (1 << 32) - span } else { 4 }
  blocks = laid_out(from, pattern)
  expect blocks.size == pattern.size

  numbers = List.filled_by(span + 200, i => from - 100 + i)
  Placing { blocks, addresses: numbers.filter_map(number => u32.of(number)) }
}

// Lays out a block after each gap, for as long as they fit in memory.
fn laid_out(from: Int, gaps_and_sizes: [(Int, Int)]) -> List<Block> {
  var blocks = List<Block>(), address = from
  for (gap, size) in gaps_and_sizes {
    address += 4 * gap
    if address + 4 * size > 1 << 32 { break }
    blocks.push(Block { address: u32(address), type_number: 0, first: 0, size: u32(size) })
    address += 4 * size
  }

  blocks
}

// The position of the block that has this address, found by trying each in turn.
pub fn linear_search(blocks: [Block], address: u32) -> Int? {
  blocks.find_where(block => block.address <= address < Int(block.address) + 4 * Int(block.size))
}
