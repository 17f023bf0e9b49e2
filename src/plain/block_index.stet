// Finds the block that has an address, in constant time.
//
// Each word of memory has two bits: whether a block covers it, and whether one starts there. With a
// running count of the starts, those give the block's position in the snapshot. At three bits a
// word, the index stays in the cache long after the heap has outgrown it. Memory is split into
// pages, and all the pages that have no block share one empty set of cells.

import ../snapshot { Snapshot, word_bytes }

const cell_words = 32
const page_cells = 32
const page_words = page_cells * cell_words

// Bit i of each mask is about the cell's word i.
type Cell { covered: u32 = 0, starts: u32 = 0, earlier_starts: u32 = 0 }

// A page's entry is the position of its first cell, or 0 for the empty cells. The last page is
// always empty, and stands for all the memory above it.
pub type BlockIndex { pages: List<u32>, cells: List<Cell> } where pages.size > 0

pub data Hit { block: u32, is_start: Bool }

pub fn BlockIndex.of(snapshot: Snapshot) -> BlockIndex {
  used_words = (snapshot.blocks.last()?.end() else 0) / word_bytes
  var pages = List.filled(used_words.ceil_div(page_words) + 1, u32(0))
  var cells = List.filled(page_cells, Cell {})
  for position, block in snapshot.blocks {
    start = Int(block.address) / word_bytes
    end = start + block.size
    var word = start
    while word < end {
      edit page = pages[word / page_words]
      if page == 0 {
        page = u32(cells.size)
        cells.grow_by(page_cells, Cell {})
      }

      edit cell = cells[page + word / cell_words % page_cells]
      if cell.covered == 0 { cell.earlier_starts = u32(position + Int(word > start)) }

      bit = word % cell_words
      count = min(end - word, cell_words - bit)
      cell.covered |= u32(((1 << count) - 1) << bit)
      if word == start { cell.starts |= u32(1) << bit }
      word += count
    }
  }

  BlockIndex { pages, cells }
}

pub inline fn BlockIndex.find(self, address: u32) -> Hit? {
  word = Int(address) / word_bytes
  page = @pages[min(word / page_words, @pages.size - 1)]
  cell = @cells[page + word / cell_words % page_cells]
  bit = word % cell_words
  if (cell.covered >> bit) & 1 == 0 { return none }

  // This word's bit becomes the highest, and the later words' bits are shifted out.
  starts = cell.starts <<% (cell_words - 1 - bit)
  Hit {
    block: u32(Int(cell.earlier_starts) + starts.count_ones() - 1),
    is_start: (starts >> (cell_words - 1) == 1) & (address % word_bytes == 0),
  }
}
