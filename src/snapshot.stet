// A heap as it was dumped: blocks of untyped words, and the roots.

must not panic

pub const word_bytes = 4
pub const address_count = 1 << 32

// A block's words are `size` of its snapshot's words, beginning with the one at `first`.
pub data Block { address: u32, type_number: u32, first: u32, size: u32 }

// The address just after the block.
pub fn Block.end(self) -> Int { Int(@address) + word_bytes * Int(@size) }

// Where the block's word at this offset is, among its snapshot's words.
pub fn Block.position_of(self, offset: Size) -> Int {
  require offset < @size

  @first + offset
}

pub type Snapshot {
  pub readonly blocks: List<Block>,
  pub readonly words: List<u32>,
  pub readonly roots: List<u32>,
}
  claim every block in @blocks { is_placed(block) and block.first + block.size <= @words.size }
  // The blocks are in order of address, and none overlaps the next.
  claim every i in 1..@blocks.size { plain_end(@blocks[i - 1]) <= @blocks[i].address }

spec fn plain_end(block: Block) -> Int { block.address + 4 * block.size }

spec fn is_placed(block: Block) -> Bool {
  block.address > 0 and block.address % 4 == 0 and block.size > 0 and plain_end(block) <= 1 << 32
}

// Each case has the address of the block at fault.
pub type BadBlock = at_null | unaligned(u32) | empty(u32) | past_memory(u32) | overlap(u32, u32)

BadBlock is Shown {
  fn text(self) -> Text {
    match self {
      :at_null => "a block is at address 0, which is null"
      :unaligned(address) => "the block at {hex(address)} isn't at a multiple of {word_bytes}"
      :empty(address) => "the block at {hex(address)} has no words"
      :past_memory(address) => "the block at {hex(address)} runs past the last 32-bit address"
      :overlap(low, high) => "the blocks at {hex(low)} and {hex(high)} overlap"
    }
  }
}

pub fn hex(word: u32) -> Text { "0x{Int(word).hex(1)}" }

// The blocks may come in any order.
pub fn Snapshot.of(
  take blocks: List<Block>,
  take words: List<u32>,
  take roots: List<u32>,
) -> Snapshot {
  proved require every block in blocks { block.first + block.size <= words.size }

  if not blocks.is_sorted_by(block => block.address) { blocks.sort_by_int(block => block.address) }

  for i, block in blocks {
    if block.address == 0 { fail BadBlock.at_null }
    if block.address % word_bytes != 0 { fail BadBlock.unaligned(block.address) }
    if block.size == 0 { fail BadBlock.empty(block.address) }
    if block.end() > address_count { fail BadBlock.past_memory(block.address) }
    if i > 0 and blocks[i - 1].end() > block.address {
      fail BadBlock.overlap(blocks[i - 1].address, block.address)
    }
  }

  Snapshot { blocks, words, roots }
}
