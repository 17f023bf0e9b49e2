// A run of a snapshot's blocks, small enough to stay in a core's cache while it's worked on.

import ./snapshot { Block, address_count, word_bytes }

// Block i has the words from `firsts[i]` up to `firsts[i + 1]`.
pub data Segment {
  addresses: List<u32> = [],
  type_numbers: List<u32> = [],
  firsts: List<u32> = [0],
  words: List<u32> = [],
}

pub inline fn Segment.block_count(self) -> Size { @addresses.size }

pub inline fn Segment.block(self, at: Int) -> Block {
  first = @firsts[at]
  size = @firsts[at + 1] - first
  Block { address: @addresses[at], type_number: @type_numbers[at], first, size }
}

pub inline fn Segment.words_of(self, at: Int) -> [u32] { @words[@firsts[at]..@firsts[at + 1]] }

pub fn Segment.last_block(self) -> Block { @block(@block_count() - 1) }

pub fn Segment.reserve(edit self, block_count: Int, word_count: Int) {
  @addresses.reserve_exact(block_count)
  @type_numbers.reserve_exact(block_count)
  @firsts.reserve_exact(block_count)
  @words.reserve_exact(word_count)
}

pub fn Segment.add(edit self, address: u32, type_number: u32, words: [u32]) {
  @addresses.push(address)
  @type_numbers.push(type_number)
  @words.extend(words)
  @firsts.push(u32(@words.size))
}

// Whether the blocks are in order of address, and as a Snapshot needs them to be.
pub simd fn Segment.is_sound(self) -> Bool {
  require @block_count() > 0

  count = @block_count()
  addresses = @addresses[..count]
  firsts = @firsts[..count + 1]
  var faults: u32 = 0
  for i in 0..count - 1 {
    size = firsts[i + 1] -% firsts[i]
    room = addresses[i + 1].saturating_sub(addresses[i]) / word_bytes
    faults |= (addresses[i] % word_bytes) | (if (size == 0) | (size > room) { u32(1) } else { 0 })
  }

  last = @last_block()
  faults == 0
    and addresses[0] > 0
    and last.address % word_bytes == 0
    and last.size > 0
    and last.end() <= address_count
}
