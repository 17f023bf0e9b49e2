// A run of a snapshot's blocks, small enough to stay in a core's cache while it's worked on.

part proofs/segment

import ./snapshot { Block, address_count, word_bytes }

// Block i has the words from `firsts[i]` up to `firsts[i + 1]`.
pub data Segment {
  addresses: List<u32> = [],
  type_numbers: List<u32> = [],
  firsts: List<u32> = [0],
  words: List<u32> = [],
}

// Whether the lists agree, so that each word is in just one block.
pub spec fn Segment.is_laid_out(self) -> Bool {
  count = @addresses.size
  @type_numbers.size == count
    and @firsts.size == count + 1
    and @firsts[0] == 0
    and @firsts[count] == @words.size
    and every i in 0..count { @firsts[i] <= @firsts[i + 1] }
}

// The address just after this block.
pub spec fn Segment.end_of(self, at: Int) -> Int {
  require @is_laid_out(), 0 <= at < @addresses.size

  @addresses[at] + 4 * (@firsts[at + 1] - @firsts[at])
}

// Whether there are blocks, and they're aligned, not empty, within memory, in order and apart.
pub spec fn Segment.has_sound_blocks(self) -> Bool {
  @is_laid_out()
    and @addresses.size > 0
    and (every i, address in @addresses {
      address > 0 and address % 4 == 0 and address < @end_of(i) <= 1 << 32
    })
    and every i in 1..@addresses.size { @end_of(i - 1) <= @addresses[i] }
}

// Whether each segment's blocks are sound, and come after those of the segment before.
pub spec fn are_sound(segments: [Segment]) -> Bool {
  (every segment in segments { segment.has_sound_blocks() }) and every k in 1..segments.size {
    segments[k - 1].end_of(segments[k - 1].addresses.size - 1) <= segments[k].addresses[0]
  }
}

pub inline fn Segment.block_count(self) -> Size { @addresses.size }

pub inline fn Segment.block(self, at: Int) -> Block {
  first = @firsts[at]
  size = @firsts[at + 1] - first
  Block { address: @addresses[at], type_number: @type_numbers[at], first, size }
}

pub inline fn Segment.words_of(self, at: Int) -> [u32] { @words[@firsts[at]..@firsts[at + 1]] }

pub fn Segment.last_block(self) -> Block { @block(@block_count() - 1) }

pub fn Segment.reserve(edit self, block_count: Int, word_count: Int) {
  claim self == old self

  @addresses.reserve_exact(block_count)
  @type_numbers.reserve_exact(block_count)
  @firsts.reserve_exact(block_count)
  @words.reserve_exact(word_count)
}

// This keeps the lists' memory.
pub fn Segment.clear(edit self) {
  claim @is_laid_out() and @addresses.is_empty()

  @addresses.clear()
  @type_numbers.clear()
  @words.clear()
  @firsts.clear()
  @firsts.push(0)
}

pub fn Segment.keep_blocks(edit self, count: Size) {
  proved require @is_laid_out() and count <= @addresses.size
  claim never panics
  claim @is_laid_out() and @addresses.size == count

  @addresses.truncate(count)
  @type_numbers.truncate(count)
  @firsts.truncate(count + 1)
  @words.truncate(@firsts[count])
}

pub fn Segment.add(edit self, address: u32, type_number: u32, words: [u32]) {
  claim if (old self).is_laid_out() { @is_laid_out() }

  @addresses.push(address)
  @type_numbers.push(type_number)
  @words.extend(words)
  @firsts.push(u32(@words.size))
}

// Whether the blocks are in order of address, and as a Snapshot needs them to be.
pub simd fn Segment.is_sound(self) -> Bool {
  require @block_count() > 0
  proved require @is_laid_out()
  claim never panics
  claim result == @has_sound_blocks()

  count = @block_count()
  addresses = @addresses[..count]
  firsts = @firsts[..count + 1]
  var faults: u32 = 0
  for i in 0..count - 1 {
    invariant (faults == 0) == every k in 0..i {
      @addresses[k] % 4 == 0 and @addresses[k] < @end_of(k) <= @addresses[k + 1]
    }

    size = firsts[i + 1] -% firsts[i]
    room = addresses[i + 1].saturating_sub(addresses[i]) / word_bytes
    faults |= (addresses[i] % word_bytes) | (if (size == 0) | (size > room) { u32(1) } else { 0 })
  }

  last = @last_block()
  faults == 0
    and addresses[0] > 0
    and last.address % word_bytes == 0
    and last.size > 0
    and last.end() <= address_count
}
