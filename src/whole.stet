// The blocks whose words are kept until the end, since they're too rare or too long to be counted.

import ./evidence { Aim, Witness }
import ./lookup { margin }
import ./rows { Observed }

// A block has a position in its snapshot, and its words begin at `first`.
pub data Kept { position: u32, type_number: u32, size: u32, first: u32 }

// These are the blocks of one segment, in order. Each word has an aim.
pub type Whole { pub readonly blocks: List<Kept>, words: List<u32>, aims: List<Aim> }

// Keeps the blocks at these positions in the segment.
pub fn Whole.of(observed: Observed, chosen: [Int]) -> Whole {
  segment = observed.segment
  word_count = chosen.sum(at => segment.words_of(at).size)
  var whole = Whole { blocks: [], words: [], aims: [] }
  whole.blocks.reserve_exact(chosen.size)
  whole.words.reserve_exact(word_count)
  whole.aims.reserve_exact(word_count)
  for at in chosen {
    block = segment.block(at)
    (from, to) = (Int(block.first), Int(block.first) + block.size)
    whole.blocks.push(Kept {
      position: u32(observed.first_block + at),
      type_number: block.type_number,
      size: block.size,
      first: u32(whole.words.size),
    })

    whole.words.extend(segment.words[from..to])
    whole.aims.extend(observed.aims[margin + from..margin + to])
  }

  whole
}

pub fn Whole.block_at(self, position: Int) -> Kept {
  @blocks[@blocks.partition_point(block => block.position < position)]
}

pub fn Whole.word(self, block: Kept, offset: Int) -> u32 { @words[block.first + offset] }

// A kept block, with its words and their aims.
pub data Instance { snapshot: u32, block: u32, words: [u32], aims: [Aim] }

pub fn Whole.instance(self, snapshot: u32, block: Kept) -> Instance {
  (from, to) = (Int(block.first), Int(block.first) + block.size)
  Instance { snapshot, block: block.position, words: @words[from..to], aims: @aims[from..to] }
}

pub fn Instance.size(self) -> Size { @words.size }
pub fn Instance.word(self, offset: Int) -> u32 { @words[offset] }
pub fn Instance.aim(self, offset: Int) -> Aim { @aims[offset] }

pub fn Instance.witness(self, offset: Int) -> Witness {
  Witness { snapshot: @snapshot, block: @block, value: @word(offset) }
}

// Of instances that are sorted with the longest first, returns those that have this word.
pub fn having(instances: [Instance], offset: Int) -> [Instance] {
  instances[..instances.partition_point(instance => offset < instance.size())]
}

// A quick test of whether a word has more than `limit` values, as the hashes of a few of them show.
pub fn surely_exceeds(instances: [Instance], offset: Int, limit: Int) -> Bool {
  var is_seen = [false; 1024], count = 0
  for instance in instances.first_items(256) {
    hash = Int((instance.word(offset) *% 0x9e37_79b1) >> 22)
    count += Int(not is_seen[hash])
    is_seen[hash] = true
    if count > limit { return true }
  }

  false
}
