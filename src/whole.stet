// The blocks whose words are kept until the end, since they're too rare or too long to be counted.
// A long one may have a head, though, whose words were counted and are left out.

import ./evidence { Aim, Witness }
import ./lookup { margin }
import ./rows { Observed }

// A block has a position in its snapshot, and the words after its head begin at `first`.
pub data Kept { position: u32, type_number: u32, size: u32, head: u32, first: u32 }

// These are the blocks of one segment, in order. Each word has an aim.
pub type Whole { pub readonly blocks: List<Kept>, words: List<u32>, aims: List<Aim> }

// A block's position in its segment, and the size of its head.
pub data Chosen { at: Int, head: Size }

pub fn Whole.of(observed: Observed, chosen: [Chosen]) -> Whole {
  segment = observed.segment
  word_count = chosen.sum(it => segment.words_of(it.at).size - it.head)
  var whole = Whole { blocks: [], words: [], aims: [] }
  whole.blocks.reserve_exact(chosen.size)
  whole.words.reserve_exact(word_count)
  whole.aims.reserve_exact(word_count)
  for Chosen { at, head } in chosen {
    block = segment.block(at)
    (from, to) = (block.first + head, Int(block.first) + block.size)
    whole.blocks.push(Kept {
      position: u32(observed.first_block + at),
      type_number: block.type_number,
      size: block.size,
      head: u32(head),
      first: u32(whole.words.size),
    })

    whole.words.extend(segment.words[from..to])
    whole.aims.extend(observed.aims[margin + from..margin + to])
  }

  whole
}

pub fn Whole.block_at(self, position: Int) -> Kept {
  @blocks[@blocks.partition_point(block => block.position < position)]
}

pub fn Whole.word(self, block: Kept, offset: Int) -> u32 {
  @words[block.first..][offset - block.head]
}

// A kept block, with the words after its head and their aims.
pub data Instance { snapshot: u32, block: u32, head: Size, words: [u32], aims: [Aim] }

pub fn Whole.instance(self, snapshot: u32, block: Kept) -> Instance {
  (from, to) = (Int(block.first), Int(block.first) + block.size - block.head)
  Instance {
    snapshot,
    block: block.position,
    head: block.head,
    words: @words[from..to],
    aims: @aims[from..to],
  }
}

pub fn Instance.size(self) -> Size { @head + @words.size }
pub fn Instance.word(self, offset: Int) -> u32 { @words[offset - @head] }
pub fn Instance.aim(self, offset: Int) -> Aim { @aims[offset - @head] }

pub fn Instance.witness(self, offset: Int) -> Witness {
  Witness { snapshot: @snapshot, block: @block, value: @word(offset) }
}

// Of instances that are sorted with the longest first, returns those that have this word.
pub fn having(instances: [Instance], offset: Int) -> [Instance] {
  instances[..instances.partition_point(instance => offset < instance.size())]
}

// A quick test of whether a word has more than `limit` values, as the hashes of a few of them show.
pub fn surely_exceeds(instances: [Instance], offset: Int, limit: Int) -> Bool {
  var is_seen = [false; 1024], count = 0
  for instance in instances.first_items(256) {
    hash = Int((instance.word(offset) *% 0x9e37_79b1) >> 22)
    count += Int(not is_seen[hash])
    is_seen[hash] = true
    if count > limit { return true }
  }

  false
}
