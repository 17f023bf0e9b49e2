// The blocks whose words are stored until the end, since they're too rare or too long to be counted
// as they're read. A long one may have a prefix, though, whose words were counted and are left out.

import ./evidence { Aim, Witness }
import ./lookup { margin }
import ./meaning { Memory, has_word, was_seen }
import ./rows { Observed }

// A block has a position in its snapshot. Its first `prefix` words are left out, and the rest begin
// at `first`.
pub data StoredBlock { position: u32, type_number: u32, size: u32, prefix: u32, first: u32 }

// These are the blocks of one segment, in order. Each word has an aim.
pub type StoredBlocks {
  pub readonly blocks: List<StoredBlock>,
  pub readonly words: List<u32>,
  aims: List<Aim>,
}

// Whether these are the type and size of the block at its position, and its words and their aims.
pub spec fn StoredBlocks.has(self, memory: Memory, block: StoredBlock) -> Bool {
  memory.objects.get(block.position) is some(object)
    and object.type_number == block.type_number
    and object.words.size == block.size
    and block.prefix <= block.size
    and block.first + block.size - block.prefix <= @words.size
    and @aims.size == @words.size
    and every offset in Int(block.prefix)..Int(block.size) {
      at = block.first + offset - block.prefix
      @words[at] == object.words[offset] and @aims[at] == memory.aim_of(object.words[offset])
    }
}

pub spec fn StoredBlocks.is_true(self, memory: Memory) -> Bool {
  every block in @blocks { @has(memory, block) }
}

// A block's position in its segment, and the size of its prefix.
pub data Chosen { at: Int, prefix: Size }

pub fn StoredBlocks.of(observed: Observed, chosen: [Chosen]) -> StoredBlocks {
  proved require observed.is_true()
  spec memory = observed.memories[observed.snapshot]
  claim result.is_true(memory)

  segment = observed.segment
  word_count = chosen.sum(it => segment.words_of(it.at).size - it.prefix)
  var stored = StoredBlocks { blocks: [], words: [], aims: [] }
  stored.blocks.reserve_exact(chosen.size)
  stored.words.reserve_exact(word_count)
  stored.aims.reserve_exact(word_count)
  for Chosen { at, prefix } in chosen {
    invariant stored.is_true(memory) and stored.aims.size == stored.words.size

    block = segment.block(at)
    (from, to) = (block.first + prefix, Int(block.first) + block.size)
    stored.blocks.push(StoredBlock {
      position: u32(observed.first_block + at),
      type_number: block.type_number,
      size: block.size,
      prefix: u32(prefix),
      first: u32(stored.words.size),
    })

    stored.words.extend(segment.words[from..to])
    stored.aims.extend(observed.aims[margin + from..margin + to])
  }

  stored
}

pub fn StoredBlocks.block_at(self, position: Int) -> StoredBlock {
  claim @blocks.has(result) and result.position == position

  found = @blocks[@blocks.partition_point(block => block.position < position)]
  if found.position != position { panic("a block that has no shape was stored") }
  found
}

pub fn StoredBlocks.word(self, block: StoredBlock, offset: Int) -> u32 {
  claim offset >= block.prefix and @words.get(block.first + offset - block.prefix) == result

  @words[block.first..][offset - block.prefix]
}

// A stored block, with the words after its prefix and their aims.
pub data Instance { snapshot: u32, block: u32, prefix: Size, words: [u32], aims: [Aim] }

// Whether it's a block of this type, with the right words and aims.
pub spec fn Instance.is_of(self, memories: [Memory], type_number: u32) -> Bool {
  opaque

  memories.get(@snapshot) is some(memory)
    and memory.objects.get(@block) is some(object)
    and object.type_number == type_number
    and object.words.size == @prefix + @words.size
    and @aims.size == @words.size
    and every i, word in @words {
      word == object.words[@prefix + i] and @aims[i] == memory.aim_of(word)
    }
}

pub spec fn are_grouped(memories: [Memory], groups: Map<u32, List<Instance>>) -> Bool {
  every type_number, instances in groups { are_of(memories, type_number, instances) }
}

pub spec fn are_of(memories: [Memory], type_number: u32, instances: [Instance]) -> Bool {
  every it in instances { it.is_of(memories, type_number) }
}

pub proof fn instance_shows(instance: Instance, memories: [Memory], type_number: u32, offset: Int) {
  require instance.is_of(memories, type_number), 0 <= offset - instance.prefix < instance.words.size
  claim instance.aims.size == instance.words.size
  claim every witness: Witness {
    if witness.snapshot == instance.snapshot and witness.block == instance.block {
      word = instance.words[offset - instance.prefix]
      has_word(memories, witness, offset, word)
        and if witness.offset == offset and witness.value == word {
          was_seen(memories, type_number, offset, witness)
            == (instance.aims[offset - instance.prefix] is :stray | :nowhere)
        }
    }
  }
}

pub fn StoredBlocks.instance(
  self,
  snapshot: u32,
  block: StoredBlock,
  memories: ProofOnly<List<Memory>>,
) -> Instance {
  claim if memories.get(snapshot) is some(memory) and @has(memory, block) {
    result.is_of(memories, block.type_number)
  }

  (from, to) = (Int(block.first), Int(block.first) + block.size - block.prefix)
  Instance {
    snapshot,
    block: block.position,
    prefix: block.prefix,
    words: @words[from..to],
    aims: @aims[from..to],
  }
}

pub fn Instance.size(self) -> Size { @prefix + @words.size }
pub fn Instance.word(self, offset: Int) -> u32 { @words[offset - @prefix] }
pub fn Instance.aim(self, offset: Int) -> Aim { @aims[offset - @prefix] }

pub fn Instance.witness(self, offset: Int) -> Witness {
  Witness { snapshot: @snapshot, block: @block, offset: u32(offset), value: @word(offset) }
}

// Of instances that are sorted with the longest first, returns those that have this word.
pub fn having(instances: [Instance], offset: Int) -> [Instance] {
  instances[..instances.partition_point(instance => offset < instance.size())]
}

// A quick test of whether a word has more than `limit` values, as the hashes of a few of them show.
pub fn surely_exceeds(instances: [Instance], offset: Int, limit: Int) -> Bool {
  var is_seen = [false; 1024], count = 0
  for instance in instances.first_items(256) {
    hash = Int((instance.word(offset) *% 0x9e37_79b1) >> 22)
    count += Int(not is_seen[hash])
    is_seen[hash] = true
    if count > limit { return true }
  }

  false
}
