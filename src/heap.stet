// A snapshot in which every word has been tried as an address.

import ./block_index { BlockIndex }
import ./snapshot { Block, Snapshot }

// What a word would point at, if it were a link.
pub table Aim | is_invalid: Bool {
  null        | false
  start       | false  // a block's first byte
  middle      | false  // any other byte of a block
  nowhere     | true
}

// The target of a word that doesn't lead to a block.
pub const no_block: u32 = 0xffff_ffff

// `aims` and `targets` have an item for each word. A target is a position in `blocks`, or no_block.
pub type Heap {
  pub readonly blocks: List<Block>,
  pub readonly words: List<u32>,
  pub readonly aims: List<Aim>,
  pub readonly targets: List<u32>,
  pub readonly root_targets: List<u32>,
}
  claim @aims.size == @words.size and @targets.size == @words.size
  claim every block in @blocks { block.first + block.size <= @words.size }

pub fn Heap.of(take snapshot: Snapshot) -> Heap {
  index = BlockIndex.of(snapshot)
  var aims = List.filled(snapshot.words.size, Aim.null)
  var targets = List.filled(snapshot.words.size, no_block)
  for i, word in snapshot.words { (aims[i], targets[i]) = resolve(index, word) }

  root_targets = snapshot.roots.map(root => resolve(index, root).1)
  Heap { blocks: snapshot.blocks, words: snapshot.words, aims, targets, root_targets }
}

inline fn resolve(index: BlockIndex, word: u32) -> (Aim, u32) {
  hit = index.find(word) else return (if word == 0 { :null } else { :nowhere }, no_block)
  (if hit.is_start { :start } else { :middle }, hit.block)
}
