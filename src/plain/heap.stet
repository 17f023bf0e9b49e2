// A snapshot in which every word has been tried as an address.

import ./block_index { BlockIndex }
import ../evidence { Aim }
import ../machine { Machine }
import ../snapshot { Block, Snapshot }

// The target of a word that doesn't lead to a block.
pub const no_block: u32 = 0xffff_ffff

// `aims` and `targets` have an item for each word. A target is a position in `blocks`, or no_block.
pub type Heap {
  pub readonly blocks: List<Block>,
  pub readonly words: List<u32>,
  pub readonly aims: List<Aim>,
  pub readonly targets: List<u32>,
  pub readonly root_targets: List<u32>,
}
  claim @aims.size == @words.size and @targets.size == @words.size
  claim every block in @blocks { block.first + block.size <= @words.size }

pub fn Heap.of(take snapshot: Snapshot, machine: Machine = Machine {}) -> Heap {
  index = BlockIndex.of(snapshot)
  var aims = List.filled(snapshot.words.size, Aim.null)
  var targets = List.filled(snapshot.words.size, no_block)
  for i, word in snapshot.words { (aims[i], targets[i]) = resolve(index, machine, word) }

  // Even if stored links only point at starts, a register may be partway through a block.
  root_targets = snapshot.roots.map(root => index.find(root)?.block else no_block)
  Heap { blocks: snapshot.blocks, words: snapshot.words, aims, targets, root_targets }
}

inline fn resolve(index: BlockIndex, machine: Machine, word: u32) -> (Aim, u32) {
  hit = index.find(word)
    else return (if machine.is_null(word) { :null } else { :nowhere }, no_block)
  if hit.is_start { return (:start, hit.block) }
  if not machine.starts_only { return (:middle, hit.block) }
  (if machine.is_null(word) { :null } else { :stray }, no_block)
}
