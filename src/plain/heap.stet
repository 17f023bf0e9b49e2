// A snapshot in which every word has been tried as an address.
//
// This is the reference for src/lookup.stet. Only the tests run it, so keep it simple, and don't
// merge it with the code that it checks.

import ./block_search { objects_in }
import ../evidence { Aim }
import ../machine { Machine }
import ../meaning { Memory, owner_of }
import ../snapshot { Block, Snapshot }

// The target of a word that doesn't lead to a block.
pub const no_block: u32 = 0xffff_ffff

// `aims` and `targets` have an item for each word. A target is a position in `blocks`, or no_block.
pub type Heap {
  pub readonly blocks: List<Block>,
  pub readonly words: List<u32>,
  pub readonly aims: List<Aim>,
  pub readonly targets: List<u32>,
  pub readonly root_targets: List<u32>,
}
  claim @aims.size == @words.size and @targets.size == @words.size
  claim every block in @blocks { block.first + block.size <= @words.size }

pub fn Heap.of(take snapshot: Snapshot, machine: Machine = Machine {}) -> Heap {
  // Each word and each root is what a plain search of the blocks makes of it.
  spec memory = Memory { objects: objects_in(old snapshot), roots: old snapshot.roots, machine }
  claim result.blocks == old snapshot.blocks and result.words == old snapshot.words
  claim every i, word in result.words {
    result.aims[i] == memory.aim_of(word)
      and result.targets[i] == (memory.target_of(word) else no_block)
  }

  claim result.root_targets
    == memory.roots.map(root => owner_of(memory.objects, root) else no_block)

  var aims = List.filled(snapshot.words.size, Aim.null)
  var targets = List.filled(snapshot.words.size, no_block)
  for i, word in snapshot.words { (aims[i], targets[i]) = resolve(snapshot, machine, word) }

  // Even if stored links only point at starts, a register may be partway through a block.
  root_targets = snapshot.roots.map(root => block_search.find(snapshot, root)?.block else no_block)
  Heap { blocks: snapshot.blocks, words: snapshot.words, aims, targets, root_targets }
}

fn resolve(snapshot: Snapshot, machine: Machine, word: u32) -> (Aim, u32) {
  spec memory = Memory { objects: objects_in(snapshot), roots: snapshot.roots, machine }
  claim result.0 == memory.aim_of(word) and result.1 == (memory.target_of(word) else no_block)

  proof unfold meaning.aim_of(memory.objects, machine, word)
  hit = block_search.find(snapshot, word)
    else return (if machine.is_null(word) { :null } else { :nowhere }, no_block)
  if hit.is_start { return (:start, hit.block) }
  if not machine.starts_only { return (:middle, hit.block) }
  (if machine.is_null(word) { :null } else { :stray }, no_block)
}
