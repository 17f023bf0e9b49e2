// Tries every word of a segment as an address.

import masks
import cpu/simd512
import ./bits
import ./cells { Target, is_start, no_target }
import ./evidence { Aim }
import ./index { Batch, Index }
import ./machine { Machine }

// Words are looked up this many at a time, so that the lists between the steps stay in the cache.
const batch_words = index.most_addresses

// `aims` has this many spare items on each side, so that a fixed number can be read at any word.
pub const margin = 64

// The answers for one segment, and scratch space that's worth keeping for the next.
pub type Lookup {
  pub readonly aims: List<Aim> = [],
  // a bit for each word that has a target, then 8 spare bytes
  pub readonly pointers: List<u8> = [],
  pub readonly targets: List<Target> = [],  // one for each of those words
  pub readonly middles: List<u32> = [],     // the words whose targets aren't starts
  in_range: List<u16>,
  batch: Box<Batch>,
  odd: List<u16>,
}

pub fn Lookup.new() -> Lookup {
  Lookup {
    in_range: List.filled(batch_words, u16(0)),
    batch: Box.of(Batch {}),
    odd: List.filled(batch_words, u16(0)),
  }
}

pub fn Lookup.resolve(edit self, index: Index, machine: Machine, words: [u32]) {
  padded = words.size.round_up(64)
  @aims.grow_to(padded + 2 * margin, Aim.null)
  @pointers.clear()
  @pointers.grow_to(padded / 8 + 8, 0)
  @targets.clear()
  @middles.clear()

  // The last few words are padded with zeros, to fill a row.
  whole = words.size - words.size % 64
  for at in 0..whole by batch_words {
    @resolve_batch(index, machine, at, words[at..min(at + batch_words, whole)])
  }

  var row = [u32(0); 64]
  row[..words.size - whole].copy_from(words[whole..])
  if whole < padded { @resolve_batch(index, machine, whole, row) }
}

fn Lookup.resolve_batch(edit self, index: Index, machine: Machine, at: Int, words: [u32]) {
  edit aims = @aims[margin + at..margin + at + words.size]
  edit marks = @pointers[at / 8..(at + words.size) / 8]
  sift(words, index.low, index.high, edit aims, edit marks)
  count = bits.positions(marks, edit @in_range)
  padded = count.round_up(16)
  index.find_all(words, @in_range[..count], edit @batch)
  edit found = @batch.targets[..padded]
  found[count..].fill(0)

  // Most of the words in range are starts, as `sift` assumed. Only the rest are gone through.
  var odd_marks = [u8(0); batch_words / 8], kept = 0
  mark_odd(found, edit odd_marks)
  var odd_count = bits.positions(odd_marks[..padded / 8], edit @odd)
  if not machine.starts_only {
    odd_count = take_middles(@batch, @in_range, edit @odd[..odd_count], edit aims, edit @middles)
  }

  for i in @odd[..odd_count] {
    position = @in_range[i]
    aims[position] = if @batch.targets[i] == no_target { :nowhere } else { :stray }
    bits.clear(edit marks, position)
    @targets.extend(@batch.targets[kept..i])
    kept = i + 1
  }

  @targets.extend(@batch.targets[kept..count])
  for span in machine.nulls { mark_nulls(words, span.low, span.high, edit aims) }
}

// Calls all the odd words middles, and adds those that are to `middles`. Moves the rest to the
// start of `odd`, and returns how many they are. It takes no branch on which is which.
fn take_middles(
  batch: Batch,
  positions: [u16],
  edit odd: [u16],
  edit aims: [Aim],
  edit middles: List<u32>,
) -> Size {
  earlier = middles.size
  middles.grow_by(odd.size, 0)
  edit added = middles[earlier..earlier + odd.size]
  var left: Size = 0
  for done in 0..odd.size {
    i = odd[done]
    aims[positions[i]] = :middle
    (added[done - left], odd[left]) = (batch.addresses[i], i)
    left += Int(batch.targets[i] == no_target)
  }

  middles.truncate(middles.size - left)
  left
}

// Marks the words from `low` to `high`, and calls them starts. No other word can be in a block.
simd fn sift(words: [u32], low: u32, high: u32, edit aims: [Aim], edit marks: [u8]) {
  require aims.size == words.size, 8 * marks.size == words.size

  simd512.enable()
  for row in 0..words.size / 64 {
    at = 64 * row

    // The words are narrowed to bytes first, which lets the aims be chosen with vectors.
    var codes = [u8(0); 64]
    for k in 0..64 {
      other = if words[at + k] == 0 { u32(0) } else { 2 }
      codes[k] = u8(if words[at + k] -% low <= high -% low { 1 } else { other })
    }

    marks.store_le64(8 * row, masks.bitmask_x64(k => codes[k] == 1))
    for k in 0..64 {
      aims[at + k] = if codes[k] == 0 { :null } else if codes[k] == 1 { :start } else { :nowhere }
    }
  }
}

simd fn mark_odd(found: [Target], edit marks: [u8]) {
  require found.size <= 8 * marks.size

  simd512.enable()
  for row in 0..found.size / 16 {
    marks.store_le16(2 * row, masks.bitmask_x16(k => not is_start(found[16 * row + k])))
  }
}

// A span of nulls never hides a word that validly points at a block.
simd fn mark_nulls(words: [u32], low: u32, high: u32, edit aims: [Aim]) {
  require aims.size == words.size

  for i, word in words {
    is_null = (word -% low <= high -% low) & ((aims[i] == :stray) | (aims[i] == :nowhere))
    aims[i] = if is_null { :null } else { aims[i] }
  }
}
