// Tries every word of a segment as an address.

part proofs/lookup

import masks
import cpu/simd512
import ./bits { is_set, lists, rank }
import ./cells { Target, is_start, no_target }
import ./evidence { Aim }
import ./index { Batch, Index, target_for }
import ./machine { Machine, Span }
import ./meaning { Object, aim_of }

// Words are looked up this many at a time, so that the lists between the steps stay in the cache.
const batch_words = index.most_addresses

// `aims` has this many spare items on each side, so that a fixed number can be read at any word.
pub const margin = 64

// The answers for one segment, and scratch space that's worth keeping for the next.
pub type Lookup {
  pub readonly aims: List<Aim> = [],
  // a bit for each word that has a target, then 8 spare bytes
  pub readonly pointers: List<u8> = [],
  pub readonly targets: List<Target> = [],  // one for each of those words
  pub readonly middles: List<u32> = [],     // the words whose targets aren't starts
  in_range: List<u16>,
  batch: Box<Batch>,
  odd: List<u16>,
}

pub fn Lookup.new() -> Lookup {
  Lookup {
    in_range: List.filled(batch_words, u16(0)),
    batch: Box.of(Batch {}),
    odd: List.filled(batch_words, u16(0)),
  }
}

pub spec fn has_target(objects: [Object], machine: Machine, word: u32) -> Bool {
  aim_of(objects, machine, word) is :start | :middle
}

pub spec fn targets_in(objects: [Object], machine: Machine, words: [u32]) -> [Int] {
  words.filter(word => has_target(objects, machine, word)).map(word => target_for(objects, word))
}

pub spec fn middles_in(objects: [Object], machine: Machine, words: [u32]) -> [u32] {
  words.filter(word => aim_of(objects, machine, word) is :middle)
}

// Whether the bitmap has a bit for just the words that have a target.
pub spec fn marks_pointers(
  objects: [Object],
  machine: Machine,
  words: [u32],
  pointers: [u8],
) -> Bool {
  words.size <= 8 * pointers.size and every i in 0..8 * pointers.size {
    is_set(pointers, i) == (i < words.size and has_target(objects, machine, words[i]))
  }
}

pub fn Lookup.resolve(edit self, index: Index, machine: Machine, words: [u32]) {
  // Each word is what a plain search of the blocks makes of it.
  claim margin + words.size <= @aims.size
  claim every i, word in words { @aims[margin + i] == aim_of(index.objects, machine, word) }
  claim marks_pointers(index.objects, machine, words, @pointers) and @pointers.size % 8 == 0
  claim @targets == targets_in(index.objects, machine, words)
  claim @middles == middles_in(index.objects, machine, words)

  padded = words.size.round_up(64)
  @aims.grow_to(padded + 2 * margin, Aim.null)
  @pointers.clear()
  @pointers.grow_to(padded / 8 + 8, 0)
  @targets.clear()
  @middles.clear()

  // The last few words are padded with zeros, to fill a row.
  in_rows = words.size - words.size % 64
  var at = 0
  while at < in_rows {
    end = min(at + batch_words, in_rows)
    @resolve_batch(index, machine, at, words[at..end], proof_only(words[..at]))
    at = end
  }

  var row = [u32(0); 64]
  row[..words.size - in_rows].copy_from(words[in_rows..])
  if in_rows < padded {
    @resolve_batch(index, machine, in_rows, row, proof_only(words[..in_rows]))
    proof zeros_add_nothing(self, index, machine, words, row[words.size - in_rows..])
  }
}

// These words come after the first `at`, which are `done`.
fn Lookup.resolve_batch(
  edit self,
  index: Index,
  machine: Machine,
  at: Int,
  words: [u32],
  done: ProofOnly<List<u32>>,
) {
  proved require at == done.size and at % 64 == 0 and words.size % 64 == 0
  proved require @has_resolved(index.objects, machine, done)
  claim @has_resolved(index.objects, machine, done + words) and @pointers.size == old @pointers.size

  edit aims = @aims[margin + at..margin + at + words.size]
  edit marks = @pointers[at / 8..(at + words.size) / 8]
  sift(words, index.low, index.high, edit aims, edit marks)
  count = bits.positions(marks, edit @in_range)
  in_range = @in_range[..count]
  index.find_all(words, in_range, edit @batch)
  edit found = @batch.targets[..count.round_up(16)]
  found[count..].fill(0)

  spec sifted = Sifted { objects: index.objects, words, marks }

  spec first_aims = aims
  sort_out(
    machine,
    @batch,
    in_range,
    edit @odd,
    edit aims,
    edit marks,
    edit @targets,
    edit @middles,
    proof_only(sifted),
  )
  spec plain_aims = aims
  for n, span in machine.nulls {
    invariant every i, word in words {
      aims[i] == with_nulls(plain_aims[i], word, machine.nulls[..n])
    }

    mark_nulls(words, span.low, span.high, edit aims)
  }

  prove every i, word in words {
    aims[i] == aim_of(index.objects, machine, word)
      and is_set(marks, i) == has_target(index.objects, machine, word)
  } by {
    aim_goes_by_target(index.objects, machine, word)
  }

  spec (new_aims, new_marks) = (aims, marks)
  proof batch_is_added(old self, self, index.objects, machine, done, words, new_aims, new_marks)
}

// Most of the words in range are starts, as `sift` assumed. Only the rest are gone through.
inline fn sort_out(
  machine: Machine,
  batch: Batch,
  positions: [u16],
  edit odd: [u16],
  edit aims: [Aim],
  edit marks: [u8],
  edit targets: List<Target>,
  edit middles: List<u32>,
  sifted: ProofOnly<Sifted>,
) {
  proved require sifted.gave(positions, batch.addresses, batch.targets)
  proved require marks == sifted.marks and aims.size == sifted.words.size
  proved require every j in positions.size..min(positions.size.round_up(16), batch_words) {
    batch.targets[j] == 0
  }

  proved require every i, word in sifted.words {
    is_set(marks, i) or target_for(sifted.objects, word) == no_target
  }

  claim every i, word in sifted.words {
    target = target_for(sifted.objects, word)
    aims[i]
        == (if is_set(sifted.marks, i) and target % 2 == 1 {
          odd_aim(machine, target)
        } else {
          (old aims)[i]
        })
      and is_set(marks, i) == not is_dropped(machine, target)
  }

  claim targets == old targets + targets_in(sifted.objects, machine, sifted.words)
  claim middles == old middles + middles_in(sifted.objects, machine, sifted.words)

  padded = positions.size.round_up(16)
  var odd_marks = [u8(0); batch_words / 8]
  mark_odd(batch.targets[..padded], edit odd_marks[..padded / 8])
  var odd_count = bits.positions(odd_marks[..padded / 8], edit odd)
  proof odd_ones_are_listed(
    batch.targets,
    positions.size,
    odd_marks[..padded / 8],
    odd[..odd_count],
  )
  proof only_batch_counts(sifted, machine, positions, batch.addresses, batch.targets)
  if not machine.starts_only {
    odd_count = take_middles(
      batch,
      positions,
      edit odd[..odd_count],
      edit aims,
      edit middles,
      sifted,
      proof_only(machine),
    )
  }

  drop_invalid(
    batch,
    positions,
    odd[..odd_count],
    edit aims,
    edit marks,
    edit targets,
    sifted,
    proof_only(machine),
  )
}

// Calls all the odd words middles, and adds those that are to `middles`. Moves the rest to the
// start of `odd`, and returns how many they are. It takes no branch on which is which.
fn take_middles(
  batch: Batch,
  positions: [u16],
  edit odd: [u16],
  edit aims: [Aim],
  edit middles: List<u32>,
  sifted: ProofOnly<Sifted>,
  machine: ProofOnly<Machine>,
) -> Size {
  proved require sifted.gave(positions, batch.addresses, batch.targets) and not machine.starts_only
  proved require aims.size == sifted.words.size
    and are_picked(odd, batch.targets, positions.size, true)
  claim result <= odd.size and are_picked(odd[..result], batch.targets, positions.size, false)
  claim middles
    == old middles + middles_in(sifted.objects, machine, batch.addresses[..positions.size])
  claim every i, word in sifted.words {
    aims[i]
      == if is_set(sifted.marks, i) and target_for(sifted.objects, word) % 2 == 1 {
        :middle
      } else {
        (old aims)[i]
      }
  }

  earlier = middles.size
  middles.grow_by(odd.size, 0)
  edit added = middles[earlier..earlier + odd.size]
  var left: Size = 0
  spec var next = 0
  for done in 0..odd.size {
    invariant left <= done and next == after_pick(old odd, done) and 0 <= next <= positions.size
    invariant every d in done..odd.size { odd[d] == (old odd)[d] }
    invariant are_picked(odd[..left], batch.targets, next, false)
    invariant added[..done - left] == middles_in(sifted.objects, machine, batch.addresses[..next])
    invariant every i, word in sifted.words {
      aims[i]
        == if sifted.is_before(i, next) and target_for(sifted.objects, word) % 2 == 1 {
          :middle
        } else {
          (old aims)[i]
        }
    }

    i = odd[done]
    proof pick_is_next(old odd, batch.targets, positions.size, true, done)
    proof starts_are_no_middles(sifted, machine, positions, batch.addresses, batch.targets, next, i)
    proof one_more_word(sifted.objects, machine, batch.addresses, i)
    aims[positions[i]] = :middle
    (added[done - left], odd[left]) = (batch.addresses[i], i)
    left += Int(batch.targets[i] == no_target)
    spec next = i + 1
  }

  proof starts_are_no_middles(
    sifted, machine, positions, batch.addresses, batch.targets, next, positions.size,
  )
  spec found = added[..odd.size - left]
  prove middles[..earlier] == old middles and middles[earlier..middles.size - left] == found
  middles.truncate(middles.size - left)
  left
}

// Gives these words of the batch their aims and unmarks them, and keeps the targets of the others.
inline fn drop_invalid(
  batch: Batch,
  positions: [u16],
  invalid: [u16],
  edit aims: [Aim],
  edit marks: [u8],
  edit targets: List<Target>,
  sifted: ProofOnly<Sifted>,
  machine: ProofOnly<Machine>,
) {
  proved require sifted.gave(positions, batch.addresses, batch.targets)
  proved require marks == sifted.marks and aims.size == sifted.words.size
  proved require are_picked(invalid, batch.targets, positions.size, machine.starts_only)
  claim targets
    == old targets + targets_in(sifted.objects, machine, batch.addresses[..positions.size])
  claim every i, word in sifted.words {
    target = target_for(sifted.objects, word)
    is_dropped_here = is_set(sifted.marks, i) and is_dropped(machine, target)
    aims[i] == (if is_dropped_here { odd_aim(machine, target) } else { (old aims)[i] })
      and is_set(marks, i) == (is_set(sifted.marks, i) and not is_dropped_here)
  }

  var kept = 0
  for n, j in invalid {
    invariant kept == after_pick(invalid, n) and 0 <= kept <= positions.size
    invariant targets == old targets + targets_in(sifted.objects, machine, batch.addresses[..kept])
    invariant every i, word in sifted.words {
      target = target_for(sifted.objects, word)
      is_dropped_here = sifted.is_before(i, kept) and is_dropped(machine, target)
      aims[i] == (if is_dropped_here { odd_aim(machine, target) } else { (old aims)[i] })
        and is_set(marks, i) == (is_set(sifted.marks, i) and not is_dropped_here)
    }

    proof pick_is_next(invalid, batch.targets, positions.size, machine.starts_only, n)
    proof all_are_kept(sifted, machine, positions, batch.addresses, batch.targets, kept, j)
    proof one_more_word(sifted.objects, machine, batch.addresses, j)
    position = positions[j]
    aims[position] = if batch.targets[j] == no_target { :nowhere } else { :stray }
    bits.clear(edit marks, position)
    targets.extend(batch.targets[kept..j])
    kept = j + 1
  }

  proof pick_is_next(invalid, batch.targets, positions.size, machine.starts_only, invalid.size)
  proof all_are_kept(
    sifted, machine, positions, batch.addresses, batch.targets, kept, positions.size,
  )
  targets.extend(batch.targets[kept..positions.size])
}

// Marks the words from `low` to `high`, and calls them starts. No other word can be in a block.
simd fn sift(words: [u32], low: u32, high: u32, edit aims: [Aim], edit marks: [u8]) {
  require aims.size == words.size, 8 * marks.size == words.size
  proved require low <= high and words.size % 64 == 0
  claim every i, word in words { aims[i] == first_aim(word, low, high) }
  claim every i, word in words { is_set(marks, i) == (low <= word <= high) }

  simd512.enable()
  for row in 0..words.size / 64 {
    at = 64 * row

    // The words are narrowed to bytes first, which lets the aims be chosen with vectors.
    var codes = [u8(0); 64]
    for k in 0..64 {
      other = if words[at + k] == 0 { u32(0) } else { 2 }
      codes[k] = u8(if words[at + k] -% low <= high -% low { 1 } else { other })
    }

    in_range = masks.bitmask_x64(k => codes[k] == 1)
    marks.store_le64(8 * row, in_range)
    for k in 0..64 {
      aims[at + k] = if codes[k] == 0 { :null } else if codes[k] == 1 { :start } else { :nowhere }
    }
  }
}

simd fn mark_odd(found: [Target], edit marks: [u8]) {
  require found.size == 8 * marks.size
  proved require found.size % 16 == 0
  claim every j, target in found { is_set(marks, j) == (target % 2 == 1) }

  simd512.enable()
  for row in 0..found.size / 16 {
    invariant every j in 0..16 * row { is_set(marks, j) == (found[j] % 2 == 1) }

    odd = masks.bitmask_x16(k => not is_start(found[16 * row + k]))
    marks.store_le16(2 * row, odd)
  }
}

// A span of nulls never hides a word that validly points at a block.
simd fn mark_nulls(words: [u32], low: u32, high: u32, edit aims: [Aim]) {
  require aims.size == words.size
  proved require low <= high
  claim every i, word in words {
    aims[i]
      == if low <= word <= high and (old aims)[i] is :stray | :nowhere {
        :null
      } else {
        (old aims)[i]
      }
  }

  for i, word in words {
    is_null = (word -% low <= high -% low) & ((aims[i] == :stray) | (aims[i] == :nowhere))
    aims[i] = if is_null { :null } else { aims[i] }
  }
}
