part of lookup

spec fn Lookup.has_resolved(self, objects: [Object], machine: Machine, words: [u32]) -> Bool {
  margin + words.size <= @aims.size
    and (every i, word in words { @aims[margin + i] == aim_of(objects, machine, word) })
    and marks_pointers(objects, machine, words, @pointers)
    and @targets == targets_in(objects, machine, words)
    and @middles == middles_in(objects, machine, words)
}

// What a word is called once it's sifted, once it's looked up, and once the spans of nulls are
// known.
spec fn first_aim(word: u32, low: u32, high: u32) -> Aim {
  if low <= word <= high { :start } else if word == 0 { :null } else { :nowhere }
}

spec fn odd_aim(machine: Machine, target: Int) -> Aim {
  if target == no_target { :nowhere } else if machine.starts_only { :stray } else { :middle }
}

spec fn with_nulls(aim: Aim, word: u32, nulls: [Span]) -> Aim {
  if aim is :stray | :nowhere and (any span in nulls { span.low <= word <= span.high }) {
    :null
  } else {
    aim
  }
}

spec fn is_dropped(machine: Machine, target: Int) -> Bool { is_picked(target, machine.starts_only) }

proof fn aim_goes_by_target(objects: [Object], machine: Machine, word: u32) {
  require objects.size < 1 << 30

  spec target = target_for(objects, word)
  spec aim = aim_of(objects, machine, word)
  claim has_target(objects, machine, word) == not is_dropped(machine, target)
  claim (aim is :middle) == (target % 2 == 1 and not is_dropped(machine, target))
  claim if target % 2 == 0 { aim is :start }
  claim if target % 2 == 1 and word != 0 {
    aim == with_nulls(odd_aim(machine, target), word, machine.nulls)
  }

  claim if target == no_target and word == 0 { aim is :null }
}

// A batch's words, and a bit for each that's in the range of the blocks.
spec data Sifted { objects: List<Object>, words: List<u32>, marks: List<u8> }

// Whether these are the marked words' positions, their values and their targets.
spec fn Sifted.gave(self, positions: [u16], addresses: [u32], targets: [Target]) -> Bool {
  @objects.size < 1 << 30
    and @words.size == 8 * @marks.size
    and positions.size <= addresses.size
    and addresses.size == targets.size
    and lists(@marks, @words.size, positions)
    and every j, at in positions {
      addresses[j] == @words[at] and targets[j] == target_for(@objects, @words[at])
    }
}

// Whether this word is among the first `count` that are marked.
spec fn Sifted.is_before(self, at: Int, count: Int) -> Bool {
  is_set(@marks, at) and rank(@marks, at) < count
}

spec fn is_picked(target: Int, with_middles: Bool) -> Bool {
  target == no_target or (with_middles and target % 2 == 1)
}

spec fn after_pick(picks: [u16], count: Int) -> Int {
  if 0 < count <= picks.size { picks[count - 1] + 1 } else { 0 }
}

// Whether `picks` has the positions of just the picked targets before `end`, in order.
spec fn are_picked(picks: [u16], targets: [Target], end: Int, with_middles: Bool) -> Bool {
  opaque

  end <= targets.size
    and every n in 0..picks.size + 1 { is_next_pick(picks, targets, end, with_middles, n) }
}

spec fn is_next_pick(
  picks: [u16],
  targets: [Target],
  end: Int,
  with_middles: Bool,
  n: Int,
) -> Bool {
  require 0 <= n <= picks.size

  to = if n == picks.size { end } else { Int(picks[n]) }
  after_pick(picks, n) <= to <= end <= targets.size
    and (n == picks.size or (to < end and is_picked(targets[to], with_middles)))
    and every j in after_pick(picks, n)..to { not is_picked(targets[j], with_middles) }
}

proof fn pick_is_next(picks: [u16], targets: [Target], end: Int, with_middles: Bool, n: Int) {
  require are_picked(picks, targets, end, with_middles), 0 <= n <= picks.size
  claim is_next_pick(picks, targets, end, with_middles, n)
}

proof fn odd_ones_are_listed(targets: [Target], count: Int, marks: [u8], odd: [u16]) {
  require 0 <= count <= 8 * marks.size <= targets.size, lists(marks, 8 * marks.size, odd)
  require every j in 0..8 * marks.size { is_set(marks, j) == (j < count and targets[j] % 2 == 1) }
  claim are_picked(odd, targets, count, true)

  prove every n in 0..odd.size + 1 { is_next_pick(odd, targets, count, true, n) } by {
    bits.none_is_between(marks, 8 * marks.size, odd, n)
  }
}

proof fn one_more_word(objects: [Object], machine: Machine, words: [u32], at: Int) {
  require 0 <= at < words.size, objects.size < 1 << 30

  spec target = target_for(objects, words[at])
  claim targets_in(objects, machine, words[..at + 1])
    == targets_in(objects, machine, words[..at])
      + if is_dropped(machine, target) { [] } else { [target] }
  claim middles_in(objects, machine, words[..at + 1])
    == middles_in(objects, machine, words[..at])
      + if target % 2 == 0 or is_dropped(machine, target) { [] } else { [words[at]] }
}

proof fn starts_are_no_middles(
  sifted: Sifted,
  machine: Machine,
  positions: [u16],
  addresses: [u32],
  targets: [Target],
  from: Int,
  to: Int,
) {
  require sifted.gave(positions, addresses, targets), 0 <= from <= to <= positions.size
  require every j in from..to { not is_picked(targets[j], true) }
  claim middles_in(sifted.objects, machine, addresses[..to])
    == middles_in(sifted.objects, machine, addresses[..from])

  if from < to {
    starts_are_no_middles(sifted, machine, positions, addresses, targets, from, to - 1)
  }
}

proof fn all_are_kept(
  sifted: Sifted,
  machine: Machine,
  positions: [u16],
  addresses: [u32],
  targets: [Target],
  from: Int,
  to: Int,
) {
  require sifted.gave(positions, addresses, targets), 0 <= from <= to <= positions.size
  require every j in from..to { not is_dropped(machine, targets[j]) }
  claim targets_in(sifted.objects, machine, addresses[..to])
    == targets_in(sifted.objects, machine, addresses[..from]) + targets[from..to]

  if from < to {
    all_are_kept(sifted, machine, positions, addresses, targets, from, to - 1)
  }
}

// The words that are out of range have no targets to add.
proof fn only_batch_counts(
  sifted: Sifted,
  machine: Machine,
  positions: [u16],
  addresses: [u32],
  targets: [Target],
) {
  require sifted.gave(positions, addresses, targets)
  require every i, word in sifted.words {
    is_set(sifted.marks, i) or target_for(sifted.objects, word) == no_target
  }

  claim targets_in(sifted.objects, machine, sifted.words)
    == targets_in(sifted.objects, machine, addresses[..positions.size])
  claim middles_in(sifted.objects, machine, sifted.words)
    == middles_in(sifted.objects, machine, addresses[..positions.size])

  only_batch_counts_to(sifted, machine, positions, addresses, targets, sifted.words.size)
}

proof fn only_batch_counts_to(
  sifted: Sifted,
  machine: Machine,
  positions: [u16],
  addresses: [u32],
  targets: [Target],
  end: Int,
) {
  require sifted.gave(positions, addresses, targets), 0 <= end <= sifted.words.size
  require every i, word in sifted.words {
    is_set(sifted.marks, i) or target_for(sifted.objects, word) == no_target
  }

  spec count = rank(sifted.marks, end)
  claim count <= positions.size
  claim targets_in(sifted.objects, machine, sifted.words[..end])
    == targets_in(sifted.objects, machine, addresses[..count])
  claim middles_in(sifted.objects, machine, sifted.words[..end])
    == middles_in(sifted.objects, machine, addresses[..count])

  if end > 0 {
    only_batch_counts_to(sifted, machine, positions, addresses, targets, end - 1)
    one_more_word(sifted.objects, machine, sifted.words, end - 1)
    if is_set(sifted.marks, end - 1) {
      one_more_word(sifted.objects, machine, addresses, count - 1)
    }
  }
}

proof fn batch_is_added(
  before: Lookup,
  after: Lookup,
  objects: [Object],
  machine: Machine,
  done: [u32],
  words: [u32],
  aims: [Aim],
  marks: [u8],
) {
  spec (from, to) = (done.size, done.size + words.size)

  require before.has_resolved(objects, machine, done), from % 8 == 0, words.size == 8 * marks.size
  require margin + to <= after.aims.size,
    to <= 8 * after.pointers.size,
    after.pointers.size == before.pointers.size
  require after.aims[margin + from..margin + to] == aims, after.pointers[from / 8..to / 8] == marks
  require every i in 0..margin + from { after.aims[i] == before.aims[i] }
  require every i, byte in after.pointers { from / 8 <= i < to / 8 or byte == before.pointers[i] }
  require every i, word in words {
    aims[i] == aim_of(objects, machine, word)
      and is_set(marks, i) == has_target(objects, machine, word)
  }

  require after.targets == before.targets + targets_in(objects, machine, words)
  require after.middles == before.middles + middles_in(objects, machine, words)

  claim after.has_resolved(objects, machine, done + words)

  prove every i in 0..8 * after.pointers.size {
    from <= i < to or is_set(after.pointers, i) == is_set(before.pointers, i)
  }
}

proof fn zeros_add_nothing(
  lookup: Lookup,
  index: Index,
  machine: Machine,
  words: [u32],
  zeros: [u32],
) {
  require lookup.has_resolved(index.objects, machine, words + zeros),
    every word in zeros { word == 0 }
  claim lookup.has_resolved(index.objects, machine, words)

  aim_goes_by_target(index.objects, machine, 0)
}

// A word's target comes after those of the pointers before it.
pub proof fn target_is_at_rank(
  objects: [Object],
  machine: Machine,
  words: [u32],
  pointers: [u8],
  end: Int,
) {
  require marks_pointers(objects, machine, words, pointers), 0 <= end <= words.size

  spec targets = targets_in(objects, machine, words[..end])
  claim targets.size == rank(pointers, end)
  claim every at in 0..end {
    if is_set(pointers, at) {
      targets.get(rank(pointers, at)) == target_for(objects, words[at])
    }
  }

  if end > 0 {
    target_is_at_rank(objects, machine, words, pointers, end - 1)
  }
}

pub spec fn middles_before(objects: [Object], machine: Machine, words: [u32], end: Int) -> Int {
  if end <= 0 { return 0 }
  middles_before(objects, machine, words, end - 1)
    + Int(words.get(end - 1) is some(word) and aim_of(objects, machine, word) is :middle)
}

pub proof fn middle_is_in_turn(objects: [Object], machine: Machine, words: [u32], end: Int) {
  require 0 <= end <= words.size

  spec middles = middles_in(objects, machine, words[..end])
  claim middles.size == middles_before(objects, machine, words, end)
  claim every at in 0..end {
    if aim_of(objects, machine, words[at]) is :middle {
      middles.get(middles_before(objects, machine, words, at)) == words[at]
    }
  }

  if end > 0 { middle_is_in_turn(objects, machine, words, end - 1) }
}

pub proof fn middles_are_pointers(
  objects: [Object],
  machine: Machine,
  words: [u32],
  pointers: [u8],
  from: Int,
  to: Int,
) {
  require marks_pointers(objects, machine, words, pointers), 0 <= from <= to
  require every at in from..to { not is_set(pointers, at) }
  claim middles_before(objects, machine, words, to) == middles_before(objects, machine, words, from)

  if from < to {
    middles_are_pointers(objects, machine, words, pointers, from, to - 1)
  }
}
