const witness = Witness { snapshot: 0, block: 0, offset: 0, value: 7 }

fn verdict(nulls: Int = 0, starts: Int = 0, middles: Int = 0, invalid: Int = 0) -> Verdict {
  var tally = Tally.new()
  for _ in 0..nulls { tally.add(:null) }
  for _ in 0..starts { tally.add(:start) }
  for _ in 0..middles { tally.add(:middle) }
  for _ in 0..invalid { tally.add(:nowhere) }
  judge(tally, if invalid > 0 { witness } else { none })
}

test "with no invalid value, a field is a link or doubtful" {
  expect verdict(nulls: 100) == :doubtful(:only_null)
  expect verdict(nulls: 100, starts: 1) == :link
  expect verdict(starts: 3, middles: 2) == :link
  expect verdict(starts: 2, middles: 2) == :doubtful(:few_starts)
}

test "a field is data only if its invalid values outnumber its plausible ones" {
  expect verdict(nulls: 100, invalid: 1) == :data(witness)
  expect verdict(starts: 1, middles: 1, invalid: 3) == :data(witness)
  expect verdict(starts: 1, middles: 1, invalid: 2) == :doubtful(:few_invalid(witness))
  expect verdict(starts: 1000, invalid: 1) == :doubtful(:few_invalid(witness))
}

test "rare links among many numbers give themselves away by pointing at starts" {
  expect verdict(starts: 8, middles: 7, invalid: 1000) == :doubtful(:many_starts(witness))
  expect verdict(starts: 7, invalid: 1000) == :data(witness)
  expect verdict(starts: 8, middles: 8, invalid: 1000) == :data(witness)
}

test "middles that --starts-only forbids still show that a field's starts are luck" {
  var tally = Tally.new()
  for aim in [Aim.start, Aim.stray, Aim.stray].repeat(8) { tally.add(aim) }
  expect judge(tally, witness) == :data(witness)
}

test "the witness that's kept is the first by snapshot, then by block, then by word" {
  first = Witness { snapshot: 1, block: 5, offset: 5, value: 9 }
  later = each(
    Witness { snapshot: 2, block: 0, offset: 0, value: 7 },
    Witness { snapshot: 1, block: 6, offset: 0, value: 7 },
    Witness { snapshot: 1, block: 5, offset: 6, value: 7 },
  )

  var evidence = Evidence {}
  for it in each([first, later], [later, first]) { evidence.offer(it) }
  expect evidence.witness == first
}
