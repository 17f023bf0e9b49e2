// Decides what a set of observed values says about the field that held them.

// What a word would point at, if it were a link. The census relies on this order.
pub table Aim | is_invalid: Bool {
  null        | false
  start       | false  // a block's first byte
  middle      | false  // any other byte of a block
  stray       | true   // the same, on a machine whose links only point at starts
  nowhere     | true
}

// It takes this many values to tell a pattern from a coincidence.
const convincing_count = 8

// How many of the values had each aim.
pub type Tally { counts: [Int; Aim.all.size] = [0; Aim.all.size] }

pub fn Tally.new() -> Tally { Tally {} }
pub fn Tally.add(edit self, aim: Aim) { @counts[Int(aim)] += 1 }
pub fn Tally.add_many(edit self, aim: Aim, count: Int) { @counts[Int(aim)] += count }
pub fn Tally.count(self, aim: Aim) -> Int { @counts[Int(aim)] }
pub fn Tally.total(self) -> Int { @counts.sum() }
pub fn Tally.nulls(self) -> Int { @counts[Int(Aim.null)] }
pub fn Tally.starts(self) -> Int { @counts[Int(Aim.start)] }
pub fn Tally.middles(self) -> Int { @counts[Int(Aim.middle)] }
pub fn Tally.invalid(self) -> Int { @strays() + @counts[Int(Aim.nowhere)] }
fn Tally.strays(self) -> Int { @counts[Int(Aim.stray)] }

// The values that would keep a block alive.
pub fn Tally.plausible(self) -> Int { @starts() + @middles() }

// Whether the invalid values outnumber those that lead to a block. This is spelled out, so that the
// claims share no helper with the code.
pub spec fn Tally.is_mostly_invalid(self) -> Bool {
  @counts[Int(Aim.stray)] + @counts[Int(Aim.nowhere)]
    > @counts[Int(Aim.start)] + @counts[Int(Aim.middle)]
}

// Real links mostly point at a block's first byte, and a number that lands in the heap by accident
// seldom does.
fn Tally.hits_starts(self) -> Bool { @starts() > @middles() + @strays() }

// Whether the values look like links in their own right, and not like numbers that got lucky.
pub fn Tally.shows_links(self) -> Bool {
  @starts() > @middles() + @invalid() or (@invalid() == 0 and @plausible() >= convincing_count)
}

// Whether some of the values, taken by themselves, could show links.
pub fn Tally.could_show_links(self) -> Bool { @starts() > 0 or @plausible() >= convincing_count }

// Whether too many of the values are invalid for them to be an unlucky handful of stale links.
pub fn Tally.shows_numbers(self) -> Bool { @invalid() >= 2 * @plausible() + convincing_count }

// A value that can't be a valid link, and the word that held it.
pub data Witness { snapshot: u32, block: u32, offset: u32, value: u32 }

fn Witness.position(self) -> (u32, u32, u32) { (@snapshot, @block, @offset) }

// Some of a field's values, and the first of them that can't be a link.
pub data Evidence { tally: Tally = Tally.new(), witness: Witness? = none }

// The first is the one that's kept, in whatever order they come.
pub fn Evidence.offer(edit self, witness: Witness) {
  claim @witness == witness or @witness == old @witness

  if @witness is some(kept) and kept.position() < witness.position() { return }
  @witness = witness
}

pub fn Evidence.merge(edit self, other: Evidence) {
  claim @witness == other.witness or @witness == old @witness

  for aim in Aim.all { @tally.add_many(aim, other.tally.count(aim)) }
  if other.witness is some(witness) { @offer(witness) }
}

pub fn Evidence.verdict(self) -> Verdict { judge(@tally, @witness) }

pub type Verdict = link | doubtful(Doubt) | data(Witness)

pub type Doubt =
  | only_null
  | few_starts            // Every value is valid, but that could be an accident.
  | few_invalid(Witness)  // The invalid values could be stale links.
  | many_starts(Witness)  // It could be a union whose tag wasn't found.

// `witness` is one of the invalid values, if there were any.
pub fn judge(tally: Tally, witness: Witness?) -> Verdict {
  claim if result is :data(shown) { witness == shown }

  // A field isn't dismissed while at least half of its values, nulls aside, lead to a block.
  claim if result is :data(_) { tally.is_mostly_invalid() }

  invalid = witness else {
    if tally.plausible() == 0 { return :doubtful(:only_null) }
    return if tally.hits_starts() { :link } else { :doubtful(:few_starts) }
  }

  if tally.invalid() <= tally.plausible() { return :doubtful(:few_invalid(invalid)) }
  if tally.starts() >= convincing_count and tally.hits_starts() {
    return :doubtful(:many_starts(invalid))
  }

  :data(invalid)
}
