// Looks for a neighboring word that says when a field is a link.

import ./evidence { Tally, Verdict, Witness }
import ./heap { Heap }
import ./instance { Instance, are_of_type, has_word, was_seen }

// A word with more values than this is taken for a number, and not a tag.
const max_tag_values = 64

// What the field held in the instances that had this tag.
pub data Case { tag: u32, tally: Tally, verdict: Verdict }

// The cases are in order of their tags.
pub data Split { tag_offset: Size, cases: List<Case> }

// The instances are all those of a type that have a word at this offset.
pub fn find(heaps: [Heap], type_number: u32, instances: [Instance], offset: Size) -> Split? {
  proved require are_of_type(heaps, instances, type_number)
  claim if result is some(split) { is_justified(heaps, type_number, offset, split) }

  var best: Split? = none
  for side in [-1, 1] {
    tag_offset = Size.of(offset + side) else continue
    split = split_by(heaps, type_number, instances, offset, tag_offset) else continue
    if not split.explains_field() { continue }
    if best is some(earlier) and earlier.cost() <= split.cost() { continue }
    best = split
  }

  best
}

// A tag has to separate links from data. Its values also have to repeat, about twice each, since a
// serial number would separate anything.
fn Split.explains_field(self) -> Bool {
  @cases.any(case => case.tally.shows_links())
    and @cases.any(case => case.verdict is :data(_))
    and 2 * @cases.size <= @cases.sum(case => case.tally.total()) + 1
}

// Of two tags, the better has fewer values that go against their case, or else fewer cases.
fn Split.cost(self) -> (Int, Int) {
  misfits = @cases.sum(case => if case.verdict is :data(_) {
    case.tally.starts()
  } else {
    case.tally.invalid()
  })

  (misfits, @cases.size)
}

type Group { tally: Tally, witness: Witness? = none }

// Returns none if the neighbor has too many values. An instance that ends before it is left out.
fn split_by(
  heaps: [Heap],
  type_number: u32,
  instances: [Instance],
  offset: Size,
  tag_offset: Size,
) -> Split? {
  proved require are_of_type(heaps, instances, type_number)
  claim if result is some(split) { is_justified(heaps, type_number, offset, split) }

  var groups = Map<u32, Group>()
  for instance in instances {
    invariant every tag, group in groups {
      if group.witness is some(witness) {
        was_seen(heaps, type_number, offset, witness) and has_word(heaps, witness, tag_offset, tag)
      }
    }

    if tag_offset >= instance.block_in(heaps).size { continue }
    edit group =
      groups.get_or_insert(instance.word(heaps, tag_offset), Group { tally: Tally.new() })
    group.tally.add(instance.aim(heaps, offset))
    if group.witness is none { group.witness = instance.witness(heaps, offset) }
    if groups.size > max_tag_values { return none }
  }

  var cases = groups.map((tag, group) => Case {
    tag,
    tally: group.tally,
    verdict: evidence.judge(group.tally, group.witness),
  })

  cases.sort_by(case => case.tag)
  Split { tag_offset, cases }
}

// Whether each data case has a witness that was seen with its tag.
pub spec fn is_justified(heaps: [Heap], type_number: u32, offset: Int, split: Split) -> Bool {
  every case in split.cases {
    if case.verdict is :data(witness) {
      was_seen(heaps, type_number, offset, witness)
        and has_word(heaps, witness, split.tag_offset, case.tag)
    }
  }
}
