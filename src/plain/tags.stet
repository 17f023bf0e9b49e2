// Looks for a neighboring word that says when a field is a link.

import ../evidence { Evidence, Tally, Witness }
import ../findings { Case, Split, max_tag_values }
import ./heap { Heap }
import ./instance { Instance, are_of_type, has_word, was_seen }

// The instances are all those of a type that have a word at this offset.
pub fn find(heaps: [Heap], type_number: u32, instances: [Instance], offset: Size) -> Split? {
  proved require are_of_type(heaps, instances, type_number)
  claim if result is some(split) { is_justified(heaps, type_number, offset, split) }

  var field = Evidence {}
  for instance in instances {
    field.tally.add(instance.aim(heaps, offset))
    if instance.witness(heaps, offset) is some(witness) { field.offer(witness) }
  }

  var best: Split? = none
  for side in [-1, 1] {
    tag_offset = Size.of(offset + side) else continue
    split = split_by(heaps, type_number, instances, offset, tag_offset) else continue
    if not split.explains_field(field) { continue }
    if best is some(earlier) and earlier.cost() <= split.cost() { continue }
    best = split
  }

  best
}

type Group { tally: Tally, witness: Witness? = none }

// Returns none if the neighbor has too many values. An instance that ends before it is left out.
fn split_by(
  heaps: [Heap],
  type_number: u32,
  instances: [Instance],
  offset: Size,
  tag_offset: Size,
) -> Split? {
  proved require are_of_type(heaps, instances, type_number)
  claim if result is some(split) { is_justified(heaps, type_number, offset, split) }

  var groups = Map<u32, Group>()
  for instance in instances {
    invariant every tag, group in groups {
      if group.witness is some(witness) {
        was_seen(heaps, type_number, offset, witness) and has_word(heaps, witness, tag_offset, tag)
      }
    }

    if tag_offset >= instance.block_in(heaps).size { continue }
    edit group =
      groups.get_or_insert(instance.word(heaps, tag_offset), Group { tally: Tally.new() })
    group.tally.add(instance.aim(heaps, offset))
    if group.witness is none { group.witness = instance.witness(heaps, offset) }
    if groups.size > max_tag_values { return none }
  }

  var cases = groups.map((tag, group) => Case {
    tag,
    tally: group.tally,
    verdict: evidence.judge(group.tally, group.witness),
  })

  cases.sort_by(case => case.tag)
  Split { tag_offset, cases }
}

// Whether each data case has a witness that was seen with its tag.
pub spec fn is_justified(heaps: [Heap], type_number: u32, offset: Int, split: Split) -> Bool {
  every case in split.cases {
    if case.verdict is :data(witness) {
      was_seen(heaps, type_number, offset, witness)
        and has_word(heaps, witness, split.tag_offset, case.tag)
    }
  }
}
