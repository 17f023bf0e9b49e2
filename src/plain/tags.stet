// Looks for a neighboring word that says when a field is a link.
//
// This is part of the reference for src/layouts.stet. Only the tests run it, so keep it simple, and
// don't merge it with the code that it checks.

import ../evidence { Evidence, Tally, Witness }
import ../findings { Case, Split, max_tag_values }
import ../forms { Form }
import ./heap { Heap }
import ./instance { Instance, are_in_step, are_of_type, has_word, was_seen }

// The instances are all the blocks or elements of a type that have a word at this offset.
pub fn find(
  heaps: [Heap],
  type_number: u32,
  form: Form,
  instances: [Instance],
  offset: Size,
) -> Split? {
  proved require are_of_type(heaps, instances, type_number) and are_in_step(instances, form, offset)
  claim if result is some(split) { is_justified(heaps, type_number, form, offset, split) }

  var field = Evidence {}
  for instance in instances {
    field.tally.add(instance.aim(heaps, offset))
    if instance.witness(heaps, offset) is some(witness) { field.offer(witness) }
  }

  var best: Split? = none
  for side in [-1, 1] {
    tag_offset = form.neighbor(offset, side) else continue
    split = split_by(heaps, type_number, form, instances, offset, tag_offset) else continue
    if not split.explains_field(field) { continue }
    if best is some(earlier) and earlier.cost() <= split.cost() { continue }
    best = split
  }

  best
}

type Group { tally: Tally, witness: Witness? = none }

// Returns none if the neighbor has too many values. An instance that ends before it is left out.
fn split_by(
  heaps: [Heap],
  type_number: u32,
  form: Form,
  instances: [Instance],
  offset: Size,
  tag_offset: Size,
) -> Split? {
  proved require are_of_type(heaps, instances, type_number) and are_in_step(instances, form, offset)
  claim if result is some(split) { is_justified(heaps, type_number, form, offset, split) }

  var groups = Map<u32, Group>()
  for instance in instances {
    invariant every tag, group in groups {
      if group.witness is some(witness) {
        was_seen(heaps, type_number, form, offset, witness)
          and has_word(heaps, witness, witness.offset + tag_offset - offset, tag)
      }
    }

    if not instance.has(heaps, tag_offset) { continue }
    edit group =
      groups.get_or_insert(instance.word(heaps, tag_offset), Group { tally: Tally.new() })
    group.tally.add(instance.aim(heaps, offset))
    if group.witness is none { group.witness = instance.witness(heaps, offset) }
    if groups.size > max_tag_values { return none }
  }

  var cases = groups.map((tag, group) => Case {
    tag,
    tally: group.tally,
    verdict: evidence.judge(group.tally, group.witness),
  })

  cases.sort_by(case => case.tag)
  Split { tag_offset, cases }
}

// Whether each data case has a witness that was seen with its tag.
pub spec fn is_justified(
  heaps: [Heap],
  type_number: u32,
  form: Form,
  offset: Int,
  split: Split,
) -> Bool {
  every case in split.cases {
    if case.verdict is :data(witness) {
      was_seen(heaps, type_number, form, offset, witness)
        and has_word(heaps, witness, witness.offset + split.tag_offset - offset, case.tag)
    }
  }
}
