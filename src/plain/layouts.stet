// Learns each type's layout, by comparing the same word in all of its instances.
//
// This is the reference for src/layouts.stet. Only the tests run it, so keep it simple, and don't
// merge it with the code that it checks.

import parallel
import ../evidence { Tally, Witness }
import ../findings { Class, Field, Layout, Layouts }
import ../forms { Array, Form, Plan }
import ./heap { Heap }
import ./instance { Instance, are_in_step, are_of_type, was_seen }
import ../snapshot { Block }
import ./tags

pub fn learn(heaps: [Heap], plan: Plan = Plan {}) -> Layouts {
  // Whatever is called data comes with a value that was seen there, and can't be a valid link.
  claim every type_number, layout in result {
    is_justified(heaps, type_number, layout.form, layout.fields)
  }

  groups = instances_by_type(heaps)
  type_numbers = groups.keys().sorted()
  learned = parallel.map(type_numbers, number => learn_layout(heaps, plan, number, groups[number]))

  var layouts = Layouts()
  for layout in take learned { layouts[layout.type_number] = layout }
  layouts
}

// Whether a trace may ignore the block's word at this offset.
pub fn is_data(layouts: Layouts, heap: Heap, block: Block, offset: Size) -> Bool {
  claim result == is_called_data(layouts, heap, block, offset)

  layout = layouts.get(block.type_number) else return false
  first = layout.form.field_at(offset)
  field = layout.fields.get(first) else return false
  match field.class {
    :untagged(verdict) => verdict is :data(_)
    :stated(_) => true
    :tagged(split, _) => {
      tag_offset = offset - first + split.tag_offset
      if tag_offset >= block.size { return false }
      tag = heap.words[block.position_of(tag_offset)]
      split.cases.any(case => case.tag == tag and case.verdict is :data(_))
    }
  }
}

fn instances_by_type(heaps: [Heap]) -> Map<u32, List<Instance>> {
  claim every type_number, instances in result { are_blocks_of(heaps, instances, type_number) }

  var groups = Map<u32, List<Instance>>()
  for snapshot, heap in heaps {
    for position, block in heap.blocks {
      instance = Instance { snapshot: u32(snapshot), block: u32(position) }
      groups.get_or_insert(block.type_number, []).push(instance)
    }
  }

  groups
}

fn learn_layout(heaps: [Heap], plan: Plan, type_number: u32, instances: [Instance]) -> Layout {
  proved require are_blocks_of(heaps, instances, type_number)
  claim result.type_number == type_number
    and is_justified(heaps, type_number, result.form, result.fields)

  lengths = instances.map(instance => instance.block_in(heaps).size).sorted()
  form = plan.form_for(type_number, lengths)
  var fields = List<Field>(), long_enough = copy instances
  for offset, tally in tally_fields(heaps, form, instances) {
    invariant fields.size == offset and is_justified(heaps, type_number, form, fields)
    invariant are_of_type(heaps, long_enough, type_number)
    invariant if form is :array(it) and offset > it.head {
      are_elements(long_enough, it)
    } else {
      every it in long_enough { it.shift == 0 }
    }

    if form is :array(it) and offset == it.head { long_enough = elements_of(heaps, it, instances) }

    // Dropping the instances that have ended keeps the work in proportion to the words, even if one
    // array is far longer than the rest.
    if tally.total() < long_enough.size {
      long_enough.retain(instance => instance.has(heaps, offset))
    }

    class = classify(heaps, type_number, form, long_enough, offset, tally)
    fields.push(Field { tally, class })
  }

  (shortest, longest) = (lengths[0], lengths[lengths.size - 1])
  Layout { type_number, form, instance_count: instances.size, shortest, longest, fields }
}

fn elements_of(heaps: [Heap], array: Array, blocks: [Instance]) -> List<Instance> {
  claim are_elements(result, array)
  claim every type_number: u32 {
    if are_of_type(heaps, blocks, type_number) { are_of_type(heaps, result, type_number) }
  }

  var elements = List<Instance>()
  for block in blocks {
    for shift in 0..Int(block.block_in(heaps).size) - array.head by Int(array.size) {
      elements.push(Instance { ..block, shift })
    }
  }

  elements
}

fn tally_fields(heaps: [Heap], form: Form, instances: [Instance]) -> List<Tally> {
  claim every field in 0..result.size { form.field_of(field) == field }

  var tallies = List<Tally>()
  for instance in instances {
    block = instance.block_in(heaps)
    tallies.grow_to(form.field_count(block.size), Tally.new())
    aims = heaps[instance.snapshot].aims[block.first..Int(block.first) + block.size]
    for offset, aim in aims { tallies[form.field_at(offset)].add(aim) }
  }

  tallies
}

fn classify(
  heaps: [Heap],
  type_number: u32,
  form: Form,
  instances: [Instance],
  offset: Size,
  tally: Tally,
) -> Class {
  proved require are_of_type(heaps, instances, type_number) and are_in_step(instances, form, offset)
  claim is_class_justified(heaps, type_number, form, offset, result)

  if tally.invalid() == 0 { return :untagged(evidence.judge(tally, none)) }
  witness = find_witness(heaps, instances, offset) else panic("an invalid value was counted")
  if tally.plausible() > 0
      and tags.find(heaps, type_number, form, instances, offset) is some(split) {
    return :tagged(Box.of(split), witness)
  }

  :untagged(evidence.judge(tally, witness))
}

fn find_witness(heaps: [Heap], instances: [Instance], offset: Size) -> Witness? {
  for instance in instances {
    if instance.witness(heaps, offset) is some(witness) { return witness }
  }

  none
}

// Doubtful fields aren't data. Nor is a tagged field without its tag, or anything that the layouts
// don't mention.
pub spec fn is_called_data(layouts: Layouts, heap: Heap, block: Block, offset: Int) -> Bool {
  layout = layouts.get(block.type_number) else return false
  first = layout.form.field_of(offset)
  field = layout.fields.get(first) else return false
  field.class is :untagged(:data(_)) | :stated(_)
    or (field.class is :tagged(split, _)
      and offset - first + split.tag_offset < block.size
      and any case in split.cases {
        case.verdict is :data(_)
          and heap.words.get(block.first + offset - first + split.tag_offset) == case.tag
      })
}

spec fn are_blocks_of(heaps: [Heap], instances: [Instance], type_number: u32) -> Bool {
  are_of_type(heaps, instances, type_number) and every it in instances { it.shift == 0 }
}

spec fn are_elements(instances: [Instance], array: Array) -> Bool {
  every it in instances { it.shift % array.size == 0 }
}

spec fn is_justified(heaps: [Heap], type_number: u32, form: Form, fields: [Field]) -> Bool {
  every offset, field in fields {
    is_class_justified(heaps, type_number, form, offset, field.class)
  }
}

spec fn is_class_justified(
  heaps: [Heap],
  type_number: u32,
  form: Form,
  offset: Int,
  class: Class,
) -> Bool {
  match class {
    :untagged(:data(witness)) | :stated(witness) =>
      was_seen(heaps, type_number, form, offset, witness)
    :untagged(_) => true
    :tagged(split, _) => tags.is_justified(heaps, type_number, form, offset, split)
  }
}
