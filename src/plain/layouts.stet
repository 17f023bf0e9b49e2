// Learns each type's layout, by comparing the same word in all of its instances.

import parallel
import ../evidence { Tally, Witness }
import ../findings { Class, Field, Layout, Layouts }
import ./heap { Heap }
import ./instance { Instance, are_of_type, was_seen }
import ../snapshot { Block }
import ./tags

pub fn learn(heaps: [Heap]) -> Layouts {
  // Whatever is called data comes with a value that was seen there, and can't be a valid link.
  claim every type_number, layout in result { is_justified(heaps, type_number, layout.fields) }

  groups = instances_by_type(heaps)
  type_numbers = groups.keys().sorted()
  learned = parallel.map(type_numbers, number => learn_layout(heaps, number, groups[number]))

  var layouts = Layouts()
  for layout in take learned { layouts[layout.type_number] = layout }
  layouts
}

// Whether a trace may ignore the block's word at this offset.
pub fn is_data(layouts: Layouts, heap: Heap, block: Block, offset: Size) -> Bool {
  claim result == is_called_data(layouts, heap, block, offset)

  layout = layouts.get(block.type_number) else return false
  field = layout.fields.get(offset) else return false
  match field.class {
    :untagged(verdict) => verdict is :data(_)
    :tagged(split) => {
      if split.tag_offset >= block.size { return false }
      tag = heap.words[block.position_of(split.tag_offset)]
      split.cases.any(case => case.tag == tag and case.verdict is :data(_))
    }
  }
}

fn instances_by_type(heaps: [Heap]) -> Map<u32, List<Instance>> {
  claim every type_number, instances in result { are_of_type(heaps, instances, type_number) }

  var groups = Map<u32, List<Instance>>()
  for snapshot, heap in heaps {
    for position, block in heap.blocks {
      instance = Instance { snapshot: u32(snapshot), block: u32(position) }
      groups.get_or_insert(block.type_number, []).push(instance)
    }
  }

  groups
}

fn learn_layout(heaps: [Heap], type_number: u32, instances: [Instance]) -> Layout {
  proved require are_of_type(heaps, instances, type_number)
  claim result.type_number == type_number and is_justified(heaps, type_number, result.fields)

  var fields = List<Field>(), long_enough = copy instances
  for offset, tally in tally_fields(heaps, instances) {
    invariant fields.size == offset and is_justified(heaps, type_number, fields)

    // Dropping the instances that have ended keeps the work in proportion to the words, even if one
    // array is far longer than the rest.
    if tally.total() < long_enough.size {
      long_enough.retain(instance => offset < instance.block_in(heaps).size)
    }

    fields.push(Field { tally, class: classify(heaps, type_number, long_enough, offset, tally) })
  }

  Layout { type_number, instance_count: instances.size, fields }
}

// This goes a block at a time, and not a field at a time, to read memory in order.
fn tally_fields(heaps: [Heap], instances: [Instance]) -> List<Tally> {
  var tallies = List<Tally>()
  for instance in instances {
    block = instance.block_in(heaps)
    tallies.grow_to(block.size, Tally.new())
    aims = heaps[instance.snapshot].aims[block.first..Int(block.first) + block.size]
    for offset, aim in aims { tallies[offset].add(aim) }
  }

  tallies
}

fn classify(
  heaps: [Heap],
  type_number: u32,
  instances: [Instance],
  offset: Size,
  tally: Tally,
) -> Class {
  proved require are_of_type(heaps, instances, type_number)
  claim is_class_justified(heaps, type_number, offset, result)

  if tally.invalid() == 0 { return :untagged(evidence.judge(tally, none)) }
  if tally.plausible() > 0 and tags.find(heaps, type_number, instances, offset) is some(split) {
    return :tagged(split)
  }

  :untagged(evidence.judge(tally, find_witness(heaps, instances, offset)))
}

fn find_witness(heaps: [Heap], instances: [Instance], offset: Size) -> Witness? {
  for instance in instances {
    if instance.witness(heaps, offset) is some(witness) { return witness }
  }

  none
}

// Doubtful fields aren't data. Nor is a tagged field without its tag, or anything that the layouts
// don't mention.
pub spec fn is_called_data(layouts: Layouts, heap: Heap, block: Block, offset: Int) -> Bool {
  layout = layouts.get(block.type_number) else return false
  field = layout.fields.get(offset) else return false
  field.class is :untagged(:data(_))
    or (field.class is :tagged(split)
      and split.tag_offset < block.size
      and any case in split.cases {
        case.verdict is :data(_) and heap.words.get(block.first + split.tag_offset) == case.tag
      })
}

spec fn is_justified(heaps: [Heap], type_number: u32, fields: [Field]) -> Bool {
  every offset, field in fields { is_class_justified(heaps, type_number, offset, field.class) }
}

spec fn is_class_justified(heaps: [Heap], type_number: u32, offset: Int, class: Class) -> Bool {
  match class {
    :untagged(:data(witness)) => was_seen(heaps, type_number, offset, witness)
    :untagged(_) => true
    :tagged(split) => tags.is_justified(heaps, type_number, offset, split)
  }
}
