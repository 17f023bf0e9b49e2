// Learns each type's layout, by comparing the same word in all of its instances.

import parallel
import ./digest { Counts, Digest }
import ./evidence { Evidence }
import ./findings { Case, Class, Field, Layout, Layouts, Split, max_tag_values }
import ./shapes
import ./whole { Instance }

// All that's known of a type: the shapes that were counted, and the blocks that were kept whole.
type Population { type_number: u32, counts: read Counts, shapes: [Int], instances: [Instance] }

pub fn learn(digests: [Digest], counts: Counts) -> Layouts {
  groups = parallel.filled_by(digests.size, i => digests[i].instances_by_type(u32(i), shortest: 1))
  var shapes_by_type = Map<u32, List<Int>>()
  for number, shape in counts.shapes {
    if number != shapes.whole {
      shapes_by_type.get_or_insert(shape.type_number, []).push(number)
    }
  }

  var type_numbers = (groups.flat_map(group => group.keys()) + shapes_by_type.keys()).sorted()
  type_numbers.dedup()
  learned = parallel.map(type_numbers, number => {
    var instances = List<Instance>()
    for group in groups {
      if group.get(number) is some(found) { instances.extend(found) }
    }

    learn_layout(number, counts, shapes_by_type.get(number) else [], instances)
  })

  var layouts = Layouts()
  for layout in take learned { layouts[layout.type_number] = layout }
  layouts
}

// The instances are in order of snapshot, and then of address.
fn learn_layout(
  type_number: u32,
  counts: Counts,
  counted: [Int],
  take instances: List<Instance>,
) -> Layout {
  var seen = tally_fields(instances)
  for census in counts.censuses { census.add_heads(type_number, edit seen) }
  for shape in counted {
    seen.grow_to(counts.shapes[shape].size, Evidence {})
    for census in counts.censuses { census.add_fields(shape, edit seen) }
  }

  // With the longest first, the instances that have a given word are a prefix.
  instances.sort_by_int(instance => -instance.size())
  population = Population { type_number, counts, shapes: counted, instances }
  fields = List.filled_by(seen.size, offset => {
    Field { tally: seen[offset].tally, class: population.classify(offset, seen[offset]) }
  })

  Layout { type_number, instance_count: seen[0].tally.total(), fields }
}

// This goes a block at a time, and not a field at a time, to read memory in order.
fn tally_fields(instances: [Instance]) -> List<Evidence> {
  var seen = List<Evidence>()
  for i, instance in instances {
    if instances.get(i + 8) is some(later) { later.aims.prefetch(0) }
    seen.grow_to(instance.size(), Evidence {})
    for at, aim in instance.aims {
      offset = instance.head + at
      edit evidence = seen[offset]
      if evidence.tally.count(aim) == 0 and aim.is_invalid {
        evidence.offer(instance.witness(offset))
      }

      evidence.tally.add(aim)
    }
  }

  seen
}

fn Population.classify(self, offset: Int, evidence: Evidence) -> Class {
  untagged = Class.untagged(evidence.verdict())
  if evidence.tally.invalid() == 0 or not evidence.tally.could_show_links() { return untagged }

  var best: Split? = none
  for side in [-1, 1] {
    tag_offset = Size.of(offset + side) else continue
    split = @split_by(offset, tag_offset, evidence.tally.total()) else continue
    if not split.explains_field() { continue }
    if best is some(earlier) and earlier.cost() <= split.cost() { continue }
    best = split
  }

  if best is some(split) { :tagged(split) } else { untagged }
}

// Returns none if the neighbor has too many values to be the tag of a field that has `total`. An
// instance that ends before it is left out.
fn Population.split_by(self, offset: Int, tag_offset: Size, total: Int) -> Split? {
  if tag_offset < @counts.heads.ruled_out_in(@type_number) { return none }

  last = max(offset, tag_offset)
  tagged = whole.having(@instances, last)
  if whole.surely_exceeds(tagged, tag_offset, min(max_tag_values, total.ceil_div(2))) {
    return none
  }

  var groups = Map<u32, Evidence>()
  for number in @shapes {
    shape = @counts.shapes[number]
    if shape.size <= last { continue }
    for census in @counts.censuses {
      if not census.add_cases(shape, offset, tag_offset, edit groups) { return none }
    }

    if groups.size > max_tag_values { return none }
  }

  for instance in tagged {
    edit group = groups.get_or_insert(instance.word(tag_offset), Evidence {})
    aim = instance.aim(offset)
    group.tally.add(aim)
    if aim.is_invalid { group.offer(instance.witness(offset)) }
    if groups.size > max_tag_values { return none }
  }

  var cases = groups.map((tag, it) => Case { tag, tally: it.tally, verdict: it.verdict() })
  cases.sort_by(case => case.tag)
  Split { tag_offset, cases }
}
