// Learns each type's layout, by comparing the same word in all of its instances.

import parallel
import ./digest { Counts, Digest, are_true }
import ./evidence { Evidence }
import ./findings { Case, Class, Field, Layout, Layouts, Split, are_justified, max_tag_values }
import ./forms { Form, Plan }
import ./meaning { Memory, were_seen, were_seen_in, were_seen_with }
import ./shapes { no_shape }
import ./stored { Instance, are_grouped, are_of }

// All that was seen of a type: the shapes that were counted, and the blocks that were stored. It's
// the same whatever the type's form turns out to be.
type Population { type_number: u32, counts: read Counts, shapes: [Int], instances: List<Instance> }

spec fn Population.is_true(self) -> Bool {
  (every census in @counts.censuses { census.is_true(@counts.memories, @counts.shapes) })
    and are_shapes_of(@counts, @type_number, @shapes)
    and are_of(@counts.memories, @type_number, @instances)
}

spec fn are_shapes_of(counts: Counts, type_number: u32, numbers: [Int]) -> Bool {
  every number in numbers {
    counts.shapes.list.get(number) is some(shape) and shape.type_number == type_number
  }
}

pub fn learn(digests: [Digest], counts: Counts, plan: Plan = Plan {}) -> Layouts {
  proved require are_true(digests, counts)

  // Whatever is called data comes with a value that was seen there, and can't be a valid link.
  claim are_justified(counts.memories, result)

  // Only `--data` makes a field stated, and so excuses it from being mostly invalid.
  claim every _, layout in result {
    every field in layout.fields { field.class is not :stated(_) }
  }

  // A type is only an array if the user said so, or asked for a guess and didn't name it.
  claim every type_number, layout in result { plan.allows(type_number, layout.form) }

  prove every source in digests {
    every it in source.parts { it.stored.is_true(source.memory) }
  }

  groups =
    parallel.filled_by(digests.size, i => digests[i].instances_by_type(u32(i), 1, counts.memories))
  var shapes_by_type = Map<u32, List<Int>>()
  for number, shape in counts.shapes.list {
    invariant every type_number, numbers in shapes_by_type {
      are_shapes_of(counts, type_number, numbers)
    }

    if number != no_shape {
      shapes_by_type.get_or_insert(shape.type_number, []).push(number)
    }
  }

  // A type's instances are only looked for in the snapshots that have some.
  var snapshots_by_type = Map<u32, List<Int>>()
  for snapshot, group in groups {
    for number, _ in group { snapshots_by_type.get_or_insert(number, []).push(snapshot) }
  }

  var type_numbers = (snapshots_by_type.keys() + shapes_by_type.keys()).sorted()
  type_numbers.dedup()
  learned = parallel.map(type_numbers, number => {
    population = Population {
      type_number: number,
      counts,
      shapes: shapes_by_type.get(number) else [],
      instances: instances_of(
        number,
        snapshots_by_type.get(number) else [],
        groups,
        counts.memories,
      ),
    }

    learn_layout(population, plan)
  })

  var layouts = Layouts()
  for layout in take learned { layouts[layout.type_number] = layout }

  layouts
}

fn instances_of(
  type_number: u32,
  snapshots: [Int],
  groups: [Map<u32, List<Instance>>],
  memories: ProofOnly<List<Memory>>,
) -> List<Instance> {
  proved require every group in groups { are_grouped(memories, group) }
  claim are_of(memories, type_number, result)

  var instances = List<Instance>()
  for snapshot in snapshots { instances.extend(groups[snapshot][type_number]) }

  instances
}

// The instances are in order of snapshot, and then of address.
fn learn_layout(take population: Population, plan: Plan) -> Layout {
  proved require population.is_true()
  claim result.type_number == old population.type_number
    and result.is_justified(old population.counts.memories)
  claim plan.allows(result.type_number, result.form)
  claim every field in result.fields { field.class is not :stated(_) }

  type_number = population.type_number
  lengths = population.lengths()
  (some(shortest), some(longest)) = (lengths.min(), lengths.max()) else panic("a type has blocks")
  form = plan.form_for(type_number, lengths)

  var seen = List.filled(form.field_count(longest), Evidence {})
  population.tally_stored(form, edit seen)
  by_offset = population.counted_words()
  for offset, evidence in by_offset {
    invariant were_seen_in(population.counts.memories, type_number, form, seen)

    seen[form.field_at(offset)].merge(evidence)
  }

  // Every block has a first word, which was either counted or stored.
  instance_count =
    (by_offset.first()?.tally.total() else 0) + population.instances.count(it => it.prefix == 0)

  // With the longest first, the instances that have a given word come before the rest.
  population.instances.sort_by_int(instance => -instance.size())
  fields = List.filled_by(seen.size, field => {
    Field { tally: seen[field].tally, class: population.classify(form, field, seen[field]) }
  })

  Layout { type_number, form, instance_count, shortest, longest, fields }
}

// The length of each shape and each stored block.
fn Population.lengths(self) -> List<u32> {
  @shapes.map(shape => @counts.shapes.list[shape].size) + @instances.map(it => u32(it.size()))
}

// What the censuses have of each offset. They know nothing of arrays, since a type's form may only
// be known after the last snapshot.
fn Population.counted_words(self) -> List<Evidence> {
  proved require @is_true()
  claim were_seen(@counts.memories, @type_number, 0, result)

  memories = @counts.memories
  var seen = List.filled(@instances.max_by(it => it.prefix)?.prefix else 0, Evidence {})
  for census in @counts.censuses {
    census.add_prefixes(@type_number, edit seen, memories, proof_only(@counts.shapes))
  }

  for shape in @shapes {
    invariant were_seen(memories, @type_number, 0, seen)

    seen.grow_to(@counts.shapes.list[shape].size, Evidence {})
    for census in @counts.censuses {
      census.add_fields(shape, edit seen, memories, proof_only(@counts.shapes))
    }
  }

  seen
}

// Adds each stored word to its field. This goes a block at a time, and not a field at a time, to
// read memory in order.
fn Population.tally_stored(self, form: Form, edit seen: [Evidence]) {
  proved require @is_true() and were_seen_in(@counts.memories, @type_number, form, seen)
  claim were_seen_in(@counts.memories, @type_number, form, seen)

  for i, instance in @instances {
    invariant were_seen_in(@counts.memories, @type_number, form, seen)

    if @instances.get(i + 8) is some(later) { later.aims.prefetch(0) }
    for at, aim in instance.aims {
      offset = instance.prefix + at
      edit evidence = seen[form.field_at(offset)]
      if evidence.tally.count(aim) == 0 and aim.is_invalid {
        evidence.offer(instance.witness(offset))
      }

      evidence.tally.add(aim)
    }
  }
}

fn Population.classify(self, form: Form, field: Size, evidence: Evidence) -> Class {
  proved require @is_true() and form.field_of(field) == field
  proved require evidence.witness is none
    or (evidence.witness is some(it)
      and meaning.was_seen_in(@counts.memories, @type_number, form, field, it))
  claim result.is_justified(@counts.memories, @type_number, form, field)
  claim if result is :untagged(:data(_)) { evidence.tally.is_mostly_invalid() }
  claim result is not :stated(_)

  untagged = Class.untagged(evidence.verdict())
  if evidence.tally.invalid() == 0 or not evidence.tally.could_show_links() { return untagged }

  var best: Split? = none
  for side in [-1, 1] {
    tag_offset = form.neighbor(field, side) else continue
    split = @split_by(form, field, tag_offset, evidence.tally.total()) else continue
    if not split.explains_field(evidence) { continue }
    if best is some(earlier) and earlier.cost() <= split.cost() { continue }
    best = split
  }

  chosen = best else return untagged
  :tagged(Box.of(chosen), evidence.witness else panic("a tagged field has an invalid value"))
}

// Returns none if the neighbor has too many values to be the tag of a field that has `total`. An
// instance or an element that ends before it is left out.
fn Population.split_by(self, form: Form, field: Size, tag_offset: Size, total: Int) -> Split? {
  proved require @is_true() and form.are_neighbors(field, tag_offset)
  claim if result is some(split) {
    split.is_justified(@counts.memories, @type_number, form, field)
  }

  // If the first elements alone have too many values, then so have all the elements together.
  if tag_offset < @counts.prefixes.ruled_out_in(@type_number) { return none }

  last = max(field, tag_offset)
  tagged = stored.having(@instances, last)
  if stored.surely_exceeds(tagged, tag_offset, min(max_tag_values, total.ceil_div(2))) {
    return none
  }

  // Each element's words are `shift` further on than the first element's.
  stride = form.stride_of(field)
  var groups = Map<u32, Evidence>()
  memories = @counts.memories
  for number in @shapes {
    shape = @counts.shapes.list[number]
    for shift in 0..shape.size - last by stride {
      invariant were_seen_with(memories, @type_number, form, field, tag_offset, groups)
      invariant form.field_of(field + shift) == field

      for census in @counts.censuses {
        invariant were_seen_with(memories, @type_number, form, field, tag_offset, groups)

        if not census.add_cases(
          shape,
          field + shift,
          tag_offset + shift,
          edit groups,
          memories,
          proof_only(@counts.shapes),
        ) {
          return none
        }
      }
    }

    if groups.size > max_tag_values { return none }
  }

  for instance in tagged {
    for shift in 0..instance.size() - last by stride {
      invariant were_seen_with(memories, @type_number, form, field, tag_offset, groups)
      invariant shift >= 1 << 32 or form.field_of(field + shift) == field

      edit group = groups.get_or_insert(instance.word(tag_offset + shift), Evidence {})
      aim = instance.aim(field + shift)
      group.tally.add(aim)
      if aim.is_invalid {
        group.offer(instance.witness(field + shift))
        proof stored.instance_shows(instance, memories, @type_number, field + shift)
        proof stored.instance_shows(instance, memories, @type_number, tag_offset + shift)
      }

      if groups.size > max_tag_values { return none }
    }
  }

  var cases = groups.map((tag, it) => Case { tag, tally: it.tally, verdict: it.verdict() })
  cases.sort_by(case => case.tag)
  Split { tag_offset, cases }
}
