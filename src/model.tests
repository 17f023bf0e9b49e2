// Compares the fast code, and the plain version in src/plain, with a slow model of the rules in
// README.md and NOTES.md, on random heaps. The model works out its answers with no code of theirs.

import random { Rng }
import ./bits
import ./evidence { Verdict }
import ./findings { Class, Layouts }
import ./forms { Array, Plan }
import ./games { Game }
import ./garbage
import ./machine { Machine }
import ./plain/garbage as plain_garbage
import ./plain/layouts as plain_layouts
import ./plain/tracing as plain_tracing
import ./stated { FieldName }
import ./tracing

type Object { address: Int, kind: Int, words: List<Int> }
type World { objects: List<Object>, roots: List<Int>, starts_only: Bool }

// The position of the object that has this address.
fn World.owner(self, value: Int) -> Int? {
  @objects.find_where(object => object.address <= value < object.address + 4 * object.words.size)
}

fn World.is_start(self, value: Int) -> Bool { @objects.any(object => object.address == value) }

fn World.is_plausible(self, value: Int) -> Bool {
  if @starts_only { @is_start(value) } else { @owner(value) is not none }
}

// The head and the element's size of each type that's an array.
type Arrays = Map<Int, (Int, Int)>

// A head or an element. Its first word is in the field `first`.
type Part { first: Int, words: List<Int> }

fn guessed_arrays(worlds: [World]) -> Arrays {
  var arrays = Arrays()
  for kind in 0..kind_count {
    objects = worlds.flat_map(world => world.objects.filter(object => object.kind == kind))
    lengths = Set.of(objects.map(object => object.words.size)).keys().sorted()
    if lengths.size < 3 { continue }
    for size in 1..max_array_size {
      if lengths.all(a => lengths.all(b => (a - b) % size == 0)) {
        arrays[kind] = (lengths[0], size)
      }
    }
  }

  arrays
}

fn parts_of(object: Object, arrays: Arrays) -> List<Part> {
  (head, size) = arrays.get(object.kind) else return [Part { first: 0, words: object.words }]
  end = min(head, object.words.size)
  var parts: List<Part> = [Part { first: 0, words: copy object.words[..end] }]
  for element in object.words[end..].chunks(size) {
    parts.push(Part { first: head, words: copy element })
  }

  parts
}

// One value of a field, and the words beside it.
type Sample {
  value: Int,
  is_start: Bool,
  is_in_heap: Bool,
  is_plausible: Bool,
  neighbors: [Int?; 2],
}

fn samples_of(worlds: [World], arrays: Arrays, kind: Int, field: Int) -> List<Sample> {
  worlds.flat_map(world => {
    objects = world.objects.filter(object => object.kind == kind)
    objects.flat_map(object => parts_of(object, arrays)).filter_map(it => {
      at = field - it.first
      value = try it.words.get(at)
      Sample {
        value,
        is_start: world.is_start(value),
        is_in_heap: world.owner(value) is not none,
        is_plausible: world.is_plausible(value),
        neighbors: [it.words.get(at - 1), it.words.get(at + 1)],
      }
    })
  })
}

fn starts(samples: [Sample]) -> Int { samples.count(sample => sample.is_start) }
fn plausible(samples: [Sample]) -> Int { samples.count(sample => sample.is_plausible) }

fn invalid(samples: [Sample]) -> List<Int> {
  samples
    .filter(sample => sample.value != 0 and not sample.is_plausible)
    .map(sample => sample.value)
}

// Data has its first invalid value.
type ModelVerdict = link | doubtful | data(Int) | stated(Int)

fn model_verdict(samples: [Sample]) -> ModelVerdict {
  mostly_starts = 2 * starts(samples) > samples.count(sample => sample.is_in_heap)
  bad = invalid(samples)
  if bad.is_empty() {
    return if mostly_starts { :link } else { :doubtful }
  }

  if bad.size <= plausible(samples) or (mostly_starts and starts(samples) >= 8) { return :doubtful }
  :data(bad[0])
}

// An untagged field has one case, with no tag.
type Finding { tag_offset: Int?, cases: List<(Int?, ModelVerdict)> }

fn model_finding(samples: [Sample], offset: Int) -> Finding {
  var candidates = List<((Int, Int), Finding)>()
  for side in 0..2 {
    tags = Set.of(samples.filter_map(sample => sample.neighbors[side])).keys().sorted()
    groups = tags.map(tag => samples.filter(sample => sample.neighbors[side] == tag))
    has_links = groups.any(group => {
      2 * starts(group) > group.count(sample => sample.value != 0)
        or (invalid(group).is_empty() and plausible(group) >= 8)
    })

    data_groups = groups.filter(group => model_verdict(group) is :data(_))
    is_convincing = model_verdict(samples) is :data(_)
      or data_groups.sum(group => invalid(group).size) > invalid(samples).size / 2
      or data_groups.any(group => invalid(group).size - 8 >= 2 * plausible(group))
    if has_links
        and not data_groups.is_empty()
        and is_convincing
        and tags.size <= min(64, groups.sum(group => group.size).ceil_div(2)) {
      misfits = groups.sum(group => if model_verdict(group) is :data(_) {
        starts(group)
      } else {
        invalid(group).size
      })

      cases = List.filled_by(tags.size, i => (some(tags[i]), model_verdict(groups[i])))
      candidates.push(((misfits, tags.size), Finding { tag_offset: offset + 2 * side - 1, cases }))
    }
  }

  best = candidates.min_by(candidate => candidate.0)
    else return Finding { tag_offset: none, cases: [(none, model_verdict(samples))] }
  best.1
}

fn stated_finding(value: Int) -> Finding {
  Finding { tag_offset: none, cases: [(none, :stated(value))] }
}

fn name_of(arrays: Arrays, kind: Int, offset: Int) -> FieldName {
  is_place = arrays.get(kind) is some((head, _)) and offset >= head
  FieldName { type_number: u32(kind), offset: u32(offset), is_place }
}

// The keys are a type and an offset.
type Findings = Map<(Int, Int), Finding>

fn model_findings(
  worlds: [World],
  arrays: Arrays = Arrays(),
  numbers: [FieldName] = [],
) -> Findings {
  var findings = Findings()
  for kind in 0..kind_count {
    for offset in 0..max_array_size {
      samples = samples_of(worlds, arrays, kind, offset)
      if samples.is_empty() { continue }
      is_stated = numbers.has(name_of(arrays, kind, offset))
      findings[(kind, offset)] = if is_stated and invalid(samples).first() is some(value) {
        stated_finding(value)
      } else {
        model_finding(samples, offset)
      }
    }
  }

  findings
}

fn is_ignored(findings: Findings, kind: Int, of: Part, at: Int) -> Bool {
  finding = findings.get((kind, of.first + at)) else return false
  tag = if finding.tag_offset is some(field) { of.words.get(field - of.first) } else { none }
  finding.cases.any(case => case.0 == tag and case.1 is :data(_) | :stated(_))
}

fn model_trace(world: World, findings: Findings, arrays: Arrays = Arrays()) -> List<Bool> {
  var kept = Set.of(world.roots.filter_map(root => world.owner(root))), previous_size = 0
  while kept.size > previous_size {
    previous_size = kept.size
    for position in kept.keys() {
      object = world.objects[position]
      for it in parts_of(object, arrays) {
        for at, value in it.words {
          if world.is_plausible(value) and not is_ignored(findings, object.kind, it, at) {
            kept.add(world.owner(value) else panic("a plausible value has an owner"))
          }
        }
      }
    }
  }

  List.filled_by(world.objects.size, i => kept.has(i))
}

const kind_count = 3
const max_size = 4
const max_array_size = 13

// How a field's values are chosen.
type Style = link | stale_link | inner_link | number | union | tag | by_previous | by_next

// A type's styles repeat after `max_size` words.
fn random_worlds(seed: Int, longest: Int = max_size) -> List<World> {
  var rng = random.new(seed)
  styles = List.filled_by(kind_count * max_size, _ => Style.all[rng.below(Style.all.size)])
  starts_only = rng.chance(0.3)
  List.filled_by(1 + rng.below(3), _ => random_world(edit rng, styles, starts_only, longest))
}

fn random_world(edit rng: Rng, styles: [Style], starts_only: Bool, longest: Int) -> World {
  var objects = List<Object>(), address = 4000
  for _ in 0..1 + rng.below(30) {
    size = if rng.chance(0.8) { longest } else { 1 + rng.below(longest) }
    objects.push(Object {
      address,
      kind: rng.below(kind_count),
      words: List.filled_by(size, _ => rng.below(3)),
    })

    address += 4 * (size + rng.below(2))
  }

  addresses = objects.map(object => object.address)
  for edit object in objects {
    for offset in 0..object.words.size {
      link = addresses[rng.below(addresses.size)]
      number = 3000 + rng.below(2000)
      object.words[offset] = match styles[object.kind * max_size + offset % max_size] {
        :link => if rng.chance(0.5) { link } else { 0 }
        :stale_link => if rng.chance(0.8) { link } else { number }
        :inner_link => link + rng.below(4)
        :number => number
        :union => if rng.chance(0.3) { link } else { number }
        :tag => object.words[offset]
        :by_previous => if object.words.get(offset - 1) == 1 { link } else { number }
        :by_next => if object.words.get(offset + 1) == 1 { link } else { number }
      }
    }
  }

  roots = List.filled_by(rng.below(5), _ => 4000 + rng.below(address - 4000))
  World { objects, roots, starts_only }
}

fn random_arrays(seed: Int) -> Arrays {
  var rng = random.new(seed + 1), arrays = Arrays()
  for kind in 0..kind_count {
    if rng.chance(0.8) {
      arrays[kind] = (rng.below(6), [1, 2, 3, 4, 4, 4][rng.below(6)])
    }
  }

  arrays
}

// Some are repeated, and some name no row.
fn random_names(seed: Int, arrays: Arrays = Arrays()) -> List<FieldName> {
  var rng = random.new(seed + 2)
  List.filled_by(rng.below(40), _ => {
    offset = rng.below(if rng.chance(0.7) { max_size } else { max_array_size + 2 })
    name = name_of(arrays, rng.below(kind_count + 1), offset)
    if rng.chance(0.2) { FieldName { ..name, is_place: not name.is_place } } else { name }
  })
}

fn plan_of(arrays: Arrays) -> Plan {
  var plan = Plan {}
  for kind, (head, size) in arrays {
    plan.declared[u32(kind)] = :array(Array { head: u32(head), size: u32(size) })
  }

  plan
}

fn text_of(world: World) -> Text {
  var text = "roots {world.roots.map(root => "{root}").join(" ")}\n"
  for object in world.objects {
    text.add("{object.address} {object.kind}: {object.words.map(word => "{word}").join(" ")}\n")
  }

  "{text}end"
}

fn game_of(worlds: [World]) -> Game {
  machine = Machine { starts_only: worlds[0].starts_only }
  Game { texts: worlds.map(text_of), machine, worker_count: 2, piece_bytes: 100 }
}

fn as_model_verdict(verdict: Verdict) -> ModelVerdict {
  match verdict {
    :link => :link
    :doubtful(_) => :doubtful
    :data(witness) => :data(witness.value)
  }
}

fn as_finding(class: Class) -> Finding {
  match class {
    :untagged(verdict) => Finding { tag_offset: none, cases: [(none, as_model_verdict(verdict))] }
    :stated(witness) => stated_finding(witness.value)
    :tagged(split, _) => Finding {
      tag_offset: split.tag_offset,
      cases: split.cases.map(case => (some(Int(case.tag)), as_model_verdict(case.verdict))),
    }
  }
}

fn as_findings(learned: Layouts) -> Findings {
  var findings = Findings()
  for kind, layout in learned {
    for offset, field in layout.fields { findings[(Int(kind), offset)] = as_finding(field.class) }
  }

  findings
}

// The statements that are left out have to be just those that have no stated row. Any other with a
// plus sign relies on a guess, unless the plan names its type.
fn expect_stating_gives(
  findings: Findings,
  edit learned: Layouts,
  plan: Plan,
  arrays: Arrays,
  numbers: [FieldName],
) {
  warnings = stated.apply(edit learned, numbers)
  expect as_findings(learned) == findings

  var wanted = List<(FieldName, Text)>()
  for name in numbers {
    is_used = findings.any((key, finding) => {
      name_of(arrays, key.0, key.1) == name and finding.cases[0].1 is :stated(_)
    })

    if not is_used {
      wanted.push_unique((name, "left out"))
    } else if name.is_place and not plan.declared.has(name.type_number) {
      (head, size) = arrays[name.type_number]
      wanted.push_unique((name, "{name.type_number}:{head}:{size}"))
    }
  }

  expect wanted == warnings.map(warning => match warning {
    :left_out(name, _) => (name, "left out")
    :relies_on_guess(name, guess) => (name, "{guess}")
  })
}

fn expect_fast_matches(worlds: [World], plan: Plan, arrays: Arrays, numbers: [FieldName] = []) {
  var learned = game_of(worlds).learned(plan)
  findings = model_findings(worlds, arrays, numbers)
  expect_stating_gives(findings, edit learned.layouts, plan, arrays, numbers)

  for i, world in worlds {
    cautious = model_trace(world, Findings())
    refined = model_trace(world, findings, arrays)
    graph = learned.take_graph(i)
    source = learned.digests[i]
    traces = tracing.trace_twice(source, graph, 2)
    blocks = List.filled_by(cautious.size, at => at)
    expect blocks.map(at => bits.has(traces.refined, at)) == refined
    expect blocks.map(at => refined[at] or bits.has(traces.extra, at)) == cautious
    extras = garbage.list_extra(source, learned.counts.shapes.list, graph, traces, blocks.size)
    expect extras.map(extra => Int(extra.block)).sorted()
      == blocks.filter(at => cautious[at] and not refined[at])
  }
}

fn expect_plain_matches(worlds: [World], plan: Plan, arrays: Arrays, numbers: [FieldName] = []) {
  heaps = game_of(worlds).heaps()
  var learned = plain_layouts.learn(heaps, plan)
  findings = model_findings(worlds, arrays, numbers)
  expect_stating_gives(findings, edit learned, plan, arrays, numbers)

  for i, world in worlds {
    cautious = model_trace(world, Findings())
    refined = model_trace(world, findings, arrays)
    traces = plain_tracing.trace_twice(heaps[i], learned)
    expect traces.cautious == cautious and traces.refined == refined
    expect plain_garbage.find_extra(heaps[i], traces).map(extra => Int(extra.block)).sorted()
      == List.filled_by(cautious.size, at => at).filter(at => cautious[at] and not refined[at])
  }
}

test "the fast code's findings, traces and extra garbage match the model" (seed: u32) {
  expect_fast_matches(random_worlds(seed), Plan {}, Arrays())
}

test "src/plain's findings, traces and extra garbage match the model" (seed: u32) {
  expect_plain_matches(random_worlds(seed), Plan {}, Arrays())
}

test "the fast code and src/plain match the model with --array" (seed: u32) {
  (worlds, arrays) = (random_worlds(seed, max_array_size), random_arrays(seed))
  expect_fast_matches(worlds, plan_of(arrays), arrays)
  expect_plain_matches(worlds, plan_of(arrays), arrays)
}

test "the fast code and src/plain match the model with --guess-arrays" (seed: u32, step: u8) {
  // The objects are cut so that their lengths differ by multiples of a number from 1 to 4.
  var worlds = random_worlds(seed, max_array_size)
  for edit world in worlds {
    for edit object in world.objects {
      object.words.truncate(object.words.size - (object.words.size - 1) % (1 + step % 4))
    }
  }

  expect_fast_matches(worlds, Plan { guesses: true }, guessed_arrays(worlds))
  expect_plain_matches(worlds, Plan { guesses: true }, guessed_arrays(worlds))
}

test "the fast code and src/plain match the model with --data" (seed: u32, has_arrays: Bool) {
  worlds = random_worlds(seed, if has_arrays { max_array_size } else { max_size })
  arrays = if has_arrays { random_arrays(seed) } else { Arrays() }
  expect_fast_matches(worlds, plan_of(arrays), arrays, random_names(seed, arrays))
  expect_plain_matches(worlds, plan_of(arrays), arrays, random_names(seed, arrays))
}

test "the fast code and src/plain match the model with --data on both kinds of array" (seed: u32) {
  worlds = random_worlds(seed, max_array_size)
  var given = random_arrays(seed), arrays = guessed_arrays(worlds)
  given.retain((kind, _) => kind == 0)
  for kind, array in given { arrays[kind] = array }
  plan = Plan { ..plan_of(given), guesses: true }
  expect_fast_matches(worlds, plan, arrays, random_names(seed, arrays))
  expect_plain_matches(worlds, plan, arrays, random_names(seed, arrays))
}

test "the random statements name tagged fields and tags, and free more blocks" {
  var tagged = 0, tags = 0, with_garbage = 0
  for seed in 0..100 {
    worlds = random_worlds(seed)
    (before, after) = (model_findings(worlds), model_findings(worlds, Arrays(), random_names(seed)))
    tagged += before.count((key, it) => it.tag_offset != after[key].tag_offset)
    tags += after.count((key, it) => {
      it.tag_offset is some(at) and after[(key.0, at)].cases[0].1 is :stated(_)
    })

    with_garbage += worlds.count(world => model_trace(world, before) != model_trace(world, after))
  }

  expect tagged >= 5 and tags >= 5 and with_garbage >= 5
}

test "the random heaps have tags on both sides, and extra garbage" {
  var before = 0, after = 0, with_garbage = 0
  for seed in 0..40 {
    worlds = random_worlds(seed)
    findings = model_findings(worlds)
    before += findings.count((key, finding) => finding.tag_offset == key.1 - 1)
    after += findings.count((key, finding) => finding.tag_offset == key.1 + 1)
    with_garbage += worlds.count(
      world => model_trace(world, findings) != model_trace(world, Findings())
    )
  }

  expect before >= 5 and after >= 5 and with_garbage >= 5
}

test "the random arrays have tags on both sides in their elements" {
  var before = 0, after = 0
  for seed in 0..40 {
    arrays = random_arrays(seed)
    for (kind, field), finding in model_findings(random_worlds(seed, max_array_size), arrays) {
      if arrays.get(kind) is some((head, _)) and field >= head {
        before += Int(finding.tag_offset == field - 1)
        after += Int(finding.tag_offset == field + 1)
      }
    }
  }

  expect before >= 5 and after >= 5
}
