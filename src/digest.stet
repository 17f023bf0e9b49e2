// What's kept of a snapshot while the others are read: enough to learn from, and to trace it later.

part proofs/digest

import parallel
import ./cells { block_of, no_target }
import ./census { Census, TagSlot, are_columns_of }
import ./index { Index }
import ./loaded { Loaded }
import ./lookup { Lookup, marks_pointers, middles_in, targets_in }
import ./machine { Machine }
import ./meaning {
  Memory, aim_of, are_apart, are_split_into, first_block_of, is_run_of, objects_of, owner_of,
}
import ./packed { Packed, Width, limit_of }
import ./prefixes { Prefixes }
import ./roster { Roster, shape_in }
import ./rows { Observed }
import ./segment { Segment }
import ./shapes { Shape, Shapes, are_shapes_of, no_shape, row_words }
import ./stored { Chosen, Instance, StoredBlocks }

// A root that isn't in a block has no target.
pub data Digest {
  parts: List<Part>,
  root_count: Size,
  root_targets: List<u32>,
  memory: ProofOnly<Memory>,
}

// What the digests leave out of the blocks that aren't stored. There's a census for each
// worker.
pub data Counts {
  shapes: Shapes,
  prefixes: Prefixes,
  censuses: List<Census>,
  memories: ProofOnly<List<Memory>>,
}

// Whether the digests and the counts are true to the snapshots that they were made from.
pub spec fn are_true(digests: [Digest], counts: Counts) -> Bool {
  digests.size == counts.memories.size
    and (every census in counts.censuses { census.is_true(counts.memories, counts.shapes) })
    and every i, digest in digests {
      identical(digest.memory, counts.memories[i])
        and digest.is_true(counts.shapes.list)
        and digest.can_be_traced(counts.censuses)
    }
}

// There's a part for each segment. `pointers`, `targets` and `middles` are as in a Lookup.
pub data Part {
  first_block: Size,
  word_count: Size,
  roster: Roster,
  tags: List<TagSlot>,  // one for each word that has a column
  worker: Size,         // whose census the tags' slots are in
  pointers: List<u8>,
  targets: Packed,
  middles: List<u32>,
  stored: StoredBlocks,
  source: ProofOnly<Source>,
}

// What a part was made from: its segment, each block's shape and each word's column.
pub spec data Source { segment: Segment, shapes: List<u16>, columns: List<u16> }

// Whether all that the part says of its blocks is so, leaving aside their targets and tags.
pub spec fn Part.is_true(self, memory: Memory, list: [Shape]) -> Bool {
  opaque

  of = @source.segment
  is_run_of(memory.objects, @first_block, of)
    and @word_count == of.words.size
    and @roster.addresses == of.addresses
    and are_shapes_of(list, @source.shapes, of)
    and (every at, entry in @roster.entries { shape_in(entry) == @source.shapes[at] })
    and are_columns_of(list, @source.shapes, of.firsts, of.addresses.size, @source.columns)
    and marks_pointers(memory.objects, memory.machine, of.words, @pointers)
    and @pointers.size % 8 == 0
    and @middles == middles_in(memory.objects, memory.machine, of.words)
    and @stored.is_true(memory)
}

pub spec fn Part.has_targets(self, memory: Memory) -> Bool {
  @targets.numbers == targets_in(memory.objects, memory.machine, @source.segment.words)
    and 4 * span_of(memory) <= limit_of(@targets.width)
}

pub spec fn Part.has_tags(self, census: Census) -> Bool {
  opaque

  census.has_tags(@source.columns, @source.segment.words, @source.segment.words.size, @tags)
}

pub spec fn span_of(memory: Memory) -> Int { (memory.objects.size + 63) / 64 * 64 }

// Whether the parts have the blocks up to `end`, one after another.
pub spec fn are_consecutive(parts: [Part], end: Int) -> Bool {
  (if parts.size == 0 {
    0
  } else {
    parts[parts.size - 1].first_block + parts[parts.size - 1].roster.entries.size
  }) == end
    and every k, it in parts {
      it.first_block
        == if k == 0 { 0 } else { parts[k - 1].first_block + parts[k - 1].roster.entries.size }
    }
}

pub spec fn Digest.is_true(self, list: [Shape]) -> Bool {
  are_apart(@memory.objects)
    and are_consecutive(@parts, @memory.objects.size)
    and (every it in @parts { it.is_true(@memory, list) })
    and are_root_targets(@memory, @root_targets)
}

pub spec fn are_root_targets(memory: Memory, targets: [u32]) -> Bool {
  (every root in memory.roots {
    owner_of(memory.objects, root) is none
      or any target in targets { owner_of(memory.objects, root) == Int(target) }
  })
    and every target in targets {
      any root in memory.roots { owner_of(memory.objects, root) == Int(target) }
    }
}

// This is true until a graph has taken the targets.
pub spec fn Digest.can_be_traced(self, censuses: [Census]) -> Bool {
  every it in @parts {
    it.has_targets(@memory) and it.worker < censuses.size and it.has_tags(censuses[it.worker])
  }
}

pub fn Part.block_count(self) -> Size { @roster.entries.size }
pub fn Part.end_block(self) -> Int { @first_block + @block_count() }
pub fn Part.has_block(self, block: Int) -> Bool { @first_block <= block < @end_block() }
pub fn Digest.block_count(self) -> Int { @parts.last()?.end_block() else 0 }

// Rounds a number of blocks up, so that a bitmap of them has whole words.
pub fn span_for(block_count: Int) -> Size { block_count.round_up(64) }

// Returns the position of the part that has this block.
pub fn Digest.part_of(self, block: Int) -> Int {
  claim if are_consecutive(@parts, @memory.objects.size) and 0 <= block < @memory.objects.size {
    @parts.get(result) is some(it) and 0 <= block - it.first_block < it.roster.entries.size
  }

  @parts.partition_point(it => it.first_block <= block) - 1
}

pub fn Digest.address_of(self, block: Int, list: ProofOnly<List<Shape>>) -> u32 {
  claim if @is_true(list) and 0 <= block < @memory.objects.size {
    result == @memory.objects[block].address
  }

  holder = @parts[@part_of(block)]
  proof if @is_true(list) and 0 <= block < @memory.objects.size {
    part_has_block(holder, @memory, list, block - holder.first_block)
  }

  holder.roster.address_at(block - holder.first_block)
}

// Returns the type number and size of the block at this position in the part.
pub fn Part.type_and_size(
  self,
  all_shapes: [Shape],
  at: Int,
  memory: ProofOnly<Memory>,
) -> (u32, u32) {
  claim if @is_true(memory, all_shapes) {
    0 <= at < @roster.entries.size
      and memory.objects.get(@first_block + at) is some(object)
      and result.0 == object.type_number
      and result.1 == object.words.size
  }

  shape = shape_in(@roster.entries[at])
  if shape != no_shape {
    return (all_shapes[shape].type_number, all_shapes[shape].size)
  }

  block = @stored.block_at(@first_block + at)
  (block.type_number, block.size)
}

pub fn Digest.type_of(self, all_shapes: [Shape], block: Int) -> u32 {
  claim if @is_true(all_shapes) { @memory.objects.get(block)?.type_number == result }

  holder = @parts[@part_of(block)]
  holder.type_and_size(all_shapes, block - holder.first_block, @memory).0
}

// Groups the stored blocks that have at least `shortest` words by their types.
pub fn Digest.instances_by_type(
  self,
  snapshot: u32,
  shortest: Int,
  memories: ProofOnly<List<Memory>>,
) -> Map<u32, List<Instance>> {
  spec is_right = memories.get(snapshot) is some(memory)
    and every it in @parts { it.stored.is_true(memory) }
  claim if is_right { stored.are_grouped(memories, result) }

  var groups = Map<u32, List<Instance>>()
  for holder in @parts {
    for block in holder.stored.blocks {
      if block.size < shortest { continue }
      groups.get_or_insert(block.type_number, [])
        .push(holder.stored.instance(snapshot, block, memories))
    }
  }

  groups
}

// Takes in snapshots one at a time, each on several cores. Each worker has a lookup and a census.
pub type Digester {
  pub readonly machine: Machine,
  enough: Int,
  lookups: List<Lookup>,
  pub readonly counts: Counts,
  pub readonly digests: List<Digest> = [],
}
  claim are_true(@digests, @counts)

// A shape is counted once a survey sees it `enough` times. Neither that nor the number of workers
// changes what's found.
pub fn Digester.new(machine: Machine, worker_count: Int, enough: Int = 64) -> Digester {
  require worker_count > 0, enough > 0
  claim identical(result.machine, machine) and result.counts.memories.size == 0

  counts = Counts {
    shapes: Shapes.new(),
    prefixes: Prefixes.new(),
    censuses: List.filled(worker_count, Census.new()),
    memories: proof_only([]),
  }

  Digester { machine, enough, lookups: List.filled_by(worker_count, _ => Lookup.new()), counts }
}

pub fn Digester.finish(take self) -> (List<Digest>, Counts) {
  claim are_true(result.0, result.1) and identical(result.1.memories, old @counts.memories)

  (take @digests, take @counts)
}

// What's the same for all of a snapshot's segments.
type Setting {
  snapshot: u32,
  index: Index,
  width: Width,
  machine: read Machine,
  shapes: read Shapes,
  prefixes: read Prefixes,
  memories: ProofOnly<List<Memory>>,
}

// A segment, and the position of its first block.
type Job { first_block: Size, segment: Segment }

// The segments are dealt out in turn, which evens out a heap whose regions differ. Each worker gets
// its own in order, so the first witness that it sees is its earliest.
fn deal(
  take segments: List<Segment>,
  worker_count: Int,
  memory: ProofOnly<Memory>,
) -> List<List<Job>> {
  proved require are_split_into(memory.objects, segments)
  claim result.size == worker_count and every hand in result { are_jobs_of(memory, hand) }

  spec all = segments
  var hands = List<List<Job>>.filled(worker_count, []), block_count: Size = 0
  for k, segment in take segments {
    invariant hands.size == worker_count and every hand in hands { are_jobs_of(memory, hand) }
    invariant block_count == first_block_of(all, k)

    first_block = block_count
    block_count += segment.block_count()
    hands[k % worker_count].push(Job { first_block, segment })
  }

  hands
}

// What the loaded snapshot holds.
pub spec fn memory_of(loaded: Loaded, machine: Machine) -> Memory {
  Memory {
    objects: objects_of(loaded.segments, loaded.segments.size),
    roots: loaded.roots,
    machine,
  }
}

// Returns the segments, for their memory to be used again, unless `is_last`. Then they're freed as
// it goes.
pub fn Digester.add(edit self, take loaded: Loaded, is_last: Bool) -> List<Segment> {
  claim identical(@counts.memories, old @counts.memories + [memory_of(old loaded, @machine)])

  spec next = memory_of(loaded, @machine)
  spec memories = @counts.memories + [next]
  (segments, roots) = loaded.into_parts()
  proof meaning.objects_are_the_blocks(segments)
  @counts.shapes.survey(segments, @enough)
  @counts.memories = proof_only(memories)
  prove every it in @counts.censuses { it.is_true(memories, @counts.shapes) } by {
    census.stays_true(it, old @counts.memories, next, old @counts.shapes, @counts.shapes)
  }

  index = Index.of(segments)
  root_targets = targets_of_roots(index, roots, proof_only(next))
  block_count = block_count_of(segments)

  // A graph will add twice its span to some of the targets.
  width = packed.width_for(u32(max(4 * span_for(block_count) - 1, 0)))
  snapshot = u32(@digests.size)
  setting = Setting {
    snapshot,
    index,
    width,
    machine: @machine,
    shapes: @counts.shapes,
    prefixes: @counts.prefixes,
    memories: @counts.memories,
  }

  hands = deal(segments, @lookups.size, proof_only(next))
  (parts, spare) =
    do_jobs(edit @lookups, edit @counts.censuses, hands, setting, frees_segments: is_last)
  if not have_all_blocks(parts, block_count) { panic("each segment has one part") }

  made = Digest { parts, root_count: roots.size, root_targets, memory: proof_only(next) }
  if not is_last {
    @counts.prefixes.extend(made.instances_by_type(snapshot, row_words + 1, @counts.memories))
  }

  proof digest_is_added(@digests, old @counts, @counts, made)
  @digests.push(made)
  spare
}

// Even if stored links only point at starts, a register may be partway through a block.
fn targets_of_roots(index: Index, roots: [u32], memory: ProofOnly<Memory>) -> List<u32> {
  proved require memory.roots == roots and memory.objects == index.objects
  claim are_root_targets(memory, result)

  var targets = List<u32>()
  for root in roots {
    target = index.find(root)
    if target != no_target { targets.push(block_of(target)) }
  }

  targets
}

fn block_count_of(segments: [Segment]) -> Size {
  claim result == first_block_of(segments, segments.size)

  var count: Size = 0
  for segment in segments { count += segment.block_count() }

  count
}

fn have_all_blocks(parts: [Part], block_count: Int) -> Bool {
  claim if result { are_consecutive(parts, block_count) }

  var end = 0
  for it in parts {
    if it.first_block != end { return false }
    end = it.end_block()
  }

  end == block_count
}

// Returns the parts in order, and the segments unless they're freed.
fn do_jobs(
  edit lookups: [Lookup],
  edit censuses: [Census],
  take hands: List<List<Job>>,
  setting: Setting,
  frees_segments: Bool,
) -> (List<Part>, List<Segment>) {
  require hands.size == censuses.size
  proved require setting.is_true() and every hand in hands { are_jobs_of(setting.memory(), hand) }
  proved require every it in censuses { it.is_true(setting.memories, setting.shapes) }
  claim every k, it in censuses {
    it.is_true(setting.memories, setting.shapes) and it.extends((old censuses)[k])
  }

  claim every it in result.0 {
    it.worker < censuses.size and setting.gave(it, censuses[it.worker])
  }

  var made = List<List<Part>>.filled(censuses.size, [])
  parallel.each_index(censuses.size, k => {
    invariant every j in 0..k {
      every it in made[j] { it.worker == j and setting.gave(it, censuses[j]) }
    }

    made[k] =
      digest_all(setting, k, edit lookups[k], edit censuses[k], edit hands[k], frees_segments)
  })

  var parts = List<Part>(), spare = List<Segment>()
  for some_parts in take made {
    invariant every it in parts {
      it.worker < censuses.size and setting.gave(it, censuses[it.worker])
    }

    parts.append(some_parts)
  }

  parts.sort_by_int(it => it.first_block)
  if not frees_segments {
    for hand in take hands {
      for job in take hand { spare.push(take job.segment) }
    }
  }

  (parts, spare)
}

fn digest_all(
  setting: Setting,
  worker: Size,
  edit lookup: Lookup,
  edit counter: Census,
  edit jobs: [Job],
  frees_segments: Bool,
) -> List<Part> {
  proved require setting.is_true() and are_jobs_of(setting.memory(), jobs)
  proved require counter.is_true(setting.memories, setting.shapes)
  claim counter.is_true(setting.memories, setting.shapes) and counter.extends(old counter)
  claim every it in result { it.worker == worker and setting.gave(it, counter) }

  var parts = List<Part>()
  for i in 0..jobs.size {
    spec before = counter
    made = digest(setting, worker, edit lookup, edit counter, jobs[i])
    prove every it in parts { it.has_tags(counter) } by { part_keeps_tags(it, before, counter) }
    parts.push(made)
    if frees_segments { jobs[i].segment = Segment {} }
  }

  parts
}

fn digest(
  setting: Setting,
  worker: Size,
  edit lookup: Lookup,
  edit counter: Census,
  job: Job,
) -> Part {
  proved require setting.is_true()
    and is_run_of(setting.memory().objects, job.first_block, job.segment)
  proved require counter.is_true(setting.memories, setting.shapes)
  claim counter.is_true(setting.memories, setting.shapes) and counter.extends(old counter)
  claim result.worker == worker and setting.gave(result, counter)

  (first_block, segment) = (job.first_block, job.segment)
  lookup.resolve(setting.index, setting.machine, segment.words)
  observed = Observed {
    snapshot: setting.snapshot,
    first_block,
    segment,
    aims: lookup.aims,
    memories: setting.memories,
  }

  counted = counter.count(setting.shapes, observed)
  spec (source, tagged) =
    (Source { segment, shapes: counted.shapes, columns: counter.columns }, counter)
  chosen = uncounted(counted.shapes).map(at => {
    block = segment.block(at)
    Chosen { at, prefix: setting.prefixes.size_in(block.type_number, block.size) }
  })

  for it in chosen {
    invariant counter.is_true(setting.memories, setting.shapes) and counter.extends(tagged)

    if it.prefix > 0 {
      counter.count_prefix(observed, it.at, it.prefix, proof_only(setting.shapes))
    }
  }

  proof targets_fit(setting.memory(), segment.words)
  made = Part {
    first_block,
    word_count: segment.words.size,
    roster: Roster.of(take counted.shapes, segment.addresses),
    tags: take counted.tags,
    worker,
    pointers: lookup.pointers,
    targets: Packed.of(lookup.targets, setting.width),
    middles: lookup.middles,
    stored: StoredBlocks.of(observed, chosen),
    source: proof_only(source),
  }

  prove made.has_tags(tagged) by { unfold made.has_tags(tagged) }
  proof part_keeps_tags(made, tagged, counter)
  prove made.is_true(setting.memory(), setting.shapes.list) by {
    unfold made.is_true(setting.memory(), setting.shapes.list)
  }

  made
}

fn uncounted(block_shapes: [u16]) -> List<Int> {
  var found = List<Int>(), from = 0
  while block_shapes[from..].find_unit(no_shape) is some(step) {
    found.push(from + step)
    from += step + 1
  }

  found
}
