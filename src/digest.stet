// What's kept of a snapshot while the others are read: enough to learn from, and to trace it later.

import parallel
import ./cells { block_of, no_target }
import ./census { Census, TagSlot }
import ./heads { Heads }
import ./index { Index }
import ./loading { Loaded }
import ./lookup { Lookup }
import ./machine { Machine }
import ./packed { Packed, Width }
import ./roster { Roster, shape_in }
import ./rows { Observed }
import ./segment { Segment }
import ./shapes { Shape, Shapes, row_words }
import ./whole { Chosen, Instance, Whole }

// A root that isn't in a block has no target.
pub data Digest { parts: List<Part>, root_count: Size, root_targets: List<u32> }

// What the digests leave out of the blocks that aren't kept whole. There's a census for each
// worker.
pub data Counts { shapes: List<Shape>, heads: Heads, censuses: List<Census> }

// There's a part for each segment. `pointers`, `targets` and `middles` are as in a Lookup.
pub data Part {
  first_block: Size,
  word_count: Size,
  roster: Roster,
  tags: List<TagSlot>,  // one for each word that has a column
  worker: Size,         // whose census the tags' slots are in
  pointers: List<u8>,
  targets: Packed,
  middles: List<u32>,
  whole: Whole,
}

pub fn Part.block_count(self) -> Size { @roster.entries.size }
pub fn Part.end_block(self) -> Int { @first_block + @block_count() }
pub fn Part.has_block(self, block: Int) -> Bool { @first_block <= block < @end_block() }
pub fn Digest.block_count(self) -> Int { @parts.last()?.end_block() else 0 }

// Rounds a number of blocks up, so that a bitmap of them has whole words.
pub fn span_for(block_count: Int) -> Size { block_count.round_up(64) }

// Returns the position of the part that has this block.
pub fn Digest.part_of(self, block: Int) -> Int {
  @parts.partition_point(it => it.first_block <= block) - 1
}

pub fn Digest.address_of(self, block: Int) -> u32 {
  holder = @parts[@part_of(block)]
  holder.roster.address_at(block - holder.first_block)
}

// Returns the type number and size of the block at this position in the part.
pub fn Part.type_and_size(self, all_shapes: [Shape], at: Int) -> (u32, u32) {
  shape = shape_in(@roster.entries[at])
  if shape != shapes.whole {
    return (all_shapes[shape].type_number, all_shapes[shape].size)
  }

  block = @whole.block_at(@first_block + at)
  (block.type_number, block.size)
}

pub fn Digest.type_of(self, all_shapes: [Shape], block: Int) -> u32 {
  holder = @parts[@part_of(block)]
  holder.type_and_size(all_shapes, block - holder.first_block).0
}

// Groups the kept blocks that have at least `shortest` words by their types.
pub fn Digest.instances_by_type(self, snapshot: u32, shortest: Int) -> Map<u32, List<Instance>> {
  var groups = Map<u32, List<Instance>>()
  for holder in @parts {
    for block in holder.whole.blocks {
      if block.size < shortest { continue }
      groups.get_or_insert(block.type_number, []).push(holder.whole.instance(snapshot, block))
    }
  }

  groups
}

// Takes in snapshots one at a time, each on several cores.
pub type Digester {
  machine: Machine,
  enough: Int,
  shapes: Shapes,
  heads: Heads,
  workers: List<Worker>,
  digests: List<Digest> = [],
}

type Worker { number: Size, lookup: Lookup, census: Census }

// A shape is counted once a survey sees it `enough` times. Neither that nor the number of workers
// changes what's found.
pub fn Digester.new(machine: Machine, worker_count: Int, enough: Int = 64) -> Digester {
  require worker_count > 0, enough > 0

  workers = List.filled_by(worker_count, number => {
    Worker { number, lookup: Lookup.new(), census: Census.new() }
  })

  Digester { machine, enough, shapes: Shapes.new(), heads: Heads.new(), workers }
}

pub fn Digester.finish(take self) -> (List<Digest>, Counts) {
  var censuses = List<Census>()
  for worker in take @workers { censuses.push(take worker.census) }
  (take @digests, Counts { shapes: @shapes.list, heads: take @heads, censuses })
}

// What's the same for all of a snapshot's segments.
type Setting {
  snapshot: u32,
  index: Index,
  width: Width,
  machine: read Machine,
  shapes: read Shapes,
  heads: read Heads,
}

// A segment, and the position of its first block.
type Job { first_block: Size, segment: Segment }

// The segments are dealt out in turn, which evens out a heap whose regions differ. Each worker gets
// its own in order, so the first witness that it sees is its earliest.
fn deal(take segments: List<Segment>, worker_count: Int) -> List<List<Job>> {
  var hands = List<List<Job>>.filled(worker_count, []), block_count: Size = 0
  for k, segment in take segments {
    first_block = block_count
    block_count += segment.block_count()
    hands[k % worker_count].push(Job { first_block, segment })
  }

  hands
}

// Returns the segments, for their memory to be used again, unless `is_last`. Then they're freed as
// it goes.
pub fn Digester.add(edit self, take loaded: Loaded, is_last: Bool) -> List<Segment> {
  (segments, roots) = loaded.into_parts()
  @shapes.survey(segments, @enough)
  index = Index.of(segments)

  // Even if stored links only point at starts, a register may be partway through a block.
  root_targets = roots.filter_map(root => {
    target = index.find(root)
    if target == no_target { none } else { block_of(target) }
  })

  // A graph will add twice its span to some of the targets.
  width = packed.width_for(u32(max(4 * span_for(segments.sum(it => it.block_count())) - 1, 0)))
  setting = Setting {
    snapshot: u32(@digests.size),
    index,
    width,
    machine: @machine,
    shapes: @shapes,
    heads: @heads,
  }

  hands = deal(segments, @workers.size)
  (parts, spare) = do_jobs(edit @workers, hands, setting, frees_segments: is_last)
  made = Digest { parts, root_count: roots.size, root_targets }
  if not is_last {
    @heads.extend(made.instances_by_type(u32(@digests.size), row_words + 1))
  }

  @digests.push(made)
  spare
}

// Returns the parts in order, and the segments unless they're freed.
fn do_jobs(
  edit workers: [Worker],
  take hands: List<List<Job>>,
  setting: Setting,
  frees_segments: Bool,
) -> (List<Part>, List<Segment>) {
  var made = List<List<Part>>.filled(workers.size, [])
  parallel.each_index(workers.size, k => {
    made[k] = workers[k].digest_all(setting, edit hands[k], frees_segments)
  })

  var parts = List<Part>(), spare = List<Segment>()
  for some_parts in take made { parts.append(some_parts) }
  parts.sort_by_int(part => part.first_block)
  if not frees_segments {
    for hand in take hands {
      for job in take hand { spare.push(take job.segment) }
    }
  }

  (parts, spare)
}

fn Worker.digest_all(
  edit self,
  setting: Setting,
  edit jobs: [Job],
  frees_segments: Bool,
) -> List<Part> {
  var parts = List<Part>()
  for edit job in jobs {
    parts.push(@digest(setting, job.first_block, job.segment))
    if frees_segments { job.segment = Segment {} }
  }

  parts
}

fn Worker.digest(edit self, setting: Setting, first_block: Int, segment: Segment) -> Part {
  @lookup.resolve(setting.index, setting.machine, segment.words)
  observed = Observed { snapshot: setting.snapshot, first_block, segment, aims: @lookup.aims }
  counted = @census.count(setting.shapes, observed)
  chosen = uncounted(counted.shapes).map(at => {
    block = segment.block(at)
    Chosen { at, head: setting.heads.size_in(block.type_number, block.size) }
  })

  for it in chosen {
    if it.head > 0 { @census.count_head(observed, it.at, it.head) }
  }

  Part {
    first_block,
    word_count: segment.words.size,
    roster: Roster.of(take counted.shapes, segment.addresses),
    tags: take counted.tags,
    worker: @number,
    pointers: @lookup.pointers,
    targets: Packed.of(@lookup.targets, setting.width),
    middles: @lookup.middles,
    whole: Whole.of(observed, chosen),
  }
}

fn uncounted(block_shapes: [u16]) -> List<Int> {
  var found = List<Int>(), from = 0
  while block_shapes[from..].find_unit(shapes.whole) is some(step) {
    found.push(from + step)
    from += step + 1
  }

  found
}
