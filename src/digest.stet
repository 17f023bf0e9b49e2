// What's kept of a snapshot while the others are read: enough to learn from, and to trace it later.

import parallel
import ./cells { block_of, no_target }
import ./census { Census, TagSlot }
import ./heads { Heads }
import ./index { Index }
import ./loading { Loaded }
import ./lookup { Lookup }
import ./machine { Machine }
import ./packed { Packed, Width }
import ./roster { Roster, shape_in }
import ./rows { Observed }
import ./segment { Segment }
import ./shapes { Shape, Shapes, row_words }
import ./whole { Chosen, Instance, Whole }

// A root that isn't in a block has no target.
pub data Digest { parts: List<Part>, root_count: Size, root_targets: List<u32> }

// What the digests leave out of the blocks that aren't kept whole. There's a census for each
// worker.
pub data Counts { shapes: List<Shape>, heads: Heads, censuses: List<Census> }

// There's a part for each segment. `pointers`, `targets` and `middles` are as in a Lookup.
pub data Part {
  first_block: Size,
  word_count: Size,
  roster: Roster,
  tags: List<TagSlot>,  // one for each word that has a column
  worker: Size,         // whose census the tags' slots are in
  pointers: List<u8>,
  targets: Packed,
  middles: List<u32>,
  whole: Whole,
}

pub fn Part.block_count(self) -> Size { @roster.entries.size }
pub fn Part.end_block(self) -> Int { @first_block + @block_count() }
pub fn Part.has_block(self, block: Int) -> Bool { @first_block <= block < @end_block() }
pub fn Digest.block_count(self) -> Int { @parts.last()?.end_block() else 0 }

// Rounds a number of blocks up, so that a bitmap of them has whole words.
pub fn span_for(block_count: Int) -> Size { block_count.round_up(64) }

// Returns the position of the part that has this block.
pub fn Digest.part_of(self, block: Int) -> Int {
  @parts.partition_point(it => it.first_block <= block) - 1
}

pub fn Digest.address_of(self, block: Int) -> u32 {
  holder = @parts[@part_of(block)]
  holder.roster.address_at(block - holder.first_block)
}

// Returns the type number and size of the block at this position in the part.
pub fn Part.type_and_size(self, all_shapes: [Shape], at: Int) -> (u32, u32) {
  shape = shape_in(@roster.entries[at])
  if shape != shapes.whole {
    return (all_shapes[shape].type_number, all_shapes[shape].size)
  }

  block = @whole.block_at(@first_block + at)
  (block.type_number, block.size)
}

pub fn Digest.type_of(self, all_shapes: [Shape], block: Int) -> u32 {
  holder = @parts[@part_of(block)]
  holder.type_and_size(all_shapes, block - holder.first_block).0
}

// Groups the kept blocks that have at least `shortest` words by their types.
pub fn Digest.instances_by_type(self, snapshot: u32, shortest: Int) -> Map<u32, List<Instance>> {
  var groups = Map<u32, List<Instance>>()
  for holder in @parts {
    for block in holder.whole.blocks {
      if block.size < shortest { continue }
      groups.get_or_insert(block.type_number, []).push(holder.whole.instance(snapshot, block))
    }
  }

  groups
}

// Takes in snapshots one at a time, each on several cores.
pub type Digester {
  machine: Machine,
  enough: Int,
  shapes: Shapes,
  heads: Heads,
  workers: Deque<Worker>,
  digests: List<Digest> = [],
}

type Worker { number: Size, lookup: Lookup, census: Census }

// A shape is counted once a survey sees it `enough` times. Neither that nor the number of workers
// changes what's found.
pub fn Digester.new(machine: Machine, worker_count: Int, enough: Int = 64) -> Digester {
  require worker_count > 0, enough > 0

  var workers = Deque<Worker>()
  for number in 0..worker_count {
    workers.push_back(Worker { number, lookup: Lookup.new(), census: Census.new() })
  }

  Digester { machine, enough, shapes: Shapes.new(), heads: Heads.new(), workers }
}

pub fn Digester.finish(take self) -> (List<Digest>, Counts) {
  var censuses = List.filled(@workers.size, Census.new())
  while @workers.pop_front() is some(worker) { censuses[worker.number] = take worker.census }
  (take @digests, Counts { shapes: @shapes.list, heads: take @heads, censuses })
}

// What's the same for all of a snapshot's segments.
type Setting {
  snapshot: u32,
  index: Index,
  width: Width,
  machine: read Machine,
  shapes: read Shapes,
  heads: read Heads,
}

// A worker takes this many segments at a time.
const job_segments = 2

// The segments are handed out in order, so the first witness that a worker sees is its earliest.
type Agenda { idle: Deque<Worker>, waiting: Deque<Job>, done: List<Job> = [] }

type Job { first_block: Int, segments: List<Segment> = [], parts: List<Part> = [] }

fn Agenda.next(edit self) -> (Worker, Job)? {
  if @idle.is_empty() or @waiting.is_empty() { return none }
  (try @idle.pop_front(), try @waiting.pop_front())
}

fn jobs_of(take segments: List<Segment>) -> Deque<Job> {
  var jobs = Deque<Job>(), job = Job { first_block: 0 }, block_count = 0
  for segment in take segments {
    block_count += segment.block_count()
    job.segments.push(segment)
    if job.segments.size == job_segments {
      jobs.push_back(replace(edit job, Job { first_block: block_count }))
    }
  }

  if not job.segments.is_empty() { jobs.push_back(job) }
  jobs
}

// Returns the segments, for their memory to be used again, unless `is_last`. Then they're freed as
// it goes.
pub fn Digester.add(edit self, take loaded: Loaded, is_last: Bool) -> List<Segment> {
  (segments, roots) = loaded.into_parts()
  @shapes.survey(segments, @enough)
  index = Index.of(segments)

  // Even if stored links only point at starts, a register may be partway through a block.
  root_targets = roots.filter_map(root => {
    target = index.find(root)
    if target == no_target { none } else { block_of(target) }
  })

  // A graph will add twice its span to some of the targets.
  width = packed.width_for(u32(max(4 * span_for(segments.sum(it => it.block_count())) - 1, 0)))
  setting = Setting {
    snapshot: u32(@digests.size),
    index,
    width,
    machine: @machine,
    shapes: @shapes,
    heads: @heads,
  }

  var parts = List<Part>(), spare = List<Segment>()
  for job in take do_jobs(edit @workers, jobs_of(segments), setting, frees_segments: is_last) {
    parts.append(take job.parts)
    spare.append(take job.segments)
  }

  made = Digest { parts, root_count: roots.size, root_targets }
  if not is_last {
    @heads.extend(made.instances_by_type(u32(@digests.size), row_words + 1))
  }

  @digests.push(made)
  spare
}

// Returns the jobs in order, with their parts.
fn do_jobs(
  edit workers: Deque<Worker>,
  take jobs: Deque<Job>,
  setting: Setting,
  frees_segments: Bool,
) -> List<Job> {
  at_once = workers.size
  var agenda = parallel.work_through(
    Agenda { idle: replace(edit workers, Deque()), waiting: jobs },
    at_once,
    (edit plan) => plan.next(),
    (take pair) => {
      var (worker, job) = take pair
      var first_block = job.first_block
      for segment in job.segments {
        job.parts.push(worker.digest(setting, first_block, segment))
        first_block += segment.block_count()
      }

      if frees_segments { job.segments.clear() }
      (worker, job)
    },
    (edit plan, take pair) => {
      (worker, job) = take pair
      plan.idle.push_back(worker)
      plan.done.push(job)
    },
  )

  workers = take agenda.idle
  agenda.done.sort_by_int(job => job.first_block)
  take agenda.done
}

fn Worker.digest(edit self, setting: Setting, first_block: Int, segment: Segment) -> Part {
  @lookup.resolve(setting.index, setting.machine, segment.words)
  observed = Observed { snapshot: setting.snapshot, first_block, segment, aims: @lookup.aims }
  counted = @census.count(setting.shapes, observed)
  chosen = uncounted(counted.shapes).map(at => {
    block = segment.block(at)
    Chosen { at, head: setting.heads.size_in(block.type_number, block.size) }
  })

  for it in chosen {
    if it.head > 0 { @census.count_head(observed, it.at, it.head) }
  }

  Part {
    first_block,
    word_count: segment.words.size,
    roster: Roster.of(take counted.shapes, segment.addresses),
    tags: take counted.tags,
    worker: @number,
    pointers: @lookup.pointers,
    targets: Packed.of(@lookup.targets, setting.width),
    middles: @lookup.middles,
    whole: Whole.of(observed, chosen),
  }
}

fn uncounted(block_shapes: [u16]) -> List<Int> {
  var found = List<Int>(), from = 0
  while block_shapes[from..].find_unit(shapes.whole) is some(step) {
    found.push(from + step)
    from += step + 1
  }

  found
}
