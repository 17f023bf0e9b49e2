// What's kept of a snapshot while the others are read: enough to learn from, and to trace it later.

import parallel
import ./addresses { Addresses }
import ./census { Census, Observed, TagSlot }
import ./evidence { Aim }
import ./index { Index, Target, inside, no_target }
import ./loading { Loaded }
import ./lookup { Lookup, margin }
import ./machine { Machine }
import ./segment { Segment }
import ./shapes { Shape, Shapes }

// A root that isn't in a block has no target.
pub data Digest { parts: List<Part>, root_count: Size, root_targets: List<u32> }

// What the digests leave out of the blocks that aren't kept whole. There's a census for each
// worker.
pub data Counts { shapes: List<Shape>, censuses: List<Census> }

// There's a part for each segment. `pointers`, `targets` and `middles` are as in a Lookup.
pub data Part {
  first_block: Size,
  word_count: Size,
  addresses: Addresses,
  shapes: List<u16>,
  tags: List<TagSlot>,  // one for each word that has a column
  worker: Size,         // whose census the tags' slots are in
  pointers: List<u8>,
  targets: List<Target>,
  middles: List<u32>,
  whole: Whole,
}

// The blocks whose words are kept. Each has a position in its snapshot, and each word has an aim.
pub data Whole { blocks: Segment = Segment {}, positions: List<u32> = [], aims: List<Aim> = [] }

pub fn Part.block_count(self) -> Size { @addresses.size() }
pub fn Part.end_block(self) -> Int { @first_block + @block_count() }
pub fn Part.has_block(self, block: Int) -> Bool { @first_block <= block < @end_block() }
pub fn Digest.block_count(self) -> Int { @parts.last()?.end_block() else 0 }

// Returns the position of the part that has this block.
pub fn Digest.part_of(self, block: Int) -> Int {
  @parts.partition_point(it => it.first_block <= block) - 1
}

pub fn Digest.address_of(self, block: Int) -> u32 {
  holder = @parts[@part_of(block)]
  holder.addresses.at(block - holder.first_block)
}

// Returns the type number and size of the block at this position in the part.
pub fn Part.type_and_size(self, all_shapes: [Shape], at: Int) -> (u32, u32) {
  shape = all_shapes[@shapes[at]]
  if @shapes[at] != shapes.whole { return (shape.type_number, shape.size) }
  block = @whole.blocks.block(@whole.positions.partition_point(it => it < @first_block + at))
  (block.type_number, block.size)
}

pub fn Digest.type_of(self, all_shapes: [Shape], block: Int) -> u32 {
  holder = @parts[@part_of(block)]
  holder.type_and_size(all_shapes, block - holder.first_block).0
}

// Takes in snapshots one at a time, each on several cores.
pub type Digester {
  machine: Machine,
  enough: Int,
  shapes: Shapes,
  workers: List<Worker>,
  digests: List<Digest> = [],
}

type Worker { number: Size, lookup: Lookup, census: Census }

// A shape is counted once a survey sees it `enough` times. Neither that nor the number of workers
// changes what's found.
pub fn Digester.new(machine: Machine, worker_count: Int, enough: Int = 64) -> Digester {
  require worker_count > 0, enough > 0

  workers = List.filled_by(worker_count, number => Worker {
    number,
    lookup: Lookup.new(),
    census: Census.new(),
  })

  Digester { machine, enough, shapes: Shapes.new(), workers }
}

pub fn Digester.finish(take self) -> (List<Digest>, Counts) {
  var censuses = List<Census>()
  for worker in take @workers { censuses.push(take worker.census) }
  (take @digests, Counts { shapes: @shapes.list, censuses })
}

// What's the same for all of a snapshot's segments.
type Setting { snapshot: u32, index: Index, machine: read Machine, shapes: read Shapes }

pub fn Digester.add(edit self, take loaded: Loaded) {
  var segments = take loaded.segments, first_blocks: List<Int> = [0]
  for i, segment in segments { first_blocks.push(first_blocks[i] + segment.block_count()) }
  @shapes.survey(segments, @enough)
  index = Index.of(segments)

  // Even if stored links only point at starts, a register may be partway through a block.
  root_targets = loaded.roots.filter_map(root => {
    target = index.find(root)
    if target == no_target { none } else { target & ~inside }
  })

  // Each worker meets its blocks in order, so the first witness that it sees is its earliest.
  setting = Setting { snapshot: u32(@digests.size), index, machine: @machine, shapes: @shapes }
  share = max(segments.size.ceil_div(@workers.size), 1)
  var shares = List.filled(segments.size.ceil_div(share), List<Part>())
  edit workers = @workers[..]
  parallel.each_index(shares.size, k => {
    for i, edit segment in segments.chunk_up_to(k, share) {
      shares[k].push(workers[k].digest(setting, first_blocks[k * share + i], segment))
      segment = Segment {}  // Its memory can go to the next part.
    }
  })

  var parts = List<Part>()
  for some_parts in take shares { parts.append(some_parts) }
  @digests.push(Digest { parts, root_count: loaded.roots.size, root_targets })
}

fn Worker.digest(edit self, setting: Setting, first_block: Int, segment: Segment) -> Part {
  @lookup.resolve(setting.index, setting.machine, segment.words)
  observed = Observed { snapshot: setting.snapshot, first_block, segment, aims: @lookup.aims }
  counted = @census.count(setting.shapes, observed)
  whole = keep_whole(observed, counted.shapes)
  Part {
    first_block,
    word_count: segment.words.size,
    addresses: Addresses.of(segment.addresses),
    shapes: take counted.shapes,
    tags: take counted.tags,
    worker: @number,
    pointers: @lookup.pointers,
    targets: @lookup.targets,
    middles: @lookup.middles,
    whole,
  }
}

fn keep_whole(observed: Observed, block_shapes: [u16]) -> Whole {
  segment = observed.segment
  var chosen = List<Int>(), from = 0
  while block_shapes[from..].find_unit(shapes.whole) is some(step) {
    chosen.push(from + step)
    from += step + 1
  }

  word_count = chosen.sum(at => segment.words_of(at).size)
  var whole = Whole { positions: chosen.map(at => u32(observed.first_block + at)) }
  whole.blocks.reserve(chosen.size, word_count)
  whole.aims.reserve_exact(word_count)
  for at in chosen {
    whole.blocks.add(segment.addresses[at], segment.type_numbers[at], segment.words_of(at))
    whole.aims.extend(observed.aims[margin + segment.firsts[at]..margin + segment.firsts[at + 1]])
  }

  whole
}
