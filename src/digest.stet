// What's kept of a snapshot while the others are read: enough to learn from, and to trace it later.

import parallel
import ./addresses { Addresses }
import ./evidence { Aim }
import ./index { Index, Target, inside, no_target }
import ./loading { Loaded }
import ./lookup { Lookup, margin }
import ./machine { Machine }
import ./segment { Segment }

// A root that isn't in a block has no target.
pub data Digest { parts: List<Part>, root_count: Size, root_targets: List<u32> }

// There's a part for each segment. `pointers`, `targets` and `middles` are as in a Lookup.
pub data Part {
  first_block: Size,
  word_count: Size,
  addresses: Addresses,
  pointers: List<u8>,
  targets: List<Target>,
  middles: List<u32>,
  whole: Whole,
}

// The blocks whose words are kept. Each has a position in its snapshot, and each word has an aim.
pub data Whole { blocks: Segment = Segment {}, positions: List<u32> = [], aims: List<Aim> = [] }

pub fn Part.block_count(self) -> Size { @addresses.size() }
pub fn Part.end_block(self) -> Int { @first_block + @block_count() }
pub fn Part.has_block(self, block: Int) -> Bool { @first_block <= block < @end_block() }
pub fn Digest.block_count(self) -> Int { @parts.last()?.end_block() else 0 }

// Returns the position of the part that has this block.
pub fn Digest.part_of(self, block: Int) -> Int {
  @parts.partition_point(it => it.first_block <= block) - 1
}

pub fn Digest.address_of(self, block: Int) -> u32 {
  holder = @parts[@part_of(block)]
  holder.addresses.at(block - holder.first_block)
}

pub data Shape { type_number: u32, size: u32 }

// The block is at this position in its part.
pub fn Digest.shape_in(self, holder: Part, at: Int) -> Shape {
  whole = holder.whole
  block = whole.blocks.block(whole.positions.partition_point(it => it < holder.first_block + at))
  Shape { type_number: block.type_number, size: block.size }
}

pub fn Digest.type_of(self, block: Int) -> u32 {
  holder = @parts[@part_of(block)]
  @shape_in(holder, block - holder.first_block).type_number
}

// Takes in snapshots one at a time, each on several cores.
pub type Digester { machine: Machine, workers: List<Worker>, digests: List<Digest> }

type Worker { lookup: Lookup }

// The number of workers doesn't change what's found.
pub fn Digester.new(machine: Machine, worker_count: Int) -> Digester {
  require worker_count > 0

  workers = List.filled_by(worker_count, _ => Worker { lookup: Lookup.new() })
  Digester { machine, workers, digests: [] }
}

pub fn Digester.worker_count(self) -> Int { @workers.size }
pub fn Digester.finish(take self) -> List<Digest> { @digests }

pub fn Digester.add(edit self, take loaded: Loaded) {
  var segments = take loaded.segments, first_blocks: List<Int> = [0]
  for i, segment in segments { first_blocks.push(first_blocks[i] + segment.block_count()) }
  index = Index.of(segments)

  share = max(segments.size.ceil_div(@workers.size), 1)
  var shares = List.filled(segments.size.ceil_div(share), List<Part>())
  edit workers = @workers[..]
  machine = @machine
  parallel.each_index(shares.size, k => {
    for i, edit segment in segments.chunk_up_to(k, share) {
      shares[k].push(workers[k].digest(index, machine, first_blocks[k * share + i], segment))
      segment = Segment {}  // Its memory can go to the next part.
    }
  })

  var parts = List<Part>()
  for some_parts in take shares { parts.append(some_parts) }

  // Even if stored links only point at starts, a register may be partway through a block.
  root_targets = loaded.roots.filter_map(root => {
    target = index.find(root)
    if target == no_target { none } else { target & ~inside }
  })

  @digests.push(Digest { parts, root_count: loaded.roots.size, root_targets })
}

fn Worker.digest(
  edit self,
  index: Index,
  machine: Machine,
  first_block: Int,
  segment: Segment,
) -> Part {
  @lookup.resolve(index, machine, segment.words)
  Part {
    first_block,
    word_count: segment.words.size,
    addresses: Addresses.of(segment.addresses),
    pointers: @lookup.pointers,
    targets: @lookup.targets,
    middles: @lookup.middles,
    whole: Whole {
      blocks: segment,
      positions: List.filled_by(segment.block_count(), at => u32(first_block + at)),
      aims: copy @lookup.aims[margin..margin + segment.words.size],
    },
  }
}
