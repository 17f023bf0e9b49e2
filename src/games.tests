// Random snapshots that are large enough to take every path of the fast code, for comparing it with
// the plain version, and helpers that take any snapshots through the fast code's steps.

import random { Rng }
import ./digest { Counts, Digest, Digester }
import ./dump
import ./findings { Layouts }
import ./forms { Array, Plan }
import ./graph { Graph, Rules }
import ./layouts
import ./loading
import ./machine { Machine, Span }
import ./plain/heap { Heap }
import ./snapshot { hex }
import ./splitting { Share, Sizes }

pub data Game {
  texts: List<Text>,
  machine: Machine,
  worker_count: Int,
  piece_bytes: Share,
  enough: Int = 1,
  plan: Plan = Plan {},  // for the tests that take some of its types for arrays
}

pub fn Game.heaps(self) -> List<Heap> { @texts.map(text => Heap.of(dump.parse(text), @machine)) }

pub fn Game.digested(self) -> (List<Digest>, Counts) {
  var digester = Digester.new(@machine, @worker_count, @enough)
  for text in @texts {
    _ = digester.add(loading.parse(text, Sizes { piece_bytes: @piece_bytes }), is_last: false)
  }

  digester.finish()
}

// What the fast code has made of a game, as far as its layouts.
pub data Learned { digests: List<Digest>, counts: Counts, layouts: Layouts }

pub fn Game.learned(self, plan: Plan = Plan {}) -> Learned {
  (digests, counts) = @digested()
  found = layouts.learn(digests, counts, plan)
  Learned { digests, counts, layouts: found }
}

// This takes the snapshot's targets, so it only works once for each.
pub fn Learned.take_graph(edit self, snapshot: Int) -> Graph {
  Graph.of(edit @digests[snapshot], Rules.of(@layouts, @counts))
}

// How a field's values are chosen. A `wide_tag` has about as many values as a tag may.
type Style =
  | link
  | stale_link
  | inner_link
  | null
  | number
  | tag
  | odd_tag
  | wide_tag
  | by_previous
  | by_next

type Kind { number: u32, styles: List<Style>, sizes: List<Int> }

const odd_tags: [u32; 5] = [0, 1, 64, 0x4000, 0xffff_ffff]

pub fn random_game(seed: Int) -> Game {
  var rng = random.new(seed)
  kinds = List.filled_by(1 + rng.below(4), _ => Kind {
    number: u32(rng.below(1 << rng.below(33))),
    styles: List.filled_by(2 + rng.below(5), _ => Style.all[rng.below(Style.all.size)]),
    sizes: List.filled_by(1 + rng.below(3), _ => [1, 2, 3, 3, 4, 4, 5, 6, 32, 33][rng.below(10)]),
  })

  span = Span.read("3900-4100") else panic("it's a span")
  Game {
    texts: List.filled_by(1 + rng.below(3), _ => {
      count = 1 + rng.below(if rng.chance(0.3) { 20 } else { 400 })
      random_snapshot(edit rng, kinds, count)
    }),
    machine: Machine {
      starts_only: rng.chance(0.3),
      nulls: if rng.chance(0.3) { [span] } else { [] },
    },
    worker_count: 1 + rng.below(4),
    piece_bytes: 1 << (6 + rng.below(10)),
    enough: [1, 1, 4, 16, 64][rng.below(5)],
    plan: random_plan(edit rng, kinds),
  }
}

// A kind's styles repeat, so it's really an array whose elements have a word for each.
fn random_plan(edit rng: Rng, kinds: [Kind]) -> Plan {
  var plan = Plan {}
  for kind in kinds {
    head = if rng.chance(0.1) { 30 + rng.below(5) } else { rng.below(4) }
    size = if rng.chance(0.7) { kind.styles.size } else { 1 + rng.below(4) }
    if rng.chance(0.8) {
      plan.declared[kind.number] = :array(Array { head: u32(head), size: u32(size) })
    }
  }

  plan.guesses = rng.chance(0.5)
  plan
}

// Arrays whose first words have many values, and are followed by a tag or by a field that has one.
pub fn game_with_arrays(seed: Int) -> Game {
  var rng = random.new(seed)
  wide = [31, 32, 33, 34, 64, 65][rng.below(6)]
  var styles = List.filled_by(wide, _ => if rng.chance(0.7) { Style.number } else { :stale_link })
  styles.extend(if rng.chance(0.5) { [Style.by_next, :tag] } else { [Style.tag, :by_previous] })
  kind = Kind { number: 7, styles, sizes: [32, wide, wide + 1, wide + 2, wide + 2, wide + 9] }
  Game {
    texts: [300, 60].map(count => random_snapshot(edit rng, [kind], count)),
    machine: Machine { starts_only: rng.chance(0.3) },
    worker_count: 1 + rng.below(3),
    piece_bytes: 5000,
    enough: 64,
    plan: random_plan(edit rng, [kind]),
  }
}

// Arrays of a few lengths, short and long, whose elements have a tag beside a field that needs it.
pub fn game_with_elements(seed: Int) -> Game {
  var rng = random.new(seed)
  kinds = List.filled_by(1 + rng.below(2), i => {
    tag = [Style.tag, :tag, :odd_tag, :wide_tag][rng.below(4)]
    var styles = List.filled_by(rng.below(3), _ => Style.all[rng.below(Style.all.size)])
    styles.extend(if rng.chance(0.5) { [Style.by_next, tag] } else { [tag, Style.by_previous] })
    Kind { number: u32(i), styles, sizes: List.filled_by(4, _ => 1 + rng.below(40)) }
  })

  Game {
    texts: List.filled_by(
      1 + rng.below(2),
      _ => random_snapshot(edit rng, kinds, 1 + rng.below(150)),
    ),
    machine: Machine { starts_only: rng.chance(0.3) },
    worker_count: 1 + rng.below(4),
    piece_bytes: 1 << (7 + rng.below(8)),
    enough: [1, 1, 1, 4, 64][rng.below(5)],
    plan: random_plan(edit rng, kinds),
  }
}

// Any of the games whose plans are worth trying.
pub fn planned_game(seed: Int) -> Game {
  match seed % 4 {
    0 => random_game(seed)
    1 => game_with_arrays(seed)
    else => game_with_elements(seed)
  }
}

// More shapes than their table has room for, and so many blocks that a target takes three bytes.
pub fn crowded_game(seed: Int) -> Game {
  var rng = random.new(seed)
  kinds = List.filled_by(1200, i => Kind {
    number: u32(i << rng.below(21)),
    styles: [Style.tag, :by_previous, Style.all[rng.below(Style.all.size)]],
    sizes: [1 + rng.below(4), 3],
  })

  Game {
    texts: [17_000, 2000].map(count => random_snapshot(edit rng, kinds, count)),
    machine: Machine { starts_only: rng.chance(0.3) },
    worker_count: 1 + rng.below(4),
    piece_bytes: 1 << (12 + rng.below(7)),
  }
}

fn random_snapshot(edit rng: Rng, kinds: [Kind], count: Int) -> Text {
  var blocks = List<(Int, Int, Int)>(), end = 4000
  for _ in 0..count {
    kind = rng.below(kinds.size)
    sizes = kinds[kind].sizes
    size = if rng.chance(0.01) { 1 + rng.below(80) } else { sizes[rng.below(sizes.size)] }
    blocks.push((end, kind, size))
    end += 4 * (size + if rng.chance(0.003) { 70_000 } else { rng.below(2) })
  }

  var text = "roots"
  for _ in 0..rng.below(8) + count / 500 * 40 {
    text.add(" {blocks[rng.below(blocks.size)].0 + rng.below(6)}")
  }

  for (address, kind, size) in blocks {
    text.add("\n{address} {kinds[kind].number}:")
    styles = kinds[kind].styles
    tags = List.filled_by(size + 2, _ => rng.below(3))
    for offset in 0..size {
      link = blocks[rng.below(blocks.size)].0
      number = if rng.chance(0.2) { link + rng.below(9) } else { 1 + rng.below(3999) }
      word = match styles[offset % styles.size] {
        :link => if rng.chance(0.5) { link } else { 0 }
        :stale_link => if rng.chance(0.8) { link } else { number }
        :inner_link => link + rng.below(4)
        :null => if rng.chance(0.01) { number } else { 0 }
        :number => number
        :tag => tags[offset + 1]
        :odd_tag => odd_tags[if tags[offset + 1] == 1 { 1 } else { 2 + rng.below(3) }]
        :wide_tag => if tags[offset + 1] == 1 { 1 } else { 100 * (1 + rng.below(63 + kind % 4)) }
        :by_previous => if tags[offset] == 1 { link } else { number }
        :by_next => if tags[offset + 2] == 1 { link } else { number }
      }

      text.add(" {hex(u32(word))}")
    }
  }

  "{text}\nend\n"
}
