import ./games { Game }
import ./machine { Machine }
import ./plain/layouts as plain
import ./shapes { Shape }

test "the layouts are the plain version's, down to each count and witness" (seed: u32) {
  game = games.random_game(seed)
  (digests, counts) = game.digested()
  learned = learn(digests, counts)
  wanted = plain.learn(game.heaps())
  expect learned == wanted and learned.keys() == wanted.keys()
}

test "arrays' layouts are the plain version's, even if their first words were dropped" (seed: u32) {
  game = games.planned_game(seed)
  (digests, counts) = game.digested()
  heaps = game.heaps()
  learned = learn(digests, counts, game.plan)
  expect learned == plain.learn(heaps, game.plan)

  // Every word is counted once.
  for number, layout in learned {
    blocks = heaps.flat_map(heap => heap.blocks.filter(block => block.type_number == number))
    expect layout.fields.sum(field => field.tally.total()) == blocks.sum(block => Int(block.size))
  }
}

test "the planned games have tags in the later elements of counted shapes" {
  set_time_limit(120s)
  var found = 0
  for seed in 0..40 {
    game = games.planned_game(seed)
    (digests, counts) = game.digested()
    for number, layout in learn(digests, counts, game.plan) {
      for offset, field in layout.fields {
        found += Int(
          field.class is :tagged(_, _) and counts.shapes.list.any(shape => {
            shape.type_number == number and offset + layout.form.stride_of(offset) < shape.size
          })
        )
      }
    }
  }

  expect found >= 5
}

test "the random games have tags among the counted shapes, and among the stored blocks" {
  set_time_limit(120s)
  var counted = 0, stored = 0
  for seed in 0..30 {
    (digests, counts) = games.random_game(seed).digested()
    for number, layout in learn(digests, counts) {
      if not layout.fields.any(field => field.class is :tagged(_, _)) { continue }
      counted += Int(
        counts.shapes.list[1..].any(shape => shape.type_number == number and shape.size > 1)
      )
      stored += Int(digests[0].instances_by_type(0, 2, counts.memories).has(number))
    }
  }

  expect counted >= 5 and stored >= 5
}

// The rows are the words of type 1's blocks, the first of which is at 0x1000. There are two such
// snapshots, since the first decides what's stored of the second.
fn has_tag(rows: [List<Int>], offset: Int, enough: Int) -> Bool {
  var text = ""
  for i, row in rows {
    text.add("{0x1000 + 512 * i} 1: {row.map(word => "{word}").join(" ")}\n")
  }

  texts = List.filled(2, "roots\n{text}end")
  game = Game { texts, machine: Machine {}, worker_count: 2, piece_bytes: 500, enough }
  game.learned().layouts[1].fields[offset].class is :tagged(_, _)
}

const counted_or_stored = [1, 1 << 20]

test "it takes eight links into middles to show a tag, whether blocks are counted or stored" {
  count = each(3, 4)
  rows = List<List<Int>>.filled(20, [2, 7]) + List<List<Int>>.filled(count, [1, 0x1001])
  expect has_tag(rows, 1, each(counted_or_stored)) == (2 * count == 8)
}

test "a tag has at most 64 values, whether blocks are counted or stored" {
  values = each(64, 65)
  rows = List<List<Int>>.filled_by(3 * values, i => [i / 3, if i < 3 { 0x1000 } else { 7 }])
  expect has_tag(rows, 1, each(counted_or_stored)) == (values == 64)
}

test "the arrays that end at a word don't rule it out as the tag of the next" {
  size = each(33, 34, 64, 65)
  short = List.filled_by(100, i => List.filled(size, 1 + i))
  long = List.filled_by(100, i => {
    List.filled(size - 1, 1 + i) + if i % 2 == 0 { [1, 0x1000] } else { [2, 7] }
  })

  expect has_tag(short + long, size, 64)
}

test "a tagged field has its first invalid value, even from a block that ends before the tag" {
  text = "roots\n8 1: 5\n16 1: 6 2\n24 1: 7 2\n32 1: 8 1\nend"
  enough = each(counted_or_stored)
  game = Game { texts: [text], machine: Machine {}, worker_count: 2, piece_bytes: 500, enough }
  expect game.learned().layouts[1].fields[0].class is :tagged(_, first) and first.value == 5
}

test "a block's address can be found from its position" (seed: u32) {
  game = games.random_game(seed)
  (digests, counts) = game.digested()
  digest = digests[0]
  list: ProofOnly<List<Shape>> = proof_only(counts.shapes.list)
  expect List.filled_by(digest.block_count(), block => digest.address_of(block, list))
    == game.heaps()[0].blocks.map(block => block.address)
}
