import ./games
import ./plain/layouts as plain
import ./shapes { Shape }

test "the layouts are the plain version's, down to each count and witness" (seed: u32) {
  game = games.random_game(seed)
  (digests, counts) = game.digested().finish()
  learned = learn(digests, counts)
  wanted = plain.learn(game.heaps())
  expect learned == wanted and learned.keys() == wanted.keys()
}

test "the random games have tags among the counted shapes, and among the kept blocks" {
  set_time_limit(120s)
  var counted = 0, kept = 0
  for seed in 0..30 {
    (digests, counts) = games.random_game(seed).digested().finish()
    for number, layout in learn(digests, counts) {
      if not layout.fields.any(field => field.class is :tagged(_)) { continue }
      counted += Int(
        counts.shapes.list[1..].any(shape => shape.type_number == number and shape.size > 1)
      )
      kept += Int(digests[0].instances_by_type(0, 2, counts.memories).has(number))
    }
  }

  expect counted >= 5 and kept >= 5
}

test "a block's address can be found from its position" (seed: u32) {
  game = games.random_game(seed)
  (digests, counts) = game.digested().finish()
  digest = digests[0]
  list: ProofOnly<List<Shape>> = proof_only(counts.shapes.list)
  expect List.filled_by(digest.block_count(), block => digest.address_of(block, list))
    == game.heaps()[0].blocks.map(block => block.address)
}
