import ./games
import ./plain/layouts as plain

test "the layouts are the plain version's, down to each count and witness" (seed: u32) {
  game = games.random_game(seed)
  (digests, counts) = game.digested().finish()
  learned = learn(digests, counts)
  wanted = plain.learn(game.heaps())
  expect learned == wanted and learned.keys() == wanted.keys()
}

test "a block's address can be found from its position" (seed: u32) {
  game = games.random_game(seed)
  digest = game.digested().finish().0[0]
  expect List.filled_by(digest.block_count(), block => digest.address_of(block))
    == game.heaps()[0].blocks.map(block => block.address)
}
