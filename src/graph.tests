import ./games
import ./layouts
import ./plain/heap { no_block }
import ./plain/layouts as plain

test "each block has an edge for each target, marked if the plain version ignores it" (seed: u32) {
  game = games.random_game(seed)
  var (digests, counts) = game.digested().finish()
  learned = layouts.learn(digests, counts)
  heap = game.heaps()[0]
  graph = Graph.of(edit digests[0], Rules.of(learned, counts))

  found = graph.parts.flat_map(it => List.filled_by(it.firsts.size - 1, block => {
    first = Int(it.firsts[block])
    List.filled_by(it.firsts[block + 1] - first, i => Int(block_of(it.edges.at(first + i))))
  }))

  expect found == heap.blocks.map(block => {
    List.filled_by(block.size, offset => offset).filter_map(offset => {
      target = heap.targets[block.position_of(offset)]
      if target == no_block { return none }
      if plain.is_data(learned, heap, block, offset) { target + graph.span } else { Int(target) }
    })
  })
}
