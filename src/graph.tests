import ./forms { Plan }
import ./games { Game }
import ./plain/heap { no_block }
import ./plain/layouts as plain

fn expect_plain_edges(game: Game, plan: Plan, snapshot: Int) {
  var learned = game.learned(plan)
  heap = game.heaps()[snapshot]
  graph = learned.take_graph(snapshot)

  found = graph.parts.flat_map(it => List.filled_by(it.firsts.size - 1, block => {
    first = Int(it.firsts[block])
    List.filled_by(it.firsts[block + 1] - first, i => Int(block_of(it.edges.at(first + i))))
  }))

  expect found == heap.blocks.map(block => {
    List.filled_by(block.size, offset => offset).filter_map(offset => {
      target = heap.targets[block.position_of(offset)]
      if target == no_block { return none }
      is_data = plain.is_data(learned.layouts, heap, block, offset)
      if is_data { target + graph.span } else { Int(target) }
    })
  })
}

test "each block has an edge for each target, marked if the plain version ignores it" (seed: u32) {
  expect_plain_edges(games.random_game(seed), Plan {}, 0)
}

// Only a later snapshot has blocks whose first words were dropped.
test "each array has an edge for each target, marked if the plain version ignores it" (seed: u32) {
  game = games.planned_game(seed)
  expect_plain_edges(game, game.plan, game.texts.size - 1)
}
