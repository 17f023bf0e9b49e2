import ./games
import ./graph { Rules }
import ./layouts
import ./plain/garbage as plain
import ./plain/tracing as plain_tracing
import ./tracing

test "the extra garbage and its holders are the plain version's" (seed: u32, most: u8) {
  game = games.random_game(seed)
  var (digests, counts) = game.digested().finish()
  learned = layouts.learn(digests, counts)
  for i, heap in game.heaps() {
    graph = Graph.of(edit digests[i], Rules.of(learned, counts))
    traces = tracing.trace_twice(digests[i], graph, game.worker_count)
    wanted = plain.find_extra(heap, plain_tracing.trace_twice(heap, learned)).map(extra => Extra {
      block: extra.block,
      holder: extra.holder.map(it => {
        value = heap.words[heap.blocks[it.block].position_of(it.offset)]
        Holder { block: it.block, offset: it.offset, value }
      }),
    })

    expect list_extra(digests[i], counts.shapes.list, graph, traces, heap.blocks.size) == wanted
    expect list_extra(digests[i], counts.shapes.list, graph, traces, most % 12)
      == wanted.first_items(most % 12)

    words = wanted.sum(extra => Int(heap.blocks[extra.block].size))
    expect add_up(digests[i], counts.shapes.list, traces).extra()
      == Amount { blocks: wanted.size, words }
  }
}
