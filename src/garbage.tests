import ./games
import ./plain/garbage as plain
import ./plain/tracing as plain_tracing
import ./tracing

test "the extra garbage and its holders are the plain version's" (seed: u32, most: u8) {
  game = games.random_game(seed)
  var learned = game.learned()
  for i, heap in game.heaps() {
    graph = learned.take_graph(i)
    (source, all_shapes) = (learned.digests[i], learned.counts.shapes.list)
    traces = tracing.trace_twice(source, graph, game.worker_count)
    plain_traces = plain_tracing.trace_twice(heap, learned.layouts)
    wanted = plain.find_extra(heap, plain_traces).map(extra => Extra {
      block: extra.block,
      holder: extra.holder.map(it => {
        value = heap.words[heap.blocks[it.block].position_of(it.offset)]
        Holder { block: it.block, offset: it.offset, value }
      }),
    })

    expect list_extra(source, all_shapes, graph, traces, heap.blocks.size) == wanted
    expect list_extra(source, all_shapes, graph, traces, most % 12) == wanted.first_items(most % 12)

    words = wanted.sum(extra => Int(heap.blocks[extra.block].size))
    expect add_up(source, all_shapes, traces).extra() == Amount { blocks: wanted.size, words }
  }
}
