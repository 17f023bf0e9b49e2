import ./games { Game }
import ./machine { Machine }
import ./plain/tracing as plain

fn expect_plain_traces(game: Game, ratio: Int) {
  var learned = game.learned()
  for i, heap in game.heaps() {
    graph = learned.take_graph(i)
    traces = trace_twice(learned.digests[i], graph, game.worker_count, ratio)
    wanted = plain.trace_twice(heap, learned.layouts)
    for block, is_refined in wanted.refined {
      expect bits.has(traces.refined, block) == is_refined
      expect bits.has(traces.extra, block) == (wanted.cautious[block] and not is_refined)
    }
  }
}

test "both traces are the plain version's, by sweeps, by walks or by both" (seed: u32, way: u8) {
  expect_plain_traces(games.random_game(seed), ratio: [1, 32, 128, 10_000][way % 4])
}

test "a chain is followed up or down, across batches and workers" {
  (count, step) = (batch_blocks + 100, each(1, -1, 1031))
  lines = List.filled_by(count, i => "{4 + 4 * i} 1: {4 + 4 * (i + step).floor_mod(count)}\n")
  texts: List<Text> = ["roots 4\n{lines.join("")}end"]
  game = Game { texts, machine: Machine {}, worker_count: each(1, 3), piece_bytes: 1000 }
  expect_plain_traces(game, ratio: sweep_ratio)
}
