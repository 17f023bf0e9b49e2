import ./games { Game }
import ./machine { Machine }
import ./plain/layouts as plain_layouts
import ./plain/report as plain_report
import ./plain/tracing as plain_tracing

fn expect_plain_report(game: Game, most_listed: Size) {
  names = List.filled_by(game.texts.size, i => "{i}.heap")
  var written = List<u8>(), wanted = List<u8>()
  write_report(game.digested(), names, most_listed, piece => written.extend(piece))

  heaps = game.heaps()
  learned = plain_layouts.learn(heaps)
  for _, layout in learned {
    plain_report.write_layout(
      plain_report.Sources { names, heaps },
      layout,
      it => wanted.extend(it),
    )
    wanted.push('\n')
  }

  summaries = List.filled_by(heaps.size, i => {
    traces = plain_tracing.trace_twice(heaps[i], learned)
    plain_report.snapshot_text(names[i], heaps[i], traces, most_listed)
  })

  wanted.extend(summaries.join("\n"))
  expect written.utf8_lossy() == wanted.utf8_lossy()
}

test "the report is the plain version's" (seed: u32, lists_all: Bool) {
  expect_plain_report(games.random_game(seed), if lists_all { 1 << 30 } else { 10 })
}

test "so is that of an empty heap, and of an array with many lines" {
  text = each("roots 0 8\nend", "4 1: 0\n8 2:{" 5 9 0".repeat(3000)}\n0x10000 3: 1\nend")
  expect_plain_report(
    Game { texts: [text], machine: Machine {}, worker_count: 2, piece_bytes: 99 },
    10,
  )
}
