import random
import ./forms { Plan }
import ./games { Game }
import ./machine { Machine }
import ./plain/layouts as plain_layouts
import ./plain/report as plain_report
import ./plain/tracing as plain_tracing
import ./roster
import ./shapes

fn expect_plain_report(
  game: Game,
  most_listed: Size,
  plan: Plan = Plan {},
  data_fields: [FieldName] = [],
) {
  names = List.filled_by(game.texts.size, i => "{i}.heap")
  var written = List<u8>(), wanted = List<u8>(), warnings = List<Warning>()
  var (digests, counts) = game.digested()
  write_report(
    edit digests,
    counts,
    plan,
    data_fields,
    names,
    most_listed,
    it => warnings.push(it),
    piece => written.extend(piece),
  )

  heaps = game.heaps()
  var learned = plain_layouts.learn(heaps, plan)
  wanted_warnings = stated.apply(edit learned, data_fields)
  expect warnings == wanted_warnings

  for _, layout in learned {
    plain_report.write_layout(
      plain_report.Sources { names, heaps },
      layout,
      it => wanted.extend(it),
    )
    wanted.push('\n')
  }

  summaries = List.filled_by(heaps.size, i => {
    traces = plain_tracing.trace_twice(heaps[i], learned)
    plain_report.snapshot_text(names[i], heaps[i], traces, most_listed)
  })

  wanted.extend(summaries.join("\n"))
  expect written.utf8_lossy() == wanted.utf8_lossy()
}

test "the report is the plain version's" (seed: u32, lists_all: Bool) {
  expect_plain_report(games.random_game(seed), if lists_all { 1 << 30 } else { 10 })
}

test "the report is the plain version's when long blocks' first words are dropped" (seed: u32) {
  expect_plain_report(games.game_with_arrays(seed), 1 << 30)
}

test "the report is the plain version's when some types are taken for arrays" (seed: u32) {
  game = games.planned_game(seed)
  expect_plain_report(game, 1 << 30, game.plan)
}

test "the report is the plain version's when some fields are stated to be data" (seed: u32) {
  game = games.planned_game(seed)
  var rng = random.new(seed), data_fields = List<FieldName>()
  for type_number, layout in plain_layouts.learn(game.heaps(), game.plan) {
    for offset in 0..=layout.fields.size {
      is_place = layout.form.is_place(offset)
      if rng.chance(0.3) {
        data_fields.push(FieldName { type_number, offset: u32(offset), is_place })
      }
    }
  }

  expect_plain_report(game, 1 << 30, game.plan, data_fields)
}

test "the games with long arrays do have prefixes, and tags after them" {
  set_time_limit(120s)
  var with_prefixes = 0, with_tags = 0
  for seed in 0..6 {
    learned = games.game_with_arrays(seed).learned()
    with_prefixes += Int(learned.digests[1].parts[0].stored.blocks.any(block => block.prefix > 0))
    fields = learned.layouts[7].fields
    with_tags += Int(fields.any(field => field.class is :tagged(_, _)))
  }

  expect with_prefixes >= 2 and with_tags >= 2
}

test "the report is the plain version's for an empty heap, and for a block with many rows" {
  text = each("roots 0 8\nend", "roots\n4 1: 0\n8 2:{" 5 9 0".repeat(3000)}\n0x10000 3: 1\nend")
  expect_plain_report(
    Game { texts: [text], machine: Machine {}, worker_count: 2, piece_bytes: 99 },
    10,
  )
}

test "the report is the plain version's with a full table of shapes, and three-byte targets" {
  set_time_limit(120s)
  game = games.crowded_game(each(0..3))
  var (digests, counts) = game.digested()
  expect counts.shapes.list.size == shapes.max_shapes and digests[0].parts[0].targets.width == 3

  // The last shape to fit is in use, and so are some that didn't fit.
  expect digests[0].parts.any(it => {
    it.roster.entries.any(entry => roster.shape_in(entry) == shapes.max_shapes - 1)
  })

  expect digests[0].parts.any(it => it.stored.blocks.any(block => block.size == 3))
  expect_plain_report(game, 1 << 30)
}
