// All that follows once the snapshots have been read.

import parallel
import ./digest { Counts, Digest, are_true }
import ./forms { Plan }
import ./garbage { Extra, is_listing }
import ./graph { Graph, Rules }
import ./layouts
import ./report
import ./stated { FieldName, Warning }
import ./tracing { Traces }

// Traces one snapshot twice, and lists at most `most_listed` blocks of its extra garbage.
fn sift(
  edit source: Digest,
  counts: Counts,
  rules: Rules,
  tracer_count: Int,
  most_listed: Size,
) -> (Traces, List<Extra>) {
  proved require source.is_true(counts.shapes.list) and source.can_be_traced(counts.censuses)
  proved require identical(rules.counts, counts)
  spec memory = old source.memory
  claim result.0.are_of(memory, rules.layouts)
  claim is_listing(memory, rules.layouts, result.0, most_listed, result.1)

  graph = Graph.of(edit source, rules)
  traces = tracing.trace_twice(source, graph, tracer_count)
  listed = garbage.list_extra(source, counts.shapes.list, graph, traces, most_listed)
  (traces, listed)
}

// Warns of the `data_fields` that it can't use, or that rely on a guess. Then it writes the
// layouts, and what each snapshot's traces found.
pub fn write_report<E>(
  edit digests: [Digest],
  counts: Counts,
  plan: Plan,
  data_fields: [FieldName],
  names: [Text],
  most_listed: Size,
  warn: fn(Warning),
  add: fn([u8]) fails E,
) {
  proved require are_true(digests, counts)

  var learned = layouts.learn(digests, counts, plan)
  spec inferred = learned
  for warning in stated.apply(edit learned, data_fields) { warn(warning) }
  proof stated.statements_are_justified(counts.memories, inferred, data_fields, learned)

  report.write_layouts(
    report.Sources { names, digests, shapes: proof_only(counts.shapes.list) },
    learned,
    add,
  )

  for i, summary in summarize(edit digests, counts, Rules.of(learned, counts), names, most_listed) {
    if i > 0 { add("\n") }
    add(summary)
  }
}

// Says what each snapshot's traces found.
fn summarize(
  edit digests: [Digest],
  counts: Counts,
  rules: Rules,
  names: [Text],
  most_listed: Size,
) -> List<Text> {
  proved require are_true(digests, counts) and identical(rules.counts, counts)
  claim result.size == digests.size

  // A trace gains less from more cores than separate traces do, so it only gets the spare ones.
  tracer_count = counts.censuses.size.ceil_div(max(digests.size, 1))
  all_shapes = counts.shapes.list
  var summaries = List<Text>.filled(digests.size, "")
  parallel.each_index(digests.size, i => {
    edit source = digests[i]
    (traces, listed) = sift(edit source, counts, rules, tracer_count, most_listed)
    totals = garbage.add_up(source, all_shapes, traces)
    summaries[i] = report.snapshot_text(names[i], source, all_shapes, totals, listed)
  })

  summaries
}
