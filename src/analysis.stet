// All that follows once the snapshots have been read.

import parallel
import ./digest { Counts, Digest }
import ./garbage
import ./graph { Graph, Rules }
import ./layouts
import ./report
import ./tracing

// Writes the layouts, and then what each snapshot's traces found, with at most `most_listed` blocks
// of its extra garbage.
pub fn write_report<E>(
  edit digests: [Digest],
  counts: Counts,
  names: [Text],
  most_listed: Int,
  add: fn([u8]) fails E,
) {
  learned = layouts.learn(digests, counts)
  report.write_layouts(report.Sources { names, digests }, learned, add)

  // A trace gains less from more cores than separate traces do, so it only gets the spare ones.
  tracer_count = counts.censuses.size.ceil_div(max(digests.size, 1))
  rules = Rules.of(learned, counts)
  var summaries = List<Text>.filled(digests.size, "")
  parallel.each_index(digests.size, i => {
    edit digest = digests[i]
    graph = Graph.of(edit digest, rules)
    traces = tracing.trace_twice(digest, graph, tracer_count)
    listed = garbage.list_extra(digest, counts.shapes.list, graph, traces, most_listed)
    totals = garbage.add_up(digest, counts.shapes.list, traces)
    summaries[i] = report.snapshot_text(names[i], digest, counts.shapes.list, totals, listed)
  })

  for i, summary in summaries {
    if i > 0 { add("\n") }
    add(summary)
  }
}
