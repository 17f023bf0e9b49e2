// Words the findings for a person to read.

import ./evidence { Tally, Verdict, Witness }
import ./heap { Heap }
import ./layouts { Layout }
import ./snapshot { hex }
import ./tracing { Traces }

// The snapshots, and the name of each.
pub data Sources { names: [Text], heaps: [Heap] }

// Passes on a line at a time, since a long array has a line for each of its words.
pub fn write_layout<E>(sources: Sources, layout: Layout, add: fn([u8]) fails E) {
  longest = layout.fields.size
  shortest = layout.fields.count(field => field.tally.total() == layout.instance_count)
  sizes = if shortest < longest { "{shortest.with_commas()} to " } else { "" }
  instances = counted(layout.instance_count, "instance")
  add("Type {layout.type_number}: {instances} of {sizes}{counted(longest, "word")}\n")

  width = max("invalid".size, "{max(longest, layout.instance_count)}".size) + 1
  add(row(width, ["word", "null", "start", "middle", "invalid"], "finding"))
  for offset, field in layout.fields {
    add(tally_row(width, "{offset}", field.tally, verdict_text(sources, field.verdict)))
  }
}

fn tally_row(width: Size, label: Str, tally: Tally, finding: Str) -> Text {
  row(
    width,
    [label, "{tally.nulls()}", "{tally.starts()}", "{tally.middles()}", "{tally.invalid()}"],
    finding,
  )
}

fn row(width: Size, cells: [Text], finding: Str) -> Text {
  var line = ""
  for cell in cells { line.add(cell.pad_start(width)) }
  line.add("  {finding}\n")
  line
}

fn verdict_text(sources: Sources, verdict: Verdict) -> Text {
  match verdict {
    :link => "link"
    :data(witness) => "data: {witness_text(sources, witness)}"
    :doubtful(:only_null) => "doubtful: always null"
    :doubtful(:few_starts) => "doubtful: always valid, but often not a block's start"
    :doubtful(:few_invalid(witness)) =>
      "doubtful: often valid, but {witness_text(sources, witness)}"
    :doubtful(:many_starts(witness)) =>
      "doubtful: often a block's start, but {witness_text(sources, witness)}"
  }
}

fn witness_text(sources: Sources, witness: Witness) -> Text {
  address = sources.heaps[witness.snapshot].blocks[witness.block].address
  "{hex(witness.value)} can't be a link (block {hex(address)} of {sources.names[witness.snapshot]})"
}

type Amount { blocks: Int = 0, words: Int = 0 }

Amount is Shown {
  fn text(self) -> Text { "{counted(@blocks, "block")} ({counted(@words, "word")})" }
}

fn counted(count: Int, noun: Str) -> Text {
  "{count.with_commas()} {noun}{if count == 1 { "" } else { "s" }}"
}

fn amount_where(heap: Heap, is_included: fn(Int) -> Bool) -> Amount {
  var amount = Amount {}
  for position, block in heap.blocks {
    weight = Int(is_included(position))
    amount.blocks += weight
    amount.words += weight * block.size
  }

  amount
}

pub fn trace_summary(name: Str, heap: Heap, traces: Traces) -> Text {
  """
    Snapshot {name}: {amount_where(heap, _ => true)}, {counted(heap.root_targets.size, "root")}
      cautious trace: {outcome(heap, traces.cautious)}
      refined trace:  {outcome(heap, traces.refined)}

    """
}

fn outcome(heap: Heap, kept: [Bool]) -> Text {
  "keeps {amount_where(heap, i => kept[i])}, frees {amount_where(heap, i => not kept[i])}"
}
