// Words the findings for a person to read.
//
// This is the reference for src/report.stet. Only the tests run it, so keep it simple, and don't
// merge it with the code that it checks.

import ../evidence { Tally, Verdict, Witness }
import ./garbage { Extra }
import ./heap { Heap }
import ../findings { Layout }
import ../snapshot { Block, hex }
import ./tracing { Traces }

// The snapshots, and the name of each.
pub data Sources { names: [Text], heaps: [Heap] }

// Passes on a line at a time, since a long block may have a line for each of its words.
pub fn write_layout<E>(sources: Sources, layout: Layout, add: fn([u8]) fails E) {
  (shortest, longest) = (Int(layout.shortest), Int(layout.longest))
  sizes = if shortest < longest { "{shortest.with_commas()} to " } else { "" }
  instances = counted(layout.instance_count, "instance")
  form = if layout.form is :array(it) {
    ", {if it.is_guessed { "guessed " } else { "" }}array {layout.type_number}:{it.head}:{it.size}"
  } else {
    ""
  }

  add("Type {layout.type_number}: {instances} of {sizes}{counted(longest, "word")}{form}\n")

  most = layout.fields.map(field => field.tally.total()).max() else 0
  width = max("invalid".size, "{max(longest, most)}".size) + 1
  add(row(width, ["word", "null", "start", "middle", "invalid"], "finding"))
  for offset, field in layout.fields {
    is_place = layout.form.is_place(offset)
    plus = if is_place { "+" } else { "" }
    label = "{offset}{plus}"
    match field.class {
      :untagged(verdict) =>
        add(tally_row(width, label, field.tally, verdict_text(sources, verdict, is_place)))
      :stated(witness) => {
        finding = "data, as stated: {witness_text(sources, witness, is_place)}"
        add(tally_row(width, label, field.tally, finding))
      }
      :tagged(split, _) => {
        add(
          tally_row(width, label, field.tally, "tagged: depends on word {split.tag_offset}{plus}")
        )
        for case in split.cases {
          finding = "  if {hex(case.tag)}, {verdict_text(sources, case.verdict, is_place)}"
          add(tally_row(width, "", case.tally, finding))
        }
      }
    }
  }
}

fn tally_row(width: Size, label: Str, tally: Tally, finding: Str) -> Text {
  row(
    width,
    [label, "{tally.nulls()}", "{tally.starts()}", "{tally.middles()}", "{tally.invalid()}"],
    finding,
  )
}

fn row(width: Size, cells: [Text], finding: Str) -> Text {
  var line = ""
  for cell in cells { line.add(cell.pad_start(width)) }
  line.add("  {finding}\n")
  line
}

fn verdict_text(sources: Sources, verdict: Verdict, is_place: Bool) -> Text {
  match verdict {
    :link => "link"
    :data(witness) => "data: {witness_text(sources, witness, is_place)}"
    :doubtful(:only_null) => "doubtful: always null"
    :doubtful(:few_starts) => "doubtful: always valid, but often not a block's start"
    :doubtful(:few_invalid(witness)) =>
      "doubtful: often valid, but {witness_text(sources, witness, is_place)}"
    :doubtful(:many_starts(witness)) =>
      "doubtful: often a block's start, but {witness_text(sources, witness, is_place)}"
  }
}

fn witness_text(sources: Sources, witness: Witness, is_place: Bool) -> Text {
  address = sources.heaps[witness.snapshot].blocks[witness.block].address
  word = if is_place { "word {witness.offset} of " } else { "" }
  "{hex(witness.value)} can't be a link ({word}block {hex(address)} of {sources.names[witness.snapshot]})"
}

type Amount { blocks: Int = 0, words: Int = 0 }

Amount is Shown {
  fn text(self) -> Text { "{counted(@blocks, "block")} ({counted(@words, "word")})" }
}

fn Amount.add(edit self, block: Block) {
  @blocks += 1
  @words += block.size
}

fn counted(count: Int, noun: Str) -> Text {
  "{count.with_commas()} {noun}{if count == 1 { "" } else { "s" }}"
}

fn amount_where(heap: Heap, is_included: fn(Int) -> Bool) -> Amount {
  var amount = Amount {}
  for position, block in heap.blocks {
    if is_included(position) { amount.add(block) }
  }

  amount
}

// Says what each trace kept, and lists at most `most_listed` blocks of the extra garbage.
pub fn snapshot_text(name: Str, heap: Heap, traces: Traces, most_listed: Size) -> Text {
  extras = garbage.find_extra(heap, traces)
  var total = Amount {}, by_type = Map<u32, Amount>()
  for extra in extras {
    block = heap.blocks[extra.block]
    total.add(block)
    by_type.get_or_insert(block.type_number, Amount {}).add(block)
  }

  var text = """
    Snapshot {name}: {amount_where(heap, _ => true)}, {counted(heap.root_targets.size, "root")}
      cautious trace: {outcome(heap, traces.cautious)}
      refined trace:  {outcome(heap, traces.refined)}
      extra garbage:  {total}

    """
  for type_number in by_type.keys().sorted() {
    text.add("    type {type_number}: {by_type[type_number]}\n")
  }

  for extra in extras.first_items(most_listed) { text.add("    {extra_text(heap, extra)}\n") }
  if extras.size > most_listed {
    text.add("    and {(extras.size - most_listed).with_commas()} more, which --all lists\n")
  }

  text
}

fn extra_text(heap: Heap, extra: Extra) -> Text {
  block = heap.blocks[extra.block]
  subject = "block {hex(block.address)} (type {block.type_number})"
  holder = extra.holder else return "{subject} was held by other extra garbage"
  owner = heap.blocks[holder.block]
  value = heap.words[owner.position_of(holder.offset)]
  "{subject} was held by {hex(value)}, in word {holder.offset} of block {hex(owner.address)} (type {owner.type_number})"
}

fn outcome(heap: Heap, kept: [Bool]) -> Text {
  "keeps {amount_where(heap, i => kept[i])}, frees {amount_where(heap, i => not kept[i])}"
}
