// Words the findings for a person to read.

import parallel
import ./digest { Digest }
import ./evidence { Tally, Verdict, Witness }
import ./findings { Layout, Layouts }
import ./garbage { Amount, Extra, Totals }
import ./shapes { Shape }
import ./snapshot { hex }

// The snapshots, and the name of each.
pub data Sources { names: [Text], digests: [Digest], shapes: ProofOnly<List<Shape>> }

// A long block may have a line for each of its words, so the lines are written on all cores, and
// passed on a batch at a time.
const run_fields = 256
const batch_fields = 8192

// A layout's fields from `first` on, up to `run_fields` of them.
type Run { layout: read Layout, first: Int }

pub fn write_layouts<E>(sources: Sources, layouts: Layouts, add: fn([u8]) fails E) {
  // Only layouts whose data has really been seen are ever printed.
  proved require findings.are_justified(sources.digests.map(it => it.memory), layouts)

  var runs = List<Run>(), field_count = 0
  for _, layout in layouts {
    for first in 0..layout.fields.size by run_fields {
      runs.push(Run { layout, first })
      field_count += min(layout.fields.size - first, run_fields)
      if field_count < batch_fields { continue }

      for text in parallel.map(runs, run => run_text(sources, run)) { add(text) }
      runs.clear()
      field_count = 0
    }
  }

  for run in runs { add(run_text(sources, run)) }
}

fn run_text(sources: Sources, run: Run) -> List<u8> {
  layout = run.layout
  end = min(run.first + run_fields, layout.fields.size)
  width = max("invalid".size, digit_count(largest_number(layout))) + 1
  var out = List<u8>()
  out.reserve(128 * (end - run.first + 2))
  if run.first == 0 { write_heading(layout, width, edit out) }

  for offset in run.first..end {
    field = layout.fields[offset]
    is_place = layout.form.is_place(offset)
    write_cell(offset, width - Int(is_place), edit out)
    if is_place { out.push('+') }
    write_tally(field.tally, width, edit out)
    match field.class {
      :untagged(verdict) => write_verdict(sources, verdict, is_place, edit out)
      :stated(witness) => {
        write_witness(sources, "data, as stated: ", witness, is_place, edit out)
        out.push('\n')
      }
      :tagged(split, _) => {
        out.extend("tagged: depends on word {split.tag_offset}{if is_place { "+" } else { "" }}\n")
        for case in split.cases {
          out.grow_by(width, ' ')
          write_tally(case.tally, width, edit out)
          out.extend("  if {hex(case.tag)}, ")
          write_verdict(sources, case.verdict, is_place, edit out)
        }
      }
    }
  }

  if end == layout.fields.size { out.push('\n') }
  out
}

// No label or count is larger than this. Of an element's places, the first has the most words.
fn largest_number(layout: Layout) -> Int {
  first_place = if layout.form is :array(it) {
    layout.fields.get(it.head)?.tally.total()
  } else {
    none
  }

  max(max(Int(layout.longest), layout.instance_count), first_place else 0)
}

fn write_heading(layout: Layout, width: Size, edit out: List<u8>) {
  (shortest, longest) = (Int(layout.shortest), Int(layout.longest))
  sizes = if shortest < longest { "{shortest.with_commas()} to " } else { "" }
  instances = counted(layout.instance_count, "instance")
  out.extend("Type {layout.type_number}: {instances} of {sizes}{counted(longest, "word")}")
  if layout.form is :array(it) {
    out.extend(if it.is_guessed { ", guessed array " } else { ", array " })
    out.extend("{layout.type_number}:{it.head}:{it.size}")
  }

  out.push('\n')
  for title in ["word", "null", "start", "middle", "invalid"] {
    out.grow_by(width - title.size, ' ')
    out.extend(title)
  }

  out.extend("  finding\n")
}

fn digit_count(number: Int) -> Int { u64(max(number, 1)).ilog10() + 1 }

fn write_cell(number: Int, width: Size, edit out: List<u8>) {
  out.grow_by(width - digit_count(number), ' ')
  out.extend_number(number, 10)
}

fn write_tally(tally: Tally, width: Size, edit out: List<u8>) {
  for count in [tally.nulls(), tally.starts(), tally.middles(), tally.invalid()] {
    write_cell(count, width, edit out)
  }

  out.extend("  ")
}

fn write_verdict(sources: Sources, verdict: Verdict, is_place: Bool, edit out: List<u8>) {
  match verdict {
    :link => out.extend("link")
    :data(witness) => write_witness(sources, "data: ", witness, is_place, edit out)
    :doubtful(:only_null) => out.extend("doubtful: always null")
    :doubtful(:few_starts) => out.extend("doubtful: always valid, but often not a block's start")
    :doubtful(:few_invalid(witness)) =>
      write_witness(sources, "doubtful: often valid, but ", witness, is_place, edit out)
    :doubtful(:many_starts(witness)) =>
      write_witness(sources, "doubtful: often a block's start, but ", witness, is_place, edit out)
  }

  out.push('\n')
}

fn write_witness(
  sources: Sources,
  opening: Str,
  witness: Witness,
  is_place: Bool,
  edit out: List<u8>,
) {
  out.extend(opening)
  out.extend("0x")
  out.extend_number(witness.value, 16)
  out.extend(" can't be a link (")
  if is_place { out.extend("word {witness.offset} of ") }
  out.extend("block 0x")
  out.extend_number(sources.digests[witness.snapshot].address_of(witness.block, sources.shapes), 16)
  out.extend(" of ")
  out.extend(sources.names[witness.snapshot])
  out.push(')')
}

fn counted(count: Int, noun: Str) -> Text {
  "{count.with_commas()} {noun}{if count == 1 { "" } else { "s" }}"
}

fn amount_text(amount: Amount) -> Text {
  "{counted(amount.blocks, "block")} ({counted(amount.words, "word")})"
}

fn outcome(all: Amount, kept: Amount) -> Text {
  "keeps {amount_text(kept)}, frees {amount_text(all.minus(kept))}"
}

// Says what each trace kept, and lists some of the extra garbage.
pub fn snapshot_text(
  name: Str,
  digest: Digest,
  shapes: [Shape],
  totals: Totals,
  listed: [Extra],
) -> Text {
  extra = totals.extra()
  var text = """
    Snapshot {name}: {amount_text(totals.all)}, {counted(digest.root_count, "root")}
      cautious trace: {outcome(totals.all, totals.refined.plus(extra))}
      refined trace:  {outcome(totals.all, totals.refined)}
      extra garbage:  {amount_text(extra)}

    """
  for type_number in totals.extra_by_type.keys().sorted() {
    text.add("    type {type_number}: {amount_text(totals.extra_by_type[type_number])}\n")
  }

  for item in listed {
    text.add("    {block_text(digest, shapes, item.block)} was held by ")
    if item.holder is some(it) {
      text.add("{hex(it.value)}, in word {it.offset} of {block_text(digest, shapes, it.block)}\n")
    } else {
      text.add("other extra garbage\n")
    }
  }

  if extra.blocks > listed.size {
    text.add("    and {(extra.blocks - listed.size).with_commas()} more, which --all lists\n")
  }

  text
}

fn block_text(digest: Digest, shapes: [Shape], block: Int) -> Text {
  address = digest.address_of(block, proof_only(shapes))
  "block {hex(address)} (type {digest.type_of(shapes, block)})"
}
