// Takes fields for data on the user's word.
//
// This comes after the layouts have been learned, so a statement can't sway any count, or any
// choice of a tag.

import ./bits { is_set }
import ./dump
import ./findings { Layout, Layouts, are_justified, is_called_data }
import ./forms { Declaration }
import ./liveness
import ./meaning { Memory }
import ./tracing { Traces }

// What one `--data` names: a type, and the label of one of its rows.
pub data FieldName { type_number: u32, offset: u32, is_place: Bool = false }

pub FieldName is Shown {
  fn text(self) -> Text { "{@type_number}:{@offset}{if @is_place { "+" } else { "" }}" }
}

pub FieldName is FromText {
  misfit = "must be TYPE:WORD, such as 7:3 or 7:2+, with 32-bit numbers"

  fn read(text: Str) -> FieldName? {
    (type_text, some(label)) = text.cut(':') else return none
    FieldName {
      type_number: try dump.parse_word(type_text),
      offset: try dump.parse_word(label.trim_suffix("+")),
      is_place: label.ends_with("+"),
    }
  }
}

pub table Obstacle | reason: Str {
  no_type          | "no snapshot has that type"
  no_row           | "that type has no row with that label"
  no_invalid_value | "none of its values is invalid, and data has to show one that can't be a link"
}

// With other snapshots, a guessed array may be split another way, and a place's label then names
// other words. So that case has the `--array` that would keep it as it is.
pub type Warning = left_out(FieldName, Obstacle) | relies_on_guess(FieldName, Declaration)

// Returns the warnings in the order of the statements, once each.
pub fn apply(edit layouts: Layouts, names: [FieldName]) -> List<Warning> {
  claim are_restated(old layouts, names, layouts)

  var warnings = Set<Warning>()
  for i, name in names {
    invariant are_restated(old layouts, names[..i], layouts)

    take_for_data(edit layouts, name) catch obstacle {
      warnings.add(:left_out(name, obstacle))
      continue
    }

    form = layouts[name.type_number].form
    if name.is_place and form is :array(it) and it.is_guessed {
      warnings.add(:relies_on_guess(name, Declaration { type_number: name.type_number, form }))
    }
  }

  warnings.keys()
}

fn take_for_data(edit layouts: Layouts, name: FieldName) {
  claim are_restated(old layouts, [name], layouts)

  edit layout = layouts.get(name.type_number) else fail Obstacle.no_type
  if layout.form.is_place(name.offset) != name.is_place { fail Obstacle.no_row }
  edit field = layout.fields.get(name.offset) else fail Obstacle.no_row

  // Even the user's word doesn't make a field data without a value to show for it.
  witness = field.class.first_invalid() else fail Obstacle.no_invalid_value
  field.class = :stated(witness)
}

// Whether each named field that has an invalid value is now stated, and nothing else has changed:
// no other field's finding, and no field's counts.
pub spec fn are_restated(before: Layouts, names: [FieldName], after: Layouts) -> Bool {
  every number: u32 {
    after.has(number) == before.has(number)
      and if before.has(number) { is_restated(before[number], names, number, after[number]) }
  }
}

spec fn is_restated(before: Layout, names: [FieldName], type_number: u32, after: Layout) -> Bool {
  after == Layout { ..before, fields: after.fields }
    and after.fields.size == before.fields.size
    and every offset, was in before.fields {
      now = after.fields[offset]
      is_place = before.form is :array(it) and offset >= it.head
      is_named = any name in names {
        name.type_number == type_number and name.offset == offset and name.is_place == is_place
      }

      now.tally == was.tally
        and if is_named and was.class.first_invalid() is some(witness) {
          now.class == :stated(witness)
        } else {
          now.class == was.class
        }
    }
}

// A stated field, too, comes with a value that was seen there, and can't be a valid link.
pub proof fn statements_are_justified(
  memories: [Memory],
  before: Layouts,
  names: [FieldName],
  after: Layouts,
) {
  require are_justified(memories, before), are_restated(before, names, after)
  claim are_justified(memories, after)
}

// What came of one list of statements, in one snapshot.
pub spec data Outcome { names: List<FieldName>, layouts: Layouts, traces: Traces }

spec fn Outcome.is_of(self, memory: Memory, learned: Layouts) -> Bool {
  are_restated(learned, @names, @layouts) and @traces.are_of(memory, @layouts)
}

// Adding statements never makes the refined trace keep more, and never changes the cautious trace.
pub proof fn more_statements_keep_no_more(
  memory: Memory,
  learned: Layouts,
  fewer: Outcome,
  more: Outcome,
  block: Int,
) {
  require fewer.is_of(memory, learned), more.is_of(memory, learned)
  require every name in fewer.names { more.names.has(name) }

  claim if is_set(more.traces.refined, block) { is_set(fewer.traces.refined, block) }
  claim is_set(more.traces.cautious, block) == is_set(fewer.traces.cautious, block)

  // What was called data still is. So the blocks that were kept are still enough, and a trace keeps
  // no more than it needs.
  prove every object in memory.objects {
    every offset in 0..object.words.size {
      if is_called_data(fewer.layouts, object, offset) {
        is_called_data(more.layouts, object, offset)
      }
    }
  }

  prove liveness.is_closed(memory, more.layouts, fewer.traces.refined)
}
