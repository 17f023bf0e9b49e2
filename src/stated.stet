// Takes fields for data on the user's word.
//
// This comes after the layouts have been learned, so a statement can't sway any count, or any
// choice of a tag.

import ./dump
import ./findings { Layouts }

// What one `--data` names: a type, and the label of one of its rows.
pub data FieldName { type_number: u32, offset: u32, is_place: Bool = false }

pub FieldName is Shown {
  fn text(self) -> Text { "{@type_number}:{@offset}{if @is_place { "+" } else { "" }}" }
}

pub FieldName is FromText {
  misfit = "must be TYPE:WORD, such as 7:3 or 7:2+, with 32-bit numbers"

  fn read(text: Str) -> FieldName? {
    (type_text, some(label)) = text.cut(':') else return none
    FieldName {
      type_number: try dump.parse_word(type_text),
      offset: try dump.parse_word(label.trim_suffix("+")),
      is_place: label.ends_with("+"),
    }
  }
}

pub table Obstacle | reason: Str {
  no_type          | "no snapshot has that type"
  no_row           | "that type has no row with that label"
  no_invalid_value | "none of its values is invalid, and data has to show one that can't be a link"
}

pub data LeftOut { name: FieldName, obstacle: Obstacle }

// Returns the statements that couldn't be used, once each.
pub fn apply(edit layouts: Layouts, names: [FieldName]) -> List<LeftOut> {
  var left_out = List<LeftOut>()
  for name in Set.of(names) {
    take_for_data(edit layouts, name) catch obstacle { left_out.push(LeftOut { name, obstacle }) }
  }

  left_out
}

fn take_for_data(edit layouts: Layouts, name: FieldName) {
  edit layout = layouts.get(name.type_number) else fail Obstacle.no_type
  if layout.form.is_place(name.offset) != name.is_place { fail Obstacle.no_row }
  edit field = layout.fields.get(name.offset) else fail Obstacle.no_row

  // Even the user's word doesn't make a field data without a value to show for it.
  witness = field.class.first_invalid() else fail Obstacle.no_invalid_value
  field.class = :stated(witness)
}
