// What was learned about each type, and the rules for choosing a field's tag.

import ./evidence { Evidence, Tally, Verdict, Witness }
import ./forms { Array, Form }
import ./meaning { Memory, Object, has_word, was_seen, was_seen_in }

// A tagged field has its own first invalid value, which may be in none of its cases. The box keeps
// the other fields small, since there can be millions.
pub type Class =
  | untagged(Verdict)
  | tagged(Box<Split>, Witness)
  | stated(Witness)  // It's data, because the user said so.

pub fn Class.first_invalid(self) -> Witness? {
  match self {
    :untagged(:link | :doubtful(:only_null | :few_starts)) => none
    :untagged(:data(it) | :doubtful(:few_invalid(it) | :many_starts(it))) => it
    :tagged(_, it) | :stated(it) => it
  }
}

pub data Field { tally: Tally, class: Class }

// It has each field that the type's longest instance reaches.
pub data Layout {
  type_number: u32,
  form: Form,
  instance_count: Size,
  shortest: u32,
  longest: u32,
  fields: List<Field>,
}

// The keys are type numbers, in order.
pub type Layouts = Map<u32, Layout>

// A word with more values than this is taken for a number, and not a tag.
pub const max_tag_values = 64

// What the field held in the instances that had this tag.
pub data Case { tag: u32, tally: Tally, verdict: Verdict }

// The cases are in order of their tags. An element's tag is at `tag_offset` in the first element.
pub data Split { tag_offset: Size, cases: List<Case> }

// A tag has to separate links from data. Its values also have to repeat, about twice each, since a
// serial number would separate anything. `field` has all the field's values, whatever their tags.
pub fn Split.explains_field(self, field: Evidence) -> Bool {
  @cases.any(case => case.tally.shows_links())
    and @cases.any(case => case.verdict is :data(_))
    and 2 * @cases.size <= @cases.sum(case => case.tally.total()) + 1
    and (field.verdict() is :data(_) or @overcomes_doubt(field.tally))
}

// Any neighbor with some rare values is likely to have one that's mostly beside stale links. So to
// cost a doubtful field its targets, a tag has to account for most of the invalid values, or else
// have a case that's beyond chance.
fn Split.overcomes_doubt(self, field: Tally) -> Bool {
  data_cases = @cases.filter(case => case.verdict is :data(_))
  2 * data_cases.sum(case => case.tally.invalid()) > field.invalid()
    or data_cases.any(case => case.tally.shows_numbers())
}

// Of two tags, the better has fewer values that go against their case, or else fewer cases.
pub fn Split.cost(self) -> (Int, Int) {
  misfits = @cases.sum(case => if case.verdict is :data(_) {
    case.tally.starts()
  } else {
    case.tally.invalid()
  })

  (misfits, @cases.size)
}

// Whether all that's called data comes with a value that was seen there, and can't be a valid link,
// and, unless it was stated, with counts in which the invalid values outnumber those that lead to a
// block.
pub spec fn are_justified(memories: [Memory], layouts: Layouts) -> Bool {
  every type_number, layout in layouts {
    layout.type_number == type_number and layout.is_justified(memories)
  }
}

pub spec fn Layout.is_justified(self, memories: [Memory]) -> Bool {
  every offset, field in @fields {
    field.class.is_justified(memories, @type_number, @form, offset)
      and if field.class is :untagged(:data(_)) { field.tally.is_mostly_invalid() }
  }
}

pub spec fn Class.is_justified(
  self,
  memories: [Memory],
  type_number: u32,
  form: Form,
  field: Int,
) -> Bool {
  // A statement could make data of any class that has a value. This doesn't ask `first_invalid`,
  // since a slip there would then excuse the class from the claims.
  match self {
    :untagged(:link | :doubtful(:only_null | :few_starts)) => true
    :untagged(:data(it) | :doubtful(:few_invalid(it) | :many_starts(it))) | :stated(it) =>
      was_seen_in(memories, type_number, form, field, it)
    :tagged(split, it) => was_seen_in(memories, type_number, form, field, it)
      and split.is_justified(memories, type_number, form, field)
  }
}

// A data case's value was seen with that case's tag, in the word before or the word after, which is
// in the same head or the same element.
pub spec fn Split.is_justified(
  self,
  memories: [Memory],
  type_number: u32,
  form: Form,
  field: Int,
) -> Bool {
  form.are_neighbors(field, @tag_offset) and every case in @cases {
    if case.verdict is :data(witness) {
      was_seen_in(memories, type_number, form, field, witness)
        and has_word(memories, witness, witness.offset - field + @tag_offset, case.tag)
        and case.tally.is_mostly_invalid()
    }
  }
}

pub spec fn class_of(layouts: Layouts, type_number: u32, offset: Int) -> Class? {
  layout = try layouts.get(type_number)
  layout.fields.get(layout.form.field_of(offset))?.class
}

// How far this word of a block is from the first word of its field.
pub spec fn shift_at(layouts: Layouts, type_number: u32, offset: Int) -> Int {
  layout = layouts.get(type_number) else return 0
  offset - layout.form.field_of(offset)
}

pub spec fn Split.calls_data(self, tag: u32) -> Bool {
  any case in @cases { case.tag == tag and case.verdict is :data(_) }
}

// Doubtful fields aren't data. Nor is a tagged field without its tag, or anything that the layouts
// don't mention.
pub spec fn is_called_data(layouts: Layouts, object: Object, offset: Int) -> Bool {
  match class_of(layouts, object.type_number, offset) {
    some(:untagged(verdict)) => verdict is :data(_)
    some(:tagged(split, _)) => object.words.get(
      split.tag_offset + shift_at(layouts, object.type_number, offset)
    ) is some(tag) and split.calls_data(tag)
    some(:stated(_)) => true
    none => false
  }
}

// The words of a block's element with this number, which are fewer if the block ends in it.
spec fn element_of(object: Object, array: Array, number: Int) -> [u32] {
  first = array.head + number * array.size
  if not 0 <= first < object.words.size { return [] }
  object.words[first..min(first + array.size, object.words.size)]
}

// Where an element stands makes no difference: two that have the same words have the same ones
// ignored.
pub proof fn equal_elements_are_treated_alike(
  memories: [Memory],
  layouts: Layouts,
  array: Array,
  a: Object,
  m: Int,
  b: Object,
  n: Int,
  place: Int,
) {
  require are_justified(memories, layouts), layouts.get(a.type_number)?.form == Form.array(array)
  require b.type_number == a.type_number, m >= 0, n >= 0
  require element_of(a, array, m) == element_of(b, array, n),
    0 <= place < element_of(a, array, m).size

  claim is_called_data(layouts, a, array.head + m * array.size + place)
    == is_called_data(layouts, b, array.head + n * array.size + place)

  // Both words are in the same field.
  index_splits(m, place, array.size)
  index_splits(n, place, array.size)
}

// Whether it's data, with an invalid value that's really in this place of some element.
spec fn shows_data_at(
  verdict: Verdict,
  memories: [Memory],
  type_number: u32,
  array: Array,
  place: Int,
) -> Bool {
  verdict is :data(it)
    and it.offset >= array.head
    and (it.offset - array.head) % array.size == place
    and was_seen(memories, type_number, it.offset, it)
}

// An element's word is only ignored if its place's row shows that it's data, or else the case of a
// tag in the same element does.
pub proof fn ignored_words_are_shown_to_be_data(
  memories: [Memory],
  layouts: Layouts,
  array: Array,
  object: Object,
  n: Int,
  place: Int,
) {
  spec (type_number, element) = (object.type_number, element_of(object, array, n))

  require are_justified(memories, layouts), layouts.get(type_number)?.form == Form.array(array)
  require n >= 0, 0 <= place < element.size
  require is_called_data(layouts, object, array.head + n * array.size + place)

  claim layouts[type_number].fields.get(array.head + place) is some(row) and match row.class {
    :untagged(verdict) => shows_data_at(verdict, memories, type_number, array, place)
    :stated(witness) => shows_data_at(:data(witness), memories, type_number, array, place)
    :tagged(split, _) => any case in split.cases {
      element.get(split.tag_offset - array.head) == case.tag
        and shows_data_at(case.verdict, memories, type_number, array, place)
    }
  }
}
