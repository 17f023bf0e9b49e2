// Which field each word of a block belongs to.
//
// A field is known by the offset of its first word. So a head's fields come first, and then those
// of the places in an element, each at its offset in the first element.

import ./dump

pub type ElementSize = u32 where it > 0

// A block has `head` ordinary words, and then elements of `size` words each.
pub data Array { head: u32, size: ElementSize, is_guessed: Bool = false }

// A record has a field for each word, as if it were all head.
pub type Form = record | array(Array)

// The claims say it this way, and share no helper with the code.
pub spec fn Form.field_of(self, offset: Int) -> Int {
  if self is :array(it) and offset >= it.head {
    it.head + (offset - it.head) % it.size
  } else {
    offset
  }
}

// Whether the two fields are side by side, and both in the head or both in an element.
pub spec fn Form.are_neighbors(self, field: Int, other: Int) -> Bool {
  (low, high) = (min(field, other), max(field, other))
  0 <= low
    and high == low + 1
    and if self is :array(it) { high != it.head and high < it.head + it.size }
}

pub fn Form.field_at(self, offset: Size) -> Size {
  claim result == @field_of(offset)

  :array(it) = self else return offset
  if offset < it.head { offset } else { it.head + (offset - it.head) % it.size }
}

// How many fields a block of this length reaches.
pub fn Form.field_count(self, length: Size) -> Size {
  // Each of its words is in one of them, and each of them has a word.
  claim every offset in 0..length { 0 <= @field_of(offset) < result }
  claim result <= length and every field in 0..result { @field_of(field) == field }

  if self is :array(it) { min(length, Int(it.head) + it.size) } else { length }
}

// Whether the field is a place in an element, and not a word of the head.
pub fn Form.is_place(self, field: Int) -> Bool { self is :array(it) and field >= it.head }

// Returns the field before or after this one, unless that's outside its head or its element.
pub fn Form.neighbor(self, field: Size, step: Int) -> Size? {
  claim if @field_of(field) == field and (step == -1 or step == 1) {
    match result {
      some(other) => other == field + step and @are_neighbors(field, other)
      none => not @are_neighbors(field, field + step) or field > dump.max_words
    }
  }

  other = try Size.of(field + step)
  if @field_at(other) == other and @is_place(other) == @is_place(field) { other } else { none }
}

// How far it is from each of the field's words to the next. A head's word has no next, so its
// stride is too long for any block.
pub fn Form.stride_of(self, field: Size) -> Size {
  claim result > 0 and every offset: Int {
    if @field_of(offset) == field { result == 1 << 32 or @field_of(offset + result) == field }
  }

  if self is :array(it) and field >= it.head { it.size } else { 1 << 32 }
}

// What one `--array` says. A form is declared, while a field that `--data` names is stated.
pub data Declaration { type_number: u32, form: Form }

pub Declaration is Shown {
  fn text(self) -> Text {
    if @form is :array(it) { "{@type_number}:{it.head}:{it.size}" } else { "{@type_number}:none" }
  }
}

pub Declaration is FromText {
  misfit = "must be TYPE:HEAD:SIZE or TYPE:none, with 32-bit numbers and a SIZE of 1 or more"

  fn read(text: Str) -> Declaration? {
    (type_text, some(rest)) = text.cut(':') else return none
    type_number = try dump.parse_word(type_text)
    if rest == "none" { return Declaration { type_number, form: :record } }

    (head_text, some(size_text)) = rest.cut(':') else return none
    head = try dump.parse_word(head_text)
    size = try ElementSize.of(try dump.parse_word(size_text))
    Declaration { type_number, form: :array(Array { head, size }) }
  }
}

pub type Declarations = List<Declaration>
  where Set.of(it.map(one => one.type_number)).size == it.size, "names a type twice"

// What the user has said of the types' forms, and whether to guess the others.
pub data Plan { declared: Map<u32, Form> = Map(), guesses: Bool = false }

pub fn Plan.of(declarations: Declarations, guesses: Bool) -> Plan {
  Plan { declared: Map.of(declarations, it => (it.type_number, it.form)), guesses }
}

// Whether it's the form that the user declared, or else a record, or else a guess that was asked
// for.
pub spec fn Plan.allows(self, type_number: u32, form: Form) -> Bool {
  if @declared.get(type_number) is some(declared) { return form == declared }
  form is :record or (@guesses and form is :array(it) and it.is_guessed)
}

// The lengths are those of the type's blocks in all the snapshots, in any order. They may repeat.
pub fn Plan.form_for(self, type_number: u32, lengths: [u32]) -> Form {
  claim @allows(type_number, result)

  @declared.get(type_number) else if @guesses { guess(lengths) } else { :record }
}

fn guess(lengths: [u32]) -> Form {
  claim (result is :array(_)) == any a in lengths {
    any b in lengths {
      any c in lengths { a < b < c }
    }
  }

  // The head is the shortest block, and no block ends partway through an element.
  claim if result is :array(it) {
    it.is_guessed
      and lengths.has(it.head)
      and every length in lengths { length >= it.head and (length - it.head) % it.size == 0 }
  }

  (some(head), some(longest)) = (lengths.min(), lengths.max()) else return :record
  if not lengths.any(length => head < length < longest) { return :record }

  var size = Int(longest - head)
  for length in lengths { size = size.gcd(length - head) }
  :array(Array { head, size: u32(size), is_guessed: true })
}
