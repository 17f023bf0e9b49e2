// Reads a snapshot from its text, which has three kinds of line:
//
//   roots WORD...           what the registers, the stack and the globals held
//   ADDRESS TYPE: WORD...   a block
//   end                     the last line
//
// Numbers are decimal, or hexadecimal after 0x. A comment runs from # to the end of its line.

must not panic

import ./snapshot { Block, Snapshot }

pub const max_words = snapshot.address_count / snapshot.word_bytes
pub const byte_order_mark: [u8; 3] = [0xef, 0xbb, 0xbf]

pub table Mistake | message: Str {
  unknown_line    | "expected `ADDRESS TYPE: WORD...`, `roots WORD...` or `end`"
  bad_number      | "expected a 32-bit number, in decimal or after 0x"
  too_many_words  | "there are more words than 32-bit addresses can reach"
  after_end       | "there's more after `end`"
  zero_in_comment | "a comment has a zero byte, so the snapshot may be damaged"
  text_after_cr   | "a comment has text after a CR, which doesn't end a line by itself"
}

pub type BadDump = line(Size, Mistake) | no_end | no_roots

BadDump is Shown {
  fn text(self) -> Text {
    match self {
      :line(number, mistake) => "line {number}: {mistake.message}"
      :no_end => "there's no `end` line, so the snapshot may have been cut off"
      :no_roots => "there's no `roots` line, so the snapshot may have lost its start"
    }
  }
}

pub fn parse(text: [u8]) -> Snapshot {
  var blocks = List<Block>(), words = List<u32>(), roots = List<u32>()
  var has_roots = false, has_ended = false
  for index, whole_line in (text.strip_prefix(byte_order_mark) else text).lines() {
    line = without_comment(whole_line) catch mistake { fail BadDump.line(index + 1, mistake) }
    if line.is_empty() { continue }
    if has_ended { fail BadDump.line(index + 1, :after_end) }

    {
      (keyword, rest) = cut_word(line)
      if line == "end" {
        has_ended = true
      } else if keyword == "roots" {
        has_roots = true
        append_words(rest, edit roots)
      } else {
        blocks.push(parse_block(line, edit words))
      }
    } catch mistake {
      fail BadDump.line(index + 1, mistake)
    }
  }

  // If blocks were missing, the links to them would look like data.
  if not has_ended { fail BadDump.no_end }
  parsed = Snapshot.of(blocks, words, roots)

  // This comes last, since any other reason is given in its place.
  if not has_roots { fail BadDump.no_roots }
  parsed
}

// Returns what the line says, trimmed. It fails if the comment could be hiding other lines.
pub fn without_comment(line: [u8]) -> [u8] {
  (said, some(comment)) = line.cut('#') else return line.trim()
  if comment.has(0) { fail Mistake.zero_in_comment }
  if comment.trim_end().has('\r') { fail Mistake.text_after_cr }
  said.trim()
}

pub fn parse_block(line: [u8], edit words: List<u32>) -> Block {
  claim words.size >= old words.size
  claim if succeeds { result.first + result.size == words.size <= max_words }

  (header, some(contents)) = line.cut(':') else fail Mistake.unknown_line
  (address_text, type_text) = cut_word(header)
  address = parse_word(address_text) else fail Mistake.bad_number
  type_number = parse_word(type_text.trim()) else fail Mistake.bad_number

  first = words.size
  append_words(contents, edit words)
  if words.size > max_words { fail Mistake.too_many_words }
  Block { address, type_number, first: u32(first), size: u32(words.size - first) }
}

pub fn append_words(text: [u8], edit words: List<u32>) {
  claim words.size >= old words.size

  for number in text.words() { words.push(parse_word(number) else fail Mistake.bad_number) }
}

pub fn parse_word(text: [u8]) -> u32? {
  number = if text.strip_prefix("0x") is some(digits) {
    digits.parse_digits(16)
  } else {
    text.parse_digits(10)
  }

  u32.of(try number)
}

const blanks = ascii_set(" \t")

pub fn cut_word(text: [u8]) -> ([u8], [u8]) {
  end = text.find_in_or_end(blanks)
  (text[..end], text[end..])
}
