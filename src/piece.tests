import random { Rng }
import ./snapshot { hex }

fn is_usual(text: Str) -> Bool {
  var parser = Parser.new()
  parser.add_usual_lines(text)
}

test "the usual spellings are read with vectors" {
  expect is_usual(each("0x10 1: 0x20 7\n16 0x2: 0\n", "4 1: 5\r\n8 1: 6\r\n", "4 1: 5 \n8 1: 6 \n"))
  expect is_usual("4 1:{" 0x12345678".repeat(2000)}\n")
}

test "a line that isn't a block in a usual spelling is left to the plain parser" {
  line = each("", "4", "4 1", "4 1:", "4: 1 5", "4 1 2: 5", "4 1: 5: 6", "4 1:5", "4\r1: 5", "end")
  expect not is_usual("{"8 1: 0\n".repeat(each(0, 1, 21, 42))}{line}\n{each("", "8 1: 0\n")}")
}

test "nothing but comments may follow the end" {
  var parser = Parser.new()
  expect parser.parse("end\n{"#\n".repeat(2046)}4 1: 0\n") is none
  expect parser.parse("end\n# fine")?.has_end == true
  expect parser.parse("\n# nothing\n")?.is_blank == true
}

// Blocks in order of address, some longer than a window, and then a few bytes changed.
fn random_text(edit rng: Rng) -> List<u8> {
  ending = ["\n", "\n", "\r\n", " \n"][rng.below(4)]
  var text = List<u8>(), address = 4
  for _ in 0..rng.below(150) {
    size = 1 + rng.below(if rng.chance(0.01) { 1500 } else if rng.chance(0.1) { 40 } else { 8 })
    text.extend("{hex(u32(address))} {rng.below(300)}:")
    for _ in 0..size {
      word = u32(rng.below(1 << 32) >> rng.below(33))
      text.extend(if rng.chance(0.7) { " {hex(word)}" } else { " {word}" })
    }

    text.extend(ending)
    address += 8000
  }

  for _ in 0..min(rng.below(3), text.size) {
    // Most of the ways to go wrong are near the start of a line.
    near = rng.below(text.size)
    at = if rng.chance(0.5) { near } else { near + text[near..].find_or_end('\n') + rng.below(12) }
    if at < text.size { text[at] = " \n\r\t:#0x9fg".bytes[rng.below(11)] }
  }

  concat([text, "\nroots\nend\n"])
}

test "a piece has what the plain parser finds, or both refuse it" (seed: u32) {
  var rng = random.new(seed), parser = Parser.new()
  for _ in 0..2 {
    text = random_text(edit rng)
    piece = parser.parse(text)
    plain = dump.parse(text) catch e {
      match e {
        dump.BadDump(_) => expect piece is none
        snapshot.BadBlock(_) => expect piece is some(found) and not found.segment.is_sound()
      }

      continue
    }

    segment = piece?.segment else panic("the text is well formed")
    blocks = List.filled_by(segment.block_count(), at => segment.block(at))
    expect segment.words == plain.words
    expect blocks.sorted_by(block => block.address) == plain.blocks
    expect blocks.is_empty() or segment.is_sound() == (blocks == plain.blocks)
  }
}

test "a zero byte after a gap isn't taken for part of it" {
  var parser = Parser.new()
  expect parser.parse(each("4 1: 5 \u{0}6\n", "4 1: 5\n\u{0}8 1: 6\n")) is none
}

test "whatever bytes are between its numbers, a usual line means what the plain parser says" {
  set_time_limit(120s)
  (before, after) =
    each(("", "4 1: 5"), ("4", "1: 5"), ("4 1", "5"), ("4 1: 5", "6"), ("4 1: 5", "16 1: 6"))
  gap_bytes = List.filled_by(33, byte => u8(byte)) + [':']
  var parser = Parser.new()
  for first in gap_bytes {
    for gap in gap_bytes.map(second => concat([[first, second]])) + [concat([[first]])] {
      text = concat([before, gap, after, "\n"])
      parser.segment.clear()
      if not parser.add_usual_lines(text) { continue }
      plain = dump.parse(concat([text, "roots\nend"]))
      expect parser.segment.words == plain.words
      expect List.filled_by(parser.segment.block_count(), at => parser.segment.block(at))
        == plain.blocks
    }
  }
}
