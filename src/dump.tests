import ./snapshot { BadBlock }

test "a snapshot with every part of the format" {
  read = parse(
    "# saved at dawn\r\nroots 0x20\t7\n\n  0x20 9: 0xFFffFFff # full\n16 0x2 :1  2\nroots 0\nend"
  )
  expect read.roots == [0x20, 7, 0]
  expect read.words == [0xffff_ffff, 1, 2]
  expect read.blocks == [
    Block { address: 16, type_number: 2, first: 1, size: 2 },
    Block { address: 32, type_number: 9, first: 0, size: 1 },
  ]
}

test "an editor's byte-order mark is skipped" { expect parse("\u{feff}roots 7\nend").roots == [7] }

test "any words are read back, in either base" (words: List<u32>, type_number: u32, is_hex: Bool) {
  text = words.map(word => if is_hex { snapshot.hex(word) } else { "{word}" }).join(" ")
  read = parse("roots {text}\n4 {type_number}: {text} 0\nend\n")
  expect read.roots == words and read.words == words + [0]
  expect read.blocks == [Block { address: 4, type_number, first: 0, size: u32(words.size + 1) }]
}

test "a word is a whole number of 32 bits" {
  word =
    each("4294967296", "0x100000000", "99999999999999999999", "-1", "+1", "0x", "ff", "1.5", "2:")
  expect parse("\nroots {word}\nend") fails BadDump.line(2, :bad_number)
  expect parse("4 1: 0 {word}\nend") fails BadDump.line(1, :bad_number)
}

test "a line has to be of a known kind, and before the end" {
  expect parse("4 1 0\nend") fails BadDump.line(1, :unknown_line)
  expect parse("end now") fails BadDump.line(1, :unknown_line)
  expect parse("4: 0\nend") fails BadDump.line(1, :bad_number)
  expect parse("4 1 2: 0\nend") fails BadDump.line(1, :bad_number)
  expect parse("end\n# fine\nroots 4") fails BadDump.line(3, :after_end)
}

test "a snapshot that's cut off anywhere is refused" {
  text = "roots 0x10\n0x10 1: 0x20 55\n0x20 1: 0 66\nend"
  expect parse(text[..each(0..text.size)]) fails BadDump
}

test "blocks have to fit in memory, side by side" {
  expect parse("0 1: 5\nend") fails BadBlock.at_null
  expect parse("6 1: 5\nend") fails BadBlock.unaligned(6)
  expect parse("8 1:\nend") fails BadBlock.empty(8)
  expect parse("0xfffffffc 1: 5 5\nend") fails BadBlock.past_memory(0xffff_fffc)
  expect parse("12 1: 5\n8 1: 5 5\nend") fails BadBlock.overlap(8, 12)
  expect parse("8 1: 5\n8 1: 5\nend") fails BadBlock.overlap(8, 8)
  expect parse("roots\n0xfffffffc 1: 5\n0xfffffff8 1: 5\nend").blocks.size == 2
}
