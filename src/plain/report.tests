import ../dump
import ./layouts

// Each snapshot is named by a letter.
fn layout_text(texts: [Str], type_number: u32) -> Text {
  heaps = texts.map(text => Heap.of(dump.parse("roots\n{text}\nend")))
  names: List<Text> = ["a", "b"]
  var output = List<u8>()
  write_layout(
    Sources { names, heaps },
    layouts.learn(heaps)[type_number],
    piece => output.extend(piece),
  )
  output.utf8_lossy()
}

test "a field's line has its counts, and the value that can't be a link" {
  expect layout_text(
    ["0x100 7: 0x100 0x100 0x101 0x100", "0x200 7: 0 0 0 9\n0x300 7: 0x200 42 0x201 0 5"],
    7,
  ) == """
    Type 7: 3 instances of 4 to 5 words
        word    null   start  middle invalid  finding
           0       1       2       0       0  link
           1       1       1       0       1  doubtful: often valid, but 0x2a can't be a link (block 0x300 of b)
           2       1       0       2       0  doubtful: always valid, but often not a block's start
           3       1       1       0       1  doubtful: often valid, but 0x9 can't be a link (block 0x200 of b)
           4       0       0       0       1  data: 0x5 can't be a link (block 0x300 of b)

    """
}

test "a likely union is reported with one of its numbers" {
  blocks = List.filled_by(20, i => "{0x100 + 4 * i} 1: {if i < 8 { 0x100 } else { i }}")
  expect layout_text([blocks.join("\n")], 1)
    .ends_with("12  doubtful: often a block's start, but 0x8 can't be a link (block 0x120 of a)\n")
}

test "a tagged field has a line for each tag" {
  expect layout_text(["0x100 1: 2 0x100\n0x108 1: 1 7\n0x110 1: 1 8"], 1).ends_with("""
           1       0       1       0       2  tagged: depends on word 0
                   0       0       0       2    if 0x1, data: 0x7 can't be a link (block 0x108 of a)
                   0       1       0       0    if 0x2, link

    """)
}
