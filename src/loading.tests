import random { Rng }
import system { FakeDisk }
import ./loaded { as_snapshot }
import ./snapshot { Snapshot, hex }

// Each block's address, type and words, and then the roots. Or else the reason for a refusal.
fn contents(snapshot: Snapshot) -> Text {
  blocks = snapshot.blocks.map(block => {
    (block.address, block.type_number, copy snapshot.words[block.first..block.first + block.size])
  })

  "{blocks} {snapshot.roots}"
}

fn expect_plain_answer(text: [u8], sizes: Sizes) {
  plain = contents(dump.parse(text)) catch e { "{e}" }
  fast = {
    loaded = parse(text, sizes)
    expect loaded.segments.all(segment => segment.is_sound())
    expect loaded.segments.flat_map(segment => segment.addresses).is_sorted()
    contents(as_snapshot(loaded.segments, loaded.roots))
  } catch e {
    "{e}"
  }

  expect fast == plain
}

const odd_lines: List<Text> = [
  "",
  "# note",
  "roots 8 0x10",
  "end",
  "8 1: 0",
  "0 1: 0",
  "0x7002 1: 0",
  "0x7000 1:",
  "4 1: x",
  "0xfffffffc 1: 0",
  "0xfffffffc 1: 0 0",
  "\u{feff}roots 1",
  "  0x8000\t2 :1  2 # spaced",
]

fn random_text(edit rng: Rng) -> Text {
  var lines = List.filled_by(rng.below(12), i => {
    words = List.filled_by(1 + rng.below(if rng.chance(0.2) { 40 } else { 3 }), _ => rng.below(999))
    "{hex(u32(4 + 160 * i))} {rng.below(3)}: {words.map(word => "{word}").join(" ")}"
  })

  if rng.chance(0.9) { lines.insert(0, "roots") }
  if rng.chance(0.2) { rng.shuffle(edit lines) }
  if rng.chance(0.9) { lines.push("end") }
  for _ in 0..rng.below(3) {
    lines.insert(rng.below(lines.size + 1), odd_lines[rng.below(odd_lines.size)])
  }

  lines.join("\n") + ["", "\n"][rng.below(2)]
}

test "wherever the text is cut, the answer is the plain parser's" (seed: u32) {
  var rng = random.new(seed)
  sizes = Sizes { part_bytes: 8 + rng.below(200), piece_bytes: 1 + rng.below(100) }
  expect_plain_answer(random_text(edit rng), sizes)
}

test "a good snapshot doesn't need the plain parser, wherever it's cut" {
  text = "\u{feff}roots 4\n4 1: 0\n8 1:{" 77".repeat(900)}\n\n0x9000 2: 1\nend\n# saved".bytes
  sizes = Sizes { part_bytes: each(12, 17, 18, 19, 1500, 9000), piece_bytes: each(1, 16, 9000) }
  pieces = splitting.read_text(text, sizes) else panic("a piece was refused")
  loaded = join(pieces) else panic("it was refused")
  expect contents(as_snapshot(loaded.segments, loaded.roots)) == contents(dump.parse(text))
}

test "a snapshot that's cut off anywhere is refused" {
  text = "roots 0x10\n0x10 1: 0x20 55\n0x20 1: 0 66\nend"
  expect parse(text[..each(0..text.size)], Sizes { part_bytes: 16 }) fails dump.BadDump
}

// If the parts were joined wrongly, the file would only be read again, and no answer would show it.
test "a large file is read in parts, in whatever order they finish" {
  lines = List.filled_by(12, i => "{4 + 8 * i} 1: {i} 7\n")
  text = "roots 4\n{lines.join("")}roots 12\nend\n"
  var disk = FakeDisk.new()
  disk.files["large"] = copy text.bytes
  with Fs, Disk, FileInfo, FileControl = take disk {
    simulate(only: [], () => {
      attempt = try_in_parts(io.open("large"), [], Sizes { part_bytes: 30, piece_bytes: 16 })
      :loaded(loaded) = attempt else panic("it was refused")
      expect contents(as_snapshot(loaded.segments, loaded.roots)) == contents(dump.parse(text))
    })
  }
}

// The lines of a good snapshot, with `roots` first. Some have comments, even after the end.
fn good_lines(edit rng: Rng) -> List<Text> {
  blocks = List.filled_by(rng.below(12), i => "{8 + 8 * i} 1: {rng.below(99)} 7")
  var lines = List<Text>()
  for line in ["roots 8 16"] + blocks + ["end"] {
    lines.push(line + ["", "", "\r", " # note", "#", " # note\r"][rng.below(6)])
    if rng.chance(0.2) { lines.push(["", "# note", "# roots 8"][rng.below(3)]) }
  }

  lines
}

// What the command makes of a file with this text, which is read whole or in parts of any size.
fn loaded_contents(text: [u8], edit rng: Rng) -> Text {
  sizes = Sizes { part_bytes: 8 + rng.below(200), piece_bytes: 1 + rng.below(2 * text.size + 1) }
  var disk = FakeDisk.new()
  disk.files["a.heap"] = copy text
  with Fs, Disk, FileInfo, FileControl = take disk {
    loaded = load("a.heap", [], sizes)
    contents(as_snapshot(loaded.segments, loaded.roots))
  }
}

test "wherever a run of bytes is zeroed, the snapshot is refused at that line" (seed: u32) {
  var rng = random.new(seed)
  good = good_lines(edit rng).join("\n").into_bytes()
  for from in 0..good.size {
    var text = copy good
    text[from..rng.between(from + 1, min(from + 30, good.size))].fill(0)
    line = 1 + good[..from].count(byte => byte == '\n')
    outcome = loaded_contents(text, edit rng) catch e { "{e}" }
    expect outcome.starts_with("line {line}: ")
  }
}

test "if a line ends with a lone CR, nothing is lost or else that line is refused" (seed: u32) {
  var rng = random.new(seed)
  lines = good_lines(edit rng)
  whole = contents(dump.parse(lines.join("\n")))
  for count in 1..=lines.size {
    text = "{lines[..count].join("\n")}\r{lines[count..].join("\n")}"
    outcome = loaded_contents(text, edit rng) catch e { "{e}" }
    expect outcome == whole or outcome.starts_with("line {count}: ")
  }
}

test "a comment may hold any byte but zero or CR, and end with any white space" (seed: u32) {
  var rng = random.new(seed), text = List<u8>()
  lines = good_lines(edit rng).map(line => "{line.cut('#').0}")
  for line in lines {
    note = rng.bytes(rng.below(40)).filter(byte => byte is not 0 | '\n' | '\r')
    ending = List.filled_by(rng.below(5), _ => "\r\r \t\u{c}".bytes[rng.below(5)])
    text.extend(concat([line, "#", note, ending, "\n"]))
  }

  expect loaded_contents(text, edit rng) == contents(dump.parse(lines.join("\n")))
}

test "a snapshot that begins with its roots is refused if it loses any of its start" (seed: u32) {
  var rng = random.new(seed)
  text = good_lines(edit rng).join("\n").into_bytes()
  for from in 1..=text.size {
    // A cut just after the # of `# roots 8` makes a real roots line.
    if text[from..].trim_start().starts_with("roots") { continue }
    expect loaded_contents(text[from..], edit rng) fails _
  }
}

test "one roots line is enough, bare or not, wherever it is before the end" (seed: u32) {
  var rng = random.new(seed)
  others = good_lines(edit rng)[1..].list()
  for at in 0..=(others.find_where(line => line.starts_with("end")) else panic("it has an end")) {
    roots = ["roots", "roots#", " roots\r", "roots\t8"][rng.below(4)]
    text = (others[..at] + [roots] + others[at..]).join("\n")
    expect loaded_contents(text, edit rng) == contents(dump.parse(text))
  }
}
