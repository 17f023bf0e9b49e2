// These tests run the real main on a simulated machine.
import sim
import server/scenarios { CommandResult, run_command, write_file }
import ./command { refusal, report_of, with_tool }

fn data_count(arguments: Str) -> Int { report_of(arguments).count("data: ") }

test "each type's layout is printed, and each snapshot is traced" with scenarios {
  with_tool(() => {
    expect report_of("good") == """
      Type 1: 1 instance of 1 word
          word    null   start  middle invalid  finding
             0       1       0       0       0  doubtful: always null

      Snapshot good: 1 block (1 word), 1 root
        cautious trace: keeps 1 block (1 word), frees 0 blocks (0 words)
        refined trace:  keeps 1 block (1 word), frees 0 blocks (0 words)
        extra garbage:  0 blocks (0 words)

      """
  })
}

const dawn: [u8] = embed "../examples/dawn.heap"
const dusk: [u8] = embed "../examples/dusk.heap"
const example_report: [u8] = embed "../examples/report.txt"

test "the README's example" with scenarios {
  with_tool(() => {
    write_file("examples/dawn.heap", dawn)
    write_file("examples/dusk.heap", dusk)
    expect run_command("examples/dawn.heap examples/dusk.heap")
      == CommandResult { stdout: example_report.utf8_lossy() }
  })
}

test "ten blocks of extra garbage are listed, or all of them" with scenarios {
  chain = List.filled_by(11, i => "{0x100 + 4 * i} 2: {0x100 + 4 * min(i + 1, 10)}").join("\n")
  with_tool(() => {
    write_file("long", "roots 8\n8 1: 0x102\n12 1: 1\n16 1: 2\n{chain}\nend")
    usual = report_of("long")
    expect usual.contains("""
        extra garbage:  11 blocks (11 words)
          type 2: 11 blocks (11 words)
          block 0x100 (type 2) was held by 0x102, in word 0 of block 0x8 (type 1)

      """)
    expect usual.ends_with("""
          block 0x124 (type 2) was held by other extra garbage
          and 1 more, which --all lists

      """)
    expect report_of("--all long") == usual.replace(
      "and 1 more, which --all lists",
      "block 0x128 (type 2) was held by other extra garbage",
    )
  })
}

test "--starts-only and --null say what a valid link is" with scenarios {
  with_tool(() => {
    write_file("odd", "roots\n8 1: 9\n12 2: 0xffffffff\n16 3: 0x8000\nend")
    expect data_count("odd") == 2
    expect data_count("--starts-only odd") == 3
    expect data_count("--null 0xffffffff odd") == 1
    expect data_count("--null 0xffffffff --null 0x8000-0x9000 odd") == 0
    expect run_command("--null 9-8 odd").exit_code == 2
  })
}

test "a few stale links that share a neighbor's value don't make it a tag" with scenarios {
  // Each monster has a level and a weapon. Those that died have a link to one that has been freed.
  monsters =
    List.filled(6, "1 0x100") + List.filled(3, "1 0x900") + ["2 0x104", "2 0x904", "2 0x908"]
  lines = List.filled_by(monsters.size, i => "{8 + 8 * i} 1: {monsters[i]}").join("\n")
  with_tool(() => {
    write_file("stale", "roots 8 16 24 32 40 48 80\n{lines}\n0x100 2: 0\n0x104 2: 0\nend")
    printed = report_of("stale")
    expect printed.contains("extra garbage:  0 blocks")
    expect printed.contains("0       7       0       5  doubtful: often valid")
  })
}

test "one bad snapshot stops the run before anything is printed" with scenarios {
  with_tool(() => {
    expect run_command("good bad") == refusal("bad: no such file or folder")
    write_file("bad", "8 1: 0\n12 1: zero\nend\n")
    expect run_command("good bad")
      == refusal("bad: line 2: expected a 32-bit number, in decimal or after 0x")
    write_file("bad", "8 1: 0 0\n12 1: 0\nend\n")
    expect run_command("good bad") == refusal("bad: the blocks at 0x8 and 0xc overlap")
    write_file("bad", "8 1: 0 0\n")
    expect run_command("good bad")
      == refusal("bad: there's no `end` line, so the snapshot may have been cut off")
  })
}

test "a zero byte in a comment is refused, even after the end" with scenarios {
  reason = "a comment has a zero byte, so the snapshot may be damaged"
  with_tool(() => {
    zeros = "\u{0}".repeat(16)
    write_file("bad", "roots 8 12 16\n8 1: 64\n12 1: 68\n16 1: 72\n64 2: 0 # x{zeros}\nend\n")
    expect run_command("bad") == refusal("bad: line 5: {reason}")
    write_file("bad", "roots 8\n8 1: 0\nend\n# saved\u{0}\n")
    expect run_command("good bad") == refusal("bad: line 4: {reason}")
  })
}

test "text behind a CR in a comment is refused" with scenarios {
  with_tool(() => {
    write_file("bad", "roots 0x1000\n0x1000 1: 0x1010\n# note\r0x1010 2: 0\nend\n")
    expect run_command("bad")
      == refusal("bad: line 3: a comment has text after a CR, which doesn't end a line by itself")
  })
}

test "a CR that hides no text in a comment is white space" with scenarios {
  with_tool(() => {
    write_file(
      "a.heap",
      "# café\tat dawn\r\n8 1: 64\r5 # two words\r\r\n64 2: 0 # last\r \nroots # none\r\nend # done\r",
    )
    expect report_of("a.heap") == """
      Type 1: 1 instance of 2 words
          word    null   start  middle invalid  finding
             0       0       1       0       0  link
             1       0       0       0       1  data: 0x5 can't be a link (block 0x8 of a.heap)

      Type 2: 1 instance of 1 word
          word    null   start  middle invalid  finding
             0       1       0       0       0  doubtful: always null

      Snapshot a.heap: 2 blocks (3 words), 0 roots
        cautious trace: keeps 0 blocks (0 words), frees 2 blocks (3 words)
        refined trace:  keeps 0 blocks (0 words), frees 2 blocks (3 words)
        extra garbage:  0 blocks (0 words)

      """
  })
}

test "a snapshot with no roots line is refused, if nothing else is wrong with it" with scenarios {
  with_tool(() => {
    write_file("bad", "{each("", "# roots 8\n")}8 1: 64\n64 2: 0\nend\n")
    expect run_command("good bad")
      == refusal("bad: there's no `roots` line, so the snapshot may have lost its start")
    write_file("bad", "8 1: 64\n64 2: 0\n")
    expect run_command("bad")
      == refusal("bad: there's no `end` line, so the snapshot may have been cut off")
    write_file("bad", "8 1: 64\n66 2: 0\nend\n")
    expect run_command("bad") == refusal("bad: the block at 0x42 isn't at a multiple of 4")
  })
}

// This is large enough to be read in parts.
fn padded_snapshot(word: Int) -> Text {
  "roots\n8 1: {word}\n{"#{" ".repeat(999)}\n".repeat(280)}12 1: {word}\nend\n"
}

test "a snapshot that's saved again as it's read isn't mixed with the old one" with scenarios {
  with_tool(() => {
    (before, after) = (padded_snapshot(8), padded_snapshot(0))
    answers = [after, before].map(text => {
      write_file("live", text)
      run_command("live")
    })

    operation = each(1..=40)
    (run, save) = sim.pause_at_file_operation(
      operation,
      1m,
      () => run_command("live"),
      _ => write_file("live", after),
    )

    if operation == 40 { expect save is none }  // So no operation was left out.
    expect answers.has(run)
  })
}

test "a file's name can't put control characters in the report" with scenarios {
  with_tool(() => {
    write_file("a\u{1b}b", "roots\n8 1: 7\nend")
    printed = report_of("a\u{1b}b")
    expect printed.count("a\u{fffd}b") == 2 and not printed.contains("\u{1b}")
  })
}

test "a snapshot has to be named" with scenarios {
  with_tool(() => { expect run_command("").exit_code == 2 })
}
