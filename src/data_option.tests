// These tests run the real main with `--data`.
import random { Rng }
import server/scenarios { CommandResult, run_command, write_file }
import ./command { refusal, report_of, with_snapshot }

const coordinates = """
  roots 0x1000
  0x1000 1: 0x1010 0x2002
  0x1010 1: 0x1020 0x2011
  0x1020 1: 0 0x9000
  0x2000 2: 0x2020
  0x2010 2: 0
  0x2020 2: 0
  end

  """

const coordinates_report = """
  Type 1: 3 instances of 2 words
      word    null   start  middle invalid  finding
         0       1       2       0       0  link
         1       0       0       2       1  data, as stated: 0x9000 can't be a link (block 0x1020 of a.heap)

  Type 2: 3 instances of 1 word
      word    null   start  middle invalid  finding
         0       2       1       0       0  link

  Snapshot a.heap: 6 blocks (9 words), 1 root
    cautious trace: keeps 6 blocks (9 words), frees 0 blocks (0 words)
    refined trace:  keeps 3 blocks (6 words), frees 3 blocks (3 words)
    extra garbage:  3 blocks (3 words)
      type 2: 3 blocks (3 words)
      block 0x2000 (type 2) was held by 0x2002, in word 1 of block 0x1000 (type 1)
      block 0x2010 (type 2) was held by 0x2011, in word 1 of block 0x1010 (type 1)
      block 0x2020 (type 2) was held by other extra garbage

  """

const unions = """
  roots 0x1000 0x1010 0x1020 0x1030
  0x1000 1: 1 7
  0x1010 1: 2 0x2000
  0x1020 1: 1 9
  0x1030 1: 2 0x2010
  0x2000 2: 0
  0x2010 2: 0
  end

  """

const pairs = """
  roots 0x1000
  0x1000 1: 0x1100 0x2001 0x2010 0x2022 0 0x9000 0
  0x1100 1: 0x1200 0x2031 0 0x2002 0x2010
  0x1200 1: 0 0x2033 0
  0x2000 2: 0
  0x2010 2: 0
  0x2020 2: 0
  0x2030 2: 0
  end

  """

test "a doubtful field that's stated no longer keeps garbage alive" with scenarios {
  with_snapshot(coordinates, () => { expect report_of("--data 1:1 a.heap") == coordinates_report })
}

test "a tagged field that's stated has no cases" with scenarios {
  with_snapshot(unions, () => {
    expect report_of("--data 1:1 a.heap") == """
      Type 1: 4 instances of 2 words
          word    null   start  middle invalid  finding
             0       0       0       0       4  data: 0x1 can't be a link (block 0x1000 of a.heap)
             1       0       2       0       2  data, as stated: 0x7 can't be a link (block 0x1000 of a.heap)

      Type 2: 2 instances of 1 word
          word    null   start  middle invalid  finding
             0       2       0       0       0  doubtful: always null

      Snapshot a.heap: 6 blocks (10 words), 4 roots
        cautious trace: keeps 6 blocks (10 words), frees 0 blocks (0 words)
        refined trace:  keeps 4 blocks (8 words), frees 2 blocks (2 words)
        extra garbage:  2 blocks (2 words)
          type 2: 2 blocks (2 words)
          block 0x2000 (type 2) was held by 0x2000, in word 1 of block 0x1010 (type 1)
          block 0x2010 (type 2) was held by 0x2010, in word 1 of block 0x1030 (type 1)

      """
  })
}

test "a field that was data already is shown as stated, and is still a tag" with scenarios {
  with_snapshot(unions, () => {
    expect report_of("--data 1:0 a.heap") == """
      Type 1: 4 instances of 2 words
          word    null   start  middle invalid  finding
             0       0       0       0       4  data, as stated: 0x1 can't be a link (block 0x1000 of a.heap)
             1       0       2       0       2  tagged: depends on word 0
                     0       0       0       2    if 0x1, data: 0x7 can't be a link (block 0x1000 of a.heap)
                     0       2       0       0    if 0x2, link

      Type 2: 2 instances of 1 word
          word    null   start  middle invalid  finding
             0       2       0       0       0  doubtful: always null

      Snapshot a.heap: 6 blocks (10 words), 4 roots
        cautious trace: keeps 6 blocks (10 words), frees 0 blocks (0 words)
        refined trace:  keeps 6 blocks (10 words), frees 0 blocks (0 words)
        extra garbage:  0 blocks (0 words)

      """
  })
}

test "a place in a guessed array's elements can be stated" with scenarios {
  with_snapshot(pairs, () => {
    run = run_command("--guess-arrays --data 1:3+ a.heap")
    expect run.exit_code == 0 and run.stderr == guess_warning("1:3+", "1:3:2")
    expect run.stdout == """
      Type 1: 3 instances of 3 to 7 words, guessed array 1:3:2
          word    null   start  middle invalid  finding
             0       1       2       0       0  link
             1       0       0       3       0  doubtful: always valid, but often not a block's start
             2       2       1       0       0  link
            3+       0       0       2       1  data, as stated: 0x9000 can't be a link (word 5 of block 0x1000 of a.heap)
            4+       2       1       0       0  link

      Type 2: 4 instances of 1 word
          word    null   start  middle invalid  finding
             0       4       0       0       0  doubtful: always null

      Snapshot a.heap: 7 blocks (19 words), 1 root
        cautious trace: keeps 7 blocks (19 words), frees 0 blocks (0 words)
        refined trace:  keeps 6 blocks (18 words), frees 1 block (1 word)
        extra garbage:  1 block (1 word)
          type 2: 1 block (1 word)
          block 0x2020 (type 2) was held by 0x2022, in word 3 of block 0x1000 (type 1)

      """
  })
}

test "a repeated --data is harmless, and --starts-only and --null still say what's invalid"
    with scenarios {
  first = """
    roots 0x1000
    0x1000 10: 0x2000
    0x1010 10: 0x2010
    0x2000 2: 0
    0x2010 2: 0
    end

    """
  with_snapshot(first, () => {
    write_file(
      "b.heap",
      """
        roots 0x1000 0x1010 0x1020
        0x1020 10: 0x2000
        0x1010 10: 0x2001
        0x1000 10: 0xffffffff
        0x2000 2: 0
        end

        """,
    )
    expect report_of("--starts-only --null 0xffffffff --data 0xa:0x0 --data 10:0 a.heap b.heap")
      == """
        Type 2: 3 instances of 1 word
            word    null   start  middle invalid  finding
               0       3       0       0       0  doubtful: always null

        Type 10: 5 instances of 1 word
            word    null   start  middle invalid  finding
               0       1       3       0       1  data, as stated: 0x2001 can't be a link (block 0x1010 of b.heap)

        Snapshot a.heap: 4 blocks (4 words), 1 root
          cautious trace: keeps 2 blocks (2 words), frees 2 blocks (2 words)
          refined trace:  keeps 1 block (1 word), frees 3 blocks (3 words)
          extra garbage:  1 block (1 word)
            type 2: 1 block (1 word)
            block 0x2000 (type 2) was held by 0x2000, in word 0 of block 0x1000 (type 10)

        Snapshot b.heap: 4 blocks (4 words), 3 roots
          cautious trace: keeps 4 blocks (4 words), frees 0 blocks (0 words)
          refined trace:  keeps 3 blocks (3 words), frees 1 block (1 word)
          extra garbage:  1 block (1 word)
            type 2: 1 block (1 word)
            block 0x2000 (type 2) was held by 0x2000, in word 0 of block 0x1020 (type 10)

        """
  })
}

test "a statement with no row is left out, and the others are used" with scenarios {
  with_snapshot(coordinates, () => {
    run = run_command("--data 0x63:0 --data 1:2 --data 1:1 a.heap")
    expect run.exit_code == 0 and run.stdout == coordinates_report
    expect run.stderr == """
      heapsift: --data 99:0 is left out: no snapshot has that type
      heapsift: --data 1:2 is left out: that type has no row with that label

      """
  })
}

test "a place is only named by its label" with scenarios {
  with_snapshot(pairs, () => {
    run = run_command("--array 1:1:2 --data 1:1 --data 1:3+ a.heap")
    expect run.exit_code == 0
    expect run.stderr == """
      heapsift: --data 1:1 is left out: that type has no row with that label
      heapsift: --data 1:3+ is left out: that type has no row with that label

      """
    expect run.stdout == """
      Type 1: 3 instances of 3 to 7 words, array 1:1:2
          word    null   start  middle invalid  finding
             0       1       2       0       0  link
            1+       0       0       5       1  doubtful: often valid, but 0x9000 can't be a link (word 5 of block 0x1000 of a.heap)
            2+       4       2       0       0  link

      Type 2: 4 instances of 1 word
          word    null   start  middle invalid  finding
             0       4       0       0       0  doubtful: always null

      Snapshot a.heap: 7 blocks (19 words), 1 root
        cautious trace: keeps 7 blocks (19 words), frees 0 blocks (0 words)
        refined trace:  keeps 7 blocks (19 words), frees 0 blocks (0 words)
        extra garbage:  0 blocks (0 words)

      """
  })
}

test "a statement that's left out gets one line, however often it's given" with scenarios {
  with_snapshot(coordinates, () => {
    expect run_command("--data 1:1+ --data 0x1:01+ --data 1:1 --data 1:1+ a.heap")
      == CommandResult {
        stdout: coordinates_report,
        stderr: "heapsift: --data 1:1+ is left out: that type has no row with that label\n",
      }
  })
}

test "a field with no invalid value is never called data" with scenarios {
  with_snapshot(pairs, () => {
    name = each("1:0", "1:1", "1:4+", "2:0")
    reason = "none of its values is invalid, and data has to show one that can't be a link"
    expect run_command("--guess-arrays --data {name} a.heap") == CommandResult {
      stdout: report_of("--guess-arrays a.heap"),
      stderr: "heapsift: --data {name} is left out: {reason}\n",
    }
  })
}

test "a tagged field that's stated shows its first invalid value, even if no case did"
    with scenarios {
  with_snapshot("roots\n8 1: 5\n16 1: 6 2\n24 1: 7 2\n32 1: 8 1\nend", () => {
    expect report_of("a.heap").contains("if 0x2, data: 0x6 can't")
    expect report_of("--data 1:0 a.heap")
      .contains("data, as stated: 0x5 can't be a link (block 0x8 of a.heap)")
  })
}

test "nothing is said of the statements if a snapshot is refused" with scenarios {
  with_snapshot(coordinates, () => {
    expect run_command("--data 9:9 a.heap missing") == refusal("missing: no such file or folder")
  })
}

test "a wrong --data is refused by name, before any snapshot is read" with scenarios {
  with_snapshot(coordinates, () => {
    wrong = each("1:+", "1", "-1:0", "1:1:2", "1:4294967296")
    run = run_command(each("--data {wrong} a.heap", "--data {wrong} missing", "a.heap --data"))
    expect run.exit_code == 2 and run.stdout == "" and run.stderr.contains("--data")
  })
}

const guessed_pairs = "roots 8 16 32\n8 1: 0\n16 1: 1 7 96\n32 1: 2 9 96 11 96\n96 2: 0\n"

fn guess_warning(name: Str, guess: Str) -> Text {
  "heapsift: --data {name} relies on a guess: if it's right, add --array {guess}\n"
}

test "a statement about a guessed array's elements gets one warning" with scenarios {
  with_snapshot("{guessed_pairs}end\n", () => {
    run = run_command("--guess-arrays --data 0x1:1+ --data 1:1+ a.heap")
    expect run.exit_code == 0 and run.stderr == guess_warning("1:1+", "1:1:2")
    expect run.stdout == """
      Type 1: 3 instances of 1 to 5 words, guessed array 1:1:2
          word    null   start  middle invalid  finding
             0       1       0       0       2  data: 0x1 can't be a link (block 0x10 of a.heap)
            1+       0       0       2       1  data, as stated: 0x7 can't be a link (word 1 of block 0x10 of a.heap)
            2+       0       3       0       0  link

      Type 2: 1 instance of 1 word
          word    null   start  middle invalid  finding
             0       1       0       0       0  doubtful: always null

      Snapshot a.heap: 4 blocks (10 words), 3 roots
        cautious trace: keeps 4 blocks (10 words), frees 0 blocks (0 words)
        refined trace:  keeps 4 blocks (10 words), frees 0 blocks (0 words)
        extra garbage:  0 blocks (0 words)

      """
  })
}

test "a guess's warning has that run's guess, in order with the statements that are left out"
    with scenarios {
  with_snapshot("{guessed_pairs}56 1: 1 5 96 96\nend\n", () => {
    run = run_command("--guess-arrays --data 1:0 --data 1:2+ --data 1:1+ a.heap")
    expect run.exit_code == 0
    expect run.stderr == """
      heapsift: --data 1:2+ is left out: that type has no row with that label
      heapsift: --data 1:1+ relies on a guess: if it's right, add --array 1:1:1

      """
    expect run.stdout == """
      Type 1: 4 instances of 1 to 5 words, guessed array 1:1:1
          word    null   start  middle invalid  finding
             0       1       0       0       3  data, as stated: 0x1 can't be a link (block 0x10 of a.heap)
            1+       0       5       2       2  data, as stated: 0x7 can't be a link (word 1 of block 0x10 of a.heap)

      Type 2: 1 instance of 1 word
          word    null   start  middle invalid  finding
             0       1       0       0       0  doubtful: always null

      Snapshot a.heap: 5 blocks (14 words), 3 roots
        cautious trace: keeps 4 blocks (10 words), frees 1 block (4 words)
        refined trace:  keeps 3 blocks (9 words), frees 2 blocks (5 words)
        extra garbage:  1 block (1 word)
          type 2: 1 block (1 word)
          block 0x60 (type 2) was held by 0x60, in word 2 of block 0x10 (type 1)

      """
  })
}

// Blocks of types 1 and 2, of any length. Each word is a link, or a number that can't be one.
fn random_blocks(edit rng: Rng, count: Int) -> Text {
  lines = List.filled_by(count, i => {
    words = List.filled_by(1 + rng.below(6), _ => "{if rng.chance(0.7) { 0x100 } else { 7 }}")
    "{0x100 + 32 * i} {1 + rng.below(2)}: {words.join(" ")}\n"
  })

  lines.join("")
}

// Each type's form, if `--data` was used on its elements.
fn stated_arrays(report: Str) -> List<Text> {
  report.split_text("\n\n").filter_map(section => {
    lines = section.lines()
    is_stated = lines.any(line => line.contains("+ ") and line.contains("as stated"))
    if is_stated { "{try lines[0].cut_text("array ").1}" } else { none }
  })
}

test "once each advised --array is added, no other snapshot can move a statement" (seed: u32)
    with scenarios {
  var rng = random.new(seed)
  names =
    List.filled_by(8, _ => "--data {1 + rng.below(2)}:{rng.below(4)}{["", "+"][rng.below(2)]}")
  options = "--guess-arrays {names.join(" ")}"
  other = "roots\n{random_blocks(edit rng, 6)}end\n"
  with_snapshot("roots 0x100\n{random_blocks(edit rng, 10)}end\n", () => {
    write_file("b.heap", other)
    first = run_command("{options} a.heap")
    advice = Set.of(first.stderr.lines().filter_map(line => "{try line.cut_text("add ").1}")).keys()
    heeded = ([options] + advice).join(" ")

    // The advice changes no finding, and only the lines for what's left out remain.
    second = run_command("{heeded} a.heap")
    expect second.stdout.replace("guessed ", "") == first.stdout.replace("guessed ", "")
    expect second.stderr.lines() == first.stderr.lines().filter(line => line.contains("left out"))

    with_other = stated_arrays(run_command("{heeded} a.heap b.heap").stdout)
    expect stated_arrays(first.stdout).all(array => with_other.has(array))
  })
}
