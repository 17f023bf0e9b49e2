// These tests run the real main on snapshots at the edges of the rules, and compare whole reports.
import server/scenarios { run_command, write_file }
import ./command { refusal, report_of, with_snapshot }

// Blocks of one word each, side by side.
fn words_from(address: Int, type_number: Int, words: [Int]) -> Text {
  List.filled_by(words.size, i => "{address + 4 * i} {type_number}: {words[i]}\n").join("")
}

test "a ring of extra garbage is listed from its held block, and then by address" with scenarios {
  ring = words_from(0x100, 2, List.filled_by(12, i => 0x100 + 4 * ((i + 1) % 12)))
  snapshot = "roots 8\n{words_from(8, 1, [0x116, 1, 2])}{ring}end\n"
  with_snapshot(snapshot, () => {
    expect report_of("a.heap") == """
      Type 1: 3 instances of 1 word
          word    null   start  middle invalid  finding
             0       0       0       1       2  data: 0x1 can't be a link (block 0xc of a.heap)

      Type 2: 12 instances of 1 word
          word    null   start  middle invalid  finding
             0       0      12       0       0  link

      Snapshot a.heap: 15 blocks (15 words), 1 root
        cautious trace: keeps 13 blocks (13 words), frees 2 blocks (2 words)
        refined trace:  keeps 1 block (1 word), frees 14 blocks (14 words)
        extra garbage:  12 blocks (12 words)
          type 2: 12 blocks (12 words)
          block 0x114 (type 2) was held by 0x116, in word 0 of block 0x8 (type 1)
          block 0x100 (type 2) was held by other extra garbage
          block 0x104 (type 2) was held by other extra garbage
          block 0x108 (type 2) was held by other extra garbage
          block 0x10c (type 2) was held by other extra garbage
          block 0x110 (type 2) was held by other extra garbage
          block 0x118 (type 2) was held by other extra garbage
          block 0x11c (type 2) was held by other extra garbage
          block 0x120 (type 2) was held by other extra garbage
          block 0x124 (type 2) was held by other extra garbage
          and 2 more, which --all lists

      """
  })
}

test "of two tags, the one with fewer misfits wins, then fewer values, then the first"
    with scenarios {
  snapshot = """
    roots 0x10b0
    0x1000 1: 2 0x7 2
    0x1010 1: 2 0x7 2
    0x1020 1: 2 0x7 2
    0x1030 1: 2 0x7 2
    0x1040 1: 1 0x2000 1
    0x1050 1: 1 0x2000 1
    0x1060 2: 2 0x7 2
    0x1070 2: 2 0x7 2
    0x1080 2: 2 0x7 2
    0x1090 2: 2 0x7 2
    0x10a0 2: 1 0x2000 1
    0x10b0 2: 2 0x2010 1
    0x10c0 3: 2 0x7 2
    0x10d0 3: 2 0x7 2
    0x10e0 3: 2 0x7 2
    0x10f0 3: 2 0x7 2
    0x1100 3: 1 0x2000 1
    0x1110 3: 3 0x2000 1
    0x2000 4: 0
    0x2010 4: 0
    end

    """
  with_snapshot(snapshot, () => {
    expect report_of("a.heap") == """
      Type 1: 6 instances of 3 words
          word    null   start  middle invalid  finding
             0       0       0       0       6  data: 0x2 can't be a link (block 0x1000 of a.heap)
             1       0       2       0       4  tagged: depends on word 0
                     0       2       0       0    if 0x1, link
                     0       0       0       4    if 0x2, data: 0x7 can't be a link (block 0x1000 of a.heap)
             2       0       0       0       6  data: 0x2 can't be a link (block 0x1000 of a.heap)

      Type 2: 6 instances of 3 words
          word    null   start  middle invalid  finding
             0       0       0       0       6  data: 0x2 can't be a link (block 0x1060 of a.heap)
             1       0       2       0       4  tagged: depends on word 2
                     0       2       0       0    if 0x1, link
                     0       0       0       4    if 0x2, data: 0x7 can't be a link (block 0x1060 of a.heap)
             2       0       0       0       6  data: 0x2 can't be a link (block 0x1060 of a.heap)

      Type 3: 6 instances of 3 words
          word    null   start  middle invalid  finding
             0       0       0       0       6  data: 0x2 can't be a link (block 0x10c0 of a.heap)
             1       0       2       0       4  tagged: depends on word 2
                     0       2       0       0    if 0x1, link
                     0       0       0       4    if 0x2, data: 0x7 can't be a link (block 0x10c0 of a.heap)
             2       0       0       0       6  data: 0x2 can't be a link (block 0x10c0 of a.heap)

      Type 4: 2 instances of 1 word
          word    null   start  middle invalid  finding
             0       2       0       0       0  doubtful: always null

      Snapshot a.heap: 20 blocks (56 words), 1 root
        cautious trace: keeps 2 blocks (4 words), frees 18 blocks (52 words)
        refined trace:  keeps 2 blocks (4 words), frees 18 blocks (52 words)
        extra garbage:  0 blocks (0 words)

      """
  })
}

test "eight starts among more numbers are doubtful, and seven are data" with scenarios {
  eight = words_from(0x1000, 1, List.filled(8, 0x2000) + List.filled_by(9, i => 8 + i))
  seven = words_from(0x1100, 2, List.filled(7, 0x2010) + List.filled_by(10, i => 7 + i))
  snapshot = "roots 0x1000 0x1100\n{eight}{seven}0x2000 3: 0\n0x2010 3: 0\nend\n"
  with_snapshot(snapshot, () => {
    expect report_of("a.heap") == """
      Type 1: 17 instances of 1 word
          word    null   start  middle invalid  finding
             0       0       8       0       9  doubtful: often a block's start, but 0x8 can't be a link (block 0x1020 of a.heap)

      Type 2: 17 instances of 1 word
          word    null   start  middle invalid  finding
             0       0       7       0      10  data: 0x7 can't be a link (block 0x111c of a.heap)

      Type 3: 2 instances of 1 word
          word    null   start  middle invalid  finding
             0       2       0       0       0  doubtful: always null

      Snapshot a.heap: 36 blocks (36 words), 2 roots
        cautious trace: keeps 4 blocks (4 words), frees 32 blocks (32 words)
        refined trace:  keeps 3 blocks (3 words), frees 33 blocks (33 words)
        extra garbage:  1 block (1 word)
          type 3: 1 block (1 word)
          block 0x2010 (type 3) was held by 0x2010, in word 0 of block 0x1100 (type 2)

      """
  })
}

test "--null hides no link, and --starts-only doesn't apply to a root" with scenarios {
  snapshot = """
    roots 0x1006 5
    0x1000 1: 0x2000 0x2012 0x2800 0x3004
    0x2000 2: 0
    0x2010 2: 0
    0x3000 2: 0
    end

    """
  with_snapshot(snapshot, () => {
    expect report_of("--starts-only --null 0x2000-0x2fff a.heap") == """
      Type 1: 1 instance of 4 words
          word    null   start  middle invalid  finding
             0       0       1       0       0  link
             1       1       0       0       0  doubtful: always null
             2       1       0       0       0  doubtful: always null
             3       0       0       0       1  data: 0x3004 can't be a link (block 0x1000 of a.heap)

      Type 2: 3 instances of 1 word
          word    null   start  middle invalid  finding
             0       3       0       0       0  doubtful: always null

      Snapshot a.heap: 4 blocks (7 words), 2 roots
        cautious trace: keeps 2 blocks (5 words), frees 2 blocks (2 words)
        refined trace:  keeps 2 blocks (5 words), frees 2 blocks (2 words)
        extra garbage:  0 blocks (0 words)

      """
  })
}

test "a tag is found beside word 32 of a long block, and in an array's head" with scenarios {
  zeros = List.filled(31, "0").join(" ")
  null_rows = List.filled_by(31, word => {
    "{word}".pad_start(8) + "       5       0       0       0  doubtful: always null"
  })

  snapshot = """
    roots 0x1000 0x1300 0x1400 0x1500 0x1530
    0x1000 1: {zeros} 0x2000 1
    0x1100 1: {zeros} 5 2
    0x1200 1: {zeros} 6 2
    0x1300 1: {zeros} 0x2012 2
    0x1400 1: {zeros} 0x2022
    0x1500 3: 1 0x2000 0x2040
    0x1510 3: 2 5 0 0
    0x1520 3: 2 6
    0x1530 3: 2 0x2032 0x2050
    0x2000 2: 0
    0x2010 2: 0
    0x2020 2: 0
    0x2030 2: 0
    0x2040 2: 0
    0x2050 2: 0
    end

    """
  with_snapshot(snapshot, () => {
    expect report_of("--array 3:2:1 a.heap") == """
      Type 1: 5 instances of 32 to 33 words
          word    null   start  middle invalid  finding
      {null_rows.join("\n")}
            31       0       1       2       2  tagged: depends on word 32
                     0       1       0       0    if 0x1, link
                     0       0       1       2    if 0x2, data: 0x5 can't be a link (block 0x1100 of a.heap)
            32       0       0       0       4  data: 0x1 can't be a link (block 0x1000 of a.heap)

      Type 2: 6 instances of 1 word
          word    null   start  middle invalid  finding
             0       6       0       0       0  doubtful: always null

      Type 3: 4 instances of 2 to 4 words, array 3:2:1
          word    null   start  middle invalid  finding
             0       0       0       0       4  data: 0x1 can't be a link (block 0x1500 of a.heap)
             1       0       1       1       2  tagged: depends on word 0
                     0       1       0       0    if 0x1, link
                     0       0       1       2    if 0x2, data: 0x5 can't be a link (block 0x1510 of a.heap)
            2+       2       2       0       0  link

      Snapshot a.heap: 15 blocks (182 words), 5 roots
        cautious trace: keeps 11 blocks (110 words), frees 4 blocks (72 words)
        refined trace:  keeps 9 blocks (108 words), frees 6 blocks (74 words)
        extra garbage:  2 blocks (2 words)
          type 2: 2 blocks (2 words)
          block 0x2010 (type 2) was held by 0x2012, in word 31 of block 0x1300 (type 1)
          block 0x2030 (type 2) was held by 0x2032, in word 1 of block 0x1530 (type 3)

      """
  })
}

test "a file that's named twice counts twice, and an empty heap is traced too" with scenarios {
  snapshot = "\u{feff}roots 8\n12 2: 0\n8 1: 12\nroots 0\nend"
  with_snapshot(snapshot, () => {
    write_file("empty.heap", "roots\nend\n")
    expect report_of("a.heap empty.heap a.heap") == """
      Type 1: 2 instances of 1 word
          word    null   start  middle invalid  finding
             0       0       2       0       0  link

      Type 2: 2 instances of 1 word
          word    null   start  middle invalid  finding
             0       2       0       0       0  doubtful: always null

      Snapshot a.heap: 2 blocks (2 words), 2 roots
        cautious trace: keeps 2 blocks (2 words), frees 0 blocks (0 words)
        refined trace:  keeps 2 blocks (2 words), frees 0 blocks (0 words)
        extra garbage:  0 blocks (0 words)

      Snapshot empty.heap: 0 blocks (0 words), 0 roots
        cautious trace: keeps 0 blocks (0 words), frees 0 blocks (0 words)
        refined trace:  keeps 0 blocks (0 words), frees 0 blocks (0 words)
        extra garbage:  0 blocks (0 words)

      Snapshot a.heap: 2 blocks (2 words), 2 roots
        cautious trace: keeps 2 blocks (2 words), frees 0 blocks (0 words)
        refined trace:  keeps 2 blocks (2 words), frees 0 blocks (0 words)
        extra garbage:  0 blocks (0 words)

      """
  })
}

test "blocks that overlap are refused, even if they're out of order" with scenarios {
  with_snapshot("roots 8\n8 1: 0\nend\n", () => {
    write_file("b.heap", "roots 8\n0x10 2: 0\n8 1: 0 0 0\nend\n")
    expect run_command("a.heap b.heap") == refusal("b.heap: the blocks at 0x8 and 0x10 overlap")
  })
}

test "a backward range for --null is refused by name" with scenarios {
  with_snapshot("roots 8\n8 1: 0\nend\n", () => {
    run = run_command("--null 9-8 a.heap")
    expect run.exit_code == 2 and run.stdout == "" and run.stderr.contains("--null")
  })
}
