// These tests run the real main on snapshots that have arrays.
import server/scenarios { run_command, write_file }
import ./command { report_of, with_snapshot }

const pairs = """
  roots 0x1000 0x1100
  0x1000 1: 3 1 7 2 0x2000 1 0x2012
  0x1100 1: 2 2 0x2020 1 9
  0x2000 2: 0
  0x2010 2: 0
  0x2020 2: 0
  end

  """

test "an array's elements are judged together" with scenarios {
  with_snapshot(pairs, () => {
    expect report_of("--array 1:1:2 a.heap") == """
      Type 1: 2 instances of 5 to 7 words, array 1:1:2
          word    null   start  middle invalid  finding
             0       0       0       0       2  data: 0x3 can't be a link (block 0x1000 of a.heap)
            1+       0       0       0       5  data: 0x1 can't be a link (word 1 of block 0x1000 of a.heap)
            2+       0       2       1       2  tagged: depends on word 1+
                     0       0       1       2    if 0x1, data: 0x7 can't be a link (word 2 of block 0x1000 of a.heap)
                     0       2       0       0    if 0x2, link

      Type 2: 3 instances of 1 word
          word    null   start  middle invalid  finding
             0       3       0       0       0  doubtful: always null

      Snapshot a.heap: 5 blocks (15 words), 2 roots
        cautious trace: keeps 5 blocks (15 words), frees 0 blocks (0 words)
        refined trace:  keeps 4 blocks (14 words), frees 1 block (1 word)
        extra garbage:  1 block (1 word)
          type 2: 1 block (1 word)
          block 0x2010 (type 2) was held by 0x2012, in word 6 of block 0x1000 (type 1)

      """
  })
}

test "without --array or --guess-arrays, each word is judged alone" with scenarios {
  with_snapshot(pairs, () => {
    expect report_of("a.heap") == """
      Type 1: 2 instances of 5 to 7 words
          word    null   start  middle invalid  finding
             0       0       0       0       2  data: 0x3 can't be a link (block 0x1000 of a.heap)
             1       0       0       0       2  data: 0x1 can't be a link (block 0x1000 of a.heap)
             2       0       1       0       1  doubtful: often valid, but 0x7 can't be a link (block 0x1000 of a.heap)
             3       0       0       0       2  data: 0x2 can't be a link (block 0x1000 of a.heap)
             4       0       1       0       1  doubtful: often valid, but 0x9 can't be a link (block 0x1100 of a.heap)
             5       0       0       0       1  data: 0x1 can't be a link (block 0x1000 of a.heap)
             6       0       0       1       0  doubtful: always valid, but often not a block's start

      Type 2: 3 instances of 1 word
          word    null   start  middle invalid  finding
             0       3       0       0       0  doubtful: always null

      Snapshot a.heap: 5 blocks (15 words), 2 roots
        cautious trace: keeps 5 blocks (15 words), frees 0 blocks (0 words)
        refined trace:  keeps 5 blocks (15 words), frees 0 blocks (0 words)
        extra garbage:  0 blocks (0 words)

      """
  })
}

test "an element that ends before its tag keeps its target" with scenarios {
  snapshot = """
    roots 0x1000
    0x1000 1: 0x2000 2 5 1 0x2012 1 0x2000 2 6 1 0x2022
    0x2000 2: 0
    0x2010 2: 0
    0x2020 2: 0
    end

    """
  with_snapshot(snapshot, () => {
    expect report_of("--array 1:0:2 a.heap") == """
      Type 1: 1 instance of 11 words, array 1:0:2
          word    null   start  middle invalid  finding
            0+       0       2       2       2  tagged: depends on word 1+
                     0       0       1       2    if 0x1, data: 0x5 can't be a link (word 2 of block 0x1000 of a.heap)
                     0       2       0       0    if 0x2, link
            1+       0       0       0       5  data: 0x2 can't be a link (word 1 of block 0x1000 of a.heap)

      Type 2: 3 instances of 1 word
          word    null   start  middle invalid  finding
             0       3       0       0       0  doubtful: always null

      Snapshot a.heap: 4 blocks (14 words), 1 root
        cautious trace: keeps 4 blocks (14 words), frees 0 blocks (0 words)
        refined trace:  keeps 3 blocks (13 words), frees 1 block (1 word)
        extra garbage:  1 block (1 word)
          type 2: 1 block (1 word)
          block 0x2010 (type 2) was held by 0x2012, in word 4 of block 0x1000 (type 1)

      """
  })
}

test "a tag is never in another element, or across the end of the head" with scenarios {
  snapshot = """
    roots 0x1000
    0x1000 1: 2 0x2000 1 7 2 0x2010 1 7 2 0x2020
    0x2000 2: 0
    0x2010 2: 0
    0x2020 2: 0
    0x3000 3: 0x2000 2
    0x3100 3: 0x2010 2
    0x3200 3: 8 1
    0x3300 3: 9 1
    end

    """
  with_snapshot(snapshot, () => {
    expect report_of("--array 1:0:1 --array 3:1:1 a.heap") == """
      Type 1: 1 instance of 10 words, array 1:0:1
          word    null   start  middle invalid  finding
            0+       0       3       0       7  data: 0x2 can't be a link (word 0 of block 0x1000 of a.heap)

      Type 2: 3 instances of 1 word
          word    null   start  middle invalid  finding
             0       3       0       0       0  doubtful: always null

      Type 3: 4 instances of 2 words, array 3:1:1
          word    null   start  middle invalid  finding
             0       0       2       0       2  doubtful: often valid, but 0x8 can't be a link (block 0x3200 of a.heap)
            1+       0       0       0       4  data: 0x2 can't be a link (word 1 of block 0x3000 of a.heap)

      Snapshot a.heap: 8 blocks (21 words), 1 root
        cautious trace: keeps 4 blocks (13 words), frees 4 blocks (8 words)
        refined trace:  keeps 1 block (10 words), frees 7 blocks (11 words)
        extra garbage:  3 blocks (3 words)
          type 2: 3 blocks (3 words)
          block 0x2000 (type 2) was held by 0x2000, in word 1 of block 0x1000 (type 1)
          block 0x2010 (type 2) was held by 0x2010, in word 5 of block 0x1000 (type 1)
          block 0x2020 (type 2) was held by 0x2020, in word 9 of block 0x1000 (type 1)

      """
  })
}

test "--array works with the other options, and a field that nothing reaches has no row"
    with scenarios {
  snapshot = """
    roots 0x1000
    0x1000 16: 3 4 0x2000 5
    0x2000 2: 0 0 0
    end

    """
  with_snapshot(snapshot, () => {
    write_file(
      "b.heap",
      """
        roots 0x1000
        0x1100 16: 1 6
        0x1000 16: 4 0xffffffff 0 0x2004 7
        0x2000 2: 0 0
        0x3000 3: 0 0
        end

        """,
    )
    expect report_of(
      "--starts-only --null 0xffffffff --all --array 0x10:1:1 --array 2:1:0xffffffff --array 3:4:2 --array 99:0:1 b.heap a.heap"
    ) == """
      Type 2: 2 instances of 2 to 3 words, array 2:1:4294967295
          word    null   start  middle invalid  finding
             0       2       0       0       0  doubtful: always null
            1+       2       0       0       0  doubtful: always null
            2+       1       0       0       0  doubtful: always null

      Type 3: 1 instance of 2 words, array 3:4:2
          word    null   start  middle invalid  finding
             0       1       0       0       0  doubtful: always null
             1       1       0       0       0  doubtful: always null

      Type 16: 3 instances of 2 to 5 words, array 16:1:1
          word    null   start  middle invalid  finding
             0       0       0       0       3  data: 0x4 can't be a link (block 0x1000 of b.heap)
            1+       2       1       0       5  data: 0x2004 can't be a link (word 3 of block 0x1000 of b.heap)

      Snapshot b.heap: 4 blocks (11 words), 1 root
        cautious trace: keeps 1 block (5 words), frees 3 blocks (6 words)
        refined trace:  keeps 1 block (5 words), frees 3 blocks (6 words)
        extra garbage:  0 blocks (0 words)

      Snapshot a.heap: 2 blocks (7 words), 1 root
        cautious trace: keeps 2 blocks (7 words), frees 0 blocks (0 words)
        refined trace:  keeps 1 block (4 words), frees 1 block (3 words)
        extra garbage:  1 block (3 words)
          type 2: 1 block (3 words)
          block 0x2000 (type 2) was held by 0x2000, in word 2 of block 0x1000 (type 16)

      """
  })
}

test "a type with three lengths is guessed to be an array, unless it's named" with scenarios {
  snapshot = """
    roots 0x1000
    0x1000 3: 1 0x2000 5
    0x1100 3: 3 0x2000 6 0 7 0x2100 8
    0x2000 4: 0
    0x2100 4: 0 0
    0x3000 5: 0
    0x3100 5: 0 0
    0x3200 5: 0 0 0
    0x4000 6: 0
    0x4100 6: 0 0
    0x4200 6: 0 0 0
    end

    """
  with_snapshot(snapshot, () => {
    write_file(
      "b.heap",
      """
        roots 0x1000
        0x1000 3: 6 0 9 0x2000 10 0 11 0 12 0x2100 13 0 0x2202
        0x2000 4: 0
        0x2100 4: 0
        0x2200 4: 0
        end

        """,
    )
    expect report_of("--guess-arrays --array 5:none --array 6:0:1 a.heap b.heap") == """
      Type 3: 3 instances of 3 to 13 words, guessed array 3:3:2
          word    null   start  middle invalid  finding
             0       0       0       0       3  data: 0x1 can't be a link (block 0x1000 of a.heap)
             1       1       2       0       0  link
             2       0       0       0       3  data: 0x5 can't be a link (block 0x1000 of a.heap)
            3+       4       3       0       0  link
            4+       0       0       1       6  data: 0x7 can't be a link (word 4 of block 0x1100 of a.heap)

      Type 4: 5 instances of 1 to 2 words
          word    null   start  middle invalid  finding
             0       5       0       0       0  doubtful: always null
             1       1       0       0       0  doubtful: always null

      Type 5: 3 instances of 1 to 3 words
          word    null   start  middle invalid  finding
             0       3       0       0       0  doubtful: always null
             1       2       0       0       0  doubtful: always null
             2       1       0       0       0  doubtful: always null

      Type 6: 3 instances of 1 to 3 words, array 6:0:1
          word    null   start  middle invalid  finding
            0+       6       0       0       0  doubtful: always null

      Snapshot a.heap: 10 blocks (25 words), 1 root
        cautious trace: keeps 2 blocks (4 words), frees 8 blocks (21 words)
        refined trace:  keeps 2 blocks (4 words), frees 8 blocks (21 words)
        extra garbage:  0 blocks (0 words)

      Snapshot b.heap: 4 blocks (16 words), 1 root
        cautious trace: keeps 4 blocks (16 words), frees 0 blocks (0 words)
        refined trace:  keeps 3 blocks (15 words), frees 1 block (1 word)
        extra garbage:  1 block (1 word)
          type 4: 1 block (1 word)
          block 0x2200 (type 4) was held by 0x2202, in word 12 of block 0x1000 (type 3)

      """
  })
}

test "a wrong --array is refused by name, before any snapshot is read" with scenarios {
  with_snapshot("roots 0x1000\n0x1000 1: 0 0\nend\n", () => {
    wrong = each(
      "1:1:0",
      "1:1",
      "-1:0:1",
      "1:0:1 --array 0x1:none",
      "9:none --array 1:0:1 --array 9:none",
    )

    run = run_command("--array {wrong} {each("a.heap", "missing")}")
    expect run.exit_code == 2 and run.stdout == "" and run.stderr.contains("--array")
  })
}
