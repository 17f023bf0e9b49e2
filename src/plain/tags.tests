import ../dump

const start = 0x1000
const middle = 0x1001
const number = 7

// Each row is an instance's three words, of which the field is the second.
fn split_of(rows: [[Int; 3]]) -> Split? {
  var text = ""
  for i, row in rows { text.add("{start + 12 * i} 1: {row[0]} {row[1]} {row[2]}\n") }
  heap = Heap.of(dump.parse("roots\n{text}end"))
  find(
    [heap],
    1,
    :record,
    List.filled_by(rows.size, i => Instance { snapshot: 0, block: u32(i) }),
    1,
  )
}

test "the tag may come before the field or after it" {
  expect split_of([[1, start, 0], [2, number, 0], [2, number, 0]])?.tag_offset == 0
  expect split_of([[0, start, 1], [0, number, 2], [0, number, 2]])?.tag_offset == 2
}

test "each tag is judged by itself, with a witness of its own" {
  split = split_of([
    [3, 30, 0],
    [3, start, 0],
    [3, 31, 0],
    [2, start, 0],
    [2, 0, 0],
    [1, 10, 0],
    [0, 0, 0],
  ]) else panic("no tag")
  expect split.cases.map(case => (case.tag, case.verdict)) == [
    (0, :doubtful(:only_null)),
    (1, :data(Witness { snapshot: 0, block: 5, offset: 1, value: 10 })),
    (2, :link),
    (3, :data(Witness { snapshot: 0, block: 0, offset: 1, value: 30 })),
  ]
}

test "a serial number isn't a tag, and nor is a word that separates nothing" {
  expect split_of([[1, start, 0], [2, number, 0], [3, number, 0]]) is none
  expect split_of([[1, start, 0], [2, number, 0], [2, number, 0], [3, number, 0]]) is none
  expect split_of([[1, start, 0], [1, number, 0], [2, start, 0], [2, number, 0]]) is none
}

test "it takes eight links into the middles of blocks to show a tag" {
  numbers = List.filled(20, [2, number, 0])
  expect split_of(numbers + List.filled(7, [1, middle, 0])) is none
  expect split_of(numbers + List.filled(8, [1, middle, 0]))?.tag_offset == 0
}

test "a doubtful field's tag needs most of the invalid values, or a case that's beyond chance" {
  (stale, numbers, is_tag) = each((3, 3, false), (3, 4, true), (20, 9, false), (20, 10, true))
  links = List.filled(40, [1, start, 0]) + List.filled(stale, [1, number, 0])
  rows = links + List.filled(numbers, [2, number, 0]) + [[2, middle, 0]]
  expect (split_of(rows) is not none) == is_tag
}

test "a data field's tag needs neither most invalid values, nor a case that's beyond chance" {
  links = List.filled(4, [1, start, 0]) + List.filled(3, [1, number, 0])
  expect split_of(links + List.filled(2, [2, number, 0]))?.tag_offset == 0
}

test "a tag has at most 64 values" {
  values = each(64, 65)
  rows = List.filled_by(3 * values, i => [i / 3, if i < 3 { start } else { number }, 0])
  expect (split_of(rows) is not none) == (values == 64)
}

test "of two neighbors, the one that fits better is the tag" {
  // Word 0 would put the second link among the numbers.
  numbers = List.filled(4, [2, number, 2])
  expect split_of(numbers + [[1, start, 1], [2, start, 1]])?.tag_offset == 2

  // Both fit, but word 2 needs fewer cases. If that's a tie too, the earlier word wins.
  expect split_of(numbers + [[1, start, 1], [3, start, 1]])?.tag_offset == 2
  expect split_of(numbers + [[1, start, 1], [1, start, 1]])?.tag_offset == 0
}
