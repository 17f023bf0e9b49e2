import ../dump
import ../machine { Span }

test "a word can point at any byte of a block, but not just past it" {
  heap = Heap.of(dump.parse("roots 35 0 99\n32 1: 0 16 17\n16 1: 27 28 15\nend"))
  expect heap.aims == [:null, :start, :middle, :middle, :nowhere, :nowhere]
  expect heap.targets == [no_block, 0, 0, 0, no_block, no_block]
  expect heap.root_targets == [1, no_block, no_block]
}

test "if links only point at starts, a root can still point into the middle" {
  heap = Heap.of(dump.parse("roots 20\n16 1: 16 17 20\nend"), Machine { starts_only: true })
  expect heap.aims == [:start, :stray, :stray]
  expect heap.targets == [0, no_block, no_block] and heap.root_targets == [0]
}

test "a span of nulls doesn't hide a block" {
  span = Span.read("1-100") else panic("it's a span")
  heap = Heap.of(dump.parse("roots\n16 1: 16 17 100 101\nend"), Machine { nulls: [span] })
  expect heap.aims == [:start, :middle, :null, :nowhere]
}
