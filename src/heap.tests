import ./dump

test "a word can point at any byte of a block, but not just past it" {
  heap = Heap.of(dump.parse("roots 35 0 99\n32 1: 0 16 17\n16 1: 27 28 15\nend"))
  expect heap.aims == [:null, :start, :middle, :middle, :nowhere, :nowhere]
  expect heap.targets == [no_block, 0, 0, 0, no_block, no_block]
  expect heap.root_targets == [1, no_block, no_block]
}
