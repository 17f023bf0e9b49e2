import ./dump

fn kept_in(text: Str) -> List<Bool> { mark(Heap.of(dump.parse(text))) }

test "a cycle is kept only if a root leads to it" {
  cycles = "16 1: 32\n32 1: 0 16\n48 1: 64\n64 1: 48 16\nend"
  expect kept_in("roots 39 5\n{cycles}") == [true, true, false, false]
  expect kept_in("roots 48 48\n{cycles}") == [true, true, true, true]
  expect kept_in(cycles) == [false, false, false, false]
  expect kept_in("roots 16\nend") == []
}
