import ../dump

fn traces_of(text: Str) -> Traces {
  heap = Heap.of(dump.parse(text))
  trace_twice(heap, layouts.learn([heap]))
}

fn kept_in(text: Str) -> List<Bool> { traces_of(text).cautious }

test "a cycle is kept only if a root leads to it" {
  cycles = "16 1: 32\n32 1: 0 16\n48 1: 64\n64 1: 48 16\nend"
  expect kept_in("roots 39 5\n{cycles}") == [true, true, false, false]
  expect kept_in("roots 48 48\n{cycles}") == [true, true, true, true]
  expect kept_in("roots\n{cycles}") == [false, false, false, false]
  expect kept_in("roots 16\nend") == []
}

test "a number that looks like an address keeps blocks in the cautious trace only" {
  traces = traces_of("roots 16 20 24\n16 1: 5\n20 1: 6\n24 1: 32\n32 2: 48\n48 2: 0\nend")
  expect traces.cautious == [true, true, true, true, true]
  expect traces.refined == [true, true, true, false, false]
}

test "a doubtful field keeps its target" {
  // One has a stale link beside it, and the other points into the middle of its block.
  traces = traces_of("roots 16 24\n16 1: 32\n20 1: 4000\n24 2: 50\n32 3: 0\n48 3: 0\nend")
  expect traces.refined == [true, false, true, true, true]
}

test "a tagged field is followed under a link's tag, or with no tag" {
  // The block at 0x50 ends before the tag, and is followed by a word that would be data's tag.
  traces = traces_of("""
    roots 0x10 0x30 0x50
    0x10 1: 0x100 1
    0x20 1: 5 2
    0x30 1: 0x104 2
    0x40 1: 6 2
    0x50 1: 0x108
    0x54 2: 2
    0x100 3: 0
    0x104 3: 0
    0x108 3: 0
    end
    """)
  expect traces.cautious[6..] == [true, true, true]
  expect traces.refined[6..] == [true, false, true]
}
