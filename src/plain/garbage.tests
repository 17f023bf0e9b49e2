import ../dump
import ./layouts

test "each extra block is listed once, with its first holder" {
  heap = Heap.of(dump.parse("""
    roots 0x10 0x20
    0x8 2: 0x8
    0x10 1: 0x40 0x30 0x40
    0x20 1: 1 1 1
    0x30 2: 0x8
    0x40 2: 0x10
    0x50 1: 2 2 2
    0x60 2: 0x30
    end
    """))
  expect find_extra(heap, tracing.trace_twice(heap, layouts.learn([heap]))) == [
    Extra { block: 3, holder: Holder { block: 1, offset: 1 } },
    Extra { block: 4, holder: Holder { block: 1, offset: 0 } },
    Extra { block: 0, holder: none },
  ]
}
