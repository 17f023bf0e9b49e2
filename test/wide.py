#!/usr/bin/env python3
"""Runs the built program, $PROGRAM, on so many blocks that a target takes four bytes.

Every block is in one of two chains. A root holds the first, and only a number holds the second.
"""
from heapsift import report_of

BLOCKS = (1 << 22) + 5000
BASE = 0x1000
LAST = BASE + 4 * (BLOCKS - 1)
HOLDER = LAST + 4

with open("wide.heap", "w") as out:
    print("roots", LAST - 4, HOLDER, file=out)
    out.writelines(f"{at} 1: {at - 8 if at >= BASE + 8 else 0}\n" for at in range(BASE, HOLDER, 4))
    print(f"{HOLDER} 2: {LAST + 1}\n{HOLDER + 4} 2: 5\n{HOLDER + 8} 2: 6\nend", file=out)

report = report_of("wide.heap")
half = BLOCKS // 2
for line in [
    f"cautious trace: keeps {BLOCKS + 1:,} blocks",
    f"refined trace:  keeps {half + 1:,} blocks",
    f"type 1: {half:,} blocks",
    f"block {LAST:#x} (type 1) was held by {LAST + 1:#x}, in word 0 of block {HOLDER:#x} (type 2)",
    f"block {BASE + 4:#x} (type 1) was held by other extra garbage",
    f"and {half - 10:,} more",
]:
    assert line in report, (line, report)
