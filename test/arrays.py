#!/usr/bin/env python3
"""Runs the built program, $PROGRAM, on millions of words in arrays whose true layout is known.

An array has a count, and then pairs of a tag and a value. It has to be learned as such, and the
extra garbage has to be just what the numbers hold.
"""
import random
import re

from heapsift import report_of

ITEMS, ITEM_COUNT = 0x1000000, 200_000
ARRAYS = ITEMS + 4 * ITEM_COUNT
LINK_TAG = 2


def write_snapshot(name, pair_counts):
    """Returns the first holder of each item that only numbers keep alive."""
    rng = random.Random(name)
    linked, holders, address = set(), {}, ARRAYS
    with open(name, "w") as out:
        out.writelines(f"{item} 2: 0\n" for item in range(ITEMS, ARRAYS, 4))
        for count in pair_counts:
            words = [count]
            for _ in range(count):
                tag = rng.randrange(4)
                if tag == LINK_TAG:
                    value = ITEMS + 4 * rng.randrange(ITEM_COUNT)
                    linked.add(value)
                else:
                    value = rng.randrange(ITEMS - 800_000, ITEMS + 40_000)
                    if value >= ITEMS:
                        holders.setdefault(value - value % 4, (value, len(words) + 1, address))
                words += [tag, value]
            print(f"roots {address}\n{address} 1:", *words, file=out)
            address += 4 * len(words)
        print("end", file=out)
    return {item: holder for item, holder in holders.items() if item not in linked}


def check(report, all_pair_counts, truths):
    layout, _, *summaries = report.split("\n\n")
    rows = re.findall(r"^ +(\d+\+?) +(\d+) +(\d+) +(\d+) +(\d+)  (\w+)", layout, re.M)
    pairs = sum(all_pair_counts)
    assert [(label, sum(map(int, counts)), finding) for label, *counts, finding in rows] == [
        ("0", len(all_pair_counts), "data"), ("1+", pairs, "data"), ("2+", pairs, "tagged")
    ], layout

    for truth, summary in zip(truths, summaries, strict=True):
        listed = re.findall(r"block (\w+) \(type 2\) was held by (\w+), in word (\d+) of block (\w+)", summary)
        found = {int(item, 0): tuple(int(number, 0) for number in holder) for item, *holder in listed}
        assert truth and found == truth and f"extra garbage:  {len(truth):,} blocks" in summary


def check_one_long_array():
    truth = write_snapshot("long.heap", [2_000_000])
    check(report_of("--all", "--array", "1:1:2", "long.heap"), [2_000_000], [truth])


def check_guess():
    """It takes the last snapshot, which is a pipe, to show a third length."""
    first, last = [0, 6] * 50_000, [1, 2, 7, 40, 1000] * 500
    truths = [write_snapshot("first.heap", first), write_snapshot("last.heap", last)]
    assert "array" not in report_of("--all", "--guess-arrays", "first.heap")

    with open("last.heap") as file:
        report = report_of("--all", "--guess-arrays", "first.heap", "/dev/stdin", piped=file.read())
    check(report, first + last, truths)
    for cores in [1, 3]:
        declared = report_of("--all", "--array", "1:1:2", "first.heap", "last.heap", cores=cores)
        assert declared == report.replace("guessed array", "array").replace("/dev/stdin", "last.heap")


check_one_long_array()
check_guess()
