#!/usr/bin/env python3
"""Checks that the time that the built program, $PROGRAM, takes is in proportion to its input.

Each kind of input is run at two sizes. The time is the processor's, on one core, so that it doesn't
depend on what else is running.
"""
import random
import resource
import subprocess

from heapsift import report_of

GROWTH = 16
# The cache makes a larger input somewhat slower, but quadratic work would take 256 times as long.
MOST_SLOWDOWN = 4 * GROWTH
# Some systems count processor time in ticks, and may report none at all for a short run.
TICK_SECONDS = 0.01
BASE = 0x1000


def many_snapshots(scale):
    """Many snapshots of the same types."""
    return [[(i % 10, [5, BASE]) for i in range(100)]] * (200 * scale)


def many_types(scale):
    """One snapshot, in which every block has a type of its own."""
    return [[(i << 12, [5]) for i in range(20_000 * scale)]]


def long_arrays(scale):
    """A few long arrays of tags and values, among many short blocks of the same type."""
    arrays = [(1, pair * 4000 * scale) for pair in [[1, BASE], [2, 5], [2, 6]]]
    return [[(1, [1, BASE])] * 10_000 * scale + arrays]


def shuffled_chain(scale):
    """One chain, whose blocks are in no order of address."""
    count = 20_000 * scale
    order = [0] + random.Random(0).sample(range(1, count), count - 1)
    following = dict(zip(order, order[1:]))
    return [[(1, [BASE + 4 * following.get(i, 0)]) for i in range(count)]]


def much_garbage(scale):
    """A chain whose every block has a number that holds another block."""
    count = 10_000 * scale
    chain = [(1, [BASE + 8 * (i + 1), BASE + 8 * count + 4 * i + 1]) for i in range(count)]
    return [chain + [(2, [0])] * count + [(1, [0, 5])] * (count + 1)]


def own_types(scale):
    """Many snapshots, each with types that no other has."""
    return [[(100 * k + i, [5]) for i in range(100)] for k in range(300 * scale)]


def long_elements(scale):
    """Arrays of long elements, whose every other word is a tag, among many that end in their head."""
    arrays = [(1, [0, 0] + pair * 4000 * scale * n) for n in [1, 2] for pair in [[1, BASE], [2, 5]]]
    return [[(1, [0, 0])] * 10_000 * scale + arrays]


def seconds_for(snapshots, options):
    """A snapshot is a list of blocks, each a type and its words, which lie side by side."""
    for k, blocks in enumerate(snapshots):
        with open(f"{k}.heap", "w") as out:
            out.write(f"roots {BASE}\n")
            address = BASE
            for type_number, words in blocks:
                out.write(f"{address} {type_number}: {' '.join(map(str, words))}\n")
                address += 4 * len(words)
            out.write("end\n")

    names = [f"{k}.heap" for k in range(len(snapshots))]
    before = children_seconds()
    report_of("--all", *options, *names, cores=1, stdout=subprocess.DEVNULL)
    return children_seconds() - before


def children_seconds():
    usage = resource.getrusage(resource.RUSAGE_CHILDREN)
    return usage.ru_utime + usage.ru_stime


for make, *options in [
    [many_snapshots], [many_types], [long_arrays], [shuffled_chain], [much_garbage], [own_types],
    [long_arrays, "--array", "1:0:2"], [long_elements, "--guess-arrays"],
]:
    small, large = seconds_for(make(1), options), seconds_for(make(GROWTH), options)
    print(make.__name__, *options, f"took {small:.3f} s, and then {large:.3f} s")
    assert large <= MOST_SLOWDOWN * max(small, TICK_SECONDS), make.__doc__
