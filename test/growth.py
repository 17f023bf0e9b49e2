#!/usr/bin/env python3
"""Checks that the time that the built program, $PROGRAM, takes is in proportion to its input.

Each kind of input is run at two sizes. The time is the processor's, on one core, so that it doesn't
depend on what else is running.
"""
import os
import resource
import subprocess

GROWTH = 16
# The cache makes a larger input somewhat slower, but quadratic work would take 256 times as long.
MOST_SLOWDOWN = 4 * GROWTH
BASE = 0x1000


def own_types(scale):
    """Many snapshots, each with types that no other has."""
    return [[(100 * k + i, [5]) for i in range(100)] for k in range(300 * scale)]


def seconds_for(snapshots):
    """A snapshot is a list of blocks, each a type and its words, which lie side by side."""
    for k, blocks in enumerate(snapshots):
        with open(f"{k}.heap", "w") as out:
            out.write(f"roots {BASE}\n")
            address = BASE
            for type_number, words in blocks:
                out.write(f"{address} {type_number}: {' '.join(map(str, words))}\n")
                address += 4 * len(words)
            out.write("end\n")

    before = children_seconds()
    subprocess.run(
        [os.environ["PROGRAM"], "--all", *(f"{k}.heap" for k in range(len(snapshots)))],
        stdout=subprocess.DEVNULL, check=True, timeout=60, env={**os.environ, "STET_CORES": "1"}
    )
    return children_seconds() - before


def children_seconds():
    usage = resource.getrusage(resource.RUSAGE_CHILDREN)
    return usage.ru_utime + usage.ru_stime


for make in [own_types]:
    small, large = seconds_for(make(1)), seconds_for(make(GROWTH))
    print(f"{make.__name__}: {small:.3f} s, and then {large:.3f} s")
    assert large <= MOST_SLOWDOWN * small, make.__doc__
