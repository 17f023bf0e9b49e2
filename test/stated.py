#!/usr/bin/env python3
"""Runs the built program, $PROGRAM, with hundreds of `--data` on a game whose true links are known.

Every block has a link and two coordinates, which mostly land in the heap and so are doubtful.
"""
import random
import re

from heapsift import report_of

BASE, BLOCKS, TYPES = 0x1000, 400_000, 300
COORDINATES = [(type_number, word) for type_number in range(TYPES) for word in [1, 2]]

rng = random.Random(0)
addresses = range(BASE, BASE + 12 * BLOCKS, 12)
roots = rng.sample(addresses, 50)
blocks = {
    address: (rng.randrange(TYPES), [rng.choice(addresses), *rng.choices(range(16 * BLOCKS), k=2)])
    for address in addresses
}
with open("game.heap", "w") as out:
    print("roots", *roots, file=out)
    for address, (type_number, words) in blocks.items():
        print(f"{address} {type_number}:", *words, file=out)
    print("end", file=out)


def reachable(ignored):
    seen, pending = set(roots), list(roots)
    while pending:
        type_number, words = blocks[pending.pop()]
        for word, value in enumerate(words):
            target = value - (value - BASE) % 12
            if (type_number, word) not in ignored and target in blocks and target not in seen:
                seen.add(target)
                pending.append(target)
    return seen


def outcome_of(stated):
    """Returns each field's counts and finding, the cautious trace's line, and the extra garbage."""
    options = [part for field in stated for part in ["--data", "%d:%d" % field]]
    report = report_of("--all", *options, "game.heap")
    rows = re.findall(r"^((?: +\d+){5})  ([^:\n]+)", report, re.M)
    return (
        {divmod(i, 3): row for i, row in enumerate(rows)},
        re.search("cautious trace: .*", report)[0],
        {int(address, 16) for address in re.findall(r"^    block (\w+)", report, re.M)},
    )


usual_rows, usual_cautious, _ = outcome_of([])
assert all(usual_rows[field][1] == "doubtful" for field in COORDINATES)
kept = reachable(set())
for stated in [set(rng.sample(COORDINATES, 422)), set(COORDINATES)]:
    rows, cautious, extra = outcome_of(stated)
    assert rows == usual_rows | {field: (usual_rows[field][0], "data, as stated") for field in stated}
    assert cautious == usual_cautious
    assert extra and extra == kept - reachable(stated)
