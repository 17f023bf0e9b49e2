#!/usr/bin/env python3
"""Runs the built program, $PROGRAM, on millions of words from a game whose true layouts are known.

It has to recover those layouts, and call garbage just what the game can't reach. An argument sets
the number of blocks in each snapshot.
"""
import random
import re
import sys

from heapsift import expect_refusal, report_of, run

BLOCKS = int(sys.argv[1]) if len(sys.argv) > 1 else 250_000
BASE = 0x100000
LINK_TAG = 2

# A "value" is a link if the "tag" of its block is LINK_TAG.
TYPES = {
    1: ["link", "number", "number", "link", "number", "number"],
    2: ["number", "link"],
    3: ["tag", "value", "link"],
    4: ["link", "value", "tag", "number"],
    5: ["number"] * 10,
}


def write_snapshot(name, seed):
    """Returns the addresses that only numbers keep alive, and the number of live blocks."""
    rng = random.Random(seed)
    types = rng.choices(list(TYPES), k=BLOCKS)
    addresses, owners = [], []
    for block, type_number in enumerate(types):
        addresses.append(BASE + 4 * len(owners))
        owners += [block] * len(TYPES[type_number]) + [None] * rng.randrange(2)
    end = BASE + 4 * len(owners)

    roots = rng.sample(range(BLOCKS), 50)
    links, lookalikes = [], []
    with open(name, "w") as out:
        print("roots", *(hex(addresses[root]) for root in roots), file=out)
        for address, type_number in zip(addresses, types):
            tag = rng.randrange(4)
            words, targets, accidents = [], [], []
            for field in TYPES[type_number]:
                if field == "link" or (field == "value" and tag == LINK_TAG):
                    targets.append(rng.randrange(BLOCKS))
                    word = addresses[targets[-1]]
                else:
                    word = tag if field == "tag" else rng.randrange(8 * end)
                    if BASE <= word < end and owners[(word - BASE) // 4] is not None:
                        accidents.append(owners[(word - BASE) // 4])
                words.append(word)
            links.append(targets)
            lookalikes.append(targets + accidents)
            print(f"{address:#x} {type_number}:", *map(hex, words), file=out)
        print("end", file=out)

    live = reachable(roots, links)
    return {addresses[block] for block in reachable(roots, lookalikes) - live}, len(live)


def reachable(roots, edges):
    seen, pending = set(roots), list(roots)
    while pending:
        for target in edges[pending.pop()]:
            if target not in seen:
                seen.add(target)
                pending.append(target)
    return seen


def check_game():
    names = ["a.heap", "b.heap", "c.heap", "d.heap"]
    truths = [write_snapshot(name, seed) for seed, name in enumerate(names)]
    sections = report_of("--all", *names).split("\n\n")
    assert len(sections) == len(TYPES) + len(names)

    classes = {"link": "link", "number": "data", "tag": "data", "value": "tagged"}
    for fields, section in zip(TYPES.values(), sections):
        found = re.findall(r"^(?: +\d+){5}  (\w+)", section, re.M)
        assert found == [classes[field] for field in fields], section

    for (extra, live_count), section in zip(truths, sections[len(TYPES):]):
        listed = re.findall(r"^    block (\w+)", section, re.M)
        assert extra and sorted(int(address, 16) for address in listed) == sorted(extra)
        assert f"refined trace:  keeps {live_count:,} blocks" in section


def check_same_report():
    """The report doesn't depend on the number of cores, or on how a snapshot is written or read."""
    wanted = report_of("--all", "a.heap", "b.heap")
    for cores in [1, 3]:
        assert report_of("--all", "a.heap", "b.heap", cores=cores) == wanted

    with open("b.heap") as file:
        text = file.read()
    assert report_of("--all", "a.heap", "/dev/stdin", piped=text) == wanted.replace("b.heap", "/dev/stdin")

    lines = text.splitlines()[:-1]
    for odd_text in [
        "\r\n".join(lines),
        " # a comment\n".join(lines).replace(" ", "\t"),
        "\n".join(random.Random(0).sample(lines, len(lines))),
    ]:
        with open("odd.heap", "w", newline="") as out:
            out.write(odd_text + "\nend")
        assert report_of("--all", "a.heap", "odd.heap") == wanted.replace("b.heap", "odd.heap")


def check_refusals():
    """A mistake far into a large file or pipe is still found, and named."""
    with open("b.heap") as file:
        lines = file.read().splitlines()
    half = len(lines) // 2
    address = lines[half].split()[0]
    roots, early, late = lines[0], lines[1:half], lines[half:-1]
    for bad_lines, reason in [
        ([roots, *early, "4 1: 0xg", *late, "end"], f"line {half + 1}: expected a 32-bit number"),
        ([roots, *early, "end", *late, "end"], f"line {half + 2}: there's more after `end`"),
        ([roots, *early, lines[half], *late, "end"], f"the blocks at {address} and {address} overlap"),
        ([roots, *early, *late], "there's no `end` line"),
        ([*early, *late, "end"], "there's no `roots` line"),
        ([*early, lines[half], *late, "end"], f"the blocks at {address} and {address} overlap"),
        ([roots, *early, "\0" * 4096, *late, "end"], f"line {half + 1}: expected `ADDRESS"),
        ([roots, *early, "#\0", *late, "end"], f"line {half + 1}: a comment has a zero byte"),
        ([*lines, "#" * (3 << 20) + "\0"], f"line {len(lines) + 1}: a comment has a zero byte"),
        ([roots, *early, "#\r4 1: 0", *late, "end"], f"line {half + 1}: a comment has text after a CR"),
    ]:
        text = "\n".join(bad_lines) + "\n"
        with open("bad.heap", "w", newline="") as out:
            out.write(text)
        for name, piped in [("bad.heap", ""), ("/dev/stdin", text)]:
            expect_refusal(run("a.heap", name, piped=piped), f"{name}: {reason}")


def check_lopsided():
    """A very long chain, and one very long array of the same type as its cells."""
    array = BASE + 4 * BLOCKS
    with open("lopsided.heap", "w") as out:
        print("roots", BASE, file=out)
        for address in range(BASE, array, 4):
            print(f"{address} 1: {address + 4}", file=out)
        print(f"{array} 1: 0", *range(1, BLOCKS), file=out)
        print("end", file=out)
    assert f"refined trace:  keeps {BLOCKS + 1:,} blocks" in report_of("lopsided.heap")


check_game()
check_same_report()
check_refusals()
check_lopsided()
