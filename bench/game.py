#!/usr/bin/env python3
"""Writes snapshots of an invented game's heap, to time heapsift on.

    bench/game.py FOLDER SNAPSHOTS BLOCKS

There are 200 types, and a block has about 7.5 words. Live blocks only link to live ones, so about a
third of the blocks are dead. One line in twenty is in decimal, and so are some small numbers.
"""
import multiprocessing
import random
import sys

BASE = 0x10000000
LINK_TAG = 2
FIELDS = {"link": 30, "null": 8, "small": 14, "count": 14, "random": 20, "accident": 8}


def make_types():
    """Returns each type's fields and weight. A string or an array repeats its last field."""
    rng = random.Random(0)
    types = []
    for number in range(188):
        size = 2 + number % 23
        fields = rng.choices(list(FIELDS), list(FIELDS.values()), k=size)
        if number % 16 == 5:
            at = rng.randrange(size - 1)
            fields[at:at + 2] = rng.choice([["tag", "union"], ["union", "tag"]])
        types.append((fields, False, rng.uniform(0.2, 1.8) / size**1.22))
    for item in ["text", "text", "link", "link", "random", "count"] * 2:
        types.append((["count", item], True, 0.045))
    return types


def write_snapshot(name, seed, count):
    rng = random.Random(seed)
    chance, bits = rng.random, rng.getrandbits
    types = make_types()
    numbers = rng.choices(range(len(types)), [weight for _, _, weight in types], k=count)
    addresses, sizes, end = [], [], BASE
    for number in numbers:
        fields, repeats, _ = types[number]
        addresses.append(end)
        sizes.append(min(int(4 * rng.paretovariate(1.1)), 4000) if repeats else len(fields))
        end += 4 * (sizes[-1] + rng.choice([0, 0, 1, 2]))
    is_live = [chance() < 0.8 for _ in range(count)]
    live = [address for address, alive in zip(addresses, is_live) if alive]

    def value(field, tag, targets):
        if field == "union":
            field = "link" if tag == LINK_TAG else "accident" if tag else "random"
        match field:
            case "link": return targets[int(chance() * len(targets))] if chance() < 0.85 else 0
            case "null": return 0
            case "tag": return tag
            case "small": return bits(4)
            case "count": return bits(10)
            case "random": return bits(32)
            case "text": return bits(32) & 0x1f1f1f1f | 0x60606060
            case "accident": return BASE + int(chance() * (end - BASE)) if chance() < 0.2 else bits(24)

    with open(name, "w") as out:
        print("roots", *map(hex, rng.choices(live, k=200)), file=out)
        for address, number, size, alive in zip(addresses, numbers, sizes, is_live):
            fields = types[number][0]
            tag, targets = bits(2), live if alive else addresses
            words = [value(field, tag, targets) for field in fields + fields[-1:] * (size - len(fields))]
            if chance() < 0.05:
                out.write(f"{address} {number + 1}: {' '.join(map(str, words))}\n")
            else:
                texts = [hex(word) if word > 9 else str(word) for word in words]
                out.write(f"{address:#x} {number + 1}: {' '.join(texts)}\n")
        print("end", file=out)


if __name__ == "__main__":
    folder, snapshots, blocks = sys.argv[1], int(sys.argv[2]), int(sys.argv[3])
    with multiprocessing.Pool() as pool:
        pool.starmap(write_snapshot, [(f"{folder}/{i}.heap", i, blocks) for i in range(snapshots)])
