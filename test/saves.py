#!/usr/bin/env python3
"""Runs the built program, $PROGRAM, on a file while two snapshots are saved to it in turn.

Each run has to give the report on one of them, or a refusal.
"""
import random
import time
from concurrent.futures import ThreadPoolExecutor

from heapsift import expect_refusal, report_of, run

BASE, READERS, SECONDS = 0x10000000, 6, 4


def snapshot(type_number, count):
    addresses = range(BASE, BASE + 16 * count, 16)
    lines = "".join(f"{at:#x} {type_number}: {at + 16:#x} 7 9\n" for at in addresses)
    return f"roots {BASE:#x}\n{lines}end\n".encode()


def save(text):
    with open("live.heap", "wb") as out:
        out.write(text)


def report_on(text):
    save(text)
    return report_of("live.heap")


def read_until(deadline, reports):
    while time.monotonic() < deadline:
        done = run("live.heap")
        if done.returncode == 0:
            assert done.stdout in reports, done.stdout
        else:
            expect_refusal(done, "live.heap")


# The last pair is large enough to be read in parts.
for counts in [(8000, 8001), (5000, 5000), (12000, 12000)]:
    texts = [snapshot(1, counts[0]), snapshot(2, counts[1])]
    reports = [report_on(text) for text in texts]
    deadline = time.monotonic() + SECONDS
    with ThreadPoolExecutor(READERS) as pool:
        readers = [pool.submit(read_until, deadline, reports) for _ in range(READERS)]
        while time.monotonic() < deadline:
            for text in texts:
                save(text)
                time.sleep(random.uniform(0, 0.0004))
        for reader in readers:
            reader.result()
