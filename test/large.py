#!/usr/bin/env python3
"""Compares maps with as many regions as Linux allows by default, in shapes that could be slow."""
import json
import os
import random
import subprocess
import sys
import time

COUNT = int(sys.argv[1]) if len(sys.argv) > 1 else 65530
HALF = COUNT // 2
FAR = 1 << 36  # Addresses and amounts are in KiB.
random.seed(1)


def row(count, start, step, size, resident, swap=0):
    return [(start + i * step, size, resident, swap, 0) for i in range(count)]


def scattered(start):
    sizes = [4 * random.randint(1, 64) for _ in range(COUNT)]
    return [
        (start + i * 512, size, random.randint(0, size // 2), random.randint(0, size // 2), random.choice([0, i + 1]))
        for i, size in enumerate(sizes)
    ]


def seesaws(side):
    """One region of each pair is full. Half of the pairs are one family, and the rest are files."""
    return [(4 + i * 16, 8, 8 * (i % 2 == side), 0, i // 2 if i >= HALF else 0) for i in range(HALF * 2)]


SHAPES = {
    "every region moves": (row(COUNT, 4, 16, 8, 4, 4), row(COUNT, FAR, 16, 8, 8)),
    "one chain of overlaps": (row(COUNT, 4, 16, 12, 4), row(COUNT, 12, 16, 12, 8)),
    "one lineage's swap is scattered": (
        row(HALF, 4, 8, 8, 0, 8),
        row(1, 4, 0, HALF * 8, 0) + row(HALF, FAR, 16, 8, 8),
    ),
    "scattered swap is gathered": (
        row(1, 4, 0, HALF * 8, 0) + row(HALF, FAR, 16, 8, 0, 8),
        row(HALF, 4, 8, 8, 8),
    ),
    "half of the new regions hold too little": (
        row(HALF, 4, 16, 8, 8),
        row(HALF, FAR, 16, 8, 4) + row(HALF, 2 * FAR, 16, 12, 8),
    ),
    "every region may have moved": (row(COUNT, 4, 2048, 1024, 1024), row(COUNT, FAR, 16384, 10240, 1024)),
    "every family grows in part": (seesaws(0), seesaws(1)),
    "random": (scattered(4), scattered(132)),
}


def write(name, regions, has_kinds=False):
    with open(name, "w") as file:
        for start, size, resident, swap, inode in regions:
            backing = f"08:01 {inode} /data/{inode:x}" if inode else "00:00 0"
            file.write(f"{start * 1024:x}-{(start + size) * 1024:x} rw-p 0 {backing}\n")
            if has_kinds:
                file.write(f"Anonymous: {resident // 2} kB\nLazyFree: {resident // 4} kB\n")
            file.write(f"Rss: {resident} kB\nSwap: {swap} kB\nVmFlags: rd wr\n")
    return sum(resident + swap for _, _, resident, swap, _ in regions)


for title, (before, after) in SHAPES.items():
    growth = write("after", after) - write("before", before)
    command = [os.environ["PROGRAM"], "diff", "before", "after"]
    began = time.monotonic()
    text = subprocess.check_output(command, text=True, timeout=60)
    print(f"{title}: {time.monotonic() - began:.1f} s")
    assert [f"{growth:+,}" if growth else "0", "Total"] in map(str.split, text.splitlines()), text

    report = json.loads(subprocess.check_output(command + ["--json"], timeout=60))
    members = [member for family in report["families"] for member in family["members"]]
    assert sum(member["growth"] for member in members) == growth, title
    if title == "every family grows in part":
        assert text.count("Grew in part:") == 10 and "that shrank" not in text, text
    elif title == "half of the new regions hold too little":
        assert sum(member["story"] == "moved" for member in members) == HALF, title
    elif title == "every region may have moved":
        assert sum(member["doubts"] == ["may_have_moved"] for member in members) == COUNT, title
    elif growth == 0:
        assert all(member["growth"] == 0 for member in members), title


def own(regions):
    return sum(resident // 2 - resident // 4 + swap for _, _, resident, swap, _ in regions)


before, after = SHAPES["random"]
growth = write("after", after, has_kinds=True) - write("before", before, has_kinds=True)
report = json.loads(subprocess.check_output(command + ["--json", "--only", "own"], timeout=60))
assert sum(family["growth"] for family in report["families"]) == own(after) - own(before)
assert sum(kind["after"] - kind["before"] for kind in report["kinds"].values()) == growth
