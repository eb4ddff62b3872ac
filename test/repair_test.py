#!/usr/bin/env python3
"""Repairs surveys of 360,000 cells and 12,000 photographs, of which 12,000 cells or more are thin.

Python's own JSON reader checks what's kept, and the program checks that the new plan passes. The
argument is the number of cells on a side.
"""

import json
import os
import random
import re
import sys
from decimal import Decimal

sys.dont_write_bytecode = True
from inputs import SOUTH, WEST, processor_seconds, run, write_plan, write_terrain

CELLS = int(sys.argv[1]) if len(sys.argv) > 1 else 600
SIDE = 2 * CELLS


def load(name):
    with open(name) as file:
        return json.load(file, parse_float=Decimal)


def expect_kept(climb, added):
    expected, repaired = load("plan.json"), load("out.json")
    for line in expected["lines"]:
        for photo in line["photos"]:
            photo["altitude"] += climb
    names = [photo["name"] for line in repaired["lines"] for photo in line["photos"]]
    assert [name for name in names if name in added] == list(added)
    for line in repaired["lines"]:
        line["photos"] = [photo for photo in line["photos"] if photo["name"] not in added]
    assert repaired == expected


def repair(name, peak, required, north_of=0):
    """Flies about 30 m over a plain, between lone peaks. Returns the climb and the number added."""
    rng = random.Random(name)
    heights = [[0] * CELLS for _ in range(CELLS)]
    for at in rng.sample(range(CELLS * CELLS // 2), CELLS * CELLS // 30):
        heights[at // CELLS * 2][at % CELLS] = peak(rng)
    write_terrain(heights, 2)

    lines = [
        {
            "heading": 90,
            "photos": [
                {"name": f"{y}-{x}", "east": WEST + x, "north": SOUTH + y, "altitude": rng.uniform(30, 31)}
                for x in range(0, SIDE + 1, 6)
            ],
        }
        for y in range(north_of + 1, SIDE + 2, 20)
    ]
    write_plan([[WEST + x, SOUTH + y] for x, y in [(0, 0), (SIDE, 0), (SIDE, SIDE), (0, SIDE)]], required, lines)

    started = processor_seconds()
    report = run().stdout
    between = processor_seconds()
    result = run("--repair", "out.json", "--max-climb", "10000")
    seconds, plain_seconds = processor_seconds() - between, between - started
    assert result.returncode == 1 and result.stdout.startswith(report + "\n== Repair ==\n\n"), (name, result)

    thin = re.search(r"FAIL +([\d,]+) of", report)[1]
    first, *rest = result.stdout.split("== Repair ==\n\n")[1].splitlines()
    print(f"{name}: {thin} thin. {first} It took {seconds:.1f} s, and the report alone {plain_seconds:.1f} s")
    assert int(thin.replace(",", "")) >= 12_000, name
    assert seconds < 40 * plain_seconds, name
    if not rest:
        assert not os.path.exists("out.json")
        return None

    climb, added = int(first.split()[1]), dict.fromkeys(line.split()[0] for line in rest[:-2])
    expect_kept(climb, added)
    os.replace("out.json", "plan.json")
    # From high up, every frame has most of the cells, and a whole survey takes too long for a test.
    assert climb > 100 or run().returncode == 0, name
    return climb, len(added)


climb, added = repair("low peaks", lambda rng: 20, required=3)
assert climb > 0 and added > 1000, (climb, added)

climb, added = repair("a thin plain", lambda rng: 0, required=8)
assert added > 10_000, (climb, added)

climb, _ = repair("peaks of every height", lambda rng: rng.randrange(30, 8000), required=3)
assert climb > 7000, climb

climb, _ = repair("a strip that wasn't flown", lambda rng: 0, required=100, north_of=200)
assert climb > 300, climb

assert repair("more than all the places", lambda rng: 20, required=100_000) is None
