#!/usr/bin/env python3
"""Repairs surveys of 360,000 cells and 12,000 photographs, of which 12,000 cells or more are thin.

Python's own JSON reader checks what's kept and warned of, with and without --whole-meters, and the
program checks that the new plan passes. The argument is the number of cells on a side.
"""

import json
import math
import os
import random
import re
import sys
from decimal import Decimal

sys.dont_write_bytecode = True
from inputs import SOUTH, WEST, flight_lines, run, square, write_plan, write_terrain

CELLS = int(sys.argv[1]) if len(sys.argv) > 1 else 600
SIDE = 2 * CELLS


def load(name):
    with open(name) as file:
        return json.load(file, parse_float=Decimal)


def expect_kept(climb, added):
    expected, repaired = load("plan.json"), load("out.json")
    for line in expected["lines"]:
        for photo in line["photos"]:
            photo["altitude"] += climb
    names = [photo["name"] for line in repaired["lines"] for photo in line["photos"]]
    assert [name for name in names if name in added] == list(added)
    for line in repaired["lines"]:
        line["photos"] = [photo for photo in line["photos"] if photo["name"] not in added]
    assert repaired == expected


def warnings_for(name, added, heights):
    """The lines that the report should have about the plan in this file."""
    warnings = []
    for photo in (photo for line in load(name)["lines"] for photo in line["photos"] if photo["name"] in added):
        x, y = Decimal(photo["east"] - WEST) / 2, CELLS - Decimal(photo["north"] - SOUTH) / 2
        rows, columns = ({math.floor(at), math.ceil(at) - 1} - {-1, CELLS} for at in (y, x))
        if not (0 <= x <= CELLS and 0 <= y <= CELLS):
            warnings.append(f"Warning: {photo['name']} is over ground of unknown height.")
        elif photo["altitude"] - max(Decimal(str(heights[row][column])) for row in rows for column in columns) < 30:
            warnings.append(f"Warning: {photo['name']} is less than 30 m above the ground.")
    return warnings


def expect_rounded(exact, heights, added, unrounded):
    """Writes whole.json, and compares it with out.json. Returns how many were rounded the other way."""
    result = run("--repair", "whole.json", "--max-climb", "10000", "--whole-meters")

    expected, rounded = load("out.json"), load("whole.json")
    listed, not_nearest, with_decimals = [], 0, 0
    for exact_line, line in zip(expected["lines"], rounded["lines"]):
        for place, photo in zip(exact_line["photos"], line["photos"]):
            if place["name"] in added:
                numbers = {key: photo[key] for key in ("east", "north", "altitude")}
                moved = max(abs(number - place[key]) for key, number in numbers.items())
                is_whole = all(type(number) is int for number in numbers.values())
                assert moved <= (1 if is_whole else 0), photo
                with_decimals += not is_whole
                not_nearest += moved > 0.5
                place.update(numbers)
                listed.append("  {name} at east {east}, north {north}, altitude {altitude}".format(**photo))
    assert rounded == expected
    assert with_decimals == unrounded, with_decimals
    if unrounded:
        listed.append(f"{unrounded} photographs are left unrounded, so that the plan passes.")
    listed += warnings_for("whole.json", added, heights)

    lines = [line for line in exact.stdout.splitlines() if not line.startswith("Warning: ")]
    assert result.returncode == 1
    assert result.stdout.splitlines() == lines[: -2 - len(added)] + listed + [lines[-2], "Wrote whole.json."]
    print(f"  In whole meters it took {result.seconds:.1f} s, and {not_nearest} were rounded the other way")
    assert result.seconds < 5 * exact.seconds
    return not_nearest


def repair(name, peak, required, north_of=0, unrounded=0):
    """Flies about 30 m over a plain, between lone peaks.

    Returns the climb, the number added, and how many of those are rounded the other way.
    """
    rng = random.Random(name)
    heights = [[0] * CELLS for _ in range(CELLS)]
    for at in rng.sample(range(CELLS * CELLS // 2), CELLS * CELLS // 30):
        heights[at // CELLS * 2][at % CELLS] = peak(rng)
    write_terrain(heights, 2)

    xs, ys = range(0, SIDE + 1, 6), range(north_of + 1, SIDE + 2, 20)
    write_plan(square(0, SIDE), required, flight_lines(xs, ys, altitude=lambda x, y: rng.uniform(30, 31)))

    plain = run()
    report = plain.stdout
    result = run("--repair", "out.json", "--max-climb", "10000")
    assert result.returncode == 1 and result.stdout.startswith(report + "\n== Repair ==\n\n"), (name, result)

    thin = re.search(r"FAIL +([\d,]+) of", report)[1]
    first, *rest = result.stdout.split("== Repair ==\n\n")[1].splitlines()
    print(f"{name}: {thin} thin. {first} It took {result.seconds:.1f} s, and the report alone {plain.seconds:.1f} s")
    assert int(thin.replace(",", "")) >= 12_000, name
    assert result.seconds < 40 * plain.seconds, name
    if not rest:
        assert not os.path.exists("out.json")
        return None

    climb, added = int(first.split()[1]), dict.fromkeys(line.split()[0] for line in rest if line.startswith("  "))
    expect_kept(climb, added)
    assert rest[len(added) : -2] == warnings_for("out.json", added, heights), name
    not_nearest = expect_rounded(result, heights, added, unrounded)
    for written in ("out.json", "whole.json"):
        os.replace(written, "plan.json")
        # From high up, every frame has most of the cells, and a whole survey takes too long for a test.
        assert climb > 100 or run().returncode == 0, (name, written)
    return climb, len(added), not_nearest


climb, added, _ = repair("low peaks", lambda rng: 20, required=3)
assert climb > 0 and added > 1000, (climb, added)

# The nearest meters would leave 51 cells thin, and 3 photographs have no whole meters that will do.
_, added, not_nearest = repair("uneven peaks", lambda rng: round(rng.uniform(10, 20), 2), required=3, unrounded=3)
assert 0 < not_nearest < added / 2, (added, not_nearest)

climb, added, _ = repair("a thin plain", lambda rng: 0, required=8)
assert added > 10_000, (climb, added)

climb, _, _ = repair("peaks of every height", lambda rng: rng.randrange(30, 8000), required=3)
assert climb > 7000, climb

climb, _, _ = repair("a strip that wasn't flown", lambda rng: 0, required=100, north_of=200)
assert climb > 300, climb

assert repair("more than all the places", lambda rng: 20, required=100_000) is None
