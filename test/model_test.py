#!/usr/bin/env python3
"""Compares the built program's maps with a slow model, which uses floats and trigonometry."""

import math
import random
import sys

sys.dont_write_bytecode = True
from inputs import CAMERA, SOUTH, WEST, run, write_plan, write_terrain

ROWS, COLUMNS, CELL, HOLE = 14, 19, 12.5, -9999


def shows(photo, heading, east, north, height):
    """Projects the spot onto the sensor."""
    depth = photo["altitude"] - height
    if depth <= 0:
        return False
    east, north = east - photo["east"], north - photo["north"]
    radius_mm = math.hypot(east, north) * CAMERA["focal_length_mm"] / depth
    angle = math.atan2(east, north) - math.radians(heading)
    return (
        abs(radius_mm * math.cos(angle)) <= CAMERA["sensor_along_mm"] / 2
        and abs(radius_mm * math.sin(angle)) <= CAMERA["sensor_across_mm"] / 2
    )


def symbol(lines, required, row, column, height):
    if height == HOLE:
        return "?"
    corners = [(WEST + (column + x) * CELL, SOUTH + (ROWS - row - y) * CELL) for x in (0, 1) for y in (0, 1)]
    count = sum(
        all(shows(photo, line["heading"], east, north, height) for east, north in corners)
        for line in lines
        for photo in line["photos"]
    )
    return "." if count >= required else str(count)


def random_line(rng, name):
    photos = [
        {
            "name": f"{name}{number}",
            "east": WEST + rng.uniform(-60, 300),
            "north": SOUTH + rng.uniform(-60, 240),
            "altitude": rng.uniform(50, 700),
        }
        for number in range(rng.randrange(12))
    ]
    return {"heading": rng.uniform(-360, 360), "photos": photos}


east, north = WEST + COLUMNS * CELL, SOUTH + ROWS * CELL
boundary = [[WEST, SOUTH], [east, SOUTH], [east, north], [WEST, north]]
exit_codes = set()
for seed in range(60):
    rng = random.Random(seed)
    heights = [[round(rng.uniform(-40, 120), 2) for _ in range(COLUMNS)] for _ in range(ROWS)]
    if seed % 5 == 0:
        heights[rng.randrange(ROWS)][rng.randrange(COLUMNS)] = HOLE
    lines = [random_line(rng, name) for name in "abc"]
    required = rng.randint(1, 9)
    write_terrain(heights, CELL)
    write_plan(boundary, required, lines)

    expected = [
        " ".join(symbol(lines, required, row, column, height) for column, height in enumerate(cells))
        for row, cells in enumerate(heights)
    ]
    thin = sum(mark not in ". " for mark in "".join(expected))
    result = run("--gaps", "0")
    assert result.returncode == int(thin > 0), (seed, result)
    assert f" {thin} of {ROWS * COLUMNS}\n" in result.stdout, (seed, result)
    assert thin == 0 or "==\n\n" + "\n".join(expected) + "\n\n" in result.stdout, (seed, result)
    exit_codes.add(result.returncode)

assert exit_codes == {0, 1}, "the cases should include a pass and a failure"
