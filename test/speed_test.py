#!/usr/bin/env python3
"""Checks that a survey over rough ground takes about as long as one of the same size over a plain.

Each has a million cells of 2 m, and 4,000 photographs from 100 m above the ground.
"""

import math
import random
import sys

sys.dont_write_bytecode = True
from inputs import flight_lines, run, square, write_plan, write_terrain

SIDE = 2000


def survey(ground, *options):
    """Flies over `ground`, which takes meters east and north."""
    centers = range(1, SIDE, 2)
    write_terrain([[round(ground(east, north), 1) for east in centers] for north in reversed(centers)], 2)
    lines = flight_lines(range(3, SIDE, 20), range(0, SIDE, 50), altitude=lambda x, y: ground(x, y) + 100)
    write_plan(square(100, SIDE - 100), 2, lines)
    return run(*options)


plain = survey(lambda east, north: 2000)


def check(name, ground, exit_code, *options):
    result = survey(ground, *options)
    times = f"{name} took {result.seconds:.1f} s, and the plain {plain.seconds:.1f} s"
    print(times)
    assert result.returncode == exit_code, (name, result)
    assert result.seconds < 8 * plain.seconds, times
    return result


check("a mountainside", lambda east, north: 1000 + 0.7 * east, exit_code=0)

# Low ground mustn't slow the photographs that are far from it, whatever its shape and place.
rng = random.Random("low ground")
for shape, drop in [
    ("a pit", lambda ahead, right: 2000 * (math.hypot(ahead, right) < 3)),
    ("a gorge", lambda ahead, right: 2000 * (abs(ahead) < 3)),
    ("a slope", lambda ahead, right: 0.7 * ahead),
    ("a bowl", lambda ahead, right: -0.7 * math.hypot(ahead, right)),
]:
    # The low point is by the grid's southern edge, and a gorge runs along it, outside the boundary.
    x, y = rng.uniform(0, SIDE), rng.uniform(10, 40)
    turn = rng.uniform(0, math.tau) if shape == "a slope" else 0
    sin, cos = math.sin(turn), math.cos(turn)

    def ground(east, north):
        return 2000 - drop((east - x) * sin + (north - y) * cos, (east - x) * cos - (north - y) * sin)

    check(shape, ground, exit_code=0)

# Lone peaks make thousands of gaps, and the report offers to list them all. The frames beside a gap
# are near if the peak is low, and farther if it's up at the camera or beyond. The cameras pass between
# the peaks.
for height in [85, 100, 500]:
    peaks = {(rng.randrange(101, 1900, 4), rng.randrange(101, 1900, 4)) for _ in range(8000)}

    def ground(east, north):
        return 2000 + height * ((east, north) in peaks)

    result = check(f"peaks of {height} m", ground, 1, "--gaps", "10000")
    assert result.stdout.count("\nGap ") == len(peaks)
