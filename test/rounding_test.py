#!/usr/bin/env python3
"""Rounds a repair that has so little to spare that thousands of its photographs keep their decimals.

That should take only a few times as long as the repair itself. The argument is the number of cells on
a side.
"""

import os
import random
import re
import sys

sys.dont_write_bytecode = True
from inputs import Camera, flight_lines, run, square, write_plan, write_terrain

CELLS = int(sys.argv[1]) if len(sys.argv) > 1 else 1000
SIDE = CELLS * 3 // 10

# Each frame is about 2 m long and 7 m wide, so a meter's climb hardly makes up for a move.
camera = Camera(focal_length_mm=40, sensor_along_mm=2, sensor_across_mm=6)
rng = random.Random("tight")
write_terrain([[0] * CELLS] * CELLS, 0.3)
lines = flight_lines(
    range(-8, SIDE + 8, 8),
    range(-3, SIDE + 6, 3),
    altitude=lambda x, y: rng.uniform(47, 50),
    drift=lambda: rng.uniform(0, 1),
)
write_plan(square(0, SIDE), 2, lines, camera)

exact = run("--repair", "out.json")
whole = run("--repair", "whole.json", "--whole-meters")

unrounded = re.search(r"([\d,]+) photographs are left unrounded", whole.stdout)[1]
print(f"{unrounded} are left unrounded. It took {whole.seconds:.1f} s, and the repair alone {exact.seconds:.1f} s")
assert int(unrounded.replace(",", "")) > 1000
assert whole.seconds < 8 * exact.seconds

os.replace("whole.json", "plan.json")
assert run().returncode == 0
