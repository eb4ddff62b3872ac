#!/usr/bin/env python3
"""Rounds a repair that has so little to spare that thousands of its photographs keep their decimals.

That should take only a few times as long as the repair itself. The argument is the number of cells on
a side.
"""

import os
import random
import re
import sys

sys.dont_write_bytecode = True
from inputs import CAMERA, SOUTH, WEST, processor_seconds, run, write_plan, write_terrain

CELLS = int(sys.argv[1]) if len(sys.argv) > 1 else 1000
SIDE = CELLS * 3 // 10

# Each frame is about 2 m long and 7 m wide, so a meter's climb hardly makes up for a move.
CAMERA.update(focal_length_mm=40, sensor_along_mm=2, sensor_across_mm=6)
rng = random.Random("tight")
write_terrain([[0] * CELLS] * CELLS, 0.3)
lines = [
    {
        "heading": 90,
        "photos": [
            {
                "name": f"{y}:{x}",
                "east": WEST + x + rng.uniform(0, 1),
                "north": SOUTH + y,
                "altitude": rng.uniform(47, 50),
            }
            for x in range(-8, SIDE + 8, 8)
        ],
    }
    for y in range(-3, SIDE + 6, 3)
]
write_plan([[WEST + x, SOUTH + y] for x, y in [(0, 0), (SIDE, 0), (SIDE, SIDE), (0, SIDE)]], 2, lines)

started = processor_seconds()
run("--repair", "out.json")
between = processor_seconds()
report = run("--repair", "whole.json", "--whole-meters").stdout
seconds, exact_seconds = processor_seconds() - between, between - started

unrounded = re.search(r"([\d,]+) photographs are left unrounded", report)[1]
print(f"{unrounded} are left unrounded. It took {seconds:.1f} s, and the repair alone {exact_seconds:.1f} s")
assert int(unrounded.replace(",", "")) > 1000
assert seconds < 8 * exact_seconds

os.replace("whole.json", "plan.json")
assert run().returncode == 0
