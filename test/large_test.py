#!/usr/bin/env python3
"""Runs a large survey: 2 m cells, a boundary of 5,000 corners and a ridge from south to north.

The argument is the number of cells on a side. The default gives 4 million, and 4,410 photographs.
"""

import math
import sys

sys.dont_write_bytecode = True
from inputs import SOUTH, WEST, flight_lines, run, write_plan, write_terrain

cells = int(sys.argv[1]) if len(sys.argv) > 1 else 2000
side = 2 * cells
middle = side / 2

profile = [round(100 + 90 * math.exp(-(((2 * column + 1 - middle) / 60) ** 2)), 2) for column in range(cells)]
write_terrain([profile] * cells, 2)

angles = [math.tau * corner / 5000 for corner in range(5000)]
radius = middle - 100
boundary = [[WEST + middle + radius * math.cos(a), SOUTH + middle + radius * math.sin(a)] for a in angles]
lines = flight_lines(range(0, side, 41), range(0, side, 90), altitude=lambda x, y: 260)
write_plan(boundary, 2, lines)

result = run()
print(f"{result.stdout}took {result.seconds:.1f} s")
assert result.returncode == 1, result
assert "plan.json was approved on flat ground, but leaves gaps." in result.stdout

# Every thin square of the map is on the ridge, and the ridge is thin from end to end.
rows = result.stdout.split("\n\n")[3].split("\n")
assert len(rows) == 48
for row in rows:
    thin = [column for column, mark in enumerate(row[::2]) if mark.isdigit()]
    assert thin and all(22 <= column <= 25 for column in thin), row
