"""Builds the scripts' surveys, writes their files, and times the built program on them."""

import json
import os
import resource
import subprocess
from collections import namedtuple

Camera = namedtuple("Camera", "focal_length_mm sensor_along_mm sensor_across_mm")

# `seconds` is processor time, since the machine may be busy with other tests.
Result = namedtuple("Result", "returncode stdout stderr seconds")

# Where the grids' southwest corner is. The numbers are as large as real UTM coordinates. Below, x and y
# are meters east and north of it.
WEST, SOUTH = 430_000, 5_210_000
CAMERA = Camera(focal_length_mm=35, sensor_along_mm=24, sensor_across_mm=35.9)


def square(low, high):
    """The boundary within which x and y both go from `low` to `high`."""
    return [[WEST + x, SOUTH + y] for x, y in [(low, low), (high, low), (high, high), (low, high)]]


def flight_lines(xs, ys, altitude, drift=lambda: 0):
    """A line that runs east at each y, with a photograph `drift()` east of each x, at `altitude(x, y)`."""

    def photo(x, y):
        return {"name": f"{y}:{x}", "east": WEST + x + drift(), "north": SOUTH + y, "altitude": altitude(x, y)}

    return [{"heading": 90, "photos": [photo(x, y) for x in xs]} for y in ys]


def write_terrain(rows, cell_size):
    with open("terrain.asc", "w") as file:
        file.write(f"ncols {len(rows[0])}\nnrows {len(rows)}\ncellsize {cell_size}\n")
        file.write(f"xllcorner {WEST}\nyllcorner {SOUTH}\n")
        for row in rows:
            file.write(" ".join(map(str, row)) + "\n")


def write_plan(boundary, required_photos, lines, camera=CAMERA):
    plan = {"camera": camera._asdict(), "boundary": boundary, "required_photos": required_photos, "lines": lines}
    with open("plan.json", "w") as file:
        json.dump(plan, file)


def run(*options):
    command = [os.environ["PROGRAM"], "terrain.asc", "plan.json", *options]
    started = _processor_seconds()
    process = subprocess.run(command, capture_output=True, text=True)
    return Result(process.returncode, process.stdout, process.stderr, _processor_seconds() - started)


def _processor_seconds():
    usage = resource.getrusage(resource.RUSAGE_CHILDREN)
    return usage.ru_utime + usage.ru_stime
