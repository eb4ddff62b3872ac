"""Writes input files for the scripts, and runs the built program on them."""

import json
import os
import resource
import subprocess

# Where the grids' southwest corner is. The numbers are as large as real UTM coordinates.
WEST, SOUTH = 430_000, 5_210_000
CAMERA = {"focal_length_mm": 35, "sensor_along_mm": 24, "sensor_across_mm": 35.9}


def write_terrain(rows, cell_size):
    with open("terrain.asc", "w") as file:
        file.write(f"ncols {len(rows[0])}\nnrows {len(rows)}\ncellsize {cell_size}\n")
        file.write(f"xllcorner {WEST}\nyllcorner {SOUTH}\n")
        for row in rows:
            file.write(" ".join(map(str, row)) + "\n")


def write_plan(boundary, required_photos, lines):
    plan = {"camera": CAMERA, "boundary": boundary, "required_photos": required_photos, "lines": lines}
    with open("plan.json", "w") as file:
        json.dump(plan, file)


def run(*options):
    command = [os.environ["PROGRAM"], "terrain.asc", "plan.json", *options]
    return subprocess.run(command, capture_output=True, text=True)


def processor_seconds():
    usage = resource.getrusage(resource.RUSAGE_CHILDREN)
    return usage.ru_utime + usage.ru_stime
