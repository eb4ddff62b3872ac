"""The older overlap checker, which treats the ground as flat.

usage: python3 flat_overlap.py PLAN HEIGHT...

It averages the ground heights, works out how much ground a photograph covers at that level, and
compares that with the distances between photographs and between flight lines.
"""

import json
import math
import statistics
import sys
from dataclasses import dataclass
from itertools import pairwise

# In percent. A plan may ask for others.
DEFAULT_FORWARD_OVERLAP = 60
DEFAULT_SIDE_OVERLAP = 30


@dataclass
class Result:
    average_ground: float
    # The least overlaps, in percent, or None if the plan has no pair to measure.
    forward_overlap: float | None
    side_overlap: float | None
    approved: bool


def overlap(spacing, sensor_mm, focal_length_mm, height_above_ground):
    """The percentage that two footprints share, when their centers are `spacing` meters apart."""
    footprint = height_above_ground * sensor_mm / focal_length_mm
    if footprint <= spacing:
        return 0.0
    # Rounding keeps a plan that was laid out at exactly 60% from coming to 59.99999999999999%.
    return round(100 * (1 - spacing / footprint), 6)


def forward_overlaps(camera, line, ground):
    for first, second in pairwise(line["photos"]):
        spacing = math.hypot(second["east"] - first["east"], second["north"] - first["north"])
        height = (first["altitude"] + second["altitude"]) / 2 - ground
        yield overlap(spacing, camera["sensor_along_mm"], camera["focal_length_mm"], height)


def line_average(line, field):
    return statistics.fmean(photo[field] for photo in line["photos"])


def side_overlap(camera, first, second, ground):
    """The overlap of two parallel lines, measured at right angles to the first."""
    east = line_average(second, "east") - line_average(first, "east")
    north = line_average(second, "north") - line_average(first, "north")
    heading = math.radians(first["heading"])
    spacing = abs(east * math.cos(heading) - north * math.sin(heading))
    height = (line_average(first, "altitude") + line_average(second, "altitude")) / 2 - ground
    return overlap(spacing, camera["sensor_across_mm"], camera["focal_length_mm"], height)


def check(plan, ground_heights):
    """Judges a plan, as read from its JSON file. Its lines must be listed in order across the site."""
    ground = statistics.fmean(ground_heights)
    camera = plan["camera"]
    lines = [line for line in plan["lines"] if line["photos"]]
    forward = min((each for line in lines for each in forward_overlaps(camera, line, ground)), default=None)
    side = min((side_overlap(camera, *pair, ground) for pair in pairwise(lines)), default=None)

    has_forward = forward is not None and forward >= plan.get("forward_overlap", DEFAULT_FORWARD_OVERLAP)
    # A single line has no neighbor to overlap.
    has_side = side is None or side >= plan.get("side_overlap", DEFAULT_SIDE_OVERLAP)
    return Result(ground, forward, side, has_forward and has_side)


def main(arguments):
    if len(arguments) < 2:
        print("usage: python3 flat_overlap.py PLAN HEIGHT...", file=sys.stderr)
        return 2

    with open(arguments[0], encoding="utf-8") as file:
        result = check(json.load(file), [float(height) for height in arguments[1:]])

    print(f"average ground {result.average_ground:z.1f} m")
    for name, percent in [("forward", result.forward_overlap), ("side", result.side_overlap)]:
        if percent is not None:
            print(f"{name} overlap {percent:.1f}%")
    print("approved" if result.approved else "rejected")
    return 0 if result.approved else 1


if __name__ == "__main__":
    sys.exit(main(sys.argv[1:]))
