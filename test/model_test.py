#!/usr/bin/env python3
"""Compares the built program's maps with a slow model, which uses floats and trigonometry."""

import math
import random
import sys
from fractions import Fraction
from itertools import combinations, pairwise

sys.dont_write_bytecode = True
from inputs import CAMERA, SOUTH, WEST, run, write_plan, write_terrain

ROWS, COLUMNS, CELL, HOLE = 14, 19, 12.5, -9999


def shows(photo, heading, east, north, height):
    """Projects the spot onto the sensor."""
    depth = photo["altitude"] - height
    if depth <= 0:
        return False
    east, north = east - photo["east"], north - photo["north"]
    radius_mm = math.hypot(east, north) * CAMERA.focal_length_mm / depth
    angle = math.atan2(east, north) - math.radians(heading)
    return (
        abs(radius_mm * math.cos(angle)) <= CAMERA.sensor_along_mm / 2
        and abs(radius_mm * math.sin(angle)) <= CAMERA.sensor_across_mm / 2
    )


def symbol(lines, required, row, column, height):
    if height == HOLE:
        return "?"
    corners = [(WEST + (column + x) * CELL, SOUTH + (ROWS - row - y) * CELL) for x in (0, 1) for y in (0, 1)]
    count = sum(
        all(shows(photo, line["heading"], east, north, height) for east, north in corners)
        for line in lines
        for photo in line["photos"]
    )
    return "." if count >= required else str(count)


def random_line(rng, name):
    photos = [
        {
            "name": f"{name}{number}",
            "east": WEST + rng.uniform(-60, 300),
            "north": SOUTH + rng.uniform(-60, 240),
            "altitude": rng.uniform(50, 700),
        }
        for number in range(rng.randrange(12))
    ]
    return {"heading": rng.uniform(-360, 360), "photos": photos}


def ground_under(photo, heights):
    """The height of the highest known cell that the camera is over or touches."""
    x, y = (photo["east"] - WEST) / CELL, ROWS - (photo["north"] - SOUTH) / CELL
    under = [
        heights[row][column]
        for row in range(ROWS)
        for column in range(COLUMNS)
        if row <= y <= row + 1 and column <= x <= column + 1 and heights[row][column] != HOLE
    ]
    return max(under, default=-math.inf)


def expect_refusal(seed, result, buried, heights):
    first = buried[0]
    assert result.returncode == 2 and result.stdout == "", (seed, result)
    assert f": {first['name']} is at altitude {round(first['altitude'], 3):g} m" in result.stderr, (seed, result)
    assert f" {ground_under(first, heights):g} m high" in result.stderr, (seed, result)
    assert f" has {len(buried)} photograph" in result.stderr, (seed, result)


def midpoints(values, end):
    return [(low + high) / 2 for low, high in pairwise(sorted({value for value in values if 0 <= value <= end}))]


def cells_inside(outline):
    """Finds the cells with some area inside an outline, whose corners are in cells from the southwest.

    The edges and the grid cut the ground into pieces that are wholly inside or outside. This tries a
    spot in each, in exact fractions, and counts the edges that pass to the north of it.
    """
    edges = [
        (x1, x2, (y2 - y1) / (x2 - x1), y1 - x1 * (y2 - y1) / (x2 - x1))
        for (x1, y1), (x2, y2) in pairwise(outline + outline[:1])
        if x1 != x2
    ]
    slants = [(slope, start) for _, _, slope, start in edges] + [(0, Fraction(y)) for y in range(ROWS + 1)]
    crossings = [(b2 - b1) / (a1 - a2) for (a1, b1), (a2, b2) in combinations(slants, 2) if a1 != a2]
    inside = set()
    for x in midpoints(crossings + [x for x, _ in outline] + [Fraction(x) for x in range(COLUMNS + 1)], COLUMNS):
        over = [(slope * x + start, 1 if x1 < x2 else -1) for x1, x2, slope, start in edges if (x1 < x) != (x2 < x)]
        for y in midpoints([y for y, _ in over] + [Fraction(y) for y in range(ROWS + 1)], ROWS):
            if sum(way for north, way in over if north > y) != 0:
                inside.add((ROWS - 1 - math.floor(y), math.floor(x)))
    return inside


def random_outline(rng):
    """It may cross itself, run along the grid's lines, and double back in whole or in part."""
    parts = rng.choice([1, 2, 100])

    def corner():
        return Fraction(rng.randint(0, COLUMNS * parts), parts), Fraction(rng.randint(0, ROWS * parts), parts)

    outline = [corner() for _ in range(rng.randint(2, 6))]
    for _ in range(rng.randint(len(outline) < 3, 2)):
        at = rng.randrange(len(outline))
        (x, y), (tip_x, tip_y) = outline[at], corner()
        outline[at + 1 : at + 1] = [(tip_x, tip_y), ((x + tip_x) / 2, (y + tip_y) / 2), (x, y)][: rng.randint(2, 3)]
    return outline


def draw(marks, size):
    """Each square shows the worst of its cells."""
    rows, columns = (range(min(places), max(places) + 1) for places in zip(*marks))
    step = math.ceil(max(len(rows), len(columns)) / size)

    def square(top, left):
        cells = (marks.get((top + y, left + x), " ") for y in range(step) for x in range(step))
        return min(cells, key="?0123456789. ".index)

    return "\n".join(" ".join(square(top, left) for left in columns[::step]).rstrip() for top in rows[::step])


def check(seed, outline, size):
    """Compares the answers on a random flight, and returns the exit code."""
    rng = random.Random(seed)
    heights = [[round(rng.uniform(-40, 120), 2) for _ in range(COLUMNS)] for _ in range(ROWS)]
    if seed % 5 == 0:
        heights[rng.randrange(ROWS)][rng.randrange(COLUMNS)] = HOLE
    lines = [random_line(rng, name) for name in "abc"]
    required = rng.randint(1, 9)
    write_terrain(heights, CELL)

    def fly():
        write_plan([[WEST + x * CELL, SOUTH + y * CELL] for x, y in outline], required, lines)
        return run("--gaps", "0", "--map-size", str(size))

    result = fly()
    inside = cells_inside(outline)
    if not inside:
        assert result.returncode == 2 and "has no ground inside it" in result.stderr, (seed, result)
        return result.returncode

    # A flight that's refused goes again, with those cameras just above the ground.
    buried = [photo for line in lines for photo in line["photos"] if photo["altitude"] <= ground_under(photo, heights)]
    if buried:
        expect_refusal(seed, result, buried, heights)
        refused.append(seed)
        for photo in buried:
            photo["altitude"] = ground_under(photo, heights) + 0.001
        result = fly()

    marks = {(row, column): symbol(lines, required, row, column, heights[row][column]) for row, column in inside}
    thin = sum(mark != "." for mark in marks.values())
    assert result.returncode == int(thin > 0), (seed, result)
    assert f" {thin} of {len(marks)}\n" in result.stdout, (seed, result)
    assert thin == 0 or f"==\n\n{draw(marks, size)}\n\n" in result.stdout, (seed, result)
    return result.returncode


refused = []
whole_grid = [(Fraction(x), Fraction(y)) for x, y in [(0, 0), (COLUMNS, 0), (COLUMNS, ROWS), (0, ROWS)]]
assert len(cells_inside(whole_grid)) == ROWS * COLUMNS
exit_codes = {check(seed, whole_grid, size=48) for seed in range(60)}
assert exit_codes == {0, 1}, "the cases should include a pass and a failure"

shapes = random.Random("outlines")
exit_codes = {check(seed, random_outline(shapes), shapes.choice([3, 7, 48, 48])) for seed in range(60, 180)}
assert exit_codes == {0, 1, 2}, "the cases should also include an outline with nothing inside"
assert refused, "and a camera in the ground"
