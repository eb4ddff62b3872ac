#!/usr/bin/env python3
"""Tests the older checker by itself."""

import io
import sys
import unittest
from contextlib import redirect_stdout
from pathlib import Path

PROJECT = Path(__file__).resolve().parent.parent

sys.dont_write_bytecode = True
sys.path.insert(0, str(PROJECT / "legacy"))

from flat_overlap import Result, check, main

# From 1,000 m above the ground, a photograph is 500 m along the line and 1,000 m across it.
CAMERA = {"focal_length_mm": 40, "sensor_along_mm": 20, "sensor_across_mm": 40}


def line(east, norths, heading=0):
    photos = [{"east": east, "north": north, "altitude": 1200} for north in norths]
    return {"heading": heading, "photos": photos}


def plan(*lines, **options):
    return {"camera": CAMERA, "lines": list(lines), **options}


class FlatOverlap(unittest.TestCase):
    def test_exactly_the_required_overlaps_are_approved(self):
        lines = line(0, [0, 200, 400]), line(700, [450, 250, 50], heading=180)
        self.assertEqual(check(plan(*lines), [200]), Result(200, 60, 30, True))

    def test_only_the_average_height_matters(self):
        flight = plan(line(0, [0, 200]))
        self.assertEqual(check(flight, [0, 0, 0, 800]), Result(200, 60, None, True))

    def test_the_widest_step_decides(self):
        self.assertEqual(check(plan(line(0, [0, 100, 305])), [200]), Result(200, 59, None, False))

    def test_lines_too_far_apart_are_rejected(self):
        lines = line(0, [0, 200]), line(710, [0, 200])
        self.assertEqual(check(plan(*lines), [200]), Result(200, 60, 29, False))

    def test_a_plan_may_set_its_own_overlaps(self):
        lines = line(0, [0, 200]), line(710, [0, 200])
        self.assertTrue(check(plan(*lines, side_overlap=25), [200]).approved)
        self.assertFalse(check(plan(*lines, side_overlap=25, forward_overlap=80), [200]).approved)

    def test_ground_at_or_above_the_camera_has_no_overlap(self):
        for ground in [1200, 5000]:
            self.assertEqual(check(plan(line(0, [0, 0])), [ground]), Result(ground, 0, None, False))

    def test_a_plan_without_a_pair_of_photographs_is_rejected(self):
        for flight in [plan(), plan(line(0, [])), plan(line(0, [0]))]:
            self.assertEqual(check(flight, [200]), Result(200, None, None, False))

    def test_an_average_that_rounds_to_zero_has_no_minus_sign(self):
        with redirect_stdout(io.StringIO()) as output:
            main([str(PROJECT / "examples" / "original.json"), "-0.04"])
        self.assertEqual(output.getvalue().splitlines()[0], "average ground 0.0 m")


unittest.main()
