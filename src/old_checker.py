"""The Python side of old_checker.stet."""

import json

import flat_overlap
from stet import FlatResult


def check(plan_json: str, ground_heights: list[float]) -> FlatResult:
    # Some Windows editors begin a file with a byte-order mark, which Python's json refuses.
    plan = json.loads(plan_json.removeprefix("\ufeff"))
    result = flat_overlap.check(plan, ground_heights)
    return FlatResult(
        average_ground=result.average_ground,
        forward_overlap=result.forward_overlap,
        side_overlap=result.side_overlap,
        is_approved=result.approved,
    )
