#!/usr/bin/env python3
"""Runs the built program on generated parks, and checks the printed report as a hiker would."""
import random
from decimal import Decimal

from parks import STEP, grid, miles, park_lines, pick_posts, read_signs, run


def make_park(side, destination_count):
    """It's measured in tenths, so that routes tie and some segments are tiny."""
    rng = random.Random(side)
    measured = {ends: Decimal(rng.randint(1, 15)) / 10 for ends in grid(rng, side)}
    return measured, pick_posts(rng, side, destination_count)


def check(side, destination_count, fixed, percent, expected_code):
    measured, destinations = make_park(side, destination_count)
    lines = park_lines(measured, destinations, fixed, percent)
    code, report = run(lines)

    segments = {frozenset((a, b)): (measured[a, b], miles(rounded))
                for a, b, _, rounded in report["SEGMENTS"][1:]}
    signs = read_signs(report)
    assert len(signs) == (side * side - 1) * destination_count

    outside = set()
    for (start, destination), (shown, _) in signs.items():
        post, remaining, walked = start, shown, 0
        while post != destination:
            distance, via = signs[post, destination]
            length, rounded = segments[frozenset((post, via))]
            assert distance == remaining and rounded > 0 and rounded % STEP == 0
            post, remaining, walked = via, remaining - rounded, walked + length
        assert remaining == 0
        if start in destinations:
            assert signs[destination, start][0] == shown
        if abs(shown - walked) > max(Decimal(fixed), walked * percent / 100):
            outside.add((start, destination))

    listed = report.get("SIGNS OUTSIDE THE PERMITTED ERROR", [])[1:]
    assert {(row[0], row[1]) for row in listed} == outside
    assert code == expected_code == (1 if outside else 0)

    # The ranger puts up the new signs, and runs the command again.
    if not outside:
        for post, _, _, new_sign in report["REPLACEMENT LIST"][1:]:
            destination, distance, _, _, via = new_sign.split()
            lines.append(f"sign {post}, {destination}, {distance}, via {via}")
        code, report = run(lines)
        assert code == 0 and read_signs(report) == signs
        assert report["REPLACEMENT LIST"] == [["Nothing needs changing."]]
        assert "CONTRADICTIONS IN THE EXISTING SIGNS" not in report


check(side=8, destination_count=8, fixed="0.1", percent=2, expected_code=1)
check(side=30, destination_count=30, fixed="0.5", percent=10, expected_code=0)
