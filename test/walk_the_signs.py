#!/usr/bin/env python3
"""Runs the built program on generated parks, and checks the printed report as a hiker would."""
import os
import random
import re
import subprocess
from decimal import Decimal

STEP = Decimal("0.25")


def make_park(side, destination_count):
    """A grid with gaps, measured in tenths, so that routes tie and some segments are tiny."""
    rng = random.Random(side)
    count = side * side
    ends = [(post, post + 1) for post in range(count) if (post + 1) % side]
    ends += [(post, post + side) for post in range(count - side)
             if post % side == 0 or rng.random() < 0.3]
    measured = {(f"P{a}", f"P{b}"): Decimal(rng.randint(1, 15)) / 10 for a, b in ends}
    return measured, [f"P{post}" for post in rng.sample(range(count), destination_count)]


def run(lines):
    """Returns the exit code, and each section of the report as rows of cells."""
    done = subprocess.run([os.environ["PROGRAM"]], input="\n".join(lines), text=True,
                          capture_output=True)
    assert done.stderr == "", done.stderr
    sections = {}
    for section in done.stdout.split("\n\n"):
        title, *rows = section.splitlines()
        sections[title] = [re.split("  +", row.strip()) for row in rows]
    return done.returncode, sections


def miles(cell):
    return Decimal(cell.split()[0])


def read_signs(report):
    signs = {}
    for row in report["POST WORDING"]:
        if len(row) == 1:
            post = row[0]
        else:
            signs[post, row[0]] = (miles(row[1]), row[2].split()[1])
    return signs


def check(side, destination_count, fixed, percent, expected_code):
    measured, destinations = make_park(side, destination_count)
    lines = [f"step {STEP}", f"tolerance {fixed}, {percent}%"]
    lines += [f"segment {a}, {b}, {length}" for (a, b), length in measured.items()]
    lines += [f"destination {post}" for post in destinations]
    code, report = run(lines)

    segments = {frozenset((a, b)): (measured[a, b], miles(rounded))
                for a, b, _, rounded in report["SEGMENTS"][1:]}
    signs = read_signs(report)
    assert len(signs) == (side * side - 1) * destination_count

    outside = set()
    for (start, destination), (shown, _) in signs.items():
        post, remaining, walked = start, shown, 0
        while post != destination:
            distance, via = signs[post, destination]
            length, rounded = segments[frozenset((post, via))]
            assert distance == remaining and rounded > 0 and rounded % STEP == 0
            post, remaining, walked = via, remaining - rounded, walked + length
        assert remaining == 0
        if start in destinations:
            assert signs[destination, start][0] == shown
        if abs(shown - walked) > max(Decimal(fixed), walked * percent / 100):
            outside.add((start, destination))

    listed = report.get("SIGNS OUTSIDE THE PERMITTED ERROR", [])[1:]
    assert {(row[0], row[1]) for row in listed} == outside
    assert code == expected_code == (1 if outside else 0)

    # The ranger puts up the new signs, and runs the command again.
    if not outside:
        for post, _, _, new_sign in report["REPLACEMENT LIST"][1:]:
            destination, distance, _, _, via = new_sign.split()
            lines.append(f"sign {post}, {destination}, {distance}, via {via}")
        code, report = run(lines)
        assert code == 0 and read_signs(report) == signs
        assert report["REPLACEMENT LIST"] == [["Nothing needs changing."]]
        assert "CONTRADICTIONS IN THE EXISTING SIGNS" not in report


check(side=8, destination_count=8, fixed="0.1", percent=2, expected_code=1)
check(side=30, destination_count=30, fixed="0.5", percent=10, expected_code=0)
