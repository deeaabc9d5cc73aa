#!/usr/bin/env python3
"""Puts up part of the plan of a large park where most routes tie, and runs the command again."""
import random

from parks import read_signs, run, sign_lines


def equal_grid(side, spacing):
    count = side * side
    lines = ["step 1"]
    lines += [f"segment P{post}, P{post + 1}, 1" for post in range(count) if (post + 1) % side]
    lines += [f"segment P{post}, P{post + side}, 1" for post in range(count - side)]
    return lines + [f"destination P{post}" for post in range(0, count, spacing)]


def plan_of(lines):
    return [ends + sign for ends, sign in read_signs(run(lines)[1]).items()]


def expect_all_kept(lines, signs):
    code, report = run(lines + sign_lines(signs))
    work = report["SUMMARY"][2][0]
    assert work.startswith(f"Keep {len(signs):,}, replace 0, remove 0,"), work
    assert code == 0 and "CONTRADICTIONS IN THE EXISTING SIGNS" not in report


park = equal_grid(20, 13)
expect_all_kept(park, plan_of(park)[::9])

# Ties go by the order of the segments, so this is a plan that the park wouldn't get by itself.
expect_all_kept(park, plan_of(random.Random(1).sample(park, len(park)))[::9])
