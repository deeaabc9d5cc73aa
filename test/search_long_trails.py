#!/usr/bin/env python3
"""Checks that long journeys stay accurate, on trails where a hand calculation would manage it.

If no segment is shorter than the step, each post's distance from one destination can be rounded to
the nearest step. Those signs are then within half a step, and on a trail with no forks, the
distance between any two posts is within a whole one.
"""
import random
from concurrent.futures import ThreadPoolExecutor
from decimal import Decimal

from parks import STEP, park_lines, run


def trail(post_count, reach, destination_count, permitted):
    """Each post joins one of the `reach` before it. The lines are in no particular order."""
    rng = random.Random(post_count)
    measured = {(f"P{rng.randint(max(0, post - reach), post - 1)}", f"P{post}"):
                STEP + Decimal(rng.randint(0, 200)) / 100 for post in range(1, post_count)}
    destinations = [f"P{post}" for post in rng.sample(range(post_count), destination_count)]
    lines = park_lines(measured, destinations, permitted, 0)
    rng.shuffle(lines)
    return lines


even_trail = ["step 1", "destination P0"]
even_trail += [f"segment P{post}, P{post + 1}, 1.4" for post in range(3000)]
parks = [
    even_trail,
    trail(1500, reach=1, destination_count=20, permitted=STEP),
    trail(2000, reach=1, destination_count=1, permitted=STEP / 2),
    trail(4000, reach=4, destination_count=1, permitted=STEP / 2),
]
with ThreadPoolExecutor(2) as pool:
    failures = [report["SUMMARY"][:2] for code, report in pool.map(run, parks) if code != 0]
assert not failures, failures
