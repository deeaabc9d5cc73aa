#!/usr/bin/env python3
"""Adds a nearest line to a park of 900 posts, each of which shows all 25 destinations today.

Once the printed plan is up, a budget of 0 has to leave it alone.
"""
import random
from collections import defaultdict
from decimal import Decimal

from parks import STEP, grid, park_lines, pick_posts, read_signs, run, shortest_routes, sign_lines

NEAREST, SIDE = 3, 30

# It's measured in tenths, so that both routes and destinations tie.
rng = random.Random(1)
measured = {ends: Decimal(rng.randint(3, 15)) / 10 for ends in grid(rng, SIDE)}
destinations = pick_posts(rng, SIDE, 25)
lines = park_lines(measured, destinations, "0.5", 10) + ["price 40, visit 120"]

existing, ranking = [], defaultdict(list)
for line, destination in enumerate(destinations):
    for post, (distance, via, _) in shortest_routes(measured, destination).items():
        existing.append((post, destination, round(distance / STEP) * STEP, via))
        ranking[post].append((distance, line, destination))

lines.append(f"nearest {NEAREST}")
code, report = run(lines + sign_lines(existing))
signs = read_signs(report)
assert code == 0

# The signs are just those that a hiker passes on the way to each post's nearest destinations.
passed = set()
for start, places in ranking.items():
    for *_, destination in sorted(places)[:NEAREST]:
        post = start
        while post != destination:
            passed.add((post, destination))
            post = signs[post, destination][1]
assert signs.keys() == passed and len(passed) > NEAREST * SIDE * SIDE

jobs = report["REPLACEMENT LIST"][1:]
removed = [(post, old.split()[0], why) for post, work, old, _, why in jobs if work == "remove"]
assert sorted(removed) == sorted(
    (*sign[:2], "not among the nearest") for sign in existing if sign[:2] not in signs)
cost = 40 * (len(jobs) - len(removed)) + 120 * SIDE * SIDE
assert report["SUMMARY"][3][0].startswith(f"Cost {cost:,.2f},")

standing = sign_lines(ends + sign for ends, sign in signs.items())
_, later = run(lines + standing + ["budget 0"])
assert read_signs(later) == signs and later["REPLACEMENT LIST"] == [["Nothing needs changing."]]
assert "CONTRADICTIONS IN THE EXISTING SIGNS" not in later
