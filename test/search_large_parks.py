#!/usr/bin/env python3
"""Holds the whole search to a standard, on parks that are too large for it to settle.

Each park is built around a hidden rounding that leaves no sign outside the permitted error.
"""
import random
from concurrent.futures import ThreadPoolExecutor
from decimal import Decimal

from parks import STEP, grid, park_lines, pick_posts, read_signs, run, shortest_routes, sign_lines

PERCENT = 10
GAVE_UP = "This is the best rounding found. A higher --effort may find a better one."


class Park:
    """Three in ten of its signs are up already, and about one in seven of those is a step off."""

    def __init__(self, seed, side, destination_count):
        rng = random.Random(seed)
        hidden = {ends: STEP * rng.randint(2, 8) for ends in grid(rng, side)}

        # About a third of the hidden lengths aren't the nearest. Fine measurements rarely tie.
        measured = {ends: length + Decimal(rng.randint(-1800, 1800)) / 10_000
                    for ends, length in hidden.items()}
        destinations = pick_posts(rng, side, destination_count)

        # The permitted error is only as large as the hidden rounding needs.
        self.signs, self.lost_by_hidden, fixed = {}, 0, STEP
        for destination in destinations:
            shown = {destination: 0}
            for post, (distance, via, segment) in shortest_routes(measured, destination).items():
                shown[post] = shown[via] + hidden[segment]
                error = abs(shown[post] - distance)
                if error > distance * PERCENT / 100:
                    fixed = max(fixed, error)
                if rng.random() < 0.3:
                    slip = rng.choice([-STEP, STEP]) if rng.random() < 0.15 else 0
                    self.signs[post, destination] = (shown[post] + slip, via)
                    self.lost_by_hidden += slip != 0

        self.lines = park_lines(measured, destinations, fixed, PERCENT)
        self.lines += sign_lines(ends + sign for ends, sign in self.signs.items())

    def search(self, *options):
        """Returns the signs left outside, the signs lost, and the report's verdict."""
        _, report = run(self.lines, *options)
        planned = read_signs(report)
        outside = len(report.get("SIGNS OUTSIDE THE PERMITTED ERROR", [])[1:])
        lost = sum(planned[key] != sign for key, sign in self.signs.items())
        return outside, lost, report["SUMMARY"][-1][0]


# If a change finds this park's best at the usual effort, choose a harder one.
hard_park = Park(1, side=18, destination_count=4)
parks = [hard_park] + [Park(seed, side=10, destination_count=6) for seed in range(3)]
with ThreadPoolExecutor(2) as pool:
    longer_search = pool.submit(hard_park.search, "--effort", "3")
    results = list(pool.map(Park.search, parks))

# At the usual effort, the search does at least as well as the hidden rounding.
for park, (outside, lost, verdict) in zip(parks, results):
    assert outside == 0 and lost <= park.lost_by_hidden, (outside, lost, park.lost_by_hidden)
    assert verdict == GAVE_UP, verdict

# More effort saves signs, so the first report would have been wrong to say that none does better.
outside, lost, _ = longer_search.result()
assert outside == 0 and lost < results[0][1], (outside, lost, results[0])
