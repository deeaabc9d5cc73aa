#!/usr/bin/env python3
"""Runs the built program on generated parks, and checks the printed report as a hiker would.

It then works through the replacement list as a ranger would.
"""
import random
from collections import Counter, namedtuple
from decimal import Decimal

from parks import (STEP, grid, inaccuracy, miles, park_lines, pick_posts, read_signs, run,
                   shortest_routes, sign_lines)

Sign = namedtuple("Sign", "post destination distance via")


def make_park(side, destination_count):
    """It's measured in tenths, so that routes tie and some segments are tiny."""
    rng = random.Random(side)
    measured = {ends: Decimal(rng.randint(1, 15)) / 10 for ends in grid(rng, side)}
    return measured, pick_posts(rng, side, destination_count)


def walk(measured, destinations, fixed, percent, code, report):
    """Follows every printed sign to its destination, and checks the list of those outside."""
    segments = {frozenset((a, b)): (measured[a, b], miles(rounded))
                for a, b, _, rounded in report["SEGMENTS"][1:]}
    signs = read_signs(report)
    shortest = {(post, destination): distance for destination in destinations
                for post, (distance, _, _) in shortest_routes(measured, destination).items()}
    assert signs.keys() == shortest.keys()

    outside = []
    for (start, destination), (shown, _) in signs.items():
        post, remaining, walked = start, shown, 0
        while post != destination:
            distance, via = signs[post, destination]
            length, rounded = segments[frozenset((post, via))]
            assert distance == remaining and rounded > 0 and rounded % STEP == 0
            post, remaining, walked = via, remaining - rounded, walked + length
        assert remaining == 0 and walked == shortest[start, destination]
        if start in destinations:
            assert signs[destination, start][0] == shown
        permitted = max(Decimal(fixed), walked * percent / 100)
        if abs(shown - walked) > permitted:
            outside.append([start, destination, shown, walked, abs(shown - walked), permitted])

    listed = report.get("SIGNS OUTSIDE THE PERMITTED ERROR", [])[1:]
    assert sorted(row[:2] + [miles(cell) for cell in row[2:]] for row in listed) == sorted(outside)
    assert report["SUMMARY"][1][0].endswith(f": {len(outside):,} signs." if outside else ": none.")
    assert code == (1 if outside else 0)


def read_sign(post, cell):
    destination, distance, _, *arrow = cell.split()
    return Sign(post, destination, Decimal(distance), arrow[1] if arrow else None)


def work_through(report, existing):
    """Does what the replacement list says. Returns the signs that then stand, and the work done."""
    planned = read_signs(report)
    kept, made, done = Counter(existing), [], Counter()
    for post, work, old, new, *_ in report["REPLACEMENT LIST"][1:]:
        done[work] += 1
        assert (old == "-", new == "-") == (work == "add", work == "remove")
        if old != "-":
            sign = read_sign(post, old)
            assert kept[sign] > 0 and not is_right(sign, planned), sign
            kept[sign] -= 1
        if new != "-":
            made.append(read_sign(post, new))
            assert old == "-" or made[-1].destination == sign.destination

    kept = list(kept.elements())
    assert all(is_right(sign, planned) for sign in kept + made) and all(sign.via for sign in made)
    assert sorted(sign[:2] for sign in made) == sorted(planned.keys() - {sign[:2] for sign in kept})
    assert report["SUMMARY"][2] == [f"Keep {len(kept):,}, replace {done['replace']:,}, "
                                    f"remove {done['remove']:,}, add {done['add']:,}."]
    return kept + made, done


def is_right(sign, planned):
    distance, via = planned.get((sign.post, sign.destination), (None, None))
    return sign.distance == distance and sign.via in (None, via)


def worn_signs(measured, destinations):
    """Signs that were each rounded alone. Some are missing, doubled, wrong or turned around."""
    rng = random.Random(1)
    signs = [Sign("Island", destinations[0], Decimal(1), None)]
    for destination in destinations:
        routes = shortest_routes(measured, destination)
        remaining = {destination: 0} | {post: route[0] for post, route in routes.items()}
        for post, (distance, via, _) in routes.items():
            neighbors = {a if b == post else b: length for (a, b), length in measured.items()
                         if post in (a, b)}
            is_tie = sum(remaining[other] + length == distance
                         for other, length in neighbors.items()) > 1
            for _ in range(rng.choice([0, 1, 1, 2])):
                slip = rng.choice([0, 0, 0, STEP, Decimal("0.1"), 3])
                arrow = rng.choice([via, via, via if is_tie else None, rng.choice(list(neighbors))])
                signs.append(Sign(post, destination, round(distance / STEP) * STEP + slip, arrow))
    rng.shuffle(signs)
    return signs


def check(side, destination_count, fixed, percent, expected_code, has_signs):
    measured, destinations = make_park(side, destination_count)
    measured["Island", "Islet"] = Decimal(1)
    lines = park_lines(measured, destinations, fixed, percent)
    existing = worn_signs(measured, destinations) if has_signs else []
    code, report = run(lines + sign_lines(existing))
    assert code == expected_code
    walk(measured, destinations, fixed, percent, code, report)

    standing, done = work_through(report, existing)
    assert done.keys() == ({"add", "remove", "replace"} if has_signs else {"add"})

    # The ranger puts up the new signs, and runs the command again. Only a gain in accuracy is a
    # reason to touch them.
    later_code, later_report = run(lines + sign_lines(standing))
    assert "CONTRADICTIONS IN THE EXISTING SIGNS" not in later_report
    if not inaccuracy(later_report) < inaccuracy(report):
        assert later_code == code and read_signs(later_report) == read_signs(report)
        assert later_report["REPLACEMENT LIST"] == [["Nothing needs changing."]]


check(side=8, destination_count=8, fixed="0.1", percent=2, expected_code=1, has_signs=False)
check(side=8, destination_count=8, fixed="0.1", percent=2, expected_code=1, has_signs=True)
check(side=8, destination_count=8, fixed="0.5", percent=10, expected_code=0, has_signs=True)
check(side=30, destination_count=30, fixed="0.5", percent=10, expected_code=0, has_signs=False)
