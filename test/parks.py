"""Helpers for the scripts: generated parks, and a reader for the printed report."""
import heapq
import os
import re
import subprocess
from collections import defaultdict
from decimal import Decimal

STEP = Decimal("0.25")


def grid(rng, side):
    """The ends of each segment, in a grid with gaps."""
    count = side * side
    ends = [(post, post + 1) for post in range(count) if (post + 1) % side]
    ends += [(post, post + side) for post in range(count - side)
             if post % side == 0 or rng.random() < 0.3]
    return [(f"P{a}", f"P{b}") for a, b in ends]


def pick_posts(rng, side, count):
    return [f"P{post}" for post in rng.sample(range(side * side), count)]


def park_lines(measured, destinations, fixed, percent):
    lines = [f"step {STEP}", f"tolerance {fixed}, {percent}%"]
    lines += [f"segment {a}, {b}, {length}" for (a, b), length in measured.items()]
    return lines + [f"destination {post}" for post in destinations]


def shortest_routes(measured, destination):
    """Returns each other post's distance, next post and first segment, nearest post first."""
    trails = defaultdict(list)
    for a, b in measured:
        trails[a].append((b, (a, b)))
        trails[b].append((a, (a, b)))

    routes, waiting = {}, [(0, destination, None, None)]
    while waiting:
        distance, post, via, segment = heapq.heappop(waiting)
        if post not in routes:
            routes[post] = (distance, via, segment)
            for other, trail in trails[post]:
                heapq.heappush(waiting, (distance + measured[trail], other, post, trail))
    del routes[destination]
    return routes


def run(lines, *options):
    """Returns the exit code, and each section of the report as rows of cells."""
    done = subprocess.run([os.environ["PROGRAM"], *options], input="\n".join(lines), text=True,
                          capture_output=True)
    assert done.stderr == "", done.stderr
    sections = {}
    for section in done.stdout.split("\n\n"):
        title, *rows = section.splitlines()
        sections[title] = [re.split("  +", row.strip()) for row in rows]
    return done.returncode, sections


def miles(cell):
    return Decimal(cell.split()[0])


def read_signs(report):
    """Returns the distance and the arrow that each post should show for each destination."""
    signs = {}
    for row in report["POST WORDING"]:
        if len(row) == 1:
            post = row[0]
        else:
            signs[post, row[0]] = (miles(row[1]), row[2].split()[1])
    return signs


def sign_lines(signs):
    return [f"sign {post}, {destination}, {distance}" + (f", via {via}" if via else "")
            for post, destination, distance, via in signs]


def inaccuracy(report):
    """The signs outside the permitted error, and how many whole steps outside they are."""
    rows = report.get("SIGNS OUTSIDE THE PERMITTED ERROR", [])[1:]
    return len(rows), sum((miles(off) - miles(permitted)) // STEP for *_, off, permitted in rows)
