#!/usr/bin/env python3
"""Checks that long journeys stay accurate, on trails where a hand calculation would manage it."""
from parks import run

lines = ["step 1", "destination P0"]
lines += [f"segment P{post}, P{post + 1}, 1.4" for post in range(3000)]
code, report = run(lines)
assert code == 0, report["SUMMARY"]
