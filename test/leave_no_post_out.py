#!/usr/bin/env python3
"""Checks that thousands of starts all reach the printed report.

The proofs leave out splitting a line at its commas, and printing.
"""
from parks import read_signs, run

joined = [f"P{post}" for post in range(3000)]
islands = [f"Q{post}" for post in range(3000)]
trails = ["step 1"] + [f"segment {post}, Hub, 1" for post in joined]
trails += [f"segment {a}, {b}, 1" for a, b in zip(islands, islands[1:])]

for starts in (
    ["destination Hub"],
    ["destination Hub, from " + ", ".join(joined + islands)],
    ["destination Hub, from P0"] + [f"sign {post}, Hub, 1" for post in joined + islands],
):
    code, report = run(trails + starts)
    assert code == 0 and read_signs(report) == {(post, "Hub"): (1, "Hub") for post in joined}
    assert report["POSTS WITH NO ROUTE"] == [[f"No trail leads to Hub from {', '.join(islands)}."]]
