#!/usr/bin/env python3
"""Adds a price and then budgets to parks that are too large for the search to settle, and to
small ones that it has to.

Each plan is priced from its printed replacement list, as a ranger would check a quote.
"""
import random
from concurrent.futures import ThreadPoolExecutor
from decimal import Decimal

from parks import (STEP, grid, inaccuracy, park_lines, pick_posts, read_signs, run, shortest_routes,
                   sign_lines)

SIGN, VISIT = Decimal("42.55"), Decimal(120)


def make_park(seed, side, destination_count, wear):
    """Its signs add up segments that were each rounded alone. `wear` of them are wrong or gone."""
    rng = random.Random(seed)
    measured = {ends: Decimal(rng.randint(2500, 15_000)) / 10_000 for ends in grid(rng, side)}
    destinations = pick_posts(rng, side, destination_count)
    signs = []
    for destination in destinations:
        shown = {destination: 0}
        for post, (_, via, segment) in shortest_routes(measured, destination).items():
            shown[post] = shown[via] + round(measured[segment] / STEP) * STEP
            slips = rng.choice([[], [STEP], [0, STEP]]) if rng.random() < wear else [0]
            signs += [(post, destination, shown[post] + slip, via) for slip in slips]
    return park_lines(measured, destinations, "0.25", 0), sign_lines(signs)


class Quote:
    """One run, whose report has to agree with its own replacement list."""

    def __init__(self, lines, has_price=True, budget=None):
        lines = lines + [f"price {SIGN}, visit {VISIT}"] * has_price
        code, report = run(lines + [f"budget {budget}"] * (budget is not None))
        self.signs, self.inaccuracy = read_signs(report), inaccuracy(report)
        self.is_best = report["SUMMARY"][-1] == ["No rounding does better."]
        jobs, made = report["REPLACEMENT LIST"][1:], {}
        for post, work, *_ in jobs:
            made[post] = made.get(post, 0) + (work != "remove")
        self.lost = sum(work != "add" for _, work, *_ in jobs)
        self.cost = SIGN * sum(made.values()) + VISIT * len(made)
        if not has_price:
            return

        assert report.get("COST BY POST", [])[1:] == [
            [post, f"{count:,}", f"{SIGN * count + VISIT:,.2f}"] for post, count in made.items()]
        summary = [row[0] for row in report["SUMMARY"]]
        assert summary[3].startswith(f"Cost {self.cost:,.2f}, for {sum(made.values()):,} new sign")
        over = self.rank(budget)[0]
        assert code == (4 if over else 1 if self.inaccuracy[0] else 0)
        if budget is not None:
            assert summary[4] == (f"Over the budget of {budget:,.2f} by {over:,.2f}." if over
                                  else f"Within the budget of {budget:,.2f}.")

    def rank(self, budget=None):
        over = 0 if budget is None else max(0, self.cost - budget)
        return over, self.inaccuracy, self.cost, self.lost


def check(park):
    lines, signs = park
    plain, priced = Quote(lines + signs, has_price=False), Quote(lines + signs)
    assert priced.rank() <= plain.rank()
    for budget in (priced.cost, priced.cost // 2, 0):
        quote = Quote(lines + signs, budget=budget)
        assert quote.rank(budget) <= min(priced.rank(budget), plain.rank(budget))

    # A quote that was over its budget can be had for what it said, and so can the next.
    if quote.cost > 0:
        assert Quote(lines + signs, budget=quote.cost).cost <= quote.cost
        next_cost = Quote(lines + signs, budget=quote.cost + 1).cost
        assert Quote(lines + signs, budget=next_cost).cost <= next_cost

    # The last plan is the least accurate, so it's the most tempting to change once it's up.
    standing = sign_lines(ends + sign for ends, sign in quote.signs.items())
    later = Quote(lines + standing, budget=0)
    assert later.cost == 0 and later.signs == quote.signs


def check_settled(seed):
    lines = sum(make_park(seed, 5, 5, wear=0.1), [])
    priced, cheapest = Quote(lines), Quote(lines, budget=0)
    between = Quote(lines, budget=(priced.cost + cheapest.cost) // 2)
    assert priced.is_best and cheapest.is_best and between.is_best


with ThreadPoolExecutor(2) as pool:
    list(pool.map(check, [make_park(1, 9, 4, wear=0), make_park(2, 9, 4, wear=0.1)]))
    list(pool.map(check_settled, range(6)))
