#!/usr/bin/env python3
"""Runs the built program on large markets, and on one that no search of this length can finish."""
import random
from fractions import Fraction

from support.program import json_report

rng = random.Random(2)


def screen(ranges, concentration_above, party_count=2, tails=(), options=(), timeout=None):
    case = {
        "sales": [
            {"firm": f"F{n}", "segment": "s", "low": low, "high": high}
            for n, (low, high) in enumerate(ranges)
        ],
        "others": [
            {"segment": f"t{n}", **dict(zip(["low", "high", "each_at_most", "one_at_least"], tail))}
            for n, tail in enumerate(tails)
        ],
        "merger": [f"F{n}" for n in range(party_count)],
        "markets": [{"name": "All", "segments": ["s", *(f"t{n}" for n in range(len(tails)))]}],
        "thresholds": [{"concentration_above": concentration_above}],
    }
    return json_report(case, *options, timeout=timeout)["markets"][0]


def unequal_firms(most_digits, most_firms):
    """Returns 0 and a few amounts of very different sizes, and firms whose ranges end at those."""
    ends = [0] + [rng.randint(1, 10 ** rng.randint(1, most_digits)) for _ in range(rng.randint(2, 12))]
    ranges = [sorted(rng.choices(ends, k=2)) for _ in range(rng.randint(2, most_firms))]

    # One more makes sure that something can be sold.
    return ends, ranges + [(0, ends[1])]


def unequal_tails(ends):
    return [(*sorted(rng.choices(ends, k=2)), rng.choice(ends[1:])) for _ in range(rng.randint(1, 6))]


# A hundred firms, none of whose sales are known.
lows = [rng.randint(1, 10**6) for _ in range(100)]
market = screen([(low, low + rng.randint(1, 10**6)) for low in lows], 120)
assert market["verdict"] == "unresolved" and market["after"]["is_tight"] and len(market["requests"]) == 100

# Twenty thousand firms whose sales are exact, and too large for a machine word.
market = screen([(10**30, 10**30)] * 20_000, 1800)
assert market["verdict"] == "clear" and market["before"]["low"] == market["before"]["high"] == "1/2"

# Twenty thousand small ranges use all of their splits, which has to take seconds and not minutes.
rivals = [(1 + n % 10, 2 + n % 10 + n % 19) for n in range(20_000)]
market = screen([(30, 30), (20, 20), *rivals], 1800, timeout=60)
assert market["verdict"] == "clear"
assert (market["before"]["low"], market["after"]["low"]) == ("4782790000/9348822999", "4794790000/9364482999")
assert Fraction(market["before"]["high"]) <= Fraction(2250000, 2361287)
assert Fraction(market["after"]["high"]) <= Fraction(2250000, 2360087)

# Ranges with one midpoint make the highest concentration a subset-sum problem.
widths = [rng.randint(1, 10**6) for _ in range(50)]
market = screen([(10**6 - width, 10**6 + width) for width in widths], 1800)
assert market["verdict"] == "clear" and not market["before"]["is_tight"]

# The same for the least increase, when all of those firms merge.
market = screen([(10**6 - width, 10**6 + width) for width in widths], 1800, party_count=50)
assert market["verdict"] == "flagged" and not market["increase"]["is_tight"]

# Stet's checks have to accept Python's evidence for crowded markets of very unequal firms too.
for _ in range(30):
    _, ranges = unequal_firms(most_digits=40, most_firms=60)
    assert screen(ranges, 0, party_count=rng.randint(2, len(ranges)))["verdict"] == "flagged"

# Two splits are enough for a tail, whether it may have ten firms, billions or far more.
for firms in [10, 10**10, 10**4000]:
    market = screen([(2, 2), (2, 2)], 2500, tails=[(10, 20 * firms, 20)], options=["--splits", "2"])
    assert market["before"]["is_tight"] and market["before"]["high"] == "21250/3"
    assert market["verdict"] == "unresolved" and len(market["requests"]) == 2

# Fifty tails in one market, each of which may have millions or billions of firms.
tails = [(rng.randint(0, 10**9), rng.randint(10**9, 10**10), rng.randint(1, 1000)) for _ in range(50)]
market = screen([(5 * 10**10, 5 * 10**10)] * 2, 1000, tails=tails)
assert market["verdict"] == "unresolved" and market["after"]["is_tight"] and len(market["requests"]) == 100

# The checks have to accept Python's evidence for very unequal tails too, even if the splits run out.
for _ in range(30):
    ends, ranges = unequal_firms(most_digits=20, most_firms=12)
    tails = unequal_tails(ends)
    assert screen(ranges, 10_000, tails=tails)["verdict"] == "clear"

# Fifty tails again, each with a large owner. Half of those are known exactly, and aren't requested.
tails = [(10**9, rng.randint(2 * 10**9, 10**10), 1000 + n, 1000 + n - n % 2) for n in range(50)]
market = screen([(5 * 10**10, 5 * 10**10)] * 2, 1000, tails=tails)
assert market["verdict"] == "unresolved" and market["after"]["is_tight"] and len(market["requests"]) == 75

# Two thousand segments have one owner each. They may all be the same, or all be different.
market = screen([(0, 0)] * 2, 1800, tails=[(0, 10**30, 10**31, 10**30)] * 2000)
assert (market["before"]["low"], market["before"]["high"]) == ("5/1", "10000/1")
assert [request["figure"]["others"] for request in market["requests"]] == ["each"] * 2000

# The checks have to accept large owners of any size, even when they leave nothing for tiny firms.
for _ in range(30):
    ends, ranges = unequal_firms(most_digits=20, most_firms=12)
    tails = unequal_tails(ends)
    tails = [(*tail, rng.choice([end for end in ends if end <= min(tail[1:])])) for tail in tails]
    assert screen(ranges, 10_000, tails=tails)["verdict"] == "clear"


# Each search has to be quick among twenty thousand ranges, whether few or thousands of them differ,
# and whether they're rivals or parties. With one midpoint, no range is any steeper than another.
def small_range(most):
    low = rng.randint(1, most)
    return low, low + rng.randint(1, 2 * most)


def range_around(midpoint):
    width = rng.randint(1, midpoint)
    return midpoint - width, midpoint + width


for draw, size in [(small_range, 10), (small_range, 40), (range_around, 100)]:
    ranges = [draw(size) for _ in range(20_000)]
    assert screen(ranges, 1800, tails=[(100, 900, 7)], timeout=60)["verdict"] == "clear"
    assert screen(ranges, 1800, party_count=20_000, timeout=60)["verdict"] == "flagged"
