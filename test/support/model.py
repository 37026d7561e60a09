"""A slow model of the program's bounds and verdicts.

It knows only the definitions. It adds up each owner's shares and squares them, at every
corner of the ranges, at random points inside them, and where a numerical search ends up.
Unlisted owners are written out one by one, as firms with names like U3.
"""
import itertools
from collections import Counter
from fractions import Fraction
from typing import NamedTuple

from .draws import rng

MEASURES = ["before", "after", "increase"]
LIMITED = {"concentration_above": "after", "increase_above": "increase"}

# Stands for countless tiny firms, which add sales and no squares.
COUNTLESS = "countless"


def top(case, firm):
    for group in case["groups"]:
        if firm in group["firms"]:
            return top(case, group["owner"])
    return firm


def measure(case, point):
    """Returns the three measures for a point, which gives each (firm, segment) its sales."""
    merging, total = {top(case, firm) for firm in case["merger"]}, sum(point.values())
    shares_before, shares_after = Counter(), Counter()
    for (firm, _), sales in point.items():
        if firm == COUNTLESS:
            continue
        owner = top(case, firm)
        shares_before[owner] += 100 * sales / total
        shares_after["merged" if owner in merging else owner] += 100 * sales / total
    before, after = (sum(s * s for s in shares.values()) for shares in (shares_before, shares_after))
    return {"before": before, "after": after, "increase": after - before}


def verdict_at(case, values):
    crossed = any(
        all(values[LIMITED[key]] > Fraction(str(limit)) for key, limit in limits.items())
        for limits in case["thresholds"]
    )
    return "flagged" if crossed else "clear"


def ends(entry):
    return tuple(Fraction(str(entry.get("value", entry.get(end)))) for end in ("low", "high"))


def key_of(figure):
    return figure.get("firm") or figure["others"], figure["segment"]


def points(ranges):
    for corner in itertools.product(*map(set, ranges.values())):
        yield dict(zip(ranges, corner))
    for _ in range(5):
        yield {key: low + (high - low) * rng.randint(0, 97) / 97 for key, (low, high) in ranges.items()}


def search(ranges, cost):
    """Minimizes a cost in floats, by ternary search on one figure at a time."""
    point, best = {key: float(high) for key, (_, high) in ranges.items()}, float("inf")
    while cost(point) < best - 1e-7:
        best = cost(point)
        for key, (low, high) in ranges.items():
            low, high = float(low), float(high)
            while high - low > 1e-8:
                left, right = (2 * low + high) / 3, (low + 2 * high) / 3
                if cost({**point, key: left}) < cost({**point, key: right}):
                    high = right
                else:
                    low = left
            point[key] = low
    return cost(point)


class Tail(NamedTuple):
    segment: str
    low: Fraction
    high: Fraction
    each_at_most: Fraction
    one_at_least: Fraction

    @staticmethod
    def read(entry):
        (low, high), least = ends(entry), Fraction(entry.get("one_at_least", 0))
        return Tail(entry["segment"], max(low, least), high, Fraction(entry["each_at_most"]), least)

    def totals(self):
        """Returns its ends, and each total between them at which every owner is at its limit."""
        filled = (n * self.each_at_most for n in range(self.high // self.each_at_most + 1))
        return {self.low, self.high, *(total for total in filled if total >= self.low)}

    def packed(self, total):
        full, rest = divmod(total, self.each_at_most)
        return {(f"U{n}", self.segment): amount for n, amount in enumerate([self.each_at_most] * full + [rest])}

    def at_random(self):
        left, amounts = anywhere(self.low, self.high), []
        while left:
            least = self.each_at_most / 2 if amounts else self.one_at_least
            amounts.append(min(left, anywhere(least, self.each_at_most)))
            left -= amounts[-1]
        owners = rng.sample(range(len(amounts) + 2), len(amounts))
        return {(f"U{n}", self.segment): amount for n, amount in zip(owners, amounts)}

    def scattered(self, total):
        """The large owners of two segments add the least when they aren't the same."""
        large = f"U{self.segment}", self.segment
        return {large: self.one_at_least, (COUNTLESS, self.segment): total - self.one_at_least}


def anywhere(low, high):
    return low + (high - low) * rng.randint(0, 12) / 12


def joined(parts):
    return {key: sales for part in parts for key, sales in part.items()}


def bounds_with_others(case, ranges, tails):
    """Returns each measure's least and greatest values, and tries random divisions against them."""
    packings = [[tail.packed(total) for total in tail.totals()] for tail in tails]
    corners = [dict(zip(ranges, corner)) for corner in itertools.product(*map(set, ranges.values()))]
    uneven = [joined(parts) for parts in itertools.product(corners, *packings)]
    measured = [measure(case, point) for point in uneven if any(point.values())]

    def least(cost, totals):
        others = {key: float(sales) for key, sales in joined(map(Tail.scattered, tails, totals)).items()}
        return search(ranges, lambda point: cost(measure(case, point | others)))

    lows, highs = [tail.low for tail in tails], [tail.high for tail in tails]
    bounds = {}
    for name in "before", "after":
        # The low end is a float, whose rounding mustn't lift a single value over a limit that it equals.
        values = [at[name] for at in measured]
        bounds[name] = min(least(lambda at: at[name], highs), *values), max(values)
    can_merge = any(high for _, high in ranges.values())
    greatest_increase = -least(lambda at: -at["increase"], lows) if can_merge else 0
    bounds["increase"] = min(at["increase"] for at in measured), greatest_increase

    for _ in range(3):
        point = joined([{key: anywhere(*each) for key, each in ranges.items()}, *map(Tail.at_random, tails)])
        if any(point.values()):
            for name, value in measure(case, point).items():
                assert bounds[name][0] - 1e-3 <= value <= bounds[name][1] + 1e-3, (name, point)
    return bounds


def verdict_of(case, bounds):
    at_lows, at_highs = (verdict_at(case, {name: bounds[name][end] for name in MEASURES}) for end in (0, 1))
    return at_lows if at_lows == at_highs else "unresolved"
