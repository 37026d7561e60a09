#!/usr/bin/env python3
"""Compares the built program with a slow model, on random cases with groups and several markets.

The model knows only the definitions. It adds up each owner's shares and squares them, at every
corner of the ranges, at random points inside them, and where a numerical search ends up.
"""
import itertools
import json
import os
import random
import subprocess
from collections import Counter
from fractions import Fraction

rng = random.Random(1)
MEASURES = ["before", "after", "increase"]
LIMITED = {"concentration_above": "after", "increase_above": "increase"}

# How often each kind of case came up, so that a change to the generator can't lose one unnoticed.
seen = Counter()


def random_threshold():
    limits = {"concentration_above": rng.randint(2000, 6000), "increase_above": rng.randint(0, 1500)}
    keys = rng.choice([list(limits), list(limits), ["concentration_above"], ["increase_above"]])
    seen[" and ".join(keys)] += 1
    return {key: limits[key] for key in keys}


def random_groups(firms):
    """Returns chains of owners in any order. H0 and H1 are owners with no sales of their own."""
    names, groups = ["H0", "H1", *firms], []
    for n in reversed(range(1, len(names))):
        owns_some = any(group["owner"] == names[n] for group in groups)
        if (names[n] in firms or owns_some) and rng.random() < 0.3:
            groups.append({"owner": rng.choice(names[:n]), "firms": [names[n]]})
    rng.shuffle(groups)
    return groups


def random_case():
    firms = [f"F{n}" for n in range(rng.randint(3, 6))]
    scale = rng.choice([1, 1, 4, 100])
    sales, ranges_left = [], 5
    for firm, segment in itertools.product(firms, "xy"):
        if firm != "F0" and segment == "y" and rng.random() < 0.15:
            seen["a firm that's not in every market"] += 1
            continue
        low = rng.choice([0, 10, rng.randint(0, 60), rng.randint(0, 60)])
        if ranges_left and rng.random() < 0.4:
            ranges_left -= 1
            high = low + rng.choice([20, rng.randint(1, 90)])
            sales.append({"firm": firm, "segment": segment, "low": low / scale, "high": high / scale})
        else:
            sales.append({"firm": firm, "segment": segment, "value": (low + (firm == "F0")) / scale})
    groups = random_groups(firms)
    holders = sorted({group["owner"] for group in groups} - set(firms))
    merger = rng.sample(firms + holders, rng.choice([2, 2, 3]))
    seen["an owner with no sales"] += bool(holders)
    seen["a party with no sales"] += any(party in holders for party in merger)
    return {
        "sales": sales,
        "groups": groups,
        "merger": merger,
        "markets": [{"name": name, "segments": list(name)} for name in ["x", "y", "xy"]],
        "thresholds": [random_threshold() for _ in range(rng.randint(1, 3))],
    }


def measure(case, point):
    """Returns the three measures for a point, which gives each (firm, segment) its sales."""
    parents = {firm: group["owner"] for group in case["groups"] for firm in group["firms"]}

    def top(firm):
        return top(parents[firm]) if firm in parents else firm

    merging, total = {top(firm) for firm in case["merger"]}, sum(point.values())
    shares_before, shares_after = Counter(), Counter()
    for (firm, _), sales in point.items():
        shares_before[top(firm)] += 100 * sales / total
        shares_after["merged" if top(firm) in merging else top(firm)] += 100 * sales / total
    before, after = (sum(s * s for s in shares.values()) for shares in (shares_before, shares_after))
    return {"before": before, "after": after, "increase": after - before}


def verdict_at(case, values):
    crossed = any(
        all(values[LIMITED[key]] > Fraction(str(limit)) for key, limit in limits.items())
        for limits in case["thresholds"]
    )
    return "flagged" if crossed else "clear"


def ends(entry):
    return tuple(Fraction(str(entry.get("value", entry.get(end)))) for end in ("low", "high"))


def points(ranges):
    for corner in itertools.product(*map(set, ranges.values())):
        yield dict(zip(ranges, corner))
    for _ in range(5):
        yield {key: low + (high - low) * rng.randint(0, 97) / 97 for key, (low, high) in ranges.items()}


def search(ranges, cost):
    """Minimizes a cost in floats, by ternary search on one figure at a time."""
    point, best = {key: float(high) for key, (_, high) in ranges.items()}, float("inf")
    while cost(point) < best - 1e-7:
        best = cost(point)
        for key, (low, high) in ranges.items():
            low, high = float(low), float(high)
            while high - low > 1e-8:
                left, right = (2 * low + high) / 3, (low + 2 * high) / 3
                if cost({**point, key: left}) < cost({**point, key: right}):
                    high = right
                else:
                    low = left
            point[key] = low
    return cost(point)


def check_market(case, market):
    ranges = {(e["firm"], e["segment"]): ends(e) for e in case["sales"] if e["segment"] in market["name"]}
    measured = [measure(case, point) for point in points(ranges) if any(point.values())]

    for name in MEASURES:
        low, high = ends(market[name])
        values = [each[name] for each in measured]
        assert market[name]["is_tight"] and low <= min(values) and max(values) <= high, name
        if name == "increase":
            assert low == min(values)
            assert abs(high + search(ranges, lambda point: -measure(case, point)[name])) < 1e-3
        else:
            assert high == max(values)
            assert abs(low - search(ranges, lambda point: measure(case, point)[name])) < 1e-3

    missing = sorted(key for key, (low, high) in ranges.items() if low < high)
    if market["verdict"] != "unresolved":
        assert all(verdict_at(case, values) == market["verdict"] for values in measured)
        assert not market["requests"]
        return

    keys = [(request["figure"]["firm"], request["figure"]["segment"]) for request in market["requests"]]
    assert missing and sorted(keys) == missing
    for key, request in zip(keys, market["requests"]):
        for outcome in request["outcomes"]:
            for point in points({**ranges, key: ends(outcome)}):
                if any(point.values()):
                    assert verdict_at(case, measure(case, point)) == outcome["verdict"], key


for _ in range(int(os.environ.get("CASES", 80))):
    case = random_case()
    text = json.dumps(case)
    output = subprocess.run(
        [os.environ["PROGRAM"], "--json", "-"], input=text, text=True, stdout=subprocess.PIPE, check=True
    ).stdout
    for market in json.loads(output)["markets"]:
        seen[market["verdict"]] += 1
        try:
            check_market(case, market)
        except AssertionError:
            print(f"in the market {market['name']} of {text}\n{output}")
            raise

KINDS = [
    "clear",
    "flagged",
    "unresolved",
    "concentration_above",
    "increase_above",
    "concentration_above and increase_above",
    "an owner with no sales",
    "a party with no sales",
    "a firm that's not in every market",
]
assert all(seen[kind] >= 10 for kind in KINDS), seen
