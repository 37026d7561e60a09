#!/usr/bin/env python3
"""Enters each range that a request lists, on random cases whose two measures pull apart."""
import json

from model import LIMITED, check_ranking, count, ends, key_of, measure, rng, run, seen


def case_near_its_limits():
    """A large rival, listed or not, passes the limit on the index near where the increase drops below its own."""
    sales = [{"firm": f"F{n}", "segment": "x", "value": rng.randint(5, 25)} for n in range(rng.randint(4, 6))]
    case = {"sales": sales, "others": [], "groups": [], "merger": ["F0", "F1"]}
    low, high = rng.randint(0, 30), rng.randint(200, 300)
    point = {key_of(entry): entry["value"] for entry in sales} | {("R", "x"): rng.randint(100, 160)}
    rival = {"segment": "x", "low": low, "high": high}
    if rng.random() < 0.4:
        sales.append({"firm": "R", **rival})
    else:
        case["others"].append({**rival, "each_at_most": high, "one_at_least": rng.choice([0, low])})

    values, margin = measure(case, point), rng.choice([0.7, 0.8, 1.15, 1.2])
    limits = [{key: min(round(values[name] * margin), 10_000)} for key, name in LIMITED.items()]
    thresholds = limits if margin < 1 else [limits[0] | limits[1]]
    return {**case, "markets": [{"name": "x", "segments": ["x"]}], "thresholds": thresholds}


def verdict_given(case, figure, low, high):
    """Enters a range as README.md says to, and screens the market again."""
    keys = ["one_at_least", "each_at_most"] if figure.get("others") == "largest" else ["low", "high"]
    answer, part = dict(zip(keys, [float(low), float(high)])), "sales" if "firm" in figure else "others"
    entries = [entry | answer if entry.get("firm") == figure.get("firm") else entry for entry in case[part]]
    return json.loads(run({**case, part: entries}, "--json"))["markets"][0]["verdict"]


def check_request(case, request):
    figure, outcomes = request["figure"], request["outcomes"]
    start, end = ends(figure)
    for outcome in outcomes:
        low, high = ends(outcome)
        assert verdict_given(case, figure, low, high) == outcome["verdict"], (figure, outcome, case)

        # A range stops short of a settling tenth only if it has to.
        if any(ends(each)[0] == high for each in outcomes):
            assert verdict_given(case, figure, low, high + (end - start) / 10) == "unresolved", (figure, outcome, case)
            seen[outcome["verdict"], figure.get("others", "listed")] += 1


for _ in range(count):
    case = case_near_its_limits()
    report = json.loads(run(case, "--json"))
    check_ranking(report)
    for request in report["markets"][0]["requests"]:
        check_request(case, request)

# The others' flagged tenths can always be joined: both low ends fall as their total rises, and their
# largest doesn't move the increase's.
KINDS = [("clear", "listed"), ("clear", "total"), ("clear", "largest"), ("flagged", "listed")]
assert all(seen[kind] >= 10 for kind in KINDS), seen
