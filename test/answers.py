#!/usr/bin/env python3
"""Enters each range that a request lists, on random cases whose two measures pull apart."""
from support.checks import check_ranking
from support.draws import CASE_COUNT, check_coverage, rng, seen
from support.model import LIMITED, ends, key_of, measure
from support.program import json_report, shown_on_failure, verdict_given


def case_near_its_limits():
    """A large rival, listed or not, passes the limit on the index near where the increase drops below its own."""
    sales = [{"firm": f"F{n}", "segment": "x", "value": rng.randint(5, 25)} for n in range(rng.randint(4, 6))]
    case = {"sales": sales, "others": [], "groups": [], "merger": ["F0", "F1"]}
    low, high = rng.randint(0, 30), rng.randint(200, 300)
    point = {key_of(entry): entry["value"] for entry in sales} | {("R", "x"): rng.randint(100, 160)}
    rival = {"segment": "x", "low": low, "high": high}
    if rng.random() < 0.4:
        sales.append({"firm": "R", **rival})
    else:
        case["others"].append({**rival, "each_at_most": high, "one_at_least": rng.choice([0, low])})

    values, margin = measure(case, point), rng.choice([0.7, 0.8, 1.15, 1.2])
    limits = [{key: min(round(values[name] * margin), 10_000)} for key, name in LIMITED.items()]
    thresholds = limits if margin < 1 else [limits[0] | limits[1]]
    return {**case, "markets": [{"name": "x", "segments": ["x"]}], "thresholds": thresholds}


def check_request(case, market, request):
    figure, outcomes = request["figure"], request["outcomes"]
    start, end = ends(figure)
    for outcome in outcomes:
        low, high = ends(outcome)
        assert verdict_given(case, market, figure, low, high) == outcome["verdict"], (figure, outcome)

        # A range stops short of a settling tenth only if it has to.
        if any(ends(each)[0] == high for each in outcomes):
            assert verdict_given(case, market, figure, low, high + (end - start) / 10) == "unresolved", (figure, outcome)
            seen[outcome["verdict"], figure.get("others", "listed")] += 1


for _ in range(CASE_COUNT):
    with shown_on_failure(case_near_its_limits()) as case:
        report = json_report(case)
        check_ranking(report)
        [market] = report["markets"]
        for request in market["requests"]:
            check_request(case, market, request)

# The others' flagged tenths can always be joined: both low ends fall as their total rises, and their
# largest doesn't move the increase's.
KINDS = [("clear", "listed"), ("clear", "total"), ("clear", "largest"), ("flagged", "listed")]
check_coverage(KINDS)
