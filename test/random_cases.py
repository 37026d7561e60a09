#!/usr/bin/env python3
"""Compares the built program with the slow model, on random cases with groups and several markets."""
from support import checks
from support.cases import case_with_others, dominated_case, random_case
from support.draws import CASE_COUNT, check_coverage, seen
from support.program import json_report, shown_on_failure

for _ in range(CASE_COUNT):
    with shown_on_failure(random_case()) as case:
        report = json_report(case)
        for market in report["markets"]:
            seen[market["verdict"]] += 1
            checks.check_market(case, market)
        checks.check_reading(case, report)
        checks.check_ranking(report)
        checks.check_an_answer(case, report)
        checks.check_text(case, report)

for _ in range(CASE_COUNT):
    with shown_on_failure(dominated_case()) as case:
        checks.check_ranking(json_report(case))

for _ in range(CASE_COUNT * 3 // 4):
    checks.check_case_with_others(case_with_others())

KINDS = [
    "clear",
    "flagged",
    "unresolved",
    "concentration_above",
    "increase_above",
    "concentration_above and increase_above",
    "an owner with no sales",
    "a party with no sales",
    "a firm that's not in every market",
    "a segment in no market",
    "a foregone market beside one in doubt",
    "only foregone markets",
    "an answered request",
    "more than two places",
    "tails that are joined",
    "a market of only others",
    "clear by the total",
    "flagged by the total",
    "clear by the largest",
    "flagged by the largest",
    "an answer for the largest",
]
check_coverage(KINDS)
