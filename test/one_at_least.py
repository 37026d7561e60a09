#!/usr/bin/env python3
"""Compares the built program with the slow model, on random cases that have `one_at_least`."""
from support.cases import case_with_others
from support.checks import check_answers_for_each_owner, check_case_with_others
from support.draws import CASE_COUNT, check_coverage, rng
from support.model import ends


def most_for_one(entry):
    return min(entry["each_at_most"], float(ends(entry)[1]))


def partly_answered_case():
    case = case_with_others()
    for entry in case["others"]:
        if rng.random() < 0.8:
            entry["one_at_least"] = most_for_one(entry) * rng.randint(0, 4) / 4
    return case


def answered_case():
    """Every figure, total and largest is one value, so only the others' division is in doubt."""
    case = case_with_others()
    for entry in case["sales"] + case["others"]:
        if "high" in entry:
            entry["value"] = entry.pop("high")
            del entry["low"]
    for entry in case["others"]:
        entry["one_at_least"] = most_for_one(entry)
    return case


for _ in range(CASE_COUNT):
    check_case_with_others(partly_answered_case())

for _ in range(CASE_COUNT // 2):
    case = answered_case()
    check_case_with_others(case)
    check_answers_for_each_owner(case)

KINDS = [
    "large owners in two segments",
    "a low that's raised",
    "only the division in doubt",
    "owners who may sell elsewhere",
    "an answer for the largest",
    "clear by the total",
    "flagged by the total",
    "clear by the largest",
    "flagged by the largest",
]
check_coverage(KINDS)
