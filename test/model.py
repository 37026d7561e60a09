#!/usr/bin/env python3
"""Compares the built program with a slow model, on random cases with groups and several markets.

The model knows only the definitions. It adds up each owner's shares and squares them, at every
corner of the ranges, at random points inside them, and where a numerical search ends up.
Unlisted owners are written out one by one, as firms with names like U3.
"""
import itertools
import os
import random
import re
from collections import Counter
from fractions import Fraction
from math import ceil, floor
from typing import NamedTuple

from support.program import json_report, run, shown_on_failure, verdict_given

rng = random.Random(1)
MEASURES = ["before", "after", "increase"]
LIMITED = {"concentration_above": "after", "increase_above": "increase"}

# Stands for countless tiny firms, which add sales and no squares.
COUNTLESS = "countless"

# How often each kind of case came up, so that a change to the generator can't lose one unnoticed.
seen = Counter()


def random_threshold():
    limits = {"concentration_above": rng.randint(2000, 6000), "increase_above": rng.randint(0, 1500)}
    keys = rng.choice([list(limits), list(limits), ["concentration_above"], ["increase_above"]])
    seen[" and ".join(keys)] += 1
    return {key: limits[key] for key in keys}


def random_groups(firms):
    """Returns chains of owners in any order. H0 and H1 are owners with no sales of their own."""
    names, groups = ["H0", "H1", *firms], []
    for n in reversed(range(1, len(names))):
        owns_some = any(group["owner"] == names[n] for group in groups)
        if (names[n] in firms or owns_some) and rng.random() < 0.3:
            groups.append({"owner": rng.choice(names[:n]), "firms": [names[n]]})
    rng.shuffle(groups)
    return groups


def random_case():
    firms = [f"F{n}" for n in range(rng.randint(3, 6))]
    scale = rng.choice([1, 1, 4, 100])
    sales, ranges_left = [], 5
    for firm, segment in itertools.product(firms, "xy"):
        if firm != "F0" and segment == "y" and rng.random() < 0.15:
            seen["a firm that's not in every market"] += 1
            continue
        low = rng.choice([0, 10, rng.randint(0, 60), rng.randint(0, 60)])
        if ranges_left and rng.random() < 0.4:
            ranges_left -= 1
            high = low + rng.choice([20, rng.randint(1, 90)])
            sales.append({"firm": firm, "segment": segment, "low": low / scale, "high": high / scale})
        else:
            sales.append({"firm": firm, "segment": segment, "value": (low + (firm == "F0")) / scale})
    if rng.random() < 0.3:
        seen["a segment in no market"] += 1
        sales.append({"firm": rng.choice(firms), "segment": "z", "value": rng.randint(1, 60)})
    groups = random_groups(firms)
    holders = sorted({group["owner"] for group in groups} - set(firms))
    merger = rng.sample(firms + holders, rng.choice([2, 2, 3]))
    seen["an owner with no sales"] += bool(holders)
    seen["a party with no sales"] += any(party in holders for party in merger)
    return {
        "sales": sales,
        "groups": groups,
        "merger": merger,
        "markets": [{"name": name, "segments": list(name)} for name in ["x", "y", "xy"]],
        "thresholds": [random_threshold() for _ in range(rng.randint(1, 3))],
    }


def dominated_case():
    """A large rival raises concentration as it dilutes the increase, so the two pull apart."""
    sales = []
    for segment in "xy":
        low = rng.randint(5, 30)
        sales += [{"firm": firm, "segment": segment, "value": rng.randint(5, 25)} for firm in ["F0", "F1"]]
        sales.append({"firm": "F2", "segment": segment, "low": low, "high": low * rng.randint(4, 12)})
    return {
        "sales": sales,
        "groups": [],
        "merger": ["F0", "F1"],
        "markets": [{"name": name, "segments": [name]} for name in rng.choice(["x", "xy", "xy", "xy"])],
        "thresholds": [{"concentration_above": rng.randint(5500, 7000), "increase_above": rng.randint(200, 700)}],
    }


def case_with_others():
    """Segment w has only others. The limits aren't round, so that floats can tell a bound's side."""
    sales = []
    for firm, segment in itertools.product(["F0", "F1", "F2"], "xy"):
        sales.append({"firm": firm, "segment": segment, "value": rng.choice([0, 2, rng.randint(1, 30), rng.randint(1, 30)])})
    for entry in rng.sample(sales, rng.randint(0, 2)):
        low = entry.pop("value")
        entry.update(low=low, high=low + rng.randint(1, 20))
    others = []
    for segment in rng.sample("xyw", 3):
        limit = rng.choice([2.5, 10, rng.randint(3, 30)])
        low = rng.choice([0, 2 * limit, rng.randint(1, int(4 * limit))])
        total = rng.choice([{"value": low}, {"low": low, "high": low + rng.randint(1, int(3 * limit))}])
        if segment == "w" or rng.random() < 0.7:
            others.append({"segment": segment, **total, "each_at_most": limit})
    can_sell = {entry["segment"] for entry in sales + others if ends(entry)[1] > 0}
    names = rng.sample([name for name in ["x", "y", "w", "xy", "xw", "xyw"] if can_sell & set(name)], 2)
    return {
        "sales": sales,
        "others": others,
        "groups": random_groups(["F0", "F1", "F2"]),
        "merger": ["F0", "F1"],
        "markets": [{"name": name, "segments": list(name)} for name in names],
        "thresholds": [{key: limit / 2 + 0.137 for key, limit in random_threshold().items()}],
    }


def top(case, firm):
    for group in case["groups"]:
        if firm in group["firms"]:
            return top(case, group["owner"])
    return firm


def measure(case, point):
    """Returns the three measures for a point, which gives each (firm, segment) its sales."""
    merging, total = {top(case, firm) for firm in case["merger"]}, sum(point.values())
    shares_before, shares_after = Counter(), Counter()
    for (firm, _), sales in point.items():
        if firm == COUNTLESS:
            continue
        owner = top(case, firm)
        shares_before[owner] += 100 * sales / total
        shares_after["merged" if owner in merging else owner] += 100 * sales / total
    before, after = (sum(s * s for s in shares.values()) for shares in (shares_before, shares_after))
    return {"before": before, "after": after, "increase": after - before}


def verdict_at(case, values):
    crossed = any(
        all(values[LIMITED[key]] > Fraction(str(limit)) for key, limit in limits.items())
        for limits in case["thresholds"]
    )
    return "flagged" if crossed else "clear"


def ends(entry):
    return tuple(Fraction(str(entry.get("value", entry.get(end)))) for end in ("low", "high"))


def key_of(figure):
    return figure.get("firm") or figure["others"], figure["segment"]


def points(ranges):
    for corner in itertools.product(*map(set, ranges.values())):
        yield dict(zip(ranges, corner))
    for _ in range(5):
        yield {key: low + (high - low) * rng.randint(0, 97) / 97 for key, (low, high) in ranges.items()}


def search(ranges, cost):
    """Minimizes a cost in floats, by ternary search on one figure at a time."""
    point, best = {key: float(high) for key, (_, high) in ranges.items()}, float("inf")
    while cost(point) < best - 1e-7:
        best = cost(point)
        for key, (low, high) in ranges.items():
            low, high = float(low), float(high)
            while high - low > 1e-8:
                left, right = (2 * low + high) / 3, (low + 2 * high) / 3
                if cost({**point, key: left}) < cost({**point, key: right}):
                    high = right
                else:
                    low = left
            point[key] = low
    return cost(point)


def check_market(case, market):
    ranges = {key_of(e): ends(e) for e in case["sales"] if e["segment"] in market["name"]}
    measured = [measure(case, point) for point in points(ranges) if any(point.values())]

    for name in MEASURES:
        low, high = ends(market[name])
        values = [each[name] for each in measured]
        assert market[name]["is_tight"] and low <= min(values) and max(values) <= high, name
        if name == "increase":
            assert low == min(values)
            assert abs(high + search(ranges, lambda point: -measure(case, point)[name])) < 1e-3
        else:
            assert high == max(values)
            assert abs(low - search(ranges, lambda point: measure(case, point)[name])) < 1e-3

    missing = sorted(key for key, (low, high) in ranges.items() if low < high)
    if market["verdict"] != "unresolved":
        assert all(verdict_at(case, values) == market["verdict"] for values in measured)
        assert not market["requests"]
        return

    keys = [key_of(request["figure"]) for request in market["requests"]]
    assert missing and sorted(keys) == missing
    for key, request in zip(keys, market["requests"]):
        for outcome in request["outcomes"]:
            for point in points({**ranges, key: ends(outcome)}):
                if any(point.values()):
                    assert verdict_at(case, measure(case, point)) == outcome["verdict"], key


class Tail(NamedTuple):
    segment: str
    low: Fraction
    high: Fraction
    each_at_most: Fraction
    one_at_least: Fraction

    @staticmethod
    def read(entry):
        (low, high), least = ends(entry), Fraction(entry.get("one_at_least", 0))
        return Tail(entry["segment"], max(low, least), high, Fraction(entry["each_at_most"]), least)

    def totals(self):
        """Returns its ends, and each total between them at which every owner is at its limit."""
        filled = (n * self.each_at_most for n in range(self.high // self.each_at_most + 1))
        return {self.low, self.high, *(total for total in filled if total >= self.low)}

    def packed(self, total):
        full, rest = divmod(total, self.each_at_most)
        return {(f"U{n}", self.segment): amount for n, amount in enumerate([self.each_at_most] * full + [rest])}

    def at_random(self):
        left, amounts = anywhere(self.low, self.high), []
        while left:
            least = self.each_at_most / 2 if amounts else self.one_at_least
            amounts.append(min(left, anywhere(least, self.each_at_most)))
            left -= amounts[-1]
        owners = rng.sample(range(len(amounts) + 2), len(amounts))
        return {(f"U{n}", self.segment): amount for n, amount in zip(owners, amounts)}

    def scattered(self, total):
        """The large owners of two segments add the least when they aren't the same."""
        large = f"U{self.segment}", self.segment
        return {large: self.one_at_least, (COUNTLESS, self.segment): total - self.one_at_least}


def anywhere(low, high):
    return low + (high - low) * rng.randint(0, 12) / 12


def joined(parts):
    return {key: sales for part in parts for key, sales in part.items()}


def bounds_with_others(case, ranges, tails):
    """Returns each measure's least and greatest values, and tries random divisions against them."""
    packings = [[tail.packed(total) for total in tail.totals()] for tail in tails]
    corners = [dict(zip(ranges, corner)) for corner in itertools.product(*map(set, ranges.values()))]
    uneven = [joined(parts) for parts in itertools.product(corners, *packings)]
    measured = [measure(case, point) for point in uneven if any(point.values())]

    def least(cost, totals):
        others = {key: float(sales) for key, sales in joined(map(Tail.scattered, tails, totals)).items()}
        return search(ranges, lambda point: cost(measure(case, point | others)))

    lows, highs = [tail.low for tail in tails], [tail.high for tail in tails]
    bounds = {}
    for name in "before", "after":
        # The low end is a float, whose rounding mustn't lift a single value over a limit that it equals.
        values = [at[name] for at in measured]
        bounds[name] = min(least(lambda at: at[name], highs), *values), max(values)
    can_merge = any(high for _, high in ranges.values())
    greatest_increase = -least(lambda at: -at["increase"], lows) if can_merge else 0
    bounds["increase"] = min(at["increase"] for at in measured), greatest_increase

    for _ in range(3):
        point = joined([{key: anywhere(*each) for key, each in ranges.items()}, *map(Tail.at_random, tails)])
        if any(point.values()):
            for name, value in measure(case, point).items():
                assert bounds[name][0] - 1e-3 <= value <= bounds[name][1] + 1e-3, (name, point)
    return bounds


def verdict_of(case, bounds):
    at_lows, at_highs = (verdict_at(case, {name: bounds[name][end] for name in MEASURES}) for end in (0, 1))
    return at_lows if at_lows == at_highs else "unresolved"


def check_market_with_others(case, market):
    ranges = {key_of(e): ends(e) for e in case["sales"] if e["segment"] in market["name"]}
    entries = [entry for entry in case["others"] if entry["segment"] in market["name"]]
    tails = [Tail.read(entry) for entry in entries]
    seen["tails that are joined"] += len(tails) > 1
    seen["a market of only others"] += not ranges
    seen["large owners in two segments"] += sum(tail.one_at_least > 0 for tail in tails) > 1

    bounds = bounds_with_others(case, ranges, tails)
    for name in MEASURES:
        exact_end = 0 if name == "increase" else 1
        assert market[name]["is_tight"] and ends(market[name])[exact_end] == bounds[name][exact_end], name
        assert abs(ends(market[name])[1 - exact_end] - bounds[name][1 - exact_end]) < 1e-3, name
    assert market["verdict"] == verdict_of(case, bounds)

    missing = dict(ranges)
    for tail in tails:
        missing["total", tail.segment] = tail.low, tail.high
        missing["largest", tail.segment] = tail.one_at_least, min(tail.each_at_most, tail.high)
    missing = [(key, (low, high)) for key, (low, high) in missing.items() if low < high]
    if not missing:
        missing = [(("each", tail.segment), (0, min(tail.each_at_most, tail.high))) for tail in tails if tail.high]
        seen["only the division in doubt"] += market["verdict"] == "unresolved"
    requested = [(key_of(request["figure"]), ends(request["figure"])) for request in market["requests"]]
    assert sorted(requested) == (sorted(missing) if market["verdict"] == "unresolved" else [])
    assert requested or market["verdict"] != "unresolved"

    def given(tail, key, low, high):
        if key == ("total", tail.segment):
            return tail._replace(low=low, high=high)
        if key == ("largest", tail.segment):
            return tail._replace(low=max(tail.low, low), each_at_most=high, one_at_least=low)
        return tail

    # The model is slow, so it screens three of each request's tenths again.
    for (key, (start, end)), request in zip(requested, market["requests"]):
        if key[0] == "each":
            assert not request["outcomes"]
            continue
        for n in rng.sample(range(10), 3):
            part = start + (end - start) * n / 10, start + (end - start) * (n + 1) / 10
            narrowed = {each: part if each == key else ranges[each] for each in ranges}
            verdict = verdict_of(case, bounds_with_others(case, narrowed, [given(tail, key, *part) for tail in tails]))
            said = [each["verdict"] for each in request["outcomes"] if ends(each)[0] <= part[0] < ends(each)[1]]
            assert (said or ["unresolved"]) == [verdict], (key, part)
            seen[f"{verdict} by the {key[0]}"] += 1


def check_reading(case, report):
    """Each report has to say who merges, whose sales count as another's, and what's left out."""
    merging = {top(case, firm) for firm in case["merger"]}
    owners = {entry["firm"]: top(case, entry["firm"]) for entry in case["sales"]}
    in_markets = {segment for market in case["markets"] for segment in market["segments"]}
    left_out = sorted({entry["segment"] for entry in case["sales"]} - in_markets)
    others = case.get("others", [])
    left_out += [entry["segment"] for entry in others if entry["segment"] not in [*in_markets, *left_out]]
    grouped = {owner for firm, owner in owners.items() if firm != owner}
    groups = {owner: [firm for firm in owners if owners[firm] == owner] for owner in grouped}

    assert set(report["merging_owners"]) == merging
    assert {group["owner"]: group["firms"] for group in report["groups"]} == groups
    assert report["segments_in_no_market"] == left_out
    assert ("others" in report) == bool(others)
    for entry, shown in zip(others, report.get("others", []), strict=True):
        limits = [Fraction(shown.get(key, 0)) for key in ["each_at_most", "one_at_least"]]
        assert Tail(shown["segment"], *ends(shown), *limits) == Tail.read(entry)
        assert ("one_at_least" in shown) == (entry.get("one_at_least", 0) > 0)
        seen["a low that's raised"] += ends(shown) != ends(entry)

    merger, *lines = run(case).split("\n\n")[0].splitlines()
    assert set(re.findall(r"[FH]\d", merger)) == merging and ("within" in merger) == (len(merging) == 1)
    expected = [f"Counted as {owner}: {', '.join(firms)}" for owner, firms in groups.items()]
    assert sorted(lines[: len(groups)]) == sorted(expected)
    expected = []
    for tail in map(Tail.read, others):
        total = " to ".join(f"{float(end):g}" for end in sorted({tail.low, tail.high}))
        floor = f", one at least {float(tail.one_at_least):g}" if tail.one_at_least else ""
        expected.append(f"Others in {tail.segment}: {total}, at most {float(tail.each_at_most):g} each{floor}")
    expected += [f"Segments in no market: {', '.join(left_out)}"] * bool(left_out)
    assert lines[len(groups) :] == expected


def percent_of_range(request, verdicts):
    low, high = ends(request["figure"])
    outcomes = [ends(outcome) for outcome in request["outcomes"] if outcome["verdict"] in verdicts]
    return 100 * sum(end - start for start, end in outcomes) / (high - low)


def check_ranking(report):
    # An answer is worth nothing to a market whose outcome the report already shows.
    in_doubt, foregone = Counter(), Counter()
    for market in report["markets"]:
        requests = market["requests"]
        percents = [request["settles_percent"] for request in requests]
        assert percents == sorted(percents, reverse=True)
        assert percents == [percent_of_range(request, ["clear", "flagged"]) for request in requests]
        is_known = any(percent_of_range(each, [verdict]) == 100 for each in requests for verdict in ["clear", "flagged"])
        for request in requests:
            (foregone if is_known else in_doubt)[key_of(request["figure"])] += request["settles_percent"]

    seen["a foregone market beside one in doubt"] += bool(foregone and in_doubt)
    seen["only foregone markets"] += bool(foregone and not in_doubt)
    totals, first = in_doubt or foregone, report.get("most_worth_requesting")
    assert (first is not None) == bool(totals)
    assert first is None or totals.get(key_of(first)) == max(totals.values())


def check_an_answer(case, report):
    """Puts an answer that a request names into the file, as an analyst would, and screens it again."""
    promises = [
        (at, request["figure"], outcome)
        for at, market in enumerate(report["markets"])
        for request in market["requests"]
        for outcome in request["outcomes"]
    ]
    if not promises:
        return
    at, figure, outcome = rng.choice(promises)
    market, answer = case["markets"][at], outcome[rng.choice(["low", "high"])]
    alone = {**case, "markets": [market]}
    assert verdict_given(alone, market, figure, answer, answer) == outcome["verdict"], (figure, answer)
    seen["an answered request"] += 1


def check_answers_for_largest(case, report):
    """Enters the first tenth of each range that a request names, and screens the market again."""
    for market in report["markets"]:
        for request in market["requests"]:
            figure = request["figure"]
            if figure.get("others") != "largest":
                continue
            start, end = ends(figure)
            for outcome in request["outcomes"]:
                low = ends(outcome)[0]
                high = low + (end - start) / 10
                assert verdict_given(case, market, figure, low, high) == outcome["verdict"], (figure, outcome)
                seen["an answer for the largest"] += 1


def check_answers_for_each_owner(case):
    """Enters just what the text asks for, from some true sales, which the next bounds must cover."""
    tails = [Tail.read(entry) for entry in case["others"]]
    asked = re.findall(r"each of the others in (\w) \(.*\)(, with their sales in every other segment)?", run(case))
    for segment, elsewhere in sorted(set(asked)):
        listed = {key_of(entry): anywhere(*ends(entry)) for entry in case["sales"]}
        unlisted = joined(rng.choice([tail.packed(tail.high), tail.at_random()]) for tail in tails)
        owners = {owner for (owner, where), sales in unlisted.items() if where == segment and sales}
        answer = {key: sales for key, sales in unlisted.items() if key[0] in owners and (elsewhere or key[1] == segment)}

        # A twelfth has no exact decimal, so each figure is entered to the thousandths around it.
        def entry(where, sales, **more):
            return {"segment": where, "low": floor(sales * 1000) / 1000, "high": ceil(sales * 1000) / 1000, **more}

        moved = [entry(where, sales, firm=owner) for (owner, where), sales in answer.items()]
        others = []
        for tail in tails:
            left = sum(sales for key, sales in unlisted.items() if key[1] == tail.segment and key not in answer)
            others.append(entry(tail.segment, left, each_at_most=float(tail.each_at_most)))

        again = json_report({**case, "sales": case["sales"] + moved, "others": others})
        for market in again["markets"]:
            truth = {key: sales for key, sales in (listed | unlisted).items() if key[1] in market["name"]}
            for name, value in measure(case, truth).items():
                assert ends(market[name])[0] <= value <= ends(market[name])[1], (name, case, moved)
        assert bool(elsewhere) == any(tail.high for tail in tails if tail.segment != segment), case
        seen["owners who may sell elsewhere"] += bool(elsewhere)


def check_text(case, report):
    """Moves each limit to just beside an end of a bound, where rounding could cross it."""

    def beside_an_end(name):
        end = rng.choice(ends(rng.choice(report["markets"])[name]))
        return float(round(end, rng.randint(1, 5)))

    thresholds = [{key: beside_an_end(LIMITED[key]) for key in limits} for limits in case["thresholds"]]
    case = {**case, "thresholds": thresholds}
    for market, text in zip(report["markets"], run(case).split("\n\n")[1:-1], strict=True):
        heading, *rows = text.splitlines()
        exact, printed = {}, {}
        for name, row in zip(MEASURES, rows):
            numbers = [Fraction(number) for number in re.findall(r"\d+\.\d+", row)]
            exact[name], printed[name] = ends(market[name]), (numbers[0], numbers[-1])
            (low, high), (printed_low, printed_high) = exact[name], printed[name]
            if low == high:
                assert len(numbers) == 1 and abs(printed_low - low) <= Fraction(1, 200), row
            else:
                assert 0 <= low - printed_low < Fraction(1, 100), row
                assert 0 <= printed_high - high < Fraction(1, 100), row
            seen["more than two places"] += bool(re.search(r"\.\d{3}", row))

        for bounds in exact, printed:
            assert heading == f"{market['name']}: {verdict_of(case, bounds)}", text


def check_case_with_others(case):
    with shown_on_failure(case):
        # A limit inside a bound leaves the market unresolved, and one near its low end can be passed.
        if rng.random() < 0.7:
            low, high = ends(json_report(case)["markets"][0]["after"])
            limit = low + (high - low) * rng.choice([0.0137, 0.137, 0.637])
            case["thresholds"] = [{"concentration_above": round(limit, 3)}]
        report = json_report(case)
        for market in report["markets"]:
            check_market_with_others(case, market)
        check_reading(case, report)
        check_ranking(report)
        check_answers_for_largest(case, report)
        check_text(case, report)


KINDS = [
    "clear",
    "flagged",
    "unresolved",
    "concentration_above",
    "increase_above",
    "concentration_above and increase_above",
    "an owner with no sales",
    "a party with no sales",
    "a firm that's not in every market",
    "a segment in no market",
    "a foregone market beside one in doubt",
    "only foregone markets",
    "an answered request",
    "more than two places",
    "tails that are joined",
    "a market of only others",
    "clear by the total",
    "flagged by the total",
    "clear by the largest",
    "flagged by the largest",
    "an answer for the largest",
]

count = int(os.environ.get("CASES", 80))

if __name__ == "__main__":
    for _ in range(count):
        with shown_on_failure(random_case()) as case:
            report = json_report(case)
            for market in report["markets"]:
                seen[market["verdict"]] += 1
                check_market(case, market)
            check_reading(case, report)
            check_ranking(report)
            check_an_answer(case, report)
            check_text(case, report)

    for _ in range(count):
        with shown_on_failure(dominated_case()) as case:
            check_ranking(json_report(case))

    for _ in range(count * 3 // 4):
        check_case_with_others(case_with_others())

    assert all(seen[kind] >= 10 for kind in KINDS), seen
