"""Checks the built program's reports against the slow model, and against its own next reports."""
import re
from collections import Counter
from fractions import Fraction
from math import ceil, floor

from .draws import rng, seen
from .model import (
    LIMITED, MEASURES, Tail, anywhere, bounds_with_others, ends, joined, key_of, measure, points, search, top,
    verdict_at, verdict_of,
)
from .program import json_report, run, shown_on_failure, verdict_given


def segments_of(case, market):
    """A report only names a market, so its segments are looked up in the case."""
    return next(each["segments"] for each in case["markets"] if each["name"] == market["name"])


def check_market(case, market):
    segments = segments_of(case, market)
    ranges = {key_of(e): ends(e) for e in case["sales"] if e["segment"] in segments}
    measured = [measure(case, point) for point in points(ranges) if any(point.values())]

    for name in MEASURES:
        low, high = ends(market[name])
        values = [each[name] for each in measured]
        assert market[name]["is_tight"] and low <= min(values) and max(values) <= high, name
        if name == "increase":
            assert low == min(values)
            assert abs(high + search(ranges, lambda point: -measure(case, point)[name])) < 1e-3
        else:
            assert high == max(values)
            assert abs(low - search(ranges, lambda point: measure(case, point)[name])) < 1e-3

    missing = sorted(key for key, (low, high) in ranges.items() if low < high)
    if market["verdict"] != "unresolved":
        assert all(verdict_at(case, values) == market["verdict"] for values in measured)
        assert not market["requests"]
        return

    keys = [key_of(request["figure"]) for request in market["requests"]]
    assert missing and sorted(keys) == missing
    for key, request in zip(keys, market["requests"]):
        for outcome in request["outcomes"]:
            for point in points({**ranges, key: ends(outcome)}):
                if any(point.values()):
                    assert verdict_at(case, measure(case, point)) == outcome["verdict"], key


def check_market_with_others(case, market):
    segments = segments_of(case, market)
    ranges = {key_of(e): ends(e) for e in case["sales"] if e["segment"] in segments}
    entries = [entry for entry in case["others"] if entry["segment"] in segments]
    tails = [Tail.read(entry) for entry in entries]
    seen["tails that are joined"] += len(tails) > 1
    seen["a market of only others"] += not ranges
    seen["large owners in two segments"] += sum(tail.one_at_least > 0 for tail in tails) > 1

    bounds = bounds_with_others(case, ranges, tails)
    for name in MEASURES:
        exact_end = 0 if name == "increase" else 1
        assert market[name]["is_tight"] and ends(market[name])[exact_end] == bounds[name][exact_end], name
        assert abs(ends(market[name])[1 - exact_end] - bounds[name][1 - exact_end]) < 1e-3, name
    assert market["verdict"] == verdict_of(case, bounds)

    missing = dict(ranges)
    for tail in tails:
        missing["total", tail.segment] = tail.low, tail.high
        missing["largest", tail.segment] = tail.one_at_least, min(tail.each_at_most, tail.high)
    missing = [(key, (low, high)) for key, (low, high) in missing.items() if low < high]
    if not missing:
        missing = [(("each", tail.segment), (0, min(tail.each_at_most, tail.high))) for tail in tails if tail.high]
        seen["only the division in doubt"] += market["verdict"] == "unresolved"
    requested = [(key_of(request["figure"]), ends(request["figure"])) for request in market["requests"]]
    assert sorted(requested) == (sorted(missing) if market["verdict"] == "unresolved" else [])
    assert requested or market["verdict"] != "unresolved"

    def given(tail, key, low, high):
        if key == ("total", tail.segment):
            return tail._replace(low=low, high=high)
        if key == ("largest", tail.segment):
            return tail._replace(low=max(tail.low, low), each_at_most=high, one_at_least=low)
        return tail

    # The model is slow, so it screens three of each request's tenths again.
    for (key, (start, end)), request in zip(requested, market["requests"]):
        if key[0] == "each":
            assert not request["outcomes"]
            continue
        for n in rng.sample(range(10), 3):
            part = start + (end - start) * n / 10, start + (end - start) * (n + 1) / 10
            narrowed = {each: part if each == key else ranges[each] for each in ranges}
            verdict = verdict_of(case, bounds_with_others(case, narrowed, [given(tail, key, *part) for tail in tails]))
            said = [each["verdict"] for each in request["outcomes"] if ends(each)[0] <= part[0] < ends(each)[1]]
            assert (said or ["unresolved"]) == [verdict], (key, part)
            seen[f"{verdict} by the {key[0]}"] += 1


def check_reading(case, report):
    """Each report has to say who merges, whose sales count as another's, and what's left out."""
    merging = {top(case, firm) for firm in case["merger"]}
    owners = {entry["firm"]: top(case, entry["firm"]) for entry in case["sales"]}
    in_markets = {segment for market in case["markets"] for segment in market["segments"]}
    left_out = sorted({entry["segment"] for entry in case["sales"]} - in_markets)
    others = case.get("others", [])
    left_out += [entry["segment"] for entry in others if entry["segment"] not in [*in_markets, *left_out]]
    grouped = {owner for firm, owner in owners.items() if firm != owner}
    groups = {owner: [firm for firm in owners if owners[firm] == owner] for owner in grouped}

    assert set(report["merging_owners"]) == merging
    assert {group["owner"]: group["firms"] for group in report["groups"]} == groups
    assert report["segments_in_no_market"] == left_out
    assert ("others" in report) == bool(others)
    for entry, shown in zip(others, report.get("others", []), strict=True):
        limits = [Fraction(shown.get(key, 0)) for key in ["each_at_most", "one_at_least"]]
        assert Tail(shown["segment"], *ends(shown), *limits) == Tail.read(entry)
        assert ("one_at_least" in shown) == (entry.get("one_at_least", 0) > 0)
        seen["a low that's raised"] += ends(shown) != ends(entry)

    merger, *lines = run(case).split("\n\n")[0].splitlines()
    assert set(re.findall(r"[FH]\d", merger)) == merging and ("within" in merger) == (len(merging) == 1)
    expected = [f"Counted as {owner}: {', '.join(firms)}" for owner, firms in groups.items()]
    assert sorted(lines[: len(groups)]) == sorted(expected)
    expected = []
    for tail in map(Tail.read, others):
        total = " to ".join(f"{float(end):g}" for end in sorted({tail.low, tail.high}))
        floor = f", one at least {float(tail.one_at_least):g}" if tail.one_at_least else ""
        expected.append(f"Others in {tail.segment}: {total}, at most {float(tail.each_at_most):g} each{floor}")
    expected += [f"Segments in no market: {', '.join(left_out)}"] * bool(left_out)
    assert lines[len(groups) :] == expected


def percent_of_range(request, verdicts):
    low, high = ends(request["figure"])
    outcomes = [ends(outcome) for outcome in request["outcomes"] if outcome["verdict"] in verdicts]
    return 100 * sum(end - start for start, end in outcomes) / (high - low)


def check_ranking(report):
    # An answer is worth nothing to a market whose outcome the report already shows.
    in_doubt, foregone = Counter(), Counter()
    for market in report["markets"]:
        requests = market["requests"]
        percents = [request["settles_percent"] for request in requests]
        assert percents == sorted(percents, reverse=True)
        assert percents == [percent_of_range(request, ["clear", "flagged"]) for request in requests]
        is_known = any(percent_of_range(each, [verdict]) == 100 for each in requests for verdict in ["clear", "flagged"])
        for request in requests:
            (foregone if is_known else in_doubt)[key_of(request["figure"])] += request["settles_percent"]

    seen["a foregone market beside one in doubt"] += bool(foregone and in_doubt)
    seen["only foregone markets"] += bool(foregone and not in_doubt)
    totals, first = in_doubt or foregone, report.get("most_worth_requesting")
    assert (first is not None) == bool(totals)
    assert first is None or totals.get(key_of(first)) == max(totals.values())


def check_an_answer(case, report):
    """Puts an answer that a request names into the file, as an analyst would, and screens it again."""
    promises = [
        (at, request["figure"], outcome)
        for at, market in enumerate(report["markets"])
        for request in market["requests"]
        for outcome in request["outcomes"]
    ]
    if not promises:
        return
    at, figure, outcome = rng.choice(promises)
    market, answer = case["markets"][at], outcome[rng.choice(["low", "high"])]
    alone = {**case, "markets": [market]}
    assert verdict_given(alone, market, figure, answer, answer) == outcome["verdict"], (figure, answer)
    seen["an answered request"] += 1


def check_answers_for_largest(case, report):
    """Enters the first tenth of each range that a request names, and screens the market again."""
    for market in report["markets"]:
        for request in market["requests"]:
            figure = request["figure"]
            if figure.get("others") != "largest":
                continue
            start, end = ends(figure)
            for outcome in request["outcomes"]:
                low = ends(outcome)[0]
                high = low + (end - start) / 10
                assert verdict_given(case, market, figure, low, high) == outcome["verdict"], (figure, outcome)
                seen["an answer for the largest"] += 1


def check_answers_for_each_owner(case):
    """Enters just what the text asks for, from some true sales, which the next bounds must cover."""
    tails = [Tail.read(entry) for entry in case["others"]]
    asked = re.findall(r"each of the others in (\w) \(.*\)(, with their sales in every other segment)?", run(case))
    for segment, elsewhere in sorted(set(asked)):
        listed = {key_of(entry): anywhere(*ends(entry)) for entry in case["sales"]}
        unlisted = joined(rng.choice([tail.packed(tail.high), tail.at_random()]) for tail in tails)
        owners = {owner for (owner, where), sales in unlisted.items() if where == segment and sales}
        answer = {key: sales for key, sales in unlisted.items() if key[0] in owners and (elsewhere or key[1] == segment)}

        # A twelfth has no exact decimal, so each figure is entered to the thousandths around it.
        def entry(where, sales, **more):
            return {"segment": where, "low": floor(sales * 1000) / 1000, "high": ceil(sales * 1000) / 1000, **more}

        moved = [entry(where, sales, firm=owner) for (owner, where), sales in answer.items()]
        others = []
        for tail in tails:
            left = sum(sales for key, sales in unlisted.items() if key[1] == tail.segment and key not in answer)
            others.append(entry(tail.segment, left, each_at_most=float(tail.each_at_most)))

        again = json_report({**case, "sales": case["sales"] + moved, "others": others})
        for market in again["markets"]:
            truth = {key: sales for key, sales in (listed | unlisted).items() if key[1] in segments_of(case, market)}
            for name, value in measure(case, truth).items():
                assert ends(market[name])[0] <= value <= ends(market[name])[1], (name, case, moved)
        assert bool(elsewhere) == any(tail.high for tail in tails if tail.segment != segment), case
        seen["owners who may sell elsewhere"] += bool(elsewhere)


def check_text(case, report):
    """Moves each limit to just beside an end of a bound, where rounding could cross it."""

    def beside_an_end(name):
        end = rng.choice(ends(rng.choice(report["markets"])[name]))
        return float(round(end, rng.randint(1, 5)))

    thresholds = [{key: beside_an_end(LIMITED[key]) for key in limits} for limits in case["thresholds"]]
    case = {**case, "thresholds": thresholds}
    for market, text in zip(report["markets"], run(case).split("\n\n")[1:-1], strict=True):
        heading, *rows = text.splitlines()
        exact, printed = {}, {}
        for name, row in zip(MEASURES, rows):
            numbers = [Fraction(number) for number in re.findall(r"\d+\.\d+", row)]
            exact[name], printed[name] = ends(market[name]), (numbers[0], numbers[-1])
            (low, high), (printed_low, printed_high) = exact[name], printed[name]
            if low == high:
                assert len(numbers) == 1 and abs(printed_low - low) <= Fraction(1, 200), row
            else:
                assert 0 <= low - printed_low < Fraction(1, 100), row
                assert 0 <= printed_high - high < Fraction(1, 100), row
            seen["more than two places"] += bool(re.search(r"\.\d{3}", row))

        for bounds in exact, printed:
            assert heading == f"{market['name']}: {verdict_of(case, bounds)}", text


def check_case_with_others(case):
    with shown_on_failure(case):
        # A limit inside a bound leaves the market unresolved, and one near its low end can be passed.
        if rng.random() < 0.7:
            low, high = ends(json_report(case)["markets"][0]["after"])
            limit = low + (high - low) * rng.choice([0.0137, 0.137, 0.637])
            case["thresholds"] = [{"concentration_above": round(limit, 3)}]
        report = json_report(case)
        for market in report["markets"]:
            check_market_with_others(case, market)
        check_reading(case, report)
        check_ranking(report)
        check_answers_for_largest(case, report)
        check_text(case, report)
