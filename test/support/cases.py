"""Draws random case files."""
import itertools

from .draws import rng, seen
from .model import ends


def market_of(letters):
    """Each segment is one letter, so "xy" is the market that joins x and y."""
    return {"name": letters, "segments": list(letters)}


def random_threshold():
    limits = {"concentration_above": rng.randint(2000, 6000), "increase_above": rng.randint(0, 1500)}
    keys = rng.choice([list(limits), list(limits), ["concentration_above"], ["increase_above"]])
    seen[" and ".join(keys)] += 1
    return {key: limits[key] for key in keys}


def random_groups(firms):
    """Returns chains of owners in any order. H0 and H1 are owners with no sales of their own."""
    names, groups = ["H0", "H1", *firms], []
    for n in reversed(range(1, len(names))):
        owns_some = any(group["owner"] == names[n] for group in groups)
        if (names[n] in firms or owns_some) and rng.random() < 0.3:
            groups.append({"owner": rng.choice(names[:n]), "firms": [names[n]]})
    rng.shuffle(groups)
    return groups


def random_case():
    firms = [f"F{n}" for n in range(rng.randint(3, 6))]
    scale = rng.choice([1, 1, 4, 100])
    sales, ranges_left = [], 5
    for firm, segment in itertools.product(firms, "xy"):
        if firm != "F0" and segment == "y" and rng.random() < 0.15:
            seen["a firm that's not in every market"] += 1
            continue
        low = rng.choice([0, 10, rng.randint(0, 60), rng.randint(0, 60)])
        if ranges_left and rng.random() < 0.4:
            ranges_left -= 1
            high = low + rng.choice([20, rng.randint(1, 90)])
            sales.append({"firm": firm, "segment": segment, "low": low / scale, "high": high / scale})
        else:
            sales.append({"firm": firm, "segment": segment, "value": (low + (firm == "F0")) / scale})
    if rng.random() < 0.3:
        seen["a segment in no market"] += 1
        sales.append({"firm": rng.choice(firms), "segment": "z", "value": rng.randint(1, 60)})
    groups = random_groups(firms)
    holders = sorted({group["owner"] for group in groups} - set(firms))
    merger = rng.sample(firms + holders, rng.choice([2, 2, 3]))
    seen["an owner with no sales"] += bool(holders)
    seen["a party with no sales"] += any(party in holders for party in merger)
    return {
        "sales": sales,
        "groups": groups,
        "merger": merger,
        "markets": [market_of(letters) for letters in ["x", "y", "xy"]],
        "thresholds": [random_threshold() for _ in range(rng.randint(1, 3))],
    }


def dominated_case():
    """A large rival raises concentration as it dilutes the increase, so the two pull apart."""
    sales = []
    for segment in "xy":
        low = rng.randint(5, 30)
        sales += [{"firm": firm, "segment": segment, "value": rng.randint(5, 25)} for firm in ["F0", "F1"]]
        sales.append({"firm": "F2", "segment": segment, "low": low, "high": low * rng.randint(4, 12)})
    return {
        "sales": sales,
        "groups": [],
        "merger": ["F0", "F1"],
        "markets": [market_of(letters) for letters in rng.choice(["x", "xy", "xy", "xy"])],
        "thresholds": [{"concentration_above": rng.randint(5500, 7000), "increase_above": rng.randint(200, 700)}],
    }


def case_with_others():
    """Segment w has only others. The limits aren't round, so that floats can tell a bound's side."""
    sales = []
    for firm, segment in itertools.product(["F0", "F1", "F2"], "xy"):
        sales.append({"firm": firm, "segment": segment, "value": rng.choice([0, 2, rng.randint(1, 30), rng.randint(1, 30)])})
    for entry in rng.sample(sales, rng.randint(0, 2)):
        low = entry.pop("value")
        entry.update(low=low, high=low + rng.randint(1, 20))
    others = []
    for segment in rng.sample("xyw", 3):
        limit = rng.choice([2.5, 10, rng.randint(3, 30)])
        low = rng.choice([0, 2 * limit, rng.randint(1, int(4 * limit))])
        total = rng.choice([{"value": low}, {"low": low, "high": low + rng.randint(1, int(3 * limit))}])
        if segment == "w" or rng.random() < 0.7:
            others.append({"segment": segment, **total, "each_at_most": limit})
    can_sell = {entry["segment"] for entry in sales + others if ends(entry)[1] > 0}
    possible = map(market_of, ["x", "y", "w", "xy", "xw", "xyw"])
    markets = rng.sample([market for market in possible if can_sell & set(market["segments"])], 2)
    return {
        "sales": sales,
        "others": others,
        "groups": random_groups(["F0", "F1", "F2"]),
        "merger": ["F0", "F1"],
        "markets": markets,
        "thresholds": [{key: limit / 2 + 0.137 for key, limit in random_threshold().items()}],
    }
