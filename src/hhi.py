"""Bounds market concentration over ranges of sales, in exact fractions. It answers hhi.stet.

A measure depends on the owners' sales only through their total and the sum of their squares. For a
given total, that sum is least when sales are as even as the ranges allow, and greatest when they're
as uneven. So each end of a bound is found on a path from all the lows to all the highs:

- The even path raises the smallest owners together. Its points are real sales, so it's exact.
- The uneven path raises one owner at a time, and overstates the square of one that's partway up.
  If the best point is partway up a range, that range is split and each part is searched again.

Unlisted owners come as dust on the even path, which adds sales and no squares, and as crowds on the
uneven one. A crowd is any number of owners with the same range, and a listed owner is a crowd of one.

Each answer comes with the evidence that Stet needs to check it.
"""
from __future__ import annotations

import heapq
from bisect import bisect_right
from collections import Counter, defaultdict
from fractions import Fraction
from itertools import accumulate, pairwise
from typing import NamedTuple

import stet
from stet import Answer, Bound, Extremes, Range, Split

# A monopoly's index, with shares in percent.
MONOPOLY = 10_000


class Leg(NamedTuple):
    """A stretch of a path, on which `movers` owners each sell `level + t`, for t up to `length`.

    Their total is then `total + movers * t`, and their squares `squares + slope * t + curve * t^2`.
    """

    total: int
    squares: int
    movers: int
    slope: int
    curve: int
    level: int
    length: int

    def at(self, t):
        return self.total + self.movers * t, self.squares + (self.slope + self.curve * t) * t


class Score(NamedTuple):
    """What a search maximizes, for some owners in a market where the others sell `outside`."""

    squares_weight: int
    total_weight: int = 0
    outside: int = 0

    def numerator(self, total, squares):
        return self.total_weight * total**2 + self.squares_weight * squares

    def at(self, total, squares):
        return Fraction(self.numerator(total, squares), (total + self.outside) ** 2)

    def is_falling(self, total, squares, slope):
        """Says whether it falls from here, if each unit of sales adds `slope` to the squares."""
        gain = 2 * self.total_weight * total + self.squares_weight * slope
        return gain * (total + self.outside) < 2 * self.numerator(total, squares)

    def best_corner(self, start, legs):
        """Returns the greatest score at an end of a leg, and the most legs that lead to it."""
        # Scores are compared by multiplying out, which is far quicker than reducing each fraction.
        best, best_size, best_walked = None, None, None
        for walked, (total, squares) in enumerate([start, *(leg.at(leg.length) for leg in legs)]):
            numerator, size = self.numerator(total, squares), (total + self.outside) ** 2

            # An empty market has no shares to score.
            if size > 0 and (best is None or numerator * best_size >= best * size):
                best, best_size, best_walked = numerator, size, walked
        return Fraction(best, best_size), best_walked

    def peak(self, leg):
        """Returns the score and the level at which it stops rising inside a leg, or None."""
        # The score is (a + b t + c t^2) / (size + movers t)^2. Its derivative has the sign of
        # `rise - fall * t`, since the terms in t^2 cancel, so a peak is at a rational point.
        a = self.numerator(leg.total, leg.squares)
        b = self.total_weight * 2 * leg.total * leg.movers + self.squares_weight * leg.slope
        c = self.total_weight * leg.movers**2 + self.squares_weight * leg.curve
        size = leg.total + self.outside
        rise = b * size - 2 * leg.movers * a
        fall = b * leg.movers - 2 * c * size
        if 0 < rise < fall * leg.length:
            t = Fraction(rise, fall)
            return self.at(*leg.at(t)), leg.level + t
        return None


def at_lows(ranges):
    return sum(low for low, _ in ranges), sum(low * low for low, _ in ranges)


def even_path(ranges):
    """Yields the legs on which every owner is as near to one rising level as its range allows."""
    joining = Counter()
    for low, high in ranges:
        joining[low] += 1
        joining[high] -= 1

    point, movers = at_lows(ranges), 0
    for level, next_level in pairwise(sorted(joining)):
        movers += joining[level]
        if movers > 0:
            leg = Leg(*point, movers, 2 * movers * level, movers, level, next_level - level)
            yield leg
            point = leg.at(leg.length)


class Tier(NamedTuple):
    """Crowds whose chords are equally steep. They take one leg, so a search passes them in one step."""

    slope: int
    crowds: list[tuple[int, int, int]]  # each is (low, high, how many owners it has)
    offsets: list[int]  # how far along the leg each crowd starts, and then where the last one ends

    @staticmethod
    def of(slope, crowds):
        lengths = [(high - low) * size for low, high, size in crowds]
        return Tier(slope, crowds, list(accumulate(lengths, initial=0)))


def uneven_path(crowds):
    """Returns the tiers of the crowds that aren't exact, where each square is replaced by its chord.

    The chord is never below the square, and meets it at both ends. Taking the steepest chords first
    gives the greatest sum for each total, so no real sales have a greater sum of squares.
    """
    by_slope = defaultdict(list)
    for low, high, size in crowds:
        if low < high:
            by_slope[low + high].append((low, high, size))
    return [Tier.of(slope, by_slope[slope]) for slope in sorted(by_slope, reverse=True)]


def best_when_even(score, ranges):
    """Returns the greatest value of a score that falls as the squares grow, and its level."""
    legs = list(even_path(ranges))
    peaks = [peak for peak in map(score.peak, legs) if peak is not None]
    best, walked = score.best_corner(at_lows(ranges), legs)
    level = legs[walked - 1].level + legs[walked - 1].length if walked else 0

    # A tie goes to the highest level, as Stet can't check one where these owners sell nothing.
    return max([(best, level), *peaks])


class Cell(NamedTuple):
    """A part of the ranges. Cells sort with the highest ceiling first, and then the reached one."""

    negated_ceiling: Fraction
    needs_split: bool
    number: int
    start: tuple[int, int]  # the total and the squares, with every owner at its low
    tiers: list[Tier]
    raised: list[tuple[int, int, int]]  # the owners that splits have put at their highs
    walked: tuple[int, int]  # how many tiers lead to its ceiling, and how many crowds of the next
    partway: Fraction  # how much more the next crowd sells there than at its low

    def walked_crowds(self):
        at, passed = self.walked
        crowds = [crowd for tier in self.tiers[:at] for crowd in tier.crowds]
        return crowds + self.tiers[at].crowds[:passed] if passed else crowds


def explore(score, start, tiers, raised, number):
    """The chords get flatter along the path, so once the score falls, it never rises again."""
    total, squares = start
    for at, (slope, _, offsets) in enumerate(tiers):
        end = total + offsets[-1], squares + slope * offsets[-1]
        if score.is_falling(*end, slope):
            leg = Leg(total, squares, 1, slope, 0, 0, offsets[-1])
            ceiling, offset = score.peak(leg) or (score.at(total, squares), 0)
            passed = bisect_right(offsets, offset) - 1
            partway = offset - offsets[passed]
            return Cell(-ceiling, partway > 0, number, start, tiers, raised, (at, passed), partway)
        total, squares = end
    return Cell(-score.at(total, squares), False, number, start, tiers, raised, (len(tiers), 0), 0)


def split(cell):
    """Returns a split and the two parts of a cell, one of which has its best score.

    The score is quasiconvex, so it's greatest with each owner at an end of its range. Owners with
    the same range are interchangeable, so only the number at the high end matters. The parts are
    that fewer than the count are there, and that at least so many are. Each is (start, tiers,
    raised), and shares all but one of its tiers with the cell.

    Listed owners are halved. A crowd could need thousands of halvings, so it's cut at the peak.
    """
    at, passed = cell.walked
    slope, crowds, _ = cell.tiers[at]
    low, high, _ = crowds[passed]
    rest = [each for each in crowds if each[0] != low]
    size = sum([each[2] for each in crowds if each[0] == low])
    are_listed = size == len(crowds) - len(rest)
    count = (size + 1) // 2 if are_listed else cell.partway // (high - low) + 1

    def tiers_with(undecided):
        owners = [(low, high, 1)] * undecided if are_listed or undecided == 0 else [(low, high, undecided)]
        return [*cell.tiers[:at], Tier.of(slope, rest + owners), *cell.tiers[at + 1 :]]

    (total, squares), rise = cell.start, (high - low) * count
    fewer = cell.start, tiers_with(count - 1), cell.raised
    at_least = (total + rise, squares + slope * rise), tiers_with(size - count), [*cell.raised, (low, high, count)]
    return Split(cell.number, Range(low, high), count), [fewer, at_least]


def count_raised(crowds, raised):
    """Says how many of each crowd are at their highs, given the ranges of all those who are."""
    left, counts = Counter(), []
    for low, high, size in raised:
        left[low, high] += size
    for low, high, size in crowds:
        counts.append(min(left[low, high], size))
        left[low, high] -= counts[-1]
    return counts


class Search(NamedTuple):
    """A ceiling on a score, the splits that led there, and whether its best corner reaches it."""

    ceiling: Fraction
    is_tight: bool
    splits: list[Split]
    raised: list[int]


def one_each(ranges):
    return [(low, high, 1) for low, high in ranges]


def best_when_uneven(score, crowds, max_splits):
    """Searches for the greatest value of a score that rises with the squares."""
    start = sum([low * size for low, _, size in crowds]), sum([low * low * size for low, _, size in crowds])
    tiers = uneven_path(crowds)
    if start[0] + score.outside == 0:
        # One owner may be the only seller. A search would miss that, on a leg that starts from nothing.
        low, high, _ = tiers[0].crowds[0]
        return Search(score.at(high, high * high), True, [], count_raised(crowds, [(low, high, 1)]))

    cells, splits = [explore(score, start, tiers, raised=[], number=0)], []
    while cells[0].needs_split and len(splits) < max_splits:
        cell = heapq.heappop(cells)
        made, parts = split(cell)
        splits.append(made)
        for part, number in zip(parts, [cell.number, len(splits)]):
            heapq.heappush(cells, explore(score, *part, number))
    best = cells[0]
    raised = count_raised(crowds, best.raised + best.walked_crowds())
    return Search(-best.negated_ceiling, not best.needs_split, splits, raised)


def answer(low, high, level, search, listed):
    """The search's first `listed` crowds are single owners."""

    def exact(value):
        return stet.Fraction(*value.as_integer_ratio())

    bound = Bound(exact(low * MONOPOLY), exact(high * MONOPOLY), search.is_tight)
    is_raised = [count > 0 for count in search.raised[:listed]]
    return Answer(bound, exact(level), search.splits, is_raised, search.raised[listed:])


def concentration(owners: list[Range], others: Extremes, max_splits: int) -> Answer:
    negated_low, level = best_when_even(Score(squares_weight=-1, outside=others.dust), owners + others.leaders)

    crowds = one_each(owners) + [(*crowd.sales, crowd.size) for crowd in others.crowds]
    search = best_when_uneven(Score(squares_weight=1), crowds, max_splits)

    # A search that stopped early can leave a ceiling above a monopoly, which no market exceeds.
    return answer(-negated_low, min(search.ceiling, 1), level, search, len(owners))


def increase(parties: list[Range], rivals: list[Range], max_splits: int) -> Answer:
    """Merging replaces the parties' squares with the square of their total.

    The difference is bounded directly, since subtracting one bound from another would be far wider.
    Rivals only dilute it, so it's least when they're at their highs and greatest at their lows.
    """
    if all(party.high == 0 for party in parties):
        search = Search(0, is_tight=True, splits=[], raised=[0] * len(parties))
        return answer(0, 0, 0, search, len(parties))

    gain = Score(total_weight=1, squares_weight=-1, outside=sum(rival.low for rival in rivals))
    loss = Score(total_weight=-1, squares_weight=1, outside=sum(rival.high for rival in rivals))
    search = best_when_uneven(loss, one_each(parties), max_splits)
    high, level = best_when_even(gain, parties)

    # A search that stopped early can leave a floor below zero, but merging never lowers the index.
    return answer(max(-search.ceiling, 0), high, level, search, len(parties))
