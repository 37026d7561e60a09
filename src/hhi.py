"""Bounds market concentration over ranges of sales, in exact fractions. It answers hhi.stet.

A measure depends on the owners' sales only through their total and the sum of their squares. For a
given total, that sum is least when sales are as even as the ranges allow, and greatest when they're
as uneven. So each end of a bound is found on a path from all the lows to all the highs:

- The even path raises the smallest owners together. Its points are real sales, so it's exact.
- The uneven path raises one owner at a time, and overstates the square of one that's partway up.
  If the best point is partway up a range, that range is split and each part is searched again.

Unlisted owners come as dust on the even path, which adds sales and no squares, and as crowds on the
uneven one. A crowd is any number of owners with the same range, and a listed owner is a crowd of one.

Each answer comes with the evidence that Stet needs to check it.
"""
from __future__ import annotations

import heapq
from bisect import bisect_right
from collections import Counter, defaultdict
from fractions import Fraction
from itertools import accumulate, pairwise
from typing import NamedTuple

import stet
from stet import Answer, Bound, Extremes, Range, Split

# A monopoly's index, with shares in percent.
MONOPOLY = 10_000


class Leg(NamedTuple):
    """A stretch of a path, on which `movers` owners each sell `level + t`, for t up to `length`.

    Their total is then `total + movers * t`, and their squares `squares + slope * t + curve * t^2`.
    """

    total: int
    squares: int
    movers: int
    slope: int
    curve: int
    level: int
    length: int

    def at(self, t):
        return self.total + self.movers * t, self.squares + (self.slope + self.curve * t) * t


class Score(NamedTuple):
    """What a search maximizes, for some owners in a market where the others sell `outside`."""

    squares_weight: int
    total_weight: int = 0
    outside: int = 0

    def numerator(self, total, squares):
        return self.total_weight * total**2 + self.squares_weight * squares

    def at(self, total, squares):
        return Fraction(self.numerator(total, squares), (total + self.outside) ** 2)

    def is_falling(self, total, squares, slope):
        """Says whether it falls from here, if each unit of sales adds `slope` to the squares."""
        gain = 2 * self.total_weight * total + self.squares_weight * slope
        return gain * (total + self.outside) < 2 * self.numerator(total, squares)

    def best_corner(self, start, legs):
        """Returns the greatest score at an end of a leg, and the most legs that lead to it."""
        # Scores are compared by multiplying out, which is far quicker than reducing each fraction.
        best, best_size, best_walked = None, None, None
        for walked, (total, squares) in enumerate([start, *(leg.at(leg.length) for leg in legs)]):
            numerator, size = self.numerator(total, squares), (total + self.outside) ** 2

            # An empty market has no shares to score.
            if size > 0 and (best is None or numerator * best_size >= best * size):
                best, best_size, best_walked = numerator, size, walked
        return Fraction(best, best_size), best_walked

    def peak(self, leg):
        """Returns the score and the level at which it stops rising inside a leg, or None."""
        # The score is (a + b t + c t^2) / (size + movers t)^2. Its derivative has the sign of
        # `rise - fall * t`, since the terms in t^2 cancel, so a peak is at a rational point.
        a = self.numerator(leg.total, leg.squares)
        b = self.total_weight * 2 * leg.total * leg.movers + self.squares_weight * leg.slope
        c = self.total_weight * leg.movers**2 + self.squares_weight * leg.curve
        size = leg.total + self.outside
        rise = b * size - 2 * leg.movers * a
        fall = b * leg.movers - 2 * c * size
        if 0 < rise < fall * leg.length:
            t = Fraction(rise, fall)
            return self.at(*leg.at(t)), leg.level + t
        return None


def at_lows(ranges):
    return sum(low for low, _ in ranges), sum(low * low for low, _ in ranges)


def even_path(ranges):
    """Yields the legs on which every owner is as near to one rising level as its range allows."""
    joining = Counter()
    for low, high in ranges:
        joining[low] += 1
        joining[high] -= 1

    point, movers = at_lows(ranges), 0
    for level, next_level in pairwise(sorted(joining)):
        movers += joining[level]
        if movers > 0:
            leg = Leg(*point, movers, 2 * movers * level, movers, level, next_level - level)
            yield leg
            point = leg.at(leg.length)


def best_when_even(score, ranges):
    """Returns the greatest value of a score that falls as the squares grow, and its level."""
    legs = list(even_path(ranges))
    peaks = [peak for peak in map(score.peak, legs) if peak is not None]
    best, walked = score.best_corner(at_lows(ranges), legs)
    level = legs[walked - 1].level + legs[walked - 1].length if walked else 0

    # A tie goes to the highest level, as Stet can't check one where these owners sell nothing.
    return max([(best, level), *peaks])


class Crowd:
    """Each of `size` owners sells from `low` to `high`."""

    # A NamedTuple is slower to make and to read, and importing dataclasses would slow every run.
    __slots__ = "low", "high", "size"

    def __init__(self, low, high, size):
        self.low, self.high, self.size = low, high, size


def one_each(ranges):
    return [Crowd(low, high, 1) for low, high in ranges]


class Tier(NamedTuple):
    """Crowds whose chords are equally steep. They take one leg, so a search passes them in one step."""

    slope: int  # each one's low plus its high
    crowds: list[Crowd]  # none of which is empty
    offsets: list[int]  # how far along the leg each crowd starts, and then where the last one ends

    @staticmethod
    def of(slope, crowds):
        lengths = [(crowd.high - crowd.low) * crowd.size for crowd in crowds]
        return Tier(slope, crowds, list(accumulate(lengths, initial=0)))


def uneven_path(crowds):
    """Returns the tiers of the crowds that aren't exact, where each square is replaced by its chord.

    The chord is never below the square, and meets it at both ends. Taking the steepest chords first
    gives the greatest sum for each total, so no real sales have a greater sum of squares.
    """
    by_slope = defaultdict(list)
    for crowd in crowds:
        if crowd.low < crowd.high:
            by_slope[crowd.low + crowd.high].append(crowd)
    return [Tier.of(slope, by_slope[slope]) for slope in sorted(by_slope, reverse=True)]


class Cell(NamedTuple):
    """A part of the ranges, in which splits have put some of the owners at their lows or highs."""

    total: int  # where its path starts, with the raised owners at their highs and the rest at their lows
    squares: int
    tiers: list[Tier]  # the owners who are still undecided
    raised: list[Crowd]


class Summit(NamedTuple):
    """The best point on a cell's path. These sort with the highest first, and then the one that's a corner."""

    negated_ceiling: Fraction
    needs_split: bool
    cell_number: int
    cell: Cell
    tiers_passed: int
    crowds_passed: int = 0  # in the next tier
    partway: Fraction = 0  # how much more the next crowd sells there than at its low

    def at_highs(self):
        """Returns the crowds that splits have raised, and those that the path has."""
        crowds = self.cell.raised + [crowd for tier in self.cell.tiers[: self.tiers_passed] for crowd in tier.crowds]
        if self.crowds_passed:
            crowds += self.cell.tiers[self.tiers_passed].crowds[: self.crowds_passed]
        return crowds


def climb(score, cell, cell_number):
    """The chords get flatter along the path, so once the score falls, it never rises again."""
    total, squares = cell.total, cell.squares
    for at, (slope, _, offsets) in enumerate(cell.tiers):
        end = total + offsets[-1], squares + slope * offsets[-1]
        if score.is_falling(*end, slope):
            leg = Leg(total, squares, 1, slope, 0, 0, offsets[-1])
            ceiling, offset = score.peak(leg) or (score.at(total, squares), 0)

            # The offsets are integers, so rounding down finds the same crowd without comparing fractions.
            passed = bisect_right(offsets, int(offset)) - 1
            partway = offset - offsets[passed]
            return Summit(-ceiling, partway > 0, cell_number, cell, at, passed, partway)
        total, squares = end
    return Summit(-score.at(total, squares), False, cell_number, cell, len(cell.tiers))


def split(summit):
    """Returns a split of the summit's cell, and the two parts, one of which has its best score.

    The score is quasiconvex, so it's greatest with each owner at an end of its range. Owners with
    the same range are interchangeable, so only the number at the high end matters. The parts are
    that fewer than the count are there, and that at least so many are. Each shares all but one of
    its tiers with the cell.
    """
    cell, at = summit.cell, summit.tiers_passed
    tier = cell.tiers[at]
    rising = tier.crowds[summit.crowds_passed]
    low, high = rising.low, rising.high

    # Equal ranges are all in one tier. There, each high is the slope less the low, so the lows tell them apart.
    alike = [crowd for crowd in tier.crowds if crowd.low == low]
    rest = [crowd for crowd in tier.crowds if crowd.low != low]
    size = sum([crowd.size for crowd in alike])

    # Any count from 1 to the size gives a right split, so this choice only decides how soon a search ends.
    # Single owners, listed or not, are halved. A larger crowd could need thousands of halvings, so it's
    # cut at the summit. No crowd is empty, so there's one for each owner only if they're all single.
    are_single = len(alike) == size
    count = (size + 1) // 2 if are_single else summit.partway // (high - low) + 1

    def tiers_with(undecided):
        # Single owners stay single, so that they're halved again.
        left = [rising] * undecided if are_single or undecided == 0 else [Crowd(low, high, undecided)]
        return [*cell.tiers[:at], Tier.of(tier.slope, rest + left), *cell.tiers[at + 1 :]]

    rise, raised = (high - low) * count, [*cell.raised, Crowd(low, high, count)]
    fewer = Cell(cell.total, cell.squares, tiers_with(count - 1), cell.raised)
    at_least = Cell(cell.total + rise, cell.squares + tier.slope * rise, tiers_with(size - count), raised)
    return Split(summit.cell_number, Range(low, high), count), fewer, at_least


def count_raised(crowds, at_highs):
    """Says how many of each crowd are at their highs, given the ranges of all those who are."""
    left, counts = defaultdict(int), []
    for crowd in at_highs:
        left[crowd.low, crowd.high] += crowd.size
    for crowd in crowds:
        sales, count = (crowd.low, crowd.high), 0
        if sales in left:
            count = min(left[sales], crowd.size)
            left[sales] -= count
        counts.append(count)
    return counts


class Search(NamedTuple):
    """A ceiling on a score, the splits that led there, and whether its best corner reaches it."""

    ceiling: Fraction
    is_tight: bool
    splits: list[Split]
    raised_counts: list[int]  # how many of each crowd are at their highs in that corner


def best_when_uneven(score, crowds, max_splits):
    """Searches for the greatest value of a score that rises with the squares."""
    total = sum([crowd.low * crowd.size for crowd in crowds])
    squares = sum([crowd.low * crowd.low * crowd.size for crowd in crowds])
    unsplit = Cell(total, squares, uneven_path(crowds), raised=[])
    if total + score.outside == 0:
        # One owner may be the only seller. A search would miss that, on a leg that starts from nothing.
        first = unsplit.tiers[0].crowds[0]
        seller = Crowd(first.low, first.high, 1)
        return Search(score.at(seller.high, seller.high**2), True, [], count_raised(crowds, [seller]))

    summits, splits = [climb(score, unsplit, cell_number=0)], []
    while summits[0].needs_split and len(splits) < max_splits:
        made, fewer, at_least = split(heapq.heappop(summits))
        splits.append(made)
        heapq.heappush(summits, climb(score, fewer, made.cell))
        heapq.heappush(summits, climb(score, at_least, len(splits)))
    best = summits[0]
    return Search(-best.negated_ceiling, not best.needs_split, splits, count_raised(crowds, best.at_highs()))


def answer(low, high, level, search, listed):
    """The search's first `listed` crowds are single owners."""

    def exact(value):
        return stet.Fraction(*value.as_integer_ratio())

    bound = Bound(exact(low * MONOPOLY), exact(high * MONOPOLY), search.is_tight)
    is_raised = [count > 0 for count in search.raised_counts[:listed]]
    return Answer(bound, exact(level), search.splits, is_raised, search.raised_counts[listed:])


def concentration(owners: list[Range], others: Extremes, max_splits: int) -> Answer:
    negated_low, level = best_when_even(Score(squares_weight=-1, outside=others.dust), owners + others.leaders)

    crowds = one_each(owners) + [Crowd(*crowd.sales, crowd.size) for crowd in others.crowds]
    search = best_when_uneven(Score(squares_weight=1), crowds, max_splits)

    # A search that stopped early can leave a ceiling above a monopoly, which no market exceeds.
    return answer(-negated_low, min(search.ceiling, 1), level, search, len(owners))


def increase(parties: list[Range], rivals: list[Range], max_splits: int) -> Answer:
    """Merging replaces the parties' squares with the square of their total.

    The difference is bounded directly, since subtracting one bound from another would be far wider.
    Rivals only dilute it, so it's least when they're at their highs and greatest at their lows.
    """
    if all(party.high == 0 for party in parties):
        search = Search(0, is_tight=True, splits=[], raised_counts=[0] * len(parties))
        return answer(0, 0, 0, search, len(parties))

    gain = Score(total_weight=1, squares_weight=-1, outside=sum(rival.low for rival in rivals))
    loss = Score(total_weight=-1, squares_weight=1, outside=sum(rival.high for rival in rivals))
    search = best_when_uneven(loss, one_each(parties), max_splits)
    high, level = best_when_even(gain, parties)

    # A search that stopped early can leave a floor below zero, but merging never lowers the index.
    return answer(max(-search.ceiling, 0), high, level, search, len(parties))
