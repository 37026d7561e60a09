"""Bounds market concentration over ranges of sales, in exact fractions. It answers hhi.stet.

A measure depends on the owners' sales only through their total and the sum of their squares. For a
given total, that sum is least when sales are as even as the ranges allow, and greatest when they're
as uneven. So each end of a bound is found on a path from all the lows to all the highs:

- The even path raises the smallest owners together. Its points are real sales, so it's exact.
- The uneven path raises one owner at a time, and overstates the square of one that's partway up.
  If the best point is partway up a range, that range is split and each part is searched again.

Unlisted owners come as dust on the even path, which adds sales and no squares, and as crowds on the
uneven one. A crowd is any number of owners with the same range, and takes one leg.

Each answer comes with the evidence that Stet needs to check it.
"""
from __future__ import annotations

import heapq
from collections import Counter
from fractions import Fraction
from itertools import pairwise
from typing import NamedTuple

import stet
from stet import Answer, Bound, Extremes, Range, Split

# A monopoly's index, with shares in percent.
MONOPOLY = 10_000


class Leg(NamedTuple):
    """A stretch of a path, on which `movers` owners each sell `level + t`, for t up to `length`.

    Their total is then `total + movers * t`, and their squares `squares + slope * t + curve * t^2`.
    """

    total: int
    squares: int
    movers: int
    slope: int
    curve: int
    level: int
    length: int

    def at(self, t):
        return self.total + self.movers * t, self.squares + (self.slope + self.curve * t) * t


class Score(NamedTuple):
    """What a search maximizes, for some owners in a market where the others sell `outside`."""

    squares_weight: int
    total_weight: int = 0
    outside: int = 0

    def numerator(self, total, squares):
        return self.total_weight * total**2 + self.squares_weight * squares

    def at(self, total, squares):
        return Fraction(self.numerator(total, squares), (total + self.outside) ** 2)

    def best_corner(self, start, legs):
        """Returns the greatest score at an end of a leg, and the most legs that lead to it."""
        # Scores are compared by multiplying out, which is far quicker than reducing each fraction.
        best, best_size, best_walked = None, None, None
        for walked, (total, squares) in enumerate([start, *(leg.at(leg.length) for leg in legs)]):
            numerator, size = self.numerator(total, squares), (total + self.outside) ** 2

            # An empty market has no shares to score.
            if size > 0 and (best is None or numerator * best_size >= best * size):
                best, best_size, best_walked = numerator, size, walked
        return Fraction(best, best_size), best_walked

    def peak(self, leg):
        """Returns the score and the level at which it stops rising inside a leg, or None."""
        # The score is (a + b t + c t^2) / (size + movers t)^2. Its derivative has the sign of
        # `rise - fall * t`, since the terms in t^2 cancel, so a peak is at a rational point.
        a = self.numerator(leg.total, leg.squares)
        b = self.total_weight * 2 * leg.total * leg.movers + self.squares_weight * leg.slope
        c = self.total_weight * leg.movers**2 + self.squares_weight * leg.curve
        size = leg.total + self.outside
        rise = b * size - 2 * leg.movers * a
        fall = b * leg.movers - 2 * c * size
        if 0 < rise < fall * leg.length:
            t = Fraction(rise, fall)
            return self.at(*leg.at(t)), leg.level + t
        return None


def at_lows(ranges):
    return sum(low for low, _ in ranges), sum(low * low for low, _ in ranges)


def even_path(ranges):
    """Yields the legs on which every owner is as near to one rising level as its range allows."""
    joining = Counter()
    for low, high in ranges:
        joining[low] += 1
        joining[high] -= 1

    point, movers = at_lows(ranges), 0
    for level, next_level in pairwise(sorted(joining)):
        movers += joining[level]
        if movers > 0:
            leg = Leg(*point, movers, 2 * movers * level, movers, level, next_level - level)
            yield leg
            point = leg.at(leg.length)


def steepest_first(crowds):
    """Sorts the crowds whose range isn't exact. Each is (low, high, how many owners it has)."""
    return sorted([each for each in crowds if each[0] < each[1]], key=lambda each: -each[0] - each[1])


def uneven_path(start, crowds):
    """Yields a leg for each crowd that isn't exact, on which each square is replaced by its chord.

    The chord is never below the square, and meets it at both ends. Taking the steepest chords first
    gives the greatest sum for each total, so no real sales have a greater sum of squares.
    """
    total, squares = start
    for low, high, size in steepest_first(crowds):
        slope, length = low + high, (high - low) * size
        yield Leg(total, squares, 1, slope, 0, low, length)
        total, squares = total + length, squares + slope * length


def best_when_even(score, ranges):
    """Returns the greatest value of a score that falls as the squares grow, and its level."""
    legs = list(even_path(ranges))
    peaks = [peak for peak in map(score.peak, legs) if peak is not None]
    best, walked = score.best_corner(at_lows(ranges), legs)
    level = legs[walked - 1].level + legs[walked - 1].length if walked else 0

    # A tie goes to the highest level, as Stet can't check one where these owners sell nothing.
    return max([(best, level), *peaks])


class Cell(NamedTuple):
    """A part of the ranges. Cells sort with the highest ceiling first, and then the reached one."""

    negated_ceiling: Fraction
    needs_split: bool
    crowds: list[tuple[int, int, int]]
    split_at: tuple[int, int] | None
    number: int
    raised: list[tuple[int, int, int]]  # the owners that splits have put at their highs
    walked: int  # how many legs lead to its best corner
    peak_level: Fraction | None  # how far along the leg of `split_at` its ceiling is


def explore(score, crowds, raised, number):
    start = sum([low * size for low, _, size in crowds]), sum([low * low * size for low, _, size in crowds])
    legs = list(uneven_path(start, crowds))
    ceiling, walked = score.best_corner(start, legs)
    split_at = peak_level = None
    for leg in legs:
        peak = score.peak(leg)
        if peak is not None and peak[0] > ceiling:
            (ceiling, peak_level), split_at = peak, (leg.level, leg.slope - leg.level)
    return Cell(-ceiling, split_at is not None, crowds, split_at, number, raised, walked, peak_level)


def split(cell):
    """Returns a count and two parts of a cell, one of which has its best score.

    The score is quasiconvex, so it's greatest with each owner at an end of its range. Owners with
    the same range are interchangeable, so only the number at the high end matters. The parts are
    that fewer than the count are there, and that at least so many are. Each is (crowds, raised).

    Listed owners are halved. A crowd could need thousands of halvings, so it's cut at the peak.
    """
    low, high = cell.split_at
    rest = [each for each in cell.crowds if each[0] != low or each[1] != high]
    size = sum([each[2] for each in cell.crowds if each[0] == low and each[1] == high])
    are_listed = size == len(cell.crowds) - len(rest)
    count = (size + 1) // 2 if are_listed else (cell.peak_level - low) // (high - low) + 1

    def owners(how_many, *ends):
        return [(*ends, 1)] * how_many if are_listed or how_many == 0 else [(*ends, how_many)]

    fewer = owners(count - 1, low, high) + owners(size - count + 1, low, low)
    at_least = owners(count, high, high) + owners(size - count, low, high)
    return count, [(rest + fewer, cell.raised), (rest + at_least, cell.raised + [(low, high, count)])]


def count_raised(crowds, raised):
    """Says how many of each crowd are at their highs, given the ranges of all those who are."""
    left, counts = Counter(), []
    for low, high, size in raised:
        left[low, high] += size
    for low, high, size in crowds:
        counts.append(min(left[low, high], size))
        left[low, high] -= counts[-1]
    return counts


class Search(NamedTuple):
    """A ceiling on a score, the splits that led there, and whether its best corner reaches it."""

    ceiling: Fraction
    is_tight: bool
    splits: list[Split]
    raised: list[int]


def one_each(ranges):
    return [(low, high, 1) for low, high in ranges]


def best_when_uneven(score, crowds, max_splits):
    """Searches for the greatest value of a score that rises with the squares."""
    cells, splits = [explore(score, crowds, raised=[], number=0)], []
    while cells[0].needs_split and len(splits) < max_splits:
        cell = heapq.heappop(cells)
        count, parts = split(cell)
        splits.append(Split(cell.number, Range(*cell.split_at), count))
        for part, number in zip(parts, [cell.number, len(splits)]):
            heapq.heappush(cells, explore(score, *part, number))
    best = cells[0]
    raised = count_raised(crowds, best.raised + steepest_first(best.crowds)[: best.walked])
    return Search(-best.negated_ceiling, not best.needs_split, splits, raised)


def answer(low, high, level, search, listed):
    """The search's first `listed` crowds are single owners."""

    def exact(value):
        return stet.Fraction(*value.as_integer_ratio())

    bound = Bound(exact(low * MONOPOLY), exact(high * MONOPOLY), search.is_tight)
    is_raised = [count > 0 for count in search.raised[:listed]]
    return Answer(bound, exact(level), search.splits, is_raised, search.raised[listed:])


def concentration(owners: list[Range], others: Extremes, max_splits: int) -> Answer:
    negated_low, level = best_when_even(Score(squares_weight=-1, outside=others.dust), owners + others.leaders)

    crowds = one_each(owners) + [(*crowd.sales, crowd.size) for crowd in others.crowds]
    if any(low > 0 for low, _, _ in crowds):
        search = best_when_uneven(Score(squares_weight=1), crowds, max_splits)
    else:
        # One owner may be the only seller. A search would miss that, on a leg that starts from nothing.
        low, high, _ = steepest_first(crowds)[0]
        search = Search(1, is_tight=True, splits=[], raised=count_raised(crowds, [(low, high, 1)]))

    # A search that stopped early can leave a ceiling above a monopoly, which no market exceeds.
    return answer(-negated_low, min(search.ceiling, 1), level, search, len(owners))


def increase(parties: list[Range], rivals: list[Range], max_splits: int) -> Answer:
    """Merging replaces the parties' squares with the square of their total.

    The difference is bounded directly, since subtracting one bound from another would be far wider.
    Rivals only dilute it, so it's least when they're at their highs and greatest at their lows.
    """
    if all(party.high == 0 for party in parties):
        search = Search(0, is_tight=True, splits=[], raised=[0] * len(parties))
        return answer(0, 0, 0, search, len(parties))

    gain = Score(total_weight=1, squares_weight=-1, outside=sum(rival.low for rival in rivals))
    loss = Score(total_weight=-1, squares_weight=1, outside=sum(rival.high for rival in rivals))
    search = best_when_uneven(loss, one_each(parties), max_splits)
    high, level = best_when_even(gain, parties)

    # A search that stopped early can leave a floor below zero, but merging never lowers the index.
    return answer(max(-search.ceiling, 0), high, level, search, len(parties))
