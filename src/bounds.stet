// The only way to Python. Nothing is proved about its code, so each answer is checked here, and
// it's proved that a bound which passes holds for any sales within the ranges.
part proofs/bounds

import big { Integer }
import ./crowd { members }
import ./even
import ./exact { Fraction, exceeds }
import ./extremes { Extremes }
import ./gap { Gap }
import ./hhi { Answer, Bound, Hhi }
import ./measures {
  Sales, increase_of, is_approached_concentration, is_merger, is_possible_concentration,
  is_possible_increase, is_within, monopoly,
}
import ./range { Range }
import ./uneven

pub data WrongAnswer {}

pub fn concentration(owners: [Range], others: Extremes, max_splits: Size) -> Bound {
  claim if succeeds { not exceeds(result.low, result.high) }
  claim if succeeds and all_exact(owners) and others.is_empty() { is_one_value(result) }
  claim every sales: Sales, theirs: Sales {
    if succeeds and is_market_with(sales, theirs, owners, others) {
      is_within(sales.and_also(theirs).concentration(), result)
    }
  }

  claim if succeeds and result.is_tight {
    is_approached_concentration(result.low.value(), owners + others.leaders, others.dust.value())
      and is_possible_concentration(result.high.value(), owners + members(others.crowds))
  }

  :ok(answer) = Hhi.concentration(owners, others, max_splits) else fail NoAnswer {}
  bound = answer.bound
  is_right = is_believable(bound, all_exact(owners) and others.is_empty())
    and is_least_concentration(bound.low, owners, others, answer.level)
    and is_greatest_concentration(bound.high, owners, others, answer)
  if not is_right { fail WrongAnswer {} }
  bound
}

// The listed owners sell `sales` and the others `theirs`, and something is sold.
pub spec fn is_market_with(sales: Sales, theirs: Sales, owners: [Range], others: Extremes) -> Bool {
  sales.fit(owners)
    and others.cover(theirs)
    and sales.scale == theirs.scale
    and sales.total() + theirs.total() > 0
}

pub fn increase(parties: [Range], rivals: [Range], max_splits: Size) -> Bound {
  claim if succeeds { not exceeds(result.low, result.high) }
  claim if succeeds and all_exact(parties) and all_exact(rivals) { is_one_value(result) }
  claim every ours: Sales, theirs: Sales {
    if succeeds and is_merger(ours, theirs, parties, rivals) {
      is_within(increase_of(ours, theirs), result)
    }
  }

  claim if succeeds and result.is_tight {
    is_possible_increase(result.low.value(), parties, rivals)
      and is_possible_increase(result.high.value(), parties, rivals)
  }

  :ok(answer) = Hhi.increase(parties, rivals, max_splits) else fail NoAnswer {}
  bound = answer.bound
  is_right = is_believable(bound, all_exact(parties) and all_exact(rivals))
    and is_least_increase(bound.low, parties, rivals, answer)
    and is_greatest_increase(bound.high, parties, rivals, answer.level)
  if not is_right { fail WrongAnswer {} }
  bound
}

fn is_least_concentration(
  end: Fraction,
  owners: [Range],
  others: Extremes,
  level: Fraction,
) -> Bool {
  claim every sales: Sales, theirs: Sales {
    if result and is_market_with(sales, theirs, owners, others) {
      not end.value().exceeds(sales.and_also(theirs).concentration())
    }
  }

  claim if result {
    is_approached_concentration(end.value(), owners + others.leaders, others.dust.value())
  }

  if end.numerator.negative { return false }
  over = gap.concentration_over(end)
  if not even.is_least_at(over, owners + others.leaders, others.dust, level) { return false }

  // The gap is zero at that point, so the end is reached there, or approached if there's dust.
  proof concentration_is_approached(end, over, owners + others.leaders, others.dust.value())
  proof dust_is_least(end, over, owners, others)
  true
}

fn is_greatest_concentration(
  end: Fraction,
  owners: [Range],
  others: Extremes,
  answer: Answer,
) -> Bool {
  claim every sales: Sales, theirs: Sales {
    if result and is_market_with(sales, theirs, owners, others) {
      not sales.and_also(theirs).concentration().exceeds(end.value())
    }
  }

  spec everyone = owners + members(others.crowds)
  claim if result and answer.bound.is_tight { is_possible_concentration(end.value(), everyone) }

  if end.numerator.negative { return false }
  over = gap.concentration_over(end)
  if answer.bound.is_tight {
    if not uneven.is_zero_at_corner(
      over, owners, others.crowds, answer.is_raised, answer.raised_counts,
    ) {
      return false
    }
  }

  if not uneven.is_never_positive(over, owners, others.crowds, answer.splits) { return false }
  proof crowds_are_greatest(end, over, owners, others)
  true
}

// Rivals only dilute the increase, so it's least when they're at their highs.
fn is_least_increase(end: Fraction, parties: [Range], rivals: [Range], answer: Answer) -> Bool {
  claim every ours: Sales, theirs: Sales {
    if result and is_merger(ours, theirs, parties, rivals) {
      not end.value().exceeds(increase_of(ours, theirs))
    }
  }

  claim if result and answer.bound.is_tight { is_possible_increase(end.value(), parties, rivals) }

  if end.numerator.negative { return false }
  outside = Range.sum_of(rivals).high
  under = gap.increase_under(end, outside)
  if answer.bound.is_tight {
    if not uneven.is_zero_at_corner(under, parties, [], answer.is_raised, []) { return false }
    proof increase_is_met(end, under, parties, rivals, true)
  }

  if not uneven.is_never_positive(under, parties, [], answer.splits) { return false }

  prove every ours: Sales, theirs: Sales {
    if is_merger(ours, theirs, parties, rivals) {
      not end.value().exceeds(increase_of(ours, theirs))
    }
  } by {
    measures.total_is_in_range(theirs, rivals)
    prove under.of(ours) <= 0
    rivals_dilute(
      end.numerator.value(),
      ours.total() + theirs.total(),
      ours.total() + outside.value() * ours.scale,
    )
  }

  true
}

// It's greatest when they're at their lows.
fn is_greatest_increase(end: Fraction, parties: [Range], rivals: [Range], level: Fraction) -> Bool {
  claim every ours: Sales, theirs: Sales {
    if result and is_merger(ours, theirs, parties, rivals) {
      not increase_of(ours, theirs).exceeds(end.value())
    }
  }

  claim if result { is_possible_increase(end.value(), parties, rivals) }

  if Range.sum_of(parties).high.is_zero() {
    if not end.numerator.is_zero() or Range.sum_of(rivals).high.is_zero() { return false }
    proof nothing_is_met(end, parties, rivals)
    prove every ours: Sales {
      if ours.fit(parties) { ours.total() == 0 and ours.squares() == 0 }
    } by {
      measures.total_is_in_range(ours, parties)
      measures.squares_are_in_range(ours, parties)
    }

    return true
  }

  if end.numerator.negative { return false }
  outside = Range.sum_of(rivals).low
  under = gap.increase_under(end, outside)
  if not even.is_least_at(under, parties, Integer.from_int(0), level) { return false }
  proof increase_is_met(end, under, parties, rivals, false)

  prove every ours: Sales, theirs: Sales {
    if is_merger(ours, theirs, parties, rivals) {
      not increase_of(ours, theirs).exceeds(end.value())
    }
  } by {
    measures.total_is_in_range(ours, parties)
    measures.total_is_in_range(theirs, rivals)
    rivals_dilute(
      end.numerator.value(),
      ours.total() + outside.value() * ours.scale,
      ours.total() + theirs.total(),
    )
  }

  true
}

fn all_exact(owners: [Range]) -> Bool {
  claim result == every owner in owners { owner.low.value() == owner.high.value() }

  owners.all(owner => owner.is_exact())
}

pub spec fn is_one_value(bound: Bound) -> Bool {
  not exceeds(bound.low, bound.high) and not exceeds(bound.high, bound.low)
}

fn is_believable(bound: Bound, is_exact: Bool) -> Bool {
  if bound.low.is_above(bound.high) { return false }
  if is_exact and bound.high.is_above(bound.low) { return false }
  not bound.low.numerator.negative and not bound.high.is_above(Fraction.of_int(monopoly))
}
