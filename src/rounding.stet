// Rounds a market's bounds for the text report, in a way that can't mislead its reader.
import ./exact { Amount, Fraction, exceeds }
import ./hhi { Bound }
import ./verdict { Effect, Threshold }

pub type RoundedBound = one(Amount) | between(low: Amount, high: Amount, is_tight: Bool)

pub data RoundedBounds { before: RoundedBound, after: RoundedBound, increase: RoundedBound }

pub fn round_bounds(before: Bound, effect: Effect, thresholds: [Threshold]) -> RoundedBounds {
  // A reader who decides the market from the printed numbers gets the same verdict.
  claim verdict.decide(
    Effect { after: as_read(result.after), increase: as_read(result.increase) },
    thresholds,
  ) == verdict.decide(effect, thresholds)

  // Each printed end is on the same side of each of its limits as the exact one.
  claim every threshold in thresholds {
    keeps_sides(result.before, before, threshold.concentration_above)
      and keeps_sides(result.after, effect.after, threshold.concentration_above)
      and keeps_sides(result.increase, effect.increase, threshold.increase_above)
  }

  claim is_no_narrower(result.before, before)
  claim is_no_narrower(result.after, effect.after)
  claim is_no_narrower(result.increase, effect.increase)

  concentration_limits = thresholds.filter_map(threshold => threshold.concentration_above)
  increase_limits = thresholds.filter_map(threshold => threshold.increase_above)
  shown = RoundedBounds {
    before: round_bound(before, concentration_limits),
    after: round_bound(effect.after, concentration_limits),
    increase: round_bound(effect.increase, increase_limits),
  }

  // The proof of the verdict is slow and unsteady without this.
  proof same_sides_decide_alike(shown, effect, thresholds)
  shown
}

proof fn same_sides_decide_alike(shown: RoundedBounds, effect: Effect, thresholds: [Threshold]) {
  require every threshold in thresholds {
    keeps_sides(shown.after, effect.after, threshold.concentration_above)
      and keeps_sides(shown.increase, effect.increase, threshold.increase_above)
  }

  spec printed = Effect { after: as_read(shown.after), increase: as_read(shown.increase) }
  claim verdict.decide(printed, thresholds) == verdict.decide(effect, thresholds)

  // Each threshold is judged alike at the low ends,
  prove every threshold in thresholds {
    threshold.must_be_crossed(printed) == threshold.must_be_crossed(effect)
  }

  // and at the high ends.
  prove every threshold in thresholds {
    threshold.may_be_crossed(printed) == threshold.may_be_crossed(effect)
  }
}

pub fn round_bound(bound: Bound, limits: [Amount]) -> RoundedBound {
  claim is_no_narrower(result, bound)
  claim every limit in limits { keeps_sides(result, bound, limit) }

  if bound.low.has_same_value(bound.high) { return :one(round(bound.low, :half_even, limits)) }
  :between(round(bound.low, :floor, limits), round(bound.high, :ceiling, limits), bound.is_tight)
}

// Rounds to two places, or to as many more as it takes to stay on the same side of every limit.
fn round(value: Fraction, direction: Round, limits: [Amount]) -> Amount {
  claim every limit in limits { is_on_same_side(result.fraction(), value, limit) }
  claim if direction is :floor { not exceeds(result.fraction(), value) }
  claim if direction is :ceiling { not exceeds(value, result.fraction()) }

  var places: Size = 2
  loop {
    amount = value.rounded(places, direction)
    shown = amount.fraction()
    if limits.all(limit => shown.is_above(limit.fraction()) == value.is_above(limit.fraction())) {
      return amount
    }

    places += 1
  }
}

// The bound that a reader takes the printed numbers for.
spec fn as_read(shown: RoundedBound) -> Bound {
  match shown {
    :one(value) => Bound { low: value.fraction(), high: value.fraction(), is_tight: true }
    :between(low, high, is_tight) => Bound { low: low.fraction(), high: high.fraction(), is_tight }
  }
}

// A range is rounded outward, and is never printed as one value.
spec fn is_no_narrower(shown: RoundedBound, bound: Bound) -> Bool {
  match shown {
    :one(_) => not exceeds(bound.high, bound.low)
    :between(low, high, _) =>
      not exceeds(low.fraction(), bound.low) and not exceeds(bound.high, high.fraction())
  }
}

spec fn keeps_sides(shown: RoundedBound, bound: Bound, limit: Amount?) -> Bool {
  have_same_sides(as_read(shown), bound, limit)
}

spec fn have_same_sides(a: Bound, b: Bound, limit: Amount?) -> Bool {
  amount = limit else return true
  is_on_same_side(a.low, b.low, amount) and is_on_same_side(a.high, b.high, amount)
}

spec fn is_on_same_side(a: Fraction, b: Fraction, limit: Amount) -> Bool {
  a.value().exceeds(limit.value()) == b.value().exceeds(limit.value())
}
