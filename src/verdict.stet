// Decides a market from its bounds and the analyst's thresholds.
import ./exact { Amount, Fraction, Ratio }
import ./hhi { Bound }
import ./measures { Merger, is_within }

// A merger crosses a threshold if it's strictly above each limit that the threshold has.
pub data Threshold { concentration_above: Amount?, increase_above: Amount? }

// What a merger does to a market: the concentration after it, and how much of that is new.
pub data Effect { after: Bound, increase: Bound }

// Returns the bounds for sales that may be those of either.
pub fn Effect.joined(self, other: Effect) -> Effect {
  claim every merger: Merger {
    if merger.has_sales() and (@includes(merger) or other.includes(merger)) {
      result.includes(merger)
    }
  }

  Effect { after: span(@after, other.after), increase: span(@increase, other.increase) }
}

fn span(a: Bound, b: Bound) -> Bound {
  claim every value: Ratio {
    if value.denominator > 0 and (is_within(value, a) or is_within(value, b)) {
      is_within(value, result)
    }
  }

  Bound {
    low: if a.low.is_above(b.low) { b.low } else { a.low },
    high: if b.high.is_above(a.high) { b.high } else { a.high },
    is_tight: a.is_tight and b.is_tight,
  }
}

pub type Verdict = clear | flagged | unresolved

pub fn decide(effect: Effect, thresholds: [Threshold]) -> Verdict {
  // Whatever the true values are, within the bounds, a cleared merger crosses no threshold and a
  // flagged one crosses some.
  claim result.holds_across(effect, thresholds)

  claim every merger: Merger {
    if merger.has_sales() and effect.includes(merger) { result.is_true_of(merger, thresholds) }
  }

  // A market is only unresolved if the two ends of its bounds disagree.
  claim (result == :unresolved)
    == (thresholds.any(
      threshold => crosses(threshold, effect.after.high.value(), effect.increase.high.value())
    )
      and not thresholds.any(
        threshold => crosses(threshold, effect.after.low.value(), effect.increase.low.value())
      ))

  prove every merger: Merger {
    if merger.has_sales() {
      merger.after().concentration().denominator > 0 and merger.increase().denominator > 0
    }
  }

  if thresholds.any(threshold => threshold.must_be_crossed(effect)) { return :flagged }
  if thresholds.any(threshold => threshold.may_be_crossed(effect)) { :unresolved } else { :clear }
}

pub fn Threshold.must_be_crossed(self, effect: Effect) -> Bool {
  passes(effect.after.low, @concentration_above) and passes(effect.increase.low, @increase_above)
}

pub fn Threshold.may_be_crossed(self, effect: Effect) -> Bool {
  passes(effect.after.high, @concentration_above) and passes(effect.increase.high, @increase_above)
}

fn passes(value: Fraction, limit: Amount?) -> Bool {
  if limit is some(amount) { value.is_above(amount.fraction()) } else { true }
}

pub spec fn Verdict.is_borne_out(
  self,
  after: Ratio,
  increase: Ratio,
  thresholds: [Threshold],
) -> Bool {
  match self {
    :clear => not thresholds.any(threshold => crosses(threshold, after, increase))
    :flagged => thresholds.any(threshold => crosses(threshold, after, increase))
    :unresolved => true
  }
}

// Any concentration and any increase within the bounds bear it out, even if no sales give both.
pub spec fn Verdict.holds_across(self, effect: Effect, thresholds: [Threshold]) -> Bool {
  every after: Ratio, increase: Ratio {
    if after.denominator > 0
        and increase.denominator > 0
        and is_within(after, effect.after)
        and is_within(increase, effect.increase) {
      @is_borne_out(after, increase, thresholds)
    }
  }
}

// It's the verdict that these sales would get if they were known, or it says nothing.
pub spec fn Verdict.is_true_of(self, merger: Merger, thresholds: [Threshold]) -> Bool {
  @is_borne_out(merger.after().concentration(), merger.increase(), thresholds)
}

pub spec fn Effect.includes(self, merger: Merger) -> Bool {
  is_within(merger.after().concentration(), @after) and is_within(merger.increase(), @increase)
}

spec fn crosses(threshold: Threshold, after: Ratio, increase: Ratio) -> Bool {
  (if threshold.concentration_above is some(limit) { after.exceeds(limit.value()) } else { true })
    and (if threshold.increase_above is some(limit) {
      increase.exceeds(limit.value())
    } else {
      true
    })
}
