// Decides a market from its bounds and the analyst's thresholds.
import ./exact { Amount, Fraction, exceeds }
import ./hhi { Bound }

// A merger crosses a threshold if it's strictly above each limit that the threshold has.
pub data Threshold { concentration_above: Amount?, increase_above: Amount? }

// What a merger does to a market: the concentration after it, and how much of that is new.
pub data Effect { after: Bound, increase: Bound }

pub type Verdict = clear | flagged | unresolved

pub fn decide(effect: Effect, thresholds: [Threshold]) -> Verdict {
  // Whatever the true values are, within the bounds, a cleared merger crosses no threshold and a
  // flagged one crosses some.
  claim every after: Fraction, increase: Fraction {
    if is_within(after, effect.after) and is_within(increase, effect.increase) {
      match result {
        :clear => not thresholds.any(threshold => crosses(threshold, after, increase))
        :flagged => thresholds.any(threshold => crosses(threshold, after, increase))
        :unresolved => true
      }
    }
  }

  // A market is only unresolved if the two ends of its bounds disagree.
  claim (result == :unresolved)
    == (thresholds.any(threshold => crosses(threshold, effect.after.high, effect.increase.high))
      and not thresholds.any(
        threshold => crosses(threshold, effect.after.low, effect.increase.low)
      ))

  if thresholds.any(threshold => threshold.must_be_crossed(effect)) { return :flagged }
  if thresholds.any(threshold => threshold.may_be_crossed(effect)) { :unresolved } else { :clear }
}

pub fn Threshold.must_be_crossed(self, effect: Effect) -> Bool {
  passes(effect.after.low, @concentration_above) and passes(effect.increase.low, @increase_above)
}

pub fn Threshold.may_be_crossed(self, effect: Effect) -> Bool {
  passes(effect.after.high, @concentration_above) and passes(effect.increase.high, @increase_above)
}

fn passes(value: Fraction, limit: Amount?) -> Bool {
  if limit is some(amount) { value.is_above(amount.fraction()) } else { true }
}

spec fn is_within(value: Fraction, bound: Bound) -> Bool {
  not exceeds(bound.low, value) and not exceeds(value, bound.high)
}

spec fn crosses(threshold: Threshold, after: Fraction, increase: Fraction) -> Bool {
  (if threshold.concentration_above is some(limit) {
    exceeds(after, limit.fraction())
  } else {
    true
  })
    and (if threshold.increase_above is some(limit) {
      exceeds(increase, limit.fraction())
    } else {
      true
    })
}
