// Measures how much an answer would narrow an unresolved market's bounds.
import ./exact { Amount }
import ./hhi { Bound }
import ./verdict { Effect, Threshold }

// Returns the share of the `current` bounds' width that the `answered` ones remove. Only a bound
// that straddles the limit of a threshold in doubt stands in the way of a verdict.
pub fn share_of_doubt(current: Effect, answered: Effect, thresholds: [Threshold]) -> F64 {
  in_doubt = thresholds.filter(threshold => threshold.may_be_crossed(current))
  var shares = List<F64>()
  if in_doubt.any(threshold => starts_at_or_below(current.after, threshold.concentration_above)) {
    shares.push(share_removed(current.after, answered.after))
  }

  if in_doubt.any(threshold => starts_at_or_below(current.increase, threshold.increase_above)) {
    shares.push(share_removed(current.increase, answered.increase))
  }

  if shares.is_empty() { panic("an unresolved market straddles a limit") }
  shares.sum() / F64(shares.size)
}

fn starts_at_or_below(bound: Bound, limit: Amount?) -> Bool {
  limit is some(amount) and not bound.low.is_above(amount.fraction())
}

fn share_removed(current: Bound, answered: Bound) -> F64 {
  before = current.high.minus(current.low)
  after = answered.high.minus(answered.low)

  // A tenth's shorter search can leave it with the wider bound.
  if after.is_above(before) { return 0.0 }
  left =
    after.numerator.mul(before.denominator).divide_to_float(before.numerator.mul(after.denominator))
  1.0 - (left else panic("a bound that straddles a limit has some width"))
}
