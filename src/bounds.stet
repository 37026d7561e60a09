// The only way to Python. Nothing is proved about its bounds, so each is checked here against what
// is cheap to work out again: the value with every owner at its low, and with each at its high.
import big { Integer }
import ./even
import ./exact { Fraction, exceeds }
import ./gap
import ./hhi { Bound, Hhi }
import ./measures { Sales, increase_of, is_market, is_merger, monopoly }
import ./range { Range }

pub data WrongAnswer {}

pub fn concentration(owners: [Range], max_splits: Size) -> Bound {
  claim if succeeds { not exceeds(result.low, result.high) }
  claim if succeeds and all_exact(owners) { is_one_value(result) }
  claim every sales: Sales {
    if succeeds and is_market(sales, owners) {
      not result.low.value().exceeds(sales.concentration())
    }
  }

  :ok(answer) = Hhi.concentration(owners, max_splits) else fail NoAnswer {}
  bound = answer.bound
  samples = End.all.filter_map(end => {
    sums = end.sums(owners)
    points(sums.squares, sums.total)
  })

  if not is_believable(bound, samples, all_exact(owners)) { fail WrongAnswer {} }
  if not is_least_concentration(bound.low, owners, answer.level) { fail WrongAnswer {} }
  bound
}

pub fn increase(parties: [Range], rivals: [Range], max_splits: Size) -> Bound {
  claim if succeeds { not exceeds(result.low, result.high) }
  claim if succeeds and all_exact(parties) and all_exact(rivals) { is_one_value(result) }
  claim every ours: Sales, theirs: Sales {
    if succeeds and is_merger(ours, theirs, parties, rivals) {
      not increase_of(ours, theirs).exceeds(result.high.value())
    }
  }

  :ok(answer) = Hhi.increase(parties, rivals, max_splits) else fail NoAnswer {}
  bound = answer.bound
  samples = End.all.filter_map(end => {
    sums = end.sums(parties)
    points(sums.total.mul(sums.total).sub(sums.squares), sums.total.add(end.sums(rivals).total))
  })

  is_exact = all_exact(parties) and all_exact(rivals)
  if not is_believable(bound, samples, is_exact) { fail WrongAnswer {} }
  if not is_greatest_increase(bound.high, parties, rivals, answer.level) { fail WrongAnswer {} }
  bound
}

fn is_least_concentration(end: Fraction, owners: [Range], level: Fraction) -> Bool {
  claim every sales: Sales {
    if result and sales.fit(owners) { not end.value().exceeds(sales.concentration()) }
  }

  not end.numerator.negative and even.is_least_at(gap.concentration_over(end), owners, level)
}

// Rivals only dilute the increase, so it's greatest when they're at their lows.
fn is_greatest_increase(end: Fraction, parties: [Range], rivals: [Range], level: Fraction) -> Bool {
  claim every ours: Sales, theirs: Sales {
    if result and is_merger(ours, theirs, parties, rivals) {
      not increase_of(ours, theirs).exceeds(end.value())
    }
  }

  if Range.sum_of(parties).high.is_zero() {
    prove every ours: Sales {
      if ours.fit(parties) { ours.total() == 0 and ours.squares() == 0 }
    } by {
      measures.total_is_in_range(ours, parties)
      measures.squares_are_in_range(ours, parties)
    }

    return end.numerator.is_zero()
  }

  if end.numerator.negative { return false }
  outside = Range.sum_of(rivals).low
  under = gap.increase_under(end, outside)
  if not even.is_least_at(under, parties, level) { return false }

  prove every ours: Sales, theirs: Sales {
    if is_merger(ours, theirs, parties, rivals) {
      not increase_of(ours, theirs).exceeds(end.value())
    }
  } by {
    measures.total_is_in_range(ours, parties)
    measures.total_is_in_range(theirs, rivals)
    prove under.of(ours) >= 0
    rivals_dilute(
      end.numerator.value(),
      ours.total() + outside.value() * ours.scale,
      ours.total() + theirs.total(),
    )
  }

  true
}

proof fn rivals_dilute(weight: Int, smaller: Int, larger: Int) {
  require 0 <= weight, 0 <= smaller <= larger

  claim weight * (smaller * smaller) <= weight * (larger * larger)
}

fn all_exact(owners: [Range]) -> Bool {
  claim result == every owner in owners { owner.low.value() == owner.high.value() }

  owners.all(owner => owner.is_exact())
}

spec fn is_one_value(bound: Bound) -> Bool {
  not exceeds(bound.low, bound.high) and not exceeds(bound.high, bound.low)
}

fn is_believable(bound: Bound, samples: [Fraction], is_exact: Bool) -> Bool {
  if bound.low.is_above(bound.high) { return false }
  if is_exact and bound.high.is_above(bound.low) { return false }
  if bound.low.numerator.negative or bound.high.is_above(Fraction.of_int(monopoly)) { return false }
  samples.all(sample => not bound.low.is_above(sample) and not sample.is_above(bound.high))
}

type End = low | high
data Sums { total: Integer, squares: Integer }

fn End.sums(self, owners: [Range]) -> Sums {
  var total = Integer.from_int(0), squares = Integer.from_int(0)
  for owner in owners {
    sales = if self is :low { owner.low } else { owner.high }
    total = total.add(sales)
    squares = squares.add(sales.mul(sales))
  }

  Sums { total, squares }
}

// Returns none for an empty market, which has no shares.
fn points(squares: Integer, total: Integer) -> Fraction? {
  if total.is_zero() { return none }
  Fraction { numerator: squares.mul_int(monopoly), denominator: total.mul(total) }
}
