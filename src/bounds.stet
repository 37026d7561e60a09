// The only way to Python. Nothing is proved about its bounds, so each is checked here against what
// is cheap to work out again: the value with every owner at its low, and with each at its high.
import big { Integer }
import ./exact { Fraction, exceeds }
import ./hhi { Bound, Hhi }
import ./range { Range }

// A monopoly's index, with shares in percent.
pub const monopoly = 10_000

pub data WrongAnswer {}

pub fn concentration(owners: [Range], max_splits: Size) -> Bound {
  claim if succeeds { not exceeds(result.low, result.high) }
  claim if succeeds and all_exact(owners) { is_one_value(result) }

  :ok(bound) = Hhi.concentration(owners, max_splits) else fail NoAnswer {}
  samples = End.all.filter_map(end => {
    sums = end.sums(owners)
    points(sums.squares, sums.total)
  })

  if not is_believable(bound, samples, all_exact(owners)) { fail WrongAnswer {} }
  bound
}

pub fn increase(parties: [Range], rivals: [Range], max_splits: Size) -> Bound {
  claim if succeeds { not exceeds(result.low, result.high) }
  claim if succeeds and all_exact(parties) and all_exact(rivals) { is_one_value(result) }

  :ok(bound) = Hhi.increase(parties, rivals, max_splits) else fail NoAnswer {}
  samples = End.all.filter_map(end => {
    sums = end.sums(parties)
    points(sums.total.mul(sums.total).sub(sums.squares), sums.total.add(end.sums(rivals).total))
  })

  is_exact = all_exact(parties) and all_exact(rivals)
  if not is_believable(bound, samples, is_exact) { fail WrongAnswer {} }
  bound
}

fn all_exact(owners: [Range]) -> Bool {
  claim result == every owner in owners { owner.low.value() == owner.high.value() }

  owners.all(owner => owner.is_exact())
}

spec fn is_one_value(bound: Bound) -> Bool {
  not exceeds(bound.low, bound.high) and not exceeds(bound.high, bound.low)
}

fn is_believable(bound: Bound, samples: [Fraction], is_exact: Bool) -> Bool {
  if bound.low.is_above(bound.high) { return false }
  if is_exact and bound.high.is_above(bound.low) { return false }
  if bound.low.numerator.negative or bound.high.is_above(Fraction.of_int(monopoly)) { return false }
  samples.all(sample => not bound.low.is_above(sample) and not sample.is_above(bound.high))
}

type End = low | high
data Sums { total: Integer, squares: Integer }

fn End.sums(self, owners: [Range]) -> Sums {
  var total = Integer.from_int(0), squares = Integer.from_int(0)
  for owner in owners {
    sales = if self is :low { owner.low } else { owner.high }
    total = total.add(sales)
    squares = squares.add(sales.mul(sales))
  }

  Sums { total, squares }
}

// Returns none for an empty market, which has no shares.
fn points(squares: Integer, total: Integer) -> Fraction? {
  if total.is_zero() { return none }
  Fraction { numerator: squares.mul_int(monopoly), denominator: total.mul(total) }
}
