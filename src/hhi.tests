// These tests call the real Python, and compare it with a model that tries every set of sales.
import ./helpers { exactly, fraction, is_same, nobody, range, tight }

fn concentration(owners: [Range], max_splits: Size = 1000) -> Bound {
  :ok(answer) = Hhi.concentration(owners, nobody(), max_splits) else panic("Python answers")
  answer.bound
}

fn increase(parties: [Range], rivals: [Range], max_splits: Size = 1000) -> Bound {
  :ok(answer) = Hhi.increase(parties, rivals, max_splits) else panic("Python answers")
  answer.bound
}

test "exact figures give one value" {
  expect concentration([exactly(50), exactly(30), exactly(20)])
    == tight(fraction(3800), fraction(3800))
  expect concentration([exactly(7), exactly(7), exactly(7)])
    == tight(fraction(10_000, 3), fraction(10_000, 3))
}

test "the least concentration can be inside a range" {
  // It's at 5/2, where the index is (1 + 9 + 25/4) / (13/2)^2.
  expect concentration([exactly(1), exactly(3), range(0, 12)])
    == tight(fraction(50_000, 13), fraction(6250))
}

test "a market where every range starts at zero may be a monopoly" {
  expect concentration([range(0, 5), range(0, 90), exactly(0)])
    == tight(fraction(5000), fraction(10_000))
}

test "splitting tightens the upper bound" {
  owners = [range(10, 30), range(10, 30)]
  expect concentration(owners, max_splits: 0)
    == Bound { low: fraction(5000), high: fraction(20_000, 3), is_tight: false }
  expect concentration(owners) == tight(fraction(5000), fraction(6250))
}

test "many owners with the same range take few splits" {
  // The most is with 67 of them at 20 and 133 at 10.
  bound = concentration(List.filled(200, range(10, 20)), max_splits: 20)
  expect bound.is_tight and is_same(bound.high, fraction(10_000 * 40_100, 2670 * 2670))
}

test "the increase for exact figures is twice the product of the shares" {
  expect increase([exactly(30), exactly(20)], [exactly(50)])
    == tight(fraction(1200), fraction(1200))
}

test "the greatest increase can be inside a range" {
  // It's at 40, which is half of the market.
  expect increase([exactly(10), range(10, 160)], [exactly(30)])
    == tight(fraction(800), fraction(1250))
}

test "a party that sells nothing adds nothing" {
  nothing = tight(fraction(0), fraction(0))
  expect increase([range(5, 9), exactly(0)], [exactly(3)]) == nothing
  expect increase([exactly(0)], [range(0, 3)]) == nothing
  expect increase([], [range(0, 3)]) == nothing
}

test "parties with no rivals can go from a monopoly to an even split" {
  expect increase([range(0, 4), range(0, 9)], []) == tight(fraction(0), fraction(5000))
}

type Small = Int where 0 <= it <= 6
data Span { low: Small, width: Small }
type Spans = List<Span> where 1 <= it.size <= 4

fn ranges(spans: [Span]) -> List<Range> {
  spans.map(span => range(span.low, span.low + span.width))
}

// Returns every way to give each owner whole sales in its span, apart from an empty market.
fn possibilities(spans: [Span]) -> List<List<Int>> {
  var all: List<List<Int>> = [[]]
  for span in spans {
    var longer = List<List<Int>>()
    for sales in all {
      for next in span.low..=span.low + span.width { longer.push(sales + [next]) }
    }

    all = longer
  }

  all.filter(sales => sales.sum() > 0)
}

fn index_of(sales: [Int]) -> Fraction {
  fraction(sales.sum(each => (100 * each) * (100 * each)), sales.sum() * sales.sum())
}

fn holds(bound: Bound, value: Fraction) -> Bool {
  not bound.low.is_above(value) and not value.is_above(bound.high)
}

test "concentration is within its bound, however early the search stops" (spans: Spans) {
  values = possibilities(spans).map(sales => index_of(sales))
  if values.is_empty() { return }
  for max_splits in [0, 1, 2, 1000] {
    bound = concentration(ranges(spans), max_splits)
    expect values.all(value => holds(bound, value))
    expect not bound.is_tight or values.any(value => is_same(value, bound.high))
    expect bound.is_tight or max_splits < 1000
  }
}

fn increase_of(sales: [Int], party_count: Size) -> Fraction {
  before = index_of(sales)
  after = index_of(sales[party_count..] + [sales[..party_count].sum()])
  Fraction { numerator: after.numerator.sub(before.numerator), denominator: before.denominator }
}

test "the increase is within its bound, however early the search stops" (spans: Spans) {
  all = possibilities(spans)
  if all.is_empty() { return }
  owners = ranges(spans)
  for party_count in 0..=spans.size {
    values = all.map(sales => increase_of(sales, party_count))
    for max_splits in [0, 1, 1000] {
      bound = increase(owners[..party_count], owners[party_count..], max_splits)
      expect values.all(value => holds(bound, value))
      expect not bound.is_tight or values.any(value => is_same(value, bound.low))
      expect bound.is_tight or max_splits < 1000
    }
  }
}
