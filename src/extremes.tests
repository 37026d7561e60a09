import ./bounds
import ./exact { Fraction }
import ./helpers { crowd_of, exactly, fraction, is_same, range, tail_of, whole }

test "at their most even, the others are dust at their high totals" {
  known = tail_of("b", range(3, 9), 4, one_at_least: 3)
  others = Extremes.of([tail_of("a", range(50, 60), 5), known])
  expect others.leaders == [exactly(0), exactly(3)] and others.dust == whole(66)
}

test "at their most uneven, the first owners sell all that they may" {
  expect Extremes.of([tail_of("a", exactly(45), 20)]).crowds
    == [crowd_of(2, exactly(20)), crowd_of(1, exactly(5))]
  expect Extremes.of([tail_of("a", range(7, 5_000_000_003), 5)]).crowds == [
    crowd_of(1, exactly(5)),
    crowd_of(1, range(2, 5)),
    crowd_of(999_999_998, range(0, 5)),
    crowd_of(1, range(0, 3)),
  ]
}

test "the same owners come first in every segment" {
  expect Extremes.of([tail_of("a", exactly(50), 8), tail_of("b", range(0, 35), 15)]).crowds == [
    crowd_of(2, range(8, 23)),
    crowd_of(1, range(8, 13)),
    crowd_of(3, exactly(8)),
    crowd_of(1, exactly(2)),
  ]
}

test "only a total of zero leaves nothing to divide" {
  expect Extremes.of([tail_of("a", exactly(0), 5)]).is_empty()
  expect not Extremes.of([tail_of("a", each(exactly(1), range(0, 1)), 5)]).is_empty()
}

type Small = Int where 0 <= it <= 2
data Drawn { low: Small, width: Small, limit: Small, least: Small }

// Not every draw of `least` could be sold, so it's cut down to one that can.
fn Drawn.one_at_least(self) -> Int { min(@least, min(@limit + 1, @low + @width)) }

fn Drawn.tail(self, segment: Str) -> Tail {
  least = @one_at_least()
  tail_of(segment, range(max(@low, least), @low + @width), @limit + 1, least)
}

// Returns every way for four owners to divide a tail in whole numbers.
fn divisions(drawn: Drawn) -> List<List<Int>> {
  var all: List<List<Int>> = [[]]
  for _ in 0..4 {
    all = all.flat_map(sales => List.filled_by(drawn.limit + 2, next => sales + [next]))
  }

  all
    .filter(sales => drawn.low <= sales.sum() <= drawn.low + drawn.width)
    .filter(sales => sales.any(amount => amount >= drawn.one_at_least()))
}

test "the high end is the greatest of every division of two segments" (
  a: Drawn,
  b: Drawn,
  listed: Small,
) {
  var values = List<Fraction>()
  for in_a in divisions(a) {
    // The owners are in no order, so it's enough to shuffle one segment against the other.
    if not in_a.is_sorted() { continue }
    for in_b in divisions(b) {
      sales = List.filled_by(4, at => in_a[at] + in_b[at]) + [listed + 1]
      values.push(fraction(10_000 * sales.sum(x => x * x), sales.sum() * sales.sum()))
    }
  }

  others = Extremes.of([a.tail("a"), b.tail("b")])
  bound = bounds.concentration([exactly(listed + 1)], others, 1000)
  expect values.all(value => value.is_above(bound.low) or is_same(value, bound.low))
  expect values.all(value => not value.is_above(bound.high))
  expect bound.is_tight and values.any(value => is_same(value, bound.high))
}
