// Checks the end of a bound that's reached when sales are uneven: the greatest concentration, or
// the least increase. The gap is greatest at a corner, Python's cells cover the corners, and in
// each cell the gap is below a sum that has a separate term for each owner.
part proofs/uneven

import big { Integer }
import ./cells { Cell, Counts, Span }
import ./corners { Corner }
import ./crowd { Crowd, members }
import ./gap { Gap, Sums }
import ./hhi { Split }
import ./measures { Sales }
import ./range { Range }

pub fn is_never_positive(gap: Gap, owners: [Range], crowds: [Crowd], splits: [Split]) -> Bool {
  spec everyone = owners + members(crowds)
  claim every sales: Sales {
    if result and sales.fit(everyone) { gap.of(sales) <= 0 }
  }

  // No search is needed to see that the index is at most a monopoly's, or the increase at least 0.
  if gap.market_weight.is_zero() and gap.squares_weight.compare(gap.total_weight) <= 0 {
    prove every sales: Sales {
      if sales.fit(everyone) { gap.of(sales) <= 0 }
    } by {
      measures.squares_are_in_range(sales, everyone)
    }

    return true
  }

  expanded = expand(gap)
  if expanded.curve.sign() <= 0 or expanded.curve.compare(expanded.squares) > 0 { return false }

  (groups, whole) = group_alike(owners, crowds)
  all_cells = cells.split(whole, groups, splits) else return false
  lows = sums_at_lows(owners, crowds)
  if not all_cells.all(cell => expanded.is_never_positive_in(cell, groups, lows)) { return false }

  prove every sales: Sales {
    if sales.fit(everyone) { gap.of(sales) <= 0 }
  } by {
    corners.a_corner_is_worst(gap, everyone, sales)
    corner = corners.worst_corner(gap, everyone, sales)
    prove whole.has(counts_at(corner, groups))
    prove is_grouped(corner.raised, groups)
    prove any cell in all_cells { cell.has(counts_at(corner, groups)) }
    prove expanded.at_corner(corner, lows) <= 0
    expansion_is_equal(expanded, gap, corner.total(everyone), corner.squares(everyone))
  }

  true
}

// `is_raised` says which owners are at their highs, and `raised_counts` how many of each crowd are.
// The rest are at their lows.
pub fn is_zero_at_corner(
  gap: Gap,
  owners: [Range],
  crowds: [Crowd],
  is_raised: [Bool],
  raised_counts: [Integer],
) -> Bool {
  claim if result { gap.reaches_zero(owners + members(crowds), 0) }

  if is_raised.size != owners.size or raised_counts.size != crowds.size { return false }
  point =
    List.filled_by(owners.size, at => if is_raised[at] { owners[at].high } else { owners[at].low })
  var sums = Sums.of(point)
  spec var corner = Sales { amounts: point.map(amount => amount.value()), scale: 1 }
  for at, each_crowd in crowds {
    invariant corner.scale == 1 and corner.fit(owners + members(crowds[..at]))
    invariant corner.total() == sums.total.value() and corner.squares() == sums.squares.value()

    raised = raised_counts[at]
    lowered = each_crowd.size.sub(raised)
    if raised.negative or lowered.negative { return false }
    sums = sums.plus(raised, each_crowd.sales.high).plus(lowered, each_crowd.sales.low)
    proof crowd_joins_corner(
      corner,
      owners + members(crowds[..at]),
      each_crowd.sales,
      raised.value(),
      lowered.value(),
    )
    spec corner = corner.and_also(at_corner(each_crowd.sales, raised.value(), lowered.value()))
  }

  if sums.total.add(gap.outside).sign() <= 0 { return false }
  if not gap.is_zero_at(sums, Integer.from_int(1)) { return false }

  prove gap.is_met_by(corner, owners + members(crowds), 0)
  true
}

fn sums_at_lows(owners: [Range], crowds: [Crowd]) -> Sums {
  spec everyone = owners + members(crowds)
  claim result.total.value() == everyone.sum(owner => owner.low.value())
  claim result.squares.value() == everyone.sum(owner => owner.low.value() * owner.low.value())

  var sums = Sums.of(owners.map(owner => owner.low))
  for at, each_crowd in crowds {
    invariant sums.total.value() == (owners + members(crowds[..at])).sum(owner => owner.low.value())
    invariant sums.squares.value()
      == (owners + members(crowds[..at])).sum(owner => owner.low.value() * owner.low.value())

    proof crowd.one_more(owners, crowds, at)
    sums = sums.plus(each_crowd.size, each_crowd.sales.low)
  }

  sums
}

// Returns each different range, with the steepest first, and the cell that has every corner.
fn group_alike(owners: [Range], crowds: [Crowd]) -> (List<Range>, Cell) {
  spec everyone = owners + members(crowds)
  claim every owner in everyone { result.0.count_of(owner) == 1 }
  claim result.1.spans.size == result.0.size
  claim every i, span in result.1.spans {
    span.fewest.value() == 0 and span.most.value() == everyone.count_of(result.0[i])
  }

  zero = Integer.from_int(0)
  var sizes = Map<Range, Integer>()
  for at, owner in owners {
    invariant are_counts(sizes, owners[..at])

    sizes[owner] = (sizes.get(owner) else zero).add_int(1)
  }

  for at, each_crowd in crowds {
    invariant are_counts(sizes, owners + members(crowds[..at]))

    proof crowd.one_more(owners, crowds, at)
    sizes[each_crowd.sales] = (sizes.get(each_crowd.sales) else zero).add(each_crowd.size)
  }

  var groups = sizes.keys()
  prove are_counts(sizes, everyone)
  prove every owner in everyone { sizes.has(owner) }
  prove every owner in everyone { groups.count_of(owner) == 1 }
  groups.sort_with((a, b) => a.low.add(a.high).compare(b.low.add(b.high)) > 0)
  spans =
    groups.map(group => Span { fewest: zero, most: sizes.get(group) else panic("it's a key") })
  (groups, Cell { spans })
}

// A gap with its brackets multiplied out.
data Expanded { squares: Integer, curve: Integer, slope: Integer, constant: Integer }

spec fn Expanded.at(self, total: Int, squares: Int) -> Int {
  @squares.value() * squares
    - @curve.value() * (total * total)
    + @slope.value() * total
    + @constant.value()
}

fn expand(gap: Gap) -> Expanded {
  claim is_expansion(result, gap)

  pull = gap.market_weight.mul(gap.outside)
  Expanded {
    squares: gap.squares_weight,
    curve: gap.total_weight.sub(gap.market_weight),
    slope: pull.mul_int(2),
    constant: pull.mul(gap.outside),
  }
}

// Whatever the price, `curve * total^2` is at least `price * total - price^2 / (4 curve)`. Putting
// that in its place leaves a sum, which is greatest when each group's own term is.
fn Expanded.is_never_positive_in(self, cell: Cell, groups: [Range], lows: Sums) -> Bool {
  claim every corner: Corner {
    if result
        and @curve.value() > 0
        and is_grouped(corner.raised, groups)
        and cell.has(counts_at(corner, groups)) {
      @at_corner(corner, lows) <= 0
    }
  }

  if cell.spans.size != groups.size { return false }
  price = @best_price(cell, groups, lows)
  at_lows = @squares.mul(lows.squares).add(@slope.sub(price).mul(lows.total)).add(@constant)
  gain = @greatest_gain(cell, groups, price)
  if @curve.mul_int(4).mul(at_lows.add(gain)).add(price.mul(price)).sign() > 0 { return false }

  prove every corner: Corner {
    if @curve.value() > 0
        and is_grouped(corner.raised, groups)
        and cell.has(counts_at(corner, groups)) {
      @at_corner(corner, lows) <= 0
    }
  } by {
    gains_add_up_by_group(self, price.value(), corner.raised, groups)
    gains_are_linear(self, price.value(), corner.raised)
    price_bounds_curve(
      self,
      price.value(),
      lows.total.value() + corner.raised.sum(range => corners.total_rise(range)),
      lows.squares.value() + corner.raised.sum(range => corners.squares_rise(range)),
      at_lows.value() + gain.value(),
    )
  }

  true
}

// Returns the most that raising owners to their highs can add to the sum, within a cell.
fn Expanded.greatest_gain(self, cell: Cell, groups: [Range], price: Integer) -> Integer {
  require cell.spans.size == groups.size

  claim every corner: Corner {
    if cell.has(counts_at(corner, groups)) {
      @gain_by_group(price.value(), corner.raised, groups) <= result.value()
    }
  }

  var greatest = Integer.from_int(0)
  for at, group in groups {
    invariant every corner: Corner {
      if cell.has(counts_at(corner, groups)) {
        @gain_by_group(price.value(), corner.raised, groups[..at]) <= greatest.value()
      }
    }

    gain = @worth(group).sub(price).mul(group.high.sub(group.low))
    raised = if gain.negative { cell.spans[at].fewest } else { cell.spans[at].most }
    prove gain.value() == @gain(price.value(), group)
    prove every corner: Corner {
      if cell.has(counts_at(corner, groups)) {
        corner.raised.count_of(group) * gain.value() <= gain.value() * raised.value()
      }
    }

    greatest = greatest.add(gain.mul(raised))
  }

  greatest
}

// What each unit of sales adds, on average, as an owner goes from its low to its high.
fn Expanded.worth(self, range: Range) -> Integer {
  claim result.value()
    == @squares.value() * (range.low.value() + range.high.value()) + @slope.value()

  @squares.mul(range.low.add(range.high)).add(@slope)
}

// Raises the groups in order, until the price that their total sets meets their worth. No proof
// relies on this, but a poor price could have a true bound refused.
fn Expanded.best_price(self, cell: Cell, groups: [Range], lows: Sums) -> Integer {
  var total = copy lows.total
  for at, group in groups {
    total = total.add(group.high.sub(group.low).mul(cell.spans[at].fewest))
  }

  rate = @curve.mul_int(2)
  var price = rate.mul(total)
  for at, group in groups {
    worth = @worth(group)
    if price.compare(worth) >= 0 { break }
    undecided = cell.spans[at].most.sub(cell.spans[at].fewest)
    price = price.add(rate.mul(group.high.sub(group.low).mul(undecided)))
    if price.compare(worth) > 0 { return worth }
  }

  price
}
