// Why a cell's sum is never below the gap at any of the cell's corners.
part of uneven

spec fn is_expansion(expanded: Expanded, gap: Gap) -> Bool {
  expanded.squares.value() == gap.squares_weight.value()
    and expanded.curve.value() == gap.total_weight.value() - gap.market_weight.value()
    and expanded.slope.value() == 2 * gap.market_weight.value() * gap.outside.value()
    and expanded.constant.value()
      == gap.market_weight.value() * gap.outside.value() * gap.outside.value()
}

proof fn expansion_is_equal(expanded: Expanded, gap: Gap, total: Int, squares: Int) {
  require is_expansion(expanded, gap)

  claim expanded.at(total, squares) == gap.at(total, squares, 1)
}

spec fn counts_at(corner: Corner, groups: [Range]) -> Counts {
  Counts { raised: groups.map(group => corner.raised.count_of(group)) }
}

spec fn is_grouped(ranges: [Range], groups: [Range]) -> Bool {
  every range in ranges { groups.count_of(range) == 1 }
}

spec fn Expanded.at_corner(self, corner: Corner, lows: Sums) -> Int {
  @at(
    lows.total.value() + corner.raised.sum(range => corners.total_rise(range)),
    lows.squares.value() + corner.raised.sum(range => corners.squares_rise(range)),
  )
}

// What raising one owner from its low to its high adds to a cell's sum.
spec fn Expanded.gain(self, price: Int, range: Range) -> Int {
  @squares.value() * corners.squares_rise(range)
    + (@slope.value() - price) * corners.total_rise(range)
}

spec fn Expanded.gain_by_group(self, price: Int, raised: [Range], groups: [Range]) -> Int {
  groups.sum(group => raised.count_of(group) * @gain(price, group))
}

proof fn gains_add_up_by_group(expanded: Expanded, price: Int, raised: [Range], groups: [Range]) {
  require is_grouped(raised, groups)

  claim raised.sum(range => expanded.gain(price, range))
    == expanded.gain_by_group(price, raised, groups)

  if raised.last() is some(last) {
    gains_add_up_by_group(expanded, price, raised[..raised.size - 1], groups)
    one_more_raised(expanded, price, raised[..raised.size - 1], last, groups)
  }
}

proof fn one_more_raised(
  expanded: Expanded,
  price: Int,
  raised: [Range],
  next: Range,
  groups: [Range],
) {
  claim expanded.gain_by_group(price, raised + [next], groups)
    == expanded.gain_by_group(price, raised, groups)
      + groups.count_of(next) * expanded.gain(price, next)

  if not groups.is_empty() {
    one_more_raised(expanded, price, raised, next, groups[..groups.size - 1])
  }
}

proof fn gains_are_linear(expanded: Expanded, price: Int, raised: [Range]) {
  claim raised.sum(range => expanded.gain(price, range))
    == expanded.squares.value() * raised.sum(range => corners.squares_rise(range))
      + (expanded.slope.value() - price) * raised.sum(range => corners.total_rise(range))
}

proof fn price_bounds_curve(expanded: Expanded, price: Int, total: Int, squares: Int, sum: Int) {
  require expanded.curve.value() > 0
  require expanded.squares.value() * squares
      + (expanded.slope.value() - price) * total
      + expanded.constant.value()
    <= sum
  require 4 * expanded.curve.value() * sum + price * price <= 0

  claim expanded.at(total, squares) <= 0

  curve = expanded.curve.value()
  prove (2 * curve * total - price) * (2 * curve * total - price) >= 0
}

spec fn are_counts(sizes: Map<Range, Integer>, owners: [Range]) -> Bool {
  every range: Range {
    owners.count_of(range) == if sizes.get(range) is some(size) { size.value() } else { 0 }
  }
}

// The sales of some owners who all have this range, and are each at one end of it.
spec fn at_corner(range: Range, raised: Int, lowered: Int) -> Sales {
  Sales {
    amounts: crowd.repeated(range.high.value(), raised)
      + crowd.repeated(range.low.value(), lowered),
    scale: 1,
  }
}

proof fn crowd_joins_corner(
  corner: Sales,
  owners: [Range],
  range: Range,
  raised: Int,
  lowered: Int,
) {
  require corner.scale == 1, corner.fit(owners), raised >= 0, lowered >= 0

  spec joined = corner.and_also(at_corner(range, raised, lowered))
  spec (low, high) = (range.low.value(), range.high.value())
  claim joined.fit(owners + crowd.repeated(range, raised + lowered))
  claim joined.total() == corner.total() + raised * high + lowered * low
  claim joined.squares() == corner.squares() + raised * (high * high) + lowered * (low * low)

  measures.sales_join(
    corner,
    owners,
    at_corner(range, raised, lowered),
    crowd.repeated(range, raised + lowered),
  )
  repeated_amounts(high, raised)
  repeated_amounts(low, lowered)
}

proof fn repeated_amounts(amount: Int, count: Int) {
  require count >= 0

  claim crowd.repeated(amount, count).sum() == count * amount
  claim crowd.repeated(amount, count).sum(each => each * each) == count * (amount * amount)

  if count > 0 { repeated_amounts(amount, count - 1) }
}
