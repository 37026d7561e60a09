// Shows that a gap is greatest at a corner of the ranges, where each owner is at its low or its
// high. That's why a search only has to cover the corners. None of this is ever run.
import ./gap { Gap }
import ./measures { Sales }
import ./range { Range }

// `raised` has the range of each owner that's at its high.
pub spec data Corner { raised: List<Range> }

pub spec fn Corner.is_of(self, owners: [Range]) -> Bool {
  every range: Range { @raised.count_of(range) <= owners.count_of(range) }
}

pub spec fn Corner.total(self, owners: [Range]) -> Int {
  owners.sum(owner => owner.low.value()) + @raised.sum(range => total_rise(range))
}

pub spec fn Corner.squares(self, owners: [Range]) -> Int {
  owners.sum(owner => owner.low.value() * owner.low.value())
    + @raised.sum(range => squares_rise(range))
}

pub spec fn total_rise(range: Range) -> Int { range.high.value() - range.low.value() }

pub spec fn squares_rise(range: Range) -> Int {
  range.high.value() * range.high.value() - range.low.value() * range.low.value()
}

// The gap curves upward in any one owner's sales.
pub spec fn is_convex(gap: Gap) -> Bool {
  gap.squares_weight.value() + gap.market_weight.value() >= gap.total_weight.value()
}

pub spec fn worst_corner(gap: Gap, owners: [Range], sales: Sales) -> Corner {
  opaque
  moved(gap, owners, sales, 0, 0)
}

pub proof fn a_corner_is_worst(gap: Gap, owners: [Range], sales: Sales) {
  require is_convex(gap), sales.fit(owners)

  spec corner = worst_corner(gap, owners, sales)
  claim corner.is_of(owners)
  claim if gap.at(corner.total(owners), corner.squares(owners), 1) <= 0 { gap.of(sales) <= 0 }

  moving_never_lowers(gap, owners, sales, 0, 0)
  sign_ignores_scale(gap, corner.total(owners), corner.squares(owners), sales.scale)
}

// Moves each owner to whichever end gives the greater gap, starting with the last. `total` and
// `squares` are those of the owners that have moved already.
spec fn moved(gap: Gap, owners: [Range], sales: Sales, total: Int, squares: Int) -> Corner {
  claim result.is_of(owners)

  owner = owners.last() else return Corner { raised: [] }
  rest = sales.without_last()
  end = worse_end(gap, owner, total + rest.total(), squares + rest.squares(), sales.scale)
  amount = end * sales.scale
  corner = moved(gap, owners[..owners.size - 1], rest, total + amount, squares + amount * amount)
  if end == owner.low.value() { corner } else { Corner { raised: corner.raised + [owner] } }
}

spec fn worse_end(gap: Gap, owner: Range, total: Int, squares: Int, scale: Int) -> Int {
  opaque

  claim result == owner.low.value() or result == owner.high.value()

  at_low = with_one_more(gap, total, squares, owner.low.value() * scale, scale)
  at_high = with_one_more(gap, total, squares, owner.high.value() * scale, scale)
  if at_high > at_low { owner.high.value() } else { owner.low.value() }
}

spec fn with_one_more(gap: Gap, total: Int, squares: Int, amount: Int, scale: Int) -> Int {
  gap.at(total + amount, squares + amount * amount, scale)
}

proof fn moving_never_lowers(gap: Gap, owners: [Range], sales: Sales, total: Int, squares: Int) {
  require is_convex(gap), sales.fit(owners)

  spec corner = moved(gap, owners, sales, total, squares)
  spec scale = sales.scale
  claim gap.at(total + sales.total(), squares + sales.squares(), scale) <= gap.at(
    total + corner.total(owners) * scale,
    squares + corner.squares(owners) * (scale * scale),
    scale,
  )

  if owners.last() is some(owner) {
    others = owners[..owners.size - 1]
    rest = sales.without_last()
    sold = sales.amounts[owners.size - 1]
    end = worse_end(gap, owner, total + rest.total(), squares + rest.squares(), scale)
    amount = end * scale
    inner = moved(gap, others, rest, total + amount, squares + amount * amount)
    prove sales.total() == rest.total() + sold and sales.squares() == rest.squares() + sold * sold
    prove corner.total(owners) == inner.total(others) + end
    prove corner.squares(owners) == inner.squares(others) + end * end
    prove total + corner.total(owners) * scale == total + amount + inner.total(others) * scale
    prove squares + corner.squares(owners) * (scale * scale)
      == squares + amount * amount + inner.squares(others) * (scale * scale)
    an_end_is_worse(gap, owner, total + rest.total(), squares + rest.squares(), sold, scale)
    moving_never_lowers(gap, others, rest, total + amount, squares + amount * amount)
  }
}

proof fn an_end_is_worse(
  gap: Gap,
  owner: Range,
  total: Int,
  squares: Int,
  amount: Int,
  scale: Int,
) {
  require is_convex(gap), owner.allows(amount, scale)

  claim with_one_more(gap, total, squares, amount, scale) <= with_one_more(
    gap,
    total,
    squares,
    worse_end(gap, owner, total, squares, scale) * scale,
    scale,
  )

  low = owner.low.value() * scale
  high = owner.high.value() * scale
  curve = gap.squares_weight.value() + gap.market_weight.value() - gap.total_weight.value()
  slope = 2 * gap.market_weight.value() * (total + gap.outside.value() * scale)
    - 2 * gap.total_weight.value() * total
  start = gap.at(total, squares, scale)

  // With the other owners held still, the gap is a parabola in this one's sales.
  prove with_one_more(gap, total, squares, amount, scale) == start + parabola(curve, slope, amount)
  prove with_one_more(gap, total, squares, low, scale) == start + parabola(curve, slope, low)
  prove with_one_more(gap, total, squares, high, scale) == start + parabola(curve, slope, high)
  parabola_peaks_at_an_end(curve, slope, low, amount, high)
}

spec fn parabola(curve: Int, slope: Int, x: Int) -> Int { curve * x * x + slope * x }

proof fn parabola_peaks_at_an_end(curve: Int, slope: Int, low: Int, x: Int, high: Int) {
  require curve >= 0, low <= x <= high

  claim parabola(curve, slope, x) <= parabola(curve, slope, low)
    or parabola(curve, slope, x) <= parabola(curve, slope, high)

  mul_nonnegative(curve, high - low)
  if curve * (x + low) + slope <= 0 {
    mul_nonnegative(x - low, -(curve * (x + low) + slope))
  } else {
    mul_nonnegative(high - x, curve * (x + high) + slope)
  }
}

proof fn sign_ignores_scale(gap: Gap, total: Int, squares: Int, scale: Int) {
  claim if gap.at(total, squares, 1) <= 0 {
    gap.at(total * scale, squares * (scale * scale), scale) <= 0
  }

  prove gap.at(total * scale, squares * (scale * scale), scale)
    == scale * scale * gap.at(total, squares, 1)
}
