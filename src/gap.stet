// Compares a measure with one end of its bound. Multiplying out the fractions leaves a polynomial
// in some owners' total and the sum of their squares, so checking an end is checking its sign.
import big { Integer }
import ./exact { Fraction }
import ./measures { Sales, monopoly }
import ./range { Range }

// `outside` is what the rest of the market sells.
pub data Gap {
  squares_weight: Integer,
  market_weight: Integer,
  total_weight: Integer,
  outside: Integer,
}
  where not squares_weight.negative
    and not market_weight.negative
    and not total_weight.negative
    and not outside.negative

// Its value where the sales, once divided by `scale`, have this total and this sum of squares.
pub spec fn Gap.at(self, total: Int, squares: Int, scale: Int) -> Int {
  market = total + @outside.value() * scale
  @squares_weight.value() * squares
    + @market_weight.value() * (market * market)
    - @total_weight.value() * (total * total)
}

pub spec fn Gap.of(self, sales: Sales) -> Int { @at(sales.total(), sales.squares(), sales.scale) }

// `dust` adds to the total, and not to the squares.
pub spec fn Gap.with_dust(self, sales: Sales, dust: Int) -> Int {
  @at(sales.total() + dust * sales.scale, sales.squares(), sales.scale)
}

// It's zero for some sales within the ranges, in a market that isn't empty.
pub spec fn Gap.reaches_zero(self, owners: [Range], dust: Int) -> Bool {
  any sales: Sales { @is_met_by(sales, owners, dust) }
}

pub spec fn Gap.is_met_by(self, sales: Sales, owners: [Range], dust: Int) -> Bool {
  sales.fit(owners)
    and sales.total() + dust * sales.scale + @outside.value() * sales.scale > 0
    and @with_dust(sales, dust) == 0
}

pub fn Gap.is_zero_at(self, sums: Sums, scale: Integer) -> Bool {
  claim result == (@at(sums.total.value(), sums.squares.value(), scale.value()) == 0)

  market = sums.total.add(@outside.mul(scale))
  @squares_weight.mul(sums.squares)
    .add(@market_weight.mul(market.mul(market)))
    .sub(@total_weight.mul(sums.total.mul(sums.total)))
    .is_zero()
}

// This has the sign of the concentration minus `end`.
pub fn concentration_over(end: Fraction) -> Gap {
  require not end.numerator.negative

  claim result.compares_concentration(end)

  zero = Integer.from_int(0)
  Gap {
    squares_weight: end.denominator.mul_int(monopoly),
    market_weight: zero,
    total_weight: end.numerator,
    outside: zero,
  }
}

// This has the sign of `end` minus the increase, for parties whose rivals sell `outside`.
pub fn increase_under(end: Fraction, outside: Integer) -> Gap {
  require not end.numerator.negative, not outside.negative

  claim result.compares_increase(end) and result.outside == outside

  weight = end.denominator.mul_int(monopoly)
  Gap { squares_weight: weight, market_weight: end.numerator, total_weight: weight, outside }
}

pub spec fn Gap.compares_concentration(self, end: Fraction) -> Bool {
  @squares_weight.value() == monopoly * end.denominator.value()
    and @total_weight.value() == end.numerator.value()
    and @market_weight.value() == 0
    and @outside.value() == 0
}

pub spec fn Gap.compares_increase(self, end: Fraction) -> Bool {
  @squares_weight.value() == monopoly * end.denominator.value()
    and @total_weight.value() == monopoly * end.denominator.value()
    and @market_weight.value() == end.numerator.value()
}

pub data Sums { total: Integer, squares: Integer }

pub fn Sums.of(amounts: [Integer]) -> Sums {
  claim result.total.value() == amounts.sum(amount => amount.value())
  claim result.squares.value() == amounts.sum(amount => amount.value() * amount.value())

  var total = Integer.from_int(0), squares = Integer.from_int(0)
  for amount in amounts {
    total = total.add(amount)
    squares = squares.add(amount.mul(amount))
  }

  Sums { total, squares }
}

// Adds `count` owners who each sell `amount`.
pub fn Sums.plus(self, count: Integer, amount: Integer) -> Sums {
  claim result.total.value() == @total.value() + count.value() * amount.value()
  claim result.squares.value()
    == @squares.value() + count.value() * (amount.value() * amount.value())

  sold = count.mul(amount)
  Sums { total: @total.add(sold), squares: @squares.add(sold.mul(amount)) }
}
