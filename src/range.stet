import big { Integer }
import ./exact { Fraction }

// Sales from `low` to `high`, both included. They're whole numbers of a unit that all of a case's
// figures share. Its size doesn't matter to a market share.
pub data Range { low: Integer, high: Integer } where not low.negative and low.compare(high) <= 0

// Sales of `amount` divided by `scale` are within the range.
pub spec fn Range.allows(self, amount: Int, scale: Int) -> Bool {
  @low.value() * scale <= amount <= @high.value() * scale
}

// Returns the sales in the range that are nearest to `level`, times its denominator.
pub fn Range.nearest_to(self, level: Fraction) -> Integer {
  claim @allows(result.value(), level.denominator.value())

  low = @low.mul(level.denominator)
  if level.numerator.compare(low) <= 0 { return low }
  high = @high.mul(level.denominator)
  if level.numerator.compare(high) >= 0 { high } else { level.numerator }
}

pub fn Range.is_exact(self) -> Bool { @low.compare(@high) == 0 }

// Leaves out the sales below `least`, which can't be above the high.
pub fn Range.at_least(self, least: Integer) -> Range {
  if least.compare(@low) > 0 { Range { low: least, high: @high } } else { self }
}

pub fn Range.zero() -> Range {
  Range { low: Integer.from_int(0), high: Integer.from_int(0) }
}

// Figures vary independently, so their sum can be anywhere in this range.
pub fn Range.plus(self, other: Range) -> Range {
  claim result.low.value() == @low.value() + other.low.value()
  claim result.high.value() == @high.value() + other.high.value()

  Range { low: @low.add(other.low), high: @high.add(other.high) }
}

pub fn Range.sum_of(ranges: [Range]) -> Range {
  claim result.low.value() == ranges.sum(range => range.low.value())
  claim result.high.value() == ranges.sum(range => range.high.value())

  var sum = Range.zero()
  for range in ranges { sum = sum.plus(range) }
  sum
}
