import big { Integer }

// Sales from `low` to `high`, both included. They're whole numbers of a unit that all of a case's
// figures share. Its size doesn't matter to a market share.
pub data Range { low: Integer, high: Integer } where not low.negative and low.compare(high) <= 0

pub fn Range.is_exact(self) -> Bool { @low.compare(@high) == 0 }

pub fn Range.zero() -> Range {
  Range { low: Integer.from_int(0), high: Integer.from_int(0) }
}

// Figures vary independently, so their sum can be anywhere in this range.
pub fn Range.plus(self, other: Range) -> Range {
  claim result.low.value() == @low.value() + other.low.value()
  claim result.high.value() == @high.value() + other.high.value()

  Range { low: @low.add(other.low), high: @high.add(other.high) }
}
