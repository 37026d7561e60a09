import big { Integer }

// Sales from `low` to `high`, both included. They're whole numbers of a unit that all of a case's
// figures share. Its size doesn't matter to a market share.
pub data Range { low: Integer, high: Integer } where not low.negative and low.compare(high) <= 0

pub fn Range.is_exact(self) -> Bool { @low.compare(@high) == 0 }
