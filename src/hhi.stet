// Asks Python to bound the Herfindahl-Hirschman index, which is the sum of the squared market
// shares in percent. hhi.py answers the port.
import big { Integer }
import ./exact { Fraction }
import ./extremes { Extremes }
import ./range { Range }

// `is_tight` says that some sales within the ranges reach each end, or come as near to it as you
// like. If the search ran out of splits first, the bound still holds but may be wider than it has
// to be.
pub data Bound { low: Fraction, high: Fraction, is_tight: Bool }

// Cuts a cell of the search in two, by whether at least `count` more of the owners whose range is
// `group` are at their highs. The search starts with cell 0. The part with fewer keeps the number,
// and the other gets the next.
pub data Split { cell: Size, group: Range, count: Integer }

// A bound, with the evidence that lets Stet check it without searching again.
pub data Answer {
  bound: Bound,

  // Concentration is least, and the increase greatest, with every owner nearest to this level.
  level: Fraction,

  // The other end came from a search, which made these splits in this order.
  splits: List<Split>,

  // If the bound is tight, that end is reached with these owners at their highs, and this many of
  // each crowd.
  is_raised: List<Bool>,
  raised_counts: List<Integer>,
}

// Each range is one owner's, and somebody has to be able to sell something. The time that a call
// takes is limited by `max_splits`.
pub port Hhi {
  concentration(owners: [Range], others: Extremes, max_splits: Size) readonly within forever
    -> Answer

  // Bounds how much the index rises when the parties become one owner.
  increase(parties: [Range], rivals: [Range], max_splits: Size) readonly within forever -> Answer
}
