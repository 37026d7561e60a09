// Why screening with one figure's range narrowed says something about the case as it was given.
part of tenths

// The lists differ only in the range of the figure at `at`.
spec fn is_narrowed(narrowed: [Figure], figures: [Figure], at: Int) -> Bool {
  have_same_names(narrowed, figures)
    and every i in 0..figures.size { i == at or narrowed[i].sales == figures[i].sales }
}

spec fn have_same_names(a: [Figure], b: [Figure]) -> Bool {
  a.size == b.size and every i in 0..a.size {
    a[i].firm == b[i].firm and a[i].owner == b[i].owner and a[i].segment == b[i].segment
  }
}

proof fn narrowing_keeps_truth(
  truth: Truth,
  market: Market,
  case: Case,
  narrowed: [Figure],
  at: Int,
) {
  spec figures = market.figures_among(case.figures)

  require 0 <= at < figures.size, is_narrowed(narrowed, figures, at)
  require truth.fits(case.figures), narrowed[at].sales.allows(truth.of(figures[at]), truth.scale)

  claim truth.fits(narrowed)
  claim truth.merger(market, narrowed, case.tails, case.merging)
    == truth.merger(market, case.figures, case.tails, case.merging)

  prove truth.fits(figures)
  side_ignores_ranges(truth, market, case, narrowed, true)

  // The same goes for the rivals.
  side_ignores_ranges(truth, market, case, narrowed, false)
}

proof fn side_ignores_ranges(
  truth: Truth,
  market: Market,
  case: Case,
  narrowed: [Figure],
  is_party: Bool,
) {
  spec figures = market.figures_among(case.figures)

  require have_same_names(narrowed, figures)

  spec side = market.side(narrowed, case.merging, is_party)
  claim truth.by_owner(side) == truth.by_owner(market.side(case.figures, case.merging, is_party))

  given = market.side(figures, case.merging, is_party)
  side_ignores_other_segments(market, case.figures, case.merging, is_party)
  sides_have_same_names(market, narrowed, figures, case.merging, is_party)
  owners_ignore_ranges(truth, side, given)
}

proof fn side_ignores_other_segments(
  market: Market,
  figures: [Figure],
  merging: Set<Text>,
  is_party: Bool,
) {
  spec included = market.figures_among(figures)
  claim market.side(included, merging, is_party) == market.side(figures, merging, is_party)
}

proof fn sides_have_same_names(
  market: Market,
  a: [Figure],
  b: [Figure],
  merging: Set<Text>,
  is_party: Bool,
) {
  require have_same_names(a, b)

  claim have_same_names(market.side(a, merging, is_party), market.side(b, merging, is_party))

  if not a.is_empty() {
    sides_have_same_names(market, a[..a.size - 1], b[..b.size - 1], merging, is_party)
  }
}

proof fn owners_ignore_ranges(truth: Truth, a: [Figure], b: [Figure]) {
  require have_same_names(a, b)

  claim owners_of(a) == owners_of(b)
  claim every owner: Text { truth.sold_by(a, owner) == truth.sold_by(b, owner) }

  if not a.is_empty() {
    owners_ignore_ranges(truth, a[..a.size - 1], b[..b.size - 1])
  }
}

// If the true answer is in the tenth that's tried, the true division is still among those screened.
proof fn answer_keeps_division(unlisted: Unlisted, tails: [Tail], narrowed: [Tail], at: Int) {
  require 0 <= at < tails.size, narrowed.size == tails.size, unlisted.fit(tails)
  require every i in 0..tails.size { i == at or narrowed[i] == tails[i] }
  require narrowed[at].segment == tails[at].segment, unlisted.fit_one(narrowed[at])

  claim is_division(unlisted.by_owner(tails), narrowed)

  prove unlisted.fit(narrowed)
  prove every seller in unlisted.sellers { seller.across(narrowed) == seller.across(tails) }
}
