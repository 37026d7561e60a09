// What firms really sell, which the program never sees. The claims about verdicts and requests are
// for every truth that fits the case's figures. None of this is ever run.
import big { Integer }
import ./market { Figure, Market, is_by_owner, owners_of }
import ./measures { Merger, Sales }
import ./range { Range }
import ./tail { Seller, Tail, Unlisted }

// Each firm's sales in each segment, and those of any number of owners that aren't listed. They're
// divided by `scale`, so they needn't be whole.
pub spec data Truth { sales: SpecMap<(Text, Text), Integer>, others: List<Seller>, scale: Int }

pub spec fn Truth.unlisted(self) -> Unlisted { Unlisted { sellers: @others, scale: @scale } }

pub spec fn Truth.of(self, figure: Figure) -> Int {
  if @sales.get((figure.firm, figure.segment)) is some(amount) { amount.value() } else { 0 }
}

pub spec fn Truth.fits(self, figures: [Figure]) -> Bool {
  @scale > 0 and every figure in figures { figure.sales.allows(@of(figure), @scale) }
}

pub spec fn Truth.fits_all(self, figures: [Figure], tails: [Tail]) -> Bool {
  @fits(figures) and @unlisted().fit(tails)
}

// What each owner really sells in a market.
pub spec fn Truth.merger(
  self,
  market: Market,
  figures: [Figure],
  tails: [Tail],
  merging: Set<Text>,
) -> Merger {
  Merger {
    parties: @by_owner(market.side(figures, merging, true)),
    rivals: @by_owner(market.side(figures, merging, false)),
    others: @unlisted().by_owner(market.tails_among(tails)),
  }
}

pub spec fn Truth.by_owner(self, figures: [Figure]) -> Sales {
  Sales { amounts: owners_of(figures).map(owner => @sold_by(figures, owner)), scale: @scale }
}

pub spec fn Truth.sold_by(self, figures: [Figure], owner: Text) -> Int {
  figures.sum(figure => if figure.owner == owner { @of(figure) } else { 0 })
}

// If each figure is within its range, so is each owner's total.
pub proof fn owners_fit(truth: Truth, figures: [Figure], ranges: [Range]) {
  require truth.fits(figures), is_by_owner(ranges, figures)

  claim truth.by_owner(figures).fit(ranges)

  prove every i in 0..ranges.size {
    ranges[i].allows(truth.sold_by(figures, owners_of(figures)[i]), truth.scale)
  } by {
    owner_fits(truth, figures, owners_of(figures)[i])
  }
}

proof fn owner_fits(truth: Truth, figures: [Figure], owner: Text) {
  require truth.fits(figures)

  spec low = figures.sum(figure => if figure.owner == owner { figure.sales.low.value() } else { 0 })
  spec high =
    figures.sum(figure => if figure.owner == owner { figure.sales.high.value() } else { 0 })
  claim low * truth.scale <= truth.sold_by(figures, owner) <= high * truth.scale

  if figures.last() is some(last) { owner_fits(truth, figures[..figures.size - 1], owner) }
}
