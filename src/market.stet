// Works out who sells how much in one definition of the market, and bounds the merger there.
part proofs/market

import ./bounds
import ./extremes { Extremes }
import ./hhi { Bound }
import ./measures { Merger, is_within }
import ./range { Range }
import ./tail { Tail, is_division }
import ./truth { Truth, owners_fit }
import ./verdict { Effect }

// One firm's own sales in one segment. `owner` is the firm's ultimate owner.
pub data Figure { firm: Text, owner: Text, segment: Text, sales: Range }

pub data Market { name: Text, segments: Set<Text> }

pub fn Market.includes(self, figure: Figure) -> Bool { @segments.has(figure.segment) }

pub fn Market.tails(self, tails: [Tail]) -> List<Tail> {
  tails.filter(each => @segments.has(each.segment))
}

// A market's sales, with one range for each owner that has a figure there, and its segments' tails.
pub data Lineup { parties: List<Range>, rivals: List<Range>, tails: List<Tail> }

pub fn Market.lineup(self, figures: [Figure], tails: [Tail], merging: Set<Text>) -> Lineup {
  // Each of the market's figures is counted once, on its owner's side of the merger.
  claim adds_up(result.parties, @side(figures, merging, true))
  claim adds_up(result.rivals, @side(figures, merging, false))

  claim result.tails == @tails_among(tails)

  // Commonly owned firms count as one, and no others do.
  claim is_by_owner(result.parties, @side(figures, merging, true))
  claim is_by_owner(result.rivals, @side(figures, merging, false))

  // Whatever the figures really are, each owner's total is within its range.
  claim every truth: Truth {
    merger = truth.merger(self, figures, tails, merging)
    if truth.fits_all(figures, tails) and merger.has_sales() { result.allows(merger) }
  }

  claim if @is_exact(figures, tails) { result.is_exact() }

  parties = figures.filter(figure => @includes(figure) and merging.has(figure.owner))
  rivals = figures.filter(figure => @includes(figure) and not merging.has(figure.owner))
  lineup = Lineup {
    parties: sales_by_owner(parties),
    rivals: sales_by_owner(rivals),
    tails: @tails(tails),
  }

  prove parties == @side(figures, merging, true) and rivals == @side(figures, merging, false)
  prove every truth: Truth {
    if truth.fits(figures) {
      truth.by_owner(parties).fit(lineup.parties) and truth.by_owner(rivals).fit(lineup.rivals)
    }
  } by {
    owners_fit(truth, parties, lineup.parties)
    owners_fit(truth, rivals, lineup.rivals)
  }

  prove every truth: Truth {
    if truth.fits_all(figures, tails) {
      is_division(truth.unlisted().by_owner(lineup.tails), lineup.tails)
    }
  } by {
    prove truth.unlisted().fit(lineup.tails)
  }

  proof owners_add_up(lineup.parties, parties)
  proof owners_add_up(lineup.rivals, rivals)
  proof exact_figures_add_up(lineup.parties, parties)
  proof exact_figures_add_up(lineup.rivals, rivals)
  lineup
}

fn sales_by_owner(figures: [Figure]) -> List<Range> {
  // Each owner has all of its firms' figures, once each, and nobody else's.
  claim is_by_owner(result, figures)

  var owners = Map<Text, Range>()
  for at, figure in figures {
    invariant owners.keys() == owners_of(figures[..at])
    invariant every owner: Text {
      is_sum_for(owners.get(owner) else Range.zero(), figures[..at], owner)
    }

    owners[figure.owner] = figure.sales.plus(owners.get(figure.owner) else Range.zero())
  }

  owners.values()
}

// The market's figures and tails, as the claims mean them. These don't call `includes` or `tails`,
// so that a slip in the code can't change the claims too.
pub spec fn Market.figures_among(self, figures: [Figure]) -> [Figure] {
  figures.filter(figure => @segments.has(figure.segment))
}

pub spec fn Market.tails_among(self, tails: [Tail]) -> [Tail] {
  tails.filter(each => @segments.has(each.segment))
}

// The market's figures that belong to the parties, or to their rivals.
pub spec fn Market.side(self, figures: [Figure], merging: Set<Text>, is_party: Bool) -> [Figure] {
  figures.filter(figure => @segments.has(figure.segment) and merging.has(figure.owner) == is_party)
}

// Each of the market's figures is one value, and its others sell nothing.
pub spec fn Market.is_exact(self, figures: [Figure], tails: [Tail]) -> Bool {
  every figure in figures {
    not @segments.has(figure.segment) or figure.sales.low.value() == figure.sales.high.value()
  }
    and every each in tails {
      not @segments.has(each.segment) or each.total.high.value() == 0
    }
}

// Each of the figures' owners, once.
pub spec fn owners_of(figures: [Figure]) -> [Text] {
  claim every name: Text {
    result.count_of(name) == if figures.any(figure => figure.owner == name) { 1 } else { 0 }
  }

  last = figures.last() else return []
  earlier = owners_of(figures[..figures.size - 1])
  if earlier.has(last.owner) { earlier } else { earlier + [last.owner] }
}

// There's one range for each owner, which is the sum of that owner's figures.
pub spec fn is_by_owner(ranges: [Range], figures: [Figure]) -> Bool {
  owners = owners_of(figures)
  ranges.size == owners.size
    and every i in 0..ranges.size { is_sum_for(ranges[i], figures, owners[i]) }
}

pub spec fn is_sum_for(sales: Range, figures: [Figure], owner: Text) -> Bool {
  low = figures.sum(figure => if figure.owner == owner { figure.sales.low.value() } else { 0 })
  high = figures.sum(figure => if figure.owner == owner { figure.sales.high.value() } else { 0 })
  sales.low.value() == low and sales.high.value() == high
}

spec fn adds_up(owners: [Range], figures: [Figure]) -> Bool {
  owners.sum(sales => sales.low.value()) == figures.sum(figure => figure.sales.low.value())
    and owners.sum(sales => sales.high.value()) == figures.sum(figure => figure.sales.high.value())
}

// Each listed owner's sales are within its range, the others divide the tails, and something is
// sold.
pub spec fn Lineup.allows(self, merger: Merger) -> Bool {
  merger.parties.fit(@parties)
    and merger.rivals.fit(@rivals)
    and is_division(merger.others, @tails)
    and merger.parties.scale == merger.rivals.scale
    and merger.others.scale == merger.rivals.scale
    and merger.has_sales()
}

pub spec fn Lineup.is_exact(self) -> Bool {
  tail.sell_nothing(@tails)
    and every owner in @parties + @rivals { owner.low.value() == owner.high.value() }
}

pub fn Lineup.concentration_before(self, max_splits: Size) -> Bound {
  claim every merger: Merger {
    if succeeds and @allows(merger) { is_within(merger.before().concentration(), result) }
  }

  claim if succeeds and @is_exact() { bounds.is_one_value(result) }

  bounds.concentration(@parties + @rivals, Extremes.of(@tails), max_splits)
}

pub fn Lineup.after_merger(self) -> List<Range> {
  // The merger moves sales between owners, and neither adds nor loses any.
  claim result.sum(sales => sales.low.value())
    == @parties.sum(sales => sales.low.value()) + @rivals.sum(sales => sales.low.value())
  claim result.sum(sales => sales.high.value())
    == @parties.sum(sales => sales.high.value()) + @rivals.sum(sales => sales.high.value())

  // The parties become one owner, and each rival stays as it was.
  claim result.size == @rivals.size + 1 and @rivals.is_prefix_of(result)
  claim every merger: Merger {
    if @allows(merger) { merger.listed_after().fit(result) }
  }

  merged = Range.sum_of(@parties)
  prove every merger: Merger {
    if @allows(merger) { merged.allows(merger.parties.total(), merger.rivals.scale) }
  } by {
    measures.total_is_in_range(merger.parties, @parties)
  }

  @rivals + [merged]
}

pub fn Lineup.effect(self, max_splits: Size) -> Effect {
  claim every merger: Merger {
    if succeeds and @allows(merger) { result.includes(merger) }
  }

  claim if succeeds and @is_exact() {
    bounds.is_one_value(result.after) and bounds.is_one_value(result.increase)
  }

  prove every merger: Merger {
    merger.increase() == measures.increase_of(merger.parties, merger.outsiders())
  } by {
    measures.increase_is_the_difference(merger)
  }

  listed = @after_merger()
  others = Extremes.of(@tails)
  outsiders = @rivals + [tail.total_of(@tails)]

  // Each true merger is among the sales that both bounds cover. The proof is slow without this.
  prove every merger: Merger {
    if @allows(merger) {
      bounds.is_market_with(merger.listed_after(), merger.others, listed, others)
        and measures.is_merger(merger.parties, merger.outsiders(), @parties, outsiders)
    }
  }

  Effect {
    after: bounds.concentration(listed, others, max_splits),
    increase: bounds.increase(@parties, outsiders, max_splits),
  }
}
