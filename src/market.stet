// Works out who sells how much in one definition of the market, and bounds the merger there.
import ./bounds
import ./range { Range }
import ./verdict { Effect }

// One firm's own sales in one segment. `owner` is the firm's ultimate owner.
pub data Figure { firm: Text, owner: Text, segment: Text, sales: Range }

pub data Market { name: Text, segments: Set<Text> }

pub fn Market.includes(self, figure: Figure) -> Bool { @segments.has(figure.segment) }

// A market's sales, with one range for each owner that has a figure there.
pub data Lineup { parties: List<Range>, rivals: List<Range> }

pub fn Market.lineup(self, figures: [Figure], merging: Set<Text>) -> Lineup {
  // Each of the market's figures is counted once, on its owner's side of the merger.
  claim adds_up(
    result.parties,
    figures.filter(figure => @segments.has(figure.segment) and merging.has(figure.owner)),
  )
  claim adds_up(
    result.rivals,
    figures.filter(figure => @segments.has(figure.segment) and not merging.has(figure.owner)),
  )

  parties = figures.filter(figure => @includes(figure) and merging.has(figure.owner))
  rivals = figures.filter(figure => @includes(figure) and not merging.has(figure.owner))
  Lineup { parties: sales_by_owner(parties).values(), rivals: sales_by_owner(rivals).values() }
}

fn sales_by_owner(figures: [Figure]) -> Map<Text, Range> {
  // Each owner has all of its firms' figures, once each, and nobody else's.
  claim every owner: Text { has_own_sales(result, figures, owner) }
  claim adds_up(result.values(), figures)

  var owners = Map<Text, Range>()
  for at, figure in figures {
    invariant every owner: Text { has_own_sales(owners, figures[..at], owner) }
    invariant adds_up(owners.values(), figures[..at])

    owners[figure.owner] = figure.sales.plus(owners.get(figure.owner) else Range.zero())
  }

  owners
}

spec fn adds_up(owners: [Range], figures: [Figure]) -> Bool {
  owners.sum(sales => sales.low.value()) == figures.sum(figure => figure.sales.low.value())
    and owners.sum(sales => sales.high.value()) == figures.sum(figure => figure.sales.high.value())
}

spec fn has_own_sales(owners: Map<Text, Range>, figures: [Figure], owner: Text) -> Bool {
  low = figures.sum(figure => if figure.owner == owner { figure.sales.low.value() } else { 0 })
  high = figures.sum(figure => if figure.owner == owner { figure.sales.high.value() } else { 0 })
  match owners.get(owner) {
    some(sales) => sales.low.value() == low and sales.high.value() == high
    none => low == 0 and high == 0
  }
}

pub fn Lineup.before_merger(self) -> List<Range> { @parties + @rivals }

pub fn Lineup.after_merger(self) -> List<Range> {
  // The merger moves sales between owners, and neither adds nor loses any.
  claim result.sum(sales => sales.low.value())
    == @parties.sum(sales => sales.low.value()) + @rivals.sum(sales => sales.low.value())
  claim result.sum(sales => sales.high.value())
    == @parties.sum(sales => sales.high.value()) + @rivals.sum(sales => sales.high.value())

  @rivals + [Range.sum_of(@parties)]
}

pub fn Lineup.effect(self, max_splits: Size) -> Effect {
  Effect {
    after: bounds.concentration(@after_merger(), max_splits),
    increase: bounds.increase(@parties, @rivals, max_splits),
  }
}
