// What the claims mean by sales, concentration and its increase. None of this is ever run.
import ./exact { Ratio }
import ./hhi { Bound }
import ./range { Range }

// A monopoly's index, with shares in percent.
pub const monopoly = 10_000

// What some owners really sell. Each amount is divided by `scale`, so it needn't be whole.
pub spec data Sales { amounts: List<Int>, scale: Int }

// Each owner's sales are within its range.
pub spec fn Sales.fit(self, owners: [Range]) -> Bool {
  @scale > 0
    and @amounts.size == owners.size
    and every i in 0..owners.size { owners[i].allows(@amounts[i], @scale) }
}

pub spec fn Sales.total(self) -> Int { @amounts.sum() }

pub spec fn Sales.squares(self) -> Int { @amounts.sum(amount => amount * amount) }

pub spec fn Sales.without_last(self) -> Sales {
  Sales { amounts: @amounts[..max(@amounts.size - 1, 0)], scale: @scale }
}

// Both have the same scale.
pub spec fn Sales.and_also(self, others: Sales) -> Sales {
  Sales { amounts: @amounts + others.amounts, scale: @scale }
}

// The sum of the squared shares, in percent.
pub spec fn Sales.concentration(self) -> Ratio {
  Ratio { numerator: monopoly * @squares(), denominator: @total() * @total() }
}

// What the concentration tends to, as `dust` more is sold by ever more and smaller owners.
pub spec fn Sales.concentration_with(self, dust: Int) -> Ratio {
  market = @total() + dust * @scale
  Ratio { numerator: monopoly * @squares(), denominator: market * market }
}

// A market's sales, by side. `others` are the rivals that aren't listed. All have the same scale.
pub spec data Merger { parties: Sales, rivals: Sales, others: Sales }

pub spec fn Merger.before(self) -> Sales { @listed_before().and_also(@others) }

pub spec fn Merger.after(self) -> Sales { @listed_after().and_also(@others) }

pub spec fn Merger.listed_before(self) -> Sales {
  Sales { amounts: @parties.amounts + @rivals.amounts, scale: @rivals.scale }
}

pub spec fn Merger.listed_after(self) -> Sales {
  Sales { amounts: @rivals.amounts + [@parties.total()], scale: @rivals.scale }
}

// The concentration after, minus the concentration before. They have the same denominator.
pub spec fn Merger.increase(self) -> Ratio {
  before = @before().concentration()
  Ratio {
    numerator: @after().concentration().numerator - before.numerator,
    denominator: before.denominator,
  }
}

pub spec fn Merger.has_sales(self) -> Bool {
  @parties.total() + @rivals.total() + @others.total() > 0
}

// The increase depends only on the rivals' total, so the others can be taken as one of them.
pub spec fn Merger.outsiders(self) -> Sales {
  Sales { amounts: @rivals.amounts + [@others.total()], scale: @rivals.scale }
}

pub proof fn increase_is_the_difference(merger: Merger) {
  claim merger.increase() == increase_of(merger.parties, merger.outsiders())
}

// Merging replaces the parties' squares with the square of their total.
pub spec fn increase_of(parties: Sales, rivals: Sales) -> Ratio {
  market = parties.total() + rivals.total()
  Ratio {
    numerator: monopoly * (parties.total() * parties.total() - parties.squares()),
    denominator: market * market,
  }
}

pub spec fn is_within(value: Ratio, bound: Bound) -> Bool {
  not bound.low.value().exceeds(value) and not value.exceeds(bound.high.value())
}

// These sales are within the ranges, and something is sold, so there are shares to measure.
pub spec fn is_market(sales: Sales, owners: [Range]) -> Bool {
  sales.fit(owners) and sales.total() > 0
}

pub spec fn is_merger(ours: Sales, theirs: Sales, parties: [Range], rivals: [Range]) -> Bool {
  ours.fit(parties)
    and theirs.fit(rivals)
    and ours.scale == theirs.scale
    and ours.total() + theirs.total() > 0
}

// Some sales within the ranges give exactly this concentration.
pub spec fn is_possible_concentration(value: Ratio, owners: [Range]) -> Bool {
  any sales: Sales {
    is_market(sales, owners) and sales.concentration().equals(value)
  }
}

// The same, if countless tiny owners also sell `dust` between them.
pub spec fn is_approached_concentration(value: Ratio, owners: [Range], dust: Int) -> Bool {
  any sales: Sales {
    sales.fit(owners)
      and sales.total() + dust * sales.scale > 0
      and sales.concentration_with(dust).equals(value)
  }
}

pub spec fn is_possible_increase(value: Ratio, parties: [Range], rivals: [Range]) -> Bool {
  any ours: Sales, theirs: Sales {
    is_merger(ours, theirs, parties, rivals) and increase_of(ours, theirs).equals(value)
  }
}

// Sales that fit some ranges add up to between their lows and their highs.
pub proof fn total_is_in_range(sales: Sales, owners: [Range]) {
  require sales.fit(owners)

  claim 0 <= sales.total()
  claim owners.sum(owner => owner.low.value()) * sales.scale <= sales.total()
  claim sales.total() <= owners.sum(owner => owner.high.value()) * sales.scale

  if not owners.is_empty() {
    total_is_in_range(sales.without_last(), owners[..owners.size - 1])
    prove owners[owners.size - 1].allows(sales.amounts[owners.size - 1], sales.scale)
  }
}

// No market is more concentrated than a monopoly.
pub proof fn squares_are_in_range(sales: Sales, owners: [Range]) {
  require sales.fit(owners)

  claim 0 <= sales.squares() <= sales.total() * sales.total()

  if not owners.is_empty() {
    rest = sales.without_last()
    amount = sales.amounts[owners.size - 1]
    squares_are_in_range(rest, owners[..owners.size - 1])
    total_is_in_range(rest, owners[..owners.size - 1])
    prove amount >= 0
  }
}

pub proof fn sums_join(first: Sales, second: Sales) {
  claim first.and_also(second).total() == first.total() + second.total()
  claim first.and_also(second).squares() == first.squares() + second.squares()
}

pub proof fn sales_join(first: Sales, owners: [Range], second: Sales, more: [Range]) {
  require first.fit(owners), second.fit(more), first.scale == second.scale

  claim first.and_also(second).fit(owners + more)
  claim first.and_also(second).total() == first.total() + second.total()
  claim first.and_also(second).squares() == first.squares() + second.squares()
}
