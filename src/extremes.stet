// The owners that a case doesn't list, at their most even and at their most uneven.
import big { Integer }
import ./crowd { Crowd, members }
import ./measures { Sales }
import ./packing
import ./range { Range }
import ./tail { Tail, Unlisted, is_division }

pub data Extremes {
  // At their most even, they're a few owners whose sales are exact, and countless tiny ones who
  // sell `dust` between them, which adds no squares.
  leaders: List<Range>,
  dust: Integer,

  // At their most uneven, they're the members of these crowds.
  crowds: List<Crowd>,
}

pub fn Extremes.of(tails: [Tail]) -> Extremes {
  claim every others: Sales {
    if is_division(others, tails) { result.cover(others) }
  }

  claim if tail.sell_nothing(tails) { result.is_empty() }

  leaders = tails.map(each => Range { low: each.one_at_least, high: each.one_at_least })
  extremes = Extremes {
    leaders,
    dust: tail.total_of(tails).high.sub(Range.sum_of(leaders).high),
    crowds: packing.crowds(tails),
  }

  prove every unlisted: Unlisted {
    if unlisted.fit(tails) { extremes.cover(unlisted.by_owner(tails)) }
  } by {
    places = members(extremes.crowds)
    tail.segments_add_up(unlisted, tails)
    prove extremes.leaders.sum(leader => leader.low.value() * leader.low.value())
      == tails.sum(each => each.one_at_least.value() * each.one_at_least.value())
    prove extremes.leaders.sum(leader => leader.low.value()) + extremes.dust.value()
      == tails.sum(each => each.total.high.value())
    prove tails.sum(each => each.total.low.value()) >= 0
    prove extremes.is_as_even_as(unlisted.by_owner(tails))
    packing.packing_is_worst(unlisted, tails, places)
    prove extremes.is_as_uneven_as(
      unlisted.by_owner(tails),
      packing.packed(unlisted, tails, places.size),
    )
  }

  extremes
}

// However much the others really sell, it's between the two extremes.
pub spec fn Extremes.cover(self, others: Sales) -> Bool {
  @is_as_even_as(others) and any packed: Sales { @is_as_uneven_as(others, packed) }
}

// The leaders and the dust sell as much as the others, with no more squares.
pub spec fn Extremes.is_as_even_as(self, others: Sales) -> Bool {
  sold = @leaders.sum(leader => leader.low.value()) + @dust.value()
  squares = @leaders.sum(leader => leader.low.value() * leader.low.value())
  0 <= others.total() <= sold * others.scale
    and squares * (others.scale * others.scale) <= others.squares()
}

// The crowds can sell just what the others do, with at least as many squares.
pub spec fn Extremes.is_as_uneven_as(self, others: Sales, packed: Sales) -> Bool {
  packed.fit(members(@crowds))
    and packed.scale == others.scale
    and packed.total() == others.total()
    and packed.squares() >= others.squares()
}

// The others sell nothing, so there's no division to be unsure of.
pub fn Extremes.is_empty(self) -> Bool {
  @dust.is_zero() and @leaders.all(leader => leader.high.is_zero())
}
