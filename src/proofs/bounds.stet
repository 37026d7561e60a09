// How a gap's sign carries over to the measure that it compares.
part of bounds

proof fn rivals_dilute(weight: Int, smaller: Int, larger: Int) {
  require 0 <= weight, 0 <= smaller <= larger

  claim weight * (smaller * smaller) <= weight * (larger * larger)
}

proof fn concentration_is_approached(end: Fraction, over: Gap, owners: [Range], dust: Int) {
  require over.compares_concentration(end), over.reaches_zero(owners, dust)

  claim is_approached_concentration(end.value(), owners, dust)
}

proof fn dust_is_least(end: Fraction, over: Gap, owners: [Range], others: Extremes) {
  require over.compares_concentration(end)
  require every sales: Sales {
    if sales.fit(owners + others.leaders) { over.with_dust(sales, others.dust.value()) >= 0 }
  }

  claim every sales: Sales, theirs: Sales {
    if is_market_with(sales, theirs, owners, others) {
      not end.value().exceeds(sales.and_also(theirs).concentration())
    }
  } by {
    leaders = at_ends(others.leaders, false, sales.scale)
    squares_at_lows(others.leaders, sales.scale)
    measures.sales_join(sales, owners, leaders, others.leaders)
    measures.sums_join(sales, theirs)
    most = sales.total() + leaders.total() + others.dust.value() * sales.scale
    prove over.with_dust(sales.and_also(leaders), others.dust.value()) >= 0
    prove over.total_weight.value() * (most * most)
      <= over.squares_weight.value() * (sales.squares() + leaders.squares())
    rivals_dilute(over.total_weight.value(), sales.total() + theirs.total(), most)
    mul_monotonic(
      sales.squares() + leaders.squares(),
      sales.squares() + theirs.squares(),
      over.squares_weight.value(),
    )
    gap_compares(end, over, sales.and_also(theirs))
  }
}

proof fn crowds_are_greatest(end: Fraction, over: Gap, owners: [Range], others: Extremes) {
  require over.compares_concentration(end)
  require every sales: Sales {
    if sales.fit(owners + members(others.crowds)) { over.of(sales) <= 0 }
  }

  claim every sales: Sales, theirs: Sales {
    if is_market_with(sales, theirs, owners, others) {
      not sales.and_also(theirs).concentration().exceeds(end.value())
    }
  } by {
    prove every packed: Sales {
      if others.is_as_uneven_as(theirs, packed) { over.of(sales.and_also(theirs)) <= 0 }
    } by {
      measures.sales_join(sales, owners, packed, members(others.crowds))
      prove over.of(sales.and_also(packed)) <= 0
      mul_monotonic(
        sales.and_also(theirs).squares(),
        sales.and_also(packed).squares(),
        over.squares_weight.value(),
      )
    }

    gap_compares(end, over, sales.and_also(theirs))
  }
}

proof fn gap_compares(end: Fraction, over: Gap, sales: Sales) {
  require over.compares_concentration(end)

  claim over.of(sales)
    == over.squares_weight.value() * sales.squares()
      - over.total_weight.value() * (sales.total() * sales.total())
  claim sales.concentration().exceeds(end.value()) == (over.of(sales) > 0)
  claim end.value().exceeds(sales.concentration()) == (over.of(sales) < 0)
}

proof fn squares_at_lows(owners: [Range], scale: Int) {
  claim at_ends(owners, false, scale).squares()
    == owners.sum(owner => owner.low.value() * owner.low.value()) * (scale * scale)

  if not owners.is_empty() { squares_at_lows(owners[..owners.size - 1], scale) }
}

proof fn increase_is_met(
  end: Fraction,
  under: Gap,
  parties: [Range],
  rivals: [Range],
  are_raised: Bool,
) {
  require under.compares_increase(end), under.reaches_zero(parties, 0)
  require under.outside.value()
    == if are_raised {
      rivals.sum(rival => rival.high.value())
    } else {
      rivals.sum(rival => rival.low.value())
    }

  claim is_possible_increase(end.value(), parties, rivals)

  prove every ours: Sales {
    if under.is_met_by(ours, parties, 0) { is_possible_increase(end.value(), parties, rivals) }
  } by {
    theirs = at_ends(rivals, are_raised, ours.scale)
    prove theirs.total() == under.outside.value() * ours.scale
    prove is_merger(ours, theirs, parties, rivals) and increase_of(ours, theirs).equals(end.value())
  }
}

// With no sales to merge, any market at all has an increase of zero.
proof fn nothing_is_met(end: Fraction, parties: [Range], rivals: [Range]) {
  require end.numerator.value() == 0
  require parties.sum(party => party.high.value()) == 0, rivals.sum(rival => rival.high.value()) > 0

  claim is_possible_increase(end.value(), parties, rivals)

  ours = at_ends(parties, true, 1)
  theirs = at_ends(rivals, true, 1)
  measures.squares_are_in_range(ours, parties)
  prove is_merger(ours, theirs, parties, rivals) and increase_of(ours, theirs).equals(end.value())
}

spec fn at_ends(owners: [Range], are_raised: Bool, scale: Int) -> Sales {
  claim result.scale == scale and (scale <= 0 or result.fit(owners))
  claim if are_raised {
    result.total() == owners.sum(owner => owner.high.value()) * scale
  }

  claim if not are_raised {
    result.total() == owners.sum(owner => owner.low.value()) * scale
  }

  owner = owners.last() else return Sales { amounts: [], scale }
  others = at_ends(owners[..owners.size - 1], are_raised, scale)
  end = if are_raised { owner.high } else { owner.low }
  Sales { amounts: others.amounts + [end.value() * scale], scale }
}
