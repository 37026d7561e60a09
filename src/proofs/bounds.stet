// How a gap's sign carries over to the measure that it compares.
part of bounds

proof fn rivals_dilute(weight: Int, smaller: Int, larger: Int) {
  require 0 <= weight, 0 <= smaller <= larger

  claim weight * (smaller * smaller) <= weight * (larger * larger)
}

proof fn concentration_is_met(end: Fraction, over: Gap, owners: [Range]) {
  require over.compares_concentration(end), over.reaches_zero(owners, 0)

  claim is_possible_concentration(end.value(), owners)
}

proof fn increase_is_met(
  end: Fraction,
  under: Gap,
  parties: [Range],
  rivals: [Range],
  are_raised: Bool,
) {
  require under.compares_increase(end), under.reaches_zero(parties, 0)
  require under.outside.value()
    == if are_raised {
      rivals.sum(rival => rival.high.value())
    } else {
      rivals.sum(rival => rival.low.value())
    }

  claim is_possible_increase(end.value(), parties, rivals)

  prove every ours: Sales {
    if under.is_met_by(ours, parties, 0) { is_possible_increase(end.value(), parties, rivals) }
  } by {
    theirs = at_ends(rivals, are_raised, ours.scale)
    prove theirs.total() == under.outside.value() * ours.scale
    prove is_merger(ours, theirs, parties, rivals) and increase_of(ours, theirs).equals(end.value())
  }
}

// With no sales to merge, any market at all has an increase of zero.
proof fn nothing_is_met(end: Fraction, parties: [Range], rivals: [Range]) {
  require end.numerator.value() == 0
  require parties.sum(party => party.high.value()) == 0, rivals.sum(rival => rival.high.value()) > 0

  claim is_possible_increase(end.value(), parties, rivals)

  ours = at_ends(parties, true, 1)
  theirs = at_ends(rivals, true, 1)
  measures.squares_are_in_range(ours, parties)
  prove is_merger(ours, theirs, parties, rivals) and increase_of(ours, theirs).equals(end.value())
}

spec fn at_ends(owners: [Range], are_raised: Bool, scale: Int) -> Sales {
  claim result.scale == scale and (scale <= 0 or result.fit(owners))
  claim if are_raised {
    result.total() == owners.sum(owner => owner.high.value()) * scale
  }

  claim if not are_raised {
    result.total() == owners.sum(owner => owner.low.value()) * scale
  }

  owner = owners.last() else return Sales { amounts: [], scale }
  others = at_ends(owners[..owners.size - 1], are_raised, scale)
  end = if are_raised { owner.high } else { owner.low }
  Sales { amounts: others.amounts + [end.value() * scale], scale }
}
