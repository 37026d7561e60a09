fn holding(owner: Str, firm: Str) -> Holding { Holding { owner, firm } }

test "a chain leads to its top, in whichever order it's given" {
  chain = [holding("Top", "Middle"), holding("Middle", "Shop")]
  ownership = Ownership.of(if each(true, false) { chain.reversed() } else { copy chain[..] })
  expect ["Top", "Middle", "Shop"].all(firm => ownership.owner_of(firm) == "Top")
  expect ownership.owner_of("Other") == "Other"
}

test "a joint venture is refused" {
  expect Ownership.of([holding("A", "Venture"), holding("B", "Venture")]) fails :two_owners(
    "Venture"
  )
}

test "a circle of owners is refused" {
  expect Ownership.of([holding("A", "B"), holding("B", "C"), holding("C", "A")]) fails :owns_itself(
    "A"
  )
}

type Firm = a | b | c | d | e

test "it agrees with following the owners one at a time" (pairs: List<(Firm, Firm)>) {
  // Owners come earlier in the alphabet and each firm has one, so these are all valid.
  var parents = Map<Firm, Firm>()
  for (owner, firm) in pairs {
    if Int(owner) < Int(firm) { parents[firm] = owner }
  }

  ownership = Ownership.of(parents.map((firm, owner) => holding(owner.name, firm.name)))
  for firm in Firm.all {
    var top = firm
    while parents.get(top) is some(parent) { top = parent }
    expect ownership.owner_of(firm.name) == top.name
  }
}
