import ./helpers { between, exactly, range, tail_of }

fn figures() -> List<Figure> {
  [
    Figure { firm: "Acme", owner: "Acme", segment: "north", sales: exactly(10) },
    Figure { firm: "Cove", owner: "Cove", segment: "north", sales: exactly(50) },
    Figure { firm: "Acme Direct", owner: "Acme", segment: "north", sales: exactly(20) },
    Figure { firm: "Bolt", owner: "Bolt", segment: "north", sales: exactly(20) },
    Figure { firm: "Cove", owner: "Cove", segment: "south", sales: range(5, 15) },
    Figure { firm: "Acme", owner: "Acme", segment: "south", sales: range(1, 2) },
  ]
}

fn lineup(segments: [Text], tails: [Tail] = []) -> Lineup {
  Market { name: "test", segments: Set.of(segments) }.lineup(figures(), tails, Set<Text>.of([
    "Acme", "Bolt",
  ]))
}

test "commonly owned firms count as one" {
  expect lineup(["north"])
    == Lineup { parties: [exactly(30), exactly(20)], rivals: [exactly(50)], tails: [] }
}

test "a wider market adds up its segments, each of them once" {
  expect lineup(["north", "south", "north"])
    == Lineup { parties: [range(31, 32), exactly(20)], rivals: [range(55, 65)], tails: [] }
}

test "the parties become one owner" {
  expect lineup(["north"]).effect(10)
    == Effect { after: between(5000, 5000), increase: between(1200, 1200) }
}

test "a market with only one of the parties doesn't change" {
  expect lineup(["south"]).effect(10).increase == between(0, 0)
}

test "a rival's figures count as one owner, before the merger and after it" {
  // The parties sell 20 each, and Cove sells 60 through two firms and two segments.
  split = [
    Figure { firm: "Cove", owner: "Cove", segment: "north", sales: exactly(30) },
    Figure { firm: "Acme", owner: "Acme", segment: "north", sales: exactly(20) },
    Figure { firm: "Cove", owner: "Cove", segment: "south", sales: exactly(20) },
    Figure { firm: "Bolt", owner: "Bolt", segment: "south", sales: exactly(20) },
    Figure { firm: "Cove Direct", owner: "Cove", segment: "south", sales: exactly(10) },
  ]
  both = Market { name: "test", segments: Set<Text>.of(["north", "south"]) }
  owners = both.lineup(split, [], Set<Text>.of(["Acme", "Bolt"]))
  expect owners.concentration_before(10) == between(4400, 4400)
  expect owners.effect(10) == Effect { after: between(5200, 5200), increase: between(800, 800) }
}

test "the others dilute the increase, but only in a market that has their segment" {
  tails = [tail_of("south", exactly(700), 1), tail_of("north", exactly(100), 50)]
  expect lineup(["north"], tails).effect(10)
    == Effect { after: between(1250, 2500), increase: between(300, 300) }
}

test "an unlisted owner counts once in a market that joins its segments" {
  // One owner may sell all 100, where two would make the index at most 2500.
  tails = [tail_of("east", exactly(50), 50), tail_of("north", exactly(50), 50)]
  expect lineup(["north", "east"], tails).effect(10).after == between(1250, 3750)
}

test "a market may have only others" {
  expect lineup(["east"], [tail_of("east", range(10, 80), 5)]).effect(10)
    == Effect { after: between(0, 5000), increase: between(0, 0) }
}
