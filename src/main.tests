// These tests run the real main, and the real Python, on a simulated machine.
import server/scenarios { CommandResult, run_command }
import ./case_writer { CaseFile, Group, Market, Others, Threshold, sells, sells_between }

const dairies: [u8] = embed "../examples/dairies.json"

fn with_tool(scene: fn()) {
  scenarios.run(main, autostart: false, files: [("in", dairies.utf8_lossy())], scene)
}

fn printed(lines: Str) -> CommandResult { CommandResult { stdout: "{lines}\n" } }

// A JSON report is one line, which the tests break to fit the page.
fn one_line(lines: Str) -> Text { lines.replace("\n", "") }

// ---- Bounds and verdicts ----

test "the example has a market with each verdict" with scenarios {
  with_tool(() => {
    expect run_command("in") == printed("""
      Merger: Alder + Birch
      Counted as Alder: Alder, Alder Farms

      Milk: flagged
        HHI before  2574.31 to 2669.10
        HHI after   3527.50 to 3555.30
        Increase    858.48 to 980.98
        Crosses     HHI above 2300 with increase above 100

      Milk and substitutes: unresolved
        HHI before  1689.02 to 2203.37
        HHI after   2143.41 to 2632.83
        Increase    267.53 to 731.85
        May cross   HHI above 2300 with increase above 100
        Ask for     Elm in oat drinks (40 to 400): 40% of that range would settle it
                      flagged if it's 40 to 76
                      clear if it's 148 to 256
        Ask for     Fenwick in oat drinks (90 to 130): would narrow the doubt by about 19%
        Ask for     Birch in oat drinks (10 to 20): would narrow the doubt by about 4%

      Chilled drinks: clear
        HHI before  1239.44 to 1464.58
        HHI after   1344.53 to 1589.34
        Increase    78.57 to 146.70

      Most worth requesting: Elm in oat drinks (40 to 400)
      """)
  })
}

test "exact figures give single values" with scenarios {
  case = CaseFile {
    sales: [sells("A", "s", 50), sells("B", "s", 30), sells("C", "s", 20), sells("C", "t", 9)],
    merger: ["B", "C"],
    markets: [Market { name: "All", segments: ["s"] }],
    thresholds: [Threshold { increase_above: 100 }],
  }

  with_tool(() => {
    expect run_command("-", input: case.text()) == printed("""
      Merger: B + C
      Segments in no market: t

      All: flagged
        HHI before  3800.00
        HHI after   5000.00
        Increase    1200.00
        Crosses     increase above 100

      Every market is settled, so no data is needed.
      """)
  })
}

test "each threshold that's crossed, or may be, is listed for a merger of three" with scenarios {
  case = CaseFile {
    sales: [
      sells("Alder", "milk", 10),
      sells("Birch", "milk", 10),
      sells_between("Cedar", "milk", 5, 25),
      sells("Dunmore", "milk", 25),
      sells("Elm", "milk", 25),
      sells("Fir", "milk", 25),
    ],
    merger: ["Alder", "Birch", "Cedar"],
    thresholds: [
      Threshold { concentration_above: 2550, increase_above: 200 },
      Threshold { increase_above: 300 },
      Threshold { concentration_above: 4000 },
    ],
  }

  with_tool(() => {
    expect run_command("-", input: case.text()) == printed("""
      Merger: Alder + Birch + Cedar

      Milk: flagged
        HHI before  1869.36 to 2100.00
        HHI after   2500.00 to 2708.34
        Increase    400.00 to 833.34
        May cross   HHI above 2550 with increase above 200
        Crosses     increase above 300

      Every market is settled, so no data is needed.
      """)
  })
}

test "an increase that equals its limit is clear, and one just above it is flagged" with scenarios {
  case = CaseFile {
    sales: [
      sells("Alder", "milk", 10),
      sells("Birch", "milk", 5),
      sells("Cedar", "milk", 85),
      sells("Alder", "cream", 10),
      sells("Birch", "cream", 5),
      sells("Cedar", "cream", 84.9999),
    ],
    markets: [
      Market { name: "Milk", segments: ["milk"] },
      Market { name: "Cream", segments: ["cream"] },
    ],
  }

  with_tool(() => {
    expect run_command("-", input: case.text()) == printed("""
      Merger: Alder + Birch

      Milk: clear
        HHI before  7350.00
        HHI after   7450.00
        Increase    100.00

      Cream: flagged
        HHI before  7350.00
        HHI after   7450.00
        Increase    100.0002
        Crosses     HHI above 1800 with increase above 100

      Every market is settled, so no data is needed.
      """)
  })
}

test "a limit on concentration alone flags a market where neither party sells" with scenarios {
  case = CaseFile {
    sales: [
      sells("Alder", "milk", 20),
      sells("Birch", "milk", 10),
      sells("Cedar", "juice", 60),
      sells("Dunmore", "juice", 40),
    ],
    markets: [Market { name: "Juice", segments: ["juice"] }],
    thresholds: [Threshold { concentration_above: 2500 }],
  }

  expected = `
    {"merging_owners":["Alder","Birch"],"groups":[],"segments_in_no_market":["milk"],
    "markets":[{"name":"Juice","verdict":"flagged",
    "before":{"low":"5200/1","high":"5200/1","is_tight":true},
    "after":{"low":"5200/1","high":"5200/1","is_tight":true},
    "increase":{"low":"0/1","high":"0/1","is_tight":true},"requests":[]}]}
    `
  with_tool(() => {
    expect run_command("--json -", input: case.text()) == printed(one_line(expected))
  })
}

test "with no splits, a market that splitting would clear stays unresolved" with scenarios {
  // The merged firm and its rival each sell 10 to 30, so the index is at most 6250.
  case = CaseFile {
    sales: [sells_between("A", "s", 5, 25), sells("B", "s", 5), sells_between("C", "s", 10, 30)],
    merger: ["A", "B"],
    markets: [Market { name: "All", segments: ["s"] }],
    thresholds: [Threshold { concentration_above: 6250 }],
  }

  with_tool(() => {
    expect run_command("-", input: case.text()).stdout.lines().has("All: clear")
    lines = run_command("--splits 0 -", input: case.text()).stdout.lines()
    expect lines.has("All: unresolved")
    expect lines.has("  HHI after   5000.00 to 6666.67 (more --splits may narrow this)")
  })
}

test "a bound that ran out of splits can still clear a market" with scenarios {
  case = CaseFile {
    sales: [
      sells_between("Alder", "milk", 20, 40),
      sells("Birch", "milk", 0),
      sells_between("Cedar", "milk", 20, 40),
    ],
  }

  with_tool(() => {
    expect run_command("--splits 0 -", input: case.text()) == printed("""
      Merger: Alder + Birch

      Milk: clear
        HHI before  5000.00 to 5625.00 (more --splits may narrow this)
        HHI after   5000.00 to 5625.00 (more --splits may narrow this)
        Increase    0.00

      Every market is settled, so no data is needed.
      """)
  })
}

// ---- Groups ----

test "a party brings in its whole chain of owners, and a repeated segment counts once"
    with scenarios {
  case = CaseFile {
    sales: [
      sells("Alder", "milk", 15),
      sells("Alder Farms", "milk", 5),
      sells("Aspen", "cream", 10),
      sells("Birch", "milk", 20),
      sells("Cedar", "milk", 25),
      sells("Cedar", "cream", 5),
      sells("Dunmore", "cream", 20),
    ],
    groups: [
      Group { owner: "Alder", firms: ["Alder Farms"] },
      Group { owner: "Grove Holdings", firms: ["Alder", "Aspen"] },
    ],
    merger: ["Alder Farms", "Birch"],
    markets: [Market { name: "Dairy", segments: ["milk", "cream", "Milk"] }],
  }

  with_tool(() => {
    expect run_command("-", input: case.text()) == printed("""
      Merger: Grove Holdings + Birch
      Counted as Grove Holdings: Alder, Alder Farms, Aspen

      Dairy: flagged
        HHI before  2600.00
        HHI after   3800.00
        Increase    1200.00
        Crosses     HHI above 1800 with increase above 100

      Every market is settled, so no data is needed.
      """)
  })
}

test "a merger inside one group changes nothing" with scenarios {
  case = CaseFile {
    sales: [sells("A", "s", 50), sells("B", "s", 30), sells("C", "s", 20), sells("C", "t", 9)],
    groups: [Group { owner: "H", firms: ["B", "C"] }],
    merger: ["B", "C"],
    markets: [Market { name: "All", segments: ["s"] }],
    thresholds: [Threshold { increase_above: 100 }],
  }

  with_tool(() => {
    expect run_command("-", input: case.text()) == printed("""
      Merger: within H, which already owns every party
      Counted as H: B, C
      Segments in no market: t

      All: clear
        HHI before  5000.00
        HHI after   5000.00
        Increase    0.00

      Every market is settled, so no data is needed.
      """)
  })
}

test "a merger inside one group adds nothing, whatever a rival sells" with scenarios {
  case = CaseFile {
    sales: [
      sells("Alder", "milk", 30),
      sells("Birch", "milk", 20),
      sells_between("Cedar", "milk", 25, 75),
    ],
    groups: [Group { owner: "Alder", firms: ["Birch"] }],
  }

  with_tool(() => {
    expect run_command("-", input: case.text()) == printed("""
      Merger: within Alder, which already owns every party
      Counted as Alder: Alder, Birch

      Milk: clear
        HHI before  5000.00 to 5555.56
        HHI after   5000.00 to 5555.56
        Increase    0.00

      Every market is settled, so no data is needed.
      """)
  })
}

// ---- Names ----

test "a firm is one firm, with or without spaces in its name" with scenarios {
  case = CaseFile {
    sales: [
      sells("Alder", "milk", 20),
      sells("Birch", "milk", 10),
      sells("P&G", "milk", 18),
      sells("P & G", "cream", 18),
    ],
    others: [Others { segment: "milk", value: 34, each_at_most: 2 }],
    markets: [Market { name: "Dairy", segments: ["milk", "cream"] }],
  }

  with_tool(() => {
    expect run_command("-", input: case.text()) == printed("""
      Merger: Alder + Birch
      Others in milk: 34, at most 2 each

      Dairy: flagged
        HHI before  1796.00 to 1864.00
        HHI after   2196.00 to 2264.00
        Increase    400.00
        Crosses     HHI above 1800 with increase above 100

      Every market is settled, so no data is needed.
      """)
  })
}

test "a firm is one firm, even with a no-break space pasted into its name" with scenarios {
  // North Star sells 41 in all, so the increase is 820. With only its first figure, it would be 20.
  case = CaseFile {
    sales: [
      sells("North Star", "s", 1),
      sells("North\u{a0}Star", "t", 40),
      sells("B", "s", 10),
      sells("C", "s", 49),
    ],
    merger: ["North Star", "B"],
    markets: [Market { name: "All", segments: ["s", "t"] }],
    thresholds: [Threshold { increase_above: 100 }],
  }

  with_tool(() => {
    lines = run_command("-", input: case.text()).stdout.lines()
    expect lines.has("All: flagged") and lines.has("  Increase    820.00")
  })
}

test "a control character, an apostrophe or a dash splits no name, but a period does"
    with scenarios {
  case = CaseFile {
    sales: [
      sells("Alder", "milk", 20),
      sells("Birch", "milk", 10),
      sells("Cedar", "milk", 10),
      sells("Cedar\u{7f}", "ice cream", 10),
      sells("O'Hara", "milk", 10),
      sells("O\u{2019}Hara", "icecream", 10),
      sells("Co-op", "milk", 10),
      sells("Co\u{2011}op", "ice\u{0} cream", 10),
      sells("Elm Co", "milk", 5),
      sells("Elm Co.", "ice cream", 5),
    ],
    markets: [Market { name: "Dairy", segments: ["milk", "ice cream"] }],
    thresholds: [Threshold { concentration_above: 2100, increase_above: 100 }],
  }

  with_tool(() => {
    expect run_command("-", input: case.text()) == printed("""
      Merger: Alder + Birch

      Dairy: flagged
        HHI before  1750.00
        HHI after   2150.00
        Increase    400.00
        Crosses     HHI above 2100 with increase above 100

      Every market is settled, so no data is needed.
      """)
  })
}

test "a name can't add a line to the report" with scenarios {
  case = CaseFile {
    sales: [sells("A", "s", 50), sells("B", "s", 30), sells("C", "s", 20), sells("C", "t", 9)],
    merger: ["B", "C"],
    markets: [Market { name: "All: clear\nOther", segments: ["s"] }],
    thresholds: [Threshold { increase_above: 100 }],
  }

  with_tool(() => {
    report = run_command("-", input: case.text()).stdout
    expect not report.lines().has("All: clear")
  })
}

// ---- Unlisted firms ----

test "a tail of small firms clears a market that one firm of its size would flag" with scenarios {
  case = CaseFile {
    sales: [
      sells("Alder", "milk", 12),
      sells("Birch", "milk", 8),
      sells("Cedar", "milk", 15),
      sells("Dunmore", "milk", 10),
    ],
    others: [Others { segment: "milk", low: 50, high: 60, each_at_most: 5 }],
  }

  with_tool(() => {
    expect run_command("-", input: case.text()) == printed("""
      Merger: Alder + Birch
      Others in milk: 50 to 60, at most 5 each

      Milk: clear
        HHI before  483.44 to 867.60
        HHI after   657.59 to 1080.34
        Increase    174.14 to 212.75

      Every market is settled, so no data is needed.
      """)
  })
}

test "a tail may have billions of firms, or none" with scenarios {
  case = CaseFile {
    sales: [
      sells("Alder", "milk", 3_000_000_000),
      sells("Birch", "milk", 1_000_000_000),
      sells("Cedar", "milk", 3_000_000_000),
    ],
    others: [
      Others { segment: "milk", low: 1_000_000_000, high: 3_000_000_000, each_at_most: 0.5 },
      Others { segment: "cream", value: 0, each_at_most: 5 },
    ],
    markets: [Market { name: "Milk", segments: ["milk", "cream"] }],
  }

  with_tool(() => {
    expect run_command("-", input: case.text()) == printed("""
      Merger: Alder + Birch
      Others in milk: 1000000000 to 3000000000, at most 0.5 each
      Others in cream: 0, at most 5 each

      Milk: flagged
        HHI before  1900.00 to 2968.76
        HHI after   2500.00 to 3906.26
        Increase    600.00 to 937.50
        Crosses     HHI above 1800 with increase above 100

      Every market is settled, so no data is needed.
      """)
  })
}

test "tails in several segments are joined by a market that has them all" with scenarios {
  case = CaseFile {
    sales: [
      sells("Alder", "milk", 15),
      sells("Alder Farms", "oat drinks", 5),
      sells("Birch", "milk", 15),
      sells("Birch", "oat drinks", 10),
      sells("Cedar", "milk", 20),
    ],
    others: [
      Others { segment: "Milk", value: 50, each_at_most: 8 },
      Others { segment: "oat drinks", value: 35, each_at_most: 15 },
      Others { segment: "soy drinks", low: 0, high: 50, each_at_most: 2.5 },
      Others { segment: "juice", value: 30, each_at_most: 4 },
    ],
    groups: [Group { owner: "Alder", firms: ["Alder Farms"] }],
    markets: [
      Market { name: "Milk", segments: ["milk"] },
      Market { name: "Oat drinks", segments: ["oat drinks"] },
      Market { name: "Both", segments: ["milk", "oat drinks"] },
      Market { name: "All three", segments: ["milk", "oat drinks", "soy drinks"] },
    ],
  }

  with_tool(() => {
    expect run_command("-", input: case.text()) == printed("""
      Merger: Alder + Birch
      Counted as Alder: Alder, Alder Farms
      Others in milk: 50, at most 8 each
      Others in oat drinks: 35, at most 15 each
      Others in soy drinks: 0 to 50, at most 2.5 each
      Others in juice: 30, at most 4 each
      Segments in no market: juice

      Milk: clear
        HHI before  850.00 to 1238.00
        HHI after   1300.00 to 1688.00
        Increase    450.00

      Oat drinks: unresolved
        HHI before  500.00 to 2400.00
        HHI after   900.00 to 2800.00
        Increase    400.00
        May cross   HHI above 1800 with increase above 100
        Ask for     the largest of the others in oat drinks (0 to 15): 40% of that range would settle it
                      clear if it's 0 to 6

      Both: clear
        HHI before  633.33 to 1265.78
        HHI after   1077.77 to 1710.23
        Increase    444.44

      All three: clear
        HHI before  356.25 to 1286.37
        HHI after   606.25 to 1710.23
        Increase    250.00 to 444.45

      Most worth requesting: the largest of the others in oat drinks (0 to 15)
      """)
  })
}

test "knowing that one of the others is large can flag a market" with scenarios {
  case = CaseFile {
    sales: [sells("Alder", "milk", 20), sells("Birch", "milk", 10), sells("Cedar", "milk", 30)],
    others: [Others { segment: "milk", value: 40, each_at_most: 25, one_at_least: 15 }],
    thresholds: [Threshold { concentration_above: 2000, increase_above: 100 }],
  }

  with_tool(() => {
    expect run_command("-", input: case.text()) == printed("""
      Merger: Alder + Birch
      Others in milk: 40, at most 25 each, one at least 15

      Milk: flagged
        HHI before  1625.00 to 2250.00
        HHI after   2025.00 to 2650.00
        Increase    400.00
        Crosses     HHI above 2000 with increase above 100

      Every market is settled, so no data is needed.
      """)
  })
}

test "the large owners in two segments may or may not be the same" with scenarios {
  case = CaseFile {
    sales: [
      sells("Alder", "milk", 20),
      sells("Birch", "milk", 10),
      sells("Cedar", "milk", 30),
      sells("Birch", "oat drinks", 10),
      sells("Elm", "oat drinks", 30),
    ],
    others: [
      Others { segment: "milk", value: 40, each_at_most: 25, one_at_least: 15 },
      Others { segment: "oat drinks", low: 10, high: 60, each_at_most: 30, one_at_least: 20 },
    ],
    markets: [
      Market { name: "Milk", segments: ["milk"] },
      Market { name: "Milk and substitutes", segments: ["milk", "oat drinks"] },
    ],
  }

  with_tool(() => {
    expect run_command("-", input: case.text()) == printed("""
      Merger: Alder + Birch
      Others in milk: 40, at most 25 each, one at least 15
      Others in oat drinks: 20 to 60, at most 30 each, one at least 20

      Milk: flagged
        HHI before  1625.00 to 2250.00
        HHI after   2025.00 to 2650.00
        Increase    400.00
        Crosses     HHI above 1800 with increase above 100

      Milk and substitutes: unresolved
        HHI before  806.25 to 2024.23
        HHI after   1006.25 to 2301.04
        Increase    200.00 to 312.50
        May cross   HHI above 1800 with increase above 100
        Ask for     the others in oat drinks (20 to 60): would narrow the doubt by about 25%
        Ask for     the largest of the others in milk (15 to 25): would narrow the doubt by about 13%
        Ask for     the largest of the others in oat drinks (20 to 30): would narrow the doubt by about 8%

      Most worth requesting: the others in oat drinks (20 to 60)
      """)
  })
}

// ---- Requests for the others' total and their largest ----

test "the largest of the others can flag a market as well as clear it" with scenarios {
  case = CaseFile {
    sales: [sells("Alder", "milk", 20), sells("Birch", "milk", 10), sells("Cedar", "milk", 25)],
    others: [Others { segment: "milk", value: 45, each_at_most: 20 }],
  }

  with_tool(() => {
    expect run_command("-", input: case.text()) == printed("""
      Merger: Alder + Birch
      Others in milk: 45, at most 20 each

      Milk: unresolved
        HHI before  1125.00 to 1950.00
        HHI after   1525.00 to 2350.00
        Increase    400.00
        May cross   HHI above 1800 with increase above 100
        Ask for     the largest of the others in milk (0 to 20): 40% of that range would settle it
                      clear if it's 0 to 6
                      flagged if it's 18 to 20

      Most worth requesting: the largest of the others in milk (0 to 20)
      """)
  })
}

test "the largest of the others is requested from one_at_least up" with scenarios {
  case = CaseFile {
    sales: [sells("Alder", "milk", 20), sells("Birch", "milk", 10), sells("Cedar", "milk", 30)],
    others: [Others { segment: "milk", value: 40, each_at_most: 25, one_at_least: 7.5 }],
    thresholds: [Threshold { concentration_above: 2300, increase_above: 100 }],
  }

  with_tool(() => {
    expect run_command("-", input: case.text()) == printed("""
      Merger: Alder + Birch
      Others in milk: 40, at most 25 each, one at least 7.5

      Milk: unresolved
        HHI before  1456.25 to 2250.00
        HHI after   1856.25 to 2650.00
        Increase    400.00
        May cross   HHI above 2300 with increase above 100
        Ask for     the largest of the others in milk (7.5 to 25): 40% of that range would settle it
                      clear if it's 7.5 to 12.75
                      flagged if it's 23.25 to 25

      Most worth requesting: the largest of the others in milk (7.5 to 25)
      """)
  })
}

test "a largest that's been entered isn't requested again" with scenarios {
  case = CaseFile {
    sales: [
      sells("Alder", "milk", 20),
      sells("Birch", "milk", 10),
      sells_between("Cedar", "milk", 20, 40),
    ],
    others: [Others { segment: "milk", low: 30, high: 50, each_at_most: 12, one_at_least: 12 }],
    thresholds: [Threshold { concentration_above: 2300, increase_above: 100 }],
  }

  with_tool(() => {
    expect run_command("-", input: case.text()) == printed("""
      Merger: Alder + Birch
      Others in milk: 30 to 50, at most 12 each, one at least 12

      Milk: unresolved
        HHI before  1044.00 to 2424.00
        HHI after   1444.00 to 2824.00
        Increase    277.77 to 625.00
        May cross   HHI above 2300 with increase above 100
        Ask for     the others in milk (30 to 50): 20% of that range would settle it
                      clear if it's 46 to 50
        Ask for     Cedar in milk (20 to 40): would narrow the doubt by about 23%

      Most worth requesting: the others in milk (30 to 50)
      """)
  })
}

// ---- Requests for each of the others ----

test "a market that's unresolved with its total and largest known still has a request"
    with scenarios {
  case = CaseFile {
    sales: [sells("Alder", "milk", 20), sells("Birch", "milk", 10), sells("Cedar", "milk", 30)],
    others: [Others { segment: "milk", value: 40, each_at_most: 12, one_at_least: 12 }],
    thresholds: [Threshold { concentration_above: 2000, increase_above: 100 }],
  }

  with_tool(() => {
    expect run_command("-", input: case.text()) == printed("""
      Merger: Alder + Birch
      Others in milk: 40, at most 12 each, one at least 12

      Milk: unresolved
        HHI before  1544.00 to 1848.00
        HHI after   1944.00 to 2248.00
        Increase    400.00
        May cross   HHI above 2000 with increase above 100
        Ask for     each of the others in milk (0 to 12): only who sells what is still in doubt

      Most worth requesting: each of the others in milk (0 to 12)
      """)

    ending = `
      "requests":[{"figure":{"others":"each","segment":"milk","low":"0","high":"12"},
      "settles_percent":0,"outcomes":[]}]}],
      "most_worth_requesting":{"others":"each","segment":"milk","low":"0","high":"12"}}
      `
    expect run_command("--json -", input: case.text()).stdout.trim().ends_with(one_line(ending))
  })
}

test "each of the others is requested with their sales in every other segment" with scenarios {
  case = CaseFile {
    sales: [sells("Alder", "milk", 20), sells("Birch", "milk", 10), sells("Cedar", "milk", 25)],
    others: [
      Others { segment: "cream", value: 10, each_at_most: 10, one_at_least: 10 },
      Others { segment: "milk", value: 35, each_at_most: 8, one_at_least: 8 },
    ],
    markets: [Market { name: "Dairy", segments: ["milk", "cream"] }],
    thresholds: [Threshold { concentration_above: 1900, increase_above: 100 }],
  }

  with_tool(() => {
    expect run_command("-", input: case.text()) == printed("""
      Merger: Alder + Birch
      Others in cream: 10, at most 10 each, one at least 10
      Others in milk: 35, at most 8 each, one at least 8

      Dairy: unresolved
        HHI before  1289.00 to 1650.00
        HHI after   1689.00 to 2050.00
        Increase    400.00
        May cross   HHI above 1900 with increase above 100
        Ask for     each of the others in milk (0 to 8), with their sales in every other segment: only who sells what is still in doubt
        Ask for     each of the others in cream (0 to 10), with their sales in every other segment: only who sells what is still in doubt

      Most worth requesting: each of the others in milk (0 to 8), with their sales in every other segment
      """)
  })
}

test "their other sales are requested if there can be any, even outside the market" with scenarios {
  (in_cream, ending) = each((0.0, ""), (1.0, ", with their sales in every other segment"))
  case = CaseFile {
    sales: [sells("Alder", "milk", 20), sells("Birch", "milk", 10), sells("Cedar", "milk", 25)],
    others: [
      Others { segment: "cream", low: 0, high: in_cream, each_at_most: 10 },
      Others { segment: "milk", value: 45, each_at_most: 12, one_at_least: 12 },
    ],
    markets: [Market { name: "Dairy", segments: ["milk"] }],
  }

  with_tool(() => {
    lines = run_command("-", input: case.text()).stdout.lines()
    figure = "each of the others in milk (0 to 12){ending}"
    expect lines.has("  Ask for     {figure}: only who sells what is still in doubt")
    expect lines.last() == "Most worth requesting: {figure}"
  })
}

// ---- The ranges that a request lists ----

test "ranges aren't joined if the whole would leave the market unresolved" with scenarios {
  // Large others raise the index as they dilute the increase, so the two pull apart.
  case = CaseFile {
    sales: [
      sells("Alder", "milk", 11),
      sells("Birch", "milk", 2),
      sells("Cedar", "milk", 11),
      sells("Dunmore", "milk", 10),
      sells("Elm", "milk", 10),
      sells("Fir", "milk", 10),
    ],
    others: [Others { segment: "milk", low: 0, high: 20, each_at_most: 20 }],
  }

  with_tool(() => {
    expect run_command("-", input: case.text()) == printed("""
      Merger: Alder + Birch
      Others in milk: 0 to 20, at most 20 each

      Milk: unresolved
        HHI before  997.07 to 1872.43
        HHI after   1077.42 to 2023.32
        Increase    80.35 to 150.90
        May cross   HHI above 1800 with increase above 100
        Ask for     the others in milk (0 to 20): 80% of that range would settle it
                      flagged if it's 0 to 2
                      clear if it's 6 to 18
                      clear if it's 18 to 20
        Ask for     the largest of the others in milk (0 to 20): 70% of that range would settle it
                      clear if it's 6 to 18
                      clear if it's 18 to 20

      Most worth requesting: the others in milk (0 to 20)
      """)
  })
}

test "entering a whole range gives the verdict that was promised" with scenarios {
  // The test above promises that the market is clear if the largest of the others sells 6 to 18.
  case = CaseFile {
    sales: [
      sells("Alder", "milk", 11),
      sells("Birch", "milk", 2),
      sells("Cedar", "milk", 11),
      sells("Dunmore", "milk", 10),
      sells("Elm", "milk", 10),
      sells("Fir", "milk", 10),
    ],
    others: [Others { segment: "milk", low: 0, high: 20, each_at_most: 18, one_at_least: 6 }],
  }

  with_tool(() => {
    expect run_command("-", input: case.text()) == printed("""
      Merger: Alder + Birch
      Others in milk: 6 to 20, at most 18 each, one at least 6

      Milk: clear
        HHI before  1062.81 to 1678.25
        HHI after   1143.17 to 1763.12
        Increase    80.35 to 122.23

      Every market is settled, so no data is needed.
      """)
  })
}

// ---- The order of requests ----

test "each unresolved market shows its three best requests" with scenarios {
  case = CaseFile {
    sales: [
      sells("Alder", "milk", 20),
      sells_between("Birch", "milk", 8, 12),
      sells_between("Cedar", "milk", 10, 40),
      sells_between("Dunmore", "milk", 12, 14),
      sells_between("Elm", "milk", 5, 15),
      sells("Fir", "milk", 15),
      sells_between("Glen", "cream", 0, 30),
    ],
    markets: [
      Market { name: "Milk", segments: ["milk"] },
      Market { name: "Dairy", segments: ["milk", "cream"] },
    ],
    thresholds: [Threshold { concentration_above: 2400, increase_above: 100 }],
  }

  with_tool(() => {
    expect run_command("-", input: case.text()) == printed("""
      Merger: Alder + Birch

      Milk: unresolved
        HHI before  1708.29 to 2458.00
        HHI after   2162.08 to 2790.32
        Increase    255.10 to 876.56
        May cross   HHI above 2400 with increase above 100
        Ask for     Elm in milk (5 to 15): would narrow the doubt by about 40%
        Ask for     Cedar in milk (10 to 40): would narrow the doubt by about 29%
        Ask for     Birch in milk (8 to 12): would narrow the doubt by about 7%

      Dairy: unresolved
        HHI before  1459.04 to 2458.00
        HHI after   1777.72 to 2790.32
        Increase    158.69 to 876.56
        May cross   HHI above 2400 with increase above 100
        Ask for     Glen in cream (0 to 30): 60% of that range would settle it
                      clear if it's 12 to 30
        Ask for     Elm in milk (5 to 15): would narrow the doubt by about 22%
        Ask for     Cedar in milk (10 to 40): would narrow the doubt by about 16%

      Most worth requesting: Glen in cream (0 to 30)
      """)
  })
}

test "the others' figures are ranked with the listed firms'" with scenarios {
  case = CaseFile {
    sales: [
      sells("Alder", "milk", 20),
      sells("Birch", "milk", 10),
      sells_between("Cedar", "milk", 20, 30),
    ],
    others: [Others { segment: "milk", low: 20, high: 70, each_at_most: 6 }],
  }

  with_tool(() => {
    expect run_command("-", input: case.text()) == printed("""
      Merger: Alder + Birch
      Others in milk: 20 to 70, at most 6 each

      Milk: unresolved
        HHI before  625.00 to 2362.50
        HHI after   902.77 to 2987.50
        Increase    236.68 to 816.33
        May cross   HHI above 1800 with increase above 100
        Ask for     the others in milk (20 to 70): 60% of that range would settle it
                      flagged if it's 20 to 30
                      clear if it's 50 to 70
        Ask for     Cedar in milk (20 to 30): would narrow the doubt by about 6%
        Ask for     the largest of the others in milk (0 to 6): would narrow the doubt by about 4%

      Most worth requesting: the others in milk (20 to 70)
      """)
  })
}

test "each of the others is requested first where they sell most" with scenarios {
  case = CaseFile {
    sales: [sells("Alder", "milk", 20), sells("Birch", "milk", 10), sells("Cedar", "milk", 25)],
    others: [
      Others { segment: "cream", value: 0.01, each_at_most: 0.01, one_at_least: 0.01 },
      Others { segment: "whey", value: 0.01, each_at_most: 0.01, one_at_least: 0.01 },
      Others { segment: "kefir", value: 0.01, each_at_most: 0.01, one_at_least: 0.01 },
      Others { segment: "milk", value: 45, each_at_most: 12, one_at_least: 12 },
    ],
    markets: [Market { name: "Dairy", segments: ["milk", "cream", "whey", "kefir"] }],
  }

  expected = `
    {"merging_owners":["Alder","Birch"],"groups":[],
    "others":[{"segment":"cream","low":"0.01","high":"0.01","each_at_most":"0.01","one_at_least":"0.01"},
    {"segment":"whey","low":"0.01","high":"0.01","each_at_most":"0.01","one_at_least":"0.01"},
    {"segment":"kefir","low":"0.01","high":"0.01","each_at_most":"0.01","one_at_least":"0.01"},
    {"segment":"milk","low":"45","high":"45","each_at_most":"12","one_at_least":"12"}],
    "segments_in_no_market":[],"markets":[{"name":"Dairy","verdict":"unresolved",
    "before":{"low":"126900030000/100060009","high":"163872090000/100060009","is_tight":true},
    "after":{"low":"166900030000/100060009","high":"203872090000/100060009","is_tight":true},
    "increase":{"low":"40000000000/100060009","high":"40000000000/100060009","is_tight":true},
    "requests":[
    {"figure":{"others":"each","segment":"milk","low":"0","high":"12"},
    "settles_percent":0,"outcomes":[]},
    {"figure":{"others":"each","segment":"cream","low":"0","high":"0.01"},
    "settles_percent":0,"outcomes":[]},
    {"figure":{"others":"each","segment":"whey","low":"0","high":"0.01"},
    "settles_percent":0,"outcomes":[]},
    {"figure":{"others":"each","segment":"kefir","low":"0","high":"0.01"},
    "settles_percent":0,"outcomes":[]}]}],
    "most_worth_requesting":{"others":"each","segment":"milk","low":"0","high":"12"}}
    `
  with_tool(() => {
    expect run_command("--json -", input: case.text()) == printed(one_line(expected))
  })
}

test "a figure that decides a market comes before one that can't matter" with scenarios {
  // In S, the increase passes 500 only if C is small, and the index passes 7000 only if it's large.
  case = CaseFile {
    sales: [
      sells("A", "s", 10),
      sells("B", "s", 10),
      sells_between("C", "s", 20, 200),
      sells("A", "t", 60),
      sells("B", "t", 5),
      sells_between("D", "t", 5, 60),
    ],
    merger: ["A", "B"],
    markets: [Market { name: "S", segments: ["s"] }, Market { name: "T", segments: ["t"] }],
    thresholds: [Threshold { concentration_above: 7000, increase_above: 500 }],
  }

  with_tool(() => {
    lines = run_command("-", input: case.text()).stdout.lines().map(line => line.trim())
    expect lines.has("clear if it's 20 to 74") and lines.has("clear if it's 74 to 200")
    expect lines.has("flagged if it's 5 to 10.5") and lines.has("clear if it's 16 to 60")
    expect lines.last() == "Most worth requesting: D in t (5 to 60)"
  })
}

test "a market that every tenth clears counts last, even if they make two ranges" with scenarios {
  case = CaseFile {
    sales: [
      sells("Alder", "milk", 11),
      sells("Birch", "milk", 2),
      sells("Cedar", "milk", 11),
      sells("Dunmore", "milk", 10),
      sells("Elm", "milk", 10),
      sells("Fir", "milk", 10),
      sells("Alder", "juice", 20),
      sells("Birch", "juice", 10),
      sells("Cedar", "juice", 25),
    ],
    others: [
      Others { segment: "milk", low: 0, high: 20, each_at_most: 20, one_at_least: 6 },
      Others { segment: "juice", value: 45, each_at_most: 20 },
    ],
    markets: [
      Market { name: "Milk", segments: ["milk"] },
      Market { name: "Juice", segments: ["juice"] },
    ],
  }

  with_tool(() => {
    expect run_command("-", input: case.text()) == printed("""
      Merger: Alder + Birch
      Others in milk: 6 to 20, at most 20 each, one at least 6
      Others in juice: 45, at most 20 each

      Milk: unresolved
        HHI before  1062.81 to 1727.54
        HHI after   1143.17 to 1807.89
        Increase    80.35 to 122.23
        May cross   HHI above 1800 with increase above 100
        Ask for     the others in milk (6 to 20): 100% of that range would settle it
                      clear if it's 6 to 18.6
                      clear if it's 18.6 to 20
        Ask for     the largest of the others in milk (6 to 20): 100% of that range would settle it
                      clear if it's 6 to 18.6
                      clear if it's 18.6 to 20

      Juice: unresolved
        HHI before  1125.00 to 1950.00
        HHI after   1525.00 to 2350.00
        Increase    400.00
        May cross   HHI above 1800 with increase above 100
        Ask for     the largest of the others in juice (0 to 20): 40% of that range would settle it
                      clear if it's 0 to 6
                      flagged if it's 18 to 20

      Most worth requesting: the largest of the others in juice (0 to 20)
      """)
  })
}

// ---- The JSON report ----

test "JSON has the exact bounds and the requests" with scenarios {
  // Over B's range, the increase is 400,000 B / (70 + B)^2.
  case = CaseFile {
    sales: [
      sells("A", "s", 50),
      sells_between("B", "s", 0, 5),
      sells("C", "s", 20),
      sells("C", "t", 9),
    ],
    merger: ["B", "C"],
    markets: [Market { name: "All", segments: ["s"] }],
    thresholds: [Threshold { increase_above: 100 }],
  }

  expected = `
    {"merging_owners":["B","C"],"groups":[],"segments_in_no_market":["t"],
    "markets":[{"name":"All","verdict":"unresolved",
    "before":{"low":"5200/1","high":"290000/49","is_tight":true},
    "after":{"low":"50000/9","high":"290000/49","is_tight":true},
    "increase":{"low":"0/1","high":"3200/9","is_tight":true},
    "requests":[{"figure":{"firm":"B","segment":"s","low":"0","high":"5"},"settles_percent":90,
    "outcomes":[{"low":"0","high":"1","verdict":"clear"},{"low":"1.5","high":"5","verdict":"flagged"}]}]}],
    "most_worth_requesting":{"firm":"B","segment":"s","low":"0","high":"5"}}
    `
  with_tool(() => {
    expect run_command("--json -", input: case.text()) == printed(one_line(expected))
  })
}

test "JSON says who was counted together, and which sales were left out" with scenarios {
  case = CaseFile {
    sales: [sells("A", "s", 50), sells("B", "s", 30), sells("C", "s", 20), sells("C", "t", 9)],
    groups: [Group { owner: "H", firms: ["B", "C"] }],
    merger: ["B", "C"],
    markets: [Market { name: "All", segments: ["s"] }],
    thresholds: [Threshold { increase_above: 100 }],
  }

  with_tool(() => {
    report = run_command("--json -", input: case.text()).stdout
    expect report.contains(`"merging_owners":["H"]`)
    expect report.contains(`"groups":[{"owner":"H","firms":["B","C"]}]`)
    expect report.contains(`"segments_in_no_market":["t"]`)
  })
}

test "JSON has a key for the others only if there are some" with scenarios {
  case = CaseFile {
    sales: [
      sells("Alder", "milk", 12),
      sells("Birch", "milk", 8),
      sells("Cedar", "milk", 15),
      sells("Dunmore", "milk", 10),
    ],
    others: [Others { segment: "milk", low: 50, high: 60, each_at_most: 5 }],
  }

  empty_list = CaseFile { ..case, others: [] }

  with_tool(() => {
    expect run_command("--json -", input: case.text()).stdout.contains(
      `"groups":[],"others":[{"segment":"milk","low":"50","high":"60","each_at_most":"5"}],"segments`
    )
    expect run_command("--json -", input: empty_list.text()).stdout
      .contains(`"groups":[],"segments`)
  })
}

test "JSON names a request about the others in place of a firm" with scenarios {
  case = CaseFile {
    sales: [sells("Alder", "milk", 2), sells("Birch", "milk", 2)],
    others: [Others { segment: "milk", low: 10, high: 100, each_at_most: 20 }],
    thresholds: [Threshold { concentration_above: 2500 }],
  }

  expected = `
    {"merging_owners":["Alder","Birch"],"groups":[],
    "others":[{"segment":"milk","low":"10","high":"100","each_at_most":"20"}],
    "segments_in_no_market":[],"markets":[{"name":"Milk","verdict":"unresolved",
    "before":{"low":"1250/169","high":"21250/3","is_tight":true},
    "after":{"low":"2500/169","high":"65000/9","is_tight":true},
    "increase":{"low":"1250/169","high":"20000/49","is_tight":true},
    "requests":[{"figure":{"others":"total","segment":"milk","low":"10","high":"100"},
    "settles_percent":30,"outcomes":[{"low":"73","high":"100","verdict":"clear"}]},
    {"figure":{"others":"largest","segment":"milk","low":"0","high":"20"},
    "settles_percent":10,"outcomes":[{"low":"0","high":"2","verdict":"clear"}]}]}],
    "most_worth_requesting":{"others":"total","segment":"milk","low":"10","high":"100"}}
    `
  with_tool(() => {
    expect run_command("--json -", input: case.text()) == printed(one_line(expected))
  })
}

test "JSON has one_at_least only if it's above 0" with scenarios {
  case = CaseFile {
    sales: [sells("Alder", "milk", 20), sells("Birch", "milk", 10), sells("Cedar", "milk", 30)],
    others: [
      Others { segment: "milk", value: 40, each_at_most: 25, one_at_least: 15 },
      Others { segment: "cream", value: 10, each_at_most: 2, one_at_least: 0 },
    ],
    thresholds: [Threshold { concentration_above: 2000, increase_above: 100 }],
  }

  with_tool(() => {
    report = run_command("--json -", input: case.text()).stdout
    expect report.contains(`"each_at_most":"25","one_at_least":"15"},`)
    expect report.contains(`"each_at_most":"2"}]`)
  })
}

test "one_at_least raises the total's low, in JSON and in its requests" with scenarios {
  case = CaseFile {
    sales: [
      sells("Alder", "milk", 20),
      sells("Birch", "milk", 10),
      sells("Cedar", "milk", 30),
      sells("Alder", "cream", 5),
    ],
    others: [
      Others { segment: "milk", low: 0, high: 40, each_at_most: 50, one_at_least: 20 },
      Others { segment: "cream", value: 10, each_at_most: 2, one_at_least: 0 },
    ],
    thresholds: [Threshold { concentration_above: 2800, increase_above: 100 }],
  }

  expected = `
    {"merging_owners":["Alder","Birch"],"groups":[],
    "others":[{"segment":"milk","low":"20","high":"40","each_at_most":"50","one_at_least":"20"},
    {"segment":"cream","low":"10","high":"10","each_at_most":"2"}],
    "segments_in_no_market":["cream"],"markets":[{"name":"Milk","verdict":"unresolved",
    "before":{"low":"1800/1","high":"3000/1","is_tight":true},
    "after":{"low":"2200/1","high":"6875/2","is_tight":true},
    "increase":{"low":"400/1","high":"625/1","is_tight":true},
    "requests":[{"figure":{"others":"total","segment":"milk","low":"20","high":"40"},
    "settles_percent":40,"outcomes":[{"low":"20","high":"28","verdict":"flagged"}]},
    {"figure":{"others":"largest","segment":"milk","low":"20","high":"40"},
    "settles_percent":40,"outcomes":[{"low":"32","high":"40","verdict":"flagged"}]}]}],
    "most_worth_requesting":{"others":"total","segment":"milk","low":"20","high":"40"}}
    `
  with_tool(() => {
    expect run_command("--json -", input: case.text()) == printed(one_line(expected))
  })
}

// ---- Refusals ----

test "a file that's missing or invalid exits with 2" with scenarios {
  case = CaseFile {
    sales: [sells("A", "s", 50), sells("B", "s", 30), sells("C", "s", 20), sells("C", "t", 9)],
    groups: [Group { owner: "H", firms: ["Z"] }],
    merger: ["B", "C"],
    markets: [Market { name: "All", segments: ["s"] }],
    thresholds: [Threshold { increase_above: 100 }],
  }

  with_tool(() => {
    expect run_command("x")
      == CommandResult { exit_code: 2, stderr: "concentration: \"x\": no such file or folder\n" }
    expect run_command("-", input: case.text()) == CommandResult {
      exit_code: 2,
      stderr: "concentration: the group \"H\": the firm \"Z\" has no sales listed\n",
    }
  })
}

test "a name that has only ignored characters exits with 2" with scenarios {
  case = CaseFile {
    sales: [
      sells("Alder", "milk", 20),
      sells("Birch", "milk", 10),
      sells("Cedar", "milk", 25),
      sells("\u{7} ", "milk", 3),
    ],
  }

  with_tool(() => {
    expect run_command("-", input: case.text()) == CommandResult {
      exit_code: 2,
      stderr: "concentration: \"sales[3].firm\": can't be blank\n",
    }
  })
}

test "a circle of owners exits with 2" with scenarios {
  case = CaseFile {
    sales: [
      sells("Alder", "milk", 20),
      sells("Birch", "milk", 10),
      sells("Cedar", "milk", 25),
      sells("Dunmore", "milk", 45),
    ],
    groups: [
      Group { owner: "Cedar", firms: ["Dunmore"] },
      Group { owner: "Dunmore", firms: ["Cedar"] },
    ],
  }

  with_tool(() => {
    expect run_command("-", input: case.text()) == CommandResult {
      exit_code: 2,
      stderr: "concentration: groups: \"Cedar\" owns itself through other firms\n",
    }
  })
}

test "a tail that's listed twice, or has no limit, exits with 2" with scenarios {
  twice = CaseFile {
    sales: [
      sells("Alder", "milk", 12),
      sells("Birch", "milk", 8),
      sells("Cedar", "milk", 15),
      sells("Dunmore", "milk", 10),
    ],
    others: [
      Others { segment: "milk", low: 50, high: 60, each_at_most: 5 },
      Others { segment: "MILK", value: 10, each_at_most: 2 },
    ],
  }

  no_limit = CaseFile {
    ..twice,
    others: [Others { segment: "milk", low: 50, high: 60, each_at_most: 0 }],
  }

  with_tool(() => {
    expect run_command("-", input: twice.text()) == CommandResult {
      exit_code: 2,
      stderr: "concentration: sales of the others in \"milk\": they're listed twice\n",
    }

    expect run_command("-", input: no_limit.text()) == CommandResult {
      exit_code: 2,
      stderr: "concentration: \"others[0].each_at_most\": must be above 0\n",
    }
  })
}

test "a one_at_least that's out of range exits with 2" with scenarios {
  others = each(
    Others { segment: "milk", value: 40, each_at_most: 25, one_at_least: 25.5 },
    Others { segment: "milk", low: 10, high: 20, each_at_most: 25, one_at_least: 21 },
    Others { segment: "milk", value: 40, each_at_most: 25, one_at_least: -1 },
  )
  case = CaseFile {
    sales: [sells("Alder", "milk", 20), sells("Birch", "milk", 10), sells("Cedar", "milk", 30)],
    others: [others],
    thresholds: [Threshold { concentration_above: 2000, increase_above: 100 }],
  }

  with_tool(() => {
    refused = run_command("-", input: case.text())
    expect refused.exit_code == 2 and refused.stdout == ""
    expect refused.stderr.contains("one_at_least")
  })
}
