import ./exact { Amount, Fraction }
import ./helpers { amount, fraction, tight }
import ./hhi { Bound }
import ./verdict { Effect }

fn printed(bound: Bound, limits: [Amount]) -> Text {
  describe_bound(rounding.round_bound(bound, limits))
}

test "a range is rounded outward, and one value to the nearest" {
  expect printed(tight(fraction(2, 3), fraction(4, 3)), []) == "0.66 to 1.34"
  expect printed(tight(fraction(2, 3), fraction(2, 3)), []) == "0.67"
}

test "a value near a limit gets the places that show its side" {
  just_above = amount("1800.00004").fraction()
  expect printed(tight(just_above, just_above), [amount("1800")]) == "1800.00004"
  expect printed(tight(just_above, fraction(1900)), [amount("1800")]) == "1800.00004 to 1900.00"
  expect printed(tight(fraction(0), amount("99.9941").fraction()), [amount("99.995")])
    == "0.00 to 99.995"
}

test "a search that stopped early says so" {
  expect printed(Bound { low: fraction(1), high: fraction(2), is_tight: false }, [])
    == "1.00 to 2.00 (more --splits may narrow this)"
}

fn range_of(low: Str, high: Str) -> Bound { tight(amount(low).fraction(), amount(high).fraction()) }

test "each measure is rounded against its own limits, in every threshold" {
  thresholds: List<Threshold> = [
    Threshold { concentration_above: amount("1000"), increase_above: amount("50") },
    Threshold { concentration_above: amount("1800"), increase_above: none },
    Threshold { concentration_above: none, increase_above: amount("100") },
  ]
  finding = Finding {
    market: "All",
    before: range_of("1000.0004", "1700.001"),
    effect: Effect { after: range_of("1800.004", "1900"), increase: range_of("100.00004", "300") },
    verdict: :flagged,
    requests: [],
  }

  case = Case { figures: [], tails: [], places: 0, merging: Set(), markets: [], thresholds }
  expect describe_finding(case, finding)[1..4] == [
    "  HHI before  1000.0004 to 1700.01",
    "  HHI after   1800.004 to 1900.00",
    "  Increase    100.00004 to 300.00",
  ]
}
