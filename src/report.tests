import ./helpers { amount, fraction }

fn tight(low: Fraction, high: Fraction) -> Bound { Bound { low, high, is_tight: true } }

test "a range is rounded outward, and one value to the nearest" {
  expect describe_bound(tight(fraction(2, 3), fraction(4, 3)), []) == "0.66 to 1.34"
  expect describe_bound(tight(fraction(2, 3), fraction(2, 3)), []) == "0.67"
}

test "a value near a limit gets the places that show its side" {
  just_above = amount("1800.00004").fraction()
  expect describe_bound(tight(just_above, just_above), [amount("1800")]) == "1800.00004"
  expect describe_bound(tight(just_above, fraction(1900)), [amount("1800")])
    == "1800.00004 to 1900.00"
  expect describe_bound(tight(fraction(0), amount("99.9941").fraction()), [amount("99.995")])
    == "0.00 to 99.995"
}

test "a search that stopped early says so" {
  expect describe_bound(Bound { low: fraction(1), high: fraction(2), is_tight: false }, [])
    == "1.00 to 2.00 (more --splits may narrow this)"
}
