import ./helpers { amount, fraction }

test "decimals are read with nothing lost" {
  expect "{amount("0.1")}" == "0.1"
  expect "{amount("1200")}" == "1200"
  expect "{amount("12.500")}" == "12.5"
  expect "{amount("-0.05")}" == "-0.05"
  expect "{amount("1.5E+3")}" == "1500"
  expect "{amount("25e-4")}" == "0.0025"

  long = "123456789012345678901234567890.000000000000000000001"
  expect "{amount(long)}" == long
}

test "what isn't a number is refused" {
  text = each("", ".", "-", "1,000", "1.2.3", ".-5", "1e", "e5", "1e999999999", " 1", "NaN")
  expect Amount.read(text) is none
}

test "an amount reads back as it's printed" (units: Int, places: u8) {
  written = Amount { units: Integer.from_int(units), places }
  expect Amount.read(written.fixed_text()) == written
}

test "an amount can be written with more places" {
  expect amount("1.5").units_at(3) == Integer.from_int(1500)
}

test "fractions are compared by value" {
  expect fraction(1, 3).is_above(amount("0.33333333333333333333").fraction())
  expect not fraction(2, 4).is_above(fraction(1, 2))
  expect not fraction(1, 2).is_above(fraction(2, 4))
}

expect fraction(1, 2).minus(fraction(1, 3)) == fraction(1, 6)

test "fractions are rounded in the direction that's asked for" {
  expect fraction(2, 3).rounded(2, :floor).fixed_text() == "0.66"
  expect fraction(1, 3).rounded(2, :ceiling).fixed_text() == "0.34"
  expect fraction(5).rounded(2, :ceiling).fixed_text() == "5.00"
}
