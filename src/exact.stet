// Exact numbers of any size: the decimals that people write, and the fractions that shares give.
import big { Integer }

pub data Fraction { numerator: Integer, denominator: Integer }
  where not denominator.negative and not denominator.is_zero()

pub Fraction is Shown {
  fn text(self) -> Text { "{@numerator}/{@denominator}" }
}

pub fn Fraction.of_int(n: Int) -> Fraction {
  Fraction { numerator: Integer.from_int(n), denominator: Integer.from_int(1) }
}

// A fraction that only claims use, such as the true concentration, which the code never sees.
pub spec data Ratio { numerator: Int, denominator: Int }

pub spec fn Fraction.value(self) -> Ratio {
  Ratio { numerator: @numerator.value(), denominator: @denominator.value() }
}

// What "above" means in the claims. Denominators are positive, so they can be multiplied out.
pub spec fn Ratio.exceeds(self, other: Ratio) -> Bool {
  @numerator * other.denominator > other.numerator * @denominator
}

pub spec fn Ratio.equals(self, other: Ratio) -> Bool {
  not @exceeds(other) and not other.exceeds(self)
}

pub spec fn exceeds(a: Fraction, b: Fraction) -> Bool { a.value().exceeds(b.value()) }

pub fn Fraction.is_above(self, other: Fraction) -> Bool {
  claim result == exceeds(self, other)

  @numerator.mul(other.denominator).compare(other.numerator.mul(@denominator)) > 0
}

pub fn Fraction.has_same_value(self, other: Fraction) -> Bool {
  claim result == (not exceeds(self, other) and not exceeds(other, self))

  @numerator.mul(other.denominator).compare(other.numerator.mul(@denominator)) == 0
}

pub fn Fraction.minus(self, other: Fraction) -> Fraction {
  Fraction {
    numerator: @numerator.mul(other.denominator).sub(other.numerator.mul(@denominator)),
    denominator: @denominator.mul(other.denominator),
  }
}

pub fn Fraction.rounded(self, places: Size, rounding: Round) -> Amount {
  claim result.places == places
  claim if rounding is :floor { not exceeds(result.fraction(), self) }
  claim if rounding is :ceiling { not exceeds(self, result.fraction()) }

  units = @numerator.mul(power_of_ten(places)).div_rounded(@denominator, rounding)
    else panic("a denominator is positive")
  Amount { units, places }
}

// A decimal number, which is `units` divided by ten to the power `places`.
pub data Amount { units: Integer, places: Size }

fn power_of_ten(exponent: Size) -> Integer { Integer.from_int(10).pow(exponent) }

pub spec fn Amount.value(self) -> Ratio {
  Ratio { numerator: @units.value(), denominator: big.power(10, @places) }
}

pub fn Amount.fraction(self) -> Fraction {
  claim result.numerator == @units and result.denominator.value() == big.power(10, @places)

  Fraction { numerator: @units, denominator: power_of_ten(@places) }
}

// Returns the units that this amount has when it's written with that many places.
pub fn Amount.units_at(self, places: Size) -> Integer {
  require places >= @places

  @units.mul(power_of_ten(places - @places))
}

// Prints every place, as in 12.50.
pub fn Amount.fixed_text(self) -> Text {
  sign = if @units.negative { "-" } else { "" }
  digits = @units.magnitude.decimal().pad_start(@places + 1, '0')
  point = digits.size - @places
  if @places == 0 { "{sign}{digits}" } else { "{sign}{digits[..point]}.{digits[point..]}" }
}

pub Amount is Shown {
  fn text(self) -> Text { @fixed_text().without_trailing_zeros() }
}

pub Amount is FromText {
  is_number = true
  misfit = "must be a number such as 1250 or 12.5"

  fn read(text: Str) -> Amount? {
    lowered = text.lower_ascii()
    (mantissa, exponent_text) = lowered.cut('e')
    (whole, after_point) = mantissa.cut('.')
    decimals = after_point else ""
    if not decimals.bytes.all(byte => byte.is_digit()) { return none }
    units = try Integer.parse_decimal("{whole}{decimals}")

    // An exponent gets the same limit as digits do, or a few bytes could ask for gigabytes.
    exponent = try (exponent_text else "0").to_int()
    if not (-big.max_decimal_digits <= exponent <= big.max_decimal_digits) { return none }

    places = decimals.size - exponent
    if places >= 0 { return Amount { units, places } }
    Amount { units: units.mul(power_of_ten(-places)), places: 0 }
  }
}
