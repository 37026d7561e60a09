// Short ways to write exact numbers in tests.
import big { Integer }
import ./exact { Amount, Fraction }

pub fn amount(text: Str) -> Amount { Amount.read(text) else panic("that's a number") }

pub fn fraction(numerator: Int, denominator: Int = 1) -> Fraction {
  Fraction { numerator: Integer.from_int(numerator), denominator: Integer.from_int(denominator) }
}
