// Short ways to write numbers, figures and requests in tests.
import big { Integer }
import ./crowd { Crowd }
import ./exact { Amount, Fraction }
import ./extremes { Extremes }
import ./hhi { Bound }
import ./market { Figure }
import ./missing { Missing }
import ./range { Range }
import ./requests { Request }
import ./tail { Tail }

pub fn amount(text: Str) -> Amount { Amount.read(text) else panic("that's a number") }

pub fn whole(n: Int) -> Integer { Integer.from_int(n) }

pub fn fraction(numerator: Int, denominator: Int = 1) -> Fraction {
  Fraction { numerator: Integer.from_int(numerator), denominator: Integer.from_int(denominator) }
}

pub fn range(low: Int, high: Int) -> Range {
  Range { low: Integer.from_int(low), high: Integer.from_int(high) }
}

pub fn exactly(sales: Int) -> Range { range(sales, sales) }

pub fn crowd_of(size: Int, sales: Range) -> Crowd { Crowd { sales, size: whole(size) } }

pub fn nobody() -> Extremes { Extremes.of([]) }

pub fn tail_of(segment: Str, total: Range, each_at_most: Int, one_at_least: Int = 0) -> Tail {
  Tail { segment, total, each_at_most: whole(each_at_most), one_at_least: whole(one_at_least) }
}

pub fn is_same(a: Fraction, b: Fraction) -> Bool { not a.is_above(b) and not b.is_above(a) }

pub fn tight(low: Fraction, high: Fraction) -> Bound { Bound { low, high, is_tight: true } }

pub fn between(low: Int, high: Int) -> Bound { tight(fraction(low), fraction(high)) }

// The firm is its own owner, and sells in the segment "s".
pub fn figure_of(firm: Str, sales: Range) -> Figure {
  Figure { firm, owner: firm, segment: "s", sales }
}

pub fn request_for(firm: Str, settled_tenths: Int, narrowing: F64 = 0.5) -> Request {
  Request { figure: :listed(figure_of(firm, range(1, 2))), outcomes: [], settled_tenths, narrowing }
}

// Returns a listed figure's firm, or else its question and its segment.
pub fn name_of(figure: Missing?) -> Text {
  match figure {
    some(:listed(listed)) => listed.firm
    some(:others(tail, question)) => "{question.name} in {tail.segment}"
    some(:each_of(tail)) => "each in {tail.segment}"
    none => "nothing"
  }
}
