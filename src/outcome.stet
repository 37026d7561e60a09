// What a range of answers to a request would mean for a market.
import ./case_file { Case }
import ./market { Market }
import ./measures { Merger }
import ./missing { Missing }
import ./range { Range }
import ./truth { Truth }
import ./verdict { Effect, Threshold, Verdict }

// With all of `sales` as the answer, the market has these bounds and this verdict.
pub data Outcome { sales: Range, effect: Effect, verdict: Verdict }

pub fn Outcome.new(take sales: Range, take effect: Effect, thresholds: [Threshold]) -> Outcome {
  decided = verdict.decide(effect, thresholds)
  Outcome { sales, effect, verdict: decided }
}

// Its one pair of bounds covers every answer in its range, and gives its verdict.
pub spec fn Outcome.is_right_for(self, figure: Missing, market: Market, case: Case) -> Bool {
  @verdict.holds_across(@effect, case.thresholds)
    and every truth: Truth { @covers(truth, figure, market, case) }
}

// If the true answer is in the outcome's range, the true merger is within its bounds.
spec fn Outcome.covers(self, truth: Truth, figure: Missing, market: Market, case: Case) -> Bool {
  merger = truth.merger(market, case.figures, case.tails, case.merging)
  if truth.fits_all(case.figures, case.tails)
      and merger.has_sales()
      and @sales.allows(figure.true_answer(truth), truth.scale) {
    @effect.includes(merger)
  } else {
    true
  }
}

// Returns one outcome for two ranges that touch, if their bounds together still give their verdict.
// They may not, since one can be clear by its index, and the other by its increase.
pub fn Outcome.joined(self, next: Outcome, case: Case) -> Outcome? {
  claim if result is some(both) {
    both.verdict == @verdict == next.verdict
      and both.sales.low == @sales.low
      and @sales.high == next.sales.low
      and both.sales.high == next.sales.high
  }

  claim every figure: Missing, market: Market {
    if result is some(both)
        and @is_right_for(figure, market, case)
        and next.is_right_for(figure, market, case) {
      both.is_right_for(figure, market, case)
    }
  }

  if @verdict != next.verdict or @sales.high != next.sales.low { return none }

  // allow(slow-guard): it compares two numbers, once for each tenth.
  sales = Range { low: @sales.low, high: next.sales.high }
  both = Outcome(sales, @effect.joined(next.effect), case.thresholds)
  if both.verdict == @verdict { both } else { none }
}
