// Cuts a missing figure's range into tenths, and screens the market again with the figure in each
// tenth and all the rest as they were.
part proofs/tenths

import big { Integer }
import ./case_file { Case }
import ./market { Figure, Lineup, Market, owners_of }
import ./missing { Missing }
import ./outcome { Outcome }
import ./range { Range }
import ./tail { Question, Tail, Unlisted, is_division }
import ./truth { Truth }

pub const per_range = 10

// A market is screened ten times for each missing figure, so those searches are kept short. That
// can only leave a tenth unresolved, and never gives it a wrong verdict.
const max_splits_per_tenth = 20

// `figures` are the market's, and the one at `at` is cut. Its owner's sales are added up again.
pub fn screen_for_listed_firm(
  case: Case,
  market: Market,
  figures: [Figure],
  at: Size,
  max_splits: Size,
) -> List<Outcome> {
  require at < figures.size
  proved require figures == market.figures_among(case.figures)

  spec figure = Missing.listed(figures[at])
  claim if succeeds { are_right_for(result, figure, market, case) }

  var outcomes = List<Outcome>(), narrowed = copy figures
  for tenth in cut(figures[at].sales) {
    invariant are_right_for(outcomes, figure, market, case)

    // Only the one range ever changes.
    invariant is_narrowed(narrowed, figures, at)

    narrowed[at].sales = tenth
    answered = market.lineup(narrowed, case.tails, case.merging)
    prove every truth: Truth { allows_answer(answered, truth, figure, tenth, market, case) } by {
      if truth.fits(case.figures) and tenth.allows(truth.of(figures[at]), truth.scale) {
        narrowing_keeps_truth(truth, market, case, narrowed, at)
      }
    }

    outcomes.push(screen(tenth, answered, case, max_splits))
  }

  outcomes
}

// The question is about the lineup's tail at `at`, so no listed owner's range changes.
pub fn screen_for_others(
  case: Case,
  market: Market,
  lineup: Lineup,
  at: Size,
  question: Question,
  max_splits: Size,
) -> List<Outcome> {
  require at < lineup.tails.size
  proved require is_lineup_of(lineup, market, case)

  spec figure = Missing.others(lineup.tails[at], question)
  claim if succeeds { are_right_for(result, figure, market, case) }

  var outcomes = List<Outcome>()
  for tenth in cut(lineup.tails[at].range_of(question)) {
    var answered = copy lineup
    answered.tails[at] = lineup.tails[at].given(question, tenth)
    prove every truth: Truth { allows_answer(answered, truth, figure, tenth, market, case) } by {
      if truth.unlisted().fit(case.tails) and tenth.allows(figure.true_answer(truth), truth.scale) {
        prove truth.unlisted().fit(lineup.tails)
        answer_keeps_division(truth.unlisted(), lineup.tails, answered.tails, at)
      }
    }

    outcomes.push(screen(tenth, answered, case, max_splits))
  }

  outcomes
}

// `answered` is the market's lineup once a figure is known to be in `tenth`.
fn screen(tenth: Range, answered: Lineup, case: Case, max_splits: Size) -> Outcome {
  claim every figure: Missing, market: Market {
    if succeeds
        and every truth: Truth { allows_answer(answered, truth, figure, tenth, market, case) } {
      result.is_right_for(figure, market, case)
    }
  }

  Outcome(tenth, answered.effect(min(max_splits, max_splits_per_tenth)), case.thresholds)
}

fn cut(sales: Range) -> List<Range> {
  // The tenths go from one end of the range to the other, with no gaps.
  claim result.size == per_range
  claim result[0].low.value() == sales.low.value()
    and result[per_range - 1].high.value() == sales.high.value()
  claim every i in 1..per_range { result[i].low == result[i - 1].high }

  // They're equal, to within a unit.
  claim every tenth in result {
    -per_range
      < per_range * (tenth.high.value() - tenth.low.value())
        - (sales.high.value() - sales.low.value())
      < per_range
  }

  width = sales.high.sub(sales.low)
  cuts = List.filled_by(per_range + 1, index => {
    offset = width.mul_int(index).div_rounded(Integer.from_int(per_range), :floor)
    sales.low.add(offset else panic("the count isn't zero"))
  })

  List.filled_by(per_range, index => Range { low: cuts[index], high: cuts[index + 1] })
}

pub spec fn are_right_for(
  outcomes: [Outcome],
  figure: Missing,
  market: Market,
  case: Case,
) -> Bool {
  every outcome in outcomes { outcome.is_right_for(figure, market, case) }
}

pub spec fn is_lineup_of(lineup: Lineup, market: Market, case: Case) -> Bool {
  lineup.tails == market.tails_among(case.tails) and every truth: Truth {
    merger = truth.merger(market, case.figures, case.tails, case.merging)
    if truth.fits_all(case.figures, case.tails) and merger.has_sales() { lineup.allows(merger) }
  }
}

// If the figure's true value is in `tenth`, the lineup allows the true merger.
spec fn allows_answer(
  lineup: Lineup,
  truth: Truth,
  figure: Missing,
  tenth: Range,
  market: Market,
  case: Case,
) -> Bool {
  merger = truth.merger(market, case.figures, case.tails, case.merging)
  if truth.fits_all(case.figures, case.tails)
      and merger.has_sales()
      and tenth.allows(figure.true_answer(truth), truth.scale) {
    lineup.allows(merger)
  } else {
    true
  }
}
