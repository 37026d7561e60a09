// A request for one missing figure, and what it promises about the answers.
import ./case_file { Case }
import ./market { Market }
import ./missing { Missing }
import ./narrowing
import ./outcome { Outcome }
import ./tenths
import ./truth { Truth }
import ./verdict { Effect, Verdict }

pub data Request {
  figure: Missing,
  outcomes: List<Outcome>,  // only those that are clear or flagged
  settled_tenths: Int,
  narrowing: F64,  // the share of the undecided bounds' width that an answer removes, on average
}

pub fn Request.new(figure: Missing) -> Request {
  Request { figure, outcomes: [], settled_tenths: 0, narrowing: 0.0 }
}

// `screened` has an outcome for each tenth, and `current` is the market's bounds with no answer.
pub fn Request.of(figure: Missing, screened: [Outcome], current: Effect, case: Case) -> Request {
  claim result.figure == figure
  claim every market: Market {
    if tenths.are_right_for(screened, figure, market, case) { result.keeps_promises(market, case) }
  }

  var request = Request(figure)
  for tenth in screened {
    invariant request.figure == figure

    // Each tenth only adds promises that are true.
    invariant every market: Market {
      if tenths.are_right_for(screened, figure, market, case) {
        request.settles_each_range(market, case)
      }
    }

    request.record(tenth, case)
    share = narrowing.share_of_doubt(current, tenth.effect, case.thresholds)
    request.narrowing += share / F64(tenths.per_range)
  }

  request
}

// Tenths come in rising order, so one can only join the last range.
fn Request.record(edit self, tenth: Outcome, case: Case) {
  // A settled tenth is added to what's promised, and nothing else is.
  claim @figure == old @figure
  claim every truth: Truth, promised: Verdict {
    if truth.scale > 0 {
      @promises(truth, promised)
        == ((old self).promises(truth, promised)
          or (promised == tenth.verdict
            and promised != :unresolved
            and tenth.sales.allows(@figure.true_answer(truth), truth.scale)))
    }
  }

  claim every market: Market {
    if (old self).settles_each_range(market, case) and tenth.is_right_for(@figure, market, case) {
      @settles_each_range(market, case)
    }
  }

  if tenth.verdict is :unresolved { return }
  @settled_tenths += 1

  if edit @outcomes.last() is some(last) and last.joined(tenth, case) is some(both) {
    last = both
    return
  }

  @outcomes.push(tenth)
}

pub fn Request.settled_percent(self) -> Int { 100 * @settled_tenths / tenths.per_range }

// Every answer gives the same verdict, so the market's outcome is known without asking. Neighboring
// tenths share an end, so they can't settle it in different ways.
pub fn Request.is_foregone(self) -> Bool { @settled_tenths == tenths.per_range }

// The request says that the figure's true value would give the market this verdict.
spec fn Request.promises(self, truth: Truth, promised: Verdict) -> Bool {
  any outcome in @outcomes {
    outcome.verdict == promised and outcome.sales.allows(@figure.true_answer(truth), truth.scale)
  }
}

// A request promises a verdict for each answer that it lists, and for each range of them as one
// answer. The second says more, since a range's bounds can straddle a limit that no answer crosses.
pub spec fn Request.keeps_promises(self, market: Market, case: Case) -> Bool {
  @is_true_of_each_answer(market, case) and @settles_each_range(market, case)
}

// Whatever the other figures really are, the merger has the verdict that's promised for an answer.
spec fn Request.is_true_of_each_answer(self, market: Market, case: Case) -> Bool {
  every truth: Truth, promised: Verdict {
    merger = truth.merger(market, case.figures, case.tails, case.merging)
    if truth.fits_all(case.figures, case.tails)
        and merger.has_sales()
        and @promises(truth, promised) {
      promised != :unresolved and promised.is_true_of(merger, case.thresholds)
    }
  }
}

// Each range that it lists has one pair of bounds, which clears or flags the market.
spec fn Request.settles_each_range(self, market: Market, case: Case) -> Bool {
  every outcome in @outcomes {
    outcome.verdict != :unresolved and outcome.is_right_for(@figure, market, case)
  }
}
