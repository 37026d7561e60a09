// Screens the merger in each of a case's markets.
import ./asking
import ./bounds { is_one_value }
import ./case_file { Case }
import ./hhi { Bound }
import ./market { Market }
import ./measures { is_within }
import ./requests { Request }
import ./truth { Truth }
import ./verdict { Effect, Verdict }

pub data Finding {
  market: Text,
  before: Bound,
  effect: Effect,
  verdict: Verdict,
  requests: List<Request>,
}

pub fn screen(case: Case, max_splits: Size) -> List<Finding> {
  claim if succeeds {
    result.size == case.markets.size
      and every i, finding in result { finding.is_right_for(case.markets[i], case) }
  }

  case.markets.map(market => screen_market(case, market, max_splits))
}

fn screen_market(case: Case, market: Market, max_splits: Size) -> Finding {
  claim if succeeds { result.is_right_for(market, case) }

  lineup = market.lineup(case.figures, case.tails, case.merging)
  effect = lineup.effect(max_splits)
  decided = verdict.decide(effect, case.thresholds)
  Finding {
    market: market.name,
    before: lineup.concentration_before(max_splits),
    effect,
    verdict: decided,
    requests: if decided is :unresolved {
      asking.requests_for(case, market, effect, max_splits)
    } else {
      []
    },
  }
}

spec fn Finding.is_right_for(self, market: Market, case: Case) -> Bool {
  @market == market.name
    and @verdict == verdict.decide(@effect, case.thresholds)
    and @holds_for_any_sales(market, case)
    and @keeps_exact(market, case)
    and (@verdict == :unresolved) == not @requests.is_empty()
    and every request in @requests { request.keeps_promises(market, case) }
}

// Whatever the true sales are, they're inside the bounds and bear out the verdict.
spec fn Finding.holds_for_any_sales(self, market: Market, case: Case) -> Bool {
  every truth: Truth {
    merger = truth.merger(market, case.figures, case.tails, case.merging)
    if truth.fits_all(case.figures, case.tails) and merger.has_sales() {
      is_within(merger.before().concentration(), @before)
        and @effect.includes(merger)
        and @verdict.is_true_of(merger, case.thresholds)
    }
  }
}

// If a market's figures are all exact, each bound is one value.
spec fn Finding.keeps_exact(self, market: Market, case: Case) -> Bool {
  if market.is_exact(case.figures, case.tails) {
    is_one_value(@before) and is_one_value(@effect.after) and is_one_value(@effect.increase)
  } else {
    true
  }
}
