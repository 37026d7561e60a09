// Screens the merger in each of a case's markets.
import ./case_file { Case }
import ./hhi { Bound }
import ./market { Figure, Market }
import ./requests { Request }
import ./verdict { Effect, Verdict }

pub data Finding {
  market: Text,
  before: Bound,
  effect: Effect,
  verdict: Verdict,
  requests: List<Request>,
}

pub fn screen(case: Case, max_splits: Size) -> List<Finding> {
  case.markets.map(market => screen_market(case, market, max_splits))
}

fn screen_market(case: Case, market: Market, max_splits: Size) -> Finding {
  // The verdict comes from the bounds that are reported with it.
  claim if succeeds {
    result.verdict == verdict.decide(result.effect, case.thresholds)
  }

  lineup = market.lineup(case.figures, case.merging)
  effect = lineup.effect(max_splits)
  decided = verdict.decide(effect, case.thresholds)
  Finding {
    market: market.name,
    before: lineup.concentration_before(max_splits),
    effect,
    verdict: decided,
    requests: if decided is :unresolved {
      requests.rank(case, market, effect, max_splits)
    } else {
      []
    },
  }
}

// Returns none if every market is settled.
pub fn first_request(findings: [Finding]) -> Figure? {
  requests.most_useful(findings.flat_map(finding => finding.requests))
}
