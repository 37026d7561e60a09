// Writes the findings for another program to read. Numbers are strings, so that none is rounded.
import json { Json }
import ./case_file { Case, Group }
import ./hhi { Bound }
import ./missing { Missing }
import ./ranking
import ./requests { Request }
import ./screening { Finding }
import ./tail { Tail }

data Report {
  // How the file was understood, since a slip in it can be valid and still change the answer.
  merging_owners: List<Text>,
  groups: List<Group>,
  others: List<TailReport>?,
  segments_in_no_market: List<Text>,

  markets: List<MarketReport>,
  most_worth_requesting: FigureReport?,
}

data MarketReport {
  name: Text,
  verdict: Text,
  before: BoundReport,
  after: BoundReport,
  increase: BoundReport,
  requests: List<RequestReport>,
}

data TailReport { segment: Text, low: Text, high: Text, each_at_most: Text, one_at_least: Text? }
data BoundReport { low: Text, high: Text, is_tight: Bool }
data FigureReport { firm: Text?, others: Text?, segment: Text, low: Text, high: Text }
data RequestReport { figure: FigureReport, settles_percent: Int, outcomes: List<OutcomeReport> }
data OutcomeReport { low: Text, high: Text, verdict: Text }

Report is Json

pub fn write(case: Case, findings: [Finding]) -> Text {
  report = Report {
    merging_owners: case.merging.keys(),
    groups: case.groups(),
    others: if case.tails.is_empty() {
      none
    } else {
      case.tails.map(tail => tail_report(case, tail))
    },
    segments_in_no_market: case.segments_in_no_market(),
    markets: findings.map(finding => market_report(case, finding)),
    most_worth_requesting: ranking.most_worth_requesting(findings, case.tails)
      .map(figure => figure_report(case, figure)),
  }

  "{json.encode(report)}\n"
}

fn tail_report(case: Case, tail: Tail) -> TailReport {
  TailReport {
    segment: tail.segment,
    low: "{case.amount(tail.total.low)}",
    high: "{case.amount(tail.total.high)}",
    each_at_most: "{case.amount(tail.each_at_most)}",
    one_at_least: if tail.one_at_least.is_zero() {
      none
    } else {
      "{case.amount(tail.one_at_least)}"
    },
  }
}

fn market_report(case: Case, finding: Finding) -> MarketReport {
  MarketReport {
    name: finding.market,
    verdict: finding.verdict.name,
    before: bound_report(finding.before),
    after: bound_report(finding.effect.after),
    increase: bound_report(finding.effect.increase),
    requests: finding.requests.map(request => request_report(case, request)),
  }
}

fn bound_report(bound: Bound) -> BoundReport {
  BoundReport { low: "{bound.low}", high: "{bound.high}", is_tight: bound.is_tight }
}

fn figure_report(case: Case, figure: Missing) -> FigureReport {
  (firm, others): (Text?, Text?) = match figure {
    :listed(listed) => (listed.firm, none)
    :others(_, question) => (none, question.name)
    :each_of(_) => (none, "each")
  }

  FigureReport {
    firm,
    others,
    segment: figure.segment(),
    low: "{case.amount(figure.sales().low)}",
    high: "{case.amount(figure.sales().high)}",
  }
}

fn request_report(case: Case, request: Request) -> RequestReport {
  RequestReport {
    figure: figure_report(case, request.figure),
    settles_percent: request.settled_percent(),
    outcomes: request.outcomes.map(outcome => OutcomeReport {
      low: "{case.amount(outcome.sales.low)}",
      high: "{case.amount(outcome.sales.high)}",
      verdict: outcome.verdict.name,
    }),
  }
}
