// Writes the findings for a person to read.
import printf
import ./case_file { Case }
import ./missing { Missing }
import ./range { Range }
import ./ranking
import ./requests { Request }
import ./rounding { RoundedBound }
import ./screening { Finding }
import ./tail { Tail }
import ./verdict { Threshold }

const requests_shown = 3

pub fn write(case: Case, findings: [Finding]) -> Text {
  var lines = describe_case(case)
  for finding in findings {
    lines.push("")
    lines.append(describe_finding(case, finding))
  }

  lines.push("")
  lines.push(match ranking.most_worth_requesting(findings, case.tails) {
    some(figure) => "Most worth requesting: {describe_figure(case, figure)}"
    none => "Every market is settled, so no data is needed."
  })

  // Names come from the file, and one with a line break could otherwise forge a verdict.
  lines.map(line => "{printf.replace_control_chars(line)}\n").join("")
}

// Says how the file was understood, since a slip in it can be valid and still change the answer.
fn describe_case(case: Case) -> List<Text> {
  parties = case.merging.keys().join(" + ")
  var lines: List<Text> = [
    if case.merging.size > 1 {
      "Merger: {parties}"
    } else {
      "Merger: within {parties}, which already owns every party"
    },
  ]

  for group in case.groups() {
    lines.push("Counted as {group.owner}: {group.firms.join(", ")}")
  }

  for tail in case.tails { lines.push(describe_tail(case, tail)) }

  left_out = case.segments_in_no_market()
  if not left_out.is_empty() { lines.push("Segments in no market: {left_out.join(", ")}") }

  lines
}

fn describe_tail(case: Case, tail: Tail) -> Text {
  total = if tail.total.is_exact() {
    "{case.amount(tail.total.low)}"
  } else {
    describe_range(case, tail.total)
  }

  line = "Others in {tail.segment}: {total}, at most {case.amount(tail.each_at_most)} each"
  if tail.one_at_least.is_zero() { return line }
  "{line}, one at least {case.amount(tail.one_at_least)}"
}

fn describe_finding(case: Case, finding: Finding) -> List<Text> {
  effect = finding.effect
  shown = rounding.round_bounds(finding.before, effect, case.thresholds)
  var lines: List<Text> = [
    "{finding.market}: {finding.verdict.name}",
    "  HHI before  {describe_bound(shown.before)}",
    "  HHI after   {describe_bound(shown.after)}",
    "  Increase    {describe_bound(shown.increase)}",
  ]

  for threshold in case.thresholds {
    if threshold.must_be_crossed(effect) {
      lines.push("  Crosses     {describe_threshold(threshold)}")
    } else if threshold.may_be_crossed(effect) {
      lines.push("  May cross   {describe_threshold(threshold)}")
    }
  }

  for request in finding.requests.first_items(requests_shown) {
    lines.append(describe_request(case, request))
  }

  lines
}

fn describe_request(case: Case, request: Request) -> List<Text> {
  percent = (100.0 * request.narrowing).to_fixed(0)
  worth = if request.figure is :each_of(_) {
    "only who sells what is still in doubt"
  } else if request.settled_tenths > 0 {
    "{request.settled_percent()}% of that range would settle it"
  } else {
    "would narrow the doubt by about {percent}%"
  }

  var lines: List<Text> = ["  Ask for     {describe_figure(case, request.figure)}: {worth}"]
  for outcome in request.outcomes {
    lines.push(
      "                {outcome.verdict.name} if it's {describe_range(case, outcome.sales)}"
    )
  }

  lines
}

fn describe_figure(case: Case, figure: Missing) -> Text {
  sales = "in {figure.segment()} ({describe_range(case, figure.sales())})"
  match figure {
    :listed(listed) => "{listed.firm} {sales}"
    :others(_, :total) => "the others {sales}"
    :others(_, :largest) => "the largest of the others {sales}"
    :each_of(asked) => "each of the others {sales}{describe_sales_elsewhere(case, asked)}"
  }
}

// Once an owner is listed, it's no longer among the others in any segment.
fn describe_sales_elsewhere(case: Case, asked: Tail) -> Text {
  may_sell_elsewhere = case.tails.any(tail => tail != asked and not tail.total.high.is_zero())
  if may_sell_elsewhere { ", with their sales in every other segment" } else { "" }
}

fn describe_range(case: Case, sales: Range) -> Text {
  "{case.amount(sales.low)} to {case.amount(sales.high)}"
}

fn describe_threshold(threshold: Threshold) -> Text {
  var limits = List<Text>()
  if threshold.concentration_above is some(limit) { limits.push("HHI above {limit}") }
  if threshold.increase_above is some(limit) { limits.push("increase above {limit}") }
  limits.join(" with ")
}

fn describe_bound(bound: RoundedBound) -> Text {
  match bound {
    :one(value) => value.fixed_text()
    :between(low, high, is_tight) => {
      note = if is_tight { "" } else { " (more --splits may narrow this)" }
      "{low.fixed_text()} to {high.fixed_text()}{note}"
    }
  }
}
