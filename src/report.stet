// Writes the findings for a person to read.
import printf
import ./case_file { Case }
import ./exact { Amount, Fraction }
import ./hhi { Bound }
import ./screening { Finding }
import ./verdict { Threshold }

pub fn write(case: Case, findings: [Finding]) -> Text {
  var lines = describe_case(case)
  for finding in findings {
    lines.push("")
    lines.append(describe_finding(case, finding))
  }

  // Names come from the file, and one with a line break could otherwise forge a verdict.
  lines.map(line => "{printf.replace_control_chars(line)}\n").join("")
}

// Says how the file was understood, since a slip in it can be valid and still change the answer.
fn describe_case(case: Case) -> List<Text> {
  parties = case.merging.keys().join(" + ")
  var lines: List<Text> = [
    if case.merging.size > 1 {
      "Merger: {parties}"
    } else {
      "Merger: within {parties}, which already owns every party"
    },
  ]

  var firms_by_owner = Map<Text, Set<Text>>(), unused = Set<Text>()
  for figure in case.figures {
    firms_by_owner.get_or_insert(figure.owner, Set()).add(figure.firm)
    if not case.markets.any(market => market.includes(figure)) { unused.add(figure.segment) }
  }

  for owner, firms in firms_by_owner {
    if firms.any(firm => firm != owner) {
      lines.push("Counted as {owner}: {firms.keys().join(", ")}")
    }
  }

  if not unused.is_empty() {
    lines.push("Segments in no market: {unused.keys().join(", ")}")
  }

  lines
}

fn describe_finding(case: Case, finding: Finding) -> List<Text> {
  effect = finding.effect
  concentration_limits = case.thresholds.filter_map(threshold => threshold.concentration_above)
  increase_limits = case.thresholds.filter_map(threshold => threshold.increase_above)
  var lines: List<Text> = [
    "{finding.market}: {finding.verdict.name}",
    "  HHI before  {describe_bound(finding.before, concentration_limits)}",
    "  HHI after   {describe_bound(effect.after, concentration_limits)}",
    "  Increase    {describe_bound(effect.increase, increase_limits)}",
  ]

  for threshold in case.thresholds {
    if threshold.must_be_crossed(effect) {
      lines.push("  Crosses     {describe_threshold(threshold)}")
    } else if threshold.may_be_crossed(effect) {
      lines.push("  May cross   {describe_threshold(threshold)}")
    }
  }

  lines
}

fn describe_threshold(threshold: Threshold) -> Text {
  var limits = List<Text>()
  if threshold.concentration_above is some(limit) { limits.push("HHI above {limit}") }
  if threshold.increase_above is some(limit) { limits.push("increase above {limit}") }
  limits.join(" with ")
}

fn describe_bound(bound: Bound, limits: [Amount]) -> Text {
  if not bound.high.is_above(bound.low) {
    return rounded(bound.low, :half_even, limits).fixed_text()
  }

  low = rounded(bound.low, :floor, limits).fixed_text()
  high = rounded(bound.high, :ceiling, limits).fixed_text()
  "{low} to {high}{if bound.is_tight { "" } else { " (more --splits may narrow this)" }}"
}

// Rounds to two places, or to as many more as it takes to stay on the same side of every limit.
fn rounded(value: Fraction, rounding: Round, limits: [Amount]) -> Amount {
  claim every limit in limits {
    result.fraction().is_above(limit.fraction()) == value.is_above(limit.fraction())
  }

  var places: Size = 2
  loop {
    amount = value.rounded(places, rounding)
    shown = amount.fraction()
    if limits.all(limit => shown.is_above(limit.fraction()) == value.is_above(limit.fraction())) {
      return amount
    }

    places += 1
  }
}
