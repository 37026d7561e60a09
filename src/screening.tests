import ./helpers { between, name_of, request_for }

fn unresolved(requests: [Request]) -> Finding {
  Finding {
    market: "test",
    before: between(1000, 2000),
    effect: Effect { after: between(1500, 2500), increase: between(50, 500) },
    verdict: :unresolved,
    requests,
  }
}

test "the figure most worth requesting needn't be any market's best" {
  findings = [
    unresolved([request_for("A", 6), request_for("B", 4)]),
    unresolved([request_for("C", 5), request_for("B", 4)]),
  ]
  expect name_of(first_request(findings, [])) == "B"
}

test "requests that the text report leaves out count too" {
  findings = [
    unresolved([
      request_for("A", 5),
      request_for("B", 5),
      request_for("C", 5),
      request_for("D", 4),
    ]),
    unresolved([
      request_for("E", 5),
      request_for("F", 5),
      request_for("G", 5),
      request_for("D", 4),
    ]),
  ]
  expect name_of(first_request(findings, [])) == "D"
}

test "a full tie goes to the figure that's requested first" {
  findings = [unresolved([request_for("B", 3)]), unresolved([request_for("A", 3)])]
  expect name_of(first_request(findings, [])) == "B"
}
