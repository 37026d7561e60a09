import ./helpers { between, name_of, range }
import ./market { Figure }

fn request(firm: Str, settled_parts: Int) -> Request {
  figure = Figure { firm, owner: firm, segment: "s", sales: range(1, 2) }
  Request { figure: :listed(figure), outcomes: [], settled_parts, narrowing: 0.5 }
}

fn unresolved(requests: [Request]) -> Finding {
  Finding {
    market: "test",
    before: between(1000, 2000),
    effect: Effect { after: between(1500, 2500), increase: between(50, 500) },
    verdict: :unresolved,
    requests,
  }
}

test "the figure most worth requesting needn't be any market's best" {
  findings = [
    unresolved([request("A", 6), request("B", 4)]),
    unresolved([request("C", 5), request("B", 4)]),
  ]
  expect name_of(first_request(findings, [])) == "B"
}

test "requests that the text report leaves out count too" {
  findings = [
    unresolved([request("A", 5), request("B", 5), request("C", 5), request("D", 4)]),
    unresolved([request("E", 5), request("F", 5), request("G", 5), request("D", 4)]),
  ]
  expect name_of(first_request(findings, [])) == "D"
}

test "a full tie goes to the figure that's requested first" {
  findings = [unresolved([request("B", 3)]), unresolved([request("A", 3)])]
  expect name_of(first_request(findings, [])) == "B"
}
