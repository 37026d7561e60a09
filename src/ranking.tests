import ./helpers { between, exactly, name_of, range, request_for, tail_of }
import ./tail { Question }
import ./verdict { Effect }

fn unresolved(requests: [Request]) -> Finding {
  Finding {
    market: "test",
    before: between(1000, 2000),
    effect: Effect { after: between(1500, 2500), increase: between(50, 500) },
    verdict: :unresolved,
    requests,
  }
}

test "the figure most worth requesting needn't be any market's best" {
  findings = [
    unresolved([request_for("A", 6), request_for("B", 4)]),
    unresolved([request_for("C", 5), request_for("B", 4)]),
  ]
  expect name_of(most_worth_requesting(findings, [])) == "B"
}

test "requests that the text report leaves out count too" {
  findings = [
    unresolved([
      request_for("A", 5),
      request_for("B", 5),
      request_for("C", 5),
      request_for("D", 4),
    ]),
    unresolved([
      request_for("E", 5),
      request_for("F", 5),
      request_for("G", 5),
      request_for("D", 4),
    ]),
  ]
  expect name_of(most_worth_requesting(findings, [])) == "D"
}

test "a full tie goes to the figure that's requested first" {
  findings = [unresolved([request_for("B", 3)]), unresolved([request_for("A", 3)])]
  expect name_of(most_worth_requesting(findings, [])) == "B"
}

test "a figure that helps two markets can beat the best of each" {
  requests = [
    request_for("A", 6, 0.9),
    request_for("B", 4, 0.1),
    request_for("C", 5, 0.9),
    request_for("B", 4, 0.1),
  ]
  expect name_of(best_across_markets(requests, [])) == "B"
  expect name_of(best_across_markets([request_for("A", 0, 0.2), request_for("B", 0, 0.3)], []))
    == "B"
  expect name_of(best_across_markets([request_for("A", 1, 0.2), request_for("B", 1, 0.2)], []))
    == "A"
  expect best_across_markets([], []) is none
}

test "in a full tie across markets, the others follow the listed firms, with a total first" {
  tails = [tail_of("u", range(0, 90), 50), tail_of("t", range(0, 90), 50)]
  var requests = List<Request>()
  for asked in reverse tails {
    for question in reverse Question.all {
      requests.push(Request { ..request_for("A", 3, 0.5), figure: :others(asked, question) })
    }
  }

  requests.push(request_for("A", 3, 0.5))
  expect [1, 2, 3, 4, 5].map(count => name_of(best_across_markets(requests[..count], tails)))
    == ["largest in t", "total in t", "largest in u", "total in u", "A"]
}

test "a request for each of the others yields to any figure that helps another market" {
  tails = [tail_of("u", exactly(90), 50, 50), tail_of("t", exactly(90), 50, 50)]
  requests: List<Request> = [Request(:each_of(tails[1])), Request(:each_of(tails[0]))]
  expect name_of(best_across_markets(requests, tails)) == "each in u"
  expect name_of(best_across_markets(requests + [request_for("A", 0, each(0.0, 0.1))], tails))
    == "A"
}
