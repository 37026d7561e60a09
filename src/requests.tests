import ./helpers { amount, exactly, range }

fn figure(firm: Str, sales: Range) -> Figure { Figure { firm, owner: firm, segment: "s", sales } }

fn only_market() -> Market { Market { name: "All", segments: Set<Text>.of(["s"]) } }

// A and B merge, and one threshold limits the increase.
fn case_of(figures: [Figure], increase_above: Str) -> Case {
  Case {
    figures,
    tails: [],
    places: 0,
    merging: Set<Text>.of(["A", "B"]),
    markets: [only_market()],
    thresholds: [Threshold { concentration_above: none, increase_above: amount(increase_above) }],
  }
}

fn ranked(case: Case) -> List<Request> {
  effect = only_market().lineup(case.figures, case.tails, case.merging).effect(100)
  rank(case, only_market(), effect, 100)
}

test "a request says which answers settle the market" {
  // The increase is 2,000,000 / (20 + C)^2, which is above 200 while C is below 80.
  figures = [figure("A", exactly(10)), figure("B", exactly(10)), figure("C", range(30, 130))]
  [request] = ranked(case_of(figures, "200")) else panic("one figure is missing")
  expect request.settled_parts == 9
  expect request.outcomes == [
    Outcome { sales: range(30, 70), verdict: :flagged },
    Outcome { sales: range(80, 130), verdict: :clear },
  ]
}

test "a party's narrow range can matter more than a rival's wide one" {
  figures = [figure("C", range(800, 900)), figure("A", exactly(100)), figure("B", range(10, 90))]
  expect ranked(case_of(figures, "100")).map(request => request.figure.firm) == ["B", "C"]
}

test "when no one answer is enough, the one that narrows the bound most is first" {
  var figures: List<Figure> = [figure("A", exactly(100)), figure("B", exactly(100))]
  for index in 0..8 {
    figures.push(figure("R{index}", range(50, if index == 5 { 170 } else { 150 })))
  }

  requests = ranked(case_of(figures, "200"))
  expect requests.size == 8 and requests.all(request => request.outcomes.is_empty())
  expect requests[0].figure.firm == "R5"
}

test "outcomes aren't joined across a part that's unresolved" {
  // The increase peaks at 1250, where B is 40, so the middle of B's range stays in doubt.
  figures = [figure("A", exactly(10)), figure("B", range(0, 200)), figure("C", exactly(30))]
  expect ranked(case_of(figures, "1240"))[0].outcomes == [
    Outcome { sales: range(0, 20), verdict: :clear },
    Outcome { sales: range(60, 200), verdict: :clear },
  ]
}

fn request(firm: Str, settled_parts: Int, narrowing: F64) -> Request {
  Request { figure: figure(firm, range(1, 2)), outcomes: [], settled_parts, narrowing }
}

test "a figure that helps two markets can beat the best of each" {
  requests = [
    request("A", 6, 0.9),
    request("B", 4, 0.1),
    request("C", 5, 0.9),
    request("B", 4, 0.1),
  ]
  expect most_useful(requests)?.firm == "B"
  expect most_useful([request("A", 0, 0.2), request("B", 0, 0.3)])?.firm == "B"
  expect most_useful([request("A", 1, 0.2), request("B", 1, 0.2)])?.firm == "A"
  expect most_useful([]) is none
}
