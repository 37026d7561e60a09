import ./helpers { amount, exactly, figure_of, name_of, range, request_for, tail_of }
import ./range as ranges { Range }
import ./verdict { Threshold, Verdict }

fn only_market() -> Market { Market { name: "All", segments: Set<Text>.of(["s"]) } }

// A and B merge, and one threshold limits the increase.
fn case_of(figures: [Figure], increase_above: Str) -> Case {
  Case {
    figures,
    tails: [],
    places: 0,
    merging: Set<Text>.of(["A", "B"]),
    markets: [only_market()],
    thresholds: [Threshold { concentration_above: none, increase_above: amount(increase_above) }],
  }
}

fn ranked(case: Case) -> List<Request> {
  effect = only_market().lineup(case.figures, case.tails, case.merging).effect(100)
  requests_for(case, only_market(), effect, 100)
}

fn Request.answers(self) -> List<(Range, Verdict)> {
  @outcomes.map(outcome => (outcome.sales, outcome.verdict))
}

test "a request says which answers settle the market" {
  // The increase is 2,000,000 / (20 + C)^2, which is above 200 while C is below 80.
  figures = [
    figure_of("A", exactly(10)),
    figure_of("B", exactly(10)),
    figure_of("C", range(30, 130)),
  ]
  [request] = ranked(case_of(figures, "200")) else panic("one figure is missing")
  expect request.settled_tenths == 9
  expect request.answers() == [(range(30, 70), :flagged), (range(80, 130), :clear)]
}

test "a party's narrow range can matter more than a rival's wide one" {
  figures = [
    figure_of("C", range(800, 900)),
    figure_of("A", exactly(100)),
    figure_of("B", range(10, 90)),
  ]
  expect ranked(case_of(figures, "100")).map(request => name_of(request.figure)) == ["B", "C"]
}

test "when no one answer is enough, the one that narrows the bound most is first" {
  var figures: List<Figure> = [figure_of("A", exactly(100)), figure_of("B", exactly(100))]
  for index in 0..8 {
    figures.push(figure_of("R{index}", range(50, if index == 5 { 170 } else { 150 })))
  }

  requests = ranked(case_of(figures, "200"))
  expect requests.size == 8 and requests.all(request => request.outcomes.is_empty())
  expect name_of(requests[0].figure) == "R5"
}

test "outcomes aren't joined across a tenth that's unresolved" {
  // The increase peaks at 1250, where B is 40, so the middle of B's range stays in doubt.
  figures = [
    figure_of("A", exactly(10)),
    figure_of("B", range(0, 200)),
    figure_of("C", exactly(30)),
  ]
  expect ranked(case_of(figures, "1240"))[0].answers()
    == [(range(0, 20), :clear), (range(60, 200), :clear)]
}

// The index after the merger has to pass a limit, in a market that has each tail's segment.
fn ranked_with(figures: [Figure], tails: [Tail], concentration_above: Str) -> List<Request> {
  all = Market { name: "All", segments: Set.of(tails.map(each => each.segment) + ["s"]) }
  limit = Threshold { concentration_above: amount(concentration_above), increase_above: none }
  case = Case { ..case_of(figures, "0"), tails, markets: [all], thresholds: [limit] }
  requests_for(case, all, all.lineup(case.figures, tails, case.merging).effect(100), 100)
}

test "a tail's total is requested if it's a range, and its largest unless it's zero" {
  tails = [
    tail_of("s", exactly(0), 50),
    tail_of("t", exactly(30), 50),
    tail_of("u", range(0, 90), 50),
  ]
  requests = ranked_with([figure_of("A", exactly(100))], tails, "4000")
  expect requests
      .map(request => (name_of(request.figure), request.figure.sales()))
      .sorted_by(pair => pair.0[..])
    == [
      ("largest in t", range(0, 30)),
      ("largest in u", range(0, 50)),
      ("total in u", range(0, 90)),
    ]
}

test "the largest is requested from one_at_least, unless that leaves one value" {
  tails = [
    tail_of("s", exactly(60), 50, one_at_least: 20),
    tail_of("t", exactly(30), 50, one_at_least: 30),
    tail_of("u", range(50, 90), 50, one_at_least: 50),
  ]
  requests = ranked_with([figure_of("A", exactly(100))], tails, "3000")
  expect requests
      .map(request => (name_of(request.figure), request.figure.sales()))
      .sorted_by(pair => pair.0[..])
    == [("largest in s", range(20, 50)), ("total in u", range(50, 90))]
}

test "each of the others is requested only when no other figure is missing" {
  // One owner sells 50 in t, and one in u. The index is 3750 if they differ, and 5000 if not.
  tails = [
    tail_of("u", exactly(50), 80, one_at_least: 50),
    tail_of("s", exactly(0), 50),
    tail_of("t", exactly(50), 50, one_at_least: 50),
  ]
  expect ranked_with([figure_of("A", exactly(100))], tails, "4000")
    == [Request(:each_of(tails[0])), Request(:each_of(tails[2]))]
  expect ranked_with([figure_of("A", range(100, 110))], tails, "4000")
      .map(request => name_of(request.figure))
    == ["A"]
}

test "an answer for the largest sets a floor under the total" {
  // With nobody else, A is a monopoly. Once another owner sells 10, the index is at most 8348.
  requests = ranked_with([figure_of("A", exactly(100))], [tail_of("s", range(0, 100), 100)], "8400")
  largest = requests.first_where(request => request.figure is :others(_, :largest))
  expect largest?.answers() == [(range(10, 100), :clear)]
}

test "in a full tie, the others are in the order of their entries" {
  tails = [tail_of("u", exactly(100), 50), tail_of("t", exactly(100), 50)]
  expect ranked_with([figure_of("A", exactly(100))], tails, "3000")
      .map(request => name_of(request.figure))
    == ["largest in u", "largest in t"]
}

// An entry whose total and largest are known. Few values are drawn, so that some products tie.
type Few = Int where 1 <= it <= 4
data Known { largest: Few, rest: Few }
type Entries = List<Known> where 1 <= it.size <= 5

test "requests for each of the others go by total times largest, after any other kind" (
  entries: Entries,
  question: Question,
) {
  tails = List.filled_by(entries.size, at => {
    Known { largest, rest } = entries[at]
    tail_of("t{at}", exactly(largest + rest), largest, one_at_least: largest)
  })

  expected = List
    .filled_by(entries.size, at => at)
    .sorted_by(at => (-(entries[at].largest + entries[at].rest) * entries[at].largest, at))
    .map(at => "each in t{at}")
  requests = ranked_with([], tails, "5000")
  expect requests.map(request => name_of(request.figure)) == expected

  // It makes no difference which market asks first, or how many do.
  across_markets = requests.reversed() + requests[1..]
  expect name_of(ranking.best_across_markets(across_markets, tails)) == expected[0]

  last = tail_of("u", range(0, 1), 1)
  useless = Request(:others(last, question))
  expect ranking.best_across_markets(across_markets + [useless], tails + [last]) == useless.figure
}

test "products that a float couldn't tell apart are still in order" {
  tails = [tail_of("u", exactly(1 << 60), 7, 7), tail_of("t", exactly((1 << 60) + 1), 7, 7)]
  requests = ranked_with([], tails, "0")
  expect requests.map(request => name_of(request.figure)) == ["each in t", "each in u"]
  expect name_of(ranking.best_across_markets(requests, tails)) == "each in t"
}

test "a limit above the total adds nothing to an entry's product" {
  tails = [tail_of("u", exactly(5), 900, 5), tail_of("t", exactly(9), 3, 3)]
  expect ranked_with([], tails, "3000").map(request => name_of(request.figure))
    == ["each in t", "each in u"]
}
