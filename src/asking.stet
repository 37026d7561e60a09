// Chooses what to ask for in an unresolved market.
import ./case_file { Case }
import ./market { Figure, Lineup, Market }
import ./ranking
import ./requests { Request }
import ./tail { Question, Tail }
import ./tenths
import ./verdict { Effect }

// Returns a request for each of an unresolved market's missing figures, with the best first.
pub fn requests_for(
  case: Case,
  market: Market,
  current: Effect,
  max_splits: Size,
) -> List<Request> {
  claim if succeeds {
    every request in result { request.keeps_promises(market, case) }
  }

  // Each missing figure is requested, and none that's known is.
  claim if succeeds { asks_each_figure(result, market, case) }
  claim if succeeds { asks_each_question(result, market.tails_among(case.tails)) }

  // Each of the others is requested only if no such figure is missing.
  claim if succeeds and any request in result { request.figure is :each_of(_) } {
    every request in result { request.figure is :each_of(_) }
  }

  // So there's something to request, unless the market's bounds are single values.
  claim if succeeds and result.is_empty() { market.is_exact(case.figures, case.tails) }

  about_listed = ask_about_listed_firms(case, market, current, max_splits)
  about_others = ask_about_others(case, market, current, max_splits)
  spec (listed, unlisted) = (about_listed, about_others)
  tails = market.tails(case.tails)
  ranked = ranking.best_first(about_listed + about_others, tails)
  proof ranking_keeps_questions(listed, unlisted, ranked, tails)
  if not ranked.is_empty() { return ranked }

  ranking.best_first(ask_for_each_owner(tails), tails)
}

fn ask_about_listed_firms(
  case: Case,
  market: Market,
  current: Effect,
  max_splits: Size,
) -> List<Request> {
  claim if succeeds {
    every request in result {
      request.figure is :listed(_) and request.keeps_promises(market, case)
    }
  }

  claim if succeeds { asks_each_figure(result, market, case) }

  figures = case.figures.filter(figure => market.includes(figure))
  var requests = List<Request>()
  for at, figure in figures {
    invariant every other: Figure {
      requests.count(request => request.figure == :listed(other))
        == if other.sales.is_exact() { 0 } else { figures[..at].count_of(other) }
    }

    if figure.sales.is_exact() { continue }
    screened = tenths.screen_for_listed_firm(case, market, figures, at, max_splits)
    requests.push(Request.of(:listed(figure), screened, current, case))
  }

  requests
}

fn ask_about_others(
  case: Case,
  market: Market,
  current: Effect,
  max_splits: Size,
) -> List<Request> {
  claim if succeeds {
    every request in result {
      request.figure is :others(_, _) and request.keeps_promises(market, case)
    }
  }

  claim if succeeds { asks_each_question(result, market.tails_among(case.tails)) }

  lineup = market.lineup(case.figures, case.tails, case.merging)
  var requests = List<Request>()
  for at, asked in lineup.tails {
    invariant asks_each_question(requests, lineup.tails[..at])

    requests.append(ask_about_tail(case, market, lineup, at, current, max_splits))
    prove every other: Tail {
      lineup.tails[..at + 1].count_of(other)
        == lineup.tails[..at].count_of(other) + if other == asked { 1 } else { 0 }
    }
  }

  requests
}

fn ask_about_tail(
  case: Case,
  market: Market,
  lineup: Lineup,
  at: Size,
  current: Effect,
  max_splits: Size,
) -> List<Request> {
  require at < lineup.tails.size
  proved require tenths.is_lineup_of(lineup, market, case)

  claim if succeeds {
    every request in result {
      request.figure is :others(_, _) and request.keeps_promises(market, case)
    }
  }

  claim if succeeds { asks_each_question(result, [lineup.tails[at]]) }

  asked = lineup.tails[at]
  var requests = List<Request>()
  for done, question in Question.all {
    invariant every other: Tail, about: Question {
      times_asked(requests, other, about)
        == if other == asked and Int(about) < done and is_open(asked, about) { 1 } else { 0 }
    }

    if asked.range_of(question).is_exact() { continue }
    screened = tenths.screen_for_others(case, market, lineup, at, question, max_splits)
    requests.push(Request.of(:others(copy asked, question), screened, current, case))
  }

  requests
}

// Even with every total and largest known, the rest can be divided in many ways, and the owners in
// two segments may or may not be the same. Only their own figures can then settle the market.
fn ask_for_each_owner(tails: [Tail]) -> List<Request> {
  claim every request in result {
    request.figure is :each_of(_) and request.outcomes.is_empty()
  }

  claim result.is_empty() == tail.sell_nothing(tails)

  selling = tails.filter(each => not each.total.high.is_zero())
  selling.map(each => Request(:each_of(each)))
}

// Each of the market's listed figures is requested, unless it's one value.
spec fn asks_each_figure(requests: [Request], market: Market, case: Case) -> Bool {
  every figure: Figure {
    requests.count(request => request.figure == :listed(figure))
      == if market.segments.has(figure.segment) and not figure.sales.is_exact() {
        case.figures.count_of(figure)
      } else {
        0
      }
  }
}

// Each tail's total and its largest owner's sales are requested, unless they're one value.
spec fn asks_each_question(requests: [Request], tails: [Tail]) -> Bool {
  every asked: Tail, question: Question {
    times_asked(requests, asked, question)
      == if is_open(asked, question) { tails.count_of(asked) } else { 0 }
  }
}

spec fn is_open(asked: Tail, question: Question) -> Bool {
  match question {
    :total => asked.total.low.value() < asked.total.high.value()
    :largest =>
      asked.one_at_least.value() < min(asked.each_at_most.value(), asked.total.high.value())
  }
}

spec fn times_asked(requests: [Request], asked: Tail, question: Question) -> Int {
  requests.count(request => request.figure == :others(asked, question))
}

proof fn ranking_keeps_questions(
  listed: [Request],
  unlisted: [Request],
  ranked: [Request],
  tails: [Tail],
) {
  require every request in listed { request.figure is :listed(_) }
  require asks_each_question(unlisted, tails), is_permutation(ranked, listed + unlisted)

  claim asks_each_question(ranked, tails)

  prove every asked: Tail, question: Question {
    times_asked(ranked, asked, question) == times_asked(unlisted, asked, question)
  }
}
