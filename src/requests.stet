// Finds which missing figures are worth asking for, and what an answer would mean.
import ./market { Figure, Lineup, Market, owners_of }
import ./measures { Merger }
import ./missing { Missing }
import ./narrowing
import ./outcome { Outcome }
import ./range { Range }
import ./ranking
import ./case_file { Case }
import ./tail { Question, Tail, Unlisted, is_division }
import ./tenths
import ./truth { Truth }
import ./verdict { Effect, Threshold, Verdict }

pub data Request {
  figure: Missing,
  outcomes: List<Outcome>,  // only those that are clear or flagged
  settled_tenths: Int,
  narrowing: F64,  // the share of the undecided bounds' width that an answer removes, on average
}

pub fn Request.new(figure: Missing) -> Request {
  Request { figure, outcomes: [], settled_tenths: 0, narrowing: 0.0 }
}

// `screened` has an outcome for each tenth, and `current` is the market's bounds with no answer.
pub fn Request.of(figure: Missing, screened: [Outcome], current: Effect, case: Case) -> Request {
  claim result.figure == figure
  claim every market: Market {
    if tenths.are_right_for(screened, figure, market, case) { result.keeps_promises(market, case) }
  }

  var request = Request(figure)
  for tenth in screened {
    // Each tenth only adds promises that are true.
    invariant request.figure == figure
    invariant every market: Market {
      if tenths.are_right_for(screened, figure, market, case) {
        request.settles_each_range(market, case)
      }
    }

    request.record(tenth, case)
    share = narrowing.share_of_doubt(current, tenth.effect, case.thresholds)
    request.narrowing += share / F64(tenths.per_range)
  }

  prove every market: Market {
    if request.settles_each_range(market, case) { request.keeps_promises(market, case) }
  } by {
    settled_ranges_keep_promises(request, market, case)
  }

  request
}

// Tenths come in rising order, so one can only join the last range.
fn Request.record(edit self, tenth: Outcome, case: Case) {
  // A settled tenth is added to what's promised, and nothing else is.
  claim @figure == old @figure
  claim every truth: Truth, promised: Verdict {
    if truth.scale > 0 {
      @promises(truth, promised)
        == ((old self).promises(truth, promised)
          or (promised == tenth.verdict
            and promised != :unresolved
            and tenth.sales.allows(@figure.true_answer(truth), truth.scale)))
    }
  }

  claim every market: Market {
    if (old self).settles_each_range(market, case) and tenth.is_right_for(@figure, market, case) {
      @settles_each_range(market, case)
    }
  }

  if tenth.verdict is :unresolved { return }
  @settled_tenths += 1

  if edit @outcomes.last() is some(last) and last.joined(tenth, case) is some(both) {
    last = both
    return
  }

  @outcomes.push(tenth)
}

pub fn Request.settled_percent(self) -> Int { 100 * @settled_tenths / tenths.per_range }

// Every answer gives the same verdict, so the market's outcome is known without asking. Neighboring
// tenths share an end, so they can't settle it in different ways.
pub fn Request.is_foregone(self) -> Bool { @settled_tenths == tenths.per_range }

// The request says that the figure's true value would give the market this verdict.
spec fn Request.promises(self, truth: Truth, promised: Verdict) -> Bool {
  any outcome in @outcomes {
    outcome.verdict == promised and outcome.sales.allows(@figure.true_answer(truth), truth.scale)
  }
}

// A request promises a verdict for each answer that it lists, and for each range of them as one
// answer. The second says more, since a range's bounds can straddle a limit that no answer crosses.
pub spec fn Request.keeps_promises(self, market: Market, case: Case) -> Bool {
  @is_true_of_each_answer(market, case) and @settles_each_range(market, case)
}

// Whatever the other figures really are, the merger has the verdict that's promised for an answer.
spec fn Request.is_true_of_each_answer(self, market: Market, case: Case) -> Bool {
  every truth: Truth, promised: Verdict {
    merger = truth.merger(market, case.figures, case.tails, case.merging)
    if truth.fits_all(case.figures, case.tails)
        and merger.has_sales()
        and @promises(truth, promised) {
      promised != :unresolved and promised.is_true_of(merger, case.thresholds)
    }
  }
}

// Each range that it lists has one pair of bounds, which clears or flags the market.
spec fn Request.settles_each_range(self, market: Market, case: Case) -> Bool {
  every outcome in @outcomes {
    outcome.verdict != :unresolved and outcome.is_right_for(@figure, market, case)
  }
}

// Each tail's total and its largest owner's sales are requested, unless they're one value.
spec fn asks_each_question(requests: [Request], tails: [Tail]) -> Bool {
  every asked: Tail, question: Question {
    times_asked(requests, asked, question)
      == if is_open(asked, question) { tails.count_of(asked) } else { 0 }
  }
}

spec fn is_open(asked: Tail, question: Question) -> Bool {
  match question {
    :total => asked.total.low.value() < asked.total.high.value()
    :largest =>
      asked.one_at_least.value() < min(asked.each_at_most.value(), asked.total.high.value())
  }
}

spec fn times_asked(requests: [Request], asked: Tail, question: Question) -> Int {
  requests.count(request => request.figure == :others(asked, question))
}

// Returns a request for each of an unresolved market's missing figures, with the best first.
pub fn rank(case: Case, market: Market, current: Effect, max_splits: Size) -> List<Request> {
  claim if succeeds {
    every request in result { request.keeps_promises(market, case) }
  }

  // Each missing figure is requested, and none that's known is.
  claim if succeeds {
    every figure: Figure {
      result.count(request => request.figure == :listed(figure))
        == if market.segments.has(figure.segment) and not figure.sales.is_exact() {
          case.figures.count_of(figure)
        } else {
          0
        }
    }
  }

  claim if succeeds { asks_each_question(result, market.tails_among(case.tails)) }

  // Each of the others is requested only if no such figure is missing.
  claim if succeeds and any request in result { request.figure is :each_of(_) } {
    every request in result { request.figure is :each_of(_) }
  }

  // So there's something to request, unless the market's bounds are single values.
  claim if succeeds and result.is_empty() { market.is_exact(case.figures, case.tails) }

  figures = case.figures.filter(figure => market.includes(figure))
  var requests = List<Request>()
  for at, figure in figures {
    invariant every request in requests {
      request.figure is :listed(_) and request.keeps_promises(market, case)
    }

    invariant every other: Figure {
      requests.count(request => request.figure == :listed(other))
        == if other.sales.is_exact() { 0 } else { figures[..at].count_of(other) }
    }

    if figure.sales.is_exact() { continue }
    screened = tenths.screen_for_listed_firm(case, market, figures, at, max_splits)
    requests.push(Request.of(:listed(figure), screened, current, case))
  }

  spec listed = requests
  about_others = ask_about_others(case, market, current, max_splits)
  spec unlisted = about_others
  tails = market.tails(case.tails)
  requests = ranking.best_first(requests + about_others, tails)
  proof ranking_keeps_questions(listed, unlisted, requests, tails)
  if not requests.is_empty() { return requests }

  prove every figure in figures {
    listed.count(request => request.figure == :listed(figure)) == 0 and figure.sales.is_exact()
  }

  ranking.best_first(ask_for_each_owner(tails), tails)
}

// Even with every total and largest known, the rest can be divided in many ways, and the owners in
// two segments may or may not be the same. Only their own figures can then settle the market.
fn ask_for_each_owner(tails: [Tail]) -> List<Request> {
  claim every request in result {
    request.figure is :each_of(_) and request.outcomes.is_empty()
  }

  claim result.is_empty() == tail.sell_nothing(tails)

  selling = tails.filter(each => not each.total.high.is_zero())
  selling.map(each => Request(:each_of(each)))
}

// Returns the requests about the market's tails, in the order of their entries, each total first.
fn ask_about_others(
  case: Case,
  market: Market,
  current: Effect,
  max_splits: Size,
) -> List<Request> {
  claim if succeeds {
    every request in result {
      request.figure is :others(_, _) and request.keeps_promises(market, case)
    }
  }

  claim if succeeds { asks_each_question(result, market.tails_among(case.tails)) }

  lineup = market.lineup(case.figures, case.tails, case.merging)
  var requests = List<Request>()
  for at, asked in lineup.tails {
    invariant asks_each_question(requests, lineup.tails[..at])

    requests.append(ask_about_tail(case, market, lineup, at, current, max_splits))
    prove every other: Tail {
      lineup.tails[..at + 1].count_of(other)
        == lineup.tails[..at].count_of(other) + if other == asked { 1 } else { 0 }
    }
  }

  requests
}

fn ask_about_tail(
  case: Case,
  market: Market,
  lineup: Lineup,
  at: Size,
  current: Effect,
  max_splits: Size,
) -> List<Request> {
  require at < lineup.tails.size
  proved require tenths.is_lineup_of(lineup, market, case)

  claim if succeeds {
    every request in result {
      request.figure is :others(_, _) and request.keeps_promises(market, case)
    }
  }

  claim if succeeds { asks_each_question(result, [lineup.tails[at]]) }

  asked = lineup.tails[at]
  var requests = List<Request>()
  for done, question in Question.all {
    invariant every other: Tail, about: Question {
      times_asked(requests, other, about)
        == if other == asked and Int(about) < done and is_open(asked, about) { 1 } else { 0 }
    }

    if asked.range_of(question).is_exact() { continue }
    screened = tenths.screen_for_others(case, market, lineup, at, question, max_splits)
    requests.push(Request.of(:others(copy asked, question), screened, current, case))
  }

  requests
}

proof fn ranking_keeps_questions(
  listed: [Request],
  unlisted: [Request],
  ranked: [Request],
  tails: [Tail],
) {
  require every request in listed { request.figure is :listed(_) }
  require asks_each_question(unlisted, tails), is_permutation(ranked, listed + unlisted)

  claim asks_each_question(ranked, tails)

  prove every asked: Tail, question: Question {
    times_asked(ranked, asked, question) == times_asked(unlisted, asked, question)
  }
}

proof fn settled_ranges_keep_promises(request: Request, market: Market, case: Case) {
  require request.settles_each_range(market, case)

  claim request.keeps_promises(market, case)

  prove every outcome in request.outcomes {
    outcome.verdict.holds_across(outcome.effect, case.thresholds)
      and every truth: Truth { outcome.covers(truth, request.figure, market, case) }
  } by {
    unfold outcome.is_right_for(request.figure, market, case)
  }
}
