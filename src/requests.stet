// Finds which missing figures are worth asking for. Each figure's range is cut into equal parts,
// and the market is screened again with the figure in each part and all the others as they were.
part proofs/requests

import big { Integer }
import ./market { Figure, Lineup, Market, owners_of }
import ./measures { Merger }
import ./missing { Missing }
import ./narrowing
import ./outcome { Outcome }
import ./range { Range }
import ./ranking
import ./case_file { Case }
import ./tail { Question, Tail, Unlisted, is_division }
import ./truth { Truth }
import ./verdict { Effect, Threshold, Verdict }

const part_count = 10

// A market is screened ten times for each missing figure, so those searches are kept short. That
// can only leave a part unresolved, and never gives it a wrong verdict.
const max_splits_per_part = 20

pub data Request {
  figure: Missing,
  outcomes: List<Outcome>,  // only those that are clear or flagged
  settled_parts: Int,
  narrowing: F64,  // the share of the undecided bounds' width that an answer removes, on average
}

pub fn Request.new(figure: Missing) -> Request {
  Request { figure, outcomes: [], settled_parts: 0, narrowing: 0.0 }
}

pub fn Request.settled_percent(self) -> Int { 100 * @settled_parts / part_count }

// Every answer gives the same verdict, so the market's outcome is known without asking. Neighboring
// parts share an end, so they can't settle it in different ways.
pub fn Request.is_foregone(self) -> Bool { @settled_parts == part_count }

// The request says that the figure's true value would give the market this verdict.
spec fn Request.promises(self, truth: Truth, promised: Verdict) -> Bool {
  any outcome in @outcomes {
    outcome.verdict == promised and outcome.sales.allows(@figure.true_answer(truth), truth.scale)
  }
}

// A request promises a verdict for each answer that it lists, and for each range of them as one
// answer. The second says more, since a range's bounds can straddle a limit that no answer crosses.
pub spec fn Request.keeps_promises(self, market: Market, case: Case) -> Bool {
  @is_true_of_each_answer(market, case) and @settles_each_range(market, case)
}

// Whatever the other figures really are, the merger has the verdict that's promised for an answer.
spec fn Request.is_true_of_each_answer(self, market: Market, case: Case) -> Bool {
  every truth: Truth, promised: Verdict {
    merger = truth.merger(market, case.figures, case.tails, case.merging)
    if truth.fits_all(case.figures, case.tails)
        and merger.has_sales()
        and @promises(truth, promised) {
      promised != :unresolved and promised.is_true_of(merger, case.thresholds)
    }
  }
}

// Each range that it lists has one pair of bounds, which clears or flags the market.
spec fn Request.settles_each_range(self, market: Market, case: Case) -> Bool {
  every outcome in @outcomes {
    outcome.verdict != :unresolved and outcome.is_right_for(@figure, market, case)
  }
}

// Each tail's total and its largest owner's sales are requested, unless they're one value.
spec fn asks_each_question(requests: [Request], tails: [Tail]) -> Bool {
  every asked: Tail, question: Question {
    times_asked(requests, asked, question)
      == if is_open(asked, question) { tails.count_of(asked) } else { 0 }
  }
}

spec fn is_open(asked: Tail, question: Question) -> Bool {
  match question {
    :total => asked.total.low.value() < asked.total.high.value()
    :largest =>
      asked.one_at_least.value() < min(asked.each_at_most.value(), asked.total.high.value())
  }
}

spec fn times_asked(requests: [Request], asked: Tail, question: Question) -> Int {
  requests.count(request => request.figure == :others(asked, question))
}

// Returns a request for each of an unresolved market's missing figures, with the best first.
pub fn rank(case: Case, market: Market, current: Effect, max_splits: Size) -> List<Request> {
  claim if succeeds {
    every request in result { request.keeps_promises(market, case) }
  }

  // Each missing figure is requested, and none that's known is.
  claim if succeeds {
    every figure: Figure {
      result.count(request => request.figure == :listed(figure))
        == if market.segments.has(figure.segment) and not figure.sales.is_exact() {
          case.figures.count_of(figure)
        } else {
          0
        }
    }
  }

  claim if succeeds { asks_each_question(result, market.tails_among(case.tails)) }

  // Each of the others is requested only if no such figure is missing.
  claim if succeeds and any request in result { request.figure is :each_of(_) } {
    every request in result { request.figure is :each_of(_) }
  }

  // So there's something to request, unless the market's bounds are single values.
  claim if succeeds and result.is_empty() { market.is_exact(case.figures, case.tails) }

  splits = min(max_splits, max_splits_per_part)
  figures = case.figures.filter(figure => market.includes(figure))
  var requests = List<Request>()
  for at, figure in figures {
    invariant every request in requests {
      request.figure is :listed(_) and request.keeps_promises(market, case)
    }

    invariant every other: Figure {
      requests.count(request => request.figure == :listed(other))
        == if other.sales.is_exact() { 0 } else { figures[..at].count_of(other) }
    }

    if figure.sales.is_exact() { continue }
    requests.push(try_each_part(case, market, figures, at, current, splits))
  }

  spec listed = requests
  about_others = ask_about_others(case, market, current, splits)
  spec unlisted = about_others
  tails = market.tails(case.tails)
  requests = ranking.best_first(requests + about_others, tails)
  proof ranking_keeps_questions(listed, unlisted, requests, tails)
  if not requests.is_empty() { return requests }

  prove every figure in figures {
    listed.count(request => request.figure == :listed(figure)) == 0 and figure.sales.is_exact()
  }

  ranking.best_first(ask_for_each_owner(tails), tails)
}

// Even with every total and largest known, the rest can be divided in many ways, and the owners in
// two segments may or may not be the same. Only their own figures can then settle the market.
fn ask_for_each_owner(tails: [Tail]) -> List<Request> {
  claim every request in result {
    request.figure is :each_of(_) and request.outcomes.is_empty()
  }

  claim result.is_empty() == tail.sell_nothing(tails)

  selling = tails.filter(each => not each.total.high.is_zero())
  selling.map(each => Request(:each_of(each)))
}

// `figures` are the market's, and the request is for the one at `at`.
fn try_each_part(
  case: Case,
  market: Market,
  figures: [Figure],
  at: Size,
  current: Effect,
  max_splits: Size,
) -> Request {
  require at < figures.size
  proved require figures == market.figures_among(case.figures)

  claim if succeeds {
    result.figure == :listed(figures[at]) and result.keeps_promises(market, case)
  }

  var request = Request(:listed(figures[at]))
  var narrowed = copy figures
  for part in parts(figures[at].sales) {
    // Each part only adds promises that are true.
    invariant request.figure == :listed(figures[at]) and request.settles_each_range(market, case)

    // Only the one range ever changes.
    invariant is_narrowed(narrowed, figures, at)

    narrowed[at].sales = part
    effect = market.lineup(narrowed, case.tails, case.merging).effect(max_splits)
    outcome = Outcome(part, effect, case.thresholds)
    prove every truth: Truth {
      merger = truth.merger(market, case.figures, case.tails, case.merging)
      if truth.fits_all(case.figures, case.tails)
          and merger.has_sales()
          and part.allows(truth.of(figures[at]), truth.scale) {
        effect.includes(merger)
      }
    } by {
      narrowing_keeps_truth(truth, market, case, narrowed, at)
    }

    prove outcome.is_right_for(request.figure, market, case) by {
      unfold outcome.is_right_for(request.figure, market, case)
    }

    request.record(outcome, case)
    request.narrowing += narrowing.share_of_doubt(current, effect, case.thresholds)
      / F64(part_count)
  }

  proof settled_ranges_keep_promises(request, market, case)
  request
}

// Returns the requests about the market's tails, in the order of their entries, each total first.
fn ask_about_others(
  case: Case,
  market: Market,
  current: Effect,
  max_splits: Size,
) -> List<Request> {
  claim if succeeds {
    every request in result {
      request.figure is :others(_, _) and request.keeps_promises(market, case)
    }
  }

  claim if succeeds { asks_each_question(result, market.tails_among(case.tails)) }

  lineup = market.lineup(case.figures, case.tails, case.merging)
  var requests = List<Request>()
  for at, asked in lineup.tails {
    invariant asks_each_question(requests, lineup.tails[..at])

    spec earlier = requests
    if not asked.range_of(:total).is_exact() {
      requests.push(try_each_answer(case, market, lineup, at, :total, current, max_splits))
    }

    prove every other: Tail, question: Question {
      times_asked(requests, other, question)
        == times_asked(earlier, other, question)
          + if other == asked and question == :total and is_open(asked, :total) { 1 } else { 0 }
    }

    spec with_total = requests
    if not asked.range_of(:largest).is_exact() {
      requests.push(try_each_answer(case, market, lineup, at, :largest, current, max_splits))
    }

    prove every other: Tail, question: Question {
      times_asked(requests, other, question)
        == times_asked(with_total, other, question)
          + if other == asked and question == :largest and is_open(asked, :largest) { 1 } else { 0 }
    }

    prove every other: Tail {
      lineup.tails[..at + 1].count_of(other)
        == lineup.tails[..at].count_of(other) + if other == asked { 1 } else { 0 }
    }
  }

  requests
}

// As `try_each_part`, for a question about the tail at `at`. No listed owner's range changes.
fn try_each_answer(
  case: Case,
  market: Market,
  lineup: Lineup,
  at: Size,
  question: Question,
  current: Effect,
  max_splits: Size,
) -> Request {
  require at < lineup.tails.size
  proved require is_lineup_of(lineup, market, case)

  claim if succeeds {
    result.figure == :others(lineup.tails[at], question) and result.keeps_promises(market, case)
  }

  asked = lineup.tails[at]
  var request = Request(:others(asked, question))
  for part in parts(asked.range_of(question)) {
    // Each part only adds promises that are true.
    invariant request.figure == :others(asked, question)
      and request.settles_each_range(market, case)

    var narrowed = copy lineup
    narrowed.tails[at] = asked.given(question, part)
    effect = narrowed.effect(max_splits)
    outcome = Outcome(part, effect, case.thresholds)
    prove every truth: Truth {
      merger = truth.merger(market, case.figures, case.tails, case.merging)
      if truth.fits_all(case.figures, case.tails)
          and merger.has_sales()
          and part.allows(truth.unlisted().answer(question, asked.segment), truth.scale) {
        effect.includes(merger)
      }
    } by {
      prove truth.unlisted().fit(lineup.tails)
      answer_keeps_division(truth.unlisted(), lineup.tails, narrowed.tails, at)
    }

    prove outcome.is_right_for(request.figure, market, case) by {
      unfold outcome.is_right_for(request.figure, market, case)
    }

    request.record(outcome, case)
    request.narrowing += narrowing.share_of_doubt(current, effect, case.thresholds)
      / F64(part_count)
  }

  proof settled_ranges_keep_promises(request, market, case)
  request
}

fn parts(sales: Range) -> List<Range> {
  // The parts go from one end of the range to the other, with no gaps.
  claim result.size == part_count
  claim result[0].low.value() == sales.low.value()
    and result[part_count - 1].high.value() == sales.high.value()
  claim every i in 1..part_count { result[i].low == result[i - 1].high }

  // They're equal, to within a unit.
  claim every part in result {
    -part_count
      < part_count * (part.high.value() - part.low.value())
        - (sales.high.value() - sales.low.value())
      < part_count
  }

  width = sales.high.sub(sales.low)
  cuts = List.filled_by(part_count + 1, index => {
    offset = width.mul_int(index).div_rounded(Integer.from_int(part_count), :floor)
    sales.low.add(offset else panic("the count isn't zero"))
  })

  List.filled_by(part_count, index => Range { low: cuts[index], high: cuts[index + 1] })
}

// Parts come in rising order. One joins the outcome before it only if their bounds together still
// give their verdict, which they may not: one can be clear by its index, and one by its increase.
fn Request.record(edit self, part: Outcome, case: Case) {
  // A settled part is added to what's promised, and nothing else is.
  claim @figure == old @figure
  claim every truth: Truth, promised: Verdict {
    if truth.scale > 0 {
      @promises(truth, promised)
        == ((old self).promises(truth, promised)
          or (promised == part.verdict
            and promised != :unresolved
            and part.sales.allows(@figure.true_answer(truth), truth.scale)))
    }
  }

  claim every market: Market {
    if (old self).settles_each_range(market, case) and part.is_right_for(@figure, market, case) {
      @settles_each_range(market, case)
    }
  }

  if part.verdict is :unresolved { return }
  @settled_parts += 1

  if edit @outcomes.last() is some(last) and last.joined(part, case) is some(both) {
    last = both
    return
  }

  @outcomes.push(part)
}
