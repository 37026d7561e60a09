// Finds which missing figures are worth asking for. Each figure's range is cut into equal parts,
// and the market is screened again with the figure in each part and all the others as they were.
import big { Integer }
import ./exact { Amount }
import ./hhi { Bound }
import ./market { Figure, Market }
import ./range { Range }
import ./case_file { Case }
import ./verdict { Effect, Threshold, Verdict }

const part_count = 10

// A market is screened ten times for each missing figure, so those searches are kept short. That
// can only leave a part unresolved, and never gives it a wrong verdict.
const max_splits_per_part = 20

// Any answer within `sales` gives the market this verdict, which is clear or flagged.
pub data Outcome { sales: Range, verdict: Verdict }

pub data Request {
  figure: Figure,
  outcomes: List<Outcome>,
  settled_parts: Int,
  narrowing: F64,  // the share of the undecided bounds' width that an answer removes, on average
}

pub fn Request.settled_percent(self) -> Int { 100 * @settled_parts / part_count }

// Returns a request for each of an unresolved market's missing figures, with the best first.
pub fn rank(case: Case, market: Market, whole: Effect, max_splits: Size) -> List<Request> {
  var figures = case.figures.filter(figure => market.includes(figure)), requests = List<Request>()
  for at in 0..figures.size {
    figure = copy figures[at]
    if figure.sales.is_exact() { continue }

    var request = Request { figure, outcomes: [], settled_parts: 0, narrowing: 0.0 }
    for part in parts(figure.sales) {
      figures[at].sales = part
      effect = market.lineup(figures, case.merging).effect(min(max_splits, max_splits_per_part))
      request.record(part, verdict.decide(effect, case.thresholds))
      request.narrowing += narrowing(whole, effect, case.thresholds) / F64(part_count)
    }

    figures[at] = figure
    requests.push(request)
  }

  requests.sort_by(request => (-request.settled_parts, -request.narrowing))
  requests
}

fn parts(sales: Range) -> List<Range> {
  width = sales.high.sub(sales.low)
  cuts = List.filled_by(part_count + 1, index => {
    offset = width.mul_int(index).div_rounded(Integer.from_int(part_count), :floor)
    sales.low.add(offset else panic("the count isn't zero"))
  })

  List.filled_by(part_count, index => Range { low: cuts[index], high: cuts[index + 1] })
}

// Parts come in rising order, and neighbors with the same verdict are joined.
fn Request.record(edit self, part: Range, part_verdict: Verdict) {
  if part_verdict is :unresolved { return }
  @settled_parts += 1

  if edit @outcomes.last() is some(last)
      and last.verdict == part_verdict
      and last.sales.high == part.low {
    // allow(slow-guard): it compares two numbers, once for each part.
    last.sales = Range { low: last.sales.low, high: part.high }
  } else {
    @outcomes.push(Outcome { sales: part, verdict: part_verdict })
  }
}

// Only a bound that straddles the limit of a threshold in doubt stands in the way of a verdict.
fn narrowing(whole: Effect, part: Effect, thresholds: [Threshold]) -> F64 {
  in_doubt = thresholds.filter(threshold => threshold.may_be_crossed(whole))
  var shares = List<F64>()
  if in_doubt.any(threshold => starts_at_or_below(whole.after, threshold.concentration_above)) {
    shares.push(share_removed(whole.after, part.after))
  }

  if in_doubt.any(threshold => starts_at_or_below(whole.increase, threshold.increase_above)) {
    shares.push(share_removed(whole.increase, part.increase))
  }

  if shares.is_empty() { panic("an unresolved market straddles a limit") }
  shares.sum() / F64(shares.size)
}

fn starts_at_or_below(bound: Bound, limit: Amount?) -> Bool {
  limit is some(amount) and not bound.low.is_above(amount.fraction())
}

fn share_removed(whole: Bound, part: Bound) -> F64 {
  before = whole.high.minus(whole.low)
  after = part.high.minus(part.low)

  // A part's shorter search can leave it with the wider bound.
  if after.is_above(before) { return 0.0 }
  left =
    after.numerator.mul(before.denominator).divide_to_float(before.numerator.mul(after.denominator))
  1.0 - (left else panic("a bound that straddles a limit has some width"))
}

// Returns the figure that does most for all the markets together, given each one's requests.
pub fn most_useful(requests: [Request]) -> Figure? {
  var totals = Map<Figure, (Int, F64)>()
  for request in requests {
    edit total = totals.get_or_insert(request.figure, (0, 0.0))
    total = (total.0 + request.settled_parts, total.1 + request.narrowing)
  }

  totals.entry_list().max_by(entry => entry.value)?.key
}
