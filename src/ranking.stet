// The order of requests, in one market and across all of them.
import big { Integer }
import ./missing { Missing }
import ./requests { Request }
import ./screening { Finding }
import ./tail { Tail }

// Where each segment's entry is in the case's `others`.
type Positions = Map<Text, Int>

fn comes_before(a: Request, b: Request, positions: Positions) -> Bool {
  if a.settled_tenths != b.settled_tenths { return a.settled_tenths > b.settled_tenths }
  if a.narrowing != b.narrowing { return a.narrowing > b.narrowing }

  // In a full tie, listed firms come first, then totals and largest, and then each of the others.
  match (a.figure, b.figure) {
    (:listed(_), :listed(_)) => false  // They stay in the order in which they were requested.
    (:listed(_), _) => true
    (_, :listed(_)) => false
    (:others(first, :total), :others(second, :largest)) if first == second => true
    (:others(first, _), :others(second, _)) => positions[first.segment] < positions[second.segment]
    (:others(_, _), :each_of(_)) => true
    (:each_of(_), :others(_, _)) => false
    (:each_of(first), :each_of(second)) => {
      by_weight = weight(first).compare(weight(second))
      if by_weight != 0 {
        by_weight > 0
      } else {
        positions[first.segment] < positions[second.segment]
      }
    }
  }
}

// However a tail is divided, its owners' squares add up to at most its total times its largest.
fn weight(tail: Tail) -> Integer { tail.total.high.mul(tail.range_of(:largest).high) }

fn positions_of(tails: [Tail]) -> Positions {
  var positions = Positions()
  for at, tail in tails { positions[tail.segment] = at }
  positions
}

// `tails` has each one that a request names, in the order of their entries.
pub fn best_first(take requests: List<Request>, tails: [Tail]) -> List<Request> {
  claim is_permutation(result, old requests)

  positions = positions_of(tails)
  requests.sort_with((a, b) => comes_before(a, b, positions))
  requests
}

// Returns none if every market is settled. A market whose outcome is foregone would score highly
// for a figure that can't change anything, so it counts only if no other is left.
pub fn most_worth_requesting(findings: [Finding], tails: [Tail]) -> Missing? {
  in_doubt = findings.filter(finding => not finding.requests.any(request => request.is_foregone()))
  best_across_markets(in_doubt.flat_map(finding => finding.requests), tails)
    else best_across_markets(findings.flat_map(finding => finding.requests), tails)
}

// Each figure's requests are added up, and ranked as one.
pub fn best_across_markets(requests: [Request], tails: [Tail]) -> Missing? {
  var totals = Map<Missing, Request>()
  for request in requests {
    edit total = totals.get_or_insert_by(request.figure, () => Request(request.figure))
    total.settled_tenths += request.settled_tenths
    total.narrowing += request.narrowing
  }

  best_first(totals.values(), tails).first()?.figure
}
