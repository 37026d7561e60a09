// What's known of the owners that a case doesn't list, and what the claims mean by their sales.
part proofs/tail

import big { Integer }
import ./measures { Sales }
import ./range { Range }

// Any number of unlisted owners share `total` in one segment. The largest of them sells from
// `one_at_least` to `each_at_most` there.
pub data Tail { segment: Text, total: Range, each_at_most: Integer, one_at_least: Integer }
  where each_at_most.sign() > 0
    and not one_at_least.negative
    and one_at_least.compare(total.low) <= 0
    and one_at_least.compare(each_at_most) <= 0

// What can be asked about a tail: its total, or the sales of its largest owner.
pub type Question = total | largest

pub fn Tail.range_of(self, question: Question) -> Range {
  // The true answer is in the range, so one of its parts will have it.
  claim every unlisted: Unlisted {
    if unlisted.scale > 0 and unlisted.fit_one(self) {
      result.allows(unlisted.answer(question, @segment), unlisted.scale)
    }
  }

  match question {
    :total => @total
    :largest => Range {
      low: @one_at_least,
      high: if @each_at_most.compare(@total.high) < 0 { @each_at_most } else { @total.high },
    }
  }
}

// Returns what's known once the answer is in `part`, which is a part of the question's range.
pub fn Tail.given(self, question: Question, part: Range) -> Tail {
  claim result.segment == @segment
  claim every unlisted: Unlisted {
    if unlisted.scale > 0
        and unlisted.fit_one(self)
        and part.allows(unlisted.answer(question, @segment), unlisted.scale) {
      unlisted.fit_one(result)
    }
  }

  match question {
    :total => Tail { ..self, total: part }
    :largest => Tail {
      segment: @segment,
      total: @total.at_least(part.low),
      each_at_most: part.high,
      one_at_least: part.low,
    }
  }
}

pub fn total_of(tails: [Tail]) -> Range {
  claim every others: Sales {
    if is_division(others, tails) { result.allows(others.total(), others.scale) }
  }

  claim result.high.value() == tails.sum(tail => tail.total.high.value())
  claim if sell_nothing(tails) { result.is_exact() and result.high.is_zero() }

  total = Range.sum_of(tails.map(tail => tail.total))
  prove every unlisted: Unlisted {
    if unlisted.fit(tails) {
      total.allows(unlisted.by_owner(tails).total(), unlisted.scale)
    }
  } by {
    segments_add_up(unlisted, tails)
  }

  total
}

// Only then can a market be exact, since any other total can be divided in many ways.
pub spec fn sell_nothing(tails: [Tail]) -> Bool {
  every tail in tails { tail.total.high.value() == 0 }
}

// What one unlisted owner really sells in each segment.
pub spec data Seller { sales: SpecMap<Text, Integer> }

pub spec fn Seller.of(self, segment: Text) -> Int {
  if @sales.get(segment) is some(amount) { amount.value() } else { 0 }
}

// All of the unlisted owners. Their sales are divided by `scale`, so they needn't be whole.
pub spec data Unlisted { sellers: List<Seller>, scale: Int }

pub spec fn Unlisted.total_in(self, segment: Text) -> Int {
  @sellers.sum(seller => seller.of(segment))
}

pub spec fn Unlisted.largest_in(self, segment: Text) -> Int { largest_among(@sellers, segment) }

pub spec fn Unlisted.answer(self, question: Question, segment: Text) -> Int {
  match question {
    :total => @total_in(segment)
    :largest => @largest_in(segment)
  }
}

pub spec fn largest_among(sellers: [Seller], segment: Text) -> Int {
  claim result >= 0 and every seller in sellers { seller.of(segment) <= result }
  claim result == 0 or any seller in sellers { seller.of(segment) == result }

  last = sellers.last() else return 0
  max(largest_among(sellers[..sellers.size - 1], segment), last.of(segment))
}

pub spec fn Unlisted.fit(self, tails: [Tail]) -> Bool {
  @scale > 0 and every tail in tails { @fit_one(tail) }
}

pub spec fn Unlisted.fit_one(self, tail: Tail) -> Bool {
  tail.total.allows(@total_in(tail.segment), @scale)
    and tail.one_at_least.value() * @scale <= @largest_in(tail.segment)
    and @largest_in(tail.segment) <= tail.each_at_most.value() * @scale
    and every seller in @sellers { seller.of(tail.segment) >= 0 }
}

// In a market that joins these tails' segments, each owner counts once.
pub spec fn Unlisted.by_owner(self, tails: [Tail]) -> Sales {
  Sales { amounts: @sellers.map(seller => seller.across(tails)), scale: @scale }
}

pub spec fn Seller.across(self, tails: [Tail]) -> Int { tails.sum(tail => @of(tail.segment)) }

// It's one of the ways in which the tails' sales could be divided among owners.
pub spec fn is_division(others: Sales, tails: [Tail]) -> Bool {
  any unlisted: Unlisted { unlisted.fit(tails) and unlisted.by_owner(tails) == others }
}
