// Why the others' sales by owner add up to their segments' totals, and have the leaders' squares.
part of tail

pub proof fn segments_add_up(unlisted: Unlisted, tails: [Tail]) {
  require unlisted.fit(tails)

  spec (others, scale) = (unlisted.by_owner(tails), unlisted.scale)
  claim tails.sum(tail => tail.total.low.value()) * scale <= others.total()
  claim others.total() <= tails.sum(tail => tail.total.high.value()) * scale
  claim tails.sum(tail => tail.one_at_least.value() * tail.one_at_least.value()) * (scale * scale)
    <= others.squares()

  if tails.last() is some(last) {
    earlier = tails[..tails.size - 1]
    segments_add_up(unlisted, earlier)
    prove unlisted.fit_one(last)

    one_more_segment(unlisted, earlier, last)
    least = last.one_at_least.value() * scale
    mul_nonnegative(
      unlisted.largest_in(last.segment) - least,
      unlisted.largest_in(last.segment) + least,
    )
  }
}

proof fn one_more_segment(unlisted: Unlisted, tails: [Tail], next: Tail) {
  require every seller in unlisted.sellers {
    seller.across(tails) >= 0 and seller.of(next.segment) >= 0
  }

  spec (before, after) = (unlisted.by_owner(tails), unlisted.by_owner(tails + [next]))
  spec largest = unlisted.largest_in(next.segment)
  claim after.total() == before.total() + unlisted.total_in(next.segment)
  claim after.squares() >= before.squares() + largest * largest

  decreases unlisted.sellers.size

  if unlisted.sellers.last() is some(last) {
    earlier = Unlisted { ..unlisted, sellers: unlisted.sellers[..unlisted.sellers.size - 1] }
    (had, sold) = (last.across(tails), last.of(next.segment))
    one_more_segment(earlier, tails, next)
    prove last.across(tails + [next]) == had + sold
    prove largest == max(earlier.largest_in(next.segment), sold)
    mul_nonnegative(had, sold)
  }
}
