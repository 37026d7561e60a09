import big { Integer }
import ./range { Range }

// Owners who all have the same range. There may be billions, so only the claims ever list them.
pub data Crowd { sales: Range, size: Integer } where not size.negative

// Each owner's range, one crowd after another.
pub spec fn members(crowds: [Crowd]) -> [Range] {
  last = crowds.last() else return []
  members(crowds[..crowds.size - 1]) + repeated(last.sales, last.size.value())
}

pub spec fn repeated<T: Exact>(item: T, count: Int) -> [T] {
  claim result.size == max(count, 0)
  claim every i in 0..result.size { identical(result[i], item) }

  if count <= 0 { [] } else { repeated(item, count - 1) + [item] }
}

// One more crowd adds its size to the count of its range, and to the sums at the lows.
pub proof fn one_more(owners: [Range], crowds: [Crowd], at: Int) {
  require 0 <= at < crowds.size

  spec before = owners + members(crowds[..at])
  spec after = owners + members(crowds[..at + 1])
  spec (sales, size) = (crowds[at].sales, crowds[at].size.value())
  claim after == before + repeated(sales, size)
  claim every range: Range {
    after.count_of(range) == before.count_of(range) + if range == sales { size } else { 0 }
  }

  claim after.sum(owner => owner.low.value())
    == before.sum(owner => owner.low.value()) + size * sales.low.value()
  claim after.sum(owner => owner.low.value() * owner.low.value())
    == before.sum(owner => owner.low.value() * owner.low.value())
      + size * (sales.low.value() * sales.low.value())

  repeated_ranges(sales, size)
}

proof fn repeated_ranges(sales: Range, size: Int) {
  require size >= 0

  spec all = repeated(sales, size)
  claim every range: Range {
    all.count_of(range) == if range == sales { size } else { 0 }
  }

  claim all.sum(owner => owner.low.value()) == size * sales.low.value()
  claim all.sum(owner => owner.low.value() * owner.low.value())
    == size * (sales.low.value() * sales.low.value())

  if size > 0 { repeated_ranges(sales, size - 1) }
}
