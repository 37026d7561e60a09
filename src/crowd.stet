import big { Integer }
import ./range { Range }

// Owners who all have the same range. There may be billions, so only the claims ever list them.
pub data Crowd { sales: Range, size: Integer } where not size.negative

// Each owner's range, one crowd after another.
pub spec fn members(crowds: [Crowd]) -> [Range] {
  last = crowds.last() else return []
  members(crowds[..crowds.size - 1]) + repeated(last.sales, last.size.value())
}

pub spec fn repeated<T: Exact>(item: T, count: Int) -> [T] {
  claim result.size == max(count, 0)
  claim every i in 0..result.size { identical(result[i], item) }

  if count <= 0 { [] } else { repeated(item, count - 1) + [item] }
}
