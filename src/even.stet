// Checks the end of a bound that's reached when sales are even: the least concentration, or the
// greatest increase. Python names the point. If the gap is zero there, and its tangent plane there
// is nowhere negative within the ranges, then neither is the gap.
part proofs/even

import big { Integer }
import ./exact { Fraction }
import ./gap { Gap, Sums }
import ./measures { Sales }
import ./range { Range }

// At the point, each owner is as near to `level` as its range allows. `dust` adds to their total.
pub fn is_least_at(gap: Gap, owners: [Range], dust: Integer, level: Fraction) -> Bool {
  claim every sales: Sales {
    if result and sales.fit(owners) { gap.with_dust(sales, dust.value()) >= 0 }
  }

  claim if result { gap.reaches_zero(owners, dust.value()) }

  scale = level.denominator
  point = owners.map(owner => owner.nearest_to(level))
  listed = Sums.of(point)
  sums = Sums { ..listed, total: listed.total.add(dust.mul(scale)) }
  if dust.negative or sums.total.sign() <= 0 or not gap.is_zero_at(sums, scale) { return false }

  pull = gap.market_weight.mul(sums.total.add(gap.outside.mul(scale)))
  base_slope = pull.sub(gap.total_weight.mul(sums.total))
  slopes = point.map(amount => gap.squares_weight.mul(amount).add(base_slope))
  least = least_weighted_sum(owners, slopes).add(base_slope.mul(dust))
  if least.add(pull.mul(gap.outside)).negative { return false }

  spec at = Sales { amounts: point.map(amount => amount.value()), scale: scale.value() }
  prove at.total() + dust.value() * at.scale == sums.total.value()
    and at.squares() == sums.squares.value()
  prove gap.is_met_by(at, owners, dust.value())
  prove every sales: Sales {
    if sales.fit(owners) { gap.with_dust(sales, dust.value()) >= 0 }
  } by {
    weighted_sum_splits(
      slopes,
      at.amounts,
      sales.amounts,
      gap.squares_weight.value(),
      base_slope.value(),
    )
    measures.total_is_in_range(sales, owners)
    mul_nonnegative(least.value() + pull.value() * gap.outside.value(), sales.scale)
    total = sales.total() + dust.value() * sales.scale
    tangent_is_linear(gap, at, sales, sums.total.value(), total, pull.value(), base_slope.value())
    prove tangent(gap, at, sales, sums.total.value(), total) >= 0
    prove sums.total.value() > 0
    tangent_is_below(gap, at, sales, sums.total.value(), total)
  }

  true
}

fn least_weighted_sum(owners: [Range], weights: [Integer]) -> Integer {
  require weights.size == owners.size

  claim every sales: Sales {
    if sales.fit(owners) {
      result.value() * sales.scale <= weighted_sum(weights, sales.amounts, owners.size)
    }
  }

  var least = Integer.from_int(0)
  for at, owner in owners {
    invariant every sales: Sales {
      if sales.fit(owners) {
        least.value() * sales.scale <= weighted_sum(weights, sales.amounts, at)
      }
    }

    weight = weights[at]
    term = if weight.negative { weight.mul(owner.high) } else { weight.mul(owner.low) }
    prove every sales: Sales {
      if sales.fit(owners) {
        term.value() * sales.scale <= weight.value() * sales.amounts[at]
      }
    }

    least = least.add(term)
  }

  least
}

spec fn weighted_sum(weights: [Integer], amounts: [Int], count: Int) -> Int {
  if count <= 0 or count > weights.size or count > amounts.size { return 0 }
  weighted_sum(weights, amounts, count - 1) + weights[count - 1].value() * amounts[count - 1]
}
