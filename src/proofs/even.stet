// Why a gap is never below its tangent plane. It's the Cauchy-Schwarz inequality.
part of even

spec fn dot(a: [Int], b: [Int]) -> Int {
  if a.is_empty() or b.is_empty() { return 0 }
  dot(a[..a.size - 1], b[..b.size - 1]) + a[a.size - 1] * b[b.size - 1]
}

proof fn weighted_sum_splits(weights: [Integer], a: [Int], b: [Int], factor: Int, base: Int) {
  require a.size == b.size, a.size <= weights.size
  require every i in 0..a.size { weights[i].value() == factor * a[i] + base }

  claim weighted_sum(weights, b, a.size) == factor * dot(a, b) + base * b.sum()
}

// The sum of (p b[i] - q a[i])^2, multiplied out, isn't negative.
proof fn differences_squared(a: [Int], b: [Int], p: Int, q: Int) {
  require a.size == b.size

  claim p * p * b.sum(x => x * x) - 2 * p * q * dot(a, b) + q * q * a.sum(x => x * x) >= 0

  if not a.is_empty() {
    last = a.size - 1
    differences_squared(a[..last], b[..last], p, q)
    prove (p * b[last] - q * a[last]) * (p * b[last] - q * a[last]) >= 0
  }
}

// The tangent plane at `at`, where it meets `sales`. `p` and `q` are their totals, with any dust.
spec fn tangent(gap: Gap, at: Sales, sales: Sales, p: Int, q: Int) -> Int {
  outside = gap.outside.value()
  gap.squares_weight.value() * dot(at.amounts, sales.amounts)
    + gap.market_weight.value() * ((p + outside * at.scale) * (q + outside * sales.scale))
    - gap.total_weight.value() * (p * q)
}

proof fn tangent_is_linear(
  gap: Gap,
  at: Sales,
  sales: Sales,
  p: Int,
  q: Int,
  pull: Int,
  base_slope: Int,
) {
  require pull == gap.market_weight.value() * (p + gap.outside.value() * at.scale)
  require base_slope == pull - gap.total_weight.value() * p

  claim tangent(gap, at, sales, p, q)
    == gap.squares_weight.value() * dot(at.amounts, sales.amounts)
      + base_slope * q
      + pull * gap.outside.value() * sales.scale
}

proof fn tangent_is_below(gap: Gap, at: Sales, sales: Sales, p: Int, q: Int) {
  require at.amounts.size == sales.amounts.size, p > 0, q >= 0
  require gap.at(p, at.squares(), at.scale) == 0, tangent(gap, at, sales, p, q) >= 0

  claim gap.at(q, sales.squares(), sales.scale) >= 0

  owners =
    p * p * sales.squares() - 2 * p * q * dot(at.amounts, sales.amounts) + q * q * at.squares()
  market = p * (q + gap.outside.value() * sales.scale) - q * (p + gap.outside.value() * at.scale)
  differences_squared(at.amounts, sales.amounts, p, q)
  mul_nonnegative(gap.squares_weight.value(), owners)
  mul_nonnegative(gap.market_weight.value(), market * market)
  prove p * p * gap.at(q, sales.squares(), sales.scale) + q * q * gap.at(p, at.squares(), at.scale)
    == gap.squares_weight.value() * owners
      + gap.market_weight.value() * (market * market)
      + 2 * (p * q * tangent(gap, at, sales, p, q))
}
