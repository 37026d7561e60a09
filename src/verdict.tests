import ./helpers { between }

fn threshold(concentration: Str, increase: Str) -> Threshold {
  Threshold {
    concentration_above: Amount.read(concentration),
    increase_above: Amount.read(increase),
  }
}

fn decide_one(after: Bound, increase: Bound) -> Verdict {
  decide(Effect { after, increase }, [threshold("1800", "100")])
}

test "a merger is flagged only if it's surely above both limits" {
  expect decide_one(between(1801, 2500), between(101, 300)) == :flagged
  expect decide_one(between(1700, 2500), between(101, 300)) == :unresolved
  expect decide_one(between(1801, 2500), between(50, 300)) == :unresolved
}

test "staying under either limit clears a merger" {
  expect decide_one(between(900, 1799), between(500, 600)) == :clear
  expect decide_one(between(5000, 6000), between(0, 99)) == :clear
}

test "a value that equals a limit isn't above it" {
  expect decide_one(between(1800, 1800), between(500, 500)) == :clear
  expect decide_one(between(2000, 2000), between(100, 100)) == :clear
  expect decide_one(between(1800, 1801), between(500, 500)) == :unresolved
}

test "any one threshold can flag a merger, and a missing limit is no condition" {
  effect = Effect { after: between(1500, 2100), increase: between(260, 300) }
  expect decide(effect, [threshold("2000", "150"), threshold("1000", "250")]) == :flagged
  expect decide(effect, [threshold("", "259.99")]) == :flagged
  expect decide(effect, [threshold("2000", "")]) == :unresolved
}
