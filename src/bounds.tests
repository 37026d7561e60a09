import ./crowd { Crowd }
import ./helpers { between, crowd_of, exactly, fraction, nobody, range, whole }
import ./hhi { Answer }

test "Python's own answers pass the check" {
  expect concentration([exactly(10), range(10, 30)], nobody(), 10) == between(5000, 6250)
  expect concentration([range(0, 10), range(0, 30)], nobody(), 10) == between(5000, 10_000)
  expect increase([exactly(30), exactly(20)], [range(0, 50)], 10) == between(1200, 4800)
}

fn concentration_answer(owners: [Range], others: Extremes = nobody()) -> Answer {
  :ok(answer) = Hhi.concentration(owners, others, 10) else panic("Python answers")
  answer
}

fn increase_answer(parties: [Range], rivals: [Range]) -> Answer {
  :ok(answer) = Hhi.increase(parties, rivals, 10) else panic("Python answers")
  answer
}

// `answer_next` sets the operation's next result, so these tests can spoil one part of an answer.
test "a bound that leaves out possible sales, or is out of range, is refused" {
  owners = [exactly(10), range(10, 30)]
  wrong = each(
    between(5001, 6250),
    between(5000, 6249),
    between(6250, 5000),
    between(-1, 6250),
    between(5000, 10_001),
  )
  Hhi.concentration.answer_next(:ok(Answer { ..concentration_answer(owners), bound: wrong }))
  expect concentration(owners, nobody(), 10) fails WrongAnswer {}
}

test "a wrong increase is refused" {
  (parties, rivals) = ([exactly(30), exactly(20)], [range(0, 50)])
  wrong = each(between(1201, 4800), between(1200, 4799))
  Hhi.increase.answer_next(:ok(Answer { ..increase_answer(parties, rivals), bound: wrong }))
  expect increase(parties, rivals, 10) fails WrongAnswer {}
}

test "exact figures need one value, and the right one" {
  owners = [exactly(10), exactly(10)]
  wrong = each(between(4999, 5001), between(4999, 4999))
  Hhi.concentration.answer_next(:ok(Answer { ..concentration_answer(owners), bound: wrong }))
  expect concentration(owners, nobody(), 10) fails WrongAnswer {}
}

test "a least concentration that misses the inside of a range is refused" {
  // The index is 6250 at each end of the range, and 5000 where the two are equal.
  owners = [exactly(30), range(10, 90)]
  level = fraction(each(10, 30, 90))
  wrong = Answer { ..concentration_answer(owners), bound: between(6250, 6250), level }
  Hhi.concentration.answer_next(:ok(wrong))
  expect concentration(owners, nobody(), 10) fails WrongAnswer {}
}

test "a greatest increase that misses the inside of a range is refused" {
  // The increase is 800 at each end of the range, and 1250 at 40.
  (parties, rivals) = ([exactly(10), range(10, 160)], [exactly(30)])
  level = fraction(each(10, 40, 160))
  wrong = Answer { ..increase_answer(parties, rivals), bound: between(800, 800), level }
  Hhi.increase.answer_next(:ok(wrong))
  expect increase(parties, rivals, 10) fails WrongAnswer {}
}

test "a greatest concentration that misses a corner is refused, whatever the splits" {
  // The index is 5000 with both at their lows or their highs, and 6250 with one at each.
  owners = [range(10, 30), range(10, 30)]
  right = concentration_answer(owners)
  splits = copy right.splits[..each(0..right.splits.size + 1)]
  Hhi.concentration.answer_next(:ok(Answer {
    ..right,
    bound: between(5000, each(5000, 6249)),
    splits,
  }))

  expect concentration(owners, nobody(), 10) fails WrongAnswer {}
}

test "a least increase that misses a corner is refused" {
  // The increase is 5000 with both at their lows or their highs, and 3750 with one at each.
  parties = [range(10, 30), range(10, 30)]
  wrong = between(each(3751, 5000), 5000)
  Hhi.increase.answer_next(:ok(Answer { ..increase_answer(parties, []), bound: wrong }))
  expect increase(parties, [], 10) fails WrongAnswer {}
}

test "a true bound is refused without the splits that show it" {
  owners = [range(10, 30), range(10, 30)]
  Hhi.concentration.answer_next(:ok(Answer { ..concentration_answer(owners), splits: [] }))
  expect concentration(owners, nobody(), 10) fails WrongAnswer {}
}

test "a concentration that's called tight is refused if an end isn't reached" {
  owners = [exactly(10), range(10, 30)]
  wider = each(between(4999, 6250), between(5000, 6251), between(5000, 10_000))
  Hhi.concentration.answer_next(:ok(Answer { ..concentration_answer(owners), bound: wider }))
  expect concentration(owners, nobody(), 10) fails WrongAnswer {}
}

test "an increase that's called tight is refused if an end isn't reached" {
  (parties, rivals) = ([exactly(30), exactly(20)], [range(0, 50)])
  wider = each(between(1199, 4800), between(0, 4800), between(1200, 4801))
  Hhi.increase.answer_next(:ok(Answer { ..increase_answer(parties, rivals), bound: wider }))
  expect increase(parties, rivals, 10) fails WrongAnswer {}
}

test "an empty market doesn't count as reaching an end" {
  owners = [range(0, 10), range(0, 30)]
  wrong = Answer { ..concentration_answer(owners), is_raised: [false, false] }
  Hhi.concentration.answer_next(:ok(wrong))
  expect concentration(owners, nobody(), 10) fails WrongAnswer {}
}

// The others sell 40, and none of them more than 20.
fn two_at_most() -> Extremes {
  Extremes { leaders: [], dust: whole(40), crowds: [crowd_of(2, exactly(20))] }
}

test "an exact total of the others leaves a range, and each of its ends is checked" {
  owners = [exactly(60)]
  expect concentration(owners, two_at_most(), 10) == between(3600, 4400)

  wrong = each(between(3601, 4400), between(3599, 4400), between(3600, 4399), between(3600, 4401))
  right = concentration_answer(owners, two_at_most())
  Hhi.concentration.answer_next(:ok(Answer { ..right, bound: wrong }))
  expect concentration(owners, two_at_most(), 10) fails WrongAnswer {}
}

test "a leader among the others raises the low end" {
  others = Extremes { ..two_at_most(), leaders: [exactly(10)], dust: whole(30) }
  expect concentration([exactly(60)], others, 10) == between(3700, 4400)
}

test "with nobody listed, the index can be anywhere from nothing to a monopoly" {
  others = Extremes { leaders: [], dust: whole(900), crowds: [crowd_of(90, range(0, 10))] }
  expect concentration([], others, 0) == between(0, 10_000)
}

test "a crowd takes one split, however large it is" {
  size = whole(10).pow(each(1, 9, 400))
  others = Extremes {
    leaders: [],
    dust: size.mul_int(20),
    crowds: [Crowd { sales: range(0, 20), size }],
  }

  bound = concentration([exactly(2), exactly(2)], others, 1)
  expect bound.is_tight and bound.high == fraction(21_250, 3)
}

// With so few values, owners are often alike, tied, exact or at zero.
type Small = Int where 0 <= it <= 4
type Owners = List<(Small, Small)> where it.size <= 7

// The proofs would allow a check that refused everything.
test "no answer of Python's is refused, however early the search stops" (drawn: Owners) {
  owners = drawn.map(((low, width)) => range(low, low + width))
  if owners.all(owner => owner.high.is_zero()) { return }
  for max_splits in [0, 1, 3, 1000] {
    expect concentration(owners, nobody(), max_splits) succeeds
    for party_count in 0..=owners.size {
      expect increase(owners[..party_count], owners[party_count..], max_splits) succeeds
    }
  }
}

type Crowds = List<(Small, Small, Small)> where it.size <= 3

test "a crowd has the same high end as its members do when they're listed" (
  drawn: Owners,
  drawn_crowds: Crowds,
) {
  owners = drawn.map(((low, width)) => range(low, low + width))
  crowds = drawn_crowds.map(((size, low, width)) => crowd_of(size + 1, range(low, low + width)))
  listed = owners
    + drawn_crowds.flat_map(((size, low, width)) => List.filled(size + 1, range(low, low + width)))
  if listed.all(owner => owner.high.is_zero()) { return }

  others = Extremes { leaders: [], dust: Range.sum_of(listed[owners.size..]).high, crowds }
  for max_splits in [0, 1, 3] { expect concentration(owners, others, max_splits) succeeds }
  bound = concentration(owners, others, 1000)
  expect bound.is_tight and bound.high == concentration(listed, nobody(), 1000).high
}
