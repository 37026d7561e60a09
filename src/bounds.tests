import ./helpers { between, exactly, fraction, range }
import ./hhi { Answer }

test "Python's own answers pass the check" {
  expect concentration([exactly(10), range(10, 30)], 10) == between(5000, 6250)
  expect concentration([range(0, 10), range(0, 30)], 10) == between(5000, 10_000)
  expect increase([exactly(30), exactly(20)], [range(0, 50)], 10) == between(1200, 4800)
}

fn concentration_answer(owners: [Range]) -> Answer {
  :ok(answer) = Hhi.concentration(owners, 10) else panic("Python answers")
  answer
}

fn increase_answer(parties: [Range], rivals: [Range]) -> Answer {
  :ok(answer) = Hhi.increase(parties, rivals, 10) else panic("Python answers")
  answer
}

// `answer_next` sets the operation's next result, so these tests can spoil one part of an answer.
test "a bound that leaves out possible sales, or is out of range, is refused" {
  owners = [exactly(10), range(10, 30)]
  wrong = each(
    between(5001, 6250),
    between(5000, 6249),
    between(6250, 5000),
    between(-1, 6250),
    between(5000, 10_001),
  )
  Hhi.concentration.answer_next(:ok(Answer { ..concentration_answer(owners), bound: wrong }))
  expect concentration(owners, 10) fails WrongAnswer {}
}

test "a wrong increase is refused" {
  (parties, rivals) = ([exactly(30), exactly(20)], [range(0, 50)])
  wrong = each(between(1201, 4800), between(1200, 4799))
  Hhi.increase.answer_next(:ok(Answer { ..increase_answer(parties, rivals), bound: wrong }))
  expect increase(parties, rivals, 10) fails WrongAnswer {}
}

test "exact figures need one value, and the right one" {
  owners = [exactly(10), exactly(10)]
  wrong = each(between(4999, 5001), between(4999, 4999))
  Hhi.concentration.answer_next(:ok(Answer { ..concentration_answer(owners), bound: wrong }))
  expect concentration(owners, 10) fails WrongAnswer {}
}

test "a least concentration that misses the inside of a range is refused" {
  // The index is 6250 at each end of the range, and 5000 where the two are equal.
  owners = [exactly(30), range(10, 90)]
  level = fraction(each(10, 30, 90))
  wrong = Answer { ..concentration_answer(owners), bound: between(6250, 6250), level }
  Hhi.concentration.answer_next(:ok(wrong))
  expect concentration(owners, 10) fails WrongAnswer {}
}

test "a greatest increase that misses the inside of a range is refused" {
  // The increase is 800 at each end of the range, and 1250 at 40.
  (parties, rivals) = ([exactly(10), range(10, 160)], [exactly(30)])
  level = fraction(each(10, 40, 160))
  wrong = Answer { ..increase_answer(parties, rivals), bound: between(800, 800), level }
  Hhi.increase.answer_next(:ok(wrong))
  expect increase(parties, rivals, 10) fails WrongAnswer {}
}

test "a greatest concentration that misses a corner is refused, whatever the splits" {
  // The index is 5000 with both at their lows or their highs, and 6250 with one at each.
  owners = [range(10, 30), range(10, 30)]
  right = concentration_answer(owners)
  splits = copy right.splits[..each(0..right.splits.size + 1)]
  Hhi.concentration.answer_next(:ok(Answer {
    ..right,
    bound: between(5000, each(5000, 6249)),
    splits,
  }))

  expect concentration(owners, 10) fails WrongAnswer {}
}

test "a least increase that misses a corner is refused" {
  // The increase is 5000 with both at their lows or their highs, and 3750 with one at each.
  parties = [range(10, 30), range(10, 30)]
  wrong = between(each(3751, 5000), 5000)
  Hhi.increase.answer_next(:ok(Answer { ..increase_answer(parties, []), bound: wrong }))
  expect increase(parties, [], 10) fails WrongAnswer {}
}

test "a true bound is refused without the splits that show it" {
  owners = [range(10, 30), range(10, 30)]
  Hhi.concentration.answer_next(:ok(Answer { ..concentration_answer(owners), splits: [] }))
  expect concentration(owners, 10) fails WrongAnswer {}
}

test "a concentration that's called tight is refused if an end isn't reached" {
  owners = [exactly(10), range(10, 30)]
  wider = each(between(4999, 6250), between(5000, 6251), between(5000, 10_000))
  Hhi.concentration.answer_next(:ok(Answer { ..concentration_answer(owners), bound: wider }))
  expect concentration(owners, 10) fails WrongAnswer {}
}

test "an increase that's called tight is refused if an end isn't reached" {
  (parties, rivals) = ([exactly(30), exactly(20)], [range(0, 50)])
  wider = each(between(1199, 4800), between(0, 4800), between(1200, 4801))
  Hhi.increase.answer_next(:ok(Answer { ..increase_answer(parties, rivals), bound: wider }))
  expect increase(parties, rivals, 10) fails WrongAnswer {}
}

test "an empty market doesn't count as reaching an end" {
  owners = [range(0, 10), range(0, 30)]
  wrong = Answer { ..concentration_answer(owners), is_raised: [false, false] }
  Hhi.concentration.answer_next(:ok(wrong))
  expect concentration(owners, 10) fails WrongAnswer {}
}

// With so few values, owners are often alike, tied, exact or at zero.
type Small = Int where 0 <= it <= 4
type Owners = List<(Small, Small)> where it.size <= 7

// The proofs would allow a check that refused everything.
test "no answer of Python's is refused, however early the search stops" (drawn: Owners) {
  owners = drawn.map(((low, width)) => range(low, low + width))
  if owners.all(owner => owner.high.is_zero()) { return }
  for max_splits in [0, 1, 3, 1000] {
    expect concentration(owners, max_splits) succeeds
    for party_count in 0..=owners.size {
      expect increase(owners[..party_count], owners[party_count..], max_splits) succeeds
    }
  }
}
