import ./helpers { between, exactly, fraction, range }
import ./hhi { Answer }

test "Python's own answers pass the check" {
  expect concentration([exactly(10), range(10, 30)], 10) == between(5000, 6250)
  expect concentration([range(0, 10), range(0, 30)], 10) == between(5000, 10_000)
  expect increase([exactly(30), exactly(20)], [range(0, 50)], 10) == between(1200, 4800)
}

fn concentration_answer(owners: [Range]) -> Answer {
  :ok(answer) = Hhi.concentration(owners, 10) else panic("Python answers")
  answer
}

fn increase_answer(parties: [Range], rivals: [Range]) -> Answer {
  :ok(answer) = Hhi.increase(parties, rivals, 10) else panic("Python answers")
  answer
}

// `answer_next` sets the operation's next result, so these tests can spoil one part of an answer.
test "a bound that leaves out possible sales, or is out of range, is refused" {
  owners = [exactly(10), range(10, 30)]
  wrong = each(
    between(5001, 6250),
    between(5000, 6249),
    between(6250, 5000),
    between(-1, 6250),
    between(5000, 10_001),
  )
  Hhi.concentration.answer_next(:ok(Answer { ..concentration_answer(owners), bound: wrong }))
  expect concentration(owners, 10) fails WrongAnswer {}
}

test "a wrong increase is refused" {
  (parties, rivals) = ([exactly(30), exactly(20)], [range(0, 50)])
  wrong = each(between(1201, 4800), between(1200, 4799))
  Hhi.increase.answer_next(:ok(Answer { ..increase_answer(parties, rivals), bound: wrong }))
  expect increase(parties, rivals, 10) fails WrongAnswer {}
}

test "exact figures need one value, and the right one" {
  owners = [exactly(10), exactly(10)]
  wrong = each(between(4999, 5001), between(4999, 4999))
  Hhi.concentration.answer_next(:ok(Answer { ..concentration_answer(owners), bound: wrong }))
  expect concentration(owners, 10) fails WrongAnswer {}
}

test "a least concentration that misses the inside of a range is refused" {
  // The index is 6250 at each end of the range, and 5000 where the two are equal.
  owners = [exactly(30), range(10, 90)]
  level = fraction(each(10, 30, 90))
  wrong = Answer { ..concentration_answer(owners), bound: between(6250, 6250), level }
  Hhi.concentration.answer_next(:ok(wrong))
  expect concentration(owners, 10) fails WrongAnswer {}
}

test "a greatest increase that misses the inside of a range is refused" {
  // The increase is 800 at each end of the range, and 1250 at 40.
  (parties, rivals) = ([exactly(10), range(10, 160)], [exactly(30)])
  level = fraction(each(10, 40, 160))
  wrong = Answer { ..increase_answer(parties, rivals), bound: between(800, 800), level }
  Hhi.increase.answer_next(:ok(wrong))
  expect increase(parties, rivals, 10) fails WrongAnswer {}
}
