import ./helpers { between, exactly, range }

test "Python's own answers pass the check" {
  expect concentration([exactly(10), range(10, 30)], 10) == between(5000, 6250)
  expect concentration([range(0, 10), range(0, 30)], 10) == between(5000, 10_000)
  expect increase([exactly(30), exactly(20)], [range(0, 50)], 10) == between(1200, 4800)
}

// `answer_next` sets the operation's next result, so these tests don't run the Python.
test "a bound that leaves out possible sales, or is out of range, is refused" {
  wrong = each(
    between(5001, 6250),
    between(5000, 6249),
    between(6250, 5000),
    between(-1, 6250),
    between(5000, 10_001),
  )
  Hhi.concentration.answer_next(:ok(wrong))
  expect concentration([exactly(10), range(10, 30)], 10) fails WrongAnswer {}
}

test "a wrong increase is refused" {
  Hhi.increase.answer_next(:ok(each(between(1201, 4800), between(1200, 4799))))
  expect increase([exactly(30), exactly(20)], [range(0, 50)], 10) fails WrongAnswer {}
}

test "exact figures need one value, and the right one" {
  Hhi.concentration.answer_next(:ok(each(between(4999, 5001), between(4999, 4999))))
  expect concentration([exactly(10), exactly(10)], 10) fails WrongAnswer {}
}
