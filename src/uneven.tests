import ./gap { concentration_over }
import ./helpers { crowd_of, exactly, fraction, range, whole }

// With n of the crowd at 20, the index is 10,000 (8 + 400 n) / (4 + 20 n)^2, which peaks at n = 1.
fn two_small_owners() -> List<Range> { [exactly(2), exactly(2)] }

fn billions() -> List<Crowd> { [crowd_of(5_000_000_000, range(0, 20))] }

test "one split covers a crowd of billions" {
  splits = [Split { cell: 0, group: range(0, 20), count: whole(1) }]
  greatest = concentration_over(fraction(21_250, 3))
  expect is_never_positive(greatest, two_small_owners(), billions(), splits)
  expect not is_never_positive(greatest, two_small_owners(), billions(), [])

  too_low = concentration_over(fraction(7083))
  expect not is_never_positive(too_low, two_small_owners(), billions(), splits)
}

test "a corner says how many of a crowd are at their highs" {
  greatest = concentration_over(fraction(21_250, 3))
  raised = each(-1, 0, 1, 2)
  expect is_zero_at_corner(
    greatest,
    two_small_owners(),
    billions(),
    [false, false],
    [whole(raised)],
  ) == (raised == 1)
}

test "a corner can't raise more owners than a crowd has" {
  three_alike = concentration_over(fraction(10_000, 3))
  size = each(2, 3)
  expect is_zero_at_corner(three_alike, [], [crowd_of(size, range(0, 7))], [], [whole(3)])
    == (size == 3)
}

test "an owner joins a crowd that has its range" {
  (groups, cell) = group_alike([range(0, 20), exactly(2)], billions())
  expect groups == [range(0, 20), exactly(2)]
  expect cell.spans.map(span => span.most) == [whole(5_000_000_001), whole(1)]
}
