import ./helpers { range, whole }

fn cell(spans: [(Size, Size)]) -> Cell {
  Cell { spans: spans.map(((fewest, most)) => Span { fewest: whole(fewest), most: whole(most) }) }
}

test "a split cuts one group of one cell" {
  groups = [range(1, 2), range(3, 9)]
  splits = [
    Split { cell: 0, group: range(3, 9), count: whole(3) },
    Split { cell: 1, group: range(1, 2), count: whole(1) },
  ]
  expected: List<Cell> = [cell([(0, 1), (0, 2)]), cell([(0, 0), (3, 5)]), cell([(1, 1), (3, 5)])]
  expect split(cell([(0, 1), (0, 5)]), groups, splits) == expected
}

test "a split of something that isn't there is refused" {
  wrong = each(
    Split { cell: 1, group: range(1, 2), count: whole(1) },
    Split { cell: 0, group: range(1, 3), count: whole(1) },
    Split { cell: 0, group: range(3, 9), count: whole(1) },
    Split { cell: 0, group: range(1, 2), count: whole(0) },
    Split { cell: 0, group: range(1, 2), count: whole(2) },
  )
  expect split(cell([(0, 1), (2, 2)]), [range(1, 2), range(3, 9)], [wrong]) is none
}
