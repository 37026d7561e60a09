import ./helpers { range }

fn cell(spans: [(Size, Size)]) -> Cell {
  Cell { spans: spans.map(((fewest, most)) => Span { fewest, most }) }
}

test "a split halves one group of one cell" {
  groups = [range(1, 2), range(3, 9)]
  splits = [Split { cell: 0, group: range(3, 9) }, Split { cell: 1, group: range(1, 2) }]
  expected: List<Cell> = [cell([(0, 1), (0, 2)]), cell([(0, 0), (3, 5)]), cell([(1, 1), (3, 5)])]
  expect split(cell([(0, 1), (0, 5)]), groups, splits) == expected
}

test "a split of something that isn't there is refused" {
  wrong = each(
    Split { cell: 1, group: range(1, 2) },
    Split { cell: 0, group: range(1, 3) },
    Split { cell: 0, group: range(3, 9) },
  )
  expect split(cell([(0, 1), (2, 2)]), [range(1, 2), range(3, 9)], [wrong]) is none
}
