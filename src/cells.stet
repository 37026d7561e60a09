// Repeats the splits of Python's search, to be sure that its cells leave no corner out.
//
// At a corner of the ranges, each owner is at its low or its high. Owners with the same range are
// interchangeable, so they're taken as a group, and only the number at the high end matters.
import big { Integer }
import ./hhi { Split }
import ./range { Range }

// In a cell, from `fewest` to `most` of a group's owners are at their highs.
pub data Span { fewest: Integer, most: Integer }

// A cell has a span for each group.
pub data Cell { spans: List<Span> }

// How many of each group's owners are at their highs.
pub spec data Counts { raised: List<Int> }

pub spec fn Cell.has(self, counts: Counts) -> Bool {
  @spans.size == counts.raised.size and every i in 0..@spans.size {
    @spans[i].fewest.value() <= counts.raised[i] <= @spans[i].most.value()
  }
}

// Returns none if a split names a cell, a group or a count that isn't there.
pub fn split(whole: Cell, groups: [Range], splits: [Split]) -> List<Cell>? {
  claim every counts: Counts {
    if result is some(cells) and whole.has(counts) {
      any cell in cells { cell.has(counts) }
    }
  }

  var cells: List<Cell> = [whole]
  for each_split in splits {
    group = try groups.find(each_split.group)
    (fewer, more) = try (try cells.get(each_split.cell)).cut(group, each_split.count)
    cells[each_split.cell] = fewer
    cells.push(more)
  }

  cells
}

fn Cell.cut(self, group: Size, count: Integer) -> (Cell, Cell)? {
  claim every counts: Counts {
    if result is some((fewer, more)) and @has(counts) { fewer.has(counts) or more.has(counts) }
  }

  span = try @spans.get(group)
  middle = span.fewest.add(count)
  if count.sign() <= 0 or middle.compare(span.most) > 0 { return none }
  var fewer = copy self, more = copy self
  fewer.spans[group].most = middle.sub_int(1)
  more.spans[group].fewest = middle
  (fewer, more)
}
