// What follows from there being one range for each owner.
part of market

proof fn exact_figures_add_up(ranges: [Range], figures: [Figure]) {
  require is_by_owner(ranges, figures)

  claim if every figure in figures { figure.sales.low.value() == figure.sales.high.value() } {
    every range in ranges { range.low.value() == range.high.value() }
  }
}

proof fn owners_add_up(ranges: [Range], figures: [Figure]) {
  require is_by_owner(ranges, figures)

  claim adds_up(ranges, figures)

  prove every figure in figures { owners_of(figures).count_of(figure.owner) == 1 }

  figures_count_with_owners(ranges, figures, owners_of(figures))
}

// A figure is counted as often as its owner is.
proof fn figures_count_with_owners(ranges: [Range], figures: [Figure], owners: [Text]) {
  require ranges.size == owners.size
  require every i in 0..ranges.size { is_sum_for(ranges[i], figures, owners[i]) }

  claim ranges.sum(sales => sales.low.value())
    == figures.sum(figure => owners.count_of(figure.owner) * figure.sales.low.value())
  claim ranges.sum(sales => sales.high.value())
    == figures.sum(figure => owners.count_of(figure.owner) * figure.sales.high.value())

  if not owners.is_empty() {
    figures_count_with_owners(ranges[..ranges.size - 1], figures, owners[..owners.size - 1])
  }
}
