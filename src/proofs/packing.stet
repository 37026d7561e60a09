// Why the layers add up to each place's range, and why no division has more squares than a packed
// one.
part of packing

spec fn low_of(layers: [Layer], place: Place) -> Int {
  layers.sum(layer => if place.index < layer.count.value() { layer.low.value() } else { 0 })
}

spec fn high_of(layers: [Layer], place: Place) -> Int {
  layers.sum(layer => if place.index < layer.count.value() { layer.high.value() } else { 0 })
}

spec fn are_layers_of(layers: [Layer], tails: [Tail]) -> Bool {
  every place: Place {
    if place.index >= 0 {
      low_of(layers, place) == low_at(tails, place)
        and high_of(layers, place) == high_at(tails, place)
    }
  }
}

spec fn is_stack_of(places: [Range], layers: [Layer]) -> Bool {
  every index in 0..places.size {
    places[index].low.value() == low_of(layers, Place { index })
      and places[index].high.value() == high_of(layers, Place { index })
  }
}

spec fn are_shortest_first(layers: [Layer]) -> Bool {
  every j in 0..layers.size {
    every i in 0..j { layers[i].count.value() <= layers[j].count.value() }
  }
}

spec fn end_by(layers: [Layer], count: Int) -> Bool {
  every layer in layers {
    layer.count.value() <= count or (layer.low.value() == 0 and layer.high.value() == 0)
  }
}

// The quotient counts the full places, and the next one has the remainder.
spec fn divides_as(total: Integer, limit: Int, division: big.Division, place: Place) -> Bool {
  full = division.quotient.value()
  share(total.value(), limit, place)
    == if place.index < full {
      limit
    } else if place.index == full {
      division.remainder.value()
    } else {
      0
    }
}

proof fn share_by_division(total: Integer, limit: Int, division: big.Division, place: Place) {
  spec (full, remainder) = (division.quotient.value(), division.remainder.value())

  require total.value() == full * limit + remainder, 0 <= remainder < limit

  claim divides_as(total, limit, division, place)
}

proof fn layers_join(layers: [Layer], more: [Layer], tails: [Tail], next: Tail) {
  require are_layers_of(layers, tails), are_layers_of(more, [next])

  claim are_layers_of(layers + more, tails + [next])
}

proof fn order_is_ignored(layers: [Layer], sorted: [Layer], tails: [Tail]) {
  require are_layers_of(layers, tails), is_permutation(sorted, layers)

  claim are_layers_of(sorted, tails)
}

proof fn ended_layers_add_nothing(layers: [Layer], place: Place) {
  require end_by(layers, place.index)

  claim low_of(layers, place) == 0 and high_of(layers, place) == 0
}

proof fn longer_layers_add_all(layers: [Layer], place: Place) {
  require every layer in layers { place.index < layer.count.value() }

  claim low_of(layers, place) == layers.sum(layer => layer.low.value())
  claim high_of(layers, place) == layers.sum(layer => layer.high.value())
}

// The places up to the end of the layer at `at` have just that layer and the later ones.
proof fn crowd_is_stacked(stacked: [Crowd], next: Crowd, layers: [Layer], at: Int) {
  spec placed = members(stacked).size

  require 0 <= at < layers.size, are_shortest_first(layers), end_by(layers[..at], placed)
  require is_stack_of(members(stacked), layers)
  require placed + next.size.value() == layers[at].count.value()
  require next.sales.low.value() == layers[at..].sum(layer => layer.low.value())
  require next.sales.high.value() == layers[at..].sum(layer => layer.high.value())

  claim is_stack_of(members(stacked + [next]), layers)
  claim members(stacked + [next]).size == layers[at].count.value()

  prove members(stacked + [next])
    == members(stacked) + crowd.repeated(next.sales, next.size.value())
  prove every index in placed..layers[at].count.value() {
    next.sales.low.value() == low_of(layers, Place { index })
      and next.sales.high.value() == high_of(layers, Place { index })
  } by {
    longer_layers_add_all(layers[at..], Place { index })
  }
}

proof fn stack_is_line(places: [Range], layers: [Layer], tails: [Tail]) {
  require are_layers_of(layers, tails), is_stack_of(places, layers), end_by(layers, places.size)

  claim is_line(places, tails)

  ended_layers_add_nothing(layers, Place { index: places.size })
}

// What a place has once these owners' sales are packed.
spec fn packed_at(unlisted: Unlisted, tails: [Tail], place: Place) -> Int {
  tails.sum(
    each => share(
      unlisted.total_in(each.segment),
      each.each_at_most.value() * unlisted.scale,
      place,
    )
  )
}

// One more owner's sales are poured in from the front, and this much of them gets as far as
// `place`.
spec fn carried_to(unlisted: Unlisted, seller: Seller, tails: [Tail], place: Place) -> Int {
  tails.sum(
    each => carry(
      unlisted.total_in(each.segment),
      seller.of(each.segment),
      each.each_at_most.value() * unlisted.scale,
      place,
    )
  )
}

spec fn carry(total: Int, sold: Int, limit: Int, place: Place) -> Int {
  max(0, min(total + sold - place.index * limit, sold))
}

spec fn is_within_limits(seller: Seller, tails: [Tail], scale: Int) -> Bool {
  every each in tails {
    0 <= seller.of(each.segment) <= each.each_at_most.value() * scale
  }
}

spec fn with_seller(unlisted: Unlisted, seller: Seller) -> Unlisted {
  claim result.scale == unlisted.scale
  claim every segment: Text {
    result.total_in(segment) == unlisted.total_in(segment) + seller.of(segment)
  }

  Unlisted { sellers: unlisted.sellers + [seller], scale: unlisted.scale }
}

proof fn pour_one_segment(total: Int, sold: Int, limit: Int, place: Place) {
  require 0 <= sold <= limit

  spec (had, has) = (share(total, limit, place), share(total + sold, limit, place))
  spec carried = carry(total, sold, limit, place)
  claim had + carried == has + carry(total, sold, limit, Place { index: place.index + 1 })
  claim has >= had and has >= carried
}

// A place ends up with at least what it had and at least what reached it, and passes on the rest.
proof fn pour_one_place(unlisted: Unlisted, seller: Seller, tails: [Tail], place: Place) {
  require is_within_limits(seller, tails, unlisted.scale)

  spec had = packed_at(unlisted, tails, place)
  spec has = packed_at(with_seller(unlisted, seller), tails, place)
  spec carried = carried_to(unlisted, seller, tails, place)
  claim had + carried == has + carried_to(unlisted, seller, tails, Place { index: place.index + 1 })
  claim has >= had and has >= carried

  if tails.last() is some(last) {
    pour_one_place(unlisted, seller, tails[..tails.size - 1], place)
    pour_one_segment(
      unlisted.total_in(last.segment),
      seller.of(last.segment),
      last.each_at_most.value() * unlisted.scale,
      place,
    )
  }
}

proof fn spreading_adds_squares(a: Int, b: Int, larger: Int, smaller: Int) {
  require a + b == larger + smaller, larger >= a, larger >= b

  claim a * a + b * b <= larger * larger + smaller * smaller
}

// So pouring an owner's sales into the first `count` places loses no sales, and no squares.
proof fn pour(unlisted: Unlisted, seller: Seller, tails: [Tail], count: Int) {
  require count >= 0, is_within_limits(seller, tails, unlisted.scale)
  require every each in tails { unlisted.total_in(each.segment) >= 0 }

  spec before = packed(unlisted, tails, count)
  spec after = packed(with_seller(unlisted, seller), tails, count)
  spec sold = seller.across(tails)
  spec left = carried_to(unlisted, seller, tails, Place { index: count })
  claim before.total() + sold == after.total() + left
  claim before.squares() + sold * sold <= after.squares() + left * left

  if count > 0 {
    place = Place { index: count - 1 }
    pour(unlisted, seller, tails, count - 1)
    pour_one_place(unlisted, seller, tails, place)
    packed_grows(unlisted, tails, count)
    packed_grows(with_seller(unlisted, seller), tails, count)

    // This is where squares are gained: two amounts become a larger one and a smaller one.
    spreading_adds_squares(
      packed_at(unlisted, tails, place),
      carried_to(unlisted, seller, tails, place),
      packed_at(with_seller(unlisted, seller), tails, place),
      left,
    )
  }
}

// The sales of the first `count` places.
pub spec fn packed(unlisted: Unlisted, tails: [Tail], count: Int) -> Sales {
  claim result.scale == unlisted.scale and result.amounts.size == max(count, 0)
  claim every index in 0..count {
    result.amounts[index] == packed_at(unlisted, tails, Place { index })
  }

  if count <= 0 { return Sales { amounts: [], scale: unlisted.scale } }
  last = packed_at(unlisted, tails, Place { index: count - 1 })
  Sales { amounts: packed(unlisted, tails, count - 1).amounts + [last], scale: unlisted.scale }
}

proof fn packed_grows(unlisted: Unlisted, tails: [Tail], count: Int) {
  require count > 0

  spec last = packed_at(unlisted, tails, Place { index: count - 1 })
  claim packed(unlisted, tails, count).total() == packed(unlisted, tails, count - 1).total() + last
  claim packed(unlisted, tails, count).squares()
    == packed(unlisted, tails, count - 1).squares() + last * last
}

proof fn nobody_packs_nothing(unlisted: Unlisted, tails: [Tail], count: Int) {
  require unlisted.sellers.is_empty(), unlisted.scale > 0

  claim packed(unlisted, tails, count).total() == 0
    and packed(unlisted, tails, count).squares() == 0

  if count > 0 {
    nobody_packs_nothing(unlisted, tails, count - 1)

    prove packed_at(unlisted, tails, Place { index: count - 1 }) == 0
  }
}

proof fn pour_everyone(unlisted: Unlisted, tails: [Tail], count: Int) {
  require count >= 0, unlisted.scale > 0
  require every seller in unlisted.sellers { is_within_limits(seller, tails, unlisted.scale) }
  require every each in tails {
    unlisted.total_in(each.segment) <= count * (each.each_at_most.value() * unlisted.scale)
  }

  claim packed(unlisted, tails, count).total() == unlisted.by_owner(tails).total()
  claim packed(unlisted, tails, count).squares() >= unlisted.by_owner(tails).squares()

  decreases unlisted.sellers.size

  if unlisted.sellers.last() is some(last) {
    earlier = Unlisted { ..unlisted, sellers: unlisted.sellers[..unlisted.sellers.size - 1] }
    prove with_seller(earlier, last) == unlisted

    pour_everyone(earlier, tails, count)
    pour(earlier, last, tails, count)
    prove carried_to(earlier, last, tails, Place { index: count }) == 0
  } else {
    nobody_packs_nothing(unlisted, tails, count)
  }
}

proof fn share_scales(total: Int, limit: Int, place: Place, scale: Int) {
  require scale > 0

  claim share(total * scale, limit * scale, place) == share(total, limit, place) * scale
}

proof fn place_is_in_range(unlisted: Unlisted, tails: [Tail], place: Place) {
  require unlisted.fit(tails)

  claim low_at(tails, place) * unlisted.scale <= packed_at(unlisted, tails, place)
  claim packed_at(unlisted, tails, place) <= high_at(tails, place) * unlisted.scale

  if tails.last() is some(last) {
    place_is_in_range(unlisted, tails[..tails.size - 1], place)
    share_scales(last.total.low.value(), last.each_at_most.value(), place, unlisted.scale)
    share_scales(last.total.high.value(), last.each_at_most.value(), place, unlisted.scale)
  }
}

// Any division can be packed into the places, with the same total and at least as many squares.
pub proof fn packing_is_worst(unlisted: Unlisted, tails: [Tail], places: [Range]) {
  require unlisted.fit(tails), is_line(places, tails)

  spec sales = packed(unlisted, tails, places.size)
  claim sales.fit(places) and sales.total() == unlisted.by_owner(tails).total()
  claim sales.squares() >= unlisted.by_owner(tails).squares()

  prove every index in 0..places.size {
    places[index].allows(sales.amounts[index], sales.scale)
  } by {
    place_is_in_range(unlisted, tails, Place { index })
  }

  pour_everyone(unlisted, tails, places.size)
}
