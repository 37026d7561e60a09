// The others' squares are greatest when they're packed: in each segment, the first owners sell all
// that they may, the next sells what's left, and the same owners come first in every segment. So
// each place in that line has a range, from its share of the low totals to its share of the highs.
part proofs/packing

import big { Integer }
import ./crowd { Crowd, members }
import ./measures { Sales }
import ./range { Range }
import ./tail { Seller, Tail, Unlisted }

// A position in the line, from 0. It's a record since a plain Int in an `every` has only 64 bits.
pub spec data Place { index: Int }

// What's left of `total` for a place, once each earlier one has had `limit`.
pub spec fn share(total: Int, limit: Int, place: Place) -> Int {
  max(0, min(total - place.index * limit, limit))
}

pub spec fn low_at(tails: [Tail], place: Place) -> Int {
  tails.sum(each => share(each.total.low.value(), each.each_at_most.value(), place))
}

pub spec fn high_at(tails: [Tail], place: Place) -> Int {
  tails.sum(each => share(each.total.high.value(), each.each_at_most.value(), place))
}

// Each place has its range, and there are enough of them for every total.
pub spec fn is_line(places: [Range], tails: [Tail]) -> Bool {
  (every index in 0..places.size {
    places[index].low.value() == low_at(tails, Place { index })
      and places[index].high.value() == high_at(tails, Place { index })
  })
    and every each in tails {
      each.total.high.value() <= places.size * each.each_at_most.value()
    }
}

// Each of the first `count` places has this much more at its low, and this much more at its high.
data Layer { count: Integer, low: Integer, high: Integer }

// Returns the places in order. Each tail adds at most four crowds, however many owners it may have.
pub fn crowds(tails: [Tail]) -> List<Crowd> {
  claim is_line(members(result), tails)

  var layers = List<Layer>()
  for at, each in tails {
    // The layers so far add up to each place's share of the tails so far.
    invariant are_layers_of(layers, tails[..at])

    more = layers_of(each)
    proof layers_join(layers, more, tails[..at], each)
    layers.append(more)
  }

  spec unsorted = layers
  layers.sort_with((a, b) => a.count.compare(b.count) < 0)
  proof order_is_ignored(unsorted, layers, tails)
  stacked = stack(layers)
  proof stack_is_line(members(stacked), layers, tails)
  stacked
}

fn layers_of(tail: Tail) -> List<Layer> {
  claim are_layers_of(result, [tail])

  zero = Integer.from_int(0)
  low = tail.total.low.div_rem_floor(tail.each_at_most) else panic("a limit is above zero")
  high = tail.total.high.div_rem_floor(tail.each_at_most) else panic("a limit is above zero")
  spec limit = tail.each_at_most.value()
  prove every place: Place {
    divides_as(tail.total.low, limit, low, place)
      and divides_as(tail.total.high, limit, high, place)
  } by {
    share_by_division(tail.total.low, limit, low, place)
    share_by_division(tail.total.high, limit, high, place)
  }

  [
    Layer { count: low.quotient, low: tail.each_at_most.sub(low.remainder), high: zero },
    Layer { count: low.quotient.add_int(1), low: low.remainder, high: zero },
    Layer { count: high.quotient, low: zero, high: tail.each_at_most.sub(high.remainder) },
    Layer { count: high.quotient.add_int(1), low: zero, high: high.remainder },
  ]
}

// A crowd ends wherever a layer does.
fn stack(layers: [Layer]) -> List<Crowd> {
  proved require are_shortest_first(layers)

  claim is_stack_of(members(result), layers) and end_by(layers, members(result).size)

  var low = Integer.from_int(0), high = Integer.from_int(0)
  for layer in layers {
    low = low.add(layer.low)
    high = high.add(layer.high)
  }

  var stacked = List<Crowd>(), placed = Integer.from_int(0)
  for at, layer in layers {
    invariant low.value() == layers[at..].sum(each => each.low.value())
    invariant high.value() == layers[at..].sum(each => each.high.value())
    invariant members(stacked).size == placed.value() and end_by(layers[..at], placed.value())
    invariant is_stack_of(members(stacked), layers)

    if layer.low.is_zero() and layer.high.is_zero() { continue }
    if layer.count.compare(placed) > 0 {
      next = Crowd { sales: Range { low, high }, size: layer.count.sub(placed) }
      proof crowd_is_stacked(stacked, next, layers, at)
      stacked.push(next)
      placed = layer.count
    }

    low = low.sub(layer.low)
    high = high.sub(layer.high)
  }

  stacked
}
