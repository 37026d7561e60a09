// The others' squares are greatest when they're packed: in each segment, the first owners sell all
// that they may, the next sells what's left, and the same owners come first in every segment. So
// each place in that line has a range, from its share of the low totals to its share of the highs.
import big { Integer }
import ./crowd { Crowd }
import ./range { Range }
import ./tail { Tail }

// Each of the first `count` places has this much more at its low, and this much more at its high.
data Layer { count: Integer, low: Integer, high: Integer }

// Returns the places in order. Each tail adds at most four crowds, however many owners it may have.
pub fn crowds(tails: [Tail]) -> List<Crowd> {
  var layers = tails.flat_map(tail => layers_of(tail))
  layers.sort_with((a, b) => a.count.compare(b.count) < 0)
  stack(layers)
}

fn layers_of(tail: Tail) -> List<Layer> {
  zero = Integer.from_int(0)
  low = tail.total.low.div_rem_floor(tail.each_at_most) else panic("a limit is above zero")
  high = tail.total.high.div_rem_floor(tail.each_at_most) else panic("a limit is above zero")
  [
    Layer { count: low.quotient, low: tail.each_at_most.sub(low.remainder), high: zero },
    Layer { count: low.quotient.add_int(1), low: low.remainder, high: zero },
    Layer { count: high.quotient, low: zero, high: tail.each_at_most.sub(high.remainder) },
    Layer { count: high.quotient.add_int(1), low: zero, high: high.remainder },
  ]
}

// The layers come shortest first, and a crowd ends wherever one does.
fn stack(layers: [Layer]) -> List<Crowd> {
  var low = Integer.from_int(0), high = Integer.from_int(0)
  for layer in layers {
    low = low.add(layer.low)
    high = high.add(layer.high)
  }

  var stacked = List<Crowd>(), placed = Integer.from_int(0)
  for layer in layers {
    if layer.low.is_zero() and layer.high.is_zero() { continue }
    if layer.count.compare(placed) > 0 {
      stacked.push(Crowd { sales: Range { low, high }, size: layer.count.sub(placed) })
      placed = layer.count
    }

    low = low.sub(layer.low)
    high = high.sub(layer.high)
  }

  stacked
}
