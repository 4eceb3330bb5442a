// Brings the flat map up to date after the layout has changed.

import ./changes { are_apart, is_listed, lists_exactly }
import ./flat_map { FlatMap }
import ./layout { Layout, wins_overall }
import ./segments { Span, layer_at }

// Flattens a span again, and returns what changed.
pub fn refresh(edit flat: FlatMap, placed: Layout, span: Span) -> List<Span> {
  proved require is_recent(flat, placed)
  claim is_recent(flat, placed) and flat.size == old flat.size
  claim every address: Int {
    if span.has(address) {
      placed.is_winner(layer_at(flat.segments, address), address)
    } else {
      layer_at(flat.segments, address) == layer_at(old flat.segments, address)
    }
  }

  claim lists_exactly(result, old flat.segments, flat.segments)

  if span.start >= span.end { return [] }
  layers = placed.layers_in(span)
  changed = flat.update(span, layers)
  prove every address in span.start..span.end {
    placed.is_winner(layer_at(flat.segments, address), address)
  } by {
    wins_overall(placed, span, layers, layer_at(flat.segments, address), address)
  }

  prove every address in span.start..span.end {
    if layer_at(flat.segments, address) is some(layer) { placed.has_layer(layer) }
  }

  changed
}

// Flattens two spans again, when the rest of the map is up to date.
pub fn refresh_both(edit flat: FlatMap, placed: Layout, first: Span, second: Span) -> List<Span> {
  proved require is_recent(flat, placed)
  proved require every address: Int {
    first.has(address)
      or second.has(address)
      or placed.is_winner(layer_at(flat.segments, address), address)
  }

  claim is_flattening(flat, placed) and flat.size == old flat.size
  claim lists_exactly(result, old flat.segments, flat.segments)

  (low, high) = if first.start <= second.start { (first, second) } else { (second, first) }
  if low.end >= high.start { return refresh(edit flat, placed, low.hull(high)) }

  // What lies between two distant places doesn't have to be flattened again.
  lower = refresh(edit flat, placed, low)
  higher = refresh(edit flat, placed, high)
  proof join_lists(lower, higher, low.end)
  lower + higher
}

// Whether every address has the layer of the window that the priority rule gives it.
pub spec fn is_flattening(flat: FlatMap, placed: Layout) -> Bool {
  every address: Int { placed.is_winner(layer_at(flat.segments, address), address) }
}

// Whether the flat map is close enough to the layout for their differences to be found exactly.
pub spec fn is_recent(flat: FlatMap, placed: Layout) -> Bool {
  every address: Int { placed.follows(layer_at(flat.segments, address)) }
}

proof fn join_lists(lower: [Span], higher: [Span], gap: Int) {
  require are_apart(lower),
    every address: Int {
      if is_listed(lower, address) { address < gap }
    }

  require are_apart(higher),
    every address: Int {
      if is_listed(higher, address) { address > gap }
    }

  claim are_apart(lower + higher)
  claim every address: Int {
    is_listed(lower + higher, address) == (is_listed(lower, address) or is_listed(higher, address))
  }

  prove if lower.last() is some(last) { is_listed(lower, last.end - 1) }
  prove if higher.first() is some(first) { is_listed(higher, first.start) }
}
