// Brings the flat map up to date after the layout has changed.
//
// Some claims here hang on a condition where you'd expect a `proved require`. Stet can't confirm
// one of those in an importer that doesn't build this code, and then refuses its claims.

import ./changes { are_apart, is_listed, lists_exactly }
import ./flat_map { FlatMap }
import ./layout { Layout, wins_overall }
import ./mapspace { Span }
import ./segments { layer_at }

// Flattens a span again, and returns what changed.
pub fn refresh(edit flat: FlatMap, placed: Layout, span: Span) -> List<Span> {
  claim flat.size == old flat.size
  claim every address: Int {
    if span.has(address) {
      placed.is_winner(layer_at(flat.segments, address), address)
    } else {
      layer_at(flat.segments, address) == layer_at(old flat.segments, address)
    }
  }

  // The condition is in place of a `proved require`, for the reason at the top of this file.
  claim if is_recent(old flat, placed) {
    is_recent(flat, placed) and lists_exactly(result, old flat.segments, flat.segments)
  }

  if span.start >= span.end { return [] }
  layers = placed.layers_in(span)
  changed = flat.update(span, layers)
  prove every address in span.start..span.end {
    placed.is_winner(layer_at(flat.segments, address), address)
  } by {
    wins_overall(placed, span, layers, layer_at(flat.segments, address), address)
  }

  prove every address in span.start..span.end {
    if layer_at(flat.segments, address) is some(layer) { placed.has_layer(layer) }
  }

  changed
}

// Flattens several spans again, when the rest of the map is up to date.
pub fn refresh_all(edit flat: FlatMap, placed: Layout, take spans: List<Span>) -> List<Span> {
  // In place of a `proved require`, for the reason at the top of this file.
  spec is_rest_fresh = is_fresh_outside(old flat, placed, old spans)

  claim flat.size == old flat.size
  claim if is_rest_fresh {
    is_flattening(flat, placed) and lists_exactly(result, old flat.segments, flat.segments)
  }

  passes = plan_passes(spans)
  var changed = List<Span>()
  for done, span in passes {
    // Every change so far is listed, and only the passes still to come are out of date.
    invariant if is_rest_fresh {
      is_recent(flat, placed)
        and lists_exactly(changed, old flat.segments, flat.segments)
        and every address: Int {
          is_listed(passes[done..], address)
            or placed.is_winner(layer_at(flat.segments, address), address)
        }
    }

    more = refresh(edit flat, placed, span)
    proof if is_rest_fresh { join_lists(changed, more, span.start - 1) }
    changed.append(more)
  }

  changed
}

// Each pass looks through all the windows. This many take about as long as flattening them all.
const max_passes = 64

// Chooses the spans to flatten, which cover those that are stale. What lies between those is left
// alone, unless there are so many that it's quicker to flatten that too.
fn plan_passes(take stale: List<Span>) -> List<Span> {
  claim are_apart(result)
  claim every address: Int {
    if is_listed(old stale, address) { is_listed(result, address) }
  }

  stale.sort_by_int(span => span.start)
  var passes = List<Span>()
  for done, span in stale {
    // The passes are in order, and cover all the spans so far.
    invariant are_apart(passes)
    invariant if passes.last() is some(last) { done > 0 and last.start <= stale[done - 1].start }
    invariant every address: Int {
      if is_listed(stale[..done], address) { is_listed(passes, address) }
    }

    if span.start >= span.end { continue }
    if edit passes.last() is some(last) and span.start <= last.end {
      last.end = max(last.end, span.end)
    } else {
      passes.push(span)
    }
  }

  if passes.size <= max_passes { return passes }

  // Without this step, a program that adds the package can't find the proof.
  proof between_ends(passes)
  [passes[0].hull(passes[passes.size - 1])]
}

// Whether every address has the layer of the window that the priority rule gives it.
pub spec fn is_flattening(flat: FlatMap, placed: Layout) -> Bool {
  every address: Int { placed.is_winner(layer_at(flat.segments, address), address) }
}

// Whether the flat map is close enough to the layout for their differences to be found exactly.
pub spec fn is_recent(flat: FlatMap, placed: Layout) -> Bool {
  every address: Int { placed.follows(layer_at(flat.segments, address)) }
}

// Whether flattening some spans again is enough to bring the flat map up to date.
spec fn is_fresh_outside(flat: FlatMap, placed: Layout, spans: [Span]) -> Bool {
  is_recent(flat, placed) and every address: Int {
    is_listed(spans, address) or placed.is_winner(layer_at(flat.segments, address), address)
  }
}

proof fn join_lists(lower: [Span], higher: [Span], gap: Int) {
  require are_apart(lower),
    every address: Int {
      if is_listed(lower, address) { address < gap }
    }

  require are_apart(higher),
    every address: Int {
      if is_listed(higher, address) { address > gap }
    }

  claim are_apart(lower + higher)
  claim every address: Int {
    is_listed(lower + higher, address) == (is_listed(lower, address) or is_listed(higher, address))
  }

  prove if lower.last() is some(last) { is_listed(lower, last.end - 1) }
  prove if higher.first() is some(first) { is_listed(higher, first.start) }
}

// Spans that are in order all lie between the start of the first and the end of the last.
proof fn between_ends(spans: [Span]) {
  require are_apart(spans), spans.size > 0
  claim every address: Int {
    if is_listed(spans, address) { spans[0].start <= address < spans[spans.size - 1].end }
  }

  // The induction is written out, so that the prover doesn't have to search for it.
  if spans.size > 1 { between_ends(spans[..spans.size - 1]) }
}
