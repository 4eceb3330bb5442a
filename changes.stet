// Finds the addresses that a remapping affected.
//
// Some claims here hang on a condition where you'd expect a `proved require`. Stet can't confirm
// one of those in an importer that doesn't build this code, and then refuses its claims.

import ./mapspace { Register, Span }
import ./segments { Layer, Segment, has_at, layer_at, layer_throughout, target_at, tiles }

// Compares two divisions of the same span, and returns where they resolve differently. The spans
// are in order, and no two of them touch.
pub fn differences(before: [Segment], after: [Segment], span: Span) -> List<Span> {
  // In place of a `proved require`, for the reason at the top of this file.
  spec are_tiled = tiles(before, span) and tiles(after, span)

  claim if are_tiled {
    are_apart(result) and every address in span.start..span.end {
      target_at(before, address) == target_at(after, address) or is_listed(result, address)
    }
  }

  claim every address: Int {
    if are_tiled and is_listed(result, address) {
      span.has(address) and may_list(layer_at(before, address), layer_at(after, address), address)
    }
  }

  var changed = List<Span>(), start = span.start, i = 0, j = 0
  while start < span.end {
    decreases before.size - i + after.size - j
    invariant if are_tiled {
      (start == span.end or (has_at(before, i, start) and has_at(after, j, start)))
        and are_apart(changed)
        and (every listed in changed { listed.end <= start })
        and every address in span.start..start {
          target_at(before, address) == target_at(after, address) or is_listed(changed, address)
        }
    }

    // So far every change has been listed, as above, and nothing else has.
    invariant every address: Int {
      if are_tiled and is_listed(changed, address) {
        span.has(address) and may_list(layer_at(before, address), layer_at(after, address), address)
      }
    }

    proof if are_tiled { layer_throughout(before, span, i) }
    end = min(before[i].span.end, after[j].span.end)
    if not resolve_alike(before[i].layer, after[j].layer) {
      list(edit changed, Span { start, end })
    }

    if before[i].span.end == end { i += 1 }
    if after[j].span.end == end { j += 1 }
    start = end
  }

  changed
}

// Adds a span that comes after all the others, and joins it to the last one if they touch.
fn list(edit spans: List<Span>, span: Span) {
  // In place of a `proved require`, for the reason at the top of this file.
  spec is_next = span.start < span.end
    and are_apart(old spans)
    and every listed in old spans { listed.end <= span.start }

  claim if is_next {
    are_apart(spans) and every listed in spans { listed.end <= span.end }
  }

  claim if is_next {
    every address: Int {
      is_listed(spans, address) == (is_listed(old spans, address) or span.has(address))
    }
  }

  if edit spans.last() is some(last) and last.end == span.start {
    last.end = span.end
  } else {
    spans.push(span)
  }
}

// Whether two layers give the same target wherever both cover an address, as they do if a window
// has only changed its priority, or moved by a whole number of repeats.
//
// If not, they differ at every such address. That relies on no remapping both moving a window and
// changing its offset, since those could cancel out at some addresses and not at others.
fn resolve_alike(before: Layer?, after: Layer?) -> Bool {
  claim if result {
    every address: Int { before?.target_at(address) == after?.target_at(address) }
  }

  claim if not result {
    every address: Int { may_list(before, after, address) }
  }

  a = before else return after is none
  b = after else return false

  // Without this step, the proof takes a longer search than an importer's `stet prove` makes.
  prove every address: Int {
    if a.period == b.period and (a.span.start - b.span.start) % a.period == 0 {
      a.position_at(address) == b.position_at(address)
    }
  }

  a.window == b.window
    and a.is_read_only == b.is_read_only
    and a.writes_to == b.writes_to
    and (a.source, a.offset, a.period) == (b.source, b.offset, b.period)
    and (a.span.start - b.span.start) % a.period == 0
}

pub spec fn is_listed(spans: [Span], address: Int) -> Bool {
  spans.any(span => span.start <= address < span.end)
}

// Whether every address that resolves differently is listed.
pub spec fn lists_changes(spans: [Span], before: [Segment], after: [Segment]) -> Bool {
  every address: Int {
    target_at(before, address) == target_at(after, address) or is_listed(spans, address)
  }
}

// Whether the spans hold just the addresses that resolve differently, and are as few as can be.
pub spec fn lists_exactly(spans: [Span], before: [Segment], after: [Segment]) -> Bool {
  are_apart(spans) and every address: Int {
    is_listed(spans, address) == (target_at(before, address) != target_at(after, address))
  }
}

// Whether the spans are in order, none is empty, and no two of them touch.
pub spec fn are_apart(spans: [Span]) -> Bool {
  (every span in spans { span.start < span.end })
    and every i in 1..spans.size { spans[i - 1].end < spans[i].start }
}

// What decides which of a window's cells or registers each of its addresses goes to.
pub spec data Alignment { start: Int, offset: Int, period: Int, writes_to: Register? }

pub spec fn alignment_of(layer: Layer) -> Alignment {
  Layer { span, offset, period, writes_to, .. } = layer
  Alignment { start: span.start, offset, period, writes_to }
}

// What one remapping may do to a window. It can't resize it, change its `writes_to`, or both move
// it and change its offset. The proof carries this rule through three stages:
// - `Layout.is_one_change` has it between the layouts before and after a remapping.
// - So `Layout.follows` has it between the old flat map's layers and the new layout.
// - So `can_follow` has it between the old layers and the new ones, which `resolve_alike` compares.
pub spec fn Alignment.can_become(self, after: Alignment) -> Bool {
  @period == after.period
    and @writes_to == after.writes_to
    and (@offset == after.offset or @start == after.start)
}

// Whether one remapping could put one layer in the place of another.
pub spec fn can_follow(before: Layer?, after: Layer?) -> Bool {
  a = before else return true
  b = after else return true
  a.window != b.window or alignment_of(a).can_become(alignment_of(b))
}

// An address may be listed only if it resolves differently, given layers that can follow each
// other.
pub spec fn may_list(before: Layer?, after: Layer?, address: Int) -> Bool {
  not can_follow(before, after) or before?.target_at(address) != after?.target_at(address)
}
