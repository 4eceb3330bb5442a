// Finds the addresses that a remapping affected.

import ./segments { Layer, Segment, Span, has_at, layer_at, layer_throughout, target_at, tiles }

// Compares two divisions of the same span, and returns where they resolve differently. The spans
// are in order, and no two of them touch.
pub fn differences(before: [Segment], after: [Segment], span: Span) -> List<Span> {
  proved require tiles(before, span) and tiles(after, span)
  claim every address in span.start..span.end {
    target_at(before, address) == target_at(after, address) or is_listed(result, address)
  }

  var changed = List<Span>(), start = span.start, i = 0, j = 0
  while start < span.end {
    decreases span.end - start
    invariant start == span.end or (has_at(before, i, start) and has_at(after, j, start))
    invariant every listed in changed { listed.start < listed.end <= start }
    invariant every address in span.start..start {
      target_at(before, address) == target_at(after, address) or is_listed(changed, address)
    }

    proof layer_throughout(before, span, i)
    end = min(before[i].span.end, after[j].span.end)
    if not resolve_alike(before[i].layer, after[j].layer) {
      if edit changed.last() is some(last) and last.end == start {
        last.end = end
      } else {
        changed.push(Span { start, end })
      }
    }

    if before[i].span.end == end { i += 1 }
    if after[j].span.end == end { j += 1 }
    start = end
  }

  changed
}

// Whether two layers give the same target wherever both cover an address, as they do if a window
// has only changed its priority, or moved by a whole number of repeats.
//
// If not, they differ at every such address. That relies on no remapping both moving a window and
// changing its offset, since those could cancel out at some addresses and not at others.
fn resolve_alike(before: Layer?, after: Layer?) -> Bool {
  claim if result {
    every address: Int { before?.target_at(address) == after?.target_at(address) }
  }

  a = before else return after is none
  b = after else return false
  a.window == b.window
    and a.is_read_only == b.is_read_only
    and (a.array, a.offset, a.period) == (b.array, b.offset, b.period)
    and (a.span.start - b.span.start) % a.period == 0
}

pub spec fn is_listed(spans: [Span], address: Int) -> Bool {
  spans.any(span => span.start <= address < span.end)
}

// Whether every address that resolves differently is listed.
pub spec fn lists_changes(spans: [Span], before: [Segment], after: [Segment]) -> Bool {
  every address: Int {
    target_at(before, address) == target_at(after, address) or is_listed(spans, address)
  }
}
