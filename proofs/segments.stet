// Lemmas about segments that fill a span.

part of segments

pub proof fn layer_throughout(segments: [Segment], span: Span, index: Int) {
  require tiles(segments, span), 0 <= index < segments.size
  claim every address in segments[index].span.start..segments[index].span.end {
    layer_at(segments, address) == segments[index].layer
  }

  last = segments.size - 1
  if index < last {
    layer_throughout(
      segments[..last],
      Span { start: span.start, end: segments[last].span.start },
      index,
    )
  }
}

pub proof fn splice(segments: [Segment], size: Int, from: Int, to: Int, replacement: [Segment]) {
  require tiles(segments, Span { start: 0, end: size }), 0 <= from < to <= segments.size

  spec span = Span { start: segments[from].span.start, end: segments[to - 1].span.end }
  spec spliced = segments[..from] + replacement + segments[to..]

  require tiles(replacement, span)

  claim tiles(spliced, Span { start: 0, end: size })
  claim every address: Int {
    layer_at(spliced, address)
      == layer_at(if span.has(address) { replacement } else { segments }, address)
  }

  split(segments, Span { start: 0, end: size }, to)
  split(segments[..to], Span { start: 0, end: span.end }, from)
  join(segments[..from], replacement, 0, span.start, span.end)
  join(segments[..from] + replacement, segments[to..], 0, span.end, size)
}

pub proof fn excerpt(segments: [Segment], size: Int, from: Int, to: Int) {
  require tiles(segments, Span { start: 0, end: size }), 0 <= from < to <= segments.size

  spec span = Span { start: segments[from].span.start, end: segments[to - 1].span.end }
  claim tiles(segments[from..to], span)
  claim every address in span.start..span.end {
    layer_at(segments[from..to], address) == layer_at(segments, address)
  }

  split(segments, Span { start: 0, end: size }, to)
  split(segments[..to], Span { start: 0, end: span.end }, from)
}

proof fn split(segments: [Segment], span: Span, at: Int) {
  require tiles(segments, span), 0 <= at <= segments.size

  spec middle = if at == 0 { span.start } else { segments[at - 1].span.end }
  claim tiles(segments[..at], Span { start: span.start, end: middle })
  claim tiles(segments[at..], Span { start: middle, end: span.end })
  claim every address: Int {
    layer_at(segments, address)
      == layer_at(if address < middle { segments[..at] } else { segments[at..] }, address)
  }

  join(segments[..at], segments[at..], span.start, middle, span.end)
}

proof fn join(low: [Segment], high: [Segment], start: Int, middle: Int, end: Int) {
  require tiles(low, Span { start, end: middle }), tiles(high, Span { start: middle, end })
  claim tiles(low + high, Span { start, end })
  claim every address: Int {
    layer_at(low + high, address) == layer_at(if address < middle { low } else { high }, address)
  }

  // The induction is written out, so that the prover doesn't have to search for it.
  if high.last() is some(last) {
    join(low, high[..high.size - 1], start, middle, last.span.start)
  }
}

// Within one repeat's length of an address, the cells follow each other, and wrap around once.
pub proof fn advance(layer: Layer, start: Int) {
  claim every address in start..start + layer.period {
    layer.position_at(address) == wrapped(layer, layer.position_at(start) + address - start)
  }
}

pub spec fn wrapped(layer: Layer, position: Int) -> Int {
  if position < layer.period { position } else { position - layer.period }
}
