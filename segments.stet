// Flattens windows that overlap into segments that don't.
//
// Some claims here hang on a condition where you'd expect a `proved require`. Stet can't confirm
// one of those in an importer that doesn't build this code, and then refuses its claims.

part proofs/segments

import ./ids { Source, WindowId }
import ./mapspace { Cell, Location, Register, Span, Target }

// An enabled window, at its place in the whole space. It shows the `period` cells or registers from
// `offset` over and over, so its repeats cost nothing.
pub data Layer {
  window: WindowId,
  span: Span,
  priority: Int,
  source: Source,
  offset: Int,
  period: Int,
  writes_to: Register?,
  is_read_only: Bool,
}
  where period > 0
    and span.start >= 0
    and 0 <= offset <= Int.max_value() - period
    and 0 <= (writes_to?.index else 0) <= Int.max_value() - period

pub type Access = reading | writing

// Returns where an access to the first address of a repeat goes, as a source and an index in it.
pub fn Layer.origin(self, access: Access) -> (Source, Int) {
  if access == :writing and @writes_to is some(first) {
    (:device(first.device), first.index)
  } else {
    (@source, @offset)
  }
}

// Returns how far an address is into its repeat.
pub fn Layer.position(self, address: Int) -> Int {
  // Here and in the next two, the condition is in place of a `proved require`.
  claim if @span.has(address) { result == @position_at(address) }

  (address - @span.start) % @period
}

// Returns where one kind of access goes. It's much quicker than building a whole target.
pub fn Layer.location(self, access: Access, address: Int) -> Location {
  claim if @span.has(address) { result == @target_at(address).location(access) }

  (source, first) = @origin(access)
  index = first + @position(address)
  match source {
    :array(array) => :cell(Cell { array, index })
    :device(device) => :register(Register { device, index })
  }
}

pub fn Layer.target(self, address: Int) -> Target {
  claim if @span.has(address) { result == @target_at(address) }

  reads = @location(:reading, address)
  writes = if @writes_to is none { reads } else { @location(:writing, address) }
  Target { window: @window, reads, writes, is_read_only: @is_read_only }
}

// Returns the first address in a part of the layer's span whose reads or writes go to a location.
pub fn Layer.first_address(self, location: Location, span: Span) -> Int? {
  // In place of a `proved require`, for the reason at the top of this file.
  spec is_part = @span.start <= span.start < span.end <= @span.end

  claim if is_part and result is some(found) {
    span.has(found) and @target_at(found).reaches(location)
  }

  claim if is_part {
    every address in span.start..(result else span.end) {
      not @target_at(address).reaches(location)
    }
  }

  reader = @first_access(:reading, location, span)
  if @writes_to is none { return reader }
  writer = @first_access(:writing, location, span) else return reader
  min(reader else writer, writer)
}

// The same, for one kind of access.
fn Layer.first_access(self, access: Access, location: Location, span: Span) -> Int? {
  // In place of a `proved require`, for the reason at the top of this file.
  spec is_part = @span.start <= span.start < span.end <= @span.end

  claim if is_part and result is some(found) {
    span.has(found) and @target_at(found).location(access) == location
  }

  claim if is_part {
    every address in span.start..(result else span.end) {
      @target_at(address).location(access) != location
    }
  }

  (source, first) = @origin(access)
  index = try location.index_in(source)
  if not first <= index < first + @period { return none }
  ahead = index - first - @position(span.start)
  proof advance(self, span.start)
  distance = if ahead < 0 { ahead + @period } else { ahead }
  if distance < span.size() { span.start + distance } else { none }
}

// Addresses that are all won by one layer, or are all unmapped.
pub data Segment { span: Span, layer: Layer? }

// Whether a layer hides another where they overlap. The later window wins a tie.
fn Layer.outranks(self, other: Layer) -> Bool {
  @priority > other.priority
    or (@priority == other.priority and @window.serial > other.window.serial)
}

// Divides a span into segments, each with the layer that wins there. Like a merge sort, it takes
// n log n steps for n layers.
// allow(deep-input): each level halves the layers.
pub fn flatten(layers: [Layer], span: Span) -> List<Segment> {
  require span.start < span.end
  claim terminates
  claim tiles(result, span)
  claim every address in span.start..span.end { wins(layer_at(result, address), layers, address) }

  if layers.is_empty() { return [Segment { span, layer: none }] }
  if layers.size == 1 { return flatten_one(layers[0], span) }
  half = layers.size / 2
  overlay(flatten(layers[..half], span), flatten(layers[half..], span), span)
}

fn flatten_one(layer: Layer, span: Span) -> List<Segment> {
  require span.start < span.end
  claim tiles(result, span)
  claim every address in span.start..span.end {
    layer_at(result, address) == if layer.span.has(address) { some(layer) } else { none }
  }

  start = max(span.start, layer.span.start)
  end = min(span.end, layer.span.end)
  if start >= end { return [Segment { span, layer: none }] }

  var segments = List<Segment>()
  if span.start < start {
    add(edit segments, Span { start: span.start, end: start }, none)
  }

  add(edit segments, Span { start, end }, layer)
  if end < span.end { add(edit segments, Span { start: end, end: span.end }, none) }
  segments
}

// Merges two divisions of the same span, keeping the higher layer at each address.
fn overlay(left: [Segment], right: [Segment], span: Span) -> List<Segment> {
  // In place of a `proved require`, for the reason at the top of this file.
  spec are_tiled = tiles(left, span) and tiles(right, span)

  claim if are_tiled { tiles(result, span) }
  claim if are_tiled {
    every address in span.start..span.end {
      layer_at(result, address) == higher(layer_at(left, address), layer_at(right, address))
    }
  }

  var segments = List<Segment>(), start = span.start, i = 0, j = 0
  while start < span.end {
    decreases left.size - i + right.size - j

    // The span is merged up to start, and i and j are the segments that have that address.
    invariant if are_tiled {
      tiles(segments, Span { start: span.start, end: start })
        and start <= span.end
        and (start == span.end or (has_at(left, i, start) and has_at(right, j, start)))
        and every address in span.start..start {
          layer_at(segments, address) == higher(layer_at(left, address), layer_at(right, address))
        }
    }

    proof if are_tiled { layer_throughout(left, span, i) }
    end = min(left[i].span.end, right[j].span.end)
    add(edit segments, Span { start, end }, higher(left[i].layer, right[j].layer))
    if left[i].span.end == end { i += 1 }
    if right[j].span.end == end { j += 1 }
    start = end
  }

  segments
}

fn higher(left: Layer?, right: Layer?) -> Layer? {
  a = left else return right
  b = right else return left
  if b.outranks(a) { right } else { left }
}

// Adds the span that comes next. It joins the last segment if that has the same layer, so that
// windows which are hidden or gone leave no borders behind.
pub fn add(edit segments: List<Segment>, span: Span, layer: Layer?) {
  spec first = (old segments).first()?.span.start else span.start

  // In place of a `proved require`, for the reason at the top of this file.
  spec is_next =
    span.start < span.end and tiles(old segments, Span { start: first, end: span.start })

  claim if is_next { tiles(segments, Span { start: first, end: span.end }) }
  claim if is_next {
    every address: Int {
      layer_at(segments, address)
        == if span.has(address) { layer } else { layer_at(old segments, address) }
    }
  }

  if edit segments.last() is some(last) and last.layer == layer {
    last.span.end = span.end
  } else {
    segments.push(Segment { span, layer })
  }
}

// The claims are written in terms of these definitions, which are never compiled.

// A layer shows its cells in order from its first address, and then starts again.
pub spec fn Layer.position_at(self, address: Int) -> Int {
  (address - @span.start).floor_mod(@period)
}

pub spec fn Layer.target_at(self, address: Int) -> Target {
  n = @position_at(address)
  reads: Location = match @source {
    :array(array) => :cell(Cell { array, index: @offset + n })
    :device(device) => :register(Register { device, index: @offset + n })
  }

  writes: Location = if @writes_to is some(first) {
    :register(Register { ..first, index: first.index + n })
  } else {
    reads
  }

  Target { window: @window, reads, writes, is_read_only: @is_read_only }
}

pub spec fn target_at(segments: [Segment], address: Int) -> Target? {
  layer = try layer_at(segments, address)
  layer.target_at(address)
}

// Whether a layer is the highest of those that cover an address, or is none since none does.
pub spec fn wins(winner: Layer?, layers: [Layer], address: Int) -> Bool {
  best = winner else return every layer in layers { not layer.span.has(address) }
  layers.has(best) and best.span.has(address) and every layer in layers {
    if layer.span.has(address) {
      layer.priority <= best.priority
        and (layer.priority < best.priority or layer.window.serial <= best.window.serial)
    }
  }
}

// Whether segments fill a span, in order, with no gaps or overlaps.
pub spec fn tiles(segments: [Segment], span: Span) -> Bool {
  if segments.size == 0 { return span.start == span.end }
  segments[0].span.start == span.start
    and segments[segments.size - 1].span.end == span.end
    and (every segment in segments {
      span.start <= segment.span.start < segment.span.end <= span.end
    })
    and every i in 1..segments.size { segments[i - 1].span.end == segments[i].span.start }
}

pub spec fn has_at(segments: [Segment], index: Int, address: Int) -> Bool {
  0 <= index < segments.size and segments[index].span.has(address)
}

// The layer at an address, found by looking at every segment.
pub spec fn layer_at(segments: [Segment], address: Int) -> Layer? {
  last = segments.last() else return none
  if last.span.start <= address < last.span.end {
    last.layer
  } else {
    layer_at(segments[..segments.size - 1], address)
  }
}
