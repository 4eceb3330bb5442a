// The whole space as a sorted list of segments, which is all that an access has to search.

import ./segments { Layer, Segment, Span, add, flatten }

// The segments run from 0 to size with no gaps, since unmapped addresses have segments too.
pub type FlatMap { pub readonly size: Int, pub readonly segments: List<Segment> }

pub fn FlatMap.new(size: Int) -> FlatMap {
  require size >= 0

  span = Span { start: 0, end: size }
  FlatMap { size, segments: if size == 0 { [] } else { [Segment { span, layer: none }] } }
}

// Returns the index of the segment that has an address.
pub fn FlatMap.find(self, address: Int) -> Int {
  require 0 <= address < @size

  @segments.partition_point(segment => segment.span.end <= address)
}

pub fn FlatMap.layer_at(self, address: Int) -> read Layer? {
  if 0 <= address < @size { try @segments[@find(address)].layer } else { none }
}

// Flattens one span again, given every layer that overlaps it.
pub fn FlatMap.update(edit self, span: Span, layers: [Layer]) {
  require 0 <= span.start < span.end <= @size

  // The neighbors on both sides are replaced too, since they may join the new segments.
  first = @find(max(span.start - 1, 0))
  last = @find(min(span.end, @size - 1))
  before = Span { start: @segments[first].span.start, end: span.start }
  after = Span { start: span.end, end: @segments[last].span.end }

  var replacement = List<Segment>()
  if before.start < before.end { add(edit replacement, before, @segments[first].layer) }
  for segment in flatten(layers, span) { add(edit replacement, segment.span, segment.layer) }
  if after.start < after.end { add(edit replacement, after, @segments[last].layer) }
  @segments.replace_range(first, last + 1, replacement)
}
