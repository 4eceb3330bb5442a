// The whole space as a sorted list of segments, which is all that an access has to search.

import ./changes { differences }
import ./segments {
  ArrayId, Cell, Layer, Segment, Span, add, flatten, has_at, layer_at, layer_throughout, splice,
  tiles, wins,
}

// Why an access was refused, and the first address that was at fault.
pub type AccessError = unmapped(Int) | read_only(Int)

pub AccessError is Shown {
  fn text(self) -> Text {
    match self {
      :unmapped(address) => "address {address} is unmapped"
      :read_only(address) => "address {address} is read-only"
    }
  }
}

pub type Access = reading | writing

// The segments run from 0 to size with no gaps, since unmapped addresses have segments too.
pub type FlatMap { pub readonly size: Int, pub readonly segments: List<Segment> }
  claim tiles(@segments, Span { start: 0, end: @size })

pub fn FlatMap.new(size: Int) -> FlatMap {
  require size >= 0
  claim result.size == size and every address: Int { result.layer_at(address) is none }

  span = Span { start: 0, end: size }
  FlatMap { size, segments: if size == 0 { [] } else { [Segment { span, layer: none }] } }
}

// Returns the index of the segment that has an address.
pub fn FlatMap.find(self, address: Int) -> Int {
  require 0 <= address < @size
  claim has_at(@segments, result, address)

  @segments.partition_point(segment => segment.span.end <= address)
}

pub fn FlatMap.layer_at(self, address: Int) -> read Layer? {
  claim result == layer_at(@segments, address)

  if 0 <= address < @size { try @segments[@find(address)].layer } else { none }
}

// Divides a bulk access into pieces. It checks every address first, so a caller that has the pieces
// can't be stopped halfway.
pub fn FlatMap.divide(self, address: Int, count: Int, access: Access) -> Pieces fails AccessError {
  require count >= 0

  if count == 0 {
    return Pieces { segments: @segments[..0], address, end: address }
  }

  if not 0 <= address < @size { fail :unmapped(address) }
  segments = @segments[@find(address)..]
  for segment in segments {
    start = max(address, segment.span.start)
    layer = segment.layer else fail :unmapped(start)
    if access == :writing and layer.is_read_only { fail :read_only(start) }
    if count <= segment.span.end - address {
      return Pieces { segments, address, end: address + count }
    }
  }

  fail :unmapped(@size)
}

// Cells that are next to each other both in their array and in the space.
pub data Piece { array: ArrayId, index: Int, size: Int }

// The pieces from address up to end. The first segment has that address.
pub type Pieces { segments: [Segment], address: Int, end: Int }

pub Pieces is Iterator {
  // A piece stops at a border between segments, and where its window starts to repeat.
  fn next(edit self) -> Piece? {
    if @address == @end { return none }
    segment = @segments[0]
    layer = segment.layer else panic("divide found every address to be mapped")
    cell = layer.target(@address).cell
    size = min(min(@end, segment.span.end) - @address, layer.offset + layer.period - cell.index)
    @address += size
    if @address == segment.span.end { @segments = @segments[1..] }
    Piece { array: cell.array, index: cell.index, size }
  }
}

// Returns the first address from `start` on that reaches a cell.
fn FlatMap.next_address(self, cell: Cell, start: Int) -> Int? {
  require start >= 0

  if start >= @size { return none }
  for segment in @segments[@find(start)..] {
    layer = segment.layer else continue
    span = Span { start: max(start, segment.span.start), end: segment.span.end }
    if layer.first_address(cell, span) is some(address) { return address }
  }

  none
}

// The addresses that reach a cell, from `start` on.
pub type Addresses { flat: read FlatMap, cell: Cell, start: Int }

pub fn FlatMap.addresses_of(self, cell: Cell) -> Addresses {
  Addresses { flat: self, cell, start: 0 }
}

pub Addresses is Iterator {
  fn next(edit self) -> Int? {
    address = try @flat.next_address(@cell, @start)
    @start = address + 1
    address
  }
}

// Flattens one span again, given every layer that overlaps it. Returns what changed.
pub fn FlatMap.update(edit self, span: Span, layers: [Layer]) -> List<Span> {
  require 0 <= span.start < span.end <= @size
  claim @size == old @size
  claim every address: Int {
    if span.has(address) {
      wins(layer_at(@segments, address), layers, address)
    } else {
      layer_at(@segments, address) == layer_at(old @segments, address)
    }
  }

  // The neighbors on both sides are replaced too, since they may join the new segments.
  first = @find(max(span.start - 1, 0))
  last = @find(min(span.end, @size - 1))
  before = Span { start: @segments[first].span.start, end: span.start }
  after = Span { start: span.end, end: @segments[last].span.end }

  var replacement = List<Segment>()
  if before.start < before.end { add(edit replacement, before, @segments[first].layer) }
  fresh = flatten(layers, span)
  proof layer_throughout(@segments, Span { start: 0, end: @size }, first)
  proof layer_throughout(@segments, Span { start: 0, end: @size }, last)
  for i, segment in fresh {
    spec end = if i == 0 { span.start } else { fresh[i - 1].span.end }

    invariant tiles(replacement, Span { start: before.start, end })
    invariant every address in before.start..end {
      layer_at(replacement, address)
        == layer_at(if address < span.start { @segments } else { fresh }, address)
    }

    proof layer_throughout(fresh, span, i)
    add(edit replacement, segment.span, segment.layer)
  }

  if after.start < after.end { add(edit replacement, after, @segments[last].layer) }

  replaced = Span { start: before.start, end: after.end }
  changed = differences(@segments[first..last + 1], replacement, replaced)
  proof splice(@segments, @size, first, last + 1, replacement)
  @segments.replace_range(first, last + 1, replacement)
  changed
}
