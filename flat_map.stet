// The whole space as a sorted list of segments, which is all that an access has to search.

import ./changes { are_apart, differences, is_listed, lists_changes, may_list }
import ./ids { Source }
import ./mapspace { AccessError, Cell, Location, Span }
import ./segments {
  Access, Layer, Segment, add, advance, excerpt, flatten, has_at, layer_at, layer_throughout,
  splice, target_at, tiles, wins,
}

// Only a live access may reach a device.
pub type Mode = plain | live

// The segments run from 0 to size with no gaps, since unmapped addresses have segments too.
pub type FlatMap { pub readonly size: Int, pub readonly segments: List<Segment> }
  claim tiles(@segments, Span { start: 0, end: @size })
  claim every address: Int {
    if layer_at(@segments, address) is some(layer) {
      layer.span.has(address) and 0 <= address < @size
    }
  }

pub fn FlatMap.new(size: Int) -> FlatMap {
  require size >= 0
  claim result.size == size and every address: Int { result.layer_at(address) is none }

  span = Span { start: 0, end: size }
  FlatMap { size, segments: if size == 0 { [] } else { [Segment { span, layer: none }] } }
}

// Returns the index of the segment that has an address. test/one_search.py checks its speed.
pub fn FlatMap.find(self, address: Int) -> Int {
  require 0 <= address < @size
  claim has_at(@segments, result, address)

  @segments.partition_point(segment => segment.span.end <= address)
}

pub fn FlatMap.layer_at(self, address: Int) -> read Layer? {
  claim result == layer_at(@segments, address)

  if 0 <= address < @size { try @segments[@find(address)].layer } else { none }
}

// Divides a bulk access into pieces. It checks every address first, so a caller that has the pieces
// can't be stopped halfway.
pub fn FlatMap.divide(self, address: Int, count: Int, access: Access, mode: Mode) -> Pieces
    fails AccessError {
  require count >= 0
  claim succeeds == every at in address..address + count { @allows(access, mode, at) }
  claim if fails error { @is_first_fault(error, access, mode, address) }
  claim if succeeds {
    identical(result.flat, self)
      and result.access == access
      and result.address == address
      and result.end == address + count
  }

  if count == 0 {
    return Pieces { flat: self, access, index: 0, address, end: address }
  }

  // These are the addresses at fault when an access starts or ends outside the space.
  prove (0 <= address < @size or not @allows(access, mode, address))
    and not @allows(access, mode, @size)
  if not 0 <= address < @size { fail :unmapped(address) }
  first = @find(address)
  for i in first..@segments.size {
    spec checked = if i == first { address } else { @segments[i - 1].span.end }

    invariant address <= checked < address + count
    invariant every at in address..checked { @allows(access, mode, at) }

    proof layer_throughout(@segments, Span { start: 0, end: @size }, i)
    segment = @segments[i]
    start = max(address, segment.span.start)
    prove layer_at(@segments, start) == segment.layer
    layer = segment.layer else fail :unmapped(start)
    if access == :writing and layer.is_read_only { fail :read_only(start) }
    if mode == :plain and layer.origin(access).0 is :device(_) { fail :device(start) }
    if count <= segment.span.end - address {
      return Pieces { flat: self, access, index: first, address, end: address + count }
    }
  }

  fail :unmapped(@size)
}

// Cells or registers that are next to each other both in their source and in the space.
pub data Piece { source: Source, index: Int, size: Int } where size > 0

// The pieces from address up to end. The index is of the segment that has that address.
pub type Pieces {
  pub readonly flat: read FlatMap,
  pub readonly access: Access,
  index: Int,
  pub readonly address: Int,
  pub readonly end: Int,
}
  claim @address == @end or (@address < @end and has_at(@flat.segments, @index, @address))
  claim every at in @address..@end { layer_at(@flat.segments, at) is not none }

pub Pieces is Iterator {
  // A piece stops at a border between segments, and where its window starts to repeat.
  fn next(edit self) -> Piece? {
    claim identical(@flat, old @flat) and @access == old @access and @end == old @end
    claim (result is none) == (old @address == @end)
    claim if result is some(piece) {
      piece.size > 0
        and @address == old @address + piece.size
        and @flat.has_piece(@access, old @address, piece)
    } else {
      @address == @end
    }

    if @address == @end { return none }
    proof layer_throughout(@flat.segments, Span { start: 0, end: @flat.size }, @index)
    segment = @flat.segments[@index]
    prove layer_at(@flat.segments, @address) == segment.layer
    layer = segment.layer else panic("divide found every address to be mapped")
    proof advance(layer, @address)
    position = layer.position(@address)
    size = min(min(@end, segment.span.end) - @address, layer.period - position)
    @address += size
    if @address == segment.span.end { @index += 1 }
    (source, first) = layer.origin(@access)
    Piece { source, index: first + position, size }
  }
}

// Returns the first address from `start` on that reaches a cell or a register.
fn FlatMap.next_address(self, location: Location, start: Int) -> Int? {
  require start >= 0
  claim if result is some(found) { start <= found < @size and @reaches(found, location) }
  claim every address in start..(result else @size) { not @reaches(address, location) }

  if start >= @size { return none }
  first = @find(start)
  for i in first..@segments.size {
    invariant every address in start..(if i == first { start } else { @segments[i - 1].span.end }) {
      not @reaches(address, location)
    }

    proof layer_throughout(@segments, Span { start: 0, end: @size }, i)
    segment = @segments[i]
    layer = segment.layer else continue
    span = Span { start: max(start, segment.span.start), end: segment.span.end }

    // So the span is part of the layer's, as the claims of `first_address` need.
    prove layer_at(@segments, span.start) == layer and layer_at(@segments, span.end - 1) == layer
    if layer.first_address(location, span) is some(address) { return address }
  }

  none
}

// The addresses that reach a cell or a register, from `start` on.
pub type Addresses { flat: read FlatMap, location: Location, internal readonly start: Int }
  claim @start >= 0

pub fn FlatMap.addresses_of(self, location: Location) -> Addresses {
  claim identical(result.flat, self) and result.location == location and result.start == 0

  Addresses { flat: self, location, start: 0 }
}

pub Addresses is Iterator {
  fn next(edit self) -> Int? {
    claim identical(@flat, old @flat) and @location == old @location
    claim if result is some(found) {
      found >= old @start and @flat.reaches(found, @location) and @start == found + 1
    }

    claim every skipped: Int {
      if old @start <= skipped and (result is none or skipped < @start - 1) {
        not @flat.reaches(skipped, @location)
      }
    }

    address = try @flat.next_address(@location, @start)
    @start = address + 1
    address
  }
}

// Flattens one span again, given every layer that overlaps it. Returns what changed.
pub fn FlatMap.update(edit self, span: Span, layers: [Layer]) -> List<Span> {
  require 0 <= span.start < span.end <= @size
  claim @size == old @size
  claim lists_changes(result, old @segments, @segments) and are_apart(result)
  claim every address: Int {
    if is_listed(result, address) {
      may_list(layer_at(old @segments, address), layer_at(@segments, address), address)
    }
  }

  claim every address: Int {
    if span.has(address) {
      wins(layer_at(@segments, address), layers, address)
    } else {
      layer_at(@segments, address) == layer_at(old @segments, address)
    }
  }

  // The neighbors on both sides are replaced too, since they may join the new segments.
  first = @find(max(span.start - 1, 0))
  last = @find(min(span.end, @size - 1))
  before = Span { start: @segments[first].span.start, end: span.start }
  after = Span { start: span.end, end: @segments[last].span.end }

  var replacement = List<Segment>()
  if before.start < before.end { add(edit replacement, before, @segments[first].layer) }
  fresh = flatten(layers, span)
  proof layer_throughout(@segments, Span { start: 0, end: @size }, first)
  for i, segment in fresh {
    spec end = if i == 0 { span.start } else { fresh[i - 1].span.end }

    invariant tiles(replacement, Span { start: before.start, end })
    invariant every address in before.start..end {
      layer_at(replacement, address)
        == layer_at(if address < span.start { @segments } else { fresh }, address)
    }

    add(edit replacement, segment.span, segment.layer)
  }

  if after.start < after.end { add(edit replacement, after, @segments[last].layer) }

  replaced = Span { start: before.start, end: after.end }
  proof excerpt(@segments, @size, first, last + 1)
  changed = differences(@segments[first..last + 1], replacement, replaced)
  proof splice(@segments, @size, first, last + 1, replacement)
  @segments.replace_range(first, last + 1, replacement)

  changed
}

// The claims are written in terms of these definitions, which are never compiled.

pub spec fn FlatMap.location_at(self, access: Access, address: Int) -> Location? {
  target = try target_at(@segments, address)
  target.location(access)
}

pub spec fn FlatMap.cell_at(self, access: Access, address: Int) -> Cell? {
  if @location_at(access, address) is some(:cell(cell)) { cell } else { none }
}

pub spec fn FlatMap.reaches(self, address: Int, location: Location) -> Bool {
  target_at(@segments, address) is some(target) and target.reaches(location)
}

// Whether the addresses from `start` on go to a piece's cells or registers, in order.
pub spec fn FlatMap.has_piece(self, access: Access, start: Int, piece: Piece) -> Bool {
  every at in start..start + piece.size {
    @location_at(access, at) is some(found) and found.is_at(piece.source, piece.index + at - start)
  }
}

pub spec fn FlatMap.allows(self, access: Access, mode: Mode, address: Int) -> Bool {
  target_at(@segments, address) is some(target)
    and (access == :reading or not target.is_read_only)
    and (mode == :live or target.location(access) is :cell(_))
}

// Whether an error names the first address from `start` on that refuses an access, and says why.
pub spec fn FlatMap.is_first_fault(
  self,
  error: AccessError,
  access: Access,
  mode: Mode,
  start: Int,
) -> Bool {
  fault = match error {
    :unmapped(address) | :read_only(address) | :device(address) => address
  }

  start <= fault
    and (every at in start..fault { @allows(access, mode, at) })
    and not @allows(access, mode, fault)
    and (error is :unmapped(_)) == (layer_at(@segments, fault) is none)
    and (error is :read_only(_))
      == (access == :writing and layer_at(@segments, fault)?.is_read_only == true)
}

pub spec fn FlatMap.allows_copy(
  self,
  mode: Mode,
  source: Int,
  destination: Int,
  count: Int,
) -> Bool {
  (every at in source..source + count { @allows(:reading, mode, at) })
    and every at in destination..destination + count { @allows(:writing, mode, at) }
}

// Whether an error is the one that a copy's read would give, or if there's none, its write.
pub spec fn FlatMap.is_copy_fault(
  self,
  error: AccessError,
  mode: Mode,
  source: Int,
  destination: Int,
  count: Int,
) -> Bool {
  if (every at in source..source + count { @allows(:reading, mode, at) }) {
    @is_first_fault(error, :writing, mode, destination)
  } else {
    @is_first_fault(error, :reading, mode, source)
  }
}
