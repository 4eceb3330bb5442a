// One range of addresses, assembled from windows onto several arrays.
//
// Each address resolves to the highest-priority enabled window that covers it. The windows are
// flattened whenever they change, so an access takes one binary search however they overlap.

pub module

import ./flat_map { FlatMap }
import ./layout { Layout, Member, PlacedWindow, Placement, top }
import ./segments

pub type AccessError = flat_map.AccessError
pub type Addresses = flat_map.Addresses
pub type ArrayId = segments.ArrayId
pub type Cell = segments.Cell
pub type Group = layout.Group
pub type GroupId = segments.GroupId
pub type MapError = layout.MapError
pub trait Mapping = layout.Mapping
pub type Span = segments.Span
pub type Target = segments.Target
pub type Window = layout.Window
pub type WindowId = segments.WindowId

// An address space whose cells are Ts. It owns its arrays. Use an id only with the space that it
// came from, or with a later copy of that space.
pub type Space<T: Copy + Owned> { arrays: List<List<T>>, layout: Layout, flat: FlatMap }

// Returns a space with the addresses from 0 up to size, all unmapped. Its size costs no memory.
pub fn Space.new(size: Int) -> Space<T> {
  require size >= 0

  Space { arrays: [], layout: Layout.new(size), flat: FlatMap.new(size) }
}

pub fn Space.size(self) -> Int { @flat.size }

// Adds a backing array, which has no address until a window shows it.
pub fn Space.add_array(edit self, take cells: List<T>) -> ArrayId {
  id = ArrayId { index: @arrays.size }
  @arrays.push(cells)
  id
}

// Returns an array's cells themselves, to read or to edit, even if its windows are read-only.
pub fn Space.array(self, id: ArrayId) -> edit [T] { @arrays[id.index][..] }

// Returns the window and the cell that an address reaches, or none if it's unmapped.
pub fn Space.resolve(self, address: Int) -> Target? {
  layer = try @flat.layer_at(address)
  layer.target(address)
}

// Yields every address that reaches a cell, in ascending order. It's an iterator because a cell
// that repeats can have more addresses than would fit in memory.
pub fn Space.addresses_of(self, cell: Cell) -> Addresses { @flat.addresses_of(cell) }

// A longest run of addresses that one window wins.
pub data Region { span: Span, window: WindowId, is_read_only: Bool }

// Returns the flattened map, in ascending order. Addresses in no region are unmapped.
pub fn Space.regions(self) -> List<Region> {
  @flat.segments.filter_map(segment => {
    layer = try segment.layer
    Region { span: segment.span, window: layer.window, is_read_only: layer.is_read_only }
  })
}

// Returns the value at an address, or none if it's unmapped.
pub fn Space.get(self, address: Int) -> T? {
  cell = (try @resolve(address)).cell
  @arrays[cell.array.index][cell.index]
}

pub fn Space.set(edit self, address: Int, take value: T) fails AccessError {
  target = @resolve(address) else fail :unmapped(address)
  if target.is_read_only { fail :read_only(address) }
  @arrays[target.cell.array.index][target.cell.index] = value
}

// Returns the values at `count` addresses in a row.
pub fn Space.read(self, address: Int, count: Int) -> List<T> fails AccessError {
  require count >= 0

  pieces = @flat.divide(address, count, :reading)
  var values = List<T>()
  values.reserve(count)
  for piece in pieces {
    values.extend(@arrays[piece.array.index][piece.index..piece.index + piece.size])
  }

  values
}

// Fills a buffer with the values from an address on. If that fails, the buffer is left alone.
pub fn Space.read_into(self, address: Int, edit buffer: [T]) fails AccessError {
  var done = 0
  for piece in @flat.divide(address, buffer.size, :reading) {
    copy_cells(
      @arrays[piece.array.index][piece.index..piece.index + piece.size],
      edit buffer[done..done + piece.size],
    )
    done += piece.size
  }
}

// Writes values from an address on, or fails and changes nothing. If two of the addresses are
// mirrors of one cell, it keeps the later value.
pub fn Space.write(edit self, address: Int, values: [T]) fails AccessError {
  var done = 0
  for piece in @flat.divide(address, values.size, :writing) {
    copy_cells(
      values[done..done + piece.size],
      edit @arrays[piece.array.index][piece.index..piece.index + piece.size],
    )
    done += piece.size
  }
}

fn copy_cells<T: Copy + Owned>(source: [T], edit destination: [T]) {
  require source.size == destination.size

  for i, value in source { destination[i] = value }
}

// Each remapping returns the spans in which `resolve` now gives a different answer. They're in
// order, and no two of them touch. A remapping that fails changes nothing.

pub data Mapped { window: WindowId, changed: List<Span> }

// Adds a window to a group, or else to the space itself.
pub fn Space.map(edit self, window: Window, into: GroupId? = none) -> ignorable Mapped
    fails MapError {
  group = into else top
  id = @layout.add_window(@place(window, group), group)
  Mapped { window: id, changed: @refresh(@layout.span_of(:window(id))) }
}

pub data MappedAll { windows: List<WindowId>, changed: List<Span> }

// Adds windows in order, as one remapping, or fails and adds none. It flattens only once, so for
// thousands of windows it's far faster than calling `map` for each.
pub fn Space.map_all(edit self, windows: [Window], into: GroupId? = none) -> ignorable MappedAll
    fails MapError {
  group = into else top
  placed = windows.map(window => @place(window, group))
  var ids = List<WindowId>(), covered: Span? = none
  for window in placed {
    id = @layout.add_window(window, group)
    ids.push(id)
    span = @layout.span_of(:window(id))
    covered = span.hull(covered else span)
  }

  MappedAll { windows: ids, changed: if covered is some(span) { @refresh(span) } else { [] } }
}

// Checks that a window fits both its group and its array, without adding it.
fn Space.place(self, window: Window, into: GroupId) -> PlacedWindow fails MapError {
  placed = @layout.place(window, into)
  check_cells(@arrays, window.array, window.offset, window.size)
  placed
}

// Adds an empty group, which affects no address.
pub fn Space.add_group(edit self, group: Group, into: GroupId? = none) -> GroupId fails MapError {
  @layout.add_group(group, into else top)
}

// Removes a window for good, or a group and all that it holds. The arrays keep their values.
pub fn Space.unmap(edit self, id: any Mapping) -> ignorable List<Span> fails MapError {
  @refresh(@layout.remove(id.member()))
}

// Makes a window show the same number of cells from somewhere else, in this array or another.
pub fn Space.switch_bank(
  edit self,
  id: WindowId,
  array: ArrayId,
  offset: Int,
) -> ignorable List<Span> fails MapError {
  edit window = @layout.window(id) else fail :removed
  check_cells(@arrays, array, offset, window.period)
  window.array = array
  window.offset = offset
  @refresh(@layout.span_of(:window(id)))
}

// Moves a window or a group to another address in the group that holds it.
pub fn Space.move(edit self, id: any Mapping, at: Int) -> ignorable List<Span> fails MapError {
  (before, after) = @layout.move(id.member(), at)
  (low, high) = if before.start <= after.start { (before, after) } else { (after, before) }

  // What lies between two distant places doesn't have to be flattened again.
  if low.end < high.start { @refresh(low) + @refresh(high) } else { @refresh(low.hull(high)) }
}

pub fn Space.enable(edit self, id: any Mapping) -> ignorable List<Span> fails MapError {
  @adjust(id.member(), (edit placement) => { placement.is_enabled = true })
}

pub fn Space.disable(edit self, id: any Mapping) -> ignorable List<Span> fails MapError {
  @adjust(id.member(), (edit placement) => { placement.is_enabled = false })
}

pub fn Space.set_priority(edit self, id: any Mapping, priority: i32) -> ignorable List<Span>
    fails MapError {
  @adjust(id.member(), (edit placement) => { placement.priority = priority })
}

pub fn Space.set_read_only(edit self, id: any Mapping, is_read_only: Bool) -> ignorable List<Span>
    fails MapError {
  @adjust(id.member(), (edit placement) => { placement.is_read_only = is_read_only })
}

// Makes a change that leaves a member where it is.
fn Space.adjust(edit self, member: Member, change: fn(edit Placement)) -> List<Span>
    fails MapError {
  edit placement = @layout.placement(member) else fail :removed
  change(edit placement)
  @refresh(@layout.span_of(member))
}

// Brings a span of the flat map up to date with the layout, and returns what changed.
fn Space.refresh(edit self, span: Span) -> List<Span> {
  if span.start < span.end { @flat.update(span, @layout.layers_in(span)) } else { [] }
}

fn check_cells<T: Copy + Owned>(arrays: [List<T>], array: ArrayId, offset: Int, count: Int)
    fails MapError {
  cells = arrays.get(array.index) else fail :unknown_array
  if offset < 0 or offset > cells.size - count { fail :outside_array }
}
