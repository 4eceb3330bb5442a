// One range of addresses, assembled from windows onto several arrays and devices.
//
// Each address resolves to the highest-priority enabled window that covers it. The windows are
// flattened whenever they change, so an access takes one binary search however they overlap.
//
// This file has the space, and the calls that add storage and look addresses up. accesses.stet has
// the reads, writes and copies, and remappings.stet the calls that change windows and groups. The
// other public types are in types.stet and ids.stet, and the terms for claims in space_terms.stet.

pub module

part accesses, bulk, remappings, space_terms, types, proofs/mapspace

import ./changes { is_listed, lists_exactly }
import ./flat_map { FlatMap, Piece, Pieces }
import ./ids { GroupKey, Member, Source }
import ./layout {
  Adjustment, Layout, PlacedWindow, Placement, batch_grows, empty_group, groups_stay, key_of,
  stale_only_at, top, winner_resolves,
}
import ./reflatten { is_flattening, refresh, refresh_all }
import ./segments { Access, layer_at, target_at }

pub type Addresses = flat_map.Addresses
pub type ArrayId = ids.ArrayId
pub type DeviceId = ids.DeviceId
pub type GroupId = ids.GroupId
pub type WindowId = ids.WindowId
pub trait Bank = ids.Bank
pub trait Mapping = ids.Mapping

// An address space whose cells are Ts. It owns its arrays. Use an id only with the space that it
// came from, or with a later copy of that space.
pub type Space<T: Copy + Owned> {
  arrays: List<List<T>>,

  // How many registers each device has.
  devices: List<Int>,
  layout: Layout,
  flat: FlatMap,
}
  // The flat map is never out of date.
  claim is_flattening(@flat, @layout) and @flat.size == @layout.room(top)

  // All that a window shows or writes to exists, even if the window is hidden or disabled.
  claim every id: WindowId {
    if @layout.window_of(id) is some(window) {
      has_items(@arrays, @devices, window.source, window.offset, window.period)
        and can_send(@devices, window.writes_to, window.period)
    }
  }

// Returns a space with the addresses from 0 up to size, all unmapped. Its size costs no memory.
pub fn Space.new(size: Int) -> Space<T> {
  require size >= 0
  claim result.size() == size and every id: WindowId { result.layout.window_of(id) is none }
  claim every id: GroupId { not result.layout.has(:group(id.key)) }

  Space { arrays: [], devices: [], layout: Layout.new(size), flat: FlatMap.new(size) }
}

pub fn Space.size(self) -> Int { @flat.size }

// Adds a backing array, which has no address until a window shows it.
pub fn Space.add_array(edit self, take cells: List<T>) -> ArrayId {
  claim identical(@arrays, old @arrays + [cells]) and result.index == old @arrays.size
  claim identical(self, Space { ..old self, arrays: @arrays })

  id = ArrayId { index: @arrays.size }
  @arrays.push(cells)
  id
}

// Returns an array's cells themselves, to read or to edit, even if its windows are read-only.
pub fn Space.array(self, id: ArrayId) -> edit [T] { @arrays[id.index][..] }

// Adds a device, whose registers are counted from 0. It stores no values, so its size costs no
// memory.
pub fn Space.add_device(edit self, register_count: Int) -> DeviceId {
  require register_count >= 0
  claim @devices == old @devices + [register_count] and result.index == old @devices.size
  claim identical(self, Space { ..old self, devices: @devices })

  id = DeviceId { index: @devices.size }
  @devices.push(register_count)
  id
}

// Returns the window that wins an address and where its reads and writes go, or none if it's
// unmapped.
pub fn Space.resolve(self, address: Int) -> Target? {
  claim result == target_at(@flat.segments, address)
  claim @layout.resolves(address, result) by {
    winner_resolves(@layout, layer_at(@flat.segments, address), address)
  }

  claim FlatMap.find.calls.size <= 1
  claim never panics

  layer = try @flat.layer_at(address)
  layer.target(address)
}

// Yields every address that reaches a cell, even only to read it, in ascending order. It's an
// iterator because a cell that repeats can have more addresses than would fit in memory.
pub fn Space.addresses_of(self, cell: Cell) -> Addresses { @flat.addresses_of(:cell(cell)) }

// Yields every address whose reads or writes are directed to a register, read-only or not, once
// each and in ascending order.
pub fn Space.addresses_of_register(self, register: Register) -> Addresses {
  @flat.addresses_of(:register(register))
}

// Returns the flattened map, in ascending order. Addresses in no region are unmapped.
pub fn Space.regions(self) -> List<Region> {
  @flat.segments.filter_map(segment => {
    layer = try segment.layer
    Region { span: segment.span, window: layer.window, is_read_only: layer.is_read_only }
  })
}
