// One range of addresses, assembled from windows onto several arrays and devices.
//
// Each address resolves to the highest-priority enabled window that covers it. The windows are
// flattened whenever they change, so an access takes one binary search however they overlap.

pub module

part live, remappings, space_terms, types, proofs/mapspace

import ./changes { is_listed, lists_exactly }
import ./flat_map { FlatMap, Piece, Pieces }
import ./ids { Member, Source }
import ./layout {
  Layout, PlacedWindow, Placement, batch_grows, empty_group, groups_stay, stale_only_at, top,
  winner_resolves,
}
import ./reflatten { is_flattening, refresh, refresh_all }
import ./segments { Access, layer_at, target_at }

pub type Addresses = flat_map.Addresses
pub type ArrayId = ids.ArrayId
pub type DeviceId = ids.DeviceId
pub type GroupId = ids.GroupId
pub type WindowId = ids.WindowId
pub trait Bank = ids.Bank
pub trait Mapping = ids.Mapping

// An address space whose cells are Ts. It owns its arrays. Use an id only with the space that it
// came from, or with a later copy of that space.
pub type Space<T: Copy + Owned> {
  arrays: List<List<T>>,

  // How many registers each device has.
  devices: List<Int>,
  layout: Layout,
  flat: FlatMap,
}
  // The flat map is never out of date.
  claim is_flattening(@flat, @layout) and @flat.size == @layout.room(top)

  // All that a window shows or writes to exists, even if the window is hidden or disabled.
  claim every id: WindowId {
    if @layout.window_of(id) is some(window) {
      has_items(@arrays, @devices, window.source, window.offset, window.period)
        and can_send(@devices, window.writes_to, window.period)
    }
  }

// Returns a space with the addresses from 0 up to size, all unmapped. Its size costs no memory.
pub fn Space.new(size: Int) -> Space<T> {
  require size >= 0
  claim result.size() == size and every id: WindowId { result.layout.window_of(id) is none }
  claim every id: GroupId { not result.layout.has(:group(id.key)) }

  Space { arrays: [], devices: [], layout: Layout.new(size), flat: FlatMap.new(size) }
}

pub fn Space.size(self) -> Int { @flat.size }

// Adds a backing array, which has no address until a window shows it.
pub fn Space.add_array(edit self, take cells: List<T>) -> ArrayId {
  claim identical(@arrays, old @arrays + [cells]) and result.index == old @arrays.size
  claim identical(self, Space { ..old self, arrays: @arrays })

  id = ArrayId { index: @arrays.size }
  @arrays.push(cells)
  id
}

// Returns an array's cells themselves, to read or to edit, even if its windows are read-only.
pub fn Space.array(self, id: ArrayId) -> edit [T] { @arrays[id.index][..] }

// Adds a device, whose registers are counted from 0. It stores no values, so its size costs no
// memory.
pub fn Space.add_device(edit self, register_count: Int) -> DeviceId {
  require register_count >= 0
  claim @devices == old @devices + [register_count] and result.index == old @devices.size
  claim identical(self, Space { ..old self, devices: @devices })

  id = DeviceId { index: @devices.size }
  @devices.push(register_count)
  id
}

// Returns the window that wins an address and where its reads and writes go, or none if it's
// unmapped.
pub fn Space.resolve(self, address: Int) -> Target? {
  claim result == target_at(@flat.segments, address)
  claim @layout.resolves(address, result) by {
    winner_resolves(@layout, layer_at(@flat.segments, address), address)
  }

  claim FlatMap.find.calls.size <= 1
  claim never panics

  layer = try @flat.layer_at(address)
  layer.target(address)
}

// Yields every address that reaches a cell, even only to read it, in ascending order. It's an
// iterator because a cell that repeats can have more addresses than would fit in memory.
pub fn Space.addresses_of(self, cell: Cell) -> Addresses { @flat.addresses_of(:cell(cell)) }

// Yields every address whose reads or writes are directed to a register, read-only or not, once
// each and in ascending order.
pub fn Space.addresses_of_register(self, register: Register) -> Addresses {
  @flat.addresses_of(:register(register))
}

// Returns the flattened map, in ascending order. Addresses in no region are unmapped.
pub fn Space.regions(self) -> List<Region> {
  @flat.segments.filter_map(segment => {
    layer = try segment.layer
    Region { span: segment.span, window: layer.window, is_read_only: layer.is_read_only }
  })
}

// The plain accesses never reach a device. They refuse an address at which they would.

// Returns the value at an address, or none if it's unmapped or a device's.
pub fn Space.get(self, address: Int) -> T? {
  claim (result is not none) == (@resolve(address)?.reads is some(:cell(_)))
  claim identical(result, @value_at(address))
  claim FlatMap.find.calls.size <= 1
  claim never panics

  layer = try @flat.layer_at(address)
  :cell(cell) = layer.location(:reading, address) else return none
  @arrays[cell.array.index][cell.index]
}

pub fn Space.set(edit self, address: Int, take value: T) fails AccessError {
  claim succeeds == (old self).is_writable(address)
  claim if fails error { @flat.is_first_fault(error, :writing, :plain, address) }
  claim FlatMap.find.calls.size <= 1
  claim never panics
  claim if fails { identical(self, old self) }
  claim identical(self, Space { ..old self, arrays: @arrays })
  claim if succeeds {
    every cell: Cell {
      identical(
        @stored(cell),
        if @flat.cell_at(:writing, address) == cell {
          some(old value)
        } else {
          (old self).stored(cell)
        },
      )
    }
  }

  layer = @flat.layer_at(address) else fail :unmapped(address)
  if layer.is_read_only { fail :read_only(address) }
  :cell(cell) = layer.location(:writing, address) else fail :device(address)
  @arrays[cell.array.index][cell.index] = value
}

// Returns the values at `count` addresses in a row.
pub fn Space.read(self, address: Int, count: Int) -> List<T> fails AccessError {
  require count >= 0
  claim succeeds == every at in address..address + count { @is_readable(at) }
  claim if fails error { @flat.is_first_fault(error, :reading, :plain, address) }
  claim if succeeds { result.size == count and @holds(address, result) }
  claim FlatMap.find.calls.size <= 1
  claim never panics

  pieces = @flat.divide(address, count, :reading, :plain)
  @read_cells(pieces, address, count)
}

// Does a plain read that `divide` has accepted.
fn Space.read_cells(self, pieces: Pieces, address: Int, count: Int) -> List<T> {
  require pieces.address == address and pieces.end == address + count
  proved require identical(pieces.flat, @flat) and pieces.access == :reading
  proved require every at in address..address + count { @is_readable(at) }
  claim result.size == count and @holds(address, result)
  claim never panics

  var values = List<T>()
  values.reserve(count)
  for piece in copy pieces {
    invariant identical(_rest.flat, @flat) and _rest.end == address + count
    invariant _rest.address == address + values.size and @holds(address, values)

    proof piece_exists(self, :reading, address + values.size, piece)

    // Without this step, an importer can't always prove that `array_of` doesn't panic.
    prove piece.source is :array(_) by {
      piece_is_plain(@flat, :reading, address + values.size, piece)
    }

    values.extend(@arrays[array_of(piece).index][piece.index..piece.index + piece.size])
  }

  values
}

// Fills a buffer with the values from an address on. If that fails, the buffer is left alone.
pub fn Space.read_into(self, address: Int, edit buffer: [T]) fails AccessError {
  claim succeeds == every at in address..address + buffer.size { @is_readable(at) }
  claim if fails error { @flat.is_first_fault(error, :reading, :plain, address) }
  claim if succeeds { @holds(address, buffer) } else { identical(buffer, old buffer) }
  claim FlatMap.find.calls.size <= 1
  claim never panics

  var done = 0
  for piece in @flat.divide(address, buffer.size, :reading, :plain) {
    invariant _rest.address == address + done
      and 0 <= done <= buffer.size
      and @holds(address, buffer[..done])

    proof piece_exists(self, :reading, address + done, piece)

    // As in `read_cells`, importers need this step.
    prove piece.source is :array(_) by { piece_is_plain(@flat, :reading, address + done, piece) }
    copy_cells(
      @arrays[array_of(piece).index][piece.index..piece.index + piece.size],
      edit buffer[done..done + piece.size],
    )
    done += piece.size
  }
}

// Writes values from an address on, or fails and changes nothing. If two of the addresses are
// mirrors of one cell, it keeps the later value.
pub fn Space.write(edit self, address: Int, values: [T]) fails AccessError {
  claim succeeds == every at in address..address + values.size { (old self).is_writable(at) }
  claim if fails error { @flat.is_first_fault(error, :writing, :plain, address) }
  claim FlatMap.find.calls.size <= 1
  claim never panics
  claim if fails { identical(self, old self) }
  claim identical(self, Space { ..old self, arrays: @arrays })
  claim if succeeds {
    every cell: Cell {
      identical(@stored(cell), (old self).stored_after(address, values, cell))
    }
  }

  pieces = @flat.divide(address, values.size, :writing, :plain)
  write_cells(edit @arrays, pieces, address, values, proof_only(self))
}

// Does a plain write that `divide` has accepted. The pieces borrow the space's flat map, so this
// takes just its arrays. The space as it was is there for the claims to read.
fn write_cells<T: Copy + Owned>(
  edit arrays: List<List<T>>,
  pieces: Pieces,
  address: Int,
  values: [T],
  space: ProofOnly<Space<T>>,
) {
  require pieces.address == address and pieces.end == address + values.size
  proved require identical(pieces.flat, space.flat) and pieces.access == :writing
  proved require identical(arrays, space.arrays)
  proved require every at in address..address + values.size { space.is_writable(at) }
  claim has_stored(arrays, space, address, values)
  claim arrays.size == old arrays.size
    and every i, cells in arrays { cells.size == (old arrays)[i].size }
  claim never panics

  var done = 0
  for piece in copy pieces {
    invariant _rest.address == address + done and 0 <= done <= values.size
    invariant arrays.size == old arrays.size
      and every i, cells in arrays { cells.size == (old arrays)[i].size }

    // The cells are as if the values so far had been written one at a time.
    invariant every cell: Cell {
      identical(stored_in(arrays, cell), space.stored_after(address, values[..done], cell))
    }

    prove every cell: Cell {
      identical(
        space.stored_after(address, values[..done + piece.size], cell),
        if piece.source == :array(cell.array)
            and piece.index <= cell.index < piece.index + piece.size {
          some(values[done + cell.index - piece.index])
        } else {
          space.stored_after(address, values[..done], cell)
        },
      )
    } by {
      write_piece(space, address, values, done, piece, piece.size, cell)
    }

    proof piece_exists(space, :writing, address + done, piece)

    // As in `read_cells`, importers need this step.
    prove piece.source is :array(_) by {
      piece_is_plain(space.flat, :writing, address + done, piece)
    }

    copy_cells(
      values[done..done + piece.size],
      edit arrays[array_of(piece).index][piece.index..piece.index + piece.size],
    )
    done += piece.size
  }
}

// Reads `count` values from the source on, and then writes them from the destination on, so the two
// ranges may overlap. If either is refused, it changes nothing.
pub fn Space.copy(edit self, source: Int, destination: Int, count: Int) fails AccessError {
  require count >= 0
  claim succeeds == (old @flat).allows_copy(:plain, source, destination, count)
  claim if fails error {
    @flat.is_copy_fault(error, :plain, source, destination, count)
  }

  claim FlatMap.find.calls.size <= 2
  claim never panics
  claim if fails { identical(self, old self) }
  claim identical(self, Space { ..old self, arrays: @arrays })
  claim if succeeds {
    any earlier: List<T> {
      earlier.size == count
        and (old self).holds(source, earlier)
        and has_stored(@arrays, old self, destination, earlier)
    }
  }

  // The count may be more than memory holds, so both ranges are checked before anything is read.
  reads = @flat.divide(source, count, :reading, :plain)
  writes = @flat.divide(destination, count, :writing, :plain)
  values = @read_cells(reads, source, count)
  write_cells(edit @arrays, writes, destination, values, proof_only(self))
}

fn array_of(piece: Piece) -> ArrayId {
  :array(array) = piece.source else panic("divide refuses a plain access to a device")
  array
}

fn copy_cells<T: Copy + Owned>(source: [T], edit destination: [T]) {
  require source.size == destination.size
  claim identical(destination, source)

  for i, value in source { destination[i] = value }
}
