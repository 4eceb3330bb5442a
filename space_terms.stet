// The terms in which claims describe a space. They're never compiled, and a user's claims may use
// those that are `pub`.

part of mapspace

pub spec fn Space.is_mapped(self, address: Int) -> Bool { @flat.allows(:reading, :live, address) }

// These two are about plain accesses.
pub spec fn Space.is_readable(self, address: Int) -> Bool {
  @flat.allows(:reading, :plain, address)
}

pub spec fn Space.is_writable(self, address: Int) -> Bool {
  @flat.allows(:writing, :plain, address)
}

pub spec fn Space.can_map(self, window: Window, into: GroupId?) -> Bool {
  @can_take(window, key_of(into))
}

spec fn Space.can_take(self, window: Window, group: GroupKey) -> Bool {
  @layout.can_hold(window, group)
    and can_send(@devices, window.writes_to, window.size)
    and (if window.array is some(array) { has_cells(@arrays, array, window.offset, window.size) })
    and if window.device is some(device) {
      has_registers(@devices, device, window.offset, window.size)
    }
}

spec fn can_send(devices: [Int], writes_to: Register?, count: Int) -> Bool {
  first = writes_to else return true
  has_registers(devices, first.device, first.index, count)
}

spec fn has_items<T: Copy + Owned>(
  arrays: [List<T>],
  devices: [Int],
  source: Source,
  offset: Int,
  count: Int,
) -> Bool {
  match source {
    :array(array) => has_cells(arrays, array, offset, count)
    :device(device) => has_registers(devices, device, offset, count)
  }
}

pub spec fn has_registers(devices: [Int], device: DeviceId, offset: Int, count: Int) -> Bool {
  device.index < devices.size and 0 <= offset and offset + count <= devices[device.index]
}

pub spec fn has_cells<T: Copy + Owned>(
  arrays: [List<T>],
  array: ArrayId,
  offset: Int,
  count: Int,
) -> Bool {
  array.index < arrays.size and 0 <= offset and offset + count <= arrays[array.index].size
}

// Whether every array and device is as it was, and just the addresses that now resolve differently
// are listed.
pub spec fn Space.is_remapping_of(self, before: Space<T>, changed: [Span]) -> Bool {
  identical(@arrays, before.arrays)
    and @devices == before.devices
    and @flat.size == before.flat.size
    and lists_exactly(changed, before.flat.segments, @flat.segments)
}

pub spec fn Space.stored(self, cell: Cell) -> T? { stored_in(@arrays, cell) }

spec fn stored_in<T: Copy + Owned>(arrays: [List<T>], cell: Cell) -> T? {
  cells = try arrays.get(cell.array.index)
  try cells.get(cell.index)
}

pub spec fn Space.value_at(self, address: Int) -> T? {
  @stored(try @flat.cell_at(:reading, address))
}

pub spec fn Space.holds(self, address: Int, values: [T]) -> Bool {
  every i in 0..values.size { identical(@value_at(address + i), some(values[i])) }
}

// What a cell would hold after values were written one at a time, from an address on.
pub spec fn Space.stored_after(self, address: Int, values: [T], cell: Cell) -> T? {
  if values.size == 0 { return @stored(cell) }
  last = values.size - 1
  if @flat.cell_at(:writing, address + last) == cell {
    values[last]
  } else {
    @stored_after(address, values[..last], cell)
  }
}

// Whether the cells are as if the values had been written one at a time.
spec fn has_stored<T: Copy + Owned>(
  arrays: [List<T>],
  before: Space<T>,
  start: Int,
  values: [T],
) -> Bool {
  every cell: Cell {
    identical(stored_in(arrays, cell), before.stored_after(start, values, cell))
  }
}

// These are about the calls that an access has made to the user's code.

// Whether an address is the next that a read of `count` addresses may hand to a device. It has to
// go to that register, and be higher than every address that was handed over before.
spec fn Space.is_next_read(self, start: Int, count: Int, at: Int, register: Register) -> Bool {
  start <= at < start + count
    and @flat.location_at(:reading, at) == some(:register(register))
    and every read_device(earlier) returned _ { earlier < at }
}

// The same for a write, which also has to hand over that address's value.
spec fn Space.is_next_write(
  self,
  start: Int,
  values: [T],
  at: Int,
  register: Register,
  value: T,
) -> Bool {
  start <= at < start + values.size
    and @flat.location_at(:writing, at) == some(:register(register))
    and identical(value, values[at - start])
    and every write_device(earlier) returned _ { earlier < at }
}

// Whether each value came from its address's cell, or else from the user's code.
spec fn Space.has_read(self, start: Int, values: [T]) -> Bool {
  every at in start..start + values.size {
    if @flat.cell_at(:reading, at) is some(cell) {
      identical(@stored(cell), some(values[at - start]))
    } else {
      any read_device<T>(asked) returned answer {
        asked == at and identical(answer, values[at - start])
      }
    }
  }
}

// Whether each of `count` addresses goes to a cell, or has been handed to the user's code.
spec fn Space.has_sent(self, start: Int, count: Int) -> Bool {
  every at in start..start + count {
    @flat.cell_at(:writing, at) is not none or write_device(at) called
  }
}

// These are for the private modules' claims about the public types.

internal spec fn Window.shows(self, source: Source) -> Bool {
  match source {
    :array(array) => @array == array
    :device(device) => @device == device
  }
}

internal spec fn Target.location(self, access: Access) -> Location {
  if access == :reading { @reads } else { @writes }
}

internal spec fn Target.reaches(self, location: Location) -> Bool {
  @reads == location or @writes == location
}

// Whether a location is the cell or the register that has an index in a source.
internal spec fn Location.is_at(self, source: Source, index: Int) -> Bool {
  match self {
    :cell(cell) => source == :array(cell.array) and cell.index == index
    :register(register) => source == :device(register.device) and register.index == index
  }
}
