// A plain model of a space, which flattens nothing and searches every window for each address.

import mapspace { Cell, GroupId, Location, MapError, Register, Target, Window, WindowId }
import ../helpers { Chips }

// A window or a group. Its parent is an index into the model's items.
pub data Item {
  id: ItemId,
  parent: Int?,
  at: Int,
  extent: Int,
  priority: Int,
  is_read_only: Bool,
  is_enabled: Bool,
  is_removed: Bool = false,
}

// A window has what it shows in each of its repeats, and where it sends writes if that's elsewhere.
pub type ItemId = window(WindowId, List<Location>, List<Location>?) | group(GroupId)

pub data Model {
  size: Int,
  items: List<Item> = [],
  values: Map<Cell, Int> = Map(),
  registers: List<Register> = [],
}

// The first of the cells or registers that a window shows.
fn first_shown(window: Window) -> Location {
  if window.device is some(device) { return :register(Register { device, index: window.offset }) }
  :cell(Cell { array: window.array else panic("it has no device"), index: window.offset })
}

pub fn run_from(first: Location, size: Int) -> List<Location> {
  List.filled_by(size, n => match first {
    :cell(cell) => Location.cell(Cell { ..cell, index: cell.index + n })
    :register(register) => Location.register(Register { ..register, index: register.index + n })
  })
}

// An item and the groups around it.
fn Model.chain(self, index: Int) -> List<Item> {
  item = @items[index]
  if item.parent is some(parent) { @chain(parent) + [item] } else { [item] }
}

pub fn Model.exists(self, index: Int) -> Bool { @chain(index).all(item => not item.is_removed) }

// Every reason to refuse a place. If there are several, the space may give any of them.
pub fn Model.place_faults(self, at: Int, extent: Int, parent: Int?) -> List<MapError> {
  var faults = List<MapError>()
  room = parent.map(index => @items[index].extent) else @size
  if parent is some(index) and not @exists(index) { faults.push(:removed) }
  if extent < 0 { faults.push(:negative_size) }
  if at < 0 or at + extent > room { faults.push(:does_not_fit) }
  faults
}

pub fn Model.run_faults(self, first: Location, size: Int) -> List<MapError> {
  match first {
    :cell(Cell { array, index }) => {
      count = @values.count((cell, _) => cell.array == array)
      if index < 0 or index + size > count { [:outside_array] } else { [] }
    }
    :register(Register { device, index }) => {
      count = @registers.count(register => register.device == device)
      if index < 0 or index + size > count { [:outside_device] } else { [] }
    }
  }
}

pub fn Model.window_faults(self, window: Window, parent: Int?) -> List<MapError> {
  Window { at, size, repeats, .. } = window
  var faults = @place_faults(at, size * repeats, parent) + @run_faults(first_shown(window), size)
  if window.writes_to is some(first) { faults += @run_faults(:register(first), size) }
  if size < 0 or repeats < 0 { faults.push(:negative_size) }
  faults
}

pub fn Model.add_window(edit self, id: WindowId, window: Window, parent: Int?) {
  Window { at, size, repeats, priority, is_read_only, is_enabled, .. } = window
  extent = size * repeats
  sent = window.writes_to.map(first => run_from(:register(first), size))
  @items.push(Item {
    id: :window(id, run_from(first_shown(window), size), sent),
    parent,
    at,
    extent,
    priority,
    is_read_only,
    is_enabled,
  })
}

// What each address resolves to.
pub fn Model.targets(self) -> List<Target?> {
  var targets = List<Target?>.filled(@size, none), best = List.filled(@size, Int.min_value())
  for index, item in @items {
    :window(window, shown, sent) = item.id else continue
    chain = @chain(index)
    if chain.any(link => link.is_removed or not link.is_enabled) { continue }
    priority = chain.sum(link => link.priority)
    is_read_only = chain.any(link => link.is_read_only)
    for i in 0..item.extent {
      address = chain.sum(link => link.at) + i
      if priority < best[address] { continue }
      best[address] = priority
      reads = shown[i % shown.size]
      writes = sent.map(registers => registers[i % shown.size]) else reads
      targets[address] = Target { window, reads, writes, is_read_only }
    }
  }

  targets
}

pub fn Model.read(self, target: Target?, edit chips: Chips) -> Int {
  match target?.reads else panic("the read has no fault") {
    :cell(cell) => @values[cell]
    :register(register) => chips.read(register)
  }
}

pub fn Model.write(edit self, target: Target?, value: Int, edit chips: Chips) {
  match target?.writes else panic("the write has no fault") {
    :cell(cell) => @values[cell] = value
    :register(register) => chips.write(register, value)
  }
}
