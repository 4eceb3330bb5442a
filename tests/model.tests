// Compares a Space with a plain model that flattens nothing, and searches every window for each
// address.

import mapspace {
  AccessError, ArrayId, Cell, DeviceId, Group, GroupId, Location, MapError, Register, Space, Span,
  Target, Window, WindowId,
}
import random
import ./helpers { Chips }
import ./modes { Access, Mode }

// A window or a group. Its parent is an index into the model's items.
data Item {
  id: ItemId,
  parent: Int?,
  at: Int,
  extent: Int,
  priority: Int,
  is_read_only: Bool,
  is_enabled: Bool,
  is_removed: Bool = false,
}

// A window has what it shows in each of its repeats, and where it sends writes if that's elsewhere.
type ItemId = window(WindowId, List<Location>, List<Location>?) | group(GroupId)

data Model {
  size: Int,
  items: List<Item> = [],
  values: Map<Cell, Int> = Map(),
  registers: List<Register> = [],
}

// The first of the cells or registers that a window shows.
fn first_shown(window: Window) -> Location {
  if window.device is some(device) { return :register(Register { device, index: window.offset }) }
  :cell(Cell { array: window.array else panic("it has no device"), index: window.offset })
}

fn run_from(first: Location, size: Int) -> List<Location> {
  List.filled_by(size, n => match first {
    :cell(cell) => Location.cell(Cell { ..cell, index: cell.index + n })
    :register(register) => Location.register(Register { ..register, index: register.index + n })
  })
}

// An item and the groups around it.
fn Model.chain(self, index: Int) -> List<Item> {
  item = @items[index]
  if item.parent is some(parent) { @chain(parent) + [item] } else { [item] }
}

fn Model.exists(self, index: Int) -> Bool { @chain(index).all(item => not item.is_removed) }

// Every reason to refuse a place. If there are several, the space may give any of them.
fn Model.place_faults(self, at: Int, extent: Int, parent: Int?) -> List<MapError> {
  var faults = List<MapError>()
  room = parent.map(index => @items[index].extent) else @size
  if parent is some(index) and not @exists(index) { faults.push(:removed) }
  if extent < 0 { faults.push(:negative_size) }
  if at < 0 or at + extent > room { faults.push(:does_not_fit) }
  faults
}

fn Model.run_faults(self, first: Location, size: Int) -> List<MapError> {
  match first {
    :cell(Cell { array, index }) => {
      count = @values.count((cell, _) => cell.array == array)
      if index < 0 or index + size > count { [:outside_array] } else { [] }
    }
    :register(Register { device, index }) => {
      count = @registers.count(register => register.device == device)
      if index < 0 or index + size > count { [:outside_device] } else { [] }
    }
  }
}

fn Model.window_faults(self, window: Window, parent: Int?) -> List<MapError> {
  Window { at, size, repeats, .. } = window
  var faults = @place_faults(at, size * repeats, parent) + @run_faults(first_shown(window), size)
  if window.writes_to is some(first) { faults += @run_faults(:register(first), size) }
  if size < 0 or repeats < 0 { faults.push(:negative_size) }
  faults
}

fn Model.add_window(edit self, id: WindowId, window: Window, parent: Int?) {
  Window { at, size, repeats, priority, is_read_only, is_enabled, .. } = window
  extent = size * repeats
  sent = window.writes_to.map(first => run_from(:register(first), size))
  @items.push(Item {
    id: :window(id, run_from(first_shown(window), size), sent),
    parent,
    at,
    extent,
    priority,
    is_read_only,
    is_enabled,
  })
}

// What each address resolves to.
fn Model.targets(self) -> List<Target?> {
  var targets = List<Target?>.filled(@size, none), best = List.filled(@size, Int.min_value())
  for index, item in @items {
    :window(window, shown, sent) = item.id else continue
    chain = @chain(index)
    if chain.any(link => link.is_removed or not link.is_enabled) { continue }
    priority = chain.sum(link => link.priority)
    is_read_only = chain.any(link => link.is_read_only)
    for i in 0..item.extent {
      address = chain.sum(link => link.at) + i
      if priority < best[address] { continue }
      best[address] = priority
      reads = shown[i % shown.size]
      writes = sent.map(registers => registers[i % shown.size]) else reads
      targets[address] = Target { window, reads, writes, is_read_only }
    }
  }

  targets
}

// The model's address 0 is the space's `base`, so that a small model can follow the last few
// addresses of a huge space.
data Trial {
  space: Space<Int>,
  base: Int,
  model: Model,
  arrays: List<ArrayId>,
  devices: List<DeviceId>,
  rng: random.Rng,
}

fn Trial.new(seed: u64, base: Int, size: Int, array_sizes: [Int], device_sizes: [Int]) -> Trial {
  var space = Space<Int>.new(base + size), model = Model { size }, arrays = List<ArrayId>()
  for i, array_size in array_sizes {
    first = -100 * (i + 1)
    array = space.add_array(List.filled_by(array_size, index => first + index))
    for index in 0..array_size { model.values[Cell { array, index }] = first + index }
    arrays.push(array)
  }

  var devices = List<DeviceId>()
  for device_size in device_sizes {
    device = space.add_device(device_size)
    for index in 0..device_size { model.registers.push(Register { device, index }) }
    devices.push(device)
  }

  Trial { space, base, model, arrays, devices, rng: random.new(seed) }
}

// The space's span for a run of the model's addresses.
fn Trial.span(self, run: [Int]) -> Span {
  Span { start: @base + run[0], end: @base + run[0] + run.size }
}

fn Trial.differing(self, before: [Target?], after: [Target?]) -> List<Span> {
  addresses = List.filled_by(@model.size, address => address)
  addresses
    .split_where(address => before[address] == after[address])
    .filter(run => not run.is_empty())
    .map(run => @span(run))
}

// What the space is told for a place in the model.
fn Trial.real(self, at: Int, parent: Int?) -> Int {
  if parent is none { @base + at } else { at }
}

// In a huge space, the model can't follow a place below the base, and one past the end may not be
// an Int.
fn Trial.within_reach(self, at: Int, parent: Int?) -> Int {
  if @base > 0 and parent is none { at.clamp(0, @model.size) } else { at }
}

fn Trial.draw_parent(edit self) -> (Int?, GroupId?) {
  index = @rng.below(@model.items.size + 1)
  if @model.items.get(index) is some(item) and item.id is :group(id) { return (index, id) }
  (none, none)
}

// Draws an address that's usually inside the parent.
fn Trial.draw_at(edit self, parent: Int?) -> Int {
  choices = parent.map(index => @model.items[index].extent / 2 + 2) else (@model.size + 2)
  at = @rng.below(choices) - 1
  @within_reach(at, parent)
}

// Draws a number below a limit, or now and then -1.
fn Trial.draw_count(edit self, limit: Int) -> Int {
  if @rng.below(30) == 0 { -1 } else { @rng.below(limit) }
}

// Small priorities often tie, and extreme ones add up to more than an i32 holds.
fn Trial.draw_priority(edit self) -> i32 {
  match @rng.below(4) {
    0 => i32.max_value() - i32(@rng.below(2))
    1 => i32.min_value() + i32(@rng.below(2))
    else => i32(@rng.below(5) - 2)
  }
}

fn Trial.draw_cell(edit self) -> Cell {
  array = @arrays[@rng.below(@arrays.size)]
  Cell { array, index: @draw_count(@space.array(array).size + 1) }
}

// Draws a register one time in three, if there are devices.
fn Trial.draw_register(edit self) -> Register? {
  if @devices.is_empty() or @rng.below(3) > 0 { return none }
  device = @devices[@rng.below(@devices.size)]
  count = @model.registers.count(register => register.device == device)
  Register { device, index: @draw_count(count + 1) }
}

fn Trial.draw_window(edit self, parent: Int?) -> Window {
  (cell, register) = (@draw_cell(), @draw_register())
  Window {
    array: if register is none { cell.array } else { none },
    device: register?.device,
    at: @draw_at(parent),
    size: @draw_count(5),
    offset: register?.index else cell.index,
    repeats: if @rng.below(10) == 0 { -@rng.below(2) } else { 1 + @rng.below(4) },
    priority: @draw_priority(),
    is_read_only: @rng.below(8) == 0,
    is_enabled: @rng.below(8) > 0,
    writes_to: @draw_register(),
  }
}

// This and the other remappings return what changed, or none if they were refused.
fn Trial.add_window(edit self) -> List<Span>? {
  (parent, into) = @draw_parent()
  window = @draw_window(parent)
  faults = @model.window_faults(window, parent)
  real = Window { ..window, at: @real(window.at, parent) }
  mapped = @space.map(real, into) catch error {
    expect faults.has(error)
    return none
  }

  expect faults.is_empty()
  @model.add_window(mapped.window, window, parent)
  mapped.changed
}

fn Trial.add_windows(edit self) -> List<Span>? {
  (parent, into) = @draw_parent()
  var windows = List<Window>()
  for _ in 0..@rng.below(8) { windows.push(@draw_window(parent)) }

  // Few batches would be accepted if they all kept their bad windows.
  if @rng.below(4) > 0 {
    windows.retain(window => @model.window_faults(window, parent).is_empty())
  }

  faults = windows.flat_map(window => @model.window_faults(window, parent))
  real = windows.map(window => Window { ..window, at: @real(window.at, parent) })
  mapped = @space.map_all(real, into) catch error {
    expect faults.has(error)
    return none
  }

  expect faults.is_empty() and mapped.windows.size == windows.size
  for i, window in windows { @model.add_window(mapped.windows[i], window, parent) }
  mapped.changed
}

fn Trial.add_group(edit self) -> List<Span>? {
  (parent, into) = @draw_parent()
  (at, size, priority) = (@draw_at(parent), @draw_count(@model.size + 1), @draw_priority())
  (is_read_only, is_enabled) = (@rng.below(8) == 0, @rng.below(8) > 0)
  group = Group { at: @real(at, parent), size, priority, is_read_only, is_enabled }
  faults = @model.place_faults(at, size, parent)
  id = @space.add_group(group, into) catch error {
    expect faults.has(error)
    return none
  }

  expect faults.is_empty()
  @model.items.push(Item {
    id: :group(id),
    parent,
    at,
    extent: size,
    priority,
    is_read_only,
    is_enabled,
  })

  List<Span>()
}

type Change = enable | disable | prioritize(i32) | protect(Bool) | move(Int) | unmap

fn apply(edit space: Space<Int>, id: any mapspace.Mapping, change: Change) -> List<Span> {
  match change {
    :enable => space.enable(id)
    :disable => space.disable(id)
    :prioritize(priority) => space.set_priority(id, priority)
    :protect(is_read_only) => space.set_read_only(id, is_read_only)
    :move(at) => space.move(id, at)
    :unmap => space.unmap(id)
  }
}

fn Trial.change(edit self, index: Int) -> List<Span>? {
  item = @model.items[index]
  change: Change = match @rng.below(10) {
    0 | 1 => :enable
    2 => :disable
    3 | 4 => :prioritize(@draw_priority())
    5 => :protect(@rng.below(3) == 0)
    6 => :unmap
    else => {
      at = item.at + @rng.below(17) - 8
      :move(@within_reach(at, item.parent))
    }
  }

  var faults: List<MapError> = if @model.exists(index) { [] } else { [:removed] }, real = change
  if change is :move(at) {
    faults += @model.place_faults(at, item.extent, item.parent)
    real = :move(@real(at, item.parent))
  }

  changed = match item.id {
    :window(id, _, _) => apply(edit @space, id, real)
    :group(id) => apply(edit @space, id, real)
  } catch error {
    expect faults.has(error)
    return none
  }

  expect faults.is_empty()
  edit changing = @model.items[index]
  match change {
    :enable => changing.is_enabled = true
    :disable => changing.is_enabled = false
    :prioritize(priority) => changing.priority = priority
    :protect(is_read_only) => changing.is_read_only = is_read_only
    :move(at) => changing.at = at
    :unmap => changing.is_removed = true
  }

  changed
}

fn Trial.switch_bank(edit self, index: Int) -> List<Span>? {
  first: Location = if @draw_register() is some(register) {
    :register(register)
  } else {
    :cell(@draw_cell())
  }

  :window(id, shown, sent) = @model.items[index].id else return none
  var faults = @model.run_faults(first, shown.size)
  if not @model.exists(index) { faults.push(:removed) }
  changed = match first {
    :cell(cell) => @space.switch_bank(id, cell.array, cell.index)
    :register(register) => @space.switch_bank(id, register.device, register.index)
  } catch error {
    expect faults.has(error)
    return none
  }

  expect faults.is_empty()
  @model.items[index].id = :window(id, run_from(first, shown.size), sent)
  changed
}

fn Trial.remap(edit self) -> List<Span>? {
  kind = @rng.below(11)
  if kind < 2 { return @add_group() }
  if kind < 3 { return @add_windows() }
  if kind < 6 or @model.items.is_empty() { return @add_window() }
  index = @rng.below(@model.items.size)
  if kind < 7 { @switch_bank(index) } else { @change(index) }
}

fn Trial.first_fault(
  self,
  targets: [Target?],
  start: Int,
  count: Int,
  access: Access,
  mode: Mode,
) -> AccessError? {
  for at in start..start + count {
    some(some(target)) = targets.get(at) else return :unmapped(@base + at)
    if access == :writing and target.is_read_only { return :read_only(@base + at) }
    location = if access == :writing { target.writes } else { target.reads }
    if location is :register(_) and mode == :plain { return :device(@base + at) }
  }

  none
}

fn Model.read(self, target: Target?, edit chips: Chips) -> Int {
  match target?.reads else panic("the read has no fault") {
    :cell(cell) => @values[cell]
    :register(register) => chips.read(register)
  }
}

fn Model.write(edit self, target: Target?, value: Int, edit chips: Chips) {
  match target?.writes else panic("the write has no fault") {
    :cell(cell) => @values[cell] = value
    :register(register) => chips.write(register, value)
  }
}

// Written values are below this, and the devices' answers start from it.
const value_limit = 1_000_000

// Draws an address of the model's, or one just outside it.
fn Trial.draw_address(edit self) -> Int { @rng.below(@model.size + 2) - 1 }

// Makes a single write, and then reads the same address.
fn Trial.set_and_get(edit self, targets: [Target?], mode: Mode) {
  (at, value) = (@draw_address(), @rng.below(value_limit))
  address = @base + at
  var real = Chips { answer: value_limit }, expected = Chips { answer: value_limit }
  if @first_fault(targets, at, 1, :writing, mode) is some(fault) {
    expect modes.set(edit @space, mode, address, value, edit real) fails error and error == fault
  } else {
    modes.set(edit @space, mode, address, value, edit real)
    @model.write(targets[at], value, edit expected)
  }

  found = modes.get(edit @space, mode, address, edit real)
  if @first_fault(targets, at, 1, :reading, mode) is none {
    expect found == @model.read(targets[at], edit expected)
  } else {
    expect found is none
  }

  expect real == expected
}

// Makes a bulk write, and then reads the same addresses in both ways.
fn Trial.write_and_read(edit self, targets: [Target?], mode: Mode) {
  (start, count) = (@draw_address(), @rng.below(10))
  address = @base + start
  values = List.filled_by(count, _ => @rng.below(value_limit))
  var real = Chips { answer: value_limit }, expected = Chips { answer: value_limit }
  if @first_fault(targets, start, count, :writing, mode) is some(fault) {
    expect modes.write(edit @space, mode, address, values, edit real) fails error and error == fault
  } else {
    modes.write(edit @space, mode, address, values, edit real)
    for i, value in values { @model.write(targets[start + i], value, edit expected) }
  }

  var buffer = List.filled(count, 0)
  if @first_fault(targets, start, count, :reading, mode) is some(fault) {
    expect modes.read(edit @space, mode, address, count, edit real) fails error and error == fault
    expect modes.read_into(edit @space, mode, address, edit buffer, edit real) fails error
      and error == fault
    expect buffer.all(value => value == 0)
  } else {
    found = modes.read(edit @space, mode, address, count, edit real)
    modes.read_into(edit @space, mode, address, edit buffer, edit real)
    expect found + buffer
      == List.filled_by(2 * count, i => @model.read(targets[start + i % count], edit expected))
  }

  expect real == expected
}

fn Trial.copy_range(edit self, targets: [Target?], mode: Mode) {
  (from, to, count) = (@draw_address(), @draw_address(), @rng.below(10))
  (source, destination) = (@base + from, @base + to)
  var real = Chips { answer: value_limit }, expected = Chips { answer: value_limit }
  refusal = @first_fault(targets, from, count, :reading, mode)
    else @first_fault(targets, to, count, :writing, mode)
  if refusal is some(fault) {
    expect modes.copy_range(edit @space, mode, source, destination, count, edit real) fails error
      and error == fault
  } else {
    modes.copy_range(edit @space, mode, source, destination, count, edit real)
    values = List.filled_by(count, i => @model.read(targets[from + i], edit expected))
    for i, value in values { @model.write(targets[to + i], value, edit expected) }
  }

  expect real == expected
}

fn Trial.compare(self, targets: [Target?]) {
  addresses = List.filled_by(@model.size, address => address)
  for at, target in targets {
    expect @space.resolve(@base + at) == target
    expect @space.get(@base + at)
      == if target?.reads is some(:cell(cell)) { some(@model.values[cell]) } else { none }
  }

  for cell, value in @model.values {
    expect @space.array(cell.array)[cell.index] == value
    expect @space.addresses_of(cell).map(address => address - @base)
      == addresses.filter(at => targets[at]?.reads == Location.cell(cell))
  }

  for register in @model.registers {
    location = Location.register(register)
    expect @space.addresses_of_register(register).map(address => address - @base)
      == addresses.filter(at => targets[at]?.reads == location or targets[at]?.writes == location)
  }

  regions = addresses.chunks_by(address => targets[address]?.window).filter_map(run => {
    Target { window, is_read_only, .. } = try targets[run[0]]
    mapspace.Region { span: @span(run), window, is_read_only }
  })

  expect @space.regions() == regions
}

// The steps are drawn from a seed, since most have to fit the groups that earlier steps made.
fn run_trial(seed: u64, base: Int, size: Int, array_sizes: [Int], device_sizes: [Int] = []) {
  var trial = Trial.new(seed, base, size, array_sizes, device_sizes), before = trial.model.targets()
  for _ in 0..80 {
    changed = trial.remap() else []
    after = trial.model.targets()
    expect changed == trial.differing(before, after)
    for mode in Mode.all {
      trial.set_and_get(after, mode)
      trial.write_and_read(after, mode)
      trial.copy_range(after, mode)
    }

    trial.compare(after)
    before = after
  }
}

test "a space agrees with the model through remappings and writes" (seed: u64) {
  run_trial(seed, 0, 24, [8, 8])
}

test "spaces and arrays of other sizes agree with the model" (seed: u64, size: u8) {
  run_trial(seed, 0, size % 48, [0, 3, 8, 21])
}

test "addresses around 2^32 agree with the model" (seed: u64) {
  run_trial(seed, (1 << 32) - 6, 12, [13, 5])
}

test "the top of the largest space agrees with the model" (seed: u64) {
  run_trial(seed, Int.max_value() - 16, 16, [13, 5])
}

test "a space with devices agrees with the model" (seed: u64) {
  run_trial(seed, 0, 24, [8, 8], [8, 5])
}

test "devices at the top of the largest space agree with the model" (seed: u64) {
  run_trial(seed, Int.max_value() - 16, 16, [13], [0, 3, 13])
}
