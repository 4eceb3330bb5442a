// Compares a Space with a plain model that flattens nothing, and searches every window for each
// address.

import mapspace {
  AccessError, ArrayId, Cell, Group, GroupId, Space, Span, Target, Window, WindowId,
}
import random

const space_size = 24
const array_size = 8

// A window or a group. Its parent is an index into the model's items.
data Item {
  id: ItemId,
  parent: Int?,
  at: Int,
  extent: Int,
  priority: Int,
  is_read_only: Bool,
  is_enabled: Bool,
  is_removed: Bool = false,
}

// A window has the cell that it shows at each of its addresses.
type ItemId = window(WindowId, List<Cell>) | group(GroupId)

data Model { items: List<Item> = [], values: Map<Cell, Int> = Map() }

// An item and the groups around it.
fn Model.chain(self, index: Int) -> List<Item> {
  item = @items[index]
  if item.parent is some(parent) { @chain(parent) + [item] } else { [item] }
}

fn Model.exists(self, index: Int) -> Bool { @chain(index).all(item => not item.is_removed) }

fn Model.fits(self, at: Int, extent: Int, parent: Int?) -> Bool {
  index = parent else return at >= 0 and at + extent <= space_size
  @exists(index) and at >= 0 and at + extent <= @items[index].extent
}

// What each address resolves to.
fn Model.targets(self) -> List<Target?> {
  var targets = List<Target?>.filled(space_size, none), best = [Int.min_value(); space_size]
  for index, item in @items {
    :window(window, cells) = item.id else continue
    chain = @chain(index)
    if chain.any(link => link.is_removed or not link.is_enabled) { continue }
    priority = chain.sum(link => link.priority)
    for i, cell in cells {
      address = chain.sum(link => link.at) + i
      if priority < best[address] { continue }
      best[address] = priority
      targets[address] = Target { window, cell, is_read_only: chain.any(link => link.is_read_only) }
    }
  }

  targets
}

fn shown_cells(array: ArrayId, offset: Int, size: Int, repeats: Int) -> List<Cell> {
  List.filled_by(size, i => Cell { array, index: offset + i }).repeat(repeats)
}

fn differing(before: [Target?], after: [Target?]) -> List<Span> {
  addresses = List.filled_by(space_size, address => address)
  addresses
    .split_where(address => before[address] == after[address])
    .filter(run => not run.is_empty())
    .map(run => Span { start: run[0], end: run[0] + run.size })
}

data Trial { space: Space<Int>, model: Model, arrays: List<ArrayId>, rng: random.Rng }

fn Trial.new(seed: u64) -> Trial {
  var space = Space<Int>.new(space_size), model = Model {}, arrays = List<ArrayId>()
  for first in [-100, -200] {
    array = space.add_array(List.filled_by(array_size, index => first + index))
    for index in 0..array_size { model.values[Cell { array, index }] = first + index }
    arrays.push(array)
  }

  Trial { space, model, arrays, rng: random.new(seed) }
}

// Draws a new item's parent, and an address that's usually inside it.
fn Trial.draw_place(edit self) -> (Int?, GroupId?, Int) {
  index = @rng.below(@model.items.size + 1)
  if @model.items.get(index) is some(item) and item.id is :group(id) {
    return (index, id, @rng.below(item.extent / 2 + 2) - 1)
  }

  (none, none, @rng.below(space_size) - 1)
}

// This and the next two return what the remapping changed, or none if it was refused.
fn Trial.add_window(edit self) -> List<Span>? {
  (parent, into, at) = @draw_place()
  (array, offset) = (@arrays[@rng.below(2)], @rng.below(6))
  (size, repeats, priority) = (@rng.below(5), 1 + @rng.below(4), @rng.below(3) - 1)
  (is_read_only, is_enabled) = (@rng.below(8) == 0, @rng.below(8) > 0)
  window = Window {
    array,
    at,
    size,
    offset,
    repeats,
    priority: i32(priority),
    is_read_only,
    is_enabled,
  }

  is_valid = @model.fits(at, size * repeats, parent) and offset + size <= array_size
  mapped = @space.map(window, into) catch _ {
    expect not is_valid
    return none
  }

  expect is_valid
  id = ItemId.window(mapped.window, shown_cells(array, offset, size, repeats))
  @model.items.push(Item {
    id,
    parent,
    at,
    extent: size * repeats,
    priority,
    is_read_only,
    is_enabled,
  })

  mapped.changed
}

fn Trial.add_group(edit self) -> List<Span>? {
  (parent, into, at) = @draw_place()
  (size, priority) = (@rng.below(space_size), @rng.below(3) - 1)
  (is_read_only, is_enabled) = (@rng.below(8) == 0, @rng.below(8) > 0)
  group = Group { at, size, priority: i32(priority), is_read_only, is_enabled }
  id = @space.add_group(group, into) catch _ {
    expect not @model.fits(at, size, parent)
    return none
  }

  expect @model.fits(at, size, parent)
  @model.items.push(Item {
    id: :group(id),
    parent,
    at,
    extent: size,
    priority,
    is_read_only,
    is_enabled,
  })

  List<Span>()
}

type Change = enable | disable | prioritize(i32) | protect(Bool) | move(Int) | unmap

fn apply(edit space: Space<Int>, id: any mapspace.Mapping, change: Change) -> List<Span> {
  match change {
    :enable => space.enable(id)
    :disable => space.disable(id)
    :prioritize(priority) => space.set_priority(id, priority)
    :protect(is_read_only) => space.set_read_only(id, is_read_only)
    :move(at) => space.move(id, at)
    :unmap => space.unmap(id)
  }
}

fn Trial.change(edit self, index: Int) -> List<Span>? {
  item = @model.items[index]
  change: Change = match @rng.below(10) {
    0 | 1 => :enable
    2 => :disable
    3 | 4 => :prioritize(i32(@rng.below(5) - 2))
    5 => :protect(@rng.below(3) == 0)
    6 => :unmap
    else => :move(item.at + @rng.below(17) - 8)
  }

  is_valid = @model.exists(index)
    and (if change is :move(at) { @model.fits(at, item.extent, item.parent) } else { true })
  changed = match item.id {
    :window(id, _) => apply(edit @space, id, change)
    :group(id) => apply(edit @space, id, change)
  } catch _ {
    expect not is_valid
    return none
  }

  expect is_valid
  edit changing = @model.items[index]
  match change {
    :enable => changing.is_enabled = true
    :disable => changing.is_enabled = false
    :prioritize(priority) => changing.priority = priority
    :protect(is_read_only) => changing.is_read_only = is_read_only
    :move(at) => changing.at = at
    :unmap => changing.is_removed = true
  }

  changed
}

fn Trial.switch_bank(edit self, index: Int) -> List<Span>? {
  :window(id, cells) = @model.items[index].id else return none
  (array, offset) = (@arrays[@rng.below(2)], @rng.below(array_size))
  size = Set.of(cells).size
  is_valid = @model.exists(index) and offset + size <= array_size
  changed = @space.switch_bank(id, array, offset) catch _ {
    expect not is_valid
    return none
  }

  expect is_valid
  @model.items[index].id =
    :window(id, cells.map(cell => { Cell { array, index: offset + cell.index - cells[0].index } }))
  changed
}

fn Trial.remap(edit self) -> List<Span>? {
  kind = @rng.below(10)
  if kind < 2 { return @add_group() }
  if kind < 5 or @model.items.is_empty() { return @add_window() }
  index = @rng.below(@model.items.size)
  if kind < 6 { @switch_bank(index) } else { @change(index) }
}

fn first_fault(targets: [Target?], address: Int, count: Int, is_write: Bool) -> AccessError? {
  for at in address..address + count {
    some(some(target)) = targets.get(at) else return :unmapped(at)
    if is_write and target.is_read_only { return :read_only(at) }
  }

  none
}

// Makes a bulk write, and then reads the same addresses.
fn Trial.access(edit self, targets: [Target?]) {
  (address, count) = (@rng.below(space_size + 2) - 1, @rng.below(10))
  values = List.filled_by(count, _ => @rng.below(1_000_000))
  cells = List.filled_by(count, i => address + i).filter_map(at => (try targets.get(at))?.cell)
  if first_fault(targets, address, count, true) is some(fault) {
    expect @space.write(address, values) fails error and error == fault
  } else {
    @space.write(address, values)
    for i, cell in cells { @model.values[cell] = values[i] }
  }

  var buffer = List.filled(count, 0)
  if first_fault(targets, address, count, false) is some(fault) {
    expect @space.read(address, count) fails error and error == fault
    expect @space.read_into(address, edit buffer) fails error and error == fault
    expect buffer.all(value => value == 0)
  } else {
    @space.read_into(address, edit buffer)
    expect buffer == cells.map(cell => @model.values[cell])
      and @space.read(address, count) == buffer
  }
}

fn Trial.compare(self, targets: [Target?]) {
  addresses = List.filled_by(space_size, address => address)
  for address, target in targets {
    expect @space.resolve(address) == target
    expect @space.get(address) == target.map(found => @model.values[found.cell])
  }

  for cell, value in @model.values {
    expect @space.array(cell.array)[cell.index] == value
    expect @space.addresses_of(cell).list() == addresses.filter(at => targets[at]?.cell == cell)
  }

  regions = addresses.chunks_by(address => targets[address]?.window).filter_map(run => {
    Target { window, is_read_only, .. } = try targets[run[0]]
    mapspace.Region { span: Span { start: run[0], end: run[0] + run.size }, window, is_read_only }
  })

  expect @space.regions() == regions
}

// The steps are drawn from a seed, since most have to fit the groups that earlier steps made.
test "a space agrees with the model through remappings and writes" (seed: u64) {
  var trial = Trial.new(seed), before = trial.model.targets()
  for _ in 0..60 {
    changed = trial.remap() else []
    after = trial.model.targets()
    expect changed == differing(before, after)
    trial.access(after)
    trial.compare(after)
    before = after
  }
}
