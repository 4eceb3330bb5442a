// Rules about several calls, in a user's terms. This file is only here for its proofs, and the
// package's users can't import it.

import ./layout
import ./mapspace { Cell, ArrayId, Group, GroupId, Register, Space, Window, WindowId }

// A write through one mirror is visible through every other, and nowhere else.
pub fn write_then_look(edit space: Space<Int>, address: Int, value: Int, other: Int) -> Bool {
  claim result

  before = space.get(other)
  is_mirror = space.resolve(other)?.reads == space.resolve(address)?.reads
  space.set(address, value) catch _ { return space.get(other) == before }
  space.get(other) == if is_mirror { some(value) } else { before }
}

// A bulk write that covers a read-only or unmapped address leaves every address as it was.
pub fn refused_write(
  edit space: Space<Int>,
  address: Int,
  values: [Int],
  bad: Int,
  other: Int,
) -> Bool {
  require address <= bad, bad - address < values.size
  require space.resolve(bad)?.is_read_only else true
  claim result

  before = space.get(other)
  space.write(address, values) catch _ { return space.get(other) == before }
  false
}

// A bulk read gives what single reads would, in both of its forms.
pub fn read_both_ways(space: Space<Int>, address: Int, edit buffer: [Int], i: Int) -> Bool {
  require 0 <= i < buffer.size
  claim if succeeds { result }

  values = space.read(address, buffer.size)
  space.read_into(address, edit buffer)
  space.get(address + i) == values[i] and buffer[i] == values[i]
}

// An address is listed for a cell exactly if it resolves to that cell, and then only once.
pub fn times_listed(space: Space<Int>, cell: Cell, address: Int) -> Int {
  claim result == if space.resolve(address)?.reads == some(:cell(cell)) { 1 } else { 0 }

  var times = 0
  for listed in space.addresses_of(cell) {
    invariant times
      == if address < _rest.start and space.resolve(address)?.reads == some(:cell(cell)) {
        1
      } else {
        0
      }

    if listed == address { times += 1 }
  }

  times
}

// An address is listed for a register exactly if its reads or writes go there, and then only once.
pub fn times_listed_for_register(space: Space<Int>, register: Register, address: Int) -> Int {
  spec is_reached = space.resolve(address) is some(target)
    and (target.reads == :register(register) or target.writes == :register(register))

  claim result == if is_reached { 1 } else { 0 }

  var times = 0
  for listed in space.addresses_of_register(register) {
    invariant times == if address < _rest.start and is_reached { 1 } else { 0 }

    if listed == address { times += 1 }
  }

  times
}

// These are harms that the priority rule is meant to prevent. They're worded without it, so that a
// slip in the rule itself would be noticed.

// Once a group is disabled, no address reaches a window that was mapped into it.
pub fn disabled_group_is_silent(edit space: Space<Int>, group: GroupId, address: Int) -> Bool {
  require group != layout.top
  claim if succeeds { result }

  space.disable(group)
  space.resolve(address)?.window.group != group
}

// Once a window is made read-only, no write gets through it.
pub fn protected_window_refuses(edit space: Space<Int>, id: WindowId, address: Int) -> Bool {
  claim if succeeds { result }

  space.set_read_only(id, true)
  if space.resolve(address)?.window != id { return true }
  space.set(address, 0) catch _ { return true }
  false
}

// A removed window's id is never given to a later window, and no address reaches it.
pub fn removed_window_stays_gone(
  edit space: Space<Int>,
  id: WindowId,
  later: Window,
  address: Int,
) -> Bool {
  claim if succeeds { result }

  space.unmap(id)
  mapped = space.map(later)
  mapped.window != id and space.resolve(address)?.window != id
}

// After a bank switch, no address reaches the old bank through that window.
pub fn switched_window_is_fresh(
  edit space: Space<Int>,
  id: WindowId,
  array: ArrayId,
  offset: Int,
  address: Int,
) -> Bool {
  claim if succeeds { result }

  space.switch_bank(id, array, offset)
  target = space.resolve(address) else return true
  target.window != id
    or (target.reads is :cell(cell) and cell.array == array and cell.index >= offset)
}

// An enabled window leaves none of its addresses unmapped, whatever else the space holds.
pub fn mapped_window_has_no_holes(edit space: Space<Int>, window: Window, address: Int) -> Bool {
  require window.is_enabled, 0 <= address - window.at < window.size * window.repeats
  claim if succeeds { result }

  mapped = space.map(window)
  space.resolve(address) is not none
    and (window.array is none
      or space.resolve(address)?.window != mapped.window
      or space.get(address) is not none)
}

// The claims of a generic function are checked only if something calls it.
pub fn remap_every_way(edit space: Space<Int>, window: Window, group: Group, array: ArrayId) {
  group_id = space.add_group(group)
  window_id = space.map(window, into: group_id).window
  space.map_all([window])
  space.switch_bank(window_id, array, 0)
  space.switch_bank(window_id, space.add_device(1), 0)
  change_every_way(edit space, window_id)
  change_every_way(edit space, group_id)
}

fn change_every_way(edit space: Space<Int>, id: any mapspace.Mapping) {
  space.move(id, 0)
  space.enable(id)
  space.disable(id)
  space.set_priority(id, 1)
  space.set_read_only(id, true)
  space.unmap(id)
}
