// Rules about several calls, in a user's terms. This file is only here for its proofs, and the
// package's users can't import it.

part proofs/instances

import ./mapspace { Cell, ArrayId, Group, GroupId, Register, Space, Window, WindowId }

// A write through one mirror is visible through every other, and nowhere else.
pub fn write_then_look(edit space: Space<Int>, address: Int, value: Int, other: Int) -> Bool {
  claim result

  before = space.get(other)
  is_mirror = space.resolve(other)?.reads == space.resolve(address)?.reads
  space.set(address, value) catch _ { return space.get(other) == before }
  space.get(other) == if is_mirror { some(value) } else { before }
}

// A bulk write that covers a read-only or unmapped address leaves every address as it was.
pub fn refused_write(
  edit space: Space<Int>,
  address: Int,
  values: [Int],
  bad: Int,
  other: Int,
) -> Bool {
  require address <= bad, bad - address < values.size
  require space.resolve(bad)?.is_read_only else true
  claim result

  before = space.get(other)
  space.write(address, values) catch _ { return space.get(other) == before }
  false
}

// A bulk read gives what single reads would, in both of its forms.
pub fn read_both_ways(space: Space<Int>, address: Int, edit buffer: [Int], i: Int) -> Bool {
  require 0 <= i < buffer.size
  claim if succeeds { result }

  values = space.read(address, buffer.size)
  space.read_into(address, edit buffer)
  space.get(address + i) == values[i] and buffer[i] == values[i]
}

// A copy leaves every address as a bulk read and then a bulk write would.
pub fn copy_both_ways(
  edit space: Space<Int>,
  source: Int,
  destination: Int,
  count: Int,
  other: Int,
) -> Bool {
  require count >= 0
  claim if succeeds { result }

  var twin = copy space
  twin.write(destination, space.read(source, count))
  space.copy(source, destination, count) catch _ { return false }
  space.get(other) == twin.get(other)
}

// An address is listed for a cell exactly if it resolves to that cell, and then only once.
pub fn times_listed(space: Space<Int>, cell: Cell, address: Int) -> Int {
  claim result == if space.resolve(address)?.reads == some(:cell(cell)) { 1 } else { 0 }

  var times = 0
  for listed in space.addresses_of(cell) {
    invariant times
      == if address < _rest.start and space.resolve(address)?.reads == some(:cell(cell)) {
        1
      } else {
        0
      }

    if listed == address { times += 1 }
  }

  times
}

// An address is listed for a register exactly if its reads or writes go there, and then only once.
pub fn times_listed_for_register(space: Space<Int>, register: Register, address: Int) -> Int {
  spec is_reached = space.resolve(address) is some(target)
    and (target.reads == :register(register) or target.writes == :register(register))

  claim result == if is_reached { 1 } else { 0 }

  var times = 0
  for listed in space.addresses_of_register(register) {
    invariant times == if address < _rest.start and is_reached { 1 } else { 0 }

    if listed == address { times += 1 }
  }

  times
}

// These are harms that the priority rule is meant to prevent. They're worded without it, so that a
// slip in the rule itself would be noticed.

// Once a group is disabled, no address reaches a window that was mapped into it.
pub fn disabled_group_is_silent(edit space: Space<Int>, group: GroupId, address: Int) -> Bool {
  claim if succeeds { result }

  space.disable(group)
  space.resolve(address)?.window.group != group.key
}

// Once a window is made read-only, no write gets through it.
pub fn protected_window_refuses(edit space: Space<Int>, id: WindowId, address: Int) -> Bool {
  claim if succeeds { result }

  space.set_read_only(id, true)
  if space.resolve(address)?.window != id { return true }
  space.set(address, 0) catch _ { return true }
  false
}

// A removed window's id is never given to a later window, and no address reaches it.
pub fn removed_window_stays_gone(
  edit space: Space<Int>,
  id: WindowId,
  later: Window,
  address: Int,
) -> Bool {
  claim if succeeds { result }

  space.unmap(id)
  mapped = space.map(later)
  mapped.window != id and space.resolve(address)?.window != id
}

// A space that has handed out one group id takes no other, whatever it's asked to do with it.
pub fn unknown_group_is_refused(
  size: Int,
  group: Group,
  window: Window,
  id: GroupId,
  kind: Int,
) -> Bool {
  require size >= 0
  claim if succeeds { result }

  var space = Space<Int>.new(size)
  if space.add_group(group) == id { return true }
  {
    match kind {
      0 => space.map(window, into: id)
      1 => space.map_all([window], into: id)
      2 => _ = space.add_group(group, into: id)
      3 => space.move(id, 0)
      4 => space.enable(id)
      5 => space.disable(id)
      6 => space.set_priority(id, 1)
      7 => space.set_read_only(id, true)
      else => space.unmap(id)
    }
  } catch _ {
    return true
  }

  false
}

// After a bank switch, no address reaches the old bank through that window.
pub fn switched_window_is_fresh(
  edit space: Space<Int>,
  id: WindowId,
  array: ArrayId,
  offset: Int,
  address: Int,
) -> Bool {
  claim if succeeds { result }

  space.switch_bank(id, array, offset)
  target = space.resolve(address) else return true
  target.window != id
    or (target.reads is :cell(cell) and cell.array == array and cell.index >= offset)
}

// An enabled window leaves none of its addresses unmapped, whatever else the space holds.
pub fn mapped_window_has_no_holes(edit space: Space<Int>, window: Window, address: Int) -> Bool {
  require window.is_enabled, 0 <= address - window.at < window.size * window.repeats
  claim if succeeds { result }

  space.map(window)
  space.get(address) is not none or space.resolve(address)?.reads is some(:register(_))
}

// A live write that goes to a device, as to a cartridge's mapper, leaves every address as it was.
pub fn sent_write_spares_cells(
  edit space: Space<Int>,
  address: Int,
  value: Int,
  other: Int,
) -> Bool {
  require space.resolve(address)?.writes is some(:register(_))
  claim if succeeds { result }

  before = space.get(other)
  space.set_live(address, value, (_, _) => {})
  space.get(other) == before
}

// A bank switch can't make a cartridge's ROM writable, or cut it off from its mapper.
pub fn switched_window_still_sends(
  edit space: Space<Int>,
  window: Window,
  array: ArrayId,
  offset: Int,
  address: Int,
) -> Bool {
  claim if succeeds { result }

  first = window.writes_to else return true
  id = space.map(window).window
  space.switch_bank(id, array, offset)
  target = space.resolve(address) else return true
  target.window != id or (target.writes is :register(register) and register.device == first.device)
}

// A refused live access never runs the user's code. This watches the code itself, and not the
// helpers that the accesses' own claims are about.
pub fn refused_access_is_silent(
  edit space: Space<Int>,
  address: Int,
  edit values: [Int],
  kind: Int,
) -> Bool {
  claim result

  var was_called = false
  {
    match kind {
      0 => space.set_live(address, 0, (_, _) => was_called = true)
      1 => space.write_live(address, values, (_, _) => was_called = true)
      2 => _ = space.read_live(address, values.size, _ => {
        was_called = true
        0
      })
      else => space.read_into_live(address, edit values, _ => {
        was_called = true
        0
      })
    }
  } catch _ {
    return not was_called
  }

  true
}

// A refused copy can't use up a disk's data, or tell any device anything.
pub fn refused_copy_is_silent(
  edit space: Space<Int>,
  source: Int,
  destination: Int,
  count: Int,
) -> Bool {
  require count >= 0
  claim result

  var was_called = false
  space.copy_live(
    source,
    destination,
    count,
    edit was_called,
    (edit is_called, _) => {
      is_called = true
      0
    },
    (edit is_called, _, _) => is_called = true,
  ) catch _ {
    return not was_called
  }

  true
}

// A copy doesn't smear. However its ranges overlap, an address of the destination gets its source's
// earlier value, unless a later one is a mirror of it.
pub fn copy_does_not_smear(
  edit space: Space<Int>,
  source: Int,
  destination: Int,
  count: Int,
  i: Int,
) -> Bool {
  require 0 <= i < count
  claim if succeeds { result }

  some(:cell(cell)) = space.resolve(destination + i)?.writes else return true
  for later in destination + i + 1..destination + count {
    if space.resolve(later)?.writes == some(:cell(cell)) { return true }
  }

  before = space.get(source + i)
  space.copy(source, destination, count)
  prove every values: List<Int> {
    if values.size == count {
      (old space).stored_after(destination, values, cell) == values[i]
    }
  }

  space.get(destination + i) == before
}

// A single live read runs the user's code once for a device, and never for another address.
pub fn calls_in_one_read(edit space: Space<Int>, address: Int) -> Int {
  claim result == if (old space).resolve(address)?.reads is some(:register(_)) { 1 } else { 0 }

  var calls = 0
  _ = space.get_live(address, _ => {
    calls += 1
    0
  })

  calls
}

// No live access panics, unless the user's code does. Here that code may give any answers at all,
// so the accesses' own claims are checked for any answers too.
pub fn live_access_never_panics(
  edit space: Space<Int>,
  address: Int,
  destination: Int,
  count: Int,
  value: Int,
  edit values: [Int],
  edit answers: List<Int>,
) {
  require count >= 0
  claim never panics

  // A refusal is caught, so that each access is covered whether or not the one before succeeds.
  _ = space.get_live(address, _ => answers.pop() else 0)
  space.set_live(address, value, (_, _) => {}) catch _ {}
  _ = space.read_live(address, count, _ => answers.pop() else 0) catch _ {}
  space.read_into_live(address, edit values, _ => answers.pop() else 0) catch _ {}
  space.write_live(address, values, (_, _) => {}) catch _ {}
  space.copy_live(
    address,
    destination,
    count,
    edit answers,
    (edit left, _) => left.pop() else 0,
    (_, _, _) => {},
  ) catch _ {}
}
