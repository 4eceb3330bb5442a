// Rules about several calls, in a user's terms. This file is only here for its proofs, and the
// package's users can't import it.

import ./mapspace { Cell, Space }

// A write through one mirror is visible through every other, and nowhere else.
pub fn write_then_look(edit space: Space<Int>, address: Int, value: Int, other: Int) -> Bool {
  claim result

  before = space.get(other)
  is_mirror = space.resolve(other)?.cell == space.resolve(address)?.cell
  space.set(address, value) catch _ { return space.get(other) == before }
  space.get(other) == if is_mirror { some(value) } else { before }
}

// A bulk write that covers a read-only or unmapped address leaves every address as it was.
pub fn refused_write(
  edit space: Space<Int>,
  address: Int,
  values: [Int],
  bad: Int,
  other: Int,
) -> Bool {
  require address <= bad, bad - address < values.size
  require space.resolve(bad)?.is_read_only else true
  claim result

  before = space.get(other)
  space.write(address, values) catch _ { return space.get(other) == before }
  false
}

// A bulk read gives what single reads would, in both of its forms.
pub fn read_both_ways(space: Space<Int>, address: Int, edit buffer: [Int], i: Int) -> Bool {
  require 0 <= i < buffer.size
  claim if succeeds { result }

  values = space.read(address, buffer.size)
  space.read_into(address, edit buffer)
  space.get(address + i) == values[i] and buffer[i] == values[i]
}

// An address is listed for a cell exactly if it resolves to that cell, and then only once.
pub fn times_listed(space: Space<Int>, cell: Cell, address: Int) -> Int {
  claim result == if space.resolve(address)?.cell == cell { 1 } else { 0 }

  var times = 0
  for listed in space.addresses_of(cell) {
    invariant space.is_listing(_rest, cell)
    invariant times
      == if address < _rest.start and space.resolve(address)?.cell == cell { 1 } else { 0 }

    if listed == address { times += 1 }
  }

  times
}
