// Accesses of more cells than memory could hold, which have to be refused before they need any.

import mapspace { AccessError, Space, Window }
import ./helpers { Chips }
import ./modes { Access, Mode }

const huge: Int = 1 << 40

// Its quarters are one cell, nothing, one register, and the same cell, read-only.
fn quarters() -> Space<Int> {
  var space = Space<Int>.new(4 * huge)
  (array, device) = (space.add_array([5]), space.add_device(1))
  space.map_all([
    Window { array, at: 0, size: 1, repeats: huge },
    Window { device, at: 2 * huge, size: 1, repeats: huge },
    Window { array, at: 3 * huge, size: 1, repeats: huge, is_read_only: true },
  ])

  space
}

test "a huge plain copy is refused at once" {
  var space = quarters()
  expect space.copy(0, -1, huge) fails :unmapped(-1)
  expect space.copy(0, 1, huge) fails :unmapped(1099511627776)
  expect space.copy(0, 2 * huge, huge) fails :device(2199023255552)
  expect space.copy(0, 3 * huge, huge) fails :read_only(3298534883328)
  expect space.copy(1, -1, huge) fails :unmapped(1099511627776)
  expect space.get(0) == 5
}

// The first address at fault in that space, found a quarter at a time.
fn first_fault(start: Int, count: Int, access: Access, mode: Mode) -> AccessError? {
  var at = start
  while at - start < count {
    quarter = at.floor_div(huge)
    if quarter is not 0 | 2 | 3 { return :unmapped(at) }
    if quarter == 3 and access == :writing { return :read_only(at) }
    if quarter == 2 and mode == :plain { return :device(at) }
    at = (quarter + 1) * huge
  }

  none
}

// An address at a border between quarters or beside one, or in the middle of a quarter.
fn each_address() -> Int { each(0..5) * huge + each(-1, 0, 1, huge / 2) }

fn each_count() -> Int { each(huge / 2, huge, huge + 1, 2 * huge, Int.max_value()) }

test "a refused read gives its error, whatever its count" {
  var space = quarters(), chips = Chips {}
  (address, count, mode) = (each_address(), each_count(), each(Mode.all))
  fault = first_fault(address, count, :reading, mode) else return
  expect modes.read(edit space, mode, address, count, edit chips) fails error and error == fault
  expect chips.log.is_empty()
}

test "a refused copy gives its read's error or else its write's, whatever its count" {
  var space = quarters(), chips = Chips {}
  (from, to, count, mode) = (each_address(), each_address(), each_count(), each(Mode.all))
  fault =
    first_fault(from, count, :reading, mode) else first_fault(to, count, :writing, mode) else return
  expect modes.copy_range(edit space, mode, from, to, count, edit chips) fails error
    and error == fault
  expect space.get(0) == 5 and chips.log.is_empty()
}
