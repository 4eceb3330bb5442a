// Accesses of more cells than memory could hold, which have to be refused before they need any.

import mapspace { AccessError, Space, Window }
import ./helpers { Chips }

const huge: Int = 1 << 40

// Its quarters are one cell, nothing, one register, and the same cell, read-only.
fn quarters() -> Space<u8> {
  var space = Space<u8>.new(4 * huge)
  (array, device) = (space.add_array([5]), space.add_device(1))
  space.map_all([
    Window { array, at: 0, size: 1, repeats: huge },
    Window { device, at: 2 * huge, size: 1, repeats: huge },
    Window { array, at: 3 * huge, size: 1, repeats: huge, is_read_only: true },
  ])

  space
}

test "a huge plain copy is refused at once" {
  var space = quarters()
  expect space.copy(0, -1, huge) fails :unmapped(-1)
  expect space.copy(0, 1, huge) fails :unmapped(1099511627776)
  expect space.copy(0, 2 * huge, huge) fails :device(2199023255552)
  expect space.copy(0, 3 * huge, huge) fails :read_only(3298534883328)
  expect space.copy(1, -1, huge) fails :unmapped(1099511627776)
  expect space.get(0) == 5
}

// The first address at fault in that space, found a quarter at a time.
fn first_fault(start: Int, count: Int, is_write: Bool, is_live: Bool) -> AccessError? {
  var at = start
  while at - start < count {
    quarter = at.floor_div(huge)
    if quarter is not 0 | 2 | 3 { return :unmapped(at) }
    if quarter == 3 and is_write { return :read_only(at) }
    if quarter == 2 and not is_live { return :device(at) }
    at = (quarter + 1) * huge
  }

  none
}

// An address at a border between quarters or beside one, or in the middle of a quarter.
fn each_address() -> Int { each(0..5) * huge + each(-1, 0, 1, huge / 2) }

fn each_count() -> Int { each(huge / 2, huge, huge + 1, 2 * huge, Int.max_value()) }

test "a refused read gives its error, whatever its count" {
  var space = quarters(), chips = Chips {}
  (address, count) = (each_address(), each_count())
  if first_fault(address, count, false, false) is some(fault) {
    expect space.read(address, count) fails error and error == fault
  }

  if first_fault(address, count, false, true) is some(fault) {
    expect space.read_live(address, count, from => chips.read(from)) fails error and error == fault
  }

  expect chips.log.is_empty()
}

test "a refused copy gives its read's error or else its write's, whatever its count" {
  var space = quarters(), chips = Chips {}
  (from, to, count, is_live) = (each_address(), each_address(), each_count(), each(false, true))
  fault =
    first_fault(from, count, false, is_live) else first_fault(to, count, true, is_live) else return
  if is_live {
    expect space.copy_live(from, to, count, edit chips, Chips.read, Chips.write) fails error
      and error == fault
  } else {
    expect space.copy(from, to, count) fails error and error == fault
  }

  expect space.get(0) == 5 and chips.log.is_empty()
}
