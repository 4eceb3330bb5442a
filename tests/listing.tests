import mapspace { Cell, Register, Space, Window }
import ./helpers { add_text, bounds }

test "a cell's addresses include every mirror, and leave out those that are hidden" {
  var space = Space<u8>.new(16)
  ram = add_text(edit space, "abcd")
  space.map(Window { array: ram, at: 0, size: 3, repeats: 4 })
  space.map(Window { array: add_text(edit space, "XY"), at: 3, size: 2 })
  space.map(Window { array: ram, at: 14, size: 2, offset: 1, is_read_only: true })
  space.map(Window { array: ram, at: 12, size: 2, offset: 2, is_enabled: false })
  expect space.addresses_of(Cell { array: ram, index: 1 }).list() == [1, 7, 10, 14]
  expect space.addresses_of(Cell { array: ram, index: 2 }).list() == [2, 5, 8, 11, 15]

  index = each(3, 4, -1, Int.min_value(), Int.max_value())
  expect space.addresses_of(Cell { array: ram, index }).count() == 0
}

test "addresses come one at a time, however many there are" {
  most = Int.max_value()
  var space = Space<u8>.new(most)
  array = add_text(edit space, "ab")
  space.map(Window { array, at: 0, size: 1, repeats: most })
  space.map(Window { array, at: most - 1, size: 1, offset: 1 })
  expect space.addresses_of(Cell { array, index: 0 }).get(1000) == 1000
  expect space.addresses_of(Cell { array, index: 1 }).list() == [most - 1]
}

test "a window's regions join again once nothing divides them" {
  var space = Space<u8>.new(10)
  array = add_text(edit space, "ab")
  low = space.map(Window { array, at: 1, size: 2, repeats: 4 }).window
  high = space.map(Window { array, at: 4, size: 1 }).window
  expect bounds(space.regions().map(region => region.span)) == [(1, 4), (4, 5), (5, 9)]
  expect space.regions().map(region => region.window) == [low, high, low]
  space.unmap(high)
  expect bounds(space.regions().map(region => region.span)) == [(1, 9)]
}

test "a register's addresses are those that read or write it, once each and in order" {
  var space = Space<u8>.new(12)
  device = space.add_device(4)
  array = add_text(edit space, "ab")
  writes_to = Register { device, index: 1 }
  space.map(Window { device, at: 0, size: 3, repeats: 2, writes_to })
  space.map(Window { device, at: 6, size: 2, offset: 1, writes_to })
  space.map(Window { array, at: 10, size: 2, writes_to, is_read_only: true })
  expect space.addresses_of_register(Register { device, index: 1 }).list() == [0, 1, 3, 4, 6, 10]
  expect space.addresses_of_register(Register { device, index: 3 }).list() == [2, 5]
  expect space.addresses_of(Cell { array, index: 1 }).list() == [11]

  index = each(4, -1, Int.min_value(), Int.max_value())
  expect space.addresses_of_register(Register { device, index }).count() == 0
}
