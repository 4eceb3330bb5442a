import mapspace { Cell, Location, Register, Space, Target, Window }
import ./helpers { add_text, bounds, picture }

test "an address resolves to a device's register, as it would to a cell" {
  var space = Space<u8>.new(10)
  device = space.add_device(5)
  window = space.map(Window { device, at: 2, size: 3, offset: 1, repeats: 2 }).window
  register = Location.register(Register { device, index: 2 })
  expect space.resolve(each(3, 6))
    == Target { window, reads: register, writes: register, is_read_only: false }
}

test "a plain access is refused at its first fault, and read-only comes before device" {
  var space = Space<u8>.new(6), buffer = copy "???".bytes
  device = space.add_device(1)
  space.map(Window { array: add_text(edit space, "ab"), at: 0, size: 2 })
  space.map(Window { device, at: 2, size: 1 })
  space.map(Window { device, at: 4, size: 1, is_read_only: true })
  expect space.set(2, 'X') fails :device(2)
  expect space.set(4, 'X') fails :read_only(4)
  expect space.write(0, "12345") fails :device(2)
  expect space.write(4, "12") fails :read_only(4)
  expect space.read(3, 2) fails :unmapped(3)
  expect space.read(4, 2) fails :device(4)
  expect space.read_into(0, edit buffer) fails error and "{error}" == "address 2 is a device's"
  expect buffer == "???".bytes and picture(space) == "ab...."
}

test "a window that doesn't fit its device is refused" {
  var space = Space<u8>.new(8)
  good = Window { device: space.add_device(4), at: 0, size: 4 }
  (least, most) = (Int.min_value(), Int.max_value())
  expect space.map(Window { ..good, offset: each(-1, 1, least, most) }) fails :outside_device
  expect space.map(Window { ..good, device: space.add_device(0) }) fails :outside_device
  expect space.regions().is_empty()

  var other = Space<u8>.new(8)
  expect other.map(good) fails :unknown_device
}

test "a device can have more registers than any array has cells" {
  most = Int.max_value()
  var space = Space<u8>.new(most)
  device = space.add_device(most)
  space.map(Window { device, at: 0, size: most })
  space.map(Window { device, at: 0, size: 2, offset: most - 2 })
  last = Location.register(Register { device, index: most - 1 })
  expect space.resolve(each(1, most - 1))?.reads == last
}

test "a bank switch can go from an array to a device, and back" {
  var space = Space<u8>.new(4)
  array = add_text(edit space, "abc")
  device = space.add_device(3)
  bank = space.map(Window { array, at: 1, size: 2 }).window
  expect space.switch_bank(bank, device, each(-1, 2)) fails :outside_device
  expect picture(space) == ".ab."

  // The first array and the first device differ, even at the same offset.
  expect bounds(space.switch_bank(bank, device, 0)) == [(1, 3)] and picture(space) == "...."
  expect space.switch_bank(bank, device, 0).is_empty()
  expect bounds(space.switch_bank(bank, array, 1)) == [(1, 3)] and picture(space) == ".bc."
}

test "a window that sends its writes elsewhere is read as before, and a bank switch leaves them" {
  var space = Space<u8>.new(5)
  array = add_text(edit space, "abcd")
  device = space.add_device(7)
  writes_to = Register { device, index: 5 }
  window = space.map(Window { array, at: 1, size: 2, offset: 1, repeats: 2, writes_to }).window
  expect space.set(4, 'X') fails :device(4)
  expect space.write(1, "XY") fails :device(1)
  expect picture(space) == ".bcbc" and space.read(1, 4) == "bcbc".bytes

  expect bounds(space.switch_bank(window, array, 2)) == [(1, 5)]
  expect space.resolve(4) == Target {
    window,
    reads: :cell(Cell { array, index: 3 }),
    writes: :register(Register { device, index: 6 }),
    is_read_only: false,
  }
}

test "a window is refused unless all the registers for its writes exist" {
  var space = Space<u8>.new(8)
  device = space.add_device(4)
  window = Window { array: add_text(edit space, "ab"), at: 0, size: 2, repeats: each(0, 4) }
  index = each(-1, 3, Int.min_value(), Int.max_value())
  expect space.map(Window { ..window, writes_to: Register { device, index } }) fails :outside_device
  expect space.regions().is_empty()

  good = Window { ..window, writes_to: Register { device, index: 2 } }
  space.map(good)
  var other = Space<u8>.new(8)
  _ = add_text(edit other, "ab")
  expect other.map(good) fails :unknown_device
}
