import mapspace { Register, Space, Window }
import ./helpers { add_text, picture }

test "a single live access calls the user's code only for a device" {
  var space = Space<u8>.new(6), latches = copy "PQR".bytes
  device = space.add_device(3)
  space.map(Window { array: add_text(edit space, "ab"), at: 0, size: 2 })
  space.map(Window { device, at: 2, size: 2, offset: 1 })
  space.map(Window { device, at: 4, size: 1, is_read_only: true })
  space.set_live(1, 'X', (register, value) => latches[register.index] = value)
  space.set_live(2, 'Y', (register, value) => latches[register.index] = value)
  expect space.set_live(4, 'Z', (_, _) => panic("it's read-only")) fails :read_only(4)
  expect space.set_live(5, 'Z', (_, _) => panic("it's unmapped")) fails :unmapped(5)
  expect latches == "PYR".bytes and picture(space) == "aX...."

  live = List.filled_by(6, at => space.get_live(at, register => latches[register.index]) else '.')
  expect live == "aXYRP.".bytes
}

test "a device can be read from one register and written to another" {
  var space = Space<Text>.new(4), written = List<(Register, Text)>()
  (input, output) = (space.add_device(2), space.add_device(9))
  writes_to = Register { device: output, index: 7 }
  space.map(Window { device: input, at: 0, size: 2, repeats: 2, writes_to })
  space.set_live(3, "hello", (register, value) => written.push((register, value)))
  expect written == [(Register { device: output, index: 8 }, "hello")]
  expect space.get_live(3, register => "{register.device == input} {register.index}") == "true 1"
}

test "a bulk live access can end at the last register of the largest device" {
  most = Int.max_value()
  var space = Space<Int>.new(most), written = List<(Int, Int)>()
  device = space.add_device(most)
  space.map(Window { device, at: 0, size: most, writes_to: Register { device, index: 0 } })
  space.write_live(most - 2, [7, 8], (register, value) => written.push((register.index, value)))
  expect written == [(most - 2, 7), (most - 1, 8)]
  expect space.read_live(most - 2, 2, register => register.index) == [most - 2, most - 1]
  expect space.read_live(1, most, _ => panic("it's refused")) fails :unmapped(most)
  expect space.addresses_of_register(Register { device, index: most - 1 }).list() == [most - 1]
}

test "an empty live access succeeds anywhere, and calls nothing" {
  var space = Space<u8>.new(2)
  space.map(Window { device: space.add_device(1), at: 0, size: 1, is_read_only: true })
  address = each(-1, 0, 1, Int.max_value())
  space.write_live(address, "", (_, _) => panic("it meets no address"))
  expect space.read_live(address, 0, _ => panic("it meets no address")).is_empty()
}
