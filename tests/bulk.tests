import mapspace { Space, Window }
import ./helpers { add_text, picture }

// Two and a half turns of RAM, more RAM, a ROM, a gap, and RAM up to the end.
fn machine() -> Space<u8> {
  var space = Space<u8>.new(12)
  space.map(Window { array: add_text(edit space, "ab"), at: 0, size: 2, repeats: 3 })
  space.map(Window { array: add_text(edit space, "cd"), at: 5, size: 2 })
  space.map(Window { array: add_text(edit space, "RO"), at: 7, size: 2, is_read_only: true })
  space.map(Window { array: add_text(edit space, "ef"), at: 10, size: 2 })
  space
}

const untouched = "ababacdRO.ef"

test "a read crosses repeats and borders" {
  var buffer = [u8(0); 8]
  machine().read_into(1, edit buffer)
  expect buffer[..] == "babacdRO".bytes and machine().read(1, 8) == "babacdRO".bytes
}

test "a write crosses borders, and the last value for a mirrored cell stays" {
  var space = machine()
  space.write(1, "123456")
  expect picture(space) == "4343456RO.ef"
}

test "a write that's refused names the first bad address, and changes nothing" {
  var space = machine()
  expect space.write(0, "0123456789") fails :read_only(7)
  expect space.write(8, "01") fails :read_only(8)
  expect space.write(9, "01") fails :unmapped(9)
  expect space.write(10, "012") fails :unmapped(12)
  expect space.write(-1, "01") fails :unmapped(-1)
  expect picture(space) == untouched
}

test "a read that's refused leaves the buffer alone" {
  var buffer = copy "????".bytes
  expect machine().read_into(6, edit buffer) fails :unmapped(9)
  expect buffer == "????".bytes
}

test "a huge count is refused without overflow or allocation" {
  most = Int.max_value()
  expect machine().read(10, most) fails :unmapped(12)
  expect machine().read(most, most) fails :unmapped(most)
}

test "an empty access meets no address, so it succeeds anywhere" {
  var space = machine()
  address = each(-1, 7, 9, 12, Int.max_value())
  space.write(address, "")
  expect space.read(address, 0).is_empty() and picture(space) == untouched
}

test "a bulk access can end at the top of the largest space" {
  most = Int.max_value()
  var space = Space<u8>.new(most)
  space.map(Window { array: add_text(edit space, "ab"), at: most - 2, size: 2 })
  space.write(most - 2, "xy")
  expect space.write(most - 2, "123") fails :unmapped(most)
  expect space.read(most - 2, 2) == "xy".bytes
}
