import mapspace { Cell, Location, Space, Target, Window }
import ./helpers { add_text, picture }

test "a window shows part of an array, as many times as it repeats" {
  var space = Space<u8>.new(10)
  letters = add_text(edit space, "abcde")
  space.map(Window { array: letters, at: 2, size: 3, offset: 1, repeats: 2 })
  expect picture(space) == "..bcdbcd.."
  expect space.get(each(-1, 10, Int.min_value(), Int.max_value())) is none
}

test "the highest enabled window wins, and the later one wins a tie" {
  var space = Space<u8>.new(8)
  letters = add_text(edit space, "abcd")
  space.map(Window { array: letters, at: 2, size: 1, offset: 0, repeats: 3, priority: 1 })
  space.map(Window { array: letters, at: 0, size: 1, offset: 1, repeats: 8, priority: -1 })
  space.map(Window { array: letters, at: 4, size: 1, offset: 2, repeats: 2, priority: 1 })
  space.map(Window { array: letters, at: 0, size: 4, priority: 9, is_enabled: false })
  expect picture(space) == "bbaaccbb"
}

test "a write through one mirror is visible through the others, even a read-only one" {
  var space = Space<u8>.new(8)
  ram = add_text(edit space, "ab")
  space.map(Window { array: ram, at: 0, size: 2, repeats: 2 })
  space.map(Window { array: ram, at: 6, size: 2, is_read_only: true })
  space.set(3, 'X')
  expect picture(space) == "aXaX..aX"
  space.array(ram)[0] = 'Y'
  expect picture(space) == "YXYX..YX"
}

test "a write to a read-only window doesn't fall through to the one below" {
  var space = Space<u8>.new(3)
  ram = add_text(edit space, "ab")
  rom = add_text(edit space, "R")
  space.map(Window { array: ram, at: 0, size: 2 })
  window = space.map(Window { array: rom, at: 1, size: 1, is_read_only: true }).window
  cell = Location.cell(Cell { array: rom, index: 0 })
  expect space.resolve(1) == Target { window, reads: cell, writes: cell, is_read_only: true }
  expect space.set(1, 'X') fails :read_only(1)
  expect space.set(2, 'X') fails :unmapped(2)
  expect space.array(ram) == "ab".bytes and space.array(rom) == "R".bytes
}

test "a window that doesn't fit its array or the space is refused" {
  var space = Space<u8>.new(8)
  good = Window { array: add_text(edit space, "abcd"), at: 0, size: 4 }
  (least, most) = (Int.min_value(), Int.max_value())
  expect space.map(Window { ..good, size: each(-1, least) }) fails :negative_size
  expect space.map(Window { ..good, repeats: -1 }) fails :negative_size
  expect space.map(Window { ..good, offset: each(-1, 1, least, most) }) fails :outside_array
  expect space.map(Window { ..good, at: each(-1, 5, least, most) }) fails :does_not_fit
  expect space.map(Window { ..good, repeats: each(3, most) }) fails :does_not_fit
  expect picture(space) == "........"

  var other = Space<u8>.new(8)
  expect other.map(good) fails :unknown_array
}

test "an empty window covers nothing, and an empty space has no addresses" {
  var space = Space<u8>.new(each(0, 4))
  letters = add_text(edit space, "ab")
  space.map(Window { array: letters, at: space.size(), size: 0, offset: 2 })
  space.map(Window { array: letters, at: 0, size: 2, repeats: 0 })
  expect picture(space) == ".".repeat(space.size()) and space.get(0) is none
}

test "a window can repeat across the largest space" {
  most = Int.max_value()
  var space = Space<Text>.new(most)
  days = space.add_array(["Mo", "Tu", "We", "Th", "Fr", "Sa", "Su"])
  space.map(Window { array: days, at: 0, size: 7, repeats: most / 7 })
  space.set(most - 1, "Sunday")
  expect space.get(6) == "Sunday" and space.get(most - 2) == "Sa" and space.get(most) is none
}
