// Short runs of calls, with every answer written out.

import mapspace { ArrayId, Group, Register, Space, Window }
import ./helpers { bounds }

fn space_with_array(size: Int = 8) -> (Space<Int>, ArrayId) {
  var space = Space<Int>.new(size)
  array = space.add_array([1, 2, 3, 4])
  (space, array)
}

test "a saved copy of a space has its own cells and windows, under the same ids" {
  var (space, array) = space_with_array()
  window = space.map(Window { array, at: 0, size: 2, repeats: 2 }).window
  var saved = copy space
  space.set(0, 9)
  expect space.get(2) == 9
  expect bounds(space.unmap(window)) == [(0, 4)]

  expect saved.read(0, 4) == [1, 2, 1, 2]
  expect bounds(saved.switch_bank(window, array, 2)) == [(0, 4)]
  expect saved.read(0, 4) == [3, 4, 3, 4]
  expect space.resolve(0) is none
}

test "a window that lost a tie still loses it after it's enabled, switched and moved" {
  var (space, array) = space_with_array()
  loser = space.map(Window { array, at: 0, size: 2 }).window
  space.map(Window { array, at: 0, size: 2, offset: 2 })
  expect space.disable(loser).is_empty()
  expect space.enable(loser).is_empty()
  expect space.switch_bank(loser, array, 1).is_empty()
  expect bounds(space.move(loser, 1)) == [(2, 3)]
  expect space.read(0, 3) == [3, 4, 3]
}

test "an address is affected when another window wins it, even with the same cell" {
  var (space, array) = space_with_array()
  space.map(Window { array, at: 0, size: 4 })
  mapped = space.map(Window { array, at: 1, size: 2, offset: 1 })
  expect bounds(mapped.changed) == [(1, 3)]
  expect space.read(0, 4) == [1, 2, 3, 4] and space.regions().size == 3
  expect bounds(space.unmap(mapped.window)) == [(1, 3)] and space.regions().size == 1
}

test "changes inside a disabled group all take effect when it's enabled" {
  var (space, array) = space_with_array(16)
  group = space.add_group(Group { at: 0, size: 8, is_enabled: false })
  mapped = space.map(Window { array, at: 0, size: 2 }, into: group)
  expect mapped.changed.is_empty()
  expect space.move(mapped.window, 3).is_empty()
  expect space.switch_bank(mapped.window, array, 2).is_empty()
  expect space.set_read_only(mapped.window, true).is_empty()
  expect space.move(group, 8).is_empty()

  expect bounds(space.enable(group)) == [(11, 13)]
  expect space.read(11, 2) == [3, 4]
  expect space.set(12, 0) fails error and "{error}" == "address 12 is read-only"
}

test "a read-only group holds back the writes that its window sends to a device" {
  var (space, array) = space_with_array()
  var sent = List<(Int, Int)>()
  writes_to = Register { device: space.add_device(4), index: 1 }
  group = space.add_group(Group { at: 4, size: 4, is_read_only: true })
  space.map(Window { array, at: 0, size: 2, repeats: 2, writes_to }, into: group)
  expect space.write_live(5, [7, 8], (to, value) => sent.push((to.index, value))) fails error
    and "{error}" == "address 5 is read-only"
  expect sent.is_empty()

  expect bounds(space.set_read_only(group, false)) == [(4, 8)]
  space.write_live(5, [7, 8], (to, value) => sent.push((to.index, value)))
  expect sent == [(2, 7), (1, 8)]
  expect space.read(4, 4) == [1, 2, 1, 2]
}

test "a removed group takes an empty batch, but not an empty window" {
  var (space, array) = space_with_array()
  group = space.add_group(Group { at: 0, size: 4 })
  space.unmap(group)
  mapped = space.map_all([], into: group)
  expect mapped.windows.is_empty() and mapped.changed.is_empty()
  expect space.map_all([Window { array, at: 0, size: 0 }], into: group) fails error
    and "{error}" == "the window or the group has been removed"
}

test "a window that's refused is told why" {
  var (space, array) = space_with_array()
  var other = Space<Int>.new(8)
  device = space.add_device(4)
  expect space.map(Window { array, at: 0, size: -1 }) fails error
    and "{error}" == "a size or a number of repeats is negative"
  expect space.map(Window { array, at: 0, size: 5 }) fails error
    and "{error}" == "the window shows cells that its array doesn't have"
  expect space.map(Window { device, at: 0, size: 5 }) fails error
    and "{error}" == "the window needs registers that the device doesn't have"
  expect other.map(Window { array, at: 0, size: 1 }) fails error
    and "{error}" == "the array isn't in this space"
  expect other.map(Window { device, at: 0, size: 1 }) fails error
    and "{error}" == "the device isn't in this space"
}
