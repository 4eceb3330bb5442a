// Copies on a console that has devices.

import mapspace { Space, Window }
import ./helpers { add_text, picture }
import ./machine { Machine, fresh_ram }

test "a copy crosses a border in its source and a repeat in its destination" {
  var m = Machine.new()
  m.space.copy(49151, 2047, 3)
  expect m.space.array(m.ram) == [9, 9] + fresh_ram[2..2047] + [7]
  expect m.space.get(4096) == 9
}

test "ranges that overlap through a mirror don't smear, in either direction" {
  var up = Machine.new(), down = Machine.new()
  up.space.copy(0, 2049, 4)
  expect up.space.array(up.ram)[..6] == [0, 0, 1, 2, 3, 5]
  down.space.copy(2049, 0, 4)
  expect down.space.array(down.ram)[..6] == [1, 2, 3, 4, 4, 5]
}

test "a cell that's twice in the destination keeps the later value" {
  var space = Space<u8>.new(7)
  space.map(Window { array: add_text(edit space, "abc"), at: 0, size: 3 })
  space.map(Window { array: add_text(edit space, "--"), at: 3, size: 2, repeats: 2 })
  space.copy(0, 3, 3)
  expect picture(space) == "abccbcb"
}

test "a plain copy is refused at a device, in either range" {
  var m = Machine.new()
  expect m.space.copy(20480, 16, 3) fails :device(20480)
  expect m.space.copy(10, 8190, 4) fails :device(8192)
  expect m.space.copy(5, 40960, 1) fails :device(40960)
  expect m.is_untouched()
}

test "a copy fails with its read's error, or else with its write's" {
  var m = Machine.new()
  expect m.space.copy(0, 65535, 2) fails :read_only(65535)
  expect m.space.copy(65535, 16384, 2) fails :unmapped(65536)
  expect m.space.copy(49152, 49152, 1) fails :read_only(49152)
  expect m.space.copy(49152, 0, Int.max_value()) fails :unmapped(65536)
  expect m.is_untouched()
}

test "a copy of no cells succeeds at any addresses" {
  var m = Machine.new()
  (source, destination) = (each(-1, 20480, Int.min_value()), each(70000, 49152, Int.max_value()))
  m.space.copy(source, destination, 0)
  m.copy_live(source, destination, 0)
  expect m.is_untouched()
}

test "a live copy loads a disk's answers into RAM" {
  var m = Machine.new()
  m.copy_live(20480, 16, 3)
  expect m.chips.log == [:read(m.disk, 0), :read(m.disk, 0), :read(m.disk, 0)]
  expect m.space.array(m.ram) == fresh_ram[..16] + [100, 101, 102] + fresh_ram[19..]
}

test "a live copy is divided between RAM and a device" {
  var m = Machine.new()
  m.copy_live(10, 8190, 4)
  expect m.space.array(m.ram) == fresh_ram[..2046] + [10, 11]
  expect m.chips.log == [:wrote(m.video, 0, 12), :wrote(m.video, 1, 13)]
}

test "a live copy between devices makes all of its reads before its writes" {
  var m = Machine.new()
  m.copy_live(20480, 8199, 2)
  expect m.chips.log
    == [:read(m.disk, 0), :read(m.disk, 0), :wrote(m.video, 7, 100), :wrote(m.video, 0, 101)]
}

test "a live copy to a cartridge goes to its mapper" {
  var m = Machine.new()
  m.copy_live(5, 40960, 1)
  expect m.chips.log == [:wrote(m.mapper, 8192, 5)] and m.space.get(40960) == 7
}

test "a live copy of a range onto itself still reaches its device" {
  var m = Machine.new()
  m.copy_live(8192, 8192, 1)
  expect m.chips.log == [:read(m.video, 0), :wrote(m.video, 0, 100)]
}

test "a live copy whose destination is refused doesn't read its source" {
  var m = Machine.new()
  expect m.copy_live(20480, 49151, 2) fails :read_only(49152)
  expect m.copy_live(20480, 16383, 2) fails :unmapped(16384)
  expect m.copy_live(20480, Int.max_value(), 2) fails :unmapped(Int.max_value())
  expect m.is_untouched()
}

test "a live copy with faults in both ranges fails with its read's" {
  var m = Machine.new()
  expect m.copy_live(20991, 49152, 2) fails :unmapped(20992)
  expect m.copy_live(20480, 0, Int.max_value()) fails :unmapped(20992)
  expect m.is_untouched()
}
