// Reads, writes and remappings on a console that has devices.

import mapspace { Cell, Register, Window }
import ./helpers { Call, bounds }
import ./machine { Machine }

test "a write from RAM into a device is refused if it's plain, and divided if it's live" {
  var m = Machine.new()
  expect m.space.write(8190, [1, 2, 3, 4]) fails :device(8192)
  expect m.is_untouched()
  m.write_live(8190, [1, 2, 3, 4])
  expect m.space.array(m.ram)[2046..] == [1, 2]
  expect m.chips.log == [:wrote(m.video, 0, 3), :wrote(m.video, 1, 4)]
}

test "two mirrors of one register are two calls" {
  var m = Machine.new()
  expect m.read_live(8198, 10) == [100, 101, 102, 103, 104, 105, 106, 107, 108, 109]
  expect m.space.get(8198) is none
  expect m.chips.log == [6, 7, 0, 1, 2, 3, 4, 5, 6, 7].map(index => Call.read(m.video, index))
}

test "an access that runs off a device reaches none of it" {
  var m = Machine.new()
  expect m.read_live(16382, 3) fails :unmapped(16384)
  expect m.write_live(16382, [1, 2, 3]) fails :unmapped(16384)
  expect m.space.read(16382, 3) fails :device(16382)
  expect m.chips.log.is_empty()
}

test "a ROM's writes go to its mapper, whichever bank it shows" {
  var m = Machine.new()
  m.set_live(40960, 2)
  expect m.chips.log == [:wrote(m.mapper, 8192, 2)] and m.space.get(40960) == 7
  expect bounds(m.space.switch_bank(m.bank_window, m.cartridge, 32768)) == [(32768, 49152)]
  expect m.space.get(40960) == 27 and m.get_live(40960) == 27 and m.chips.log.size == 1
  m.set_live(40960, 3)
  expect m.space.set(40960, 1) fails :device(40960)
  expect m.chips.log == [:wrote(m.mapper, 8192, 2), :wrote(m.mapper, 8192, 3)]
}

test "a read-only window refuses writes to its device, and allows reads" {
  var m = Machine.new()
  expect bounds(m.space.set_read_only(m.video_window, true)) == [(8192, 16384)]
  expect m.write_live(8191, [1, 2]) fails :read_only(8192)
  expect m.space.write(8191, [1, 2]) fails :read_only(8192)
  expect m.is_untouched()
  expect m.get_live(8192) == 100
}

test "a patch hides one of a register's addresses" {
  var m = Machine.new()
  second = Register { device: m.video, index: 2 }
  expect m.space.addresses_of_register(second).list() == List.filled_by(1024, i => 8194 + 8 * i)
  expect m.space.addresses_of_register(Register { device: m.mapper, index: 5 }).list() == [32773]
  expect m.space.addresses_of(Cell { array: m.cartridge, index: 5 }).list() == [32773]

  m.space.map(Window { array: m.space.add_array([9]), at: 8202, size: 1, priority: 1 })
  expect m.space.addresses_of_register(second).count() == 1023
  expect m.read_live(8201, 3) == [100, 9, 101]
  expect m.chips.log == [:read(m.video, 1), :read(m.video, 3)]
}

test "a window needs a register for each of its cells, but not for each repeat" {
  var m = Machine.new()
  writes_to = Register { device: m.video, index: 0 }
  expect m.space.map(Window {
    device: m.video,
    at: 20000,
    size: 4,
    offset: 6,
  }) fails :outside_device

  expect m.space.map(Window {
    array: m.cartridge,
    at: 20000,
    size: 16,
    writes_to,
  }) fails :outside_device

  expect m.space.resolve(20000) is none

  m.space.map(Window { array: m.cartridge, at: 20000, size: 8, repeats: 2, writes_to })
  m.set_live(20011, 5)
  expect m.chips.log == [:wrote(m.video, 3, 5)]
}

test "a device's window can be switched to RAM, and back" {
  var m = Machine.new()
  expect bounds(m.space.switch_bank(m.video_window, m.ram, 0)) == [(8192, 16384)]
  m.space.set(8201, 7)
  expect m.space.get(1) == 7
  expect bounds(m.space.switch_bank(m.video_window, m.video, 0)) == [(8192, 16384)]
  expect m.get_live(8201) == 100 and m.chips.log == [:read(m.video, 1)]
}
