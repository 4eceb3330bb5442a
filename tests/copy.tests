// Copies on a machine with mirrored RAM, a video chip, a disk, a cartridge and a ROM.

import mapspace { ArrayId, DeviceId, Register, Space, Window }
import ./helpers { add_text, picture }

data Machine { space: Space<u8>, ram: ArrayId, video: DeviceId, disk: DeviceId, mapper: DeviceId }

const fresh_ram: List<u8> = List.filled_by(2048, n => u8(n % 256))

fn Machine.new() -> Machine {
  var space = Space<u8>.new(65536)
  ram = space.add_array(fresh_ram)
  sevens = space.add_array(List.filled(16384, u8(7)))
  nines = space.add_array(List.filled(16384, u8(9)))
  (video, disk, mapper) = (space.add_device(8), space.add_device(1), space.add_device(16384))
  space.map_all([
    Window { array: ram, at: 0, size: 2048, repeats: 4 },
    Window { device: video, at: 8192, size: 8, repeats: 1024 },
    Window { device: disk, at: 20480, size: 1, repeats: 512 },
    Window {
      array: sevens,
      at: 32768,
      size: 16384,
      writes_to: Register { device: mapper, index: 0 },
    },
    Window { array: nines, at: 49152, size: 16384, is_read_only: true },
  ])

  Machine { space, ram, video, disk, mapper }
}

fn Machine.is_untouched(self) -> Bool { @space.array(@ram) == fresh_ram }

test "a copy crosses a border in its source and a repeat in its destination" {
  var m = Machine.new()
  m.space.copy(49151, 2047, 3)
  expect m.space.array(m.ram) == [9, 9] + fresh_ram[2..2047] + [7]
  expect m.space.get(4096) == 9
}

test "ranges that overlap through a mirror don't smear, in either direction" {
  var up = Machine.new(), down = Machine.new()
  up.space.copy(0, 2049, 4)
  expect up.space.array(up.ram)[..6] == [0, 0, 1, 2, 3, 5]
  down.space.copy(2049, 0, 4)
  expect down.space.array(down.ram)[..6] == [1, 2, 3, 4, 4, 5]
}

test "a cell that's twice in the destination keeps the later value" {
  var space = Space<u8>.new(7)
  space.map(Window { array: add_text(edit space, "abc"), at: 0, size: 3 })
  space.map(Window { array: add_text(edit space, "--"), at: 3, size: 2, repeats: 2 })
  space.copy(0, 3, 3)
  expect picture(space) == "abccbcb"
}

test "a plain copy is refused at a device, in either range" {
  var m = Machine.new()
  expect m.space.copy(20480, 16, 3) fails :device(20480)
  expect m.space.copy(10, 8190, 4) fails :device(8192)
  expect m.space.copy(5, 40960, 1) fails :device(40960)
  expect m.is_untouched()
}

test "a copy fails with its read's error, or else with its write's" {
  var m = Machine.new()
  expect m.space.copy(0, 65535, 2) fails :read_only(65535)
  expect m.space.copy(65535, 16384, 2) fails :unmapped(65536)
  expect m.space.copy(49152, 49152, 1) fails :read_only(49152)
  expect m.space.copy(49152, 0, Int.max_value()) fails :unmapped(65536)
  expect m.is_untouched()
}

test "a copy of no cells succeeds at any addresses" {
  var m = Machine.new()
  m.space.copy(each(-1, 20480, Int.min_value()), each(70000, 49152, Int.max_value()), 0)
  expect m.is_untouched()
}
