// A console with mirrored RAM, a video chip, a disk, a ROM, and a cartridge that sends its writes
// to a mapper.

import mapspace { ArrayId, DeviceId, Register, Space, Window, WindowId }
import ./helpers { Chips }

pub data Machine {
  space: Space<Int>,
  ram: ArrayId,
  cartridge: ArrayId,
  video: DeviceId,
  disk: DeviceId,
  mapper: DeviceId,
  video_window: WindowId,
  bank_window: WindowId,
  chips: Chips = Chips {},
}

pub const fresh_ram: List<Int> = List.filled_by(2048, n => n % 256)

// The cartridge's four banks are filled with 7, 17, 27 and 37, and the ROM with 9.
pub fn Machine.new() -> Machine {
  var space = Space<Int>.new(65536)
  ram = space.add_array(fresh_ram)
  cartridge = space.add_array(List.filled_by(65536, i => 7 + i / 16384 * 10))
  rom = space.add_array(List.filled(16384, 9))
  (video, disk, mapper) = (space.add_device(8), space.add_device(1), space.add_device(16384))
  writes_to = Register { device: mapper, index: 0 }
  [_, video_window, _, bank_window, _] = space.map_all([
    Window { array: ram, at: 0, size: 2048, repeats: 4 },
    Window { device: video, at: 8192, size: 8, repeats: 1024 },
    Window { device: disk, at: 20480, size: 1, repeats: 512 },
    Window { array: cartridge, at: 32768, size: 16384, writes_to },
    Window { array: rom, at: 49152, size: 16384, is_read_only: true },
  ]).windows else panic("five windows were mapped")

  Machine { space, ram, cartridge, video, disk, mapper, video_window, bank_window }
}

pub fn Machine.get_live(edit self, address: Int) -> Int? {
  @space.get_live(address, register => @chips.read(register))
}

pub fn Machine.set_live(edit self, address: Int, value: Int) {
  @space.set_live(address, value, (register, sent) => @chips.write(register, sent))
}

pub fn Machine.read_live(edit self, address: Int, count: Int) -> List<Int> {
  @space.read_live(address, count, register => @chips.read(register))
}

pub fn Machine.write_live(edit self, address: Int, values: [Int]) {
  @space.write_live(address, values, (register, sent) => @chips.write(register, sent))
}

pub fn Machine.copy_live(edit self, source: Int, destination: Int, count: Int) {
  @space.copy_live(source, destination, count, edit @chips, Chips.read, Chips.write)
}

pub fn Machine.is_untouched(self) -> Bool {
  @space.array(@ram) == fresh_ram and @chips.log.is_empty()
}
