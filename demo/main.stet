// The memory of a small game console: mirrored RAM, a cartridge with switchable banks, and a cheat
// that patches one byte of it.

import codec
import mapspace { Cell, Group, Space, Span, Window }

const bank_size = 0x4000

fn describe(spans: [Span]) -> Text {
  spans.map(span => "{span.start.hex(4)}-{(span.end - 1).hex(4)}").join(", ")
}

fn main() {
  var space = Space<u8>.new(0x10000)
  ram = space.add_array(List.filled(0x800, u8(0)))
  space.map(Window { array: ram, at: 0, size: 0x800, repeats: 4 })

  // Each of the ROM's four banks is filled with its own number. The last one is always visible.
  rom = space.add_array(List.filled_by(4 * bank_size, i => u8(i / bank_size)))
  cartridge = space.add_group(Group { at: 0x8000, size: 2 * bank_size, is_read_only: true })
  bank = space.map(Window { array: rom, at: 0, size: bank_size }, into: cartridge).window
  fixed = Window { array: rom, at: bank_size, size: bank_size, offset: 3 * bank_size }
  space.map(fixed, into: cartridge)

  cheat = space.add_array([0x99])
  space.map(Window { array: cheat, at: 0x3ffe, size: 1, priority: 1 }, into: cartridge)

  for region in space.regions() {
    Console.print("{describe([region.span])} {if region.is_read_only { "ROM" } else { "RAM" }}")
  }

  space.set(0x0805, 0x42)
  mirrors = space.addresses_of(Cell { array: ram, index: 5 })
  Console.print("RAM cell 5 is at {mirrors.map(address => address.hex(4)).join(", ")}")
  Console.print("reading from 1804 gives {codec.hex(space.read(0x1804, 3))}")

  space.write(0x1ffe, [1, 2, 3]) catch e { Console.print("writing from 1ffe fails: {e}") }
  Console.print("reading from 1ffe still gives {codec.hex(space.read(0x1ffe, 2))}")

  changed = space.switch_bank(bank, rom, 2 * bank_size)
  Console.print("switching to bank 2 affects {describe(changed)}")
  Console.print("reading from bffd gives {codec.hex(space.read(0xbffd, 4))}")
  Console.print("pulling the cartridge out affects {describe(space.disable(cartridge))}")
}
