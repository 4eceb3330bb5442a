// Times a small machine's accesses and bank switches, and a large image with many patches.

import mapspace { Cell, Space, Window }
import random

// The work returns a number, which is printed so that the compiler can't drop it.
fn time<E>(name: Str, count: Int, work: fn() -> Int fails E) fails E {
  start = Clock.monotonic()
  answer = work()
  elapsed = Clock.monotonic() - start
  nanos = F64(elapsed.micros()) * 1000.0 / F64(count)
  Console.print("{name.pad_end(36)}{nanos.to_fixed(2).pad_start(14)} ns each  ({answer})")
}

fn small_machine() {
  var space = Space<u8>.new(0x10000), rng = random.new(1)
  ram = space.add_array(List.filled(0x800, u8(1)))
  registers = space.add_array(List.filled(8, u8(2)))
  rom = space.add_array(List.filled(0x40000, u8(3)))
  space.map(Window { array: ram, at: 0, size: 0x800, repeats: 4 })
  space.map(Window { array: registers, at: 0x2000, size: 8, repeats: 0x400 })
  banks = space.map_all(List.filled_by(12, i => Window {
    array: rom,
    at: 0x4000 + i * 0x1000,
    size: 0x1000,
  })).windows

  addresses = List.filled_by(10_000_000, _ => u16(rng.below(0x10000)))

  time("machine: get, at random", addresses.size, () => {
    addresses.sum(address => Int(space.get(address) else panic("it's all mapped")))
  })

  time("machine: set, at random", addresses.size, () => {
    for address in addresses { space.set(address, 7) }
    space.array(ram)[0]
  })

  time("machine: resolve, at random", addresses.size, () => {
    addresses.count(address => space.resolve(address)?.window == banks[0])
  })

  var word = [u8(0); 2]
  time("machine: read_into, 2 cells", addresses.size, () => {
    addresses.sum(address => {
      space.read_into(address / 2, edit word)
      Int(word[1])
    })
  })

  time("machine: switch_bank", 1_000_000, () => {
    var total = 0
    for i in 0..1_000_000 {
      total += space.switch_bank(banks[i % 12], rom, i % 64 * 0x1000).size
    }

    total
  })
}

// Half of its addresses are a device's, so a random access often mispredicts which half it's in.
fn machine_with_device() {
  var space = Space<u8>.new(0x10000), rng = random.new(1), latches = [u8(2); 8]
  ram = space.add_array(List.filled(0x800, u8(1)))
  space.map(Window { array: ram, at: 0, size: 0x800, repeats: 0x10 })
  space.map(Window { device: space.add_device(8), at: 0x8000, size: 8, repeats: 0x1000 })
  addresses = List.filled_by(10_000_000, _ => u16(rng.below(0x10000)))

  time("device: get_live, at random", addresses.size, () => {
    addresses.sum(address => {
      Int(space.get_live(address, from => latches[from.index]) else panic("it's all mapped"))
    })
  })

  time("device: set_live, at random", addresses.size, () => {
    for address in addresses {
      space.set_live(address, 7, (to, value) => latches[to.index] = value)
    }

    latches[0]
  })
}

// Each copy is timed beside the two steps that it stands for.
fn block_moves(count: Int) {
  var space = Space<u8>.new(0x10000), rng = random.new(1), latches = [u8(2); 8]
  ram = space.add_array(List.filled(0x800, u8(1)))
  space.map(Window { array: ram, at: 0, size: 0x800, repeats: 0x10 })
  space.map(Window { device: space.add_device(8), at: 0x8000, size: 8, repeats: 0x1000 })
  moves = List.filled_by(500_000, _ => (rng.below(0x7000), rng.below(0x7000)))

  time("{count} cells: read and write", moves.size, () => {
    for (source, destination) in moves { space.write(destination, space.read(source, count)) }
    space.array(ram)[0]
  })

  time("{count} cells: copy", moves.size, () => {
    for (source, destination) in moves { space.copy(source, destination, count) }
    space.array(ram)[0]
  })

  // Doubling the addresses puts nearly half of the live ranges in the device.
  time("{count} cells: live read and write", moves.size, () => {
    for (source, destination) in moves {
      values = space.read_live(2 * source, count, from => latches[from.index])
      space.write_live(2 * destination, values, (to, value) => latches[to.index] = value)
    }

    latches[0]
  })

  time("{count} cells: copy_live", moves.size, () => {
    for (source, destination) in moves {
      space.copy_live(
        2 * source,
        2 * destination,
        count,
        edit latches,
        (edit chip, from) => chip[from.index],
        (edit chip, to, value) => chip[to.index] = value,
      )
    }

    latches[0]
  })
}

fn patched_image(patch_count: Int) {
  size = 1 << 28
  var space = Space<u8>.new(size), rng = random.new(1)
  image = space.add_array(List.filled(size, u8(1)))
  edits = space.add_array(List.filled(4096, u8(2)))
  space.map(Window { array: image, at: 0, size })
  patches = List.filled_by(patch_count, _ => {
    Window { array: edits, at: rng.below(size - 64), size: 64, offset: rng.below(4000) }
  })

  name = "{patch_count} patches"
  time("{name}: map_all, a patch", patch_count, () => space.map_all(patches).changed.size)
  time("{name}: map, one more", 100, () => {
    patches[..100].sum(patch => space.map(Window { ..patch, at: patch.at / 2 }).changed.size)
  })

  addresses = List.filled_by(1_000_000, _ => rng.below(size))
  time("{name}: get, at random", addresses.size, () => {
    addresses.sum(address => Int(space.get(address) else panic("it's all mapped")))
  })

  time("{name}: resolve, at random", addresses.size, () => {
    addresses.count(address => space.resolve(address)?.is_read_only == false)
  })

  var buffer = List.filled(size, u8(3))
  time("{name}: read_into, a KiB", size / 1024, () => {
    space.read_into(0, edit buffer)
    buffer[0]
  })

  time("{name}: write, a KiB", size / 1024, () => {
    space.write(0, buffer)
    space.array(edits)[0]
  })

  time(
    "{name}: addresses_of",
    1,
    () => space.addresses_of(Cell { array: edits, index: 99 }).count(),
  )
}

fn main() {
  small_machine()
  machine_with_device()
  for count in [2, 256] { block_moves(count) }
  for count in [1000, 100_000, 1_000_000] { patched_image(count) }
}
