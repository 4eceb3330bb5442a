# mapspace
This Stet package gives a program one range of addresses that's assembled from several arrays and devices. It's for machine simulators and patched data images, where the same storage has to show up at several addresses, or different storage at one address.

You add arrays to a *space*, and map *windows* that show parts of them at the addresses you choose. Each item of an array is a *cell*, and addresses that show the same cell are *mirrors*. Where windows overlap, the one with the highest priority wins. A window can later be pointed at other cells, which are called another *bank*. Whenever the windows change, the package *flattens* them, which means that it works out a sorted list of which window wins where. So an access takes one binary search, however they overlap.

## Getting started
Add the package to a Stet program with `stet add PATH/TO/THIS/FOLDER local/mapspace`. That's all that the program needs to pass `stet prove` and be released. This one builds a small machine's memory. Here and below, the comment after a line that prints shows what it prints.

```stet
import local/mapspace { Cell, Space, Window }

fn main() {
  var space = Space<u8>.new(0x10000)

  // The RAM's 2 KiB appear four times. After them, a window shows one of the ROM's four banks.
  ram = space.add_array(List.filled(0x800, u8(0)))
  rom = space.add_array(List.filled_by(0x10000, i => u8(i / 0x4000)))
  space.map(Window { array: ram, at: 0, size: 0x800, repeats: 4 })
  bank = space.map(Window { array: rom, at: 0x2000, size: 0x4000, is_read_only: true }).window

  // A write through one mirror is visible through all the others.
  space.set(5, 42)
  mirrors = space.addresses_of(Cell { array: ram, index: 5 }).list()
  Console.print("{mirrors}")  // [5, 2053, 4101, 6149]
  Console.print("{space.read(6149, 1)[0]}")  // 42

  // The third value would land in the ROM, so none of them is written.
  space.write(0x1ffe, [1, 2, 3]) catch e { Console.print("{e}") }  // address 8192 is read-only

  // Switching to another bank returns the addresses that it affected.
  for span in space.switch_bank(bank, rom, 0x8000) {
    Console.print("{span.start} up to {span.end} changed")  // 8192 up to 24576 changed
  }
}
```

demo/main.stet is a longer example, with a group and a patch. The cells can be of any type that can be copied.

## Windows and groups
A `Window` shows `size` cells of an `array`, from `offset` on, at the address `at`. It may also set `repeats`, `priority`, `is_read_only` and `is_enabled`. Repeats cost no memory. The enabled window with the highest priority wins each address, and in a tie, the one that was mapped last does.

A `Group` has an `at` and a `size`, and holds windows and other groups, which have to fit inside it. Their addresses count from the group's, and its `priority` is added to theirs. If it's read-only or disabled, so is all that it holds. It hides nothing where it has no window. For a bank of several windows, give each bank a group, and enable one of them at a time.

A window or a group that sticks out of its array, its device, its group or the space is refused, and isn't clipped.

## Devices
A *device* has registers, counted from 0, and stores nothing. A *live* access, such as `read_live`, calls your code for each address that goes to a register. A *plain* access, such as `read`, takes no code, so it's refused at such an address.

A `Window` may name a `device` in place of an `array`, with all the same rules. Any window may also send its writes to a device, with `writes_to`. A write to its nth cell, in any repeat, then goes to that register plus n, and leaves what's shown alone.

This cartridge switches its bank when it's written to.

```stet
import local/mapspace { Register, Space, Window }

fn main() {
  var space = Space<u8>.new(0x10000)

  // A window shows one of the ROM's four banks, and sends its writes to the cartridge's mapper.
  rom = space.add_array(List.filled_by(0x10000, i => u8(i / 0x4000)))
  mapper = space.add_device(0x4000)
  writes_to = Register { device: mapper, index: 0 }
  bank = space.map(Window { array: rom, at: 0x8000, size: 0x4000, writes_to }).window

  // A timer with one register, which counts each time that it's read.
  var ticks = u8(0)
  space.map(Window { device: space.add_device(1), at: 0x2000, size: 1, repeats: 2 })
  times = space.read_live(0x2000, 2, _ => {
    ticks +%= 1
    ticks
  })

  Console.print("{times[0]} and then {times[1]}")  // 1 and then 2

  // A device's code can't use the space, so it notes the bank, and the switch comes afterward.
  var chosen: Int? = none
  space.set_live(0xa000, 2, (register, value) => {
    if register.device == mapper { chosen = value % 4 }
  })

  if chosen is some(number) { space.switch_bank(bank, rom, number * 0x4000) }
  Console.print("bank {space.read(0xa000, 1)[0]}")  // bank 2

  // A plain access never reaches a device.
  space.set(0xa000, 1) catch e { Console.print("{e}") }  // address 40960 is a device's
}
```

Your code is given a `Register`, which has the `device` and the `index`, and for a write, the value. It's called once for each address, in ascending order, so two mirrors of a register are two calls. A refused access doesn't call it at all. The compiler doesn't let it fail or use the space, which is why even a live read needs a space that you can edit.

A live copy takes code for both reading and writing. Two closures can't edit the same variable, so it also takes your devices' state, which may be of any type, and lends that to each. This one loads three bytes from a disk into RAM.

```stet
import local/mapspace { Register, Space, Window }

data Disk { head: u8 = 0 }

fn Disk.read(edit self, _register: Register) -> u8 {
  @head +%= 1
  @head
}

fn Disk.seek(edit self, _register: Register, position: u8) { @head = position }

fn main() {
  var space = Space<u8>.new(0x10000), disk = Disk {}
  space.map(Window { array: space.add_array(List.filled(0x800, u8(0))), at: 0, size: 0x800 })
  space.map(Window { device: space.add_device(1), at: 0x5000, size: 1, repeats: 512 })

  space.copy_live(0x5000, 16, 3, edit disk, Disk.read, Disk.seek)
  Console.print("{space.read(16, 3).map(byte => Int(byte))}")  // [1, 2, 3]
}
```

Your code gets all of the source's reads, and then the destination's writes. Both ranges are checked first, so a copy that's refused at its destination doesn't read its source.

A window that names both an array and a device, or neither, is the caller's mistake. The compiler refuses it where it can tell, and otherwise it panics.

## Calls
These calls add storage, read and write it, and look addresses up.

| Reading and writing | What it does |
|-|-|
| `add_array(cells)`, `array(id)` | Adds a backing array, and gives direct access to its cells, as for loading a ROM. |
| `add_device(register_count)` | Adds a device. Its size costs no memory. |
| `get(address)`, `set(address, value)` | Reads or writes one cell. `get` returns none for an address that's unmapped or a device's. |
| `read(address, count)`, `read_into(address, edit buffer)` | Reads across borders, into a new list or your own buffer. |
| `write(address, values)` | Writes across borders, either all of the values or none. |
| `get_live`, `set_live`, `read_live`, `read_into_live`, `write_live` | These are the same five, with your code for the devices as a last argument. `get_live` returns none for an unmapped address. |
| `copy(source, destination, count)` | Reads `count` values and then writes them, so the ranges may overlap, even through mirrors. A cell that's twice in the destination keeps the later value. |
| `copy_live(source, destination, count, edit devices, on_read, on_write)` | Copies in the same way, with your code for the devices. It calls `on_read(edit devices, register)` and `on_write(edit devices, register, value)`. |
| `resolve(address)` | Returns the window, where its `reads` and its `writes` go, and whether it's read-only, or none. Each goes to a `:cell(cell)` or a `:register(register)`. |
| `addresses_of(cell)` | Yields each address that reaches a cell, in order. Add `.list()` for a list. |
| `addresses_of_register(register)` | Yields each address whose reads or writes are directed to a register, read-only or not. |
| `regions()` | Returns the flattened map, as the runs of addresses that each window wins. |

The writes and the bulk reads fail with an `AccessError` for the first address at fault. It's `:unmapped(address)`, `:read_only(address)` or, in a plain access that would reach a device, `:device(address)`. Read-only comes before device. A copy fails with its read's error, or if there's none, with its write's.

A *remapping* is a call that adds, changes or removes windows or groups.

| Remapping | What it does |
|-|-|
| `map(window)`, `map_all(windows)`, `add_group(group)` | Adds to the space, or with `into: group_id`, to a group. |
| `switch_bank(window_id, array_or_device, offset)` | Points a window at other cells or registers. Its `writes_to` stays as it was. |
| `enable(id)`, `disable(id)`, `move(id, at)`, `set_priority(id, n)`, `set_read_only(id, flag)`, `unmap(id)` | Changes a window or a group. |

A remapping returns the affected `Span`s, each from `start` up to but not including `end`. They hold just the addresses for which `resolve` now gives a different answer, so they're what a cache has to forget. `map` and `map_all` return them as `changed`, beside the new ids, and `add_group` affects none. A remapping that's refused fails with a `MapError`.

A negative size for `Space.new` or `add_device`, a negative count for `read`, `read_live` or a copy, and an id for `array` that the space never handed out are the caller's mistakes, and panic.

## Using it in a larger program
Use an id only with the space that it came from, or with a later copy of that space. Any other space may take it for one of its own, and use the wrong array, device, window or group with no error. So when you restore a saved copy, forget the ids that you got after saving it. A window or group id that matches none that the space handed out, as one that a test generates may, is refused as `:removed`.

Your own claims can be about any of the calls, even those that your program never makes. Stet can't follow `set_live` or `write_live` inside a `spec fn`, so call those two from an ordinary function. space_terms.stet has terms that your claims can use, such as `is_mapped` and `holds`.

A library built on this package can pass `AccessError`, `MapError`, `Span` and `Group` on to callers in other languages, as it would its own types. A space, an id or anything that holds one has to go in a private field of your own type.

## Speed
bench/main.stet gave these times on one core of a server.

| Windows | `get` at a random address | Remapping one small window | `map_all` of them all |
|-|-|-|-|
| 14 | 7 ns | 145 ns | |
| 1,000 | 45 ns | 3 µs | 0.6 ms |
| 100,000 | 140 ns | 0.7 ms | 60 ms |
| 1,000,000 | 270 ns | 10 ms | 0.9 s |

A bulk access searches once, and then copies whole runs of cells. A copy searches once for each range, and takes about as long as a bulk read and a bulk write. Like a read, it needs memory for all of its values, but only once it's accepted. One that's refused gives its error at once, whatever its count. A single live access takes 12 ns in a small machine where half of them go to a device. Listing addresses looks through the whole flattened map.

A remapping looks through all the windows, and then flattens those that overlap the window or group that changed. For one that spans the whole space, even a group that's nearly empty, that takes about as long as `map_all` of them all. But a change to what stays disabled, such as anything inside a disabled group, does neither. It only takes a step for each group that it's nested in.

So load many patches with `map_all`, in as few batches as you can. To load many groups, add them inside a disabled group, and enable that last. That takes at most about twice as long as loading them, and all that the space already holds, into an empty space. Loading 2,000 groups of 100 patches took 0.4 s, in a space that had as many again.

## What's proved
The proofs are checked for cells of Int, and cover every space that the package's calls can build. A program that adds the package proves again the claims that its calls rest on, for its own cells.

**Addresses**
- Each address resolves to the highest-priority enabled window that covers it, with the right cell or register for its reads and for its writes, or is unmapped if none does. That's proved from the windows and groups as you placed them, with exact sums of their addresses and priorities, and with a tie going to the later window. priority_rule.stet has the rule.
- Every cell or register that a window shows or writes to exists, and every window or group is inside its group.
- `addresses_of` yields exactly the addresses that resolve to a cell, once each. So does `addresses_of_register`, for those whose reads or writes go to a register.

**Reading and writing**
- A write that goes to a cell is visible through all its mirrors, and changes no other cell. One that goes to a device changes no cell.
- A live write is refused exactly if it meets a read-only or unmapped address, and a live read exactly if it meets an unmapped one. A plain access is also refused where it would go to a device. The error names the first address at fault, and why.
- A refused access changes nothing, and doesn't call your code. A plain access has none to call.
- An accepted live access calls your code exactly once for each address that goes to a device, in ascending order, with that address's register and value. A read returns your answers in their places, and a copy makes its read's calls before its write's. This is proved as far as the few lines that hand each call to your code. That they pass it on unchanged, and that nothing else calls your code, is only tested.
- A bulk read or write does what single ones would, in ascending order of address.
- After a copy, the arrays hold what a bulk write of the source's earlier values would have left. It's refused exactly if its read or its write would be, with the read's error if both would.
- `resolve` and the reads, writes and copies never panic, unless your device code does, so a write can't stop halfway. They can still run out of memory, as a `read` or a copy of a huge range would if it's accepted.
- Each of them searches the flattened map at most once, or for a copy, twice. That the search is fast is only tested.

**Remapping**
- A remapping makes the change that it's asked for, and leaves every other window and group, and every array and device, as it was. `unmap` also removes all that a group holds.
- It's refused exactly if an id that it needs isn't in the space, a size or a number of repeats is negative, or something wouldn't fit its group, its array or its device. It then changes nothing. No group id stands for the space itself.
- It lists every address that now resolves differently and no others, in ascending spans that don't touch.

**Where the proofs stop**
- The live accesses are proved with stand-in device code, in proved.stet, which may give any answers.
- An id from another space isn't always refused. If it matches one of this space's, the call acts on that one.
- It isn't proved that a remapping or a listing of addresses never panics, or that any call ends. Their rules hold whenever they return.
- Nothing is proved about a call that makes one of the caller's mistakes above.

## What's only tested
- Remappings return, a refused one gives a `MapError` that fits, and `regions` and `array` give the right answers. To test that, every call is compared with a simple model that searches every window, in spaces of up to 47 addresses and at the top of huge ones, with arrays and devices of several sizes and priorities at both ends of an i32.
- An access doesn't scan the map. Its work may at most double between 64 windows and 16,384.
- A refused read or copy needs no memory for its values. That's tried with counts from 2^39 up.
- `map_all` and `move` don't do needless work. Among 8,192 windows, a batch may take at most three times the work of mapping its windows one at a time, or of building the space again.
- A change to what's disabled isn't slowed by other windows. Its work may at most double between 16 windows and 4,096, and a second load of groups may take at most twice the time of one load of everything.
- The compiler refuses device code that fails or uses the space.
- A program that adds the package is proved and released, and so are its claims, whether or not it makes their calls. That's tried with the examples above, with every call on bytes and on texts, and with some of the calls on twelve types of cell.
- A library can pass on the errors, `Span` and `Group`. One is released and called from Python, and checked for seven other languages.
