# mapspace
One range of addresses, assembled from windows onto several arrays, with mirrors, priorities, switchable banks and nested groups. It's for machine simulators and patched data images. The windows are flattened whenever they change, so an access takes one binary search, however they overlap.

Add it to a Stet program with `stet add PATH/TO/THIS/FOLDER local/mapspace`.

```stet
import local/mapspace { Cell, Space, Window }

fn main() {
  var space = Space<u8>.new(0x10000)

  // 2 KiB of RAM that appears four times, and a window onto one bank of a ROM.
  ram = space.add_array(List.filled(0x800, u8(0)))
  rom = space.add_array(List.filled_by(0x10000, i => u8(i / 0x4000)))
  space.map(Window { array: ram, at: 0, size: 0x800, repeats: 4 })
  bank = space.map(Window { array: rom, at: 0x2000, size: 0x4000, is_read_only: true }).window

  space.set(5, 42)
  for address in space.addresses_of(Cell { array: ram, index: 5 }) {
    value = space.get(address) else panic("it was just listed")
    Console.print("{address} holds {value}")  // 5, 2053, 4101 and 6149 all hold 42.
  }

  // The third value would land in the ROM, so none of them is written.
  space.write(0x1ffe, [1, 2, 3]) catch e { Console.print("{e}") }  // address 8192 is read-only

  for span in space.switch_bank(bank, rom, 0x8000) {
    Console.print("{span.start} up to {span.end} changed")  // 8192 up to 24576 changed
  }
}
```

demo/main.stet is a longer example, with a group and a patch. The cells can be of any type that can be copied.

## Windows and groups
A `Window` shows `size` cells of an `array`, from `offset` on, at the address `at`. It may also set `repeats`, `priority`, `is_read_only` and `is_enabled`. Repeats cost no memory. The enabled window with the highest priority wins each address, and in a tie, the one that was mapped last does.

A `Group` has an `at` and a `size`, and holds windows and other groups, which have to fit inside it. Their addresses count from the group's, and its `priority` is added to theirs. If it's read-only or disabled, so is all that it holds. It hides nothing where it has no window. For a bank of several windows, give each bank a group, and enable one of them at a time.

## Calls
| Reading and writing | What it does |
|-|-|
| `add_array(cells)`, `array(id)` | Adds a backing array, and gives direct access to its cells, as for loading a ROM. |
| `get(address)`, `set(address, value)` | Reads or writes one cell. `get` returns none for an unmapped address. |
| `read(address, count)`, `read_into(address, edit buffer)` | Reads across borders, into a new list or your own buffer. |
| `write(address, values)` | Writes across borders, either all of the values or none. |
| `resolve(address)` | Returns the window, the cell and whether it's read-only, or none. |
| `addresses_of(cell)` | Yields each address that reaches a cell, in order. Add `.list()` for a list. |
| `regions()` | Returns the flattened map. |

`set`, `write` and the bulk reads fail with an `AccessError`, which is `:unmapped(address)` or `:read_only(address)` for the first address at fault.

| Remapping | What it does |
|-|-|
| `map(window)`, `map_all(windows)`, `add_group(group)` | Adds to the space, or with `into: group_id`, to a group. |
| `switch_bank(window_id, array, offset)` | Points a window at other cells. |
| `enable(id)`, `disable(id)`, `move(id, at)`, `set_priority(id, n)`, `set_read_only(id, flag)`, `unmap(id)` | Changes a window or a group. |

A remapping returns the affected `Span`s, each from `start` up to but not including `end`. They hold just the addresses for which `resolve` now gives a different answer, so they're what a cache has to forget. `map` and `map_all` return them as `changed`, beside the new ids, and `add_group` affects none. A remapping that's refused fails with a `MapError`.

Use an id only with the space that it came from, or with a later copy of that space. Any other space may take it for one of its own, and use the wrong array, window or group with no error. So when you restore a saved copy, forget the ids that you got after saving it.

## Speed
bench/main.stet gave these times on one core of a server.

| Windows | `get` at a random address | Remapping one small window | `map_all` of them all |
|-|-|-|-|
| 14 | 7 ns | 130 ns | |
| 1,000 | 45 ns | 3 µs | 0.6 ms |
| 100,000 | 140 ns | 0.7 ms | 60 ms |
| 1,000,000 | 250 ns | 9 ms | 0.9 s |

A bulk access searches once, and then copies whole runs. `addresses_of` looks through the whole flattened map.

A remapping looks through all the windows, and then flattens those that overlap the window or group that changed. For one that spans the whole space, even a group that's nearly empty, that takes about as long as `map_all` of them all.

So load many patches with `map_all`, in as few batches as you can. To load many groups, add them inside a disabled group, and enable that last.

## What's proved
The proofs are checked for cells of Int. They cover every space that the package's calls can build.

**Addresses**
- Each address resolves to the right cell of the highest-priority enabled window that covers it, or is unmapped if none does. That's proved from the windows and groups as you placed them, with exact sums of their addresses and priorities, and with a tie going to the later window. priority_rule.stet has the rule.
- Every window's cells are inside its array, and every window or group is inside its group.
- `addresses_of` yields exactly the addresses that resolve to a cell, once each.

**Reading and writing**
- A write through one mirror is visible through all the others, and changes no other cell.
- A write is refused exactly if it meets a read-only or unmapped address, and then changes nothing. A read is refused exactly if it meets an unmapped one. The error names the first address at fault.
- A bulk read or write does what single ones would, in ascending order of address.
- `resolve`, `get`, `set`, `read`, `read_into` and `write` never panic, so a write can't stop halfway. That doesn't cover running out of memory, as a `read` of a huge mapped range would.
- Each of those six calls the flattened map's search at most once. That the search is fast is only tested.

**Remapping**
- A remapping makes the change that it's asked for, and leaves every other window and group, and every array, as it was. `unmap` also removes all that a group holds.
- It's refused exactly if an id that it needs isn't in the space, a size or a number of repeats is negative, or something wouldn't fit its group or its array. It then changes nothing.
- It lists every address that now resolves differently and no others, in ascending spans that don't touch.

**Where the proofs stop.** Apart from the six accesses, they're about calls that return: it isn't proved that a remapping or `addresses_of` never panics, and their unproved indexes and sums are checked at run time. No call is proved to end. A negative size for `Space.new`, a negative count for `read` and an unknown id for `array` are the caller's mistakes, and panic.

## What's only tested
- That remappings return, which `MapError` a refused one gives, and `regions` and `array`. tests/model.tests compares every call with a plain model that searches every window, in spaces of up to 47 addresses and at the top of huge ones, with arrays of several sizes and priorities at both ends of an i32.
- That an access doesn't scan the map. test/one_search.py counts the work of each kind of access, which may at most double between 64 windows and 16,384. `stet test --scripts` runs it and the next.
- That `map_all` and `move` don't do needless work. Among 8,192 windows, test/remap_work.py allows a batch at most three times the work of mapping its windows one at a time, or of building the space again.
