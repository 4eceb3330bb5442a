import mapspace { Group, Space, Window }
import ./helpers { add_text, bounds, picture }

test "a bank switch affects only the addresses where its window shows" {
  var space = Space<u8>.new(6)
  rom = add_text(edit space, "abcdefgh")
  patch = add_text(edit space, "WXYZ")
  space.map(Window { array: patch, at: 2, size: 1, priority: 1 })
  mapped = space.map(Window { array: rom, at: 1, size: 4 })
  expect bounds(mapped.changed) == [(1, 2), (3, 5)]

  bank = mapped.window
  expect bounds(space.switch_bank(bank, rom, 4)) == [(1, 2), (3, 5)]
  expect picture(space) == ".eWgh."
  expect space.switch_bank(bank, rom, 4).is_empty()
  expect space.switch_bank(bank, rom, each(-1, 5, Int.max_value())) fails :outside_array
  expect picture(space) == ".eWgh."
  space.switch_bank(bank, patch, 0)
  expect picture(space) == ".WWYZ."
}

test "a bank has to be inside the array that it's switched to" {
  var space = Space<u8>.new(3)
  large = add_text(edit space, "abcdefgh")
  small = add_text(edit space, "WXYZ")
  bank = space.map(Window { array: large, at: 0, size: 3 }).window
  expect space.switch_bank(bank, small, 2) fails :outside_array
  tiny = add_text(edit space, "12")
  expect space.switch_bank(bank, tiny, 0) fails :outside_array
  expect picture(space) == "abc"
  space.switch_bank(bank, small, 1)
  expect picture(space) == "XYZ"

  // The array that it leaves has no such cells, which doesn't matter.
  space.switch_bank(bank, large, 5)
  expect picture(space) == "fgh"
}

test "disabling, lowering or removing a window uncovers the one below" {
  var space = Space<u8>.new(4)
  space.map(Window { array: add_text(edit space, "abc"), at: 0, size: 3 })
  top = space.map(Window { array: add_text(edit space, "XY"), at: 2, size: 2 }).window
  expect bounds(space.disable(top)) == [(2, 4)] and picture(space) == "abc."
  expect space.disable(top).is_empty()
  expect bounds(space.enable(top)) == [(2, 4)] and picture(space) == "abXY"
  expect bounds(space.set_priority(top, -1)) == [(2, 3)] and picture(space) == "abcY"
  expect bounds(space.unmap(top)) == [(3, 4)] and picture(space) == "abc."
}

test "a window can be protected from writes, and opened again" {
  var space = Space<u8>.new(2)
  ram = space.map(Window { array: add_text(edit space, "ab"), at: 0, size: 2 }).window
  expect bounds(space.set_read_only(ram, true)) == [(0, 2)]
  expect space.set(0, 'X') fails :read_only(0)
  space.set_read_only(ram, false)
  space.set(0, 'X')
  expect picture(space) == "Xb"
}

test "a move lists both places, apart from addresses that still reach the same cell" {
  var space = Space<u8>.new(12)
  id = space.map(Window { array: add_text(edit space, "ab"), at: 0, size: 2, repeats: 2 }).window
  expect bounds(space.move(id, 2)) == [(0, 2), (4, 6)]
  expect bounds(space.move(id, 3)) == [(2, 7)]
  expect bounds(space.move(id, 7)) == [(3, 11)]
  expect bounds(space.move(id, 0)) == [(0, 4), (7, 11)]
  expect space.move(id, each(-1, 9, Int.max_value())) fails :does_not_fit
  expect picture(space) == "abab........"
}

test "a removed window's id never refers to a later window" {
  var space = Space<u8>.new(2)
  array = add_text(edit space, "ab")
  window = Window { array, at: 0, size: 2 }
  gone = space.map(window).window
  space.unmap(gone)
  space.map(window)
  expect space.unmap(gone) fails :removed
  expect space.disable(gone) fails :removed
  expect space.move(gone, 0) fails :removed
  expect space.switch_bank(gone, array, 0) fails :removed
  expect picture(space) == "ab"
}

test "a batch of windows is one remapping, in which later ones win ties" {
  var space = Space<u8>.new(10)
  array = add_text(edit space, "abcd")
  group = space.add_group(Group { at: 1, size: 9 })
  windows = [7, 0, 1].map(at => Window { array, at, size: 2 })
  mapped = space.map_all(windows, into: group)
  expect bounds(mapped.changed) == [(1, 4), (8, 10)] and picture(space) == ".aab....ab"
  expect [8, 1, 2].map(at => space.resolve(at)?.window else panic("mapped")) == mapped.windows
  expect space.map_all([]).changed.is_empty()
}

// A batch of up to 64 separate places is flattened a place at a time, and a larger one all at once.
test "a batch of any size lists just its own places, in order" {
  count = each(1, 63, 64, 65, 200)
  var space = Space<u8>.new(3 * count)
  array = add_text(edit space, "ab")
  space.map_all(List.filled_by(count, i => Window { array, at: 3 * i, size: 1 }))
  patches = List.filled_by(count, i => Window { array, at: 3 * i + 1, size: 1, offset: 1 })
  changed = space.map_all(patches.reversed()).changed
  expect bounds(changed) == List.filled_by(count, i => (3 * i + 1, 3 * i + 2))
  expect picture(space) == "ab.".repeat(count)
}

test "a batch with a bad window adds none" {
  var space = Space<u8>.new(4)
  good = Window { array: add_text(edit space, "ab"), at: 0, size: 2 }
  expect space.map_all([good, Window { ..good, offset: 1 }]) fails :outside_array

  // This flattens the whole space again, so it would show a window that had been left behind.
  space.unmap(space.map(Window { ..good, repeats: 2 }).window)
  expect picture(space) == "...."
}
