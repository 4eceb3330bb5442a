// Accesses of more cells than memory could hold, which have to be refused before they need any.

import mapspace { Space, Window }

const huge: Int = 1 << 40

// Its quarters are one cell, nothing, one register, and the same cell, read-only.
fn quarters() -> Space<u8> {
  var space = Space<u8>.new(4 * huge)
  (array, device) = (space.add_array([5]), space.add_device(1))
  space.map_all([
    Window { array, at: 0, size: 1, repeats: huge },
    Window { device, at: 2 * huge, size: 1, repeats: huge },
    Window { array, at: 3 * huge, size: 1, repeats: huge, is_read_only: true },
  ])

  space
}

test "a huge plain copy is refused at once" {
  var space = quarters()
  expect space.copy(0, -1, huge) fails :unmapped(-1)
  expect space.copy(0, 1, huge) fails :unmapped(1099511627776)
  expect space.copy(0, 2 * huge, huge) fails :device(2199023255552)
  expect space.copy(0, 3 * huge, huge) fails :read_only(3298534883328)
  expect space.copy(1, -1, huge) fails :unmapped(1099511627776)
  expect space.get(0) == 5
}
