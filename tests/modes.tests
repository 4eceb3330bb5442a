// Makes each access in its plain or its live form, so that one test can cover both.

import mapspace { Space }
import ./helpers { Chips }

pub type Access = reading | writing
pub type Mode = plain | live

pub fn get(edit space: Space<Int>, mode: Mode, address: Int, edit chips: Chips) -> Int? {
  match mode {
    :plain => space.get(address)
    :live => space.get_live(address, from => chips.read(from))
  }
}

pub fn set(edit space: Space<Int>, mode: Mode, address: Int, value: Int, edit chips: Chips) {
  match mode {
    :plain => space.set(address, value)
    :live => space.set_live(address, value, (to, sent) => chips.write(to, sent))
  }
}

pub fn read(
  edit space: Space<Int>,
  mode: Mode,
  address: Int,
  count: Int,
  edit chips: Chips,
) -> List<Int> {
  match mode {
    :plain => space.read(address, count)
    :live => space.read_live(address, count, from => chips.read(from))
  }
}

pub fn read_into(
  edit space: Space<Int>,
  mode: Mode,
  address: Int,
  edit buffer: [Int],
  edit chips: Chips,
) {
  match mode {
    :plain => space.read_into(address, edit buffer)
    :live => space.read_into_live(address, edit buffer, from => chips.read(from))
  }
}

pub fn write(edit space: Space<Int>, mode: Mode, address: Int, values: [Int], edit chips: Chips) {
  match mode {
    :plain => space.write(address, values)
    :live => space.write_live(address, values, (to, sent) => chips.write(to, sent))
  }
}

pub fn copy_range(
  edit space: Space<Int>,
  mode: Mode,
  source: Int,
  destination: Int,
  count: Int,
  edit chips: Chips,
) {
  match mode {
    :plain => space.copy(source, destination, count)
    :live => space.copy_live(source, destination, count, edit chips, Chips.read, Chips.write)
  }
}
