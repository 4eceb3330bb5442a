// A space together with the model that it has to agree with.

import mapspace { AccessError, ArrayId, Cell, DeviceId, Register, Space, Span, Target }
import random
import ../modes { Access, Mode }
import ./model { Model }

// The model's address 0 is the space's `base`, so that a small model can follow the last few
// addresses of a huge space.
pub data Trial {
  space: Space<Int>,
  base: Int,
  model: Model,
  arrays: List<ArrayId>,
  devices: List<DeviceId>,
  rng: random.Rng,
}

pub fn Trial.new(
  seed: u64,
  base: Int,
  size: Int,
  array_sizes: [Int],
  device_sizes: [Int],
) -> Trial {
  var space = Space<Int>.new(base + size), model = Model { size }, arrays = List<ArrayId>()
  for i, array_size in array_sizes {
    first = -100 * (i + 1)
    array = space.add_array(List.filled_by(array_size, index => first + index))
    for index in 0..array_size { model.values[Cell { array, index }] = first + index }
    arrays.push(array)
  }

  var devices = List<DeviceId>()
  for device_size in device_sizes {
    device = space.add_device(device_size)
    for index in 0..device_size { model.registers.push(Register { device, index }) }
    devices.push(device)
  }

  Trial { space, base, model, arrays, devices, rng: random.new(seed) }
}

// The space's span for a run of the model's addresses.
pub fn Trial.span(self, run: [Int]) -> Span {
  Span { start: @base + run[0], end: @base + run[0] + run.size }
}

// What the space is told for a place in the model.
pub fn Trial.real(self, at: Int, parent: Int?) -> Int {
  if parent is none { @base + at } else { at }
}

// The error that the space should give for an access to some of the model's addresses.
pub fn Trial.first_fault(
  self,
  targets: [Target?],
  start: Int,
  count: Int,
  access: Access,
  mode: Mode,
) -> AccessError? {
  for at in start..start + count {
    some(some(target)) = targets.get(at) else return :unmapped(@base + at)
    if access == :writing and target.is_read_only { return :read_only(@base + at) }
    location = if access == :writing { target.writes } else { target.reads }
    if location is :register(_) and mode == :plain { return :device(@base + at) }
  }

  none
}
