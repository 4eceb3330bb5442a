// A user's test can generate ids that no space handed out.

import mapspace { ArrayId, DeviceId, Group, GroupId, Space, Window, WindowId }

test "a space with no groups refuses any group id" (id: GroupId, at: Int, priority: i32) {
  var space = Space<u8>.new(16)
  array = space.add_array([0])
  window = Window { array, at: 0, size: 1 }
  expect space.move(id, at) fails :removed
  expect space.enable(id) fails :removed
  expect space.disable(id) fails :removed
  expect space.unmap(id) fails :removed
  expect space.set_priority(id, priority) fails :removed
  expect space.set_read_only(id, each(false, true)) fails :removed
  expect space.map(window, into: id) fails :removed
  expect space.map_all([window], into: id) fails :removed
  expect space.add_group(Group { at: 0, size: 1 }, into: id) fails :removed
  expect space.regions().is_empty() and space.array(array) == [0]
}

test "an id of any kind is refused unless the space handed it out" (
  group_id: GroupId,
  window_id: WindowId,
  array_id: ArrayId,
  device_id: DeviceId,
) {
  var space = Space<u8>.new(16)
  (array, device) = (space.add_array([0]), space.add_device(1))
  window = Window { array, at: 0, size: 1 }
  group = space.add_group(Group { at: 8, size: 8 })
  windows = [space.map(window).window, space.map(window, into: group).window]
  before = space.regions()
  if group_id != group {
    expect space.disable(group_id) fails :removed
    expect space.map(window, into: group_id) fails :removed
  }

  if not windows.has(window_id) {
    expect space.disable(window_id) fails :removed
    expect space.switch_bank(window_id, array, 0) fails :removed
  }

  if array_id != array {
    expect space.switch_bank(windows[0], array_id, 0) fails :unknown_array
  }

  if device_id != device {
    expect space.switch_bank(windows[0], device_id, 0) fails :unknown_device
  }

  expect space.regions() == before
}
