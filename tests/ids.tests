// A user's test can generate ids that no space handed out.

import mapspace { Group, GroupId, Space, Window }

test "a space with no groups refuses any group id" (id: GroupId, at: Int, priority: i32) {
  var space = Space<u8>.new(16)
  array = space.add_array([0])
  window = Window { array, at: 0, size: 1 }
  expect space.move(id, at) fails :removed
  expect space.enable(id) fails :removed
  expect space.disable(id) fails :removed
  expect space.unmap(id) fails :removed
  expect space.set_priority(id, priority) fails :removed
  expect space.set_read_only(id, each(false, true)) fails :removed
  expect space.map(window, into: id) fails :removed
  expect space.map_all([window], into: id) fails :removed
  expect space.add_group(Group { at: 0, size: 1 }, into: id) fails :removed
  expect space.regions().is_empty() and space.array(array) == [0]
}
