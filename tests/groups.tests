import mapspace { Group, GroupId, Space, Window }
import ./helpers { add_text, bounds, picture }

// A background, under a group at 2 that holds XY and an inner group with Z.
fn nested(edit space: Space<u8>) -> (GroupId, GroupId) {
  space.map(Window { array: add_text(edit space, "abcdefghij"), at: 0, size: 10 })
  letters = add_text(edit space, "XYZ")
  outer = space.add_group(Group { at: 2, size: 6 })
  inner = space.add_group(Group { at: 3, size: 3 }, into: outer)
  space.map(Window { array: letters, at: 0, size: 2 }, into: outer)
  space.map(Window { array: letters, at: 1, size: 1, offset: 2 }, into: inner)
  (outer, inner)
}

test "addresses count from the group, and its holes hide nothing" {
  var space = Space<u8>.new(10)
  (outer, inner) = nested(edit space)
  expect picture(space) == "abXYefZhij"
  expect bounds(space.move(outer, 4)) == [(2, 7), (8, 9)] and picture(space) == "abcdXYghZj"
  expect bounds(space.move(inner, 2)) == [(7, 9)] and picture(space) == "abcdXYgZij"
}

test "a window is enabled only if every group around it is" {
  var space = Space<u8>.new(10)
  (outer, inner) = nested(edit space)
  expect bounds(space.disable(outer)) == [(2, 4), (6, 7)] and picture(space) == "abcdefghij"
  expect space.disable(inner).is_empty()
  expect bounds(space.enable(outer)) == [(2, 4)] and picture(space) == "abXYefghij"
}

test "priorities add up, and are compared across groups" {
  var space = Space<u8>.new(10)
  (outer, inner) = nested(edit space)
  space.set_priority(outer, -2)
  space.set_priority(inner, 1)
  expect picture(space) == "abcdefghij"
  space.set_priority(inner, 3)
  expect picture(space) == "abcdefZhij"
}

test "sums of priorities that are beyond an i32 still differ" {
  var space = Space<u8>.new(2)
  array = add_text(edit space, "abc")
  extreme = each(i32.min_value(), i32.max_value())
  outer = space.add_group(Group { at: 0, size: 2, priority: extreme })
  inner = space.add_group(Group { at: 0, size: 2, priority: extreme }, into: outer)

  // If the sums were clamped, b would win a tie with a. If they wrapped, c would be misjudged.
  space.map(Window { array, at: 0, size: 1, repeats: 2, priority: 1 }, into: inner)
  space.map(Window { array, at: 0, size: 1, offset: 1 }, into: inner)
  space.map(Window { array, at: 1, size: 1, offset: 2 })
  expect picture(space) == if extreme > 0 { "aa" } else { "ac" }
}

test "a read-only group protects its windows, and not its holes" {
  var space = Space<u8>.new(10)
  (outer, _) = nested(edit space)
  space.set_read_only(outer, true)
  expect space.write(4, "123") fails :read_only(6)
  space.write(4, "12")
  expect picture(space) == "abXY12Zhij"
}

test "a member has to fit inside its group" {
  var space = Space<u8>.new(10)
  (outer, inner) = nested(edit space)
  window = Window { array: add_text(edit space, "12"), at: 2, size: 2 }
  expect space.map(window, into: inner) fails :does_not_fit
  expect space.add_group(Group { at: 0, size: 7 }, into: outer) fails :does_not_fit
  expect space.add_group(Group { at: 0, size: -1 }) fails :negative_size
  expect space.move(inner, 4) fails :does_not_fit
  expect picture(space) == "abXYefZhij"
}

test "removing a group removes all that it holds" {
  var space = Space<u8>.new(10)
  (outer, inner) = nested(edit space)
  window = Window { array: add_text(edit space, "1"), at: 0, size: 1 }
  held = space.map(window, into: inner).window
  expect bounds(space.unmap(outer)) == [(2, 4), (5, 7)] and picture(space) == "abcdefghij"
  expect space.enable(held) fails :removed
  expect space.unmap(each(outer, inner)) fails :removed
  expect space.map(window, into: inner) fails :removed
}

test "groups can be nested deeper than a stack would allow" {
  depth = 100_000
  var space = Space<u8>.new(depth + 1)
  outermost = space.add_group(Group { at: 0, size: depth + 1 })
  var group = outermost
  for size in reverse 1..depth + 1 {
    group = space.add_group(Group { at: 1, size, priority: i32.max_value() }, into: group)
  }

  space.map(Window { array: add_text(edit space, "a"), at: 0, size: 1 }, into: group)
  expect space.get(depth) == 'a'
  expect bounds(space.unmap(outermost)) == [(depth, depth + 1)]
}
