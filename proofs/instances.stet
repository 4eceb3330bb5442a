// Stet checks a generic function's claims only for the types and closures that it's given. These
// functions make the calls that the rules in proved.stet don't, and state no rules themselves.

part of proved

// A device may have a space of its own, as a video chip does. This would be refused if the live
// accesses' claims reached into the user's code.
pub fn access_through_device(edit outer: Space<Int>, edit inner: Space<Int>, edit values: [Int]) {
  _ = outer.get_live(0, from => inner.get_live(from.index, _ => 0) else 0)
  _ = outer.read_live(0, 2, from => inner.get_live(from.index, _ => 0) else 0)
  outer.read_into_live(0, edit values, from => inner.get_live(from.index, _ => 0) else 0)
  outer.set_live(0, 0, (to, value) => inner.set_live(to.index, value, (_, _) => {}) catch _ {})
  outer.write_live(
    0,
    values,
    (to, value) => inner.set_live(to.index, value, (_, _) => {}) catch _ {},
  )

  outer.copy_live(
    0,
    1,
    2,
    edit inner,
    (edit chip, from) => chip.get_live(from.index, _ => 0) else 0,
    (edit chip, to, value) => chip.set_live(to.index, value, (_, _) => {}) catch _ {},
  )
}

// Makes every remapping, with each kind of id and of bank.
pub fn remap_every_way(edit space: Space<Int>, window: Window, group: Group, array: ArrayId) {
  group_id = space.add_group(group)
  window_id = space.map(window, into: group_id).window
  space.map_all([window])
  space.switch_bank(window_id, array, 0)
  space.switch_bank(window_id, space.add_device(1), 0)
  change_every_way(edit space, window_id)
  change_every_way(edit space, group_id)
}

fn change_every_way(edit space: Space<Int>, id: any mapspace.Mapping) {
  space.move(id, 0)
  space.enable(id)
  space.disable(id)
  space.set_priority(id, 1)
  space.set_read_only(id, true)
  space.unmap(id)
}
