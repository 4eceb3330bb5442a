// Lemmas that tie the layers to the windows and groups as they were placed.

part of layout

spec fn has_group(visits: [Visit], id: GroupKey) -> Bool { visits.any(visit => visit.group == id) }

// Whether a visit is to an enabled group, and has that group's frame.
spec fn Layout.is_right(self, visit: Visit) -> Bool {
  setting = @group_setting(visit.group)
  @groups.has(visit.group)
    and setting.is_enabled
    and visit.frame.start == setting.start
    and visit.frame.priority == setting.priority
    and visit.frame.is_read_only == setting.is_read_only
}

// A group shows in a span only if its parent does, so a walk from the top reaches all that do.
proof fn visits_all(layout: Layout, span: Span, visited: SpecSet<GroupKey>, id: GroupKey) {
  require visited.has(top)
  require every inner: GroupKey {
    if layout.parent_of(:group(inner)) is some(parent)
        and visited.has(parent)
        and layout.shows_in(:group(inner), span) {
      visited.has(inner)
    }
  }

  decreases max(id.serial, 0)
  claim if layout.shows_in(:group(id), span) { visited.has(id) }

  if layout.parent_of(:group(id)) is some(parent) { visits_all(layout, span, visited, parent) }
}

// The highest of the layers in a span is the highest of all the windows.
pub proof fn wins_overall(
  layout: Layout,
  span: Span,
  layers: [Layer],
  winner: Layer?,
  address: Int,
) {
  require every layer in layers { layout.has_layer(layer) }
  require every id: WindowId {
    if layout.shows_in(:window(id), span) { has_window(layers, id) }
  }

  require span.start <= address < span.end, wins(winner, layers, address)
  claim layout.is_winner(winner, address)

  prove every id: WindowId {
    if layout.covers(id, address) { has_window(layers, id) }
  }
}

// The rule leaves no choice: it allows only one answer for each address.
pub proof fn resolves_one_way(layout: Layout, address: Int, a: Target?, b: Target?) {
  require layout.resolves(address, a), layout.resolves(address, b)
  claim a == b
}

pub proof fn winner_resolves(layout: Layout, winner: Layer?, address: Int) {
  require layout.is_winner(winner, address)
  claim layout.resolves(address, winner?.target_at(address))
  claim if winner is some(layer) { layout.has_layer(layer) }
}

// After one member changes, the segments are out of date only where it showed or now shows.
pub proof fn stale_only_at(before: Layout, after: Layout, member: Member, segments: [Segment]) {
  require after.is_one_change(before, member)
  claim every address: Int {
    winner = layer_at(segments, address)
    if before.is_winner(winner, address) {
      after.follows(winner)
        and (before.setting(member).shows(address)
          or after.setting(member).shows(address)
          or after.is_winner(winner, address))
    }
  } by {
    winner_stays(before, after, member, layer_at(segments, address), address)
  }
}

proof fn winner_stays(before: Layout, after: Layout, member: Member, winner: Layer?, address: Int) {
  spec is_outside =
    not before.setting(member).shows(address) and not after.setting(member).shows(address)

  require after.is_one_change(before, member), before.is_winner(winner, address)

  claim after.follows(winner)
  claim if is_outside { after.is_winner(winner, address) }

  if member is :window(id) and before.has(member) and after.has(member) {
    groups_stay(before, after, id.group)
  }

  if is_outside {
    prove every id: WindowId {
      if before.covers(id, address) or after.covers(id, address) {
        after.setting(:window(id)) == before.setting(:window(id))
          and after.window_of(id) == before.window_of(id)
      }
    } by {
      group_stays(before, after, member, id.group, address)
    }
  }
}

// A group is affected only if it's inside the member, and then so are its addresses.
proof fn group_stays(before: Layout, after: Layout, member: Member, id: GroupKey, address: Int) {
  spec was = before.group_setting(id)
  spec now = after.group_setting(id)

  require after.differs_only_within(before, member)
  decreases max(id.serial, 0)

  claim if not before.setting(member).shows(address) and not after.setting(member).shows(address) {
    now == was or not (was.shows(address) or now.shows(address))
  }

  if before.parent_of(:group(id)) is some(parent) {
    group_stays(before, after, member, parent, address)
  }
}

// Adding one more window to a batch leaves the earlier ones, and every group's room, as they were.
pub proof fn batch_grows(
  first: Layout,
  before: Layout,
  after: Layout,
  ids: [WindowId],
  id: WindowId,
) {
  require before.adds_only_windows(first, ids), after.adds_only(before, :window(id))
  claim after.adds_only_windows(first, ids + [id])
  claim every earlier in ids { after.window_of(earlier) == before.window_of(earlier) }
  claim every group: GroupKey { after.room(group) == before.room(group) }
}

// A new group holds nothing, so it leaves every winner as it was.
pub proof fn empty_group(before: Layout, after: Layout, group: GroupKey, segments: [Segment]) {
  require after.adds_only(before, :group(group))
  require every address: Int { before.is_winner(layer_at(segments, address), address) }
  claim every address: Int { after.is_winner(layer_at(segments, address), address) }

  prove every id: WindowId {
    after.setting(:window(id)) == before.setting(:window(id))
      and after.window_of(id) == before.window_of(id)
  } by {
    groups_stay(before, after, id.group)
  }
}

// A change that leaves every group as it was leaves their settings alone too.
pub proof fn groups_stay(before: Layout, after: Layout, id: GroupKey) {
  require every other: GroupKey {
    if before.has(:group(other)) { after.keeps_group(before, other) }
  }

  decreases max(id.serial, 0)
  claim if before.has(:group(id)) { after.group_setting(id) == before.group_setting(id) }

  if before.groups.get(id) is some(group) and group.parent is some(parent) {
    groups_stay(before, after, parent)
  }
}
