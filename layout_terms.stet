// The terms in which claims describe a layout and its changes. They're never compiled.

part of layout

pub spec fn Layout.window_of(self, id: WindowId) -> PlacedWindow? {
  group = try @groups.get(id.group)
  try group.windows.get(id)
}

pub spec fn Layout.placement_of(self, member: Member) -> Placement? {
  match member {
    :window(id) => (try @window_of(id)).placement
    :group(id) => (try @groups.get(id)).placement
  }
}

pub spec fn Layout.parent_of(self, member: Member) -> GroupKey? {
  match member {
    :window(id) => id.group
    :group(id) => (try @groups.get(id)).parent
  }
}

pub spec fn Layout.has(self, member: Member) -> Bool { @placement_of(member) is not none }

// Which changes a layout accepts.

// A group's size. One that has been removed has no room even for an empty member.
pub spec fn Layout.room(self, id: GroupKey) -> Int {
  group = @groups.get(id) else return -1
  group.placement.extent()
}

spec fn Placement.extent(self) -> Int { @span.end - @span.start }

pub spec fn Layout.has_room(self, id: GroupKey, at: Int, size: Int) -> Bool {
  0 <= at and 0 <= size and at + size <= @room(id)
}

pub spec fn Layout.fits(self, placement: Placement, into: GroupKey) -> Bool {
  @has_room(into, placement.span.start, placement.extent())
}

pub spec fn Layout.can_hold(self, window: Window, into: GroupKey) -> Bool {
  window.size >= 0
    and window.repeats >= 0
    and @has_room(into, window.at, window.size * window.repeats)
}

pub spec fn Layout.can_move(self, member: Member, at: Int) -> Bool {
  @placement_of(member) is some(placement)
    and @parent_of(member) is some(parent)
    and @has_room(parent, at, placement.extent())
}

// What each change does. In these, self is the layout after the change.

pub spec fn PlacedWindow.is_made_from(self, window: Window) -> Bool {
  @placement.span.start == window.at
    and @placement.extent() == window.size * window.repeats
    and @placement.priority == window.priority
    and @placement.is_read_only == window.is_read_only
    and @placement.is_enabled == window.is_enabled
    and window.shows(@source)
    and @offset == window.offset
    and @period == window.size
    and @writes_to == window.writes_to
}

pub spec fn Placement.is_moved(self, before: Placement, at: Int) -> Bool {
  @span.start == at and @extent() == before.extent() and self == Placement { ..before, span: @span }
}

pub spec fn Placement.adjusted(self, adjustment: Adjustment) -> Placement {
  match adjustment {
    :enabled(is_enabled) => Placement { ..self, is_enabled }
    :priority(priority) => Placement { ..self, priority }
    :read_only(is_read_only) => Placement { ..self, is_read_only }
  }
}

pub spec fn Layout.has_as_given(self, id: WindowId, window: Window, into: GroupKey) -> Bool {
  id.group == into and @window_of(id) is some(placed) and placed.is_made_from(window)
}

// Whether nothing has changed but that these windows were added, in this order.
pub spec fn Layout.adds_only_windows(self, before: Layout, ids: [WindowId]) -> Bool {
  @next_serial >= before.next_serial
    and (every id in ids { before.next_serial <= id.serial < @next_serial })
    and (every i in 1..ids.size { ids[i - 1].serial < ids[i].serial })
    and (every id: GroupKey { @keeps_group(before, id) })
    and every id: WindowId { ids.has(id) or @window_of(id) == before.window_of(id) }
}

pub spec fn Layout.adds_group(
  self,
  before: Layout,
  id: GroupKey,
  group: Group,
  into: GroupKey,
) -> Bool {
  @adds_only(before, :group(id))
    and @parent_of(:group(id)) == into
    and @placement_of(:group(id)) is some(placement)
    and placement.span.start == group.at
    and placement.extent() == group.size
    and placement.priority == group.priority
    and placement.is_read_only == group.is_read_only
    and placement.is_enabled == group.is_enabled
}

// A new member's serial number is higher than any that was given before.
pub spec fn Layout.adds_only(self, before: Layout, member: Member) -> Bool {
  serial = match member {
    :window(id) => id.serial
    :group(id) => id.serial
  }

  before.next_serial <= serial < @next_serial
    and not before.has(member)
    and @differs_only_in(before, member)
}

// Whether nothing has changed but one member's placement.
pub spec fn Layout.replaces(self, before: Layout, member: Member, placement: Placement) -> Bool {
  @placement_of(member) == placement and @differs_only_in(before, member) and match member {
    :window(id) => before.window_of(id) is some(was)
      and @window_of(id) == PlacedWindow { ..was, placement }
    :group(_) => @parent_of(member) == before.parent_of(member)
  }
}

pub spec fn Layout.moves(self, before: Layout, member: Member, at: Int) -> Bool {
  before.placement_of(member) is some(was)
    and @placement_of(member) is some(now)
    and now.is_moved(was, at)
    and @replaces(before, member, now)
}

pub spec fn Layout.switches(
  self,
  before: Layout,
  id: WindowId,
  source: Source,
  offset: Int,
) -> Bool {
  @differs_only_in(before, :window(id))
    and before.window_of(id) is some(was)
    and @window_of(id) == PlacedWindow { ..was, source, offset }
}

// Every member's group exists, so all that the member held has gone with it.
pub spec fn Layout.removes(self, before: Layout, member: Member) -> Bool {
  not @has(member) and @differs_only_within(before, member)
}

pub spec fn Layout.differs_only_in(self, before: Layout, member: Member) -> Bool {
  @next_serial >= before.next_serial
    and (every id: GroupKey { member == :group(id) or @keeps_group(before, id) })
    and every id: WindowId {
      member == :window(id) or @window_of(id) == before.window_of(id)
    }
}

// Whether every other member is as it was, or has been removed together with its group.
pub spec fn Layout.differs_only_within(self, before: Layout, member: Member) -> Bool {
  @next_serial >= before.next_serial
    and (every id: GroupKey {
      member == :group(id) or @keeps_group(before, id) or @drops_with_parent(before, :group(id))
    })
    and every id: WindowId {
      member == :window(id)
        or @window_of(id) == before.window_of(id)
        or @drops_with_parent(before, :window(id))
    }
}

spec fn Layout.keeps_group(self, before: Layout, id: GroupKey) -> Bool {
  @placement_of(:group(id)) == before.placement_of(:group(id))
    and @parent_of(:group(id)) == before.parent_of(:group(id))
}

spec fn Layout.drops_with_parent(self, before: Layout, member: Member) -> Bool {
  not @has(member) and before.parent_of(member) is some(parent) and not @has(:group(parent))
}

// How far one remapping can take a layout. changes.stet has the rule, in `Alignment.can_become`.

// What every remapping of one member has in common.
pub spec fn Layout.is_one_change(self, before: Layout, member: Member) -> Bool {
  if member is :window(id) and before.window_of(id) is some(was) and @window_of(id) is some(now) {
    @differs_only_in(before, member) and was.alignment().can_become(now.alignment())
  } else {
    @differs_only_within(before, member)
  }
}

// Whether a layer's window has since been removed, or changed no more than one remapping could.
pub spec fn Layout.follows(self, earlier: Layer?) -> Bool {
  layer = earlier else return true
  window = @window_of(layer.window) else return true
  now = Alignment { ..window.alignment(), start: @setting(:window(layer.window)).start }
  alignment_of(layer).can_become(now)
}

// Its start counts from the window's group, where a layer's counts from the start of the space.
spec fn PlacedWindow.alignment(self) -> Alignment {
  Alignment {
    start: @placement.span.start,
    offset: @offset,
    period: @period,
    writes_to: @writes_to,
  }
}

// How the groups are linked.

spec fn is_inside(inner: Placement, outer: Placement) -> Bool {
  0 <= inner.span.start <= inner.span.end <= outer.extent()
}

spec fn links_back(groups: Map<GroupKey, PlacedGroup>) -> Bool {
  every id: GroupKey {
    every inner: GroupKey {
      if groups.get(id) is some(group) and group.groups.has(inner) {
        groups.get(inner) is some(held) and held.parent == id
      }
    }
  }
}

// Whether the groups that have gone or are pending are just the root, and those whose parent has
// gone.
spec fn is_pruned(
  groups: Map<GroupKey, PlacedGroup>,
  before: Map<GroupKey, PlacedGroup>,
  root: GroupKey,
  pending: [GroupKey],
) -> Bool {
  (every id: GroupKey {
    not groups.has(id) or identical(groups.get(id), before.get(id))
  })
    and (every id: GroupKey {
      if id != root and before.get(id) is some(group) and (pending.has(id) or not groups.has(id)) {
        group.parent is some(parent) and not groups.has(parent)
      }
    })
    and every id: GroupKey {
      every inner: GroupKey {
        if before.get(id) is some(group) and group.groups.has(inner) and not groups.has(id) {
          pending.has(inner) or not groups.has(inner)
        }
      }
    }
}
