// Lemmas that tie the layers to the windows and groups as they were placed.

part of layout

spec fn has_group(visits: [Visit], id: GroupId) -> Bool { visits.any(visit => visit.group == id) }

// Whether a visit is to an enabled group, and has that group's frame.
spec fn Layout.is_right(self, visit: Visit) -> Bool {
  setting = @group_setting(visit.group)
  @groups.has(visit.group)
    and setting.is_enabled
    and visit.frame.start == setting.start
    and visit.frame.priority == setting.priority
    and visit.frame.is_read_only == setting.is_read_only
}

// A group shows in a span only if its parent does, so a walk from the top reaches all that do.
proof fn visits_all(layout: Layout, span: Span, visited: SpecSet<GroupId>, id: GroupId) {
  require visited.has(top)
  require every inner: GroupId {
    if layout.parent_of(:group(inner)) is some(parent)
        and visited.has(parent)
        and layout.shows_in(:group(inner), span) {
      visited.has(inner)
    }
  }

  decreases max(id.serial, 0)
  claim if layout.shows_in(:group(id), span) { visited.has(id) }

  if layout.parent_of(:group(id)) is some(parent) { visits_all(layout, span, visited, parent) }
}

// The highest of the layers in a span is the highest of all the windows.
pub proof fn wins_overall(
  layout: Layout,
  span: Span,
  layers: [Layer],
  winner: Layer?,
  address: Int,
) {
  require every layer in layers { layout.has_layer(layer) }
  require every id: WindowId {
    if layout.shows_in(:window(id), span) { has_window(layers, id) }
  }

  require span.start <= address < span.end, wins(winner, layers, address)
  claim layout.is_winner(winner, address)

  unfold layout.is_winner(winner, address)
  prove every id: WindowId {
    if layout.covers(id, address) { has_window(layers, id) }
  }
}

// The rule leaves no choice: it allows only one answer for each address.
pub proof fn resolves_one_way(layout: Layout, address: Int, a: Target?, b: Target?) {
  require layout.resolves(address, a), layout.resolves(address, b)
  claim a == b
}
