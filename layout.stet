// The windows and groups as the user placed them, before they're flattened.
//
// Some claims here hang on a condition where you'd expect a `proved require`. Stet can't confirm
// one of those in an importer that doesn't build this code, and then refuses its claims.

part layout_terms, priority_rule, proofs/layout

import ./changes { Alignment, alignment_of }
import ./ids { GroupId, GroupKey, Member, Source, WindowId }
import ./mapspace { Group, MapError, Register, Span, Target, Window }
import ./segments { Layer, Segment, layer_at, wins }

// The span counts from the start of the enclosing group, and includes all of a window's repeats.
pub data Placement { span: Span, priority: i32, is_read_only: Bool, is_enabled: Bool }

pub data PlacedWindow {
  placement: Placement,
  source: Source,
  offset: Int,
  period: Int,
  writes_to: Register?,
}

type PlacedGroup {
  placement: Placement,
  parent: GroupKey?,
  windows: Map<WindowId, PlacedWindow> = Map(),
  groups: Set<GroupKey> = Set(),
}

// The group that is the whole space. It's the only one with no parent.
pub const top = GroupKey { serial: 0 }

// Returns the group that a caller's `into` names, which is the top one if it's none. The claims
// call this just as the code does, so it needs a claim of its own.
pub fn key_of(into: GroupId?) -> GroupKey {
  claim if into is some(id) { result == id.key } else { result == top }

  into?.key else top
}

pub type Layout { groups: Map<GroupKey, PlacedGroup>, next_serial: Int }
  claim @groups.get(top) is some(whole) and whole.parent is none and whole.placement.span.start == 0

  // The groups form a tree. Every member fits inside its group, so adding up nested addresses can't
  // overflow.
  claim every id: GroupKey {
    if @groups.get(id) is some(group) {
      0 <= id.serial < @next_serial and 0 <= group.placement.span.start <= group.placement.span.end
    }
  }
  claim every id: GroupKey {
    if id != top and @groups.get(id) is some(group) {
      group.parent is some(parent)
        and parent.serial < id.serial
        and @groups.get(parent) is some(outer)
        and outer.groups.has(id)
        and is_inside(group.placement, outer.placement)
    }
  }
  claim links_back(@groups)
  claim every id: GroupKey {
    every inner: WindowId {
      if @groups.get(id) is some(group) and group.windows.get(inner) is some(window) {
        inner.group == id
          and inner.serial < @next_serial
          and is_inside(window.placement, group.placement)
      }
    }
  }

  // No two windows were mapped at the same time, so a tie always has a winner.
  claim every a: WindowId {
    every b: WindowId {
      if @groups.get(a.group) is some(first) and @groups.get(b.group) is some(second) {
        not (first.windows.has(a) and second.windows.has(b)) or a.serial != b.serial or a == b
      }
    }
  }

pub fn Layout.new(size: Int) -> Layout {
  require size >= 0
  claim result.room(top) == size
  claim every id: WindowId { result.window_of(id) is none }
  claim every id: GroupKey { id == top or not result.has(:group(id)) }

  span = Span { start: 0, end: size }
  placement = Placement { span, priority: 0, is_read_only: false, is_enabled: true }
  Layout { groups: Map.of_pairs([(top, PlacedGroup { placement, parent: none })]), next_serial: 1 }
}

// For an id that the layout itself holds, or that has been checked.
fn Layout.group(self, id: GroupKey) -> edit PlacedGroup {
  @groups.get(id) else panic("a group is removed together with every link to it")
}

pub fn Layout.window(self, id: WindowId) -> PlacedWindow? {
  claim result == @window_of(id)

  try (try @groups.get(id.group)).windows.get(id)
}

fn Layout.placement(self, member: Member) -> Placement fails MapError {
  claim if succeeds { @placement_of(member) == result } else { not @has(member) }

  match member {
    :window(id) => (@window(id) else fail :removed).placement
    :group(id) => (@groups.get(id) else fail :removed).placement
  }
}

fn Layout.parent(self, member: Member) -> GroupKey {
  match member {
    :window(id) => id.group
    :group(id) => @group(id).parent else panic("the top group's id is never handed out")
  }
}

const no_span = Span { start: 0, end: 0 }

// Returns the addresses that a member takes up in the whole space. It has none if it's disabled, or
// a group around it is, so a change to it then leaves nothing to flatten.
pub fn Layout.shown_span(self, member: Member) -> Span fails MapError {
  spec setting = @setting(member)

  claim succeeds == @has(member)
  claim if succeeds {
    0 <= result.start <= result.end <= @room(top)
      and if setting.is_enabled { setting.is_at(result) } else { result == no_span }
  }

  placement = @placement(member)
  var span = placement.span, enclosing = @parent(member)
  if not placement.is_enabled { return no_span }
  while enclosing != top {
    invariant span.end - span.start == placement.extent() and span.start >= 0
    invariant span.end <= @room(enclosing)
      and @group_setting(enclosing).start + span.start == setting.start
      and @group_setting(enclosing).is_enabled == setting.is_enabled

    group = @group(enclosing)
    if not group.placement.is_enabled { return no_span }
    span = span.shifted(group.placement.span.start)
    enclosing = group.parent else panic("only the top group has no parent")
  }

  span
}

// Returns the span that something would take up in a group, if it fits.
fn Layout.check_span(self, at: Int, size: Int, into: GroupKey) -> Span fails MapError {
  claim succeeds == @has_room(into, at, size)
  claim if succeeds { result.start == at and result.end == at + size }

  group = @groups.get(into) else fail :removed
  if size < 0 { fail :negative_size }
  if at < 0 or at > group.placement.span.size() - size { fail :does_not_fit }
  Span { start: at, end: at + size }
}

// Checks that a window fits, without adding it.
pub fn Layout.check_window(self, window: Window, into: GroupKey) -> PlacedWindow fails MapError {
  claim succeeds == @can_hold(window, into)
  claim if succeeds {
    result.is_made_from(window) and @fits(result.placement, into)
  }

  Window { at, size, offset, repeats, priority, is_read_only, is_enabled, writes_to, .. } = window
  if size < 0 or repeats < 0 { fail :negative_size }
  extent = size.checked_mul(repeats) else fail :does_not_fit
  placement = Placement { span: @check_span(at, extent, into), priority, is_read_only, is_enabled }
  PlacedWindow { placement, source: window.source(), offset, period: size, writes_to }
}

// Adds a window that `check_window` returned for the same group.
pub fn Layout.add_window(edit self, window: PlacedWindow, into: GroupKey) -> WindowId {
  claim result.group == into and @window_of(result) == window
  claim @adds_only(old self, :window(result))

  id = WindowId { serial: @next_serial, group: into }
  @group(into).insert(id, window)
  @next_serial += 1
  id
}

fn PlacedGroup.insert(edit self, id: WindowId, window: PlacedWindow) {
  // The layout's claims rest on this, and the callers of `add_window` prove it. It isn't a
  // `proved require`, which Stet can't confirm in an importer that doesn't build this code.
  require 0 <= window.placement.span.start <= window.placement.span.end <= @placement.span.size()

  @windows[id] = window
}

pub fn Layout.add_group(edit self, group: Group, into: GroupKey) -> GroupKey fails MapError {
  claim succeeds == (old self).has_room(into, group.at, group.size)
  claim if succeeds {
    @adds_group(old self, result, group, into)
  } else {
    identical(self, old self)
  }

  Group { at, size, priority, is_read_only, is_enabled } = group
  placement = Placement { span: @check_span(at, size, into), priority, is_read_only, is_enabled }
  id = GroupKey { serial: @next_serial }
  @group(into).groups.add(id)
  @groups[id] = PlacedGroup { placement, parent: into }
  @next_serial += 1
  id
}

pub fn Layout.remove(edit self, member: Member) {
  claim @removes(old self, member)

  parent = @parent(member)
  match member {
    :window(id) => _ = @group(parent).windows.swap_remove(id)
    :group(id) => {
      _ = @group(parent).groups.swap_remove(id)

      // Without this step, the proof takes a long search.
      prove links_back(@groups)
      remove_tree(edit @groups, id)
    }
  }
}

// Removes a group, and the groups inside it at any depth.
fn remove_tree(edit groups: Map<GroupKey, PlacedGroup>, root: GroupKey) {
  claim not groups.has(root)

  // The condition is in place of a `proved require`, for the reason at the top of this file.
  claim if links_back(old groups) { is_pruned(groups, old groups, root, []) }

  var pending: List<GroupKey> = [root]
  while pending.pop() is some(next) {
    invariant not groups.has(root) or pending.has(root)
    invariant if links_back(old groups) { is_pruned(groups, old groups, root, pending) }

    group = groups.swap_remove(next) else panic("only one link leads to each group")
    pending.append(group.groups.keys())
  }
}

// Moves a member to another address, if it fits there.
pub fn Layout.move(edit self, member: Member, at: Int) fails MapError {
  claim succeeds == (old self).can_move(member, at)
  claim if succeeds { @moves(old self, member, at) } else { identical(self, old self) }

  span = @check_span(at, @placement(member).span.size(), @parent(member))
  @held_placement(member).span = span
}

// A change to a placement that leaves its span alone.
pub type Adjustment = enabled(Bool) | priority(i32) | read_only(Bool)

pub fn Layout.adjust(edit self, member: Member, adjustment: Adjustment) {
  claim (old self).placement_of(member) is some(was)
    and @replaces(old self, member, was.adjusted(adjustment))

  edit placement = @held_placement(member)
  match adjustment {
    :enabled(is_enabled) => placement.is_enabled = is_enabled
    :priority(priority) => placement.priority = priority
    :read_only(is_read_only) => placement.is_read_only = is_read_only
  }
}

// For a member that has been checked.
fn Layout.held_placement(self, member: Member) -> edit Placement {
  match member {
    :window(id) => @group(id.group).windows[id].placement
    :group(id) => @group(id).placement
  }
}

pub fn Layout.switch_bank(edit self, id: WindowId, source: Source, offset: Int) {
  claim @switches(old self, id, source, offset)

  edit window = @group(id.group).windows[id]
  window.source = source
  window.offset = offset
}

// What a member inherits from the groups around it.
data Frame { start: Int, priority: Int, is_read_only: Bool }

fn Frame.shows(self, placement: Placement, span: Span) -> Bool {
  placement.span.shifted(@start).overlaps(span) and placement.is_enabled
}

fn Frame.enter(self, placement: Placement) -> Frame {
  Frame {
    start: @start + placement.span.start,
    priority: @priority + placement.priority,
    is_read_only: @is_read_only or placement.is_read_only,
  }
}

fn Frame.layer(self, id: WindowId, window: PlacedWindow) -> Layer {
  PlacedWindow { placement, source, offset, period, writes_to } = window
  Frame { priority, is_read_only, .. } = @enter(placement)
  span = placement.span.shifted(@start)
  Layer { window: id, span, priority, source, offset, period, writes_to, is_read_only }
}

// Returns a layer for each enabled window that overlaps a span. It doesn't recurse, so groups can
// be nested to any depth.
pub fn Layout.layers_in(self, span: Span) -> List<Layer> {
  claim every layer in result { @has_layer(layer) }
  claim every id: WindowId {
    if @shows_in(:window(id), span) { has_window(result, id) }
  }

  var layers = List<Layer>()
  var pending: List<Visit> = [
    Visit { group: top, frame: Frame { start: 0, priority: 0, is_read_only: false } },
  ]
  spec var visited = SpecSet<GroupKey>()
  while pending.pop() is some(visit) {
    invariant (every waiting in pending { @is_right(waiting) })
      and every layer in layers { @has_layer(layer) }

    // Nothing that shows in the span has been left out of a group that was visited.
    invariant visited.has(top) or has_group(pending, top)
    invariant every id: GroupKey {
      if @parent_of(:group(id)) is some(parent)
          and visited.has(parent)
          and @shows_in(:group(id), span) {
        visited.has(id) or has_group(pending, id)
      }
    }

    invariant every id: WindowId {
      if visited.has(id.group) and @shows_in(:window(id), span) { has_window(layers, id) }
    }

    @push_layers(visit, span, edit layers)
    @push_visits(visit, span, edit pending)
    spec visited = visited.with_key(visit.group)
  }

  prove every id: WindowId {
    if @shows_in(:window(id), span) { visited.has(id.group) }
  } by {
    visits_all(self, span, visited, id.group)
  }

  layers
}

// A group that's still to be looked through, and what its members inherit.
data Visit { group: GroupKey, frame: Frame }

fn Layout.push_layers(self, visit: Visit, span: Span, edit layers: List<Layer>) {
  // In place of a `proved require`, for the reason at the top of this file.
  spec is_sound = @is_right(visit) and every layer in old layers { @has_layer(layer) }

  claim if is_sound {
    every layer in layers { @has_layer(layer) }
  }

  claim every id: WindowId {
    if has_window(old layers, id)
        or (is_sound and id.group == visit.group and @shows_in(:window(id), span)) {
      has_window(layers, id)
    }
  }

  group = @group(visit.group)
  for id, window in group.windows {
    invariant if is_sound {
      every layer in layers { @has_layer(layer) }
    }

    invariant every done: WindowId {
      if has_window(old layers, done)
          or (is_sound
            and done.group == visit.group
            and @shows_in(:window(done), span)
            and not _rest.has(done)) {
        has_window(layers, done)
      }
    }

    prove id.group == visit.group and @window_of(id) == window
    if visit.frame.shows(window.placement, span) { layers.push(visit.frame.layer(id, window)) }
  }
}

fn Layout.push_visits(self, visit: Visit, span: Span, edit pending: List<Visit>) {
  // In place of a `proved require`, for the reason at the top of this file.
  spec is_sound = @is_right(visit) and every waiting in old pending { @is_right(waiting) }

  claim if is_sound {
    every waiting in pending { @is_right(waiting) }
  }

  claim every id: GroupKey {
    if has_group(old pending, id)
        or (is_sound and @parent_of(:group(id)) == visit.group and @shows_in(:group(id), span)) {
      has_group(pending, id)
    }
  }

  group = @group(visit.group)
  for id in group.groups {
    invariant if is_sound {
      every waiting in pending { @is_right(waiting) }
    }

    invariant every done: GroupKey {
      if has_group(old pending, done)
          or (is_sound
            and group.groups.has(done)
            and @shows_in(:group(done), span)
            and not _rest.has(done)) {
        has_group(pending, done)
      }
    }

    placement = @group(id).placement
    prove @group_setting(id) == @group_setting(visit.group).inside(placement)
    if visit.frame.shows(placement, span) {
      pending.push(Visit { group: id, frame: visit.frame.enter(placement) })
    }
  }
}
