// The calls that add, change and remove windows and groups.
//
// Each remapping returns the spans in which `resolve` now gives a different answer. They're in
// order, and no two of them touch. A remapping that fails changes nothing.

part of mapspace

// Adds a window to a group, or else to the space itself.
pub fn Space.map(edit self, window: Window, into: GroupId? = none) -> ignorable Mapped
    fails MapError {
  claim succeeds == (old self).can_map(window, into)
  claim if succeeds {
    @layout.adds_only(old @layout, :window(result.window))
      and @layout.has_as_given(result.window, window, key_of(into))
      and @is_remapping_of(old self, result.changed)
  } else {
    identical(self, old self)
  }

  group = key_of(into)
  placed = @check_window(window, group)

  // So adding it can't panic.
  prove @layout.fits(placed.placement, group)
  id = @layout.add_window(placed, group)
  proof stale_only_at(old @layout, @layout, :window(id), @flat.segments)
  Mapped { window: id, changed: refresh(edit @flat, @layout, @layout.shown_span(:window(id))) }
}

// Adds windows in order, as one remapping, or fails and adds none. For thousands of windows it's
// far faster than calling `map` for each, and for a few it's about as fast.
pub fn Space.map_all(edit self, windows: [Window], into: GroupId? = none) -> ignorable MappedAll
    fails MapError {
  claim succeeds == every window in windows { (old self).can_map(window, into) }
  claim if succeeds {
    @layout.adds_only_windows(old @layout, result.windows)
      and result.windows.size == windows.size
      and (every i, id in result.windows { @layout.has_as_given(id, windows[i], key_of(into)) })
      and @is_remapping_of(old self, result.changed)
  } else {
    identical(self, old self)
  }

  group = key_of(into)
  placed = @check_windows(windows, group)
  var ids = List<WindowId>(), stale = List<Span>()
  for done, window in placed {
    invariant ids.size == done and @layout.adds_only_windows(old @layout, ids)
    invariant @layout.room(group) == (old @layout).room(group) and @layout.room(top) == @flat.size

    // The prover can guess this, but only by a long search.
    invariant every i, id in ids { id.group == group and @layout.window_of(id) == placed[i] }
    invariant every address: Int {
      is_listed(stale, address) or @layout.is_winner(layer_at(@flat.segments, address), address)
    }

    // So adding it can't panic.
    prove @layout.fits(window.placement, group)

    spec before = @layout
    id = @layout.add_window(window, group)
    proof stale_only_at(before, @layout, :window(id), @flat.segments)

    // Without this step, the proof takes a long search.
    proof batch_grows(old @layout, before, @layout, ids, id)
    ids.push(id)

    // So `shown_span` can't fail, which the prover would need a long search to see.
    prove @layout.has(:window(id))
    span = @layout.shown_span(:window(id))

    // Without this step too, the proof takes a long search.
    prove every address: Int {
      is_listed(stale, address)
        or span.has(address)
        or @layout.is_winner(layer_at(@flat.segments, address), address)
    }

    stale.push(span)
  }

  prove every address: Int { @layout.follows(layer_at(@flat.segments, address)) } by {
    winner_resolves(old @layout, layer_at(@flat.segments, address), address)
  }

  MappedAll { windows: ids, changed: refresh_all(edit @flat, @layout, stale) }
}

// Checks a whole batch before any of it is added. Inside `map_all`, its proof takes a long search.
fn Space.check_windows(self, windows: [Window], group: GroupKey) -> List<PlacedWindow>
    fails MapError {
  claim succeeds == every window in windows { @can_take(window, group) }
  claim if succeeds {
    result.size == windows.size and every i, window in result {
      @can_take(windows[i], group)
        and window.is_made_from(windows[i])
        and @layout.fits(window.placement, group)
    }
  }

  var placed = List<PlacedWindow>()
  placed.reserve(windows.size)
  for done, given in windows {
    // With `windows.map`, the prover would have to guess this, which takes a long search.
    invariant placed.size == done and every i, window in placed {
      @can_take(windows[i], group)
        and window.is_made_from(windows[i])
        and @layout.fits(window.placement, group)
    }

    placed.push(@check_window(given, group))
  }

  placed
}

// Checks that a window fits its group, what it shows and what it writes to, without adding it.
fn Space.check_window(self, window: Window, group: GroupKey) -> PlacedWindow fails MapError {
  claim succeeds == @can_take(window, group)
  claim if succeeds {
    result.is_made_from(window) and @layout.fits(result.placement, group)
  }

  placed = @layout.check_window(window, group)
  @check_items(placed.source, window.offset, window.size)
  if window.writes_to is some(first) {
    @check_items(:device(first.device), first.index, window.size)
  }

  placed
}

// Adds an empty group, which affects no address.
pub fn Space.add_group(edit self, group: Group, into: GroupId? = none) -> GroupId fails MapError {
  claim succeeds == (old @layout).has_room(key_of(into), group.at, group.size)
  claim if succeeds {
    @layout.adds_group(old @layout, result.key, group, key_of(into))
      and @is_remapping_of(old self, [])
  } else {
    identical(self, old self)
  }

  key = @layout.add_group(group, key_of(into))
  prove is_flattening(@flat, @layout) by { empty_group(old @layout, @layout, key, @flat.segments) }
  GroupId { key }
}

// Removes a window for good, or a group and all that it holds. The arrays keep their values.
pub fn Space.unmap(edit self, id: any Mapping) -> ignorable List<Span> fails MapError {
  claim succeeds == (old @layout).has(id.member())
  claim if succeeds { @layout.removes(old @layout, id.member()) }
  claim if succeeds { @is_remapping_of(old self, result) } else { identical(self, old self) }

  span = @layout.shown_span(id.member())
  @layout.remove(id.member())
  proof stale_only_at(old @layout, @layout, id.member(), @flat.segments)
  refresh(edit @flat, @layout, span)
}

// Makes a window show the same number of cells or registers from elsewhere, in any array or device.
// If the window has a `writes_to`, its writes still go there.
pub fn Space.switch_bank(
  edit self,
  id: WindowId,
  bank: any Bank,
  offset: Int,
) -> ignorable List<Span> fails MapError {
  claim succeeds
    == ((old @layout).window_of(id) is some(was)
      and has_items(@arrays, @devices, bank.source(), offset, was.period))
  claim if succeeds { @layout.switches(old @layout, id, bank.source(), offset) }
  claim if succeeds { @is_remapping_of(old self, result) } else { identical(self, old self) }

  window = @layout.window(id) else fail :removed
  source = bank.source()
  @check_items(source, offset, window.period)
  @layout.switch_bank(id, source, offset)
  proof stale_only_at(old @layout, @layout, :window(id), @flat.segments)
  proof groups_stay(old @layout, @layout, id.group)
  refresh(edit @flat, @layout, @layout.shown_span(:window(id)))
}

// Moves a window or a group to another address in the group that holds it.
pub fn Space.move(edit self, id: any Mapping, at: Int) -> ignorable List<Span> fails MapError {
  claim succeeds == (old @layout).can_move(id.member(), at)
  claim if succeeds { @layout.moves(old @layout, id.member(), at) }
  claim if succeeds { @is_remapping_of(old self, result) } else { identical(self, old self) }

  before = @layout.shown_span(id.member())
  @layout.move(id.member(), at)
  proof stale_only_at(old @layout, @layout, id.member(), @flat.segments)
  refresh_all(edit @flat, @layout, [before, @layout.shown_span(id.member())])
}

pub fn Space.enable(edit self, id: any Mapping) -> ignorable List<Span> fails MapError {
  claim succeeds == (old @layout).has(id.member())
  claim if (old @layout).placement_of(id.member()) is some(was) {
    @layout.replaces(old @layout, id.member(), Placement { ..was, is_enabled: true })
  }

  claim if succeeds { @is_remapping_of(old self, result) } else { identical(self, old self) }

  @adjust(id.member(), :enabled(true))
}

pub fn Space.disable(edit self, id: any Mapping) -> ignorable List<Span> fails MapError {
  claim succeeds == (old @layout).has(id.member())
  claim if (old @layout).placement_of(id.member()) is some(was) {
    @layout.replaces(old @layout, id.member(), Placement { ..was, is_enabled: false })
  }

  claim if succeeds { @is_remapping_of(old self, result) } else { identical(self, old self) }

  @adjust(id.member(), :enabled(false))
}

pub fn Space.set_priority(edit self, id: any Mapping, priority: i32) -> ignorable List<Span>
    fails MapError {
  claim succeeds == (old @layout).has(id.member())
  claim if (old @layout).placement_of(id.member()) is some(was) {
    @layout.replaces(old @layout, id.member(), Placement { ..was, priority })
  }

  claim if succeeds { @is_remapping_of(old self, result) } else { identical(self, old self) }

  @adjust(id.member(), :priority(priority))
}

pub fn Space.set_read_only(edit self, id: any Mapping, is_read_only: Bool) -> ignorable List<Span>
    fails MapError {
  claim succeeds == (old @layout).has(id.member())
  claim if (old @layout).placement_of(id.member()) is some(was) {
    @layout.replaces(old @layout, id.member(), Placement { ..was, is_read_only })
  }

  claim if succeeds { @is_remapping_of(old self, result) } else { identical(self, old self) }

  @adjust(id.member(), :read_only(is_read_only))
}

fn Space.adjust(edit self, member: Member, adjustment: Adjustment) -> List<Span> fails MapError {
  claim succeeds == (old @layout).has(member)
  claim if (old @layout).placement_of(member) is some(was) {
    @layout.replaces(old @layout, member, was.adjusted(adjustment))
  }

  claim if succeeds { @is_remapping_of(old self, result) } else { identical(self, old self) }

  before = @layout.shown_span(member)
  @layout.adjust(member, adjustment)
  proof stale_only_at(old @layout, @layout, member, @flat.segments)
  refresh_all(edit @flat, @layout, [before, @layout.shown_span(member)])
}

// Checks that a source has `count` cells or registers from an offset on.
fn Space.check_items(self, source: Source, offset: Int, count: Int) fails MapError {
  match source {
    :array(array) => {
      cells = @arrays.get(array.index) else fail :unknown_array
      if offset < 0 or offset > cells.size - count { fail :outside_array }
    }
    :device(device) => {
      register_count = @devices.get(device.index) else fail :unknown_device
      if offset < 0 or offset > register_count - count { fail :outside_device }
    }
  }
}
