// The spec's first rule, in terms of the windows and groups as the user placed them. It's never
// compiled, and shares no helper with the code. Its sums are exact.

part of layout

// Whether a target is the right cell or register of the highest-priority enabled window that covers
// an address, or is none since no such window does.
pub spec fn Layout.resolves(self, address: Int, target: Target?) -> Bool {
  found = target else return @is_uncovered(address)
  window = @window_of(found.window) else return false
  setting = @setting(:window(found.window))
  @is_highest(found.window, address)
    and found.is_read_only == setting.is_read_only
    and window.period > 0
    and window.directs((address - setting.start).floor_mod(window.period), found)
}

// Whether a target has the reads and writes of a window's nth cell, counting from 0.
spec fn PlacedWindow.directs(self, n: Int, target: Target) -> Bool {
  target.reads.is_at(@source, @offset + n)
    and if @writes_to is some(first) {
      target.writes.is_at(:device(first.device), first.index + n)
    } else {
      target.writes == target.reads
    }
}

spec fn Layout.is_uncovered(self, address: Int) -> Bool {
  every id: WindowId { not @covers(id, address) }
}

// In a tie, the window that was mapped last is the highest.
spec fn Layout.is_highest(self, id: WindowId, address: Int) -> Bool {
  priority = @setting(:window(id)).priority
  @covers(id, address) and every other: WindowId {
    if @covers(other, address) {
      rival = @setting(:window(other)).priority
      rival < priority or (rival == priority and other.serial <= id.serial)
    }
  }
}

spec fn Layout.covers(self, id: WindowId, address: Int) -> Bool {
  setting = @setting(:window(id))
  setting.is_enabled and setting.has(address)
}

// A member's place in the whole space, with all that it inherits from the groups around it.
pub spec data Setting { start: Int, end: Int, priority: Int, is_read_only: Bool, is_enabled: Bool }

// A member that doesn't exist has no addresses, and isn't enabled.
pub spec fn Layout.setting(self, member: Member) -> Setting {
  match member {
    :window(id) => {
      window = @window_of(id) else return nowhere()
      @group_setting(id.group).inside(window.placement)
    }
    :group(id) => @group_setting(id)
  }
}

pub spec fn Layout.group_setting(self, id: GroupKey) -> Setting {
  decreases max(id.serial, 0)
  claim result.end - result.start == max(@room(id), 0)

  group = @groups.get(id) else return nowhere()
  if group.parent is some(parent) {
    @group_setting(parent).inside(group.placement)
  } else {
    Setting { ..nowhere(), end: group.placement.extent(), is_enabled: true }
  }
}

spec fn Setting.inside(self, placement: Placement) -> Setting {
  Setting {
    start: @start + placement.span.start,
    end: @start + placement.span.end,
    priority: @priority + placement.priority,
    is_read_only: @is_read_only or placement.is_read_only,
    is_enabled: @is_enabled and placement.is_enabled,
  }
}

spec fn nowhere() -> Setting {
  Setting { start: 0, end: 0, priority: 0, is_read_only: false, is_enabled: false }
}

pub spec fn Setting.has(self, address: Int) -> Bool { @start <= address < @end }

pub spec fn Setting.shows(self, address: Int) -> Bool { @is_enabled and @has(address) }

pub spec fn Setting.is_at(self, span: Span) -> Bool { @start == span.start and @end == span.end }

// The same rule, for the layers that the flat map keeps.

pub spec fn Layout.is_winner(self, winner: Layer?, address: Int) -> Bool {
  opaque

  layer = winner else return @is_uncovered(address)
  @has_layer(layer) and @is_highest(layer.window, address)
}

// Whether a layer is a true copy of an enabled window.
pub spec fn Layout.has_layer(self, layer: Layer) -> Bool {
  window = @window_of(layer.window) else return false
  setting = @setting(:window(layer.window))
  setting.is_enabled
    and setting.is_at(layer.span)
    and layer.priority == setting.priority
    and layer.is_read_only == setting.is_read_only
    and layer.source == window.source
    and layer.offset == window.offset
    and layer.period == window.period
    and layer.writes_to == window.writes_to
}

pub spec fn Layout.shows_in(self, member: Member, span: Span) -> Bool {
  setting = @setting(member)
  setting.is_enabled and max(setting.start, span.start) < min(setting.end, span.end)
}

pub spec fn has_window(layers: [Layer], id: WindowId) -> Bool {
  layers.any(layer => layer.window == id)
}
