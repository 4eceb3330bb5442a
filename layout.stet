// The windows as the user placed them, before they're flattened.

import ./segments { ArrayId, Layer, Span, WindowId }

// Shows `size` cells of an array, starting with the one at `offset`, at the addresses from `at` on.
pub data Window {
  array: ArrayId,
  at: Int,
  size: Int,
  offset: Int = 0,

  // How many times the cells appear, one copy straight after another.
  repeats: Int = 1,

  // The highest priority wins. In a tie, the window that was mapped last does.
  priority: i32 = 0,
  is_read_only: Bool = false,
  is_enabled: Bool = true,
}

// Why a remapping was refused.
pub type MapError = negative_size | outside_array | does_not_fit | unknown_array | removed

pub MapError is Shown {
  fn text(self) -> Text {
    match self {
      :negative_size => "a size or a number of repeats is negative"
      :outside_array => "the window shows cells that its array doesn't have"
      :does_not_fit => "it doesn't fit inside the space"
      :unknown_array => "the array isn't in this space"
      :removed => "the window has been removed"
    }
  }
}

// The span includes all of a window's repeats.
pub data Placement { span: Span, priority: i32, is_read_only: Bool, is_enabled: Bool }

pub data PlacedWindow { placement: Placement, array: ArrayId, offset: Int, period: Int }

pub type Layout { size: Int, windows: Map<WindowId, PlacedWindow>, next_serial: Int }

pub fn Layout.new(size: Int) -> Layout { Layout { size, windows: Map(), next_serial: 0 } }

// Checks that a window fits, without adding it.
pub fn Layout.place(self, window: Window) -> PlacedWindow fails MapError {
  Window { array, at, size, offset, repeats, priority, is_read_only, is_enabled } = window
  if size < 0 or repeats < 0 { fail :negative_size }
  extent = size.checked_mul(repeats) else fail :does_not_fit
  span = fit(at, extent, @size)
  placement = Placement { span, priority, is_read_only, is_enabled }
  PlacedWindow { placement, array, offset, period: size }
}

fn fit(at: Int, size: Int, room: Int) -> Span fails MapError {
  if size < 0 { fail :negative_size }
  if at < 0 or at > room - size { fail :does_not_fit }
  Span { start: at, end: at + size }
}

pub fn Layout.add_window(edit self, window: PlacedWindow) -> WindowId {
  id = WindowId { serial: @next_serial }
  @next_serial += 1
  @windows[id] = window
  id
}

pub fn Layout.window(self, id: WindowId) -> edit PlacedWindow? { @windows.get(id) }

// Returns the span that the window covered.
pub fn Layout.remove(edit self, id: WindowId) -> Span fails MapError {
  window = @windows.swap_remove(id) else fail :removed
  window.placement.span
}

// Returns the spans that the window covered before, and covers now.
pub fn Layout.move(edit self, id: WindowId, at: Int) -> (Span, Span) fails MapError {
  edit window = @windows.get(id) else fail :removed
  before = window.placement.span
  after = fit(at, before.end - before.start, @size)
  window.placement.span = after
  (before, after)
}

// Returns a layer for each enabled window that overlaps a span.
pub fn Layout.layers_in(self, span: Span) -> List<Layer> {
  var layers = List<Layer>()
  for id, window in @windows {
    placement = window.placement
    if not placement.span.overlaps(span) or not placement.is_enabled { continue }
    layers.push(Layer {
      window: id,
      span: placement.span,
      priority: placement.priority,
      array: window.array,
      offset: window.offset,
      period: window.period,
      is_read_only: placement.is_read_only,
    })
  }

  layers
}
