// The public types that are plain data. They're declared in the public module, and not given by
// aliases, since Stet won't let a user's library export a private module's type to most languages.

part of mapspace

// The addresses from start up to end, which is left out.
pub data Span { start: Int, end: Int }

pub fn Span.size(self) -> Int { @end - @start }

pub fn Span.has(self, address: Int) -> Bool { @start <= address < @end }

pub fn Span.overlaps(self, other: Span) -> Bool { max(@start, other.start) < min(@end, other.end) }

internal fn Span.shifted(self, distance: Int) -> Span {
  Span { start: @start + distance, end: @end + distance }
}

// The smallest span that has both.
internal fn Span.hull(self, other: Span) -> Span {
  Span { start: min(@start, other.start), end: max(@end, other.end) }
}

// Shows `size` cells of an array, or registers of a device, starting with the one at `offset`, at
// the addresses from `at` on.
pub data Window {
  array: ArrayId? = none,
  device: DeviceId? = none,
  at: Int,
  size: Int,
  offset: Int = 0,

  // How many times the cells appear, one copy straight after another.
  repeats: Int = 1,

  // The highest priority wins. In a tie, the window that was mapped last does.
  priority: i32 = 0,
  is_read_only: Bool = false,
  is_enabled: Bool = true,

  // Sends a write to the window's nth cell, in any repeat, to this register plus n. Reads still
  // come from what the window shows.
  writes_to: Register? = none,
} where (array is none) != (device is none), "a window shows either an array or a device"

internal fn Window.source(self) -> Source {
  if @array is some(array) { return :array(array) }
  :device(@device else panic("a window with no array has a device"))
}

// A range that holds windows and other groups, so that they can be changed together. Their
// addresses count from the group's, and its priority is added to theirs. If it's read-only or
// disabled, so is all that it holds. It hides nothing where it has no window.
pub data Group {
  at: Int,
  size: Int,
  priority: i32 = 0,
  is_read_only: Bool = false,
  is_enabled: Bool = true,
}

// What `map` and `map_all` return: the new ids, and the spans that were affected.
pub data Mapped { window: WindowId, changed: List<Span> }
pub data MappedAll { windows: List<WindowId>, changed: List<Span> }

// One item of a backing array.
pub data Cell { array: ArrayId, index: Int }

// One of a device's registers, which are counted from 0.
pub data Register { device: DeviceId, index: Int }

// Where a read or a write goes.
pub type Location = cell(Cell) | register(Register)

internal fn Location.index_in(self, source: Source) -> Int? {
  match self {
    :cell(cell) => if source == :array(cell.array) { cell.index } else { none }
    :register(register) => if source == :device(register.device) { register.index } else { none }
  }
}

// What an address resolves to. If it's read-only, a write is refused on its way to `writes`.
pub data Target { window: WindowId, reads: Location, writes: Location, is_read_only: Bool }

// A longest run of addresses that one window wins.
pub data Region { span: Span, window: WindowId, is_read_only: Bool }

// Why an access was refused, and the first address that was at fault.
pub type AccessError = unmapped(Int) | read_only(Int) | device(Int)

pub AccessError is Shown {
  fn text(self) -> Text {
    match self {
      :unmapped(address) => "address {address} is unmapped"
      :read_only(address) => "address {address} is read-only"
      :device(address) => "address {address} is a device's"
    }
  }
}

// Why a remapping was refused.
pub type MapError =
  | negative_size
  | outside_array
  | does_not_fit
  | unknown_array
  | removed
  | outside_device
  | unknown_device

pub MapError is Shown {
  fn text(self) -> Text {
    match self {
      :negative_size => "a size or a number of repeats is negative"
      :outside_array => "the window shows cells that its array doesn't have"
      :does_not_fit => "it doesn't fit inside its group or the space"
      :unknown_array => "the array isn't in this space"
      :removed => "the window or the group has been removed"
      :outside_device => "the window needs registers that the device doesn't have"
      :unknown_device => "the device isn't in this space"
    }
  }
}
