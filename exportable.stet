// The types that a library built on this package can pass on to other languages. They're declared
// here since Stet won't export a private module's type to most of those, even if it has an alias.

part of mapspace

// The addresses from start up to end, which is left out.
pub data Span { start: Int, end: Int }

pub fn Span.size(self) -> Int { @end - @start }

pub fn Span.has(self, address: Int) -> Bool { @start <= address < @end }

pub fn Span.overlaps(self, other: Span) -> Bool { max(@start, other.start) < min(@end, other.end) }

internal fn Span.shifted(self, distance: Int) -> Span {
  Span { start: @start + distance, end: @end + distance }
}

// The smallest span that has both.
internal fn Span.hull(self, other: Span) -> Span {
  Span { start: min(@start, other.start), end: max(@end, other.end) }
}

// A range that holds windows and other groups, so that they can be changed together. Their
// addresses count from the group's, and its priority is added to theirs. If it's read-only or
// disabled, so is all that it holds. It hides nothing where it has no window.
pub data Group {
  at: Int,
  size: Int,
  priority: i32 = 0,
  is_read_only: Bool = false,
  is_enabled: Bool = true,
}

// Why an access was refused, and the first address that was at fault.
pub type AccessError = unmapped(Int) | read_only(Int) | device(Int)

pub AccessError is Shown {
  fn text(self) -> Text {
    match self {
      :unmapped(address) => "address {address} is unmapped"
      :read_only(address) => "address {address} is read-only"
      :device(address) => "address {address} is a device's"
    }
  }
}

// Why a remapping was refused.
pub type MapError =
  | negative_size
  | outside_array
  | does_not_fit
  | unknown_array
  | removed
  | outside_device
  | unknown_device

pub MapError is Shown {
  fn text(self) -> Text {
    match self {
      :negative_size => "a size or a number of repeats is negative"
      :outside_array => "the window shows cells that its array doesn't have"
      :does_not_fit => "it doesn't fit inside its group or the space"
      :unknown_array => "the array isn't in this space"
      :removed => "the window or the group has been removed"
      :outside_device => "the window needs registers that the device doesn't have"
      :unknown_device => "the device isn't in this space"
    }
  }
}
