import mapspace { ArrayId, Space, Span }

// Adds an array whose cells are the letters of a text.
pub fn add_text(edit space: Space<u8>, text: Str) -> ArrayId { space.add_array(copy text.bytes) }

// Returns what each address holds, with a dot where it's unmapped.
pub fn picture(space: Space<u8>) -> Text {
  List.filled_by(space.size(), address => space.get(address) else '.').into_text_lossy()
}

pub fn bounds(spans: [Span]) -> List<(Int, Int)> { spans.map(span => (span.start, span.end)) }
