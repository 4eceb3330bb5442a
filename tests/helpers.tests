import mapspace { ArrayId, DeviceId, Register, Space, Span }

// Adds an array whose cells are the letters of a text.
pub fn add_text(edit space: Space<u8>, text: Str) -> ArrayId { space.add_array(copy text.bytes) }

// Returns what each address holds, with a dot where it's unmapped.
pub fn picture(space: Space<u8>) -> Text {
  List.filled_by(space.size(), address => space.get(address) else '.').into_text_lossy()
}

pub fn bounds(spans: [Span]) -> List<(Int, Int)> { spans.map(span => (span.start, span.end)) }

pub type Call = read(DeviceId, Int) | wrote(DeviceId, Int, Int)

// The user's code logs each call, and answers reads with `answer`, which then goes up by one.
pub data Chips { log: List<Call> = [], answer: Int = 100 }

pub fn Chips.read(edit self, register: Register) -> Int {
  @log.push(:read(register.device, register.index))
  @answer += 1
  @answer - 1
}

pub fn Chips.write(edit self, register: Register, value: Int) {
  @log.push(:wrote(register.device, register.index, value))
}
