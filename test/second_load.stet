// Checks that loading groups as the README advises lists the right spans, and isn't slowed by an
// earlier load. It's a script, and not a test, so that it runs at full size on the real clock.

import mapspace { ArrayId, Group, Space, Span, Window }

// A group of patches spans the space and has a batch of 100. A small one has one window.
type Kind = patches | small

// Loads the groups from `first` up to `end`, and returns the spans that enabling them lists.
fn load(edit space: Space<u8>, array: ArrayId, kind: Kind, first: Int, end: Int) -> List<Span> {
  outer = space.add_group(Group { at: 0, size: space.size(), is_enabled: false })
  for n in first..end {
    changed = match kind {
      :patches => space.map_all(
        List.filled_by(100, i => Window { array, at: i * 1_000_000 + 2 * n, size: 1 }),
        into: space.add_group(Group { at: 0, size: space.size() }, into: outer),
      ).changed
      :small => space.map(
        Window { array, at: 0, size: 1 },
        into: space.add_group(Group { at: 4 * n, size: 4 }, into: outer),
      ).changed
    }

    if not changed.is_empty() { panic("mapping into a disabled group listed a span") }
  }

  space.enable(outer)
}

// Loads the groups before `first`, and then times loading the rest.
fn time_load(kind: Kind, first: Int, end: Int) -> (Duration, List<Span>) {
  var space = Space<u8>.new(100_000_000)
  array = space.add_array([1])
  _ = load(edit space, array, kind, 0, first)
  started = Clock.monotonic()
  changed = load(edit space, array, kind, first, end)
  (Clock.monotonic() - started, changed)
}

fn check(kind: Kind, count: Int, expected_starts: [Int]) {
  // The machine may be busy, so the best of three runs counts.
  var whole = 24h, second = 24h
  for _ in 0..3 {
    whole = min(whole, time_load(kind, 0, 2 * count).0)
    (elapsed, changed) = time_load(kind, count, 2 * count)
    second = min(second, elapsed)
    if changed != expected_starts.map(start => Span { start, end: start + 1 }) {
      panic("the second load of {kind.name} listed the wrong spans")
    }
  }

  report = "{kind.name}: a second load took {second}, and one of all the groups took {whole}"
  if second > whole * 2 { panic("{report}") }
  Console.print(report)
}

fn main() {
  started = Clock.monotonic()
  check(:patches, 2000, List.filled_by(200_000, i => i / 2000 * 1_000_000 + 4000 + i % 2000 * 2))
  check(:small, 100_000, List.filled_by(100_000, i => 400_000 + 4 * i))

  // It all takes a few seconds. This notices if both ways of loading are slowed alike.
  if Clock.monotonic() - started > 120s { panic("the loads took over two minutes") }
}
