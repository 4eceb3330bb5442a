import ./ids { ArrayId, GroupKey }

fn layer(serial: Int, start: Int, end: Int, priority: Int) -> Layer {
  Layer {
    window: WindowId { serial, group: GroupKey { serial: 0 } },
    span: Span { start, end },
    priority,
    source: :array(ArrayId { index: 0 }),
    offset: 0,
    period: 1,
    writes_to: none,
    is_read_only: false,
  }
}

// Each segment's start and end, and its window's serial number.
fn outline(segments: [Segment]) -> List<(Int, Int, Int?)> {
  segments.map(segment => (segment.span.start, segment.span.end, segment.layer?.window.serial))
}

test "a higher layer splits a lower one, and a hidden one leaves no border" {
  layers = [layer(0, 2, 12, 1), layer(1, 4, 6, 2), layer(2, 8, 10, 0)]
  expect outline(flatten(layers, Span { start: 0, end: 16 }))
    == [(0, 2, none), (2, 4, 0), (4, 6, 1), (6, 12, 0), (12, 16, none)]
}

test "the later window wins a tie, in whatever order the layers come" {
  span = Span { start: 0, end: 6 }
  (early, late) = (layer(0, 0, 4, 7), layer(1, 2, 6, 7))
  expect outline(flatten([early, late], span)) == [(0, 2, 0), (2, 6, 1)]
  expect outline(flatten([late, early], span)) == [(0, 2, 0), (2, 6, 1)]
}

type Small = Int where 0 <= it < 12
data Shape { start: Small, size: Small, priority: Small }

test "each address gets the layer that a search of them all finds" (shapes: List<Shape>) {
  layers = List.filled_by(shapes.size, i => {
    layer(i, shapes[i].start, shapes[i].start + shapes[i].size + 1, shapes[i].priority / 4)
  })

  segments = flatten(layers, Span { start: 3, end: 20 })
  var address = 3
  for i, segment in segments {
    expect segment.span.start == address and address < segment.span.end
    expect i == 0 or segments[i - 1].layer != segment.layer
    while address < segment.span.end {
      covering = layers.filter(each => each.span.start <= address < each.span.end)
      expect segment.layer == covering.sorted_by(each => each.priority).last()
      address += 1
    }
  }

  expect address == 20
}
