import ./layer { Id, Settings }
import ./sheet { Sheet }

// A layer is a group if the next one is deeper.
fn outline(depths: [Size]) -> List<Layer> {
  List.filled_by(depths.size, at => {
    is_group = depths.get(at + 1) is some(next) and next > depths[at]
    Layer {
      id: Id(at),
      depth: depths[at],
      settings: Settings {},
      pixels: if is_group { none } else { some(Sheet {}) },
    }
  })
}

fn Spans.after_edit(edit self, layers: [Layer], at: Size) -> List<(Int, Int)> {
  @note_edit(at)
  @settle(layers)
  @chosen.map(span => (span.start, span.end))
}

test "other groups are kept, and the backdrops too once a layer is edited again" {
  layers = outline([0, 1, 1, 0, 1, 1, 1, 0, 0, 1, 1])
  var spans = Spans()
  expect spans.after_edit(layers, 4) == [(1, 3), (9, 11)]
  top_group = spans.chosen[0]
  expect spans.after_edit(layers, 4) == [(1, 3), (5, 7), (7, 11), (9, 11)]
  expect spans.chosen[0] == top_group
  expect spans.after_edit(layers, 1) == [(4, 7), (9, 11)]
  expect spans.after_edit(layers, 0) == [(1, 3), (4, 7), (9, 11)]
  expect spans.chosen[0].stamp != top_group.stamp
}

test "only so many spans are kept" {
  var spans = Spans()
  expect spans.after_edit(outline(List.filled_by(90, at => Size(min(at % 3, 1)))), 0).size
    == most_spans
}
