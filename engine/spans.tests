import ./layer { Id, Settings }
import ./sheet { Sheet }

// A layer is a group if the next one is deeper.
fn outline(depths: [Size]) -> List<Layer> {
  List.filled_by(depths.size, at => {
    is_group = depths.get(at + 1) is some(next) and next > depths[at]
    Layer {
      id: Id(at),
      depth: depths[at],
      settings: Settings {},
      pixels: if is_group { none } else { some(Sheet {}) },
    }
  })
}

fn Spans.after_edit(edit self, layers: [Layer], at: Size) -> List<(Int, Int)> {
  @note_edit(at)
  @settle(layers)
  @chosen.map(span => (span.start, span.end))
}

test "groups are kept, and the backdrops too once a layer is edited again" {
  layers = outline([0, 1, 1, 0, 1, 1, 1, 0, 0, 1, 1, 0, 1])
  var spans = Spans()
  expect spans.after_edit(layers, 4) == [(1, 3), (4, 7), (9, 11)]
  top_group = spans.chosen[0]
  expect spans.after_edit(layers, 4) == [(1, 3), (4, 7), (5, 7), (7, 13), (9, 11)]
  expect spans.after_edit(layers, 1) == [(1, 3), (4, 7), (9, 11)]
  expect spans.chosen[0] == top_group
}

test "an edit affects the groups that it's in, which start afresh if they're hidden" {
  var layers = outline([0, 1, 1, 0, 1, 1]), spans = Spans()
  spans.settle(layers)
  before = spans.chosen
  groups = spans.groups_affected(layers, 4)
  expect before.map(span => span.is_in(groups)) == [false, true] and spans.chosen == before
  layers[3].settings.is_visible = false
  _ = spans.groups_affected(layers, 4)
  spans.settle(layers)
  expect spans.chosen[0] == before[0] and spans.chosen[1].stamp != before[1].stamp
}

test "only so many spans are kept" {
  var spans = Spans()
  expect spans.after_edit(outline(List.filled_by(90, at => Size(min(at % 3, 1)))), 0).size
    == most_spans
}
