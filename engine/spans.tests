import ./layer { Id, Settings }
import ./marking { Extent, mark }
import ./picture { Picture }
import ./sheet { Sheet }

// A layer is a group if the next one is deeper.
fn outline(depths: [Size]) -> List<Layer> {
  List.filled_by(depths.size, at => {
    is_group = depths.get(at + 1) is some(next) and next > depths[at]
    Layer {
      id: Id(at),
      depth: depths[at],
      settings: Settings {},
      pixels: if is_group { none } else { some(Sheet {}) },
    }
  })
}

fn Spans.after_edit(edit self, layers: [Layer], at: Size) -> List<(Int, Int)> {
  @note_edit(at)
  @settle(layers)
  @chosen.map(span => (span.start, span.end))
}

test "groups are kept, and the backdrops too once a layer is edited again" {
  layers = outline([0, 1, 1, 0, 1, 1, 1, 0, 0, 1, 1, 0, 1])
  var spans = Spans()
  expect spans.after_edit(layers, 4) == [(1, 3), (4, 7), (9, 11)]
  top_group = spans.chosen[0]
  expect spans.after_edit(layers, 4) == [(1, 3), (4, 7), (5, 7), (7, 13), (9, 11)]
  expect spans.after_edit(layers, 1) == [(1, 3), (4, 7), (9, 11)]
  expect spans.chosen[0] == top_group
}

test "an edit affects the groups that it's in, which start afresh if they're hidden" {
  var layers = outline([0, 1, 1, 0, 1, 1]), picture = Picture()
  picture.spans.settle(layers)
  before = picture.spans.chosen
  groups = picture.spans.groups_around(layers, 4)
  mark(layers, 4, :whole, edit picture)
  expect before.map(span => span.is_in(groups)) == [false, true] and picture.spans.chosen == before
  layers[3].settings.is_visible = false
  mark(layers, 4, each(Extent.whole, :pixels([]), :mask_levels([])), edit picture)
  picture.spans.settle(layers)
  after = picture.spans.chosen
  expect after[0] == before[0] and after[1].stamp != before[1].stamp
}

test "only so many spans are kept" {
  var spans = Spans()
  expect spans.after_edit(outline(List.filled_by(90, at => Size(min(at % 3, 1)))), 0).size
    == most_spans
}

test "nor are more backdrops kept, in a deep nest of groups" {
  // Twenty groups are each inside the last, and each has two layers at its bottom.
  layers = outline(List.filled_by(61, at => Size(if at <= 20 { at } else { (62 - at) / 2 })))
  var spans = Spans()
  _ = spans.after_edit(layers, 20)
  expect spans.after_edit(layers, 20).size == most_spans
}

test "each backdrop keeps its own stamp when the spans are chosen again" {
  layers = outline([0, 1, 1, 1, 0, 0])
  var spans = Spans()
  for _ in 0..2 { _ = spans.after_edit(layers, 1) }
  backdrops_before = spans.chosen.filter(span => span.kind is :backdrop)
  spans.forget_around(layers, 1)
  spans.settle(layers)
  expect backdrops_before.size == 2
  expect spans.chosen.filter(span => span.kind is :backdrop) == backdrops_before
}

test "a base is kept with its clipped layers, and a backdrop among them ends at the base" {
  var layers = outline([0, 0, 0, 0, 0, 0, 0]), spans = Spans()
  for at in 1..4 { layers[at].base = Id(4) }
  _ = spans.after_edit(layers, 1)
  expect spans.after_edit(layers, 1) == [(1, 5), (2, 5), (5, 7)]
  _ = spans.after_edit(layers, 0)
  expect spans.after_edit(layers, 0) == [(1, 7), (1, 5)]
}

test "an edit to a clipped layer doesn't affect the members of its base" {
  var layers = outline([0, 0, 0, 1, 1]), spans = Spans()
  layers[1].base = Id(2)
  expect spans.after_edit(layers, 0) == [(1, 5), (3, 5)]
  for (at, expected) in [(0, [false, false]), (1, [true, false]), (3, [true, true])] {
    groups = spans.groups_around(layers, at)
    expect spans.chosen.map(span => span.is_in(groups)) == expected
  }
}
