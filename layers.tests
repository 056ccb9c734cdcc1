const corner = Rect { x: 0, y: 0, width: 1, height: 1 }
const red: [u8] = [255, 0, 0, 255]
const gray: [u8] = [128, 128, 128, 255]

fn Stack.cover(edit self, id: Id, area: Rect, pixel: [u8]) {
  @write(id, area, pixel.repeat(area.width * area.height))
}

test "layers blend by their mode and opacity, and a hidden one is left out" {
  var stack = Stack(100, 100)
  expect stack.picture(corner) == [0, 0, 0, 0]
  (below, top) = (stack.add_layer(), stack.add_layer())
  stack.write(below, corner, gray)
  stack.write(top, corner, red)
  expect stack.picture(corner) == red
  stack.set_opacity(top, 51)
  expect stack.picture(corner) == [153, 102, 102, 255]
  stack.set_mode(top, :multiply)
  expect stack.picture(corner) == [128, 102, 102, 255]
  stack.set_visible(top, false)
  expect stack.picture(corner) == gray and stack.pixels(top, corner) == red
}

test "only the affected rows of the affected tiles are recomposited" {
  var stack = Stack(200, 200)
  (paper, ink) = (stack.add_layer(), stack.add_layer())
  stack.cover(paper, stack.canvas, gray)
  expect stack.refresh().size == 16
  expect stack.refresh() == []

  touched = [
    Rect { x: 128, y: 70, width: 64, height: 3 },
    Rect { x: 192, y: 70, width: 8, height: 3 },
  ]
  stack.cover(ink, Rect { x: 190, y: 70, width: 5, height: 3 }, red)
  expect stack.refresh() == touched
  stack.set_visible(ink, false)
  expect stack.refresh() == touched
  stack.write(ink, corner, red)
  stack.write(paper, corner, gray)
  expect stack.refresh() == []
}

test "reading the picture doesn't hide a change from the next refresh" {
  var stack = Stack(10, 10)
  stack.write(stack.add_layer(), corner, red)
  expect stack.picture(corner) == red
  expect stack.refresh() == [Rect { x: 0, y: 0, width: 10, height: 1 }]
}

test "bad pixels and areas are refused" {
  var stack = Stack(10, 10)
  id = stack.add_layer()
  expect stack.write(id, corner, [0, 0, 0]) fails :wrong_size(_)
  expect stack.write(id, Rect { ..corner, width: 2 }, [
    9, 9, 9, 9, 0, 0, 10, 9,
  ]) fails :not_premultiplied(1)
  expect stack.picture(Rect { ..corner, x: 10 }) fails :outside_canvas(_)
  expect stack.pixels(id, Rect { ..corner, y: -1 }) fails :outside_canvas(_)
  expect stack.set_opacity(Id(2), 0) fails :no_such_layer(_)
  expect stack.pixels(id, corner) == [0, 0, 0, 0]
}

test "a call with two faults is refused for its input, before its layer or its stroke" {
  var stack = Stack(4, 4)
  (group, too_hard) = (stack.add_group(), Point { ..origin, pressure: 2.0 })
  expect stack.write(group, corner, [0, 0]) fails :wrong_size(_)
  expect stack.write_mask(group, corner, [0, 0]) fails :wrong_size(_)
  expect stack.write(group, corner, [9, 0, 0, 8]) fails :not_premultiplied(0)
  expect stack.stroke(group, pencil, [too_hard]) fails :bad_point(0)
  expect stack.extend_stroke([too_hard]) fails :bad_point(0)
  expect stack.pixels(group, Rect { ..corner, x: 4 }) fails :outside_canvas(_)
  expect stack.undo_count() == 1
}

test "an area with no pixels on the canvas changes nothing, and an empty one reads as nothing" {
  var stack = Stack(64, 64)
  id = stack.add_layer()
  stack.add_mask(id)
  stack.cover(id, stack.canvas, gray)
  _ = stack.refresh()
  empty = each(
    Rect { ..stack.canvas, width: 0 },
    Rect { ..stack.canvas, height: 0 },
    Rect { ..stack.canvas, y: 64, height: 0 },
  )

  expect stack.picture(empty) == [] and stack.pixels(id, empty) == []
  expect stack.mask(id, empty) == []
  for area in [empty, Rect { ..corner, x: -2_097_152 }, Rect { ..corner, y: 2_097_152 }] {
    stack.cover(id, area, red)
    stack.write_mask(id, area, List.filled(area.width * area.height, u8(0)))
    for ink in [Ink.color(1, 2, 3), :eraser, :mask(0), :mask(255)] { stack.fill(id, area, ink) }
  }

  expect stack.refresh() == [] and stack.picture(stack.canvas) == gray.repeat(64 * 64)
}

test "undo and redo walk the history, and a new edit ends the redos" {
  var stack = Stack(10, 10)
  expect not stack.undo() and not stack.redo()
  id = stack.add_layer()
  stack.write(id, corner, red)
  stack.remove(id)
  expect stack.picture(corner) == [0, 0, 0, 0]
  expect stack.undo() and stack.picture(corner) == red
  expect stack.undo() and stack.picture(corner) == [0, 0, 0, 0]
  expect stack.redo() and stack.picture(corner) == red
  expect stack.write(id, corner, []) fails :wrong_size(_)
  expect stack.redo_count() == 1
  stack.write(id, corner, gray)
  expect not stack.redo() and stack.undo_count() == 3
}

test "setting what's already set is a step and ends the redos, but recomposites nothing" {
  var stack = Stack(10, 10)
  id = stack.add_layer()
  stack.fill(id, stack.canvas, :color(0, 0, 0))
  stack.set_opacity(id, 100)
  expect stack.undo()
  _ = stack.refresh()
  expect stack.undo_count() == 2 and stack.redo_count() == 1
  stack.set_opacity(id, 255)
  expect stack.undo_count() == 3 and stack.redo_count() == 0 and stack.refresh() == []
}

test "the oldest edits are forgotten when their tiles pass the limit" {
  tile_bytes = 64 * 64 * 4
  var stack = Stack(256, 64, HistoryLimit { bytes: 3 * tile_bytes })
  id = stack.add_layer()
  stack.cover(id, stack.canvas, gray)
  for level in 1..=3 { stack.write(id, corner, [0, 0, 0, u8(level)]) }
  expect stack.undo_count() == 5
  expect stack.undo() and stack.redo()
  stack.write(id, corner, red)
  expect stack.undo_count() == 3

  // This is too large by itself, and can still be undone.
  stack.remove(id)
  expect stack.undo_count() == 1 and stack.undo() and stack.picture(corner) == red
}

test "a stroke counts each tile that it replaces once, as soon as it does" {
  var stack = Stack(256, 64, HistoryLimit { bytes: 3 * 64 * 64 * 4 })
  id = stack.add_layer()
  stack.fill(id, Rect { x: 0, y: 0, width: 192, height: 64 }, :color(9, 9, 9))
  stack.write(id, corner, gray)
  stack.stroke(id, pencil, [Point { x: 250.0, y: 9.0 }])
  for x in [150.0, 100.0, 150.0] { stack.extend_stroke([Point { x, y: 9.0 }]) }
  expect stack.undo_count() == 4
  stack.extend_stroke([origin])
  expect stack.undo_count() == 1
}

test "a mask that's painted back to its first level costs no undos to remove" {
  level = each(u8(0), 128, 255)
  var stack = Stack(64, 64, HistoryLimit { bytes: 64 * 64 })
  id = stack.add_layer()
  stack.add_mask(id, level)
  for painted in [u8(7), level] { stack.fill(id, stack.canvas, :mask(painted)) }
  stack.remove_mask(id)
  expect stack.undo_count() == 5
}

test "a stack can keep no history" {
  var stack = Stack(10, 10, HistoryLimit { steps: 0 })
  stack.write(stack.add_layer(), corner, red)
  expect not stack.undo() and stack.picture(corner) == red
}

test "renaming a layer recomposites nothing" {
  var stack = Stack(10, 10)
  id = stack.add_layer()
  stack.write(id, corner, red)
  _ = stack.refresh()
  stack.set_settings(id, Settings { name: "ink" })
  expect stack.refresh() == [] and stack.settings(id).name == "ink"
}

fn Stack.outline(self) -> List<Text> {
  @entries().map(entry => "{"-".repeat(entry.depth)}{entry.settings.name}")
}

test "layers and groups go where they're put, and undo puts them back" {
  var stack = Stack(10, 10)
  outer = stack.add_group(Settings { name: "outer" })
  inner = stack.add_group(Settings { name: "inner" }, :inside(outer))
  a = stack.add_layer(Settings { name: "a" }, :inside(inner))
  b = stack.add_layer(Settings { name: "b" }, :below(inner))
  expect stack.outline() == ["outer", "-inner", "--a", "-b"]
  expect stack.move(outer, :inside(outer)) fails :inside_itself(_)
  expect stack.move(outer, :above(a)) fails :inside_itself(_)
  expect stack.move(a, :inside(b)) fails :not_a_group(_)
  expect stack.write(inner, corner, red) fails :is_a_group(_)
  stack.move(inner, :bottom)
  expect stack.outline() == ["outer", "-b", "inner", "-a"]
  stack.remove(outer)
  expect stack.outline() == ["inner", "-a"]
  expect stack.undo() and stack.undo() and stack.outline() == ["outer", "-inner", "--a", "-b"]
}

test "a group's members blend only with each other" {
  var stack = Stack(10, 10)
  stack.write(stack.add_layer(), corner, gray)
  group = stack.add_group()
  stack.write(stack.add_layer(Settings { mode: :multiply }, :inside(group)), corner, red)
  expect stack.picture(corner) == red
  stack.set_mode(group, :multiply)
  expect stack.picture(corner) == [128, 0, 0, 255]
}

test "an edit in a hidden group recomposites nothing" {
  var stack = Stack(10, 10)
  hidden = stack.add_group(Settings { is_visible: false })
  id = stack.add_layer(place: :inside(stack.add_group(place: :inside(hidden))))
  stack.write(id, corner, red)
  stack.set_mode(id, :screen)
  expect stack.refresh() == []
  stack.move(id, :top)
  expect stack.refresh().size == 1 and stack.picture(corner) == red
}

test "what's edited in a hidden group is there when it's shown" {
  var stack = Stack(10, 10)
  stack.write(stack.add_layer(), corner, [0, 0, 0, 255])
  group = stack.add_group()
  (below, top) = (stack.add_layer(place: :inside(group)), stack.add_layer(place: :inside(group)))
  stack.write(below, corner, gray)
  expect stack.picture(corner) == gray
  stack.set_visible(group, false)
  if each(false, true) { _ = stack.refresh() }
  stack.write(top, corner, red)
  stack.set_visible(group, true)
  expect stack.picture(corner) == red
}

test "what's edited in nested groups is there when they show again, however they were hidden" {
  var stack = Stack(10, 10), groups = List<Id>(), place = Place.top

  // The paper keeps the pane in use, and each group has enough members for its composite to be
  // kept.
  stack.write(stack.add_layer(), corner, [0, 0, 0, 255])
  for _ in 0..3 {
    group = stack.add_group(place: place)
    groups.push(group)
    place = :inside(group)
    stack.write(stack.add_layer(place: place), corner, gray)
  }

  top = stack.add_layer(place: place)
  expect stack.picture(corner) == gray
  hidden = groups[each(0..3)]
  stack.set_settings(hidden, each(Settings { is_visible: false }, Settings { opacity: 0 }))
  if each(false, true) { _ = stack.refresh() }
  stack.write(top, corner, red)
  if each(false, true) { _ = stack.refresh() }
  stack.set_settings(hidden, Settings {})
  expect stack.picture(corner) == red
}

test "an edit beneath a slider's layer shows, even with no refresh until the next drag" {
  var stack = Stack(10, 10)
  (paper, _, top) = (stack.add_layer(), stack.add_layer(), stack.add_layer())
  stack.write(paper, corner, gray)
  stack.write(top, corner, [0, 0, 0, 255])
  stack.set_opacity(top, 51)
  expect stack.picture(corner) == [102, 102, 102, 255]
  stack.write(paper, corner, red)
  for opacity in [u8(52), 51] { stack.set_opacity(top, opacity) }
  expect stack.picture(corner) == [204, 0, 0, 255]
}

test "an edit shows in each of many groups, whatever its id" {
  var stack = Stack(70, 1), members = List<Id>()
  for x in 0..70 {
    pixel = Rect { ..corner, x }
    group = stack.add_group()
    stack.write(stack.add_layer(place: :inside(group)), pixel, gray)
    members.push(stack.add_layer(place: :inside(group)))
    expect stack.picture(pixel) == gray
    stack.write(members[x], pixel, red)
    expect stack.picture(pixel) == red
  }

  // Only the top groups' composites are still kept.
  for x, id in members {
    stack.set_visible(id, false)
    expect stack.picture(stack.canvas) == gray.repeat(x + 1) + red.repeat(69 - x)
  }
}

test "groups nest a thousand deep" {
  var stack = Stack(10, 10), place = Place.top
  for _ in 0..1000 { place = :inside(stack.add_group(place: place)) }
  stack.write(stack.add_layer(place: place), corner, red)
  expect stack.picture(corner) == red
}

test "a mask hides part of a layer or a group" {
  is_on_group = each(false, true)
  var stack = Stack(3, 1)
  group = stack.add_group()
  ink = stack.add_layer(place: :inside(group))
  stack.cover(ink, stack.canvas, red)
  id = if is_on_group { group } else { ink }
  expect stack.write_mask(id, corner, [0]) fails :no_mask(_)
  stack.add_mask(id)
  expect stack.add_mask(id) fails :already_masked(_)
  expect stack.write_mask(id, corner, [0, 0]) fails :wrong_size(_)
  stack.write_mask(id, Rect { ..corner, width: 2 }, [0, 51])
  expect stack.picture(stack.canvas) == [0, 0, 0, 0, 51, 0, 0, 51, 255, 0, 0, 255]
  stack.remove_mask(id)
  expect stack.picture(corner) == red
  expect stack.undo() and stack.mask(id, stack.canvas) == [0, 51, 255]
}

test "editing a mask recomposites only where there's paint under it" {
  var stack = Stack(128, 64)
  id = stack.add_layer()
  stack.write(id, corner, red)
  stack.add_mask(id)
  _ = stack.refresh()
  stack.write_mask(id, stack.canvas, List.filled(128 * 64, u8(9)))
  expect stack.refresh() == [Rect { x: 0, y: 0, width: 64, height: 1 }]
}

test "adding or removing a mask affects the layer's paint, and filling it as it is doesn't" {
  var stack = Stack(128, 64)
  id = stack.add_layer()
  stack.fill(id, Rect { x: 70, y: 10, width: 5, height: 3 }, :color(0, 0, 0))
  _ = stack.refresh()
  painted_rows = Rect { x: 64, y: 10, width: 64, height: 3 }
  stack.add_mask(id, 255)
  expect stack.refresh() == [painted_rows]
  stack.fill(id, stack.canvas, :mask(255))
  expect stack.refresh() == []
  stack.remove_mask(id)
  expect stack.refresh() == [painted_rows]
}

const pencil = Brush { ink: :color(255, 0, 0), radius: 3.0 }
const origin = Point { x: 0.5, y: 0.5 }

test "a stroke that's drawn in parts is undone in one step" {
  var stack = Stack(200, 10)
  id = stack.add_layer()
  stack.fill(id, stack.canvas, :color(128, 128, 128))
  before = stack.picture(stack.canvas)
  stack.stroke(id, pencil, [origin])
  stack.extend_stroke([Point { x: 100.0, y: 9.0 }])
  expect stack.extend_stroke([origin, Point { ..origin, pressure: 1.5 }]) fails :bad_point(1)
  stack.extend_stroke([Point { x: 300.0, y: 0.0 }])
  after = stack.picture(stack.canvas)
  expect stack.picture(corner) == red and stack.undo_count() == 3
  expect stack.undo() and stack.picture(stack.canvas) == before
  expect stack.redo() and stack.picture(stack.canvas) == after
}

test "another edit or an undo ends a stroke, and a refusal doesn't" {
  var stack = Stack(10, 10)
  id = stack.add_layer()
  expect stack.extend_stroke([origin]) fails :no_stroke
  stack.stroke(id, pencil, [origin])
  expect stack.stroke(id, Brush { ..pencil, ink: :mask(0) }, [origin]) fails :no_mask(_)
  expect not stack.redo()
  stack.extend_stroke([origin])
  if each(false, true) { _ = stack.add_layer() } else { expect stack.undo() and stack.redo() }
  expect stack.extend_stroke([origin]) fails :no_stroke
}

test "a stroke can be extended with no history" {
  var stack = Stack(10, 10, HistoryLimit { steps: 0 })
  stack.stroke(stack.add_layer(), pencil, [Point { x: 9.0, y: 9.0 }])
  stack.extend_stroke([origin])
  expect stack.picture(corner) == red and not stack.undo()
}

test "a stroke stops short of its last point unless a dab falls there" {
  (end, edge) = each((50.0, 79), (50.5, 89))
  var stack = Stack(100, 1)
  id = stack.add_layer()
  line = [Point { x: 40.5, y: 0.5 }, Point { x: end, y: 0.5 }]
  stack.stroke(id, Brush { ink: :color(0, 0, 0), radius: 40.0 }, line)
  expect stack.pixels(id, Rect { x: edge, y: 0, width: 3, height: 1 })
    == [0, 0, 0, 255, 0, 0, 0, 65, 0, 0, 0, 0]
}

test "a faint eraser stalls before the paint is gone" {
  var stack = Stack(1, 1)
  id = stack.add_layer()
  stack.fill(id, corner, :color(0, 0, 0))
  left = List.filled_by(200, _ => {
    stack.stroke(id, Brush { ink: :eraser, radius: 4.0, opacity: 13 }, [origin])
    stack.pixels(id, corner)[3]
  })

  expect [left[0], left[99], left[199]] == [242, 9, 9]
}

test "a pen may go 2^21 pixels from the origin and press from 0 to 1, and no more" {
  var stack = Stack(10, 10)
  (id, far) = (stack.add_layer(), each(-2_097_152.0, 2_097_152.0))
  edge = Point { x: far, y: far, pressure: each(0.0, 1.0) }
  expect stack.stroke(id, pencil, [edge]) succeeds
  beyond = each(
    Point { ..edge, x: far * 1.000_001 },
    Point { ..edge, y: far * 1.000_001 },
    Point { ..edge, pressure: -0.000_001 },
    Point { ..edge, pressure: 1.000_001 },
  )

  expect stack.stroke(id, pencil, [edge, beyond]) fails :bad_point(1)
}

test "the far corner of the largest canvas can be painted" {
  side = 1 << 20
  var stack = Stack(side, side)
  stack.stroke(stack.add_layer(), pencil, [Point { x: F64(side), y: F64(side) }])
  expect stack.picture(Rect { ..corner, x: side - 1, y: side - 1 }) == red
  expect stack.refresh().size == 1
}

test "straight alpha converts, and every pixel survives being saved and loaded" {
  var straight: List<u8> = [255, 128, 0, 51, 9, 9, 9, 0]
  expect unpremultiply(edit straight) fails :not_premultiplied(0)
  premultiply(edit straight)
  expect straight == [51, 26, 0, 51, 0, 0, 0, 0]
  unpremultiply(edit straight)
  expect straight == [255, 130, 0, 51, 0, 0, 0, 0]

  var all = List<u8>()
  for opacity in 0..=255 {
    for level in 0..=opacity { all.extend([u8(level), 0, u8(opacity - level), u8(opacity)]) }
  }

  var saved = copy all
  unpremultiply(edit saved)
  premultiply(edit saved)
  expect saved == all
}

test "a color above its alpha is found in any channel" {
  var stack = Stack(10, 10), pixel: List<u8> = [7, 7, 7, 7]
  pixel[each(0..3)] = 8
  expect stack.write(stack.add_layer(), corner, pixel) fails :not_premultiplied(0)
}

test "a refusal says what was wrong" {
  expect "{Refusal.no_mask(Id(3))}" == "layer 3 has no mask"
  expect "{Refusal.outside_canvas(corner)}".ends_with("height: 1 } isn't within the canvas")
}
