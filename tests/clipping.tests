// Clipping, in small paintings whose answers are written out. model.tests tries it among random
// edits.

import layers { HistoryLimit, Id, Ink, Place, Rect, Settings, Stack }
import ./helpers { Retouch, add_filled, retouch }
import ./plain
import ./screen { redraw }

const red = Ink.color(255, 0, 0)
const blue = Ink.color(0, 0, 255)

fn layer(edit stack: Stack, name: Str, place: Place = :top) -> ignorable Id {
  stack.add_layer(Settings { name }, place)
}

// The layers from the top down. "S>B" is S clipped to B, and each dash is a group that it's in.
fn listed(stack: Stack) -> Text {
  var names = List<Text>()
  for entry in stack.entries() {
    base = if entry.base is some(id) { ">{stack.settings(id).name}" } else { "" }
    names.push("{"-".repeat(entry.depth)}{entry.settings.name}{base}")
  }

  names.join(" ")
}

test "clipped layers sit on their base, and go along with it" {
  var stack = Stack(1, 1)
  layer(edit stack, "P")
  b = layer(edit stack, "B")
  s = layer(edit stack, "S", :clipped_to(b))
  layer(edit stack, "T", :clipped_to(b))
  layer(edit stack, "U", :below(s))
  layer(edit stack, "V", :above(b))
  expect listed(stack) == "V T>B S>B U>B B P"
  stack.move(s, :above(b))
  expect listed(stack) == "V S T>B U>B B P"
  stack.move(b, :bottom)
  expect listed(stack) == "V S P T>B U>B B"
  before = stack.entries()
  stack.remove(b)
  expect listed(stack) == "V S P"
  expect stack.undo() and stack.entries() == before
  expect stack.redo() and listed(stack) == "V S P"
}

test "chains are refused, and so are places that would go along with the move" {
  var stack = Stack(1, 1)
  b = layer(edit stack, "B")
  h = stack.add_group(Settings { name: "H" }, :clipped_to(b))
  m = layer(edit stack, "M", :inside(h))
  c = layer(edit stack, "C")
  layer(edit stack, "D", :clipped_to(c))
  layer(edit stack, "undone")
  expect stack.undo() and listed(stack) == "D>C C H>B -M B"

  expect stack.add_layer(place: :clipped_to(h)) fails :is_clipped(_)
  expect stack.add_group(place: :clipped_to(h)) fails :is_clipped(_)
  expect stack.move(c, :clipped_to(b)) fails :is_a_base(_)
  expect stack.move(c, :above(h)) fails :is_a_base(_)
  for place in [Place.clipped_to(b), :below(h), :inside(h), :above(m)] {
    expect stack.move(b, place) fails :clipped_to_itself(_)
  }

  expect stack.move(m, :clipped_to(m)) fails :clipped_to_itself(_)
  expect stack.move(h, :clipped_to(m)) fails :inside_itself(_)
  expect listed(stack) == "D>C C H>B -M B" and stack.undo_count() == 5 and stack.redo_count() == 1

  stack.move(c, :inside(h))
  expect listed(stack) == "H>B -D>C -C -M B"
}

test "a layer that's moved above or below itself stays as it is" {
  var stack = Stack(1, 1)
  b = layer(edit stack, "B")
  ids = [b, layer(edit stack, "S", :clipped_to(b)), layer(edit stack, "T", :clipped_to(b))]
  id = ids[each(0..3)]
  stack.move(id, each(Place.above(id), Place.below(id)))
  expect listed(stack) == "T>B S>B B" and stack.undo_count() == 4
  expect stack.undo() and listed(stack) == "T>B S>B B"
}

test "a member can be clipped to its own group, and go back in" {
  var stack = Stack(1, 1)
  g = stack.add_group(Settings { name: "G" })
  m = layer(edit stack, "M", :inside(g))
  stack.move(m, :clipped_to(g))
  expect listed(stack) == "M>G G"
  stack.move(m, :inside(g))
  expect listed(stack) == "G -M"
}

test "removing a base counts its clipped layers' tiles" {
  spare = each(0, -1)
  var stack = Stack(64, 64, HistoryLimit { bytes: 2 * 64 * 64 * 4 + spare })
  b = stack.add_layer()
  stack.fill(b, stack.canvas, red)
  stack.fill(stack.add_layer(place: :clipped_to(b)), stack.canvas, blue)
  stack.remove(b)
  expect stack.undo_count() == if spare == 0 { 5 } else { 1 }
}

test "a clipped layer takes its base's shape and edge, and keeps all of its own pixels" {
  var stack = Stack(3, 1)
  b = layer(edit stack, "B")
  stack.write(b, stack.canvas, [255, 0, 0, 255, 128, 0, 0, 128, 0, 0, 0, 0])
  s = add_filled(edit stack, blue, Settings { name: "S" }, :clipped_to(b))
  shaded: List<u8> = [0, 0, 255, 255, 0, 0, 128, 128, 0, 0, 0, 0]
  all_blue = [u8(0), 0, 255, 255].repeat(3)
  expect stack.picture(stack.canvas) == shaded and stack.pixels(s, stack.canvas) == all_blue

  third = Rect { x: 2, y: 0, width: 1, height: 1 }
  stack.fill(b, third, red)
  expect stack.picture(third) == [0, 0, 255, 255]
  expect stack.undo() and stack.picture(third) == [0, 0, 0, 0]
  stack.move(s, :above(b))
  expect stack.picture(stack.canvas) == all_blue
  expect stack.undo() and listed(stack) == "S>B B" and stack.picture(stack.canvas) == shaded
}

test "clipped layers blend from the bottom up, by their own modes, opacities and masks" {
  var stack = Stack(1, 1)
  b = stack.add_layer()
  stack.write(b, stack.canvas, [100, 50, 25, 128])
  s = add_filled(edit stack, :color(128, 128, 255), Settings { mode: :multiply }, :clipped_to(b))
  expect stack.picture(stack.canvas) == [50, 25, 25, 128]
  t = add_filled(
    edit stack,
    :color(255, 255, 0),
    Settings { mode: :screen, opacity: 128 },
    :clipped_to(b),
  )
  stack.add_mask(t, 128)
  expect stack.picture(stack.canvas) == [70, 51, 25, 128]
  stack.move(t, :below(s))
  expect stack.picture(stack.canvas) == [54, 35, 25, 128]
}

test "a base's look applies to its clipped layers, and one that doesn't show hides them" {
  var stack = Stack(1, 1)
  add_filled(edit stack, :color(200, 200, 200))
  b = add_filled(edit stack, red, Settings { mode: :multiply, opacity: 128 })
  add_filled(edit stack, blue, place: :clipped_to(b))
  expect stack.picture(stack.canvas) == [100, 100, 200, 255]
  match each(0..5) {
    0 => stack.set_visible(b, false)
    1 => stack.set_opacity(b, 0)
    2 => stack.add_mask(b, 0)
    3 => stack.fill(b, stack.canvas, :eraser)
    else => stack.remove(b)
  }

  expect stack.picture(stack.canvas) == [200, 200, 200, 255]
}

test "a group can be clipped to a group" {
  var stack = Stack(3, 1)
  first = Rect { x: 0, y: 0, width: 1, height: 1 }
  g = stack.add_group(Settings { name: "G" })
  stack.write(layer(edit stack, "green", :inside(g)), Rect { ..first, x: 1 }, [0, 64, 0, 64])
  reds = layer(edit stack, "red", :inside(g))
  stack.fill(reds, first, red)
  h = stack.add_group(Settings { name: "H", opacity: 128 }, :clipped_to(g))
  add_filled(edit stack, blue, Settings { name: "blue" }, :inside(h))
  expect stack.picture(stack.canvas) == [127, 0, 128, 255, 0, 32, 32, 64, 0, 0, 0, 0]
  expect listed(stack) == "H>G -blue G -red -green"
  stack.set_visible(reds, false)
  expect stack.picture(first) == [0, 0, 0, 0]
}

test "a layer that's clipped to an empty group shows nothing" {
  var stack = Stack(1, 1)
  add_filled(edit stack, red)
  add_filled(edit stack, blue, place: :clipped_to(stack.add_group()))

  // With this many others above it, its composite isn't kept.
  for _ in 0..each(0, 16) { _ = stack.add_layer(place: :clipped_to(stack.add_layer())) }
  expect stack.picture(stack.canvas) == [255, 0, 0, 255]
}

test "clipped groups nest a thousand deep" {
  var stack = Stack(1, 1), place = Place.top
  for _ in 0..1000 {
    base = add_filled(edit stack, red, place: place)
    place = :inside(stack.add_group(place: :clipped_to(base)))
  }

  add_filled(edit stack, blue, place: place)
  expect stack.picture(stack.canvas) == [0, 0, 255, 255]
}

const square = Rect { x: 70, y: 70, width: 10, height: 10 }
const square_rows = Rect { ..square, x: 64, width: 64 }

test "a flooded clipped layer is only recomposited where its base has paint and shows" {
  var stack = Stack(640, 640), screen = List.filled(4 * 640 * 640, u8(0))
  b = stack.add_layer()
  stack.fill(b, square, red)
  s = stack.add_layer(place: :clipped_to(b))
  redraw(edit stack, edit screen)
  stack.fill(s, stack.canvas, blue)
  expect redraw(edit stack, edit screen) == [square_rows]
  stack.set_opacity(s, 128)
  expect redraw(edit stack, edit screen) == [square_rows]
  stack.set_visible(b, false)
  redraw(edit stack, edit screen)
  stack.set_opacity(s, 255)
  expect redraw(edit stack, edit screen) == []

  dot = Rect { x: 300, y: 300, width: 1, height: 1 }
  stack.set_visible(b, true)
  stack.fill(b, dot, red)
  redraw(edit stack, edit screen)
  var expected = List.filled(screen.size, u8(0))
  for area in [square, dot] {
    plain.paste(edit expected, stack.canvas, [u8(0), 0, 255, 255].repeat(100), area, 4)
  }

  expect screen == expected
}

test "no edit to what's clipped, or its undo, recomposites beyond a base that shows" {
  var stack = Stack(192, 192)
  base = if each(false, true) { stack.add_group() } else { stack.add_layer() }
  flat = if stack.entries()[0].is_group { stack.add_layer(place: :inside(base)) } else { base }
  stack.fill(flat, square, red)

  // Where the base is a group, this member is flooded too, and adds nothing to its shape.
  add_filled(edit stack, red, place: :clipped_to(flat))
  group = stack.add_group(place: :clipped_to(base))
  painted = add_filled(edit stack, blue, place: each(Place.inside(group), :clipped_to(base)))
  id = if stack.entries()[0].id == group { each(group, painted) } else { painted }
  stack.add_mask(id)
  look = each(Settings {}, Settings { is_visible: false }, Settings { opacity: 0 })
  stack.set_settings(base, look)
  _ = stack.refresh()

  // A layer that's released is no longer clipped, so it shows everywhere.
  edits = Retouch.all.filter(how => how is not :release)
  expected: List<Rect> = if look == Settings {} { [square_rows] } else { [] }
  retouch(edit stack, id, painted, each(edits))
  expect stack.refresh() == expected
  expect stack.undo() and stack.refresh() == expected
}

test "a base or a group that changes its look leaves out what's clipped away" {
  var stack = Stack(192, 192)
  group = stack.add_group()
  b = stack.add_layer(place: :inside(group))
  stack.fill(b, square, red)
  add_filled(edit stack, blue, place: :clipped_to(b))
  _ = stack.refresh()
  stack.set_opacity(each(b, group), 9)
  expect stack.refresh() == [square_rows]
}

test "what's edited in a clipped group while it can't be seen is there when it can" {
  var stack = Stack(1, 2)
  upper = Rect { ..stack.canvas, height: 1 }

  // The paper keeps the pane in use, and the group has enough members for its composite to be kept.
  add_filled(edit stack, :color(0, 0, 0))
  b = add_filled(edit stack, red)
  h = stack.add_group(place: :clipped_to(b))
  add_filled(edit stack, :color(0, 255, 0), place: :inside(h))
  m = stack.add_layer(place: :inside(h))
  expect stack.picture(upper) == [0, 255, 0, 255]

  // Erasing just the upper pixel leaves the base with paint in the same block.
  match each(0..3) {
    0 => stack.set_visible(b, false)
    1 => stack.fill(b, stack.canvas, :eraser)
    else => stack.fill(b, upper, :eraser)
  }

  _ = stack.refresh()
  stack.fill(m, upper, blue)
  expect stack.refresh() == []
  stack.set_visible(b, true)
  stack.fill(b, upper, red)
  expect stack.picture(upper) == [0, 0, 255, 255]
}

test "what's edited on a hidden base is there when it's shown" {
  var stack = Stack(1, 1)
  add_filled(edit stack, :color(0, 0, 0))
  b = if each(false, true) { stack.add_group() } else { stack.add_layer() }
  flat = if stack.entries()[0].is_group { stack.add_layer(place: :inside(b)) } else { b }
  stack.fill(flat, stack.canvas, red)
  add_filled(edit stack, blue, Settings { mode: :screen }, :clipped_to(b))
  expect stack.picture(stack.canvas) == [255, 0, 255, 255]
  stack.set_visible(b, false)
  if each(false, true) { _ = stack.refresh() }
  is_erased = each(false, true)
  stack.fill(flat, stack.canvas, if is_erased { :eraser } else { :color(0, 255, 0) })
  stack.set_visible(b, true)
  expect stack.picture(stack.canvas) == if is_erased { [0, 0, 0, 255] } else { [0, 255, 255, 255] }
}

test "a clipping inside a clipped group follows each edit, under the look of the outer base" {
  var stack = Stack(1, 1)
  add_filled(edit stack, :color(200, 200, 200))
  g = stack.add_group(Settings { mode: :multiply, opacity: 128 })
  stack.add_mask(g, 128)
  stack.write(stack.add_layer(place: :inside(g)), stack.canvas, [128, 0, 0, 128])
  h = stack.add_group(place: :clipped_to(g))
  b = stack.add_layer(place: :inside(h))
  stack.write(b, stack.canvas, [0, 0, 128, 128])
  c = add_filled(edit stack, :color(0, 255, 0), Settings { mode: :screen }, :clipped_to(b))
  expect stack.picture(stack.canvas) == [187, 187, 187, 255]
  stack.set_opacity(c, 128)
  expect stack.picture(stack.canvas) == [187, 181, 187, 255]
  stack.set_opacity(c, 64)
  expect stack.picture(stack.canvas) == [187, 178, 187, 255]
  stack.set_visible(b, false)
  expect stack.picture(stack.canvas) == [200, 175, 175, 255]
  expect stack.undo() and stack.picture(stack.canvas) == [187, 178, 187, 255]
}
