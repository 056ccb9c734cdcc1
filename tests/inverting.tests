// Inverting, in small paintings whose answers are written out. model.tests tries it among random
// edits.

import layers { Brush, HistoryLimit, Ink, Point, Rect, Settings, Stack }
import ./helpers { add_filled }

const red = Ink.color(255, 0, 0)
const corner = Rect { x: 0, y: 0, width: 1, height: 1 }

// An image of the canvas, with one pixel in an area and another around it.
fn two_tone(canvas: Rect, area: Rect, inside: [u8], outside: [u8]) -> List<u8> {
  var rgba = List<u8>()
  for y in 0..canvas.height {
    for x in 0..canvas.width {
      is_inside = area.x <= x < area.x + area.width and area.y <= y < area.y + area.height
      rgba.extend(if is_inside { inside } else { outside })
    }
  }

  rgba
}

test "each opaque color becomes 255 minus what it was, and back again" {
  var stack = Stack(3, 1)
  id = stack.add_layer()
  first: List<u8> = [255, 0, 0, 255, 10, 128, 200, 255, 0, 0, 0, 255]
  stack.write(id, stack.canvas, first)
  steps = stack.undo_count()
  stack.invert(id, stack.canvas)
  expect stack.pixels(id, stack.canvas) == [0, 255, 255, 255, 245, 127, 55, 255, 255, 255, 255, 255]
  stack.invert(id, stack.canvas)
  expect stack.pixels(id, stack.canvas) == first and stack.undo_count() == steps + 2
}

test "an area is cut to the canvas, and its inversion can be undone and redone" {
  var stack = Stack(130, 70)
  id = add_filled(edit stack, :color(200, 100, 0))
  area = Rect { x: 60, y: 60, width: 100, height: 100 }
  expected = two_tone(stack.canvas, area, [55, 155, 255, 255], [200, 100, 0, 255])
  stack.invert(id, area)
  expect stack.pixels(id, stack.canvas) == expected
  expect stack.undo() and stack.pixels(id, stack.canvas) == [u8(200), 100, 0, 255].repeat(130 * 70)
  expect stack.redo() and stack.pixels(id, stack.canvas) == expected
}

test "a layer's mask and its settings stay, and don't limit what's inverted" {
  var stack = Stack(1, 1)
  add_filled(edit stack, :color(200, 200, 200))
  id = add_filled(edit stack, red, Settings { mode: :multiply })
  stack.add_mask(id, 128)
  entries = stack.entries()
  expect stack.picture(corner) == [200, 100, 100, 255]
  stack.invert(id, stack.canvas)
  expect stack.pixels(id, corner) == [0, 255, 255, 255] and stack.mask(id, corner) == [128]
  expect stack.picture(corner) == [100, 200, 200, 255] and stack.entries() == entries
}

test "a base and its clipped layer are inverted separately" {
  var stack = Stack(1, 1)
  b = add_filled(edit stack, red)
  s = stack.add_layer(Settings { mode: :multiply }, :clipped_to(b))
  stack.fill(s, stack.canvas, :color(128, 128, 255))
  expect stack.picture(corner) == [128, 0, 0, 255]
  stack.invert(b, stack.canvas)
  expect stack.pixels(s, corner) == [128, 128, 255, 255]
  expect stack.picture(corner) == [0, 128, 255, 255]
  stack.invert(s, stack.canvas)
  expect stack.picture(corner) == [0, 127, 0, 255]
}

test "inverting recomposites only its own tiles, and none of a hidden layer's" {
  var stack = Stack(640, 640)
  id = add_filled(edit stack, :color(255, 255, 255))
  _ = stack.refresh()
  square = Rect { x: 70, y: 70, width: 10, height: 10 }
  stack.invert(id, square)
  expect stack.refresh() == [Rect { x: 64, y: 70, width: 64, height: 10 }]
  stack.set_visible(id, false)
  _ = stack.refresh()
  stack.invert(id, stack.canvas)
  expect stack.refresh() == []
  stack.set_visible(id, true)
  expect stack.picture(stack.canvas)
    == two_tone(stack.canvas, square, [255, 255, 255, 255], [0, 0, 0, 255])
}

test "a group or a missing layer is refused, and an area with no pixels is still an edit" {
  var stack = Stack(10, 10)
  (group, id, removed) = (stack.add_group(), add_filled(edit stack, red), stack.add_layer())
  stack.remove(removed)
  stack.set_opacity(id, 9)
  expect stack.undo()
  nowhere = each(
    Rect { ..stack.canvas, x: 10 },
    Rect { ..stack.canvas, y: -2_097_152 },
    Rect { ..stack.canvas, x: 2_097_152 },
    Rect { ..stack.canvas, x: 3, width: 0 },
    Rect { ..stack.canvas, height: 0 },
  )

  for area in [stack.canvas, nowhere] {
    expect stack.invert(group, area) fails :is_a_group(_)
    expect stack.invert(removed, area) fails :no_such_layer(_)
  }

  expect stack.redo()
  stack.stroke(id, Brush { ink: :color(0, 0, 255), radius: 3.0 }, [Point { x: 5.0, y: 5.0 }])
  _ = stack.refresh()
  (before, steps) = (stack.pixels(id, stack.canvas), stack.undo_count())
  stack.invert(id, nowhere)
  expect stack.pixels(id, stack.canvas) == before and stack.undo_count() == steps + 1
  expect stack.refresh() == []
  expect stack.extend_stroke([Point { x: 9.0, y: 9.0 }]) fails :no_stroke
}

test "a soft black line turns into the same line in white, and the sky around it stays" {
  var stack = Stack(70, 20), expected = Stack(70, 20)
  (pen, path) = (
    Brush { ink: :color(0, 0, 0), radius: 6.0, hardness: 0 },
    [Point { x: 9.0, y: 9.0 }, Point { x: 66.0, y: 12.0 }],
  )

  add_filled(edit stack, :color(10, 10, 60))
  id = stack.add_layer()
  stack.stroke(id, pen, path)
  stack.invert(id, stack.canvas)
  add_filled(edit expected, :color(10, 10, 60))
  expected.stroke(expected.add_layer(), Brush { ..pen, ink: :color(255, 255, 255) }, path)
  expect stack.picture(stack.canvas) == expected.picture(stack.canvas)
}

test "at every alpha, the color that's seen becomes 255 minus what it was, and comes back exactly" {
  var stack = Stack(256, 256), first = List<u8>()
  for alpha in 0..=255 {
    for x in 0..=255 {
      level = min(x, alpha)
      first.extend([u8(level), u8(alpha - level), u8(level / 2), u8(alpha)])
    }
  }

  id = stack.add_layer()
  stack.write(id, stack.canvas, first)
  stack.invert(id, stack.canvas)
  var before = copy first, after = stack.pixels(id, stack.canvas)
  layers.unpremultiply(edit before)
  layers.unpremultiply(edit after)
  for at in 0..first.size {
    alpha = first[at / 4 * 4 + 3]
    if at % 4 == 3 or alpha == 0 {
      expect after[at] == before[at]
    } else {
      // A color that's just between two levels is rounded up, both before and after.
      is_tie = 2 * (Int(first[at]) * 255 % alpha) == alpha
      expect after[at] == 255 - Int(before[at]) + Int(is_tie)
    }
  }

  stack.invert(id, stack.canvas)
  expect stack.pixels(id, stack.canvas) == first
}

test "a tile that inverting leaves as it was counts for no bytes, and isn't recomposited" {
  var stack = Stack(192, 1, HistoryLimit { bytes: 2 * 64 * 64 * 4 })
  id = stack.add_layer()

  // The first tile is its own inverse, and the last is blank.
  stack.write(id, corner, [50, 50, 50, 100])
  stack.fill(id, Rect { ..corner, x: 64 }, red)
  _ = stack.refresh()
  for _ in 0..2 { stack.invert(id, stack.canvas) }
  expect stack.undo_count() == 5
  expect stack.refresh() == [Rect { x: 64, y: 0, width: 64, height: 1 }]
  stack.invert(id, stack.canvas)
  expect stack.undo_count() == 2
}
