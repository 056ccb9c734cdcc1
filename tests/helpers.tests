// What the tests in this folder share.

import layers { Brush, Id, Ink, Place, Point, Rect, Settings, Stack }

pub fn alphas(rgba: [u8]) -> List<u8> { rgba.chunks(4).map(pixel => pixel[3]) }

// How far a stroke on a new layer moves each pixel of an area toward its ink, from 0 to 255.
pub fn drawn(brush: Brush, points: [Point], area: Rect) -> List<u8> {
  var stack = Stack(area.x + area.width, area.y + area.height)
  id = stack.add_layer()
  stack.add_mask(id, 0)
  if brush.ink is :eraser { stack.fill(id, area, :color(0, 0, 0)) }
  stack.stroke(id, brush, points)
  match brush.ink {
    :color(_, _, _) => alphas(stack.pixels(id, area))
    :eraser => alphas(stack.pixels(id, area)).map(alpha => 255 - alpha)
    :mask(_) => stack.mask(id, area)
  }
}

// Adds a layer that's all one ink.
pub fn add_filled(
  edit stack: Stack,
  ink: Ink,
  settings: Settings = Settings {},
  place: Place = :top,
) -> ignorable Id {
  id = stack.add_layer(settings, place)
  stack.fill(id, stack.canvas, ink)
  id
}

pub type Retouch =
  | fill
  | stroke
  | fill_mask
  | stroke_mask
  | remove_mask
  | fade
  | blend
  | hide
  | release
  | remove

// Edits a layer or a group that has a mask. An edit to pixels goes to `painted`, which is that
// layer or a member of that group.
pub fn retouch(edit stack: Stack, id: Id, painted: Id, how: Retouch) {
  across = [Point { x: 0.0, y: 0.0 }, Point { x: F64(stack.canvas.width), y: 0.0 }]
  match how {
    :fill => stack.fill(painted, stack.canvas, :color(0, 255, 0))
    :stroke => stack.stroke(painted, Brush { ink: :eraser, radius: 200.0 }, across)
    :fill_mask => stack.fill(id, stack.canvas, :mask(90))
    :stroke_mask => stack.stroke(id, Brush { ink: :mask(90), radius: 200.0 }, across)
    :remove_mask => stack.remove_mask(id)
    :fade => stack.set_opacity(id, 100)
    :blend => stack.set_mode(id, :multiply)
    :hide => stack.set_visible(id, false)
    :release => stack.move(id, :top)
    :remove => stack.remove(id)
  }
}
