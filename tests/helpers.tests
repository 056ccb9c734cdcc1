// What the tests in this folder share.

import layers { Brush, Point, Rect, Stack }

pub fn alphas(rgba: [u8]) -> List<u8> { rgba.chunks(4).map(pixel => pixel[3]) }

// How far a stroke on a new layer moves each pixel of an area toward its ink, from 0 to 255.
pub fn drawn(brush: Brush, points: [Point], area: Rect) -> List<u8> {
  var stack = Stack(area.x + area.width, area.y + area.height)
  id = stack.add_layer()
  stack.add_mask(id, 0)
  if brush.ink is :eraser { stack.fill(id, area, :color(0, 0, 0)) }
  stack.stroke(id, brush, points)
  match brush.ink {
    :color(_, _, _) => alphas(stack.pixels(id, area))
    :eraser => alphas(stack.pixels(id, area)).map(alpha => 255 - alpha)
    :mask(_) => stack.mask(id, area)
  }
}
