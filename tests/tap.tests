// A pen that presses harder makes a larger dot.

import layers { Brush, Id, Point, Rect, Stack }

const black = Brush { ink: :color(0, 0, 0), radius: 20.0 }
const canvas = Rect { x: 0, y: 0, width: 100, height: 100 }

fn tap(pressures: [F64]) -> List<Point> {
  pressures.map(pressure => Point { x: 50.0, y: 50.0, pressure })
}

// The alpha of each pixel of a layer.
data Alphas { levels: List<u8> }

fn Alphas.of(stack: Stack, id: Id) -> Alphas {
  rgba = stack.pixels(id, canvas)
  Alphas { levels: List.filled_by(rgba.size / 4, index => rgba[4 * index + 3]) }
}

fn Alphas.at(self, x: Int, y: Int) -> u8 { @levels[y * canvas.width + x] }

fn Alphas.painted(self) -> Size { @levels.count(alpha => alpha > 0) }

fn drawn(brush: Brush, points: [Point]) -> Alphas {
  var stack = Stack(canvas.width, canvas.height)
  id = stack.add_layer()
  stack.stroke(id, brush, points)
  Alphas.of(stack, id)
}

test "a tap that starts with no pressure makes its dot, and is undone in one step" {
  points = tap([0.0, 0.5, 1.0, 0.5, 0.0])
  dot = drawn(black, points)
  expect [68, 69, 70].map(x => dot.at(x, 50)) == [255, 252, 0] and dot.painted() == 1304

  var stack = Stack(canvas.width, canvas.height)
  id = stack.add_layer()
  stack.stroke(id, black, [])
  for point in points { stack.extend_stroke([point]) }
  expect Alphas.of(stack, id) == dot
  expect stack.undo() and Alphas.of(stack, id).painted() == 0
}

test "a tap stays within its brush's opacity" {
  dot = drawn(Brush { ..black, opacity: 128 }, tap([0.0, 0.5, 1.0, 0.5, 0.0]))
  expect dot.at(50, 50) == 128 and dot.at(68, 50) == 128 and dot.levels.max() == 128
}

test "pressing as hard again adds no more flow" {
  dot = drawn(Brush { ..black, flow: 51 }, tap([0.5, 1.0, 0.5, 1.0, 1.0]))
  expect dot.at(50, 50) == 92 and dot.at(62, 50) == 51
}

test "a dot grows by a quarter of a pixel, and not by less" {
  brush = Brush { ..black, radius: 16.0 }
  expect drawn(brush, tap([0.5, 0.515625])).painted() == 240
  expect drawn(brush, tap([0.5, 0.51171875])).painted() == 216
}

test "a pen that has moved has to press harder by that distance too" {
  (brush, start) = (Brush { ..black, spacing: 1.0 }, Point { x: 50.0, y: 50.0, pressure: 0.5 })
  expect drawn(brush, [start, Point { x: 53.0, y: 54.0, pressure: 0.7625 }]).painted() == 788
  expect drawn(brush, [start, Point { x: 53.0, y: 54.0, pressure: 0.75 }]).painted() == 332
}

test "a stroke carries on from a tap's dot" {
  expect drawn(black, tap([0.5, 1.0]) + [Point { x: 59.0, y: 50.0 }]).painted() == 1504
}
