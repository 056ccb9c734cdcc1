// A pen that presses harder makes a larger dot.

import layers { Brush, Ink, Point, Rect, Stack }
import random
import ./helpers { alphas, drawn }
import ./plain
import ./plain_brush

const black = Brush { ink: :color(0, 0, 0), radius: 20.0 }
const canvas = Rect { x: 0, y: 0, width: 120, height: 120 }

fn tap(pressures: [F64]) -> List<Point> {
  pressures.map(pressure => Point { x: 50.0, y: 50.0, pressure })
}

fn alpha_at(dot: [u8], x: Int, y: Int) -> u8 { dot[y * canvas.width + x] }

fn painted(dot: [u8]) -> Size { dot.count(alpha => alpha > 0) }

test "a tap that starts with no pressure makes its dot, and is undone in one step" {
  points = tap([0.0, 0.5, 1.0, 0.5, 0.0])
  dot = drawn(black, points, canvas)
  expect [68, 69, 70].map(x => alpha_at(dot, x, 50)) == [255, 252, 0] and painted(dot) == 1304

  var stack = Stack(canvas.width, canvas.height)
  id = stack.add_layer()
  stack.stroke(id, black, [])
  for point in points { stack.extend_stroke([point]) }
  expect alphas(stack.pixels(id, canvas)) == dot
  expect stack.undo() and painted(alphas(stack.pixels(id, canvas))) == 0
}

test "a tap stays within its brush's opacity" {
  dot = drawn(Brush { ..black, opacity: 128 }, tap([0.0, 0.5, 1.0, 0.5, 0.0]), canvas)
  expect alpha_at(dot, 50, 50) == 128 and alpha_at(dot, 68, 50) == 128 and dot.max() == 128
}

test "pressing harder, or as hard again, adds no more flow" {
  dot = drawn(Brush { ..black, flow: 51 }, tap([0.5, 1.0, 0.5, 1.0, 1.0]), canvas)
  expect alpha_at(dot, 50, 50) == 51 and alpha_at(dot, 62, 50) == 51
}

test "a dot grows by a quarter of a pixel, and not by less" {
  brush = Brush { ..black, radius: 16.0 }
  expect painted(drawn(brush, tap([0.5, 0.515625]), canvas)) == 240
  expect painted(drawn(brush, tap([0.5, 0.51171875]), canvas)) == 216
}

test "a pen that has moved has to press harder by that distance too" {
  (brush, start) = (Brush { ..black, spacing: 1.0 }, Point { x: 50.0, y: 50.0, pressure: 0.5 })
  expect painted(drawn(brush, [start, Point { x: 53.0, y: 54.0, pressure: 0.7625 }], canvas)) == 788
  expect painted(drawn(brush, [start, Point { x: 53.0, y: 54.0, pressure: 0.75 }], canvas)) == 332
}

test "a stroke carries on from a tap's dot" {
  expect painted(drawn(black, tap([0.5, 1.0]) + [Point { x: 59.0, y: 50.0 }], canvas)) == 1504
}

const middle = Point { x: 60.5, y: 60.5 }

test "a faint tap is as faint however often the pen reports, and is undone in one step" {
  (reports, is_at_once) = (each(1, 10, 100), each(true, false))
  points = List.filled_by(reports, i => Point { ..middle, pressure: F64(i + 1) / F64(reports) })
  first = if is_at_once { reports } else { 1 }
  var stack = Stack(canvas.width, canvas.height)
  id = stack.add_layer()
  stack.stroke(id, Brush { ..black, radius: 50.0, hardness: 0, flow: 26 }, points[..first])
  for point in points[first..] { stack.extend_stroke([point]) }
  dot = alphas(stack.pixels(id, canvas))
  expect [60, 85, 100].map(x => alpha_at(dot, x, 60)) == [26, 15, 4]
  expect stack.undo() and painted(alphas(stack.pixels(id, canvas))) == 0
}

test "pressing harder in mid-stroke leaves what the spaced dabs built up" {
  var stack = Stack(canvas.width, canvas.height)
  id = stack.add_layer()
  light = Point { ..middle, pressure: 0.5 }
  stack.stroke(id, Brush { ..black, radius: 40.0, flow: 100 }, [Point { ..light, x: 55.5 }, light])
  expect [60, 90].map(x => alpha_at(alphas(stack.pixels(id, canvas)), x, 60)) == [161, 0]
  stack.extend_stroke([middle])
  expect [60, 90].map(x => alpha_at(alphas(stack.pixels(id, canvas)), x, 60)) == [161, 100]
}

test "separate taps build up" {
  var stack = Stack(canvas.width, canvas.height)
  id = stack.add_layer()
  for _ in 0..2 {
    stack.stroke(id, Brush { ..black, radius: 50.0, flow: 100 }, [middle])
  }

  expect alpha_at(alphas(stack.pixels(id, canvas)), 60, 60) == 161
}

// A brush of any size, from a hairline to the largest.
fn any_brush(edit rng: random.Rng) -> Brush {
  levels = rng.bytes(3).map(level => if rng.chance(0.4) { u8(255) } else { level })
  radius = min(4095.0, (2.0).pow(15.0 * rng.float() - 2.0))
  Brush { ..black, radius, hardness: levels[0], opacity: levels[1], flow: levels[2] }
}

const window = Rect { x: 0, y: 0, width: 16, height: 16 }

// A spot from which the brush's edge, or else any part of it, falls in that window.
fn any_spot(edit rng: random.Rng, brush: Brush) -> Point {
  (heading, distance) = (6.3 * rng.float(), brush.radius * min(1.0, 2.0 * rng.float()))
  Point { x: 8.0 + distance * heading.cos(), y: 8.0 + distance * heading.sin() }
}

test "a tap leaves the dot of its largest dab alone, however it gets there" (seed: u32) {
  var rng = random.new(seed)
  for _ in 0..20 {
    brush = any_brush(edit rng)
    spot = any_spot(edit rng, brush)

    // Every other report is over a quarter of a pixel short of the hardest, which so gets a dab.
    stride = [0.0, 0.3, F64(brush.radius)][rng.below(3)]
    var points = List.filled_by(rng.below(1 << rng.below(7)), i => {
      short = 0.26 + stride * F64(i) * rng.float()
      Point { ..spot, pressure: max(0.0, 1.0 - short / brush.radius) }
    })

    if rng.chance(0.7) { points.reverse() }
    points.insert(if rng.chance(0.7) { points.size } else { rng.below(points.size + 1) }, spot)
    (dot, alone) = (drawn(brush, points, window), drawn(brush, [spot], window))
    expect every at in 0..dot.size { (Int(dot[at]) - alone[at]).abs() <= 1 }
  }
}

test "anywhere in a stroke, a press raises each pixel just to what it'd give alone" (seed: u32) {
  var rng = random.new(seed)
  brush = any_brush(edit rng)
  spot = any_spot(edit rng, brush)

  // The pen wanders so near, and so lightly, that full pressure is sure to get a dab.
  room = max(0.0, brush.radius - 0.5) / 2.0
  path = List.filled_by(1 + rng.below(6), _ => Point {
    x: spot.x + room * (rng.float() - 0.5),
    y: spot.y + room * (rng.float() - 0.5),
    pressure: rng.float() * room / brush.radius,
  })

  rested = path + [Point { ..spot, pressure: path[path.size - 1].pressure }]
  (before, alone) = (drawn(brush, rested, window), drawn(brush, [spot], window))
  expect drawn(brush, rested + [spot], window)
    == List.filled_by(256, at => max(before[at], alone[at]))
}

test "presses draw as the plain version does, in any ink, however they're divided" (seed: u32) {
  var rng = random.new(seed), stack = Stack(80, 80)
  id = stack.add_layer()
  stack.add_mask(id, 200)
  stack.fill(id, stack.canvas, :color(9, 90, 200))
  brush = Brush {
    ink: [Ink.color(200, 100, 0), Ink.eraser, Ink.mask(30)][rng.below(3)],
    radius: 1.0 + 15.0 * rng.float(),
    hardness: u8(rng.below(256)),
    opacity: u8(rng.between(100, 255)),
    flow: u8(rng.between(20, 255)),
  }

  // The pen starts where four tiles meet.
  var x = 64.0
  points = List.filled_by(12, _ => {
    x += [0.0, 0.0, 0.05, 4.0][rng.below(4)] * (rng.float() - 0.5)
    Point { x, y: 64.0, pressure: max(0.0, 1.2 * rng.float() - 0.2) }
  })

  seen = Rect { x: 40, y: 48, width: 40, height: 32 }
  before = plain.copy_of(stack, seen)
  first = rng.between(0, points.size)
  stack.stroke(id, brush, points[..first])
  for part in points[first..].chunks(rng.between(1, 4)) { stack.extend_stroke(part) }

  var expected = copy before
  plain_brush.draw(edit expected.nodes[0].image(brush.ink), seen, brush, points)
  expect plain.copy_of(stack, seen) == expected
  expect stack.undo() and plain.copy_of(stack, seen) == before
}
