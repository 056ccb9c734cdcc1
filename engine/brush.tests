import random
import ../tests/plain_brush

fn dabs(brush: Brush, points: [Point]) -> List<(Int, Int, Int)> {
  // The pen makes the same dabs whether or not it stops after each.
  most = each(1, 1000)
  var pen = Pen {}, made = List<Dab>()
  for point in points {
    while not pen.move_to(point, brush, edit made, most) {}
  }

  made.map(dab => dab.circle()).map(circle => (circle.x, circle.y, Int(circle.radius)))
}

const wide = Brush { ink: :eraser, radius: 4.0, spacing: 0.5 }

test "dabs are evenly spaced, around corners too" {
  path = [
    Point { x: 0.0, y: 0.0 },
    Point { x: 3.0, y: 0.0 },
    Point { x: 3.0, y: 0.0 },
    Point { x: 3.0, y: 3.0 },
  ]
  expect dabs(wide, path) == [(0, 0, 64), (32, 0, 64), (48, 16, 64), (48, 48, 64)]
}

test "pressure scales the radius and the spacing, and none leaves no mark" {
  expect dabs(wide, [Point { x: 0.0, y: 0.0 }, Point { x: 4.0, y: 0.0, pressure: 0.0 }])[..3]
    == [(0, 0, 64), (32, 0, 32), (48, 0, 16)]
  expect dabs(wide, [
    Point { x: 0.0, y: 0.0, pressure: 0.0 },
    Point { x: 9.0, y: 0.0, pressure: 0.0 },
  ]) == []
}

test "the extreme spacings end" {
  path = [Point { x: 0.0, y: 0.0 }, Point { x: 1.0, y: 0.0 }]
  expect dabs(Brush { ..wide, spacing: 0.0 }, path).size == 5
  expect dabs(Brush { ..wide, spacing: F64.infinity() }, path).size == 1
}

test "a point has to be a number in range" {
  bad = each(0.0 / 0.0, F64.infinity(), -3_000_000.0)
  expect not Point { x: bad, y: 0.0 }.is_valid() and not Point { x: 0.0, y: bad }.is_valid()
  expect not Point { x: 0.0, y: 0.0, pressure: bad }.is_valid()
}

test "a dab's bounds are cut to the canvas" {
  canvas = Rect { x: 0, y: 0, width: 10, height: 10 }
  for (radius, expected) in [
    (2.0, Rect { x: 0, y: 6, width: 3, height: 4 }),
    (3.0, Rect { x: 0, y: 5, width: 4, height: 5 }),
  ] {
    expect Dab { x: 0.0, y: 9.375, radius }.bounds(canvas) == expected
  }

  expect Dab { x: -3.5, y: 0.0, radius: 3.0 }.bounds(canvas) is none
}

fn tap(pressures: [F64]) -> List<Point> {
  pressures.map(pressure => Point { x: 50.0, y: 50.0, pressure })
}

const broad = Brush { ink: :eraser, radius: 20.0 }

test "a pen on one spot adds a dab each time that its radius has grown by a quarter of a pixel" {
  expect dabs(broad, tap([0.0, 0.5, 1.0, 0.5, 0.0])) == [(800, 800, 160), (800, 800, 320)]
  expect dabs(broad, tap([0.5, 1.0, 0.5, 1.0, 1.0])) == [(800, 800, 160), (800, 800, 320)]
  brush = Brush { ..broad, radius: 16.0 }
  expect dabs(brush, tap([0.5, 0.515625])) == [(800, 800, 128), (800, 800, 132)]
  expect dabs(brush, tap([0.5, 0.51171875])) == [(800, 800, 128)]
}

test "a point gets its own dab if that encloses the latest with a quarter of a pixel to spare" {
  (brush, start) = (Brush { ..broad, spacing: 1.0 }, Point { x: 50.0, y: 50.0, pressure: 0.5 })
  expect dabs(brush, [start, Point { x: 53.0, y: 54.0, pressure: 0.7625 }])
    == [(800, 800, 160), (848, 864, 244)]
  expect dabs(brush, [start, Point { x: 53.0, y: 54.0, pressure: 0.75 }]) == [(800, 800, 160)]
}

test "the next dab is spaced from a point's own" {
  expect dabs(broad, tap([0.5, 1.0]) + [Point { x: 59.0, y: 50.0 }])
    == [(800, 800, 160), (800, 800, 320), (880, 800, 320)]
}

test "a dab with no pressure counts as the latest" {
  // The pen lifts, and goes on for 9 pixels before it presses again.
  lifted = Point { x: 59.0, y: 50.0, pressure: 0.0 }
  path = tap([0.05, 0.0]) + [lifted, Point { ..lifted, pressure: 0.0125 }]
  expect dabs(broad, path) == [(800, 800, 16), (944, 800, 4)]
}

// A pen that rests, trembles and moves, as it presses and lifts. Half of the time it keeps to whole
// sixteenths of a pixel, so that some dabs have exactly a quarter to spare.
fn any_path(edit rng: random.Rng, brush: Brush) -> List<Point> {
  grain = if rng.chance(0.5) { 1.0 / 16.0 } else { rng.float() / 16.0 }
  var point = Point { x: rng.choice([0.0, 50.0, -2e6]) else panic("there are some"), y: 9.0 }
  point.pressure = 0.0
  List.filled_by(40, _ => {
    (stride, press) = ([0, 0, 1, 5, 200][rng.below(5)], [2, 6, 12, 400][rng.below(4)])
    point.x += grain * F64(rng.between(-stride, stride))
    point.y += grain * F64(rng.between(-stride, stride))
    radius = brush.radius * point.pressure + grain * F64(rng.between(-press, press))
    point.pressure = (radius / brush.radius).clamp(0.0, 1.0)
    point
  })
}

fn any_brush(edit rng: random.Rng) -> Brush {
  radius = [0.25, 1.0, 16.0, 20.3, 4095.0][rng.below(5)]
  Brush { ink: :eraser, radius, spacing: [0.0, 0.25, 1.0, F64.infinity()][rng.below(4)] }
}

test "a pen that rests, trembles and moves makes the plain version's dabs" (seed: u32) {
  var rng = random.new(seed)
  brush = any_brush(edit rng)
  path = any_path(edit rng, brush)
  expect dabs(brush, path)
    == plain_brush.dabs_along(brush, path).map(dab => (dab.x, dab.y, dab.radius))
}

test "a tap's dot is as large as its hardest press, even if the pen trembles" (seed: u32) {
  var rng = random.new(seed)
  (brush, tremor) = (any_brush(edit rng), each(0.0, 0.05))
  path = any_path(edit rng, brush).map(point => {
    Point { ..point, x: 50.0 + tremor * rng.float(), y: 50.0 + tremor * rng.float() }
  })

  hardest = path.map(point => brush.radius * point.pressure).max() else panic("there are points")
  largest = F64(dabs(brush, path).map(dab => dab.2).max() else 0) / 16.0

  // A tremor can move a center by a sixteenth each way.
  expect -1.0 / 32.0 <= hardest - largest <= 0.25 + 2.0 * tremor
}

test "a resting pen adds no dab unless it presses harder than it has on that spot" (seed: u32) {
  var rng = random.new(seed)
  brush = any_brush(edit rng)
  var path = any_path(edit rng, brush), hardest = path[path.size - 1].pressure
  spot = path[path.size - 1]
  for _ in 0..rng.below(4) {
    pressure = (hardest + (rng.float() - 0.3) / brush.radius).clamp(0.0, 1.0)
    path.push(Point { ..spot, pressure })
    hardest = max(hardest, pressure)
  }

  rest = [1.0, 0.0, rng.float(), 1.0, 1.0].map(part => Point { ..spot, pressure: part * hardest })
  expect dabs(brush, path + rest) == dabs(brush, path)
}

test "a straight stroke that grows no faster than it moves has only its spaced dabs" (seed: u32) {
  var rng = random.new(seed)
  brush = Brush { ink: :eraser, radius: 60.0, spacing: [0.0, 0.25, 3.0][rng.below(3)] }
  heading = 6.3 * rng.float()
  var point = Point { x: rng.float(), y: rng.float(), pressure: 0.01 }, path: List<Point> = [point]
  for _ in 0..60 {
    distance = rng.float().powi(3) * 5.0
    growth = distance * (if rng.chance(0.7) { 1.0 } else { rng.float() })
    point = Point {
      x: point.x + distance * heading.cos(),
      y: point.y + distance * heading.sin(),
      pressure: min(1.0, point.pressure + growth / brush.radius),
    }

    path.push(point)
  }

  // In sixteenths. Rounding may move each center by 0.71, and the radius by 0.5.
  made = dabs(brush, path)
  for at in 1..made.size {
    ((x, y, radius), (next_x, next_y, _)) = (made[at - 1], made[at])
    distance = F64((next_x - x).pow(2) + (next_y - y).pow(2)).sqrt()
    expect (distance - max(4.0, brush.spacing * F64(radius))).abs() <= 1.42 + 0.5 * brush.spacing
  }
}
