fn dabs(brush: Brush, points: [Point]) -> List<(Int, Int, Int)> {
  // The pen makes the same dabs whether or not it stops after each.
  most = each(1, 1000)
  var pen = Pen {}, made = List<Dab>()
  for point in points {
    while not pen.move_to(point, brush, edit made, most) {}
  }

  made.map(dab => (dab.x, dab.y, Int(dab.radius)))
}

const wide = Brush { ink: :eraser, radius: 4.0, spacing: 0.5 }

test "dabs are evenly spaced, around corners too" {
  path = [
    Point { x: 0.0, y: 0.0 },
    Point { x: 3.0, y: 0.0 },
    Point { x: 3.0, y: 0.0 },
    Point { x: 3.0, y: 3.0 },
  ]
  expect dabs(wide, path) == [(0, 0, 64), (32, 0, 64), (48, 16, 64), (48, 48, 64)]
}

test "pressure scales the radius and the spacing, and none leaves no mark" {
  expect dabs(wide, [Point { x: 0.0, y: 0.0 }, Point { x: 4.0, y: 0.0, pressure: 0.0 }])[..3]
    == [(0, 0, 64), (32, 0, 32), (48, 0, 16)]
  expect dabs(wide, [
    Point { x: 0.0, y: 0.0, pressure: 0.0 },
    Point { x: 9.0, y: 0.0, pressure: 0.0 },
  ]) == []
}

test "the extreme spacings end" {
  path = [Point { x: 0.0, y: 0.0 }, Point { x: 1.0, y: 0.0 }]
  expect dabs(Brush { ..wide, spacing: 0.0 }, path).size == 5
  expect dabs(Brush { ..wide, spacing: F64.infinity() }, path).size == 1
}

test "a point has to be a number in range" {
  bad = each(0.0 / 0.0, F64.infinity(), -3_000_000.0)
  expect not Point { x: bad, y: 0.0 }.is_valid() and not Point { x: 0.0, y: bad }.is_valid()
  expect not Point { x: 0.0, y: 0.0, pressure: bad }.is_valid()
}

test "a dab's bounds are cut to the canvas" {
  canvas = Rect { x: 0, y: 0, width: 10, height: 10 }
  expect Dab { x: 0, y: 150, radius: 32 }.bounds(canvas) == Rect { x: 0, y: 6, width: 3, height: 4 }
  expect Dab { x: -40, y: 0, radius: 32 }.bounds(canvas) is none
}

fn tap(pressures: [F64]) -> List<Point> {
  pressures.map(pressure => Point { x: 50.0, y: 50.0, pressure })
}

const broad = Brush { ink: :eraser, radius: 20.0 }

test "a pen on one spot adds a dab each time that its radius has grown by a quarter of a pixel" {
  expect dabs(broad, tap([0.0, 0.5, 1.0, 0.5, 0.0])) == [(800, 800, 160), (800, 800, 320)]
  expect dabs(broad, tap([0.5, 1.0, 0.5, 1.0, 1.0])) == [(800, 800, 160), (800, 800, 320)]
  brush = Brush { ..broad, radius: 16.0 }
  expect dabs(brush, tap([0.5, 0.515625])) == [(800, 800, 128), (800, 800, 132)]
  expect dabs(brush, tap([0.5, 0.51171875])) == [(800, 800, 128)]
}

test "a point gets its own dab if that encloses the latest with a quarter of a pixel to spare" {
  (brush, start) = (Brush { ..broad, spacing: 1.0 }, Point { x: 50.0, y: 50.0, pressure: 0.5 })
  expect dabs(brush, [start, Point { x: 53.0, y: 54.0, pressure: 0.7625 }])
    == [(800, 800, 160), (848, 864, 244)]
  expect dabs(brush, [start, Point { x: 53.0, y: 54.0, pressure: 0.75 }]) == [(800, 800, 160)]
}

test "the next dab is spaced from a point's own" {
  expect dabs(broad, tap([0.5, 1.0]) + [Point { x: 59.0, y: 50.0 }])
    == [(800, 800, 160), (800, 800, 320), (880, 800, 320)]
}

test "a dab that's too small to show counts as the latest" {
  // The pen lifts, and goes on for 9 pixels before it presses again.
  lifted = Point { x: 59.0, y: 50.0, pressure: 0.0 }
  path = tap([0.05, 0.0]) + [lifted, Point { ..lifted, pressure: 0.0125 }]
  expect dabs(broad, path) == [(800, 800, 16), (944, 800, 4)]
}
