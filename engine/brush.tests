fn dabs(brush: Brush, points: [Point]) -> List<(Int, Int, Int)> {
  // The pen makes the same dabs whether or not it stops after each.
  most = each(1, 1000)
  var pen = Pen {}, made = List<Dab>()
  for point in points {
    while not pen.move_to(point, brush, edit made, most) {}
  }

  made.map(dab => (dab.x, dab.y, Int(dab.radius)))
}

const wide = Brush { ink: :eraser, radius: 4.0, spacing: 0.5 }

test "dabs are evenly spaced, around corners too" {
  path = [
    Point { x: 0.0, y: 0.0 },
    Point { x: 3.0, y: 0.0 },
    Point { x: 3.0, y: 0.0 },
    Point { x: 3.0, y: 3.0 },
  ]
  expect dabs(wide, path) == [(0, 0, 64), (32, 0, 64), (48, 16, 64), (48, 48, 64)]
}

test "pressure scales the radius and the spacing, and none leaves no mark" {
  expect dabs(wide, [Point { x: 0.0, y: 0.0 }, Point { x: 4.0, y: 0.0, pressure: 0.0 }])[..3]
    == [(0, 0, 64), (32, 0, 32), (48, 0, 16)]
  expect dabs(wide, [
    Point { x: 0.0, y: 0.0, pressure: 0.0 },
    Point { x: 9.0, y: 0.0, pressure: 0.0 },
  ]) == []
}

test "the extreme spacings end" {
  path = [Point { x: 0.0, y: 0.0 }, Point { x: 1.0, y: 0.0 }]
  expect dabs(Brush { ..wide, spacing: 0.0 }, path).size == 5
  expect dabs(Brush { ..wide, spacing: F64.infinity() }, path).size == 1
}

test "a point has to be a number in range" {
  bad = each(0.0 / 0.0, F64.infinity(), -3_000_000.0)
  expect not Point { x: bad, y: 0.0 }.is_valid() and not Point { x: 0.0, y: bad }.is_valid()
  expect not Point { x: 0.0, y: 0.0, pressure: bad }.is_valid()
}

test "a dab's bounds are cut to the canvas" {
  canvas = Rect { x: 0, y: 0, width: 10, height: 10 }
  expect Dab { x: 0, y: 150, radius: 32 }.bounds(canvas) == Rect { x: 0, y: 6, width: 3, height: 4 }
  expect Dab { x: -40, y: 0, radius: 32 }.bounds(canvas) is none
}
