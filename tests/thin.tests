// A thin line is as heavy as it is wide, wherever it falls between pixels. These tests measure the
// ink itself, so they would catch a mistake that the plain version shares.

import layers { Brush, Ink, Point, Rect, Stack }
import random
import ./helpers { alphas, drawn }

const black = Brush { ink: :color(0, 0, 0), radius: 0.5 }

// The ink in each column of an area, in pixels.
fn columns(brush: Brush, points: [Point], area: Rect) -> List<F64> {
  levels = drawn(brush, points, area)
  List.filled_by(area.width, x => {
    F64(List.filled_by(area.height, y => Int(levels[y * area.width + x])).sum()) / 255.0
  })
}

fn mean(inks: [F64]) -> F64 { inks.sum() / F64(inks.size) }

fn expect_even(inks: [F64], thickness: F64) {
  (least, most) = (inks.min() else panic("no ink"), inks.max() else panic("no ink"))
  expect thickness - 0.25 <= least and most <= thickness + 0.25
  expect least > 0.0 and most <= 1.15 * least
}

test "a level line has the same weight on and between rows, in any ink" {
  (radius, ink) = (each(0.1, 0.5, 1.0, 2.25), each(black.ink, Ink.eraser, Ink.mask(255)))
  inks = [20.0, 20.25, 20.5].map(y => {
    line = [Point { x: 5.0, y }, Point { x: 55.0, y }]
    mean(columns(Brush { ink, radius }, line, Rect { x: 20, y: 0, width: 20, height: 40 }))
  })

  expect_even(inks, 2.0 * radius)
}

test "a gently sloping line doesn't look like rope" {
  line = [Point { x: 10.0, y: 20.0 }, Point { x: 310.0, y: 26.0 }]
  expect_even(columns(black, line, Rect { x: 20, y: 0, width: 280, height: 40 }), 1.0)
}

test "the thinnest lines are drawn at a radius of 0.07, unless they have no pressure" {
  (radius, pressure, expected) = each(
    (0.001, 1.0, [u8(0), 4, 26, 4, 0]),
    (0.07, 1.0, [u8(0), 4, 26, 4, 0]),
    (0.1, 1.0, [u8(0), 6, 38, 6, 0]),
    (0.07, 0.0, [u8(0), 0, 0, 0, 0]),
  )

  line = [Point { x: 2.0, y: 4.5, pressure }, Point { x: 28.0, y: 4.5, pressure }]
  expect drawn(Brush { ..black, radius }, line, Rect { x: 15, y: 2, width: 1, height: 5 })
    == expected
}

test "a stroke tapers from broad to thin, whether it's drawn at once or a point at a time" {
  points = [
    Point { x: 4.0, y: 5.5 },
    Point { x: 34.0, y: 5.5, pressure: 0.5 },
    Point { x: 64.0, y: 5.5, pressure: 0.0 },
  ]

  var stack = Stack(70, 11)
  (id, first) = (stack.add_layer(), each(3, 1))
  stack.stroke(id, Brush { ..black, radius: 5.0 }, points[..first])
  for point in points[first..] { stack.extend_stroke([point]) }
  for (x, expected) in [
    (22, [u8(255), 255, 255, 255]),
    (34, [u8(0), 253, 255, 255]),
    (46, [u8(0), 0, 254, 255]),
    (58, [u8(0), 0, 30, 185]),
  ] {
    expect alphas(stack.pixels(id, Rect { x, y: 2, width: 1, height: 4 })) == expected
  }
}

// Any radius under 3. Half of them are under 1, and some are at either end of the range.
fn any_radius(edit rng: random.Rng) -> F64 {
  part = max(0.001, rng.float())
  [0.1 * part, part, part, 3.0 * part, 3.0 * part, 3.0 - 0.3 * part][rng.below(6)]
}

// A straight line that crosses `window` from side to side, at up to 45 degrees.
data Line { heading: F64, points: List<Point> }

// Four tiles meet in the middle of this.
const window = Rect { x: 60, y: 54, width: 8, height: 20 }

fn any_line(edit rng: random.Rng) -> Line {
  heading = 0.7854 * [0.0, 1.0, 2.0 * rng.float() - 1.0, 2.0 * rng.float() - 1.0][rng.below(4)]
  (x, y) = (63.5 + rng.float(), 63.5 + rng.float())
  way = if rng.chance(0.5) { 1.0 } else { -1.0 }
  points = [-14.0, 20.0 * rng.float() - 10.0, 14.0].map(along => {
    Point { x: x + way * along * heading.cos(), y: y + way * along * heading.sin() }
  })

  Line { heading, points }
}

// Its thickness in ink at each column.
fn Line.thicknesses(self, brush: Brush) -> List<F64> {
  columns(brush, @points, window).map(ink => ink * @heading.cos())
}

test "any thin line is as heavy as it's wide, at any slope and in any ink" (seed: u32) {
  var rng = random.new(seed)
  radius = any_radius(edit rng)
  brush = Brush { ink: [black.ink, Ink.eraser, Ink.mask(255)][rng.below(3)], radius }
  expect_even(List.filled_by(6, _ => any_line(edit rng).thicknesses(brush)).join([]), 2.0 * radius)
}

test "a steep line is a gentle one on its side" (seed: u32) {
  var rng = random.new(seed)
  (brush, line) = (Brush { ..black, radius: any_radius(edit rng) }, any_line(edit rng))
  square = Rect { x: 54, y: 54, width: 20, height: 20 }
  steep = drawn(brush, line.points.map(point => Point { x: point.y, y: point.x }), square)
  expect List.filled_by(400, at => steep[at % 20 * 20 + at / 20])
    == drawn(brush, line.points, square)
}

test "less flow or hardness makes any thin line lighter" (seed: u32) {
  var rng = random.new(seed)
  (brush, line) = (Brush { ..black, radius: any_radius(edit rng) }, any_line(edit rng))
  is_flow = each(true, false)
  inks = [u8(0), 60, 140, 255].map(level => {
    lighter = if is_flow {
      Brush { ..brush, flow: level }
    } else {
      Brush { ..brush, hardness: level }
    }

    mean(line.thicknesses(lighter))
  })

  expect inks[0] < inks[1] < inks[2] < inks[3]
}

test "a tapered end fades with its width, and never breaks" (seed: u32) {
  var rng = random.new(seed)
  (radius, y) = (0.5 + 2.49 * rng.float(), 6.0 + rng.float())
  line = [Point { x: 0.0, y }, Point { x: 100.0, y: y + 4.0 * rng.float(), pressure: 0.0 }]
  points = if rng.chance(0.5) { line } else { [line[1], line[0]] }
  inks = columns(Brush { ..black, radius }, points, Rect { x: 0, y: 0, width: 100, height: 16 })
  for x in 3..100 {
    expect inks[x] > 0.0 and (inks[x] - 2.0 * radius * (99.5 - F64(x)) / 100.0).abs() <= 0.25
  }
}

test "a thin dot is as large as its radius, to within a quarter of a pixel" (seed: u32) {
  var rng = random.new(seed)
  (radius, spot) = (any_radius(edit rng), Point { x: 63.5 + rng.float(), y: 63.5 + rng.float() })
  ink = columns(Brush { ..black, radius }, [spot], window).sum()
  expect ((ink / 3.1416).sqrt() - radius).abs() <= 0.25
}

test "scribbling with a thin brush builds up to its opacity" {
  brush = Brush { ..black, radius: each(0.1, 0.5, 2.0), flow: u8(each(60, 255)), opacity: 200 }
  scribble = List.filled_by(600, i => Point { x: F64(i % 2 * 9), y: 4.0 + F64(i % 7) / 7.0 })
  expect drawn(brush, scribble, Rect { x: 3, y: 4, width: 3, height: 1 }) == [200, 200, 200]
}

test "a soft stroke has no seam where its radius passes 3" (seed: u32) {
  var rng = random.new(seed)
  brush = Brush { ..black, hardness: u8(rng.below(128)), flow: u8(rng.below(256)) }
  line = any_line(edit rng)
  [thin, broad] = [2.99, 3.0].map(radius => mean(line.thicknesses(Brush { ..brush, radius })))
    else panic("there are two")
  expect (thin - broad).abs() <= 0.25
}
