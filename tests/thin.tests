// A thin line is as heavy as it is wide, wherever it falls between pixels.

import layers { Brush, Ink, Point, Rect, Stack }

const black = Brush { ink: :color(0, 0, 0), radius: 0.5 }

// How far a stroke moves each pixel of an area toward its ink, from 0 to 255.
fn amounts(brush: Brush, points: [Point], area: Rect) -> List<u8> {
  var stack = Stack(area.x + area.width, area.y + area.height)
  id = stack.add_layer()
  stack.add_mask(id, 0)
  if brush.ink is :eraser { stack.fill(id, area, black.ink) }
  stack.stroke(id, brush, points)
  match brush.ink {
    :color(_, _, _) => stack.pixels(id, area).chunks(4).map(pixel => pixel[3])
    :eraser => stack.pixels(id, area).chunks(4).map(pixel => 255 - pixel[3])
    :mask(_) => stack.mask(id, area)
  }
}

// The ink in each column of that area, in pixels.
fn columns(brush: Brush, points: [Point], area: Rect) -> List<F64> {
  levels = amounts(brush, points, area)
  List.filled_by(area.width, x => {
    F64(List.filled_by(area.height, y => Int(levels[y * area.width + x])).sum()) / 255.0
  })
}

fn mean(inks: [F64]) -> F64 { inks.sum() / F64(inks.size) }

fn expect_even(inks: [F64], thickness: F64) {
  (least, most) = (inks.min() else panic("no ink"), inks.max() else panic("no ink"))
  expect thickness - 0.25 <= least and most <= thickness + 0.25
  expect least > 0.0 and most <= 1.15 * least
}

test "a level line has the same weight on and between rows, in any ink" {
  (radius, ink) = (each(0.1, 0.5, 1.0, 2.25), each(black.ink, Ink.eraser, Ink.mask(255)))
  inks = [20.0, 20.25, 20.5].map(y => {
    line = [Point { x: 5.0, y }, Point { x: 55.0, y }]
    mean(columns(Brush { ink, radius }, line, Rect { x: 20, y: 0, width: 20, height: 40 }))
  })

  expect_even(inks, 2.0 * radius)
}

test "a gently sloping line doesn't look like rope" {
  line = [Point { x: 10.0, y: 20.0 }, Point { x: 310.0, y: 26.0 }]
  expect_even(columns(black, line, Rect { x: 20, y: 0, width: 280, height: 40 }), 1.0)
}
