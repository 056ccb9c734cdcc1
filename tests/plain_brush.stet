// The plain version of a brush: one pixel at a time, in ordinary integers.

import layers { Brush, Ink, Point, Rect }
import ./plain_pixel { nearest }

// In sixteenths of a pixel.
pub data Dab { x: Int, y: Int, radius: Int, is_pressed: Bool = false }

fn sixteenths(pixels: F64) -> Int { (pixels * 16.0).round().to_int() else panic("out of range") }

fn dab_at(x: F64, y: F64, radius: F64) -> Dab {
  Dab { x: sixteenths(x), y: sixteenths(y), radius: sixteenths(radius) }
}

fn gap_after(brush: Brush, radius: F64) -> F64 {
  if sixteenths(radius) > 0 { max(brush.spacing * radius, 0.25) } else { 0.25 }
}

pub fn dabs_along(brush: Brush, points: [Point]) -> List<Dab> {
  var dabs = List<Dab>(), ahead = 0.0
  for index, to in points {
    from = points[max(0, index - 1)]
    length = ((to.x - from.x) * (to.x - from.x) + (to.y - from.y) * (to.y - from.y)).sqrt()
    while ahead <= length {
      part = if index == 0 { 0.0 } else { ahead / length }
      radius = brush.radius * (from.pressure + (to.pressure - from.pressure) * part)
      dabs.push(dab_at(from.x + (to.x - from.x) * part, from.y + (to.y - from.y) * part, radius))
      ahead += gap_after(brush, radius)
    }

    ahead -= length

    // The point gets a dab of its own if that encloses the latest with a quarter of a pixel to
    // spare.
    (own, latest) = (dab_at(to.x, to.y, brush.radius * to.pressure), dabs[dabs.size - 1])
    distance = F64((own.x - latest.x).pow(2) + (own.y - latest.y).pow(2)).sqrt()
    if F64(own.radius) >= F64(latest.radius) + distance + 4.0 {
      dabs.push(Dab { ..own, is_pressed: true })
      ahead = gap_after(brush, brush.radius * to.pressure)
    }
  }

  dabs.filter(dab => dab.radius > 0)
}

// (n / limit)^2, where 65,535 stands for 1 or more.
fn squared(n: Int, limit: Int) -> Int {
  if n >= limit { return 65_535 }
  ratio = n * (65_535 * 65_536 / limit) / 65_536
  ratio * ratio / 65_536
}

fn built_up(covered: Int, added: Int) -> Int {
  if added == 0 { return covered }
  min(65_535, covered + (65_535 - covered) * added / 65_536 + 1)
}

// How far a stroke moves a pixel toward its ink, from 0 to 255.
fn amount_at(brush: Brush, dabs: [Dab], x: Int, y: Int) -> Int {
  var covered = 0
  for dab in dabs {
    reach = dab.radius + 8
    depth = 65_535
      - squared((16 * x + 8 - dab.x).abs(), reach)
      - squared((16 * y + 8 - dab.y).abs(), reach)
    if depth <= 0 { continue }
    core = max(0, min(dab.radius * brush.hardness / 255, dab.radius - 8))
    added = squared(depth, 65_535 - squared(core, reach)) * brush.flow * 257 / 65_536
    covered = if dab.is_pressed {
      max(covered, built_up(0, added))
    } else {
      built_up(covered, added)
    }
  }

  nearest(covered * brush.opacity / 256, 256)
}

// The channels of the pixel that an ink moves others toward.
pub fn channels_of(ink: Ink) -> List<u8> {
  match ink {
    :color(red, green, blue) => [red, green, blue, 255]
    :eraser => [0, 0, 0, 0]
    :mask(level) => [level]
  }
}

// Draws a whole stroke on an image that covers `area`.
pub fn draw(edit image: [u8], area: Rect, brush: Brush, points: [Point]) {
  (dabs, ink) = (dabs_along(brush, points), channels_of(brush.ink))
  for index in 0..area.width * area.height {
    amount = amount_at(brush, dabs, area.x + index % area.width, area.y + index / area.width)
    for channel, level in ink {
      at = index * ink.size + channel
      image[at] = u8(nearest(image[at] * (255 - amount) + level * amount, 255))
    }
  }
}
