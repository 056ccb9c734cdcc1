// The plain version of a brush: one pixel at a time, in ordinary integers.

import layers { Brush, Ink, Point, Rect }
import ./plain_pixel { nearest }

// In sixteenths of a pixel. One that's under 3 pixels in radius is drawn from `thin`.
pub data Dab { x: Int, y: Int, radius: Int, is_pressed: Bool = false, thin: Thin? }

// In 256ths of a pixel. `from` is the center of the dab before, if that was thin too.
pub data Thin { center: (Int, Int), radius: Int, from: (Int, Int) }

fn sixteenths(pixels: F64) -> Int { (pixels * 16.0).round().to_int() else panic("out of range") }

fn dab_at(x: F64, y: F64, radius: F64) -> Dab {
  center = (sixteenths(16.0 * x), sixteenths(16.0 * y))
  thin = if 0.0 < radius < 3.0 {
    some(Thin { center, radius: sixteenths(16.0 * radius), from: center })
  } else {
    none
  }

  Dab { x: sixteenths(x), y: sixteenths(y), radius: sixteenths(radius), thin }
}

fn gap_after(brush: Brush, radius: F64) -> F64 {
  if sixteenths(radius) > 0 { max(brush.spacing * radius, 0.25) } else { 0.25 }
}

pub fn dabs_along(brush: Brush, points: [Point]) -> List<Dab> {
  var dabs = List<Dab>(), ahead = 0.0
  for index, to in points {
    from = points[max(0, index - 1)]
    length = ((to.x - from.x) * (to.x - from.x) + (to.y - from.y) * (to.y - from.y)).sqrt()
    while ahead <= length {
      part = if index == 0 { 0.0 } else { ahead / length }
      radius = brush.radius * (from.pressure + (to.pressure - from.pressure) * part)
      dabs.push(dab_at(from.x + (to.x - from.x) * part, from.y + (to.y - from.y) * part, radius))
      ahead += gap_after(brush, radius)
    }

    ahead -= length

    // The point gets a dab of its own if that encloses the latest with a quarter of a pixel to
    // spare.
    (own, latest) = (dab_at(to.x, to.y, brush.radius * to.pressure), dabs[dabs.size - 1])
    distance = F64((own.x - latest.x).pow(2) + (own.y - latest.y).pow(2)).sqrt()
    if F64(own.radius) >= F64(latest.radius) + distance + 4.0 {
      dabs.push(Dab { ..own, is_pressed: true })
      ahead = gap_after(brush, brush.radius * to.pressure)
    }
  }

  for at in 1..dabs.size {
    from = dabs[at - 1].thin?.center else continue
    if edit dabs[at].thin is some(thin) { thin.from = from }
  }

  dabs.filter(dab => dab.radius > 0 or dab.thin is not none)
}

// n / limit, where 65,535 stands for 1 or more.
fn ratio(n: Int, limit: Int) -> Int {
  if n >= limit { 65_535 } else { n * (65_535 * 65_536 / limit) / 65_536 }
}

fn times(a: Int, b: Int) -> Int { a * b / 65_536 }

fn squared(n: Int, limit: Int) -> Int {
  if n >= limit { 65_535 } else { times(ratio(n, limit), ratio(n, limit)) }
}

fn depth_at(dx: Int, dy: Int, reach: Int) -> Int {
  max(0, 65_535 - squared(dx.abs(), reach) - squared(dy.abs(), reach))
}

// What a dab adds to a pixel that's at some depth in it.
fn gain(brush: Brush, covered: Int, depth: Int, core_depth: Int) -> Int {
  added = times(squared(depth, core_depth), Int(brush.flow) * 257)
  if added == 0 { 0 } else { times(65_535 - covered, added) + 1 }
}

fn broad_gain(brush: Brush, dab: Dab, x: Int, y: Int, covered: Int) -> Int {
  reach = dab.radius + 8
  depth = depth_at(16 * x + 8 - dab.x, 16 * y + 8 - dab.y, reach)
  if depth == 0 { return 0 }
  core = max(0, min(dab.radius * brush.hardness / 255, dab.radius - 8))
  gain(brush, covered, depth, 65_535 - squared(core, reach))
}

// A thin dab adds no more than the flow's part of what this pass has left of its share.
fn thin_gain(brush: Brush, dab: Thin, x: Int, y: Int, covered: Int) -> Int {
  reach = max(384, dab.radius + 128)
  depth = depth_at(256 * x + 128 - dab.center.0, 256 * y + 128 - dab.center.1, reach)
  if depth == 0 { return 0 }
  earlier = depth_at(256 * x + 128 - dab.from.0, 256 * y + 128 - dab.from.1, reach)
  left = share(brush, dab, depth, reach) - min(covered, share(brush, dab, earlier, reach))
  if left <= 0 { return 0 }
  core = max(0, min(dab.radius * brush.hardness / 255, dab.radius - 128))
  min(
    gain(brush, covered, depth, 65_535 - squared(core, reach)),
    times(left, Int(brush.flow) * 257) + 1,
  )
}

// A hard line is pale if its radius is under 176, and no paler than one of 18.
fn share(brush: Brush, dab: Thin, depth: Int, reach: Int) -> Int {
  var plateau = max(0, dab.radius - 128)
  plateau -= plateau * (255 - Int(brush.hardness)) * (768 - dab.radius) / (255 * 768)
  faded = ratio(depth, 65_535 - squared(plateau, reach))
  radius = max(18, dab.radius)
  peak = min(65_535, 65_535 * radius * (255 + Int(brush.hardness)) / (510 * 176))
  bend = 65_535 - times(min(65_535, 65_535 * 176 * 176 * 176 / radius.pow(3)), 65_535 - faded)
  times(times(peak, faded), times(bend, bend))
}

// How far a stroke moves a pixel toward its ink, from 0 to 255.
fn amount_at(brush: Brush, dabs: [Dab], x: Int, y: Int) -> Int {
  var covered = 0
  for dab in dabs {
    start = if dab.is_pressed { 0 } else { covered }
    gained = match dab.thin {
      some(thin) => thin_gain(brush, thin, x, y, start)
      none => broad_gain(brush, dab, x, y, start)
    }

    covered = max(covered, min(65_535, start + gained))
  }

  nearest(covered * brush.opacity / 256, 256)
}

// The channels of the pixel that an ink moves others toward.
pub fn channels_of(ink: Ink) -> List<u8> {
  match ink {
    :color(red, green, blue) => [red, green, blue, 255]
    :eraser => [0, 0, 0, 0]
    :mask(level) => [level]
  }
}

// Draws a whole stroke on an image that covers `area`.
pub fn draw(edit image: [u8], area: Rect, brush: Brush, points: [Point]) {
  (dabs, ink) = (dabs_along(brush, points), channels_of(brush.ink))
  for index in 0..area.width * area.height {
    amount = amount_at(brush, dabs, area.x + index % area.width, area.y + index / area.width)
    for channel, level in ink {
      at = index * ink.size + channel
      image[at] = u8(nearest(image[at] * (255 - amount) + level * amount, 255))
    }
  }
}
