// Laws that tie the engine to the plain version in tests/, and laws about a pen on one spot.

import ./engine/brush { Brush, Circle, Dab, Pen, Point, dab_at }
import ./engine/color { Color, strength_of }
import ./engine/pixel { Mode, blend, blend_atop, over, quotient, scale }
import ./tests/plain_pixel { Pixel, mixed, nearest }

spec fn color_of(pixel: Pixel) -> Color {
  Color { red: pixel[0], green: pixel[1], blue: pixel[2], alpha: pixel[3] }
}

// The engine blends a pixel just as the plain version does, in any mode, at any opacity and mask.
pub proof fn blends_as_plain(below: Pixel, top: Pixel, mode: Mode, opacity: u8, mask: u8) {
  require color_of(below).is_premultiplied(), color_of(top).is_premultiplied()
  claim color_of(plain_pixel.blend(below, top, mode, opacity, mask))
    == color_of(top).scaled(strength_of(opacity, mask)).on(color_of(below), mode)

  scales_as_plain(mask, opacity)
  strength = u8(strength_of(opacity, mask))
  prove every channel in 0..4 {
    scale(top[channel], strength) == nearest(Int(top[channel]) * strength, 255)
  } by {
    scales_as_plain(top[channel], strength)
  }

  scaled = color_of(top).scaled(strength)
  channel_blends_as_plain(mode, scaled.red, scaled.alpha, below[0], below[3])
  channel_blends_as_plain(mode, scaled.green, scaled.alpha, below[1], below[3])
  channel_blends_as_plain(mode, scaled.blue, scaled.alpha, below[2], below[3])
}

// So it does for a clipped layer's pixel, which leaves its base's alpha as it was.
pub proof fn clips_as_plain(base: Pixel, top: Pixel, mode: Mode, opacity: u8, mask: u8) {
  require color_of(base).is_premultiplied(), color_of(top).is_premultiplied()

  spec shaded = color_of(top).scaled(strength_of(opacity, mask)).atop(color_of(base), mode)
  claim color_of(plain_pixel.blend_clipped(base, top, mode, opacity, mask)) == shaded
  claim shaded.alpha == base[3]

  scales_as_plain(mask, opacity)
  strength = u8(strength_of(opacity, mask))
  prove every channel in 0..4 {
    scale(top[channel], strength) == nearest(Int(top[channel]) * strength, 255)
  } by {
    scales_as_plain(top[channel], strength)
  }

  scaled = color_of(top).scaled(strength)
  channel_clips_as_plain(mode, scaled.red, scaled.alpha, base[0], base[3])
  channel_clips_as_plain(mode, scaled.green, scaled.alpha, base[1], base[3])
  channel_clips_as_plain(mode, scaled.blue, scaled.alpha, base[2], base[3])
}

proof fn channel_clips_as_plain(mode: Mode, s: u16, sa: u16, d: u16, da: u16) {
  require s <= sa <= 255, d <= da <= 255
  claim blend_atop(mode, s, sa, d, da) == nearest(d * (255 - sa) + mixed(mode, s, sa, d, da), 255)

  overlaps_as_plain(mode, s, sa, d, da)
}

proof fn scales_as_plain(value: u8, strength: u8) {
  claim scale(value, strength) == nearest(Int(value) * strength, 255)
}

proof fn channel_blends_as_plain(mode: Mode, s: u16, sa: u16, d: u16, da: u16) {
  require s <= sa <= 255, d <= da <= 255
  claim blend(mode, s, sa, d, da)
    == nearest(s * (255 - da) + d * (255 - sa) + mixed(mode, s, sa, d, da), 255)

  claim over(sa, sa, da) == nearest(255 * (sa + da) - sa * da, 255)

  overlaps_as_plain(mode, s, sa, d, da)
}

proof fn overlaps_as_plain(mode: Mode, s: u16, sa: u16, d: u16, da: u16) {
  require s <= sa <= 255, d <= da <= 255

  // Each mode has its own formula.
  claim pixel.overlap(mode, s, sa, d, da) == mixed(mode, s, sa, d, da) by { cases mode }

  divides_as_plain(d *% sa, sa -% s)
  divides_as_plain((da -% d) *% sa, s)
  prove (da -% d) *% sa == (da - d) * sa and d *% d == d * d and sa -% (sa -% s) == s
  if mode is :color_burn and s > 0 {
    burnt = min(da, quotient((da -% d) *% sa, s))

    // The engine's quotient stops at 255, which makes no difference below `da`.
    prove burnt == min(da, nearest((da - d) * sa, s))
    prove sa *% da -% sa *% burnt == sa * (da - burnt)
  }

  if mode is :soft_light and da > 0 {
    squared = quotient(d *% d, da)
    prove squared == nearest(d * d, da) <= d
    prove sa *% squared +% 2 *% s *% (d -% squared) == sa * squared + 2 * s * (d - squared)
  }
}

proof fn divides_as_plain(dividend: u16, divisor: u16) {
  require dividend <= 255 * 255, divisor <= 255
  claim quotient(dividend, divisor)
    == if divisor == 0 { 255 } else { min(255, nearest(dividend, divisor)) }
}

// A pen lands on a spot, and presses there in any way. Its last dab is then its hardest press's, to
// within a quarter of a pixel.
pub fn tap_makes_its_dot(brush: Brush, spot: Point, pressures: [F64], most: Size) -> Bool {
  proved require spot.is_valid() and every pressure in pressures { 0.0 <= pressure <= 1.0 }
  claim result

  var pen = Pen(), dabs = List<Dab>(), hardest = dab_at(spot, brush).circle()
  _ = pen.move_to(spot, brush, edit dabs, most)
  for pressure in pressures {
    invariant pen.last is some(last) and last.x == spot.x and last.y == spot.y
    invariant is_nearly(pen.latest.circle(), hardest)
    invariant if dabs.last() is some(dot) {
      identical(pen.latest, dot)
    } else {
      pen.latest.circle().radius == 0
    }

    point = Point { ..spot, pressure }
    _ = pen.move_to(point, brush, edit dabs, most)
    hardest.radius = max(hardest.radius, dab_at(point, brush).circle().radius)
  }

  is_nearly(dabs.last()?.circle() else Circle { ..hardest, radius: 0 }, hardest)
}

fn is_nearly(dot: Circle, press: Circle) -> Bool {
  dot.x == press.x and dot.y == press.y and 0 <= press.radius - dot.radius < 4
}

// A pen comes from anywhere, and stops on a spot. It then adds a dab only by pressing harder than
// it has there.
pub fn resting_adds_no_ink(
  edit pen: Pen,
  brush: Brush,
  spot: Point,
  pressures: [F64],
  most: Size,
) -> Bool {
  proved require spot.is_valid() and every pressure in pressures { 0.0 <= pressure <= 1.0 }
  claim result

  var dabs = List<Dab>(), hardest = dab_at(spot, brush).circle()
  spec center = hardest
  while not pen.move_to(spot, brush, edit dabs, most) {
    decreases pen.steps_left()
  }

  for pressure in pressures {
    invariant pen.last is some(last) and last.x == spot.x and last.y == spot.y
    invariant hardest.x == center.x and hardest.y == center.y
    invariant not hardest.outgrows(pen.latest.circle())

    point = Point { ..spot, pressure }
    (press, count) = (dab_at(point, brush).circle(), dabs.size)
    proof larger_outgrows_too(press, hardest, pen.latest.circle())
    _ = pen.move_to(point, brush, edit dabs, most)
    if press.radius <= hardest.radius and dabs.size > count { return false }
    hardest.radius = max(hardest.radius, press.radius)
  }

  true
}

proof fn larger_outgrows_too(small: Circle, large: Circle, other: Circle) {
  require small.x == large.x, small.y == large.y
  claim if small.radius <= large.radius and small.outgrows(other) { large.outgrows(other) }
}
