// Laws that tie the engine to the plain version in tests/.

import ./engine/color { Color, strength_of }
import ./engine/pixel { Mode, blend, over, quotient, scale }
import ./tests/plain_pixel { Pixel, mixed, nearest }

spec fn color_of(pixel: Pixel) -> Color {
  Color { red: pixel[0], green: pixel[1], blue: pixel[2], alpha: pixel[3] }
}

// The engine blends a pixel just as the plain version does, in any mode, at any opacity and mask.
pub proof fn blends_as_plain(below: Pixel, top: Pixel, mode: Mode, opacity: u8, mask: u8) {
  require color_of(below).is_premultiplied(), color_of(top).is_premultiplied()
  claim color_of(plain_pixel.blend(below, top, mode, opacity, mask))
    == color_of(top).scaled(strength_of(opacity, mask)).on(color_of(below), mode)

  scales_as_plain(mask, opacity)
  strength = u8(strength_of(opacity, mask))
  prove every channel in 0..4 {
    scale(top[channel], strength) == nearest(Int(top[channel]) * strength, 255)
  } by {
    scales_as_plain(top[channel], strength)
  }

  scaled = color_of(top).scaled(strength)
  channel_blends_as_plain(mode, scaled.red, scaled.alpha, below[0], below[3])
  channel_blends_as_plain(mode, scaled.green, scaled.alpha, below[1], below[3])
  channel_blends_as_plain(mode, scaled.blue, scaled.alpha, below[2], below[3])
}

proof fn scales_as_plain(value: u8, strength: u8) {
  claim scale(value, strength) == nearest(Int(value) * strength, 255)
}

proof fn channel_blends_as_plain(mode: Mode, s: u16, sa: u16, d: u16, da: u16) {
  require s <= sa <= 255, d <= da <= 255
  claim blend(mode, s, sa, d, da)
    == nearest(s * (255 - da) + d * (255 - sa) + mixed(mode, s, sa, d, da), 255)

  claim over(sa, sa, da) == nearest(255 * (sa + da) - sa * da, 255)

  overlaps_as_plain(mode, s, sa, d, da)
}

proof fn overlaps_as_plain(mode: Mode, s: u16, sa: u16, d: u16, da: u16) {
  require s <= sa <= 255, d <= da <= 255
  claim pixel.overlap(mode, s, sa, d, da) == mixed(mode, s, sa, d, da) by { cases mode }

  divides_as_plain(d *% sa, sa -% s)
  divides_as_plain((da -% d) *% sa, s)
  prove (da -% d) *% sa == (da - d) * sa and d *% d == d * d and sa -% (sa -% s) == s
  if mode is :color_burn and s > 0 {
    burnt = min(da, quotient((da -% d) *% sa, s))
    prove burnt == min(da, nearest((da - d) * sa, s))
    prove sa *% da -% sa *% burnt == sa * (da - burnt)
  }

  if mode is :soft_light and da > 0 {
    squared = quotient(d *% d, da)
    prove squared == nearest(d * d, da) <= d
    prove sa *% squared +% 2 *% s *% (d -% squared) == sa * squared + 2 * s * (d - squared)
  }
}

proof fn divides_as_plain(dividend: u16, divisor: u16) {
  require dividend <= 255 * 255, divisor <= 255
  claim quotient(dividend, divisor)
    == if divisor == 0 { 255 } else { min(255, nearest(dividend, divisor)) }
}
