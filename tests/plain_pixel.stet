// The plain version of blending: one pixel, in ordinary integers, with the package's rounding.

import layers { Mode }

// Red, green, blue and alpha, premultiplied.
pub type Pixel = [u8; 4]

pub const clear: Pixel = [0, 0, 0, 0]

// Divides and rounds to the nearest, with halves going up.
pub fn nearest(dividend: Int, divisor: Int) -> Int { (2 * dividend + divisor) / (2 * divisor) }

fn hard_light(s: Int, sa: Int, d: Int, da: Int) -> Int {
  if 2 * s <= sa { 2 * s * d } else { sa * da - 2 * (sa - s) * (da - d) }
}

// The textbook formula of each mode, with s / sa on top of d / da, multiplied through by sa * da.
pub fn mixed(mode: Mode, s: Int, sa: Int, d: Int, da: Int) -> Int {
  match mode {
    :normal => s * da
    :multiply => s * d
    :screen => sa * da - (sa - s) * (da - d)
    :overlay => hard_light(d, da, s, sa)
    :darken => min(s * da, d * sa)
    :lighten => max(s * da, d * sa)
    :color_dodge if d == 0 => 0
    :color_dodge if s == sa => sa * da
    :color_dodge => sa * min(da, nearest(d * sa, sa - s))
    :color_burn if d == da => sa * da
    :color_burn if s == 0 => 0
    :color_burn => sa * max(0, da - nearest((da - d) * sa, s))
    :hard_light => hard_light(s, sa, d, da)
    :soft_light if da == 0 => 0
    :soft_light => (sa - 2 * s) * nearest(d * d, da) + 2 * s * d
    :difference => (s * da - d * sa).abs()
    :add => min(sa * da, s * da + d * sa)
  }
}

// Blends `top` onto `below`. `mask` is 255 for a layer that has none.
pub fn blend(below: Pixel, top: Pixel, mode: Mode, opacity: u8, mask: u8) -> Pixel {
  strength = nearest(Int(opacity) * mask, 255)
  (sa, da) = (nearest(top[3] * strength, 255), Int(below[3]))
  var result = clear
  for channel in 0..3 {
    (s, d) = (nearest(top[channel] * strength, 255), Int(below[channel]))
    result[channel] = u8(nearest(s * (255 - da) + d * (255 - sa) + mixed(mode, s, sa, d, da), 255))
  }

  result[3] = u8(nearest(255 * (sa + da) - sa * da, 255))
  result
}

// Blends a clipped layer's pixel onto its base's. The part that lies over transparency is left out,
// and the base's alpha is kept.
pub fn blend_clipped(base: Pixel, top: Pixel, mode: Mode, opacity: u8, mask: u8) -> Pixel {
  strength = nearest(Int(opacity) * mask, 255)
  (sa, da) = (nearest(top[3] * strength, 255), Int(base[3]))
  var result = base
  for channel in 0..3 {
    (s, d) = (nearest(top[channel] * strength, 255), Int(base[channel]))
    result[channel] = u8(nearest(d * (255 - sa) + mixed(mode, s, sa, d, da), 255))
  }

  result
}
