// The arithmetic of one channel of one pixel.
//
// Channels have 8 bits and premultiplied alpha, so a color channel is never more than its alpha.
// That keeps every result here within 16 bits, so these functions can be inlined into loops over
// 16-bit vector lanes. They use wrapping operators because a lane has no cheap overflow test, and
// because a vector computes both sides of an `if`.

// How a layer's colors combine with those beneath it.
pub type Mode =
  | normal
  | multiply
  | screen
  | overlay
  | darken
  | lighten
  | color_dodge
  | color_burn
  | hard_light
  | soft_light
  | difference
  | add

// The whole, as a 16-bit fraction.
pub const full: u16 = 65_535

// The top half of a product, which is one vector instruction.
pub inline fn high_product(a: u16, b: u16) -> u16 { u16((u32(a) * u32(b)) >> 16) }

// Divides by 255, and rounds to the nearest.
pub inline fn div255(n: u16) -> u16 {
  claim if n <= 255 * 255 { result == (n + 127) / 255 }

  high_product(n +% 128, 257)
}

// Multiplies a channel by `strength` / 255.
pub inline fn scale(value: u16, strength: u16) -> u16 {
  claim if value == 0 or strength == 0 { result == 0 }
  claim if strength == 255 and value <= 255 { result == value }

  div255(value *% strength)
}

// For each opacity, a factor with which `scale_by` gives just what `scale` does.
pub const factors: [i16; 256] = find_factors()

// The top half of a rounded product, which is one vector instruction where `scale` is three.
pub inline fn scale_by(value: u16, factor: i16) -> u16 {
  u16.wrap((i32(i16.wrap(value)) * i32(factor) + 16_384) >> 15)
}

// The build tries every factor on every value, which proves this.
pub proof fn factor_scales_exactly(value: u16, opacity: u8) {
  require value <= 255
  claim scale_by(value, factors[opacity]) == scale(value, opacity)

  prove are_factors_exact
}

const are_factors_exact: Bool = are_exact(factors)

fn are_exact(found: [i16; 256]) -> Bool {
  every opacity in 0..256, value in 0..256 {
    scale_by(u16(value), found[opacity]) == scale(u16(value), u16(opacity))
  }
}

// Each is the least that doesn't round any value too low.
fn find_factors() -> [i16; 256] {
  var found = [i16(0); 256]
  for opacity in 0..256 {
    for value in 1..256 {
      least = (Int(scale(u16(value), u16(opacity))) * 32_768 - 16_384).ceil_div(value)
      found[opacity] = max(found[opacity], i16(least))
    }
  }

  found
}

// Moves a channel `amount` / 255 of the way to another.
pub inline fn mix(from: u16, to: u16, amount: u16) -> u16 {
  claim if from <= 255 and amount == 0 { result == from }
  claim if to <= 255 and amount == 255 { result == to }

  div255(from *% (255 -% amount) +% to *% amount)
}

// Divides and rounds to the nearest, up to a quotient of 255. Vectors can't divide integers, so
// this is long division.
pub inline fn quotient(dividend: u16, divisor: u16) -> u16 {
  claim if 0 < divisor <= 255 and dividend <= 255 * 255 {
    result <= 255
      and result * divisor <= dividend + divisor / 2
      and (result == 255 or dividend + divisor / 2 < (result + 1) * divisor)
  }

  // The quotient's bits are shifted into the bottom of the remainder. A subtraction that doesn't
  // fit wraps around, so that `min` passes over it.
  (rounded, part) = (dividend +% (divisor >> 1), divisor <<% 7)
  var rest = min(rounded, rounded -% part)
  first = if rounded >= part { u16(128) } else { u16(0) }
  spec start = Int(rest)
  spec is_usual = 0 < divisor <= 255 and dividend <= 255 * 255 and rounded < 256 * divisor
  for step in 0..7 {
    invariant if is_usual {
      rest < part and rest + rest % (1 << step) * (part - 1) == start * (1 << step)
    }

    doubled = rest +% rest
    rest = min(doubled, doubled -% (part -% 1))
  }

  if (rounded >> 8) >= divisor { 255 } else { first | (rest & 127) }
}

// In the rest of this file, s is a channel of the source, which is on top, and sa is its alpha.
// d and da are those of the destination, which is beneath.

inline fn hard_light(s: u16, sa: u16, d: u16, da: u16, is_dark: Bool) -> u16 {
  if is_dark { 2 *% s *% d } else { sa *% da -% 2 *% (sa -% s) *% (da -% d) }
}

inline fn dodge(s: u16, sa: u16, d: u16, da: u16) -> u16 {
  claim if sa <= 255 and da <= 255 { result <= sa * da }

  brightened = min(da, quotient(d *% sa, sa -% s))
  if d == 0 { 0 } else { sa *% brightened }
}

// Pegtop's formula, which unlike the W3C's needs no square root.
inline fn soft_light(s: u16, sa: u16, d: u16, da: u16) -> u16 {
  claim if s <= sa <= 255 and d <= da <= 255 { result <= sa * da }

  squared = min(d, quotient(d *% d, da))

  // The brightest result can't pass white, because (da - d)^2 isn't negative.
  prove if d <= da <= 255 { d * d >= (2 * d - da) * da }
  prove if d <= da <= 255 { 2 * d - squared <= da }
  softened(s, sa, d, squared)
}

// `squared` is d * d / da.
inline fn softened(s: u16, sa: u16, d: u16, squared: u16) -> u16 {
  sa *% squared +% 2 *% s *% (d -% squared)
}

// The color where both pixels are present, from 0 for black to sa * da for white.
pub inline fn overlap(mode: Mode, s: u16, sa: u16, d: u16, da: u16) -> u16 {
  claim if s <= sa <= 255 and d <= da <= 255 { result <= sa * da }

  match mode {
    :normal => s *% da
    :multiply => s *% d
    :screen => s *% da +% d *% (sa -% s)
    :overlay => hard_light(s, sa, d, da, d +% d <= da)
    :darken => min(s *% da, d *% sa)
    :lighten => max(s *% da, d *% sa)
    :color_dodge => dodge(s, sa, d, da)
    :color_burn => sa *% da -% dodge(sa -% s, sa, da -% d, da)
    :hard_light => hard_light(s, sa, d, da, s +% s <= sa)
    :soft_light => soft_light(s, sa, d, da)
    :difference => max(s *% da, d *% sa) -% min(s *% da, d *% sa)
    :add => s *% da +% min(d *% sa, (sa -% s) *% da)
  }
}

// Lays a source over a destination. It gives a color in the normal mode, and the alpha in all.
pub inline fn over(s: u16, sa: u16, d: u16) -> u16 { s +% scale(d, 255 -% sa) }

// Blends one color channel.
pub inline fn blend(mode: Mode, s: u16, sa: u16, d: u16, da: u16) -> u16 {
  // A color never overflows its alpha.
  claim if s <= sa <= 255 and d <= da <= 255 { result <= over(sa, sa, da) <= 255 }

  // A transparent pixel changes nothing.
  claim if s == 0 and sa == 0 and d <= da <= 255 { result == d }

  // The compositor skips work by these two: a pixel over nothing is itself, and an opaque pixel in
  // the normal mode hides what's beneath it.
  claim if d == 0 and da == 0 and s <= sa <= 255 { result == s }
  claim if mode is :normal and sa == 255 { result == s }

  if mode is :normal { return over(s, sa, d) }
  div255(s *% (255 -% da) +% d *% (255 -% sa) +% overlap(mode, s, sa, d, da))
}

// What `blend` gives when the destination is opaque, as it is wherever there's paper beneath.
pub inline fn blend_on_opaque(mode: Mode, s: u16, sa: u16, d: u16) -> u16 {
  claim if s <= sa <= 255 and d <= 255 { result == blend(mode, s, sa, d, 255) }

  // Soft light needs no long division here.
  prove if d <= 255 { quotient(d *% d, 255) == scale(d, d) <= d }
  match mode {
    :normal => over(s, sa, d)
    :multiply => scale(d, 255 -% sa +% s)
    :screen => over(s, s, d)
    :darken => min(d, over(s, sa, d))
    :lighten => max(d, over(s, sa, d))
    :add => min(s +% d, over(sa, sa, d))
    :soft_light => div255(d *% (255 -% sa) +% softened(s, sa, d, scale(d, d)))
    :overlay | :color_dodge | :color_burn | :hard_light | :difference => blend(mode, s, sa, d, 255)
  }
}

// Blends one color channel of a clipped layer. That's `blend` without the part of the source that
// lies over transparency, so the alpha stays `da`.
pub inline fn blend_atop(mode: Mode, s: u16, sa: u16, d: u16, da: u16) -> u16 {
  claim if s <= sa <= 255 and d <= da <= 255 { result <= da }
  claim if s == 0 and sa == 0 and d <= da <= 255 { result == d }

  // The compositor uses its code for an opaque backdrop whether a layer is clipped or not.
  claim if s <= sa <= 255 and d <= 255 and da == 255 { result == blend(mode, s, sa, d, da) }

  div255(d *% (255 -% sa) +% overlap(mode, s, sa, d, da))
}

// A brush keeps a color within its alpha.
pub proof fn mix_keeps_premultiplied(color: u8, alpha: u8, ink: u8, ink_alpha: u8, amount: u8) {
  require color <= alpha, ink <= ink_alpha

  claim mix(color, ink, amount) <= mix(alpha, ink_alpha, amount) <= 255
}
