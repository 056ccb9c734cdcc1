import random

// The textbook formulas, on colors from 0 to 1 that aren't premultiplied.
fn textbook(mode: Mode, top: F64, below: F64) -> F64 {
  match mode {
    :normal => top
    :multiply => top * below
    :screen => top + below - top * below
    :overlay => textbook(:hard_light, below, top)
    :darken => min(top, below)
    :lighten => max(top, below)
    :color_dodge if below == 0.0 => 0.0
    :color_dodge => if top == 1.0 { 1.0 } else { min(1.0, below / (1.0 - top)) }
    :color_burn if below == 1.0 => 1.0
    :color_burn => if top == 0.0 { 0.0 } else { 1.0 - min(1.0, (1.0 - below) / top) }
    :hard_light if top <= 0.5 => 2.0 * top * below
    :hard_light => 1.0 - 2.0 * (1.0 - top) * (1.0 - below)
    :soft_light => (1.0 - 2.0 * top) * below * below + 2.0 * top * below
    :difference => (top - below).abs()
    :add => min(1.0, top + below)
  }
}

fn check_channel(mode: Mode, s: u16, sa: u16, d: u16, da: u16) {
  (top_alpha, below_alpha) = (F64(sa) / 255.0, F64(da) / 255.0)
  both = if sa == 0 or da == 0 { 0.0 } else { textbook(mode, F64(s) / F64(sa), F64(d) / F64(da)) }
  exact = F64(s) * (1.0 - below_alpha)
    + F64(d) * (1.0 - top_alpha)
    + 255.0 * top_alpha * below_alpha * both

  // The modes that divide round twice, and the others once.
  roundings = if mode is :color_dodge | :color_burn | :soft_light { 2.0 } else { 1.0 }
  expect (F64(blend(mode, s, sa, d, da)) - exact).abs() <= 0.5 * roundings
  expect blend(mode, s, sa, d, da) <= over(sa, sa, da)

  // A clipped layer leaves out the part that lies over transparency.
  clipped = exact - F64(s) * (1.0 - below_alpha)
  expect (F64(blend_atop(mode, s, sa, d, da)) - clipped).abs() <= 0.5 * roundings
  expect blend_atop(mode, s, sa, d, da) <= da
  if da == 255 {
    expect blend_on_opaque(mode, s, sa, d) == blend(mode, s, sa, d, da)
  }
}

test "each mode rounds its textbook formula, on all opaque colors" {
  mode = each(Mode.all)
  for s in 0..=255 {
    for d in 0..=255 { check_channel(mode, u16(s), 255, u16(d), 255) }
  }
}

test "each mode rounds its textbook formula, at any alpha" (seed: u32) {
  var rng = random.new(seed)
  for _ in 0..50 {
    (sa, da) = (rng.below(256), rng.below(256))
    for s in [0, sa / 2, sa, rng.below(sa + 1)] {
      for d in [0, da / 2, da, rng.below(da + 1)] {
        for mode in Mode.all { check_channel(mode, u16(s), u16(sa), u16(d), u16(da)) }
      }
    }
  }
}

test "each opacity's factor scales every value as the opacity does" {
  for opacity in 0..=255 {
    for value in 0..=255 {
      expect scale_by(u16(value), factors[opacity]) == scale(u16(value), u16(opacity))
    }
  }
}
