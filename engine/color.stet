// Whole pixels, for claims. The vector code is proved to give these, and proved.stet proves that
// they're what the plain version gives.

import ./pixel { Mode, blend, blend_atop, over, scale }

pub data Color { red: u16, green: u16, blue: u16, alpha: u16 }

pub const clear = Color { red: 0, green: 0, blue: 0, alpha: 0 }

pub spec fn Color.is_premultiplied(self) -> Bool {
  @red <= @alpha and @green <= @alpha and @blue <= @alpha and @alpha <= 255
}

// Each color is scaled by the alpha, so this is 255 minus the color that's seen.
pub spec fn Color.inverted(self) -> Color {
  if not @is_premultiplied() { return self }
  Color { red: @alpha - @red, green: @alpha - @green, blue: @alpha - @blue, alpha: @alpha }
}

// How much of a layer's pixel shows, given its opacity and its mask's level there.
pub spec fn strength_of(opacity: u8, level: u16) -> u16 {
  opaque

  claim if level <= 255 { result <= 255 }
  claim if opacity == 0 or level == 0 { result == 0 }
  claim if level == 255 { result == opacity }

  scale(level, opacity)
}

pub spec fn Color.scaled(self, strength: u16) -> Color {
  opaque

  claim if @is_premultiplied() and strength <= 255 { result.is_premultiplied() }
  claim if @is_premultiplied() and strength == 255 { result == self }
  claim if self == clear or strength == 0 { result == clear }

  Color {
    red: scale(@red, strength),
    green: scale(@green, strength),
    blue: scale(@blue, strength),
    alpha: scale(@alpha, strength),
  }
}

pub spec fn Color.on(self, below: Color, mode: Mode) -> Color {
  opaque

  claim result.alpha == over(@alpha, @alpha, below.alpha)
  claim if @is_premultiplied() and below.is_premultiplied() {
    result.is_premultiplied()
      and (if self == clear { result == below })
      and (if below == clear or (mode is :normal and @alpha == 255) { result == self })
      and (if below.alpha == 255 { result.alpha == 255 })
  }

  Color {
    red: blend(mode, @red, @alpha, below.red, below.alpha),
    green: blend(mode, @green, @alpha, below.green, below.alpha),
    blue: blend(mode, @blue, @alpha, below.blue, below.alpha),
    alpha: over(@alpha, @alpha, below.alpha),
  }
}

// The same, for a layer that's clipped to what's below.
pub spec fn Color.atop(self, below: Color, mode: Mode) -> Color {
  opaque

  claim result.alpha == below.alpha
  claim if @is_premultiplied() and below.is_premultiplied() {
    result.is_premultiplied()
      and (if self == clear or below == clear { result == below })
      and (if below.alpha == 255 { result == @on(below, mode) })
  }

  Color {
    red: blend_atop(mode, @red, @alpha, below.red, below.alpha),
    green: blend_atop(mode, @green, @alpha, below.green, below.alpha),
    blue: blend_atop(mode, @blue, @alpha, below.blue, below.alpha),
    alpha: below.alpha,
  }
}
