// The shape of a dab that's under three pixels in radius.
//
// The soft edges of a line's dabs build up on each other. That's lost in a broad line, but it can
// double a thin one, by an amount that depends on where it falls. So a thin dab also has a share of
// each pixel, and one pass of the pen covers no more than the largest share. The shares are shaped
// so that those across a line add up to its width, at any slope and offset.

import ./pixel { full, high_product }

// A dab is thin if its radius is under this many pixels.
pub const broad_radius = 3

// A thin dab is measured in 256ths of a pixel, since a sixteenth is much of its width.
pub const fine_subpixels = 256

// A thinner line would have too few levels of ink to be even, so it's drawn at this radius, which
// is 0.07 pixels.
const min_radius = 18

// A sharper line would be lighter where it falls between pixels, so it gets paler instead.
const min_reach = fine_subpixels * 3 / 2

// The radius at which a line stops being pale. A share of depth^3 adds up to 32/35 of the reach.
const solid_radius = (min_reach * 16).ceil_div(35)

// The pen has come from `from_x` and `from_y`, where it made its last thin dab.
pub data Thin { x: i32, y: i32, radius: u16, from_x: i32, from_y: i32 }

pub fn thin_reach(radius: Int) -> Size { max(min_reach, radius + fine_subpixels / 2) }

// The radius within which the share is at its peak. Softness shrinks that, but less and less toward
// the broad radius, so that a soft stroke has no seam there.
pub fn Thin.plateau(self, hardness: u8) -> Size {
  hard = max(0, Int(@radius) - fine_subpixels / 2)
  broad = broad_radius * fine_subpixels
  hard - hard * (255 - Int(hardness)) * (broad - @radius) / (255 * broad)
}

// How a pixel's share grows from the dab's reach to its plateau. It rises to `peak`, along a
// straight line if `sag` is 0, and along a cubic if that's full.
pub type Shares { peak: u16, sag: u16 }

pub fn Shares.new(thin: Thin, hardness: u8) -> Shares {
  radius = max(min_radius, Int(thin.radius))

  // A hairline has no core to soften, so softness takes up to half of its ink.
  peak = Int(full) * radius * (255 + Int(hardness)) / (510 * solid_radius)
  sag = Int(full) * solid_radius.pow(3) / radius.pow(3)
  Shares { peak: u16(min(peak, full)), sag: u16(min(sag, full)) }
}

// `climbed` runs from 0 at the dab's reach to full at its plateau.
pub inline fn Shares.at(self, climbed: u16) -> u16 {
  bend = full - high_product(@sag, full - climbed)
  high_product(high_product(@peak, climbed), high_product(bend, bend))
}
