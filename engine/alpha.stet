// Checks and converts the alpha of pixels as callers hold them, with each one's four bytes
// together.

import ./pixel { quotient, scale }

// The first pixel that has a color above its alpha. Blending one would overflow.
pub simd fn find_overflow(rgba: [u8]) -> Size? {
  // A loop with no early exit is vectorized, and it nearly always finds nothing.
  var worst: u8 = 0
  for index in 0..rgba.size / 4 { worst |= overflow_at(rgba, index) }
  if worst == 0 { return none }
  for index in 0..rgba.size / 4 {
    if overflow_at(rgba, index) != 0 { return index }
  }

  none
}

inline fn overflow_at(rgba: [u8], index: Size) -> u8 {
  require 4 * index + 4 <= rgba.size

  at = 4 * index
  max(max(rgba[at], rgba[at + 1]), rgba[at + 2]).saturating_sub(rgba[at + 3])
}

pub simd fn premultiply(edit rgba: [u8]) {
  for index in 0..rgba.size / 4 {
    at = 4 * index
    for channel in 0..3 {
      rgba[at + channel] = u8.wrap(scale(rgba[at + channel], rgba[at + 3]))
    }
  }
}

// A transparent pixel has no color to recover, and stays black.
pub simd fn unpremultiply(edit rgba: [u8]) {
  for index in 0..rgba.size / 4 {
    at = 4 * index
    divisor = max(u16(rgba[at + 3]), 1)
    for channel in 0..3 {
      rgba[at + channel] = u8.wrap(quotient(u16(rgba[at + channel]) * 255, divisor))
    }
  }
}
