// Checks and converts the alpha of pixels as callers hold them, with each one's four bytes
// together.

import parallel
import ./pixel { quotient, scale }

// How many bytes a core checks at a time.
const batch = 1 << 18

// Whether no pixel has a color above its alpha.
pub spec fn is_premultiplied(rgba: [u8]) -> Bool {
  every index in 0..rgba.size / 4 { not overflows(rgba, index) }
}

pub spec fn overflows(rgba: [u8], index: Int) -> Bool {
  require 0 <= index < rgba.size / 4

  max(max(rgba[4 * index], rgba[4 * index + 1]), rgba[4 * index + 2]) > rgba[4 * index + 3]
}

// The first pixel that has a color above its alpha. Blending one would overflow.
pub fn find_overflow(rgba: [u8]) -> Size? {
  claim (result is none) == is_premultiplied(rgba)

  batches = List.filled_by(rgba.size.ceil_div(batch), number => batch_at(rgba, number))
  first = parallel.find_where(batches, has_overflow) else {
    // A caller's release has to find this proof afresh, so these steps keep the search short.
    prove every index in 0..rgba.size / 4 { not overflows(rgba, index) } by {
      number = index / (batch / 4)
      prove is_premultiplied(batches[number])

      // This is the same pixel, counted from the start of its batch.
      prove not overflows(batches[number], index - number * (batch / 4))
    }

    return none
  }

  for at in first * batch..rgba.size by 4 {
    if has_overflow(rgba[at..at + 4]) { return at / 4 }
  }

  panic("the batch had such a pixel")
}

fn batch_at(rgba: [u8], number: Int) -> [u8] {
  rgba[number * batch..min(rgba.size, (number + 1) * batch)]
}

// A loop with no early exit is vectorized, and it nearly always finds nothing.
simd fn has_overflow(rgba: [u8]) -> Bool {
  claim result == not is_premultiplied(rgba)

  // Two colors at a time are subtracted from alpha. A ninth bit is borrowed if one is too large.
  var unborrowed: u32 = 0x0100_0100
  for index in 0..rgba.size / 4 {
    invariant (unborrowed & ~0x0100_0100) == 0
    invariant (unborrowed == 0x0100_0100)
      == every earlier in 0..index { not overflows(rgba, earlier) }

    pixel = rgba.load_le32(4 * index)
    green_alpha = (pixel >> 8) & 0x00ff_00ff
    alphas = (pixel >> 24) | (green_alpha & 0x00ff_0000) | 0x0100_0100
    unborrowed &= (alphas -% (pixel & 0x00ff_00ff)) & (alphas -% green_alpha)
  }

  unborrowed != 0x0100_0100
}

pub simd fn premultiply(edit rgba: [u8]) {
  for index in 0..rgba.size / 4 {
    at = 4 * index
    for channel in 0..3 {
      rgba[at + channel] = u8.wrap(scale(rgba[at + channel], rgba[at + 3]))
    }
  }
}

// A transparent pixel has no color to recover, and stays black.
pub simd fn unpremultiply(edit rgba: [u8]) {
  for index in 0..rgba.size / 4 {
    at = 4 * index
    divisor = max(u16(rgba[at + 3]), 1)
    for channel in 0..3 {
      rgba[at + channel] = u8.wrap(quotient(u16(rgba[at + channel]) * 255, divisor))
    }
  }
}
