// Blends a pile of tiles, a block at a time. A block stays in registers from the bottom of the pile
// to the top.

import masks
import ./block { Vector, lanes, narrow, vector, widen }
import ./geometry { tile_side }
import ./pixel { Mode, blend, blend_on_opaque, factors, over, scale, scale_by }
import ./tile { Blocks, Place, Tile, bit, left_of, places_in, top_of }

// A tile is seldom in the cache, and the processor's own prefetching is slow to start on each one.
const blocks_ahead = 4

// A tile of a pile, whose `blocks` are blended after they're scaled by the opacity and the mask.
// They all have to be painted, in the mask too.
pub data Source { tile: read Tile<4>, blocks: Blocks, mode: Mode, opacity: u8, mask: read Tile<1>? }

// The channels of each half of a block, widened.
type Pixels = [[Vector; 4]; 2]

// Blends a pile, from the bottom up, and puts the result in those blocks of `target`.
pub simd fn blend_into_tile(pile: [Source], blocks: Blocks, edit target: Tile<4>) {
  target.reserve(blocks)
  each_blended(pile, blocks, (place, pixels) => {
    var packed = [[u16(0); lanes]; 4]
    for channel in 0..4 {
      packed[channel] = narrow(pixels[0][channel], pixels[1][channel])
    }

    target.put(place, packed)
  })
}

// The same, for a tile's pixels as callers read them.
pub simd fn blend_into_image(pile: [Source], blocks: Blocks, edit rgba: [u8]) {
  require rgba.size == 4 * tile_side * tile_side

  each_blended(pile, blocks, (place, pixels) => {
    at = 4 * (top_of(place) * tile_side + left_of(place))
    for half in 0..2 {
      block.store_half(pixels[half], half, edit rgba[at..], 4 * tile_side)
    }
  })
}

inline fn each_blended(pile: [Source], blocks: Blocks, visit: fn(Place, Pixels)) {
  var unfetched = blocks
  for _ in 0..blocks_ahead {
    if unfetched == 0 { break }
    for source in pile { source.prefetch(masks.first_set_bit(unfetched)) }
    unfetched = masks.clear_first_set_bit(unfetched)
  }

  for place in places_in(blocks) {
    ahead = if unfetched == 0 { place } else { masks.first_set_bit(unfetched) }
    unfetched &= unfetched -% 1
    visit(place, blend_block(pile, place, ahead))
  }
}

inline fn Source.prefetch(self, place: Place) {
  @tile.prefetch(place)
  if @mask is some(mask) { mask.prefetch(place) }
}

inline fn blend_block(pile: [Source], place: Place, ahead: Place) -> Pixels {
  var below = [[[u16(0); lanes]; 4]; 2], is_empty = true, is_opaque = false
  for source in pile {
    source.prefetch(ahead)
    if (source.blocks & bit(place)) == 0 { continue }
    top = source.scaled_block(place)
    if is_opaque {
      below = blend_in_any_mode(below, top, source.mode, on_opaque: true)
      continue
    }

    below = if is_empty {
      top
    } else {
      blend_in_any_mode(below, top, source.mode, on_opaque: false)
    }

    is_empty = false
    is_opaque = masks.bitmask_x32(k => (below[0][3][k] & below[1][3][k]) != 255) == 0
  }

  below
}

inline fn Source.scaled_block(self, place: Place) -> Pixels {
  packed = @tile.painted_block(place)
  var top = [[[u16(0); lanes]; 4]; 2]
  for half in 0..2 {
    for channel in 0..4 { top[half][channel] = widen(packed[channel], half) }
  }

  if @mask is some(mask) and (mask.opaque & bit(place)) == 0 {
    for half in 0..2 {
      shown = widen(mask.painted_block(place)[0], half)
      strength = vector(k => scale(shown[k], @opacity))
      for channel in 0..4 {
        top[half][channel] = vector(k => scale(top[half][channel][k], strength[k]))
      }
    }
  } else if @opacity < 255 {
    factor = factors[@opacity]
    for half in 0..2 {
      for channel in 0..4 {
        top[half][channel] = vector(k => scale_by(top[half][channel][k], factor))
      }
    }
  }

  top
}

// Naming each mode gives it its own vector code, with no test of the mode in a lane.
inline fn blend_in_any_mode(below: Pixels, top: Pixels, mode: Mode, on_opaque: Bool) -> Pixels {
  match mode {
    :normal => blend_pixels(below, top, :normal, on_opaque)
    :multiply => blend_pixels(below, top, :multiply, on_opaque)
    :screen => blend_pixels(below, top, :screen, on_opaque)
    :overlay => blend_pixels(below, top, :overlay, on_opaque)
    :darken => blend_pixels(below, top, :darken, on_opaque)
    :lighten => blend_pixels(below, top, :lighten, on_opaque)
    :color_dodge => blend_pixels(below, top, :color_dodge, on_opaque)
    :color_burn => blend_pixels(below, top, :color_burn, on_opaque)
    :hard_light => blend_pixels(below, top, :hard_light, on_opaque)
    :soft_light => blend_pixels(below, top, :soft_light, on_opaque)
    :difference => blend_pixels(below, top, :difference, on_opaque)
    :add => blend_pixels(below, top, :add, on_opaque)
  }
}

inline fn blend_pixels(below: Pixels, top: Pixels, mode: Mode, on_opaque: Bool) -> Pixels {
  var blended = copy below
  for half in 0..2 {
    (s, d) = (top[half], below[half])
    for channel in 0..3 {
      blended[half][channel] = vector(k => {
        if on_opaque {
          return blend_on_opaque(mode, s[channel][k], s[3][k], d[channel][k])
        }

        blend(mode, s[channel][k], s[3][k], d[channel][k], d[3][k])
      })
    }

    if not on_opaque {
      blended[half][3] = vector(k => over(s[3][k], s[3][k], d[3][k]))
    }
  }

  blended
}
