// Blends a pile of tiles, a block at a time. A block stays in registers from the bottom of the pile
// to the top.

import masks
import ./color { Color, clear, strength_of }
import ./block { Half, Lane, Vector, lanes, narrow, vector, widen }
import ./geometry { tile_side }
import ./pixel { Mode, blend, blend_atop, blend_on_opaque, factors, over, scale, scale_by }
import ./tile {
  Blocks, Place, Spot, Tile, all_blocks, bit, color_in, level_in, left_of, places_in, top_of,
}

// A tile is seldom in the cache, and the processor's own prefetching is slow to start on each one.
const blocks_ahead = 4

// A tile of a pile, whose `blocks` are blended after they're scaled by the opacity and the mask.
// If it's clipped, it only shows on what's beneath it in the pile.
pub type Source {
  tile: read Tile<4>,
  blocks: Blocks,
  pub readonly mode: Mode,
  opacity: u8,
  mask: read Tile<1>?,
  pub readonly is_clipped: Bool,
}
  claim every place: Place {
    if has_bit(@blocks, place) {
      has_bit(@tile.painted, place) and if @mask is some(mask) { has_bit(mask.painted, place) }
    }
  }

// Leaves out any blocks that are transparent or masked.
pub inline fn Source.new(
  tile: Tile<4>,
  blocks: Blocks,
  mode: Mode,
  opacity: u8,
  mask: read Tile<1>?,
  is_clipped: Bool = false,
) -> Source {
  claim result.mode == mode and result.is_clipped == is_clipped
  claim every spot: Spot {
    result.color(spot)
      == if has_bit(blocks, spot.place) {
        color_in(tile, spot).scaled(strength_at(opacity, mask, spot))
      } else {
        clear
      }
  }

  Source {
    tile,
    blocks: blocks & tile.painted & (mask?.painted else all_blocks),
    mode,
    opacity,
    mask,
    is_clipped,
  }
}

pub spec fn strength_at(opacity: u8, mask: read Tile<1>?, spot: Spot) -> u16 {
  strength_of(opacity, if mask is some(levels) { level_in(levels, spot) } else { 255 })
}

pub spec fn Source.color(self, spot: Spot) -> Color {
  if not has_bit(@blocks, spot.place) { return clear }
  color_in(@tile, spot).scaled(strength_at(@opacity, @mask, spot))
}

// One pixel of a pile, blended from the bottom up.
pub spec fn color_of(pile: [Source], spot: Spot) -> Color {
  claim result.is_premultiplied()

  top = pile.last() else return clear
  (own, below) = (top.color(spot), color_of(pile[..pile.size - 1], spot))
  if top.is_clipped { own.atop(below, top.mode) } else { own.on(below, top.mode) }
}

// Clipped tiles never add to a pile's alpha, or take from it.
pub proof fn clipping_keeps_alpha(pile: [Source], spot: Spot) {
  claim color_of(pile, spot).alpha
    == color_of(pile.filter(source => not source.is_clipped), spot).alpha

  if not pile.is_empty() { clipping_keeps_alpha(pile[..pile.size - 1], spot) }
}

// One pixel of a tile, as callers read it.
pub spec fn color_in_image(rgba: [u8], spot: Spot) -> Color {
  opaque

  if rgba.size < 4 * tile_side * tile_side { return clear }
  at = 4 * (spot.y() * tile_side + spot.x())
  Color { red: rgba[at], green: rgba[at + 1], blue: rgba[at + 2], alpha: rgba[at + 3] }
}

// The channels of each half of a block, widened.
type Pixels = [[Vector; 4]; 2]

spec fn color_at(pixels: Pixels, half: Half, k: Lane) -> Color {
  channels = pixels[half]
  Color { red: channels[0][k], green: channels[1][k], blue: channels[2][k], alpha: channels[3][k] }
}

// Blends a pile, from the bottom up, and puts the result in those blocks of `target`.
pub simd fn blend_into_tile(pile: [Source], blocks: Blocks, edit target: Tile<4>) {
  claim every spot: Spot {
    color_in(target, spot)
      == if has_bit(blocks, spot.place) { color_of(pile, spot) } else { color_in(old target, spot) }
  }

  target.reserve(blocks)
  var lookahead = Lookahead(pile, blocks)
  for place in places_in(blocks) {
    invariant every later: Place {
      if has_bit(_rest.left, later) { has_bit(blocks, later) }
    }

    invariant every spot: Spot {
      is_done = has_bit(blocks, spot.place) and not has_bit(_rest.left, spot.place)
      color_in(target, spot)
        == if is_done { color_of(pile, spot) } else { color_in(old target, spot) }
    }

    target.put(place, pack(blend_block(pile, place, lookahead.next(place))))
  }
}

inline fn pack(pixels: Pixels) -> block.Block<4> {
  proved require every half: Half, k: Lane { color_at(pixels, half, k).is_premultiplied() }
  claim block.is_premultiplied(result)
  claim every half: Half, k: Lane {
    block.color_at(tile.as_stored(result), half, k) == color_at(pixels, half, k)
  }

  var packed = [[u16(0); lanes]; 4]
  for channel in 0..4 {
    packed[channel] = narrow(pixels[0][channel], pixels[1][channel])
  }

  prove every half: Half, k: Lane {
    block.color_at(packed, half, k) == color_at(pixels, half, k)
  } by {
    cases half
  }

  prove every channel in 0..4, half: Half, k: Lane {
    block.level_at(packed[channel], half, k) <= block.level_at(packed[3], half, k)
  } by {
    prove block.color_at(packed, half, k).is_premultiplied()
    cases channel
  }

  packed
}

// The same, for a tile's pixels as callers read them.
pub simd fn blend_into_image(pile: [Source], blocks: Blocks, edit rgba: [u8]) {
  require rgba.size == 4 * tile_side * tile_side
  claim every spot: Spot {
    color_in_image(rgba, spot)
      == if has_bit(blocks, spot.place) {
        color_of(pile, spot)
      } else {
        color_in_image(old rgba, spot)
      }
  }

  var lookahead = Lookahead(pile, blocks)
  for place in places_in(blocks) {
    invariant every later: Place {
      if has_bit(_rest.left, later) { has_bit(blocks, later) }
    }

    invariant every spot: Spot {
      is_done = has_bit(blocks, spot.place) and not has_bit(_rest.left, spot.place)
      color_in_image(rgba, spot)
        == if is_done { color_of(pile, spot) } else { color_in_image(old rgba, spot) }
    }

    pixels = blend_block(pile, place, lookahead.next(place))
    for half in 0..2 { store_half(pixels, place, half, edit rgba) }
  }
}

inline fn store_half(pixels: Pixels, place: Place, half: Half, edit rgba: [u8]) {
  require rgba.size == 4 * tile_side * tile_side
  proved require every k: Lane { color_at(pixels, half, k).is_premultiplied() }
  claim every spot: Spot {
    color_in_image(rgba, spot)
      == if spot.place == place and spot.half == half {
        color_at(pixels, half, spot.lane)
      } else {
        color_in_image(old rgba, spot)
      }
  }

  at = 4 * (top_of(place) * tile_side + left_of(place))
  block.store_half(pixels[half], half, edit rgba[at..], 4 * tile_side)
}

// The blocks that a loop over a pile hasn't yet begun to fetch.
type Lookahead { unfetched: Blocks }

inline fn Lookahead.new(pile: [Source], blocks: Blocks) -> Lookahead {
  var unfetched = blocks
  for _ in 0..blocks_ahead {
    if unfetched == 0 { break }
    for source in pile { source.prefetch(masks.first_set_bit(unfetched)) }
    unfetched = masks.clear_first_set_bit(unfetched)
  }

  Lookahead { unfetched }
}

// The block to fetch while the one at `place` is blended.
inline fn Lookahead.next(edit self, place: Place) -> Place {
  ahead = if @unfetched == 0 { place } else { masks.first_set_bit(@unfetched) }
  @unfetched &= @unfetched -% 1
  ahead
}

inline fn Source.prefetch(self, place: Place) {
  @tile.prefetch(place)
  if @mask is some(mask) { mask.prefetch(place) }
}

inline fn blend_block(pile: [Source], place: Place, ahead: Place) -> Pixels {
  claim every half: Half, lane: Lane {
    color_at(result, half, lane) == color_of(pile, Spot { place, half, lane })
  }

  var below = [[[u16(0); lanes]; 4]; 2], is_empty = true, is_opaque = false
  for at, source in pile {
    invariant every half: Half, lane: Lane {
      color_at(below, half, lane) == color_of(pile[..at], Spot { place, half, lane })
    }

    invariant if is_empty {
      every half: Half, k: Lane { color_at(below, half, k) == clear }
    }

    invariant if is_opaque {
      not is_empty and every half: Half, k: Lane { color_at(below, half, k).alpha == 255 }
    }

    source.prefetch(ahead)
    if (source.blocks & bit(place)) == 0 { continue }
    top = source.scaled_block(place)
    if is_opaque {
      below = blend_in_any_mode(below, top, source.mode, :on_opaque)
      continue
    }

    if source.is_clipped {
      below = blend_in_any_mode(below, top, source.mode, :atop)
      continue
    }

    below = if is_empty { top } else { blend_in_any_mode(below, top, source.mode, :on_anything) }

    is_empty = false
    is_opaque = masks.bitmask_x32(k => (below[0][3][k] & below[1][3][k]) != 255) == 0
  }

  below
}

inline fn Source.scaled_block(self, place: Place) -> Pixels {
  proved require has_bit(@blocks, place)
  claim every half: Half, lane: Lane {
    color_at(result, half, lane) == @color(Spot { place, half, lane })
  }

  packed = @tile.painted_block(place)
  var top = [[[u16(0); lanes]; 4]; 2]
  for half in 0..2 {
    for channel in 0..4 { top[half][channel] = widen(packed[channel], half) }
  }

  prove every half: Half, lane: Lane {
    color_at(top, half, lane) == color_in(@tile, Spot { place, half, lane })
  }

  if @mask is some(mask) and (mask.opaque & bit(place)) == 0 {
    prove every half: Half, lane: Lane {
      block.level_at(mask.painted_block(place)[0], half, lane)
        == level_in(mask, Spot { place, half, lane })
    }

    masked(top, mask.painted_block(place)[0], @opacity)
  } else if @opacity < 255 {
    faded(top, @opacity)
  } else {
    top
  }
}

inline fn masked(pixels: Pixels, levels: Vector, opacity: u8) -> Pixels {
  claim every half: Half, k: Lane {
    color_at(result, half, k)
      == color_at(pixels, half, k).scaled(strength_of(opacity, block.level_at(levels, half, k)))
  }

  var scaled = copy pixels
  for half in 0..2 {
    shown = widen(levels, half)
    strength = vector(k => scale(shown[k], opacity))
    for channel in 0..4 {
      scaled[half][channel] = vector(k => scale(pixels[half][channel][k], strength[k]))
    }
  }

  scaled
}

inline fn faded(pixels: Pixels, opacity: u8) -> Pixels {
  proved require every half: Half, k: Lane { color_at(pixels, half, k).is_premultiplied() }
  claim every half: Half, k: Lane {
    color_at(result, half, k) == color_at(pixels, half, k).scaled(opacity)
  }

  factor = factors[opacity]
  prove every value: u16 {
    if value <= 255 { scale_by(value, factor) == scale(value, opacity) }
  } by {
    if value <= 255 { pixel.factor_scales_exactly(value, opacity) }
  }

  var scaled = copy pixels
  for half in 0..2 {
    for channel in 0..4 {
      scaled[half][channel] = vector(k => scale_by(pixels[half][channel][k], factor))
    }
  }

  scaled
}

// Which arithmetic a block needs.
type Way = on_anything | on_opaque | atop

spec fn Way.blend(self, below: Color, top: Color, mode: Mode) -> Color {
  if self is :atop { top.atop(below, mode) } else { top.on(below, mode) }
}

spec fn can_blend(below: Pixels, top: Pixels, way: Way) -> Bool {
  every half: Half, k: Lane {
    color_at(top, half, k).is_premultiplied()
      and color_at(below, half, k).is_premultiplied()
      and if way is :on_opaque { color_at(below, half, k).alpha == 255 }
  }
}

// Naming each mode gives it its own vector code, with no test of the mode in a lane.
inline fn blend_in_any_mode(below: Pixels, top: Pixels, mode: Mode, way: Way) -> Pixels {
  proved require can_blend(below, top, way)
  claim every half: Half, k: Lane {
    color_at(result, half, k) == way.blend(color_at(below, half, k), color_at(top, half, k), mode)
  }

  match mode {
    :normal => blend_pixels(below, top, :normal, way)
    :multiply => blend_pixels(below, top, :multiply, way)
    :screen => blend_pixels(below, top, :screen, way)
    :overlay => blend_pixels(below, top, :overlay, way)
    :darken => blend_pixels(below, top, :darken, way)
    :lighten => blend_pixels(below, top, :lighten, way)
    :color_dodge => blend_pixels(below, top, :color_dodge, way)
    :color_burn => blend_pixels(below, top, :color_burn, way)
    :hard_light => blend_pixels(below, top, :hard_light, way)
    :soft_light => blend_pixels(below, top, :soft_light, way)
    :difference => blend_pixels(below, top, :difference, way)
    :add => blend_pixels(below, top, :add, way)
  }
}

inline fn blend_pixels(below: Pixels, top: Pixels, mode: Mode, way: Way) -> Pixels {
  proved require can_blend(below, top, way)
  claim every half: Half, k: Lane {
    color_at(result, half, k) == way.blend(color_at(below, half, k), color_at(top, half, k), mode)
  }

  var blended = copy below
  for half in 0..2 {
    (s, d) = (top[half], below[half])
    for channel in 0..3 {
      blended[half][channel] = vector(k => match way {
        :on_anything => blend(mode, s[channel][k], s[3][k], d[channel][k], d[3][k])
        :on_opaque => blend_on_opaque(mode, s[channel][k], s[3][k], d[channel][k])
        :atop => blend_atop(mode, s[channel][k], s[3][k], d[channel][k], d[3][k])
      })
    }

    if way is :on_anything {
      blended[half][3] = vector(k => over(s[3][k], s[3][k], d[3][k]))
    }
  }

  blended
}
