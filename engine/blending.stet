// Blends one tile onto another, 32 pixels at a time.

import ./geometry { tile_side }
import ./pixel { Mode, blend, over, scale }
import ./tile { Rows, Run, Tile, each_row }

const lanes = 32
const rows_ahead = 8

type Vector = [u16; lanes]
type Start = Int where 0 <= it <= tile_side - lanes

inline fn load(run: Run, at: Start) -> Vector {
  var vector = [u16(0); lanes]
  for k in 0..lanes { vector[k] = run[at + k] }
  vector
}

// Blends `rows` of `source` onto `target`, after scaling them by the opacity and the mask.
pub simd fn blend_tile(
  edit target: Tile<4>,
  source: Tile<4>,
  rows: Rows,
  mode: Mode,
  opacity: u8,
  mask: read Tile<1>?,
) {
  masked = if mask is some(tile) { ~tile.opaque } else { u64(0) }
  unscaled = if opacity == 255 { ~masked } else { u64(0) }
  covering = if mode is :normal { source.opaque } else { u64(0) }
  copied = rows & unscaled & (covering | ~target.painted)
  each_row(copied, y => { target.rows[y] = source.rows[y] })
  each_row(rows & ~copied, y => {
    // A source tile is seldom in the cache, and the processor's own prefetching stops at each page.
    ahead = min(y + rows_ahead, tile_side - 1)
    for channel in 0..4 { source.rows[ahead][channel].prefetch(0) }
    for at in 0..tile_side by lanes {
      var top = [[u16(0); lanes]; 4]
      for channel in 0..4 { top[channel] = load(source.rows[y][channel], at) }
      if ((unscaled >> y) & 1) == 0 {
        var strength = [u16(opacity); lanes]
        if mask is some(tile) {
          shown = load(tile.rows[y][0], at)
          for k in 0..lanes { strength[k] = scale(shown[k], strength[k]) }
        }

        for channel in 0..4 {
          for k in 0..lanes { top[channel][k] = scale(top[channel][k], strength[k]) }
        }
      }

      blend_in_any_mode(edit target.rows[y], at, top, mode)
    }
  })

  // Blending never lowers alpha, so the rows that were opaque still are.
  target.painted |= rows & source.painted
  target.opaque |= rows & source.opaque & unscaled
}

// Naming each mode gives it its own vector code, with no test of the mode in a lane.
inline fn blend_in_any_mode(edit row: [Run; 4], at: Start, top: [Vector; 4], mode: Mode) {
  match mode {
    :normal => blend_vectors(edit row, at, top, :normal)
    :multiply => blend_vectors(edit row, at, top, :multiply)
    :screen => blend_vectors(edit row, at, top, :screen)
    :overlay => blend_vectors(edit row, at, top, :overlay)
    :darken => blend_vectors(edit row, at, top, :darken)
    :lighten => blend_vectors(edit row, at, top, :lighten)
    :color_dodge => blend_vectors(edit row, at, top, :color_dodge)
    :color_burn => blend_vectors(edit row, at, top, :color_burn)
    :hard_light => blend_vectors(edit row, at, top, :hard_light)
    :soft_light => blend_vectors(edit row, at, top, :soft_light)
    :difference => blend_vectors(edit row, at, top, :difference)
    :add => blend_vectors(edit row, at, top, :add)
  }
}

inline fn blend_vectors(edit row: [Run; 4], at: Start, top: [Vector; 4], mode: Mode) {
  var alpha = load(row[3], at)
  for channel in 0..3 {
    var color = load(row[channel], at)
    for k in 0..lanes {
      color[k] = blend(mode, top[channel][k], top[3][k], color[k], alpha[k])
    }

    for k in 0..lanes { row[channel][at + k] = u8.wrap(color[k]) }
  }

  for k in 0..lanes { alpha[k] = over(top[3][k], top[3][k], alpha[k]) }
  for k in 0..lanes { row[3][at + k] = u8.wrap(alpha[k]) }
}
