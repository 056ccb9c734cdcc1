// How much of each pixel of a tile a stroke covers.
//
// Dabs build up here in one 16-bit channel, and the ink goes onto the tile afterward. So a dab
// costs one channel and not four, and a faint one isn't lost to 8-bit rounding.

import masks
import ./block {
  Block, Half, Lane, is_color, is_premultiplied, level_at, Vector, block_height, block_width, lanes,
  narrow, vector, widen,
}
import ./brush { Brush, Dab, subpixels }
import ./geometry { Cell, Rect, tile_side }
import ./pixel { high_product, mix }
import ./tile { Blocks, Place, bands, bit, blocks_across, places_in }

const full: u16 = 65_535

// From this level on, a pixel gets the brush's whole opacity.
const enough: u16 = full - 127

pub data Coverage {
  // Each half of each block.
  levels: [[Vector; 2]; 64] = [[[0; lanes]; 2]; 64],
  // The blocks that more dabs can't change.
  finished: Blocks = 0,
}

// Stretches the numbers from 0 to `limit` over those from 0 to `full`. The factor is in fixed
// point.
type Stretch { limit: u16, whole: u16, fraction: u16 }

fn Stretch.new(limit: u16) -> Stretch {
  require limit > 0

  factor = (u32(full) << 16) / limit
  Stretch { limit, whole: u16(factor >> 16), fraction: u16.wrap(factor) }
}

// The square of a stretched number. Anything from the limit on gives `full`.
inline fn Stretch.squared(self, n: u16) -> u16 {
  stretched = n *% @whole +% high_product(n, @fraction)
  if n >= @limit { full } else { high_product(stretched, stretched) }
}

// The same, for how far the middle of a pixel is from `center`, which is measured from the tile.
inline fn Stretch.squared_distance(self, pixel: i32, center: i32) -> u16 {
  offset = pixel *% subpixels +% subpixels / 2 -% center
  @squared(u16.wrap(min(max(offset, 0 -% offset), i32(full))))
}

// Adds a dab that overlaps this tile, and returns the blocks that it may have touched.
pub simd fn Coverage.add(edit self, dab: Dab, brush: Brush, cell: Cell, canvas: Rect) -> Blocks {
  // A pixel's depth in the dab is 1 - (distance / reach)^2, and the dab fades in as the depth goes
  // from 0 to that of its solid core. The fade is at least a pixel wide, so that edges are smooth.
  reach = Stretch(u16(dab.reach()))
  core = max(0, min(dab.radius * brush.hardness / 255, dab.radius - subpixels / 2))
  fade = Stretch(full - reach.squared(u16(core)))
  flow = u16(brush.flow) * 257
  built_on = if dab.is_spaced { full } else { u16(0) }

  (center_x, center_y) = (i32(dab.x - cell.x * subpixels), i32(dab.y - cell.y * subpixels))
  (columns, rows) = (i32(canvas.width - cell.x), i32(canvas.height - cell.y))
  var across = [u16(0); tile_side], room = [u16(0); tile_side]
  for x in 0..tile_side {
    across[x] = if i32(x) < columns { reach.squared_distance(i32(x), center_x) } else { full }
  }

  for y in 0..tile_side {
    room[y] = if i32(y) < rows { full - reach.squared_distance(i32(y), center_y) } else { 0 }
  }

  touched = reached(across, room, min(Int(center_x).floor_div(subpixels), columns - 1)) & ~@finished
  for place in places_in(touched) {
    (left, top) = (tile.left_of(place), tile.top_of(place))
    distances = vector(k => across[left + k / 2])
    var least = [full; lanes]
    for half in 0..2 {
      (upper, lower) = (room[top + half], room[top + half + 2])
      levels = vector(k => {
        depth = (if k % 2 == 0 { upper } else { lower }).saturating_sub(distances[k])
        amount = high_product(fade.squared(depth), flow)
        level = @levels[place][half][k]
        start = level & built_on

        // This rounds up, or a faint flow would stall just short of full coverage.
        max(level, start.saturating_add(high_product(full - start, amount) +% min(amount, 1)))
      })

      @levels[place][half] = levels
      least = vector(k => min(least[k], levels[k]))
    }

    @finished |= u64(masks.bitmask_x32(k => least[k] < enough) == 0) << place
  }

  touched
}

// The blocks that have a pixel whose row has room for its column's distance. No column is nearer
// than `middle`.
inline fn reached(across: [u16; tile_side], room: [u16; tile_side], middle: Int) -> Blocks {
  var blocks: Blocks = 0
  for column in 0..blocks_across {
    nearest = across[middle.clamp(column * block_width, (column + 1) * block_width - 1)]

    // A band has as many rows as blocks, so its rows' bits are where its blocks' bits go.
    rows = masks.bitmask_x64(y => room[y] > nearest)
    pairs = rows | (rows >> 2)
    blocks |= ((pairs | (pairs >> 1)) & 0x1111_1111_1111_1111) <<% column
  }

  blocks
}

// A block of the tile as it was before the stroke, moved toward `ink` by the coverage.
pub inline fn Coverage.inked<n>(
  self,
  place: Place,
  original: Block<n>,
  ink: [u8; n],
  opacity: u8,
) -> Block<n> {
  proved require is_premultiplied(original) and is_color(ink)
  claim is_premultiplied(result)

  strength = u16(opacity) * 256
  var amounts = [[u16(0); lanes]; 2], inked = [[u16(0); lanes]; n]
  for half in 0..2 {
    amounts[half] = vector(k => (high_product(@levels[place][half][k], strength) +% 128) >> 8)
  }

  prove every half: Half, k: Lane { amounts[half][k] <= 255 }
  for channel in 0..n {
    invariant every done in 0..channel, half: Half, k: Lane {
      level_at(inked[done], half, k)
        == mix(level_at(original[done], half, k), ink[done], amounts[half][k])
    }

    (low, high) = (widen(original[channel], 0), widen(original[channel], 1))
    inked[channel] = narrow(
      vector(k => mix(low[k], ink[channel], amounts[0][k])),
      vector(k => mix(high[k], ink[channel], amounts[1][k])),
    )
  }

  prove every channel in 0..n, half: Half, k: Lane {
    level_at(inked[channel], half, k) <= level_at(inked[n - 1], half, k)
  } by {
    pixel.mix_keeps_premultiplied(
      u8(level_at(original[channel], half, k)),
      u8(level_at(original[n - 1], half, k)),
      ink[channel],
      ink[n - 1],
      u8(amounts[half][k]),
    )
  }

  inked
}
