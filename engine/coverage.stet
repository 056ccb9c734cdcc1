// How much of each pixel of a tile a stroke covers.
//
// Dabs build up here in one 16-bit channel, and the ink goes onto the tile afterward. So a dab
// costs one channel and not four, and a faint one isn't lost to 8-bit rounding.

import ./brush { Brush, Dab, subpixels }
import ./geometry { Cell, Rect, tile_side }
import ./pixel { high_product, mix }
import ./tile { Rows, Tile, each_row }

const full: u16 = 65_535

pub data Coverage { levels: [[u16; tile_side]; tile_side] = [[0; tile_side]; tile_side] }

// Stretches the numbers from 0 to `limit` over those from 0 to `full`. The factor is in fixed
// point.
type Stretch { limit: u16, whole: u16, fraction: u16 }

fn Stretch.new(limit: u16) -> Stretch {
  require limit > 0

  factor = (u32(full) << 16) / limit
  Stretch { limit, whole: u16(factor >> 16), fraction: u16.wrap(factor) }
}

// The square of a stretched number. Anything from the limit on gives `full`.
inline fn Stretch.squared(self, n: u16) -> u16 {
  stretched = n *% @whole +% high_product(n, @fraction)
  if n >= @limit { full } else { high_product(stretched, stretched) }
}

// The same, for how far the middle of a pixel is from `center`, which is measured from the tile.
inline fn Stretch.squared_distance(self, pixel: i32, center: i32) -> u16 {
  offset = pixel *% subpixels +% subpixels / 2 -% center
  @squared(u16.wrap(min(max(offset, 0 -% offset), i32(full))))
}

// Adds a dab that overlaps this tile, and returns the rows that it may have touched.
pub simd fn Coverage.add(edit self, dab: Dab, brush: Brush, cell: Cell, canvas: Rect) -> Rows {
  // A pixel's depth in the dab is 1 - (distance / reach)^2, and the dab fades in as the depth goes
  // from 0 to that of its solid core. The fade is at least a pixel wide, so that edges are smooth.
  reach = Stretch(u16(dab.reach()))
  core = max(0, min(dab.radius * brush.hardness / 255, dab.radius - subpixels / 2))
  fade = Stretch(full - reach.squared(u16(core)))
  flow = u16(brush.flow) * 257

  (center_x, center_y) = (i32(dab.x - cell.x * subpixels), i32(dab.y - cell.y * subpixels))
  columns = i32(canvas.width - cell.x)
  var across = [u16(0); tile_side]
  for x in 0..tile_side {
    across[x] = if i32(x) < columns { reach.squared_distance(i32(x), center_x) } else { full }
  }

  var nearest = full, touched: Rows = 0
  for x in 0..tile_side { nearest = min(nearest, across[x]) }

  bounds = dab.bounds(canvas) else panic("a dab is only added to the tiles that it overlaps")
  part = bounds.overlap(cell.area())
  for y in part.y - cell.y..part.y - cell.y + part.height {
    room = full - reach.squared_distance(i32(y), center_y)
    if room <= nearest { continue }
    touched |= u64(1) << y
    edit levels = @levels[y]
    for x in 0..tile_side {
      amount = high_product(fade.squared(room.saturating_sub(across[x])), flow)

      // This rounds up, or a faint flow would stall just short of full coverage.
      levels[x] = levels[x].saturating_add(high_product(full - levels[x], amount) +% min(amount, 1))
    }
  }

  touched
}

// Sets `rows` of `tile` to those of `original`, moved toward `ink` by the coverage.
pub simd fn Coverage.lay_ink<n>(
  self,
  edit tile: Tile<n>,
  original: Tile<n>,
  rows: Rows,
  ink: [u8; n],
  opacity: u8,
) {
  strength = u16(opacity) * 256
  each_row(rows, y => {
    var amounts = @levels[y]
    for x in 0..tile_side {
      amounts[x] = (high_product(amounts[x], strength) +% 128) >> 8
    }

    for channel in 0..n {
      for x in 0..tile_side {
        tile.rows[y][channel][x] =
          u8.wrap(mix(original.rows[y][channel][x], ink[channel], amounts[x]))
      }
    }
  })
}
