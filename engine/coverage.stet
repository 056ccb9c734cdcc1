// How much of each pixel of a tile a stroke covers.
//
// Dabs build up here in one 16-bit channel, and the ink goes onto the tile afterward. So a dab
// costs one channel and not four, and a faint one isn't lost to 8-bit rounding.

import masks
import ./block {
  Block, Half, Lane, is_color, is_premultiplied, level_at, Vector, block_width, lanes, narrow,
  vector, widen,
}
import ./brush { Brush, Circle, Dab, subpixels }
import ./geometry { Cell, Rect, tile_side }
import ./pixel { full, high_product, mix }
import ./thin { Shares, Thin, fine_subpixels, thin_reach }
import ./tile { Blocks, Place, blocks_across, places_in }

// From this level on, a pixel gets the brush's whole opacity.
const enough: u16 = full - 127

pub data Coverage {
  // Each half of each block.
  levels: [[Vector; 2]; 64] = [[[0; lanes]; 2]; 64],
  // The blocks that more dabs can't change.
  finished: Blocks = 0,
}

// Stretches the numbers from 0 to `limit` over those from 0 to `full`. The factor is in fixed
// point.
type Stretch { limit: u16, whole: u16, fraction: u16 }

fn Stretch.new(limit: u16) -> Stretch {
  require limit > 0

  factor = (u32(full) << 16) / limit
  Stretch { limit, whole: u16(factor >> 16), fraction: u16.wrap(factor) }
}

// Anything from the limit on gives `full`.
inline fn Stretch.of(self, n: u16) -> u16 {
  if n >= @limit { full } else { n *% @whole +% high_product(n, @fraction) }
}

// The square of a stretched number, or `full` from the limit on.
inline fn Stretch.squared(self, n: u16) -> u16 {
  stretched = n *% @whole +% high_product(n, @fraction)
  if n >= @limit { full } else { high_product(stretched, stretched) }
}

// The same, for how far the middle of a pixel is from `center`, which is measured from the tile.
// Distances are in `parts` of a pixel.
inline fn Stretch.squared_distance(self, pixel: i32, center: i32, parts: i32) -> u16 {
  offset = pixel *% parts +% parts / 2 -% center
  @squared(u16.wrap(min(max(offset, 0 -% offset), i32(full))))
}

// A circle over one tile. A pixel's depth in it is 1 - (distance / reach)^2, which is the `room` of
// its row less the distance `across` to its column. Off the canvas it's 0.
type Disk { across: [u16; tile_side], room: [u16; tile_side], middle: Int }

// The center and the reach are in `parts` of a pixel.
inline fn Disk.new(x: Int, y: Int, reach: Stretch, parts: i32, cell: Cell, canvas: Rect) -> Disk {
  (center_x, center_y) = (i32(x - cell.x * parts), i32(y - cell.y * parts))
  (columns, rows) = (i32(canvas.width - cell.x), i32(canvas.height - cell.y))
  var across = [u16(0); tile_side], room = [u16(0); tile_side]
  for at in 0..tile_side {
    across[at] = if i32(at) < columns {
      reach.squared_distance(i32(at), center_x, parts)
    } else {
      full
    }
  }

  for at in 0..tile_side {
    room[at] = if i32(at) < rows {
      full - reach.squared_distance(i32(at), center_y, parts)
    } else {
      0
    }
  }

  Disk { across, room, middle: min(Int(center_x).floor_div(parts), columns - 1) }
}

inline fn Disk.depths(self, place: Place, half: Half) -> Vector {
  (left, top) = (tile.left_of(place), tile.top_of(place))
  distances = vector(k => @across[left + k / 2])
  (upper, lower) = (@room[top + half], @room[top + half + 2])
  vector(k => (if k % 2 == 0 { upper } else { lower }).saturating_sub(distances[k]))
}

// Adds a dab that overlaps this tile, and returns the blocks that it may have touched.
pub fn Coverage.add(edit self, dab: Dab, brush: Brush, cell: Cell, canvas: Rect) -> Blocks {
  match dab.shape() {
    :broad(circle) => @add_broad(circle, dab.is_spaced, brush, cell, canvas)
    :thin(thin) => @add_thin(thin, dab.is_spaced, brush, cell, canvas)
  }
}

// A broad dab is solid at its core, and fades out from there to its reach.
simd fn Coverage.add_broad(
  edit self,
  circle: Circle,
  is_spaced: Bool,
  brush: Brush,
  cell: Cell,
  canvas: Rect,
) -> Blocks {
  reach = Stretch(u16(circle.reach()))
  fade = fade_of(circle.radius, reach, subpixels, brush.hardness)
  flow = u16(brush.flow) * 257

  disk = Disk(circle.x, circle.y, reach, subpixels, cell, canvas)
  @raise(disk.blocks(), is_spaced, (place, half, levels) => {
    depths = disk.depths(place, half)
    vector(k => part_of(full - levels[k], high_product(fade.squared(depths[k]), flow)))
  })
}

// A thin dab adds what a broad one would, but only within its share of each pixel.
simd fn Coverage.add_thin(
  edit self,
  thin: Thin,
  is_spaced: Bool,
  brush: Brush,
  cell: Cell,
  canvas: Rect,
) -> Blocks {
  reach = Stretch(u16(thin_reach(thin.radius)))
  fade = fade_of(Int(thin.radius), reach, fine_subpixels, brush.hardness)
  climb = Stretch(full - reach.squared(u16(thin.plateau(brush.hardness))))
  (shares, flow) = (Shares(thin, brush.hardness), u16(brush.flow) * 257)

  disk = Disk(thin.x, thin.y, reach, fine_subpixels, cell, canvas)
  earlier = Disk(thin.from_x, thin.from_y, reach, fine_subpixels, cell, canvas)
  @raise(disk.blocks(), is_spaced, (place, half, levels) => {
    (depths, earlier_depths) = (disk.depths(place, half), earlier.depths(place, half))
    vector(k => {
      // This pass has covered no more than the share that it had a dab ago. The rest came from
      // other passes, and this one builds on them.
      used = min(levels[k], shares.at(climb.of(earlier_depths[k])))
      left = shares.at(climb.of(depths[k])).saturating_sub(used)
      usual = part_of(full - levels[k], high_product(fade.squared(depths[k]), flow))
      min(usual, min(part_of(left, flow), left))
    })
  })
}

// A dab fades in as the depth goes from 0 to that of its solid core. The fade is at least a pixel
// wide, so that edges are smooth. The radius and the reach are in `parts` of a pixel.
inline fn fade_of(radius: Size, reach: Stretch, parts: Int, hardness: u8) -> Stretch {
  core = max(0, min(radius * hardness / 255, radius - parts / 2))
  Stretch(full - reach.squared(u16(core)))
}

// This rounds up, or a faint flow would stall just short of full coverage.
inline fn part_of(whole: u16, part: u16) -> u16 { high_product(whole, part) +% min(part, 1) }

// Raises the levels in some blocks by what a dab `gains` on them, or if it isn't spaced, to what it
// gains on nothing. Returns the blocks that weren't already finished.
inline fn Coverage.raise(
  edit self,
  blocks: Blocks,
  is_spaced: Bool,
  gains: fn(Place, Half, Vector) -> Vector,
) -> Blocks {
  touched = blocks & ~@finished
  for place in places_in(touched) {
    var least = [full; lanes]
    for half in 0..2 {
      before = vector(k => @levels[place][half][k])
      levels = if is_spaced {
        gained = gains(place, half, before)
        vector(k => before[k].saturating_add(gained[k]))
      } else {
        alone = gains(place, half, [0; lanes])
        vector(k => max(before[k], alone[k]))
      }

      @levels[place][half] = levels
      least = vector(k => min(least[k], levels[k]))
    }

    @finished |= u64(masks.bitmask_x32(k => least[k] < enough) == 0) << place
  }

  touched
}

// The blocks that have a pixel whose row has room for its column's distance. No column is nearer
// than `middle`.
inline fn Disk.blocks(self) -> Blocks {
  var blocks: Blocks = 0
  for column in 0..blocks_across {
    nearest = @across[@middle.clamp(column * block_width, (column + 1) * block_width - 1)]

    // A band has as many rows as blocks, so its rows' bits are where its blocks' bits go.
    rows = masks.bitmask_x64(y => @room[y] > nearest)
    pairs = rows | (rows >> 2)
    blocks |= ((pairs | (pairs >> 1)) & 0x1111_1111_1111_1111) <<% column
  }

  blocks
}

// A block of the tile as it was before the stroke, moved toward `ink` by the coverage.
pub inline fn Coverage.inked<n>(
  self,
  place: Place,
  original: Block<n>,
  ink: [u8; n],
  opacity: u8,
) -> Block<n> {
  proved require is_premultiplied(original) and is_color(ink)
  claim is_premultiplied(result)

  strength = u16(opacity) * 256
  var amounts = [[u16(0); lanes]; 2], inked = [[u16(0); lanes]; n]
  for half in 0..2 {
    amounts[half] = vector(k => (high_product(@levels[place][half][k], strength) +% 128) >> 8)
  }

  prove every half: Half, k: Lane { amounts[half][k] <= 255 }
  for channel in 0..n {
    invariant every done in 0..channel, half: Half, k: Lane {
      level_at(inked[done], half, k)
        == mix(level_at(original[done], half, k), ink[done], amounts[half][k])
    }

    (low, high) = (widen(original[channel], 0), widen(original[channel], 1))
    inked[channel] = narrow(
      vector(k => mix(low[k], ink[channel], amounts[0][k])),
      vector(k => mix(high[k], ink[channel], amounts[1][k])),
    )
  }

  prove every channel in 0..n, half: Half, k: Lane {
    level_at(inked[channel], half, k) <= level_at(inked[n - 1], half, k)
  } by {
    pixel.mix_keeps_premultiplied(
      u8(level_at(original[channel], half, k)),
      u8(level_at(original[n - 1], half, k)),
      ink[channel],
      ink[n - 1],
      u8(amounts[half][k]),
    )
  }

  inked
}
