// A square of 64 by 64 pixels.

import masks
import ./geometry { tile_side }

// A set of a tile's rows, with bit y for row y.
pub type Rows = u64

pub const all_rows: Rows = 0xffff_ffff_ffff_ffff

// One channel of one row.
pub type Run = [u8; tile_side]

// Each row keeps its n channels apart, so that a vector loads one channel of neighboring pixels.
// The last channel is alpha: a color tile has red, green, blue and alpha, and a mask's only alpha.
pub data Tile<n> {
  rows: [[Run; n]; tile_side],
  // Every row outside this set is fully transparent.
  painted: Rows,
  // Every row in this set is fully opaque.
  opaque: Rows,
}

// A tile with `level` in every channel.
pub fn Tile.filled<n>(level: u8) -> Tile<n> {
  Tile {
    rows: [[[level; tile_side]; n]; tile_side],
    painted: if level == 0 { 0 } else { all_rows },
    opaque: if level == 255 { all_rows } else { 0 },
  }
}

pub inline fn each_row(rows: Rows, visit: fn(masks.Lane64)) {
  var left = rows
  while left != 0 {
    visit(masks.first_set_bit(left))
    left = masks.clear_first_set_bit(left)
  }
}

pub simd fn Tile.clear<n>(edit self, rows: Rows) {
  each_row(rows & @painted, y => { @rows[y] = [[u8(0); tile_side]; n] })
  @painted &= ~rows
  @opaque &= ~rows
}

// Brings `painted` and `opaque` up to date after an edit, and returns the rows that differ from
// those of `before`.
pub simd fn Tile.finish_edit<n>(edit self, before: Tile<n>) -> Rows {
  var changed: Rows = 0
  each_row(all_rows, y => {
    var differences: u8 = 0, any_alpha: u8 = 0, every_alpha: u8 = 255
    for channel in 0..n {
      for x in 0..tile_side {
        differences |= @rows[y][channel][x] ^ before.rows[y][channel][x]
      }
    }

    if differences != 0 {
      for x in 0..tile_side { any_alpha |= @rows[y][n - 1][x] }
      for x in 0..tile_side { every_alpha &= @rows[y][n - 1][x] }
      bit = u64(1) << y
      changed |= bit
      @painted = if any_alpha != 0 { @painted | bit } else { @painted & ~bit }
      @opaque = if every_alpha == 255 { @opaque | bit } else { @opaque & ~bit }
    }
  })

  changed
}

// Copies pixels into row y, starting at column x. `pixels` has each pixel's n channels together.
pub simd fn Tile.write_row<n>(edit self, x: Size, y: Size, pixels: [u8]) {
  require y < tile_side, x + pixels.size / n <= tile_side

  for i in 0..pixels.size / n {
    for channel in 0..n { @rows[y][channel][x + i] = pixels[n * i + channel] }
  }
}

// The reverse of `write_row`.
pub simd fn Tile.read_row<n>(self, x: Size, y: Size, edit pixels: [u8]) {
  require y < tile_side, x + pixels.size / n <= tile_side

  for i in 0..pixels.size / n {
    for channel in 0..n { pixels[n * i + channel] = @rows[y][channel][x + i] }
  }
}
