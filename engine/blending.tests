import random
import ../tests/plain_pixel { Pixel }

const tested_rows = 6

// Rows that are clear, opaque or mixed, since each kind takes its own path.
fn random_tile<n>(edit rng: random.Rng) -> Tile<n> {
  var tile = Tile<n>.filled(0)
  for y in 0..tested_rows {
    kind = rng.below(4)
    for x in 0..tile_side {
      alpha = if kind < 2 { 255 * kind } else { edgy(edit rng, 255) }
      for channel in 0..n - 1 { tile.rows[y][channel][x] = u8(edgy(edit rng, alpha)) }
      tile.rows[y][n - 1][x] = u8(alpha)
    }
  }

  _ = tile.finish_edit(Tile<n>.filled(0))
  tile
}

// A number from 0 to `most`, which is often one of those two.
fn edgy(edit rng: random.Rng, most: Int) -> Int {
  if rng.chance(0.3) { most * rng.below(2) } else { rng.between(0, most) }
}

fn pixel_at(tile: Tile<4>, x: Int, y: Int) -> Pixel {
  [tile.rows[y][0][x], tile.rows[y][1][x], tile.rows[y][2][x], tile.rows[y][3][x]]
}

test "vectors blend as the plain version does" (seed: u32, is_masked: Bool) {
  var rng = random.new(seed)
  (below, top) = (random_tile<4>(edit rng), random_tile<4>(edit rng))
  mask = random_tile<1>(edit rng)
  for mode in Mode.all {
    (rows, opacity) = (u64(rng.below(1 << tested_rows)), u8(edgy(edit rng, 255)))
    var target = copy below
    blend_tile(edit target, top, rows, mode, opacity, if is_masked { some(mask) } else { none })
    for y in 0..tested_rows {
      for x in 0..tile_side {
        shown = if is_masked { mask.rows[y][0][x] } else { u8(255) }
        var expected = pixel_at(below, x, y)
        if ((rows >> y) & 1) == 1 {
          expected = plain_pixel.blend(expected, pixel_at(top, x, y), mode, opacity, shown)
        }

        expect pixel_at(target, x, y) == expected
        expect ((target.painted >> y) & 1) == 1 or expected[3] == 0
        expect ((target.opaque >> y) & 1) == 0 or expected[3] == 255
      }
    }
  }
}
