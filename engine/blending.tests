import random
import ./geometry { Cell, Rect }
import ./sheet { Sheet }
import ../tests/plain_pixel { Pixel }

// Two bands of four blocks.
const area = Rect { x: 0, y: 0, width: tile_side, height: 8 }
const size = 8 * tile_side

fn place_of(index: Int) -> Place { index / tile_side / 4 * 4 + index % tile_side / 16 }

// Blocks that are clear, opaque or mixed, since each kind takes its own path.
fn random_image(edit rng: random.Rng, channels: Int) -> List<u8> {
  kinds = List.filled_by(8, _ => rng.below(4))
  var image = List<u8>()
  for index in 0..size {
    kind = kinds[place_of(index)]
    alpha = if kind < 2 { 255 * kind } else { edgy(edit rng, 255) }
    for _ in 1..channels { image.push(u8(edgy(edit rng, alpha))) }
    image.push(u8(alpha))
  }

  image
}

// A number from 0 to `most`, which is often one of those two.
fn edgy(edit rng: random.Rng, most: Int) -> Int {
  if rng.chance(0.3) { most * rng.below(2) } else { rng.between(0, most) }
}

fn tile_of<n>(image: [u8]) -> Tile<n> {
  var sheet = Sheet<n> {}
  _ = sheet.exchange(sheet.draft_pixels(area, area, image))
  sheet.tiles.swap_remove(Cell { x: 0, y: 0 }) else Tile<n>.empty()
}

fn pixel_at(rgba: [u8], index: Int) -> Pixel {
  [rgba[4 * index], rgba[4 * index + 1], rgba[4 * index + 2], rgba[4 * index + 3]]
}

test "vectors blend as the plain version does" (seed: u32, is_masked: Bool) {
  is_clipped = each(false, true)
  var rng = random.new(seed)
  (below, top) = (random_image(edit rng, 4), random_image(edit rng, 4))
  mask = if is_masked { random_image(edit rng, 1) } else { List.filled(size, u8(255)) }
  (below_tile, top_tile, mask_tile) = (tile_of<4>(below), tile_of<4>(top), tile_of<1>(mask))
  for mode in Mode.all {
    (blocks, opacity) = (u64(rng.below(256)), u8(edgy(edit rng, 255)))
    pile = [
      Source(below_tile, all_blocks, mode, 255, none),
      Source(
        top_tile,
        blocks,
        mode,
        opacity,
        if is_masked { some(mask_tile) } else { none },
        is_clipped,
      ),
    ]

    var expected = List<u8>()
    for index in 0..size {
      shown = if (blocks & bit(place_of(index))) != 0 { mask[index] } else { u8(0) }
      (lower, upper) = (pixel_at(below, index), pixel_at(top, index))
      expected.extend(
        if is_clipped {
          plain_pixel.blend_clipped(lower, upper, mode, opacity, shown)
        } else {
          plain_pixel.blend(lower, upper, mode, opacity, shown)
        }
      )
    }

    var rgba = List.filled(4 * tile_side * tile_side, u8(7)), target = Tile<4>.empty()
    blend_into_image(pile, 255, edit rgba)
    expect rgba[..4 * size] == expected and rgba[4 * size..].all(level => level == 7)
    blend_into_tile(pile, 255, edit target)
    expected_tile = tile_of<4>(expected)
    expect target.painted == expected_tile.painted and target.opaque == expected_tile.opaque
    for place in 0..8 { expect target.block(place) == expected_tile.block(place) }
  }
}
