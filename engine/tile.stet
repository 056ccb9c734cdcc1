// A square of 64 by 64 pixels, which only stores the blocks that have paint.

import masks
import ./block {
  Block, Half, Lane, block_height, block_width, has_only, is_premultiplied, lanes, transparent,
}
import ./color { Color }
import ./geometry { Cell, Rect, has_pixel, tile_side }

// A set of a tile's rows, with bit y for row y.
pub type Rows = u64

// A block's number in its tile, in reading order. A row of blocks is a band.
pub type Place = masks.Lane64

// A set of a tile's blocks, with a bit for each place.
pub type Blocks = u64

pub const all_blocks: Blocks = 0xffff_ffff_ffff_ffff
pub const blocks_across = tile_side / block_width
pub const bands = tile_side / block_height

type Column = Int where 0 <= it < blocks_across
type Band = Int where 0 <= it < bands

// How many blocks a tile makes room for at a time.
const growth = 16

pub inline fn bit(place: Place) -> Blocks { u64(1) << place }

pub inline fn left_of(place: Place) -> Size { place % blocks_across * block_width }
pub inline fn top_of(place: Place) -> Size { place / blocks_across * block_height }

// One pixel of a tile, for claims.
pub data Spot { place: Place, half: Half, lane: Lane }

pub spec fn Spot.x(self) -> Int { left_of(@place) + @lane / 2 }
pub spec fn Spot.y(self) -> Int { top_of(@place) + block.row_of(@half, @lane) }

// Goes through a set of blocks in order. A loop's invariant can name those that are `left`.
pub data Places { left: Blocks }

pub Places is Iterator {
  inline fn next(edit self) -> Place? {
    if @left == 0 { return none }
    place: Place = masks.first_set_bit(@left)
    @left = masks.clear_first_set_bit(@left)
    place
  }
}

pub inline fn places_in(blocks: Blocks) -> Places { Places { left: blocks } }

// The blocks of a cell that have a pixel in `part`, which is in the cell and isn't empty.
pub fn blocks_in(part: Rect, cell: Cell) -> Blocks {
  claim every spot: Spot {
    if cell.area().contains(part) and has_pixel(part, cell.x + spot.x(), cell.y + spot.y()) {
      has_bit(result, spot.place)
    }
  }

  (x, y) = (part.x - cell.x, part.y - cell.y)
  blocks_from(
    x / block_width,
    (x + part.width - 1) / block_width,
    y / block_height,
    (y + part.height - 1) / block_height,
  )
}

// The blocks from one column to another, and from one band to another.
inline fn blocks_from(left: Column, right: Column, top: Band, bottom: Band) -> Blocks {
  claim every place in 0..64 {
    has_bit(result, place)
      == (left <= place % blocks_across <= right and top <= place / blocks_across <= bottom)
  } by bits

  (bits_from(left, right) * 0x1111_1111_1111_1111)
    & bits_from(top * blocks_across, bottom * blocks_across + blocks_across - 1)
}

fn bits_from(first: Place, last: Place) -> u64 {
  (all_blocks <<% first) & (all_blocks >> (63 - last))
}

pub type Tile<n> {
  // The blocks that aren't fully transparent, and those that are fully opaque.
  pub readonly painted: Blocks = 0,
  pub readonly opaque: Blocks = 0,
  // The rows that aren't fully transparent. `put` and `clear` leave these as they were, until
  // `add_rows` or `find_rows` brings them up to date.
  pub readonly rows: Rows = 0,
  // The blocks that have a slot to themselves. A run of equal blocks shares one.
  owned: Blocks = 0,
  // Where each painted or owned block is in `stored`.
  slots: [u8; 64] = [0; 64],
  stored: List<Block<n>> = [],
}
  claim is_sound(@painted, @opaque, @owned, @slots, @stored)

  // No color is ever above its alpha.
  claim every kept in @stored { is_premultiplied(kept) }

spec fn is_sound<n>(
  painted: Blocks,
  opaque: Blocks,
  owned: Blocks,
  slots: [u8; 64],
  stored: [Block<n>],
) -> Bool {
  every place in 0..64 {
    (slot, is_painted) = (slots[place], has_bit(painted, place))

    // The compositor skips work by these two sets, so they have to be exact.
    (if is_painted { slot < stored.size and not has_only(stored[slot][n - 1], 0) })
      and has_bit(opaque, place) == (is_painted and has_only(stored[slot][n - 1], 0xffff))
      // Painting over an owned block changes no other.
      and if has_bit(owned, place) {
        slot < stored.size and every other in 0..64 {
          if other != place and (has_bit(painted, other) or has_bit(owned, other)) {
            slots[other] != slot
          }
        }
      }
  }
}

pub spec fn color_in(tile: Tile<4>, spot: Spot) -> Color {
  opaque

  claim result.is_premultiplied()
  claim if not has_bit(tile.painted, spot.place) { result == color.clear }
  claim if has_bit(tile.opaque, spot.place) { result.alpha == 255 }

  block.color_at(tile.block(spot.place), spot.half, spot.lane)
}

pub spec fn level_in(mask: Tile<1>, spot: Spot) -> u16 {
  opaque

  claim result <= 255
  claim if not has_bit(mask.painted, spot.place) { result == 0 }
  claim if has_bit(mask.opaque, spot.place) { result == 255 }

  block.level_at(mask.block(spot.place)[0], spot.half, spot.lane)
}

// What a tile keeps of a block. Nothing is kept of a transparent one.
pub spec fn as_stored<n>(next: Block<n>) -> Block<n> {
  if has_only(next[n - 1], 0) { transparent<n>() } else { next }
}

pub fn Tile.empty<n>() -> Tile<n> { Tile {} }

// A tile with `level` in every channel.
pub fn Tile.filled<n>(level: u8) -> Tile<n> {
  claim every place: Place { result.block(place) == block.solid([level; n]) }

  if level == 0 { return Tile {} }
  Tile {
    painted: all_blocks,
    opaque: if level == 255 { all_blocks } else { 0 },
    rows: all_blocks,
    stored: [block.solid([level; n])],
  }
}

// Makes the smallest tile that has the blocks that are added, and is transparent elsewhere.
pub type Builder<n> {
  painted: Blocks = 0,
  opaque: Blocks = 0,
  owned: Blocks = 0,
  slots: [u8; 64] = [0; 64],
  stored: [Block<n>; 64] = [[[u16(0); lanes]; n]; 64],
  count: Size = 0,
  // The block that was last stored.
  previous: Blocks = 0,
}
  claim (@owned & ~@painted) == 0
  claim @count <= 64 and is_sound(@painted, @opaque, @owned, @slots, @stored[..@count])
  claim every slot in 0..@count { is_premultiplied(@stored[slot]) }
  claim every place in 0..64 {
    if has_bit(@owned, place) and @slots[place] == @count - 1 { has_bit(@previous, place) }
  }

pub inline fn Builder.new<n>() -> Builder<n> {
  claim every place: Place { result.block(place) == transparent<n>() }

  Builder {}
}

pub spec fn Builder.block<n>(self, place: Place) -> Block<n> {
  if has_bit(@painted, place) { @stored[@slots[place]] } else { transparent<n>() }
}

pub inline fn Builder.add<n>(edit self, place: Place, next: Block<n>) {
  proved require @block(place) == transparent<n>() and is_premultiplied(next)
  claim @block(place) == as_stored(next)
  claim every other: Place { other == place or @block(other) == (old self).block(other) }

  if block.is_zero(next[n - 1]) { return }
  @painted |= bit(place)
  @opaque |= u64(block.is_full(next[n - 1])) << place
  if @count > 0 and block.is_zero(block.differences(next, @stored[@count - 1])) {
    @owned &= ~@previous
  } else {
    @stored[@count] = next
    @count += 1
    @previous = bit(place)
    @owned |= @previous
  }

  @slots[place] = u8(@count - 1)
}

pub inline fn Builder.finish<n>(self) -> Tile<n> {
  claim every place: Place { result.block(place) == @block(place) }

  stored = copy @stored[..@count]
  var tile = Tile { painted: @painted, opaque: @opaque, owned: @owned, slots: @slots, stored }
  tile.find_rows(tile.painted)
  tile
}

// Whether a sheet with this background has no need of the tile.
pub fn Tile.is_background<n>(self, level: u8) -> Bool {
  claim result == every place: Place { @block(place) == block.solid([level; n]) }

  if @painted == 0 { return level == 0 }
  blank = block.solid([level; n])

  // Nearly every tile differs in its first painted block.
  @block(masks.first_set_bit(@painted)) == blank and every place in 0..64 { @block(place) == blank }
}

pub inline fn Tile.block<n>(self, place: Place) -> Block<n> {
  claim result == as_stored(result) and is_premultiplied(result)

  if (@painted & bit(place)) == 0 { return transparent<n>() }
  @stored[@slots[place]]
}

// A block that's known to be painted.
pub inline fn Tile.painted_block<n>(self, place: Place) -> read Block<n> { @stored[@slots[place]] }

// Starts to fetch a block from memory. If it isn't painted, that's some other block.
pub inline fn Tile.prefetch<n>(self, place: Place) { @stored.prefetch(@slots[place]) }

// Makes room for `put` to fill some places. Growing may copy the tile, so it's done in steps.
pub fn Tile.reserve<n>(edit self, places: Blocks) {
  needed = @stored.size + (places & ~@owned).count_ones()
  if needed > @stored.size {
    @stored.reserve_exact(needed.round_up(growth) - @stored.size)
  }
}

pub inline fn Tile.put<n>(edit self, place: Place, next: Block<n>) {
  proved require is_premultiplied(next)
  claim @block(place) == as_stored(next)
  claim every other: Place { other == place or @block(other) == (old self).block(other) }

  is_painted = not block.is_zero(next[n - 1])
  @painted = (@painted & ~bit(place)) | (u64(is_painted) << place)
  @opaque = (@opaque & ~bit(place)) | (u64(block.is_full(next[n - 1])) << place)
  if not is_painted { return }
  if (@owned & bit(place)) != 0 {
    @stored[@slots[place]] = next
  } else {
    @owned |= bit(place)
    @slots[place] = u8(@stored.size)
    @stored.push(next)
  }
}

// Makes some blocks transparent. They keep their slots, for when they're painted again.
pub fn Tile.clear<n>(edit self, blocks: Blocks) {
  claim every place: Place {
    @block(place) == if has_bit(blocks, place) { transparent<n>() } else { (old self).block(place) }
  }

  @painted &= ~blocks
  @opaque &= ~blocks
}

// Brings `rows` up to date, after some have gained paint and none has lost any.
pub fn Tile.add_rows<n>(edit self, rows: Rows) { @rows |= rows }

// Brings `rows` up to date, after some blocks have changed.
pub simd fn Tile.find_rows<n>(edit self, changed: Blocks) {
  for band in 0..bands {
    first = band * blocks_across
    if ((changed >> first) & 15) == 0 { continue }
    var alpha = [u16(0); lanes]
    for place in places_in(@painted & (u64(15) << first)) {
      for k in 0..lanes { alpha[k] |= @painted_block(place)[n - 1][k] }
    }

    top = band * block_height
    @rows = (@rows & ~(u64(15) << top)) | (block.nonzero_rows(alpha) <<% top)
  }
}
