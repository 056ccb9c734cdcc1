// An image that only stores the tiles that differ from its background.

part proofs/sheet

import parallel
import ./alpha
import ./block { Block, Half, Lane, Vector, block_height, block_width, color_at }
import ./geometry {
  Cell, Rect, are_distinct, cell_count, cells_in, each_part, has_pixel, tile_side,
}
import ./tile {
  Blocks, Builder, Place, Rows, Spot, Tile, all_blocks, bit, blocks_in, left_of, places_in, top_of,
}

// A layer's pixels or a mask.
pub data Sheet<n> {
  // The level of every channel where there's no tile.
  background: u8 = 0,
  tiles: Map<Cell, Tile<n>> = Map(),
}

// A block of a cell, given the cell's tile if it has one.
pub spec fn block_of<n>(tile: Tile<n>?, background: u8, place: Place) -> Block<n> {
  if tile is some(stored) { stored.block(place) } else { block.solid([background; n]) }
}

pub spec fn Sheet.block<n>(self, cell: Cell, place: Place) -> Block<n> {
  block_of(@tiles.get(cell), @background, place)
}

// Whether two sheets have the same pixels, however they're stored.
pub spec fn Sheet.is_same_as<n>(self, other: Sheet<n>) -> Bool {
  opaque

  @background == other.background
    and every cell: Cell, place: Place { @block(cell, place) == other.block(cell, place) }
}

// Whether every pixel has the same color and alpha in both sheets.
pub spec fn has_same_colors(a: Sheet<4>, b: Sheet<4>) -> Bool {
  opaque

  every cell: Cell, place: Place, half: Half, lane: Lane {
    if cell.is_on_grid() {
      color_at(a.block(cell, place), half, lane) == color_at(b.block(cell, place), half, lane)
    }
  }
}

// Whether the pixels of `area` are inverted from one sheet to the other, and the rest are the same.
pub spec fn is_inversion(from: Sheet<4>, to: Sheet<4>, area: Rect) -> Bool {
  opaque

  every cell: Cell, place: Place {
    if cell.is_on_grid() {
      inverts_block(from.block(cell, place), to.block(cell, place), area, cell, place)
    }
  }
}

spec fn inverts_block(from: Block<4>, to: Block<4>, area: Rect, cell: Cell, place: Place) -> Bool {
  opaque

  every half: Half, lane: Lane {
    (spot, was) = (Spot { place, half, lane }, color_at(from, half, lane))
    is_inside = has_pixel(area, cell.x + spot.x(), cell.y + spot.y())
    color_at(to, half, lane) == if is_inside { was.inverted() } else { was }
  }
}

// The rows and the blocks of a cell in which an edit changes some pixel.
pub data Damage { cell: Cell, rows: Rows = 0, blocks: Blocks = 0 }

// Adds the pixels of a block whose `differences` aren't zero, and returns whether there are any.
pub inline fn Damage.note(edit self, place: Place, differences: Vector) -> ignorable Bool {
  claim result == not block.has_only(differences, 0)
  claim @cell == old @cell
  claim if result { @rows != 0 and @blocks == old @blocks | bit(place) } else { self == old self }

  rows = block.nonzero_rows(differences)
  @rows |= rows <<% top_of(place)
  @blocks |= u64(rows != 0) << place
  rows != 0
}

// What to put in a cell. A partial tile has only the damaged blocks, and the rest stay as they are.
pub data Replacement<n> { damage: Damage, tile: Tile<n>?, is_partial: Bool = false }

pub type Patch<n> = List<Replacement<n>>

pub spec fn Replacement.block<n>(self, sheet: Sheet<n>, place: Place) -> Block<n> {
  if @is_partial and not has_bit(@damage.blocks, place) { return sheet.block(@damage.cell, place) }
  block_of(@tile, sheet.background, place)
}

pub spec fn has_each_cell_once<n>(patch: [Replacement<n>]) -> Bool {
  every i in 0..patch.size, j in 0..i { patch[i].damage.cell != patch[j].damage.cell }
}

// Whether a patch turns one sheet into another.
pub spec fn patches<n>(patch: [Replacement<n>], from: Sheet<n>, to: Sheet<n>) -> Bool {
  opaque

  has_each_cell_once(patch)
    and to.background == from.background
    and (every replacement in patch, place: Place {
      to.block(replacement.damage.cell, place) == replacement.block(from, place)
    })
    and every cell: Cell, place: Place {
      to.block(cell, place) == from.block(cell, place)
        or any replacement in patch { replacement.damage.cell == cell }
    }
}

// Puts a patch's tiles in the sheet, and returns the patch that would put the old ones back.
pub fn Sheet.exchange<n>(edit self, take patch: Patch<n>) -> Patch<n> {
  claim if has_each_cell_once(old patch) {
    patches(old patch, old self, self) and patches(result, self, old self)
  }

  spec given = patch
  if patch.any(replacement => replacement.is_partial) {
    patch.parallel_each((_, edit replacement) => @complete(edit replacement))
  }

  spec whole = patch
  prove every i in 0..patch.size { whole[i].completes(given[i], self) }
  for at, edit replacement in patch {
    invariant if has_each_cell_once(given) {
      every i in 0..at {
        cell = whole[i].damage.cell
        identical(patch[i], Replacement { ..whole[i], tile: (old @tiles).get(cell) })
          and identical(@tiles.get(cell), whole[i].tile)
      }
    }

    invariant every cell: Cell {
      identical(@tiles.get(cell), (old @tiles).get(cell))
        or any i in 0..at { whole[i].damage.cell == cell }
    }

    cell = replacement.damage.cell
    displaced = @tiles.swap_remove(cell)
    if replace(edit replacement.tile, displaced) is some(tile) { @tiles[cell] = tile }
  }

  patch
}

spec fn Replacement.completes<n>(self, given: Replacement<n>, sheet: Sheet<n>) -> Bool {
  not @is_partial
    and @damage == given.damage
    and every place: Place { @block(sheet, place) == given.block(sheet, place) }
}

// Fills out a partial replacement with the blocks that it leaves alone.
simd fn Sheet.complete<n>(self, edit replacement: Replacement<n>) {
  claim replacement.completes(old replacement, self)

  if not replace(edit replacement.is_partial, false) { return }
  part = replacement.tile.take() else panic("a replacement with no tile is whole")
  blank = Tile<n>.filled(@background)
  (rest, blocks) = (@tiles.get(replacement.damage.cell) else blank, replacement.damage.blocks)
  var builder = Builder<n>()
  for place in places_in(part.painted | (rest.painted & ~blocks)) {
    invariant every other: Place {
      builder.block(other)
        == if has_bit(_rest.left, other) {
          block.transparent<n>()
        } else if has_bit(blocks, other) {
          part.block(other)
        } else {
          rest.block(other)
        }
    }

    builder.add(
      place,
      if (blocks & bit(place)) != 0 { part.block(place) } else { rest.block(place) },
    )
  }

  replacement.tile = builder.finish()
}

// The history's limit counts each tile at its full size, however little of it is stored.
pub fn tile_bytes<n>() -> Size { n * tile_side * tile_side }

pub fn Sheet.bytes<n>(self) -> Size { @tiles.size * tile_bytes<n>() }

pub fn patch_bytes<n>(patch: [Replacement<n>]) -> Size {
  patch.count(replacement => replacement.tile is not none) * tile_bytes<n>()
}

// Whether an ink is the background, and so changes nothing where there's no tile.
pub fn Sheet.is_erased_by<n>(self, ink: [u8; n]) -> Bool { ink == [@background; n] }

// The cells of `area` that have a tile. Either may far outnumber the other, so it goes through the
// fewer.
fn Sheet.stored_cells_in<n>(self, area: Rect) -> List<Cell> {
  claim are_distinct(result)
  claim every cell: Cell {
    if cell.meets(area) and @tiles.has(cell) { result.has(cell) }
  }

  if cell_count(area) < @tiles.size { return cells_in(area).filter(cell => @tiles.has(cell)) }
  @tiles.keys().filter(cell => not area.overlap(cell.area()).is_empty())
}

// The patch that has the replacements that were drafted. A cell that doesn't change has none.
fn patch_of<n>(take drafts: List<Replacement<n>?>) -> Patch<n> {
  proved require every i in 0..drafts.size, j in 0..i {
    if drafts[i] is some(a) and drafts[j] is some(b) { a.damage.cell != b.damage.cell }
  }

  claim has_each_cell_once(result)
  claim every replacement in result {
    any drafted in old drafts { identical(drafted, some(replacement)) }
  }

  claim every drafted in old drafts {
    drafted is none or any replacement in result { identical(drafted, some(replacement)) }
  }

  var patch = Patch<n>()
  for at, drafted in take drafts {
    invariant every replacement in patch {
      any i in 0..at { identical((old drafts)[i], some(replacement)) }
    }

    if take drafted is some(replacement) { patch.push(replacement) }
  }

  patch
}

// The patch that copies an image to some cells of `area`. The image starts at the area's first
// pixel, and its rows are `stride` bytes apart. If that's 0, the image is one row, which every cell
// starts again.
fn Sheet.draft<n>(self, cells: [Cell], area: Rect, image: [u8], stride: Size) -> Patch<n> {
  proved require are_distinct(cells) and is_image<n>(image) and stride % n == 0
  claim has_each_cell_once(result)

  patch_of(parallel.map(cells, cell => @draft_cell(cell, area, image, stride)))
}

fn Sheet.draft_cell<n>(self, cell: Cell, area: Rect, image: [u8], stride: Size) -> Replacement<n>? {
  proved require is_image<n>(image) and stride % n == 0
  claim if result is some(replacement) { replacement.damage.cell == cell }

  part = area.overlap(cell.area())
  at = if stride == 0 { 0 } else { (part.y - area.y) * stride + (part.x - area.x) * n }
  @write_part(cell, part, image[at..], stride)
}

// Whether these are whole pixels, with no color above its alpha.
pub spec fn is_image<n>(bytes: [u8]) -> Bool {
  n == 1 or (n == 4 and bytes.size % 4 == 0 and alpha.is_premultiplied(bytes))
}

// The patch that copies in `pixels`, which fill `area` row by row, apart from any outside `canvas`.
pub fn Sheet.draft_pixels<n>(self, canvas: Rect, area: Rect, pixels: [u8]) -> Patch<n> {
  require pixels.size == area.width * area.height * n
  proved require is_image<n>(pixels)
  claim has_each_cell_once(result)

  inside = area.overlap(canvas)
  if inside.is_empty() { return [] }
  at = ((inside.y - area.y) * area.width + inside.x - area.x) * n
  @draft(cells_in(inside), inside, pixels[at..], area.width * n)
}

// The patch that sets every pixel of `area` to `ink`.
pub fn Sheet.draft_fill<n>(self, area: Rect, ink: [u8; n]) -> Patch<n> {
  proved require block.is_color(ink)
  claim has_each_cell_once(result)

  cells = if @is_erased_by(ink) { @stored_cells_in(area) } else { cells_in(area) }
  @draft(cells, area, ink.repeat(tile_side), 0)
}

// The patch that inverts the colors of `area`. Transparent pixels stay as they are, so it only goes
// through the tiles that are stored.
pub fn draft_inversion(sheet: Sheet<4>, area: Rect) -> Patch<4> {
  require sheet.background == 0
  claim has_each_cell_once(result)
  claim every to: Sheet<4> {
    if patches(result, sheet, to) { is_inversion(sheet, to, area) }
  }

  patch_of(parallel.map(sheet.stored_cells_in(area), cell => invert_cell(sheet, cell, area)))
}

// Returns none if inverting would change nothing.
simd fn invert_cell(sheet: Sheet<4>, cell: Cell, area: Rect) -> Replacement<4>? {
  claim if result is some(replacement) { replacement.damage.cell == cell }
  claim every place: Place {
    was = sheet.block(cell, place)
    now = if result is some(replacement) { replacement.block(sheet, place) } else { was }
    if sheet.background == 0 { inverts_block(was, now, area, cell, place) }
  }

  before = try sheet.tiles.get(cell)
  places = blocks_in(area.overlap(cell.area()), cell)
  var damage = Damage { cell }, builder = Builder<4>()
  for place in places_in(before.painted) {
    invariant every later: Place {
      if has_bit(_rest.left, later) { builder.block(later) == block.transparent<4>() }
    }

    invariant every done: Place {
      if not has_bit(_rest.left, done) {
        inverts_block(before.block(done), builder.block(done), area, cell, done)
          and (damage.rows != 0 or builder.block(done) == before.block(done))
      }
    }

    var next = before.block(place)
    if (places & bit(place)) != 0 {
      was = next
      next = block.inverted(was, pixels_in(area, place, cell))
      damage.note(place, block.differences(next, was))
    }

    prove inverts_block(before.block(place), next, area, cell, place)
    builder.add(place, next)
  }

  if damage.rows == 0 { return none }
  Replacement { damage, tile: builder.finish() }
}

// A channel that's 255 for a block's pixels that are in `area`, and 0 for the others.
inline fn pixels_in(area: Rect, place: Place, cell: Cell) -> Vector {
  claim every half: Half, lane: Lane {
    spot = Spot { place, half, lane }
    block.level_at(result, half, lane)
      == if has_pixel(area, cell.x + spot.x(), cell.y + spot.y()) { 255 } else { 0 }
  }

  (x, y) = (area.x - cell.x - left_of(place), area.y - cell.y - top_of(place))
  block.rectangle(x, y, x + area.width, y + area.height)
}

// The pixels of `area`, row by row.
pub fn Sheet.pixels<n>(self, area: Rect) -> List<u8> {
  var pixels = List.filled(area.width * area.height * n, @background)
  each_part<n>(area, edit pixels, (cell, part, edit image) => {
    tile = @tiles.get(cell) else return
    unlike_background = if @background == 0 { tile.painted } else { all_blocks }
    read_part(
      tile,
      blocks_in(part, cell) & unlike_background,
      cell,
      part,
      edit image,
      area.width * n,
    )
  })

  pixels
}

inline fn area_of(place: Place, cell: Cell) -> Rect {
  Rect {
    x: cell.x + left_of(place),
    y: cell.y + top_of(place),
    width: block_width,
    height: block_height,
  }
}

// In the rest of this file, `image` starts at the first pixel of `part`, which is part of a cell,
// and its rows are `stride` bytes apart.

// Returns none if writing the image would change nothing.
simd fn Sheet.write_part<n>(
  self,
  cell: Cell,
  part: Rect,
  image: [u8],
  stride: Size,
) -> Replacement<n>? {
  proved require is_image<n>(image) and stride % n == 0
  claim if result is some(replacement) { replacement.damage.cell == cell }

  blank = Tile<n>.filled(@background)
  (before, places) = (@tiles.get(cell) else blank, blocks_in(part, cell))
  var damage = Damage { cell }, builder = Builder<n>()
  for place in places_in(places | before.painted) {
    invariant every later: Place {
      if has_bit(_rest.left, later) { builder.block(later) == block.transparent<n>() }
    }

    var next = before.block(place)
    if (places & bit(place)) != 0 {
      was = next
      next = written(was, area_of(place, cell), part, image, stride)
      damage.note(place, block.differences(next, was))
    }

    builder.add(place, next)
  }

  if damage.rows == 0 { return none }
  after = builder.finish()
  Replacement { damage, tile: if after.is_background(@background) { none } else { some(after) } }
}

// The block at `area`, with the image written over it.
inline fn written<n>(was: Block<n>, area: Rect, part: Rect, image: [u8], stride: Size) -> Block<n> {
  proved require block.is_premultiplied(was) and is_image<n>(image) and stride % n == 0
  claim block.is_premultiplied(result)

  if part.contains(area) {
    at = (area.y - part.y) * stride + (area.x - part.x) * n
    for y in 0..block_height { image.prefetch(at + y * stride + tile_side * n) }
    loaded = block.load<n>(image[at..], stride)
    proof block_of_image(image[at..], stride, loaded)
    return loaded
  }

  var spare = [u8(0); 4 * block_width * block_height]
  block.store(was, edit spare, n * block_width)
  proof image_of_block(spare, was)
  each_shared_row<n>(area, part, stride, (in_block, in_image, size) => {
    // Only whole pixels are copied, so no color ends up beside another pixel's alpha.
    invariant is_image<n>(spare)

    spare[in_block..in_block + size].copy_from(image[in_image..in_image + size])
  })

  loaded = block.load<n>(spare, n * block_width)
  loaded
}

simd fn read_part<n>(
  tile: Tile<n>,
  blocks: Blocks,
  cell: Cell,
  part: Rect,
  edit image: [u8],
  stride: Size,
) {
  var spare = [u8(0); 4 * block_width * block_height]
  for place in places_in(blocks) {
    area = area_of(place, cell)
    if part.contains(area) {
      at = (area.y - part.y) * stride + (area.x - part.x) * n
      block.store(tile.block(place), edit image[at..], stride)
      continue
    }

    block.store(tile.block(place), edit spare, n * block_width)
    each_shared_row<n>(area, part, stride, (in_block, in_image, size) => {
      image[in_image..in_image + size].copy_from(spare[in_block..in_block + size])
    })
  }
}

// For each row that a block shares with `part`, gives where its bytes are in the block's own image
// and in the part's, and how many there are.
fn each_shared_row<n>(area: Rect, part: Rect, stride: Size, visit: fn(Size, Size, Size)) {
  shared = area.overlap(part)
  for y in shared.y..shared.y + shared.height {
    visit(
      ((y - area.y) * block_width + shared.x - area.x) * n,
      (y - part.y) * stride + (shared.x - part.x) * n,
      shared.width * n,
    )
  }
}
