// An image that only stores the tiles that differ from its background.

import parallel
import ./geometry { Cell, Rect, cells_in, each_part, tile_side }
import ./tile { Rows, Tile, all_rows }

// A layer's pixels or a mask. Tiles are frozen so that the history can share them.
pub data Sheet<n> {
  // The level of every channel where there's no tile.
  background: u8 = 0,
  tiles: Map<Cell, Frozen<Tile<n>>> = Map(),
}

// What to put in a cell, and the rows that this would change.
pub data Replacement<n> { cell: Cell, tile: Frozen<Tile<n>>?, rows: Rows }

pub type Patch<n> = List<Replacement<n>>

// Calls `draw` on a copy of each cell's tile, in parallel, and returns the ones that it changed.
pub fn Sheet.draft<n>(self, cells: [Cell], draw: pure fn(Cell, edit Tile<n>)) -> Patch<n> {
  blank = @blank_tile()
  drafts = parallel.map(cells, cell => {
    @redraw(cell, @tiles.get(cell) else blank, tile => draw(cell, edit tile))
  })

  drafts.filter_map(replacement => replacement)
}

// Calls `draw` on a copy of a cell's tile, which is `before`. Returns none if nothing changed.
pub fn Sheet.redraw<n>(
  self,
  cell: Cell,
  before: Frozen<Tile<n>>,
  draw: pure fn(edit Tile<n>),
) -> Replacement<n>? {
  var after = copy before
  rows = after.edit_value(tile => {
    draw(edit tile)
    tile.finish_edit(before.value)
  })

  if rows == 0 { return none }
  Replacement { cell, tile: if @is_background(after.value) { none } else { some(after) }, rows }
}

// What a cell with no tile looks like.
pub fn Sheet.blank_tile<n>(self) -> Frozen<Tile<n>> { Frozen.of(Tile<n>.filled(@background)) }

fn Sheet.is_background<n>(self, tile: Tile<n>) -> Bool {
  (@background == 0 and tile.painted == 0)
    or (n == 1 and @background == 255 and tile.opaque == all_rows)
}

// Puts a patch's tiles in the sheet, and returns the patch that would put the old ones back.
pub fn Sheet.exchange<n>(edit self, take patch: Patch<n>) -> Patch<n> {
  for edit replacement in patch {
    displaced = @tiles.swap_remove(replacement.cell)
    if replace(edit replacement.tile, displaced) is some(tile) { @tiles[replacement.cell] = tile }
  }

  patch
}

pub fn Sheet.bytes<n>(self) -> Size { @tiles.size * n * tile_side * tile_side }

pub fn patch_bytes<n>(patch: [Replacement<n>]) -> Size {
  patch.count(replacement => replacement.tile is not none) * n * tile_side * tile_side
}

// Makes `first`, which undoes an edit, also undo the next edit, whose own undo is `second`.
pub fn absorb<n>(edit first: Patch<n>, take second: Patch<n>) {
  var positions = Map<Cell, Size>()
  for at, replacement in first { positions[replacement.cell] = at }
  for replacement in take second {
    match positions.get(replacement.cell) {
      some(at) => first[at].rows |= replacement.rows
      none => first.push(replacement)
    }
  }
}

// The patch that copies in `pixels`, which fill `area` row by row, apart from any outside `canvas`.
pub fn Sheet.draft_pixels<n>(self, canvas: Rect, area: Rect, pixels: [u8]) -> Patch<n> {
  require pixels.size == area.width * area.height * n

  inside = area.overlap(canvas)
  @draft(cells_in(inside), (cell, edit tile) => {
    part = inside.overlap(cell.area())
    for y in part.y..part.y + part.height {
      at = ((y - area.y) * area.width + part.x - area.x) * n
      tile.write_row(part.x - cell.x, y - cell.y, pixels[at..at + part.width * n])
    }
  })
}

// The patch that sets every pixel of `area` to `ink`.
pub fn Sheet.draft_fill<n>(self, area: Rect, ink: [u8; n]) -> Patch<n> {
  @draft(cells_in(area), (cell, edit tile) => {
    part = area.overlap(cell.area())
    left = part.x - cell.x
    for y in part.y - cell.y..part.y - cell.y + part.height {
      for channel in 0..n {
        tile.rows[y][channel][left..left + part.width].fill(ink[channel])
      }
    }
  })
}

// The pixels of `area`, row by row.
pub fn Sheet.pixels<n>(self, area: Rect) -> List<u8> {
  var pixels = List.filled(area.width * area.height * n, @background)
  each_part<n>(area, edit pixels, (cell, part, edit image) => {
    tile = @tiles.get(cell) else return
    for row in 0..part.height {
      at = row * area.width * n
      tile.value.read_row(
        part.x - cell.x,
        part.y - cell.y + row,
        edit image[at..at + part.width * n],
      )
    }
  })

  pixels
}
