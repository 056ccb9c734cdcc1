// The composited picture, and the parts of it that are out of date.

import ./composite { composite }
import ./geometry { Cell, Rect, each_part, tile_side }
import ./layer { Layer }
import ./tile { Rows, Tile, each_row }

const row_bytes = 4 * tile_side

// One cell of the picture.
type Pane {
  cell: Cell,
  // Row by row, as callers read them. It's empty until the pane has paint.
  rgba: List<u8> = [],
  // Every row outside this set is transparent.
  painted: Rows = 0,
  // The rows that edits have affected since they were last composited.
  stale: Rows = 0,
}

pub type Picture {
  // Those that have paint, and aren't stale.
  panes: Map<Cell, Pane>,
  stale: Map<Cell, Pane>,
  // The rows that were recomposited since the caller was last told. They're kept apart so that
  // reading one pixel, as an eyedropper does, can't make a screen miss an update.
  unreported: Map<Cell, Rows>,
}

pub fn Picture.new() -> Picture { Picture { panes: Map(), stale: Map(), unreported: Map() } }

pub fn Picture.mark_stale(edit self, cell: Cell, rows: Rows) {
  if rows == 0 { return }
  if not @stale.has(cell) { @stale[cell] = @panes.swap_remove(cell) else Pane { cell } }
  @stale[cell].stale |= rows
  @unreported.get_or_insert(cell, 0) |= rows
}

pub fn Picture.pixels(edit self, layers: [Layer], area: Rect) -> List<u8> {
  @recomposite(layers)

  // Nearly every area that `refresh` returns is whole rows of one pane.
  top = area.y % tile_side
  if area.width == tile_side and area.x % tile_side == 0 and top + area.height <= tile_side {
    if @panes.get(Cell { x: area.x, y: area.y - top }) is some(pane) {
      return copy pane.rgba[top * row_bytes..(top + area.height) * row_bytes]
    }
  }

  var pixels = List.filled(4 * area.width * area.height, u8(0))
  each_part<4>(area, edit pixels, (cell, part, edit image) => {
    pane = @panes.get(cell) else return
    for row in 0..part.height {
      (from, to) =
        ((part.y - cell.y + row) * row_bytes + 4 * (part.x - cell.x), 4 * row * area.width)
      image[to..to + 4 * part.width].copy_from(pane.rgba[from..from + 4 * part.width])
    }
  })

  pixels
}

// Returns a rectangle in each tile that was recomposited since the last call.
pub fn Picture.refresh(edit self, layers: [Layer]) -> List<Rect> {
  @recomposite(layers)
  replace(edit @unreported, Map()).map((cell, rows) => {
    top = rows.trailing_zeros()
    Rect { ..cell.area(), y: cell.y + top, height: rows.bit_width() - top }
  })
}

fn Picture.recomposite(edit self, layers: [Layer]) {
  if @stale.is_empty() { return }
  var panes = List<Pane>()
  for _, pane in take replace(edit @stale, Map()) { panes.push(pane) }
  panes.parallel_each((_, edit pane) => pane.recomposite(layers))
  for pane in take panes {
    if pane.painted != 0 { @panes[pane.cell] = pane }
  }
}

fn Pane.recomposite(edit self, layers: [Layer]) {
  var tile = Tile<4>.filled(0)
  rows = replace(edit @stale, 0)
  composite(layers, @cell, rows, edit tile)
  @painted = (@painted & ~rows) | tile.painted
  if @painted == 0 { return }
  @rgba.grow_to(tile_side * row_bytes, 0)
  each_row(rows, y => tile.read_row(0, y, edit @rgba.chunk(y, row_bytes)))
}
