// The composited picture, and the parts of it that are out of date.

import ./composite { composite }
import ./geometry { Cell, Rect }
import ./layer { Layer }
import ./sheet { Sheet }
import ./tile { Rows, Tile }

pub type Picture {
  sheet: Sheet<4>,
  // The rows that edits have affected since they were last composited.
  stale: Map<Cell, Rows>,
  // The rows that were recomposited since the caller was last told. They're kept apart so that
  // reading one pixel, as an eyedropper does, can't make a screen miss an update.
  unreported: Map<Cell, Rows>,
}

type Job { cell: Cell, rows: Rows, tile: Frozen<Tile<4>>? }

pub fn Picture.new() -> Picture { Picture { sheet: Sheet {}, stale: Map(), unreported: Map() } }

pub fn Picture.mark_stale(edit self, cell: Cell, rows: Rows) {
  if rows != 0 { @stale.get_or_insert(cell, 0) |= rows }
}

pub fn Picture.pixels(edit self, layers: [Layer], area: Rect) -> List<u8> {
  @recomposite(layers)
  @sheet.pixels(area)
}

// Returns a rectangle in each tile that was recomposited since the last call.
pub fn Picture.refresh(edit self, layers: [Layer]) -> List<Rect> {
  @recomposite(layers)
  replace(edit @unreported, Map()).map((cell, rows) => {
    top = rows.trailing_zeros()
    Rect { ..cell.area(), y: cell.y + top, height: rows.bit_width() - top }
  })
}

fn Picture.recomposite(edit self, layers: [Layer]) {
  // Each job takes its tile out of the sheet, so that it can be edited without a copy.
  var jobs = List<Job>()
  for cell, rows in replace(edit @stale, Map()) {
    jobs.push(Job { cell, rows, tile: @sheet.tiles.swap_remove(cell) })
    @unreported.get_or_insert(cell, 0) |= rows
  }

  jobs.parallel_each((_, edit job) => {
    var tile = job.tile.take() else Frozen.of(Tile<4>.filled(0))
    tile.edit_value(target => composite(layers, job.cell, job.rows, edit target))
    if tile.painted != 0 { job.tile = tile }
  })

  for job in take jobs {
    if take job.tile is some(tile) { @sheet.tiles[job.cell] = tile }
  }
}
