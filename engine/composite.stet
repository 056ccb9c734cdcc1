// Composites one tile of the picture from the layers, which are listed from the top down.

import ./blending { blend_tile }
import ./geometry { Cell }
import ./layer { Layer }
import ./tile { Rows, Tile }

// Some rows of one layer, which have to be blended.
type Step { layer: read Layer, rows: Rows }

// Replaces `rows` of `target` with the picture at `cell`.
pub fn composite(layers: [Layer], cell: Cell, rows: Rows, edit target: Tile<4>) {
  target.clear(rows)
  for step in reverse plan(layers, cell, rows) {
    settings = step.layer.settings
    source = step.layer.pixels.tiles[cell].value
    blend_tile(edit target, source, step.rows, settings.mode, settings.opacity, none)
  }
}

// Lists the work from the top down, leaving out the rows that are transparent or covered. Most of
// the time goes in fetching tiles from memory, and these rows are never fetched.
fn plan(layers: [Layer], cell: Cell, rows: Rows) -> List<Step> {
  var steps = List<Step>(), uncovered = rows
  for layer in layers {
    if not layer.shows() { continue }
    tile = layer.pixels.tiles.get(cell) else continue
    if (uncovered & tile.painted) != 0 {
      steps.push(Step { layer, rows: uncovered & tile.painted })
    }

    if layer.settings.mode is :normal and layer.settings.opacity == 255 {
      uncovered &= ~tile.opaque
    }
  }

  steps
}
