// Composites one tile of the picture from the layers.
//
// A group is isolated: its members are composited onto transparency, and the result is blended
// with what lies beneath as if it were one layer.

import ./blending { blend_tile }
import ./geometry { Cell }
import ./layer { Layer }
import ./tile { Rows, Tile }

// Some rows of one layer or group, which have to be blended.
type Step { layer: read Layer, rows: Rows }

// The members so far of a group that isn't finished. `depth` is that of the members.
type Partial { depth: Size, tile: Box<Tile<4>> }

// Replaces `rows` of `picture` with the layers' composite at `cell`.
pub fn composite(layers: [Layer], cell: Cell, rows: Rows, edit picture: Tile<4>) {
  picture.clear(rows)
  var groups = List<Partial>()
  for step in reverse plan(layers, cell, rows) {
    if step.layer.pixels is some(sheet) {
      lay(step, sheet.tiles[cell].value, edit picture, edit groups)
    } else if groups.last() is some(last) and last.depth > step.layer.depth {
      members = groups.remove(groups.size - 1)
      lay(step, members.tile, edit picture, edit groups)
    }
  }
}

// Blends a tile onto the group that its layer is in, or onto the picture if there's none.
fn lay(step: Step, source: Tile<4>, edit picture: Tile<4>, edit groups: List<Partial>) {
  depth = step.layer.depth
  if depth == 0 { return step.blend(source, edit picture) }
  if depth > (groups.last()?.depth else 0) {
    groups.push(Partial { depth, tile: Box.of(Tile<4>.filled(0)) })
  }

  step.blend(source, edit groups[groups.size - 1].tile)
}

fn Step.blend(self, source: Tile<4>, edit target: Tile<4>) {
  settings = @layer.settings
  blend_tile(edit target, source, @rows & source.painted, settings.mode, settings.opacity, none)
}

// Lists the work from the top down, leaving out the rows that are transparent or covered. Most of
// the time goes in fetching tiles from memory, and these rows are never fetched.
fn plan(layers: [Layer], cell: Cell, rows: Rows) -> List<Step> {
  var steps = List<Step>()

  // For each depth, the rows that could still be seen of the next layer there.
  var uncovered: List<Rows> = [rows]
  for layer in layers {
    uncovered.truncate(layer.depth + 1)
    var seen = if layer.shows() { uncovered[layer.depth] } else { u64(0) }
    if layer.is_group() { uncovered.push(seen) }
    if seen == 0 { continue }

    if layer.pixels is some(sheet) {
      tile = sheet.tiles.get(cell) else continue
      seen &= tile.painted
      is_solid = layer.settings.mode is :normal and layer.settings.opacity == 255
      if is_solid { uncovered[layer.depth] &= ~tile.opaque }
    }

    if seen != 0 { steps.push(Step { layer, rows: seen }) }
  }

  steps
}
