// Composites one tile of the picture from the layers.
//
// A group is isolated: its members are composited onto transparency, and the result is blended
// with what lies beneath as if it were one layer.

import ./blending { blend_tile }
import ./geometry { Cell }
import ./layer { Layer }
import ./pixel { scale }
import ./tile { Rows, Tile, all_rows }

// Some rows of one layer or group, which have to be blended.
type Step { layer: read Layer, rows: Rows, opacity: u8, mask: read Tile<1>? }

// The members so far of a group that isn't finished. `depth` is that of the members.
type Partial { depth: Size, tile: Box<Tile<4>> }

// Replaces `rows` of `picture` with the layers' composite at `cell`.
pub fn composite(layers: [Layer], cell: Cell, rows: Rows, edit picture: Tile<4>) {
  picture.clear(rows)
  var groups = List<Partial>()
  for step in reverse plan(layers, cell, rows) {
    if step.layer.pixels is some(sheet) {
      lay(step, sheet.tiles[cell].value, edit picture, edit groups)
    } else if groups.last() is some(last) and last.depth > step.layer.depth {
      members = groups.remove(groups.size - 1)
      lay(step, members.tile, edit picture, edit groups)
    }
  }
}

// Blends a tile onto the group that its layer is in, or onto the picture if there's none.
fn lay(step: Step, source: Tile<4>, edit picture: Tile<4>, edit groups: List<Partial>) {
  depth = step.layer.depth
  if depth == 0 { return step.blend(source, edit picture) }
  if depth > (groups.last()?.depth else 0) {
    groups.push(Partial { depth, tile: Box.of(Tile<4>.filled(0)) })
  }

  step.blend(source, edit groups[groups.size - 1].tile)
}

fn Step.blend(self, source: Tile<4>, edit target: Tile<4>) {
  blend_tile(edit target, source, @rows & source.painted, @layer.settings.mode, @opacity, @mask)
}

// The rows that the step blends at full strength, in the normal mode.
fn Step.solid_rows(self) -> Rows {
  if @layer.settings.mode is not :normal or @opacity < 255 { return 0 }
  @mask?.opaque else all_rows
}

// The step for `rows` of a layer, less those that its mask hides.
fn masked_step(layer: Layer, cell: Cell, rows: Rows) -> Step {
  step = Step { layer, rows, opacity: layer.settings.opacity, mask: none }
  mask = layer.mask else return step
  if mask.tiles.get(cell) is some(tile) {
    return Step { ..step, rows: rows & tile.painted, mask: tile.value }
  }

  // The mask is even here, so it acts as an opacity.
  opacity = u8(scale(mask.background, step.opacity))
  Step { ..step, rows: if opacity == 0 { 0 } else { rows }, opacity }
}

// Lists the work from the top down, leaving out the rows that are transparent, masked or covered.
// Most of the time goes in fetching tiles from memory, and these rows are never fetched.
fn plan(layers: [Layer], cell: Cell, rows: Rows) -> List<Step> {
  var steps = List<Step>()

  // For each depth, the rows that could still be seen of the next layer there.
  var uncovered: List<Rows> = [rows]
  for layer in layers {
    uncovered.truncate(layer.depth + 1)
    var step = masked_step(layer, cell, if layer.shows() { uncovered[layer.depth] } else { 0 })
    if layer.is_group() { uncovered.push(step.rows) }
    if step.rows == 0 { continue }

    if layer.pixels is some(sheet) {
      tile = sheet.tiles.get(cell) else continue
      step.rows &= tile.painted
      uncovered[layer.depth] &= ~(tile.opaque & step.solid_rows())
    }

    if step.rows != 0 { steps.push(step) }
  }

  steps
}
