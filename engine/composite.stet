// Composites one tile of the picture from the layers.
//
// A group is isolated: its members are composited onto transparency, and the result is blended
// with what lies beneath as if it were one layer.

import ./blending { Source, blend_into_image, blend_into_tile }
import ./geometry { Cell, tile_side }
import ./layer { Layer }
import ./pixel { Mode, scale }
import ./tile { Blocks, Tile, all_blocks }

// Where a step's pixels are. A group has only its `members` until they're flattened, and then the
// tile at some position in a list of those.
type Paint = layer(read Tile<4>) | members | flattened(Size)

// Some blocks of one layer or group, which have to be blended.
type Step {
  depth: Size,
  paint: Paint,
  blocks: Blocks,
  mode: Mode,
  opacity: u8,
  mask: read Tile<1>? = none,
}

// Replaces `blocks` of `rgba` with the layers' composite at `cell`, and returns those that might
// have paint. An empty `rgba` is transparent, and only grows if it has to.
pub fn composite(layers: [Layer], cell: Cell, blocks: Blocks, edit rgba: List<u8>) -> Blocks {
  // `pending` is from the bottom up, and a group takes the place of its members there.
  var pending = List<Step>(), flattened = List<Tile<4>>()
  for step in reverse plan(layers, cell, blocks) {
    if step.paint is not :members {
      pending.push(step)
      continue
    }

    first = (pending.find_last_where(earlier => earlier.depth <= step.depth) else -1) + 1
    if first == pending.size { continue }
    var tile = Tile<4>.empty()
    blend_into_tile(pile_of(pending[first..], flattened), blocks_of(pending[first..]), edit tile)
    pending.truncate(first)
    pending.push(Step {
      ..step,
      paint: :flattened(flattened.size),
      blocks: step.blocks & tile.painted,
    })

    flattened.push(tile)
  }

  painted = blocks_of(pending)
  if painted == 0 and rgba.is_empty() { return 0 }
  rgba.grow_to(4 * tile_side * tile_side, 0)
  blend_into_image(pile_of(pending, flattened), blocks, edit rgba)
  painted
}

fn blocks_of(steps: [Step]) -> Blocks {
  var blocks: Blocks = 0
  for step in steps { blocks |= step.blocks }
  blocks
}

fn pile_of(steps: [Step], flattened: [Tile<4>]) -> List<Source> {
  steps.map(step => Source {
    tile: match step.paint {
      :layer(tile) => tile
      :flattened(at) => flattened[at]
      :members => panic("a group is flattened before it's blended")
    },
    blocks: step.blocks,
    mode: step.mode,
    opacity: step.opacity,
    mask: step.mask,
  })
}

// The blocks that the step blends at full strength, in the normal mode.
fn Step.solid_blocks(self) -> Blocks {
  if @mode is not :normal or @opacity < 255 { return 0 }
  @mask?.opaque else all_blocks
}

// The step for `blocks` of a layer, less those that its mask hides.
fn masked_step(layer: Layer, paint: Paint, cell: Cell, blocks: Blocks) -> Step {
  settings = layer.settings
  step = Step { depth: layer.depth, paint, blocks, mode: settings.mode, opacity: settings.opacity }
  mask = layer.mask else return step
  if mask.tiles.get(cell) is some(tile) {
    return Step { ..step, blocks: blocks & tile.painted, mask: tile }
  }

  // The mask is even here, so it acts as an opacity.
  opacity = u8(scale(mask.background, step.opacity))
  Step { ..step, blocks: if opacity == 0 { 0 } else { blocks }, opacity }
}

// Lists the work from the top down, leaving out the blocks that are transparent, masked or covered.
// Most of the time goes in fetching blocks from memory, and these are never fetched.
fn plan(layers: [Layer], cell: Cell, blocks: Blocks) -> List<Step> {
  var steps = List<Step>()

  // For each depth, the blocks that could still be seen of the next layer there.
  var uncovered: List<Blocks> = [blocks]
  for layer in layers {
    uncovered.truncate(layer.depth + 1)
    seen = if layer.shows() { uncovered[layer.depth] } else { u64(0) }
    if layer.pixels is some(sheet) {
      if seen == 0 { continue }
      tile = sheet.tiles.get(cell) else continue
      if (seen & tile.painted) == 0 { continue }
      step = masked_step(layer, :layer(tile), cell, seen & tile.painted)
      uncovered[layer.depth] &= ~(tile.opaque & step.solid_blocks())
      if step.blocks != 0 { steps.push(step) }
    } else {
      step = masked_step(layer, :members, cell, seen)
      uncovered.push(step.blocks)
      if step.blocks != 0 { steps.push(step) }
    }
  }

  steps
}
