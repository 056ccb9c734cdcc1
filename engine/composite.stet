// Composites one tile of the picture from the layers.
//
// A group is isolated: its members are composited onto transparency, and the result is blended
// with what lies beneath as if it were one layer.
//
// A base and its clipped layers are composited as a group would be. The group has the base's mode,
// opacity and mask, and its bottom member is the base without them.

import ./blending { Source, blend_into_image, blend_into_tile, strength_at }
import ./color { Color }
import ./geometry { Cell, tile_side }
import ./layer { Id, Layer }
import ./outline { end_of, find_base }
import ./pixel { Mode, scale }
import ./spans { Groups, Span }
import ./tile { Blocks, Spot, Tile, all_blocks, color_in }

// Room for this many saves growing the list for nearly every tile.
const usual_steps = 16

// A span's composite in one cell, as far as it's been needed.
pub type Kept { stamp: Int, known: Blocks = 0, tile: Tile<4> = Tile.empty() }

// Drops what's kept of former spans, and forgets some blocks of some groups.
pub fn outdate(edit kept: List<Kept>, spans: [Span], groups: Groups, blocks: Blocks) {
  for at in reverse 0..kept.size {
    match spans.first_where(span => span.stamp == kept[at].stamp) {
      none => { _ = kept.swap_remove(at) }
      some(span) => if span.is_in(groups) {
        kept[at].known &= ~blocks
        kept[at].tile.clear(blocks)
      }
    }
  }
}

// Where a step's pixels are. A group has only its `members` until they're flattened. The numbers
// are positions in the lists of those tiles.
type Paint = layer(read Tile<4>) | members | flattened(Size) | kept(Size)

// Some blocks of one layer, group or span, which have to be blended.
type Step {
  // How many groups it's inside, counting those that clipping makes.
  depth: Size,
  paint: Paint,
  blocks: Blocks,
  mode: Mode = :normal,
  opacity: u8 = 255,
  mask: read Tile<1>? = none,
  is_clipped: Bool = false,
}

// Replaces `blocks` of `rgba` with the layers' composite at `cell`, and returns those that might
// have paint. An empty `rgba` is transparent, and only grows if it has to.
pub fn composite(
  layers: [Layer],
  spans: [Span],
  cell: Cell,
  blocks: Blocks,
  edit kept: List<Kept>,
  edit rgba: List<u8>,
) -> Blocks {
  // `pending` is from the bottom up, and a group or a span takes the place of its layers there.
  var pending = List<Step>(), flattened = List<Tile<4>>()
  steps = plan(layers, spans, cell, blocks, edit kept)
  pending.reserve(steps.size)
  for step in reverse steps {
    match step.paint {
      :layer(_) | :flattened(_) => pending.push(step)
      :kept(at) => {
        first = first_at_depth(pending, step.depth)
        if first < pending.size {
          var tile = replace(edit kept[at].tile, Tile.empty())
          flatten(pending[first..], edit flattened, kept, edit tile)
          kept[at].tile = tile
          pending.truncate(first)
        }

        kept[at].known |= step.blocks
        pending.push(Step { ..step, blocks: step.blocks & kept[at].tile.painted })
      }
      :members => {
        first = first_at_depth(pending, step.depth + 1)
        if first == pending.size { continue }

        // In any mode, a pixel over nothing is itself, unless it's clipped.
        var paint = pending[first].paint, painted = pending[first].blocks
        if first + 1 < pending.size or pending[first].is_scaled() or pending[first].is_clipped {
          var tile = Tile<4>.empty()
          flatten(pending[first..], edit flattened, kept, edit tile)
          (paint, painted) = (:flattened(flattened.size), tile.painted)
          flattened.push(tile)
        }

        pending.truncate(first)
        pending.push(Step { ..step, paint, blocks: painted })
      }
    }
  }

  painted = blocks_of(pending)
  if painted == 0 and rgba.is_empty() { return 0 }
  rgba.grow_to(4 * tile_side * tile_side, 0)
  blend_into_image(pile_of(pending, flattened, kept), blocks, edit rgba)
  painted
}

// Where the steps at the top of the pile that are at least this deep begin.
fn first_at_depth(pending: [Step], depth: Size) -> Size {
  (pending.find_last_where(step => step.depth < depth) else -1) + 1
}

// Blends the steps at the top of the pile, and drops their flattened tiles, which are the latest.
fn flatten(steps: [Step], edit flattened: List<Tile<4>>, kept: [Kept], edit target: Tile<4>) {
  blend_into_tile(pile_of(steps, flattened, kept), blocks_of(steps), edit target)
  flattened.truncate(flattened.size - steps.count(step => step.paint is :flattened(_)))
}

// The blocks in which blending these may leave some paint.
fn blocks_of(steps: [Step]) -> Blocks {
  var blocks: Blocks = 0
  for step in steps {
    if not step.is_clipped { blocks |= step.blocks }
  }

  blocks
}

fn pile_of(steps: [Step], flattened: [Tile<4>], kept: [Kept]) -> List<Source> {
  steps.map(
    step => Source(
      tile: match step.paint {
        :layer(tile) => tile
        :flattened(at) => flattened[at]
        :kept(at) => kept[at].tile
        :members => panic("a group is flattened before it's blended")
      },
      blocks: step.blocks,
      mode: step.mode,
      opacity: step.opacity,
      mask: step.mask,
      is_clipped: step.is_clipped,
    )
  )
}

// How much of the step's pixel is blended.
spec fn Step.strength(self, spot: Spot) -> u16 {
  if has_bit(@blocks, spot.place) { strength_at(@opacity, @mask, spot) } else { 0 }
}

fn Step.is_scaled(self) -> Bool {
  claim result or every spot: Spot {
    if has_bit(@blocks, spot.place) { @strength(spot) == 255 }
  }

  @opacity < 255 or @mask is not none
}

// The blocks in which blending this tile hides whatever is beneath it.
fn Step.covered_by(self, tile: Tile<4>) -> Blocks {
  claim every spot: Spot, below: Color {
    if has_bit(result, spot.place) and below.is_premultiplied() {
      color_in(tile, spot).scaled(@strength(spot)).on(below, @mode) == color_in(tile, spot)
    }
  }

  // A clipped layer takes its alpha from what's beneath it.
  claim if @is_clipped { result == 0 }

  if @mode is not :normal or @opacity < 255 or @is_clipped { return 0 }
  @blocks & tile.opaque & (@mask?.opaque else all_blocks)
}

// The step for `blocks` of a layer, less those that its mask hides.
fn masked_step(layer: Layer, depth: Size, paint: Paint, cell: Cell, blocks: Blocks) -> Step {
  claim result.mode == layer.settings.mode and result.depth == depth
  claim result.is_clipped == (layer.base is not none)
  claim every spot: Spot {
    result.strength(spot)
      == if has_bit(blocks, spot.place) { layer.strength(cell, spot) } else { 0 }
  }

  settings = layer.settings
  step = Step {
    depth,
    paint,
    blocks,
    mode: settings.mode,
    opacity: settings.opacity,
    is_clipped: layer.base is not none,
  }

  mask = layer.mask else return step
  if mask.tiles.get(cell) is some(tile) {
    return Step { ..step, blocks: blocks & tile.painted, mask: tile }
  }

  // The mask is even here, so it acts as an opacity.
  opacity = u8(scale(mask.background, step.opacity))
  Step { ..step, blocks: if opacity == 0 { 0 } else { blocks }, opacity }
}

// The step that blends a base with its clipped layers on it. They leave its alpha as it is, so it
// has paint and covers `uncovered` just where it would without them.
fn clipping_step(base: Layer, depth: Size, cell: Cell, edit uncovered: Blocks) -> Step {
  seen = if base.shows() { uncovered } else { u64(0) }
  sheet = base.pixels else return masked_step(base, depth, :members, cell, seen)
  tile = sheet.tiles.get(cell) else return Step { depth, paint: :members, blocks: 0 }
  step = masked_step(base, depth, :members, cell, seen & tile.painted)
  uncovered &= ~step.covered_by(tile)
  step
}

// A base whose branch `plan` is partway through.
type Clipping { base: Id, end: Size }

// Lists the work from the top down, leaving out the blocks that are transparent, masked, covered
// or already kept. Most of the time goes in fetching blocks from memory, and these are never
// fetched.
fn plan(
  layers: [Layer],
  spans: [Span],
  cell: Cell,
  blocks: Blocks,
  edit kept: List<Kept>,
) -> List<Step> {
  var steps = List<Step>()
  steps.reserve(usual_steps)

  // For each depth, the blocks that could still be seen of the next layer there.
  var uncovered: List<Blocks> = [blocks]
  var clippings = List<Clipping>(), next = 0, next_span = 0
  while next < layers.size {
    layer = layers[next]
    while clippings.last() is some(clipping) and clipping.end <= next { _ = clippings.pop() }
    depth: Size = layer.depth + clippings.size
    new_base = if layer.base == clippings.last()?.base { none } else { layer.base }
    uncovered.truncate(depth + 1)
    while next_span < spans.size and spans[next_span].start < next { next_span += 1 }

    // A clipping's span waits until its group has begun.
    if spans.get(next_span) is some(span)
        and span.start == next
        and not (span.is_clipping and new_base is not none) {
      next_span += 1
      wanted = uncovered[depth]
      if wanted != 0 {
        at = kept.find_where(entry => entry.stamp == span.stamp) else kept.size
        if at == kept.size { kept.push(Kept { stamp: span.stamp }) }
        steps.push(Step { depth, paint: :kept(at), blocks: wanted })
        uncovered[depth] &= ~kept[at].known
      }

      if uncovered[depth] == 0 {
        next = span.end
        continue
      }
    }

    if new_base is some(id) {
      base = find_base(layers, next, id)
      step = clipping_step(layers[base], depth, cell, edit uncovered[depth])
      end = end_of(layers, base)
      if step.blocks == 0 {
        next = end
        continue
      }

      steps.push(step)
      uncovered.push(step.blocks)
      clippings.push(Clipping { base: id, end })
      continue
    }

    next += 1
    is_base = clippings.last()?.base == layer.id
    seen = if layer.shows() { uncovered[depth] } else { u64(0) }
    if layer.pixels is some(sheet) {
      if seen == 0 { continue }
      tile = sheet.tiles.get(cell) else continue
      if (seen & tile.painted) == 0 { continue }
      step = if is_base {
        Step { depth, paint: :layer(tile), blocks: seen & tile.painted }
      } else {
        masked_step(layer, depth, :layer(tile), cell, seen & tile.painted)
      }

      uncovered[depth] &= ~step.covered_by(tile)
      if step.blocks != 0 { steps.push(step) }
    } else {
      step = if is_base {
        Step { depth, paint: :members, blocks: seen }
      } else {
        masked_step(layer, depth, :members, cell, seen)
      }

      uncovered.push(step.blocks)
      if step.blocks != 0 { steps.push(step) }
    }
  }

  steps
}
