// Composites one tile of the picture from the layers.
//
// A group is isolated: its members are composited onto transparency, and the result is blended
// with what lies beneath as if it were one layer.
//
// A base and its clipped layers are composited as a group would be. The group has the base's mode,
// opacity and mask, and its bottom member is the base without them.

import ./blending { Source, blend_into_image, blend_into_tile, strength_at }
import ./color { Color }
import ./geometry { Cell, tile_side }
import ./layer { Layer }
import ./nesting { Nesting }
import ./outline { end_of, find_base }
import ./pixel { Mode, scale }
import ./spans { Groups, Span }
import ./tile { Blocks, Spot, Tile, all_blocks, color_in }

// Room for this many saves growing the list for nearly every tile.
const usual_steps = 16

// A span's composite in one cell, as far as it's been needed.
pub type Kept { stamp: Int, known: Blocks = 0, tile: Tile<4> = Tile.empty() }

// Drops what's kept of former spans, and forgets some blocks of some groups.
pub fn outdate(edit kept: List<Kept>, spans: [Span], groups: Groups, blocks: Blocks) {
  for at in reverse 0..kept.size {
    match spans.first_where(span => span.stamp == kept[at].stamp) {
      none => { _ = kept.swap_remove(at) }
      some(span) => if span.is_in(groups) {
        kept[at].known &= ~blocks
        kept[at].tile.clear(blocks)
      }
    }
  }
}

// Where a step's pixels are. A group has only its `members` until they're flattened. The numbers
// are positions in the lists of those tiles.
type Paint = layer(read Tile<4>) | members | flattened(Size) | kept(Size)

// Some blocks of one layer, group or span, which have to be blended.
type Step {
  // How many groups it's inside, counting those that clipping makes.
  depth: Size,
  paint: Paint,
  blocks: Blocks,
  mode: Mode = :normal,
  opacity: u8 = 255,
  mask: read Tile<1>? = none,
  is_clipped: Bool = false,
}

// Replaces `blocks` of `rgba` with the layers' composite at `cell`, and returns those that might
// have paint. An empty `rgba` is transparent, and only grows if it has to.
pub fn composite(
  layers: [Layer],
  spans: [Span],
  cell: Cell,
  blocks: Blocks,
  edit kept: List<Kept>,
  edit rgba: List<u8>,
) -> Blocks {
  // `pending` is from the bottom up, and a group or a span takes the place of its layers there.
  var pending = List<Step>(), flattened = List<Tile<4>>()
  steps = plan(layers, spans, cell, blocks, edit kept)
  pending.reserve(steps.size)
  for step in reverse steps {
    match step.paint {
      :layer(_) | :flattened(_) => pending.push(step)
      :kept(at) => {
        first = first_at_depth(pending, step.depth)
        if first < pending.size {
          var tile = replace(edit kept[at].tile, Tile.empty())
          flatten(pending[first..], edit flattened, kept, edit tile)
          kept[at].tile = tile
          pending.truncate(first)
        }

        kept[at].known |= step.blocks
        pending.push(Step { ..step, blocks: step.blocks & kept[at].tile.painted })
      }
      :members => {
        first = first_at_depth(pending, step.depth + 1)
        if first == pending.size { continue }

        // In any mode, a pixel over nothing is itself, unless it's clipped.
        var paint = pending[first].paint, painted = pending[first].blocks
        if first + 1 < pending.size or pending[first].is_scaled() or pending[first].is_clipped {
          var tile = Tile<4>.empty()
          flatten(pending[first..], edit flattened, kept, edit tile)
          (paint, painted) = (:flattened(flattened.size), tile.painted)
          flattened.push(tile)
        }

        pending.truncate(first)
        pending.push(Step { ..step, paint, blocks: painted })
      }
    }
  }

  painted = blocks_of(pending)
  if painted == 0 and rgba.is_empty() { return 0 }
  rgba.grow_to(4 * tile_side * tile_side, 0)
  blend_into_image(pile_of(pending, flattened, kept), blocks, edit rgba)
  painted
}

// Where the steps at the top of the pile that are at least this deep begin.
fn first_at_depth(pending: [Step], depth: Size) -> Size {
  (pending.find_last_where(step => step.depth < depth) else -1) + 1
}

// Blends the steps at the top of the pile, and drops their flattened tiles, which are the latest.
fn flatten(steps: [Step], edit flattened: List<Tile<4>>, kept: [Kept], edit target: Tile<4>) {
  blend_into_tile(pile_of(steps, flattened, kept), blocks_of(steps), edit target)
  flattened.truncate(flattened.size - steps.count(step => step.paint is :flattened(_)))
}

// The blocks in which blending these may leave some paint.
fn blocks_of(steps: [Step]) -> Blocks {
  var blocks: Blocks = 0
  for step in steps {
    if not step.is_clipped { blocks |= step.blocks }
  }

  blocks
}

fn pile_of(steps: [Step], flattened: [Tile<4>], kept: [Kept]) -> List<Source> {
  steps.map(
    step => Source(
      tile: match step.paint {
        :layer(tile) => tile
        :flattened(at) => flattened[at]
        :kept(at) => kept[at].tile
        :members => panic("a group is flattened before it's blended")
      },
      blocks: step.blocks,
      mode: step.mode,
      opacity: step.opacity,
      mask: step.mask,
      is_clipped: step.is_clipped,
    )
  )
}

// How much of the step's pixel is blended.
spec fn Step.strength(self, spot: Spot) -> u16 {
  if has_bit(@blocks, spot.place) { strength_at(@opacity, @mask, spot) } else { 0 }
}

fn Step.is_scaled(self) -> Bool {
  claim result or every spot: Spot {
    if has_bit(@blocks, spot.place) { @strength(spot) == 255 }
  }

  @opacity < 255 or @mask is not none
}

// The blocks in which blending this tile hides whatever is beneath it.
fn Step.covered_by(self, tile: Tile<4>) -> Blocks {
  claim every spot: Spot, below: Color {
    if has_bit(result, spot.place) and below.is_premultiplied() {
      color_in(tile, spot).scaled(@strength(spot)).on(below, @mode) == color_in(tile, spot)
    }
  }

  // A clipped layer takes its alpha from what's beneath it.
  claim if @is_clipped { result == 0 }

  if @mode is not :normal or @opacity < 255 or @is_clipped { return 0 }
  @blocks & tile.opaque & (@mask?.opaque else all_blocks)
}

// The same, for the step's own paint. A group's isn't known until it's flattened.
fn Step.covered(self) -> Blocks {
  if @paint is :layer(tile) { @covered_by(tile) } else { 0 }
}

// The step for `blocks` of a layer, less those that its mask hides.
fn masked_step(layer: Layer, depth: Size, paint: Paint, cell: Cell, blocks: Blocks) -> Step {
  claim result.mode == layer.settings.mode and result.depth == depth
  claim result.is_clipped == (layer.base is not none)
  claim every spot: Spot {
    result.strength(spot)
      == if has_bit(blocks, spot.place) { layer.strength(cell, spot) } else { 0 }
  }

  settings = layer.settings
  step = Step {
    depth,
    paint,
    blocks,
    mode: settings.mode,
    opacity: settings.opacity,
    is_clipped: layer.base is not none,
  }

  mask = layer.mask else return step
  if mask.tiles.get(cell) is some(tile) {
    return Step { ..step, blocks: blocks & tile.painted, mask: tile }
  }

  // The mask is even here, so it acts as an opacity.
  opacity = u8(scale(mask.background, step.opacity))
  Step { ..step, blocks: if opacity == 0 { 0 } else { blocks }, opacity }
}

// Lists the work from the top down, leaving out the blocks that are transparent, masked, covered
// or already kept. Most of the time goes in fetching blocks from memory, and these are never
// fetched.
fn plan(
  layers: [Layer],
  spans: [Span],
  cell: Cell,
  blocks: Blocks,
  edit kept: List<Kept>,
) -> List<Step> {
  var planner = Planner { layers, spans, cell, nesting: Nesting(blocks) }, next: Size = 0
  planner.steps.reserve(usual_steps)
  while next < layers.size { next = planner.visit(next, edit kept) }
  planner.steps
}

// A walk down the layers, for one cell. What it does for every layer is inlined, since most layers
// have no paint there, and calls would be much of their cost.
type Planner {
  layers: [Layer],
  // Those that the walk hasn't passed.
  spans: [Span],
  cell: Cell,
  nesting: Nesting,
  steps: List<Step> = [],
}

// Plans all that starts at a position, from the outside in: a span, a clipping, the clipping's own
// span, and the layer. Returns the next position that may need a step.
inline fn Planner.visit(edit self, at: Size, edit kept: List<Kept>) -> Size {
  layer = @layers[at]
  @nesting.move_to(at, layer)
  if @span_at(at, is_clipping: false) is some(span) and @reuse(span, edit kept) { return span.end }

  if layer.base is some(id) and @nesting.base() != id {
    base = find_base(@layers, at, id)
    end = end_of(@layers, base)
    if not @open_clipping(@layers[base], end) { return end }
    if @span_at(at, is_clipping: true) is some(span) and @reuse(span, edit kept) { return end }
  }

  @add_layer(layer)
  at + 1
}

// The span that starts at a position and is a clipping, or the one that isn't.
fn Planner.span_at(edit self, at: Size, is_clipping: Bool) -> Span? {
  while @spans.first() is some(span) and span.start < at { @spans = @spans[1..] }
  for span in @spans {
    if span.start > at { break }
    if (span.kind is :clipping(_)) == is_clipping { return span }
  }

  none
}

// Adds the step for what's kept of a span. Returns false if its layers have to be planned too, for
// some blocks that aren't known yet.
fn Planner.reuse(edit self, span: Span, edit kept: List<Kept>) -> Bool {
  wanted = @nesting.uncovered
  if wanted == 0 { return true }
  at = kept.find_where(entry => entry.stamp == span.stamp) else kept.size
  if at == kept.size { kept.push(Kept { stamp: span.stamp }) }
  @steps.push(Step { depth: @nesting.depth(), paint: :kept(at), blocks: wanted })
  @nesting.cover(kept[at].known)
  @nesting.uncovered == 0
}

// Adds the step that blends a base with its clipped layers on it, or returns false if none of that
// can be seen. They leave its alpha as it is, so it has paint and covers just as it would alone.
fn Planner.open_clipping(edit self, base: Layer, end: Size) -> Bool {
  from base

  step = @step_for(base) else return false
  @steps.push(Step { ..step, paint: :members })
  @nesting.cover(step.covered())
  @nesting.enter_clipping(base.id, end, step.blocks)
  true
}

inline fn Planner.add_layer(edit self, layer: Layer) {
  from layer

  step = @step_for(layer) else {
    if layer.is_group() { @nesting.enter_group(0) }
    return
  }

  @steps.push(step)
  if layer.is_group() { @nesting.enter_group(step.blocks) } else { @nesting.cover(step.covered()) }
}

// The step for a layer or a group, if any of it can be seen.
inline fn Planner.step_for(self, layer: Layer) -> Step? {
  from layer

  var blocks = @nesting.uncovered, paint: Paint = :members
  if blocks == 0 or not layer.shows() { return none }
  if layer.pixels is some(sheet) {
    tile = try sheet.tiles.get(@cell)
    (blocks, paint) = (blocks & tile.painted, :layer(tile))
    if blocks == 0 { return none }
  }

  // A base's mode, opacity and mask are in its clipping's step, and mustn't apply twice.
  depth = @nesting.depth()
  if @nesting.base() == layer.id { return Step { depth, paint, blocks } }
  step = masked_step(layer, depth, paint, @cell, blocks)
  if step.blocks == 0 { none } else { some(step) }
}
