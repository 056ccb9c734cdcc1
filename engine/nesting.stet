// The groups and clippings that a walk down the layers is inside, and how much of a cell can still
// be seen in each. A clipping is a base with its clipped layers, and is one level, as a group is.

import ./layer { Id, Layer }
import ./tile { Blocks }

// `end` is the position just past the base and its members.
type Clipping { base: Id, end: Size }

pub type Nesting {
  // The blocks that could still be seen of the next layer at this level, and at each one around it.
  pub readonly uncovered: Blocks,
  around: List<Blocks> = [],
  clippings: List<Clipping> = [],
}

pub fn Nesting.new(blocks: Blocks) -> Nesting { Nesting { uncovered: blocks } }

pub fn Nesting.depth(self) -> Size { @around.size }

// The base of the innermost clipping.
pub fn Nesting.base(self) -> Id? { @clippings.last()?.base }

// Notes that some blocks can't be seen of the layers that are further down at this level.
pub fn Nesting.cover(edit self, blocks: Blocks) { @uncovered &= ~blocks }

pub fn Nesting.enter_group(edit self, seen: Blocks) { @around.push(replace(edit @uncovered, seen)) }

pub fn Nesting.enter_clipping(edit self, base: Id, end: Size, seen: Blocks) {
  @clippings.push(Clipping { base, end })
  @enter_group(seen)
}

// Leaves the groups and clippings that end above the layer at a position.
pub fn Nesting.move_to(edit self, at: Size, layer: Layer) {
  while @clippings.last() is some(clipping) and clipping.end <= at { _ = @clippings.pop() }
  depth = layer.depth + @clippings.size
  if depth < @around.size {
    @uncovered = @around[depth]
    @around.truncate(depth)
  }
}
