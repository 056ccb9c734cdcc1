// Any part of an image that's read is just that part of the whole.

import layers { Id, Rect, Stack }
import random

test "an area as large as a tile can lie across two" {
  var stack = Stack(128, 128)
  id = stack.add_layer()
  stack.fill(id, Rect { x: 0, y: 0, width: 128, height: 64 }, :color(255, 0, 0))
  stack.fill(id, Rect { x: 0, y: 64, width: 128, height: 64 }, :color(0, 0, 255))
  (red, blue) = ([u8(255), 0, 0, 255], [u8(0), 0, 255, 255])
  expect stack.picture(Rect { x: 0, y: 32, width: 64, height: 64 })
    == red.repeat(32 * 64) + blue.repeat(32 * 64)
}

// Three tiles each way, and part of a fourth that the canvas cuts off.
const side = 200

// The sides of the canvas and the tiles, the pixels on either side of those, and a tile's middle.
const edges = [0, 1, 32, 63, 64, 65, 96, 127, 128, 129, 191, 192, 193, 199, side]

// A square of noise in a canvas's bottom right corner, so that a byte from the wrong place shows.
// One layer has it as pixels, and an empty one has other noise as its mask.
type Sample {
  stack: Stack,
  square: Rect,
  painted: Id,
  rgba: List<u8>,
  masked: Id,
  levels: List<u8>,
}

// The square starts at a tile's corner. `blank` has a bit for each of its tiles that's left blank.
fn Sample.new(x: Int, y: Int, blank: u16) -> Sample {
  var rng = random.new(1), stack = Stack(x + side, y + side)
  var rgba = List<u8>(), levels = List<u8>()
  for index in 0..side * side {
    tile = index / side / 64 * 4 + index % side / 64
    is_blank = ((blank >> tile) & 1) == 1
    alpha = if is_blank { 0 } else { rng.between(128, 255) }
    for _ in 0..3 { rgba.push(u8(rng.between(0, alpha))) }
    rgba.push(u8(alpha))
    levels.push(if is_blank { 90 } else { u8(rng.below(256)) })
  }

  square = Rect { x, y, width: side, height: side }
  (painted, masked) = (stack.add_layer(), stack.add_layer())
  stack.write(painted, square, rgba)
  stack.add_mask(masked, 90)
  stack.write_mask(masked, square, levels)
  Sample { stack, square, painted, rgba, masked, levels }
}

// `part` is measured from the square's corner.
fn cropped(image: [u8], part: Rect, channels: Int) -> List<u8> {
  var bytes = List<u8>()
  for y in part.y..part.y + part.height {
    at = (y * side + part.x) * channels
    bytes.extend(image[at..at + part.width * channels])
  }

  bytes
}

// Checks the picture, the layer's pixels and the mask.
fn Sample.reads_right(edit self, part: Rect) -> Bool {
  area = Rect { ..part, x: @square.x + part.x, y: @square.y + part.y }
  rgba = cropped(@rgba, part, 4)
  @stack.picture(area) == rgba
    and @stack.pixels(@painted, area) == rgba
    and @stack.mask(@masked, area) == cropped(@levels, part, 1)
}

// Every area whose four sides are among the edges, including the empty ones.
fn parts_between_edges() -> List<Rect> {
  spans =
    edges.flat_map(start => edges.filter(end => end >= start).map(end => (start, end - start)))
  spans.flat_map(((y, height)) => spans.map(((x, width)) => Rect { x, y, width, height }))
}

test "an area reads right wherever it starts and ends among the tiles" {
  // Each tile is blank in one checkerboard, and has paint in the other.
  var sample = Sample(0, 0, each(u16(0), 0x5a5a, 0xa5a5))
  expect parts_between_edges().first_where(part => not sample.reads_right(part)) == none
}

test "any area reads right, anywhere on a canvas of any size" (seed: u32) {
  var rng = random.new(seed)
  (x, y) = (any_corner(edit rng), any_corner(edit rng))
  var sample = Sample(x, y, u16(rng.below(1 << 16) & rng.below(1 << 16)))
  for _ in 0..40 {
    ((left, width), (top, height)) = (any_span(edit rng), any_span(edit rng))
    part = Rect { x: left, y: top, width, height }
    expect sample.reads_right(part)
    if rng.chance(0.05) { _ = sample.stack.refresh() }
  }
}

fn any_corner(edit rng: random.Rng) -> Int { 64 * rng.below(min(1 << rng.below(15), 16_381)) }

// A start and a length. Some are a tile long, and some start or end at one of the edges.
fn any_span(edit rng: random.Rng) -> (Int, Int) {
  (one, other) = (any_position(edit rng), any_position(edit rng))
  if rng.chance(0.3) and one + 64 <= side { return (one, 64) }
  (min(one, other), (one - other).abs())
}

fn any_position(edit rng: random.Rng) -> Int {
  match rng.below(3) {
    0 => 64 * rng.below(4)
    1 => edges[rng.below(edges.size)]
    else => rng.between(0, side)
  }
}
