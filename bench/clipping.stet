// Times drawing on a clipped layer and on its base, against the same drawing in a masked group.
// Pass the number of overlapping figures and of shading layers in each, or leave them out for 3.

import layers { Brush, Id, Ink, Mode, Place, Point, Settings, Stack }
import random { Rng }
import ./painting

const middle = Point { x: 1500.0, y: 1000.0 }
const rounds = 7

// A flat color, and the top one of the layers that shade it.
type Figure { flat: Id, shade: Id }

// Adds a disk. Its shading is either clipped to it, or in a group with it that's masked to its
// shape.
fn add_figure(edit stack: Stack, is_clipped: Bool, shades: Size, edit rng: Rng) -> Figure {
  disk = Brush { ink: painting.any_color(edit rng), radius: 600.0 }
  center = Point { x: middle.x + 300.0 * rng.float(), y: middle.y + 300.0 * rng.float() }
  var place = Place.top
  if not is_clipped {
    group = stack.add_group(Settings { opacity: 230 })
    stack.add_mask(group, 0)
    stack.stroke(group, Brush { ..disk, ink: :mask(255) }, [center])
    place = :inside(group)
  }

  flat = stack.add_layer(Settings { opacity: if is_clipped { 230 } else { 255 } }, place)
  stack.stroke(flat, disk, [center])
  if is_clipped { place = :clipped_to(flat) }
  var shade = flat
  for number in 0..shades {
    shade = stack.add_layer(Settings { mode: Mode.all[number % 3], opacity: 120 }, place)
    stack.fill(shade, stack.canvas, painting.any_color(edit rng))
  }

  Figure { flat, shade }
}

// The mean time, in microseconds, to make one move of the pen and read what it changed.
fn time_a_move(edit stack: Stack, id: Id) -> F64 {
  var rng = random.new(2)
  (strokes, moves) = (100, 50)
  start = Clock.monotonic()
  for _ in 0..strokes {
    brush = Brush { ink: painting.any_color(edit rng), radius: 2.0 + 58.0 * rng.float() }
    (x, y) = (middle.x - 300.0 + 400.0 * rng.float(), middle.y - 200.0 + 700.0 * rng.float())
    stack.stroke(id, brush, [])
    for step in 0..moves {
      stack.extend_stroke([Point { x: x + 8.0 * F64(step), y }])
      for area in stack.refresh() { _ = stack.picture(area) }
    }
  }

  F64((Clock.monotonic() - start).micros()) / F64(strokes * moves)
}

fn main() {
  figures = Env.args().get(0)?.to_int() else 3
  shades = Env.args().get(1)?.to_int() else 3
  for is_clipped in [true, false] {
    var rng = random.new(1)
    var stack = painting.generate(edit rng)
    lowest = add_figure(edit stack, is_clipped, shades, edit rng)
    for _ in 1..figures { _ = add_figure(edit stack, is_clipped, shades, edit rng) }
    _ = stack.refresh()
    for (title, id) in [("shading", lowest.shade), ("flat", lowest.flat)] {
      var best = F64.infinity()
      for _ in 0..rounds { best = min(best, time_a_move(edit stack, id)) }
      way = if is_clipped { "clipped" } else { "masked group" }
      Console.print("{"{title}, {way}".pad_end(24)}{best.to_fixed(1)} us a move")
    }
  }
}
