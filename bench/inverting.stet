// Times inverting an area, against reading it out and writing it back. Neither is recomposited.

import layers { HistoryLimit, Id, Rect, Stack }
import random
import ./painting

const rounds = 7

// The best time, in microseconds, that a round took for each of its edits.
fn best_time(count: Size, change: fn(Int) fails layers.Refusal) -> Text {
  var best = F64.infinity()
  for _ in 0..rounds {
    start = Clock.monotonic()
    for number in 0..count { change(number) }
    best = min(best, F64((Clock.monotonic() - start).micros()) / F64(count))
  }

  "{best.to_fixed(1)} us".pad_start(14)
}

fn compare(title: Str, edit stack: Stack, id: Id, area: Rect) {
  count = if area == stack.canvas { 10 } else { 2000 }

  // Writing back the same pixels would change no tile, so it takes turns with their inverse.
  first = stack.pixels(id, area)
  stack.invert(id, area)
  images = [first, stack.pixels(id, area)]
  inverting = best_time(count, _ => stack.invert(id, area))
  rewriting = best_time(count, number => {
    _ = stack.pixels(id, area)
    stack.write(id, area, images[number % 2])
  })

  Console.print("{title.pad_end(30)}{inverting}{rewriting}")
}

fn main() {
  var rng = random.new(1)
  var stack = Stack(painting.width, painting.height, HistoryLimit { steps: 1 })
  (band, full) = (stack.add_layer(), stack.add_layer())
  painting.paint_band(edit stack, band, edit rng)

  // No two of its blocks are the same, so none are shared.
  var noise = List<u8>()
  for _ in 0..painting.width * painting.height {
    noise.extend([u8(rng.below(200)), u8(rng.below(200)), u8(rng.below(200)), 200])
  }

  stack.write(full, stack.canvas, noise)
  Console.print("{"invert".pad_start(44)}{"read, write".pad_start(14)}")
  compare("a partly covered layer", edit stack, band, stack.canvas)
  compare("a layer of noise", edit stack, full, stack.canvas)
  for side in [300, 64, 10, 1] {
    area = Rect { x: 70, y: 70, width: side, height: side }
    compare("{side} by {side} pixels of noise", edit stack, full, area)
  }
}
