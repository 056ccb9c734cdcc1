// Times the package on the generated painting. Each edit's time includes recompositing.

import layers { Stack }
import random
import ./painting

fn report(title: Str, times: [Duration], tiles: Int) {
  sorted = times.sorted()
  (median, worst) = (sorted[sorted.size / 2], sorted[sorted.size - 1])
  Console.print(
    "{title.pad_end(20)}{times.size} times, median {median.micros()} us, worst {worst.micros()} us, {tiles / times.size} tiles each"
  )
}

// Times each of `count` edits, along with the refresh after it.
fn measure(
  title: Str,
  count: Size,
  edit stack: Stack,
  change: fn(edit Stack, Int) fails layers.Refusal,
) {
  var times = List<Duration>(), tiles = 0
  for number in 0..count {
    start = Clock.monotonic()
    change(edit stack, number)
    tiles += stack.refresh().size
    times.push(Clock.monotonic() - start)
  }

  report(title, times, tiles)
}

fn main() {
  var rng = random.new(1)
  start = Clock.monotonic()
  var stack = painting.generate(edit rng)
  Console.print("generated in {(Clock.monotonic() - start).ms()} ms")
  measure("first composite", 1, edit stack, (_, _) => {})

  strokes = List.filled_by(600, _ => painting.any_stroke(stack, edit rng))
  measure("stroke", strokes.size, edit stack, (edit edited, n) => {
    edited.stroke(strokes[n].id, strokes[n].brush, strokes[n].points)
  })

  measure("undo", strokes.size, edit stack, (edit edited, _) => { _ = edited.undo() })
  measure("redo", strokes.size, edit stack, (edit edited, _) => { _ = edited.redo() })
  per_stroke = strokes[0].points.size
  measure("one move of the pen", 100 * per_stroke, edit stack, (edit edited, n) => {
    (stroke, at) = (strokes[n / per_stroke], n % per_stroke)
    point = stroke.points[at]
    if at == 0 {
      edited.stroke(stroke.id, stroke.brush, [point])
    } else {
      edited.extend_stroke([point])
    }
  })

  entries = stack.entries()
  measure(
    "change an opacity",
    entries.size - 1,
    edit stack,
    (edit edited, n) => edited.set_opacity(entries[n].id, 150),
  )
  paper = entries[entries.size - 1].id
  measure(
    "whole composite",
    20,
    edit stack,
    (edit edited, n) => edited.set_opacity(paper, u8(254 - n)),
  )
  measure("read the picture", 20, edit stack, (edit edited, _) => {
    _ = edited.picture(edited.canvas)
  })

  rgba = stack.picture(stack.canvas)
  measure(
    "write a whole layer",
    5,
    edit stack,
    (edit edited, _) => edited.write(
      edited.add_layer(layers.Settings { is_visible: false }),
      edited.canvas,
      rgba,
    ),
  )
}
