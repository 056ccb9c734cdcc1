# layers

This Stet package gives a painting program its layers. You can draw on them, reorder, hide, mask and
group them, clip one to another, blend them in twelve modes, and undo and redo every edit. After an
edit, the package works out only the part of the picture that was affected, and tells you which
areas to redraw. Your program supplies the window and the files.

## Try it

In an empty folder, make a program and add the package to it. In place of `PATH-TO-LAYERS`, write
the full path of the folder that holds this file.

```sh
stet new sketch tool empty
cd sketch
stet add PATH-TO-LAYERS paint/layers
```

Replace src/main.stet with this, which paints a red line on white paper and shades it.

```stet
import paint/layers { Brush, Point, Rect, Settings, Stack }

fn main() {
  var stack = Stack(128, 64)
  paper = stack.add_layer(Settings { name: "paper" })
  stack.fill(paper, stack.canvas, :color(255, 255, 255))
  _ = stack.refresh()

  // The pen goes down, and then moves. The whole stroke is one edit.
  line = stack.add_layer(Settings { name: "line" })
  stack.stroke(line, Brush { ink: :color(200, 0, 0), radius: 8.0 }, [Point { x: 20.0, y: 32.0 }])
  stack.extend_stroke([Point { x: 100.0, y: 32.0 }])

  // This layer is gray all over, but it's clipped, so it only darkens the line.
  shade = stack.add_layer(Settings { name: "shade", mode: :multiply }, :clipped_to(line))
  stack.fill(shade, stack.canvas, :color(128, 128, 128))

  // Once a frame, copy the areas that changed to your screen.
  for area in stack.refresh().sorted_by(changed => changed.x) {
    rgba = stack.picture(area)
    Console.print("redraw {area} from {rgba.size} bytes")
  }

  show(edit stack, "the paper", 60, 0)
  show(edit stack, "the line", 60, 32)
  _ = stack.undo()
  show(edit stack, "the line after an undo", 60, 32)
}

fn show(edit stack: Stack, title: Str, x: Int, y: Int) {
  rgba = stack.picture(Rect { x, y, width: 1, height: 1 })
  Console.print("{title} is {rgba.map(level => Int(level))}")
}
```

Then run `stet run`, which prints this.

```text
redraw Rect { x: 0, y: 24, width: 64, height: 16 } from 4096 bytes
redraw Rect { x: 64, y: 24, width: 64, height: 16 } from 4096 bytes
the paper is [255, 255, 255, 255]
the line is [100, 0, 0, 255]
the line after an undo is [200, 0, 0, 255]
```

## What you can do

| To | Call |
|-|-|
| Arrange layers and groups | `add_layer`, `add_group`, `move`, `remove` |
| Change how one looks | `set_visible`, `set_opacity`, `set_mode`, `set_settings`, `add_mask`, `remove_mask` |
| Draw or erase | `stroke`, `extend_stroke`, `fill`, `invert` |
| Load and save | `write`, `write_mask`, `pixels`, `mask`, `entries`, `settings` |
| Show the picture | `refresh`, `picture` |
| Go back | `undo`, `redo`, `undo_count`, `redo_count` |

layers.stet describes each call, and NOTES.md has the finer rules. A call that can't be done fails
with a `Refusal`.

- A pixel is four bytes: red, green, blue and alpha, with the colors premultiplied by the alpha.
  `premultiply` and `unpremultiply` convert from and to what image files hold. Opacities and masks
  run from 0 to 255.
- The modes are `normal`, `multiply`, `screen`, `overlay`, `darken`, `lighten`, `color_dodge`,
  `color_burn`, `hard_light`, `soft_light`, `difference` and `add`.
- A group's members blend only with each other, and the result blends with what's beneath by the
  group's mode, opacity and mask. Groups nest to any depth.
- A layer or a group can be clipped to another, its base, and then shows only where that has paint.
  Clipped layers keep all their pixels, sit directly above their base, and are moved or removed with
  it. They blend onto it from the bottom up, and the result takes its mode, opacity and mask.
  Nothing can be both clipped and a base.
- Inverting turns each color of a layer into its alpha minus that color, so black becomes white and
  soft edges stay soft.
- Each edit is one step of the history, even if it changes nothing. The history keeps 1,000 steps,
  or fewer if they pass 1 GiB. To choose, write
  `Stack(width, height, HistoryLimit { steps, bytes })`.
- A canvas's side can be up to 2^20 pixels, and a brush's radius up to 4,095.

## What may surprise you

- Each change of a setting is a step of the history and ends the redos, even in a slider's drag, or
  to the value that it already has.
- An id from another stack isn't always refused. It may name a layer of this one.
- A stroke is a row of round marks, and can stop up to one gap between them short of its last point.
- Very faint strokes stall short of their color, however many you draw.
- A blank canvas takes almost no memory, but a fill takes some wherever it changes a layer or a
  mask. Flat color counts at its full size toward the history's limit.
- A size, a rectangle, a radius or a spacing that's outside its type's range isn't refused, but
  panics. So does giving `premultiply` or `unpremultiply` part of a pixel.

## What's proved

The proofs are about what the layers store, and about calls that return. None says that a call
can't panic or run out of memory.

- Undo brings back exactly the pixels, masks, settings and arrangement from before the edit, and
  redo exactly what was undone. An edit that's just been made can be undone, unless the limit is 0
  steps.
- A refused call leaves the stack and its history exactly as they were.
- An edit changes only the layer that it names, and the members and clipped layers that are moved or
  removed with it. Arranging one layer never changes what another is clipped to.
- Inverting changes just the colors in its area, and doing it twice gives back the same pixels.
- No layer ever stores a color above its alpha.
- The code that blends pixels gives the same answer for each as a plain, slow version in tests/, in
  every mode, at any opacity and mask, clipped or not. A transparent pixel changes nothing beneath
  it.
- The code that places a stroke's marks always comes to an end, and adds none for a pen that rests
  and presses no harder than it has on that spot. How `stroke` uses that code is only tested.

## What's only tested

- After random edits, the whole picture is identical to one that the plain version makes from
  scratch. So is a screen that redraws only what `refresh` returns. The proofs don't cover choosing
  what to blend and when.
- A hidden or fully transparent layer never changes the picture, and clipped layers never change
  its alpha.
- Reading any part of a layer, a mask or the picture gives the right bytes, and a painting can be
  rebuilt from what's read.
- Layers go where they're put, and fills, writes and strokes paint what they should. A tap is as
  large as its hardest press, and a thin line is as heavy as it's wide.
- A refused call gives the right `Refusal`, and the history keeps just the steps that fit its
  limits.
- An edit recomposites only what it affects, and its time and memory don't grow with blank canvas.
- A program that uses the package can be released.

## Working on the package

Run these in the folder that holds this file.

- `stet prove` checks the proofs, and `stet test --scripts` runs the tests. They include several
  hundred strokes and undos on a six-megapixel painting of thirty layers.
- `stet build bench/sitting.stet -o tmp/sitting && tmp/sitting` times a session on such a painting.
- `stet build demo/main.stet -o tmp/demo && tmp/demo` paints a sunset, and saves it as sunset.bmp.
