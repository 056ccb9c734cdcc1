# layers

A layer stack for painting programs, as a Stet package. It has drawable layers, masks, groups,
clipping, twelve blend modes, and undo and redo, and it recomposites only the tiles that an edit
affects.

Add it to your program with `stet add PATH-TO-THIS-FOLDER paint/layers`.

```stet
import paint/layers { Brush, Point, Settings, Stack }

fn main() {
  var stack = Stack(800, 600)
  paper = stack.add_layer(Settings { name: "paper" })
  stack.fill(paper, stack.canvas, :color(250, 245, 230))
  ink = stack.add_layer(Settings { name: "ink", mode: :multiply })
  _ = stack.refresh()

  // The pen goes down, and then moves. The whole stroke is one step of the history.
  brush = Brush { ink: :color(30, 60, 200), radius: 8.0 }
  stack.stroke(ink, brush, [Point { x: 100.0, y: 100.0 }])
  stack.extend_stroke([Point { x: 180.0, y: 110.0, pressure: 0.5 }])

  // Once a frame, copy the areas that changed to your screen.
  for area in stack.refresh() {
    rgba = stack.picture(area)
    Console.print("redraw {area} from {rgba.size} bytes")
  }

  _ = stack.undo()
}
```

demo/main.stet is a longer example, which saves sunset.bmp. To build and run it:
`stet build demo/main.stet -o tmp/demo && tmp/demo`.

## Calls

| To | Call |
|-|-|
| Arrange | `add_layer`, `add_group`, `move`, `remove`. A place is `:top`, `:bottom`, `:above(id)`, `:below(id)`, `:inside(group)` or `:clipped_to(base)` |
| Restyle | `set_visible`, `set_opacity`, `set_mode`, `set_settings` |
| Draw | `stroke`, `extend_stroke`, `fill`. An ink is `:color(r, g, b)`, `:eraser`, or `:mask(level)` to draw on the mask |
| Invert the colors of an area of a layer | `invert` |
| Mask a layer or a group | `add_mask`, `remove_mask` |
| Load and save | `write`, `write_mask`, `pixels`, `mask`, `entries`, `settings` |
| Show | `refresh`, `picture` |
| Go back | `undo`, `redo`, `undo_count`, `redo_count` |

layers.stet describes each one. A call that can't be done fails with a `Refusal`.

- **Pixels** are 8-bit RGBA with premultiplied alpha, row by row. `premultiply` and `unpremultiply`
  convert to and from what image files hold. Opacities and masks run from 0 to 255.
- **The modes** are `normal`, `multiply`, `screen`, `overlay`, `darken`, `lighten`, `color_dodge`,
  `color_burn`, `hard_light`, `soft_light`, `difference` and `add`. They follow the W3C's formulas,
  apart from `soft_light`, which is Pegtop's, and `add`, which is the sum of the colors up to white.
- **Groups** are isolated. Their members blend only with each other, and the result blends with
  what's beneath by the group's own mode, opacity and mask. They nest to any depth.
- **A tap** makes a dot as large as its hardest press, to within a quarter of a pixel, however
  lightly the pen lands. With any ink, and anywhere in a stroke, a pen point gets a dab of its own
  if that would enclose the latest dab with a quarter of a pixel to spare. Such a dab only raises each
  pixel to what it would give alone, so a tap is no darker on a faster tablet. The spaced dabs
  between points build up. A pen that rests and presses no harder adds no ink.
- **Thin lines,** of a radius under 3, are as heavy as they're wide, wherever they fall. With full
  hardness, flow and opacity and the usual spacing, a straight one has twice its radius in ink, to
  within a quarter of a pixel, and that varies by at most 15%. A hairline is paler, and unbroken.
- **Inverting** turns black to white and red to cyan, and keeps alpha, so soft edges stay soft and
  what's transparent stays so. Each premultiplied color becomes its alpha minus what it was, which
  is 255 minus it if the pixel is opaque. To invert a whole layer, write
  `stack.invert(id, stack.canvas)`.
- **The history** keeps the last 1,000 edits, or fewer if the tiles that they changed pass 1 GiB,
  counted at their full size. To choose, write
  `Stack(width, height, HistoryLimit { steps, bytes })`.
- **Sizes.** A canvas's side can be up to 2^20 pixels, and a brush's radius up to 4,095. Only the
  parts that have paint take memory.

## What may surprise you

- Each change of a setting is a step of the history and ends the redos, even in a slider's drag, or
  to the value that it already has.
- An id from another stack isn't always refused. It may name a layer of this one.
- A stroke can stop up to one gap between dabs short of its last point.
- Very faint strokes stall short of their color, however many you draw.
- A fill takes memory wherever it changes a layer or a mask, and flat tiles count at their full size
  toward the history's limit.

## Clipping

To shade a flat color without going over its edges, clip a layer to it.

```stet
flat = stack.add_layer(Settings { name: "flat" })
stack.stroke(flat, Brush { ink: :color(220, 60, 40), radius: 90.0 }, [Point { x: 400.0, y: 300.0 }])

// This shows only on the disk, though it keeps all of its pixels.
shade = stack.add_layer(Settings { name: "shade", mode: :multiply }, :clipped_to(flat))
stack.fill(shade, stack.canvas, :color(120, 120, 200))

stack.move(shade, :above(flat))  // Release it.
stack.move(shade, :clipped_to(flat))  // Clip it again.
```

- **Arranging.** A layer or a group can be clipped, or be the base. Clipped layers sit directly above
  their base, and go with it when it's moved or removed. `:clipped_to(base)` is the top of them, and
  above or below one is clipped to the same base. Above a base is above them all, and isn't clipped.
- **Refusals.** Nothing can be clipped to a clipped layer (`:is_clipped`), and a base with clipped
  layers can't be clipped (`:is_a_base`). A move can't name what would go along with it
  (`:inside_itself` or `:clipped_to_itself`).
- **The picture.** Clipped layers blend onto the base's own pixels, or a group's composite, from the
  bottom up, and keep its alpha. The result blends with what's beneath by the base's mode, opacity
  and mask, so a hidden base hides them.
- **Saving.** `entries` lists clipped layers before their base, at its depth, with its id as their
  `base`. To rebuild a painting, add each base and then its clipped layers from the bottom up.

## Speed

Tiles are 64 by 64 pixels, and are shared out among the cores. Each is made of blocks of 16 by 4, in
which one channel fills a 64-byte vector. Blending, masking and brush marks run in 16-bit integer
lanes.

- A tile stores only the blocks that have paint, and a run of equal ones once.
- Only the blocks that an edit changed are recomposited, leaving out those that are transparent,
  masked out or under opaque paint.
- The composites of groups, of bases with their clipped layers, and of what's beneath the layer
  that's being edited, are kept. There are at most 16 of them, each no larger than the picture.
- An edit to a clipped layer recomposites only where its base has paint, and nothing while the base
  is hidden. Restyling a clipped group takes time in step with its layers and its base's: under
  10 ms with 1,000 in each, on a canvas of 1000 by 700 (bench/large_groups.stet).
- A stroke paints in place, and its undo keeps just the blocks that it changed.

bench/sitting.stet plays an artist's sitting at a 3000 by 2000 painting of thirty partly covered
layers on paper, with groups, masks and every mode. After each pen move and each other edit, it
refreshes and copies the changed areas to a screen. These are its best times on four cores of a
shared 2.1 GHz Xeon with AVX-512. One core takes about twice as long, and AVX2 up to half as long
again. Its memory peaks at 540 MB.

| | Time |
|-|-:|
| Loading every layer and mask, and showing the picture | 77 ms |
| About 35,000 moves of a brush of radius 2 to 60 | 360 ms |
| About 4,000 moves of a soft brush of radius 100 to 300 | 111 ms |
| 300 undos and 100 redos | 59 ms |
| 300 steps of opacity sliders | 529 ms |
| 40 hides, shows and reorders | 166 ms |
| Five fills of a whole layer | 44 ms |
| Reading everything out to save it | 27 ms |
| The whole sitting | 1.4 s |

About two fifths of that goes in reading the changed areas and copying them to the screen, which
happens on the caller's core.

To time it yourself: `stet build bench/sitting.stet -o tmp/sitting && tmp/sitting`. bench/main.stet
times single edits.

bench/clipping.stet adds three overlapping figures to that painting, each a flat color under three
flooded layers, and draws on the lowest. It times one move of a brush of radius 2 to 60, with the
refresh and reading what changed. These are its best times on four cores of a shared Xeon with
AVX-512.

| Drawing on | With clipping | In a masked group |
|-|-:|-:|
| The top shading layer | 8.8 us | 8.7 us |
| The flat color | 8.3 us | 9.1 us |

bench/inverting.stet times `invert` against reading the area out and writing its inverse back, with
that inverse worked out beforehand and nothing recomposited. These are its best times on the same
kind of machine. Inverting only goes through the tiles that have paint.

| Area | Inverting | Reading and writing |
|-|-:|-:|
| A partly covered layer of 3000 by 2000 | 0.8 ms | 2.9 ms |
| A layer of that size that's all noise | 1.8 ms | 5.2 ms |
| 10 by 10 pixels of it | 1.2 us | 1.8 us |

## What's proved

Three limits apply throughout.
- Blending is proved a tile at a time. That the whole picture is right and up to date is only
  tested.
- The proofs about layers are about what they store. Reading that out through `entries`, `pixels`
  and `mask` is only tested.
- Each proof is about the calls that return. None says that a call can't panic or run out of memory.

**Edits**
- An edit changes no layer but the one that it names, along with its members and its clipped layers
  if it's moved or removed. A write, a fill or a stroke changes only that layer's pixels, or only
  its mask. An inversion changes only its pixels.
- Inverting makes each color its alpha minus what it was, in every pixel of the area that's on the
  canvas. It changes no alpha and no other pixel. Inverting the same area twice gives back exactly
  the same pixels.
- Removing a layer, changing its settings, and adding or removing its mask each do just what was
  asked. What gets painted, and what `add_layer`, `add_group` and `move` put where, are only tested.

**Clipping**
- Adding, moving or removing one layer never changes what another is clipped to. One that's added
  or moved is clipped just as its place says.
- After any calls, a clipped layer's base is below it in the same group, with only more of its
  clipped layers between them, and isn't clipped itself.
- Blending a clipped layer's tile never changes the alpha of what's beneath it.

**Undo and the history**
- After any series of calls, undo brings back exactly the pixels, masks, settings, arrangement and
  clipping from before the edit, and redo exactly what was undone. That includes a stroke that's
  drawn in parts.
- An edit that isn't refused is one step of the history, and clears the redos. `extend_stroke` adds
  no step. A refused call leaves the stack exactly as it was, including its history.
- A call on a stack is refused just when it can't be done: it needs a layer, a group, pixels, a mask
  or a stroke that isn't there, adds a second mask, makes a chain of clipped layers, moves a layer
  into or onto itself or beside what goes along with it, reads outside the canvas, or is given bad
  pixels or points. Which `Refusal` it gives, and just where a pen point's range ends, are only
  tested.
- An edit that's just been made can always be undone, unless the limit is 0 steps. The history
  forgets its oldest steps first.
- When the history trims itself to its limits, it keeps as many steps as fit. That an edit loses
  steps in no other way, and how many bytes a step counts for, are only tested.
- `picture` and `refresh` change no layer, and nothing in the history.
- No two layers share an id, and a new layer never gets one that was used before.

**Pixels**
- No layer ever stores a color above its alpha, whether it was written, filled, inverted or painted.
  Blending never makes one either.
- In all twelve modes, at any opacity and mask level, clipped or not, blending one pixel gives just
  what the plain version in tests/plain_pixel.stet does.
- The SIMD code, with all its shortcuts, gives that same answer for every pixel that it's asked to
  blend, and changes no other.
- A transparent pixel, or one with an opacity or a mask of 0, leaves the color beneath unchanged.
- Paint that's taken to be masked out really shows nothing, and paint that's taken to cover really
  hides what's beneath it. Choosing which tiles to blend and which to skip is only tested.
- A tile always knows exactly which of its blocks are painted and which are opaque, and painting
  one block never changes another.

**The composites that are kept between edits**
- Any group's can be marked as out of date, whatever the group's id.
- Those of what's beneath the layer that's being edited are dropped as soon as a rearrangement, or
  an edit to another layer, is noted. That every edit is noted, and marks all that it affects, is
  only tested.

**The pen.** A stroke is a row of round marks, called dabs.
- Placing a stroke's dabs always comes to an end, for any points that aren't refused.
- A tap on one spot ends with a dab there that's as large as its hardest press, or less than a
  quarter of a pixel smaller. If no press reaches a quarter of a pixel, there may be no dab.
- A pen that has stopped on a spot adds a dab only by pressing harder than it has since it stopped.
- Those two are proved of the code that places dabs, and measure a press by its dab's radius. The
  rest is only tested: how `stroke` and `extend_stroke` pass your points to that code, how pressure
  becomes a radius, and how dabs become paint.

## What's only tested

- The whole picture is identical to a plain version's, composited from scratch a pixel at a time,
  after random edits of every kind. So is a screen that redraws only what `refresh` returns. The
  plain version is in tests/, and shares no code with the package.
- Any part of the picture, a layer or a mask that's read is just that part of the whole. That's
  tried on a canvas of four tiles each way, some of them blank, for every area whose sides are on or
  beside a tile's. It's also tried for random areas on canvases of any size.
- Brush marks are those of a plain brush, whether the pen moves, trembles or presses on one spot.
- A tap's dot is about as large as its hardest press even if the pen trembles. A straight stroke
  whose radius grows no faster than the pen moves has only its spaced dabs.
- A tap leaves the dot of its largest dab alone, to within one level, however often the pen reports.
  Anywhere in a stroke, pressing harder raises a pixel just to what that dab gives alone.
- A thin line's ink matches its width at any slope and offset, in any ink, and a taper never breaks.
  Less flow or hardness makes it lighter.
- A hidden or fully transparent layer or group never changes the whole picture.
- An edit recomposites only the tiles that it touches, and none if its layer is hidden. One to a
  clipped layer recomposites none where its base has no paint, or while that's hidden.
- The whole picture's alpha is what it would be with no clipped layers.
- A painting with clipped layers can be rebuilt from `entries`, `pixels` and `mask`.
- The composites that are kept between edits never leave the picture out of date, even in a
  long-lived painting with more than 16 groups and ids past 63, or after edits inside hidden
  groups, or in clipped groups where their base keeps those from showing.
- The history keeps the same steps as a plain one, under random limits on steps and bytes.
- Erasing or inverting a large canvas costs no more than its paint, a stroke's memory doesn't grow
  with its length, and paint that's gone takes none once `refresh` has reported it and the history
  has forgotten it.
- An edit to a large group costs no more than its layers and its base's, added together.
- Each mode is within one level of its formula in floating point.

test/six_megapixels.sh checks the picture, strokes, undo, redo, clipping and inverting on the
generated painting, in optimized builds with and without AVX-512. test/large_groups.sh times large
groups that are clipped to each other.

test/release_one_pixel.sh releases a separate program that adds the package and loads a pixel.
slow/release_every_call.sh releases one that makes every call, and has to be run by hand.

Pixels and pen points are checked at run time, and refused if they're out of range. A size, a
rectangle, a radius or a spacing outside its type's range is the caller's mistake, and panics. So
does giving `premultiply` or `unpremultiply` part of a pixel.
