// Generates a six-megapixel painting of thirty partly covered layers, and strokes to add to it.

import layers { Brush, Id, Ink, Mode, Place, Point, Settings, Stack }
import random { Rng }

pub const width = 3000
pub const height = 2000
pub const layer_count = 30

const palette: List<Ink> = [
  :color(38, 70, 83),
  :color(42, 157, 143),
  :color(233, 196, 106),
  :color(244, 162, 97),
  :color(231, 111, 81),
  :color(94, 84, 142),
  :color(168, 218, 220),
]

// Every mode is used, one layer in five has a mask, and half of the layers are in groups. They lie
// on a sheet of opaque paper.
pub fn generate(edit rng: Rng) -> Stack {
  var stack = Stack(width, height), place = Place.top
  stack.fill(stack.add_layer(Settings { name: "paper" }), stack.canvas, :color(244, 238, 224))
  for number in 0..layer_count {
    if number % 10 == 0 { place = :top }
    if number % 10 == 5 {
      place = :inside(stack.add_group(Settings { name: "group", opacity: 230 }))
    }

    id = stack.add_layer(settings_for(number, edit rng), place)
    paint_band(edit stack, id, edit rng)
    if number % 5 == 2 { mask_in_patches(edit stack, id, edit rng) }
  }

  stack
}

pub fn settings_for(number: Size, edit rng: Rng) -> Settings {
  mode = if number % 5 < 3 { Mode.normal } else { Mode.all[number / 5 * 2 + number % 5 - 3] }
  opacity = u8(if mode is :normal { rng.between(200, 255) } else { rng.between(60, 160) })
  Settings { name: "layer {number}", mode, opacity }
}

// Covers about a third of the canvas.
pub fn paint_band(edit stack: Stack, id: Id, edit rng: Rng) {
  (middle, ink) = (F64(height) * rng.float(), any_color(edit rng))
  for _ in 0..40 {
    brush = Brush {
      ink,
      radius: 15.0 + 75.0 * rng.float(),
      hardness: u8(rng.between(120, 255)),
      flow: 90,
    }

    start = Point { x: F64(width + 400) * rng.float() - 800.0, y: middle + 260.0 * rng.normal() }
    stack.stroke(id, brush, path(start, 60))
  }
}

pub fn mask_in_patches(edit stack: Stack, id: Id, edit rng: Rng) {
  stack.add_mask(id)
  for _ in 0..6 {
    stack.stroke(
      id,
      Brush { ink: :mask(0), radius: 300.0, hardness: 0 },
      path(any_point(edit rng), 20),
    )
  }
}

pub data Stroke { id: Id, brush: Brush, points: List<Point> }

// A stroke 600 pixels long, on any layer but the paper. Some erase, and some are on a mask.
pub fn any_stroke(stack: Stack, edit rng: Rng) -> Stroke {
  entries = stack.entries().filter(entry => not entry.is_group)
  entry = entries[rng.below(layer_count)]
  ink: Ink = if entry.has_mask and rng.chance(0.5) {
    :mask(u8(rng.below(256)))
  } else if rng.chance(0.15) {
    :eraser
  } else {
    any_color(edit rng)
  }

  brush = Brush {
    ink,
    radius: 4.0 + 56.0 * rng.float() * rng.float(),
    hardness: u8(rng.below(256)),
  }

  Stroke { id: entry.id, brush, points: path(any_point(edit rng), 30) }
}

pub fn any_color(edit rng: Rng) -> Ink { palette[rng.below(palette.size)] }

pub fn any_point(edit rng: Rng) -> Point {
  Point { x: F64(width) * rng.float(), y: F64(height) * rng.float() }
}

// Follows a gentle current for some steps of 20 pixels, pressing hardest in the middle.
fn path(start: Point, steps: Size) -> List<Point> {
  var points = List<Point>(), x = start.x, y = start.y
  for step in 0..=steps {
    part = F64(step) / F64(steps)
    points.push(Point { x, y, pressure: 0.2 + 3.0 * part * (1.0 - part) })
    angle = 0.6 * (x / 420.0 + y / 650.0).sin() + 0.3 * (y / 310.0).cos()
    x += 20.0 * angle.cos()
    y += 20.0 * angle.sin()
  }

  points
}
