// Paints a sunset with layers, a group, masks and blend modes, and saves it as sunset.bmp.

import io
import layers { Brush, Id, Ink, Point, Rect, Settings, Stack }
import random
import ./bitmap

const width = 960
const height = 600
const horizon = 380
const sun = Point { x: 590.0, y: 300.0 }
const sea_area = Rect { x: 0, y: horizon, width, height: height - horizon }

fn line(edit stack: Stack, id: Id, brush: Brush, y: F64) {
  stack.stroke(id, brush, [Point { x: -100.0, y }, Point { x: F64(width) + 100.0, y }])
}

// A level stroke that tapers at both ends.
fn streak(x: F64, y: F64, length: F64) -> List<Point> {
  [
    Point { x: x - length / 2.0, y, pressure: 0.1 },
    Point { x, y },
    Point { x: x + length / 2.0, y, pressure: 0.1 },
  ]
}

fn paint_sky(edit stack: Stack) {
  sky = stack.add_layer(Settings { name: "sky" })
  stack.fill(sky, stack.canvas, :color(44, 42, 96))
  line(
    edit stack,
    sky,
    Brush { ink: :color(196, 84, 112), radius: 340.0, hardness: 0, flow: 90 },
    340.0,
  )
  line(
    edit stack,
    sky,
    Brush { ink: :color(255, 176, 92), radius: 190.0, hardness: 0, flow: 70 },
    390.0,
  )

  glow = stack.add_layer(Settings { name: "sun", mode: :screen })
  stack.stroke(
    glow,
    Brush { ink: :color(255, 150, 60), radius: 230.0, hardness: 0, opacity: 170 },
    [sun],
  )
  stack.stroke(glow, Brush { ink: :color(255, 244, 200), radius: 46.0 }, [sun])

  var rng = random.new(3)
  clouds = stack.add_layer(Settings { name: "clouds", mode: :soft_light })
  for _ in 0..26 {
    brush = Brush {
      ink: :color(255, 225, 210),
      radius: 6.0 + 14.0 * rng.float(),
      hardness: 0,
      flow: 50,
    }

    stack.stroke(clouds, brush, streak(960.0 * rng.float(), 60.0 + 230.0 * rng.float(), 420.0))
  }
}

// The group's mask keeps everything in it below the horizon.
fn paint_sea(edit stack: Stack) {
  sea = stack.add_group(Settings { name: "sea" })
  stack.add_mask(sea, 0)
  stack.fill(sea, sea_area, :mask(255))

  water = stack.add_layer(Settings { name: "water" }, :inside(sea))
  stack.fill(water, stack.canvas, :color(24, 34, 78))
  line(
    edit stack,
    water,
    Brush { ink: :color(150, 78, 104), radius: 190.0, hardness: 0, flow: 60 },
    370.0,
  )

  var rng = random.new(5)
  glints = stack.add_layer(Settings { name: "glints", mode: :add, opacity: 200 }, :inside(sea))
  for _ in 0..170 {
    near = rng.float() * rng.float()
    brush = Brush {
      ink: :color(255, 170, 80),
      radius: 0.7 + 1.8 * near,
      opacity: u8(rng.between(40, 190)),
    }

    x = sun.x + rng.normal() * (24.0 + 70.0 * near)
    stack.stroke(glints, brush, streak(x, F64(horizon) + 220.0 * near, 30.0 + 90.0 * near))
  }
}

// Each bird is drawn a point at a time, as it would be with a pen.
fn paint_birds(edit stack: Stack) {
  birds = stack.add_layer(Settings { name: "birds", mode: :multiply })
  brush = Brush { ink: :color(50, 30, 70), radius: 2.2 }
  for (x, y, span) in [(300.0, 190.0, 26.0), (372.0, 150.0, 19.0), (236.0, 138.0, 15.0)] {
    stack.stroke(birds, brush, [])
    for step in -8..=8 {
      part = F64(step) / 8.0
      lift = 0.4 * span * (2.2 * part.abs()).sin()
      stack.extend_stroke([
        Point { x: x + span * part, y: y - lift, pressure: 1.0 - 0.8 * part.abs() },
      ])
    }
  }
}

fn main() {
  var stack = Stack(width, height)
  paint_sky(edit stack)
  paint_sea(edit stack)
  paint_birds(edit stack)
  Console.print("The whole picture took {stack.refresh().size} tiles.")

  // A slip of the pen, and its undo. A program would redraw the areas that `refresh` returns.
  top = stack.entries()[0].id
  stack.stroke(top, Brush { ink: :color(0, 255, 0), radius: 12.0 }, streak(480.0, 100.0, 300.0))
  Console.print("A stray stroke took {stack.refresh().size}.")
  _ = stack.undo()
  Console.print("Undoing it took {stack.refresh().size}.")

  for entry in stack.entries() {
    Console.print("{"  ".repeat(entry.depth)}{entry.settings.name} ({entry.settings.mode})")
  }

  io.save("sunset.bmp", bitmap.encode(width, height, stack.picture(stack.canvas)))
}
