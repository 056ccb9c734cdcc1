// Makes several hundred strokes, undos and redos on the generated painting, and checks the results
// against the plain version.

import crc
import layers { Mode, Rect, Stack }
import parallel
import random
import ./painting
import ../tests/plain
import ../tests/plain_brush
import ../tests/screen { redraw }

// Comparing in bands saves holding a plain copy of all the layers at once.
const band_height = 50

fn check(is_right: Bool, what: Str) {
  if not is_right { panic("wrong: {what}") }
}

fn bands(canvas: Rect) -> List<Rect> {
  List.filled_by(canvas.height / band_height, n => Rect {
    ..canvas,
    y: n * band_height,
    height: band_height,
  })
}

fn check_picture(edit stack: Stack, screen: [u8]) {
  check(stack.picture(stack.canvas) == screen, "the areas that refresh returned")
  matches = parallel.map(bands(stack.canvas), band => {
    row_bytes = 4 * band.width
    plain.copy_of(stack, band).picture()
      == screen[band.y * row_bytes..(band.y + band.height) * row_bytes]
  })

  check(matches.all(is_same => is_same), "the picture")
}

// A checksum of each layer's pixels and mask.
fn checksums(stack: Stack) -> List<u32> {
  parallel.map(stack.entries(), entry => {
    of_pixels = if entry.is_group {
      u32(0)
    } else {
      crc.crc32(0, stack.pixels(entry.id, stack.canvas))
    }

    if entry.has_mask {
      crc.crc32(of_pixels, stack.mask(entry.id, stack.canvas))
    } else {
      of_pixels
    }
  })
}

// Draws a stroke, at once or a move at a time, and compares a square at its middle with the plain
// brush's.
fn draw(edit stack: Stack, stroke: painting.Stroke, is_at_once: Bool, edit screen: [u8]) {
  middle = stroke.points[stroke.points.size / 2]
  area = Rect {
    x: (middle.x - 50.0).to_int_clamped(0, stack.canvas.width - 100),
    y: (middle.y - 50.0).to_int_clamped(0, stack.canvas.height - 100),
    width: 100,
    height: 100,
  }

  var expected = plain.copy_of(stack, area)
  expected.change(stroke.id, node => {
    plain_brush.draw(edit node.image(stroke.brush.ink), area, stroke.brush, stroke.points)
  })

  first = if is_at_once { stroke.points.size } else { 1 }
  stack.stroke(stroke.id, stroke.brush, stroke.points[..first])
  for point in stroke.points[first..] {
    redraw(edit stack, edit screen)
    stack.extend_stroke([point])
  }

  check(plain.copy_of(stack, area) == expected, "a stroke")
}

// Writes each layer and mask to another stack, out of line with its tiles, and reads it back.
fn check_reloading(stack: Stack) {
  area = Rect { ..stack.canvas, x: 21, y: 3 }
  for entry in stack.entries() {
    var other = Stack(area.x + area.width, area.y + area.height)
    id = other.add_layer()
    if not entry.is_group {
      rgba = stack.pixels(entry.id, stack.canvas)
      other.write(id, area, rgba)
      check(other.pixels(id, area) == rgba and other.picture(area) == rgba, "a reloaded layer")
    }

    if entry.has_mask {
      levels = stack.mask(entry.id, stack.canvas)
      other.add_mask(id)
      other.write_mask(id, area, levels)
      check(other.mask(id, area) == levels, "a reloaded mask")
    }
  }
}

// Inverts an area of each layer, out of line with its tiles and over the canvas's edge. Then it
// inverts them all back.
fn check_inverting(edit stack: Stack, edit screen: [u8]) {
  area = Rect { x: 21, y: 3, width: stack.canvas.width, height: stack.canvas.height - 5 }
  ids = stack.entries().filter(entry => not entry.is_group).map(entry => entry.id)
  before = checksums(stack)
  for id in ids {
    var expected = stack.pixels(id, stack.canvas)
    plain.invert(edit expected, stack.canvas, area)
    stack.invert(id, area)
    check(stack.pixels(id, stack.canvas) == expected, "an inverted layer")
  }

  redraw(edit stack, edit screen)
  check_picture(edit stack, screen)
  for id in ids { stack.invert(id, area) }
  check(checksums(stack) == before, "inverting twice")
  Console.print("Every layer was inverted as the plain version's is, and came back exactly")
}

// Clips the top group to the layer beneath it, and a flooded layer in each mode to one of the
// others, and then draws.
fn check_clipping(edit rng: random.Rng) {
  var stack = painting.generate(edit rng)
  var screen = List.filled(4 * stack.canvas.width * stack.canvas.height, u8(0))
  entries = stack.entries()
  stack.move(entries[0].id, :clipped_to(entries[6].id))
  for number, mode in Mode.all {
    base = entries[1 + 2 * number].id
    id = stack.add_layer(layers.Settings { mode, opacity: 200 }, :clipped_to(base))
    stack.fill(id, stack.canvas, painting.any_color(edit rng))
  }

  for _ in 0..100 {
    stroke = painting.any_stroke(stack, edit rng)
    draw(edit stack, stroke, is_at_once: false, screen: edit screen)
    if rng.chance(0.3) { check(stack.undo(), "an undo") }
    redraw(edit stack, edit screen)
  }

  check_picture(edit stack, screen)
  Console.print("So did a painting with clipped layers")
}

fn main() {
  var rng = random.new(1)
  var stack = painting.generate(edit rng)
  var screen = List.filled(4 * stack.canvas.width * stack.canvas.height, u8(0))
  (first_entries, first_checksums) = (stack.entries(), checksums(stack))

  var edits = 0
  for round in 0..600 {
    draw(edit stack, painting.any_stroke(stack, edit rng), round % 2 == 0, edit screen)
    edits += 1
    if round % 40 == 0 {
      moved = first_entries.filter(entry => not entry.is_group)[rng.below(30)]
      stack.move(moved.id, :above(first_entries[rng.below(first_entries.size)].id))
      stack.set_visible(moved.id, round % 80 == 0)
      edits += 2
    }

    if round % 60 == 59 {
      dragged = first_entries[rng.below(first_entries.size)]
      for opacity in [u8(255), 90, 200] {
        stack.set_opacity(dragged.id, opacity)
        redraw(edit stack, edit screen)
        edits += 1
      }
    }

    redraw(edit stack, edit screen)
    if rng.chance(0.3) {
      check(stack.undo(), "an undo")
      redraw(edit stack, edit screen)
      if rng.chance(0.3) { check(stack.redo(), "a redo") } else { edits -= 1 }
    }
  }

  redraw(edit stack, edit screen)
  check_picture(edit stack, screen)
  check_reloading(stack)
  (last_entries, last_checksums) = (stack.entries(), checksums(stack))

  for _ in 0..edits {
    check(stack.undo(), "an undo")
    redraw(edit stack, edit screen)
  }

  check(stack.entries() == first_entries and checksums(stack) == first_checksums, "undoing it all")
  check_picture(edit stack, screen)

  for _ in 0..edits { check(stack.redo(), "a redo") }
  check(stack.entries() == last_entries and checksums(stack) == last_checksums, "redoing it all")
  Console.print("{edits} edits matched the plain version, and were undone and redone exactly")
  check_clipping(edit rng)
  check_inverting(edit stack, edit screen)
}
