#!/bin/sh
# Releases a separate program that makes every call in README.md. Run it from the package's folder.
scripts/release_caller.sh "255 0 0 255, 3 layers, 20 undos, 0 redos" <<'END'
import paint/layers { Brush, HistoryLimit, Point, Settings, Stack, premultiply, unpremultiply }

fn main() {
  var stack = Stack(2, 1, HistoryLimit { steps: 100 })
  group = stack.add_group()
  flat = stack.add_layer(Settings { name: "flat" }, :inside(group))
  shade = stack.add_layer()
  stack.move(shade, :clipped_to(flat))
  stack.remove(stack.add_layer())

  var image: List<u8> = [0, 255, 255, 255, 9, 9, 9, 128]
  premultiply(edit image)
  stack.write(flat, stack.canvas, image)
  stack.invert(flat, stack.canvas)
  stack.fill(shade, stack.canvas, :color(255, 255, 255))
  stack.stroke(shade, Brush { ink: :eraser, radius: 0.5 }, [Point { x: 0.0, y: 0.0 }])
  stack.extend_stroke([Point { x: 2.0, y: 1.0, pressure: 0.5 }])

  stack.add_mask(group)
  stack.write_mask(group, stack.canvas, stack.mask(group, stack.canvas))
  stack.write(flat, stack.canvas, stack.pixels(flat, stack.canvas))
  stack.remove_mask(group)

  stack.set_settings(shade, Settings { ..stack.settings(shade), name: "shade" })
  stack.set_mode(shade, :multiply)
  stack.set_opacity(shade, 200)
  stack.set_visible(shade, false)
  stack.set_visible(shade, true)
  stack.set_visible(group, true)
  if not (stack.undo() and stack.redo()) { panic("the history is empty") }

  var rgba = stack.picture(stack.refresh()[0])
  unpremultiply(edit rgba)
  counts = "{stack.entries().size} layers, {stack.undo_count()} undos, {stack.redo_count()} redos"
  Console.print("{rgba[0]} {rgba[1]} {rgba[2]} {rgba[3]}, {counts}")
}
END
