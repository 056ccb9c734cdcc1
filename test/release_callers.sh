#!/bin/sh
# Releases separate programs that add the package as README.md says. A caller's release proves the
# package's claims again, without proofs/found/, so it can fail where the package's own passes.
set -e
package=$PWD
folder=$(mktemp -d)
trap 'rm -rf "$folder"' EXIT

# Releases the program on standard input under a name, and checks what it prints.
release() (
  source=$(cat)
  cd "$folder"
  stet new "$1" tool empty
  cd "$1"
  stet add "$package" paint/layers
  printf '%s\n' "$source" > src/main.stet
  stet release -o out/caller
  printed=$(out/caller)
  [ "$printed" = "$2" ] || { echo "$1 printed $printed, and not $2"; exit 1; }
)

release one_pixel 10 <<'END'
import paint/layers { Stack }

fn main() {
  var stack = Stack(1, 1)
  stack.write(stack.add_layer(), stack.canvas, [10, 20, 30, 255])
  Console.print("{stack.picture(stack.canvas)[0]}")
}
END

release every_call "255 0 0 255, 3 layers, 20 undos, 0 redos" <<'END'
import paint/layers { Brush, HistoryLimit, Point, Settings, Stack, premultiply, unpremultiply }

fn main() {
  var stack = Stack(2, 1, HistoryLimit { steps: 100 })
  group = stack.add_group()
  flat = stack.add_layer(Settings { name: "flat" }, :inside(group))
  shade = stack.add_layer()
  stack.move(shade, :clipped_to(flat))
  stack.remove(stack.add_layer())

  var image: List<u8> = [0, 255, 255, 255, 9, 9, 9, 128]
  premultiply(edit image)
  stack.write(flat, stack.canvas, image)
  stack.invert(flat, stack.canvas)
  stack.fill(shade, stack.canvas, :color(255, 255, 255))
  stack.stroke(shade, Brush { ink: :eraser, radius: 0.5 }, [Point { x: 0.0, y: 0.0 }])
  stack.extend_stroke([Point { x: 2.0, y: 1.0, pressure: 0.5 }])

  stack.add_mask(group)
  stack.write_mask(group, stack.canvas, stack.mask(group, stack.canvas))
  stack.write(flat, stack.canvas, stack.pixels(flat, stack.canvas))
  stack.remove_mask(group)

  stack.set_settings(shade, Settings { ..stack.settings(shade), name: "shade" })
  stack.set_mode(shade, :multiply)
  stack.set_opacity(shade, 200)
  stack.set_visible(shade, false)
  stack.set_visible(shade, true)
  stack.set_visible(group, true)
  if not (stack.undo() and stack.redo()) { panic("the history is empty") }

  var rgba = stack.picture(stack.refresh()[0])
  unpremultiply(edit rgba)
  counts = "{stack.entries().size} layers, {stack.undo_count()} undos, {stack.redo_count()} redos"
  Console.print("{rgba[0]} {rgba[1]} {rgba[2]} {rgba[3]}, {counts}")
}
END
