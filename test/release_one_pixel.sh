#!/bin/sh
# Releases a separate program that loads a pixel.
scripts/release_caller.sh 10 <<'END'
import paint/layers { Stack }

fn main() {
  var stack = Stack(1, 1)
  stack.write(stack.add_layer(), stack.canvas, [10, 20, 30, 255])
  Console.print("{stack.picture(stack.canvas)[0]}")
}
END
