// Restyles a group of 1,000 flooded layers that's clipped to another, and panics if that's slow or
// leaves the wrong picture. Pass another number of layers to time that.

import layers { Id, Place, Settings, Stack }
import random { Rng }
import ./painting

fn add_flooded_group(edit stack: Stack, count: Size, edit rng: Rng, place: Place = :top) -> Id {
  group = stack.add_group(place: place)
  for _ in 0..count {
    id = stack.add_layer(Settings { opacity: 200 }, :inside(group))
    stack.fill(id, stack.canvas, painting.any_color(edit rng))
  }

  group
}

// Makes an edit and refreshes, and returns the picture.
fn timed(edit stack: Stack, title: Str, change: fn(edit Stack) fails layers.Refusal) -> List<u8> {
  start = Clock.monotonic()
  change(edit stack)
  _ = stack.refresh()
  time = Clock.monotonic() - start
  Console.print("{title.pad_end(24)}{time.ms()} ms")
  if time >= 1s { panic("{title} took {time}") }
  stack.picture(stack.canvas)
}

fn main() {
  count = Env.args().first()?.to_int() else 1000
  var stack = Stack(1000, 700), rng = random.new(1)
  base = add_flooded_group(edit stack, count, edit rng)
  alone = stack.picture(stack.canvas)
  group = add_flooded_group(edit stack, count, edit rng, :clipped_to(base))
  _ = stack.refresh()
  both = stack.picture(stack.canvas)

  hidden = timed(edit stack, "hiding", edited => edited.set_visible(group, false))
  shown = timed(edit stack, "showing", edited => edited.set_visible(group, true))
  faded = timed(edit stack, "changing its opacity", edited => edited.set_opacity(group, 100))
  if hidden != alone or shown != both or faded == alone or faded == both {
    panic("the picture is wrong")
  }
}
