// Clipping, in the owner's cases and at their edges. model.tests tries it among random edits.

import layers { HistoryLimit, Id, Ink, Place, Rect, Settings, Stack }

const red = Ink.color(255, 0, 0)
const blue = Ink.color(0, 0, 255)

fn layer(edit stack: Stack, name: Str, place: Place = :top) -> ignorable Id {
  stack.add_layer(Settings { name }, place)
}

// The layers from the top down. "S>B" is S clipped to B, and each dash is a group that it's in.
fn listed(stack: Stack) -> Text {
  var names = List<Text>()
  for entry in stack.entries() {
    base = if entry.base is some(id) { ">{stack.settings(id).name}" } else { "" }
    names.push("{"-".repeat(entry.depth)}{entry.settings.name}{base}")
  }

  names.join(" ")
}

test "clipped layers sit on their base, and go along with it" {
  var stack = Stack(1, 1)
  layer(edit stack, "P")
  b = layer(edit stack, "B")
  s = layer(edit stack, "S", :clipped_to(b))
  layer(edit stack, "T", :clipped_to(b))
  layer(edit stack, "U", :below(s))
  layer(edit stack, "V", :above(b))
  expect listed(stack) == "V T>B S>B U>B B P"
  stack.move(s, :above(b))
  expect listed(stack) == "V S T>B U>B B P"
  stack.move(b, :bottom)
  expect listed(stack) == "V S P T>B U>B B"
  before = stack.entries()
  stack.remove(b)
  expect listed(stack) == "V S P"
  expect stack.undo() and stack.entries() == before
  expect stack.redo() and listed(stack) == "V S P"
}

test "chains are refused, and so are places that would go along with the move" {
  var stack = Stack(1, 1)
  b = layer(edit stack, "B")
  h = stack.add_group(Settings { name: "H" }, :clipped_to(b))
  m = layer(edit stack, "M", :inside(h))
  c = layer(edit stack, "C")
  layer(edit stack, "D", :clipped_to(c))
  layer(edit stack, "undone")
  expect stack.undo() and listed(stack) == "D>C C H>B -M B"

  expect stack.add_layer(place: :clipped_to(h)) fails :is_clipped(_)
  expect stack.add_group(place: :clipped_to(h)) fails :is_clipped(_)
  expect stack.move(c, :clipped_to(b)) fails :is_a_base(_)
  expect stack.move(c, :above(h)) fails :is_a_base(_)
  for place in [Place.clipped_to(b), :below(h), :inside(h), :above(m)] {
    expect stack.move(b, place) fails :clipped_to_itself(_)
  }

  expect stack.move(m, :clipped_to(m)) fails :clipped_to_itself(_)
  expect stack.move(h, :clipped_to(m)) fails :inside_itself(_)
  expect listed(stack) == "D>C C H>B -M B" and stack.undo_count() == 5 and stack.redo_count() == 1

  stack.move(c, :inside(h))
  expect listed(stack) == "H>B -D>C -C -M B"
}

test "a layer that's moved above or below itself stays as it is" {
  var stack = Stack(1, 1)
  b = layer(edit stack, "B")
  ids = [b, layer(edit stack, "S", :clipped_to(b)), layer(edit stack, "T", :clipped_to(b))]
  id = ids[each(0..3)]
  stack.move(id, each(Place.above(id), Place.below(id)))
  expect listed(stack) == "T>B S>B B" and stack.undo_count() == 4
  expect stack.undo() and listed(stack) == "T>B S>B B"
}

test "a member can be clipped to its own group, and go back in" {
  var stack = Stack(1, 1)
  g = stack.add_group(Settings { name: "G" })
  m = layer(edit stack, "M", :inside(g))
  stack.move(m, :clipped_to(g))
  expect listed(stack) == "M>G G"
  stack.move(m, :inside(g))
  expect listed(stack) == "G -M"
}

test "removing a base counts its clipped layers' tiles" {
  spare = each(0, -1)
  var stack = Stack(64, 64, HistoryLimit { bytes: 2 * 64 * 64 * 4 + spare })
  b = stack.add_layer()
  stack.fill(b, stack.canvas, red)
  stack.fill(stack.add_layer(place: :clipped_to(b)), stack.canvas, blue)
  stack.remove(b)
  expect stack.undo_count() == if spare == 0 { 5 } else { 1 }
}
