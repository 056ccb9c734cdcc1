// How layers nest. They're kept in one list, as a layer panel shows them: from the top down, with
// each group followed by its members, one level deeper. So nothing recurses, at any depth.

import ./layer { Layer }

// A gap in the list, and the depth that a layer would have there.
pub data Slot { at: Size, depth: Size }

// The position just past a layer and everything in it.
pub fn end_of(layers: [Layer], at: Size) -> Size {
  require at < layers.size
  claim at < result <= layers.size
  claim every member in at + 1..result { layers[member].depth > layers[at].depth }
  claim result == layers.size or layers[result].depth <= layers[at].depth

  var end: Size = at + 1
  while end < layers.size and layers[end].depth > layers[at].depth { end += 1 }
  end
}

// Visits the groups that a layer is in, from the inside out.
pub fn each_group_around(layers: [Layer], at: Size, visit: fn(Layer)) {
  var depth = layers[at].depth
  for layer in reverse layers[..at] {
    if depth == 0 { return }
    if layer.depth >= depth { continue }
    visit(layer)
    depth = layer.depth
  }
}

// Whether a layer shows, along with every group that it's in.
pub fn reaches_picture(layers: [Layer], at: Size) -> Bool {
  var shows = layers[at].shows()
  each_group_around(layers, at, group => { shows = shows and group.shows() })
  shows
}

// The positions of a layer and of everything in it, apart from those that don't reach the picture.
pub fn shown_within(layers: [Layer], at: Size) -> List<Size> {
  var shown = List<Size>(), next = at
  if not reaches_picture(layers, at) { return shown }
  end = end_of(layers, at)
  while next < end {
    if layers[next].shows() {
      shown.push(next)
      next += 1
    } else {
      next = end_of(layers, next)
    }
  }

  shown
}

// Takes out a layer and everything in it.
pub fn cut(edit layers: List<Layer>, at: Size) -> List<Layer> {
  below = layers.split_off(end_of(layers, at))
  branch = layers.split_off(at)
  layers.append(below)
  branch
}

// Puts in what `cut` took out.
pub fn paste(edit layers: List<Layer>, slot: Slot, take branch: List<Layer>) {
  old_depth = branch[0].depth
  for edit layer in branch { layer.depth = layer.depth - old_depth + slot.depth }
  below = layers.split_off(slot.at)
  layers.append(branch)
  layers.append(below)
}
