// How layers nest. They're kept in one list, as a layer panel shows them: from the top down, with
// each group followed by its members, one level deeper. So nothing recurses, at any depth.

import ./layer { Layer, are_same }

// A gap in the list, and the depth that a layer would have there.
pub data Slot { at: Size, depth: Size }

// The deepest that a layer could be at a position, which is inside the one above if that's a group.
pub spec fn deepest_at(layers: [Layer], at: Int) -> Int {
  require 0 <= at <= layers.size

  if at == 0 { return 0 }
  layers[at - 1].depth + if layers[at - 1].pixels is none { 1 } else { 0 }
}

pub spec fn is_outline(layers: [Layer]) -> Bool {
  has_each_id_once(layers)
    and every at in 0..layers.size { layers[at].depth <= deepest_at(layers, at) }
}

spec fn has_each_id_once(layers: [Layer]) -> Bool {
  every i in 0..layers.size, j in 0..i { layers[i].id != layers[j].id }
}

// Whether these are one layer and everything in it.
pub spec fn is_branch(layers: [Layer]) -> Bool {
  layers.size > 0
    and has_each_id_once(layers)
    and every at in 1..layers.size { layers[0].depth < layers[at].depth <= deepest_at(layers, at) }
}

// Whether a branch can go in a slot, without taking any other layer out of its group.
pub spec fn can_paste(layers: [Layer], slot: Slot, branch: [Layer]) -> Bool {
  is_branch(branch)
    and slot.at <= layers.size
    and slot.depth <= deepest_at(layers, slot.at)
    and (slot.at == layers.size or layers[slot.at].depth <= slot.depth)
    and every layer in layers, added in branch { layer.id != added.id }
}

// The position just past a layer and everything in it.
pub spec fn branch_end(layers: [Layer], at: Int) -> Int {
  opaque

  require 0 <= at < layers.size
  claim at < result <= layers.size
  claim every member in at + 1..result { layers[member].depth > layers[at].depth }
  claim result == layers.size or layers[result].depth <= layers[at].depth

  rest = layers[at + 1..]
  at + 1 + (rest.find_where(layer => layer.depth <= layers[at].depth) else rest.size)
}

pub spec fn branch_at(layers: [Layer], at: Int) -> [Layer] {
  require 0 <= at < layers.size

  layers[at..branch_end(layers, at)]
}

pub spec fn without_branch(layers: [Layer], at: Int) -> [Layer] {
  require 0 <= at < layers.size

  layers[..at] + layers[branch_end(layers, at)..]
}

// Whether `whole` is `rest` with a branch in a slot.
pub spec fn is_pasted(whole: [Layer], rest: [Layer], slot: Slot, branch: [Layer]) -> Bool {
  can_paste(rest, slot, branch)
    and whole.size == rest.size + branch.size
    and every at in 0..whole.size {
      if at < slot.at {
        whole[at].is_same_as(rest[at])
      } else if at < slot.at + branch.size {
        whole[at].is_copy_of(branch[at - slot.at])
          and whole[at].depth - slot.depth == branch[at - slot.at].depth - branch[0].depth
      } else {
        whole[at].is_same_as(rest[at - branch.size])
      }
    }
}

pub fn end_of(layers: [Layer], at: Size) -> Size {
  require at < layers.size
  claim result == branch_end(layers, at)

  var end: Size = at + 1
  while end < layers.size and layers[end].depth > layers[at].depth { end += 1 }
  end
}

// Visits the groups that a layer is in, from the inside out.
pub fn each_group_around(layers: [Layer], at: Size, visit: fn(Layer)) {
  var depth = layers[at].depth
  for layer in reverse layers[..at] {
    if depth == 0 { return }
    if layer.depth >= depth { continue }
    visit(layer)
    depth = layer.depth
  }
}

// Whether a layer shows, along with every group that it's in.
pub fn reaches_picture(layers: [Layer], at: Size) -> Bool {
  var shows = layers[at].shows()
  each_group_around(layers, at, group => { shows = shows and group.shows() })
  shows
}

// The positions of a layer and of everything in it, apart from those that don't reach the picture.
pub fn shown_within(layers: [Layer], at: Size) -> List<Size> {
  var shown = List<Size>(), next = at
  if not reaches_picture(layers, at) { return shown }
  end = end_of(layers, at)
  while next < end {
    if layers[next].shows() {
      shown.push(next)
      next += 1
    } else {
      next = end_of(layers, next)
    }
  }

  shown
}

// Takes out a layer and everything in it.
pub fn cut(edit layers: List<Layer>, at: Size) -> List<Layer> {
  claim at < old layers.size
  claim identical(result[..], branch_at(old layers, at))
  claim identical(layers[..], without_branch(old layers, at))

  below = layers.split_off(end_of(layers, at))
  branch = layers.split_off(at)
  layers.append(below)
  branch
}

// Puts in what `cut` took out.
pub fn paste(edit layers: List<Layer>, slot: Slot, take branch: List<Layer>) {
  spec is_valid = is_outline(old layers) and can_paste(old layers, slot, old branch)

  claim if is_valid {
    is_outline(layers) and is_pasted(layers, old layers, slot, old branch)
  }

  // Cutting it again gives the same layers.
  claim if is_valid { branch_end(layers, slot.at) == slot.at + old branch.size }
  claim if is_valid { identical(without_branch(layers, slot.at), old layers[..]) }

  old_depth = branch[0].depth
  for edit layer in branch { layer.depth = layer.depth - old_depth + slot.depth }
  below = layers.split_off(slot.at)
  layers.append(branch)
  layers.append(below)
}

// Cutting a branch leaves an outline, and pasting it back where it was gives the same layers.
pub proof fn paste_undoes_cut(layers: [Layer], at: Size) {
  require is_outline(layers), at < layers.size

  spec slot = Slot { at, depth: layers[at].depth }
  claim is_outline(without_branch(layers, at))
  claim is_pasted(layers, without_branch(layers, at), slot, branch_at(layers, at))
}
