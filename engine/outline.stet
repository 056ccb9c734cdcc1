// How layers nest. They're kept in one list, as a layer panel shows them: from the top down, with
// each group followed by its members, one level deeper. So nothing recurses, at any depth.
//
// A base's clipped layers come just before it, at its depth. A branch is a layer with all that goes
// along with it: its clipped layers, then the layer itself, which is the root, and then its
// members.

part proofs/outline

import ./layer { Id, Layer, are_same }

// A gap in the list, and the depth and the base that a layer would have there.
pub data Slot { at: Size, depth: Size, base: Id? = none }

// The deepest that a layer could be at a position, which is inside the one above if that's a group.
pub spec fn deepest_at(layers: [Layer], at: Int) -> Int {
  require 0 <= at <= layers.size

  if at == 0 { return 0 }
  layers[at - 1].depth + if layers[at - 1].pixels is none { 1 } else { 0 }
}

pub spec fn is_outline(layers: [Layer]) -> Bool {
  has_each_id_once(layers)
    and (every at in 0..layers.size { layers[at].depth <= deepest_at(layers, at) })
    and are_on_bases(layers, but: -1)
}

// Whether each clipped layer is directly above its base, leaving out any at the position `but`.
pub spec fn are_on_bases(layers: [Layer], but: Int) -> Bool {
  opaque

  every at in 0..layers.size { at == but or sits_on_base(layers, at) }
}

spec fn sits_on_base(layers: [Layer], at: Int) -> Bool {
  opaque

  require 0 <= at < layers.size

  layers[at].base is none or any base in at + 1..layers.size { sits_on(layers, at, base) }
}

// Whether one layer is clipped to another that's in the same group and isn't clipped, with only
// more of its clipped layers between them.
pub spec fn sits_on(layers: [Layer], at: Int, base: Int) -> Bool {
  require 0 <= at < base < layers.size

  layers[base].base is none
    and layers[at].depth == layers[base].depth
    and every between in at..base { is_clipped_or_deeper(layers[between], layers[base]) }
}

spec fn is_clipped_or_deeper(layer: Layer, base: Layer) -> Bool {
  layer.depth > base.depth or (layer.depth == base.depth and layer.base == base.id)
}

spec fn has_each_id_once(layers: [Layer]) -> Bool {
  every i in 0..layers.size, j in 0..i { layers[i].id != layers[j].id }
}

pub spec fn root_in(branch: [Layer]) -> Int {
  opaque

  require branch.size > 0
  claim 0 <= result < branch.size and branch[result].depth == branch[0].depth
  claim every member in result + 1..branch.size { branch[member].depth != branch[0].depth }

  branch.find_last_where(layer => layer.depth == branch[0].depth) else 0
}

// Whether these are one layer and all that goes along with it.
pub spec fn is_branch(layers: [Layer]) -> Bool {
  if layers.is_empty() { return false }
  root = root_in(layers)
  has_each_id_once(layers)
    and (every at in 1..layers.size {
      layers[0].depth <= layers[at].depth <= deepest_at(layers, at)
    })
    and (root == 0 or sits_on(layers, 0, root))
    and are_on_bases(layers, but: root)
}

// Whether a branch can go in a slot.
pub spec fn can_paste(layers: [Layer], slot: Slot, branch: [Layer]) -> Bool {
  is_branch(branch)
    and is_gap(layers, slot)
    and (slot.base is none or root_in(branch) == 0)
    and every layer in layers, added in branch { layer.id != added.id }
}

// Whether a layer can go in a slot, without taking any other out of its group or away from its
// base.
pub spec fn is_gap(layers: [Layer], slot: Slot) -> Bool {
  slot.at <= layers.size
    and slot.depth <= deepest_at(layers, slot.at)
    and (slot.at == layers.size or layers[slot.at].depth <= slot.depth)
    and has_right_base(layers, slot)
}

// Whether a slot's base is one that it's directly above, and is that of any clipped layer that it's
// directly beneath.
pub spec fn has_right_base(layers: [Layer], slot: Slot) -> Bool {
  require slot.at <= layers.size

  (if slot.base is some(id) {
    layers.get(slot.at) is some(next)
      and next.depth == slot.depth
      and (next.base else next.id) == id
  })
    and every above in 0..slot.at, below in slot.at..layers.size {
      if layers[above].base == layers[below].id {
        slot.depth > layers[above].depth or slot.base == layers[above].base
      }
    }
}

// The position of a layer's top clipped layer, or its own if it has none.
pub spec fn branch_start(layers: [Layer], at: Int) -> Int {
  opaque

  require 0 <= at < layers.size
  claim 0 <= result <= at
  claim result == at or layers[result].base == layers[at].id
  claim every above in 0..result { layers[above].base != layers[at].id }

  layers[..at].find_where(layer => layer.base == layers[at].id) else at
}

// The position just past a layer and everything in it.
pub spec fn branch_end(layers: [Layer], at: Int) -> Int {
  opaque

  require 0 <= at < layers.size
  claim at < result <= layers.size
  claim every member in at + 1..result { layers[member].depth > layers[at].depth }
  claim result == layers.size or layers[result].depth <= layers[at].depth

  rest = layers[at + 1..]
  at + 1 + (rest.find_where(layer => layer.depth <= layers[at].depth) else rest.size)
}

pub spec fn branch_at(layers: [Layer], at: Int) -> [Layer] {
  require 0 <= at < layers.size

  layers[branch_start(layers, at)..branch_end(layers, at)]
}

pub spec fn without_branch(layers: [Layer], at: Int) -> [Layer] {
  require 0 <= at < layers.size

  layers[..branch_start(layers, at)] + layers[branch_end(layers, at)..]
}

// Whether `whole` is `rest` with a branch in a slot.
pub spec fn is_pasted(whole: [Layer], rest: [Layer], slot: Slot, branch: [Layer]) -> Bool {
  can_paste(rest, slot, branch)
    and whole.size == rest.size + branch.size
    and every at in 0..whole.size {
      if at < slot.at {
        whole[at].is_same_as(rest[at])
      } else if at < slot.at + branch.size {
        whole[at].is_copy_of(branch[at - slot.at])
          and whole[at].depth - slot.depth == branch[at - slot.at].depth - branch[0].depth
          and whole[at].base
            == if at - slot.at == root_in(branch) { slot.base } else { branch[at - slot.at].base }
      } else {
        whole[at].is_same_as(rest[at - branch.size])
      }
    }
}

pub fn start_of(layers: [Layer], at: Size) -> Size {
  require at < layers.size
  claim result == branch_start(layers, at)

  layers[..at].find_where(layer => layer.base == layers[at].id) else at
}

pub fn end_of(layers: [Layer], at: Size) -> Size {
  require at < layers.size
  claim result == branch_end(layers, at)

  var end: Size = at + 1
  while end < layers.size and layers[end].depth > layers[at].depth { end += 1 }
  end
}

// The slot that a layer's branch is in.
pub fn slot_of(layers: [Layer], at: Size) -> Slot {
  Slot { at: start_of(layers, at), depth: layers[at].depth, base: layers[at].base }
}

// The position of a base, searching down from any position above it.
pub fn find_base(layers: [Layer], from: Size, id: Id) -> Size {
  from
    + (layers[from..].find_where(layer => layer.id == id)
      else panic("a base is below its clipped layers"))
}

// The positions of a layer's base, and of the base of each clipped group that it's in.
pub fn bases_around(layers: [Layer], at: Size) -> List<Size> {
  var bases = List<Size>()
  if layers[at].base is some(id) { bases.push(find_base(layers, at, id)) }
  each_group_around(layers, at, group => {
    if layers[group].base is some(id) { bases.push(find_base(layers, bases.last() else at, id)) }
  })

  bases
}

// Visits the positions of the groups that a layer is in, from the inside out.
pub fn each_group_around(layers: [Layer], at: Size, visit: fn(Size)) {
  var depth = layers[at].depth
  for above, layer in reverse layers[..at] {
    if depth == 0 { return }
    if layer.depth >= depth { continue }
    visit(above)
    depth = layer.depth
  }
}

// Whether any group that a layer is in doesn't show.
pub fn is_in_hidden_group(layers: [Layer], at: Size) -> Bool {
  var is_hidden = false
  each_group_around(layers, at, group => { is_hidden = is_hidden or not layers[group].shows() })
  is_hidden
}

// The positions of the layers that give a layer or a group its shape. That leaves out what's
// hidden, and clipped members, which only show where their bases do.
pub fn shape_of(layers: [Layer], at: Size) -> List<Size> {
  var shown = List<Size>(), next = at
  end = end_of(layers, at)
  while next < end {
    if layers[next].shows() and (next == at or layers[next].base is none) {
      shown.push(next)
      next += 1
    } else {
      next = end_of(layers, next)
    }
  }

  shown
}

// Takes out a layer's branch.
pub fn cut(edit layers: List<Layer>, at: Size) -> List<Layer> {
  claim at < old layers.size
  claim identical(result[..], branch_at(old layers, at))
  claim identical(layers[..], without_branch(old layers, at))

  start = start_of(layers, at)
  below = layers.split_off(end_of(layers, at))
  branch = layers.split_off(start)
  layers.append(below)
  branch
}

// Puts in what `cut` took out, and returns the position of its root.
pub fn paste(edit layers: List<Layer>, slot: Slot, take branch: List<Layer>) -> Size {
  spec is_valid = is_outline(old layers) and can_paste(old layers, slot, old branch)

  claim if is_valid {
    is_outline(layers) and is_pasted(layers, old layers, slot, old branch)
  }

  // Cutting it again gives the same layers.
  claim if is_valid { result == slot.at + root_in(old branch) }
  claim if is_valid {
    branch_start(layers, result) == slot.at
      and branch_end(layers, result) == slot.at + old branch.size
  }

  claim if is_valid { identical(without_branch(layers, result), old layers[..]) }

  spec (rest, given) = (layers, branch)
  old_depth = branch[0].depth
  root = branch.find_last_where(layer => layer.depth == old_depth)
    else panic("the first has its own depth")
  branch[root].base = slot.base
  for edit layer in branch { layer.depth = layer.depth - old_depth + slot.depth }
  below = layers.split_off(slot.at)
  layers.append(branch)
  layers.append(below)
  proof if is_valid {
    pasting_keeps_outline(layers, rest, slot, given)
    pasted_branch_is_whole(layers, rest, slot, given)
  }

  slot.at + root
}

// Cutting a branch leaves an outline, and pasting it back where it was gives the same layers.
pub proof fn paste_undoes_cut(layers: [Layer], at: Size) {
  require is_outline(layers), at < layers.size

  spec slot = Slot { at: branch_start(layers, at), depth: layers[at].depth, base: layers[at].base }
  claim is_outline(without_branch(layers, at))
  claim is_pasted(layers, without_branch(layers, at), slot, branch_at(layers, at))

  cutting_keeps_outline(layers, at)
  branch_at_is_branch(layers, at)
  spec (start, end) = (branch_start(layers, at), branch_end(layers, at))
  spec rest = without_branch(layers, at)
  branch_is_closed(layers, at)
  each_sits_on_base(layers)
  if layers[at].base is not none { finds_base(layers, -1, at) }
  prove slot.depth <= deepest_at(rest, start)
  prove has_right_base(rest, slot)
}
