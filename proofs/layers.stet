// The terms in which a stack's calls claim when they're refused, and what they change.

part of layers

spec fn find_layer(layers: [Layer], id: Id) -> Layer? {
  if layers.find_where(layer => layer.id == id) is some(at) { some(layers[at]) } else { none }
}

spec fn has_id(layers: [Layer], id: Id) -> Bool { find_layer(layers, id) is not none }

spec fn has_pixels(layers: [Layer], id: Id) -> Bool {
  find_layer(layers, id) is some(layer) and layer.pixels is not none
}

spec fn has_mask(layers: [Layer], id: Id) -> Bool {
  find_layer(layers, id) is some(layer) and layer.mask is not none
}

spec fn takes_ink(layers: [Layer], id: Id, ink: Ink) -> Bool {
  if ink is :mask(_) { has_mask(layers, id) } else { has_pixels(layers, id) }
}

spec fn has_place(layers: [Layer], place: Place) -> Bool {
  match place {
    :top | :bottom => true
    :above(id) | :below(id) => has_id(layers, id)
    :inside(id) => has_id(layers, id) and not has_pixels(layers, id)
    :clipped_to(id) => has_id(layers, id) and base_of(layers, id) is none
  }
}

spec fn base_of(layers: [Layer], id: Id) -> Id? {
  if find_layer(layers, id) is some(layer) { layer.base } else { none }
}

spec fn is_base(layers: [Layer], id: Id) -> Bool {
  any layer in layers { layer.base == id }
}

// What a layer is clipped to once it's put in a place.
spec fn base_for(layers: [Layer], place: Place) -> Id? {
  match place {
    :top | :bottom | :inside(_) => none
    :above(id) | :below(id) => base_of(layers, id)
    :clipped_to(id) => id
  }
}

// Whether every layer but one that's in both paintings is clipped to the same base, or to none.
spec fn keeps_bases(before: [Layer], after: [Layer], arranged: Id) -> Bool {
  every was in before, now in after {
    if was.id == now.id and now.id != arranged { now.base == was.base }
  }
}

// Whether a place names a layer's members or its clipped layers, at any depth, or is inside or
// clipped to the layer itself.
spec fn is_within(layers: [Layer], place: Place, id: Id) -> Bool {
  at = layers.find_where(layer => layer.id == id) else return false
  branch = outline.branch_at(layers, at)
  match place {
    :top | :bottom => false
    :above(anchor) | :below(anchor) => anchor != id and has_id(branch, anchor)
    :inside(anchor) | :clipped_to(anchor) => has_id(branch, anchor)
  }
}

// Whether the only difference between two paintings is this change to one layer.
spec fn differ_by(before: [Layer], after: [Layer], id: Id, change: fn(Layer) -> Layer) -> Bool {
  before.find_where(layer => layer.id == id) is some(at)
    and are_same(after, before.with_item_at(at, change(before[at])))
}

// The mask of the layer at some position, or else its pixels.
spec data Surface { at: Int, is_mask: Bool }

spec fn surface_of(layers: [Layer], id: Id, is_mask: Bool) -> Surface {
  Surface { at: layers.find_where(layer => layer.id == id) else layers.size, is_mask }
}

spec fn OpenStroke.surface(self) -> Surface {
  match self {
    :on_pixels(at, _) => Surface { at, is_mask: false }
    :on_mask(at, _) => Surface { at, is_mask: true }
  }
}

spec fn Stack.is_stroking(self, surface: Surface) -> Bool {
  @open_stroke is some(open) and open.surface() == surface
}

// Whether two paintings differ at most in what's painted on one surface.
spec fn differ_on(before: [Layer], after: [Layer], surface: Surface) -> Bool {
  layer = before.get(surface.at) else return false
  painted = after.get(surface.at) else return false
  changed = if surface.is_mask {
    Layer { ..layer, mask: painted.mask }
  } else {
    Layer { ..layer, pixels: painted.pixels }
  }

  are_same(after, before.with_item_at(surface.at, changed))
}

// Whether a layer's pixels in `area` have been inverted, and its others are the same.
spec fn is_inverted(before: [Layer], after: [Layer], id: Id, area: Rect) -> Bool {
  find_layer(before, id)?.pixels is some(from)
    and find_layer(after, id)?.pixels is some(to)
    and sheet.is_inversion(from, to, area)
}

// Inverting an area twice gives back every pixel of the layer.
fn inverting_twice_restores(edit stack: Stack, id: Id, area: Rect) fails Refusal {
  claim if succeeds {
    find_layer(old stack.layers, id)?.pixels is some(first)
      and find_layer(stack.layers, id)?.pixels is some(last)
      and sheet.has_same_colors(first, last)
  }

  stack.invert(id, area)
  stack.invert(id, area)
}

// The rest of a painting, apart from one layer, its members and its clipped layers.
spec fn all_but(layers: [Layer], id: Id) -> [Layer] {
  at = layers.find_where(layer => layer.id == id) else return layers
  outline.without_branch(layers, at)
}

// The rest of this file has lemmas about arranging.

// The same as `is_within`, by position.
spec fn names_branch(layers: [Layer], place: Place, at: Int) -> Bool {
  require 0 <= at < layers.size

  named = anchor_of(layers, place) else return false
  outline.branch_start(layers, at) <= named < outline.branch_end(layers, at)
    and not (named == at and place is :above(_) | :below(_))
}

spec fn anchor_of(layers: [Layer], place: Place) -> Int? {
  match place {
    :top | :bottom => none
    :above(id) | :below(id) | :inside(id) | :clipped_to(id) =>
      layers.find_where(layer => layer.id == id)
  }
}

proof fn branch_has_its_own(layers: [Layer], at: Size, place: Place) {
  require is_outline(layers), at < layers.size
  claim is_base(layers, layers[at].id) == (outline.branch_start(layers, at) < at)
  claim is_within(layers, place, layers[at].id) == names_branch(layers, place, at)
}

proof fn pastes_one_branch(whole: [Layer], rest: [Layer], slot: Slot, branch: [Layer]) {
  require is_outline(rest), outline.is_pasted(whole, rest, slot, branch)

  spec id = branch[outline.root_in(branch)].id
  claim has_id(whole, id) and base_of(whole, id) == slot.base
  claim are_same(all_but(whole, id), rest)
  claim keeps_bases(rest, whole, id) and keeps_bases(branch, whole, id)

  outline.pasting_keeps_outline(whole, rest, slot, branch)
  outline.pasted_branch_is_whole(whole, rest, slot, branch)
  prove whole[slot.at + outline.root_in(branch)].id == id
}

proof fn moves_one_branch(before: [Layer], at: Size, to: Slot, after: [Layer]) {
  require is_outline(before), at < before.size
  require outline.is_pasted(
    after,
    outline.without_branch(before, at),
    to,
    outline.branch_at(before, at),
  )

  spec id = before[at].id
  claim has_id(after, id) and base_of(after, id) == to.base
  claim are_same(all_but(after, id), all_but(before, id))
  claim keeps_bases(before, after, id)

  spec (rest, branch) = (outline.without_branch(before, at), outline.branch_at(before, at))
  outline.paste_undoes_cut(before, at)
  pastes_one_branch(after, rest, to, branch)
}
