// Every edit to the layers, as data. Applying one returns its inverse, so edits, undo and redo all
// take the same path, and nothing is ever recomputed to bring it back.

import ./layer { Layer, Settings, are_same }
import ./marking { mark }
import ./outline {
  Slot, branch_at, can_paste, cut, is_outline, is_pasted, paste, slot_of, without_branch,
}
import ./picture { Picture }
import ./sheet { Patch, Sheet, has_each_cell_once, patches }

// Each number is a position in the list of layers. A layer is inserted, removed or moved with its
// whole branch, and a move's slot is in the list as it is without that.
pub type Change =
  | insert(Slot, List<Layer>)
  | remove(Size)
  | move(Size, Slot)
  | settings(Size, Settings)
  | pixels(Size, Patch<4>)
  | mask(Size, Sheet<1>?)
  | mask_levels(Size, Patch<1>)

// Whether a change can be made to these layers.
pub spec fn Change.fits(self, layers: [Layer]) -> Bool {
  match self {
    :insert(slot, branch) => can_paste(layers, slot, branch)
    :remove(at) | :settings(at, _) | :mask(at, _) => at < layers.size
    :move(at, slot) =>
      at < layers.size and can_paste(without_branch(layers, at), slot, branch_at(layers, at))
    :pixels(at, patch) =>
      at < layers.size and layers[at].pixels is not none and has_each_cell_once(patch)
    :mask_levels(at, patch) =>
      at < layers.size and layers[at].mask is not none and has_each_cell_once(patch)
  }
}

// Whether a change turns one painting into another.
pub spec fn Change.leads(self, from: [Layer], to: [Layer]) -> Bool {
  opaque

  @fits(from) and match self {
    :insert(slot, branch) => is_pasted(to, from, slot, branch)
    :remove(at) => are_same(to, without_branch(from, at))
    :move(at, slot) => is_pasted(to, without_branch(from, at), slot, branch_at(from, at))
    :settings(at, settings) => are_same(to, from.with_item_at(at, Layer { ..from[at], settings }))
    :mask(at, mask) => are_same(to, from.with_item_at(at, Layer { ..from[at], mask }))
    :pixels(at, patch) => at < to.size
      and are_same(to, from.with_item_at(at, Layer { ..from[at], pixels: to[at].pixels }))
      and from[at].pixels is some(before)
      and to[at].pixels is some(after)
      and patches(patch, before, after)
    :mask_levels(at, patch) => at < to.size
      and are_same(to, from.with_item_at(at, Layer { ..from[at], mask: to[at].mask }))
      and from[at].mask is some(before)
      and to[at].mask is some(after)
      and patches(patch, before, after)
  }
}

// A change has only one result, apart from how the pixels are stored.
pub proof fn Change.has_one_result(self, from: [Layer], a: [Layer], b: [Layer]) {
  require @leads(from, a), @leads(from, b)
  claim are_same(a, b)
}

// Nor does it matter how they were stored before.
pub proof fn Change.leads_from_same(self, from: [Layer], same: [Layer], to: [Layer]) {
  require @leads(from, to), are_same(same, from)
  claim @leads(same, to)

  if self is :remove(at) | :move(at, _) {
    prove outline.branch_end(same, at) == outline.branch_end(from, at)
    prove outline.branch_start(same, at) == outline.branch_start(from, at)
    prove are_same(without_branch(same, at), without_branch(from, at))
    prove are_same(branch_at(same, at), branch_at(from, at))
  }

  if self is :insert(slot, branch) { outline.pastes_into_same(to, from, slot, branch, same) }
  if self is :move(at, slot) {
    outline.pastes_same_branch(
      to,
      without_branch(from, at),
      slot,
      branch_at(from, at),
      branch_at(same, at),
    )
    outline.pastes_into_same(
      to,
      without_branch(from, at),
      slot,
      branch_at(same, at),
      without_branch(same, at),
    )
  }
}

// Notes a change, makes it, marks what it affects in the picture, and returns the change that
// undoes it.
pub fn apply(take change: Change, edit layers: List<Layer>, edit picture: Picture) -> Change {
  spec is_valid = is_outline(old layers) and (old change).fits(old layers)

  claim if is_valid {
    is_outline(layers) and (old change).leads(old layers, layers)
  }

  claim if is_valid { result.leads(layers, old layers) }

  match change {
    :insert(_, _) | :remove(_) | :move(_, _) => picture.spans.note_rearrangement()
    :settings(at, _) | :pixels(at, _) | :mask(at, _) | :mask_levels(at, _) =>
      picture.spans.note_edit(at)
  }

  match take change {
    :insert(slot, branch) => {
      at = paste(edit layers, slot, branch)
      mark(layers, at, :whole, edit picture)
      :remove(at)
    }
    :remove(at) => {
      slot = slot_of(layers, at)
      proof if is_valid { outline.paste_undoes_cut(layers, at) }
      mark(layers, at, :whole, edit picture)
      :insert(slot, cut(edit layers, at))
    }
    :move(at, to) => {
      from = slot_of(layers, at)
      proof if is_valid { outline.paste_undoes_cut(layers, at) }
      if from == to { return :move(at, from) }
      mark(layers, at, :whole, edit picture)
      branch = cut(edit layers, at)
      moved = paste(edit layers, to, branch)
      proof if is_valid { outline.move_undoes_move(old layers, at, layers, to) }
      mark(layers, moved, :whole, edit picture)
      :move(moved, from)
    }
    :settings(at, settings) => {
      is_restyled = not settings.looks_like(layers[at].settings)
      if is_restyled { mark(layers, at, :whole, edit picture) }
      previous = replace(edit layers[at].settings, settings)
      if is_restyled { mark(layers, at, :whole, edit picture) }
      :settings(at, previous)
    }
    :pixels(at, patch) => {
      mark(layers, at, :pixels(patch.map(replacement => replacement.damage)), edit picture)
      edit pixels = layers[at].pixels else panic("a patch is drafted from a layer's pixels")
      :pixels(at, pixels.exchange(patch))
    }
    :mask(at, mask) => {
      mark(layers, at, :whole, edit picture)
      :mask(at, replace(edit layers[at].mask, mask))
    }
    :mask_levels(at, patch) => {
      mark(layers, at, :mask_levels(patch.map(replacement => replacement.damage)), edit picture)
      edit mask = layers[at].mask else panic("a patch is drafted from a layer's mask")
      :mask_levels(at, mask.exchange(patch))
    }
  }
}

// The memory of the tiles that a change holds.
pub fn Change.bytes(self) -> Size {
  match self {
    :insert(_, branch) => branch.sum(layer => Int(layer.bytes()))
    :remove(_) | :move(_, _) | :settings(_, _) => 0
    :pixels(_, patch) => sheet.patch_bytes(patch)
    :mask(_, mask) => mask?.bytes() else 0
    :mask_levels(_, patch) => sheet.patch_bytes(patch)
  }
}
