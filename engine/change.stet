// Every edit to the layers, as data. Applying one returns its inverse, so edits, undo and redo all
// take the same path, and nothing is ever recomputed to bring it back.

import ./geometry { Cell }
import ./layer { Layer, Settings, are_same }
import ./outline {
  Slot, bases_around, branch_at, can_paste, cut, is_outline, is_pasted, paste, reaches_picture,
  shape_of, slot_of, without_branch,
}
import ./picture { Picture }
import ./sheet { Damage, Patch, Sheet, has_each_cell_once, patches }
import ./spans { Groups }

// Each number is a position in the list of layers. A layer is inserted, removed or moved with its
// whole branch, and a move's slot is in the list as it is without that.
pub type Change =
  | insert(Slot, List<Layer>)
  | remove(Size)
  | move(Size, Slot)
  | settings(Size, Settings)
  | pixels(Size, Patch<4>)
  | mask(Size, Sheet<1>?)
  | mask_levels(Size, Patch<1>)

// Whether a change can be made to these layers.
pub spec fn Change.fits(self, layers: [Layer]) -> Bool {
  match self {
    :insert(slot, branch) => can_paste(layers, slot, branch)
    :remove(at) | :settings(at, _) | :mask(at, _) => at < layers.size
    :move(at, slot) =>
      at < layers.size and can_paste(without_branch(layers, at), slot, branch_at(layers, at))
    :pixels(at, patch) =>
      at < layers.size and layers[at].pixels is not none and has_each_cell_once(patch)
    :mask_levels(at, patch) =>
      at < layers.size and layers[at].mask is not none and has_each_cell_once(patch)
  }
}

// Whether a change turns one painting into another.
pub spec fn Change.leads(self, from: [Layer], to: [Layer]) -> Bool {
  opaque

  @fits(from) and match self {
    :insert(slot, branch) => is_pasted(to, from, slot, branch)
    :remove(at) => are_same(to, without_branch(from, at))
    :move(at, slot) => is_pasted(to, without_branch(from, at), slot, branch_at(from, at))
    :settings(at, settings) => are_same(to, from.with_item_at(at, Layer { ..from[at], settings }))
    :mask(at, mask) => are_same(to, from.with_item_at(at, Layer { ..from[at], mask }))
    :pixels(at, patch) => at < to.size
      and are_same(to, from.with_item_at(at, Layer { ..from[at], pixels: to[at].pixels }))
      and from[at].pixels is some(before)
      and to[at].pixels is some(after)
      and patches(patch, before, after)
    :mask_levels(at, patch) => at < to.size
      and are_same(to, from.with_item_at(at, Layer { ..from[at], mask: to[at].mask }))
      and from[at].mask is some(before)
      and to[at].mask is some(after)
      and patches(patch, before, after)
  }
}

// A change has only one result, apart from how the pixels are stored.
pub proof fn Change.has_one_result(self, from: [Layer], a: [Layer], b: [Layer]) {
  require @leads(from, a), @leads(from, b)
  claim are_same(a, b)
}

// Nor does it matter how they were stored before.
pub proof fn Change.leads_from_same(self, from: [Layer], same: [Layer], to: [Layer]) {
  require @leads(from, to), are_same(same, from)
  claim @leads(same, to)

  if self is :remove(at) | :move(at, _) {
    prove outline.branch_end(same, at) == outline.branch_end(from, at)
    prove outline.branch_start(same, at) == outline.branch_start(from, at)
    prove are_same(without_branch(same, at), without_branch(from, at))
    prove are_same(branch_at(same, at), branch_at(from, at))
  }

  if self is :insert(slot, branch) { outline.pastes_into_same(to, from, slot, branch, same) }
  if self is :move(at, slot) {
    outline.pastes_same_branch(
      to,
      without_branch(from, at),
      slot,
      branch_at(from, at),
      branch_at(same, at),
    )
    outline.pastes_into_same(
      to,
      without_branch(from, at),
      slot,
      branch_at(same, at),
      without_branch(same, at),
    )
  }
}

// Makes a change, marks what it affects in the picture, and returns the change that undoes it.
pub fn apply(take change: Change, edit layers: List<Layer>, edit picture: Picture) -> Change {
  spec is_valid = is_outline(old layers) and (old change).fits(old layers)

  claim if is_valid {
    is_outline(layers) and (old change).leads(old layers, layers)
  }

  claim if is_valid { result.leads(layers, old layers) }

  match change {
    :insert(_, _) | :remove(_) | :move(_, _) => picture.spans.note_rearrangement()
    :settings(at, _) | :mask(at, _) => picture.spans.note_edit(at)
    :pixels(_, _) | :mask_levels(_, _) => {}  // Marking their damage notes these.
  }

  match take change {
    :insert(slot, branch) => {
      at = paste(edit layers, slot, branch)
      mark_layer(layers, at, edit picture)
      :remove(at)
    }
    :remove(at) => {
      slot = slot_of(layers, at)
      proof if is_valid { outline.paste_undoes_cut(layers, at) }
      mark_layer(layers, at, edit picture)
      :insert(slot, cut(edit layers, at))
    }
    :move(at, to) => {
      from = slot_of(layers, at)
      proof if is_valid { outline.paste_undoes_cut(layers, at) }
      if from == to { return :move(at, from) }
      mark_layer(layers, at, edit picture)
      branch = cut(edit layers, at)
      moved = paste(edit layers, to, branch)
      proof if is_valid { outline.move_undoes_move(old layers, at, layers, to) }
      mark_layer(layers, moved, edit picture)
      :move(moved, from)
    }
    :settings(at, settings) => {
      is_restyled = not settings.looks_like(layers[at].settings)
      if is_restyled { mark_layer(layers, at, edit picture) }
      previous = replace(edit layers[at].settings, settings)
      if is_restyled { mark_layer(layers, at, edit picture) }
      :settings(at, previous)
    }
    :pixels(at, patch) => {
      mark_pixels(layers, at, patch.map(replacement => replacement.damage), edit picture)
      edit pixels = layers[at].pixels else panic("a patch is drafted from a layer's pixels")
      :pixels(at, pixels.exchange(patch))
    }
    :mask(at, mask) => {
      mark_layer(layers, at, edit picture)
      :mask(at, replace(edit layers[at].mask, mask))
    }
    :mask_levels(at, patch) => {
      mark_under_mask(layers, at, patch.map(replacement => replacement.damage), edit picture)
      edit mask = layers[at].mask else panic("a patch is drafted from a layer's mask")
      :mask_levels(at, mask.exchange(patch))
    }
  }
}

// The memory of the tiles that a change holds.
pub fn Change.bytes(self) -> Size {
  match self {
    :insert(_, branch) => branch.sum(layer => Int(layer.bytes()))
    :remove(_) | :move(_, _) | :settings(_, _) => 0
    :pixels(_, patch) => sheet.patch_bytes(patch)
    :mask(_, mask) => mask?.bytes() else 0
    :mask_levels(_, patch) => sheet.patch_bytes(patch)
  }
}

// Marks wherever a layer or a group adds to the picture. A transparent pixel changes nothing in any
// mode, so the picture elsewhere is the same with it or without it.
fn mark_layer(layers: [Layer], at: Size, edit picture: Picture) {
  groups = picture.spans.groups_affected(layers, at)
  if not reaches_picture(layers, at) { return }
  marker = Marker(layers, at, groups)
  for _, paint in paint_of(layers, shape_of(layers, at)) { marker.mark(paint, edit picture) }
}

pub fn mark_pixels(layers: [Layer], at: Size, changed: [Damage], edit picture: Picture) {
  picture.spans.note_edit(at)
  groups = picture.spans.groups_affected(layers, at)
  if changed.is_empty() or not reaches_picture(layers, at) { return }
  marker = Marker(layers, at, groups)
  for damage in changed { marker.mark(damage, edit picture) }
}

// Marks the part of a change to a mask that has some paint under it.
pub fn mark_under_mask(layers: [Layer], at: Size, changed: [Damage], edit picture: Picture) {
  picture.spans.note_edit(at)
  groups = picture.spans.groups_affected(layers, at)
  if changed.is_empty() or not reaches_picture(layers, at) { return }
  (marker, shape) = (Marker(layers, at, groups), shape_of(layers, at))
  for damage in changed { marker.mark(on_paint(layers, shape, damage), edit picture) }
}

// Where any of the layers at some positions has paint.
fn paint_of(layers: [Layer], shape: [Size]) -> Map<Cell, Damage> {
  var paint = Map<Cell, Damage>()
  for at in shape {
    pixels = layers[at].pixels else continue
    for cell, tile in pixels.tiles {
      edit painted = paint.get_or_insert(cell, Damage { cell })
      painted.rows |= tile.rows
      painted.blocks |= tile.painted
    }
  }

  paint
}

// The part of some damage where any of those layers has paint.
fn on_paint(layers: [Layer], shape: [Size], damage: Damage) -> Damage {
  var part = Damage { cell: damage.cell }
  for at in shape {
    if part == damage { break }
    tile = layers[at].pixels?.tiles.get(damage.cell) else continue
    part.rows |= damage.rows & tile.rows
    part.blocks |= damage.blocks & tile.painted
  }

  part
}

// Marks an edit to one layer, which is in `groups`. It only shows within each of `shapes`, which
// are those of the bases around it.
type Marker { layers: [Layer], groups: Groups, shapes: List<List<Size>> }

fn Marker.new(layers: [Layer], at: Size, groups: Groups) -> Marker {
  Marker { layers, groups, shapes: bases_around(layers, at).map(base => shape_of(layers, base)) }
}

// This may look at every layer of those shapes, so call it for each cell, and not for each tile of
// each layer.
fn Marker.mark(self, damage: Damage, edit picture: Picture) {
  var shown = damage
  for shape in @shapes { shown = on_paint(@layers, shape, shown) }

  // A clipped group changes even where that doesn't show, and its base may be painted there later.
  if shown != damage { picture.outdate_groups(damage.cell, damage.blocks, @groups) }
  picture.mark_stale(damage.cell, shown.rows, shown.blocks, @groups)
}
