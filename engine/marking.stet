// Marks the parts of the picture that an edit to one layer puts out of date.

import ./geometry { Cell }
import ./layer { Layer }
import ./outline { bases_around, is_in_hidden_group, shape_of }
import ./picture { Picture }
import ./sheet { Damage }
import ./spans { Groups }

// What an edit changes: the look, place or whole mask of a layer or a group, or some of its pixels,
// or some of its mask's levels.
pub type Extent = whole | pixels([Damage]) | mask_levels([Damage])

// Marks where an edit to the layer at some position can show. A transparent pixel changes nothing
// in any mode, so unless the edit is to the pixels themselves, that's only where there's paint.
pub fn mark(layers: [Layer], at: Size, extent: Extent, edit picture: Picture) {
  // Nothing is marked from inside a hidden group, so the kept composites around the layer can't be
  // brought up to date. A hidden base with pixels needs no such care: its clipping is only used
  // where it has paint, and showing it marks all of that.
  if is_in_hidden_group(layers, at) { return picture.spans.forget_around(layers, at) }
  if not layers[at].shows() or extent is :pixels([]) | :mask_levels([]) { return }

  marker = Marker(layers, at, picture.spans.groups_around(layers, at))
  match extent {
    :whole => for _, paint in paint_of(layers, shape_of(layers, at)) {
      marker.mark(paint, edit picture)
    }
    :pixels(changed) => for damage in changed { marker.mark(damage, edit picture) }
    :mask_levels(changed) => {
      shape = shape_of(layers, at)
      for damage in changed { marker.mark(on_paint(layers, shape, damage), edit picture) }
    }
  }
}

// Where any of the layers at some positions has paint.
fn paint_of(layers: [Layer], shape: [Size]) -> Map<Cell, Damage> {
  var paint = Map<Cell, Damage>()
  for at in shape {
    pixels = layers[at].pixels else continue
    for cell, tile in pixels.tiles {
      edit painted = paint.get_or_insert(cell, Damage { cell })
      painted.rows |= tile.rows
      painted.blocks |= tile.painted
    }
  }

  paint
}

// The part of some damage where any of those layers has paint.
fn on_paint(layers: [Layer], shape: [Size], damage: Damage) -> Damage {
  var part = Damage { cell: damage.cell }
  for at in shape {
    if part == damage { break }
    tile = layers[at].pixels?.tiles.get(damage.cell) else continue
    part.rows |= damage.rows & tile.rows
    part.blocks |= damage.blocks & tile.painted
  }

  part
}

// Marks an edit to one layer, which is in `groups`. It only shows within each of `shapes`, which
// are those of the bases around it.
type Marker { layers: [Layer], groups: Groups, shapes: List<List<Size>> }

fn Marker.new(layers: [Layer], at: Size, groups: Groups) -> Marker {
  Marker { layers, groups, shapes: bases_around(layers, at).map(base => shape_of(layers, base)) }
}

// This may look at every layer of those shapes, so call it for each cell, and not for each tile of
// each layer.
fn Marker.mark(self, damage: Damage, edit picture: Picture) {
  var shown = damage
  for shape in @shapes { shown = on_paint(@layers, shape, shown) }

  // A clipped group changes even where that doesn't show, and its base may be painted there later.
  if shown != damage { picture.outdate_groups(damage.cell, damage.blocks, @groups) }
  picture.mark_stale(damage.cell, shown.rows, shown.blocks, @groups)
}
