// Every edit to the layers, as data. Applying one returns its inverse, so edits, undo and redo all
// take the same path, and nothing is ever recomputed to bring it back.

import ./layer { Layer, Settings }
import ./picture { Picture }
import ./sheet { Patch }

// The first number is a position in the list of layers.
pub type Change =
  | insert(Size, Layer)
  | remove(Size)
  | settings(Size, Settings)
  | pixels(Size, Patch<4>)

// Makes a change, marks what it affects in the picture, and returns the change that undoes it.
pub fn apply(take change: Change, edit layers: List<Layer>, edit picture: Picture) -> Change {
  match take change {
    :insert(at, layer) => {
      layers.insert(at, layer)
      mark_layer(layers, at, edit picture)
      :remove(at)
    }
    :remove(at) => {
      mark_layer(layers, at, edit picture)
      :insert(at, layers.remove(at))
    }
    :settings(at, settings) => {
      is_restyled = not settings.looks_like(layers[at].settings)
      if is_restyled { mark_layer(layers, at, edit picture) }
      previous = replace(edit layers[at].settings, settings)
      if is_restyled { mark_layer(layers, at, edit picture) }
      :settings(at, previous)
    }
    :pixels(at, patch) => {
      if layers[at].shows() {
        for replacement in patch { picture.mark_stale(replacement.cell, replacement.rows) }
      }

      :pixels(at, layers[at].pixels.exchange(patch))
    }
  }
}

// The memory of the tiles that a change holds. A tile that's shared counts each time.
pub fn Change.bytes(self) -> Size {
  match self {
    :insert(_, layer) => layer.pixels.bytes()
    :remove(_) | :settings(_, _) => 0
    :pixels(_, patch) => sheet.patch_bytes(patch)
  }
}

// Marks wherever a layer adds to the picture.
fn mark_layer(layers: [Layer], at: Size, edit picture: Picture) {
  if not layers[at].shows() { return }
  for cell, tile in layers[at].pixels.tiles { picture.mark_stale(cell, tile.painted) }
}
