// One layer or group of a stack.

import ./color { strength_of }
import ./geometry { Cell }
import ./pixel { Mode }
import ./sheet { Sheet }
import ./tile { Spot, level_in }

pub type Id = distinct Int

// An opacity runs from 0, which is transparent, to 255.
pub data Settings {
  name: Text = "",
  mode: Mode = :normal,
  opacity: u8 = 255,
  is_visible: Bool = true,
}

pub data Layer {
  id: Id,
  // How many groups it's inside.
  depth: Size = 0,
  // The layer or group that it's clipped to.
  base: Id? = none,
  settings: Settings,
  // A group has none.
  pixels: Sheet<4>?,
  // How much of each pixel shows, from 0 to 255.
  mask: Sheet<1>? = none,
}

// Whether two layers are the same, apart from their places and how their pixels are stored.
pub spec fn Layer.is_copy_of(self, other: Layer) -> Bool {
  @id == other.id
    and @settings == other.settings
    and are_same_sheets(@pixels, other.pixels)
    and are_same_sheets(@mask, other.mask)
}

pub spec fn Layer.is_same_as(self, other: Layer) -> Bool {
  @depth == other.depth and @base == other.base and @is_copy_of(other)
}

spec fn are_same_sheets<n>(a: Sheet<n>?, b: Sheet<n>?) -> Bool {
  if a is some(sheet) { b is some(other) and sheet.is_same_as(other) } else { b is none }
}

// Whether two paintings have exactly the same pixels, masks, settings and arrangement.
pub spec fn are_same(a: [Layer], b: [Layer]) -> Bool {
  a.size == b.size and every at in 0..a.size { a[at].is_same_as(b[at]) }
}

// How much of a visible layer's pixel shows, by its opacity and its mask.
pub spec fn Layer.strength(self, cell: Cell, spot: Spot) -> u16 {
  mask = @mask else return strength_of(@settings.opacity, 255)
  level = if mask.tiles.get(cell) is some(tile) { level_in(tile, spot) } else { mask.background }
  strength_of(@settings.opacity, level)
}

pub fn Layer.is_group(self) -> Bool { @pixels is none }

pub fn Layer.bytes(self) -> Size { (@pixels?.bytes() else 0) + (@mask?.bytes() else 0) }

pub fn Layer.shows(self) -> Bool { @settings.is_visible and @settings.opacity > 0 }

// Whether the two differ at most in their names.
pub fn Settings.looks_like(self, other: Settings) -> Bool {
  @mode == other.mode and @opacity == other.opacity and @is_visible == other.is_visible
}
