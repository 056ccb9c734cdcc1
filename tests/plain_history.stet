// The plain version of the history: a whole copy of the painting for each step.

import layers { HistoryLimit, Id, Rect }
import ./plain { Node, Painting }

// One tile of a layer's pixels or of its mask.
data Tile { id: Id, is_mask: Bool, x: Int, y: Int }

// A painting, and what the limit on bytes needs to know of it.
data Version {
  painting: Painting,
  // The level that each mask started at.
  mask_levels: Map<Id, u8> = Map(),
  // The tiles that take memory, and their pixels.
  tiles: Map<Tile, List<u8>> = Map(),
  // What the edit that made this version counts for against the limit.
  bytes: Int = 0,
}

pub type History { limit: HistoryLimit, versions: List<Version>, now: Size = 0 }

pub fn History.new(limit: HistoryLimit, area: Rect) -> History {
  History { limit, versions: [Version { painting: Painting { area } }] }
}

pub fn History.painting(self) -> read Painting { @versions[@now].painting }
pub fn History.undo_count(self) -> Size { @now }
pub fn History.redo_count(self) -> Size { @versions.size - 1 - @now }

pub fn History.undo(edit self) -> Bool {
  if @undo_count() == 0 { return false }
  @now -= 1
  true
}

pub fn History.redo(edit self) -> Bool {
  if @redo_count() == 0 { return false }
  @now += 1
  true
}

// Adds the painting as an edit has left it.
pub fn History.record(edit self, painting: Painting) {
  var next = Version { painting }
  next.add_tiles(painting.nodes, @versions[@now])
  for tile, pixels in @versions[@now].tiles {
    if next.tiles.get(tile) is some(same) and same == pixels { continue }
    next.bytes += if tile.is_mask { 64 * 64 } else { 4 * 64 * 64 }
  }

  @versions.truncate(@now + 1)
  @versions.push(next)

  // The edits that can be undone are the longest run that fits, and at least the latest.
  var steps = 0, bytes = 0
  for version in reverse @versions[1..] {
    bytes += version.bytes
    if steps == @limit.steps or (steps > 0 and bytes > @limit.bytes) { break }
    steps += 1
  }

  @versions.remove_range(0, @versions.size - 1 - steps)
  @now = steps
}

// A tile takes memory if it differs from how its layer or mask started.
fn Version.add_tiles(edit self, nodes: [Node], before: Version) {
  area = @painting.area
  for node in nodes {
    if node.mask is some(levels) {
      @mask_levels[node.id] = before.mask_levels.get(node.id) else levels[0]
    }

    for y in 0..area.height by 64 {
      for x in 0..area.width by 64 {
        if node.pixels is some(rgba) {
          pixels = cut_tile(rgba, area, x, y, 4)
          if pixels != List.filled(pixels.size, u8(0)) {
            @tiles[Tile { id: node.id, is_mask: false, x, y }] = pixels
          }
        }

        if node.mask is some(levels) {
          (tile, start) = (Tile { id: node.id, is_mask: true, x, y }, @mask_levels[node.id])
          part = cut_tile(levels, area, x, y, 1)
          if part != List.filled(part.size, start) { @tiles[tile] = part }
        }
      }
    }

    // allow(may-not-terminate): each call goes one level down the tests' shallow trees.
    @add_tiles(node.members, before)

    // allow(may-not-terminate): the same.
    @add_tiles(node.clipped, before)
  }
}

fn cut_tile(image: [u8], area: Rect, x: Int, y: Int, channels: Int) -> List<u8> {
  var part = List<u8>()
  for row in y..min(y + 64, area.height) {
    start = row * area.width
    part.extend(image[(start + x) * channels..(start + min(x + 64, area.width)) * channels])
  }

  part
}
