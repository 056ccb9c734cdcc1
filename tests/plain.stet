// The plain version of a painting: whole images, composited from scratch a pixel at a time.

import layers { Id, Rect, Settings, Stack }
import ./plain_pixel { Pixel, blend, clear }

pub data Node { id: Id, settings: Settings, pixels: List<u8> }

// The nodes are listed from the top down, and their images cover `area`.
pub data Painting { area: Rect, nodes: List<Node> = [] }

// Copies an area of every layer out of a stack.
pub fn copy_of(stack: Stack, area: Rect) -> Painting {
  nodes = stack.entries().map(entry => {
    Node { id: entry.id, settings: entry.settings, pixels: stack.pixels(entry.id, area) }
  })

  Painting { area, nodes }
}

pub fn Painting.picture(self) -> List<u8> {
  var rgba = List<u8>()
  for index in 0..@area.width * @area.height { rgba.extend(composite(@nodes, index)) }
  rgba
}

fn composite(nodes: [Node], index: Int) -> Pixel {
  var result = clear
  for node in reverse nodes {
    if not node.settings.is_visible { continue }
    own = pixel_at(node.pixels, index)
    result = blend(result, own, node.settings.mode, node.settings.opacity, 255)
  }

  result
}

fn pixel_at(rgba: [u8], index: Int) -> Pixel {
  [rgba[4 * index], rgba[4 * index + 1], rgba[4 * index + 2], rgba[4 * index + 3]]
}

pub fn Painting.add_layer(edit self, id: Id, settings: Settings) {
  @nodes.insert(0, Node {
    id,
    settings,
    pixels: List.filled(4 * @area.width * @area.height, u8(0)),
  })
}

pub fn Painting.remove(edit self, id: Id) { @nodes.retain(node => node.id != id) }

pub fn Painting.has(self, id: Id) -> Bool { @nodes.any(node => node.id == id) }

pub fn Painting.change(edit self, id: Id, change: fn(edit Node)) {
  for edit node in @nodes {
    if node.id == id { change(edit node) }
  }
}

// Copies the part of `from`, which covers `from_area`, that lies in `to_area`.
pub fn paste(edit to: [u8], to_area: Rect, from: [u8], from_area: Rect, channels: Int) {
  for y in max(to_area.y, from_area.y)..min(
    to_area.y + to_area.height,
    from_area.y + from_area.height,
  ) {
    for x in max(to_area.x, from_area.x)..min(
      to_area.x + to_area.width,
      from_area.x + from_area.width,
    ) {
      to_index = (y - to_area.y) * to_area.width + x - to_area.x
      from_index = (y - from_area.y) * from_area.width + x - from_area.x
      for c in 0..channels {
        to[to_index * channels + c] = from[from_index * channels + c]
      }
    }
  }
}
