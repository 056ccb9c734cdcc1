// The plain version of a painting: whole images, composited from scratch a pixel at a time.

import layers { Entry, Id, Ink, Place, Rect, Settings, Stack }
import ./plain_pixel { Pixel, blend, blend_clipped, clear }

// A group has members, and no pixels. A base holds its clipped layers.
pub data Node {
  id: Id,
  settings: Settings,
  pixels: List<u8>?,
  mask: List<u8>? = none,
  members: List<Node> = [],
  clipped: List<Node> = [],
}

// The nodes are listed from the top down, and their images cover `area`.
pub data Painting { area: Rect, nodes: List<Node> = [] }

// Copies an area of every layer out of a stack.
pub fn copy_of(stack: Stack, area: Rect) -> Painting {
  Painting { area, nodes: copy_nodes(stack, area, stack.entries(), 0) }
}

fn copy_nodes(stack: Stack, area: Rect, entries: [Entry], depth: Int) -> List<Node> {
  var nodes = List<Node>(), above = List<(Id, Node)>()
  for at, entry in entries {
    if entry.depth < depth { break }
    if entry.depth > depth { continue }
    pixels = if entry.is_group { none } else { some(stack.pixels(entry.id, area)) }
    mask = if entry.has_mask { some(stack.mask(entry.id, area)) } else { none }

    // allow(may-not-terminate): each call goes one level down the tests' shallow trees.
    members = copy_nodes(stack, area, entries[at + 1..], depth + 1)
    var node = Node { id: entry.id, settings: entry.settings, pixels, mask, members }
    if entry.base is some(base) {
      above.push((base, node))
      continue
    }

    for (base, clipped) in replace(edit above, []) {
      if base != entry.id { panic("a clipped layer isn't listed just before its base") }
      node.clipped.push(clipped)
    }

    nodes.push(node)
  }

  if not above.is_empty() { panic("a clipped layer has no base in its group") }
  nodes
}

pub fn Painting.picture(self) -> List<u8> {
  var rgba = List<u8>()
  for index in 0..@area.width * @area.height { rgba.extend(composite(@nodes, index)) }
  rgba
}

fn composite(nodes: [Node], index: Int) -> Pixel {
  var result = clear
  for node in reverse nodes {
    if not node.settings.is_visible { continue }
    var shaded = node.own_pixel(index)
    for layer in reverse node.clipped {
      if not layer.settings.is_visible { continue }
      (mode, opacity) = (layer.settings.mode, layer.settings.opacity)
      shaded = blend_clipped(shaded, layer.own_pixel(index), mode, opacity, layer.shown(index))
    }

    result = blend(result, shaded, node.settings.mode, node.settings.opacity, node.shown(index))
  }

  result
}

fn Node.own_pixel(self, index: Int) -> Pixel {
  if @pixels is some(rgba) { pixel_at(rgba, index) } else { composite(@members, index) }
}

fn Node.shown(self, index: Int) -> u8 {
  if @mask is some(levels) { levels[index] } else { 255 }
}

fn pixel_at(rgba: [u8], index: Int) -> Pixel {
  [rgba[4 * index], rgba[4 * index + 1], rgba[4 * index + 2], rgba[4 * index + 3]]
}

pub fn find(nodes: [Node], id: Id) -> read Node? {
  for node in nodes {
    if node.id == id { return node }

    // allow(may-not-terminate): each call goes one level down the tests' shallow trees.
    if find(node.members, id) is some(found) { return found }

    // allow(may-not-terminate): the same.
    if find(node.clipped, id) is some(found) { return found }
  }

  none
}

pub fn is_clipped(nodes: [Node], id: Id) -> Bool {
  nodes.any(node => {
    // allow(may-not-terminate): each call goes one level down the tests' shallow trees.
    node.clipped.any(layer => layer.id == id)
      or is_clipped(node.members, id)
      or is_clipped(node.clipped, id)
  })
}

// Calls `change` with the list that has this id, and the position there.
fn with_siblings(edit nodes: List<Node>, id: Id, change: fn(edit List<Node>, Int)) {
  if nodes.find_where(node => node.id == id) is some(at) { return change(edit nodes, at) }

  for edit node in nodes {
    // allow(may-not-terminate): each call goes one level down the tests' shallow trees.
    with_siblings(edit node.members, id, change)

    // allow(may-not-terminate): the same.
    with_siblings(edit node.clipped, id, change)
  }
}

pub fn Painting.change(edit self, id: Id, change: fn(edit Node)) {
  with_siblings(edit @nodes, id, (edit nodes, at) => change(edit nodes[at]))
}

pub fn Painting.insert(edit self, node: Node, place: Place) {
  match place {
    :top => @nodes.insert(0, node)
    :bottom => @nodes.push(node)
    :above(id) => with_siblings(edit @nodes, id, (edit nodes, at) => nodes.insert(at, node))
    :below(id) => with_siblings(edit @nodes, id, (edit nodes, at) => nodes.insert(at + 1, node))
    :inside(id) => @change(id, group => group.members.insert(0, node))
    :clipped_to(id) => @change(id, base => base.clipped.insert(0, node))
  }
}

pub fn Painting.remove(edit self, id: Id) {
  with_siblings(edit @nodes, id, (edit nodes, at) => { _ = nodes.remove(at) })
}

pub fn Painting.move(edit self, id: Id, place: Place) {
  if place == :above(id) or place == :below(id) { return }
  node = copy (find(@nodes, id) else panic("the stack moved a layer that doesn't exist"))
  @remove(id)
  @insert(node, place)
}

// The image that an ink goes on.
pub fn Node.image(self, ink: Ink) -> edit List<u8> {
  if ink is :mask(_) {
    @mask else panic("the stack drew on a missing mask")
  } else {
    @pixels else panic("the stack drew on a group")
  }
}

// Copies the part of `from`, which covers `from_area`, that lies in `to_area`.
pub fn paste(edit to: [u8], to_area: Rect, from: [u8], from_area: Rect, channels: Int) {
  for y in max(to_area.y, from_area.y)..min(
    to_area.y + to_area.height,
    from_area.y + from_area.height,
  ) {
    for x in max(to_area.x, from_area.x)..min(
      to_area.x + to_area.width,
      from_area.x + from_area.width,
    ) {
      to_index = (y - to_area.y) * to_area.width + x - to_area.x
      from_index = (y - from_area.y) * from_area.width + x - from_area.x
      for c in 0..channels {
        to[to_index * channels + c] = from[from_index * channels + c]
      }
    }
  }
}

// Inverts the pixels of `rgba`, which covers `image_area`, that lie in `area`. A color is its level
// times its alpha over 255, so 255 minus that level is the alpha minus the color.
pub fn invert(edit rgba: [u8], image_area: Rect, area: Rect) {
  for index in 0..image_area.width * image_area.height {
    (x, y) = (image_area.x + index % image_area.width, image_area.y + index / image_area.width)
    if area.x <= x < area.x + area.width and area.y <= y < area.y + area.height {
      for c in 0..3 {
        rgba[4 * index + c] = rgba[4 * index + 3] - rgba[4 * index + c]
      }
    }
  }
}
