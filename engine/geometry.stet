// Rectangles, and the grid of tiles that divides the canvas.

import parallel

// A tile has this many rows and columns, so a u64 has one bit for each row.
pub const tile_side = 64

// The longest side of a canvas. Sizes in bytes and positions in fractions of a pixel then fit in an
// Int with room to spare.
pub const max_side = 1 << 20

pub type Side = Int where 1 <= it <= max_side

// Shapes may hang over the canvas's edges, so these reach further than it does.
pub type Coordinate = Int where -2 * max_side <= it <= 2 * max_side
pub type Length = Int where 0 <= it <= 4 * max_side

// A rectangle of pixels. The origin is the top left corner of the canvas.
pub data Rect { x: Coordinate, y: Coordinate, width: Length, height: Length }

// A place in the grid, named by its top left pixel.
pub data Cell { x: Coordinate, y: Coordinate }

pub fn Rect.is_empty(self) -> Bool { @width == 0 or @height == 0 }

pub fn Rect.contains(self, other: Rect) -> Bool {
  claim other.is_empty()
    or result == every x: Int, y: Int {
      if has_pixel(other, x, y) { has_pixel(self, x, y) }
    }

  // Two opposite corners settle it.
  prove other.is_empty() or has_pixel(other, other.x, other.y)
  prove other.is_empty() or has_pixel(other, other.x + other.width - 1, other.y + other.height - 1)
  @x <= other.x
    and other.x + other.width <= @x + @width
    and @y <= other.y
    and other.y + other.height <= @y + @height
}

// The pixels that are in both rectangles.
pub fn Rect.overlap(self, other: Rect) -> Rect {
  claim every x: Int, y: Int {
    has_pixel(result, x, y) == (has_pixel(self, x, y) and has_pixel(other, x, y))
  }

  (x, y) = (max(@x, other.x), max(@y, other.y))
  width = max(0, min(@x + @width, other.x + other.width) - x)
  height = max(0, min(@y + @height, other.y + other.height) - y)
  Rect { x, y, width, height }
}

pub spec fn has_pixel(area: Rect, x: Int, y: Int) -> Bool {
  area.x <= x < area.x + area.width and area.y <= y < area.y + area.height
}

// How many cells have a pixel in `area`.
pub fn cell_count(area: Rect) -> Int {
  if area.is_empty() { return 0 }
  columns = (area.x + area.width).ceil_div(tile_side) - area.x.floor_div(tile_side)
  rows = (area.y + area.height).ceil_div(tile_side) - area.y.floor_div(tile_side)
  columns * rows
}

// Visits those cells, in reading order.
pub fn each_cell(area: Rect, visit: fn(Cell)) {
  require area.x >= 0, area.y >= 0

  if area.is_empty() { return }
  for y in area.y.round_down(tile_side)..area.y + area.height by tile_side {
    for x in area.x.round_down(tile_side)..area.x + area.width by tile_side { visit(Cell { x, y }) }
  }
}

// The same cells, as a list.
pub fn cells_in(area: Rect) -> List<Cell> {
  require area.x >= 0, area.y >= 0
  claim are_distinct(result)
  claim every cell: Cell {
    if cell.meets(area) { result.has(cell) }
  }

  var cells = List<Cell>()
  if area.is_empty() { return cells }
  for y in area.y.round_down(tile_side)..area.y + area.height by tile_side {
    invariant y % tile_side == 0

    for x in area.x.round_down(tile_side)..area.x + area.width by tile_side {
      invariant every cell in cells { cell.y < y or (cell.y == y and cell.x < x) }
      invariant every cell: Cell {
        if cell.meets(area) and (cell.y < y or (cell.y == y and cell.x < x)) { cells.has(cell) }
      }

      cells.push(Cell { x, y })
    }
  }

  cells
}

pub spec fn Cell.is_on_grid(self) -> Bool { @x % tile_side == 0 and @y % tile_side == 0 }

// Whether this is a cell of the grid that has a pixel in `area`.
pub spec fn Cell.meets(self, area: Rect) -> Bool {
  @is_on_grid()
    and not area.is_empty()
    and area.x - tile_side < @x < area.x + area.width
    and area.y - tile_side < @y < area.y + area.height
}

pub spec fn are_distinct(cells: [Cell]) -> Bool {
  every i in 0..cells.size, j in 0..i { cells[i] != cells[j] }
}

pub fn Cell.area(self) -> Rect { Rect { x: @x, y: @y, width: tile_side, height: tile_side } }

// Calls `visit` for each cell of `area`, with the part of `area` that's in it. `image` has n bytes
// for each pixel of `area`, and `visit` gets it from the part's first pixel on. Rows of cells are
// visited in parallel.
pub fn each_part<n>(area: Rect, edit image: [u8], visit: pure fn(Cell, Rect, edit [u8])) {
  require area.x >= 0, area.y >= 0, image.size == area.width * area.height * n

  if area.is_empty() { return }
  first_top = area.y.round_down(tile_side)
  bounds = List.filled_by((area.y + area.height - first_top).ceil_div(tile_side) + 1, number => {
    (first_top + number * tile_side - area.y).clamp(0, area.height) * area.width * n
  })

  parallel.parts(edit image, bounds, (number, edit strip) => {
    for x in area.x.round_down(tile_side)..area.x + area.width by tile_side {
      cell = Cell { x, y: first_top + number * tile_side }
      part = area.overlap(cell.area())
      visit(cell, part, edit strip[(part.x - area.x) * n..])
    }
  })
}
