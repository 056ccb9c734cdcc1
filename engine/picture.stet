// The composited picture, and the parts of it that are out of date.

import ./composite { Kept, composite, outdate }
import ./geometry { Cell, Rect, each_part, tile_side }
import ./layer { Layer }
import ./spans { Groups, Span, Spans }
import ./tile { Blocks, Rows }

const row_bytes = 4 * tile_side

// One cell of the picture. A cell with no paint only has one until the caller has been told.
type Pane {
  cell: Cell,
  // Row by row, as callers read them. It's empty if the pane has no paint.
  rgba: List<u8> = [],
  // Every block outside this set is transparent.
  painted: Blocks = 0,
  // The blocks that edits have affected since they were last composited, and the groups that those
  // edits were in.
  stale: Blocks = 0,
  stale_groups: Groups = 0,
  // The rows that edits have affected since the caller was last told. They're kept apart so that
  // reading one pixel, as an eyedropper does, can't make a screen miss an update.
  unreported: Rows = 0,
  kept: List<Kept> = [],
}

pub type Picture {
  pub spans: Spans = Spans(),
  panes: List<Pane> = [],
  // These all give positions in `panes`.
  positions: Map<Cell, Size> = Map(),
  stale: List<Size> = [],
  unreported: List<Size> = [],
}

pub fn Picture.new() -> Picture { Picture {} }

// Notes that pixels may have changed where some rows of a cell cross some of its blocks, in the
// picture and in some groups.
pub fn Picture.mark_stale(edit self, cell: Cell, rows: Rows, blocks: Blocks, groups: Groups) {
  if rows == 0 { return }
  at: Size = @positions.get_or_insert(cell, @panes.size)
  if at == @panes.size { @panes.push(Pane { cell }) }
  edit pane = @panes[at]
  if pane.stale == 0 and blocks != 0 { @stale.push(at) }
  if pane.unreported == 0 { @unreported.push(at) }
  pane.stale |= blocks
  pane.stale_groups |= groups
  pane.unreported |= rows
}

// Forgets what's kept of some groups in some blocks of a cell, and recomposites nothing.
pub fn Picture.outdate_groups(edit self, cell: Cell, blocks: Blocks, groups: Groups) {
  at = @positions.get(cell) else return
  outdate(edit @panes[at].kept, @spans.chosen, groups, blocks)
}

pub fn Picture.pixels(edit self, layers: [Layer], area: Rect) -> List<u8> {
  @recomposite(layers)

  // Nearly every area that `refresh` returns is whole rows of one pane.
  top = area.y % tile_side
  if area.width == tile_side and area.x % tile_side == 0 and top + area.height <= tile_side {
    if @rgba_at(Cell { x: area.x, y: area.y - top }) is some(rgba) {
      return copy rgba[top * row_bytes..(top + area.height) * row_bytes]
    }
  }

  var pixels = List.filled(4 * area.width * area.height, u8(0))
  each_part<4>(area, edit pixels, (cell, part, edit image) => {
    rgba = @rgba_at(cell) else return
    for row in 0..part.height {
      (from, to) =
        ((part.y - cell.y + row) * row_bytes + 4 * (part.x - cell.x), 4 * row * area.width)
      image[to..to + 4 * part.width].copy_from(rgba[from..from + 4 * part.width])
    }
  })

  pixels
}

fn Picture.rgba_at(self, cell: Cell) -> [u8]? {
  pane = @panes[try @positions.get(cell)]
  if pane.rgba.is_empty() { none } else { some(pane.rgba[..]) }
}

// Returns a rectangle in each tile that was recomposited since the last call.
pub fn Picture.refresh(edit self, layers: [Layer]) -> List<Rect> {
  @recomposite(layers)
  areas = @unreported.map(at => {
    (cell, rows) = (@panes[at].cell, @panes[at].unreported)
    top = rows.trailing_zeros()
    Rect { ..cell.area(), y: cell.y + top, height: rows.bit_width() - top }
  })

  var blank = List<Cell>()
  for at in @unreported {
    @panes[at].unreported = 0
    if @panes[at].painted == 0 { blank.push(@panes[at].cell) }
  }

  @unreported.clear()
  for cell in blank { @drop_pane(cell) }
  areas
}

// This moves another pane, so no list may be holding positions.
fn Picture.drop_pane(edit self, cell: Cell) {
  require @stale.is_empty(), @unreported.is_empty()

  at = @positions.swap_remove(cell) else panic("every pane has a position")
  _ = @panes.swap_remove(at)
  if at < @panes.size { @positions[@panes[at].cell] = at }
}

fn Picture.recomposite(edit self, layers: [Layer]) {
  if @stale.is_empty() { return }
  @spans.settle(layers)

  // A parallel loop can only edit the items of a list, so the panes are moved to one and back.
  var jobs = List<Pane>()
  jobs.reserve(@stale.size)
  for at in @stale {
    jobs.push(replace(edit @panes[at], Pane { cell: Cell { x: 0, y: 0 } }))
  }

  jobs.parallel_each((_, edit pane) => pane.recomposite(layers, @spans.chosen))
  for number, at in @stale { swap(edit @panes[at], edit jobs[number]) }
  @stale.clear()
}

fn Pane.recomposite(edit self, layers: [Layer], spans: [Span]) {
  blocks = replace(edit @stale, 0)
  outdate(edit @kept, spans, replace(edit @stale_groups, 0), blocks)
  @painted = (@painted & ~blocks) | composite(layers, spans, @cell, blocks, edit @kept, edit @rgba)
  if @painted == 0 { (@rgba, @kept) = ([], []) }
}
