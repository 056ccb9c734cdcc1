// A brush stroke on one sheet, which can be drawn a few points at a time.

import ./brush { Brush, Dab, Pen, Point }
import ./coverage { Coverage }
import ./geometry { Cell, Rect, cells_in }
import ./sheet { Patch, Replacement, Sheet }
import ./tile { Rows, Tile }

// Each part of a stroke is laid on the tiles as they were before it began. So the result doesn't
// depend on how the points were divided among calls.
pub type Stroke<n> { brush: Brush, ink: [u8; n], pen: Pen, marks: Map<Cell, Mark<n>> }

type Mark<n> { original: Frozen<Tile<n>>, coverage: Box<Coverage> }

type Job<n> { cell: Cell, dabs: List<Dab>, mark: Mark<n>?, replacement: Replacement<n>? = none }

pub fn Stroke.new<n>(brush: Brush, ink: [u8; n]) -> Stroke<n> {
  Stroke { brush, ink, pen: Pen {}, marks: Map() }
}

// Carries on through some valid points, and returns the patch that adds them to the sheet.
pub fn Stroke.draft<n>(edit self, sheet: Sheet<n>, canvas: Rect, points: [Point]) -> Patch<n> {
  var dabs = Map<Cell, List<Dab>>()
  for point in points {
    @pen.move_to(point, @brush, dab => {
      bounds = dab.bounds(canvas) else return
      for cell in cells_in(bounds) { dabs.get_or_insert(cell, []).push(dab) }
    })
  }

  // Each job has its tile's mark to itself until it's done.
  var jobs = dabs.map((cell, list) => Job<n> { cell, dabs: list, mark: @marks.swap_remove(cell) })
  blank = sheet.blank_tile()
  jobs.parallel_each((_, edit job) => {
    before = sheet.tiles.get(job.cell) else blank
    var mark = job.mark.take() else Mark { original: before, coverage: Box.of(Coverage {}) }
    var rows: Rows = 0
    for dab in job.dabs { rows |= mark.coverage.add(dab, @brush, job.cell, canvas) }
    if rows != 0 {
      job.replacement = sheet.redraw(job.cell, before, tile => {
        mark.coverage.lay_ink(edit tile, mark.original.value, rows, @ink, @brush.opacity)
      })
    }

    job.mark = mark
  })

  var patch = Patch<n>()
  for job in take jobs {
    if take job.mark is some(mark) { @marks[job.cell] = mark }
    if take job.replacement is some(replacement) { patch.push(replacement) }
  }

  patch
}
