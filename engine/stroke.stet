// A brush stroke on one sheet, which can be drawn a few points at a time.

import ./brush { Brush, Dab, Pen, Point }
import ./coverage { Coverage }
import ./geometry { Cell, Rect, cells_in }
import ./sheet { Patch, Replacement, Sheet }
import ./tile { Blocks, Tile }

// Each part of a stroke is laid on the tiles as they were before it began. So the result doesn't
// depend on how the points were divided among calls.
pub type Stroke<n> { brush: Brush, ink: [u8; n], pen: Pen, marks: Map<Cell, Mark<n>> }

type Mark<n> { original: Tile<n>, coverage: Box<Coverage> }

type Job<n> { cell: Cell, dabs: List<Dab>, mark: Mark<n>?, replacement: Replacement<n>? = none }

pub fn Stroke.new<n>(brush: Brush, ink: [u8; n]) -> Stroke<n> {
  Stroke { brush, ink, pen: Pen {}, marks: Map() }
}

// Carries on through some valid points, and returns the patch that adds them to the sheet.
pub fn Stroke.draft<n>(edit self, sheet: Sheet<n>, canvas: Rect, points: [Point]) -> Patch<n> {
  var dabs = Map<Cell, List<Dab>>()
  for point in points {
    @pen.move_to(point, @brush, dab => {
      bounds = dab.bounds(canvas) else return
      for cell in cells_in(bounds) { dabs.get_or_insert(cell, []).push(dab) }
    })
  }

  // Each job has its tile's mark to itself until it's done.
  var jobs = dabs.map((cell, list) => Job<n> { cell, dabs: list, mark: @marks.swap_remove(cell) })
  jobs.parallel_each((_, edit job) => {
    var mark = job.mark.take() else Mark {
      original: sheet.tiles.get(job.cell) else Tile<n>.filled(sheet.background),
      coverage: Box.of(Coverage {}),
    }

    var blocks: Blocks = 0
    for dab in job.dabs { blocks |= mark.coverage.add(dab, @brush, job.cell, canvas) }
    if blocks != 0 { job.replacement = @lay_ink(sheet, job.cell, mark, blocks) }
    job.mark = mark
  })

  var patch = Patch<n>()
  for job in take jobs {
    if take job.mark is some(mark) { @marks[job.cell] = mark }
    if take job.replacement is some(replacement) { patch.push(replacement) }
  }

  patch
}

simd fn Stroke.lay_ink<n>(
  self,
  sheet: Sheet<n>,
  cell: Cell,
  mark: Mark<n>,
  blocks: Blocks,
) -> Replacement<n>? {
  sheet.redraw(cell, blocks, (place, _) => {
    mark.coverage.inked(place, mark.original.block(place), @ink, @brush.opacity)
  })
}
