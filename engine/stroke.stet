// A brush stroke on one sheet, which can be drawn a few points at a time.

import ./block
import ./brush { Brush, Dab, Pen, Point }
import ./coverage { Coverage }
import ./geometry { Cell, Rect, each_cell }
import ./sheet { Damage, Patch, Replacement, Sheet, tile_bytes }
import ./tile { Blocks, Tile, bit, places_in }

// A stroke paints on the sheet's own tiles, and saves each block as it first changes it. Each part
// of the stroke is laid on those originals, so the result doesn't depend on how the points were
// divided among calls.
pub type Stroke<n> {
  brush: Brush,
  ink: [u8; n],
  pen: Pen = Pen(),
  marks: Map<Cell, Holder<n>> = Map(),
  // What `patch_bytes` will say of the stroke's undo.
  pub readonly bytes: Size = 0,
}

// What the stroke has done to one cell.
type Mark<n> {
  coverage: Coverage,
  had_tile: Bool,
  changed: Damage,
  // The blocks that have changed, as they were before the stroke.
  originals: Tile<n>,
}

// Where a cell's mark is. During a call, that's in the job at some position.
type Holder<n> = untouched | stroke(Box<Mark<n>>) | job(Size)

// A job has its cell's mark and tile to itself until it's done.
type Job<n> { dabs: List<Dab>, mark: Box<Mark<n>>?, tile: Tile<n>?, changed: Damage }

pub fn Stroke.new<n>(brush: Brush, ink: [u8; n]) -> Stroke<n> { Stroke { brush, ink } }

// Carries on through some valid points, and returns what that changed in the sheet.
pub fn Stroke.draw<n>(
  edit self,
  edit sheet: Sheet<n>,
  canvas: Rect,
  points: [Point],
) -> List<Damage> {
  proved require points.all(point => point.is_valid())

  var jobs = List<Job<n>>()
  for point in points {
    @pen.move_to(point, @brush, dab => {
      bounds = dab.bounds(canvas) else return
      each_cell(bounds, cell => {
        edit holder = @marks.get_or_insert(cell, :untouched)
        if holder is :job(at) { return jobs[at].dabs.push(dab) }
        mark = if replace(edit holder, :job(jobs.size)) is :stroke(made) {
          some(made)
        } else {
          none
        }

        tile = sheet.tiles.swap_remove(cell)
        jobs.push(Job { dabs: [dab], mark, tile, changed: Damage { cell } })
      })
    })
  }

  background = sheet.background
  jobs.parallel_each((_, edit job) => job.run(@brush, @ink, background, canvas))

  var damage = List<Damage>()
  for job in take jobs {
    cell = job.changed.cell
    if take job.tile is some(tile) { sheet.tiles[cell] = tile }
    var mark = take job.mark else panic("a job makes its mark")
    if job.changed.rows != 0 {
      if mark.had_tile and mark.changed.rows == 0 { @bytes += tile_bytes<n>() }
      mark.changed.rows |= job.changed.rows
      mark.changed.blocks |= job.changed.blocks
      damage.push(job.changed)
    }

    @marks[cell] = :stroke(mark)
  }

  damage
}

// Returns the patch that undoes the whole stroke.
pub fn Stroke.finish<n>(take self) -> Patch<n> {
  var patch = Patch<n>()
  for _, edit holder in @marks {
    :stroke(mark) = edit holder else panic("no job outlasts its call")
    if mark.changed.rows == 0 { continue }
    tile = if mark.had_tile { some(replace(edit mark.originals, Tile.empty())) } else { none }
    patch.push(Replacement { damage: mark.changed, tile, is_partial: mark.had_tile })
  }

  patch
}

fn Job.run<n>(edit self, brush: Brush, ink: [u8; n], background: u8, canvas: Rect) {
  (cell, had_tile) = (@changed.cell, @tile is not none)
  var mark = @mark.take() else Box.of(Mark {
    coverage: Coverage {},
    had_tile,
    changed: Damage { cell },
    originals: Tile<n>.empty(),
  })

  var blocks: Blocks = 0
  for dab in @dabs { blocks |= mark.coverage.add(dab, brush, cell, canvas) }
  if blocks != 0 {
    var tile = @tile.take() else Tile<n>.filled(background)
    @changed = mark.lay_ink(edit tile, blocks, ink, brush.opacity)
    if (had_tile or @changed.rows != 0) and not tile.is_background(background) { @tile = tile }
  }

  @mark = mark
}

// Brings some blocks of the tile up to date with the coverage, and returns what that changed.
simd fn Mark.lay_ink<n>(
  edit self,
  edit tile: Tile<n>,
  blocks: Blocks,
  ink: [u8; n],
  opacity: u8,
) -> Damage {
  var changed = Damage { cell: @changed.cell }
  is_eraser = ink[n - 1] == 0
  tile.reserve(if is_eraser { blocks & tile.painted } else { blocks })
  @originals.reserve(blocks & tile.painted & ~@changed.blocks)
  for place in places_in(blocks) {
    current = tile.block(place)
    is_saved = (@changed.blocks & bit(place)) != 0
    original = if is_saved { @originals.block(place) } else { current }
    next = @coverage.inked(place, original, ink, opacity)
    if not changed.note(place, block.differences(next, current)) { continue }
    if not is_saved { @originals.put(place, current) }
    tile.put(place, next)
  }

  if ink[n - 1] == 255 { tile.add_rows(changed.rows) } else { tile.find_rows(changed.blocks) }
  changed
}
