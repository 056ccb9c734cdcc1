// A brush stroke on one sheet, which can be drawn a few points at a time.

import ./block { Block, is_color }
import ./brush { Brush, Dab, Pen, Point }
import ./coverage { Coverage }
import ./geometry { Cell, Rect, each_cell }
import ./sheet {
  Damage, Patch, Replacement, Sheet, block_of, has_each_cell_once, patches, tile_bytes,
}
import ./tile { Blocks, Place, Tile, bit, places_in }

// A job lists every dab that reaches its cell, so they're laid down this many at a time. The list
// is then about the size of the cell's coverage, however long the stroke is.
const most_dabs = 256

// A stroke paints on the sheet's own tiles, and saves each block as it first changes it. Each part
// of the stroke is laid on those originals, so the result doesn't depend on how the points were
// divided among calls.
pub type Stroke<n> {
  brush: Brush,
  ink: [u8; n],
  pen: Pen = Pen(),
  marks: Map<Cell, Holder<n>> = Map(),
  // What `patch_bytes` will say of the stroke's undo.
  pub readonly bytes: Size = 0,
  // The sheet as it was when the stroke began.
  pub readonly start: ProofOnly<Sheet<n>>,
}
  claim is_color(@ink)

// What the stroke has done to one cell.
type Mark<n> {
  coverage: Coverage,
  had_tile: Bool,
  changed: Damage,
  // The blocks that have changed, as they were before the stroke.
  originals: Tile<n>,
}

// Where a cell's mark is. During a call, that's in the job at some position.
type Holder<n> = untouched | stroke(Box<Mark<n>>) | job(Size)

// A job has its cell's mark and tile to itself until it's done. It adds `bytes` to the undo.
type Job<n> {
  dabs: List<Dab>,
  mark: Box<Mark<n>>?,
  tile: Tile<n>?,
  changed: Damage,
  bytes: Size = 0,
}

// Whether the stroke has saved every block in which a sheet differs from how it began.
pub spec fn Stroke.can_restore<n>(self, sheet: Sheet<n>) -> Bool {
  sheet.background == @start.background and every cell: Cell {
    is_at_rest(@marks.get(cell), sheet.tiles.get(cell), @start, cell)
  }
}

spec fn is_at_rest<n>(holder: Holder<n>?, tile: Tile<n>?, start: Sheet<n>, cell: Cell) -> Bool {
  match holder {
    none => has_saved<n>(none, tile, start, cell)
    some(:stroke(mark)) => has_saved(some(mark), tile, start, cell)
    some(:untouched | :job(_)) => false
  }
}

// The same, for one cell.
spec fn has_saved<n>(mark: Box<Mark<n>>?, tile: Tile<n>?, start: Sheet<n>, cell: Cell) -> Bool {
  opaque

  made = mark else return every place: Place {
    block_of(tile, start.background, place) == start.block(cell, place)
  }

  made.changed.cell == cell
    and (made.had_tile or every place: Place {
      start.block(cell, place) == block_of<n>(none, start.background, place)
    })
    and (made.changed.rows != 0 or made.changed.blocks == 0)
    and every place: Place {
      made.original(block_of(tile, start.background, place), place) == start.block(cell, place)
    }
}

spec fn Mark.original<n>(self, current: Block<n>, place: Place) -> Block<n> {
  if has_bit(@changed.blocks, place) { @originals.block(place) } else { current }
}

// The same, while some cells are out with jobs.
spec fn are_shared_out<n>(
  jobs: [Job<n>],
  marks: Map<Cell, Holder<n>>,
  sheet: Sheet<n>,
  start: Sheet<n>,
  done: Int,
) -> Bool {
  sheet.background == start.background
    and (every at in max(0, done)..jobs.size {
      (job, cell) = (jobs[at], jobs[at].changed.cell)
      marks.get(cell) is some(:job(number))
        and number == at
        and not sheet.tiles.has(cell)
        and has_saved(job.mark, job.tile, start, cell)
    })
    and every cell: Cell {
      if marks.get(cell) is some(:job(at)) {
        done <= at < jobs.size and jobs[at].changed.cell == cell
      } else {
        is_at_rest(marks.get(cell), sheet.tiles.get(cell), start, cell)
      }
    }
}

pub fn Stroke.new<n>(brush: Brush, ink: [u8; n], sheet: Sheet<n>) -> Stroke<n> {
  proved require is_color(ink)
  claim identical(result.start, sheet)
  claim every same: Sheet<n> {
    if same.is_same_as(sheet) { result.can_restore(same) }
  }

  Stroke { brush, ink, start: proof_only(sheet) }
}

// Carries on through some valid points, and returns what that changed in the sheet. A cell may be
// listed more than once.
pub fn Stroke.draw<n>(
  edit self,
  edit sheet: Sheet<n>,
  canvas: Rect,
  points: [Point],
) -> List<Damage> {
  proved require points.all(point => point.is_valid())
  proved require @can_restore(sheet)
  claim @can_restore(sheet) and identical(@start, old @start)

  var dabs = List<Dab>(), damage = List<Damage>()
  for point in points {
    // The stroke can be undone after each batch of dabs, wherever the pen has got to.
    invariant @can_restore(sheet) and identical(@start, old @start)

    while not @pen.move_to(point, @brush, edit dabs, most_dabs) {
      decreases @pen.steps_left()

      @paint(edit sheet, canvas, dabs, edit damage)
      dabs.clear()
    }

    // A pen that only presses harder fills a batch without ever stopping on the way to a point.
    if dabs.size >= most_dabs {
      @paint(edit sheet, canvas, dabs, edit damage)
      dabs.clear()
    }
  }

  @paint(edit sheet, canvas, dabs, edit damage)
  damage
}

// Lays down some dabs, with a job for each cell, and adds what they changed to `damage`.
fn Stroke.paint<n>(
  edit self,
  edit sheet: Sheet<n>,
  canvas: Rect,
  dabs: [Dab],
  edit damage: List<Damage>,
) {
  proved require @can_restore(sheet)
  claim @can_restore(sheet) and identical(@start, old @start)

  adds_paint = @brush.opacity > 0 and @brush.flow > 0 and not sheet.is_erased_by(@ink)
  var jobs = List<Job<n>>()
  for dab in dabs {
    invariant are_shared_out(jobs, @marks, sheet, @start, 0)

    bounds = dab.bounds(canvas) else continue
    each_cell(bounds, cell => {
      invariant are_shared_out(jobs, @marks, sheet, @start, 0)

      // A mark takes memory, so none is made in a cell that's sure to stay blank.
      if not (adds_paint or sheet.tiles.has(cell) or @marks.has(cell)) { return }
      edit holder = @marks.get_or_insert(cell, :untouched)
      if holder is :job(at) { return jobs[at].dabs.push(dab) }
      mark = if replace(edit holder, :job(jobs.size)) is :stroke(made) { some(made) } else { none }
      tile = sheet.tiles.swap_remove(cell)
      jobs.push(Job { dabs: [dab], mark, tile, changed: Damage { cell } })
    })
  }

  background = sheet.background
  jobs.parallel_each((_, edit job) => {
    invariant are_shared_out(jobs, @marks, sheet, @start, 0)

    job.run(@brush, @ink, background, canvas, @start)
  })

  spec finished = jobs
  for at, job in take jobs {
    invariant are_shared_out(finished, @marks, sheet, @start, at)

    cell = job.changed.cell
    if take job.tile is some(tile) { sheet.tiles[cell] = tile }
    @marks[cell] = :stroke(take job.mark else panic("a job makes its mark"))
    @bytes += job.bytes
    if job.changed.rows != 0 { damage.push(job.changed) }
  }
}

// Returns the patch that undoes the whole stroke.
pub fn Stroke.finish<n>(take self, sheet: ProofOnly<Sheet<n>>) -> Patch<n> {
  proved require @can_restore(sheet)
  claim patches(result, sheet, old @start)

  var patch = Patch<n>()
  cells = @marks.keys()
  for at, cell in cells {
    invariant every i in at..cells.size {
      identical(@marks.get(cells[i]), (old @marks).get(cells[i]))
    }

    invariant has_each_cell_once(patch)
    invariant every replacement in patch, i in at..cells.size {
      replacement.damage.cell != cells[i]
    }

    invariant every replacement in patch { restores(replacement, sheet, @start) }
    invariant every i in 0..at {
      is_unchanged(cells[i], sheet, @start)
        or any replacement in patch { replacement.damage.cell == cells[i] }
    }

    :stroke(mark) = edit @marks[cell] else panic("no job outlasts its call")
    prove has_saved(some(mark), sheet.tiles.get(cell), @start, cell)
    if mark.changed.rows == 0 {
      prove is_unchanged(cell, sheet, @start)
      continue
    }

    tile = if mark.had_tile { some(replace(edit mark.originals, Tile.empty())) } else { none }
    replacement = Replacement { damage: mark.changed, tile, is_partial: mark.had_tile }
    prove replacement.damage.cell == cell and restores(replacement, sheet, @start)
    patch.push(replacement)
  }

  prove every cell: Cell { (old @marks).has(cell) or is_unchanged(cell, sheet, @start) }
  patch
}

spec fn restores<n>(replacement: Replacement<n>, sheet: Sheet<n>, start: Sheet<n>) -> Bool {
  opaque

  every place: Place {
    replacement.block(sheet, place) == start.block(replacement.damage.cell, place)
  }
}

spec fn is_unchanged<n>(cell: Cell, sheet: Sheet<n>, start: Sheet<n>) -> Bool {
  opaque

  every place: Place { sheet.block(cell, place) == start.block(cell, place) }
}

fn Job.run<n>(
  edit self,
  brush: Brush,
  ink: [u8; n],
  background: u8,
  canvas: Rect,
  start: ProofOnly<Sheet<n>>,
) {
  proved require is_color(ink)
  proved require background == start.background and has_saved(@mark, @tile, start, @changed.cell)
  claim @changed.cell == old @changed.cell and has_saved(@mark, @tile, start, @changed.cell)

  (cell, had_tile) = (@changed.cell, @tile is not none)
  var mark = @mark.take() else Box.of(Mark {
    coverage: Coverage {},
    had_tile,
    changed: Damage { cell },
    originals: Tile<n>.empty(),
  })

  var blocks: Blocks = 0
  for dab in @dabs { blocks |= mark.coverage.add(dab, brush, cell, canvas) }
  if blocks != 0 {
    var tile = @tile.take() else Tile<n>.filled(background)
    was_changed = mark.changed.rows != 0
    @changed = mark.lay_ink(edit tile, blocks, ink, brush.opacity)
    if mark.had_tile and not was_changed and @changed.rows != 0 { @bytes = tile_bytes<n>() }
    if (had_tile or @changed.rows != 0) and not tile.is_background(background) { @tile = tile }
  }

  @mark = mark
}

// Brings some blocks of the tile up to date with the coverage, and returns what that changed.
simd fn Mark.lay_ink<n>(
  edit self,
  edit tile: Tile<n>,
  blocks: Blocks,
  ink: [u8; n],
  opacity: u8,
) -> Damage {
  proved require is_color(ink)
  claim every place: Place {
    @original(tile.block(place), place) == (old self).original((old tile).block(place), place)
  }

  claim every place: Place {
    has_bit(result.blocks, place) or tile.block(place) == (old tile).block(place)
  }

  claim result.rows != 0 or result.blocks == 0
  claim result.cell == old @changed.cell and @had_tile == old @had_tile
  claim @changed == Damage {
    cell: result.cell,
    rows: old @changed.rows | result.rows,
    blocks: old @changed.blocks | result.blocks,
  }

  var changed = Damage { cell: @changed.cell }
  is_eraser = ink[n - 1] == 0
  tile.reserve(if is_eraser { blocks & tile.painted } else { blocks })
  @originals.reserve(blocks & tile.painted & ~@changed.blocks)
  for place in places_in(blocks) {
    invariant every later: Place {
      if has_bit(_rest.left, later) { not has_bit(changed.blocks, later) }
    }

    invariant every other: Place {
      has_bit(changed.blocks, other) or tile.block(other) == (old tile).block(other)
    }

    invariant every other: Place {
      if has_bit(@changed.blocks, other) or has_bit(changed.blocks, other) {
        @originals.block(other) == (old self).original((old tile).block(other), other)
      }
    }

    current = tile.block(place)
    is_saved = (@changed.blocks & bit(place)) != 0
    original = if is_saved { @originals.block(place) } else { current }
    next = @coverage.inked(place, original, ink, opacity)
    if not changed.note(place, block.differences(next, current)) { continue }
    if not is_saved { @originals.put(place, current) }
    tile.put(place, next)
  }

  if ink[n - 1] == 255 { tile.add_rows(changed.rows) } else { tile.find_rows(changed.blocks) }
  @changed.rows |= changed.rows
  @changed.blocks |= changed.blocks
  changed
}
