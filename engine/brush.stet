// Turns a pen's path into a row of round dabs.

import ./geometry { Rect, max_side }
import ./thin { Thin, broad_radius, fine_subpixels }

// A dab's center and radius are in sixteenths of a pixel.
pub const subpixels = 16

// Dabs that were closer than this many pixels would cost more without looking smoother.
const min_gap = 0.25

// How much further than the latest dab a point's own has to reach, in sixteenths.
const min_growth = subpixels / 4

// What a brush lays down: a color (red, green, blue), transparency, or a level on the layer's mask.
pub type Ink = color(u8, u8, u8) | eraser | mask(u8)

// In pixels. Distances across the largest dab just fit in 16 bits.
pub type Radius = F64 where 0.0 < it <= 4095.0

// The distance between dabs, as a part of their radius.
pub type Spacing = F64 where it >= 0.0

pub data Brush {
  ink: Ink,
  radius: Radius,
  // How much of the radius is solid before the dab fades out, from 0 to 255.
  hardness: u8 = 255,
  // The most that one stroke can cover, however often it crosses itself.
  opacity: u8 = 255,
  // How much each spaced dab adds, and the most that a tap can cover.
  flow: u8 = 255,
  spacing: Spacing = 0.25,
}

// In pixels, so the middle of the first pixel is (0.5, 0.5). Pressure scales the brush's radius.
pub data Point { x: F64, y: F64, pressure: F64 = 1.0 }

pub fn Point.is_valid(self) -> Bool {
  furthest = F64(2 * max_side)
  @x.abs() <= furthest and @y.abs() <= furthest and 0.0 <= @pressure <= 1.0
}

// A spaced dab builds on the stroke's coverage. A point's own only raises that to what it would
// give alone, since how many of those there are depends on how often the pen reports.
pub data Dab { x: Int, y: Int, radius: Size, is_spaced: Bool = false, thin: Thin? = none }

// Only a dab with no pressure at all leaves no mark.
pub fn Dab.shows(self) -> Bool { @radius > 0 or @thin is not none }

// A dab's soft edge straddles its radius, so it reaches half a pixel further. A thin one's center
// may also be a little off the nearest sixteenth.
pub fn Dab.reach(self) -> Size {
  thin = @thin else return @radius + subpixels / 2
  (thin.reach() * subpixels).ceil_div(fine_subpixels) + 1
}

// The pixels of the canvas that a dab might touch.
pub fn Dab.bounds(self, canvas: Rect) -> Rect? {
  left = max(0, (@x - @reach()).floor_div(subpixels))
  top = max(0, (@y - @reach()).floor_div(subpixels))
  right = min(canvas.width, (@x + @reach()).ceil_div(subpixels))
  bottom = min(canvas.height, (@y + @reach()).ceil_div(subpixels))
  if left >= right or top >= bottom { return none }
  Rect { x: left, y: top, width: right - left, height: bottom - top }
}

// Whether a dab encloses another with `min_growth` to spare.
pub fn Dab.outgrows(self, other: Dab) -> Bool {
  (dx, dy, room) = (@x - other.x, @y - other.y, @radius - other.radius - min_growth)
  room >= 0 and dx * dx + dy * dy <= room * room
}

// No line between valid points is longer than this many pixels, or has more steps than this.
const longest_line = 6e6
const most_steps = 50_000_000

// Where a pen's line starts, and how far along it the next dab is.
pub type Pen {
  pub readonly last: Point? = none,
  until_dab: F64 = 0.0,
  // The stroke's latest dab, even if it left no mark.
  pub readonly latest: Dab = Dab { x: 0, y: 0, radius: 0 },
  // How many steps it has taken along that line.
  steps: ProofOnly<Int> = proof_only(0),
}
  claim if @last is some(point) { point.is_valid() and @until_dab > 0.0 }
  claim 0 <= @steps <= most_steps and @until_dab >= F64(@steps) * 0.2

pub spec fn Pen.steps_left(self) -> Int { most_steps - @steps }

// A pen that hasn't landed yet doesn't have to move to get anywhere.
spec fn Pen.is_at(self, point: Point) -> Bool {
  if @last is some(last) { last.x == point.x and last.y == point.y }
}

pub fn Pen.new() -> Pen { Pen {} }

// Moves in a straight line to a valid point, and adds the dabs on the way, and then the point's own
// if that outgrows the latest. If there come to be `most` dabs on the way it stops and returns
// false, and a call with the same point carries on from there.
pub fn Pen.move_to(edit self, to: Point, brush: Brush, edit dabs: List<Dab>, most: Size) -> Bool {
  proved require to.is_valid()
  claim terminates
  claim result or 0 <= @steps_left() < (old self).steps_left()

  spec own = dab_at(to, brush)

  claim if result { identical(@last, some(to)) and not own.outgrows(@latest) }

  // A pen that hasn't moved adds no dab but the point's own.
  claim if (old self).is_at(to) {
    is_added = old @last is none or own.outgrows(old @latest)
    result
      and @latest == (if is_added { own } else { old @latest })
      and dabs == if is_added and own.shows() { old dabs + [own] } else { old dabs }
  }

  from = @last else {
    until_dab = add_dab(to, brush, edit @latest, edit dabs)
    self = Pen { last: to, until_dab, latest: @latest }
    return true
  }

  (dx, dy) = (to.x - from.x, to.y - from.y)
  length = distance(from, to)
  while @until_dab <= length {
    invariant if (old self).is_at(to) { identical(self, old self) and dabs == old dabs }
    invariant @until_dab > 0.0
    invariant old @steps <= @steps <= most_steps and @until_dab >= F64(@steps) * 0.2

    spec left = most_steps - @steps

    decreases left

    part = @until_dab / length
    pressure = from.pressure + (to.pressure - from.pressure) * part
    point = Point { x: from.x + dx * part, y: from.y + dy * part, pressure }
    gap = add_dab(point, brush, edit @latest, edit dabs, is_spaced: true)
    proof gap_makes_headway(@until_dab, gap, @steps)
    @until_dab += gap
    @steps = proof_only(@steps + 1)
    if dabs.size >= most { return false }
  }

  until_dab = if dab_at(to, brush).outgrows(@latest) {
    add_dab(to, brush, edit @latest, edit dabs)
  } else {
    @until_dab - length
  }

  self = Pen { last: to, until_dab, latest: @latest }
  true
}

fn distance(from: Point, to: Point) -> F64 {
  proved require from.is_valid() and to.is_valid()
  claim 0.0 <= result <= longest_line
  claim if from.x == to.x and from.y == to.y { result == 0.0 }

  (dx, dy) = (to.x - from.x, to.y - from.y)
  (dx * dx + dy * dy).sqrt()
}

// Rounding never swallows a gap, anywhere on a line.
proof fn gap_makes_headway(along: F64, gap: F64, steps: Int) {
  require 0 <= steps <= most_steps, F64(steps) * 0.2 <= along, 0.0 < along <= longest_line
  require gap >= min_gap
  claim steps < most_steps and along + gap >= F64(steps + 1) * 0.2 and along + gap > 0.0
}

// Adds one dab, unless it would leave no mark, and returns the distance to the next.
fn add_dab(
  point: Point,
  brush: Brush,
  edit latest: Dab,
  edit dabs: List<Dab>,
  is_spaced: Bool = false,
) -> F64 {
  claim result >= min_gap

  dab = dab_at(point, brush)
  latest = if is_spaced { dab.spaced_from(latest) } else { dab }
  if latest.shows() { dabs.push(latest) }
  if latest.radius == 0 { return min_gap }
  gap = brush.spacing * (brush.radius * point.pressure)
  if gap > min_gap { gap } else { min_gap }
}

fn Dab.spaced_from(self, latest: Dab) -> Dab {
  var spaced = Dab { ..self, is_spaced: true }
  if @thin is some(own) and latest.thin is some(from) {
    spaced.thin = Thin { ..own, from_x: from.x, from_y: from.y }
  }

  spaced
}

pub fn dab_at(point: Point, brush: Brush) -> Dab {
  radius = brush.radius * point.pressure
  Dab {
    x: to_subpixels(point.x),
    y: to_subpixels(point.y),
    radius: to_subpixels(radius),
    thin: thin_at(point, radius),
  }
}

fn thin_at(point: Point, radius: F64) -> Thin? {
  if not (0.0 < radius < F64(broad_radius)) { return none }
  (x, y) = (i32(to_fine(point.x)), i32(to_fine(point.y)))
  Thin { x, y, radius: u16(to_fine(radius)), from_x: x, from_y: y }
}

fn to_fine(pixels: F64) -> Int { to_subpixels(pixels * F64(fine_subpixels / subpixels)) }

fn to_subpixels(pixels: F64) -> Int {
  (pixels * F64(subpixels)).round().to_int() else panic("points and radii have a range")
}
