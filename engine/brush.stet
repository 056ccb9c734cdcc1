// Turns a pen's path into a row of round dabs.

import ./geometry { Rect, max_side }
import ./thin { Thin, broad_radius, fine_subpixels, thin_reach }

// A circle's center and radius are in sixteenths of a pixel.
pub const subpixels = 16

// Dabs that were closer than this many pixels would cost more without looking smoother.
const min_gap = 0.25

// How much further than the latest dab a point's own has to reach, in sixteenths.
const min_growth = subpixels / 4

// What a brush lays down: a color (red, green, blue), transparency, or a level on the layer's mask.
pub type Ink = color(u8, u8, u8) | eraser | mask(u8)

// An ink as it's stored: a premultiplied pixel of a layer, or a level of a mask.
pub type Channels = pixel([u8; 4]) | level([u8; 1])

pub fn channels_of(ink: Ink) -> Channels {
  match ink {
    :color(red, green, blue) => :pixel([red, green, blue, 255])
    :eraser => :pixel([0, 0, 0, 0])
    :mask(level) => :level([level])
  }
}

// In pixels. Distances across the largest dab just fit in 16 bits.
pub type Radius = F64 where 0.0 < it <= 4095.0

// The distance between dabs, as a part of their radius.
pub type Spacing = F64 where it >= 0.0

pub data Brush {
  ink: Ink,
  radius: Radius,
  // How much of the radius is solid before the dab fades out, from 0 to 255.
  hardness: u8 = 255,
  // The most that one stroke can cover, however often it crosses itself.
  opacity: u8 = 255,
  // How much each spaced dab adds, and the most that a tap can cover.
  flow: u8 = 255,
  spacing: Spacing = 0.25,
}

// In pixels, so the middle of the first pixel is (0.5, 0.5). Pressure scales the brush's radius.
pub data Point { x: F64, y: F64, pressure: F64 = 1.0 }

pub fn Point.is_valid(self) -> Bool {
  furthest = F64(2 * max_side)
  @x.abs() <= furthest and @y.abs() <= furthest and 0.0 <= @pressure <= 1.0
}

// One round mark, in pixels and before any rounding. Its `circle` decides where the pen's next dab
// goes and which tiles it reaches, and its `shape` decides what's drawn there.
pub data Dab {
  x: F64,
  y: F64,
  radius: F64,
  // A spaced dab builds on the stroke's coverage. A point's own only raises that to what it would
  // give alone, since how many of those there are depends on how often the pen reports.
  is_spaced: Bool = false,
  // The center of the thin dab that this one is spaced from, if there is one.
  from: (F64, F64)? = none,
}

// A dab, rounded to sixteenths of a pixel. A thin one's radius may come to 0.
pub data Circle { x: Int, y: Int, radius: Size }

// A broad dab is drawn as its circle, and a thin one more finely.
pub type Shape = broad(Circle) | thin(Thin)

pub fn dab_at(point: Point, brush: Brush) -> Dab {
  Dab { x: point.x, y: point.y, radius: brush.radius * point.pressure }
}

fn spaced_dab_at(point: Point, brush: Brush, latest: Dab) -> Dab {
  from = if latest.is_thin() { some((latest.x, latest.y)) } else { none }
  Dab { ..dab_at(point, brush), is_spaced: true, from }
}

pub fn Dab.shows(self) -> Bool { @radius > 0.0 }

fn Dab.is_thin(self) -> Bool { @shows() and @radius < F64(broad_radius) }

pub fn Dab.circle(self) -> Circle {
  Circle {
    x: in_parts(@x, subpixels),
    y: in_parts(@y, subpixels),
    radius: in_parts(@radius, subpixels),
  }
}

pub fn Dab.shape(self) -> Shape {
  if not @is_thin() { return :broad(@circle()) }

  // The first thin dab of a pass is measured from its own center.
  (from_x, from_y) = @from else (@x, @y)
  :thin(Thin {
    x: i32(in_parts(@x, fine_subpixels)),
    y: i32(in_parts(@y, fine_subpixels)),
    radius: u16(in_parts(@radius, fine_subpixels)),
    from_x: i32(in_parts(from_x, fine_subpixels)),
    from_y: i32(in_parts(from_y, fine_subpixels)),
  })
}

// The nearest whole number of `parts` of a pixel.
fn in_parts(pixels: F64, parts: Int) -> Int {
  (pixels * F64(parts)).round().to_int() else panic("points and radii have a range")
}

// A broad dab's soft edge straddles its radius, so it reaches half a pixel further.
pub fn Circle.reach(self) -> Size { @radius + subpixels / 2 }

// The pixels of the canvas that a dab might touch.
pub fn Dab.bounds(self, canvas: Rect) -> Rect? {
  circle = @circle()

  // A thin dab's center may be a little off the nearest sixteenth.
  reach = if @is_thin() {
    (thin_reach(in_parts(@radius, fine_subpixels)) * subpixels).ceil_div(fine_subpixels) + 1
  } else {
    circle.reach()
  }

  left = max(0, (circle.x - reach).floor_div(subpixels))
  top = max(0, (circle.y - reach).floor_div(subpixels))
  right = min(canvas.width, (circle.x + reach).ceil_div(subpixels))
  bottom = min(canvas.height, (circle.y + reach).ceil_div(subpixels))
  if left >= right or top >= bottom { return none }
  Rect { x: left, y: top, width: right - left, height: bottom - top }
}

// Whether a circle encloses another with `min_growth` to spare.
pub fn Circle.outgrows(self, other: Circle) -> Bool {
  (dx, dy, room) = (@x - other.x, @y - other.y, @radius - other.radius - min_growth)
  room >= 0 and dx * dx + dy * dy <= room * room
}

fn Dab.outgrows(self, other: Dab) -> Bool { @circle().outgrows(other.circle()) }

// No line between valid points is longer than this many pixels, or has more steps than this.
const longest_line = 6e6
const most_steps = 50_000_000

// Where a pen's line starts, and how far along it the next dab is.
pub type Pen {
  pub readonly last: Point? = none,
  until_dab: F64 = 0.0,
  // The stroke's latest dab, even if it left no mark.
  pub readonly latest: Dab = Dab { x: 0.0, y: 0.0, radius: 0.0 },
  // How many steps it has taken along that line.
  steps: ProofOnly<Int> = proof_only(0),
}
  claim if @last is some(point) { point.is_valid() and @until_dab > 0.0 }
  claim 0 <= @steps <= most_steps and @until_dab >= F64(@steps) * 0.2

pub spec fn Pen.steps_left(self) -> Int { most_steps - @steps }

// A pen that hasn't landed yet doesn't have to move to get anywhere.
spec fn Pen.is_at(self, point: Point) -> Bool {
  if @last is some(last) { last.x == point.x and last.y == point.y }
}

pub fn Pen.new() -> Pen { Pen {} }

// Moves in a straight line to a valid point, and adds the dabs on the way, and then the point's own
// if that outgrows the latest. If there come to be `most` dabs on the way it stops and returns
// false, and a call with the same point carries on from there.
pub fn Pen.move_to(edit self, to: Point, brush: Brush, edit dabs: List<Dab>, most: Size) -> Bool {
  proved require to.is_valid()
  claim terminates
  claim result or 0 <= @steps_left() < (old self).steps_left()

  spec own = dab_at(to, brush)

  claim if result { identical(@last, some(to)) and not own.outgrows(@latest) }

  // A pen that hasn't moved adds no dab but the point's own.
  claim if (old self).is_at(to) {
    is_added = old @last is none or own.outgrows(old @latest)
    result
      and identical(@latest, if is_added { own } else { old @latest })
      and identical(dabs, if is_added and own.shows() { old dabs + [own] } else { old dabs })
  }

  from = @last else {
    until_dab = add_dab(dab_at(to, brush), brush, edit @latest, edit dabs)
    self = Pen { last: to, until_dab, latest: @latest }
    return true
  }

  (dx, dy) = (to.x - from.x, to.y - from.y)
  length = distance(from, to)
  while @until_dab <= length {
    invariant if (old self).is_at(to) { identical(self, old self) and identical(dabs, old dabs) }
    invariant @until_dab > 0.0
    invariant old @steps <= @steps <= most_steps and @until_dab >= F64(@steps) * 0.2

    spec left = most_steps - @steps

    decreases left

    part = @until_dab / length
    pressure = from.pressure + (to.pressure - from.pressure) * part
    point = Point { x: from.x + dx * part, y: from.y + dy * part, pressure }
    gap = add_dab(spaced_dab_at(point, brush, @latest), brush, edit @latest, edit dabs)
    proof gap_makes_headway(@until_dab, gap, @steps)
    @until_dab += gap
    @steps = proof_only(@steps + 1)
    if dabs.size >= most { return false }
  }

  until_dab = if dab_at(to, brush).outgrows(@latest) {
    add_dab(dab_at(to, brush), brush, edit @latest, edit dabs)
  } else {
    @until_dab - length
  }

  self = Pen { last: to, until_dab, latest: @latest }
  true
}

fn distance(from: Point, to: Point) -> F64 {
  proved require from.is_valid() and to.is_valid()
  claim 0.0 <= result <= longest_line
  claim if from.x == to.x and from.y == to.y { result == 0.0 }

  (dx, dy) = (to.x - from.x, to.y - from.y)
  (dx * dx + dy * dy).sqrt()
}

// Rounding never swallows a gap, anywhere on a line.
proof fn gap_makes_headway(along: F64, gap: F64, steps: Int) {
  require 0 <= steps <= most_steps, F64(steps) * 0.2 <= along, 0.0 < along <= longest_line
  require gap >= min_gap
  claim steps < most_steps and along + gap >= F64(steps + 1) * 0.2 and along + gap > 0.0
}

// Adds one dab, unless it would leave no mark, and returns the distance to the next.
fn add_dab(dab: Dab, brush: Brush, edit latest: Dab, edit dabs: List<Dab>) -> F64 {
  claim result >= min_gap

  latest = dab
  if dab.shows() { dabs.push(dab) }

  // A dab whose circle has no radius is followed by the least gap, however wide the spacing is.
  gap = brush.spacing * dab.radius
  if gap > min_gap and dab.radius * F64(subpixels) >= 0.5 { gap } else { min_gap }
}
