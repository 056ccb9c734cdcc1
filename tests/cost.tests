// What an edit costs should depend on the paint, and not on the size of the canvas.

import layers { Brush, HistoryLimit, Id, Ink, Place, Point, Rect, Settings, Stack }
import random
import tasks
import ./helpers { Retouch, retouch }
import ./plain { Painting }
import ./plain_brush

// A test fails if its work goes over these.
const modest = tasks.Limits { cpu: :total(10s), memory: 32 << 20 }

const pencil = Brush { ink: :color(255, 0, 0), radius: 3.0 }
const origin = Point { x: 0.5, y: 0.5 }
const corner = Rect { x: 0, y: 0, width: 1, height: 1 }

test "a layer of the largest canvas can be cleared" {
  tasks.isolated(limits: modest, () => {
    var stack = Stack(1 << 20, 1 << 20)
    id = stack.add_layer()
    stack.stroke(id, pencil, [origin])
    stack.fill(id, stack.canvas, :eraser)
    expect stack.picture(corner) == [0, 0, 0, 0]
    expect stack.undo() and stack.picture(corner) == [255, 0, 0, 255]
  })
}

test "the largest eraser can be dragged over a large canvas with little paint" {
  tasks.isolated(limits: modest, () => {
    var stack = Stack(1 << 16, 1 << 16)
    id = stack.add_layer()
    stack.stroke(id, pencil, [origin])
    stack.stroke(id, Brush { ink: :eraser, radius: 4095.0 }, [origin, Point { x: 9e3, y: 9e3 }])
    expect stack.picture(corner) == [0, 0, 0, 0]
    expect stack.undo() and stack.picture(corner) == [255, 0, 0, 255]
  })
}

// A canvas of any size, with one masked layer. All of its paint is in the model's small area.
type Sketch { rng: random.Rng, stack: Stack, id: Id, mask_level: u8, model: Painting }

fn Sketch.new(seed: u32) -> Sketch {
  var rng = random.new(seed)
  side = 1 << rng.between(7, 20)
  var stack = Stack(side, side)
  (id, mask_level) = (stack.add_layer(), [u8(0), 90, 255][rng.below(3)])
  stack.add_mask(id, mask_level)

  // This has a corner of each of four tiles.
  (x, y) = (64 * rng.between(1, side / 64 - 1), 64 * rng.between(1, side / 64 - 1))
  model = plain.copy_of(stack, Rect { x: x - 8, y: y - 4, width: 16, height: 8 })
  Sketch { rng, stack, id, mask_level, model }
}

// A distance of any magnitude, up to 2^bits.
fn Sketch.any_distance(edit self, bits: Int) -> Int { @rng.below(1 << @rng.between(1, bits)) }

// An area of any size, which may cover the paint, cut through it or miss it.
fn Sketch.any_area(edit self) -> Rect {
  (left, top) = (@any_distance(20), @any_distance(20))
  Rect {
    x: @model.area.x + 16 - left,
    y: @model.area.y + 8 - top,
    width: if @rng.chance(0.7) { left + @any_distance(20) } else { @any_distance(20) },
    height: if @rng.chance(0.7) { top + @any_distance(20) } else { @any_distance(20) },
  }
}

fn Sketch.fill(edit self, area: Rect, ink: Ink) {
  @stack.fill(@id, area, ink)
  (seen, pixel) = (@model.area, plain_brush.channels_of(ink))
  edit image = @model.nodes[0].image(ink)
  for index in 0..seen.width * seen.height {
    (x, y) = (seen.x + index % seen.width, seen.y + index / seen.width)
    if area.x <= x < area.x + area.width and area.y <= y < area.y + area.height {
      image[index * pixel.size..(index + 1) * pixel.size].copy_from(pixel)
    }
  }
}

// A brush of any size passes near the paint, in one call or in two.
fn Sketch.stroke(edit self, ink: Ink, opacity: u8 = 255, flow: u8 = 99) {
  radius = 0.5 + F64(min(@any_distance(13), 4094))
  brush = Brush { ink, radius, hardness: u8(@rng.below(256)), opacity, flow, spacing: 1.0 }
  points = List.filled_by(2, _ => Point {
    x: F64(@model.area.x + 8) + radius * (2.0 * @rng.float() - 1.0),
    y: F64(@model.area.y + 4) + radius * (2.0 * @rng.float() - 1.0),
  })

  first = @rng.between(1, 2)
  @stack.stroke(@id, brush, points[..first])
  @stack.extend_stroke(points[first..])
  plain_brush.draw(edit @model.nodes[0].image(ink), @model.area, brush, points)
}

fn Sketch.check(edit self) {
  _ = @stack.refresh()
  expect plain.copy_of(@stack, @model.area) == @model
  expect @stack.picture(@model.area) == @model.picture()
}

test "edits that add little paint are right and cheap, whatever their size" (seed: u32) {
  tasks.isolated(limits: modest, () => {
    var sketch = Sketch(seed)
    for _ in 0..8 {
      (paint, blank) = if sketch.rng.chance(0.5) {
        (Ink.color(200, 100, 0), Ink.eraser)
      } else {
        (Ink.mask(170), Ink.mask(sketch.mask_level))
      }

      if sketch.rng.chance(0.7) { sketch.fill(sketch.model.area, paint) }
      before = sketch.model
      match sketch.rng.below(12) {
        0..=2 => sketch.stroke(blank)
        3 => sketch.stroke(paint, opacity: 0)
        4 => sketch.stroke(paint, flow: 0)
        else => sketch.fill(sketch.any_area(), blank)
      }

      sketch.check()
      if sketch.rng.chance(0.3) {
        expect sketch.stack.undo()
        sketch.model = before
        sketch.check()
      }
    }
  })
}

test "inverting costs no more than the paint, whatever the size of its area" (seed: u32) {
  tasks.isolated(limits: modest, () => {
    var sketch = Sketch(seed)
    sketch.fill(sketch.model.area, :color(200, 100, 0))
    sketch.stroke(:eraser)
    for _ in 0..4 {
      area = if sketch.rng.chance(0.2) { sketch.stack.canvas } else { sketch.any_area() }
      sketch.stack.invert(sketch.id, area)
      seen = sketch.model.area
      plain.invert(edit sketch.model.nodes[0].image(:eraser), seen, area)
      sketch.check()
    }
  })
}

// A few tiles need less than this, with a stroke's marks on them.
const tight = tasks.Limits { ..modest, memory: 512 << 10 }

test "a long, closely spaced stroke can be drawn in one call" {
  scribble = List.filled_by(60, i => Point { x: F64(i % 2 * 128), y: F64(2 * i) })
  tasks.isolated(limits: tight, () => {
    var stack = Stack(128, 128)
    stack.stroke(stack.add_layer(), Brush { ..pencil, radius: 30.0, spacing: 0.0 }, scribble)
    expect stack.picture(corner) == [255, 0, 0, 255]
  })
}

test "a long, slow press can be drawn in one call" {
  // Every point makes a dab, and none of them is on the way to another.
  press = List.filled_by(8000, i => Point { ..origin, pressure: F64(i + 1) / 8000.0 })
  tasks.isolated(limits: tight, () => {
    var stack = Stack(256, 1)
    stack.stroke(stack.add_layer(), Brush { ..pencil, radius: 4000.0 }, press)
    expect stack.picture(stack.canvas) == [u8(255), 0, 0, 255].repeat(256)
  })
}

test "a stroke's memory depends on its area, and not on its length" (seed: u32) {
  var rng = random.new(seed)
  brush = Brush {
    ink: [Ink.color(200, 100, 0), Ink.eraser, Ink.mask(30)][rng.below(3)],
    radius: F64(1 << rng.below(12)),
    hardness: u8(rng.below(256)),
    flow: u8(rng.between(1, 1 << rng.below(8))),
    spacing: if rng.chance(0.7) { 0.0 } else { rng.float() },
  }

  // A large brush makes thousands of dabs between two points, and a small one needs many points.
  count = if brush.radius > 100.0 { 3 } else { 2 + rng.below(1 << rng.below(8)) }
  path = List.filled_by(count, _ => Point {
    x: 64.0 + (64.0 + brush.radius) * (2.0 * rng.float() - 1.0),
    y: 4.0 * rng.float(),
  })

  (first, seen) = (rng.between(0, path.size), Rect { x: 63, y: 0, width: 2, height: 1 })
  var primed = Stack(128, 4)
  id = primed.add_layer()
  primed.add_mask(id)
  primed.fill(id, primed.canvas, :color(9, 9, 9))
  drawn = tasks.isolated(limits: tight, () => {
    var stack = copy primed
    stack.stroke(id, brush, path[..first])
    stack.extend_stroke(path[first..])
    plain.copy_of(stack, seen)
  })

  var expected = plain.copy_of(primed, seen)
  plain_brush.draw(edit expected.nodes[0].image(brush.ink), seen, brush, path)
  expect drawn == expected
}

test "a dot that's drawn and erased all over a large canvas leaves nothing behind" {
  tasks.isolated(limits: tight, () => {
    var stack = Stack(1 << 20, 1, HistoryLimit { steps: 1 })
    id = stack.add_layer()
    for x in 0..5000 * 64 by 64 {
      stack.fill(id, Rect { ..corner, x }, pencil.ink)
      stack.fill(id, Rect { ..corner, x }, :eraser)
      expect stack.refresh().size == 1
    }
  })
}

type Removal = erase | rub_out | undo | remove_layer | hide_and_remove

// Takes away what the latest edit painted in an area of a layer.
fn take_away(edit stack: Stack, id: Id, area: Rect, removal: Removal) {
  match removal {
    :erase => stack.fill(id, area, :eraser)
    :rub_out => {
      (x, y) = (F64(area.x), F64(area.y))
      stack.stroke(id, Brush { ink: :eraser, radius: 9.0 }, [Point { x, y }])
    }
    :undo => { expect stack.undo() }
    :remove_layer => stack.remove(id)
    :hide_and_remove => {
      stack.set_visible(id, false)
      stack.remove(id)
    }
  }
}

test "a stack's memory depends on the paint that it has, and not on what it once had" {
  (removal, is_grouped, is_seen) = (each(Removal.all), each(false, true), each(false, true))
  tasks.isolated(limits: tight, () => {
    var stack = Stack(1 << 20, 128, HistoryLimit { steps: 1 })
    place = if is_grouped { Place.inside(stack.add_group()) } else { Place.top }
    lasting = stack.add_layer(place: place)
    var id = stack.add_layer(place: place), kept = List<Rect>()

    // Each dot has a corner of four tiles. A few stay, and have to outlast those around them.
    for number in 0..1200 {
      dot = Rect { x: 128 * number + 63, y: 63, width: 2, height: 2 }
      stack.fill(id, dot, pencil.ink)
      if is_seen { expect stack.refresh().size == 4 }
      take_away(edit stack, id, dot, removal)
      if removal is :remove_layer | :hide_and_remove { id = stack.add_layer(place: place) }
      if number % 500 == 0 {
        kept.push(Rect { ..corner, x: dot.x + 64 * 3, y: 0 })
        stack.fill(lasting, kept[kept.size - 1], :color(0, 0, 255))
      }

      expect stack.refresh().size == if number % 500 == 0 { 5 } else { 4 }
      expect stack.picture(dot) == List.filled(16, u8(0))
    }

    for area in kept { expect stack.picture(area) == [0, 0, 255, 255] }
  })
}

// Adds a group of many layers, each with the same area of paint. Returns it and its top member.
fn add_crowd(edit stack: Stack, area: Rect) -> (Id, Id) {
  group = stack.add_group()
  members = List.filled_by(2000, _ => stack.add_layer(Settings { opacity: 200 }, :inside(group)))
  for id in members { stack.fill(id, area, pencil.ink) }
  (group, members[members.size - 1])
}

// Looking at every pair of layers would take several times this. Recompositing is left to
// test/large_groups.sh, since it's far slower here than in an optimized build.
const brief = tasks.Limits { cpu: :total(600ms) }

test "an edit to a large group costs no more than its layers and its base's, added together" {
  set_time_limit(120s)
  var crowded = Stack(1024, 8, HistoryLimit { steps: 1 })

  // The base covers some of the group's paint, and not all of it.
  (base, in_base) = add_crowd(edit crowded, Rect { x: 0, y: 0, width: 1000, height: 1 })
  (group, in_group) = add_crowd(edit crowded, Rect { x: 0, y: 0, width: 1024, height: 2 })
  crowded.add_mask(group)
  crowded.add_mask(base)
  is_nested = each(false, true)
  place = if is_nested {
    Place.inside(crowded.add_group(place: :clipped_to(base)))
  } else {
    Place.clipped_to(base)
  }

  crowded.move(group, place)
  for (id, member) in [(group, in_group), (base, in_base)] {
    for how in Retouch.all {
      tasks.isolated(limits: brief, () => {
        var stack = copy crowded
        retouch(edit stack, id, member, how)
        expect stack.undo()
      })
    }
  }
}
