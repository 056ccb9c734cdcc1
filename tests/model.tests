// Makes random edits to a stack and to the plain version, and compares them as it goes.
//
// Some tests use those edits to check a rule on the stack alone, such as that a hidden layer
// changes nothing. They would catch a mistake that the plain version shares.

import layers {
  Brush, Entry, HistoryLimit, Id, Ink, Mode, Place, Point, Rect, Refusal, Settings, Stack,
}
import random
import ./helpers { alphas }
import ./plain_brush
import ./plain { Node, Painting, find }
import ./plain_history { History }
import ./screen { redraw }

// Four tiles, of which three are cut by the canvas's edges.
const canvas = Rect { x: 0, y: 0, width: 70, height: 67 }

// Two tiles, with so few pixels that the plain version can composite a hundred layers.
const strip = Rect { x: 0, y: 0, width: 66, height: 5 }

// Four blocks, in which narrow areas often meet and often miss each other.
const patch = Rect { x: 0, y: 0, width: 20, height: 6 }

const history_steps = 12
const usual_limit = HistoryLimit { steps: history_steps }

type Session {
  rng: random.Rng,
  stack: Stack,
  model: Painting,
  history: History,
  // What a program would be showing if it only redrew the areas that `refresh` returned.
  screen: List<u8>,
  ids: List<Id>,
}

fn Session.new(seed: u32, area: Rect = canvas, limit: HistoryLimit = usual_limit) -> Session {
  model = Painting { area }
  (stack, history) = (Stack(area.width, area.height, limit), History(limit, area))
  Session { rng: random.new(seed), stack, screen: model.picture(), model, history, ids: [] }
}

fn Session.pixel_count(self) -> Size { @model.area.width * @model.area.height }

// 0 and 255 let the engine skip work, so they come up often.
fn Session.any_level(edit self) -> u8 {
  match @rng.below(8) {
    0 => 0
    1..=4 => 255
    else => u8(@rng.below(256))
  }
}

fn Session.any_settings(edit self) -> Settings {
  mode = if @rng.chance(0.4) { Mode.normal } else { Mode.all[@rng.below(12)] }
  Settings { name: "{@rng.below(9)}", mode, opacity: @any_level(), is_visible: @rng.chance(0.85) }
}

// Some areas span whole rows of a tile, and some hang over the edges or are empty.
fn Session.any_area(edit self) -> Rect {
  if @model.area != canvas { return @any_narrow_area() }
  (y, height) = (@rng.between(-10, 66), @rng.below(70))
  if @rng.chance(0.5) { return Rect { x: -2, y, width: 75, height } }
  Rect { x: @rng.between(-10, 72), y, width: @rng.below(60), height }
}

// Among many layers, wide paint would soon cover a mistake in those beneath.
fn Session.any_narrow_area(edit self) -> Rect {
  (x, y) = (@rng.between(-2, @model.area.width - 1), @rng.between(-1, @model.area.height - 1))
  Rect { x, y, width: @rng.between(1, 9), height: @rng.between(2, 5) }
}

fn Session.any_pixels(edit self, area: Rect, channels: Int) -> List<u8> {
  var bytes = List<u8>(), alpha = @any_level()
  is_even = @rng.chance(0.6)
  for _ in 0..area.width * area.height {
    if not is_even { alpha = @any_level() }
    for _ in 1..channels { bytes.push(u8(@rng.between(0, alpha))) }
    bytes.push(alpha)
  }

  bytes
}

// Now and then it's the id of a layer that's gone, so that the edit is refused.
fn Session.any_id(edit self) -> Id {
  present = @ids.filter(id => find(@model.nodes, id) is not none)
  @rng.choice(if @rng.chance(0.95) { present[..] } else { @ids[..] }) else Id(0)
}

fn Session.any_place(edit self) -> Place {
  groups = @ids.filter(id => find(@model.nodes, id) is some(node) and node.pixels is none)
  match @rng.below(12) {
    0 => :top
    1 => :bottom
    2..=3 => :above(@any_id())
    4 => :below(@any_id())
    5 => :inside(@any_id())
    6..=8 => :clipped_to(@any_id())
    else => if @rng.choice(groups) is some(group) { :inside(group) } else { :top }
  }
}

fn Session.add(edit self, is_group: Bool) { _ = @add_at(is_group, @any_settings(), @any_place()) }

fn Session.add_at(edit self, is_group: Bool, settings: Settings, place: Place) -> Id {
  id = if is_group { @stack.add_group(settings, place) } else { @stack.add_layer(settings, place) }
  expect not @ids.has(id) and not @is_chained(place)
  @ids.push(id)
  pixels = if is_group { none } else { some(List.filled(4 * @pixel_count(), u8(0))) }
  @model.insert(Node { id, settings, pixels }, place)
  id
}

fn Session.is_chained(self, place: Place) -> Bool {
  place is :clipped_to(base) and plain.is_clipped(@model.nodes, base)
}

fn names_any(place: Place, nodes: [Node]) -> Bool {
  place is :above(anchor) | :below(anchor) | :inside(anchor) | :clipped_to(anchor)
    and find(nodes, anchor) is not none
}

// The reasons why this layer can't go to a place that others could.
fn Session.objections(self, id: Id, place: Place) -> List<Refusal> {
  var reasons = List<Refusal>()
  node = find(@model.nodes, id) else return reasons
  would_clip = place is :clipped_to(_)
    or (place is :above(anchor) | :below(anchor) and plain.is_clipped(@model.nodes, anchor))
  if names_any(place, node.members) or place == :inside(id) { reasons.push(:inside_itself(id)) }
  if names_any(place, node.clipped) or place == :clipped_to(id) {
    reasons.push(:clipped_to_itself(id))
  }

  if would_clip and not node.clipped.is_empty() { reasons.push(:is_a_base(id)) }
  reasons
}

fn Session.move(edit self, id: Id) {
  place = @any_place()
  objections = @objections(id, place)
  @stack.move(id, place) catch refusal {
    if refusal is :inside_itself(_) | :clipped_to_itself(_) | :is_a_base(_) {
      expect objections.first() == refusal
    }

    fail refusal
  }

  expect objections.is_empty() and not @is_chained(place)
  @model.move(id, place)
}

fn Session.set_settings(edit self, id: Id) {
  settings = @any_settings()
  @stack.set_settings(id, settings)
  @model.change(id, node => node.settings = settings)
}

fn Session.write(edit self, id: Id) { @write_area(id, @any_area()) }

fn Session.write_area(edit self, id: Id, area: Rect) {
  rgba = @any_pixels(area, 4)
  @stack.write(id, area, rgba)
  @model.change(id, node => {
    edit pixels = node.pixels else panic("the stack wrote to a group")
    plain.paste(edit pixels, @stack.canvas, rgba, area, 4)
  })
}

fn Session.add_mask(edit self, id: Id) {
  level = @any_level()
  @stack.add_mask(id, level)
  levels = List.filled(@pixel_count(), level)
  @model.change(id, node => {
    expect node.mask is none
    node.mask = levels
  })
}

fn Session.remove_mask(edit self, id: Id) {
  @stack.remove_mask(id)
  @model.change(id, node => { expect node.mask.take() is not none })
}

fn Session.write_mask(edit self, id: Id) {
  area = @any_area()
  levels = @any_pixels(area, 1)
  @stack.write_mask(id, area, levels)
  @model.change(id, node => {
    edit mask = node.mask else panic("the stack wrote to a missing mask")
    plain.paste(edit mask, @stack.canvas, levels, area, 1)
  })
}

fn Session.any_ink(edit self, id: Id) -> Ink {
  has_mask = find(@model.nodes, id)?.mask is not none
  if @rng.chance(if has_mask { 0.5 } else { 0.05 }) { return :mask(@any_level()) }
  if @rng.chance(0.25) { :eraser } else { :color(@any_level(), @any_level(), @any_level()) }
}

fn Session.fill(edit self, id: Id) {
  (area, ink) = (@any_area(), @any_ink(id))
  @stack.fill(id, area, ink)
  pixel = plain_brush.channels_of(ink)
  filled = pixel.repeat(area.width * area.height)
  @model.change(
    id,
    node => plain.paste(edit node.image(ink), @stack.canvas, filled, area, pixel.size),
  )
}

fn Session.invert(edit self, id: Id) {
  area = @any_area()
  @stack.invert(id, area)
  @model.change(id, node => {
    edit pixels = node.pixels else panic("the stack inverted a group")
    plain.invert(edit pixels, @stack.canvas, area)
  })
}

// The stack gets the points a few at a time, and the model gets them all at once.
fn Session.stroke(edit self, id: Id) {
  size = F64(@model.area.height) / F64(canvas.height)
  brush = Brush {
    ink: @any_ink(id),
    radius: size * (2.0 + 40.0 * @rng.float()),
    hardness: @any_level(),
    opacity: @any_level(),
    flow: @any_level(),
    spacing: 0.7,
  }

  var points = List<Point>()
  for _ in 0..@rng.below(5) {
    point = Point {
      x: 100.0 * @rng.float() - 10.0,
      y: size * (100.0 * @rng.float() - 10.0),
      pressure: 0.5 + 0.5 * @rng.float(),
    }

    points.push(point)

    // The pen may stop there, and press harder or ease off.
    if @rng.chance(0.3) { points.push(Point { ..point, pressure: @rng.float() }) }
  }

  first = @rng.between(0, points.size)
  @stack.stroke(id, brush, points[..first])
  for point in points[first..] {
    if @rng.chance(0.5) { redraw(edit @stack, edit @screen) }
    @stack.extend_stroke([point])
  }

  @model.change(
    id,
    node => plain_brush.draw(edit node.image(brush.ink), @stack.canvas, brush, points),
  )
}

fn Session.remove(edit self, id: Id) {
  @stack.remove(id)
  @model.remove(id)
}

fn Session.any_edit(edit self, id: Id) {
  if @model.nodes.is_empty() { return @add(is_group: false) }
  masked = @ids.filter(other => find(@model.nodes, other)?.mask is not none)
  match @rng.below(50) {
    0..=4 => @add(is_group: false)
    5..=6 => @add(is_group: true)
    7..=10 => @set_settings(id)
    11..=14 => @move(id)
    15 => @remove(id)
    16..=18 => @add_mask(id)
    19 => @remove_mask(id)
    20..=25 => @write_mask(@rng.choice(masked) else id)
    26..=28 => @fill(id)
    29..=35 => @stroke(id)
    36..=39 => @invert(id)
    else => @write(id)
  }
}

fn Session.is_justified(self, refusal: Refusal) -> Bool {
  match refusal {
    :no_such_layer(id) => find(@model.nodes, id) is none
    :is_a_group(id) => find(@model.nodes, id) is some(node) and node.pixels is none
    :not_a_group(id) => find(@model.nodes, id) is some(node) and node.pixels is not none
    :no_mask(id) => find(@model.nodes, id) is some(node) and node.mask is none
    :already_masked(id) => find(@model.nodes, id) is some(node) and node.mask is not none
    :is_clipped(id) => plain.is_clipped(@model.nodes, id)
    // Session.move has checked it.
    :inside_itself(_) | :clipped_to_itself(_) | :is_a_base(_) => true
    else => false
  }
}

fn Session.edit_or_refusal(edit self, id: Id) {
  @any_edit(id) catch refusal {
    expect @is_justified(refusal)
    return
  }

  @history.record(@model)
}

fn Session.undo(edit self) {
  expect @stack.undo() == @history.undo()
  @model = @history.painting()
}

fn Session.redo(edit self) {
  expect @stack.redo() == @history.redo()
  @model = @history.painting()
}

fn Session.check(edit self) {
  expect plain.copy_of(@stack, @model.area) == @model
  expect @stack.undo_count() == @history.undo_count()
  expect @stack.redo_count() == @history.redo_count()

  // Skipping some lets several edits pile up before they're composited.
  if @rng.chance(0.4) { return }
  expected = @model.picture()

  // A view that's scrolled reads just a part, and may be the first to read since an edit.
  view = @any_area().overlap(@model.area)
  if not view.is_empty() {
    var seen = List.filled(4 * view.width * view.height, u8(0))
    plain.paste(edit seen, view, expected, @model.area, 4)
    expect @stack.picture(view) == seen
  }

  expect @stack.picture(@model.area) == expected
  if @rng.chance(0.3) { return }
  redraw(edit @stack, edit @screen)
  expect @screen == expected
}

// Makes random edits, undos and redos, and then goes to each end of the history.
fn Session.play(edit self, steps: Size) {
  for _ in 0..steps {
    match @rng.below(12) {
      0 => for _ in 0..=@rng.below(4) { @undo() }
      1 => for _ in 0..=@rng.below(4) { @redo() }
      else => @edit_or_refusal(@any_id())
    }

    @check()
  }

  for _ in 0..=history_steps {
    @undo()
    @check()
  }

  for _ in 0..=history_steps {
    @redo()
    @check()
  }
}

// Makes runs of a few edits to one layer, with some undos and redos between them.
fn Session.play_runs(edit self, runs: Size) {
  for _ in 0..runs {
    match @rng.below(8) {
      0 => for _ in 0..=@rng.below(4) { @undo() }
      1 => for _ in 0..=@rng.below(4) { @redo() }
      else => {}
    }

    id = @any_id()
    for _ in 0..=@rng.below(3) {
      @edit_or_refusal(id)
      @check()
    }
  }
}

test "after any edits, the layers and the picture are those of the plain version" (seed: u32) {
  var session = Session(seed)
  session.play(70)
}

test "the history keeps just the edits that fit in its limits" (seed: u32) {
  // A mask's tile is 4,096 bytes. Some limits are an exact number of those, and some a byte less.
  var rng = random.new(seed)
  bytes = max(0, 4096 * rng.below(20) - rng.below(2))
  steps = if rng.chance(0.7) { history_steps } else { rng.below(4) }
  var session = Session(seed, strip, HistoryLimit { steps, bytes })
  session.play(120)
}

test "a hidden or fully transparent layer never changes the picture" (seed: u32) {
  var session = Session(seed)
  for _ in 0..25 { session.edit_or_refusal(session.any_id()) }
  expected = session.stack.picture(canvas)
  for mode in Mode.all {
    // The new layer may be in a new group, and either of them is then made to show nothing.
    place = session.any_place()
    is_group = session.rng.chance(0.5)
    settings = Settings { mode }
    outer = (if is_group {
      session.stack.add_group(settings, place)
    } else {
      session.stack.add_layer(settings, place)
    }) catch :no_such_layer(_) | :not_a_group(_) | :is_clipped(_) {
      continue
    }

    inner = if is_group { session.stack.add_layer(settings, :inside(outer)) } else { outer }
    expect session.stack.picture(canvas) == expected

    session.stack.write(inner, canvas, session.any_pixels(canvas, 4))
    _ = session.stack.refresh()
    id = if session.rng.chance(0.5) { inner } else { outer }
    match session.rng.below(4) {
      0 => session.stack.set_visible(id, false)
      1 => session.stack.set_opacity(id, 0)
      2 => session.stack.add_mask(id, 0)
      else => session.stack.write(inner, canvas, List.filled(expected.size, u8(0)))
    }

    expect session.stack.picture(canvas) == expected
  }
}

// For each tile in which two pictures differ, the rows from the first that does to the last.
fn differing_areas(before: [u8], after: [u8]) -> List<Rect> {
  var areas = List<Rect>()
  for top in 0..canvas.height by 64 {
    for x in 0..canvas.width by 64 {
      width = min(64, canvas.width - x)
      var rows = List<Int>()
      for y in top..min(top + 64, canvas.height) {
        at = 4 * (y * canvas.width + x)
        if before[at..at + 4 * width] != after[at..at + 4 * width] { rows.push(y) }
      }

      if rows.is_empty() { continue }
      areas.push(Rect { x, y: rows[0], width, height: rows[rows.size - 1] - rows[0] + 1 })
    }
  }

  areas
}

fn Session.refreshed_areas(edit self) -> List<Rect> {
  @stack.refresh().sorted_by(area => (area.y / 64, area.x))
}

test "a refresh returns just the rows that an edit changed, or that a layer paints" (seed: u32) {
  var session = Session(seed)
  id = session.stack.add_layer()
  blank = session.stack.pixels(id, canvas)
  for _ in 0..8 {
    before = session.stack.pixels(id, canvas)
    area = session.any_area()
    ink = if session.rng.chance(0.5) { Ink.eraser } else { Ink.color(session.any_level(), 9, 9) }
    brush = Brush { ink, radius: 1.0 + 40.0 * session.rng.float(), opacity: session.any_level() }
    match session.rng.below(6) {
      0 => session.stack.write(id, area, session.any_pixels(area, 4))
      1 => session.stack.fill(id, area, ink)
      2 => if session.stack.undo_count() > 1 { expect session.stack.undo() }
      3 => session.stack.invert(id, area)
      else => {
        session.stack.stroke(id, brush, [Point { x: F64(area.x), y: F64(area.y) }])
        session.stack.extend_stroke([Point { x: F64(area.width), y: F64(area.height) }])
      }
    }

    after = session.stack.pixels(id, canvas)
    expect session.refreshed_areas() == differing_areas(before, after)
    session.stack.set_mode(id, :screen)
    expect session.refreshed_areas() == differing_areas(blank, after)
    expect session.stack.undo() and session.refreshed_areas() == differing_areas(blank, after)
  }
}

// The engine keeps the composites of groups, and of what's beneath a layer that's edited
// repeatedly.
test "runs of edits on one layer leave the picture that of the plain version" (seed: u32) {
  var session = Session(seed)
  for number in 0..10 {
    session.add(is_group: number % 3 == 0) catch _ { continue }
    if number % 3 != 0 { session.write(session.ids[session.ids.size - 1]) }
  }

  for _ in 0..8 {
    id = session.any_id()
    for _ in 0..=session.rng.below(4) {
      match session.rng.below(7) {
        0..=1 => session.set_settings(id)
        2 => if find(session.model.nodes, id)?.mask is none {
          session.add_mask(id)
        } else {
          session.write_mask(id)
        }
        3 => session.stroke(id) catch _ {}
        4 => session.invert(id) catch _ {}
        else => session.fill(id) catch _ {}
      }

      expect session.stack.picture(canvas) == session.model.picture()
    }
  }
}

// Adds a painted layer, and returns its id. It shows, so a mistake in it does.
fn Session.add_painted_layer(edit self, place: Place) -> ignorable Id {
  id = @add_showing(is_group: false, place: place)
  @write(id)
  @history.record(@model)
  id
}

// The same, for a group of two painted layers.
fn Session.add_painted_group(edit self, place: Place) -> Id {
  group = @add_showing(is_group: true, place: place)
  for _ in 0..2 { @add_painted_layer(:inside(group)) }
  group
}

fn Session.add_showing(edit self, is_group: Bool, place: Place) -> Id {
  opacity = max(@any_level(), 100)
  id = @add_at(is_group, Settings { ..@any_settings(), opacity, is_visible: true }, place)
  @history.record(@model)
  id
}

// The engine keeps the composites of only 16 groups, and tells groups apart by a set of 64 bits.
test "a long-lived painting with many groups stays that of the plain version" (seed: u32) {
  set_time_limit(120s)
  var session = Session(seed, strip), place = Place.top

  // Layers that were added and undone have used up some ids.
  for _ in 0..session.rng.below(200) {
    _ = session.add_showing(is_group: false, place: :top)
    session.undo()
  }

  // In some paintings the groups are side by side, and in others each is inside the last.
  nesting = [0.0, 0.5, 1.0][session.rng.below(3)]
  for _ in 0..24 {
    group = session.add_painted_group(place)
    place = if session.rng.chance(nesting) { :inside(group) } else { :top }
  }

  session.play_runs(30)
}

// Adds a painted layer or a group of two, and returns its id.
fn Session.add_painted(edit self, place: Place) -> Id {
  if @rng.chance(0.5) { @add_painted_group(place) } else { @add_painted_layer(place) }
}

// A few bases that each have clipped layers, and may be inside each other's groups.
fn Session.shaded(seed: u32) -> Session {
  var session = Session(seed, patch), place = Place.top

  // The engine keeps nothing of a tile that has no paint.
  paper = session.add_showing(is_group: false, place: :top)
  session.write_area(paper, patch)
  session.history.record(session.model)
  for _ in 0..3 {
    base = session.add_painted(place)
    for _ in 0..=session.rng.below(3) { _ = session.add_painted(:clipped_to(base)) }
    groups = session.stack.entries().filter(entry => entry.is_group)
    place = if session.rng.chance(0.5) and session.rng.choice(groups) is some(group) {
      :inside(group.id)
    } else {
      :top
    }
  }

  session
}

// A clipped group's composite is kept, and has to follow the edits that its base keeps from
// showing.
test "a painting that's mostly clipped stays that of the plain version" (seed: u32) {
  set_time_limit(120s)
  var session = Session.shaded(seed)
  session.play_runs(40)
}

test "the picture's alpha is what it would be with no clipped layers" (seed: u32) {
  var session = Session.shaded(seed)
  session.remove(session.ids[0])  // The paper would hide some mistakes.
  for _ in 0..20 {
    session.edit_or_refusal(session.any_id())
    var bare = copy session.stack
    while bare.entries().first_where(entry => entry.base is not none) is some(entry) {
      bare.remove(entry.id)
    }

    expect alphas(session.stack.picture(patch)) == alphas(bare.picture(patch))
  }
}

test "arranging one layer never changes what another is clipped to" (seed: u32) {
  var session = Session.shaded(seed)
  for _ in 0..40 {
    (before, id) = (session.stack.entries(), session.any_id())
    how = session.rng.below(8)
    match how {
      0 => session.remove(id)
      1..=2 => session.add(is_group: how == 1)
      else => session.move(id)
    } catch _ {}

    for entry in session.stack.entries() {
      was = before.first_where(other => other.id == entry.id) else continue
      expect entry.base == was.base or (how > 2 and entry.id == id)
    }
  }
}

test "a painting can be rebuilt from its list of layers" (seed: u32) {
  var session = Session.shaded(seed)
  for _ in 0..20 { session.edit_or_refusal(session.any_id()) }
  var rebuilt = Stack(patch.width, patch.height), ids = Map<Id, Id>()

  // Each goes on top of those before it, so a group comes before its members, from the bottom up.
  saved = session.stack.entries()
  for depth in 0..=(saved.map(entry => entry.depth).max() else 0) {
    for at, entry in reverse saved {
      if entry.depth != depth { continue }
      group = saved[..at].last_where(above => above.depth < depth)
      place: Place = if entry.base is some(base) {
        :clipped_to(ids[base])
      } else if group is some(around) {
        :inside(ids[around.id])
      } else {
        :top
      }

      id = if entry.is_group {
        rebuilt.add_group(entry.settings, place)
      } else {
        rebuilt.add_layer(entry.settings, place)
      }

      ids[entry.id] = id
      if not entry.is_group {
        rebuilt.write(id, patch, session.stack.pixels(entry.id, patch))
      }

      if entry.has_mask {
        rebuilt.add_mask(id)
        rebuilt.write_mask(id, patch, session.stack.mask(entry.id, patch))
      }
    }
  }

  expect rebuilt.entries() == saved.map(entry => Entry {
    ..entry,
    id: ids[entry.id],
    base: entry.base.map(base => ids[base]),
  })

  expect rebuilt.picture(patch) == session.stack.picture(patch)
}

test "inverting changes nothing but its own area, and doing it twice changes nothing" (seed: u32) {
  var session = Session(seed)
  for _ in 0..25 { session.edit_or_refusal(session.any_id()) }
  before = plain.copy_of(session.stack, canvas)
  for entry in session.stack.entries().filter(entry => not entry.is_group) {
    area = session.any_area()
    inside = area.overlap(canvas)
    was = if inside.is_empty() { [] } else { session.stack.pixels(entry.id, inside) }
    session.stack.invert(entry.id, area)
    var mended = plain.copy_of(session.stack, canvas)
    mended.change(entry.id, node => plain.paste(edit node.image(:eraser), canvas, was, inside, 4))
    expect mended == before
    session.stack.invert(entry.id, area)
    expect plain.copy_of(session.stack, canvas) == before
  }
}
