// A stack of layers for a painting program.
//
// Pixels come in and go out as bytes, row by row: red, green, blue and alpha, with the colors
// premultiplied by the alpha. A mask has one byte for each pixel, from 0 (hidden) to 255 (shown).

pub module

part proofs/layers

import ./engine/brush { channels_of }
import ./engine/alpha { find_overflow }
import ./engine/change { Change, apply }
import ./engine/geometry
import ./engine/history { History, Version }
import ./engine/layer { Layer, are_same }
import ./engine/marking { mark }
import ./engine/outline { Slot, end_of, is_outline, slot_of, start_of }
import ./engine/picture { Picture }
import ./engine/pixel
import ./engine/sheet { Sheet, draft_inversion }
import ./engine/stroke { Stroke }

// A rectangle of pixels: `Rect { x, y, width, height }`, from the canvas's top left corner.
pub type Rect = geometry.Rect
pub type Coordinate = geometry.Coordinate
pub type Length = geometry.Length

// A canvas's width or height, from 1 to 2^20.
pub type Side = geometry.Side

// Names a layer or a group in the stack that it came from. It's never given to another.
pub type Id = layer.Id

// How a layer's colors combine with those beneath it.
pub type Mode = pixel.Mode

// A layer's `name`, `mode`, `opacity` (0 to 255) and `is_visible`. Each has a default.
pub type Settings = layer.Settings

// How much history to keep: at most `steps` edits (1,000), holding at most `bytes` (1 GiB).
pub type HistoryLimit = history.Limit

// A round brush. It needs an `ink` and a `radius`, and may set `hardness`, `opacity` and `flow`
// (each from 0 to 255), and the `spacing` of its dabs.
pub type Brush = brush.Brush
pub type Radius = brush.Radius
pub type Spacing = brush.Spacing

// `:color(red, green, blue)` or `:eraser` for a layer's pixels, or `:mask(level)` for its mask.
pub type Ink = brush.Ink

// A pen's position in pixels, and its `pressure` from 0 to 1, which scales the brush's radius.
pub type Point = brush.Point

// Where to put a layer. `top` and `bottom` are outside every group, `above` and `below` are in the
// same group as that neighbor, and `inside` is at the top of that group.
//
// `clipped_to` is the top of that base's clipped layers, which sit directly above it and show only
// within its shape. Above or below one of those is clipped to the same base. Above a base is above
// them all. No other place is clipped.
pub type Place = top | bottom | above(Id) | below(Id) | inside(Id) | clipped_to(Id)

// Why a call was refused. A call that's refused changes nothing.
pub type Refusal =
  | no_such_layer(Id)
  | is_a_group(Id)
  | not_a_group(Id)
  | inside_itself(Id)
  | no_mask(Id)
  | already_masked(Id)
  | outside_canvas(Rect)
  | wrong_size(Rect)
  | not_premultiplied(Size)
  | bad_point(Size)
  | no_stroke
  | is_clipped(Id)
  | is_a_base(Id)
  | clipped_to_itself(Id)

Refusal is Shown {
  fn text(self) -> Text {
    match self {
      :no_such_layer(id) => "the stack has no layer {Int(id)}"
      :is_a_group(id) => "layer {Int(id)} is a group, which has no pixels of its own"
      :not_a_group(id) => "layer {Int(id)} isn't a group"
      :inside_itself(id) => "group {Int(id)} can't go inside itself"
      :no_mask(id) => "layer {Int(id)} has no mask"
      :already_masked(id) => "layer {Int(id)} already has a mask"
      :outside_canvas(area) => "{area} isn't within the canvas"
      :wrong_size(area) => "the pixels don't exactly fill {area}"
      :not_premultiplied(index) => "pixel {index} has a color above its alpha"
      :bad_point(index) => "point {index} has a position or a pressure that's out of range"
      :no_stroke => "there's no stroke to extend"
      :is_clipped(id) => "layer {Int(id)} is clipped, so nothing can be clipped to it"
      :is_a_base(id) => "layer {Int(id)} has clipped layers, so it can't be clipped"
      :clipped_to_itself(id) => "layer {Int(id)} can't be clipped to itself, or go inside what is"
    }
  }
}

// One line of a layer panel. `depth` is how many groups it's inside, and `base` is what it's
// clipped to.
pub data Entry {
  id: Id,
  depth: Size,
  is_group: Bool,
  has_mask: Bool,
  settings: Settings,
  base: Id? = none,
}

// A stroke on the pixels or the mask of the layer at some position.
type OpenStroke = on_pixels(Size, Stroke<4>) | on_mask(Size, Stroke<1>)

spec fn OpenStroke.is_on(self, layers: [Layer]) -> Bool {
  match self {
    :on_pixels(at, stroke) => layers.get(at)?.pixels is some(sheet) and stroke.can_restore(sheet)
    :on_mask(at, stroke) => layers.get(at)?.mask is some(sheet) and stroke.can_restore(sheet)
  }
}

// Whether the layers are `goal`, apart from what the stroke has painted.
spec fn OpenStroke.began_at(self, goal: [Layer], layers: [Layer]) -> Bool {
  match self {
    :on_pixels(at, stroke) => at < layers.size and are_same(goal, layers.with_item_at(at, Layer {
      ..layers[at],
      pixels: some(stroke.start),
    }))
    :on_mask(at, stroke) => at < layers.size
      and are_same(goal, layers.with_item_at(at, Layer { ..layers[at], mask: some(stroke.start) }))
  }
}

spec fn has_ids_below(layers: [Layer], limit: Int) -> Bool {
  every layer in layers { Int(layer.id) < limit }
}

// Each call that edits a stack, apart from `extend_stroke`, is one step of its history, even if it
// changed nothing.
pub type Stack {
  pub readonly canvas: Rect,
  layers: List<Layer>,
  composited: Picture,
  history: History,
  // The latest edit, if that was a stroke.
  open_stroke: OpenStroke? = none,
  next_id: Int,
}
  claim is_outline(@layers) and @history.can_redo_from(@layers)
  claim if @open_stroke is some(open) {
    open.is_on(@layers)
      and @history.redo_count() == 0
      and if @history.past().last() is some(goal) { open.began_at(goal, @layers) }
  } else {
    @history.can_undo_from(@layers)
  }

  // An id is never reused.
  claim has_ids_below(@layers, @next_id)
  claim every version in @history.past() { has_ids_below(version, @next_id) }
  claim every version in @history.future() { has_ids_below(version, @next_id) }
  claim every pub method { @next_id >= old @next_id }

  // An edit is one step of the history, which will go back to the layers as they were before it.
  claim every pub method except [undo, redo, extend_stroke, picture, refresh] {
    if succeeds {
      @history.keeps_latest_of((old @history).past() + [old @layers[..]])
        and @history.redo_count() == 0
    }
  }

  // The history's limits stay those that the caller chose.
  claim every pub method { @history.limit == old @history.limit }

  // A call that's refused changes nothing.
  claim every pub method {
    if fails { identical(self, old self) }
  }

// An empty stack, whose picture is transparent.
pub fn Stack.new(width: Side, height: Side, limit: HistoryLimit = HistoryLimit {}) -> Stack {
  claim result.history.limit == limit

  canvas = Rect { x: 0, y: 0, width, height }
  Stack { canvas, layers: [], composited: Picture(), history: History(limit), next_id: 1 }
}

// Lists the layers from the top down, with each group followed by its members. Clipped layers come
// before their base, at its depth.
pub fn Stack.entries(self) -> List<Entry> {
  @layers.map(layer => Entry {
    id: layer.id,
    depth: layer.depth,
    is_group: layer.is_group(),
    has_mask: layer.mask is not none,
    settings: layer.settings,
    base: layer.base,
  })
}

pub fn Stack.settings(self, id: Id) -> Settings fails Refusal {
  claim succeeds == has_id(@layers, id)

  @layers[@position(id)].settings
}

// A layer's own pixels, before its settings and its mask apply.
pub fn Stack.pixels(self, id: Id, area: Rect) -> List<u8> fails Refusal {
  claim succeeds == (has_pixels(@layers, id) and @canvas.contains(area))

  @check_within_canvas(area)
  @pixels_at(@position(id)).pixels(area)
}

pub fn Stack.mask(self, id: Id, area: Rect) -> List<u8> fails Refusal {
  claim succeeds == (has_mask(@layers, id) and @canvas.contains(area))

  @check_within_canvas(area)
  @mask_at(@position(id)).pixels(area)
}

// The composited picture. It's always up to date.
pub fn Stack.picture(edit self, area: Rect) -> List<u8> fails Refusal {
  claim succeeds == @canvas.contains(area)
  claim identical(self, Stack { ..old self, composited: @composited })

  @check_within_canvas(area)
  @composited.pixels(@layers, area)
}

// Recomposites what the edits since the last refresh have affected, and returns those areas for
// you to redraw. Each lies in one tile.
pub fn Stack.refresh(edit self) -> List<Rect> {
  claim identical(self, Stack { ..old self, composited: @composited })

  @composited.refresh(@layers).map(area => area.overlap(@canvas))
}

// Adds a transparent layer.
pub fn Stack.add_layer(edit self, take settings: Settings = Settings {}, place: Place = :top) -> Id
    fails Refusal {
  claim succeeds == has_place(old @layers, place)
  claim if succeeds {
    Int(result) == old @next_id
      and has_id(@layers, result)
      and are_same(all_but(@layers, result), old @layers)
  }

  claim if succeeds {
    base_of(@layers, result) == base_for(old @layers, place)
      and keeps_bases(old @layers, @layers, result)
  }

  @add(settings, some(Sheet {}), place)
}

// Adds an empty group. Its members blend only with each other, and the result blends with what's
// beneath by the group's own settings.
pub fn Stack.add_group(edit self, take settings: Settings = Settings {}, place: Place = :top) -> Id
    fails Refusal {
  claim succeeds == has_place(old @layers, place)
  claim if succeeds {
    Int(result) == old @next_id
      and has_id(@layers, result)
      and are_same(all_but(@layers, result), old @layers)
  }

  claim if succeeds {
    base_of(@layers, result) == base_for(old @layers, place)
      and keeps_bases(old @layers, @layers, result)
  }

  @add(settings, none, place)
}

// Moves a layer or a group, with its members and its clipped layers. It's clipped afterward only if
// the place is.
pub fn Stack.move(edit self, id: Id, place: Place) fails Refusal {
  claim succeeds
    == (has_id(old @layers, id)
      and has_place(old @layers, place)
      and not is_within(old @layers, place, id)
      and not (is_base(old @layers, id) and base_for(old @layers, place) is not none))
  claim if succeeds {
    has_id(@layers, id) and are_same(all_but(@layers, id), all_but(old @layers, id))
  }

  claim if succeeds {
    base_of(@layers, id) == base_for(old @layers, place) and keeps_bases(old @layers, @layers, id)
  }

  at = @position(id)
  (start, end, slot) = (start_of(@layers, at), end_of(@layers, at), @slot(place))
  proof branch_has_its_own(@layers, at, place)
  if place is :above(anchor) | :below(anchor) | :inside(anchor) | :clipped_to(anchor) {
    named = @position(anchor)
    if at < named < end or place == :inside(id) { fail Refusal.inside_itself(id) }
    if start <= named < at or place == :clipped_to(id) { fail Refusal.clipped_to_itself(id) }
  }

  if start < at and slot.base is not none { fail Refusal.is_a_base(id) }
  to = Slot { ..slot, at: if slot.at >= end { slot.at - (end - start) } else { slot.at } }
  spec before = @layers
  proof outline.gap_outlasts_cut(before, at, slot, to)
  @commit(:move(at, to))
  proof moves_one_branch(before, at, to, @layers)
}

// Removes a layer or a group, with its members and its clipped layers.
pub fn Stack.remove(edit self, id: Id) fails Refusal {
  claim succeeds == has_id(old @layers, id)
  claim if succeeds { are_same(@layers, all_but(old @layers, id)) }
  claim keeps_bases(old @layers, @layers, id)

  @commit(:remove(@position(id)))
}

// Changes any of a layer's settings in one edit.
pub fn Stack.set_settings(edit self, id: Id, take settings: Settings) fails Refusal {
  claim succeeds == has_id(old @layers, id)
  claim if succeeds {
    differ_by(old @layers, @layers, id, layer => Layer { ..layer, settings: old settings })
  }

  @commit(:settings(@position(id), settings))
}

pub fn Stack.set_visible(edit self, id: Id, is_visible: Bool) fails Refusal {
  claim succeeds == has_id(old @layers, id)
  claim if succeeds {
    differ_by(old @layers, @layers, id, layer => Layer {
      ..layer,
      settings: Settings { ..layer.settings, is_visible },
    })
  }

  @set_settings(id, Settings { ..@settings(id), is_visible })
}

pub fn Stack.set_opacity(edit self, id: Id, opacity: u8) fails Refusal {
  claim succeeds == has_id(old @layers, id)
  claim if succeeds {
    differ_by(old @layers, @layers, id, layer => Layer {
      ..layer,
      settings: Settings { ..layer.settings, opacity },
    })
  }

  @set_settings(id, Settings { ..@settings(id), opacity })
}

pub fn Stack.set_mode(edit self, id: Id, mode: Mode) fails Refusal {
  claim succeeds == has_id(old @layers, id)
  claim if succeeds {
    differ_by(old @layers, @layers, id, layer => Layer {
      ..layer,
      settings: Settings { ..layer.settings, mode },
    })
  }

  @set_settings(id, Settings { ..@settings(id), mode })
}

// Replaces an area of a layer's pixels. Any that fall outside the canvas are left out.
pub fn Stack.write(edit self, id: Id, area: Rect, rgba: [u8]) fails Refusal {
  claim succeeds
    == (has_pixels(old @layers, id)
      and rgba.size == area.width * area.height * 4
      and alpha.is_premultiplied(rgba))
  claim if succeeds {
    differ_on(old @layers, @layers, surface_of(old @layers, id, is_mask: false))
  }

  at = @position(id)
  if rgba.size != area.width * area.height * 4 { fail Refusal.wrong_size(area) }
  if find_overflow(rgba) is some(index) { fail Refusal.not_premultiplied(index) }

  @commit(:pixels(at, @pixels_at(at).draft_pixels(@canvas, area, rgba)))
}

// Gives a layer or a group a mask that starts at `level` everywhere.
pub fn Stack.add_mask(edit self, id: Id, level: u8 = 255) fails Refusal {
  claim succeeds == (has_id(old @layers, id) and not has_mask(old @layers, id))
  claim if succeeds {
    differ_by(old @layers, @layers, id, layer => Layer {
      ..layer,
      mask: Sheet<1> { background: level },
    })
  }

  at = @position(id)
  if @layers[at].mask is not none { fail Refusal.already_masked(id) }
  @commit(:mask(at, Sheet<1> { background: level }))
}

pub fn Stack.remove_mask(edit self, id: Id) fails Refusal {
  claim succeeds == has_mask(old @layers, id)
  claim if succeeds {
    differ_by(old @layers, @layers, id, layer => Layer { ..layer, mask: none })
  }

  at = @position(id)
  if @layers[at].mask is none { fail Refusal.no_mask(id) }
  @commit(:mask(at, none))
}

// Replaces an area of a mask. Any levels that fall outside the canvas are left out.
pub fn Stack.write_mask(edit self, id: Id, area: Rect, levels: [u8]) fails Refusal {
  claim succeeds == (has_mask(old @layers, id) and levels.size == area.width * area.height)
  claim if succeeds {
    differ_on(old @layers, @layers, surface_of(old @layers, id, is_mask: true))
  }

  at = @position(id)
  if levels.size != area.width * area.height { fail Refusal.wrong_size(area) }
  @commit(:mask_levels(at, @mask_at(at).draft_pixels(@canvas, area, levels)))
}

// Sets every pixel of an area to an ink.
pub fn Stack.fill(edit self, id: Id, area: Rect, ink: Ink) fails Refusal {
  claim succeeds == takes_ink(old @layers, id, ink)
  claim if succeeds {
    differ_on(old @layers, @layers, surface_of(old @layers, id, is_mask: ink is :mask(_)))
  }

  (at, inside) = (@position(id), area.overlap(@canvas))
  @commit(match channels_of(ink) {
    :pixel(rgba) => :pixels(at, @pixels_at(at).draft_fill(inside, rgba))
    :level(level) => :mask_levels(at, @mask_at(at).draft_fill(inside, level))
  })
}

// Inverts the colors of an area of a layer, and keeps their alpha. They're premultiplied, so each
// becomes its alpha minus what it was, which is 255 minus it if the pixel is opaque.
pub fn Stack.invert(edit self, id: Id, area: Rect) fails Refusal {
  claim succeeds == has_pixels(old @layers, id)
  claim if succeeds {
    differ_on(old @layers, @layers, surface_of(old @layers, id, is_mask: false))
      and is_inverted(old @layers, @layers, id, area.overlap(@canvas))
  }

  at = @position(id)
  @commit(:pixels(at, draft_inversion(@pixels_at(at), area.overlap(@canvas))))
}

// Draws straight lines through the points, which may be outside the canvas. One point makes a dot,
// and pressing harder on the same spot makes it larger.
pub fn Stack.stroke(edit self, id: Id, brush: Brush, points: [Point]) fails Refusal {
  claim succeeds
    == (takes_ink(old @layers, id, brush.ink) and points.all(point => point.is_valid()))
  claim if succeeds {
    surface = surface_of(old @layers, id, is_mask: brush.ink is :mask(_))
    differ_on(old @layers, @layers, surface) and @is_stroking(surface)
  }

  at = @position(id)
  check_points(points)
  open: OpenStroke = match channels_of(brush.ink) {
    :pixel(rgba) => :on_pixels(at, Stroke<4>(brush, rgba, @pixels_at(at)))
    :level(level) => :on_mask(at, Stroke<1>(brush, level, @mask_at(at)))
  }

  // This holds the stroke's place in the history until it ends.
  @commit(if brush.ink is :mask(_) { :mask_levels(at, []) } else { :pixels(at, []) })
  @open_stroke = open
  @draw(points)
}

// Carries on the latest stroke as the pen moves, in the same step of the history. The result is
// the same as if `stroke` had been given all the points. Any other edit, undo or redo ends a
// stroke.
pub fn Stack.extend_stroke(edit self, points: [Point]) fails Refusal {
  claim succeeds == (old @open_stroke is not none and points.all(point => point.is_valid()))
  claim if succeeds { @history.keeps_latest_of((old @history).past()) }
  claim if succeeds {
    old @open_stroke is some(was)
      and differ_on(old @layers, @layers, was.surface())
      and @is_stroking(was.surface())
  }

  check_points(points)
  if @open_stroke is none { fail Refusal.no_stroke }
  @draw(points)
}

// Takes back the latest edit. Returns false if there's none left.
pub fn Stack.undo(edit self) -> Bool {
  spec past = (old @history).past()

  claim result == (past.size > 0)
  claim if result {
    are_same(@layers, past[past.size - 1])
      and identical(@history.past(), past[..past.size - 1])
      and identical(@history.future(), (old @history).future() + [old @layers[..]])
  } else {
    identical(self, old self)
  }

  if @history.undo_count() == 0 { return false }
  @end_stroke()
  @history.undo(edit @layers, edit @composited)
}

// Makes the edit that was last undone. Returns false if there's none, as after a new edit.
pub fn Stack.redo(edit self) -> Bool {
  spec future = (old @history).future()

  claim result == (future.size > 0)
  claim if result {
    are_same(@layers, future[future.size - 1])
      and identical(@history.future(), future[..future.size - 1])
      and identical(@history.past(), (old @history).past() + [old @layers[..]])
  } else {
    identical(self, old self)
  }

  if @history.redo_count() == 0 { return false }
  @history.redo(edit @layers, edit @composited)
}

pub fn Stack.undo_count(self) -> Size {
  claim result == @history.past().size

  @history.undo_count()
}

pub fn Stack.redo_count(self) -> Size {
  claim result == @history.future().size

  @history.redo_count()
}

// Converts pixels with straight alpha, as most image files have, to what `write` takes.
pub fn premultiply(edit rgba: [u8]) {
  require rgba.size % 4 == 0

  alpha.premultiply(edit rgba)
}

// Converts pixels to straight alpha, for saving. `premultiply` gives the same pixels back.
pub fn unpremultiply(edit rgba: [u8]) fails Refusal {
  require rgba.size % 4 == 0

  if find_overflow(rgba) is some(index) { fail Refusal.not_premultiplied(index) }
  alpha.unpremultiply(edit rgba)
}

fn Stack.add(edit self, take settings: Settings, take pixels: Sheet<4>?, place: Place) -> Id {
  claim if succeeds { Int(result) == old @next_id < @next_id }
  claim succeeds == has_place(old @layers, place)
  claim if succeeds {
    has_id(@layers, result) and are_same(all_but(@layers, result), old @layers)
  }

  claim if succeeds {
    base_of(@layers, result) == base_for(old @layers, place)
      and keeps_bases(old @layers, @layers, result)
  }

  slot = @slot(place)
  id = Id(@next_id)
  @next_id += 1
  branch: List<Layer> = [Layer { id, settings, pixels }]
  spec (before, added) = (@layers, branch)
  @commit(:insert(slot, branch))
  proof pastes_one_branch(@layers, before, slot, added)
  id
}

fn Stack.commit(edit self, take change: Change) {
  proved require change.fits(@layers)
  proved require if change is :insert(_, branch) { has_ids_below(branch, @next_id) }
  claim (old change).leads(old @layers, @layers) and @open_stroke is none
  claim @history.keeps_latest_of((old @history).past() + [old @layers[..]])
    and @history.redo_count() == 0

  @end_stroke()
  before: Version = proof_only(@layers)
  @history.record(apply(change, edit @layers, edit @composited), before)
}

// Carries on the open stroke. An edit that took away its layer or mask would have ended it. A
// stroke paints in place and not through `apply`, so this notes and marks the edit as that would.
fn Stack.draw(edit self, points: [Point]) {
  proved require points.all(point => point.is_valid())
  claim @history.keeps_latest_of((old @history).past()) and @history.redo_count() == 0
  claim old @open_stroke is some(was)
    and differ_on(old @layers, @layers, was.surface())
    and @is_stroking(was.surface())

  edit open = @open_stroke else panic("there's no stroke")
  match edit open {
    :on_pixels(at, stroke) => {
      edit pixels = @layers[at].pixels else panic("the stroke's layer is gone")
      changed = stroke.draw(edit pixels, @canvas, points)
      @composited.spans.note_edit(at)
      mark(@layers, at, :pixels(changed), edit @composited)
      @history.resize_latest(stroke.bytes)
    }
    :on_mask(at, stroke) => {
      edit levels = @layers[at].mask else panic("the stroke's mask is gone")
      changed = stroke.draw(edit levels, @canvas, points)
      @composited.spans.note_edit(at)
      mark(@layers, at, :mask_levels(changed), edit @composited)
      @history.resize_latest(stroke.bytes)
    }
  }
}

fn Stack.end_stroke(edit self) {
  claim @open_stroke is none
  claim identical(@history.past(), (old @history).past())
    and identical(@history.future(), (old @history).future())

  open = @open_stroke.take() else return
  inverse: Change = match take open {
    :on_pixels(at, stroke) =>
      :pixels(at, stroke.finish(proof_only(@layers[at].pixels else Sheet {})))
    :on_mask(at, stroke) =>
      :mask_levels(at, stroke.finish(proof_only(@layers[at].mask else Sheet {})))
  }

  @history.replace_latest(inverse, proof_only(@layers))
}

fn check_points(points: [Point]) {
  if points.find_where(point => not point.is_valid()) is some(index) {
    fail Refusal.bad_point(index)
  }
}

fn Stack.position(self, id: Id) -> Size {
  @layers.find_where(layer => layer.id == id) else fail Refusal.no_such_layer(id)
}

fn Stack.slot(self, place: Place) -> Slot {
  claim succeeds == has_place(@layers, place)
  claim if succeeds {
    outline.is_gap(@layers, result) and result.base == base_for(@layers, place)
  }

  // The slot only depends on a layer's branch if the place names part of that.
  claim if succeeds {
    every at in 0..@layers.size {
      names_branch(@layers, place, at) or outline.is_clear_of(@layers, result, at)
    }
  }

  proof if anchor_of(@layers, place) is some(named) { outline.gaps_beside(@layers, named) }
  proof outline.each_sits_on_base(@layers)
  match place {
    :top => Slot { at: 0, depth: 0 }
    :bottom => Slot { at: @layers.size, depth: 0 }
    :above(id) => slot_of(@layers, @position(id))
    :below(id) => {
      at = @position(id)
      Slot { at: end_of(@layers, at), depth: @layers[at].depth, base: @layers[at].base }
    }
    :inside(id) => {
      at = @position(id)
      if not @layers[at].is_group() { fail Refusal.not_a_group(id) }
      Slot { at: at + 1, depth: @layers[at].depth + 1 }
    }
    :clipped_to(id) => {
      at = @position(id)
      if @layers[at].base is not none { fail Refusal.is_clipped(id) }
      Slot { ..slot_of(@layers, at), base: id }
    }
  }
}

fn Stack.pixels_at(self, at: Size) -> read Sheet<4> {
  @layers[at].pixels else fail Refusal.is_a_group(@layers[at].id)
}

fn Stack.mask_at(self, at: Size) -> read Sheet<1> {
  @layers[at].mask else fail Refusal.no_mask(@layers[at].id)
}

fn Stack.check_within_canvas(self, area: Rect) {
  if not @canvas.contains(area) { fail Refusal.outside_canvas(area) }
}
