// Times an artist's sitting: loading a painting, working on it with the screen kept up to date, and
// saving it. Pass the number of sittings, or leave it out for three.

import crc
import layers { Brush, Entry, Id, Ink, Mode, Place, Point, Rect, Settings, Stack }
import random { Rng }
import ./painting { height, layer_count, width }

table Activity | title: Str {
  load         | "loading"
  small_brush  | "small brushes"
  large_brush  | "large brushes"
  history      | "undo and redo"
  slider       | "opacity sliders"
  arrange      | "hide, show, reorder"
  fill         | "fills"
  save         | "saving"
}

// What the artist does between strokes.
type Errand = undo | undo_and_redo | slider | arrange | fill

type Sitting {
  rng: Rng,
  stack: Stack,
  screen: List<u8>,
  // The time in each activity. Making up the files' pixels and checking the saved ones isn't in it.
  times: List<Duration>,
  // Of everything that was saved, and of the areas that were redrawn, to compare builds by.
  checksum: u32 = 0,
  redrawn: Int = 0,
}

// Makes an edit, and redraws what it changed.
fn Sitting.perform(edit self, activity: Activity, change: fn(edit Stack) fails layers.Refusal) {
  start = Clock.monotonic()
  change(edit @stack)
  for area in @stack.refresh() {
    (rgba, row_bytes) = (@stack.picture(area), 4 * area.width)
    for row in 0..area.height {
      at = 4 * ((area.y + row) * width + area.x)
      @screen[at..at + row_bytes].copy_from(rgba[row * row_bytes..(row + 1) * row_bytes])
    }

    @redrawn += area.x + area.y + rgba.size
  }

  @times[Int(activity)] += Clock.monotonic() - start
}

// The layers are arranged as those of the generated painting are.
fn Sitting.load(edit self) {
  var place = Place.top
  @load_layer(Settings { name: "paper" }, place, paper(edit @rng))
  for number in 0..layer_count {
    if number % 10 == 0 { place = :top }
    if number % 10 == 5 {
      place = :inside(@stack.add_group(Settings { name: "group", opacity: 230 }))
    }

    // This stands in for decoding the layer from a file.
    var file = Stack(width, height)
    original = file.add_layer()
    painting.paint_band(edit file, original, edit @rng)
    settings = painting.settings_for(number, edit @rng)
    id = @load_layer(settings, place, file.pixels(original, file.canvas))
    if number % 5 == 2 {
      painting.mask_in_patches(edit file, original, edit @rng)
      @load_mask(id, file.mask(original, file.canvas))
    }
  }

  @perform(:load, _ => {})
}

fn paper(edit rng: Rng) -> List<u8> {
  grain = List.filled_by(4099, _ => u8(rng.below(8)))
  var rgba = List.filled(4 * width * height, u8(255))
  for pixel in 0..width * height {
    for channel in 0..3 { rgba[4 * pixel + channel] = 240 - grain[pixel % grain.size] }
  }

  rgba
}

fn Sitting.load_layer(edit self, settings: Settings, place: Place, rgba: [u8]) -> ignorable Id {
  start = Clock.monotonic()
  id = @stack.add_layer(settings, place)
  @stack.write(id, @stack.canvas, rgba)
  @times[Int(Activity.load)] += Clock.monotonic() - start
  id
}

fn Sitting.load_mask(edit self, id: Id, levels: [u8]) {
  start = Clock.monotonic()
  @stack.add_mask(id)
  @stack.write_mask(id, @stack.canvas, levels)
  @times[Int(Activity.load)] += Clock.monotonic() - start
}

fn Sitting.work(edit self) {
  var errands = List.filled(600, List<Errand>())
  for (errand, count) in [
    (Errand.undo, 200),
    (Errand.undo_and_redo, 100),
    (Errand.slider, 10),
    (Errand.arrange, 40),
    (Errand.fill, 5),
  ] {
    for _ in 0..count { errands[@rng.below(errands.size)].push(errand) }
  }

  var layer = @any_layer()
  for after_stroke in errands {
    if @rng.chance(0.05) { layer = @any_layer() }
    @stroke(layer)
    for errand in after_stroke { @run(errand) }
  }
}

// Any layer but the paper.
fn Sitting.any_layer(edit self) -> Entry {
  entries = @stack.entries().filter(entry => not entry.is_group and entry.settings.name != "paper")
  entries[@rng.below(entries.size)]
}

fn Sitting.stroke(edit self, layer: Entry) {
  ink: Ink = if layer.has_mask and @rng.chance(0.5) {
    :mask(u8(@rng.below(256)))
  } else if @rng.chance(0.15) {
    :eraser
  } else {
    painting.any_color(edit @rng)
  }

  (activity, brush) = if @rng.chance(0.1) {
    (
      Activity.large_brush,
      Brush { ink, radius: 100.0 + 200.0 * @rng.float(), hardness: 0, flow: 90 },
    )
  } else {
    hardness = u8(@rng.between(100, 255))
    (Activity.small_brush, Brush { ink, radius: 2.0 + 58.0 * @rng.float(), hardness })
  }

  var point = painting.any_point(edit @rng), heading = 6.3 * @rng.float()
  @perform(activity, stack => stack.stroke(layer.id, brush, [point]))
  for _ in 0..@rng.between(30, 100) {
    heading += 0.3 * (@rng.float() - 0.5)
    distance = 3.0 + 12.0 * @rng.float()
    point = Point {
      x: point.x + distance * heading.cos(),
      y: point.y + distance * heading.sin(),
      pressure: (point.pressure + 0.1 * (@rng.float() - 0.5)).clamp(0.5, 1.0),
    }

    @perform(activity, stack => stack.extend_stroke([point]))
  }
}

fn Sitting.run(edit self, errand: Errand) {
  match errand {
    :undo => @perform(:history, stack => { _ = stack.undo() })
    :undo_and_redo => {
      @perform(:history, stack => { _ = stack.undo() })
      @perform(:history, stack => { _ = stack.redo() })
    }
    :slider => {
      id = @any_layer().id
      for step in 0..30 {
        @perform(:slider, stack => stack.set_opacity(id, u8(250 - 4 * step)))
      }
    }
    :arrange => {
      (layer, neighbor) = (@any_layer(), @any_layer())
      hidden = @stack.entries().filter(entry => not entry.settings.is_visible)
      if @rng.chance(0.33) {
        @perform(:arrange, stack => stack.move(layer.id, :above(neighbor.id)))
      } else if hidden.first() is some(entry) {
        @perform(:arrange, stack => stack.set_visible(entry.id, true))
      } else {
        @perform(:arrange, stack => stack.set_visible(layer.id, false))
      }
    }
    :fill => {
      (id, ink) = (@any_layer().id, painting.any_color(edit @rng))
      @perform(:fill, stack => stack.fill(id, stack.canvas, ink))
    }
  }
}

fn Sitting.save(edit self) {
  for entry in @stack.entries() {
    if not entry.is_group { @save_image(stack => stack.pixels(entry.id, stack.canvas)) }
    if entry.has_mask { @save_image(stack => stack.mask(entry.id, stack.canvas)) }
  }

  @save_image(stack => stack.picture(stack.canvas))
  if @stack.picture(@stack.canvas) != @screen { panic("the screen missed a change") }
}

fn Sitting.save_image(edit self, read_out: fn(edit Stack) -> List<u8> fails layers.Refusal) {
  start = Clock.monotonic()
  bytes = read_out(edit @stack)
  @times[Int(Activity.save)] += Clock.monotonic() - start
  @checksum = crc.crc32(@checksum, bytes)
}

fn main() {
  count = Env.args().first()?.to_int() else 3
  var times = List.filled(Activity.all.size, 0s)
  for seed in 1..=count {
    var sitting = Sitting {
      rng: random.new(seed),
      stack: Stack(width, height),
      screen: List.filled(4 * width * height, u8(0)),
      times,
    }

    sitting.load()
    sitting.work()
    sitting.save()
    Console.print(
      "sitting {seed}: {sitting.checksum} {sitting.redrawn} {sitting.stack.undo_count()}"
    )
    times = sitting.times
  }

  var total = 0s
  for activity in Activity.all {
    Console.print("{activity.title.pad_end(20)}{(times[Int(activity)] / count).ms()} ms")
    total += times[Int(activity)]
  }

  Console.print("a sitting           {(total / count).ms()} ms")
}
