import random
import ./sheet { patch_bytes }
import ../tests/plain_brush

const canvas = Rect { x: 0, y: 0, width: 80, height: 70 }

fn drawn(brush: Brush, points: [Point], area: Rect = canvas) -> List<u8> {
  var sheet = Sheet<1> {}, stroke = Stroke<1>(brush, [255], sheet)
  _ = stroke.draw(edit sheet, area, points)
  sheet.pixels(area)
}

test "a hard dab is a solid disk of its radius" {
  radius = each(2.0, 5.5, 20.0)
  levels = drawn(Brush { ink: :mask(255), radius }, [Point { x: 58.0, y: 48.25 }])
  for index, level in levels {
    (dx, dy) = (F64(index % 80) + 0.5 - 58.0, F64(index / 80) + 0.5 - 48.25)
    distance = (dx * dx + dy * dy).sqrt()
    if distance <= radius - 0.5 { expect level == 255 }
    if distance >= radius + 0.5 { expect level == 0 }
  }
}

test "a stroke never passes its opacity, and a faint flow builds up to it" {
  scrub = List.filled_by(400, i => Point { x: 30.0 + F64(i % 2), y: 30.0 })
  brush = Brush { ink: :mask(255), radius: 4.0, opacity: 200, flow: 1, spacing: 0.0 }
  expect drawn(brush, scrub[..1]).max() == 1
  expect drawn(brush, scrub + scrub).max() == 200
}

test "vectors draw as the plain version does, in one call or several" (seed: u32) {
  var rng = random.new(seed)
  radius = rng.choice([0.02, 0.4, 3.0, 17.3, 60.0, 4095.0]) else panic("the list isn't empty")
  levels = rng.bytes(4)
  brush = Brush {
    ink: :mask(levels[0]),
    radius,
    hardness: if rng.chance(0.3) { 255 } else { levels[1] },
    opacity: if rng.chance(0.3) { 255 } else { levels[2] },
    flow: if rng.chance(0.3) { 255 } else { levels[3] },
    spacing: 0.2 + rng.float(),
  }

  // The points stray as far as the brush can reach from.
  points = List.filled_by(3, _ => {
    (x, y) = (rng.float() * (80.0 + 2.0 * radius), rng.float() * (70.0 + 2.0 * radius))
    Point { x: x - radius, y: y - radius, pressure: min(1.0, 2.0 * rng.float()) }
  })

  var sheet = Sheet<1> { background: 90 }, stroke = Stroke<1>(brush, [levels[0]], sheet)
  for part in points.chunks(rng.between(1, 3)) { _ = stroke.draw(edit sheet, canvas, part) }

  var expected = List.filled(80 * 70, u8(90))
  plain_brush.draw(edit expected, canvas, brush, points)
  expect sheet.pixels(canvas) == expected
  expect sheet.pixels(Rect { x: 80, y: 0, width: 48, height: 128 }).all(level => level == 90)
  expect sheet.pixels(Rect { x: 0, y: 70, width: 128, height: 58 }).all(level => level == 90)
}

test "a stroke's undo holds just the blocks that it changed, and brings back a dropped tile" {
  var sheet = Sheet<4> {}
  _ = sheet.exchange(sheet.draft_fill(Rect { x: 40, y: 0, width: 30, height: 12 }, [1, 2, 3, 255]))
  before = sheet.pixels(canvas)
  var stroke = Stroke<4>(Brush { ink: :eraser, radius: 14.0 }, [0, 0, 0, 0], sheet)
  for y in [0.0, 12.0] { _ = stroke.draw(edit sheet, canvas, [Point { x: 70.0, y }]) }
  expect sheet.tiles.size == 1
  bytes = stroke.bytes
  undo = stroke.finish(proof_only(sheet))
  expect patch_bytes(undo) == bytes
  expect undo.map(replacement => replacement.tile?.painted else 0) == [0x888, 0x111]
  _ = sheet.exchange(undo)
  expect sheet.pixels(canvas) == before
}

test "each dab of a long line is laid down once, and reported" {
  count = each(most_dabs - 1, most_dabs, most_dabs + 1, 3 * most_dabs + 7)
  area = Rect { x: 0, y: 0, width: count, height: 1 }
  brush = Brush { ink: :mask(255), radius: 0.5, flow: 100, spacing: 2.0 }
  var sheet = Sheet<1> {}, stroke = Stroke<1>(brush, [255], sheet)
  line = [Point { x: 0.5, y: 0.5 }, Point { x: F64(count), y: 0.5 }]
  damage = stroke.draw(edit sheet, area, line)

  // Each pixel gets 73 from its own dab, and 7 from the edge of the one before.
  expect sheet.pixels(area) == List.filled_by(count, x => if x == 0 { u8(73) } else { u8(80) })
  expect Set.of(damage.map(part => part.cell)) == Set.of(geometry.cells_in(area))
}

test "a long press loses no dab between batches" {
  count = each(most_dabs - 1, most_dabs, most_dabs + 1, 2 * most_dabs + 7)
  area = Rect { x: 0, y: 0, width: 150, height: 1 }
  brush = Brush { ink: :mask(255), radius: 256.0, flow: u8(each(2, 200)) }
  press = List.filled_by(count, i => Point { x: 0.5, y: 0.5, pressure: F64(i + 1) / 1024.0 })
  var expected = List.filled(area.width, u8(0))
  plain_brush.draw(edit expected, area, brush, press)
  expect drawn(brush, press, area) == expected
}

test "a tile is kept just as long as some pixel differs from the background" {
  background = u8(each(0..256))
  var sheet = Sheet<1> { background }
  for x in [0, 63, 64] {
    _ = sheet.exchange(sheet.draft_fill(Rect { x, y: x, width: 1, height: 1 }, [background ^ 1]))
  }

  var stroke = Stroke<1>(Brush { ink: :mask(background), radius: 2.0 }, [background], sheet)
  _ = stroke.draw(edit sheet, canvas, [Point { x: 0.5, y: 0.5 }])
  expect sheet.tiles.size == 2
  _ = stroke.draw(edit sheet, canvas, [Point { x: 66.0, y: 66.0 }])
  expect sheet.tiles.is_empty()
}
