const canvas = Rect { x: 0, y: 0, width: 150, height: 100 }

fn Sheet.set<n>(edit self, area: Rect, pixel: [u8]) -> Patch<n> {
  require pixel.size == n, pixel.all(level => level <= pixel[n - 1])

  @exchange(@draft_pixels(canvas, area, pixel.repeat(area.width * area.height)))
}

test "pixels that cross tiles read back, and the rest is background" {
  var sheet = Sheet<1> { background: 7 }
  patch = sheet.draft_pixels(canvas, Rect { x: 63, y: 63, width: 2, height: 2 }, [1, 2, 3, 4])
  _ = sheet.exchange(patch)
  expect sheet.tiles.size == 4
  expect sheet.pixels(Rect { x: 62, y: 63, width: 4, height: 2 }) == [7, 1, 2, 7, 7, 3, 4, 7]
}

test "pixels that hang over the canvas's edge are left out" {
  var sheet = Sheet<1> {}
  patch = sheet.draft_pixels(canvas, Rect { x: -1, y: 99, width: 2, height: 2 }, [1, 2, 3, 4])
  _ = sheet.exchange(patch)
  expect sheet.pixels(Rect { x: 0, y: 99, width: 2, height: 2 }) == [2, 0, 0, 0]
}

test "the patch that an exchange returns undoes it" {
  var sheet = Sheet<4> {}
  _ = sheet.set(Rect { x: 10, y: 10, width: 20, height: 20 }, [1, 2, 3, 4])
  before = sheet.pixels(canvas)
  patch = sheet.set(Rect { x: 20, y: 20, width: 100, height: 60 }, [5, 6, 7, 8])
  expect sheet.pixels(Rect { x: 119, y: 79, width: 2, height: 1 }) == [5, 6, 7, 8, 0, 0, 0, 0]
  _ = sheet.exchange(patch)
  expect sheet.pixels(canvas) == before and sheet.tiles.size == 1
}

test "a patch has only what changes, and a tile knows where it's painted and opaque" {
  var sheet = Sheet<4> {}
  _ = sheet.set(Rect { x: 0, y: 0, width: 64, height: 2 }, [9, 9, 9, 255])
  patch = sheet.set(Rect { x: 0, y: 1, width: 63, height: 2 }, [9, 9, 9, 255])
  expect patch.map(replacement => replacement.damage.rows) == [0b100]
  tile = sheet.tiles[Cell { x: 0, y: 0 }]
  expect tile.rows == 0b111 and tile.painted == 0b1111 and tile.opaque == 0
  more = sheet.set(Rect { x: 0, y: 0, width: 40, height: 5 }, [9, 9, 9, 255])
  expect more.map(replacement => replacement.damage.blocks) == [0b0111_0111]
  expect sheet.tiles[Cell { x: 0, y: 0 }].opaque == 0b0011
}

test "a tile that's cleared is dropped" {
  background = u8(each(0..256))
  var sheet = Sheet<1> { background }
  _ = sheet.set(canvas, [background ^ 1])
  expect sheet.tiles.size == 6
  _ = sheet.set(canvas, [background])
  expect sheet.tiles.is_empty()
}
