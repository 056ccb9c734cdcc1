# Notes

## Open questions about the spec
None.

## Rules that must always hold
1. The picture I see is never stale. After any edits it is identical to one composited from scratch,
   a pixel at a time, by the plain version.
2. Undo brings back exactly the pixels and the arrangement that I had, and redo exactly what I undid.
3. A hidden or fully transparent layer never changes my picture.
4. An edit that is refused changes nothing, and costs me no undo or redo.
5. Only the tiles that an edit affects are recomposited, and I'm told of every pixel that changed.
6. Colors never overflow: no channel of a pixel is ever more than its alpha.
7. Any part of the picture that I read is just that part of the whole picture.
8. A tap on one spot makes a dot as large as my hardest press, to within a quarter of a pixel.
9. A pen that rests on one spot, and presses no harder than it has since it stopped there, adds no
   ink.

## Other rules
- Callers are Stet programs, so nothing is exported to other languages.
- A layer or a group is "fully transparent" if it has an opacity of 0, no paint, or a mask that
  hides everything.
- An edit affects a tile even where it's covered by opaque paint or masked out, so `refresh` may
  return a tile that looks the same.
- Every edit that isn't refused is one step of the history and ends the redos, even if it changed
  nothing. `extend_stroke` joins its stroke's step, and is refused once another edit or an undo has
  come between.
- The latest edit can always be undone, however large, unless the limit is 0 steps. The limit on
  bytes counts the tiles kept for undo, and not those kept for redo.
- An edit counts for each tile that it changes or removes, unless that tile was blank. A mask's
  tile is blank if it's all the level that the mask started at.
- Strokes, fills and writes may hang over the canvas's edge, and are cut to it. A read may not.
- A pen point may be up to 2^21 pixels from the origin, and its pressure is from 0 to 1.
- A hidden layer can be drawn on.
- A stroke never covers more than its brush's opacity, however often it crosses itself. The dabs on
  the way to a pen point are at least a quarter of a pixel apart.
- After those, the point gets a dab of its own if its radius is at least the latest dab's, plus the
  distance between their centers, plus a quarter of a pixel. All are compared in sixteenths of a
  pixel. It's an ordinary dab, and the next is spaced from it, by its radius.
- A dab that's too small to show still counts as the latest, at its place and with a radius of 0.
- Changing a layer's look, place or whole mask recomposites wherever it has paint, even if that's
  covered or masked out. Renaming it recomposites nothing.
- An area from `refresh` is as wide as its tile, and runs from the first row that was affected to
  the last. The areas come in no particular order.
- Moving a layer above or below itself leaves it where it is.
- An id is never reused, and undo and redo bring a layer back under the same id.
- Rounding is to the nearest, in this order: opacity times mask, the layer's pixel times that, and
  then the blend. tests/plain_pixel.stet is the definition.
