# Notes

## Open questions about the spec
None.

## Rules that must always hold
1. The picture I see is never stale. After any edits it is identical to one composited from scratch,
   a pixel at a time, by the plain version.
2. Undo brings back exactly the pixels and the arrangement that I had, and redo exactly what I undid.
3. A hidden or fully transparent layer never changes my picture.
4. An edit that is refused changes nothing, and costs me no undo or redo.
5. Only the tiles that an edit affects are recomposited, and I'm told of every pixel that changed.
6. Colors never overflow: no channel of a pixel is ever more than its alpha.
7. Any part of the picture that I read is just that part of the whole picture.
8. A tap on one spot makes a dot as large as my hardest press, to within a quarter of a pixel.
9. A pen that rests on one spot, and presses no harder than it has since it stopped there, adds no
   ink.
10. Clipped layers never show outside their base or thicken its edge: the picture's alpha is exactly
    what it would be without them.
11. Arranging one layer never changes what another is clipped to.
12. Inverting the same area twice gives back exactly the pixels that I had.
13. Inverting changes nothing outside its area, and no other layer or mask.
14. A program that uses the package can be released, whichever calls it makes.
15. A tap on one spot leaves the dot of its largest dab alone, to within one level, however often
    the pen reports.
16. A thin line's weight doesn't depend on where it falls between pixels.

## Other rules
- Callers are Stet programs, so nothing is exported to other languages.
- A layer or a group is "fully transparent" if it has an opacity of 0, no paint, or a mask that
  hides everything.
- An edit affects a tile even where it's covered by opaque paint or masked out, so `refresh` may
  return a tile that looks the same.
- Every edit that isn't refused is one step of the history and ends the redos, even if it changed
  nothing. `extend_stroke` joins its stroke's step, and is refused once another edit or an undo has
  come between.
- The latest edit can always be undone, however large, unless the limit is 0 steps. The limit on
  bytes counts the tiles kept for undo, and not those kept for redo.
- An edit counts for each tile that it changes or removes, unless that tile was blank. A mask's
  tile is blank if it's all the level that the mask started at.
- Strokes, fills, writes and inversions may hang over the canvas's edge, and are cut to it. A read
  may not.
- A pen point may be up to 2^21 pixels from the origin, and its pressure is from 0 to 1.
- A hidden layer can be drawn on.
- Inverting turns each of a pixel's colors into its alpha minus that color, and keeps the alpha. It
  changes only the layer's own pixels, even if it's hidden or clipped, and whatever its mask and its
  settings. A group is refused.
- An inversion counts for the same bytes, and recomposites the same tiles, as a write of its result.
  So a tile that's blank, or whose colors are all just half of their alpha, counts for nothing.
- A stroke never covers more than its brush's opacity, however often it crosses itself. The dabs on
  the way to a pen point are at least a quarter of a pixel apart.
- After those, the point gets a dab of its own if its radius is at least the latest dab's, plus the
  distance between their centers, plus a quarter of a pixel. All are compared in sixteenths of a
  pixel. The next is spaced from it, by its radius. It raises a pixel's coverage only to what it
  would give alone, and never lowers it. The spaced dabs build up.
- A dab with no pressure leaves no mark, but still counts as the latest, at its place and with a
  radius of 0.
- A dab is thin if its radius is under 3 before any rounding. Its place and radius are then drawn to
  a 256th of a pixel, and it reaches at least a pixel and a half from its center.
- One pass of thin dabs builds up no further than the line's width allows. A stroke that comes back
  over itself builds on that, up to its opacity.
- A hard line is pale if its radius is under 0.69, and with no hardness it has half of that ink. Any
  radius above 0 and under 0.07 is drawn as 0.07, so that the line is unbroken and even.
- Changing a layer's look, place or whole mask recomposites wherever it has paint, even if that's
  covered or masked out, but not where it's clipped away. Renaming it recomposites nothing.
- An area from `refresh` is as wide as its tile, and runs from the first row that was affected to
  the last. The areas come in no particular order.
- Moving a layer above or below itself leaves it as it is, clipped or not.
- A layer's clipped layers sit directly above it, in the same group. "Clipped to" a base is the top
  of them, and above or below one of them is clipped to the same base. Above a base is above them
  all, and isn't clipped. Nor is below a base.
- A base takes its clipped layers along when it's moved or removed. Removing it counts their tiles
  toward the step's bytes. A move changes no tile, and so counts for none.
- There are no chains: nothing is clipped to a clipped layer, and a base that has clipped layers
  can't go where it would be clipped. A clipped group's members may be clipped to each other.
- A move is refused if its place names something that would go along with it, or clips the layer to
  itself.
- Clipped layers blend onto their base's own pixels, or a group's composite, from the bottom up. The
  result blends with what's beneath by the base's mode, opacity and mask. The part of a clipped
  layer that lies over transparency is left out of the blend, but the layer keeps those pixels.
  None of its unblended color is mixed in where the base is partly transparent.
- An edit to a clipped layer, or to a member of a clipped group, recomposites no tile where the base
  has no paint, and none while the base is hidden or has an opacity of 0. A group has paint wherever
  a member has, but its hidden and its clipped members can't show there, and don't count.
- An id is never reused, and undo and redo bring a layer back under the same id.
- Rounding is to the nearest, in this order: opacity times mask, the layer's pixel times that, and
  then the blend. tests/plain_pixel.stet is the definition.
