# Notes

## Open questions about the spec
None.

## Rules that must always hold
1. The picture I see is never stale. After any edits it is identical to one composited from scratch,
   a pixel at a time, by the plain version, and any part that I read is just that part of it.
2. Undo brings back exactly the pixels and the arrangement that I had, and redo exactly what I
   undid.
3. A hidden or fully transparent layer never changes my picture.
4. An edit that is refused changes nothing, and costs me no undo or redo.
5. Only the tiles that an edit affects are recomposited, and I'm told of every pixel that changed.
6. Colors never overflow: no channel of a pixel is ever more than its alpha.
7. A tap on one spot leaves the dot of its largest dab alone, to within one level, however often the
   pen reports. That dot is as large as my hardest press, to within a quarter of a pixel.
8. A pen that rests on one spot, and presses no harder than it has since it stopped there, adds no
   ink.
9. A thin line's weight doesn't depend on where it falls between pixels.
10. Clipped layers never show outside their base or thicken its edge: the picture's alpha is exactly
    what it would be without them.
11. Arranging one layer never changes what another is clipped to.
12. Inverting changes nothing but its own area of its own layer's pixels, and doing it twice gives
    back exactly the pixels that I had.
13. A program that uses the package can be released, whichever calls it makes.

## Other rules

### Layers
- A layer or a group is "fully transparent" if it has an opacity of 0, no paint, or a mask that
  hides everything.
- A layer's pixels can be drawn on or inverted even if it's hidden, masked or clipped away.
- Strokes, fills, writes and inversions may hang over the canvas's edge, and are cut to it. A read
  may not.
- Undo and redo bring a layer back under the same id, and no other layer ever gets it.
- A place above or below a clipped layer is clipped to the same base, and `:clipped_to` is the top
  of those layers. Above a base is above them all, and isn't clipped. Nor is below a base.
- Moving a layer above or below itself leaves it as it is. A move is refused if its place names
  something that would go along with it, or is inside the layer or clipped to it.
- A clipped group's members may be clipped to each other.
- `entries` lists clipped layers before their base, at its depth.

### Blending
- The modes follow the W3C's formulas, apart from `soft_light`, which is Pegtop's, and `add`, which
  is the sum of the colors up to white.
- Rounding is to the nearest, in this order: opacity times mask, the layer's pixel times that, and
  then the blend. tests/plain_pixel.stet is the definition.
- Where a base is partly transparent, none of a clipped layer's unblended color is mixed in.

### Recompositing
- An edit affects a tile even where it's covered by opaque paint or masked out, so `refresh` may
  return a tile that looks the same. Changing a layer's look, place or whole mask affects wherever
  it has paint. Renaming it affects nothing, and nor does editing one that's hidden.
- An edit to what's clipped affects no tile where the base has no paint, and none while the base is
  hidden or has an opacity of 0. A group has paint wherever a member has, apart from its hidden and
  its clipped members.
- An area from `refresh` is as wide as its tile, which is 64 by 64 pixels, and runs from the first
  row that was affected to the last. The areas come in no particular order.

### Costs
- Erasing or inverting costs no more than the paint, whatever its area. An edit to a group costs no
  more than its layers and its base's, added together.
- A stroke's memory doesn't grow with its length. Paint that's gone takes none once `refresh` has
  reported it and the history has forgotten it.
- Up to 16 partial composites are kept between edits, and each may take as much memory as the
  picture.

### The history
- `extend_stroke` is refused once another edit or an undo has come between it and its stroke.
- The latest edit can always be undone, however large, unless the limit is 0 steps. The limit on
  bytes counts the tiles kept for undo, and not those kept for redo.
- An edit counts for each tile that it changes or removes, unless that tile was blank. A mask's
  tile is blank if it's all the level that the mask started at.

### Brushes
- A pen point may be up to 2^21 pixels from the origin, and its pressure is from 0 to 1.
- A stroke is a row of round dabs. Those on the way to a pen point are at least a quarter of a pixel
  apart, and build up, but never past the brush's opacity, however often the stroke crosses itself.
- After those, the point gets a dab of its own if its radius is at least the latest dab's, plus the
  distance between their centers, plus a quarter of a pixel. All are compared in sixteenths of a
  pixel. The next is spaced from it, by its radius. It raises a pixel's coverage only to what it
  would give alone, and never lowers it.
- A dab with no pressure leaves no mark, but still counts as the latest, at its place and with a
  radius of 0.
- A dab is thin if its radius is under 3 before any rounding. Its place and radius are then drawn to
  a 256th of a pixel, and it reaches at least a pixel and a half from its center.
- One pass of thin dabs builds up no further than the line's width allows, and a later pass builds
  on that. With full hardness, flow and opacity and the usual spacing, a straight line has twice its
  radius in ink, to within a quarter of a pixel, and that varies by at most 15%.
- A hard line is pale if its radius is under 0.69, and with no hardness it has half of that ink. Any
  radius above 0 and under 0.07 is drawn as 0.07, so that the line is unbroken and even.
