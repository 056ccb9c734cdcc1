# Reviews

## 2027-01-07, at 423ea22

**No bug found.**

### What was tried
All of it was from callers in optimized builds, which aren't committed.
- About 138,000 random sessions of 250 steps against the plain version, half with AVX-512 and half
  without. Each had its own mix of every kind of edit, undo and redo, on a small canvas with up to
  41 layers, nested, masked, clipped and hidden. Brushes had radii up to 4,095, and spacings up to
  infinity. The layers, the picture and a screen that redraws only what `refresh` returns always
  matched. A mistake that was planted in the kept composites was caught.
- README's first example in a new project, through `stet add`, and the demo and bench/verify.stet.
- Canvases of 2^20 by 64, 1 by 2^20 and the other way round, and a stroke between the furthest pen
  points on the largest canvas, which was then inverted and erased. Each took under a second.
- 10,000 layers side by side, nested, or clipped to one base, with 1,000 undos: 3 to 6 s in all.
- Taps of radius 0.02 to 4,095, thin lines, a spacing of 0, and 2,000 strokes under a limit of
  64 MiB on the history, where memory peaked at 117 MB.
- Inverting blank, flat and noisy layers, whole and in thin strips. It always beat a read and a
  write of the inverse.

### For the owner to decide
None of these breaks a rule in SPEC.md, README.md or NOTES.md, but each could surprise a user.
1. **Dragging a slider can use up the history.** Fill a layer, and call `set_opacity` 1,000 times,
   as some 17 seconds of dragging would at 60 frames a second. The fill can no longer be undone.
   Each call is a step, and unlike a stroke's parts, they can't be joined into one.
2. **An id from another stack isn't refused.** Make stacks `a` and `b`, and add a layer to each.
   `b.fill` with the id from `a` paints the layer of `b`. So a program with two paintings open that
   mixes up their ids edits the wrong layer with no warning.
3. **A stroke can stop short of its last point,** by up to one gap between dabs. With a radius of
   200 and the usual spacing, a stroke from (300, 300.5) to (349, 300.5) is just its first dot. The
   paint ends at x = 500, where the brush reached 549.
4. **Inverting a pixel that isn't opaque** is still the open question in NOTES.md.
   (100, 100, 100, 200) stays as it is, where the ticket's words would give (155, 155, 155, 200).
5. **Very large groups are slow to clip to each other.** With one group clipped to another, and
   1,000 layers of 1000 by 700 pixels in each, hiding the clipped one and refreshing takes 4.6 s.
   With 100 in each, it takes 44 ms.

### What's called proved
With all four of these slips planted in a copy, `stet prove` still passed. The tests catch each of
them, so README.md should call those parts tested.
- Every edit throws away the earlier steps of the history.
- Every `extend_stroke` starts with a new pen, so that a resting pen adds ink.
- The finished picture has a color above its alpha.
- `entries` says that no layer is clipped.
