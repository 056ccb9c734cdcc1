# Reviews

## 2027-01-07, at 423ea22

**No bug found.**

### What was tried
All of it was from callers in optimized builds, which aren't committed.
- About 138,000 random sessions of 250 steps against the plain version, half with AVX-512 and half
  without. Each had its own mix of every kind of edit, undo and redo, on a small canvas with up to
  41 layers, nested, masked, clipped and hidden. Brushes had radii up to 4,095, and spacings up to
  infinity. The layers, the picture and a screen that redraws only what `refresh` returns always
  matched. A mistake that was planted in the kept composites was caught.
- README's first example in a new project, through `stet add`, and the demo and bench/verify.stet.
- Canvases of 2^20 by 64, 1 by 2^20 and the other way round, and a stroke between the furthest pen
  points on the largest canvas, which was then inverted and erased. Each took under a second.
- 10,000 layers side by side, nested, or clipped to one base, with 1,000 undos: 3 to 6 s in all.
- Taps of radius 0.02 to 4,095, thin lines, a spacing of 0, and 2,000 strokes under a limit of
  64 MiB on the history, where memory peaked at 117 MB.
- Inverting blank, flat and noisy layers, whole and in thin strips. It always beat a read and a
  write of the inverse.

### For the owner to decide
None of these breaks a rule in SPEC.md, README.md or NOTES.md, but each could surprise a user.
1. **Dragging a slider can use up the history.** Fill a layer, and call `set_opacity` 1,000 times,
   as some 17 seconds of dragging would at 60 frames a second. The fill can no longer be undone.
   Each call is a step, and unlike a stroke's parts, they can't be joined into one.
2. **An id from another stack isn't refused.** Make stacks `a` and `b`, and add a layer to each.
   `b.fill` with the id from `a` paints the layer of `b`. So a program with two paintings open that
   mixes up their ids edits the wrong layer with no warning.
3. **A stroke can stop short of its last point,** by up to one gap between dabs. With a radius of
   200 and the usual spacing, a stroke from (300, 300.5) to (349, 300.5) is just its first dot. The
   paint ends at x = 500, where the brush reached 549.
4. **Inverting a pixel that isn't opaque** is still the open question in NOTES.md.
   (100, 100, 100, 200) stays as it is, where the ticket's words would give (155, 155, 155, 200).
5. **Very large groups are slow to clip to each other.** With one group clipped to another, and
   1,000 layers of 1000 by 700 pixels in each, hiding the clipped one and refreshing takes 4.6 s.
   With 100 in each, it takes 44 ms.

### What's called proved
With all four of these slips planted in a copy, `stet prove` still passed. The tests catch each of
them, so README.md should call those parts tested.
- Every edit throws away the earlier steps of the history.
- Every `extend_stroke` starts with a new pen, so that a resting pen adds ink.
- The finished picture has a color above its alpha.
- `entries` says that no layer is clipped.

## 2027-01-07, at aaf3d8c

**One bug found: a program that calls `write` can't be released.** No wrong pixel was found.

### The bug
**Input.** Run `stet new app tool`, and in it `stet add PATH-TO-THIS-FOLDER paint/layers`, as
README.md says. Remove the starter's src/ files and test/, make this src/main.stet, and run
`stet release`. The toolchain was 20270105-b000e3838.

```stet
import paint/layers { Stack }

fn main() {
  var stack = Stack(1, 1)
  stack.write(stack.add_layer(), stack.canvas, [10, 20, 30, 255])
  Console.print("{stack.picture(stack.canvas)[0]}")
}
```

**The right answer** is a release that prints 10, as `stet build` of it does. SPEC.md asks for a
package that other programs import, a release is how they ship, and `write` is the only call that
loads an image or a saved painting into a layer.

**What happened.** No release was built:

```
deps/paint.layers/engine/blending.stet:129: not proved: the step on alpha.stet:27 isn't proved. The search reached its limit at alpha.stet:27.
  It couldn't prove `not overflows(rgba, index)`.
  It first failed to prove the step at alpha.stet:28, and went on without that line.
release: FAILED: the claim at deps/paint.layers/engine/blending.stet:129 isn't proved.
```

- It failed every time: with `--fresh` on an idle machine (47 s), with `--thorough`, and with the
  package's proofs/found/ copied into the program.
- README's first example, which doesn't call `write`, is released. So is a caller that makes most
  other kinds of edit, once its one `write` is changed to a `write_mask`.
- The gate can't see it. In the package, `stet prove --thorough`, `stet release --no-tests` and a
  release of bench/inverting.stet all pass. So does `stet prove deps` in the program above.

### What else was tried
All of it was from callers that aren't committed.
- Every sequence of up to five of 30 edits, undos and reads, on two paintings with nested, masked
  and clipped groups. That's 31 million, each made on a copy of the stack, even in mid-stroke. The
  picture and a redrawn screen always matched the plain version. Two planted mistakes were caught.
- The same 40 sessions built as Wasm, as JavaScript, and with `--dev`, `--debug`, `--min` and
  `--no-avx512`, and run on one core. All gave the same pixels. `stet test --wasm` passes, and so
  does a test of a web page that paints. `stet test --js` was stopped unfinished after 280 s. ARM,
  macOS and Windows weren't tried, since their runtimes aren't installed.
- 400 stacks in a parallel loop, in tasks, and in a task that's canceled or past its deadline.
- The brush against true geometry, since the plain brush rounds as the package does. 3,000 hard
  strokes had no holes or spills, and by their ink, taps of radius 0.25 to 4,095 were within a
  quarter of a pixel of their size.
- Times by radius, spacing and flow (0.6 s at worst for a line across six megapixels), reading and
  filling a pixel at a time, and 3.2 million pen moves in one sitting, which peaked at 217 MB.

### For the owner to decide
None of these breaks a written rule.
1. **Removing a large group can soon become permanent.** On a canvas of 8000 by 8000, remove a group
   of five flat-filled layers. The 12 earlier undos are gone at once, and after one `set_visible`
   so is the removal's. The limit counted 1.3 GB for those tiles, in a program that peaked at 57 MB.
2. **A soft, faint tap is as dark as the tablet is fast.** With a radius of 50, a hardness of 0 and
   a flow of 26, the middle has an alpha of 26 if the pen reports full pressure at once. It's 168 if
   the pressure rises in 10 reports, and 255 in 100.
3. **Faint strokes stall.** After 2,000 dots of an eraser with an opacity of 13, black still has an
   alpha of 9. With an opacity of 3, (240, 235, 250) never marks white at all.
4. **Setting what's already set ends the redos.** Undo, and call `set_opacity` with the layer's own
   opacity, as a slider that's being brought up to date might. Nothing can be redone.
5. **Filling a mask costs the whole canvas.** On one of 131,072 by 131,072 with a single dot,
   filling the mask with 0 takes 1.3 GB. At that rate the largest canvas would need over 80 GB.
6. **A hairline's weight depends on where it falls.** A level line of radius 0.05 lays down 1.00
   pixels of ink for each of its length at y = 20.5, and 0.09 at y = 20. At a radius of 0.5, it's
   1.00 and 1.87.
