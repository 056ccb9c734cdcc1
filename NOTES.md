# Notes

## Open questions about the spec
- "Fully transparent" could mean an opacity of 0, no painted pixels, or a mask that hides
  everything. All three are taken to be meant, for groups as well as for layers.
- The spec doesn't say who the "other programs" are. They are taken to be Stet programs, so
  nothing is exported to other languages.

## Rules that must always hold
1. The picture I see is never stale. After any edits it is identical to one composited from scratch,
   a pixel at a time, by the plain version.
2. Undo brings back exactly the pixels and the arrangement that I had, and redo exactly what I undid.
3. A hidden or fully transparent layer never changes my picture.
4. An edit that is refused changes nothing, and costs me no undo or redo.
5. Only the tiles that an edit affects are recomposited, and I'm told of every pixel that changed.
6. Colors never overflow: no channel of a pixel is ever more than its alpha.
