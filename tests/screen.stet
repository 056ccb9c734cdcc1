// The screen of a program that only redraws the areas that `refresh` returns.

import layers { Rect, Stack }
import ./plain

// Copies those areas to an image of the whole canvas, and returns them.
pub fn redraw(edit stack: Stack, edit screen: [u8]) -> ignorable List<Rect> {
  areas = stack.refresh()
  for area in areas {
    plain.paste(edit screen, stack.canvas, stack.picture(area), area, 4)
  }

  areas
}
