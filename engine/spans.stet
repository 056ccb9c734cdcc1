// Chooses the runs of layers whose composites are worth keeping between edits.
//
// Each blend rounds, so the layers above an edit have to be blended again, in order. But a run that
// ends at the bottom of its group, or of the stack, is blended onto transparency, and so depends on
// nothing else. That's all of a group's members, or the backdrop beneath the layer being edited.

import ./layer { Layer }
import ./outline { end_of }

// Each span may keep a copy of the picture, so this bounds their memory. Other runs are blended
// afresh.
const most_spans = 16

// The layers from `start` up to `end`. No other span has had its stamp, so a composite that was
// kept under that stamp is still right.
pub data Span { start: Size, end: Size, stamp: Int }

pub type Spans {
  // In the order of their starts.
  pub readonly chosen: List<Span> = [],
  is_settled: Bool = false,
  // The layer that was last edited, which no span includes.
  focus: Size? = none,
  // Whether it was edited more than once in a row, and so is likely to be again.
  is_repeated: Bool = false,
  next_stamp: Int = 0,
}

pub fn Spans.new() -> Spans { Spans {} }

// Has to be called for any change to a layer's pixels, mask or look, even if it's hidden.
pub fn Spans.note_edit(edit self, at: Size) {
  if @focus == at and @is_repeated { return }
  @is_repeated = @focus == at
  @focus = at
  @is_settled = false
  @chosen.retain(span => not (span.start <= at < span.end))
}

// Has to be called when layers are added, removed or moved.
pub fn Spans.note_rearrangement(edit self) { self = Spans { next_stamp: @next_stamp } }

// Chooses the spans for the next composite. One that was already chosen keeps its stamp.
pub fn Spans.settle(edit self, layers: [Layer]) {
  if replace(edit @is_settled, true) { return }
  var runs = List<(Size, Size)>()
  if @focus is some(at) and @is_repeated { runs = backdrops(layers, at) }
  runs.append(other_groups(layers, @focus))

  // One layer is as quick to blend as its copy would be.
  runs.retain(((start, end)) => end - start > 1)
  runs.truncate(most_spans)
  runs.sort()
  earlier = @chosen.take()
  for (start, end) in runs {
    @chosen.push(earlier.first_where(span => span.start == start)
      else Span { start, end, stamp: @next_stamp })
    @next_stamp += 1
  }
}

// What lies beneath a layer in its group, and beneath each group that it's in.
fn backdrops(layers: [Layer], at: Size) -> List<(Size, Size)> {
  var runs = List<(Size, Size)>(), start = end_of(layers, at)
  for end in start + 1..=layers.size {
    if end == layers.size or layers[end].depth < layers[start].depth {
      runs.push((start, end))
      start = end
    }
  }

  runs
}

// The members of the outermost groups that the focus isn't in.
fn other_groups(layers: [Layer], focus: Size?) -> List<(Size, Size)> {
  var holds_focus = List.filled(layers.size, false)
  if focus is some(at) {
    var depth = layers[at].depth
    for above in reverse 0..at {
      holds_focus[above] = layers[above].depth < depth
      depth = min(depth, layers[above].depth)
    }
  }

  var runs = List<(Size, Size)>(), end = 0
  for at, layer in layers {
    if at < end or not layer.is_group() or holds_focus[at] { continue }
    end = end_of(layers, at)
    runs.push((at + 1, end))
  }

  runs
}
