// Chooses the runs of layers whose composites are worth keeping between edits.
//
// Each blend rounds, so the layers above an edit have to be blended again, in order. But a run that
// ends at the bottom of its group, or of the stack, is blended onto transparency, and so depends on
// nothing else. That's all of a group's members, or the backdrop beneath the layer being edited.
// A base with its clipped layers counts as a group here.

import ./layer { Id, Layer }
import ./outline { bases_around, each_group_around, end_of, find_base }

// Each span may keep a copy of the picture, so this bounds their memory. Other runs are blended
// afresh.
const most_spans = 16

// A set of groups, with a bit for each. Several share each bit, so it may seem to have more.
pub type Groups = u64

fn flag_of(group: Id) -> Groups {
  // A group with no bit would never be in a set, and so never go out of date.
  claim result != 0

  u64(1) << Int(group).floor_mod(64)
}

// The layers from `start` up to `end`, which are a group's members, or else a backdrop. If it
// `is_clipping`, they're a base with its clipped layers, and `group` is the base. A span keeps its
// stamp for as long as what was kept of it can be brought up to date, and no other has it.
pub data Span { start: Size, end: Size, group: Id?, is_clipping: Bool = false, stamp: Int = 0 }

// A clipping has a bit apart from its base's, since an edit to a clipped layer leaves the base's
// members as they were.
fn Span.flag(self) -> Groups {
  claim (result != 0) == (@group is not none)

  id = @group else return 0
  flag_of(if @is_clipping { Id(-1 - Int(id)) } else { id })
}

pub fn Span.is_in(self, groups: Groups) -> Bool { (groups & @flag()) != 0 }

pub type Spans {
  // In the order of their starts, which are only right once they've been settled.
  pub readonly chosen: List<Span> = [],
  is_settled: Bool = false,
  // The layer that was last edited.
  focus: Size? = none,
  // Whether it was edited more than once in a row, and so is likely to be again.
  is_repeated: Bool = false,
  next_stamp: Int = 0,
}

pub fn Spans.new() -> Spans { Spans {} }

// Has to be called for any change to a layer's pixels, mask or look, even if it's hidden.
pub fn Spans.note_edit(edit self, at: Size) {
  // A backdrop only outlasts edits to the layer that it's beneath.
  claim @focus == at
  claim old @focus == at or every span in @chosen { span.group is not none }

  if @focus == at and @is_repeated { return }
  @is_repeated = @focus == at
  @focus = at
  @forget(span => span.group is none)
}

// Has to be called when layers are added, removed or moved.
pub fn Spans.note_rearrangement(edit self) {
  claim @focus is none and not @is_settled
  claim every span in @chosen { span.group is not none and not span.is_clipping }

  (@focus, @is_repeated) = (none, false)
  @forget(span => span.group is none or span.is_clipping)
}

// The groups whose composites go out of date wherever a change to this layer marks the picture.
// Nothing is marked from inside a hidden group, so there they're forgotten instead. A hidden base
// with pixels needs no such care: its clipping is only used where it has paint, and showing it
// marks all of that.
pub fn Spans.groups_affected(edit self, layers: [Layer], at: Size) -> Groups {
  var groups: Groups = 0, is_hidden = false
  each_group_around(layers, at, group => {
    groups |= flag_of(layers[group].id)
    is_hidden = is_hidden or not layers[group].shows()
  })

  // No clipping outlasts a rearrangement, so their positions are right.
  for span in @chosen {
    if span.is_clipping and span.start <= at < span.end { groups |= span.flag() }
  }

  if is_hidden { @forget(span => span.is_in(groups)) }
  groups
}

fn Spans.forget(edit self, is_outdated: fn(Span) -> Bool) {
  @chosen.retain(span => not is_outdated(span))
  @is_settled = false
}

// Chooses the spans for the next composite.
pub fn Spans.settle(edit self, layers: [Layer]) {
  if replace(edit @is_settled, true) { return }
  var spans = List<Span>()
  if @focus is some(at) and @is_repeated { spans = backdrops(layers, at) }

  // One layer is as quick to blend as its copy would be.
  spans.retain(span => span.end - span.start > 1)
  spans.truncate(most_spans)
  for at, layer in layers {
    if spans.size == most_spans { break }
    if layer.base is some(base) and not spans.any(span => span.is_clipping and span.group == base) {
      end = end_of(layers, find_base(layers, at, base))
      spans.push(Span { start: at, end, group: base, is_clipping: true })
    }

    if spans.size == most_spans { break }
    if layer.is_group()
        and layers.get(at + 2) is some(second)
        and min(layers[at + 1].depth, second.depth) > layer.depth {
      spans.push(Span { start: at + 1, end: end_of(layers, at), group: layer.id })
    }
  }

  for edit span in spans {
    same = @chosen.first_where(
      earlier => earlier.group == span.group
        and earlier.is_clipping == span.is_clipping
        and (span.group is not none or earlier.start == span.start)
    )
    span.stamp = same?.stamp else @next_stamp
    @next_stamp += 1
  }

  // A clipping is inside any other span that starts with it.
  spans.sort_by(span => (span.start, span.is_clipping))
  @chosen = spans
}

// What lies beneath a layer in its group, and beneath each group that it's in. Beneath one that's
// clipped, a run stops at the end of its base, and the next starts there.
fn backdrops(layers: [Layer], at: Size) -> List<Span> {
  var runs = List<Span>(), start = end_of(layers, at)
  base_ends = bases_around(layers, at).map(base => end_of(layers, base))
  for end in start + 1..=layers.size {
    if end == layers.size or layers[end].depth < layers[start].depth or base_ends.has(end) {
      runs.push(Span { start, end, group: none })
      start = end
    }
  }

  runs
}
