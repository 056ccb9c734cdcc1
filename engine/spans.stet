// Chooses the runs of layers whose composites are worth keeping between edits.
//
// Each blend rounds, so the layers above an edit have to be blended again, in order. But a run that
// ends at the bottom of its group, or of the stack, is blended onto transparency, and so depends on
// nothing else. Such a run is a span.

import ./layer { Id, Layer }
import ./outline { bases_around, each_group_around, end_of, find_base }

// Each span may keep a copy of the picture, so this bounds their memory. Other runs are blended
// afresh.
const most_spans = 16

pub type Kind =
  // What lies beneath the layer that's being edited, or beneath a group that it's in.
  | backdrop
  // All the members of this group.
  | members(Id)
  // This base with its clipped layers.
  | clipping(Id)

// The layers from `start` up to `end`. A span keeps its stamp for as long as what was kept of it
// can be brought up to date, and no other has it.
pub data Span { kind: Kind, start: Size, end: Size, stamp: Int = 0 }

// A set of groups and clippings, with a bit for each. Several share each bit, so it may seem to
// have more.
pub type Groups = u64

// Clippings count their bits from the other end, so that one never shares with its own base. An
// edit to a clipped layer leaves the base's members as they were.
fn Kind.flag(self) -> Groups {
  // A group or a clipping with no bit would never be in a set, and so never go out of date.
  claim (result == 0) == (self is :backdrop)

  match self {
    :backdrop => 0
    :members(group) => u64(1) << Int(group).floor_mod(64)
    :clipping(base) => u64(1) << (63 - Int(base).floor_mod(64))
  }
}

pub fn Span.is_in(self, groups: Groups) -> Bool { (groups & @kind.flag()) != 0 }

// A backdrop has no id, but nor does it outlast a rearrangement, so its start tells it apart.
fn Span.is_same_run(self, other: Span) -> Bool {
  @kind == other.kind and (@kind is not :backdrop or @start == other.start)
}

pub type Spans {
  // In the order of their starts, which are only right once they've been settled.
  pub readonly chosen: List<Span> = [],
  is_settled: Bool = false,
  // The layer that was last edited.
  focus: Size? = none,
  // Whether it was edited more than once in a row, and so is likely to be again.
  is_repeated: Bool = false,
  next_stamp: Int = 0,
}

pub fn Spans.new() -> Spans { Spans {} }

// Has to be called for any change to a layer's pixels, mask or look, even if it's hidden.
pub fn Spans.note_edit(edit self, at: Size) {
  // A backdrop only outlasts edits to the layer that it's beneath.
  claim @focus == at
  claim old @focus == at or every span in @chosen { span.kind is not :backdrop }

  if @focus == at and @is_repeated { return }
  @is_repeated = @focus == at
  @focus = at
  @forget(span => span.kind is :backdrop)
}

// Has to be called when layers are added, removed or moved.
pub fn Spans.note_rearrangement(edit self) {
  claim @focus is none and not @is_settled
  claim every span in @chosen { span.kind is :members(_) }

  (@focus, @is_repeated) = (none, false)
  @forget(span => span.kind is :backdrop | :clipping(_))
}

// The groups and the chosen clippings that a layer is in. Their composites go out of date wherever
// it changes.
pub fn Spans.groups_around(self, layers: [Layer], at: Size) -> Groups {
  var groups: Groups = 0
  each_group_around(layers, at, group => { groups |= Kind.members(layers[group].id).flag() })

  // No clipping outlasts a rearrangement, so their positions are right.
  for span in @chosen {
    if span.kind is :clipping(_) and span.start <= at < span.end { groups |= span.kind.flag() }
  }

  groups
}

// Forgets the spans of those groups and clippings, so that their composites start afresh.
pub fn Spans.forget_around(edit self, layers: [Layer], at: Size) {
  groups = @groups_around(layers, at)
  @forget(span => span.is_in(groups))
}

fn Spans.forget(edit self, is_outdated: fn(Span) -> Bool) {
  @chosen.retain(span => not is_outdated(span))
  @is_settled = false
}

// Chooses the spans for the next composite.
pub fn Spans.settle(edit self, layers: [Layer]) {
  if replace(edit @is_settled, true) { return }
  var spans = List<Span>()
  if @focus is some(at) and @is_repeated { spans = backdrops(layers, at) }

  // One layer is as quick to blend as its copy would be.
  spans.retain(span => span.end - span.start > 1)
  spans.truncate(most_spans)
  for at, layer in layers {
    if spans.size == most_spans { break }
    if layer.base is some(base) and not spans.any(span => span.kind == :clipping(base)) {
      end = end_of(layers, find_base(layers, at, base))
      spans.push(Span { kind: :clipping(base), start: at, end })
    }

    if spans.size == most_spans { break }
    if layer.is_group()
        and layers.get(at + 2) is some(second)
        and min(layers[at + 1].depth, second.depth) > layer.depth {
      spans.push(Span { kind: :members(layer.id), start: at + 1, end: end_of(layers, at) })
    }
  }

  for edit span in spans {
    span.stamp = @chosen.first_where(earlier => earlier.is_same_run(span))?.stamp else @next_stamp
    @next_stamp += 1
  }

  // A clipping is inside any other span that starts with it.
  spans.sort_by(span => (span.start, span.kind is :clipping(_)))
  @chosen = spans
}

// What lies beneath a layer in its group, and beneath each group that it's in. Beneath one that's
// clipped, a run stops at the end of its base, and the next starts there.
fn backdrops(layers: [Layer], at: Size) -> List<Span> {
  var runs = List<Span>(), start = end_of(layers, at)
  base_ends = bases_around(layers, at).map(base => end_of(layers, base))
  for end in start + 1..=layers.size {
    if end == layers.size or layers[end].depth < layers[start].depth or base_ends.has(end) {
      runs.push(Span { kind: :backdrop, start, end })
      start = end
    }
  }

  runs
}
