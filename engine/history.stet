// The changes that undo and redo would make.

import ./change { Change, apply }
import ./layer { Layer, are_same }
import ./outline { is_outline }
import ./picture { Picture }

// The oldest edits are forgotten once there are more than `steps`, or once the tiles that they
// replaced take more than `bytes`. The latest edit is kept whatever its size, unless `steps` is 0.
pub data Limit { steps: Size = 1000, bytes: Size = 1 << 30 }

// The layers as they once were. Only proofs keep this.
pub type Version = ProofOnly<List<Layer>>

// A change that brings back the `goal`. An undo counts for `bytes` against the limit.
type Undo { change: Change, goal: Version, bytes: Size }
type Redo { change: Change, goal: Version }

pub type History {
  pub readonly limit: Limit,
  // Each list ends with the change that would be made next.
  undos: Deque<Undo>,
  redos: List<Redo>,
  undo_bytes: Int,
}
  claim @undo_bytes == bytes_of(@undos.items())

  // Each change starts from where the one after it leaves off.
  claim every at in 1..@undos.size {
    @undos[at - 1].change.leads(@undos[at].goal, @undos[at - 1].goal)
  }

  claim every at in 1..@redos.size {
    @redos[at - 1].change.leads(@redos[at].goal, @redos[at - 1].goal)
  }

// The versions that undo and redo would bring back. Each list ends with the nearest.
pub spec fn History.past(self) -> [[Layer]] { @undos.items().map(undo => undo.goal[..]) }
pub spec fn History.future(self) -> [[Layer]] { @redos.map(redo => redo.goal[..]) }

pub spec fn History.can_undo_from(self, layers: [Layer]) -> Bool {
  if @undos.items().last() is some(undo) { undo.change.leads(layers, undo.goal) }
}

pub spec fn History.can_redo_from(self, layers: [Layer]) -> Bool {
  if @redos.last() is some(redo) { redo.change.leads(layers, redo.goal) }
}

// Whether `kept` is what's left of `all` once the oldest are forgotten. The latest is only
// forgotten if no steps are kept.
pub spec fn History.keeps_latest_of(self, all: [[Layer]]) -> Bool {
  min(min(1, @limit.steps), all.size) <= @undos.size <= all.size
    and identical(@past(), all[all.size - @undos.size..])
}

spec fn bytes_of(undos: [Undo]) -> Int { undos.sum(undo => undo.bytes) }

// Whether the limit allows keeping all of these.
spec fn fits(undos: [Undo], limit: Limit) -> Bool {
  undos.size <= limit.steps and (undos.size <= 1 or bytes_of(undos) <= limit.bytes)
}

// Whether `kept` is the latest of `all` that fit, so that no edit was forgotten needlessly.
spec fn is_latest_that_fit(kept: [Undo], all: [Undo], limit: Limit) -> Bool {
  forgotten = all.size - kept.size
  forgotten >= 0
    and identical(kept, all[forgotten..])
    and fits(kept, limit)
    and (forgotten == 0 or not fits(all[forgotten - 1..], limit))
}

pub fn History.new(limit: Limit) -> History {
  History { limit, undos: Deque(), redos: [], undo_bytes: 0 }
}

pub fn History.undo_count(self) -> Size { @undos.size }
pub fn History.redo_count(self) -> Size { @redos.size }

// Keeps the inverse of a new edit. What had been undone can no longer be redone.
pub fn History.record(edit self, take inverse: Change, before: Version) {
  proved require @can_undo_from(before)
  claim @keeps_latest_of((old self).past() + [before[..]])
  claim every after: List<Layer> {
    if (old inverse).leads(after, before) { @can_undo_from(after) }
  }

  claim @redos.is_empty()
  claim is_latest_that_fit(
    @undos.items(),
    (old @undos).items() + [undo_of(inverse, before)],
    @limit,
  )

  @redos.clear()
  @push_undo(inverse, before)
  @forget_oldest()
}

// A stroke's undo isn't made until the stroke ends, so a change that does nothing holds its place.
// This counts the bytes that the real one has come to.
pub fn History.resize_latest(edit self, bytes: Size) {
  spec before = old @undos.items()

  claim if before.last() is some(latest) {
    resized = before.with_item_at(before.size - 1, Undo { ..latest, bytes })
    is_latest_that_fit(@undos.items(), resized, @limit)
  }

  claim @keeps_latest_of((old self).past()) and identical(@redos, old @redos)

  if @undos.is_empty() { return }  // The limit is 0 steps.
  @undo_bytes += bytes - replace(edit @undos[@undos.size - 1].bytes, bytes)
  @forget_oldest()
}

pub fn History.replace_latest(edit self, take inverse: Change, layers: Version) {
  proved require if @past().last() is some(goal) { inverse.leads(layers, goal) }
  claim @can_undo_from(layers)
  claim identical(@past(), (old self).past()) and identical(@redos, old @redos)

  if not @undos.is_empty() { @undos[@undos.size - 1].change = inverse }
}

fn History.forget_oldest(edit self) {
  claim is_latest_that_fit(@undos.items(), old @undos.items(), @limit)

  spec all = @undos.items()
  while @undos.size > @limit.steps or (@undos.size > 1 and @undo_bytes > @limit.bytes) {
    invariant @undo_bytes == bytes_of(@undos.items())
    invariant @undos.size <= all.size and identical(@undos.items(), all[all.size - @undos.size..])
    invariant @undos.size == all.size or not fits(all[all.size - @undos.size - 1..], @limit)

    oldest = @undos.pop_front() else panic("the loop's condition needs an edit")
    @undo_bytes -= oldest.bytes
  }
}

pub fn History.undo(edit self, edit layers: List<Layer>, edit picture: Picture) -> Bool {
  proved require is_outline(layers) and @can_undo_from(layers) and @can_redo_from(layers)
  claim is_outline(layers) and @can_undo_from(layers) and @can_redo_from(layers)
  claim result == (old @undos.size > 0)
  claim if result {
    are_same(layers, (old self).past()[@undos.size])
      and identical(@past(), (old self).past()[..old @undos.size - 1])
      and identical(@future(), (old self).future() + [old layers[..]])
  } else {
    identical(self, old self) and identical(layers, old layers)
  }

  Undo { change, goal, bytes } = @undos.pop_back() else return false
  @undo_bytes -= bytes
  before: Version = proof_only(layers)
  spec made = change
  @redos.push(Redo { change: apply(change, edit layers, edit picture), goal: before })
  proof made.has_one_result(before, layers, goal)
  proof if @undos.items().last() is some(next) {
    next.change.leads_from_same(goal, layers, next.goal)
  }

  true
}

pub fn History.redo(edit self, edit layers: List<Layer>, edit picture: Picture) -> Bool {
  proved require is_outline(layers) and @can_undo_from(layers) and @can_redo_from(layers)
  claim is_outline(layers) and @can_undo_from(layers) and @can_redo_from(layers)
  claim result == (old @redos.size > 0)
  claim if result {
    are_same(layers, (old self).future()[@redos.size])
      and identical(@future(), (old self).future()[..old @redos.size - 1])
      and identical(@past(), (old self).past() + [old layers[..]])
  } else {
    identical(self, old self) and identical(layers, old layers)
  }

  Redo { change, goal } = @redos.pop() else return false
  before: Version = proof_only(layers)
  spec made = change
  @push_undo(apply(change, edit layers, edit picture), before)
  proof made.has_one_result(before, layers, goal)
  proof if @redos.last() is some(next) { next.change.leads_from_same(goal, layers, next.goal) }
  true
}

fn History.push_undo(edit self, take change: Change, goal: Version) {
  proved require @can_undo_from(goal)

  undo = undo_of(change, goal)
  @undo_bytes += undo.bytes
  @undos.push_back(undo)
}

fn undo_of(take change: Change, goal: Version) -> Undo {
  Undo { bytes: change.bytes(), change, goal }
}
