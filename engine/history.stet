// The changes that undo and redo would make.

import ./change { Change }

// The oldest edits are forgotten once there are more than `steps`, or once the tiles that they
// replaced take more than `bytes`. The latest edit is kept whatever its size, unless `steps` is 0.
pub data Limit { steps: Size = 1000, bytes: Size = 1 << 30 }

// `bytes` are what the change counts for against the limit.
type Undo { change: Change, bytes: Size }

pub type History {
  limit: Limit,
  // Each list ends with the change that would be made next.
  undos: Deque<Undo>,
  redos: List<Change>,
  undo_bytes: Int,
}
  claim @undo_bytes == bytes_of(@undos.items())

spec fn bytes_of(undos: [Undo]) -> Int { undos.sum(undo => undo.bytes) }

// Whether the limit allows keeping all of these.
spec fn fits(undos: [Undo], limit: Limit) -> Bool {
  undos.size <= limit.steps and (undos.size <= 1 or bytes_of(undos) <= limit.bytes)
}

// Whether `kept` is the latest of `all` that fit, so that no edit was forgotten needlessly.
spec fn is_latest_that_fit(kept: [Undo], all: [Undo], limit: Limit) -> Bool {
  forgotten = all.size - kept.size
  forgotten >= 0
    and identical(kept, all[forgotten..])
    and fits(kept, limit)
    and (forgotten == 0 or not fits(all[forgotten - 1..], limit))
}

pub fn History.new(limit: Limit) -> History {
  History { limit, undos: Deque(), redos: [], undo_bytes: 0 }
}

pub fn History.undo_count(self) -> Size { @undos.size }
pub fn History.redo_count(self) -> Size { @redos.size }

// Keeps the inverse of a new edit. What had been undone can no longer be redone.
pub fn History.record(edit self, take inverse: Change) {
  claim @redos.is_empty() and @undos.size <= @limit.steps
  claim @undos.size >= min(1, @limit.steps)
  claim is_latest_that_fit(@undos.items(), (old @undos).items() + [undo_of(inverse)], @limit)

  @redos.clear()
  @push_undo(inverse)
  @forget_oldest()
}

// A stroke's undo isn't made until the stroke ends, so a change that does nothing holds its place.
// This counts the bytes that the real one has come to.
pub fn History.resize_latest(edit self, bytes: Size) {
  spec before = old @undos.items()

  claim if before.last() is some(latest) {
    resized = before.with_item_at(before.size - 1, Undo { ..latest, bytes })
    is_latest_that_fit(@undos.items(), resized, @limit)
  }

  if @undos.is_empty() { return }  // The limit is 0 steps.
  @undo_bytes += bytes - replace(edit @undos[@undos.size - 1].bytes, bytes)
  @forget_oldest()
}

pub fn History.replace_latest(edit self, take inverse: Change) {
  spec before = old @undos.items()

  claim if before.last() is some(latest) {
    replaced = Undo { ..latest, change: inverse }
    identical(@undos.items(), before.with_item_at(before.size - 1, replaced))
  }

  if not @undos.is_empty() { @undos[@undos.size - 1].change = inverse }
}

fn History.forget_oldest(edit self) {
  claim is_latest_that_fit(@undos.items(), old @undos.items(), @limit)

  spec all = @undos.items()
  while @undos.size > @limit.steps or (@undos.size > 1 and @undo_bytes > @limit.bytes) {
    invariant @undo_bytes == bytes_of(@undos.items())
    invariant @undos.size <= all.size and identical(@undos.items(), all[all.size - @undos.size..])
    invariant @undos.size == all.size or not fits(all[all.size - @undos.size - 1..], @limit)

    oldest = @undos.pop_front() else panic("the loop's condition needs an edit")
    @undo_bytes -= oldest.bytes
  }
}

// `apply` makes a change and returns its inverse.
pub fn History.undo(edit self, apply: fn(take Change) -> Change) -> Bool {
  claim result == (old @undos.size > 0)
  claim if not result { identical(self, old self) }
  claim if result {
    identical(@undos.items(), old @undos.items()[..@undos.size - 1])
      and @redos.size == old @redos.size + 1
      and identical(@redos[..@redos.size - 1], old @redos)
  }

  change = @pop_undo() else return false
  @redos.push(apply(change))
  true
}

pub fn History.redo(edit self, apply: fn(take Change) -> Change) -> Bool {
  claim result == (old @redos.size > 0)
  claim if not result { identical(self, old self) }
  claim if result {
    identical(@redos, old @redos[..@redos.size - 1])
      and @undos.size == old @undos.size + 1
      and identical(@undos.items()[..@undos.size - 1], old @undos.items())
  }

  change = @redos.pop() else return false
  @push_undo(apply(change))
  true
}

fn History.push_undo(edit self, take change: Change) {
  undo = undo_of(change)
  @undo_bytes += undo.bytes
  @undos.push_back(undo)
}

fn undo_of(take change: Change) -> Undo { Undo { bytes: change.bytes(), change } }

fn History.pop_undo(edit self) -> Change? {
  latest = try @undos.pop_back()
  @undo_bytes -= latest.bytes
  take latest.change
}
