// The changes that undo and redo would make.

import ./change { Change }

// The oldest edits are forgotten once there are more than `steps`, or once the tiles that they
// replaced take more than `bytes`. The latest edit is kept whatever its size, unless `steps` is 0.
pub data Limit { steps: Size = 1000, bytes: Size = 1 << 30 }

pub type History {
  limit: Limit,
  // Each list ends with the change that would be made next.
  undos: Deque<Change>,
  redos: List<Change>,
  undo_bytes: Int,
}

pub fn History.new(limit: Limit) -> History {
  History { limit, undos: Deque(), redos: [], undo_bytes: 0 }
}

pub fn History.undo_count(self) -> Size { @undos.size }
pub fn History.redo_count(self) -> Size { @redos.size }

// Keeps the inverse of a new edit. What had been undone can no longer be redone.
pub fn History.record(edit self, take inverse: Change) {
  claim @redos.is_empty() and @undos.size <= @limit.steps
  claim @undos.size >= min(1, @limit.steps)

  @redos.clear()
  @push_undo(inverse)
  while @undos.size > @limit.steps or (@undos.size > 1 and @undo_bytes > @limit.bytes) {
    oldest = @undos.pop_front() else panic("the loop's condition needs an edit")
    @undo_bytes -= oldest.bytes()
  }
}

// Keeps the inverse of a stroke's next part, in the same step as its earlier parts.
pub fn History.extend_latest(edit self, take inverse: Change) {
  var latest = @pop_undo() else return  // The limit is 0 steps.
  latest.absorb(inverse)
  @record(latest)
}

// `apply` makes a change and returns its inverse.
pub fn History.undo(edit self, apply: fn(take Change) -> Change) -> Bool {
  change = @pop_undo() else return false
  @redos.push(apply(change))
  true
}

pub fn History.redo(edit self, apply: fn(take Change) -> Change) -> Bool {
  change = @redos.pop() else return false
  @push_undo(apply(change))
  true
}

fn History.push_undo(edit self, take change: Change) {
  @undo_bytes += change.bytes()
  @undos.push_back(change)
}

fn History.pop_undo(edit self) -> Change? {
  change = try @undos.pop_back()
  @undo_bytes -= change.bytes()
  change
}
