// The changes that undo and redo would make.

import ./change { Change }

// The oldest edits are forgotten once there are more than `steps`, or once the tiles that they
// replaced take more than `bytes`. The latest edit is kept whatever its size, unless `steps` is 0.
pub data Limit { steps: Size = 1000, bytes: Size = 1 << 30 }

// `bytes` are what the change counts for against the limit.
type Undo { change: Change, bytes: Size }

pub type History {
  limit: Limit,
  // Each list ends with the change that would be made next.
  undos: Deque<Undo>,
  redos: List<Change>,
  undo_bytes: Int,
}

pub fn History.new(limit: Limit) -> History {
  History { limit, undos: Deque(), redos: [], undo_bytes: 0 }
}

pub fn History.undo_count(self) -> Size { @undos.size }
pub fn History.redo_count(self) -> Size { @redos.size }

// Keeps the inverse of a new edit. What had been undone can no longer be redone.
pub fn History.record(edit self, take inverse: Change) {
  claim @redos.is_empty() and @undos.size <= @limit.steps
  claim @undos.size >= min(1, @limit.steps)

  @redos.clear()
  @push_undo(inverse)
  @forget_oldest()
}

// A stroke's undo isn't made until the stroke ends, so a change that does nothing holds its place.
// This counts the bytes that the real one has come to.
pub fn History.resize_latest(edit self, bytes: Size) {
  if @undos.is_empty() { return }  // The limit is 0 steps.
  @undo_bytes += bytes - replace(edit @undos[@undos.size - 1].bytes, bytes)
  @forget_oldest()
}

pub fn History.replace_latest(edit self, take inverse: Change) {
  if not @undos.is_empty() { @undos[@undos.size - 1].change = inverse }
}

fn History.forget_oldest(edit self) {
  claim @undos.size <= @limit.steps
  claim @undos.size >= min(min(1, @limit.steps), old @undos.size)

  while @undos.size > @limit.steps or (@undos.size > 1 and @undo_bytes > @limit.bytes) {
    oldest = @undos.pop_front() else panic("the loop's condition needs an edit")
    @undo_bytes -= oldest.bytes
  }
}

// `apply` makes a change and returns its inverse.
pub fn History.undo(edit self, apply: fn(take Change) -> Change) -> Bool {
  change = @pop_undo() else return false
  @redos.push(apply(change))
  true
}

pub fn History.redo(edit self, apply: fn(take Change) -> Change) -> Bool {
  change = @redos.pop() else return false
  @push_undo(apply(change))
  true
}

fn History.push_undo(edit self, take change: Change) {
  bytes = change.bytes()
  @undo_bytes += bytes
  @undos.push_back(Undo { change, bytes })
}

fn History.pop_undo(edit self) -> Change? {
  latest = try @undos.pop_back()
  @undo_bytes -= latest.bytes
  take latest.change
}
