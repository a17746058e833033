// Undo and redo. Versions are frozen, because the screen copies the whole state at each key.

pub type History<T: Owned> {
  pub readonly present: Frozen<T>,
  past: List<Frozen<T>> = [],
  future: List<Frozen<T>> = [],
}

pub fn History.new<T: Owned>(take first: T) -> History<T> { History { present: Frozen.of(first) } }

pub fn History.record(edit self, take next: T) {
  @past.push(replace(edit @present, Frozen.of(next)))
  @future.clear()
}

// Replaces the present version, without making a step to undo.
pub fn History.amend(edit self, take same: T) { @present = Frozen.of(same) }

// Returns false if there's nothing to undo.
pub fn History.undo(edit self) -> Bool {
  earlier = @past.pop() else return false
  @future.push(replace(edit @present, earlier))
  true
}

// Returns false if there's nothing to redo.
pub fn History.redo(edit self) -> Bool {
  later = @future.pop() else return false
  @past.push(replace(edit @present, later))
  true
}

test "undo and redo walk the versions, and a new one ends redo" {
  var history = History.new(1)
  history.record(2)
  expect history.undo() and history.present.value == 1 and not history.undo()
  expect history.redo() and history.present.value == 2 and history.undo()
  history.record(3)
  expect not history.redo() and history.undo() and history.present.value == 1
}
