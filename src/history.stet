// Undo and redo. Versions are frozen, because the screen copies the whole state at each key.

pub type History<T: Owned> {
  pub readonly present: Frozen<T>,
  past: List<Frozen<T>> = [],
  future: List<Frozen<T>> = [],
}

// Every version, oldest first. Undo and redo only move among them.
spec fn History.versions(self) -> [Frozen<T>] { @past + [@present] + @future.reversed() }

pub fn History.new<T: Owned>(take first: T) -> History<T> { History { present: Frozen.of(first) } }

pub fn History.record(edit self, take next: T) {
  claim identical(@present.value, next) and identical(@past, old @past + [old @present])

  @past.push(replace(edit @present, Frozen.of(next)))
  @future.clear()
}

// Replaces the present version, without making a step to undo.
pub fn History.amend(edit self, take same: T) { @present = Frozen.of(same) }

// Returns false if there's nothing to undo.
pub fn History.undo(edit self) -> Bool {
  claim identical(@versions(), (old self).versions())
  claim result == (old @past.size > 0) and @past.size == max(old @past.size - 1, 0)

  earlier = @past.pop() else return false
  @future.push(replace(edit @present, earlier))
  true
}

// Returns false if there's nothing to redo.
pub fn History.redo(edit self) -> Bool {
  claim identical(@versions(), (old self).versions())
  claim result == (old @future.size > 0) and @future.size == max(old @future.size - 1, 0)

  later = @future.pop() else return false
  @past.push(replace(edit @present, later))
  true
}

test "undo and redo walk the versions, and a new one ends redo" {
  var history = History.new(1)
  history.record(2)
  expect history.undo() and history.present.value == 1 and not history.undo()
  expect history.redo() and history.present.value == 2 and history.undo()
  history.record(3)
  expect not history.redo() and history.undo() and history.present.value == 1
}
