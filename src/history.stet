// Undo and redo. Versions are frozen, because the screen copies the whole state at each key.

// A step keeps both of its ends, so amending the present can't change where it leads.
pub data Step<T: Owned> { before: Frozen<T>, after: Frozen<T> }

pub type History<T: Owned> {
  pub readonly present: Frozen<T>,
  past: List<Step<T>> = [],
  future: List<Step<T>> = [],
}

// Every step, oldest first. Undo and redo only move among them.
pub spec fn History.steps(self) -> [Step<T>] { @past + @future.reversed() }

pub fn History.new<T: Owned>(take first: T) -> History<T> { History { present: Frozen.of(first) } }

pub fn History.record(edit self, take next: T) {
  claim identical(@present.value, next)
  claim identical(@past, old @past + [Step { before: old @present, after: @present }])

  before = replace(edit @present, Frozen.of(next))
  @past.push(Step { before, after: @present })
  @future.clear()
}

// Replaces the present version, without making a step to undo.
pub fn History.amend(edit self, take same: T) {
  claim identical(@past, old @past) and identical(@future, old @future)

  @present = Frozen.of(same)
}

// Returns false if there's nothing to undo.
pub fn History.undo(edit self) -> Bool {
  claim identical(@steps(), (old self).steps())
  claim result == (old @past.size > 0) and @past.size == max(old @past.size - 1, 0)
  claim identical(@present, if result { @steps()[@past.size].before } else { old @present })

  step = @past.pop() else return false
  @present = step.before
  @future.push(step)
  true
}

// Returns false if there's nothing to redo.
pub fn History.redo(edit self) -> Bool {
  claim identical(@steps(), (old self).steps())
  claim result == (old @future.size > 0) and @future.size == max(old @future.size - 1, 0)
  claim identical(@present, if result { @steps()[old @past.size].after } else { old @present })

  step = @future.pop() else return false
  @present = step.after
  @past.push(step)
  true
}

test "undo and redo walk the versions, and a new one ends redo" {
  var history = History.new(1)
  history.record(2)
  expect history.undo() and history.present.value == 1 and not history.undo()
  expect history.redo() and history.present.value == 2 and history.undo()
  history.record(3)
  expect not history.redo() and history.undo() and history.present.value == 1
}
