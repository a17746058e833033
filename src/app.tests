import random

test "whatever is done can be undone and redone" (commands: List<Command>) {
  var app = App.new(Problem {})
  for command in [Command.add_corner, :right, :add_corner, :up, :add_corner, :finish] + commands {
    app.perform(command)
  }

  app.perform(:cancel)
  app.answer_drop(true)
  for _ in commands { app.perform(:redo) }
  latest = copy app.problem()
  for _ in 0..=commands.size { app.perform(:undo) }
  expect app.problem() == Problem {}
  for _ in 0..=commands.size { app.perform(:redo) }
  expect app.problem() == latest
}

test "a case only changes or appears while it's on the screen" (seed: u64) {
  choices: List<Command> = [
    :add_point,
    :next_case,
    :previous_case,
    :new_case,
    :copy_case,
    :delete_case,
  ] + [Command.undo, :undo, :redo, :redo]
  var app = App.new(Problem {}), rng = random.new(seed)
  for _ in 0..40 {
    var others = copy app.problem().cases
    app.perform(choices[rng.below(choices.size)])
    var cases = copy app.problem().cases
    if cases.size < others.size { continue }

    if cases.size == others.size { _ = others.remove(app.case()) }
    _ = cases.remove(app.case())
    expect cases == others
  }
}
