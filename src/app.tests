test "whatever is done can be undone and redone" (commands: List<Command>) {
  var app = App.new(Problem {})
  for command in [Command.add_corner, :right, :add_corner, :up, :add_corner, :finish] + commands {
    app.perform(command)
  }

  app.perform(:cancel)
  for _ in commands { app.perform(:redo) }
  latest = copy app.problem()
  for _ in 0..=commands.size { app.perform(:undo) }
  expect app.problem() == Problem {}
  for _ in 0..=commands.size { app.perform(:redo) }
  expect app.problem() == latest
}
