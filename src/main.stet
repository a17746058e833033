// sketcher FOLDER
//
// Draws geometry test cases for a programming contest problem, which is kept in FOLDER.
import cli
import io
import json
import screen_io { ScreenIo }
import sockets
import tasks
import terminal
import extra/term_ui as ui
import ./app { App }
import ./export { Export }
import ./problem { Problem }
import ./storage
import ./view

// Draws geometry test cases for a programming contest problem, which is kept in FOLDER.
data Options { folder: cli.File }

Options is cli.Cli { folder as "FOLDER" }

// How long the program has to finish after a signal such as SIGTERM.
const time_to_stop = 5s
const retry_interval = 200ms

// No command uses Alt, so Esc and a quick second key are two keys.
const screen_options = ui.Options { uses_mouse: false, uses_alt: false }

// The problem is only saved while its folder is locked, and never over one that couldn't be read.
claim before storage.save(_, _, _) { storage.reserve returned _ and storage.load returned _ }
claim before storage.keep_outside_version(_, _) { storage.reserve returned _ }

// Nothing else writes, so nothing removes or changes an earlier export.
claim never uses files except [
  storage.reserve,
  storage.load,
  storage.holds,
  storage.keep_outside_version,
  storage.save,
  storage.sync,
  storage.write_export,
]

type Failure { message: LogLine }

// `saved` is the problem that was last read or saved, and then each one that has failed to be saved
// since. A save can fail after it has taken effect, so the folder may hold any of them.
// A problem `is_new` if it had no file at the start, and has never been changed.
type State { app: App, saved: List<Problem>, is_new: Bool }

fn State.has_changes(self) -> Bool { @saved.size > 1 or not @saved.has(@app.problem()) }

fn State.save(edit self, folder: Path) {
  claim before storage.save(_, saving, _) { saving == (old self).app.problem() }

  @is_new = false
  problem = copy @app.problem()
  @saved.push_unique(copy problem)
  expected = copy @saved

  // Otherwise a panic in the save would make the screen take back the change.
  copy_name = tasks.isolated(() => storage.save(folder, problem, expected))
  @saved = [problem]
  if copy_name is not none { @app.outside_copy = copy_name }
}

// A change is saved before it's shown, since a timer wouldn't run during an export, while keys are
// waiting or after Ctrl-Z. Drawing goes on after a failure, and the save is tried again.
fn State.autosave(edit self, folder: Path) {
  if @has_changes() and (@app.save_failure is none or ui.every("save", retry_interval)) {
    @app.save_failure = none
    @save(folder) catch e { @app.save_failure = "{e}" }
  }
}

// Something else may have changed the file, so ending counts as a save even with no change here.
fn State.save_at_end(edit self, folder: Path) {
  claim if succeeds and ((old self).has_changes() or not old @is_new) {
    (any storage.holds(_, held) returned true { held == (old self).app.problem() })
      or any storage.save(_, saving, _) returned _ { saving == (old self).app.problem() }
  }

  if @is_new and not @has_changes() { return }
  if storage.holds(folder, @app.problem()) {
    if @has_changes() { storage.sync(folder) }
    return
  }

  // The save would make this copy too, but wouldn't name it if it then failed.
  if storage.keep_outside_version(folder, @saved) is some(name) {
    Log.line("sketcher: an outside change to problem.json was kept as {name}")
  }

  @save(folder)
}

fn export_tests(edit app: App, folder: Path) {
  claim before storage.write_export(_, export) { export.problem == (old app).problem() }

  app.open(:drawing)
  export = Export.of(app.problem())
  name = storage.write_export(folder, export) catch e {
    app.notice = :refusal("The export failed: {e}")
    return
  }

  app.notice = :news("Wrote {name}: {export.summary()}. See its report.txt.")
}

fn run_screen(edit state: State, folder: Path) -> ui.Ending {
  (ending, received) = terminal.full_screen(time_to_stop, screen => with ScreenIo = screen.io() {
    ui.run(edit state, screen_options, (edit draft, edit provider) => with ui.View = edit provider {
      view.show(edit draft.app)
      draft.autosave(folder)
      if draft.app.mode is :exporting { export_tests(edit draft.app, folder) }
    })
  })

  // If a signal stopped the program, it exits by that signal once main has returned.
  if received is some(signal) { Signals.exit_with_signal(signal) }
  ending
}

// The screen no longer catches signals, and a second Ctrl-C mustn't cut this save short.
fn save_or_print(edit state: State, folder: Path) {
  sockets.ignore_signals([:int, :term, :hup], () => state.save_at_end(folder)) catch e {
    Console.print(state.app.problem().to_json())
    fail Failure { message: "can't save the problem, so it's printed above: {e}" }
  }
}

fn run(folder: Path) -> ui.Ending {
  // However the screen closes, there's a last save, and the run fails if that does.
  claim after run_screen(_, _) returned _ { State.save_at_end called }
  claim after run_screen(_, _) failed _ { State.save_at_end called }
  claim if succeeds { last State.save_at_end returned _ }

  _lock = storage.reserve(folder) catch e {
    if e.reason is :busy {
      fail Failure { message: "that problem is open in another sketcher" }
    }

    fail Failure { message: "can't use the folder: {e}" }
  }

  loaded = storage.load(folder) catch e {
    match e {
      io.Error(reason) => fail Failure { message: "can't read the problem: {reason}" }
      json.Error(reason) => fail Failure { message: "problem.json isn't valid: {reason}" }
    }
  }

  problem = copy loaded else Problem {}
  var state = State { app: App.new(problem), saved: [problem], is_new: loaded is none }
  ending = run_screen(edit state, folder) catch e {
    save_or_print(edit state, folder)
    fail Failure { message: "can't use the terminal: {e}" }
  }

  save_or_print(edit state, folder)
  ending
}

fn main() -> u8 {
  options = cli.read<Options>("sketcher") catch e { return cli.report(e) }
  ending = run(options.folder.path()) catch failure {
    return io.report(1, "sketcher: {failure.message}")
  }

  match ending {
    :quit => 0
    :interrupted => 130  // as a shell reports Ctrl-C
  }
}
