// sketcher FOLDER
//
// Draws geometry test cases for a programming contest problem, which is kept in FOLDER.
import cli
import io
import json
import screen_io { ScreenIo }
import sockets
import terminal
import extra/term_ui as ui
import ./app { App }
import ./export { Export }
import ./saving { State }
import ./storage
import ./view

// Draws geometry test cases for a programming contest problem, which is kept in FOLDER.
data Options { folder: cli.File }

Options is cli.Cli { folder as "FOLDER" }

// How long the program has to finish after a signal such as SIGTERM.
const time_to_stop = 5s

// No command uses Alt, so Esc and a quick second key are two keys.
const screen_options = ui.Options { uses_mouse: false, uses_alt: false }

// The problem is only saved once its folder is locked, and problem.json has been read or found
// missing at the start.
claim before storage.save(_, _, _, _) { storage.reserve returned _ and storage.load returned _ }

// Nothing else writes, so nothing removes or changes an earlier export.
claim never uses files except [storage.reserve, storage.load, storage.save, storage.write_export]

type Failure { message: LogLine }

fn export_tests(edit app: App, folder: Path) {
  claim before storage.write_export(_, export) { export.problem == (old app).problem() }

  app.open(:drawing)
  export = Export.of(app.problem())
  name = storage.write_export(folder, export) catch e {
    app.notice = :refusal("The export failed: {e}")
    return
  }

  app.notice = :news("Wrote {name}: {export.summary()}. See its report.txt.")
}

fn run_screen(edit state: State, folder: Path) -> ui.Ending {
  (ending, received) = terminal.full_screen(time_to_stop, screen => with ScreenIo = screen.io() {
    ui.run(edit state, screen_options, (edit draft, edit provider) => with ui.View = edit provider {
      view.show(edit draft.app)
      draft.autosave(folder)
      if draft.app.mode is :exporting { export_tests(edit draft.app, folder) }
    })
  })

  // If a signal stopped the program, it exits by that signal once main has returned.
  if received is some(signal) { Signals.exit_with_signal(signal) }
  ending
}

// The screen no longer catches signals, and a second Ctrl-C mustn't cut this save short.
fn save_or_print(edit state: State, folder: Path) {
  sockets.ignore_signals([:int, :term, :hup], () => state.save_at_end(folder)) catch e {
    Console.print(state.app.problem().to_json())
    fail Failure { message: "can't save the problem, so it's printed above: {e}" }
  }
}

fn run(folder: Path) -> ui.Ending {
  // However the screen closes, there's a last save, and the run fails if that does.
  claim after run_screen(_, _) returned _ { State.save_at_end called }
  claim after run_screen(_, _) failed _ { State.save_at_end called }
  claim if succeeds { last State.save_at_end returned _ }

  _lock = storage.reserve(folder) catch e {
    if e.reason is :busy {
      fail Failure { message: "that problem is open in another sketcher" }
    }

    fail Failure { message: "can't use the folder: {e}" }
  }

  loaded = storage.load(folder) catch e {
    match e {
      io.Error(reason) => fail Failure { message: "can't read the problem: {reason}" }
      json.Error(reason) => fail Failure { message: "problem.json isn't valid: {reason}" }
    }
  }

  var state = State.new(loaded)
  ending = run_screen(edit state, folder) catch e {
    save_or_print(edit state, folder)
    fail Failure { message: "can't use the terminal: {e}" }
  }

  save_or_print(edit state, folder)
  ending
}

fn main() -> u8 {
  options = cli.read<Options>("sketcher") catch e { return cli.report(e) }
  ending = run(options.folder.path()) catch failure {
    return io.report(1, "sketcher: {failure.message}")
  }

  match ending {
    :quit => 0
    :interrupted => 130  // as a shell reports Ctrl-C
  }
}
