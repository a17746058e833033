// How the tests type into the editor, with no terminal.
import extra/term_ui as ui
import extra/tui
import ./app { App }
import ./problem { Problem }
import ./view

// A new problem, open on a screen.
pub data Editor { app: App, session: ui.Session }

pub fn Editor.new(columns: Int = 80, rows: Int = 24) -> Editor {
  Editor { app: App.new(Problem {}), session: ui.Session.new((columns, rows)) }
}

// Types the keys, and returns the screen.
pub fn Editor.press(edit self, keys: Str) -> tui.Frame {
  @session.send_keys(keys, uses_alt: false)
  @session.render((edit provider) => with ui.View = edit provider { view.show(edit @app) })
}

// Each of these types the keys into a new editor.

pub fn app_after(keys: Str) -> App {
  var editor = Editor()
  _ = editor.press(keys)
  editor.app
}

pub fn frame_after(keys: Str) -> tui.Frame {
  var editor = Editor()
  editor.press(keys)
}

pub fn screen_after(keys: Str) -> Text { frame_after(keys).text() }
