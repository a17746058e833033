// What the screen shows, and where each key goes.
import extra/term_ui as ui
import extra/tui { Style }
import ./app { App, Gesture, Mode, RuleRow }
import ./camera { Area }
import ./commands
import ./plot
import ./rules { Rules }
import ./typed

// "Near miss: p2 right of A1-A2" just fits on one row, beside the borders and the scroll bar.
const side_columns = 31

// The list's borders, its second count and two rows, which the verdicts mustn't crowd out.
const least_list_rows = 5
const least_verdict_rows = 3

const good = Style { color: :green }
const bad = Style { color: :red, bold: true }
const muted = Style { dim: true }

// This runs again after every key, so it changes the state only inside a handler.
pub fn show(edit app: App) {
  ui.intercept_keys(event => {
    // Ctrl-C has to get through, to end the program.
    if app.mode is :asking_to_drop and event is not :key(:char('c'), :ctrl) {
      app.answer_drop(event is :key(:char('y'), :plain))
      return true
    }

    if app.mode is not :drawing { return false }
    :key(key, mods) = event else return false
    app.perform(commands.for_key(key, mods) else return false)
    true
  })

  ui.row(height: :fill, () => {
    grid(edit app)
    ui.with_size(width: :fixed(side_columns), (_, rows) => {
      verdict_list(app, max(rows - least_list_rows, least_verdict_rows))
      finding_list(edit app)
    })
  })

  pen_lines(app)
  notice_line(app)
  match app.mode {
    :drawing | :browsing(_) | :asking_to_drop | :exporting => {}
    :going_to => prompt(edit app, "Go to", "x y, such as 1e9 -25")
    :editing_rules(row) => rules_dialog(edit app, row)
    :typing_limits => prompt(edit app, "Coordinate limits", "lowest highest, such as 0 1e9")
    :helping => help_dialog(edit app)
    :quitting => ui.quit()
  }
}

fn grid(edit app: App) {
  ui.with_size((columns, rows) => {
    // This isn't in a handler, since a resize can hide the pen too. Repeating it changes nothing.
    app.camera.follow(app.pen, Area { columns, rows })
    ui.canvas((edit frame) => plot.paint(edit frame, app))
  })
}

// Broken rules come first, so that they're in sight on a small screen.
fn verdict_list(app: App, max_rows: Size) {
  verdicts = app.findings.verdicts
  is_valid = rules.are_all_kept(verdicts)
  title = "Case {app.case() + 1} of {app.problem().cases.size}: {if is_valid { "Valid" } else { "NOT VALID" }}"
  border_style = if is_valid { good } else { bad }
  ui.panel(title, height: :at_most(max_rows), border_style: border_style, () => {
    for verdict in verdicts {
      if verdict.breach is not none { ui.text("✗ {verdict.label()}", style: bad) }
    }

    kept = verdicts.filter(verdict => verdict.breach is none).map(verdict => verdict.label())
    if not kept.is_empty() { ui.text("✓ {kept.join(", ")}", style: good) }
  })
}

// The title has no room for both counts, so the second is on the line below it.
fn finding_list(edit app: App) {
  findings = copy app.findings
  count = findings.row_count()
  title = findings.coincidences.size.with_noun("coincidence", "coincidences")
  ui.panel(title, height: :fill, () => {
    ui.label(" and {findings.near_misses.size.with_noun("near miss", "near misses")}")
    :browsing(selected) = app.mode else return ui.scroll_list(
      "all",
      count,
      takes_focus: false,
      row => ui.text(findings.label_at(row)),
    )

    chosen = ui.list("findings", count, selected, row => ui.text(findings.label_at(row)))
    app.mode = :browsing(chosen)
    if ui.is_pressed(:enter) { app.visit_row(chosen) }
    if ui.is_pressed(:escape) { app.open(:drawing) }
  })
}

fn pen_lines(app: App) {
  vertex = if app.vertex_at_pen() is some(found) { " at {found.label()}" } else { "" }
  pen = "Pen {app.pen.label()}{vertex}"
  ui.with_size(height: :fixed(1), (columns, _) => ui.row(style: Style { reverse: true }, () => {
    ui.label(pen, width: :fill)
    ui.label(step_text(app.camera.step(), columns - pen.size))
  }))

  ui.text(line_status(app))
}

fn step_text(step: Int, room: Int) -> Text {
  in_full = "  step {step.with_commas()}"
  if in_full.size <= room { in_full } else { "  step {typed.shortest(step)}" }
}

// The verdict comes first, since long coordinates can fill the row.
fn line_status(app: App) -> Text {
  line = app.line() else return "No line yet. Pin one with a and b, or choose an edge with e."
  track = line.track_of(app.pen)
  side = if track > 0 { "left" } else { "right" }
  relation: Text = if track == 0 {
    "Exactly on"
  } else if track.abs() == 1 {
    "Barely {side} of"
  } else {
    "{track.abs()} tracks {side} of"
  }

  name: Text = if app.chosen_edge() is some(edge) {
    edge.label()
  } else {
    "{line.from.label()} to {line.to.label()}"
  }

  "{relation} the line {name}"
}

fn notice_line(app: App) {
  if app.save_failure is some(reason) { ui.text("Not saved: {reason}", style: bad) }
  if app.outside_copy is some(name) {
    ui.text("An outside change to problem.json was moved to {name}", style: bad)
  }

  if app.mode is :asking_to_drop and app.gesture is :outlining(corners) {
    return ui.text(
      "Drop {corners.size} corners? y drops them, any other key keeps them.",
      style: bad,
    )
  }

  match app.notice {
    :silent => ui.label(hint(app.mode, app.gesture), style: muted)
    :news(message) => ui.text(message, style: Style { bold: true })
    :refusal(reason) => ui.text(reason, style: bad)
  }
}

table hint(mode: Mode, gesture: Gesture) -> Str {
  :browsing(_)                | _             => "Up and Down highlight an entry  Enter go to it  Esc back"
  :editing_rules(_)           | _             => "Up and Down choose a rule  Space change it  Esc back"
  :going_to or :typing_limits | _             => "Enter accept  Esc back"
  :helping                    | _             => "Esc back"
  _                           | :idle         => "? help  Space point  v corner  n [ ] jump  p promises  w export  q quit"
  _                           | :outlining(_) => "v next corner  Enter close the polygon  Esc cancel"
  _                           | :carrying(_)  => "Enter put it down here  Esc leave it where it was"
}

fn help_dialog(edit app: App) {
  ui.dialog("help", "Keys", width: :fixed(72), () => {
    for (keys, effect) in commands.help_rows { ui.label("{keys.pad_end(14)}{effect}") }
    if ui.is_pressed(:escape) or ui.is_pressed(:char('?')) { app.open(:drawing) }
  })
}

fn rules_dialog(edit app: App, row: Size) {
  rows = RuleRow.list()

  // The list fills the dialog, and scrolls if the screen cuts that short. A list with a height of
  // its own would keep the chosen row in that height, and not on the screen.
  height = ui.Length.at_most(rows.size + 2)
  ui.dialog(
    "rules",
    "The problem's rules, for every case",
    width: :fixed(64),
    height: height,
    () => {
      chosen = ui.list("rules", rows.size, row, i => ui.label(rule_text(app.rules(), rows[i])))
      app.mode = :editing_rules(chosen)
      if ui.is_pressed(:enter) or ui.is_pressed(:char(' ')) { app.change_rule(rows[chosen]) }
      if ui.is_pressed(:escape) { app.open(:drawing) }
    },
  )
}

fn rule_text(declared: Rules, row: RuleRow) -> Text {
  match row {
    :limits => "Limits  {declared.limits.low} to {declared.limits.high}"
    :layout => "Layout  {declared.layout.title}"
    :promise(promise) => {
      mark = if declared.promises.has(promise) { "x" } else { " " }
      "[{mark}] {promise.title.pad_end(18)}{promise.meaning}"
    }
  }
}

fn prompt(edit app: App, title: Str, placeholder: Str) {
  ui.dialog(title, title, () => {
    if ui.text_input("entry", edit app.entry, placeholder: placeholder) { app.accept_entry() }
    if ui.is_pressed(:escape) { app.close_prompt() }
  })
}
