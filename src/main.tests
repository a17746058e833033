// These tests run the real main on a simulated machine, where waiting takes no time. What several
// subjects need comes first, and each subject begins with its own helpers.
import sockets { FakeSignals }
import system { FakeDisk, FakeEnv, FakeLog, FakeStdin, FakeStdout }
import unix { FakeTerminal }
import extra/tui
import server/scenarios {
  HostProcess, becomes_true, read_file, run_command, start_command, write_file,
}
import ./drawing { Drawing }
import ./geometry { Point }
import ./keyboard { Edit, change_rule, ctrl_c, esc, set_limits }
import ./problem { Problem }
import ./samples { points }

const problem_file = "fence/problem.json"
const first_copy = "fence/problem-outside-001.json"

fn start() -> HostProcess {
  sketcher = start_command("fence", has_terminal: true)
  expect becomes_true(2s, () => screen(sketcher).contains("Pen"))
  sketcher
}

fn screen(sketcher: HostProcess) -> Text {
  var pane = tui.Pane.new(80, 24, 0)
  _ = pane.push(sketcher.terminal_output().bytes)
  pane.frame(0).text()
}

// Types the keys, and waits for the screen to show the text.
fn press(sketcher: HostProcess, keys: Str, expected: Str) {
  sketcher.type_text(keys)
  expect becomes_true(2s, () => screen(sketcher).contains(expected))
}

// Types the keys, and cuts the power the moment that the screen shows the text.
fn press_and_cut_power(sketcher: HostProcess, keys: Str, expected: Str) {
  sketcher.type_text(keys)
  for _ in 0..2000 {
    if screen(sketcher).contains(expected) { return scenarios.power_loss() }
    scenarios.wait(1ms)
  }

  panic("it never showed {expected}")
}

// The ways to end the program that let it save, and the exit code of each.
table Exit | code: Int {
  quit     | 0
  ctrl_c   | 130
  sigterm  | 143
  sighup   | 129
}

// Ends the program, and returns the text that it leaves on the terminal once its screen has closed.
fn end(sketcher: HostProcess, exit: Exit) -> Text {
  match exit {
    :quit => sketcher.type_text("q")
    :ctrl_c => sketcher.type_text(ctrl_c)
    :sigterm => sketcher.signal(:term)
    :sighup => sketcher.signal(:hup)
  }

  expect sketcher.wait_for_exit(6s) == exit.code
  screen(sketcher).trim()
}

fn saved_problem() -> Problem {
  text = read_file(problem_file) else return Problem {}
  json.try_decode<Problem>(text) else panic("the file is damaged")
}

fn saved_points() -> List<List<Point>> { saved_problem().cases.map(case => copy case.points) }

fn saved_point_count() -> Size { saved_problem().cases[0].points.size }

// A problem as something else might write it, with one point in each case.
fn outside_problem(places: [(Int, Int)]) -> Text {
  cases = places.map(((x, y)) => "\{\"points\":[\{\"y\":{y},\"x\":{x}}]}")
  "\{\"cases\":[{cases.join(",")}]}"
}

const pulled = outside_problem([(5, 5), (6, 6)])

// What something else may do to problem.json between two of the user's changes.
type Meddling = leave_alone | replace | damage | remove

// ---- Starting, and the terminal ----

test "a problem is saved at once on quitting, and opens with all of it in sight" with scenarios {
  scenarios.run(main, autostart: false, () => {
    first = start()
    first.type_text("g5 7\r g1e9 0\r q")
    expect first.wait_for_exit(2s) == 0
    press(start(), "", each("Pen (5, 7) at p1", "●p2"))
  })
}

test "a problem from before Rectilinear opens with it off, and can save it" with scenarios {
  earlier = `{"rules":{"limits":{"low":0,"high":6},"layout":"polygons_and_points","promises":[]},`
    + `"cases":[{"points":[],"polygons":[{"corners":[{"x":0,"y":0},{"x":4,"y":0},{"x":4,"y":3}]}]}]}`
  row = "Rectilinear       every edge is horizontal or vertical"
  scenarios.run(main, autostart: false, () => {
    write_file(problem_file, earlier)
    first = start()
    expect screen(first).contains(": Valid")
    press(first, "p", "[ ] {row}")
    expect screen(first).lines().last_where(line => line.contains("[ ]"))?.contains(row) == true

    press(first, "{keyboard.end} {esc}", "NOT VALID")
    scenarios.wait(1s)
    first.type_text("q")
    expect first.wait_for_exit(2s) == 0

    second = start()
    expect screen(second).contains("NOT VALID")
    press(second, "p", "[x] {row}")
  })
}

test "a file that isn't a problem is left alone" with scenarios {
  damaged = each(
    "shopping list",
    `{"cases":[]}`,
    `{"cases":[{"points":[{"x":1000000000000000001,"y":0}]}]}`,
    `{"cases":[{"polygons":[{"corners":[]}]}]}`,
    `{"rules":{"limits":{"low":1,"high":0}}}`,
    `{"rules":{"promises":["round"]}}`,
  )

  scenarios.run(main, autostart: false, () => {
    write_file(problem_file, damaged)
    result = run_command("fence")
    expect result.exit_code == 1 and result.stderr.contains("problem.json isn't valid")
    expect read_file(problem_file) == damaged
  })
}

test "a second copy can't open the same problem" with scenarios {
  scenarios.run(main, autostart: false, () => {
    first = start()
    second = run_command("fence", has_terminal: true)
    expect second.exit_code == 1 and (second.stdout + second.stderr).contains("open in another")
    press(first, " ", "at p1")
  })
}

test "it says so if there's no terminal" with scenarios {
  scenarios.run(main, autostart: false, () => {
    result = run_command("fence")
    expect result.exit_code == 1 and result.stderr.contains("can't use the terminal")
  })
}

test "the terminal is put back after q, Ctrl-C and SIGTERM"
    with Env = FakeEnv { vars: Map(), arguments: ["fence"] },
      Fs, Disk, FileInfo, FileControl = FakeDisk.new(),
      Log = FakeLog.new(),
      Signals = FakeSignals.new(),
      Stdin = FakeStdin { input: [], stays_open: true },
      Stdout, Console = FakeStdout.new(),
      Terminal = FakeTerminal.new() {
  // If the key or the signal were lost, the program would rightly keep running.
  run_as_written()
  (key, code) = each(("q", 0), (ctrl_c, 130), ("", 130))
  if key.is_empty() { Signals.after(1s, :term) } else { Stdin.after(1s, key) }
  expect main() == code and Terminal.mode is :normal
  expect (Signals.exit_signal == :term) == key.is_empty()
}

test "Ctrl-C ends the program while it asks about dropping corners" with scenarios {
  scenarios.run(main, autostart: false, () => {
    sketcher = start()
    press(sketcher, " vlv{esc}", "Drop 2 corners?")
    expect end(sketcher, :ctrl_c).is_empty() and saved_point_count() == 1
  })
}

// ---- Saving each change ----

test "whatever the screen has shown is on the disk" (edits: [Edit; 8]) with scenarios {
  keys = " {edits.map(each => each.keys).join("")}g777 777\r"
  scenarios.run(main, autostart: false, () => {
    press_and_cut_power(start(), keys, "Pen (777, 777)")
    expect saved_problem() == keyboard.app_after(keys).problem()
  })
}

test "work outlasts Ctrl-C, a signal, a kill and a power cut" with scenarios {
  scenarios.run(main, autostart: false, () => {
    interrupted = start()
    interrupted.type_text(" {ctrl_c}")
    expect interrupted.wait_for_exit(2s) == 130 and saved_point_count() == 1

    stopped = start()
    press(stopped, "l ", "at p2")
    stopped.signal(:term)
    _ = stopped.wait_for_exit(6s)
    expect saved_point_count() == 2

    press(start(), "k ", "at p3")
    scenarios.wait(1s)
    scenarios.power_loss()
    expect saved_point_count() == 3
  })
}

test "a failed save is shown, tried again, and printed as a last resort" with scenarios {
  scenarios.run(main, autostart: false, () => {
    sketcher = start()
    scenarios.set_disk_fault(:full)
    press(sketcher, " ", "Not saved")
    scenarios.set_disk_fault(:ok)
    expect becomes_true(
      2s,
      () => saved_point_count() == 1 and not screen(sketcher).contains("Not saved"),
    )

    scenarios.set_disk_fault(:full)
    sketcher.type_text("g4321 0\r q")
    expect sketcher.wait_for_exit(2s) == 1 and sketcher.terminal_output().contains(`"x": 4321`)
  })
}

// ---- Outside changes to problem.json ----

// One change, and how many of its save's writes work if the disk fails for a while.
data Round { meddling: Meddling, good_writes: WriteCount? }
type WriteCount = Int where 0 <= it <= 15

test "a drawing that's put in problem.json while it's open isn't lost" with scenarios {
  scenarios.run(main, autostart: false, () => {
    sketcher = start()
    press(sketcher, " ", "at p1")
    write_file(problem_file, pulled)
    press(sketcher, "l ", "at p2")
    expect saved_point_count() == 2 and scenarios.count_files_containing(pulled) == 1
    expect read_file(first_copy) == pulled
    press(sketcher, "l ", each("at p3", "was moved to problem-outside-001.json"))
  })
}

test "an outside version that comes back gets no second copy" with scenarios {
  scenarios.run(main, autostart: false, () => {
    sketcher = start()
    press(sketcher, " ", "at p1")
    write_file(problem_file, "first")
    press(sketcher, "l ", "at p2")
    write_file(problem_file, "second")
    press(sketcher, "l ", "An outside change to problem.json was moved to problem-outside-002.json")
    write_file(problem_file, "first")

    expect end(sketcher, :quit)
      == "sketcher: an outside change to problem.json was kept as problem-outside-001.json"
    expect read_file(first_copy) == "first"
    expect read_file("fence/problem-outside-002.json") == "second"
    expect read_file("fence/problem-outside-003.json") is none
    expect saved_points() == [points([(0, 0), (1, 0), (2, 0)])]
  })
}

test "what others write is kept once, and nothing else is copied" (rounds: [Round; 4])
    with scenarios {
  scenarios.run(main, autostart: false, () => {
    sketcher = start()
    var theirs = List<Text>()
    for i, round in rounds {
      match round.meddling {
        :leave_alone => {}
        :remove => if i > 0 { scenarios.remove_file(problem_file) }
        :replace => theirs.push(outside_problem([(i, 9)]))
        :damage => theirs.push("<<<<<<< \"cases\" {i}")
      }

      if round.meddling is :replace | :damage { write_file(problem_file, theirs[theirs.size - 1]) }

      if round.good_writes is some(count) {
        scenarios.set_disk_fault(:error_after(count), optional: true)
      }

      press(sketcher, "l ", "at p{i + 1}")
      scenarios.wait(1s)
      scenarios.set_disk_fault(:ok)
      scenarios.wait(1s)

      expect saved_point_count() == i + 1
      expect theirs.all(text => scenarios.count_files_containing(text) == 1)
      expect scenarios.count_files_containing(`"cases"`) == 1 + theirs.size
    }
  })
}

test "a kill, a power cut or a bad disk at any write loses no outside change" with scenarios {
  // The outside change is found by an ordinary save, or else by the last one.
  (drawn_before, drawn_after) = each(("", " "), (" ", ""))
  scenarios.run(main, autostart: false, () => {
    sketcher = start()
    if not drawn_before.is_empty() { press(sketcher, drawn_before, "at p1") }
    write_file(problem_file, pulled)
    var exit_code: Int? = none
    simulate(() => {
      sketcher.type_text("{drawn_after}q")
      exit_code = sketcher.wait_for_exit(10m)
    })

    expect exit_code != 0 or saved_points() == [points([(0, 0)])]
    expect read_file(problem_file) == pulled or read_file(first_copy) == pulled
  })
}

// ---- The last save ----

test "ending saves my problem over an older one that was put back, and keeps that" with scenarios {
  scenarios.run(main, autostart: false, () => {
    sketcher = start()
    press(sketcher, " ", "at p1")
    older = read_file(problem_file) else panic("it wasn't saved")
    press(sketcher, "cl k ", "at p2")
    write_file(problem_file, older)

    said = end(sketcher, each(Exit.all))
    expect saved_points() == [points([(0, 0)]), points([(1, 0), (1, 1)])]
    expect read_file(first_copy) == older
    expect said.contains("problem-outside-001.json")
  })
}

test "quitting with no change mends a problem.json that was cut short or deleted" with scenarios {
  scenarios.run(main, autostart: false, () => {
    first = start()
    first.type_text(" l q")
    expect first.wait_for_exit(2s) == 0
    whole = read_file(problem_file) else panic("it wasn't saved")

    second = start()
    remains: Text? = each(some("{whole.first_bytes(100)}"), none)
    if remains is some(text) {
      write_file(problem_file, text)
    } else {
      scenarios.remove_file(problem_file)
    }

    _ = end(second, :quit)
    expect read_file(first_copy) == remains
    third = start()
    press(third, "", "Pen (0, 0) at p1")
    press(third, "\t", "Pen (1, 0) at p2")
  })
}

test "however it ends, the folder has my problem and the outside version" with scenarios {
  // What an earlier run drew, if there was one, and then what this one does.
  (earlier, keys) = each(
    ("", " "),
    ("", " u"),
    ("", "{change_rule("Layout")}l"),
    (" l ", ""),
    (" u", ""),
    (" ", "cvlvkv\r"),
  )
  (meddling, exit) = (each(Meddling.all), each(Exit.all))
  scenarios.run(main, autostart: false, () => {
    first = start()
    press(first, "{earlier}g777 777\r", "Pen (777, 777)")
    _ = end(first, :quit)

    sketcher = start()
    press(sketcher, "{keys}g777 777\r", "Pen (777, 777)")
    mine = read_file(problem_file) else panic("it wasn't saved")
    theirs: Text? = match meddling {
      :leave_alone | :remove => none
      :replace => pulled
      :damage => "{mine.first_bytes(100)}"
    }

    if theirs is some(text) { write_file(problem_file, text) }
    if meddling is :remove { scenarios.remove_file(problem_file) }
    write_count = scenarios.count_writes_containing(`"cases"`)

    said = end(sketcher, exit)
    scenarios.power_loss()
    expect read_file(problem_file) == mine
    expect read_file(first_copy) == theirs
    expect if theirs is none { said.is_empty() } else { said.contains("problem-outside-001.json") }
    if meddling is :leave_alone {
      expect scenarios.count_writes_containing(`"cases"`) == write_count
    }
  })
}

test "ending leaves a file alone if it has my problem in another spelling" with scenarios {
  respelled = outside_problem([(0, 0)])
  scenarios.run(main, autostart: false, () => {
    sketcher = start()
    press(sketcher, " ", "at p1")
    write_file(problem_file, respelled)
    expect end(sketcher, :quit).is_empty() and read_file(problem_file) == respelled
    expect read_file(first_copy) is none
  })
}

test "a new problem that was never changed writes nothing, however it ends" with scenarios {
  theirs: Text? = each(none, some(pulled))
  scenarios.run(main, autostart: false, () => {
    sketcher = start()
    press(sketcher, "{set_limits("-1e9 1e9")}g7 7\r", "Pen (7, 7)")
    if theirs is some(text) { write_file(problem_file, text) }

    expect end(sketcher, each(Exit.all)).is_empty()
    expect read_file(problem_file) == theirs
    expect read_file(first_copy) is none
  })
}

test "a last save that fails prints my problem, and names any outside copy" with scenarios {
  scenarios.run(main, autostart: false, () => {
    sketcher = start()
    press(sketcher, "g4321 0\r ", "at p1")
    write_file(problem_file, "theirs")

    // The copy takes two syncs, and the save takes two more.
    good_syncs = each(0..5)
    is_saved = good_syncs == 4
    scenarios.set_disk_fault(:error_after(good_syncs), optional: is_saved)
    sketcher.type_text("q")
    expect sketcher.wait_for_exit(2s) == if is_saved { 0 } else { 1 }
    expect sketcher.terminal_output().contains(`"x": 4321`) == not is_saved
    if is_saved { expect saved_points() == [points([(4321, 0)])] }

    is_named = sketcher.terminal_output().contains("kept as problem-outside-001.json")
    expect is_named == (good_syncs >= 2)
    expect read_file(if is_named { first_copy } else { problem_file }) == "theirs"
  })
}

test "after a failed save, ending writes nothing if the file has my problem" with scenarios {
  scenarios.run(main, autostart: false, () => {
    sketcher = start()
    press(sketcher, " ", "at p1")
    scenarios.set_disk_fault(:full)
    press(sketcher, "l ", "Not saved")
    press(sketcher, "uk", "Pen (1, 1)")
    expect end(sketcher, :quit).is_empty() and saved_point_count() == 1
  })
}

test "ending finishes a save whose last sync failed" with scenarios {
  scenarios.run(main, autostart: false, () => {
    sketcher = start()
    scenarios.set_disk_fault(:error_after(1))
    press(sketcher, " ", "Not saved")
    expect saved_point_count() == 1
    scenarios.set_disk_fault(:ok)
    expect end(sketcher, :quit).is_empty()
    scenarios.power_loss()
    expect saved_point_count() == 1
  })
}

test "a second Ctrl-C or a late signal doesn't cut the last save short" with scenarios {
  scenarios.run(main, autostart: false, () => {
    sketcher = start()
    press(sketcher, " ", "at p1")
    write_file(problem_file, "theirs")
    scenarios.set_disk_fault(:slow(200ms))
    sketcher.type_text(ctrl_c)

    // Once the screen has closed, the terminal sends Ctrl-C as a signal.
    scenarios.wait(100ms)
    sketcher.signal(each(:int, :term, :hup))
    expect sketcher.wait_for_exit(6s) == 130
    expect read_file(problem_file) != "theirs" and saved_point_count() == 1
  })
}

// ---- Exporting ----

fn export_of_points(count: Size) -> Export {
  drawing = Drawing { points: List.filled_by(count, x => Point { x, y: 0 }) }
  Export.of(Problem { cases: [Frozen.of(drawing)] })
}

// How many of the export's files are in this folder, with just the right contents.
fn count_intact(folder: Str, export: Export) -> Size {
  export.files().count(((path, text)) => read_file("fence/{folder}/{path}") == text)
}

test "README.md's example exports the file that it shows" with scenarios {
  scenarios.run(main, autostart: false, () => {
    sketcher = start()
    press(sketcher, "vg10 6\rvg-2 7\rv\r\ten ] f{change_rule("Convex")}", "Layout, Convex")
    press(sketcher, "w", "Wrote export-001: 9 valid tests")
    expect end(sketcher, :quit).is_empty()
    expect read_file("fence/export-001/valid/01-original.in")
      == "1\n3\n0 0\n10 6\n-2 7\n2\n5 3\n7 4\n"
  })
}

test "an export files each case by its verdict, and leaves earlier exports alone" with scenarios {
  scenarios.run(main, autostart: false, () => {
    sketcher = start()
    press(sketcher, " l l w", "Wrote export-001: 8 valid tests, 0 invalid")
    write_file("fence/export-001/valid/01-original.out", "YES")

    press(sketcher, change_rule("No three in line"), "Pen (2, 0)")
    scenarios.wait(1s)
    press(sketcher, "w", "Wrote export-002: 0 valid tests, 1 invalid")

    contents = "0\n3\n0 0\n1 0\n2 0\n"
    expect read_file("fence/export-001/valid/01-original.in") == contents
    expect read_file("fence/export-001/valid/01-original.out") == "YES"
    expect read_file("fence/export-002/valid/01-original.in") is none
    expect read_file("fence/export-002/invalid/01.in") == contents
  })
}

test "an export takes the number after the highest, and a lone point has five variants"
    with scenarios {
  scenarios.run(main, autostart: false, () => {
    scenarios.main_host().edit_disk(disk => {
      for name in ["fence", "fence/export-007", "fence/export-old"] { disk.folders[name] = true }
    })

    press(
      start(),
      "{set_limits("0 10")}g3 4\r w",
      "Wrote export-008: 6 valid tests, 0 invalid, 0 left out. See its report.txt.",
    )

    for (word, place) in [
      ("shifted-high", "10 10"),
      ("shifted-low", "0 0"),
      ("reflected-x", "7 4"),
      ("reflected-y", "3 6"),
      ("reflected-diagonal", "4 3"),
    ] {
      expect read_file("fence/export-008/valid/01-{word}.in") == "0\n1\n{place}\n"
    }

    report = read_file("fence/export-008/report.txt") else panic("it has no report")
    for line in [
      "no enlarged variant: it's in one place, or over half as large as the limits",
      "no sheared-rising variant: its vertices are all on one rising diagonal",
      "no sheared-falling variant: its vertices are all on one falling diagonal",
    ] {
      expect report.contains("  {line}\n")
    }
  })
}

test "each odd unit of margin goes on the high side" with scenarios {
  scenarios.run(main, autostart: false, () => {
    press(start(), "{set_limits("0 9")} g2 1\r w", "Wrote export-001")
    report = read_file("fence/export-001/report.txt") else panic("it has no report")
    for (word, note, places) in [
      ("enlarged", "4 times as large", "0 2\n8 6"),
      ("sheared-rising", "sheared by 7", "0 0\n9 8"),
      ("sheared-falling", "sheared by 2", "0 7\n8 2"),
    ] {
      expect report.contains("  valid/01-{word}.in, {note}\n")
      expect read_file("fence/export-001/valid/01-{word}.in") == "0\n2\n{places}\n"
    }
  })
}

test "a change is saved before the export that has it" with scenarios {
  scenarios.run(main, autostart: false, () => {
    press_and_cut_power(start(), " w", "Wrote export-001")
    expect read_file("fence/export-001/valid/01-original.in") == "0\n1\n0 0\n"
    expect saved_point_count() == 1
  })
}

test "an export that fails is whole or missing, and can be tried again" with scenarios {
  scenarios.run(main, autostart: false, () => {
    sketcher = start()
    press(sketcher, " ", "at p1")
    scenarios.wait(1s)
    scenarios.set_disk_fault(:error_after(each(0..=9)))
    press(sketcher, "w", "The export failed")
    scenarios.set_disk_fault(:ok)

    // If only the last sync failed, the folder is already in place.
    is_in_place = read_file("fence/export-001/report.txt") is not none
    for word in ["original", "shifted-high", "shifted-low"] {
      expect (read_file("fence/export-001/valid/01-{word}.in") is not none) == is_in_place
    }

    press(sketcher, "w", if is_in_place { "Wrote export-002" } else { "Wrote export-001" })
  })
}

test "a kill, a power cut or a bad disk at any write loses nothing that was saved" with scenarios {
  scenarios.run(main, autostart: false, () => {
    first = start()
    first.type_text(" wq")
    expect first.wait_for_exit(2s) == 0
    (earlier, later) = (export_of_points(1), export_of_points(2))

    var exit_code: Int? = none
    second = start()
    simulate(() => {
      second.type_text("l wq")
      exit_code = second.wait_for_exit(10m)
    })

    expect saved_point_count() == 2 or (exit_code != 0 and saved_point_count() == 1)
    expect count_intact("export-001", earlier) == earlier.files().size

    is_in_place = later.files().any(((path, _)) => read_file("fence/export-002/{path}") is not none)
    expect count_intact("export-002", later) == if is_in_place { later.files().size } else { 0 }
  })
}
