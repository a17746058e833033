// The state of the editor, and what each command does to it. There are no ports here.
import ./camera { Camera }
import ./coincidences { Coincidence }
import ./commands { Command }
import ./drawing { Drawing, Edge, Polygon, Vertex }
import ./geometry { Limits, Point, Segment }
import ./guide { Guide, Heading, NearTrack }

part aiming, cases, editing, setting_up

import ./history { History }
import ./layout { Layout }
import ./near_misses { NearMiss }
import ./problem { Problem }
import ./promises { Promise }
import ./rules { Rules, Verdict }
import ./typed

// What the keys are going to.
pub type Mode =
  | drawing
  | going_to
  | browsing(selected: Size)
  | editing_rules(row: Size)
  | typing_limits
  | helping
  // Whether to drop the corners of the unfinished polygon.
  | asking_to_drop
  // These two are requests, which main and the view carry out at once.
  | exporting
  | quitting

// What the pen is in the middle of. A polygon joins the drawing only once it's closed.
pub type Gesture = idle | outlining(corners: List<Point>) | carrying(Vertex)

// The line at the bottom of the screen, which lasts until the next command.
pub type Notice = silent | news(Text) | refusal(Text)

// A command or an entry at a prompt can't be carried out, and has changed nothing.
type Refusal { reason: Text }

// What's known about the drawing. It's worked out once for each change.
pub data Findings {
  coincidences: List<Coincidence>,
  near_misses: List<NearMiss>,
  verdicts: List<Verdict>,
}

// The list on the screen has a row for each coincidence, and then one for each near miss.
pub fn Findings.row_count(self) -> Size { @coincidences.size + @near_misses.size }

fn Findings.near_miss_at(self, row: Size) -> NearMiss? {
  @near_misses.get(row - @coincidences.size)
}

pub fn Findings.label_at(self, row: Size) -> Text {
  if @near_miss_at(row) is some(miss) { miss.label() } else { @coincidences[row].label() }
}

// The vertices and the edges that take part.
pub fn Findings.members_at(self, row: Size) -> (List<Vertex>, List<Edge>) {
  miss = @near_miss_at(row) else return @coincidences[row].members()
  ([miss.vertex], [miss.edge])
}

// A problem, and the case that's on the screen.
pub data Page { problem: Problem, case: Size } where case < problem.cases.size

// Deleting a case renumbers those after it, so a number only names the same case if the count is
// the same too.
fn Page.shows_same_case(self, other: Page) -> Bool {
  @case == other.case and @problem.cases.size == other.problem.cases.size
}

spec fn Page.is_valid(self) -> Bool { @problem.rules.allow(@problem.cases[@case].value) }

pub type App {
  history: History<Page>,
  pub readonly findings: Frozen<Findings>,
  pub pen: Point = geometry.origin,
  pub gesture: Gesture = :idle,
  // The two pins that the chosen line runs through.
  pub line_start: Point? = none,
  pub line_end: Point? = none,
  // What Tab and e last went to. They may be out of date, so use `vertex_at_pen` and `chosen_edge`.
  last_vertex: Vertex? = none,
  last_edge: Edge? = none,
  pub camera: Camera = Camera.new(),
  pub mode: Mode = :drawing,
  // What has been typed at the open prompt.
  pub entry: Text = "",
  pub notice: Notice = :silent,
  // Why the latest save failed. It's shown until one succeeds.
  pub save_failure: Text? = none,
  // The file that has the latest outside change to problem.json. It's shown until the program ends.
  pub outside_copy: Text? = none,
}
  // The findings are never out of date: they're those of the case that's on the screen.
  claim @findings == examine(@history.present.value)
  // So they say that it's valid just when it keeps all of the rules.
  claim rules.are_all_kept(@findings.verdicts) == @history.present.is_valid()
  // Only a real change to the problem adds a step, or drops one that could be redone.
  claim every method {
    if @history.present.problem == old @history.present.problem {
      identical(@history.steps(), (old @history).steps())
    }
  }

const far = 10

pub fn App.new(take problem: Problem) -> App {
  page = Page { problem, case: 0 }
  var app = App { findings: examine(page), history: History.new(page) }
  app.show_case()
  app
}

pub fn App.drawing(self) -> read Drawing {
  @history.present.problem.cases[@history.present.case].value
}

pub fn App.problem(self) -> read Problem { @history.present.problem }
pub fn App.case(self) -> Size { @history.present.case }
pub fn App.rules(self) -> read Rules { @history.present.problem.rules }

// Every change to the problem comes through here, so that it can be undone.
fn App.revise(edit self, change: fn(edit Page)) {
  var page = copy @history.present.value
  change(edit page)
  _ = @change_history(:record(page))
}

type HistoryChange = record(Page) | amend(Page) | undo | redo

// Every change to the history comes through here, so that the findings keep up with it. Returns
// false if there's nothing to record, undo or redo.
fn App.change_history(edit self, take change: HistoryChange) -> Bool {
  match take change {
    :record(page) => {
      if page.problem == @problem() { return false }
      @history.record(page)
    }
    :amend(page) => @history.amend(page)
    :undo => if not @history.undo() { return false }
    :redo => if not @history.redo() { return false }
  }

  @findings = examine(@history.present.value)
  true
}

fn examine(page: Page) -> Frozen<Findings> {
  claim result.coincidences == coincidences.find_all(page.problem.cases[page.case].value)
  claim result.near_misses == near_misses.find_all(page.problem.cases[page.case].value)
  claim result.verdicts == page.problem.rules.judge(page.problem.cases[page.case].value)

  drawing = page.problem.cases[page.case].value
  Frozen.of(Findings {
    coincidences: coincidences.find_all(drawing),
    near_misses: near_misses.find_all(drawing),
    verdicts: page.problem.rules.judge(drawing),
  })
}

pub fn App.perform(edit self, command: Command) {
  @notice = :silent
  @carry_out(command) catch refusal { @show_refusal(refusal) }
}

fn App.show_refusal(edit self, refusal: Refusal) { @notice = :refusal(refusal.reason) }

fn App.carry_out(edit self, command: Command) {
  if command.needs_idle_pen { @check_idle() }
  match command {
    :left => @move_pen(-1, 0)
    :down => @move_pen(0, -1)
    :up => @move_pen(0, 1)
    :right => @move_pen(1, 0)
    :far_left => @move_pen(-far, 0)
    :far_down => @move_pen(0, -far)
    :far_up => @move_pen(0, far)
    :far_right => @move_pen(far, 0)
    :go_to => @open(:going_to)
    :zoom_in => @camera.zoom_in(@pen)
    :zoom_out => @camera.zoom_out(@pen)
    :fit => @camera.fit(@drawing().places() + [@pen])
    :add_point => @add_point()
    :add_corner => @add_corner()
    :finish => @finish()
    :cancel => @cancel()
    :next_vertex => @visit_vertex(:forward)
    :previous_vertex => @visit_vertex(:backward)
    :pin_start => @line_start = @pen
    :pin_end => @line_end = @pen
    :next_edge => @choose_edge(:forward)
    :previous_edge => @choose_edge(:backward)
    :next_on_line => @jump(0, :forward)
    :previous_on_line => @jump(0, :backward)
    :next_miss_left => @jump(1, :forward)
    :previous_miss_left => @jump(1, :backward)
    :next_miss_right => @jump(-1, :forward)
    :previous_miss_right => @jump(-1, :backward)
    :carry => @carry()
    :insert_corner => @insert_corner()
    :delete_vertex => @delete_vertex()
    :delete_polygon => @delete_polygon()
    :reverse_polygon => @reverse_polygon()
    :undo => @undo()
    :redo => @redo()
    :browse => @browse()
    :edit_rules => @open(:editing_rules(0))
    :next_case => @turn_page(1)
    :previous_case => @turn_page(-1)
    :new_case => @add_case(Drawing {})
    :copy_case => @add_case(copy @drawing())
    :delete_case => @delete_case()
    :export => @open(:exporting)
    :help => @open(:helping)
    :quit => @open(:quitting)
  }
}

pub fn App.open(edit self, mode: Mode) {
  @mode = mode
  @entry.clear()
  @notice = :silent
}

// Moves the pen by so many marks.
fn App.move_pen(edit self, across: Int, up: Int) {
  step = i128(@camera.step())
  @pen = Point.at(@pen.x + across * step, @pen.y + up * step)
    else fail Refusal { reason: "That would leave the grid, which ends at ±1e18." }

  // A move can make the lines below the grid wrap, and that mustn't change the next move's step.
  @camera.settle()
}

pub fn App.close_prompt(edit self) {
  @open(if @mode is :typing_limits { :editing_rules(0) } else { :drawing })
}

// Acts on what has been typed at the open prompt, which stays open if that's refused.
pub fn App.accept_entry(edit self) {
  {
    if @mode is :typing_limits { @set_limits_from_entry() } else { @go_to_entry() }
    @close_prompt()
  } catch refusal {
    @show_refusal(refusal)
  }
}

fn App.go_to_entry(edit self) {
  (x, y) = typed.pair(@entry)
    else fail Refusal { reason: "Type two whole numbers from -1e18 to 1e18." }
  @pen = Point { x, y }
}

fn App.check_idle(self) {
  if @gesture is not :idle {
    fail Refusal { reason: "First press Enter to finish, or Esc to cancel." }
  }
}
