// The state of the editor, and what each command does to it. There are no ports here.
import ./camera { Camera }
import ./commands { Command }
import ./geometry { Point }
import ./typed

// What the keys are going to.
pub type Mode = drawing | going_to | quitting

// The line at the bottom of the screen, which lasts until the next command.
pub type Notice = silent | refusal(Text)

// A command can't be carried out, and has changed nothing.
type Refusal { reason: Text }

pub data App {
  pen: Point = geometry.origin,
  camera: Camera = Camera.new(),
  mode: Mode = :drawing,
  // What has been typed at the open prompt.
  entry: Text = "",
  notice: Notice = :silent,
}

const far = 10

pub fn App.perform(edit self, command: Command) {
  @notice = :silent
  @carry_out(command) catch refusal { @notice = :refusal(refusal.reason) }
}

fn App.carry_out(edit self, command: Command) {
  match command {
    :left => @move_pen(-1, 0)
    :down => @move_pen(0, -1)
    :up => @move_pen(0, 1)
    :right => @move_pen(1, 0)
    :far_left => @move_pen(-far, 0)
    :far_down => @move_pen(0, -far)
    :far_up => @move_pen(0, far)
    :far_right => @move_pen(far, 0)
    :go_to => @open(:going_to)
    :zoom_in => @camera.zoom_in(@pen)
    :zoom_out => @camera.zoom_out(@pen)
    :quit => @open(:quitting)
  }
}

pub fn App.open(edit self, mode: Mode) {
  @mode = mode
  @entry.clear()
  @notice = :silent
}

// Moves the pen by so many marks.
fn App.move_pen(edit self, across: Int, up: Int) {
  step = i128(@camera.step())
  @pen = Point.at(@pen.x + across * step, @pen.y + up * step)
    else fail Refusal { reason: "That would leave the grid, which ends at ±1e18." }
}

pub fn App.go_to_entry(edit self) {
  (x, y) = typed.pair(@entry) else {
    @notice = :refusal("Type two whole numbers from -1e18 to 1e18.")
    return
  }

  @pen = Point { x, y }
  @open(:drawing)
}
