// Draws lines in braille, which has 2 by 4 square dots in each cell.
//
// Lines are worked out from the grid's own coordinates and not from rounded ends, so one that's
// 1e18 long still passes the right marks at the closest zoom.
import extra/tui { Frame, Style }
import ./camera { Camera, rounded }
import ./geometry { Segment }

// One of the screen's axes. A *fine* coordinate is a grid coordinate times the dots per mark, which
// makes neighboring dots `step` apart. `middle` is the middle mark's, and it's at `middle_dot`.
data Axis { middle: i128, middle_dot: Int, dot_count: Int, step: Int }

fn Axis.dot_at(self, fine: i128) -> i128 { @middle_dot + rounded(fine - @middle, @step) }
fn Axis.fine_at(self, dot: Int) -> i128 { @middle + i128(dot - @middle_dot) * @step }

// The dots of one style. `cells` has a braille pattern for each column and row that's in use.
pub type Layer { across: Axis, down: Axis, dots_per_mark: i128, cells: Map<(Int, Int), u8> = Map() }

pub fn Layer.new(camera: Camera) -> Layer {
  (x, y) = camera.middle_mark()
  (column, row) = camera.middle_cell()
  dots_per_mark = i128(4 * camera.rows_per_mark())
  step = camera.step()
  Layer {
    across: Axis {
      middle: x * dots_per_mark,
      middle_dot: 2 * column,
      dot_count: 2 * camera.area.columns,
      step,
    },
    down: Axis {
      middle: -y * dots_per_mark,
      middle_dot: 4 * row + 1,
      dot_count: 4 * camera.area.rows,
      step,
    },
    dots_per_mark,
  }
}

// How much of the line through a segment's ends is drawn.
pub type Stroke = between_ends | dotted_and_endless

pub fn Layer.add_segment(edit self, segment: Segment, stroke: Stroke) {
  from = (segment.from.x * @dots_per_mark, -segment.from.y * @dots_per_mark)
  to = (segment.to.x * @dots_per_mark, -segment.to.y * @dots_per_mark)
  if (to.0 - from.0).abs() >= (to.1 - from.1).abs() {
    for (x, y) in sweep(@across, @down, from, to, stroke) { @add_dot(x, y) }
  } else {
    for (y, x) in sweep(@down, @across, (from.1, from.0), (to.1, to.0), stroke) { @add_dot(x, y) }
  }
}

// Lists the line's dots that are in sight, one for each dot along `major`. The ends are given as
// (major, minor), and they're at least as far apart on the first as on the second.
fn sweep(
  major: Axis,
  minor: Axis,
  from: (i128, i128),
  to: (i128, i128),
  stroke: Stroke,
) -> List<(Int, Int)> {
  var dots = List<(Int, Int)>()
  var first = i128(0), last = i128(major.dot_count - 1)
  if stroke is :between_ends {
    first = max(major.dot_at(min(from.0, to.0)), first)
    last = min(major.dot_at(max(from.0, to.0)), last)
  }

  if from == to or first > last { return dots }

  for dot in Int(first)..=Int(last) {
    if stroke is :dotted_and_endless and dot % 2 == 1 { continue }
    rise = (major.fine_at(dot) - from.0).mul_div(to.1 - from.1, to.0 - from.0, :half_even)
      else panic("the slope is at most 1")
    other = minor.dot_at(from.1 + rise)
    if 0 <= other < minor.dot_count { dots.push((dot, Int(other))) }
  }

  dots
}

// Braille's bit for each dot of a cell, by column and row.
const dot_bits: [[u8; 4]; 2] = [[0x01, 0x02, 0x04, 0x40], [0x08, 0x10, 0x20, 0x80]]

fn Layer.add_dot(edit self, x: Int, y: Int) {
  @cells.get_or_insert((x / 2, y / 4), 0) |= dot_bits[x % 2][y % 4]
}

pub fn Layer.paint(self, edit frame: Frame, style: Style) {
  for (column, row), bits in @cells {
    pattern = Char.of(0x2800 + u32(bits)) else panic("every braille pattern is a character")
    frame.put(column, row, "{pattern}", style)
  }
}
