// Commands that change the drawing.
part of app

fn App.redraw(edit self, change: fn(edit Drawing)) {
  var drawing = copy @drawing()
  change(edit drawing)
  @revise(page => page.problem.cases[page.case] = Frozen.of(drawing))
}

fn App.required_vertex(self) -> Vertex {
  @vertex_at_pen() else fail Refusal { reason: "There's no vertex under the pen. Tab goes to one." }
}

fn App.required_polygon(self) -> Size {
  :corner(polygon, _) = @required_vertex()
    else fail Refusal { reason: "That isn't a polygon's corner." }
  polygon
}

fn App.add_point(edit self) {
  pen = @pen
  @redraw(drawing => drawing.points.push(pen))
  @last_vertex = none
}

fn App.add_corner(edit self) {
  if edit @gesture is :outlining(corners) { return corners.push(@pen) }
  @check_idle()
  @gesture = :outlining([@pen])
}

fn App.carry(edit self) {
  if @gesture is :carrying(_) { return @finish() }
  @check_idle()
  @gesture = :carrying(@required_vertex())
}

fn App.finish(edit self) {
  pen = @pen
  match copy @gesture {
    :idle => fail Refusal { reason: "Press v at each corner of a polygon, and then Enter." }
    :outlining(corners) => {
      if corners.size < 3 {
        fail Refusal { reason: "A polygon needs three corners. Press v at each." }
      }

      @redraw(drawing => drawing.polygons.push(Polygon { corners }))
    }
    :carrying(vertex) => {
      @redraw(drawing => drawing.move(vertex, pen))
      @last_vertex = vertex
    }
  }

  @gesture = :idle
}

// Drops what the pen is in the middle of, or else the chosen line. Undo can't bring back an
// unfinished polygon, so it asks before it drops several corners.
fn App.cancel(edit self) {
  if @gesture is :outlining(corners) and corners.size >= 2 { return @open(:asking_to_drop) }

  if @gesture is :idle { (@line_start, @line_end) = (none, none) }
  @gesture = :idle
}

pub fn App.answer_drop(edit self, is_yes: Bool) {
  if is_yes { @gesture = :idle }
  @open(:drawing)
}

fn App.insert_corner(edit self) {
  edge = @chosen_edge() else fail Refusal { reason: "First press e to choose the edge to split." }
  pen = @pen
  @redraw(drawing => drawing.polygons[edge.polygon].corners.insert(edge.from + 1, pen))
  @last_vertex = :corner(edge.polygon, edge.from + 1)
}

fn App.delete_vertex(edit self) {
  match @required_vertex() {
    :point(index) => @redraw(drawing => _ = drawing.points.remove(index))
    :corner(polygon, index) => {
      if @drawing().polygons[polygon].corners.size == 3 {
        fail Refusal { reason: "A polygon needs three corners. X deletes all of it." }
      }

      @redraw(drawing => _ = drawing.polygons[polygon].corners.remove(index))
    }
  }
}

fn App.delete_polygon(edit self) {
  polygon = @required_polygon()
  @redraw(drawing => _ = drawing.polygons.remove(polygon))
}

fn App.reverse_polygon(edit self) {
  polygon = @required_polygon()
  @redraw(drawing => drawing.polygons[polygon] = drawing.polygons[polygon].reversed())
}

// In an unfinished polygon, this takes back the last corner.
fn App.undo(edit self) {
  if edit @gesture is :outlining(corners) {
    _ = corners.pop()
    if corners.is_empty() { @gesture = :idle }
    return
  }

  @check_idle()
  @retrace(:undo, "There's nothing to undo.")
}

fn App.redo(edit self) { @retrace(:redo, "There's nothing to redo.") }

// Undoes or redoes a step, and brings its case into sight if that's another one.
fn App.retrace(edit self, take change: HistoryChange, reason_if_none: Str) {
  shown = copy @history.present
  if not @change_history(change) { fail Refusal { reason: reason_if_none } }
  if not @history.present.shows_same_case(shown.value) { @show_case() }
}
