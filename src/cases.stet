// Commands that add, delete and choose the problem's cases.
part of app

// Puts the pen on the case's first vertex, and brings all of it into sight.
fn App.show_case(edit self) {
  places = @drawing().places()
  @pen = places.first() else return
  @last_vertex = @drawing().vertices()[0]
  @camera.fit(places)
}

// This isn't a change, so undo passes over it.
fn App.turn_page(edit self, by: Int) {
  claim @problem() == (old self).problem()

  page = Page { problem: @problem(), case: (@case() + by).floor_mod(@problem().cases.size) }
  _ = @change_history(:amend(page))
  @show_case()
}

// A new case goes last, so that the others keep their numbers.
fn App.add_case(edit self, drawing: Drawing) {
  @revise(page => {
    page.problem.cases.push(Frozen.of(drawing))
    page.case = page.problem.cases.size - 1
  })
}

fn App.delete_case(edit self) {
  if @problem().cases.size == 1 {
    fail Refusal { reason: "A problem needs a case. Add another with c." }
  }

  @revise(page => {
    var problem = copy page.problem
    _ = problem.cases.remove(page.case)
    page = Page { case: min(page.case, problem.cases.size - 1), problem }
  })

  @show_case()
}
