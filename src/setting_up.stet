// Commands that change the problem's rules.
part of app

// A row of the rules dialog.
pub type RuleRow = limits | layout | promise(Promise)

pub fn RuleRow.list() -> List<RuleRow> {
  [RuleRow.limits, :layout] + Promise.all.map(promise => RuleRow.promise(promise))
}

pub fn App.change_rule(edit self, row: RuleRow) {
  match row {
    :limits => @open(:typing_limits)
    :layout => {
      next = Layout.all[(Int(@rules().layout) + 1) % Layout.all.size]
      @revise(page => page.problem.rules.layout = next)
    }
    :promise(promise) => @revise(page => page.problem.rules.toggle(promise))
  }
}

fn App.set_limits_from_entry(edit self) {
  if typed.pair(@entry) is some((low, high)) and low <= high {
    @revise(page => page.problem.rules.limits = Limits { low, high })
  } else {
    fail Refusal { reason: "Type two whole numbers from -1e18 to 1e18, the lowest first." }
  }
}
