// When the problem is saved: after each change, again if that fails, and once more at the end.
import tasks
import extra/term_ui as ui
import ./app { App }
import ./problem { Problem }
import ./storage { Occasion, OnDisk }

const retry_interval = 200ms

// The editor, and how much of its work has reached the disk.
pub type State { pub app: App, on_disk: OnDisk }

// `loaded` is none if the folder had no problem.json.
pub fn State.new(loaded: Problem?) -> State {
  problem = loaded else return State { app: App.new(Problem {}), on_disk: :never_saved }
  State { app: App.new(problem), on_disk: :saved(problem) }
}

// A change is saved before it's shown, since a timer wouldn't run during an export, while keys are
// waiting or after Ctrl-Z. Drawing goes on after a failure, and the save is tried again.
pub fn State.autosave(edit self, folder: Path) {
  claim before storage.save(_, _, _, occasion) { occasion is :change }

  if @has_changes() and (@app.save_failure is none or ui.every("save", retry_interval)) {
    @app.save_failure = none
    @save(folder, :change) catch e { @app.save_failure = "{e}" }
  }
}

// Something else may have changed the file, so ending counts as a save even with no change here.
pub fn State.save_at_end(edit self, folder: Path) {
  claim if succeeds and not (old self).is_untouched() {
    any storage.save(_, saving, _, _) returned _ { saving == (old self).app.problem() }
  }

  if not @is_untouched() { @save(folder, :ending) }
}

fn State.has_changes(self) -> Bool { @on_disk.is_behind(@app.problem()) }

// Whether the problem is new, and has never been changed.
fn State.is_untouched(self) -> Bool {
  claim result == (@on_disk is :never_saved and @app.problem() == Problem {})

  @on_disk is :never_saved and not @has_changes()
}

fn State.save(edit self, folder: Path, occasion: Occasion) {
  claim before storage.save(_, saving, _, _) { saving == (old self).app.problem() }

  (problem, known) = (copy @app.problem(), copy @on_disk)
  @on_disk = known.after_failed_save(problem)  // This stands unless the save succeeds.

  // Otherwise a panic in the save would make the screen take back the change.
  copy_name = tasks.isolated(() => storage.save(folder, problem, known, occasion))
  @on_disk = :saved(problem)
  if copy_name is not none { @app.outside_copy = copy_name }
}
