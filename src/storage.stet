// The problem's folder. No other module touches a file.
import file_trees
import io
import json
import system
import ./export { Export }
import ./problem { Problem }

// What this program has left in problem.json. Something else may have changed the file since.
pub type OnDisk =
  // There was no file at the start, and no save has been tried.
  | never_saved
  // The problem that was last read or saved.
  | saved(Problem)
  // The last save failed. It may have taken effect first, so the file may have any of these.
  | one_of(List<Problem>)

// Whether this problem has yet to be saved. A new one needs no file until it's changed.
pub fn OnDisk.is_behind(self, problem: Problem) -> Bool {
  match self {
    :never_saved => problem != Problem {}
    :saved(saved) => problem != saved
    :one_of(_) => true
  }
}

pub fn OnDisk.after_failed_save(self, problem: Problem) -> OnDisk {
  var versions = @own_versions()
  versions.push_unique(problem)
  :one_of(versions)
}

// The problems that a save may replace without keeping a copy.
fn OnDisk.own_versions(self) -> List<Problem> {
  match self {
    :never_saved => [Problem {}]
    :saved(saved) => [saved]
    :one_of(versions) => versions
  }
}

fn problem_file(folder: Path) -> Path { "{folder}/problem.json" }

// Makes the folder if it's missing, and keeps other copies of the program out until the lock is
// dropped, since each would save over the other's work.
pub fn reserve(folder: Path) -> io.Lock {
  claim if succeeds { io.lock(shared: false) returned _ }

  io.make_folders(folder)
  io.lock("{folder}/", 0s)
}

// Returns none only if the file is missing. A damaged one fails, so that the program doesn't start.
// One that's damaged later is an outside version, which `save` copies and then replaces.
pub fn load(folder: Path) -> Problem? {
  claim never uses files except [files.read]
  claim if succeeds {
    (result is none and read_if_there returned none)
      or any json.decode_saved<Problem>(_) returned decoded { result == decoded }
  }

  saved = try read_if_there(problem_file(folder))
  json.decode_saved<Problem>(saved)
}

fn read_if_there(path: Path) -> List<u8>? {
  claim if succeeds and result is none { io.read failed io.Error { reason: :missing, .. } }

  io.read(path) catch io.Error { reason: :missing, .. } { return none }
}

// Why a save is made: the problem has changed, or the program is ending.
pub type Occasion = change | ending

// Puts the problem in problem.json. The lock doesn't keep out an editor or git, so this first
// copies any outside version, and returns the copy's name.
pub fn save(folder: Path, problem: Problem, on_disk: OnDisk, occasion: Occasion) -> Text? {
  claim never uses files except [files.read, set_aside, io.save, io.sync_parent]
  claim if succeeds {
    (any io.save(_, contents, _) returned _ { contents == problem.to_json().bytes })
      or (occasion is :ending
        and any json.decode_saved<Problem>(_) returned decoded { decoded == problem })
  }

  claim before io.save(_, _, _) {
    inspect returned :missing | :current | :earlier or set_aside returned _
  }

  // A last save that finds the problem already there does no more than sync it.
  claim before io.save(_, _, _) { not (occasion is :ending and inspect returned :current) }
  claim before set_aside(_, _) { inspect returned :outside(_) }

  var copy_name: Text? = none
  match inspect(folder, problem, on_disk) {
    :current if occasion is :ending => {
      // A save may have failed after its file took problem.json's place, and this finishes it.
      if on_disk.is_behind(problem) { io.sync_parent(problem_file(folder)) }
      return none
    }
    :outside(contents) => {
      name = set_aside(folder, contents)
      copy_name = name

      // There's no screen left to name the copy, and it has to be named even if the save now fails.
      if occasion is :ending {
        Log.line("sketcher: an outside change to problem.json was kept as {name}")
      }
    }
    :missing | :current | :earlier => {}
  }

  io.save(problem_file(folder), problem.to_json())
  copy_name
}

// What a save finds in problem.json: nothing, the problem that it's saving, an earlier one of this
// program's, or something else. How a problem is spelled makes no difference.
type Found = missing | current | earlier | outside(contents: List<u8>)

fn inspect(folder: Path, problem: Problem, on_disk: OnDisk) -> Found {
  claim never uses files except [files.read]
  claim if succeeds and result is :missing { read_if_there returned none }
  claim if succeeds and result is :current {
    any json.decode_saved<Problem>(_) returned decoded { decoded == problem }
  }

  claim if succeeds and result is :earlier {
    any json.decode_saved<Problem>(_) returned decoded { on_disk.own_versions().has(decoded) }
  }

  contents = read_if_there(problem_file(folder)) else return :missing
  found = json.decode_saved<Problem>(contents) catch _ { return :outside(contents) }
  if found == problem { return :current }
  if on_disk.own_versions().has(found) { :earlier } else { :outside(contents) }
}

// Returns the name of a file that has the contents. A save that's tried again finds the same one.
fn set_aside(folder: Path, contents: [u8]) -> Text {
  claim never uses files except [files.read, io.save_new, io.sync_parent]

  var number = 1
  loop {
    name = "problem-outside-{number.zero_pad(3)}.json"
    earlier = read_if_there("{folder}/{name}") else {
      io.save_new("{folder}/{name}", contents)
      return name
    }

    if earlier == contents {
      io.sync_parent("{folder}/{name}")
      return name
    }

    number += 1
  }
}

// Writes the export to a new folder, which appears whole or not at all, and returns its name. An
// earlier export is never reused, since it may have gained answer files, or tests that have since
// been deleted.
pub fn write_export(folder: Path, export: Export) -> Text {
  claim never uses files except [
    files.read,
    file_trees.save_tree_with,
    file_trees.TreeWriter.add_folder,
    file_trees.TreeWriter.add_file,
  ]
  claim before file_trees.save_tree_with(_, options, _) { not options.replace_target }

  numbers = io.list_names(folder)
    .filter_map(name => u32.of(try (try name.strip_prefix("export-")).parse_digits(10)))
  name = "export-{(Int(numbers.max() else 0) + 1).zero_pad(3)}"
  options = system.TreeOptions { max_total_bytes: Size.largest(), mode: 0o666 }
  file_trees.save_tree_with("{folder}/{name}", options, (edit tree) => {
    tree.add_folder("valid")
    tree.add_folder("invalid")
    for (path, contents) in export.files() { tree.add_file(path, add => add(contents)) }
  })

  name
}
