// The problem's folder. No other module touches a file.
import file_trees
import io
import json
import system
import ./export { Export }
import ./problem { Problem }

// Makes the folder if it's missing, and keeps other copies of the program out until the lock is
// dropped, since each would save over the other's work.
pub fn reserve(folder: Path) -> io.Lock {
  io.make_folders(folder)
  io.lock("{folder}/", 0s)
}

// Only a missing file means a new problem. A damaged one fails, so that it's never saved over.
pub fn load(folder: Path) -> Problem {
  claim never uses files except [files.read]

  saved = io.read("{folder}/problem.json") catch io.Error { reason: :missing, .. } {
    return Problem {}
  }

  json.decode_saved<Problem>(saved)
}

pub fn save(folder: Path, problem: Problem) { io.save("{folder}/problem.json", problem.to_json()) }

// Writes the export to a new folder, which appears whole or not at all, and returns its name. An
// earlier export is never reused, since it may have gained answer files, or tests that have since
// been deleted.
pub fn write_export(folder: Path, export: Export) -> Text {
  claim never uses files except [
    files.read,
    file_trees.save_tree_with,
    file_trees.TreeWriter.add_folder,
    file_trees.TreeWriter.add_file,
  ]
  claim before file_trees.save_tree_with(_, options, _) { not options.replace_target }

  numbers = io.list_names(folder)
    .filter_map(name => u32.of(try (try name.strip_prefix("export-")).parse_digits(10)))
  name = "export-{(Int(numbers.max() else 0) + 1).zero_pad(3)}"
  options = system.TreeOptions { max_total_bytes: Size.largest(), mode: 0o666 }
  file_trees.save_tree_with("{folder}/{name}", options, (edit tree) => {
    tree.add_folder("valid")
    tree.add_folder("invalid")
    for (path, contents) in export.files() { tree.add_file(path, add => add(contents)) }
  })

  name
}
