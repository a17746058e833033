// The problem's folder. No other module touches a file.
import file_trees
import io
import json
import system
import ./export { Export }
import ./problem { Problem }

// Makes the folder if it's missing, and keeps other copies of the program out until the lock is
// dropped, since each would save over the other's work.
pub fn reserve(folder: Path) -> io.Lock {
  claim if succeeds { io.lock(shared: false) returned _ }

  io.make_folders(folder)
  io.lock("{folder}/", 0s)
}

// Returns none only if the file is missing. A damaged one fails, so that it's never saved over.
pub fn load(folder: Path) -> Problem? {
  claim never uses files except [files.read]
  claim if succeeds {
    (result is none and read_if_there returned none)
      or any json.decode_saved<Problem>(_) returned decoded { result == decoded }
  }

  saved = try read_if_there("{folder}/problem.json")
  json.decode_saved<Problem>(saved)
}

fn read_if_there(path: Path) -> List<u8>? {
  claim if succeeds and result is none { io.read failed io.Error { reason: :missing, .. } }

  io.read(path) catch io.Error { reason: :missing, .. } { return none }
}

// Whether problem.json has this problem, in any spelling.
pub fn holds(folder: Path, problem: Problem) -> Bool {
  claim never uses files except [files.read]
  claim if succeeds and result {
    any json.decode_saved<Problem>(_) returned decoded { decoded == problem }
  }

  read_if_there("{folder}/problem.json") is some(found) and is_one_of(found, [copy problem])
}

// Finishes a save that failed after its file had taken problem.json's place.
pub fn sync(folder: Path) {
  claim never uses files except [io.sync_parent]

  io.sync_parent("{folder}/problem.json")
}

// Keeps any outside version first, and returns the name of its copy.
pub fn save(folder: Path, problem: Problem, expected: [Problem]) -> Text? {
  claim if succeeds {
    any io.save(_, contents, _) returned _ { contents == problem.to_json().bytes }
  }

  claim before io.save(_, _, _) {
    read_if_there returned none or is_one_of returned true or set_aside returned _
  }

  copy_name = keep_outside_version(folder, expected)
  io.save("{folder}/problem.json", problem.to_json())
  copy_name
}

// The lock doesn't keep out an editor or git. So if the file isn't one of the `expected` problems,
// this copies it, and returns the copy's name.
pub fn keep_outside_version(folder: Path, expected: [Problem]) -> Text? {
  claim never uses files except [files.read, io.save_new, io.sync_parent]

  found = try read_if_there("{folder}/problem.json")
  if is_one_of(found, expected) { none } else { set_aside(folder, found) }
}

fn is_one_of(contents: [u8], problems: [Problem]) -> Bool {
  problems.has(json.decode_saved<Problem>(contents) catch _ { return false })
}

// Returns the name of a file that has the contents. A save that's tried again finds the same one.
fn set_aside(folder: Path, contents: [u8]) -> Text {
  var number = 1
  loop {
    name = "problem-outside-{number.zero_pad(3)}.json"
    earlier = read_if_there("{folder}/{name}") else {
      io.save_new("{folder}/{name}", contents)
      return name
    }

    if earlier == contents {
      io.sync_parent("{folder}/{name}")
      return name
    }

    number += 1
  }
}

// Writes the export to a new folder, which appears whole or not at all, and returns its name. An
// earlier export is never reused, since it may have gained answer files, or tests that have since
// been deleted.
pub fn write_export(folder: Path, export: Export) -> Text {
  claim never uses files except [
    files.read,
    file_trees.save_tree_with,
    file_trees.TreeWriter.add_folder,
    file_trees.TreeWriter.add_file,
  ]
  claim before file_trees.save_tree_with(_, options, _) { not options.replace_target }

  numbers = io.list_names(folder)
    .filter_map(name => u32.of(try (try name.strip_prefix("export-")).parse_digits(10)))
  name = "export-{(Int(numbers.max() else 0) + 1).zero_pad(3)}"
  options = system.TreeOptions { max_total_bytes: Size.largest(), mode: 0o666 }
  file_trees.save_tree_with("{folder}/{name}", options, (edit tree) => {
    tree.add_folder("valid")
    tree.add_folder("invalid")
    for (path, contents) in export.files() { tree.add_file(path, add => add(contents)) }
  })

  name
}
