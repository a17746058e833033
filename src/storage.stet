// The problem's folder. No other module touches a file.
import io
import json
import ./problem { Problem }

// Makes the folder if it's missing, and keeps other copies of the program out until the lock is
// dropped, since each would save over the other's work.
pub fn reserve(folder: Path) -> io.Lock {
  io.make_folders(folder)
  io.lock("{folder}/", 0s)
}

// Only a missing file means a new problem. A damaged one fails, so that it's never saved over.
pub fn load(folder: Path) -> Problem {
  saved = io.read("{folder}/problem.json") catch io.Error { reason: :missing, .. } {
    return Problem {}
  }

  json.decode_saved<Problem>(saved)
}

pub fn save(folder: Path, problem: Problem) { io.save("{folder}/problem.json", problem.to_json()) }
