// Everything that's saved: a problem's rules and its test cases.
import json { Json }
import ./drawing { Drawing }
import ./rules { Rules }

// The cases are frozen, so that the versions that undo keeps can share them.
pub data Problem { rules: Rules = Rules {}, cases: List<Frozen<Drawing>> = [Frozen.of(Drawing {})] }
  where not cases.is_empty(), "needs a case"

pub Problem is Json { is_saved = true }

pub fn Problem.to_json(self) -> Text { json.pretty(json.encode(self)) + "\n" }
