# Reviews

## 2027-01-09, at 03beb77

One bug, in keeping work. None was found in the geometry, the promises or the exports.

### Bug: quitting loses the drawing, with no warning, if problem.json was changed from outside

**Input.** Run `tmp/main fence` on a new folder. Press Space, and copy `fence/problem.json` somewhere. Press `c`, `l`, Space, `k`, Space, which draws a second case. From another terminal, put the copy back, as `git checkout`, a sync tool or an editor with a stale buffer would. In the sketcher, which still shows case 2, move the pen and press `q`.

**The right answer.** Both versions are in the folder afterward, or at least she's told that hers isn't. README.md says that if something else changes the file, "its version is kept beside yours", and rule 7 of NOTES.md is "I never lose a drawing". NOTES.md does say that after such a quit "the outside one stays in problem.json", so the owner may have a view on which file holds which. It doesn't say that her own version is thrown away.

**What it did.** It showed no warning and exited with 0. The folder had only the older problem.json, and case 2 was gone. The same happened in two other ways:

- With problem.json cut to 100 bytes while it was open, the next start said `problem.json isn't valid`, and there was no other copy of the problem.
- With problem.json deleted while it was open, `w` reported a good export and `q` exited with 0, leaving no problem.json.

### For the owner to decide

- **One Esc drops a whole unfinished polygon, and undo doesn't bring it back.** I placed 30 corners, pressed `g`, and pressed Esc twice instead of once. `u` then said "There's nothing to undo." Alt-b does the same, since it arrives as Esc. You've said that an unfinished polygon needn't be saved, but should canceling one be a step to undo?
- **A floor plan gets no sheared files when Rectilinear is promised.** This is the open question in NOTES.md. With the ticket's first case and limits of ±10⁹, only the enlarged file is large in extent, and that one has no near misses. The report says so, and no valid file breaks the promise.
- **A comma always separates two numbers,** though the screen writes steps as `1,000`. Typing just `-1,000` for the limits sets them to -1 and 0, and `g` with `1,000` goes to (1, 0). With both numbers typed that way, the entry is refused.

### What was tried

- The built program exported 7,200 crowded cases, in all five layouts, with random promises and eight sets of limits up to ±10¹⁸. A separate model in Python, with exact fractions, agreed on every broken rule, coincidence and near miss. Each of the 12,109 valid files kept its original's coincidences, the promises and the limits.
- 100 sessions of 400 random commands, with resizes down to 1 by 1, gave no panic, and their exports agreed with the model. Undoing each one to its start left no drawing and no promise.
- Ten awkward cases of about 400 vertices, such as a star, a comb and all in one place, with every promise on. The slowest change took 0.25 s. Exporting 100 cases of 300 points took 1 s.
- README.md's walk-through, the ticket's first two cases, eleven rules broken at once at 80 by 24, and the longest coordinates. With those, the pen's line has no room for the vertex's name.
- A damaged or foreign problem.json at the start, and one that's a link out of the folder: each was refused and left alone. A folder that's reached by a link, opened twice, renamed or swapped while open, or inside another problem's export, and a closed terminal: nothing that was saved was lost.
