# Reviews

## 2027-01-09, at 03beb77

One bug, in keeping work. None was found in the geometry, the promises or the exports.

### Bug: quitting loses the drawing, with no warning, if problem.json was changed from outside

**Input.** Run `tmp/main fence` on a new folder. Press Space, and copy `fence/problem.json` somewhere. Press `c`, `l`, Space, `k`, Space, which draws a second case. From another terminal, put the copy back, as `git checkout`, a sync tool or an editor with a stale buffer would. In the sketcher, which still shows case 2, move the pen and press `q`.

**The right answer.** Both versions are in the folder afterward, or at least she's told that hers isn't. README.md says that if something else changes the file, "its version is kept beside yours", and rule 7 of NOTES.md is "I never lose a drawing". NOTES.md does say that after such a quit "the outside one stays in problem.json", so the owner may have a view on which file holds which. It doesn't say that her own version is thrown away.

**What it did.** It showed no warning and exited with 0. The folder had only the older problem.json, and case 2 was gone. The same happened in two other ways:

- With problem.json cut to 100 bytes while it was open, the next start said `problem.json isn't valid`, and there was no other copy of the problem.
- With problem.json deleted while it was open, `w` reported a good export and `q` exited with 0, leaving no problem.json.

### For the owner to decide

- **One Esc drops a whole unfinished polygon, and undo doesn't bring it back.** I placed 30 corners, pressed `g`, and pressed Esc twice instead of once. `u` then said "There's nothing to undo." Alt-b does the same, since it arrives as Esc. You've said that an unfinished polygon needn't be saved, but should canceling one be a step to undo?
- **A floor plan gets no sheared files when Rectilinear is promised.** This is the open question in NOTES.md. With the ticket's first case and limits of ±10⁹, only the enlarged file is large in extent, and that one has no near misses. The report says so, and no valid file breaks the promise.
- **A comma always separates two numbers,** though the screen writes steps as `1,000`. Typing just `-1,000` for the limits sets them to -1 and 0, and `g` with `1,000` goes to (1, 0). With both numbers typed that way, the entry is refused.

### What was tried

- The built program exported 7,200 crowded cases, in all five layouts, with random promises and eight sets of limits up to ±10¹⁸. A separate model in Python, with exact fractions, agreed on every broken rule, coincidence and near miss. Each of the 12,109 valid files kept its original's coincidences, the promises and the limits.
- 100 sessions of 400 random commands, with resizes down to 1 by 1, gave no panic, and their exports agreed with the model. Undoing each one to its start left no drawing and no promise.
- Ten awkward cases of about 400 vertices, such as a star, a comb and all in one place, with every promise on. The slowest change took 0.25 s. Exporting 100 cases of 300 points took 1 s.
- README.md's walk-through, the ticket's first two cases, eleven rules broken at once at 80 by 24, and the longest coordinates. With those, the pen's line has no room for the vertex's name.
- A damaged or foreign problem.json at the start, and one that's a link out of the folder: each was refused and left alone. A folder that's reached by a link, opened twice, renamed or swapped while open, or inside another problem's export, and a closed terminal: nothing that was saved was lost.

## 2027-01-09, a second review, at 45d86bd

This one looked where the first didn't. It found one small bug, in the rules dialog. The bug above is still there, and is the worse of the two.

### Bug: in a terminal of 14 rows or fewer, Space changes a promise that can't be seen

**Input.** In a terminal of 80 by 12, such as a pane in an editor, run `tmp/main fence` on a new folder. Press `p`, press Down twelve times, which goes to Rectilinear, and press Space.

**The right answer.** The dialog scrolls to keep the chosen row in sight, so that she can read each promise and see whether it's on. That decides which cases are exported as valid. The ticket only names 80 by 24, where all is well, but nothing gives a least size, and at 12 rows the program runs with no warning and its help can be scrolled.

**What it did.** The dialog stayed on its first ten rows, Limits to Disjoint, though it showed a scroll bar. Space put `rectilinear` in problem.json without its row ever being shown. With one Up before the Space, the dialog looked just the same, and `points_inside` was turned on instead. End, Page Down and Tab didn't bring the last rows into sight. Rectilinear was hidden at 10, 12, 13 and 14 rows, and shown at 15.

### For the owner to decide

- **A step that changes nothing throws away all that could be redone.** I drew four points, undid three, and pressed Tab and `m` twice, which puts a vertex down where it was. `U` then said "There's nothing to redo", and the three points were gone for good. Typing the same limits again does it too. Should those count as steps?
- **`D` deletes a whole case with no question or message,** and once she has quit, nothing has a copy. It can be pressed by accident: Left is sent as Esc, `[` and `D`, and when I put 80 ms between its bytes, as a bad remote link could, it deleted the case. At 40 ms it moved the pen.
- **`f` leaves out an unfinished polygon.** With corners placed at (0, 0), (1000, 0) and (1000, 1000) in an empty case, it showed only the pen's surroundings at step 1.

### What was tried

- 200 sessions of 300 random keys in the built program, beside a separate model of the editor in Python, with limits up to ±10¹⁸. After each key they agreed on the pen, its vertex, the line and its track, the case and the cases in problem.json. That covers 3,666 tries at a jump, and moving, inserting, deleting, reversing, undo and redo across cases.
- The 22,619 "Breaks" lines in a report on 3,000 cases. Each was true of the vertex, edge or polygon that it named, and Rectilinear always named the first slanted edge.
- 300 edges that span much of the grid, at the closest zoom. Every dot was drawn within half a dot of the true line. A list entry that's taller than its panel can be read by paging.
- Pastes and odd numbers at the prompt, other terminals' key sequences, 3,000 arrows typed during an export, Ctrl-Z and `fg`, and redirected input and output.
- Odd folder names, stray `export-` names, the exports' permissions, hand-edited JSON, a limit on file size, and problem.json turned into a folder or a link while open. A failed save was shown, and the problem was printed on quitting. Only a named pipe in problem.json's place hung the program, which I don't count.
- Ctrl-C and four signals during a long export lost no drawing, and left no partial export. Ctrl-C waits for the export to finish.
- With 500 cases of 300 points, a change took 0.14 s and an export 12.5 s. The slowest change at 400 vertices took 0.41 s, with 200 overlapping edges that 200 others cross. A session of 15,000 changes didn't slow down.
