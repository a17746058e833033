# Notes

## Rules that must always hold

1. Whether things touch, cross, line up, barely miss or slant is decided exactly, however large the coordinates are. So Rectilinear is broken just when some edge is neither horizontal nor vertical, however slight its slant.
2. The list has every coincidence and near miss in my drawing, and nothing that isn't one.
3. The pen jumps to the very next grid point that's exactly on my line, or that misses it by the least amount possible.
4. An exported variant has exactly its original's coincidences and, unless it's the enlarged one, its near misses. In a sheared one, any three vertices also make a triangle of the same area as before, running the same way round.
5. A valid test file, whether it's a case or a variant, keeps every declared promise and has no coordinate outside the limits.
6. I never lose a drawing or an earlier export. When the program ends with no failed save, the folder has all that I drew and finished, and keeps the outside version that was there, if any.
7. Nothing that I could redo is dropped, except by a real change to the problem.
8. In the rules dialog, at 80 by 5 or larger, the chosen row is always in sight, and no key changes a rule whose row isn't.

## Other rules that a user would notice

### Limits and promises

- A new problem's limits are ±10⁹, and one range covers both axes. The pen can leave the limits, though a jump can't.
- "Vertices" in a promise means polygons' corners and loose points alike. A promise about polygons or points holds if there are none.
- A simple polygon may have a flat corner, but no repeated one. Inside means strictly inside, by the even-odd rule.
- Rectilinear is only about edges, including the one that closes a polygon. An edge of no length keeps it. A breach names the first slanted edge, going through A's, then B's and so on.
- Rectilinear is the last promise wherever they're listed. Like the others, it's off unless problem.json declares it.

### Coincidences and near misses

- The coincidences are vertices in the same place, three or more places on a line, a vertex on an edge, edges that overlap, edges that cross, three or more edges that cross at one spot, and parallel edges. Right angles, equal distances and four points on a circle aren't listed.
- The list has vertices in line only if they're in three or more different places. The promise "No three in line" is stricter: two in one place and any third break it too. Edges are parallel only if they aren't all on one line.
- The corners of an edge's own polygon can be near misses of it. An edge of no length has none.
- In the list and the report, near misses come after all of the coincidences, each pair once, by edge and then by vertex, with the corners before the points.

### The screen and the keys

- The counts of coincidences and of near misses are both readable at 80 by 24. If many rules are broken, their messages are cut short to leave room for the counts and two rows of the list.
- At 80 columns or more, the pen's coordinates and its vertex's name are whole, with at least two spaces before the step. The step has commas unless that wouldn't fit, and is then written as I'd type it, as in `step 1e17`.
- While I browse, a highlight leaves the vertices' names whole. Enter on a near miss puts the pen on its vertex, and lays the line along its edge.
- Left and right are as seen from the line's start, looking toward its end. A jump goes on from the spot on the line that's nearest to the pen.
- A new case goes last, and deleting one renumbers those after it. A problem always has a case.
- Undo covers drawings, cases and rules, even with the rules dialog closed, and lasts until the program ends. Moving the pen, the line or to another case isn't a step, so undo and redo first go to the case that they change.
- An unfinished polygon or move isn't saved. `q` refuses until it's finished or canceled, but Ctrl-C drops it.
- With two or more corners placed, Esc or `z` asks before it drops them. Only a lowercase `y` does. Ctrl-C ends the program, and any other key or a paste only closes the question.
- A few hundred vertices is the size that matters, and at that size a change must feel immediate.

### Exports

- An invalid case gets no variants, and a variant that's left out doesn't go in invalid/ either. Where two of a case's files would be the same, the earlier one is kept.
- A reflected polygon keeps its first corner and lists the rest in reverse, so that it still runs the same way round. In any other variant, corners and points keep their order. The report names coincidences and near misses as they are in the original.
- If an enlargement loses near misses, its line in the report says so.

### Saving

- Only one copy of the program can have a folder open. problem.json is only loaded at the start, and if it's damaged then, it's refused and left as it is.
- A save that fails is reported, and tried again every 200 ms.
- Ending by `q`, Ctrl-C or a signal that lets the program finish counts as one more save, during which Ctrl-C, SIGTERM and SIGHUP are ignored. If it fails, the problem is printed and the exit code is 1. It writes and says nothing if the file already holds my problem, however it's spelled, or if the problem is new and I never changed it, even if something else has made a problem.json meanwhile.
- A save that finds an outside version in problem.json first copies it to `problem-outside-001.json`, or the next free number, unless an earlier copy has just those contents. The screen names the copy until the program ends, and the last save names it on standard error. The two versions aren't merged, and one that lands during the save itself can still be lost.
