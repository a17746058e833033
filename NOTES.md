# Notes

## Open questions about the spec

- Should `z` ask before it drops corners, as Esc does? The ticket only names Esc, but `z` is the same command and loses the same work. For now it asks.
- Does "no key changes a rule whose row is out of sight" cover `u` and `U`? They undo and redo a change to the rules with the dialog closed. For now they still do, and rule 14 is only about the dialog.

## Rules that must always hold

1. Whether things touch, cross or line up is decided exactly, however large the coordinates are.
2. The list has every coincidence in my drawing, and nothing that isn't one.
3. The pen jumps to the very next grid point that's exactly on my line, or that misses it by the least amount possible.
4. An exported variant has the same coincidences as its original.
5. A valid test file never has a coordinate outside the limits.
6. A case that breaks a declared promise is never exported as valid.
7. I never lose a drawing or an earlier export.
8. The list has every near miss in my drawing, and nothing that isn't one, however large the coordinates are.
9. Every variant but the enlarged one has exactly the near misses of its original. In a sheared one, any three vertices also make a triangle of the same area as before, running the same way round.
10. A sheared variant has its original's coincidences, keeps the declared promises and stays within the limits.
11. Rectilinear is reported broken just when some edge is neither horizontal nor vertical, however long the edge and however slight its slant.
12. When the program ends with no failed save, the folder has all that I drew and finished, and keeps the outside version that was there, if any.
13. Nothing that I could redo is dropped, except by a real change to the problem.
14. No key in the rules dialog changes a rule whose row is out of sight, at 80 by 5 or larger. The chosen row is always in sight.

## Other rules that a user would notice

- A new problem's limits are ±10⁹, and one range covers both axes. The pen can leave the limits, though a jump can't, and a case with a vertex outside them isn't valid.
- "Vertices" in a promise means polygons' corners and loose points alike. A promise about polygons or points holds if there are none.
- A simple polygon may have a flat corner, but no repeated one. Inside means strictly inside, by the even-odd rule.
- Rectilinear is only about edges, including the one that closes a polygon. An edge of no length keeps it. A breach names the first slanted edge, going through A's, then B's and so on.
- Rectilinear is the last promise wherever they're listed. It's off in a new problem, and in one that was saved before it existed.
- The coincidences are vertices in the same place, three or more places on a line, a vertex on an edge, edges that overlap, edges that cross, three or more edges that cross at one spot, and parallel edges. Right angles, equal distances and four points on a circle aren't listed.
- The list has vertices in line only if they're in three or more different places. The promise "No three in line" is stricter: two in one place and any third break it too. Edges are parallel only if they aren't all on one line.
- A vertex and an edge make a near miss when the vertex is on the nearest track to the edge's line, on either side. The whole line counts, and so do the corners of the edge's own polygon. An edge of no length has none.
- Near misses aren't coincidences. In the list and the report they come after all of those, each pair once, by edge and then by vertex, with the corners before the points.
- The counts of coincidences and of near misses are both readable at 80 by 24. If many rules are broken, their messages are cut short to leave room for the counts and two rows of the list.
- At 80 columns or more, the pen's coordinates and its vertex's name are whole, with at least two spaces before the step. The step has commas unless that wouldn't fit, and is then written as I'd type it, as in `step 1e17`.
- While I browse, a highlight leaves the vertices' names whole. Enter on a near miss puts the pen on its vertex, and lays the line along its edge.
- Left and right are as seen from the line's start, looking toward its end. A jump goes on from the spot on the line that's nearest to the pen.
- A reflected polygon keeps its first corner and lists the rest in reverse, so that it still runs the same way round. The report names coincidences and near misses as they are in the original.
- A variant is left out if it would be the same as an earlier file of its case, and an enlargement if it can't at least double. A shear is left out if all of the vertices are on one line of its diagonal's direction, as a single place is, if no k fits, or if Rectilinear is promised and the shear would slant an edge. The report says which it was. One that would break Rectilinear doesn't go in invalid/ either. A shear that slants no edge, as when there are only points, is still exported.
- A shear's k is the largest whole number, 1 or more, for which the result's width and height both fit in the limits. It's centered as an enlargement is, with an odd unit of margin on the high side. Corners and points keep their order.
- An enlargement has no near misses. If its original has any, its line in the report says so.
- An empty case, or one that the layout can't hold, gets no file. An invalid case gets no variants.
- A new case goes last, and deleting one renumbers those after it. A problem always has a case.
- Undo covers drawings, cases and rules, and lasts until the program ends. Moving the pen, the line or to another case isn't a step, so undo and redo first go to the case that they change. Nor is an action that leaves the problem exactly as it was.
- A few hundred vertices is the size that matters, and at that size a change must feel immediate.
- An unfinished polygon or move isn't saved. `q` refuses until it's finished or canceled, but Ctrl-C drops it.
- With two or more corners placed, Esc or `z` asks before it drops them. Only a lowercase `y` does. Ctrl-C ends the program, and any other key or a paste only closes the question.
- A change is saved before it's shown. A save that fails is reported, and tried again every 200 ms and on the way out. If that last one fails, the problem is printed and the exit code is 1.
- Only one copy of the program can have a folder open. A damaged problem.json is refused and left as it is.
- problem.json is only loaded at the start. If something else changes it while it's open, the next save first copies that version to `problem-outside-001.json`, or the next free number, and says so until the program ends. The two aren't merged. One that lands during the save itself can still be lost.
- Ending the program by `q`, Ctrl-C or a signal that lets it finish counts as one more save, even with no change. Ctrl-C, SIGTERM and SIGHUP are ignored during that save. If that copies an outside version, a line on standard error names the copy. If the file already holds my problem, however it's spelled, nothing is written or said. A new problem that I never changed writes nothing, even if something else has made a problem.json meanwhile.
