# Notes

## Open questions about the spec

- **What counts as a coincidence?** The spec speaks of touching, crossing and lining up. So the program lists vertices in the same place, three or more places on a line, a vertex on an edge, edges that overlap, edges that cross, three or more edges that cross at one spot, and parallel edges. It doesn't list right angles, equal distances or four points on a circle.
- **Is a near miss a coincidence?** It's taken not to be. An enlarged variant still misses on the same side, but no longer by the least amount that the grid allows. Shifted and reflected variants miss by exactly as much as the original.
- **What does a test file look like?** The spec gives no format, so the problem chooses among a few usual layouts.
- **What becomes of a case that breaks a promise?** It's exported apart from the valid ones, as a test for the problem's validator.
- **Is an unfinished polygon a drawing that mustn't be lost?** It's taken not to be, so Ctrl-C or a closed terminal drops its corners. They could be saved as a draft instead.
- **How large can a case be?** It's taken to be drawn by hand, with a few hundred vertices at most. "No three in line" takes time that grows with the cube of their number, and no key works meanwhile, not even Ctrl-C.

## Rules that must always hold

1. Whether things touch, cross or line up is decided exactly, however large the coordinates are.
2. The list has every coincidence in my drawing, and nothing that isn't one.
3. The pen jumps to the very next grid point that's exactly on my line, or that misses it by the least amount possible.
4. An exported variant has the same coincidences as its original.
5. A valid test file never has a coordinate outside the limits.
6. A case that breaks a declared promise is never exported as valid.
7. I never lose a drawing or an earlier export.

## Other rules that a user would notice

- A new problem's limits are ±10⁹, and one range covers both axes. The pen can leave the limits, though a jump can't, and a case with a vertex outside them isn't valid.
- "Vertices" in a promise means polygons' corners and loose points alike. A promise about polygons or points holds if there are none.
- A simple polygon may have a flat corner, but no repeated one. Inside means strictly inside, by the even-odd rule.
- The list has vertices in line only if they're in three or more different places. The promise "No three in line" is stricter: two in one place and any third break it too. Edges are parallel only if they aren't all on one line.
- Left and right are as seen from the line's start, looking toward its end. A jump goes on from the spot on the line that's nearest to the pen.
- A reflected polygon keeps its first corner and lists the rest in reverse, so that it still runs the same way round. The report names coincidences as they are in the original.
- A variant is left out if it would be the same as an earlier file of its case, and an enlargement if it can't at least double.
- An empty case, or one that the layout can't hold, gets no file. An invalid case gets no variants.
- A new case goes last, and deleting one renumbers those after it. A problem always has a case.
- Undo covers drawings, cases and rules, and lasts until the program ends. Moving the pen, the line or to another case isn't a step, so undo and redo first go to the case that they change.
- An unfinished polygon or move isn't saved. `q` refuses until it's finished or canceled, but Ctrl-C drops it.
- A change is saved before it's shown. A save that fails is reported, and tried again every 200 ms and on the way out. If that last one fails, the problem is printed and the exit code is 1.
- Only one copy of the program can have a folder open. A damaged problem.json is refused and left as it is.
- problem.json is only loaded at the start. If something else changes it while it's open, the next save first copies that version to `problem-outside-001.json`, or the next free number, and says so until the program ends. The two aren't merged, and if I quit with no further change, the outside one stays in problem.json. One that lands during the save itself can still be lost.
