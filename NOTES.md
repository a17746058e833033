# Notes

## Open questions about the spec

- **What counts as a coincidence?** The spec speaks of touching, crossing and lining up. So the program lists vertices in the same place, three or more places on a line, a vertex on an edge, edges that overlap, edges that cross, three or more edges that cross at one spot, and parallel edges. It doesn't list right angles, equal distances or four points on a circle.
- **Is a near miss a coincidence?** It's taken not to be. An enlarged variant still misses on the same side, but no longer by the least amount that the grid allows. Shifted and reflected variants miss by exactly as much as the original.
- **What does a test file look like?** The spec gives no format, so the problem chooses among a few usual layouts.
- **What becomes of a case that breaks a promise?** It's exported apart from the valid ones, as a test for the problem's validator.

## Rules that must always hold

1. Whether things touch, cross or line up is decided exactly, however large the coordinates are.
2. The list has every coincidence in my drawing, and nothing that isn't one.
3. The pen jumps to the very next grid point that's exactly on my line, or that misses it by the least amount possible.
4. An exported variant has the same coincidences as its original.
5. A valid test file never has a coordinate outside the limits.
6. A case that breaks a declared promise is never exported as valid.
7. I never lose a drawing or an earlier export.
