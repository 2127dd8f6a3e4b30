# Notes

## Open questions
- **Is the team's spacing table written for nominal or for fully charged voltages?** SPEC.md only speaks of nominal voltage, so the table is looked up by that. A full cell is about a sixth higher, and the table has to allow for it.
- **How far apart can two plates be and still be neighbors?** Here they're neighbors if they're on the same face, and no farther apart than one pitch or the table's widest gap. Neighbors whose voltage is above the table's last row fail. Plates that are farther apart aren't judged.
- **Should spacing to the cells' cans, the other face or the housing be checked?** SPEC.md only speaks of plates, so it isn't.

## Rules that must always hold
1. A drawing with a short, a reversed cell or an unconnected cell never passes.
2. A drawing only passes if it makes one chain, in which every parallel group has exactly the intended number of cells.
3. The gap between two neighboring plates is judged by the voltage between those two, and a gap is never taken to be wider than it is.
4. The voltage on a plate is the one that the drawing really gives it. If it has none, none is shown.
5. An export shows the drawing as it is, with its true cell count and verdict.
6. I don't lose my drawing: what I save comes back the same, and a file that can't be read is left alone.
