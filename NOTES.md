# Notes

## Rules that must always hold
1. A drawing with a short, a reversed cell or an unconnected cell never passes.
2. A drawing only passes if it makes one chain, in which every parallel group has exactly the intended number of cells.
3. The gap between two neighboring plates is judged by the voltage between those two, and a gap is never taken to be wider than it is.
4. The voltage on a plate is the one that the drawing really gives it. If it has none, none is shown.
5. An export shows the drawing as it is, and every one of its files has the true cell count and verdict.
6. I don't lose my drawing: what I save comes back the same, and a file that can't be read is left alone.
7. No drawing passes if any two plates on one face have more voltage between them than the table covers.
8. A table that I give under one of the export's names is never replaced.
9. With a peak current set, no drawing passes if a terminal lacks a lug, or any split of any plate is narrower than it needs.
10. A reported neck is a real split, with its true current and width.
11. Every plate is in its face's cutting file exactly once, whole and at its true size.
12. A cutting file draws nothing but the plates' edges.
13. However many editors stop together, each unsaved drawing gets its own whole copy, if either rescue folder can be written. No copy replaces another.
14. A label never hides every sign of a warning that's in view, even without color.

## Other rules
These are the ones that neither SPEC.md nor README.md gives.

### Drawing
- Rows and columns run from 1 to 999, and even rows sit half a pitch to the right. Lengths, voltages, currents and ratings have two decimal places, and a number with more is refused.
- A plate covers whole hexagonal spots, with or without cells, less a setback of at least 0.05 mm all round. Where corners face each other, a gap is understated a little.
- Plates that are joined take the wider setback, and keep a fixed tap: the pen's plate's, if both have one.
- Taps are only placed once there's a single chain. Each goes as near as it can to the first or last row that has anything in it, unless it's been fixed.
- A label only moves if a wall or dashed line that it covers wouldn't show where it leaves the label. It never moves to lie wholly along the top of another plate. A shape that's put beside a label goes at the nearer end, or else the other. If both have other shapes, it goes next to the pole of the label's spot.

### The circuit
- The terminals are discovered, and not chosen. The lowest plate of each separate part is 0 V, and plates that cells join to a short have no voltage. A gap isn't judged beside such a plate, or between separate parts.
- A drawing also fails for a fork in the chain, a separate part, or a plate that touches no cell.
- The reversed cells are those that face against most of their chain, counting the cells of any overfull short. In a tie, either half may be named. A reversed cell in a group of several is also a short.

### Spacing
- Each row of the table needs a higher voltage than the last, and no smaller a gap. Nothing is interpolated between rows.
- Each pair of neighbors whose voltage is above the last row is a problem. Once there's a table and a single chain, so are a face's lowest and highest plates, unless they're already listed as neighbors. Those problems come after the neighbors', top face first, and have no bar in the exported pictures. Each names the lower-numbered plate first, and `n` goes there.

### Current
- Current is judged even if the chain has the wrong number of groups, or there are unconnected cells or stray plates. A cell with a bare end is in no group, and carries nothing. A plate outside the chain has no neck, and a lug on it is a problem.
- Problems of current are listed as terminals with no lug, then plates with a stray lug, each in the order of their names, and then necks, most loaded first. For a terminal with no lug, `n` goes to its first spot.
- A needed width is worked out from the exact current, and not from the rounded one that's shown.

### Files
- With `--cut`, the message after an export ends in `, with cutting files`. A face with no plates gets an empty sheet.
- Exports to one folder take turns, and one gives up after waiting for a minute. Once it has its turn, it removes every old file of its name that it can, even if one can't be removed.
- After a save fails, the drawing counts as unsaved until one succeeds, even if the edits are undone.
- After a signal, keys that are still waiting are dropped.
