# Notes

## Rules that must always hold
1. A drawing with a short, a reversed cell or an unconnected cell never passes.
2. A drawing only passes if it makes one chain, in which every parallel group has exactly the intended number of cells.
3. The gap between two neighboring plates is judged by the voltage between those two, and a gap is never taken to be wider than it is.
4. The voltage on a plate is the one that the drawing really gives it. If it has none, none is shown.
5. An export shows the drawing as it is, and every one of its files has the true cell count and verdict.
6. I don't lose my drawing: what I save comes back the same, and a file that can't be read is left alone.
7. No drawing passes if any two plates on one face have more voltage between them than the table covers.
8. A table that I give under one of the export's names is never replaced.
9. With a peak current set, no drawing passes if a terminal lacks a lug, or any split of any plate is narrower than it needs.
10. A reported neck is a real split, with its true current and width.
11. Every plate is in its face's cutting file exactly once, whole and at its true size.
12. A cutting file draws nothing but the plates' edges.
13. However many editors stop together, each unsaved drawing gets its own whole copy, if either rescue folder can be written. No copy replaces another.
14. A label never hides every sign of a warning that's in view, even without color.

## Other rules
- Rows and columns run from 1 to 999, and even rows sit half a pitch to the right. Lengths, voltages, currents and ratings have two decimal places, and a number with more is refused.
- A plate covers whole hexagonal spots, with or without cells, less its setback all round. So plates that adjoin are apart by their two setbacks. Where corners face each other, the gap is understated a little.
- A setback is from 0.05 mm to a quarter of the pitch. Plates that are joined take the wider setback, and keep a fixed tap: the pen's plate's, if both have one.
- Plates are named T1, T2 … and B1, B2 … in reading order, so an edit can rename them.
- The terminals are discovered, and not chosen. The lowest plate is 0 V.
- A drawing also fails for the wrong number of groups, a fork in the chain, a separate part, or a plate that touches no cell.
- Plates that cells join to a short show no voltage, and their gaps aren't judged until it's mended. A reversed cell in a group of several is also a short.
- Separate parts each count from their own lowest plate. The gaps between them aren't judged.
- The reversed cells are those that face against most of their chain. In a tie, either half may be named. The cells of an overfull short count toward that, though they're never named.
- Each row of the spacing table needs a higher voltage than the last, and no smaller a gap. Nothing is interpolated between rows.
- The table is written for nominal voltages. Spacing to the cans, the other face and the housing isn't checked.
- Two plates are neighbors if they're on the same face, and no farther apart than one pitch or the table's widest gap. Neighbors whose voltage is above the table's last row fail.
- Once there's a table and a single chain, a face also fails if the voltage between its lowest and highest plates is above the last row, however far apart they are. A voltage equal to the last row is covered.
- That's one problem for each such face, unless the two are neighbors and so already listed. It names the lower-numbered plate first, and `n` goes there. These come after the neighbors' problems, top face first, and have no bar in the exported pictures.
- Taps are only placed once there's a single chain. Each goes as near as it can to the first or last row that has anything in it, unless it's been fixed.
- With a block marked, `g` only adds lugs, even if all the metal there has them.
- A file is refused if it has just one of the peak current and the plate rating, or a lug that isn't on its plate.
- Current is judged even if the chain has the wrong number of groups, or there are unconnected cells or stray plates. A cell with a bare end is in no group, and carries nothing. A plate outside the chain has no neck, and a lug on it is a problem.
- Problems of current are listed as terminals with no lug, then plates with a stray lug, each in the order of their names, and then necks, most loaded first. For a terminal with no lug, `n` goes to its first spot.
- A needed width is worked out from the exact current, and not from the rounded one that's shown.
- A label only moves if a wall or dashed line that it covers wouldn't show where it leaves the label. It never moves to lie wholly along the top of another plate. A shape that's put beside a label goes at the nearer end, or else the other. If both have other shapes, it goes next to the pole of the label's spot.
- The screen shows the bottom face as if seen through from above. Its export is seen from below, and so is mirrored.
- A failing drawing can be exported, and every file says FAIL.
- An export replaces the last one of that name, including its cutting files, even if it writes none itself.
- With `--cut`, the message after an export ends in `, with cutting files`. A face with no plates gets an empty sheet.
- Exports to one folder take turns, and one gives up after waiting for a minute. Once it has its turn, it removes every old file of its name that it can, and only writes if all five are gone.
- An export that can't start leaves the last one alone. Only its exit code and message say that those files are old.
- If the `--spacing` file has one of the five names that this layout's export can write, in any folder, the program says to rename it, exits with 2 and touches no file, with or without `--export` or `--cut`. The name is compared exactly as it's given, so a link of another name isn't caught.
- Links out of the current folder are refused, and the program gets no wider access. A layout, table or export folder that's elsewhere has to be named by its real path.
- After a save fails, the drawing counts as unsaved until one succeeds, even if the edits are undone.
- After Ctrl-C or one of the four signals that README.md names, unsaved changes go to NAME-unsaved-N.json, in the export folder, or in ~/layout_board-unsaved if that fails. So does a save, if someone else has changed the file. After a signal, keys that are still waiting are dropped.
