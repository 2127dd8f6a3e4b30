# Notes

## Open questions
- **Is the team's spacing table written for nominal or for fully charged voltages?** SPEC.md only speaks of nominal voltage, so the table is looked up by that. A full cell is about a sixth higher, and the table has to allow for it.
- **How far apart can two plates be and still be neighbors?** Here they're neighbors if they're on the same face, and no farther apart than one pitch or the table's widest gap. Neighbors whose voltage is above the table's last row fail. Plates that are farther apart aren't judged. So at a pitch of 22 mm, a 720 V pack whose terminals are 34 mm apart passes a table that stops at 60 V. The alternative is to fail any pack that's above the table's last row.
- **Should spacing to the cells' cans, the other face or the housing be checked?** SPEC.md only speaks of plates, so it isn't.
- **Should the drawing be saved automatically as it's edited?** It isn't, so unsaved changes are lost in a power cut, at `kill -9`, or at a signal while the terminal is frozen and stays open.
- **Should an export that can't start remove the last one?** It doesn't. If the layout or the table can't be read, or the export doesn't get its turn, the old files stay, and may say PASS.
- **Should links out of the current folder be followed?** The limits in package.stet refuse them, so a layout, table or export folder that's elsewhere has to be named by its real path. The alternative is to let the program edit any file.

## Rules that must always hold
1. A drawing with a short, a reversed cell or an unconnected cell never passes.
2. A drawing only passes if it makes one chain, in which every parallel group has exactly the intended number of cells.
3. The gap between two neighboring plates is judged by the voltage between those two, and a gap is never taken to be wider than it is.
4. The voltage on a plate is the one that the drawing really gives it. If it has none, none is shown.
5. An export shows the drawing as it is, with its true cell count and verdict.
6. I don't lose my drawing: what I save comes back the same, and a file that can't be read is left alone.

## Other rules
- Rows and columns run from 1 to 999, and even rows sit half a pitch to the right. Lengths and voltages have two decimal places, and a number with more is refused.
- A plate covers whole hexagonal spots, with or without cells, less its setback all round. So plates that adjoin are apart by their two setbacks. Where corners face each other, the gap is understated a little.
- A setback is from 0.05 mm to a quarter of the pitch. Plates that are joined take the wider setback, and keep a fixed tap: the pen's plate's, if both have one.
- Plates are named T1, T2 … and B1, B2 … in reading order, so an edit can rename them.
- The terminals are discovered, and not chosen. The lowest plate is 0 V.
- A drawing also fails for the wrong number of groups, a fork in the chain, a separate part, or a plate that touches no cell.
- Plates that cells join to a short show no voltage, and their gaps aren't judged until it's mended. A reversed cell in a group of several is also a short.
- Separate parts each count from their own lowest plate. The gaps between them aren't judged.
- The reversed cells are those that face against most of their chain. In a tie, either half may be named.
- Each row of the spacing table needs a higher voltage than the last, and no smaller a gap. Nothing is interpolated between rows.
- Taps are only placed once there's a single chain. Each goes as near as it can to the first or last row that has anything in it, unless it's been fixed.
- The screen shows the bottom face as if seen through from above. Its export is seen from below, and so is mirrored.
- A failing drawing can be exported, and every file says FAIL. An export replaces the last one of that name.
- Exports to one folder take turns, and one gives up after waiting for a minute. Once it has its turn, it removes every old file of its name that it can, and only writes if all three are gone.
- After a save fails, the drawing counts as unsaved until one succeeds, even if the edits are undone.
- After Ctrl-C or a signal, unsaved changes go to NAME-unsaved-N.json, in the export folder, or in ~/layout_board-unsaved if that fails. So does a save, if someone else has changed the file. After a signal, keys that are still waiting are dropped.
