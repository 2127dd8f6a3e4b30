# Reviews

## 2027-01-08, at fcbf15f
I found one small bug, on the screen. I found no wrong verdict, wrong outline or panic.

### Bug: a voltage label can hide all of a failing neck's dashed line
**Input.** Open this 1S2P layout, and look at the top face:

    {"series": 1, "parallel": 2, "cell_volts": 3.65, "pitch_mm": 22,
     "new_plate_setback_mm": 0.5, "spacing_table": "60, 1",
     "peak_amperes": 150, "plate_amperes_per_mm": 5, "cells": ["++"],
     "top_plates": [{"spots": "r1c1 r1c2 r2c1", "setback_mm": 0.5, "lugs": "r2c1"}],
     "bottom_plates": [{"spots": "r1c1 r1c2 r2c1", "setback_mm": 0.5, "lugs": "r2c1"}]}

**Right answer.** Some sign of T1's neck between rows 1 and 2, since README.md says that a neck that's too narrow is shown by a dashed red line.

**What it did.** That line reads `╰──╮3.65V╭──╯`, with no dash. B1 has the same neck and a shorter label, and shows `╰──╮╌0V╌╌╭──╯`. The harm is small: the drawing fails, the problem is listed, and the spots beside the neck have a `!`.

### For the owner to decide
I saw each of these. None breaks a written rule, but each could hurt. The worst come first.
1. **A plain export deletes a cutting file without saying so.** I put my own text in m-top-cut.svg, and ran `m.json --export`. The file was gone, and the message didn't mention it. This is the open question in NOTES.md.
2. **A shorted pack gets cutting files that look like any others.** With the example's six top plates made one, `--export --cut` says FAIL, but writes both. Someone who is sent only those two can't tell.
3. **A table that's given through a link can be destroyed.** With the table in m-top-cut.svg and l.csv a link to it, `m.json --export --spacing l.csv` removed the table. README.md warns of this.
4. **`q` doesn't notice that the saved file has since been replaced or deleted.** I pressed `x w`, copied the old layout over the file, and pressed `q`. It quit with no question and no copy, so the drawing on the screen was gone. Only a save notices a changed file.
5. **A `!` hides a tap's `◆`.** With the example at 300 A, a rating of 5 and bottom lugs at r2c1 and r5c1, the board shows 1 of its 13 taps. The line under the board still gives the tap of the plate at the cursor.

You've already settled these three, which behave as README.md says:
- An export that can't start (`--spacing nope.csv`) exits with 2, and leaves an old PASS. Since `--cut`, that leaves the old cutting files too.
- A row of 17 cells makes 61.2 V and passes the table `60, 1`, since its terminals are on opposite faces.
- `kill -9` loses unsaved changes.

### What I tried
- **Verdicts.** 4,000 random drawings through the built program, against a separate model that measures the hexagons and tries every split. Gaps, voltages and currents were put at their limits or 0.01 past them, with pitches of 5 to 200 mm, the least and greatest setbacks, the grid's edges, and flipped, added or missing cells. About half pass, and every verdict agreed.
- **Cutting files.** In those drawings, which had 836 holes, each plate and hole was there once, as in the picture. Every corner, and the middle of every line and arc, was one setback inside the plate's border, to 0.002 mm. I didn't open them in a cutter's software.
- **Keys.** 150 random runs of keys on a real terminal. Undoing them all gave back the file, and `o` matched `--export` of the saved layout byte for byte. Also keys through dialogs, a pasted table, and screens down to 1 by 1.
- **Files.** Odd names and numbers, a repeated field, an empty or cut-short layout, pipes, links, a layout or export folder replaced while in use, a missing folder, 30 pairs of exports at once, signals and a closed terminal.
- **Size.** An edit of a 96S74P pack with current checked takes 7 ms. Sheet, comb and snake plates on a 300 by 300 grid export in under a second. A full 999 by 999 grid was drawn, edited, undone, saved and exported.

### What's called proved
The cutting files' claims count the plates and sides that are visited, and say nothing of what's returned. In a scratch copy that dropped every hole and then wrote an empty sheet, the claims of `rims`, `cutting_svg` and `Workspace.export` were all still proved. Nor does a claim tie `--cut` to the export, or the verdict to the word PASS and the exit code. The program gets all of these right, and tests cover them.
