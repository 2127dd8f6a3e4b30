# Reviews

## 2027-01-08, at fcbf15f
I found one small bug, on the screen. I found no wrong verdict, wrong outline or panic.

### Bug: a voltage label can hide all of a failing neck's dashed line
**Input.** Open this 1S2P layout, and look at the top face:

    {"series": 1, "parallel": 2, "cell_volts": 3.65, "pitch_mm": 22,
     "new_plate_setback_mm": 0.5, "spacing_table": "60, 1",
     "peak_amperes": 150, "plate_amperes_per_mm": 5, "cells": ["++"],
     "top_plates": [{"spots": "r1c1 r1c2 r2c1", "setback_mm": 0.5, "lugs": "r2c1"}],
     "bottom_plates": [{"spots": "r1c1 r1c2 r2c1", "setback_mm": 0.5, "lugs": "r2c1"}]}

**Right answer.** Some sign of T1's neck between rows 1 and 2, since README.md says that a neck that's too narrow is shown by a dashed red line.

**What it did.** That line reads `╰──╮3.65V╭──╯`, with no dash. B1 has the same neck and a shorter label, and shows `╰──╮╌0V╌╌╭──╯`. The harm is small: the drawing fails, the problem is listed, and the spots beside the neck have a `!`.

### For the owner to decide
I saw each of these. None breaks a written rule, but each could hurt. The worst come first.
1. **A plain export deletes a cutting file without saying so.** I put my own text in m-top-cut.svg, and ran `m.json --export`. The file was gone, and the message didn't mention it. This is the open question in NOTES.md.
2. **A shorted pack gets cutting files that look like any others.** With the example's six top plates made one, `--export --cut` says FAIL, but writes both. Someone who is sent only those two can't tell.
3. **A table that's given through a link can be destroyed.** With the table in m-top-cut.svg and l.csv a link to it, `m.json --export --spacing l.csv` removed the table. README.md warns of this.
4. **`q` doesn't notice that the saved file has since been replaced or deleted.** I pressed `x w`, copied the old layout over the file, and pressed `q`. It quit with no question and no copy, so the drawing on the screen was gone. Only a save notices a changed file.
5. **A `!` hides a tap's `◆`.** With the example at 300 A, a rating of 5 and bottom lugs at r2c1 and r5c1, the board shows 1 of its 13 taps. The line under the board still gives the tap of the plate at the cursor.

You've already settled these three, which behave as README.md says:
- An export that can't start (`--spacing nope.csv`) exits with 2, and leaves an old PASS. Since `--cut`, that leaves the old cutting files too.
- A row of 17 cells makes 61.2 V and passes the table `60, 1`, since its terminals are on opposite faces.
- `kill -9` loses unsaved changes.

### What I tried
- **Verdicts.** 4,000 random drawings through the built program, against a separate model that measures the hexagons and tries every split. Gaps, voltages and currents were put at their limits or 0.01 past them, with pitches of 5 to 200 mm, the least and greatest setbacks, the grid's edges, and flipped, added or missing cells. About half pass, and every verdict agreed.
- **Cutting files.** In those drawings, which had 836 holes, each plate and hole was there once, as in the picture. Every corner, and the middle of every line and arc, was one setback inside the plate's border, to 0.002 mm. I didn't open them in a cutter's software.
- **Keys.** 150 random runs of keys on a real terminal. Undoing them all gave back the file, and `o` matched `--export` of the saved layout byte for byte. Also keys through dialogs, a pasted table, and screens down to 1 by 1.
- **Files.** Odd names and numbers, a repeated field, an empty or cut-short layout, pipes, links, a layout or export folder replaced while in use, a missing folder, 30 pairs of exports at once, signals and a closed terminal.
- **Size.** An edit of a 96S74P pack with current checked takes 7 ms. Sheet, comb and snake plates on a 300 by 300 grid export in under a second. A full 999 by 999 grid was drawn, edited, undone, saved and exported.

### What's called proved
The cutting files' claims count the plates and sides that are visited, and say nothing of what's returned. In a scratch copy that dropped every hole and then wrote an empty sheet, the claims of `rims`, `cutting_svg` and `Workspace.export` were all still proved. Nor does a claim tie `--cut` to the export, or the verdict to the word PASS and the exit code. The program gets all of these right, and tests cover them.

## 2027-01-08, a second review, at e4aa06e
I looked where the first review didn't, and found a way to lose an unsaved drawing, and one small bug on the screen. I found no wrong voltage, group or cell count, and no panic.

### Bug 1: editors that are stopped together can lose an unsaved drawing
**Input.** Copy the example to v0/module.json, v1/module.json and so on. From their parent folder, open each in a terminal of its own, and remove a different cell in each with `x`. Then close all the terminals at once, as a logout does. I did that with a script that closes each pty in turn, with no pause.

**Right answer.** A module-unsaved-N.json for each editor, in the export folder or in ~/layout_board-unsaved. README.md promises that after a closed terminal, and rule 6 of NOTES.md is "I don't lose my drawing".

**What it did.** In some runs a drawing was in neither folder, and with its terminal gone, nothing said so.

| Editors | Runs that lost a drawing |
|-|-|
| 3 | 2 of 50 |
| 4 | 5 of 50 |
| 6 | 21 of 50 |
| 2, whose export folder can't be written (`--out blocked`, where that's a plain file) | 50 of 50 |
| 1, with that same `--out` | 0 of 50 |
| 6, whose layouts have different names | 0 of 50 |

SIGTERM does it too. There the terminal is still open, so the layout is printed, followed by `Not saved: "./module-unsaved-1.json": it already exists, and "…/layout_board-unsaved/module-unsaved-2.json": it already exists`.

### Bug 2: a voltage label can hide all of a warning wall
This is like the first review's bug, but it hides the sign of spacing, and not of a neck.

**Input.** Open this 6S1P layout, and look at the bottom face:

    {"series": 6, "parallel": 1, "cell_volts": 3.6, "pitch_mm": 22,
     "new_plate_setback_mm": 0.5, "spacing_table": "15, 1; 60, 2", "cells": ["+-.", "-+.", ".+-"],
     "top_plates": [{"spots": "r1c1 r1c2", "setback_mm": 0.5}, {"spots": "r2c2 r3c3", "setback_mm": 0.5},
                    {"spots": "r3c2 r2c1", "setback_mm": 0.5}],
     "bottom_plates": [{"spots": "r1c1", "setback_mm": 0.5}, {"spots": "r1c2 r2c2", "setback_mm": 0.5},
                       {"spots": "r3c3 r3c2", "setback_mm": 0.5}, {"spots": "r2c1", "setback_mm": 0.5}]}

**Right answer.** Some of the double wall that README.md describes, between r1c1 and r2c1, which are too close for their 21.6 V. With the table `60, 1`, some of a heavy wall.

**What it did.** With either table, that line reads `╰──┬21.6V╮`. The harm is small, since the label turns red or yellow, and a failing gap is still listed and has its `!` marks. But with `NO_COLOR=1` and `60, 1`, the face's highest voltage has no warning on the board, while the 14.4 V beside it has a heavy wall.

### For the owner to decide
I saw each of these. The worst come first.
1. **Layouts of one name in different folders replace each other's exports.** I exported a failing va/pack.json, and then a passing vb/pack.json. That left one pack-report.txt, which says PASS, and neither it nor the pictures say which layout they're from.
2. **A slip of the pen gets good cells called reversed.** In the example, `l p l p` joins T1 to T2. The short is rightly listed first, but r1c2, r2c2 and r3c2 are also listed as reversed, and get the only `!` marks. The fault is in the metal. NOTES.md allows this.
3. **Only four signals rescue a drawing.** README.md says "a signal". HUP, INT, QUIT and TERM leave a copy, but USR1, USR2, ALRM, XCPU and PWR lose the changes.
4. **Undo's memory has no limit.** On a 96S74P pack it grows by 120 KB an edit, to about 490 MB after 4,000. Each step of the pen that adds metal is an edit.
5. **On a small screen, a refused setting seems to do nothing.** At 60 by 16, the reason is out of view at the bottom of the dialog. At 80 by 24 it fits, even with a long table.

### What I tried
- **What the export says.** 3,000 random winding chains, with flipped, added and missing cells, and joined or stray plates, against a separate model. It agreed on the report's counts, groups, voltages, shorts, unconnected cells, stray plates and separate parts, and on each tap's plate and voltage. Both pictures had every pole, label and tap in the right place.
- **What the board shows.** 300 of those in tmux, on either face, scrolled as far as row and column 999. Its poles, walls, voltages, taps and cursor agreed with the model, except where a label or a `!` covers something.
- **The terminal.** Ctrl-Z followed by `fg`, `bg`, `kill`, `exit` or a closed terminal, which always kept the drawing. Also resizing with a dialog open, pasting on the board, scrolling a long report, and `q y` after someone else's save.
- **Tables from spreadsheets.** Rows with decimal commas or thousands separators, quotes, headings, empty columns and UTF-16 are refused with a reason. Layout names with markup, control characters or Latin-1 give well-formed pictures.
- **Size.** 7,104 cells export in under half a second, with a plate on every end or with a 100 mm gap at a 5 mm pitch. Current on a 400 by 400 plate with scattered cells and lugs takes 3 to 4 s.

I read the pictures as XML, and didn't see them rendered.
