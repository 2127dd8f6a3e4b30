#!/usr/bin/env python3
"""Exports a whole car's pack, 96S74P, with the built program, and reads back what it wrote."""
import json
import os
import subprocess
import sys
from xml.etree import ElementTree

SERIES, PARALLEL = map(int, sys.argv[1:]) if sys.argv[1:] else (96, 74)


def plates(first_column):
    """Each group is a column, and each plate joins two of them."""
    for left in range(first_column, SERIES + 1, 2):
        columns = [column for column in (left, left + 1) if 1 <= column <= SERIES]
        spots = [f"r{row}c{column}" for row in range(1, PARALLEL + 1) for column in columns]
        yield {"spots": " ".join(spots), "setback_mm": 0.5}


def export(layout, *options):
    with open("car.json", "w") as file:
        json.dump(layout, file)
    exit_code = subprocess.run([os.environ["PROGRAM"], "car.json", "--export", *options]).returncode
    with open("car-report.txt") as file:
        return exit_code, file.read()


layout = {
    "series": SERIES,
    "parallel": PARALLEL,
    "cell_volts": 3.6,
    "pitch_mm": 20,
    "new_plate_setback_mm": 0.5,
    "spacing_table": "15, 1; 5000, 8",
    "cells": [("+-" * SERIES)[:SERIES]] * PARALLEL,
    "top_plates": list(plates(1)),
    "bottom_plates": list(plates(0)),
}
exit_code, report = export(layout)
assert exit_code == 0 and f"{SERIES}S{PARALLEL}P, {SERIES * 3.6:g} V" in report, report[:1000]
for side in ("top", "bottom"):
    picture = ElementTree.parse(f"car-{side}.svg")
    assert len(picture.findall("{*}circle")) == SERIES * PARALLEL
    assert len(picture.findall("{*}path")) == len(layout[f"{side}_plates"])

assert export(layout, "--cut") == (0, report)
for side in ("top", "bottom"):
    outlines = [path.get("d") for path in ElementTree.parse(f"car-{side}.svg").findall("{*}path")]
    title, *drawn = ElementTree.parse(f"car-{side}-cut.svg").getroot()
    assert title.tag.endswith("}title") and title.text.startswith(f"PASS: {SERIES * PARALLEL:,} cells"), title.text
    assert [path.get("d") for path in drawn] == outlines

# With one lug in its corner, nearly all of a terminal's current has to cross one join.
terminals = [layout["bottom_plates"][0], layout["top_plates" if SERIES % 2 else "bottom_plates"][-1]]
layout.update(peak_amperes=10 * PARALLEL, plate_amperes_per_mm=5)
for plate in terminals:
    plate["lugs"] = plate["spots"].split()[0]
exit_code, report = export(layout)
assert exit_code == 1 and f"B1 carries {10 * PARALLEL - 10} A through 10.4 mm" in report, report[:1000]
for plate in terminals:
    plate["lugs"] = plate["spots"]
exit_code, report = export(layout)
assert exit_code == 0 and report.count(f" {10 * PARALLEL} A through ") == SERIES - 1, report[:1000]

# The same number of cells in one group makes the largest plates.
spots = " ".join(f"r{row + 1}c{column + 1}" for row in range(PARALLEL) for column in range(SERIES))
sheet = {"spots": spots, "setback_mm": 0.5, "lugs": "r20c20"}
exit_code, report = export({
    **layout,
    "series": 1,
    "parallel": SERIES * PARALLEL,
    "cells": ["+" * SERIES] * PARALLEL,
    "top_plates": [sheet],
    "bottom_plates": [sheet],
})
assert exit_code == 1 and report.count(" A through 51.6 mm, which needs ") == 2, report[:1000]

layout["cells"][40] = "-" + layout["cells"][40][1:]
exit_code, report = export(layout)
assert exit_code == 1 and "2. Reversed cell: r41c1 " in report, report[:1000]
