#!/usr/bin/env python3
"""Stops several editors at once, on real terminals and a real disk, and looks for each one's copy."""
import json
from contextlib import ExitStack
from pathlib import Path

from editor import Editor, hang_up, terminate

RUNS = 10
CELLS = "+-+-+-"
LAYOUT = {
    "series": 6,
    "parallel": 1,
    "cell_volts": 3.6,
    "pitch_mm": 22,
    "new_plate_setback_mm": 0.5,
    "spacing_table": "60, 1",
    "cells": [CELLS],
    "top_plates": [],
    "bottom_plates": [],
}


def start(folder, index):
    (folder / f"v{index}").mkdir()
    (folder / f"v{index}/module.json").write_text(json.dumps(LAYOUT))
    return Editor(f"v{index}/module.json", "--out", "out", folder=folder, HOME=str(folder / "home"))


def check(name, count, stop, in_the_way, rescue_folder):
    """Editor N removes the cell in column N, counting from 0."""
    folder = Path(name).resolve()
    (folder / "home").mkdir(parents=True)
    earlier = folder / in_the_way
    earlier.parent.mkdir(exist_ok=True)
    earlier.write_text("an earlier file")
    with ExitStack() as running:
        editors = [running.enter_context(start(folder, index)) for index in range(count)]
        for index, editor in enumerate(editors):
            editor.wait_for(b"face")
            editor.press(b"l" * index + b"x")
            editor.wait_for(b"*")
        stop(editors)

    assert earlier.read_text() == "an earlier file"
    copies = [file for file in (folder / rescue_folder).iterdir() if file != earlier]
    rows = [json.loads(file.read_text())["cells"][0].ljust(len(CELLS), ".") for file in copies]
    wanted = [CELLS[:index] + "." + CELLS[index + 1:] for index in range(count)]
    assert sorted(rows) == sorted(wanted), f"{name} left {rows}"


for run in range(RUNS):
    check(f"blocked-{run}", 2, hang_up, "out", "home/layout_board-unsaved")
    check(f"six-{run}", 6, terminate, "out/module-unsaved-1.json", "out")
