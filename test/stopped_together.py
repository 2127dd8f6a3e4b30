#!/usr/bin/env python3
"""Stops several editors at once, on real terminals and a real disk, and looks for each one's copy."""
import fcntl
import json
import os
import pty
import select
import subprocess
import termios
from pathlib import Path

RUNS = 10
CELLS = "+-+-+-"
LAYOUT = {
    "series": 6,
    "parallel": 1,
    "cell_volts": 3.6,
    "pitch_mm": 22,
    "new_plate_setback_mm": 0.5,
    "spacing_table": "60, 1",
    "cells": [CELLS],
    "top_plates": [],
    "bottom_plates": [],
}


def wait_for(terminal, text):
    shown = b""
    while text not in shown:
        assert select.select([terminal], [], [], 30)[0], f"it didn't show {text}"
        shown += os.read(terminal, 65536)


def start(folder, index):
    (folder / f"v{index}").mkdir()
    (folder / f"v{index}/module.json").write_text(json.dumps(LAYOUT))
    terminal, far_end = pty.openpty()
    program = subprocess.Popen(
        [os.environ["PROGRAM"], f"v{index}/module.json", "--out", "out"],
        stdin=far_end,
        stdout=far_end,
        stderr=far_end,
        cwd=folder,
        env={"TERM": "xterm", "HOME": str(folder / "home")},
        start_new_session=True,
        preexec_fn=lambda: fcntl.ioctl(0, termios.TIOCSCTTY, 0),
    )
    os.close(far_end)
    return program, terminal


def hang_up(editors):
    for _, terminal in editors:
        os.close(terminal)


def terminate(editors):
    for program, _ in editors:
        program.terminate()
    for _, terminal in editors:
        wait_for(terminal, b"unsaved")


def check(name, count, stop, in_the_way, rescue_folder):
    """Editor N removes the cell in column N, counting from 0."""
    folder = Path(name).resolve()
    (folder / "home").mkdir(parents=True)
    earlier = folder / in_the_way
    earlier.parent.mkdir(exist_ok=True)
    earlier.write_text("an earlier file")
    editors = []
    try:
        for index in range(count):
            editors.append(start(folder, index))
        for index, (_, terminal) in enumerate(editors):
            wait_for(terminal, b"face")
            os.write(terminal, b"l" * index + b"x")
            wait_for(terminal, b"*")
        stop(editors)
        for program, _ in editors:
            program.wait(20)
    finally:
        for program, _ in editors:
            program.kill()

    assert earlier.read_text() == "an earlier file"
    copies = [file for file in (folder / rescue_folder).iterdir() if file != earlier]
    rows = [json.loads(file.read_text())["cells"][0].ljust(len(CELLS), ".") for file in copies]
    wanted = [CELLS[:index] + "." + CELLS[index + 1:] for index in range(count)]
    assert sorted(rows) == sorted(wanted), f"{name} left {rows}"


for run in range(RUNS):
    check(f"blocked-{run}", 2, hang_up, "out", "home/layout_board-unsaved")
    check(f"six-{run}", 6, terminate, "out/module-unsaved-1.json", "out")
