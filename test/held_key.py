#!/usr/bin/env python3
"""Stops the built program while it's far behind a key that was held down.

A simulated machine can't show this, since computing takes no time there.
"""
import json
import time

from editor import Editor, hang_up, terminate

SIZE = 300


def check(name, held, stop):
    with Editor(f"{name}.json") as editor:
        editor.wait_for(b"face")
        editor.press(b"v" + b"lj" * (SIZE - 1) + b"c")
        editor.wait_for(b"either")
        editor.press(held * 1000)
        time.sleep(0.5)  # By now it has read the keys, and is working through them.
        stop([editor])

    with open(f"{name}-unsaved-1.json") as file:
        assert [len(row) for row in json.load(file)["cells"]] == [SIZE] * SIZE


# Each pair of keys leaves the cells where they were.
for name, held in {"flip": b"ff", "paint": b"pe", "report": b"rr", "export": b"oo"}.items():
    for stop in (hang_up, terminate):
        check(f"{name}-{stop.__name__}", held, stop)
