#!/usr/bin/env python3
"""Stops the built program while it's far behind a key that was held down.

A simulated machine can't show this, since computing takes no time there.
"""
import fcntl
import json
import os
import pty
import select
import subprocess
import termios
import time

SIZE = 300


def wait_for(terminal, text):
    shown = b""
    while text not in shown:
        assert select.select([terminal], [], [], 30)[0], f"it didn't show {text}"
        shown += os.read(terminal, 65536)


def hang_up(program, terminal):
    os.close(terminal)


def terminate(program, terminal):
    program.terminate()
    wait_for(terminal, b"unsaved")


def check(name, held, stop):
    terminal, far_end = pty.openpty()
    program = subprocess.Popen(
        [os.environ["PROGRAM"], f"{name}.json"],
        stdin=far_end,
        stdout=far_end,
        stderr=far_end,
        env={"TERM": "xterm"},
        start_new_session=True,
        preexec_fn=lambda: fcntl.ioctl(0, termios.TIOCSCTTY, 0),
    )
    try:
        wait_for(terminal, b"face")
        os.write(terminal, b"v" + b"lj" * (SIZE - 1) + b"c")
        wait_for(terminal, b"either")
        os.write(terminal, held * 1000)
        time.sleep(0.5)  # By now it has read the keys, and is working through them.
        stop(program, terminal)
        program.wait(20)
    finally:
        program.kill()

    with open(f"{name}-unsaved-1.json") as file:
        assert [len(row) for row in json.load(file)["cells"]] == [SIZE] * SIZE


# Each pair of keys leaves the cells where they were.
for name, held in {"flip": b"ff", "paint": b"pe", "report": b"rr", "export": b"oo"}.items():
    for stop in (hang_up, terminate):
        check(f"{name}-{stop.__name__}", held, stop)
