"""Runs the built program on a real terminal, for the scripts beside this file."""
import fcntl
import os
import pty
import select
import subprocess
import termios


class Editor:
    """Use this in a `with`, which kills the program if it's still running at the end."""

    def __init__(self, *arguments, folder=None, **variables):
        self.terminal, far_end = pty.openpty()
        self.program = subprocess.Popen(
            [os.environ["PROGRAM"], *arguments],
            stdin=far_end,
            stdout=far_end,
            stderr=far_end,
            cwd=folder,
            env={"TERM": "xterm", **variables},
            start_new_session=True,
            preexec_fn=lambda: fcntl.ioctl(0, termios.TIOCSCTTY, 0),
        )
        os.close(far_end)

    def __enter__(self):
        return self

    def __exit__(self, *failure):
        self.program.kill()

    def press(self, keys):
        os.write(self.terminal, keys)

    def wait_for(self, text):
        shown = b""
        while text not in shown:
            assert select.select([self.terminal], [], [], 30)[0], f"it didn't show {text}"
            shown += os.read(self.terminal, 65536)


def hang_up(editors):
    """Closes all their terminals, and then waits for them to end."""
    for editor in editors:
        os.close(editor.terminal)
    for editor in editors:
        editor.program.wait(20)


def terminate(editors):
    """Sends them all SIGTERM, and then waits for each to name its copy and end."""
    for editor in editors:
        editor.program.terminate()
    for editor in editors:
        editor.wait_for(b"unsaved")
        editor.program.wait(20)
