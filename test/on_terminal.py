"""Runs the built program, PROGRAM, on a terminal of its own, for the scripts in this folder."""
import fcntl
import os
import pty
import signal
import struct
import termios
from typing import NamedTuple

HOME, RIGHT, BACKSPACE = b"\x1b[H", b"\x1b[C", b"\x7f"
CTRL_C, CTRL_D, CTRL_S = b"\x03", b"\x04", b"\x13"

signal.alarm(50)  # A hang fails the script that imports this.


class Session(NamedTuple):
    shown: bytes  # The screen and standard error.
    printed: list  # The lines of standard output, which goes to a file.
    seconds: float  # Processor time, which a busy machine doesn't add much to.


def run(arguments, ready, keys, exit_code=0):
    """Types `keys` once the screen shows the text `ready`, and checks how the program exits."""
    child, terminal = pty.fork()
    if child == 0:
        fcntl.ioctl(0, termios.TIOCSWINSZ, struct.pack("HHHH", 24, 80, 0, 0))
        os.dup2(os.open("printed.txt", os.O_WRONLY | os.O_CREAT | os.O_TRUNC, 0o644), 1)
        os.execv(os.environ["PROGRAM"], ["seam-order", *arguments])

    shown = b""
    while ready.encode() not in shown:
        shown += os.read(terminal, 65536)

    os.write(terminal, keys)
    try:
        while chunk := os.read(terminal, 65536):
            shown += chunk
    except OSError:
        pass  # Linux reports the end of a terminal's output as an error.

    _, status, usage = os.wait4(child, 0)
    assert os.waitstatus_to_exitcode(status) == exit_code, shown[-500:]
    with open("printed.txt") as printed:
        return Session(shown, printed.read().splitlines(), usage.ru_utime + usage.ru_stime)
