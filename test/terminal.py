"""Runs the built program, PROGRAM, on a terminal of its own, for the other scripts."""
import contextlib
import fcntl
import os
import pty
import select
import struct
import subprocess
import termios


@contextlib.contextmanager
def open_week(columns, rows):
    """Opens the week of 14 January 2027 in cine/, and gives the process and its terminal."""
    ours, theirs = pty.openpty()
    fcntl.ioctl(theirs, termios.TIOCSWINSZ, struct.pack("HHHH", rows, columns, 0, 0))
    child = subprocess.Popen([os.environ["PROGRAM"], "cine", "--week", "2027-01-14"],
                             stdin=theirs, stdout=theirs, stderr=theirs)
    try:
        yield child, ours
    finally:
        child.kill()


def read_output(terminal):
    """Waits a moment for more of the program's output, which may be none."""
    is_ready = select.select([terminal], [], [], 0.05)[0]
    return os.read(terminal, 1 << 16) if is_ready else b""
