#!/usr/bin/env python3
"""Puts a backup in the place of the folder that the built program has open.

The simulated disk of src/main.tests can't show that, since it takes a real rename.
"""
import fcntl
import json
import os
import pty
import select
import struct
import subprocess
import termios
import time
from pathlib import Path


def write_week(folder, *showings):
    """Returns the file's bytes. Each showing is a screen and a start on Thursday."""
    contents = json.dumps(dict(
        screens=[dict(name=f"Sala {n}", seats=200, cleaning_minutes=20) for n in (1, 2, 3)],
        films=[dict(title="Cenote", minutes=105)],
        showings=[
            dict(film=0, version="dubbed", screen=screen, day=0, start=start, percent_full=50)
            for screen, start in showings
        ],
    )).encode()
    os.mkdir(folder)
    Path(folder, "2027-01-14.json").write_bytes(contents)
    return contents


def press(keys, expected):
    os.write(terminal, keys)
    output, deadline = b"", time.monotonic() + 20
    while expected not in output:
        assert time.monotonic() < deadline, f"it didn't show {expected}"
        if select.select([terminal], [], [], 0.05)[0]:
            output += os.read(terminal, 1 << 16)


write_week("cine", (0, 720))
backup = write_week("backup", (0, 720), (1, 1080))
terminal, its_end = pty.openpty()
fcntl.ioctl(its_end, termios.TIOCSWINSZ, struct.pack("HHHH", 24, 80, 0, 0))
child = subprocess.Popen([os.environ["PROGRAM"], "cine", "--week", "2027-01-14"],
                         stdin=its_end, stdout=its_end, stderr=its_end)
try:
    press(b"", b"flagged")
    os.rename("cine", "aside")
    os.rename("backup", "cine")
    press(b"+", b"changed elsewhere")
    press(b"q", b'"start": 725')
    assert child.wait(20) == 1
finally:
    child.kill()

assert Path("cine/2027-01-14.json").read_bytes() == backup
