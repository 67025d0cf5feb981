#!/usr/bin/env python3
"""Puts a backup in the place of the folder that the built program has open.

The simulated disk of src/main.tests can't show that, since it takes a real rename.
"""
import json
import os
import time
from pathlib import Path

from terminal import open_week, read_output


def write_week(folder, *showings):
    """Returns the file's bytes. Each showing is a screen and a start on Thursday."""
    contents = json.dumps(dict(
        screens=[dict(name=f"Sala {n}", seats=200, cleaning_minutes=20) for n in (1, 2, 3)],
        films=[dict(title="Cenote", minutes=105)],
        showings=[
            dict(film=0, version="dubbed", screen=screen, day=0, start=start, percent_full=50)
            for screen, start in showings
        ],
    )).encode()
    os.mkdir(folder)
    Path(folder, "2027-01-14.json").write_bytes(contents)
    return contents


def press(terminal, keys, expected):
    os.write(terminal, keys)
    output, deadline = b"", time.monotonic() + 20
    while expected not in output:
        assert time.monotonic() < deadline, f"it didn't show {expected}"
        output += read_output(terminal)


write_week("cine", (0, 720))
backup = write_week("backup", (0, 720), (1, 1080))
with open_week(columns=80, rows=24) as (child, terminal):
    press(terminal, b"", b"flagged")
    os.rename("cine", "aside")
    os.rename("backup", "cine")
    press(terminal, b"+", b"changed elsewhere")
    press(terminal, b"q", b'"start": 725')
    assert child.wait(20) == 1

assert Path("cine/2027-01-14.json").read_bytes() == backup
