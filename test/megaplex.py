#!/usr/bin/env python3
"""Takes a very large week through the built program, and checks what it saves and exports.

The argument, if there's one, is the number of screens. Each has seven showings a day.
"""
import csv
import json
import os
import resource
import sys
import time

from terminal import open_week, read_output

SCREENS = int(sys.argv[1]) if len(sys.argv) > 1 else 40
SAVED = "cine/2027-01-14.json"
NEIGHBORS = ["cine/2027-01-07.json", "cine/2027-01-21.json"]
FILL_ALL_HOURS = "f" + "\t" * 6 + "0600\t0555\ta\r"


def make_week(crews):
    showings = [
        dict(film=screen, version="dubbed", screen=screen, day=day, percent_full=50,
             start=660 + screen * 7 % 120 + turn * 130)
        for day in range(7) for screen in range(SCREENS) for turn in range(7)
    ]
    showings[1]["start"] = showings[0]["start"] + 100  # This overlaps the first.
    return dict(
        house=dict(crews=crews, lobby_capacity=SCREENS * 30, first_start=360, last_start=1795),
        screens=[dict(name=f"Sala {n}", seats=200, cleaning_minutes=15) for n in range(SCREENS)],
        films=[dict(title=f"Película {n}", minutes=90) for n in range(SCREENS)],
        showings=showings,
    )


def run(week, keys, around=None):
    """Types the keys, which end with q, and returns the week that was saved.

    The weeks on either side are `around`, or else the same as this one.
    """
    os.makedirs("cine", exist_ok=True)
    for path in [SAVED, *NEIGHBORS]:
        with open(path, "w") as file:
            json.dump(week if path == SAVED else around or week, file)

    began = time.monotonic()
    output, untyped = b"", keys.encode()
    with open_week(columns=160, rows=50) as (child, terminal):
        while child.poll() is None:
            assert time.monotonic() - began < 60, "it took over a minute"
            output += read_output(terminal)
            if untyped and b"flagged" in output:
                os.write(terminal, untyped)
                untyped = b""

    assert child.returncode == 0 and b"panic" not in output, output[-500:]
    print(f"{len(keys)} keys with {week['house']['crews']} crews: {time.monotonic() - began:.1f} s")
    with open(SAVED) as file:
        return json.load(file)


def processor_seconds():
    """What the runs so far have used. Unlike the clock, it doesn't count the machine's other work."""
    usage = resource.getrusage(resource.RUSAGE_CHILDREN)
    return usage.ru_utime + usage.ru_stime


# With enough crews, the suggestion clears the overlap, and moves nothing else.
week = make_week(crews=SCREENS)
saved = run(week, "nsxq")
week["showings"][1]["start"] = week["showings"][0]["start"] + 120
assert saved["showings"] == week["showings"]
with open("cine/cartelera-2027-01-14.csv", encoding="utf-8-sig") as file:
    assert len(list(csv.DictReader(file))) == len(week["showings"])

# With one, nearly everything is flagged, and a search has to try every start.
week = make_week(crews=1)
saved = run(week, "nnns+-]2341ca\rxq")
assert len(saved["showings"]) == len(week["showings"])

# A fill leaves a week of that size as it was, and adds only to its own screen.
week = make_week(crews=SCREENS // 4)
week["showings"] = [each for each in week["showings"] if each["screen"] != 0]
saved = run(week, FILL_ALL_HOURS + "q")
added = saved["showings"][len(week["showings"]):]
assert saved["showings"][:len(week["showings"])] == week["showings"]
assert added and all(each["screen"] == 0 for each in added)

# Every film has two premieres, and is promised three more showings than it has, so it's owed one.
week = make_week(crews=SCREENS)
premieres = dict(week, showings=[
    dict(each, day=6, start=start)
    for each in week["showings"][:7 * SCREENS:7] for start in (1440, 1600)
])
week["films"] = [dict(film, promise=dict(dubbed=7 * 7 + 3)) for film in week["films"]]
saved = run(week, "2xf\rq", around=premieres)
assert len(saved["showings"]) == len(week["showings"]) + 1

# Its screens are still last week's after one is deleted and another renamed, so the renamed one's
# first showing is moved clear of a film that ends at 11:45.
week = make_week(crews=SCREENS)
week["showings"] = [each for each in week["showings"] if each["screen"] > 1]
week["showings"].append(dict(week["showings"][0], screen=1, start=660))
marathon = dict(week, films=[dict(film, minutes=660) for film in week["films"]],
                showings=[dict(week["showings"][-1], day=6, start=1470)])
saved = run(week, "3de IMAX\r1sq", around=marathon)
assert saved["screens"][0]["name"] == "Sala 1 IMAX" and saved["showings"][-1]["start"] == 720

# At 16 screens, 4 crews and 450 showings, it takes under two seconds. This is the slowest such week
# that was found: half the screens empty at once, so most starts fail only after a long search.
week = dict(
    house=dict(crews=4, lobby_capacity=2000),
    screens=[dict(name=f"Sala {n}", seats=200, cleaning_minutes=20 if n else 45) for n in range(16)],
    films=[dict(title="Cenote", minutes=105)],
    showings=[
        dict(film=0, version="subtitled", screen=screen, day=day, percent_full=30,
             start=660 + screen % 2 * 70 + turn * 140)
        for turn in range(5) for day in range(7) for screen in range(1, 16)
    ][:450],
)
began = processor_seconds()
saved = run(week, FILL_ALL_HOURS + "q")
assert processor_seconds() - began < 2, "the fill took over two seconds"
assert {each["day"] for each in saved["showings"][450:]} == set(range(7))
