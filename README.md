# Cinema Showtime Grid

A full-screen terminal program for preparing a cinema's week. Enter the screens, the films and their start times. The grid works out when each showing ends after its trailers, assigns the cleaning crews, and flags clashes and crowds in the lobby. It offers the nearest workable start for a flagged showing, counts showings toward each distributor's promise, and exports the listings.

## Running it

    stet build
    cp -r sample tmp/cine
    tmp/main tmp/cine --week 2027-01-14

That opens a sample Thursday with some trouble in it. Press `n` to go to the next flag and `s` to take its suggestion if it has one, until none are left. Then `c`, `a`, Enter copies the day to all the others, `2` shows the promises, and `x` exports.

For your own cinema, name a new folder, as in `tmp/main tmp/mi-cine`. A week runs from Thursday to Wednesday, and without `--week` you get the coming one. Each change is saved in the folder within a moment. The terminal should be at least 80 by 24.

| Key | What it does |
|-|-|
| `1` `2` `3` `4` | The grid, films and promises, screens, or the crews' rounds |
| arrows, `[` `]` | Move the cursor, or change the day |
| `a`, `e` or Enter, `d` | Add, edit, delete |
| `+` `-` | Move a showing by five minutes |
| `n`, `s` | Go to the next flag, take the suggested start |
| `c` | Copy this day over another, or over all the others |
| `h` | House rules: trailers, crews, the lobby, and the hours for suggestions |
| `x` | Export `cartelera-DATE.txt`, in Spanish for the public, and `cartelera-DATE.csv` |
| `u`, `?`, `q` | Undo, help, quit |

In a form, a dim value stays unless you type another, and a letter jumps to the choice that begins with it.

In the grid, `#2` is the crew that cleans after a showing. `X` marks an overlap or no time to clean, `C` no free crew, and `L` a crowded lobby. The strips below show how full the lobby is and how many crews are busy, with `!` where either is overwhelmed.

## What's proved

These hold for any week, whenever the calculation finishes.

- A showing ends after its trailers and its film. It gets a crew for the screen's whole cleaning time, once the film is over, and no crew is in two places at once.
- A showing is flagged exactly when it and another on its screen have no such cleaning between them, or the lobby is over capacity while its audience waits.
- Moving a showing to its suggested start leaves time, on both sides, for the earlier film to end and a free crew to clean. It makes no new clash on any screen. Its audience then fits in the lobby, or has it to itself if it's too large alone.
- No nearer five-minute start within the house's hours would do that, with the crews assigned as this program assigns them. A clash is always offered a start if there's one.
- A clock time from 00:00 to 05:59 is placed at the end of its business day, after the evening.
- Each showing counts once, toward its own film and version alone, and a promise is met only if it's met in every version. No screen has two showings with the same start, even in a file that was edited by hand.

## What's only tested

The screens, keys, forms and undo, including that the suggestion on the screen is the current one. Reading typed times, the dates, the wording and mark for each kind of clash, the strips, copying a day and the listings. Saving, under crashes, a full disk and a second copy of the program. The order in which crews take screens is a rule of thumb, which is tested too, and can flag a tight day that a cleverer order would get through.
