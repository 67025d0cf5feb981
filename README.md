# Cinema Showtime Grid

This is a full-screen terminal program for the manager who prepares a cinema's week. You enter the screens, the films and their start times. The grid works out when each showing ends after its trailers, assigns the cleaning crews, and flags clashes and crowds in the lobby. It offers the nearest workable start for a flagged showing, fills a screen with a film's showings, counts showings toward what each distributor was promised, and exports the listings.

## Your first week

Build the program, and give it a folder to keep the cinema's weeks in. It makes the folder if there's none. The terminal should be at least 80 by 24.

    stet build
    tmp/main tmp/mi-cine --week 2027-01-14

1. **Add two screens.** Press `3` for the screens tab, and then `a` and Enter, twice over. That adds Sala 1 and Sala 2, which have 150 seats and take 15 minutes to clean.
2. **Add a film.** Press `2` for the films tab, and then `a`. Type `Cenote`, Tab, `105`, Tab, `14`, Tab, `7` and Enter. The film runs 105 minutes, and is promised 14 dubbed showings and 7 subtitled ones, so it's "21 short".
3. **Add a showing.** Press `1` for the grid, Up for Sala 1, and then `a`. Type `1600` and Enter. With its trailers, the showing takes 16:00-18:00.
4. **Add one that clashes.** Press `a`, and type `1800` and Enter. Both showings get an `X`, and the lines below say "No time to clean" and "Nearest workable start: 18:15".
5. **Take the suggestion.** Press `s`, and the header has "0 flagged".
6. **Copy Thursday to the rest of the week.** Press `c`, then `a` to choose "All the other days", and Enter. That meets the dubbed promise, and leaves "7 owed".
7. **Let the program place the rest.** Press Down for Sala 2, and then `f` and Enter. It adds a subtitled showing to each day, and the header has "0 owed".
8. **Export the listings** with `x`, and quit with `q`.

The folder now has the week in `2027-01-14.json`, and its listings in `cartelera-2027-01-14.csv` and `cartelera-2027-01-14.txt`. The last is for the public, and begins:

    CARTELERA

    Jueves 14 de enero de 2027
    Cenote  DOB  Sala 1  16:00  18:15
    Cenote  SUB  Sala 2  11:00

There's no key for saving, since each change is saved within a moment. A week runs from Thursday to Wednesday, and without `--week` you get the coming one. A new week starts with the screens and films of the latest one before it, and is checked against those saved just before and after it.

To try a larger cinema, open a copy of the sample, which is a Thursday with some trouble in it:

    cp -r sample tmp/cine
    tmp/main tmp/cine --week 2027-01-14

Press `n` to go to the next flag and `s` to take its suggestion if it has one. After five times, none are left. Then `c`, `a`, Enter meets every promise.

## Keys and marks

| Key | What it does |
|-|-|
| `1` `2` `3` `4` | The grid, films and promises, screens, or the crews' rounds |
| arrows, `[` `]` | Move the cursor, or change the day |
| `a`, `e` or Enter, `d` | Add, edit, delete |
| `f` | Fill a screen with a film's showings, from the grid or the films |
| `+` `-` | Move a showing by five minutes |
| `n`, `s` | Go to the next flag, take the suggested start |
| `c` | Copy this day over another, or over all the others |
| `h` | House rules: trailers, crews, the lobby, and the hours for suggestions |
| `x` | Export `cartelera-DATE.txt`, in Spanish for the public, and `cartelera-DATE.csv` |
| `u`, `?`, `q` | Undo, help, quit |

In a form, a dim value stays unless you type another, and a letter jumps to the choice that begins with it. Alt-B and Alt-F move by a word, Alt-D deletes one, and Esc cancels.

In the grid, `#2` is the crew that cleans after a showing. `X` marks an overlap or no time to clean, `C` no free crew, and `L` a crowded lobby. The strips below show how full the lobby is and how many crews are busy, with `!` where either is overwhelmed.

## Filling a screen

To have the program find the times, press `f` and choose the film, version, screen, days and hours. It adds what's owed, or as many as fit, evening out the days and taking the earliest workable starts. One `u` takes back the whole fill. With 16 screens, 4 crews and 450 showings it takes under two seconds, and it's slower in a larger cinema that's very short of crews.

## Premieres

A film that opens on Thursday may have a premiere just after midnight on Wednesday night. That's still Wednesday's business day, so enter it in the week before. It then counts toward the opening week's promise, in its own version, with nothing to mark.

- It has to start from 00:00 to 05:59 that night, and its week can have no showing of the film, in any version, before that midnight.
- The film has to have exactly the same title in both weeks.
- A showing only counts once. If the week before also promises that film and version, that promise is met first, and only the premieres beyond it count toward the opening week. So leave that promise at 0 to have them all count.

The films tab, the header, the export's warning and a fill all allow for premieres, and the films tab has a line such as "Includes 2 premieres from Wed 13 Jan." for the selected film. When a fill evens out the days, a premiere is on none of them. It's drawn, edited and exported only in the week where it was entered.

A change that leaves a film with fewer premieres in the open week is still made, but says "Careful: 2 premieres no longer count." That may be a suggestion that moves one before midnight, a copied day, or a fill that shows the film earlier in the week. Press `u` to take it back. An undo gives no such warning.

## If a week was changed elsewhere

In a synced folder, or after a backup is put back, the open week's file may no longer hold what the program last read or wrote. The program then leaves it alone, and says "Not saved: the week's file was changed elsewhere". Nothing is merged, so choose which to keep:

- **The file's week.** Press `q`, which prints your week and exits with 1. Open the week again, and make your changes again.
- **Your week.** With the program still open, move the week's file out of the folder. Yours is then saved in its place, and you have the other to compare.

## Limits

- **Clock changes aren't allowed for.** Every day has 24 hours. In a border city such as Tijuana, a film that plays through 02:00 on the night that the clocks go forward ends an hour later than the grid says, so a start that the program finds for later that night may be too early.
- **The weeks on either side are judged with the open week's crews and lobby,** even if their own house rules differ. So a start that's clear in this week, even one from a suggestion or a fill, can put a `C` or an `L` on a showing of a week with fewer crews or a smaller lobby. You only see that flag on opening that week, late on its Wednesday night or early on its Thursday.
- **A large rush can be flagged though the crews could do it.** The search for an order in which to clean has a limit, so it can miss one when many more than five screens empty together. In a rush that can't be done, more showings may be flagged than need be.
- **Changing a film's title or promise, or a premiere's version, gives no warning,** though the next week's count can fall. The open week still has as many premieres, so look at the next week's films tab after such a change.
- **A change that's made elsewhere at the very moment of saving can be missed,** and saved over. The file is only checked as it's saved, so you also won't hear of an earlier one until your own next change.
- **A screen is only followed through the changes that this program records.** One that's renamed here stays the same screen in the weeks on either side, whatever else is renamed, added or deleted. But after a change by an older version, or to a file's names by hand, a screen is the one with the same name, or else one in the same position whose name is new. That can be the wrong one, and then an overlap between the weeks is missed. The record is each screen's `identity` in the week's file, and an older version won't open a file that has it.
- **Long names that differ only in the middle may look alike** in the grid and in the films and screens tabs, where a name that doesn't fit loses its middle. The crews' rounds and the forms' choices show any name of up to 60 characters whole.
- **Only the forms refuse a name that's taken.** If a file is edited by hand to have two screens called "Sala 1", they're two screens, and their showings never clash. Of two films with one title, the first gets the premieres.
- **A damaged week's file also keeps the weeks just before and after it from opening,** since their showings could run into its films. Mend the file, or move it out of the folder.

## What's proved

`stet prove` shows that these rules hold for any week. They're about what the program works out, and not about its keys or what it draws.

Working out the crews, the flags and a suggestion always finishes, and doesn't crash, unless trillions of showings overflow the lobby's count.

No week is opened without reading the weeks before and after it. The rules below allow for their showings that come within a day of it, judged with the open week's crews and lobby. A screen in those weeks is proved to be matched with the one that it's recorded to be, or else with one that has its name and isn't recorded to be another.

**Crews and flags**
- A showing ends after its trailers and its film. It gets a crew for the screen's whole cleaning time, once the film is over, and no crew is in two places at once.
- No screen waits while any crew has a gap that's long enough to clean it sooner. So "No free crew" means that the screen could be cleaned in time, but no crew has room for it among its other cleanings. That doesn't say that those are in the best order.
- A showing of the open week is flagged exactly when its screen isn't cleaned between it and another, or the lobby is over capacity while its audience waits. The flag has its worst clash, with the right cause, and the largest crowd that it's in.
- A cleaning that isn't marked "too late" has its screen empty throughout.

**Suggestions**
- Moving a showing to its suggested start leaves time, on both sides, for the earlier film to end and a free crew to clean. It makes no new clash on any screen, and flags no other showing that was clear. Its audience then fits in the lobby, or has it to itself if it's too large alone.
- No nearer five-minute start within the house's hours would do that, with the crews assigned as this program assigns them. Of two that are as near, it's the later.
- Every flagged showing is offered such a start if there's one, with one exception. If it has no clash, and its audience overfills the lobby with nobody else there, it gets "No other start would help". It would be flagged at any start, in a crowd at least as large.
- The flags and the suggestion are never out of date. Taking the suggestion moves the selected showing to that start, changes nothing else in the week, and is never refused.

**Fills**
- A fill only adds showings, of the film, version, screen, audience, days and hours asked for, at five-minute starts. The rest of the week stays as it was.
- It makes no clash, and flags no showing that was clear. A new showing is flagged only if its own audience overfills the lobby, which it then has to itself.
- Filling what's owed never goes past the promise, counting its premieres.
- A fill always finishes, and its search for a day's next start passes over none that's workable.
- A fill is one change to undo, and none if it adds nothing.

**After midnight**
- A clock time from 00:00 to 05:59 is placed at the end of its business day, after the evening. A day's row for a screen has just that business day's showings, each once and in order.
- A showing's business date is that of the day that it was entered for. Its calendar date is the next one if it starts after midnight, and otherwise the same. That holds under the grid and in the CSV.
- For each export, every showing is picked once. On the page it goes under its business date, and its time gets `*` just when it's after midnight.
- Given the local date and hour, the coming week is the next one to open at 06:00 on a Thursday.

**Promises**
- Each showing counts once, toward its own film and version alone. No screen has two showings with the same start, even in a file that was edited by hand.
- A promise's count is the week's own showings and its premieres, as they're described above, and nothing else. No premiere counts for two films, or is taken from a promise of its own week that needs it.
- Every change but an undo or a film's deletion works out how many of the open week's premieres it costs, film by film.
- Adding, changing or deleting a showing touches no other, and moves the counts by that showing alone. A copied day counts in place of the day that it replaces. Changing or deleting a film or a screen leaves each showing with its own film, version and screen.
- What's owed for a film is the sum of what it's short in each version, and the week's total is the sum over its films. Extra showings never make up for missing ones.

**Saving**
- A file is only ever replaced whole, and none is removed.
- No week is saved until the folder has been locked and a week has been read.
- The week is only written where the save has just found no file, or one that holds what the program last read or wrote there, or was writing when a save failed.
- After a save fails, the week counts as unsaved until one succeeds. If the last try on quitting fails, something is printed.

## What's only tested

Nothing in this section is proved. `stet test --scripts` runs the tests.

**The interface**
- The keys, the forms, the messages and what's drawn are tested by typing at the program. That includes reading typed times, the wording and mark for each kind of clash, the strips, long names and the export's warning.
- Random typed edits, copies and undos are compared with a plain list of showings and its number owed, which also shows that undo goes back a change at a time.

**The weeks on either side**
- Tests check that the right files are found, that no showing is brought in that doesn't belong, and that the night between two weeks gets the same flags and suggestions as any other night.
- A renamed screen is known by a record in the week's file. Writing and reading that record are tested with random renaming, adding and deleting in four weeks in a row.

**Crews**
- The order in which crews take five screens that empty together is compared with trying every order.
- Random days check that no cleaning is marked "too late" needlessly.

**Fills**
- It isn't proved that a fill adds enough. Which showings it adds, the order of the days, and that it goes on until the promise is met or the room runs out are compared with following its steps by hand in random weeks.
- How long a fill takes is measured on the built program.

**Promises and premieres**
- Tests check that the header, the films tab, a fill and the export's warning show the same number owed. They all get it from the count that's proved.
- Tests also check the line about premieres, that the warning is shown when a change costs some, and that deleting a film costs none.

**The listings**
- The layout of the two files, and the names of days and months, are tested by examples and by reading back the listings of random weeks.

**Saving**
- Tests check when a week is saved, under what name, and what's in the file or the print. They also check that the folder stays locked, that the first save compares the file with the bytes that the week was read from, and that the other weeks' files are left as they were.
- Saving and loading are tried under crashes, a full disk, a failure at each step of a save, a second copy of the program, a swapped folder, and random changes to the file from elsewhere.

## What's checked as it runs

A week's file is checked as it's read: its numbers have to be in range, each showing's film and screen have to exist, and no two showings may start together on a screen.
