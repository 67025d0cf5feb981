# Notes

## Rules that must always hold
1. A start that the program finds, for a suggestion or a fill, leaves time for the previous film on its screen to end and for a free crew to clean, and leaves the same for the film that follows. That holds even if that film is in another week, and whatever the screen is called now.
2. Taking a suggestion never makes a clash or a crowd somewhere else, and no nearer start would have done.
3. A fill only adds showings, of the film, version, screen, days and hours asked for, and filling what's owed never goes past the promise. It makes no clash, even with another week, and flags no showing that was clear. A new showing is flagged only if its own audience overfills the lobby.
4. No crew is sent to two screens at once. A cleaning that would meet another film is marked "too late" in the crew's round. No screen waits while a crew is free for long enough to clean it.
5. Every clash, and every crowd that's too large for the lobby, is flagged.
6. A showing after midnight belongs to the previous business day.
7. Each showing counts once toward its promise, and only in the right language version. The header, the films tab, a fill and the export's warning agree on what's owed.
8. Any change but an undo that leaves a film with fewer premieres in the open week says so. A new title, promise or version leaves it with as many, and gets no warning.
9. A saved week is never lost or half written, and one that was saved elsewhere isn't saved over. Working on one week never changes another week's file.

## Other rules
These are the ones that neither SPEC.md nor README.md gives.

### Entering a week
- A business day runs from 06:00 to 05:59, and a showing's start is when its trailers begin.
- A film that was made in Spanish has a third version, ESP, with a promise of its own.
- A showing that clashes counts toward its promise. It can be entered, saved and exported, and an export warns of what's flagged or owed. Only a second showing on the same screen at the same minute is refused.
- A new showing's form repeats the screen's last showing of that day, at the first five-minute start when it's clean. If it has none, or that start is on another business day, it offers the house's first start.
- A film or a screen can't be deleted while it has showings.
- In a name that's entered, each run of spaces, tabs or control characters becomes one space.
- Lengths are at most a day, and counts at most 99,999.
- Undo goes back as far as the start of this run.

### Crews, flags and suggestions
- A screen may wait for a crew, and it's only a clash if it isn't clean by its next start. So time for seating belongs in the screen's cleaning time.
- Crews are alike, work all hours and take no time to walk. The one that has been free longest goes next. Through each rush, which lasts until they're all free again, they take the screens in an order that has them all ready in time. If none is found, each takes the dirty screen that's needed soonest, and holds off for a film that's about to end only if that gets both ready.
- An audience is the screen's seats times the showing's expected percentage, rounded up. All of it is in the lobby for the house's waiting time before the start. People who are leaving aren't counted.
- A suggestion keeps a showing on its own screen and business day.

### Fills
- A fill's form opens on the selected film in the films tab, and in the grid on the first that's owed, or else the first. It has that film's first version that's owed, or else dubbed, the grid's screen, 50%, the whole week, the house's hours and "What's owed". The hours may be set outside the house's, and both ends count. A last day or start that's before the first is refused.
- A fill adds one showing at a time, to the chosen day with the fewest of that film and version on all screens, or the earliest of those that tie. It gets the earliest five-minute start that's workable, as for a suggestion, and later than any that this fill has added on that day. A day with no such start drops out, and the fill stops when they all have. "What's owed" also stops when the whole week meets that film's promise in that version, which "As many as fit" ignores.
- After a fill, the grid has the cursor on the earliest new showing. One line gives the number added, the number still owed, whether "What's owed" ran out of room, and any new showings that are flagged. A fill that adds nothing says that nothing is owed or that there's no room, and stays in its tab.

### Premieres
- In working out what a week passes on, its own promise is met from its own showings alone, without the premieres that it got. So with 1 promised and 2 premieres, the opening week always gets 1.
- The line under the films table counts premieres in all versions together. They're counted even in a version that has no promise, as in 1/0.
- The number in "Careful: 2 premieres no longer count." is the total over the films that lose some, in all versions, whatever is promised and whether or not the next week has a file. A film that gains some doesn't make up for another. It follows the change's message, on a line of its own if it doesn't fit, until the next key.

### From week to week
- A week with no file takes the house rules along with the screens and films, and no promises or showings. It gets a file at its first change.
- The showings of the weeks on either side keep their own lengths. Only the open week's showings are drawn, flagged, edited or exported.
- A screen that's added is another week's screen of the same name, unless that one is here under another name. It's then the same screen even if it's renamed. A new name doesn't stand for a deleted screen by taking its position, unless the two weeks have no other screen in common.
- Crews are numbered afresh for each week, so one that's still cleaning on Thursday morning may have another number in the new week.

### Saving
- Only one copy of the program can have a folder open. A damaged file is refused, and left as it is.
- A save that fails is shown and tried again, even if the change has since been undone. If it still fails at the end, the week is printed, and the exit code is 1. A file that was changed elsewhere, by any byte or by appearing where there was none, is such a failure. One that has gone is written again, so long as its folder is there.

### The interface
- The interface is in English, and only the public listings are in Spanish.
- At 80 by 24 or more, a shortened name keeps its start and at least its last four characters. A name that's being typed scrolls sideways instead.
- Alt with a letter edits a form's text or does nothing, and outside a form it does nothing. A key that comes within 50 ms of Esc is read as Alt with that key, since a terminal sends them alike.
