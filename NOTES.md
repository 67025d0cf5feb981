# Notes

## Rules that must always hold
1. A suggested start always leaves time for the previous film to end and for a free crew to clean, and leaves the same for the film that follows, even if that film is in another week.
2. Taking a suggestion never makes a clash or a crowd somewhere else, and no nearer start would have done.
3. No crew is sent to two screens at once. A cleaning that would meet another film is marked "too late" in the crew's round. No screen waits while a crew is free for long enough to clean it.
4. Every clash, and every crowd that's too large for the lobby, is flagged.
5. A showing after midnight belongs to the previous business day.
6. Each showing counts once toward its promise, and only in the right language version.
7. A saved week is never lost or half written.
8. A fill only adds showings, of the film, version, screen, days and hours asked for. Every other showing stays as it was.
9. A fill makes no clash, even with another week, and flags no showing that was clear. A new showing is flagged only if its own audience overfills the lobby.
10. Filling what's owed never goes past the promise.
11. The header, the films tab, a fill and the export's warning agree on what's owed.
12. Working on one week never changes another week's file.
13. A week that was saved elsewhere isn't saved over.
14. A suggestion or a fill leaves time for the previous film on that screen to end, whatever the screen is called now.
15. Any change but an undo that leaves a film with fewer premieres in the open week says so. A new title, promise or version leaves it with as many, and gets no warning.

## Other rules
- A business day runs from 06:00 to 05:59. A time from 00:00 to 05:59 that's entered for Friday means Friday night. The exported page marks it with `*`, and the CSV gives both dates.
- The week that opens by default is the next to begin, and a week begins at 06:00 on Thursday.
- A showing's start is when its trailers begin.
- The interface is in English, and only the public listings are in Spanish.
- A film that was made in Spanish has a third version, ESP, with a promise of its own.
- A screen may wait for a crew, and it's only a clash if it isn't clean by its next start. So time for seating belongs in the screen's cleaning time.
- Crews are alike, work all hours and take no time to walk. The one that has been free longest goes next. Through each rush, which lasts until they're all free again, they take the screens in an order that has them all ready in time. If none is found, each takes the dirty screen that's needed soonest, and holds off for a film that's about to end only if that gets both ready. A crew that's waiting cleans any screen that it has time for.
- An audience is the screen's seats times the showing's expected percentage, rounded up. All of it is in the lobby for the house's waiting time before the start. People who are leaving aren't counted.
- Both showings in a clash are flagged, and so is every showing whose audience is in a crowd.
- A suggestion moves one showing, on its own screen and business day. Of two starts that are as near, it's the later.
- A showing whose only trouble is that its own audience overfills the lobby is offered no start.
- A fill's form opens on the selected film in the films tab, and in the grid on the first that's owed, or else the first. It has that film's first version that's owed, or else dubbed, the grid's screen, 50%, the whole week, the house's hours and "What's owed". The hours may be set outside the house's, and both ends count. A last day or start that's before the first is refused.
- A fill adds one showing at a time, to the chosen day with the fewest of that film and version on all screens, or the earliest of those that tie. It gets the earliest five-minute start that's workable, as for a suggestion, and later than any that this fill has added on that day. A day with no such start drops out.
- "What's owed" stops when the whole week meets that film's promise in that version, and "As many as fit" ignores the promise. Both stop when every day has dropped out.
- After a fill, the grid has the cursor on the earliest new showing. One line gives the number added, the number still owed, whether "What's owed" ran out of room, and any new showings that are flagged. One undo takes it all back. A fill that adds nothing says that nothing is owed or that there's no room, stays in its tab, and leaves nothing to undo.
- A premiere is a showing from 00:00 to 05:59 on the Wednesday night of the saved week just before, if that week has no showing of its film, in any version, before that midnight. It counts, in its own version, toward the promise of the film with exactly the same title in the open week, unless its own week's promise needs it. That promise comes first, and is met from that week's own showings alone, so with 1 promised and 2 premieres, the opening week gets 1. If a file that was edited by hand has two films with that title, the first gets it.
- The number in "Careful: 2 premieres no longer count." is the total over the films that lose some, in all versions, whatever is promised and whether or not the next week has a file. A film that gains some doesn't make up for another. It follows the change's message, on a line of its own if it doesn't fit, until the next key. Suggestions and fills don't avoid such a change.
- Premieres count wherever a promise does: in the films tab, the header, the export's warning, and a fill's form, stopping point and message. They're on none of the days when a fill chooses the day with the fewest.
- While the selected film has premieres counted, a line under the films table gives their number, in all versions together, and their Wednesday. They're counted even in a version that has no promise, as in 1/0.
- A showing that clashes counts toward its promise. It can be entered, saved and exported, and an export warns of what's flagged or owed. Only a second showing on the same screen at the same minute is refused.
- A film or a screen can't be deleted while it has showings, and two can't have the same name.
- In a name that's entered, each run of spaces, tabs or control characters becomes one space.
- At 80 by 24 or more, a shortened name keeps its start and at least its last four characters. A name that's being typed scrolls sideways instead.
- Alt with a letter edits a form's text or does nothing, and outside a form it does nothing. A key that comes within 50 ms of Esc is read as Alt with that key, since a terminal sends them alike.
- Lengths are at most a day, and counts at most 99,999.
- A week with no file starts with the house rules, screens and films of the latest earlier week, and no promises or showings. It gets a file at its first change.
- A week is checked against the saved weeks just before and after it. Those of their showings that come within a day of it keep their own lengths, and share the open week's crews and lobby. Only the open week's showings are drawn, flagged, edited or exported, and only they and the premieres are counted.
- A screen that's added is another week's screen of the same name, unless that one is here under another name. It's then the same screen even if it's renamed. A new name doesn't stand for a deleted screen by taking its position, unless the two weeks have no other screen in common.
- Crews are numbered afresh for each week, so one that's still cleaning on Thursday morning may have another number in the new week.
- Only one copy of the program can have a folder open. A damaged file is refused, and left as it is.
- A save that fails is shown and tried again, even if the change has since been undone. If it still fails at the end, the week is printed, and the exit code is 1.
- A week's file was changed elsewhere if any byte differs from what the program last read or wrote there, or if it had none and now has one. That's a save that fails. A file that has gone is written again, so long as its folder is there.
- Undo goes back as far as the start of this run.
