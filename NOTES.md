# Notes

## Open questions
- **When does a business day end?** The spec only says that showings after midnight belong to the day before. Here a day runs from 06:00 to 05:59.
- **May a screen wait for a crew?** Here it may, and it's only a clash if it isn't clean by its next start. It needn't be clean any earlier, so time for seating belongs in the screen's cleaning time.
- **Does a showing that clashes count toward its promise?** Here it does, since it's flagged until it's moved or deleted.
- **Which language should the interface be in?** It's in English, like the spec, and only the public listings are in Spanish.
- **What about a film that was made in Spanish?** It's neither dubbed nor subtitled, so there's a third version, ESP, with a promise of its own.
- **Do any cinemas change their clocks?** Most of Mexico doesn't, and here no day is longer or shorter than 24 hours. In a border city such as Tijuana, a film that plays through 02:00 on the night that the clocks go forward ends an hour later than the grid says, so a start suggested for later that night may be too early. Allowing for it would take a time zone for each cinema.
- **Are weeks' files edited by hand, or written by another system?** Here only the forms refuse a name that's taken. If a file has two screens called "Sala 1", they're two screens, and their showings never clash. The alternative is to refuse such a file, which then couldn't be mended in the program.
- **Should a damaged week keep the weeks beside it from opening?** Here it does, since a suggestion could run into one of its films. The alternative is to open them with a warning.

## Rules that must always hold
1. A suggested start always leaves time for the previous film to end and for a free crew to clean, and leaves the same for the film that follows, even if that film is in another week.
2. Taking a suggestion never makes a clash or a crowd somewhere else, and no nearer start would have done.
3. No crew is sent to two screens at once. A cleaning that would meet another film is marked "too late" in the crew's round. No screen waits while a crew is free for long enough to clean it.
4. Every clash, and every crowd that's too large for the lobby, is flagged.
5. A showing after midnight belongs to the previous business day.
6. Each showing counts once toward its promise, and only in the right language version.
7. A saved week is never lost or half written.

## Other rules
- A time from 00:00 to 05:59 that's entered for Friday means Friday night. The exported page marks it with `*`, and the CSV gives both dates.
- The week that opens by default is the next to begin, and a week begins at 06:00 on Thursday.
- A showing's start is when its trailers begin.
- Crews are alike, work all hours and take no time to walk. The one that has been free longest goes next. Through each rush, which lasts until they're all free again, they take the screens in an order that has them all ready in time. If none is found, each takes the dirty screen that's needed soonest, and holds off for a film that's about to end only if that gets both ready. A crew that's waiting cleans any screen that it has time for.
- An audience is the screen's seats times the showing's expected percentage, rounded up. All of it is in the lobby for the house's waiting time before the start. People who are leaving aren't counted.
- Both showings in a clash are flagged, and so is every showing whose audience is in a crowd.
- A suggestion moves one showing, on its own screen and business day. Of two starts that are as near, it's the later.
- A showing whose only trouble is that its own audience overfills the lobby is offered no start.
- A showing that clashes can be entered, saved and exported, and an export warns of what's flagged or owed. Only a second showing on the same screen at the same minute is refused.
- A film or a screen can't be deleted while it has showings, and two can't have the same name.
- In a name that's entered, each run of spaces, tabs or control characters becomes one space.
- Lengths are at most a day, and counts at most 99,999.
- A week with no file starts with the house rules, screens and films of the latest earlier week, and no promises or showings. It gets a file at its first change.
- A week is checked against the saved weeks just before and after it. Those of their showings that come within a day of it keep their own lengths, and share the open week's crews and lobby. Only the open week's showings are flagged, moved, counted or exported.
- A screen in another week is the one with the same name, or else one in the same position that has been renamed.
- Crews are numbered afresh for each week, so one that's still cleaning on Thursday morning may have another number in the new week.
- Only one copy of the program can have a folder open. A damaged file is refused, and left as it is.
- A save that fails is shown and tried again, even if the change has since been undone. If it still fails at the end, the week is printed, and the exit code is 1.
- Undo goes back as far as the start of this run.
