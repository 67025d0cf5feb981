# Reviews

## 7 January 2027, at 0bd3b76

One bug was found, and it's a rare one. Unless a case says otherwise, the house has one crew, 15 minutes of trailers, a lobby for 300 with a 20-minute wait, and hours of 11:00 to 00:30. Screens have 200 seats and take 20 minutes to clean, showings are dubbed and 50% full, and Cenote runs 105 minutes.

### Bug: after one screen is deleted and another renamed, a start is offered while last week's film is still playing

**Input.** The week of 7 January has Sala 1, Sala 2 and Sala 3, and the films Cenote and Maratón, which runs 660 minutes. Its one showing is Maratón on Sala 3 at 00:30 on Wednesday night, which ends at 11:45 on Thursday. Open the week of 14 January, which has no file. In the screens tab, delete Sala 1 and rename Sala 3 to "Sala 3 IMAX". Then on that screen's Thursday, do either of these:
- Add Cenote at 13:30 and at 12:00, and press `s`.
- Fill it with Cenote, "As many as fit".

**The right answer.** The screen isn't clean until 12:05, so the suggestion is 15:50, and the fill begins at 12:05. Those are the answers after the deletion alone, or the renaming alone. SPEC.md says that a suggested start always leaves time for the previous film to end, and rules 1, 4 and 9 of NOTES.md carry that across weeks. NOTES.md does say that a renamed screen is known by its position, but the manager never moved this one.

**What it did.** It suggested 11:10, and the fill began at 11:00. Both are during the marathon. The header then says "0 flagged", and after the suggestion `x` exports with no warning.

### For the owner to decide

Each of these was seen. They follow README.md or NOTES.md, but could hurt a manager.

1. **A suggestion can cancel a film's premieres, and nothing says so.** With two crews, put Cenote at 00:15 on Wednesday night on two screens, 100% full. The opening week, promised 10, has 2/10. The crowd's suggestion is 23:55, and after `s` the opening week has 0/10, since the film now has a showing before midnight. Should a suggestion keep a premiere after midnight, or warn?
2. **A premiere is held back for its own week's promise,** which is the open question in NOTES.md. If the manager types the opening week's promise of 10 while adding the film to the week before, the premiere isn't counted in the opening week, and no line says why. It's also held back when that promise is already met by an earlier premiere: with only Wednesday's 00:05 in the weeks of 31 December and 7 January, and 1 promised on 7 and 14 January, those two weeks show 2/1 and 0/1.
3. **A title that looks the same may not match.** If an accent is one character in one week and two in the other, as pasted text can have it, the premiere isn't counted. The forms treat those two spellings as one title.
4. **A file that's replaced while its week is open is saved over.** A showing that was added to the file from outside was gone after the next `+`, with no warning. That could happen in a folder that's synced between computers.
5. **A fill can flag another week that has other house rules,** as README.md's limits say. One at 05:55 on Wednesday night was clear in its own week, and put an `L` on the 06:00 of the next, whose lobby holds 150.
6. **A large rush can be flagged though the crews could do it.** Of 880 days that were built from a rota that works, with 5 to 16 screens, one got a `C`. It had 16 screens and 4 crews, and the suggestion was 495 minutes later.
7. **The night that the clocks go forward.** In Tijuana on Saturday 13 March 2027, a 00:30 showing ends at 03:30 by the clock. The grid says 02:30, and with hours that run until 05:55 it suggests 02:50 for the next.
8. **Two screens called "Sala 1" in a file that was edited by hand** have showings at 12:00 and 12:30, and no flag.

### What else was tried

All of it was with the built program on a terminal.
- The sample, as README.md walks through it, and the ticket's first two cases.
- 80 random weeks with busy nights on both sides, and their screens and films in other orders. A separate model checked 52 suggestions and 2,949 filled showings for time to clean and room in the lobby, and the number owed. Undo brought each week back. The other weeks' files didn't change, and their counts of flags didn't rise.
- Titles with accents, quotes, commas, formulas, emoji and control characters, through the forms or the file and into both exports. The CSV lists "+Cotas" as "'+Cotas", so that a spreadsheet won't run it.
- Files that were cut short, empty, misspelled, or had a showing twice, which are all refused. So is a week's file that's a link out of the folder, and a second copy that comes through a link. A folder that was removed while in use, and no terminal.
- Signals and a closed terminal just after a change. The change was saved in over 100 runs. One early run didn't have it, but hadn't checked that the key arrived, and it couldn't be repeated.
- The first and last years, a leap day, and a 20 by 5 terminal.
- Up to 40 screens and 1,316 showings with too few crews. A fill or a suggestion took under a second.

## 7 January 2027, a second review, at a991e16

No new bug was found. The code hasn't changed since the review above, so its bug is still open. The house and the films are as they are there, unless a case says otherwise.

### For the owner to decide

Each of these was seen. They follow README.md or NOTES.md, or look deliberate, but could hurt a manager.

1. **Renumbering the screens also gets a start offered while last week's film is playing.** Put the 660-minute Maratón on Sala 1 at 00:30 on Wednesday night. In the next week, rename Sala 1 to "VIP", and add Cenote there on Thursday at 13:30 and 12:00. The suggestion is 15:50, which is right. Now rename Sala 2 to "Sala 1", and it becomes 11:10, with "0 flagged" after `s`. NOTES.md does say that a screen goes by its name. But the harm is that of the bug above, and no screen was deleted, so the two are best settled together.
2. **Alt with a letter closes a form, and then acts on the week.** Alt-D, which deletes a word in a shell, deletes the showing that's being edited, or the film if it has no showings. Alt-F, which moves a word on, swaps a film's form for a fill's, and the Enter that was meant to save it added 9 showings. Each says what it did, and offers `u`. Should Alt be ignored in a form?
3. **Long names that begin alike can't be told apart, even at 200 columns.** "Sala Tradicional 1" and "Sala Tradicional 2" are both "Sala Tradiciona…" in the crews' rounds, which then don't say which to clean. "Los Juegos del Hambre: Sinsajo - Parte 1" and "Parte 2" look the same in the forms for a showing and a fill.
4. **Copying a day can delete a premiere.** With Cenote at 00:05 on Wednesday night, README.md's `c`, `a`, Enter on that week's Thursday replaces it with the rest of Wednesday. Copying Wednesday to another day also stops it counting. Either takes the opening week from 1/10 to 0/10, and says only "Copied. Press u to undo."
5. **Two weeks' rounds can send one crew to two screens at once.** With two crews, the week of 7 January has Cenote on Thursday at 18:00, and a 735-minute film at 00:30 on Wednesday night, both on Sala 1. The next has Cenote on Sala 2 on Thursday at 11:00. For 13:00-13:20 on the 14th, one round sends Crew 2 to Sala 1 and the other sends Crew 2 to Sala 2. NOTES.md says that crews are numbered afresh, but neither round shows the other week's cleaning. The numbers also shift within a week: deleting a Thursday showing swapped the two crews' rounds for Sunday.
6. **A change that's undone can still leave a file, and that week then misses later corrections.** Open the week of 21 January, which has no file, add a screen, wait a moment and press `u`. Then correct Cenote to 150 minutes in the week of the 14th. The weeks of the 21st and 28th both start with 105.
7. **A rush that can't be done makes more screens late than it has to,** as README.md allows, even with four. Put Cenote on Sala 1 at 12:00 and 14:35, Sala 2 at 12:00 and 14:30, Sala 3 at 12:20 and 14:40, and Sala 4 at 12:35 and 15:05. The crew's round is "too late" for three screens, and 6 showings are flagged. With Sala 1 left until last, only it would be late.
8. **A folder that's replaced while it's open is no longer locked.** After it was moved aside and a copy put in its place, as in restoring a backup, a second program opened it. The showing added there was lost at the first one's next change, with no warning.

### What else was tried

All of it was with the built program on a terminal.
- 200 runs of 500 random keys, with pastes and extreme values, each typed both at once and a key at a time. Half were resized as they went, down to 1 by 1. None panicked, and every week opened again. Both ways saved the same week, except in ten of the resized runs, which agreed once Page Up and Page Down were left out.
- 100 days that were packed by fills, with 6 to 16 screens and 1 to 3 crews. Deleting any one showing, shortening any film or the trailers, or adding a crew never raised a flag.
- 1,000 random moves in those days, against a separate search of the crews' orders. A day was flagged just when it couldn't be done, and none of 703 suggestions passed over a nearer start that would have cleared the day. 15 of them left other flags, though a farther start would have cleared them all.
- Paging and scrolling at 80 by 24, with 16 screens and 30 films. Keys pressed under the help. Odd times and numbers, such as 24:30, 21.30 and 1:45 for a length, which are refused.
- A kill while a form or the help was open after a change, a held key, Ctrl-Z and then a closed terminal, and a limit on file size. The change was saved, or in the last case printed.
- A week's file that's a link to another week's, which leaves the other as it was. With a symbolic link, it opens but says "Not saved". A byte-order mark, a file name that isn't UTF-8, odd folder names, and several time zones.
- An export whose CSV can't be written. It says "Not exported", though the page has been written.
- A week with no file starts from any earlier file that's named for a date, even one that isn't a Thursday. If that file is damaged, or isn't a week's, the week won't open, even eight weeks later. The message gives the file's date.
- A day's length for every duration, 2,000 films, and fills of 2,016 one-minute showings. The slowest was such a fill with 99,999 crews, at 10 seconds.
