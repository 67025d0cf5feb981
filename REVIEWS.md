# Reviews

## 7 January 2027, at 0bd3b76

One bug was found, and it's a rare one. Unless a case says otherwise, the house has one crew, 15 minutes of trailers, a lobby for 300 with a 20-minute wait, and hours of 11:00 to 00:30. Screens have 200 seats and take 20 minutes to clean, showings are dubbed and 50% full, and Cenote runs 105 minutes.

### Bug: after one screen is deleted and another renamed, a start is offered while last week's film is still playing

**Input.** The week of 7 January has Sala 1, Sala 2 and Sala 3, and the films Cenote and Maratón, which runs 660 minutes. Its one showing is Maratón on Sala 3 at 00:30 on Wednesday night, which ends at 11:45 on Thursday. Open the week of 14 January, which has no file. In the screens tab, delete Sala 1 and rename Sala 3 to "Sala 3 IMAX". Then on that screen's Thursday, do either of these:
- Add Cenote at 13:30 and at 12:00, and press `s`.
- Fill it with Cenote, "As many as fit".

**The right answer.** The screen isn't clean until 12:05, so the suggestion is 15:50, and the fill begins at 12:05. Those are the answers after the deletion alone, or the renaming alone. SPEC.md says that a suggested start always leaves time for the previous film to end, and rules 1, 4 and 9 of NOTES.md carry that across weeks. NOTES.md does say that a renamed screen is known by its position, but the manager never moved this one.

**What it did.** It suggested 11:10, and the fill began at 11:00. Both are during the marathon. The header then says "0 flagged", and after the suggestion `x` exports with no warning.

### For the owner to decide

Each of these was seen. They follow README.md or NOTES.md, but could hurt a manager.

1. **A suggestion can cancel a film's premieres, and nothing says so.** With two crews, put Cenote at 00:15 on Wednesday night on two screens, 100% full. The opening week, promised 10, has 2/10. The crowd's suggestion is 23:55, and after `s` the opening week has 0/10, since the film now has a showing before midnight. Should a suggestion keep a premiere after midnight, or warn?
2. **A premiere is held back for its own week's promise,** which is the open question in NOTES.md. If the manager types the opening week's promise of 10 while adding the film to the week before, the premiere isn't counted in the opening week, and no line says why. It's also held back when that promise is already met by an earlier premiere: with only Wednesday's 00:05 in the weeks of 31 December and 7 January, and 1 promised on 7 and 14 January, those two weeks show 2/1 and 0/1.
3. **A title that looks the same may not match.** If an accent is one character in one week and two in the other, as pasted text can have it, the premiere isn't counted. The forms treat those two spellings as one title.
4. **A file that's replaced while its week is open is saved over.** A showing that was added to the file from outside was gone after the next `+`, with no warning. That could happen in a folder that's synced between computers.
5. **A fill can flag another week that has other house rules,** as README.md's limits say. One at 05:55 on Wednesday night was clear in its own week, and put an `L` on the 06:00 of the next, whose lobby holds 150.
6. **A large rush can be flagged though the crews could do it.** Of 880 days that were built from a rota that works, with 5 to 16 screens, one got a `C`. It had 16 screens and 4 crews, and the suggestion was 495 minutes later.
7. **The night that the clocks go forward.** In Tijuana on Saturday 13 March 2027, a 00:30 showing ends at 03:30 by the clock. The grid says 02:30, and with hours that run until 05:55 it suggests 02:50 for the next.
8. **Two screens called "Sala 1" in a file that was edited by hand** have showings at 12:00 and 12:30, and no flag.

### What else was tried

All of it was with the built program on a terminal.
- The sample, as README.md walks through it, and the ticket's first two cases.
- 80 random weeks with busy nights on both sides, and their screens and films in other orders. A separate model checked 52 suggestions and 2,949 filled showings for time to clean and room in the lobby, and the number owed. Undo brought each week back. The other weeks' files didn't change, and their counts of flags didn't rise.
- Titles with accents, quotes, commas, formulas, emoji and control characters, through the forms or the file and into both exports. The CSV lists "+Cotas" as "'+Cotas", so that a spreadsheet won't run it.
- Files that were cut short, empty, misspelled, or had a showing twice, which are all refused. So is a week's file that's a link out of the folder, and a second copy that comes through a link. A folder that was removed while in use, and no terminal.
- Signals and a closed terminal just after a change. The change was saved in over 100 runs. One early run didn't have it, but hadn't checked that the key arrived, and it couldn't be repeated.
- The first and last years, a leap day, and a 20 by 5 terminal.
- Up to 40 screens and 1,316 showings with too few crews. A fill or a suggestion took under a second.
