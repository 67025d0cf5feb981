# Notes

## Open questions
- **When does a business day end?** The spec only says that showings after midnight belong to the day before. Here a day runs from 06:00 to 05:59.
- **May a screen wait for a crew?** Here it may, and it's only a clash if it isn't clean by its next start. It needn't be clean any earlier, so time for seating belongs in the screen's cleaning time.
- **Does a showing that clashes count toward its promise?** Here it does, since it's flagged until it's moved or deleted.
- **What about a film that was made in Spanish?** It's neither dubbed nor subtitled, so there's a third version, ESP, with a promise of its own.

## Rules that must always hold
1. A suggested start always leaves time for the previous film to end and for a free crew to clean, and leaves the same for the film that follows.
2. Taking a suggestion never makes a clash somewhere else, and no nearer start would have done.
3. No crew is sent to two screens at once, or into a film that's still playing.
4. Every clash, and every crowd that's too large for the lobby, is flagged.
5. A showing after midnight belongs to the previous business day.
6. Each showing counts once toward its promise, and only in the right language version.
7. A saved week is never lost or half written.
