# Notes

## Rules that must always hold
README.md's limits say where these stop.

1. While I hold the line, it doesn't change.
2. While the board runs, an overrun stays unread until someone has had all of it on the line and dismissed it, whatever else is saved, marked or cleared. Only an unread overrun of the same session may take its place, so correcting a session that's still overrunning leaves me one up-to-date notice of it.
3. I never get half a time or half a room number.
4. I'm not left with old news: an outdated unread notice is replaced by its successor.
5. When the board chooses what to show, it chooses the most urgent unread notice.
6. Everything is plain text on one line. Nothing depends on color.
7. A mistake in the appointment file is reported, and doesn't stop a timer that the board is running. A lost comma or a misplaced quote in one row costs no mark and no other row either. But a line that's a good row by itself counts, even if the line below it has a bad quote.
8. A missed booking that's in the file never goes untold.
9. A key marks only the appointment that I've been reading, as I read it. On a notice, it marks only where I've reached the notice's end.
10. A saved mark is never lost to a restart that day with the same two files, or to a finished save that leaves its row as it was.
11. The board never writes the appointment file.
12. Clearing only takes unread notices. It changes no appointment, timer or mark, and silences no later news. It never takes a file problem, a missed booking or a failure to save that hasn't been on the line.

## Other rules

### The line and the keys
- The line stays still for 5 seconds after it changes by itself, 15 after a key asks for something, and 3 after a hold. Even an overrun waits. A report isn't updated during its pause, and then gives way to the news.
- One guarding second holds back `r`, `c` and the marking keys, and a key that comes too soon starts it again. So does `r` on an overrun's earlier page, and `c` with nothing that it can clear, but not a marking key that's only on the wrong page. No refusal changes the line.
- `r` leaves a successor or a correction that arrived after the notice on the line, unless that's the very same notice again, or only a timer's minutes differ and an overrun hasn't reached its next fifth minute. `c` does clear such a successor, if it's of a kind that can be cleared unseen.
- A hold rings the bell every 30 seconds while it keeps an unread overrun off the line.
- Apart from Escape, a key with Alt does nothing. Nor does Escape when such a key follows within 50 ms, since a terminal sends those alike.
- A letter of a script with no capitals counts as an initial. A key that has no job does nothing, and doesn't ring the bell.
- A next hour has the therapist's running sessions, late clients, and appointments that start within 60 minutes.
- `j` and `k` are refused if there's no appointment to step to. They begin afresh if the entry's row has gone, or has left the therapist that they keep to. Marking doesn't end that keeping. Among equal starts, a row that can't be read comes last.

### News
- Among notices of one rank, the appointment that has had unread news longest comes first.
- Unread changes to one appointment merge, and "was" gives the values from before the first. That holds even if its row was deleted in between, it has become an overrun, or its overrun replaces an unread "Overran". A change that's undone is still told. Rewriting the row of a session that's done makes a new appointment, with no "was".
- At the start, bookings that lie ahead, running sessions and finished ones aren't announced. Nor is a new row that's done or cancelled, or deleting one that's done, missed or cancelled.
- A "Missed" that has been read doesn't come back unless its row changes.
- A running session whose start is more than 12 hours ahead is taken to have begun yesterday. At midnight, a morning session's unread overrun stays as "Overran".

### The files that the desk writes
- The board won't start if it can't open the appointment file or the abbreviations, or if the abbreviations have a mistake.
- The header decides whether commas, semicolons, tabs or bars separate the cells. It needs each of the seven columns exactly once.
- A change to the file counts once two looks, a quarter of a second apart, agree on it. Saves that come closer together than that, or while a row can't be read, count as one save of it.
- A disk that hasn't answered for about 6 seconds is a problem with the file. The timers and keys go on meanwhile.
- One notice lists all the file's mistakes, and is unread again whenever that list changes. Meanwhile reports begin with "Check file.", and appointments that can't be read keep their last good state.
- Of two rows with one id, the first counts. But a running session, even one started by a mark, keeps its timer, unless that row has its exact booking and says started, done or cancelled. Which row counts is only decided at a save.
- A row with a lost comma or a bad quote is taken to have the id that its separators put in the id column, since it may be a running session's own row. If that's another row's id, they share it until the slip is mended.
- A lone quote inside an unquoted cell is a mistake in any column, as in `Mrs Lee"` or `6" roll`. A pair that doesn't begin the cell, as in `Cy "Doc" Ode`, is only text.
- Quoted line breaks are taken for a stray quote if two of a row's lines each have a good start and length, or one of the header's does.
- After a bad quote, the next line is read as a row, so the rest of a cell with line breaks can be listed as a mistake too. A bad quote in the header leaves every row unread.
- A last line that has accents in UTF-8, and stops in the middle of a letter, is still read as UTF-8. Otherwise a save that stalled there could change a name, and erase a mark.

### Pages
- An abbreviation is used even where the long form would fit, so that a word always feels the same.
- The count of other notices is left out if it doesn't fit on the last page.
- A word that's too long for a page is hyphenated. A room number or a word with a digit, of any script, gets a page of its own instead.
- The word "Room" stays with its number, and a number of minutes with "min", if the two fit on a page. So do those words' abbreviations.
- A room with no digit stays whole if it fits on a page with any `>`, and with the colon that follows it in a timer. A wider one is divided like any other words.
- In a terminal that's narrower than `--width`, pages fit the terminal, down to 12 columns. Text that's still too wide, as when a held line's terminal shrinks, continues on the next row. It breaks at a space, even one in a room number, unless a single word is wider than the terminal.

### Marks
- Any change to a row's booking or status stops the marking keys, even one that's undone or that a mark outranks, until the line is written again. A notice that's still the top news when the line is free counts as written again.
- `u` takes back a mark even if the row's status outranks it. A "Started" that `u` brings back is unread.
- Whether a save ends an appointment's marks goes by whether it was done before that save, by its row or by a mark. A mark counts even if the row says `cancelled`.
- While rows share an id, its marks wait as they do for an absent row. They count only for a row with the client and booked start that they last had, and another row with that id can't be marked.
- A save of the marks that takes 2 seconds counts as hanging. Once read, `Marks not saved` comes back with the next mark or undo, or if saving recovers and then fails again. Printing it at exit doesn't change the exit code.
- An empty marks file has no marks, unless it's the appointment file, which is refused. Another date's marks stay in the file until the board next saves.
