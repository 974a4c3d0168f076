# Reviews

## 2027-01-08, at 4236bd0
I typed into the built program on a terminal. I tried `c` with holds, pages, corrections, a held-down key and the clock; marks with undo, restarts, kills, two boards and midnight; both files cut short, removed, replaced and reached through links; stray quotes, lost commas, repeated ids and other encodings; signals, Alt keys, pipes and tiny terminals; and 20,000 good rows, 20,000 bad ones and a million blank ones. I found four bugs, none of them in clearing.

Unless it says otherwise, each case begins afresh with `tmp/main day.csv --clock 11:16 --width 80 --marks m.json` and this day. Keys are over a second apart.

    id,start,minutes,room,therapist,client,status
    1,10:00,60,2,Ana,Mrs Lee,done
    2,10:30,45,1,Ben,Ms Varga,started 10:35
    3,11:00,30,3,Carla,Mr Diaz,arrived
    4,11:10,60,2,Ana,Dr Shah,
    5,13:00,90,1,Ben,Mrs Novak,

### Bugs, worst first
1. **A lost comma stops a running timer, and isn't reported as a mistake.**
   - Input: start at 11:20, press `c`, and save row 2 as `2,10:30,45,1,Ben,Ms Varga started 10:35`.
   - Right: a "File problem", and an overrun at 11:21. Rule 7 says that a mistake is reported and doesn't stop a running timer.
   - Seen: the only notice is `Missed Ben 10:30 Room 1 Ms Varga started 10:35 was Ms Varga`. `t` gives `No sessions running`, without "Check file.". No overrun comes at 11:21, and `q` prints none.
   - `2,10:30,451,Ben,Ms Varga,started 10:35` stops the timer too. And if the session was first marked done with `d`, the first slip erases that mark for good, so mending the row starts the timer again.
2. **One misplaced quote hides every row below it.**
   - Input: press `c`, save row 1's client as `"Bo" Lee`, and mark the "File problem" read. Then save row 3 as `started 10:40`, row 4 as `arrived`, and row 5's start as `25:00`.
   - Right: `Overrun 6 min Room 3 Carla Mr Diaz`, Dr Shah's arrival, and a problem that lists line 6 too. README.md said that good rows with ids of their own still count, and NOTES.md says that one notice lists all the mistakes.
   - Seen: `n` gives `No unread notices`, and `A` gives `Check file. Ana: 11:10 Room 2 Dr Shah late`. The notice named only line 2, and didn't say that the rest goes unread. All three come once the quote is mended.
   - Started at 11:26 with just that quote, the board says `Check file. No sessions running` while Ben is 6 minutes over. An unclosed quote, as in `"Mrs Lee`, hides later rows too.
3. **Alt with Escape lets go of a hold, and changes the line at once.**
   - Input: `t`, Space, and then Alt+Escape, which is the bytes `1b 1b` together.
   - Right: `Room 1: 4 min` stays held. NOTES.md says that a key with Alt does nothing, and nor does Escape when another key follows within 50 ms.
   - Seen: the hold ends, and the line becomes `4 min left Room 1 Ben Ms Varga +2`, without the 3 seconds' pause. Alt+Enter and Alt+Up are rightly ignored.
4. **Some abbreviations are accepted and never used.**
   - Input: the abbreviations `was at = fr` and `hot stone = HS`, and row 5's client as `Mrs Novak (hot stone)`. Move that row to 13:30.
   - Right: the notice ends in `(HS) fr 13:00`. README.md says that any words on the line can be abbreviated, and NOTES.md that abbreviations are always used.
   - Seen: it ends in `(hot stone) was at 13:00`.

### Gaps for the owner to decide
I saw each of these. They fit the rules as written, but could hurt someone.

- **`c` clears news that nobody has seen.** Press `t`. During its pause, the desk records an arrival and a cancellation, and books `2:00` for 14:00. The timers show no count of notices, and `c` drops all three. NOTES.md asks about "Missed" and "File problem" alone. `c` also drops an unseen `Marks not saved`, and no report then warns of it, so a kill lost a running timer.
- **A save that stalls can erase marks.** Mark Dr Shah started and done, and write the same file again with a pause of 0.8 s after `Dr Sh`. The halves count as two saves: both marks go for good, and the client is "Late". Rule 11 reads as if that couldn't happen.
- **A cancelled slot passes its marks on.** Mark Dr Shah arrived, cancel the row, and then book Mr Ito in it at the same time. The board says `Arrived Ana 11:10 Room 2 Mr Ito was Dr Shah`.
- **Mending a name undoes `d`.** At 11:26 press `d`, and change Varga to Vargas. The finished session is back as `Overrun 6 min`.
- **A repeated id can cost a timer.** Start Dr Shah with `s`, and add another client above with id 4. After a restart, that timer is missing until the id is mended. The problem names Dr Shah's line, and renumbering that one erases the mark.
- **A restart loses unread news.** An "Overran" goes after a kill, as README.md says. So does a "Cancelled", which it doesn't say.
- **Marks can go without a warning.** A second board on the same marks file starts, and overwrites the first one's marks. A marks file that's deleted while the board runs isn't written again at `q`. At midnight, a session that `s` started goes back to "Booked".
- **The `>` can fall off the display.** At 12 cells, `Treatment 12 >` and `07700900123 >` feel like last pages, though the number itself fits.
