# Reviews

## 2027-01-08, at 4236bd0
I typed into the built program on a terminal. I tried `c` with holds, pages, corrections, a held-down key and the clock; marks with undo, restarts, kills, two boards and midnight; both files cut short, removed, replaced and reached through links; stray quotes, lost commas, repeated ids and other encodings; signals, Alt keys, pipes and tiny terminals; and 20,000 good rows, 20,000 bad ones and a million blank ones. I found four bugs, none of them in clearing.

Unless it says otherwise, each case begins afresh with `tmp/main day.csv --clock 11:16 --width 80 --marks m.json` and this day. Keys are over a second apart.

    id,start,minutes,room,therapist,client,status
    1,10:00,60,2,Ana,Mrs Lee,done
    2,10:30,45,1,Ben,Ms Varga,started 10:35
    3,11:00,30,3,Carla,Mr Diaz,arrived
    4,11:10,60,2,Ana,Dr Shah,
    5,13:00,90,1,Ben,Mrs Novak,

### Bugs, worst first
1. **A lost comma stops a running timer, and isn't reported as a mistake.**
   - Input: start at 11:20, press `c`, and save row 2 as `2,10:30,45,1,Ben,Ms Varga started 10:35`.
   - Right: a "File problem", and an overrun at 11:21. Rule 7 says that a mistake is reported and doesn't stop a running timer.
   - Seen: the only notice is `Missed Ben 10:30 Room 1 Ms Varga started 10:35 was Ms Varga`. `t` gives `No sessions running`, without "Check file.". No overrun comes at 11:21, and `q` prints none.
   - `2,10:30,451,Ben,Ms Varga,started 10:35` stops the timer too. And if the session was first marked done with `d`, the first slip erases that mark for good, so mending the row starts the timer again.
2. **One misplaced quote hides every row below it.**
   - Input: press `c`, save row 1's client as `"Bo" Lee`, and mark the "File problem" read. Then save row 3 as `started 10:40`, row 4 as `arrived`, and row 5's start as `25:00`.
   - Right: `Overrun 6 min Room 3 Carla Mr Diaz`, Dr Shah's arrival, and a problem that lists line 6 too. README.md said that good rows with ids of their own still count, and NOTES.md says that one notice lists all the mistakes.
   - Seen: `n` gives `No unread notices`, and `A` gives `Check file. Ana: 11:10 Room 2 Dr Shah late`. The notice named only line 2, and didn't say that the rest goes unread. All three come once the quote is mended.
   - Started at 11:26 with just that quote, the board says `Check file. No sessions running` while Ben is 6 minutes over. An unclosed quote, as in `"Mrs Lee`, hides later rows too.
3. **Alt with Escape lets go of a hold, and changes the line at once.**
   - Input: `t`, Space, and then Alt+Escape, which is the bytes `1b 1b` together.
   - Right: `Room 1: 4 min` stays held. NOTES.md says that a key with Alt does nothing, and nor does Escape when another key follows within 50 ms.
   - Seen: the hold ends, and the line becomes `4 min left Room 1 Ben Ms Varga +2`, without the 3 seconds' pause. Alt+Enter and Alt+Up are rightly ignored.
4. **Some abbreviations are accepted and never used.**
   - Input: the abbreviations `was at = fr` and `hot stone = HS`, and row 5's client as `Mrs Novak (hot stone)`. Move that row to 13:30.
   - Right: the notice ends in `(HS) fr 13:00`. README.md says that any words on the line can be abbreviated, and NOTES.md that abbreviations are always used.
   - Seen: it ends in `(hot stone) was at 13:00`.

### Gaps for the owner to decide
I saw each of these. They fit the rules as written, but could hurt someone.

- **`c` clears news that nobody has seen.** Press `t`. During its pause, the desk records an arrival and a cancellation, and books `2:00` for 14:00. The timers show no count of notices, and `c` drops all three. NOTES.md asks about "Missed" and "File problem" alone. `c` also drops an unseen `Marks not saved`, and no report then warns of it, so a kill lost a running timer.
- **A save that stalls can erase marks.** Mark Dr Shah started and done, and write the same file again with a pause of 0.8 s after `Dr Sh`. The halves count as two saves: both marks go for good, and the client is "Late". Rule 11 reads as if that couldn't happen.
- **A cancelled slot passes its marks on.** Mark Dr Shah arrived, cancel the row, and then book Mr Ito in it at the same time. The board says `Arrived Ana 11:10 Room 2 Mr Ito was Dr Shah`.
- **Mending a name undoes `d`.** At 11:26 press `d`, and change Varga to Vargas. The finished session is back as `Overrun 6 min`.
- **A repeated id can cost a timer.** Start Dr Shah with `s`, and add another client above with id 4. After a restart, that timer is missing until the id is mended. The problem names Dr Shah's line, and renumbering that one erases the mark.
- **A restart loses unread news.** An "Overran" goes after a kill, as README.md says. So does a "Cancelled", which it doesn't say.
- **Marks can go without a warning.** A second board on the same marks file starts, and overwrites the first one's marks. A marks file that's deleted while the board runs isn't written again at `q`. At midnight, a session that `s` started goes back to "Booked".
- **The `>` can fall off the display.** At 12 cells, `Treatment 12 >` and `07700900123 >` feel like last pages, though the number itself fits.

## 2027-01-08, at 71d42d9
I typed into the built program, looking where the review above didn't. I tried notices that begin alike on short displays; spreadsheets' separators, line endings and encodings; names and initials in other scripts, also drawn in tmux; odd abbreviation files; time zones and clock changes; console keys, pastes, a stopped process and terminals with no size; a marks disk that's slow, full or stuck at the rename; a replaced folder; very long cells; and memory over a few minutes. I found four more bugs. Those above still stand, since the code hasn't changed. I had no real braille display.

Each case begins with the command and the day of the review above, unless it says otherwise.

### Bugs, worst first
1. **On a short display, a key can mark a colleague's appointment that I've never read.**
   - Input: `--clock 11:02 --width 20`, with just the rows `1,10:00,60,2,Ana,Mrs Lee,started` and `2,10:00,60,1,Ben,Ms Varga,started`. Ben presses `n`, period and comma, and reads `Overrun 2 min >`, `Room 1 Ben Ms Varga` and `Overrun 2 min >`. He presses `d` 17 seconds later.
   - Right: Ms Varga is done, or the key is refused. Rule 10 says that a key marks only the appointment that I've been reading.
   - Seen: Ana's Mrs Lee is marked done, and her timer stops while Ben's runs on. The board had gone back to her notice, whose first page is the same, without sending the terminal a byte or a bell. Holding the line, letting go and pressing `d` five seconds later does the same.
   - At 12 cells, two arrivals both begin `Arrived >`, and the same steps with `s` start the wrong client. At 14 cells and 10:57, with `3 min left >` on the line for Ana, the desk marks her row done. Her own `d` then ends Ben's session.
2. **Saving the same rows in another encoding erases a mark.**
   - Input: row 2's client is `Frau Müller`. Start at 11:26, press `d`, and save the unchanged day as Windows-1252, which is what Excel's plain "CSV" writes in western Europe.
   - Right: the session stays done, or there's a "File problem" and the mark waits. Rule 11 says that no mark is lost to a save that leaves its row as it was, and README.md asks for no encoding.
   - Seen: `Overrun 6 min Room 1 Ben Frau M�ller`, with no "File problem". Saving as UTF-8 again doesn't bring the mark back. In such a file, `E` and `É` also only ring the bell for a therapist called Émile.
3. **A corrected real start isn't told in a session's last five minutes.**
   - Input: press `r` or `c` on `4 min left Room 1 Ben Ms Varga`, and save row 2 as `started 10:32`.
   - Right: an unread `1 min left Room 1 Ben Ms Varga`. The ticket says that the next change to a cleared notice's appointment is a new notice, and at 11:06 the same save does make one.
   - Seen: no notice. The timers are right, but after `r` the line stays on Carla's arrival, so Ben still thinks that he has four minutes.
4. **Abbreviations that run together are accepted, and garble the line.**
   - Input: `Room = r` and `min = m`, with a lone carriage return after each. The appointment file may end its lines that way.
   - Right: `4 m left r 1 Ben Ms Varga`, or a refusal to start, as NOTES.md has it for a mistake.
   - Seen: `4 min left r min = m 1 Ben Ms Varga`, and the same in every other notice.

### Gaps for the owner to decide
I saw each of these. They fit the rules as written, but could hurt someone.

- **"Nothing more today" can be wrong.** With Carla's 9:00 done and an 11:30 booked for `Ana & Carla`, `C` says `Carla: nothing more today`, however often it's pressed. If that row says `Carla.`, or has a pasted zero-width space, only a second `C` finds it.
- **Renumbering the rows moves a timer to another client.** Mrs Lee and Ms Varga are both booked for 11:00, and `s` starts Mrs Lee. Swap their ids, as sorting and renumbering would. Mrs Lee's timer stops, and Ms Varga, who hasn't come, is "Started", though the client, therapist, room and length all differ.
- **A look at tomorrow's file erases today's marks.** Press `n s q`, and open a file that has another id 3 with the same `--marks`. Quit at once. Back in today's file, Mr Diaz's timer has gone, with no warning.
- **While any row has a mistake, no deletion counts.** With a stray `Lunch 12-1` line in the file, deleting row 5 gives no "Removed", and its entry still says `booked`. Changing row 2's id gives Room 1 two timers. "Check file." is the only hint.
- **An overrun can go before its room has been read.** At 11:26 and 20 cells, period and `r` typed together dismiss `Overrun 6 min >`. README.md names this.
- **A change on a later page can't be felt.** At 20 cells, with `Late Ana 11:10 >` on a free line and all of it read, the desk changes its room. The line stays the same, and `r` two seconds later dismisses the change.
- **A client who's over an hour early is left out of the next hour.** With row 2 done and row 5 arrived, `B` says `Ben: free until 13:00`.
- **Timers follow the wall clock.** A change to or from summer time turned `30 min` into `30 min over` or `90 min`.
- **A slow rename freezes the board without a word,** as README.md says. With each one taking 12 seconds, a `c` typed meanwhile took effect afterwards, and `q` hadn't ended the board 16 seconds later.
