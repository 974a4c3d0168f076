# Notes

## Open questions
- **What does the appointment file look like?** The spec doesn't say. It's taken to be a CSV file that the desk edits, with times of day and no dates. A session ends only when the desk marks it done, so one that nobody marks is reported as an overrun.
- **May a key change a held line?** "Never" is taken at its word. While the line is held, only the keys that let go and quit do anything.
- **When has a notice been read?** Only when someone says so with a key. The desk is shared, so a therapist can step past a colleague's notice and leave it unread.
- **Should unread overruns outlive the program?** The board writes no files. It prints them as it exits, and finds those that are still running when it starts again. One that had ended is lost if the board is killed or its terminal is closed.

## Rules that must always hold
1. While I hold the line, it doesn't change.
2. An overrun stays among the unread notices until someone has had it on the line and marked it read.
3. I never get half a time or half a room number.
4. I'm not left with old news: an outdated notice is replaced by its successor.
5. When the board chooses what to show, it chooses the most urgent unread notice.
6. Everything is plain text on one line. Nothing depends on color.
7. A mistake in the appointment file is reported, and doesn't stop a running timer.
