# Reviews

## 2027-01-07, at a271c90: no bug found

### What was tried
All of it was on the built server, over real sockets.

- **Against a separate model:** 400,000 random steps at 12 kiosks, with 7,365 reveals and eight
  restarts. They mixed practice misses, second taps, early reveals, abandoned visits, noisy visitors
  and groups that were closed and opened again during a visit. Every feedback line, staircase step,
  result, comparison, group list and chart matched.
- **Edges:** biases at and past both ends of the range, answers at 118 and 121 seconds, an unfinished
  line, lines of 256 and 257 bytes, CR LF, NUL, bad UTF-8, huge trial numbers, HTTP, a repeated
  `REVEAL`, and a kiosk that floods the server and never reads.
- **Load:** 100 kiosks in 100 groups, killed or stopped 14 times while busy. Nobody who was told
  `COUNTED yes` was lost or counted twice, and the groups added up to the gallery. 900 reveals at once
  took 0.2 s. After 32,848 visitors it used 20 MB of memory and 2 MB of disk.
- **Saved data:** each data file removed, emptied, cut short or altered; the folder replaced or
  removed while in use, or reached through a link; a second server on it; writes that fail and then
  work again; and moving both ways between this build and the last one before groups.

### For the owner to decide
1. **A missed check never brings the reminder.** This is the open question in NOTES.md. A visitor who
   missed just trial 1 in practice, and then took the task backwards, missed all eight checks. They
   got `FEEDBACK recorded Got it.` each time, and left with `reason=failed_checks`. By the ticket's
   definition those are easy pairs, and each should have had the reminder. By rule 1 none should.
2. **A log that's cut short after a crash is taken as whole.** After 20 counted visitors, kill the
   server, cut `state.1` to half of its written length, and start it again. `GALLERY` says
   `visitors=8`. The only warning is a log line about a torn write, and there's none if the cut is at
   the end of a record. After a clean stop, the same cut is refused with exit code 4. This is how the
   store starts, and it takes damage from outside, such as a partial copy. No crash alone lost anyone.
   README.md doesn't mention backups, and the server logs at each start that it knows of none.
3. **The stated limits are real,** and the owner has accepted their causes:
   - Any connection can list the groups and close one, which loses a class's figures for good.
   - Of 2,000 visitors who guessed on all but the obvious pairs, 107 were given a bias and counted.
   - A visitor steady at 15.5%, who mis-taps the rising staircase's second and fourth trials, is told
     8.8% or 8.9%.
   - A kiosk that hangs up just after sending `REVEAL` has its visitor counted, though they saw nothing.

### What's called proved
- README.md said that `OPEN` and `CLOSE` are proved to be refused just when they should be. It's
  proved only that the change is made just then. In a scratch copy that answered `UNSURE` in place of
  `ERR group_exists`, `ERR too_many_groups` and `CLOSE`'s `ERR no_group`, every claim was still proved.
  The committed program answers correctly.
- README.md said that one mis-tap keeps a result within 2 points. A visitor at 12.0% who picks the
  arrowheads at a tie, and mis-taps the falling staircase's sixth trial, is told 9.9%. In the model,
  those 2.1 points are the worst for any bias from 0% to 40%.
