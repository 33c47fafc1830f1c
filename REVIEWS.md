# Reviews

## 2027-01-07, at a271c90: no bug found

### What was tried
All of it was on the built server, over real sockets.

- **Against a separate model:** 400,000 random steps at 12 kiosks, with 7,365 reveals and eight
  restarts. They mixed practice misses, second taps, early reveals, abandoned visits, noisy visitors
  and groups that were closed and opened again during a visit. Every feedback line, staircase step,
  result, comparison, group list and chart matched.
- **Edges:** biases at and past both ends of the range, answers at 118 and 121 seconds, an unfinished
  line, lines of 256 and 257 bytes, CR LF, NUL, bad UTF-8, huge trial numbers, HTTP, a repeated
  `REVEAL`, and a kiosk that floods the server and never reads.
- **Load:** 100 kiosks in 100 groups, killed or stopped 14 times while busy. Nobody who was told
  `COUNTED yes` was lost or counted twice, and the groups added up to the gallery. 900 reveals at once
  took 0.2 s. After 32,848 visitors it used 20 MB of memory and 2 MB of disk.
- **Saved data:** each data file removed, emptied, cut short or altered; the folder replaced or
  removed while in use, or reached through a link; a second server on it; writes that fail and then
  work again; and moving both ways between this build and the last one before groups.

### For the owner to decide
1. **A missed check never brings the reminder.** This is the open question in NOTES.md. A visitor who
   missed just trial 1 in practice, and then took the task backwards, missed all eight checks. They
   got `FEEDBACK recorded Got it.` each time, and left with `reason=failed_checks`. By the ticket's
   definition those are easy pairs, and each should have had the reminder. By rule 1 none should.
2. **A log that's cut short after a crash is taken as whole.** After 20 counted visitors, kill the
   server, cut `state.1` to half of its written length, and start it again. `GALLERY` says
   `visitors=8`. The only warning is a log line about a torn write, and there's none if the cut is at
   the end of a record. After a clean stop, the same cut is refused with exit code 4. This is how the
   store starts, and it takes damage from outside, such as a partial copy. No crash alone lost anyone.
   README.md doesn't mention backups, and the server logs at each start that it knows of none.
3. **The stated limits are real,** and the owner has accepted their causes:
   - Any connection can list the groups and close one, which loses a class's figures for good.
   - Of 2,000 visitors who guessed on all but the obvious pairs, 107 were given a bias and counted.
   - A visitor steady at 15.5%, who mis-taps the rising staircase's second and fourth trials, is told
     8.8% or 8.9%.
   - A kiosk that hangs up just after sending `REVEAL` has its visitor counted, though they saw nothing.

### What's called proved
- README.md said that `OPEN` and `CLOSE` are proved to be refused just when they should be. It's
  proved only that the change is made just then. In a scratch copy that answered `UNSURE` in place of
  `ERR group_exists`, `ERR too_many_groups` and `CLOSE`'s `ERR no_group`, every claim was still proved.
  The committed program answers correctly.
- README.md said that one mis-tap keeps a result within 2 points. A visitor at 12.0% who picks the
  arrowheads at a tie, and mis-taps the falling staircase's sixth trial, is told 9.9%. In the model,
  those 2.1 points are the worst for any bias from 0% to 40%.

## 2027-01-07, at c04d75f: one bug found

### Bug: a very slow disk freezes every kiosk, and can end their visits
It takes a disk that hangs for over a minute. Nothing that was saved is lost.

- **Input:** Kiosk A finishes a visit and sends `REVEAL`, and that one sync takes 200 seconds.
  Meanwhile the visitor at kiosk B answers a trial every two seconds. To delay the sync on the built
  server, run `strace -f -p PID -e inject=fdatasync:delay_enter=200s:when=1`.
- **Right answer:** A waits, and each of B's answers gets its `FEEDBACK` at once. NOTES.md says that
  `REVEAL` waits for the disk "however slow it is. Other kiosks' trials carry on meanwhile". And
  README.md abandons a visit only "after two minutes with no answer".
- **What happened:** B's first 30 answers were accepted. The 31st, sent 60 seconds into the sync and
  two seconds after the 30th, got no reply for 140 seconds, and then **`ERR no_visit`**. So B lost a
  visit in which they had never paused. A got `COUNTED yes`.
- **In a scene,** with no strace: after `set_disk_fault(:slow(200s))` and east's `REVEAL`, have west
  answer every 10 seconds. Its fifth answer gets `ERR no_visit`. The tests of a slow disk use 30 seconds.
- **Shorter delays freeze B too,** though its visit survives:

  | The disk | What was being saved | B got no reply |
  |-|-|-|
  | One sync takes 150 s | one reveal | from 60 s to 150 s |
  | Every sync takes 20 s | two reveals, a second apart | from 60 s to 120 s |
  | Every `fsync` takes 1 s | the change that takes the log to about 4 MB | for 6 s in all, in three stalls |

  One sync of 35 s froze nobody.

### What else was tried
These were on the built server, and showed no bug.

- **Failures as the store starts a new log file:** a kill, an I/O error and a full disk, at each of 12
  syncs and truncations. Everyone who was told `COUNTED yes` was kept, in the gallery and their group.
- **Failed syncs** under `OPEN`, `CLOSE` and a member's `REVEAL`, each followed by recovery, a kill or
  a clean stop. A shutdown with three saves waiting on a slow disk. Every reply agreed with what was kept.
- **Requests cut off by a hang-up,** such as `CLOSE oak` on its way to `CLOSE oak-5`, aren't run. Nor
  are those behind a bad line. Also one byte at a time, odd white space, and names like `end` and `http`.
- **Data folders** that hold other files or another server's folder, and odd paths. SIGHUP, SIGINT and
  SIGQUIT during a visit.
- **Long use:** 30,000 groups opened and closed took 7 MB of memory and under 6 MB of disk. Four kiosks
  flooding `GROUPS` held up a fifth by 2 ms at most. 3,000 visits had 3,000 different orders, with the
  checks spread evenly.

### For the owner to decide
1. **An unsteady visitor whose bias is out of range can be told one near the range's end,** with no
   warning, and is counted. Of 500 at +90%, whose sight varied by 10% and who mis-tapped once in twelve
   on the staircases, 148 were told between 70.9% and 79.1%. So were 8 of 500 who always meant to pick
   the tails on the staircases, and mis-tapped as often. A steady visitor out of range is `unsettled`.
   README.md promises nothing here, and such a bias should be rare.
