# Measure Your Own Illusion

A TCP server that runs museum kiosks through practice, trials and a reveal, to measure how strongly
the Müller-Lyer illusion fools each visitor.

    stet build
    tmp/main --listen 127.0.0.1:7000 --data data

The gallery's statistics are saved in the `--data` folder. They're only a count of visitors for each
bias, in the whole gallery and in each open group. [Backing up](#backing-up) says how to copy the
data safely.

There's no sign-in or encryption, so listen only on the kiosks' own network. Anyone who can reach the
port can add made-up visitors, which no request removes, close any group, or take every connection.

## How it measures
Each trial shows two lines, one above the other. One has arrowheads, `<--->`, and the other has
tails, `>---<`. The visitor picks the one that looks longer. Their *bias* is how much longer the line
with arrowheads has to be for the two to look equal, as a percentage of the line with tails.

- **Practice** is four obvious pairs, each answered with "right" or "wrong". From a visitor's second
  miss there, "wrong" comes with a reminder to tap the longer line.
- **Two staircases** start at -20% and +60%, and stay between -40% and +80%. Each shortens the line
  with arrowheads when it looked longer, and lengthens it otherwise. The step starts at 16 points
  and halves at each reversal, down to 2.
- **Eight checks** are shuffled in among them, with one line three times as long as the other.
  Failing two makes the result inconclusive.
- **The trials end** after 44, or as soon after that as both staircases have reversed six times. If
  they haven't by trial 60, the result is inconclusive.
- **Two pushes past an end** make the result inconclusive. An answer pushes past an end if it picks
  the tails on a staircase trial at +80.0%, or the arrowheads on one at -40.0%. They're counted over
  both staircases and both ends, and don't change the trials or when they end.
- **The bias** is the mean of the two staircases' estimates. An estimate is the mean of the
  staircase's reversals, leaving out the first two.
- **The estimates have to agree.** If they're more than 12.0 points apart, once each is rounded to a
  tenth, the result is inconclusive, and there are no extra trials.

The 12-point limit stops some honest visitors, and lets a few guessers through. Of simulated visitors who
would otherwise get a bias, it stops:
- about 95 in 100 who guess on all but the obvious pairs
- fewer than 1 in 100 whose sight varies by 5% of the line, and who mis-tap once in fifty
- nearly 1 in 5 whose sight varies by 10%, and who mis-tap once in twelve

The rule about pushes is for visitors whose bias is out of range, and a few of them still get a bias
and are counted. Of simulated visitors whose sight varies by 10%, and who mis-tap once in twelve on the
staircases, that's 2 or 3 in 100 at 5 points out, and fewer than 1 in 100 at 10 points or more. It also
stops some who are just in range: half of them get a bias at -35% or +75%, and three in four at +20%.

## The protocol
A kiosk keeps a connection open, and has one visitor at a time. Requests and replies are lines.

| Request | Reply |
|-|-|
| `START` | `STARTED …`. This abandons any visit that was under way. |
| `START name` | The same, for a member of that group. |
| `NEXT` | `TRIAL number practice\|test top=figure:length bottom=figure:length`, or `DONE`. It's the same trial until that's answered. |
| `ANSWER number top\|bottom` | `FEEDBACK right\|wrong\|recorded sentence` |
| `REVEAL` | Several lines, and then `END`. This finishes the visit. |
| `ABANDON` | `ABANDONED` |
| `GALLERY` | `GALLERY visitors=count median=percent\|none` |
| `OPEN name` | `OPENED name`. This makes an empty group. |
| `CLOSE name` | `CLOSED name`. The group's figures are gone, and its visitors stay in the gallery. |
| `GROUPS` | `GROUP name visitors=count median=percent\|none` for each open group, in byte order of names, and then `END` |
| `CHART`, `CHART name` | The `GALLERY` line or that group's `GROUP` line, 24 `BAR` lines, and then `END` |

The visitor reads only the sentences of `FEEDBACK` and `SAY` lines. A trial's lengths are for drawing,
and mustn't be printed before the reveal. They run from 600 to 1800, in units that the kiosk scales
to its screen. Here's a visit, whose order of trials is different each time:

    > START
    STARTED practice=4 min_trials=44 max_trials=60
    > NEXT
    TRIAL 1 practice top=tails:600 bottom=arrowheads:1800
    > ANSWER 1 bottom
    FEEDBACK right Yes, that line is longer.
    …
    > NEXT
    TRIAL 44 test top=arrowheads:1260 bottom=tails:1000
    > ANSWER 44 top
    FEEDBACK recorded Got it.
    > NEXT
    DONE
    > REVEAL
    RESULT measured bias=22.3
    CHECKS taken=8 failed=0
    MATCH top=arrowheads:1223 bottom=tails:1000
    EARLIER visitors=2948 median=19.8 lower=1839 same=17 higher=1092
    COUNTED yes
    SAY The lines looked equal to you when the one with arrowheads was really 22.3% longer.
    SAY Of 2,948 earlier visitors, 1,839 had a lower bias than yours and 1,092 a higher one. The typical bias is 19.8%.
    SAW 5 check top=arrowheads:1800 bottom=tails:600 picked=top
    …
    SAW 44 staircase top=arrowheads:1260 bottom=tails:1000 picked=top
    END

- `MATCH` is the pair that looks equal to this visitor, and `SAW` gives the true lengths in each
  trial after practice.
- `COUNTED` says whether the visitor is now in the gallery. If the disk fails, they still get their
  reveal, and it's `no` or `unknown`.
- An inconclusive reveal begins `RESULT inconclusive reason=…`, with the first of these that applies:
  `failed_checks`, `unsettled` (too few reversals, or two pushes past an end) or `inconsistent`
  (estimates too far apart). It has no `MATCH` or `EARLIER`, and isn't counted.

A refused request changes nothing. It gets `ERR no_visit`, `ERR wrong_trial` (as for a second tap) or
`ERR unfinished` (for an early reveal). A visit is also abandoned when its connection ends, or after
two minutes with no answer, not counting any time that the server kept its kiosk waiting.

The server says `BYE` and closes the connection after a line that isn't a request or is over 256
bytes (`bad_request`), after an hour of silence or 30 seconds on one unfinished line (`idle`), when it
has no room (`full`) and when it's stopping (`shutdown`). The kiosk should then connect again. A
connection that begins as HTTP or TLS is closed with no `BYE`.

## The reminder
A visitor misses a practice pair by picking its shorter line. The first miss of a visit gets the first
of these replies. Each later one gets the reminder, whether or not the misses were in a row:

    FEEDBACK wrong Not quite. Compare just the lines, and ignore their ends.
    FEEDBACK wrong That was the shorter line. Take your time, and tap the longer one.

- Only practice, which is trials 1 to 4, gives the reminder. A missed check is just as obvious, but
  gets `FEEDBACK recorded Got it.`, since nobody is told after practice whether they were right.
- Each accepted `START` begins with no misses. A refused answer isn't a miss, and a request that leaves
  the visit as it is leaves its misses too. They're never saved.

## Groups and charts
A group lets a class spread over several kiosks, and then see its own results beside everyone's. Every
kiosk can use every group, and **any kiosk can close any group,** which loses its figures for good.
Here's a class's visit, in which the third pupil's reveal is shown:

    > OPEN oak-5
    OPENED oak-5
    …
    > START oak-5
    STARTED practice=4 min_trials=44 max_trials=60
    …
    > REVEAL
    RESULT measured bias=21.0
    CHECKS taken=8 failed=0
    MATCH top=arrowheads:1210 bottom=tails:1000
    EARLIER visitors=3 median=30.9 lower=1 same=0 higher=2
    PEERS group=oak-5 visitors=2 median=10.8 lower=1 same=0 higher=1
    COUNTED yes
    SAY The lines looked equal to you when the one with arrowheads was really 21.0% longer.
    SAY Of 3 earlier visitors, 1 had a lower bias than yours and 2 a higher one. The typical bias is 30.9%.
    SAY Of 2 earlier visitors in your group, 1 had a lower bias than yours and 1 a higher one.
    …
    END
    > CHART oak-5
    GROUP oak-5 visitors=3 median=21.0
    BAR from=-40.0 visitors=0
    …
    BAR from=10.0 visitors=1
    BAR from=15.0 visitors=0
    BAR from=20.0 visitors=1
    BAR from=25.0 visitors=0
    BAR from=30.0 visitors=1
    …
    BAR from=75.0 visitors=0
    END
    > CLOSE oak-5
    CLOSED oak-5

- A name is 1 to 20 characters from `a`–`z`, `0`–`9` and `-`, and any other word gets `ERR bad_name`.
  `START`, `CLOSE` and `CHART` get `ERR no_group` for a name that isn't open. `OPEN` gets
  `ERR group_exists`, or else `ERR too_many_groups` if 100 are open.
- A member is counted in their group and in the gallery together, and `COUNTED` speaks for both.
  `PEERS` is `EARLIER` for just the group, and an inconclusive reveal doesn't have it.
- If the group is closed during a visit, the visitor is counted in the gallery alone and gets the
  plain reveal, even if the name has been opened again.
- A bar counts the biases from its own start to just below the next one's, and the last also has 80.0.
- Groups survive a restart, and `OPENED` and `CLOSED` survive a crash. If the disk fails, the reply is
  `ERR not_saved` when nothing changed, or `UNSURE name` when the server can't tell.
- `OPEN`, `CLOSE`, `GROUPS` and `CHART` work with or without a visit, and neither end one nor restart
  its two minutes.

A gallery that was saved before there were groups opens as it was. Once a group has been opened, a
build from before groups refuses the data.

## A slow disk
`OPEN`, `CLOSE` and a `REVEAL` with a bias wait for the disk, however slow it is. The store has its own
thread, so other kiosks get their replies at once meanwhile, unless they're saving too. If every sync
takes over a minute, a save may keep waiting until the disk recovers.

A visitor's two minutes pause while their kiosk waits for a reply. Another kiosk's save doesn't pause
them, since it doesn't hold this one up. But a disk that hangs can stop the whole server, if the program
or its log is on that disk too. Then the server can't tell who was waiting. So if it stands still for
over a second while a save waits, it leaves that time out for everyone.

## Backing up
**The server can't always tell a partial copy of its data from a whole one.** After a kill, a crash or a
power failure, data with its end cut off looks like a save that the crash interrupted. So the server
starts on it, with fewer visitors and older groups, and may give no warning. The same goes for a copy
that was taken while it ran. After a clean stop it refuses that cut with exit code 4, but only if the
copy has the small file `state.end`. So check each copy, and don't trust one just because it starts.

To back up, at a time when nobody is at a kiosk:
1. Send `GALLERY` and `GROUPS`, and keep their replies with the backup. If the server had crashed or
   been killed, start it again first.
2. Stop it with Ctrl-C or SIGTERM, and never `kill -9`. Wait for it to exit with code 0.
3. Copy the whole folder to a new one on another disk, and compare the two. Keep the last good backup
   until this has printed `copied`, and then start the server again.

       cp -Rp data BACKUP && sync && diff -r data BACKUP && echo copied

To restore, which loses whatever was saved after the backup:
1. Stop the server, and move its folder aside. Never copy over it, or mix files from two copies.
2. Copy the backup into its place, and compare the two. Don't run the server on the backup itself.

       cp -Rp BACKUP data && sync && diff -r BACKUP data && echo copied

3. Start the server with `DATA_THERE=1` in its environment, so that it refuses an empty or missing
   folder. Otherwise it would begin a new gallery there.
4. Before any visitor plays, check that `GALLERY` and `GROUPS` give the replies that you kept.

## What's proved
The proofs start from a parsed request, and most stop before the reply is turned into text. So a
visitor's bias and counts are proved, but the lines that report them, such as `RESULT` and `COUNTED`,
are only tested. The proofs assume that Stet's libraries, such as the store, the listener and the
mailbox between their threads, work as documented, and they don't rule out a panic.

**No lengths before the reveal**
- An accepted answer's reply is one of four fixed sentences, none of which has a digit. After
  practice it's always the same one.
- `START`, `ABANDON`, `DONE` and refusals have fixed wording, and `GALLERY`, `GROUPS` and `CHART`
  are worked out from what's saved alone. The reply to `OPEN` or `CLOSE` depends only on the name and
  on how the change ended. `REVEAL` is refused until the last trial has been answered.
- A trial is a single `TRIAL` line, which is worded alike for a check and a staircase. It does have
  the lengths, and it's up to the kiosk not to print them.
- Each reply or refusal is sent before the next request is read, so none waits behind a reveal.
- A connection sends nothing else, apart from its `BYE`. The code that sends `idle`, `full`,
  `shutdown` and a long line's `bad_request` has no proof, but isn't given the visit.

**The trials and the result**
- Each accepted `START` makes a new visit from 64 freshly drawn random bits.
- Just the first four trials are practice, and answering one changes nothing in the visit but the
  trial's number and whether there has been a miss. The trials end as described above, and every
  finished visit has had all eight checks, each with one line three times as long as the other.
- `NEXT` is refused just when there's no visit. The current trial can always be answered, and no
  other can.
- A staircase's trial shows that staircase's difference, and its answer moves that staircase alone.
- A staircase moves against the line that looked longer, by steps that halve at its first three
  reversals and never grow.
- A finished visit with two or more failed checks is inconclusive for that reason, whatever its
  staircases did. One with fewer is `unsettled` just when it has two or more pushes past an end, or a
  staircase hasn't reversed six times. Any other gets the bias that's described above just when its
  estimates are within 12.0 points, and is otherwise `inconsistent`.
- A steady visitor, who always picks the line that their bias makes look longer, is never given a
  result more than 2 points from that bias, if it's between -40% and +80%. If they're steady on
  just one staircase, whatever they do on the other, they're never given one more than 8 points out.
- A visitor who is steady on both staircases, at any one bias, is never `inconsistent`. If it's from
  -39.9% to +79.9%, the rule about pushes never changes their result.

**The reminder**
- An answer gets the reminder just when it's accepted, picks the shorter line in practice, and follows
  another such miss in the visit that its kiosk holds. Each accepted `START` begins with no misses.
- Missing in practice, and being reminded, never changes a visitor's trials, result or reveal.

**The gallery**
- A visit ends at `ABANDON`, at the next accepted `START`, or once its visitor has had two minutes
  with no accepted answer. No request brings an ended visit back, and a refused one leaves the visit
  as it was.
- Only `REVEAL` writes to the gallery, and only for a finished visit that the kiosk still holds and
  that has a bias. So abandoned and inconclusive visits stay out. Such a reveal is always accepted,
  asks for exactly one save, and ends the visit.
- That save adds one visitor at the measured bias, and changes no other count in the gallery. The
  visitor is marked as counted just when the store's reply says that it succeeded.
- `lower`, `same` and `higher` count the visitors saved before this one whose bias is below, equal to
  and above theirs, and the median is those visitors' median. If the save fails, they're from the
  gallery as it was when the reveal began.
- None of the gallery's counts ever goes down, and no save adds more than one visitor. Both are also
  checked at every save.

**Groups and charts**
- `START name` and `CHART name` are accepted just when that group is open. A visit belongs to the
  group that had the name at its `START`, and after a plain `START` to none.
- The save that adds a visitor to the gallery also adds them to that very group, once and at the
  same bias, if it's still open. It changes no other group, and a new group starts empty.
- A name that's opened again is another group. Every save checks this as well.
- A visitor is compared with their group just when it's still open, in the same way and at the same
  moment as with the gallery.
- Only `OPEN` opens a group and only `CLOSE` closes one, and it's the group that they name. Neither
  changes the gallery, another group or the kiosk's visit.
- Unless the store fails, `OPEN` makes a group just when the name is free and fewer than 100 are open,
  and `CLOSE` removes one just when it's open. Each is marked as saved just when the store's reply says
  that its one save succeeded. That the kiosk otherwise gets the right `ERR` is only tested.
- A chart's first line and its bars come from one reading of what's saved. Each of the 24 bars counts
  just the visitors whose bias is in its range, and the bars add up to all of the chart's visitors.

**Waiting for the server**
- The time from when a request is taken up until its reply is ready is never added to the visitor's
  two minutes, and the time from then until the next request is, apart from stalls. Only `START` and an
  accepted answer restart them.
- A stall is a gap of over a second between two checks of the clock, while a save is marked as waiting.
  That saves are marked, and the clock checked often enough meanwhile, is only tested.
- The code that serves a kiosk never uses the store or a file itself. It asks for changes through the
  mailbox, and reads a snapshot of what's saved, which is renewed after each save and before its reply.

**Only tested:**
- Parsing requests and names, and turning a trial, a result, the gallery, a group or a chart into
  text. That includes the `PEERS` line, `OPENED`, `CLOSED` and which groups `GROUPS` lists. Of that
  text, it's proved only that `TRIAL` gives its trial's number, that `TRIAL` and `SAW` give each
  line its own place and length, and that `SAW` ends with the line that was picked.
- That a connection carries its own kiosk, and so its visitor's misses, from one request to the next,
  and forgets the visit when it closes.
- The wording of the replies to a right answer and to a first miss.
- That the shuffle varies every position, keeps the staircases level, and shows each kind of trial
  both ways up. Where the staircases start, and the size of their first step.
- That a steady visitor does get a result, at every bias from -40% to +79.9%. Nine in ten noisy ones
  are measured to within 4 points, and fewer than one in twenty who tap at random get a result. One
  mis-tap keeps a bias from 0% to 40% within about 2 points, but two can still put it over 6 points
  out. All are simulated, and no real visitors have tried it.
- How many guessers and honest visitors the 12-point limit stops, and how many near or beyond the ends
  of the range get a bias.
- That kiosks can finish at the same time, that a counted visitor survives a crash or a power
  failure, and whether a failed save says `no` or `unknown`.
- That groups survive those too, that no crash parts a member's two counts, and whether a failed
  `OPEN` or `CLOSE` says `ERR not_saved` or `UNSURE`.
- That the store and the kiosks run on separate threads, so a request that saves nothing doesn't wait
  for the disk. That's tried on the built server, with a save that hangs for 200 seconds.
- When the server says `BYE`.
