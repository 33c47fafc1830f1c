# Measure Your Own Illusion

Two equal lines can look different when one has arrowheads and the other has tails. That's the
Müller-Lyer illusion, and this server lets a museum's visitors measure how strongly it fools them.
Kiosks connect over TCP, draw the pairs of lines that the server chooses, and send back which line
looked longer. At the end, each visitor learns their result, and how it compares with earlier
visitors'. The kiosks' screens aren't part of this project.

## Running it
Build the server, and start it from the project's folder:

    stet build
    tmp/main --listen 127.0.0.1:7000 --data data

It prints `listening on 127.0.0.1:7000` when it's ready, and Ctrl-C stops it. The first start makes the
`--data` folder, and warns that there was no data. That folder holds only a count of visitors for each
bias, in the whole gallery and in each open group. [Backing up](#backing-up) says how to copy it safely.

There's no sign-in or encryption, so listen only on the kiosks' own network. Anyone who can reach the
port can add made-up visitors, which no request removes, close any group, or take every connection.

| Exit code | What it means |
|-|-|
| 0 | The server was stopped cleanly. |
| 1 | It failed for a reason that isn't below, such as that its port is in use. |
| 2 | An option is wrong or missing, or `DATA_THERE=1` is set and there's no data. |
| 3 | Another server is using the data. |
| 4 | The data is damaged. |

## A first visit
Any program that sends lines over TCP can be a kiosk, so you can type requests into `nc 127.0.0.1 7000`.
But a visit has at least 44 trials, so this plays one for you. Start a server with no data, and paste
this into bash in another terminal. The server will count these made-up visitors, so don't use the
museum's data.

```bash
exec 3<>/dev/tcp/127.0.0.1/7000

# Sends a request, and prints it with its reply.
ask() {
  echo "> $*"; echo "$*" >&3
  while read -r reply <&3; do
    echo "$reply"
    [[ $1 =~ REVEAL|CHART|GROUPS && ! $reply =~ ^(END|ERR) ]] || break
  done
}

# Plays a visitor whose bias is $1 tenths of a percent, in the group $2 if there is one.
visit() {
  ask START $2
  while ask NEXT; [[ $reply == TRIAL* ]]; do
    IFS=' =:' read -r _ number _ _ figure top _ _ bottom <<< "$reply"
    if [[ $figure == tails ]]; then top=$((top + $1)); else bottom=$((bottom + $1)); fi
    if ((top > bottom)); then ask ANSWER $number top; else ask ANSWER $number bottom; fi
  done
  ask REVEAL
}

visit 205
```

It prints the lines below, where `…` stands for those that are left out. Every visit is shuffled, so the
`TRIAL`, `ANSWER` and `SAW` lines differ from run to run. The others are always the same.

    > START
    STARTED practice=4 min_trials=44 max_trials=60
    > NEXT
    TRIAL 1 practice top=tails:600 bottom=arrowheads:1800
    > ANSWER 1 bottom
    FEEDBACK right Yes, that line is longer.
    …
    > NEXT
    TRIAL 44 test top=arrowheads:1220 bottom=tails:1000
    > ANSWER 44 top
    FEEDBACK recorded Got it.
    > NEXT
    DONE
    > REVEAL
    RESULT measured bias=21.0
    CHECKS taken=8 failed=0
    MATCH top=arrowheads:1210 bottom=tails:1000
    EARLIER visitors=0 median=none lower=0 same=0 higher=0
    COUNTED yes
    SAY The lines looked equal to you when the one with arrowheads was really 21.0% longer.
    SAY You're the first visitor to be measured here.
    SAW 5 check top=arrowheads:1800 bottom=tails:600 picked=top
    …
    SAW 44 staircase top=arrowheads:1220 bottom=tails:1000 picked=top
    END

## How it measures
Each trial shows two lines, one above the other. One has arrowheads, `<--->`, and the other has
tails, `>---<`. The visitor picks the one that looks longer. Their *bias* is how much longer the line
with arrowheads has to be for the two to look equal, as a percentage of the line with tails.

- **Practice** is four obvious pairs, each answered with "right" or "wrong". From a visitor's second
  miss there, "wrong" comes with a reminder to tap the longer line.
- **Two staircases** start at -20% and +60%, and stay between -40% and +80%. Each shortens the line
  with arrowheads when it looked longer, and lengthens it otherwise. The step starts at 16 points
  and halves at each reversal, down to 2.
- **Eight checks** are shuffled in among them, with one line three times as long as the other.
  Failing two makes the result inconclusive.
- **The trials end** after 44, or as soon after that as both staircases have reversed six times. If
  they haven't by trial 60, the result is inconclusive.
- **Two pushes past an end** make the result inconclusive. An answer pushes past an end if it picks
  the tails on a staircase trial at +80.0%, or the arrowheads on one at -40.0%. They're counted over
  both staircases and both ends, and don't change the trials or when they end.
- **The bias** is the mean of the two staircases' estimates. An estimate is the mean of the
  staircase's reversals, leaving out the first two.
- **The estimates have to agree.** If they're more than 12.0 points apart, once each is rounded to a
  tenth, the result is inconclusive, and there are no extra trials.

### How well it measures
These figures are all from simulated visitors, and no real ones have tried it. A *steady* visitor, who
always picks the line that their bias makes look longer, gets a result at every bias from -40% to
+79.9%. Nine in ten whose sight varies by 5% of the line, and who mis-tap once in fifty, are measured to
within 4 points. One mis-tap keeps a bias from 0% to 40% within about 2 points, but two can put it over
6 points out. Fewer than one in twenty who tap at random get a result.

The 12-point limit stops some honest visitors, and lets a few guessers through. Of simulated visitors who
would otherwise get a bias, it stops:
- about 95 in 100 who guess on all but the obvious pairs
- fewer than 1 in 100 whose sight varies by 5% of the line, and who mis-tap once in fifty
- nearly 1 in 5 whose sight varies by 10%, and who mis-tap once in twelve

The rule about pushes is for visitors whose bias is out of range, and a few of them still get a bias
and are counted. Of simulated visitors whose sight varies by 10%, and who mis-tap once in twelve on the
staircases, that's 2 or 3 in 100 at 5 points out, and fewer than 1 in 100 at 10 points or more. It also
stops some who are just in range: half of them get a bias at -35% or +75%, and three in four at +20%.

## The protocol
A kiosk keeps a connection open, and has one visitor at a time. Requests and replies are lines.
A request's words are separated by any spaces or tabs, and capitals matter. A line that's cut off by a
hang-up isn't run.

| Request | Reply |
|-|-|
| `START` | `STARTED …`. This abandons any visit that was under way. |
| `START name` | The same, for a member of that group. |
| `NEXT` | `TRIAL number practice\|test top=figure:length bottom=figure:length`, or `DONE`. It's the same trial until that's answered. |
| `ANSWER number top\|bottom` | `FEEDBACK right\|wrong\|recorded sentence` |
| `REVEAL` | Several lines, and then `END`. This finishes the visit. |
| `ABANDON` | `ABANDONED` |
| `GALLERY` | `GALLERY visitors=count median=percent\|none` |
| `OPEN name` | `OPENED name`. This makes an empty group. |
| `CLOSE name` | `CLOSED name`. The group's figures are gone, and its visitors stay in the gallery. |
| `GROUPS` | `GROUP name visitors=count median=percent\|none` for each open group, in byte order of names, and then `END` |
| `CHART`, `CHART name` | The `GALLERY` line or that group's `GROUP` line, 24 `BAR` lines, and then `END` |

The visitor reads only the sentences of `FEEDBACK` and `SAY` lines. A trial's lengths are for drawing,
and mustn't be printed before the reveal. They run from 600 to 1800, in units that the kiosk scales
to its screen. [A first visit](#a-first-visit) shows a reveal, in which:

- `MATCH` is the pair that looks equal to this visitor, and `SAW` gives the true lengths in each
  trial after practice.
- `EARLIER` counts the earlier visitors whose bias was lower, the same and higher, and gives their
  median.
- `COUNTED` says whether the visitor is now in the gallery. If the disk fails, they still get their
  reveal, and it's `no` or `unknown`.
- An inconclusive reveal begins `RESULT inconclusive reason=…`, with the first of these that applies:
  `failed_checks`, `unsettled` (too few reversals, or two pushes past an end) or `inconsistent`
  (estimates too far apart). It has no `MATCH` or `EARLIER`, and isn't counted.

A refused request changes nothing. It gets `ERR no_visit`, `ERR wrong_trial` (as for a second tap) or
`ERR unfinished` (for an early reveal). A visit is also abandoned when its connection ends, or after
two minutes with no answer, not counting any time that the server kept its kiosk waiting.

The server says `BYE` and closes the connection after a line that isn't a request or is over 256
bytes (`bad_request`), after an hour of silence or 30 seconds on one unfinished line (`idle`), when it
has no room (`full`) and when it's stopping (`shutdown`). The kiosk should then connect again. A
connection that begins as HTTP or TLS is closed with no `BYE`.

## The reminder
A visitor misses a practice pair by picking its shorter line. The first miss of a visit gets the first
of these replies. Each later one gets the reminder, whether or not the misses were in a row:

    FEEDBACK wrong Not quite. Compare just the lines, and ignore their ends.
    FEEDBACK wrong That was the shorter line. Take your time, and tap the longer one.

- Only practice, which is trials 1 to 4, gives the reminder. A missed check is just as obvious, but
  gets `FEEDBACK recorded Got it.`, since nobody is told after practice whether they were right.
- Each accepted `START` begins with no misses. A refused answer isn't a miss, and a request that leaves
  the visit as it is leaves its misses too. They're never saved.

## Groups and charts
A group lets a class spread over several kiosks, and then see its own results beside everyone's. Every
kiosk can use every group, and **any kiosk can close any group,** which loses its figures for good.
To see a class of three, carry on from the first visit, in the same terminal:

```bash
ask OPEN oak-5
for bias in 105 305 205; do visit $bias oak-5; done
ask CHART oak-5
ask CLOSE oak-5
```

This is the third pupil's reveal, and the chart. None of these lines differs from run to run.

    > OPEN oak-5
    OPENED oak-5
    …
    > REVEAL
    RESULT measured bias=21.0
    CHECKS taken=8 failed=0
    MATCH top=arrowheads:1210 bottom=tails:1000
    EARLIER visitors=3 median=21.0 lower=1 same=1 higher=1
    PEERS group=oak-5 visitors=2 median=10.8 lower=1 same=0 higher=1
    COUNTED yes
    SAY The lines looked equal to you when the one with arrowheads was really 21.0% longer.
    SAY Of 3 earlier visitors, 1 had a lower bias than yours and 1 a higher one. The typical bias is 21.0%.
    SAY Of 2 earlier visitors in your group, 1 had a lower bias than yours and 1 a higher one.
    …
    END
    > CHART oak-5
    GROUP oak-5 visitors=3 median=21.0
    BAR from=-40.0 visitors=0
    …
    BAR from=10.0 visitors=1
    BAR from=15.0 visitors=0
    BAR from=20.0 visitors=1
    BAR from=25.0 visitors=0
    BAR from=30.0 visitors=1
    …
    BAR from=75.0 visitors=0
    END
    > CLOSE oak-5
    CLOSED oak-5

- A name is 1 to 20 characters from `a`–`z`, `0`–`9` and `-`, and any other word gets `ERR bad_name`.
  `START`, `CLOSE` and `CHART` get `ERR no_group` for a name that isn't open. `OPEN` gets
  `ERR group_exists`, or else `ERR too_many_groups` if 100 are open.
- A member is counted in their group and in the gallery together, and `COUNTED` speaks for both.
  `PEERS` is `EARLIER` for just the group, and an inconclusive reveal doesn't have it.
- If the group is closed during a visit, the visitor is counted in the gallery alone and gets the
  plain reveal, even if the name has been opened again.
- A bar counts the biases from its own start to just below the next one's, and the last also has 80.0.
- Groups survive a restart, and `OPENED` and `CLOSED` survive a crash. If the disk fails, the reply is
  `ERR not_saved` when nothing changed, or `UNSURE name` when the server can't tell.
- `OPEN`, `CLOSE`, `GROUPS` and `CHART` work with or without a visit, and neither end one nor restart
  its two minutes.

A gallery that was saved before there were groups opens as it was. Once a group has been opened, a
build from before groups refuses the data.

## A slow disk
`OPEN`, `CLOSE` and a `REVEAL` with a bias wait for the disk, however slow it is. The store has its own
thread, so other kiosks get their replies at once meanwhile, unless they're saving too. If every sync
takes over a minute, a save may keep waiting until the disk recovers.

A visitor's two minutes pause while their kiosk waits for a reply. Another kiosk's save doesn't pause
them, since it doesn't hold this one up. But a disk that hangs can stop the whole server, if the program
or its log is on that disk too. Then the server can't tell who was waiting. So if it stands still for
over a second while a save waits, it leaves that time out for everyone.

## Backing up
**The server can't always tell a partial copy of its data from a whole one.** After a kill, a crash or a
power failure, data with its end cut off looks like a save that the crash interrupted. So the server
starts on it, with fewer visitors and older groups, and may give no warning. The same goes for a copy
that was taken while it ran. After a clean stop it refuses that cut with exit code 4, but only if the
copy has the small file `state.end`. So check each copy, and don't trust one just because it starts.

To back up, at a time when nobody is at a kiosk:
1. Send `GALLERY` and `GROUPS`, and keep their replies with the backup. If the server had crashed or
   been killed, start it again first.
2. Stop it with Ctrl-C or SIGTERM, and never `kill -9`. Wait for it to exit with code 0.
3. Copy the whole folder to a new one on another disk, and compare the two. Keep the last good backup
   until this has printed `copied`, and then start the server again.

       cp -Rp data BACKUP && sync && diff -r data BACKUP && echo copied

To restore, which loses whatever was saved after the backup:
1. Stop the server, and move its folder aside. Never copy over it, or mix files from two copies.
2. Copy the backup into its place, and compare the two. Don't run the server on the backup itself.

       cp -Rp BACKUP data && sync && diff -r BACKUP data && echo copied

3. Start the server with `DATA_THERE=1` in its environment, so that it refuses an empty or missing
   folder. Otherwise it would begin a new gallery there.
4. Before any visitor plays, check that `GALLERY` and `GROUPS` give the replies that you kept.

## What's proved, and what's only tested
`stet prove` shows that these promises hold however a visitor answers. The proofs begin once a request
has been parsed, and most stop before its reply is put into words. They assume that Stet's libraries,
such as the store, work as documented, and they don't rule out a panic.

- **The answers aren't given away.** Feedback never has a length in it, and after practice it's always
  the same. The reveal is refused until the last trial is answered. `TRIAL` does carry the lengths, and
  it's up to the kiosk not to print them.
- **Practice doesn't count.** Neither its answers nor the reminder changes a visitor's trials or result.
  The reminder comes just at a visit's second miss in practice, and at each later one there.
- **The result follows the method.** Every finished visit has had all eight checks. It's inconclusive
  just for the reasons in [How it measures](#how-it-measures), and otherwise gets the bias that's
  described there.
- **A steady visitor isn't misled.** If their bias is from -40% to +80%, any bias that they're given is
  within 2 points of it. They're never called inconsistent.
- **The gallery counts only visitors who finish with a bias.** Each is added once, at that bias, and is
  ranked correctly among just those before them. Abandoned and inconclusive visits stay out. That nobody
  ever leaves the gallery is also checked at every save.
- **A class's figures are its own.** A member is added to the gallery and to the very group that they
  started in, if it's still open, in one save. Opening or closing a group changes neither the gallery nor
  another group. A chart has each of its visitors in exactly one bar, the right one.
- **Waiting for a reply doesn't use up a visitor's two minutes.** Once they've had those minutes without
  answering, their visit is over.

These are only tested, by `stet test --scripts`:

- The server parses requests, words its replies and says `BYE` as described here. That includes the
  lines that report a result, such as `RESULT` and `COUNTED`, and which `ERR` an `OPEN` or `CLOSE` gets.
- Each connection keeps its own visitor from one request to the next, and kiosks can act at once.
- The trials are well shuffled, and the staircases start where they should, with the right first step.
- Visitors fare as [How well it measures](#how-well-it-measures) says. That a steady visitor gets a
  result at all is among those figures.
- Counted visitors and groups survive a crash or a power failure, and a failed save is reported truthfully.
- A slow disk doesn't hold up a kiosk that isn't saving, and a stall of the whole server during a save
  costs nobody their visit. slow/hung_disk.stet, which is run by hand, hangs a save for 200 seconds.
- The exit codes are as listed, and a backup can be restored.
