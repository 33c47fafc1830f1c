# Measure Your Own Illusion

A TCP server that runs museum kiosks through practice, trials and a reveal, to measure how strongly
the Müller-Lyer illusion fools each visitor.

    stet build
    tmp/main --listen 127.0.0.1:7000 --data data

The gallery's statistics are saved in the `--data` folder. They're only a count of visitors for each
bias. There's no sign-in or encryption, so listen only on the kiosks' own network.

## How it measures
Each trial shows two lines, one above the other. One has arrowheads, `<--->`, and the other has
tails, `>---<`. The visitor picks the one that looks longer. Their *bias* is how much longer the line
with arrowheads has to be for the two to look equal, as a percentage of the line with tails.

- **Practice** is four obvious pairs, each answered with "right" or "wrong".
- **Two staircases** start at -20% and +60%, and stay between -40% and +80%. Each shortens the line
  with arrowheads when it looked longer, and lengthens it otherwise. The step starts at 16 points
  and halves at each reversal, down to 2.
- **Eight checks** are shuffled in among them, with one line three times as long as the other.
  Failing two makes the result inconclusive.
- **The trials end** after 44, or as soon after that as both staircases have reversed six times. If
  they haven't by trial 60, the result is inconclusive.
- **The bias** is the mean of the two staircases' estimates. An estimate is the mean of the
  staircase's reversals, leaving out the first two.
- **The estimates have to agree.** If they're more than 12.0 points apart, once each is rounded to a
  tenth, the result is inconclusive, and there are no extra trials.

That limit stops some honest visitors, and lets a few guessers through. Of simulated visitors who
would otherwise get a bias, it stops:
- about 95 in 100 who guess on all but the obvious pairs
- fewer than 1 in 100 whose sight varies by 5% of the line, and who mis-tap once in fifty
- nearly 1 in 5 whose sight varies by 10%, and who mis-tap once in twelve

## The protocol
A kiosk keeps a connection open, and has one visitor at a time. Requests and replies are lines.

| Request | Reply |
|-|-|
| `START` | `STARTED …`. This abandons any visit that was under way. |
| `NEXT` | `TRIAL number practice\|test top=figure:length bottom=figure:length`, or `DONE`. It's the same trial until that's answered. |
| `ANSWER number top\|bottom` | `FEEDBACK right\|wrong\|recorded sentence` |
| `REVEAL` | Several lines, and then `END`. This finishes the visit. |
| `ABANDON` | `ABANDONED` |
| `GALLERY` | `GALLERY visitors=count median=percent\|none` |

The visitor reads only the sentences of `FEEDBACK` and `SAY` lines. A trial's lengths are for drawing,
and mustn't be printed before the reveal. They run from 600 to 1800, in units that the kiosk scales
to its screen. Here's a visit, whose order of trials is different each time:

    > START
    STARTED practice=4 min_trials=44 max_trials=60
    > NEXT
    TRIAL 1 practice top=tails:600 bottom=arrowheads:1800
    > ANSWER 1 bottom
    FEEDBACK right Yes, that line is longer.
    …
    > NEXT
    TRIAL 44 test top=arrowheads:1260 bottom=tails:1000
    > ANSWER 44 top
    FEEDBACK recorded Got it.
    > NEXT
    DONE
    > REVEAL
    RESULT measured bias=22.3
    CHECKS taken=8 failed=0
    MATCH top=arrowheads:1223 bottom=tails:1000
    EARLIER visitors=2948 median=19.8 lower=1839 same=17 higher=1092
    COUNTED yes
    SAY The lines looked equal to you when the one with arrowheads was really 22.3% longer.
    SAY Of 2,948 earlier visitors, 1,839 had a lower bias than yours and 1,092 a higher one. The typical bias is 19.8%.
    SAW 5 check top=arrowheads:1800 bottom=tails:600 picked=top
    …
    SAW 44 staircase top=arrowheads:1260 bottom=tails:1000 picked=top
    END

- `MATCH` is the pair that looks equal to this visitor, and `SAW` gives the true lengths in each
  trial after practice.
- `COUNTED` says whether the visitor is now in the gallery. If the disk fails, they still get their
  reveal, and it's `no` or `unknown`.
- An inconclusive reveal begins `RESULT inconclusive reason=…`, with the first of these that applies:
  `failed_checks`, `unsettled` (too few reversals) or `inconsistent` (estimates too far apart). It
  has no `MATCH` or `EARLIER`, and isn't counted.

A refused request changes nothing. It gets `ERR no_visit`, `ERR wrong_trial` (as for a second tap) or
`ERR unfinished` (for an early reveal). A visit is also abandoned when its connection ends, or after
two minutes with no answer.

The server says `BYE` and closes the connection after a line that isn't a request or is over 256
bytes (`bad_request`), after an hour of silence or 30 seconds on one unfinished line (`idle`), when it
has no room (`full`) and when it's stopping (`shutdown`). The kiosk should then connect again. A
connection that begins as HTTP or TLS is closed with no `BYE`.

## What's proved
The proofs start from a parsed request. They assume that Stet's libraries, such as the store and the
listener, work as documented, and they don't rule out a panic.

**No lengths before the reveal**
- An accepted answer's reply is one of three fixed sentences, none of which has a digit. After
  practice it's always the same one.
- `START`, `ABANDON`, `DONE` and refusals have fixed wording, and `GALLERY` is worked out from the
  saved counts alone. `REVEAL` is refused until the last trial has been answered.
- A trial is a single `TRIAL` line, which is worded alike for a check and a staircase. It does have
  the lengths, and it's up to the kiosk not to print them.
- Each reply or refusal is sent before the next request is read, so none waits behind a reveal.
- A connection sends nothing else, apart from its `BYE`. The code that sends `idle`, `full`,
  `shutdown` and a long line's `bad_request` has no proof, but isn't given the visit.

**The trials and the result**
- Each `START` makes a new visit from 64 freshly drawn random bits.
- Just the first four trials are practice, and answering one changes nothing in the visit but the
  trial's number. The trials end as described above, and every finished visit has had all eight
  checks, each with one line three times as long as the other.
- `NEXT` is refused just when there's no visit. The current trial can always be answered, and no
  other can.
- A staircase's trial shows that staircase's difference, and its answer moves that staircase alone.
- A staircase moves against the line that looked longer, by steps that halve at its first three
  reversals and never grow.
- A finished visit with two or more failed checks is inconclusive for that reason, whatever its
  staircases did. One with fewer is `unsettled` unless both staircases have reversed six times. If
  they have, it gets the bias that's described above just when their estimates are within 12.0
  points, and is otherwise `inconsistent`.
- A steady visitor, who always picks the line that their bias makes look longer, is never given a
  result more than 2 points from that bias, if it's between -40% and +80%. If they're steady on
  just one staircase, whatever they do on the other, they're never given one more than 8 points out.
- A visitor who is steady on both staircases, at any one bias, is never `inconsistent`.

**The gallery**
- `ABANDON` ends a visit, and `START` replaces it. It also ends two minutes after `START` or the last
  accepted answer, by a clock that's read after each request arrives. No request brings an ended
  visit back, and a refused one changes nothing.
- Only `REVEAL` writes to the gallery, and only for a finished visit that the kiosk still holds and
  that has a bias. So abandoned and inconclusive visits stay out. Such a reveal is always accepted,
  tries exactly one save, and ends the visit.
- That save adds one visitor at the measured bias, and changes no other count. The visitor is marked
  as counted just when it succeeds.
- `lower`, `same` and `higher` count the visitors saved before this one whose bias is below, equal to
  and above theirs, and the median is those visitors' median. If the save fails, they're from the
  gallery as it was when the reveal began.
- No count ever goes down, and a change adds one visitor at most. Every save checks these two as
  well.

**Only tested:**
- Parsing requests, and turning a trial, a result or the gallery into text. Of that text, it's
  proved only that `TRIAL` gives its trial's number, that `TRIAL` and `SAW` give each line its own
  place and length, and that `SAW` ends with the line that was picked.
- That a connection carries its kiosk from one request to the next, and forgets the visit when it
  closes.
- That the shuffle varies every position, keeps the staircases level, and shows each kind of trial
  both ways up. Where the staircases start, and the size of their first step.
- That a steady visitor does get a result, at every bias from -40% to +79.9%. Nine in ten noisy ones
  are measured to within 4 points, and fewer than one in twenty who tap at random get a result. One
  mis-tap keeps a bias from 0% to 40% within 2 points, but two can still put it over 6 points out.
  All are simulated, and no real visitors have tried it.
- How many guessers and honest visitors the 12-point limit stops.
- That kiosks can finish at the same time, that a counted visitor survives a crash or a power
  failure, and whether a failed save says `no` or `unknown`.
- When the server says `BYE`.
