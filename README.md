# Measure Your Own Illusion

A TCP server that runs museum kiosks through practice, trials and a reveal, to measure how strongly
the Müller-Lyer illusion fools each visitor.

    stet build
    tmp/main --listen 127.0.0.1:7000 --data data

The gallery's statistics are saved in the `--data` folder. They're only a count of visitors for each
bias. There's no sign-in or encryption, so listen only on the kiosks' own network.

## How it measures
Each trial shows two lines, one above the other. One has arrowheads, `<--->`, and the other has
tails, `>---<`. The visitor picks the one that looks longer. Their *bias* is how much longer the line
with arrowheads has to be for the two to look equal, as a percentage of the line with tails.

- **Practice** is four obvious pairs, each answered with "right" or "wrong".
- **Two staircases** start at -20% and +60%, and stay between -40% and +80%. Each shortens the line
  with arrowheads when it looked longer, and lengthens it otherwise. The step starts at 16 points
  and halves at each reversal, down to 2.
- **Eight checks** are shuffled in among them, with one line three times as long as the other.
  Failing two makes the result inconclusive.
- **The trials end** after 44, or as soon after that as both staircases have reversed six times. If
  they haven't by trial 60, the result is inconclusive.
- **The bias** is the mean of the two staircases' estimates. An estimate is the mean of the
  staircase's reversals, leaving out the first two.

## The protocol
A kiosk keeps a connection open, and has one visitor at a time. Requests and replies are lines.

| Request | Reply |
|-|-|
| `START` | `STARTED …`. This abandons any visit that was under way. |
| `NEXT` | `TRIAL number practice\|test top=figure:length bottom=figure:length`, or `DONE`. It's the same trial until that's answered. |
| `ANSWER number top\|bottom` | `FEEDBACK right\|wrong\|recorded sentence` |
| `REVEAL` | Several lines, and then `END`. This finishes the visit. |
| `ABANDON` | `ABANDONED` |
| `GALLERY` | `GALLERY visitors=count median=percent\|none` |

The visitor reads only the sentences of `FEEDBACK` and `SAY` lines. A trial's lengths are for drawing,
and mustn't be printed before the reveal. They run from 600 to 1800, in units that the kiosk scales
to its screen. Here's a visit, whose order of trials is different each time:

    > START
    STARTED practice=4 min_trials=44 max_trials=60
    > NEXT
    TRIAL 1 practice top=tails:600 bottom=arrowheads:1800
    > ANSWER 1 bottom
    FEEDBACK right Yes, that line is longer.
    …
    > NEXT
    TRIAL 44 test top=arrowheads:1260 bottom=tails:1000
    > ANSWER 44 top
    FEEDBACK recorded Got it.
    > NEXT
    DONE
    > REVEAL
    RESULT measured bias=22.3
    CHECKS taken=8 failed=0
    MATCH top=arrowheads:1223 bottom=tails:1000
    EARLIER visitors=2948 median=19.8 lower=1839 same=17 higher=1092
    COUNTED yes
    SAY The lines looked equal to you when the one with arrowheads was really 22.3% longer.
    SAY Of 2,948 earlier visitors, 1,839 had a lower bias than yours and 1,092 a higher one. The typical bias is 19.8%.
    SAW 5 check top=arrowheads:1800 bottom=tails:600 picked=top
    …
    SAW 44 staircase top=arrowheads:1260 bottom=tails:1000 picked=top
    END

- `MATCH` is the pair that looks equal to this visitor, and `SAW` gives the true lengths in each
  trial after practice.
- `COUNTED` says whether the visitor is now in the gallery. If the disk fails, they still get their
  reveal, and it's `no` or `unknown`.
- An inconclusive reveal begins `RESULT inconclusive reason=failed_checks` or `reason=unsettled`. It
  has no `MATCH` or `EARLIER`, and isn't counted.

A refused request changes nothing. It gets `ERR no_visit`, `ERR wrong_trial` (as for a second tap) or
`ERR unfinished` (for an early reveal). A visit is also abandoned when its connection ends, or after
two minutes with no answer.

The server says `BYE` and closes the connection after a line that isn't a request or is over 256
bytes (`bad_request`), after an hour of silence (`idle`), when it has no room (`full`) and when it's
stopping (`shutdown`). The kiosk should then connect again.

## What's proved
- An accepted answer's reply is one of three fixed sentences. Which one depends on the answer only in
  practice. That other replies keep the lengths out of what the visitor reads is only tested.
- A practice answer changes nothing but the trial's number.
- Only the current trial can be answered. The answer goes to that trial's staircase and no other.
- A staircase moves against the line that looked longer, by steps that shrink after its first three
  reversals and never grow.
- A finished visit with two failed checks is inconclusive. One with fewer gets the bias that's
  described above, if both staircases have reversed six times.
- Only a reveal writes to the gallery. It does so at most once, with the bias of a visit that has no
  trial left, and that visit can't be revealed again. So abandoned and inconclusive visits stay out.

**Checked on every save:** no count in the gallery goes down, and a change adds one visitor at most.

**Only tested:**
- The order of the trials, when they end, and that every finished visit has had all eight checks.
- Accuracy. A steady simulated visitor is measured to within 2 points at every bias from -40% to
  +79.9%, and nine in ten noisy ones to within 4. Fewer than one in twenty who tap at random get a
  result. No real visitors have tried it.
- The comparison with earlier visitors, the wording of replies, and the two-minute limit.
- That kiosks can finish at the same time, and that a counted visitor survives a crash or a power
  failure.
