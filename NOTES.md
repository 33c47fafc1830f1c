# Notes

## Open questions
- **Should staircases that disagree make a result inconclusive?** The spec names only failed checks,
  so today their mean is reported and counted however far apart they are. Two early mis-taps on one
  staircase can turn a bias of 20.5% into about 13.5% or 28%. Someone who gets the obvious pairs
  right, and taps the top line for the rest, is told about 20%. A limit on the gap, such as 10
  points, would catch both, but would also turn away some honest visitors.
- **May the kiosk know the true lengths?** It can't draw the lines without them, so a trial carries
  them as drawing instructions. We take "the visitor's feedback" to be the reply to an answer, which
  is all that the visitor reads before the reveal. A kiosk mustn't print a trial's numbers.
- **May practice say "right" or "wrong"?** We assume so, since its pairs are obvious and the reply
  gives no length. No other trial gets a verdict.
- **How many failed checks are too many?** We chose two or more of eight.
- **Does an inconclusive visit count in the gallery?** We assume not, since it has no bias to add.
- **Is a visitor who answers everything, but leaves before the reveal, counted?** We treat that
  visit as abandoned.
- **Who may be a kiosk?** The spec has no sign-in, so anyone who can reach the port may. They
  could add thousands of made-up visitors a minute, which no request removes, or take every
  connection so that kiosks get `BYE full`.

## Rules that always hold
1. Nothing that I'm told before the reveal gives a line's true length, and after practice I'm not
   told whether I was right.
2. My practice answers don't affect my result, or the gallery.
3. If I leave before the reveal, the gallery doesn't count me.
4. If I fail more than one check, my result is inconclusive and the gallery doesn't count me.
5. Each answer moves its own staircase toward the point where the lines look equal to me, in steps
   that get smaller after reversals and never grow. So if I answer steadily, my result is close to
   my real bias.
6. I'm counted at most once, and compared only with those who were counted before me. Once I'm told
   that I was counted, a crash doesn't undo it.

## Other rules
- "Lower" and "higher" compare signed biases, to a tenth of a point. So a visitor who is fooled the
  opposite way ranks below one who isn't fooled at all.
- With an even number of visitors, the median is the lower of the two in the middle.
- Means are rounded toward zero, to a tenth of a point.
- The two minutes run from START or the last accepted answer, so they also limit the wait for REVEAL.
- A visitor is counted once the server acts on REVEAL, even if the reply never reaches the kiosk.
- A reveal waits for the disk, however slow it is. Other kiosks' trials carry on meanwhile.
- Someone who plays twice counts as two visitors.
