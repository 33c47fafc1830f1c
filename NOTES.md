# Notes

## Open questions
None.

## Rules that always hold
1. Nothing that I'm told before the reveal gives a line's true length. `TRIAL` carries the lengths
   for drawing, and the kiosk mustn't print them. Practice says "right" or "wrong", and after
   practice I'm not told whether I was right.
2. My practice answers don't affect my result, or the gallery.
3. If I leave before the reveal, or my result is inconclusive, the gallery doesn't count me.
4. If I fail two or more of the eight checks, my result is inconclusive, and that's the reason I'm
   given, whatever my staircases did.
5. Each answer moves its own staircase toward the point where the lines look equal to me, in steps
   that get smaller after reversals and never grow. So if I answer steadily, my result is close to
   my real bias, and I'm never told that my answers were inconsistent. However I answer, I'm given a
   bias and counted only if my two staircases agree to within 12 points.
6. I'm counted at most once, and compared only with those who were counted before me. Once I'm told
   that I was counted, a crash doesn't undo it.

## Other rules
- "Lower" and "higher" compare signed biases, to a tenth of a point. So a visitor who is fooled the
  opposite way ranks below one who isn't fooled at all.
- With an even number of visitors, the median is the lower of the two in the middle.
- Means are rounded toward zero, to a tenth of a point.
- The two minutes run from START or the last accepted answer, so they also limit the wait for REVEAL.
- A visitor is counted once the server acts on REVEAL, even if the reply never reaches the kiosk.
- A reveal waits for the disk, however slow it is. Other kiosks' trials carry on meanwhile.
- Someone who plays twice counts as two visitors.
- There's no sign-in, so the museum keeps the port on the kiosks' own network. Anyone who can reach it
  can add made-up visitors, which no request removes, or take every connection.
- Visitors who were counted before there was a 12-point limit stay in the gallery.
