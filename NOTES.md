# Notes

## Rules that always hold
1. Nothing that I'm told before the reveal gives a line's true length. `TRIAL` carries the lengths
   for drawing, and the kiosk mustn't print them. Practice says "right" or "wrong", and after
   practice I'm not told whether I was right.
2. Neither my practice answers nor the reminder changes my trials, my result or the gallery.
3. I'm reminded just at my second miss in this visit's practice, and at each later one there. Nobody
   else's misses bring me the reminder, whether they were at my kiosk before me or are at another.
4. Each answer moves its own staircase toward the point where the lines look equal to me, in steps
   that get smaller after reversals and never grow. So if I answer steadily, my result is close to
   my real bias, and I'm never told that my answers were inconsistent. If that bias is from -39.9% to
   +79.9%, the rule about pushes never costs me my result.
5. If I leave before the reveal, or my result is inconclusive, I'm given no bias, and neither the
   gallery nor my group counts me. However I answer, it's inconclusive if I push past the ends of the
   range twice, or my two staircases are more than 12 points apart. So it is if I fail two or more of
   the eight checks, and then that's the reason I'm given, whatever my staircases did.
6. I'm counted at most once, and compared only with those who were counted before me.
7. A group counts me just if I started in that very group, and was counted in the gallery while it was
   open. It counts me once, at the bias that I was told, and no crash leaves me in one without the
   other. A name that's closed and opened again is another group.
8. Opening or closing a group never changes the gallery, or another group.
9. Once I'm told `COUNTED yes`, `OPENED` or `CLOSED`, a crash doesn't undo it.
10. A chart shows each of its visitors in exactly one bar, the one that holds their bias.
11. I never lose my visit because the server kept me waiting, and I still lose it if I walk away.

## Other rules
- "Lower" and "higher" compare signed biases, to a tenth of a point. So a visitor who is fooled the
  opposite way ranks below one who isn't fooled at all.
- With an even number of visitors, the median is the lower of the two in the middle.
- Means are rounded toward zero, to a tenth of a point.
- The two minutes run from `START` or the last accepted answer, so they also limit the wait for
  `REVEAL`.
- A visitor is counted once the server acts on `REVEAL`, even if the reply never reaches the kiosk.
- Other kiosks see a new visitor, or a group's opening or closing, only once it's saved.
- After a failed sync, and until the disk works again, `OPEN` and `CLOSE` get `ERR not_saved` even
  where another refusal would apply, since the server can't be sure which groups are open.
- If a visitor's save fails, they're compared with the gallery as it was when the reveal began, and
  get `PEERS` just if their group was open then.
- A name with bytes that aren't UTF-8 is `ERR bad_name`.
- A group stays open until someone closes it.
- Someone who plays twice counts as two visitors.
