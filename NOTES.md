# Notes

## Rules that always hold
1. Nothing that I'm told before the reveal gives a line's true length. `TRIAL` carries the lengths
   for drawing, and the kiosk mustn't print them. Practice says "right" or "wrong", and after
   practice I'm not told whether I was right.
2. My practice answers don't affect my result, or the gallery.
3. If I leave before the reveal, or my result is inconclusive, the gallery doesn't count me.
4. If I fail two or more of the eight checks, my result is inconclusive, and that's the reason I'm
   given, whatever my staircases did.
5. Each answer moves its own staircase toward the point where the lines look equal to me, in steps
   that get smaller after reversals and never grow. So if I answer steadily, my result is close to
   my real bias, and I'm never told that my answers were inconsistent. However I answer, I'm given a
   bias and counted only if my two staircases agree to within 12 points.
6. I'm counted at most once, and compared only with those who were counted before me. Once I'm told
   that I was counted, a crash doesn't undo it.
7. A group counts me just if I started in that very group, and was counted in the gallery while it was
   open. It counts me once, at the bias that I was told, and no crash leaves me in one without the
   other. A name that's closed and opened again is another group.
8. Opening or closing a group never changes the gallery, or another group. Once I'm told `OPENED` or
   `CLOSED`, a crash doesn't undo it.
9. A chart shows each of its visitors in exactly one bar, the one that holds their bias.
10. Being reminded to tap the longer line never changes my trials or my result.
11. I'm reminded just at my second miss in this visit's practice, and at each later one there. Nobody
    else's misses bring me the reminder, whether they were at my kiosk before me or are at another.
12. I never lose my visit because the server kept me waiting, and I still lose it if I walk away.
13. If I push past the ends of the range twice, I'm given no bias, and neither the gallery nor my group
    counts me. That never costs me my result if I answer steadily at a bias from -39.9% to +79.9%.

## Other rules
- "Lower" and "higher" compare signed biases, to a tenth of a point. So a visitor who is fooled the
  opposite way ranks below one who isn't fooled at all.
- With an even number of visitors, the median is the lower of the two in the middle.
- Means are rounded toward zero, to a tenth of a point.
- The two minutes run from START or the last accepted answer, so they also limit the wait for REVEAL.
- A visitor is counted once the server acts on REVEAL, even if the reply never reaches the kiosk.
- `OPEN`, `CLOSE` and a `REVEAL` with a bias wait for the disk, however slow it is. Every other request
  from another kiosk is answered at once meanwhile, and sees the change only once it's saved.
- After a failed sync, and until the disk works again, `OPEN` and `CLOSE` get `ERR not_saved` even
  where another refusal would apply, since the server can't be sure which groups are open.
- If a member's save fails, they get `PEERS` just if their group was open when the reveal began.
- A name with bytes that aren't UTF-8 is `ERR bad_name`. One that takes its line over 256 bytes is
  `BYE bad_request`.
- A group stays open until someone closes it.
- Someone who plays twice counts as two visitors.
- There's no sign-in, so the museum keeps the port on the kiosks' own network. Anyone who can reach it
  can add made-up visitors, which no request removes, close any group, or take every connection.
- Visitors who were counted before there was a 12-point limit, or a rule about pushes, stay
  in the gallery.
