# Notes

## Open questions
- The spec doesn't name the purchasing program. Is it happy on an xterm? The relay assumes so.
- A lot that was counted is later drawn with a clipped or unreadable number. Do its old values
  stay in the totals? Here they don't, since the offer may have changed: the lot is flagged until
  it's drawn readably again.

## What must always hold
1. A lot counts once, however often I scroll past it.
2. A lot counts at the values last drawn for it, and a half-drawn row changes nothing.
3. Totals are exact in the separators that I chose. Only an average is rounded, and only once.
4. A clipped or unreadable number is flagged, and is never in a total.
5. A lot that I exclude stays out of every total until I put it back.
6. The rows behind a figure add up to that figure.
7. The purchasing program gets the keys that I type for it, and none that I type in the panel.
