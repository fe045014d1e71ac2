# Notes

## Open questions
- **Does a hand that goes limp keep its touches?** The spec doesn't say. If it did, it would match
  the new hand, and ownership would bounce straight back. So it forgets them, and the new hand keeps
  its own.
- **Must the touches be felt at the same moment?** The spec's rule only compares the last three of
  each hand, so timing doesn't count, but order does.

## Rules that must always hold
1. Exactly one hand is mine at any time.
2. I move to another hand when, and only when, it alone has felt my last three touches: the same
   kinds, on the same fingers, in the same order.
3. I can always see every hand's last three touches.
4. A limp hand never moves, and only my living hand rings the bell.
5. Nothing slides through a barrier that should stop it, or through another piece.
6. Every level can be won, and none without changing hands.
7. Undo puts everything back exactly as it was, so I'm never stuck.
