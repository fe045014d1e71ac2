# Notes

## Open questions
- **Does a hand that goes limp keep its touches?** The spec doesn't say. If it did, it would match
  the new hand, and ownership would bounce straight back. So it forgets them, and the new hand keeps
  its own.
- **Must the touches be felt at the same moment?** The spec's rule only compares the last three of
  each hand, so timing doesn't count, but order does.
- **Should a restart be undoable, and should a win's mark last?** R is one key, beside F and D, and
  it wipes the level for good, mark and all. So trying again for par costs the win. It could be a
  step that U undoes, and the mark could show the best win so far.
- **Should a clue look for a way on from here?** It knows one solution. In level 1, after Right, H
  and Up, it asks for an undo, though Down wins at once. A search would find that, but takes longer.
- **Is "always on display" meant for any window?** Under 20 by 5 the touches may be cut off: four
  hands need 15 by 4. Initials in place of names, and several hands to a row, would fit in less.
- **Should undo have a limit?** It has none, and every key copies the whole history. That takes
  under 1 ms after 1,000 moves, and about 4 ms after 16,000.

## Rules that must always hold
1. Exactly one hand is mine at any time.
2. I move to another hand when, and only when, it alone has felt my last three touches: the same
   kinds, on the same fingers, in the same order.
3. I can always see every hand's last three touches.
4. A limp hand never moves, and only my living hand rings the bell.
5. Nothing slides through a barrier that should stop it, or through another piece.
6. Every level can be won, and none without changing hands.
7. Undo puts everything back exactly as it was, so I'm never stuck.
8. Every hand that was mine during the last slide is named when the status line tells of a handover.

## Other rules
- Hands with fewer than three touches never match.
- Ownership is decided after each cell of a slide. A tool slides on after it has moved ownership.
- All the touches of one cell's step land before ownership is decided. If one hand gets several,
  they count from the thumb to the little finger.
- A tie lasts until it's broken. If that leaves one match, ownership moves to it at once.
- A tool that rests on a number is felt once, when it or the hand arrives. Only fingertips feel.
- A hand takes up its whole block of 5 by 3 cells, and pushes nothing.
- The bell rings when any part of the hand's leading edge is pushed at it, even if a wall or a piece
  is in the way of the rest.
- Tools are too light for plates. The gates all stay open while a piece is in any gateway.
- A push that changes nothing isn't a move. After the bell, nothing slides, but undo still works.
- The status line tells of a win, or else a clue, or else a tie, or else the last move's handovers
  so far. For two or more it names each owner in order: `You pass from Ada to Leo to Ada.` After an
  undo, it tells of the move that is now the last.
- A key that's pressed during a slide finishes the slide first, so speed never changes the result.
- Each level keeps its position while another is played. Its mark shows that position, so undoing a
  win or restarting takes the mark away. A restart can't be undone.
- A clue follows one known solution. It may ask for undos from a position that could still be won.
- On the rules page, Q quits and any other key only closes the page. A paste does nothing, and
  nor does a key that the terminal library can't name, such as the keypad's middle one.
- A key with Ctrl or Alt, or an arrow or Tab with Shift, makes no move and picks no piece. Ctrl-H
  is Backspace, since some terminals send that for it.
- In a window under 80 by 24, only the touches are shown, and no move can be made.
