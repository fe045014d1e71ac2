# Notes

## Open questions
- **Should a clue look for a way on from here?** It knows one solution. In level 1, after Right, H
  and Up, it asks for an undo, though Down wins at once. A search would find that, but takes longer.
- **Should "Every bell has rung" be said on a board whose bell hasn't?** It's part of the `Ding!`
  line, so a level that's been restarted doesn't say it, even when all the levels have marks.

## Rules that must always hold
1. Exactly one hand is mine at any time.
2. I move to another hand when, and only when, it alone has felt my last three touches: the same
   kinds, on the same fingers, in the same order.
3. I can always see every hand's last three touches.
4. A limp hand never moves, and only my living hand rings the bell.
5. Nothing slides through a barrier that should stop it, or through another piece.
6. Every level can be won, and none without changing hands.
7. Pressing U often enough takes back every move and every restart, in order, each exactly, so I'm
   never stuck.
8. Every hand that was mine during the last slide is named when the status line tells of a handover.
9. A mark never goes down, and shows only a win that I really made.

## Other rules
The owner has decided these five:
- A hand that goes limp forgets its touches. The new hand keeps its own.
- Matching goes by order, not by timing.
- A window under 20 by 5 may cut the touches off.
- Undo has no limit.
- A level may be won in ways that its lesson doesn't suggest.

The rest:
- Hands with fewer than three touches never match.
- Ownership is decided after each cell of a slide. A tool slides on after it has moved ownership.
- All the touches of one cell's step land before ownership is decided. If one hand gets several,
  they count from the thumb to the little finger.
- A tie lasts until it's broken. If that leaves one match, ownership moves to it at once.
- A tool that rests on a number is felt once, when it or the hand arrives. Only fingertips feel.
- A hand takes up its whole block of 5 by 3 cells, and pushes nothing.
- The bell rings when any part of the hand's leading edge is pushed at it, even if a wall or a piece
  is in the way of the rest.
- Tools are too light for plates. The gates all stay open while a piece is in any gateway.
- A push that changes nothing isn't a move. After the bell, nothing slides, but undo still works.
- The status line tells of a win, or else a clue, or else a tie, or else the last move's handovers
  so far. For two or more it names each owner in order: `You pass from Ada to Leo to Ada.` After an
  undo, it tells of the move that is now the last.
- A key that's pressed during a slide finishes the slide first, so speed never changes the result.
- Each level keeps its position and its history while another is played.
- R shows the level's start, with Moves 0 and the first tool held. At Moves 0 it adds no step to
  undo. Moves, par, clues and the status line count only the moves since the latest restart that
  hasn't been undone.
- U at Moves 0 takes back that restart. The board, touches, owner, move count and held piece are as
  they were when R was pressed, with any slide finished.
- A level's mark shows its best win since the program started, however soon the next key came. The
  `Ding!` line describes the win on the board, so it says "which is par" only if that one was.
- Enter acts only when the bell on the board has rung, and goes to the next level that has no mark.
  When all have marks, it stays put, and the `Ding!` line says that every bell has rung.
- A clue follows one known solution. It may ask for undos from a position that could still be won.
- On the rules page, Q quits and any other key only closes the page. A paste does nothing, and
  nor does a key that the terminal library can't name, such as the keypad's middle one.
- A key with Ctrl or Alt, or an arrow or Tab with Shift, makes no move and picks no piece. Ctrl-H
  is Backspace, since some terminals send that for it.
- In a window under 80 by 24, only the touches are shown, and no move can be made.
