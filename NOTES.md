# Notes

## Open questions
None.

## Rules that must always hold
1. Exactly one hand is mine at any time.
2. I move to another hand when, and only when, it alone has felt my last three touches: the same
   kinds, on the same fingers, in the same order.
3. I can always see every hand's last three touches.
4. A limp hand never moves, and only my living hand rings the bell.
5. Nothing slides through a barrier that should stop it, or through another piece.
6. Every level can be won, and none without changing hands.
7. Pressing U often enough takes back every move and every restart, in order, each exactly, so I'm
   never stuck.
8. Every hand that was mine during the last slide is named when the status line tells of a handover.
9. A mark never goes down, in the order `c`, `+`, `*`, and shows only a win that I really made.
10. A clue is never wrong: its count of moves is the fewest, and it says "no way" only when there's
    none.
11. Following the clues always wins. Each move that they give brings the count down by exactly one.
12. Asking for a clue changes nothing in my game: not the board, touches, held piece, history or
    marks. Seeing its move only makes the try helped.
13. A win in a try in which a clue showed me a move never earns `+` or `*`.
14. Nudges are free. A win in any other try earns `*` if it's in par, and `+` if it isn't.
15. No keys but Q and then Y, or Ctrl-C, end a game that has a mark or a move to lose.
16. In a window large enough to play, the screen says that a try is helped just when a win in it
    would earn only `c`.
17. A count of undos without "at most" is the fewest that reach a position that can be won.

## Other rules
The owner has decided these seven:
- A hand that goes limp forgets its touches. The new hand keeps its own.
- Matching goes by order, not by timing.
- A window under 20 by 5 may cut the touches off.
- Undo has no limit.
- A level may be won in ways that its lesson doesn't suggest.
- "Every bell has rung" is said only as part of the `Ding!` line.
- Undoing a restart brings back the earlier try, helped or not as it was.

The rest:
- Hands with fewer than three touches never match.
- Ownership is decided after each cell of a slide. A tool slides on after it has moved ownership.
- All the touches of one cell's step land before ownership is decided. If one hand gets several,
  they count from the thumb to the little finger.
- A tie lasts until it's broken. If that leaves one match, ownership moves to it at once.
- A tool that rests on a number is felt once, when it or the hand arrives. Only fingertips feel.
- A hand takes up its whole block of 5 by 3 cells, and pushes nothing.
- The bell rings when any part of the hand's leading edge is pushed at it, even if a wall or a piece
  is in the way of the rest.
- Tools are too light for plates. The gates all stay open while a piece is in any gateway.
- A push that changes nothing isn't a move. After the bell, nothing slides, but undo still works.
- The status line asks whether to quit, or else tells of a win, or else a clue, or else a tie, or
  else the last move's handovers so far. For two or more it names each owner in order:
  `You pass from Ada to Leo to Ada.` After an undo, it tells of the move that is now the last.
- A key that's pressed during a slide finishes the slide first, so speed never changes the result.
- Each level keeps its position and its history while another is played.
- R shows the level's start, with Moves 0 and the first tool held. At Moves 0 it adds no step to
  undo. Moves, par, clues and the status line count only the moves since the latest restart that
  hasn't been undone.
- U at Moves 0 takes back that restart. The board, touches, owner, move count and held piece are as
  they were when R was pressed, with any slide finished.
- A try is helped once a line that begins `Clue: slide` has been on the screen, however briefly. A
  move that's never drawn doesn't count, whether a key ended the thinking, a key came along with the
  C that asked for it, or the window was too small.
- The line that says that a try is helped comes along with the clue's move. It stays through a win,
  the rules page and Q's question, and nothing else on the screen shifts for it.
- Each level has a try of its own, which stays helped through undone moves and visits to other
  levels. R begins a fresh try, even at Moves 0, where U can't bring the old one back.
- A level's mark shows its best win since the program started, however soon the next key came. Any
  win of my own is better than a helped one, whose moves never count toward `*`.
- The `Ding!` line describes the win on the board. It says "with a clue" if that try was helped, and
  otherwise "which is par" if that win was.
- Enter acts only when the bell on the board has rung, and goes to the next level that has no mark.
  When all have marks, it stays put, and the `Ding!` line says that every bell has rung. For both, a
  `c` is a mark like any other.
- A clue is about the shortest way from the position on the board. Where several moves begin one,
  it chooses by piece (my hand, then the tools in the legend's order), and then by direction (up,
  down, left, right), and so on at every move.
- A clue's "next hand" is the first that ownership passes to on that way, even if it passes on or
  back within the same slide.
- C again keeps the clue, and gives its move if it has one. That counts while it's thinking too. Any
  other key clears the clue or ends the thinking, within a fifth of a second, and an abandoned clue
  never turns up later. A resize does neither.
- C starts no thinking once the bell has rung, on the rules page or in a window that's too small.
  In such a window it clears a clue, as any other key does.
- A clue's limit is a count of different positions, and never a time. A position is tried once the
  search has reached it, and the search for the fewest undos shares the same count.
- A clue that gives up sends me back to my latest position on the level's known solution, with
  "at most", even for 1 move. It still says that there's no way if it had settled that first.
- A clue writes a count of 1,000 or more with commas, as the `Ding!` line does.
- A clue takes at most 10 seconds and 300 MB, however long the game has been.
- While the rules page is on the screen, any key only closes it, even Q. If a window that's too
  small is hiding the page, Q does its usual job.
- Q clears a clue as any other key does, and going back from its question doesn't restore the clue.
- A paste does nothing, even at that question. A key that the terminal library can't name, such as
  the keypad's middle one, takes the question away, and otherwise does nothing.
- A capital that isn't taken as a letter, after Esc and `[` or `O`, acts as a key that has no use,
  as those do. So it clears a clue or closes the rules. Any key or paste in between makes it a
  letter again, but a resize doesn't.
- A key with Ctrl or Alt, or an arrow or Tab with Shift, makes no move and picks no piece. Ctrl-H
  is Backspace, since some terminals send that for it.
- In a window under 80 by 24, only the touches are shown, and no move can be made. Q's question
  replaces the words about the window, under the touches.
