# Notes

## Open questions
None.

## Rules that must always hold
1. Exactly one hand is mine at any time.
2. I move to another hand when, and only when, it alone has felt my last three touches: the same
   kinds, on the same fingers, in the same order, whenever it felt them.
3. I can always see every hand's last three touches, in any window of at least 20 by 5.
4. A limp hand never moves, and only my living hand rings the bell.
5. Nothing slides through a barrier that should stop it, or through another piece.
6. Every level can be won, and none without changing hands.
7. Pressing U often enough takes back every move and every restart, in order, each exactly and with
   no limit, so I'm never stuck.
8. Every hand that was mine during the last slide is named when the status line tells of a handover.
9. A mark never goes down, in the order `c`, `+`, `*`, and shows only a win that I really made.
10. A win earns only `c` if a clue showed me a move in that try. Any other win earns `*` if it's in
    par, and `+` if it isn't, so nudges are free. In a window large enough to play, the screen says
    that a try is helped just when a win in it would earn only `c`.
11. A clue is never wrong. Its count of moves is the fewest, it says "no way" only when there's
    none, and a count of undos without "at most" is the fewest that reach a position that can be
    won.
12. Following the clues always wins. Each move that they give brings the count down by exactly one.
13. Asking for a clue changes nothing in my game: not the board, touches, held piece, history or
    marks. Seeing its move only makes the try helped.
14. No keys but Q and then Y, or Ctrl-C, end a game that has a mark or a move to lose.

## Other rules

### The board
- A hand takes up its whole block of 5 by 3 cells, and pushes nothing.
- Only fingertips feel. A tool that rests on a number is felt once, when it or the hand arrives.
- Ownership is decided after each cell of a slide, once all of that step's touches have landed. If
  one hand gets several, they count from the thumb to the little finger. The new hand keeps its
  touches, and a tool slides on after it has moved ownership.
- Hands with fewer than three touches never match. A tie lasts until it's broken, and if that leaves
  one match, ownership moves to it at once.
- Tools are too light for plates. The gates all stay open while a piece is in any gateway.
- The bell rings when any part of the hand's leading edge is pushed at it, even if a wall or a piece
  is in the way of the rest. After that nothing slides, but undo still works.
- A push that changes nothing isn't a move.

### Tries and levels
- R begins a fresh try, with Moves 0 and the first tool held. Moves, par, clues and the status line
  count only the moves of the try on the board. U at Moves 0 brings back the earlier try as it was
  when R was pressed, with any slide finished: its board, touches, owner, moves, held piece and
  help. A try with no moves isn't kept, so R adds no step to undo there.
- A try is helped once a line that begins `Clue: slide` has been on the screen, however briefly, and
  stays so through undone moves. A move that's never drawn doesn't count, whether a key ended the
  thinking, a key came along with the C that asked for it, or the window was too small.
- Each level keeps its own try and history while another is played.
- A win counts toward the level's mark however soon the next key comes.
- Enter acts only when the bell on the board has rung. If every level has a mark, even a `c`, it
  stays put.

### Clues
- A clue is about the shortest way from the position on the board. Where several moves begin one,
  it chooses by piece (my hand, then the tools in the legend's order), and then by direction (up,
  down, left, right), and so on at every move. Its "next hand" is the first that ownership passes to
  on that way, even if it passes on or back within the same slide.
- There's no clue once the bell has rung.
- A clue's limit is never a time. A position is tried once the search has reached it, and the search
  for the fewest undos shares the same count.
- A clue that gives up sends me back to my latest position on the level's known solution, with
  "at most", even for 1 move. It still says that there's no way if it had settled that first.
- A clue takes at most 10 seconds and 300 MB, however long the game has been.

### Keys
- A key that's pressed during a slide finishes the slide first, so speed never changes the result.
- A clue, the rules page and Q's question each stay until the next key. At the rules page that key
  does nothing else, even if it's Q. At the question Y quits, and any other key does nothing else.
  At a clue the key goes on to do its job, within a fifth of a second even during the thinking, and
  that clue never comes back. There are three exceptions:
  - C keeps a clue, and gives its move if it has one. That counts during the thinking too.
  - A key that the terminal library can't name, such as the keypad's middle one, takes the question
    away, and otherwise does nothing.
  - A paste or a resize isn't a key, and leaves all three as they are.
- A key with Ctrl or Alt, or an arrow or Tab with Shift, has no use in the game. But Ctrl-H is
  Backspace, since some terminals send that for it.
- After Esc and `[` or `O`, any key or paste makes a capital a letter again, but a resize doesn't.
- In a window under 80 by 24, only Q and the answer to its question have a use, even if the window
  is hiding the rules page. C clears a clue there, as the other keys do.

### The screen
- The status line asks whether to quit, or else tells of a win, or else a clue, or else a tie, or
  else the last move's handovers so far. For two or more it names each owner in order:
  `You pass from Ada to Leo to Ada.` After an undo, it tells of the move that is now the last.
- The `Ding!` line describes the win on the board. It says "with a clue" if that try was helped, and
  otherwise "which is par" if that win was. Once every level has a mark, this line alone says that
  every bell has rung.
- A clue and the `Ding!` line write a count of 1,000 or more with commas.
- The line that says that a try is helped lies under the status line, and comes along with the
  clue's move. It stays through a win, the rules page and Q's question, and nothing shifts for it.
- A window under 80 by 24 shows only the touches, and under them a request for more room, or else
  Q's question.
