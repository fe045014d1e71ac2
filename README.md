# Whose Hand Is This

A sliding puzzle for the terminal, in twelve levels. Stroke a rubber hand just as your own is
stroked, and it becomes yours. Pass yourself from hand to hand, across the barriers, and ring the
bell.

    ██████████████████████████████████████████████     ╭ Last touches ───────╮
    ██                    ██                    ██     │ Ada  -- B1 B2  YOU  │
    ██      1 B≡3 4 5     ┼┼    1 2 3 4 5       ██     │ Leo  -- -- --       │
    ██        █ █ █ ▄     ██      █ █ █ ▄       ██     ╰─────────────────────╯
    ██      █ █▄█▄█▄█     ██    █ █▄█▄█▄█       ██
    ██      ▀█ YOU █▀     ██    ▀█ Leo █▀       ██
    ██                    ██                    ██
    ██                    ██                    ██
    ██                    ██        ▟▙          ██
    ██████████████████████████████████████████████

## Running it
It needs a UTF-8 terminal of at least 80 by 24. It saves nothing, and every level is open.

    stet build
    tmp/main
    tmp/main --level 7

## Playing
- A piece slides until something stops it. You can slide your living hand, and any brush `B≡`,
  feather `F~` or ice cube `I*`.
- When a tool and one of a hand's numbers meet, that finger feels it. `B1` is a brush on the thumb.
- When exactly one other hand has felt your last three touches, in the same order, it becomes yours.
  The old hand goes limp where it is, even in the middle of a slide, and forgets its touches. If
  that happens more than once in a slide, the status line names each owner in order.
- Only tools pass a grille `┼┼`. Gates `╬╬` are open while any hand lies on a plate `()`.
- Slide your living hand into the bell `▟▙` to win. Par is the fewest moves that can do it.
- The top line marks each level's best win: `*` if you won by yourself in par, `+` if you did in
  more moves, and `c`, the least, if you won with a clue. No undo, restart or worse win lowers a
  mark, and it lasts until you quit.
- A win is with a clue if a clue showed you a move in that try, whether or not you made it. Nudges
  and advice to undo are free. R begins a fresh try, and undoing that goes back to the earlier one.
  Whenever the try on the board is helped, the line under the status line says so.
- A restart loses nothing. At Moves 0, U takes it back, and further undos go on back from there.
- C thinks from where you are. It nudges you with the fewest moves to the bell and your next hand,
  and C again gives the first move. If there's no way, it says how many moves to undo. Any other key
  clears the clue, or stops the thinking.
- A clue gives up once it has tried 500,000 different positions, which takes a few seconds. It then
  sends you back to a position from which it can find a way. That may be further than you need, so
  it says `Undo at most 6 moves.` A count without "at most" is the fewest that will do.
- Q quits at once if you have no mark, and nothing to undo in any level. Otherwise it asks first: Y
  quits, and any other key only takes the question away. Ctrl-C always ends the game at once.

| Key | What it does |
|-|-|
| Arrows, or W A S D | Slide the piece that you hold |
| Tab or Space | Hold the next piece |
| H, B, F, I | Hold your hand, a brush, a feather or an ice cube |
| U or Backspace, R | Undo a move or a restart, restart the level |
| N, P, Enter | Next level, previous level, go on from a win to the next level with no mark |
| C, ?, Q | Ask for a clue (twice for a move), show the rules, quit |

A slow link can split an arrow's code, such as Left's Esc, `[`, `D`, into separate keys. So a
capital letter that comes straight after Esc and `[`, or after Esc and `O`, isn't taken as that
letter, however long the gaps. A split arrow then does no more than a key that has no use. A longer
key code, such as Ctrl-Left's, may still be misread if it's split.

## What's proved
These hold on any board, and not just in the twelve levels. A slide is made of steps of one cell.
- **One hand.** Exactly one hand is alive.
- **Sliding.** A step moves just the chosen piece, by one cell, the way it was pushed. It does so if
  and only if the bell hasn't rung and no wall, bell, closed gate or other piece is in the way, nor
  a grille for a hand. A slide goes on until the piece is blocked or the sliding hand goes limp, and
  always ends. A limp hand never moves, and no two pieces overlap.
- **Gates.** They're open if and only if a hand is on a plate or a piece is in a gateway.
- **Touches.** A step touches just the fingers that have a tool at their tip that wasn't there
  before, thumb first. Each hand keeps its last three, except that one that goes limp forgets.
- **Ownership.** When a piece moves a cell, ownership moves if and only if a single other hand then
  matches the last three touches in kind, finger and order. No single match is left waiting, and a
  push that moves nothing changes no touches and no ownership.
- **The bell.** It rings if and only if the living hand is pushed into it, and then nothing slides.
- **Undo.** Undoing a move brings back the board from just before it, and you hold the piece that
  moved. However a level is played, undoing every move leads back to its start.
- **Restart.** It goes to the level's start, and sets your try aside if that had any moves. At
  Moves 0, undo brings back the latest such try: its board, moves, last handovers and held piece.
  Each undo takes back just one move or restart, and nothing else shortens the history.
- **Best wins.** A win is recorded as the bell rings. Only a better win replaces a level's best, and
  no move, undo or restart loses it. Any win of your own is better than a helped one, and otherwise
  fewer moves are.
- **Help.** Nothing done in a helped try changes your best win of your own, and a level earns more
  than `c` if and only if its best win is your own. Making or undoing a move never changes whether
  a try is helped. A restart begins one that isn't, and undoing the restart brings back the earlier
  try, helped or not. That a try becomes helped just when a clue shows a move is only tested, and
  so is the choice between `+` and `*`.
- **Handovers.** Each move records the hands that it made yours, in order, and no others. Undo
  brings back the record of the move before.
- **Clues.** When a clue says how many moves it is to the bell, no fewer will do. When it says that
  there's no way, there's none. That its way does ring the bell is checked on every call, by playing
  it. So its move brings the fewest moves down by exactly one. When it counts undos without
  "at most", fewer would leave no way. That so many do reach one is only tested, as are the next
  hand that it names, and that it doesn't just give up.
- **Asking.** With no slide under way, asking for a clue changes no level's board, touches, held
  piece, history or best win.
- **Quitting.** The game ends itself only at a Q when no level has a mark or anything to undo, or at
  a Y while Q's question is waiting. Only Q asks that question, and any key takes it away. That Q
  and Y do quit, and that the question is drawn, are only tested. So is Ctrl-C, which the terminal
  library handles.

Apart from quitting, the proofs cover what happens within one level, once its plan has been read.
They leave out:
- The other keys, how bytes are read as keys, and the screen.
- Changing levels. That a level keeps its history, help and best win while you're away is only
  tested.
- Whether a slide goes the same way unwatched, when a key hurries it along or a clue tries it out.
  That's only tested, and the rules on handovers and clues rely on it.
- Panics. Indexes and sums are checked at run time.

## What's only tested
- Plans are read correctly, and no level starts with a match. Every level can be won, none in fewer
  moves than par (by a search of all shorter games), and none without changing hands (by a search
  of everywhere that the first hand could get to).
- A clue breaks ties in the right order, names the right next hand and asks for the fewest undos. It
  gives up only past its limit. It may then ask for more undos than you need, even if it says that
  there's no way, and only then does it say "at most". It sends you no further back than the level's
  known solution, and to where it finds a way. Following the clues wins. These are compared with a
  full map of small random rooms, under many limits.
- The clue on the screen is the one for the board on the screen, and an abandoned one never turns
  up. Keys work within a fifth of a second while it thinks.
- The hardest clues that we know of take under 10 seconds and 300 MB, even after 10,000 moves.
  slow/clue_limits.stet checks that, and is run by hand.
- Each key does what it should, at any speed, and that includes picking pieces, restarting and
  changing levels. Random typing is compared with a plain model of the game. That model also checks
  the proved rules a second way, over random play in the levels and in random rooms.
- A slide that a key hurries along ends just where it would have if you had watched it, with the
  same handovers.
- The status line names every hand that was yours during the last slide, in order, whenever it tells
  of a handover.
- A try is helped just when a clue's move has been drawn in it, however soon the next key comes and
  whatever the window's size. In a window large enough to play, the screen says so just when it is.
  Random play with clues is compared with the plain model.
- Q quits, asks or closes the rules just when it should, in any window. Random typing is compared
  with the plain model.
- A capital straight after Esc and `[` or `O` does no more than a key that has no use, and any other
  capital works as its letter. Random typing in pieces is compared with the same in small letters.
- The marks show the best wins, Enter and "Every bell has rung" go by the marks, and the `Ding!` line
  goes by the win on the board.
- A key that isn't in the table, such as one with Alt, does nothing to the game.
- The screen shows the board as it is now, with just the living hand labeled `YOU` and in skin
  color.
- Every hand's touches are on the screen during slides, over the rules page and in windows as small
  as 20 by 5. A smaller window may cut some off.
- The rest of the drawing, and putting the terminal back.
