# Whose Hand Is This

This is a sliding puzzle for the terminal, in twelve levels. People can come to feel that a rubber
hand is theirs when it's stroked just as their own is. Here that really happens, and you use it to
pass yourself from hand to hand, across the barriers, until you can ring the bell.

## A first game
You need a UTF-8 terminal of at least 80 by 24. Build the game and start it:

    stet build
    tmp/main

Level 1 opens. Your hand, Ada, is walled in, and a rubber hand called Leo lies near the bell `▟▙`.
You're holding the brush `B≡`, and the dots show where it could slide.

    ██████████████████████████████████████████████
    ██·                   ██                    ██
    ██B≡· · 1 2 3 4 5 · · ┼┼· · 1 2 3 4 5 · · · ██
    ██·       █ █ █ ▄     ██      █ █ █ ▄       ██
    ██·     █ █▄█▄█▄█     ██    █ █▄█▄█▄█       ██
    ██·     ▀█ YOU █▀     ██    ▀█ Leo █▀       ██
    ██·                   ██                    ██
    ██·                   ██                    ██
    ██·                   ██        ▟▙          ██
    ██████████████████████████████████████████████

1. Press Right. The brush strokes your five fingers and then Leo's, so Leo has felt just what you
   last did. The status line under the board says `Leo tingles, and is yours. Ada goes limp.`
2. Press H to hold your new hand, and Down to slide it into the bell. The status line says
   `Ding! 2 moves, which is par. Press Enter to go on.`
3. Press Enter for level 2, or Q and then Y to quit.

The game saves nothing. Every level is open, and `tmp/main --level 7` starts at the seventh.

## How to play
You can slide your living hand and any tool: a brush `B≡`, a feather `F~` or an ice cube `I*`. A
piece slides until something stops it. Only tools pass a grille `┼┼`, and gates `╬╬` are open while
any hand lies on a plate `()`.

When a tool meets one of a hand's numbers, that finger feels it. The screen lists each hand's last
three touches, where `B1` is a brush on the thumb. When exactly one other hand has felt your last
three, in the same order, it becomes yours. The old hand goes limp where it is, even in the middle
of a slide, and forgets its touches.

| Key | What it does |
|-|-|
| Arrows, or W A S D | Slide the piece that you hold |
| Tab or Space | Hold the next piece |
| H, B, F, I | Hold your hand, a brush, a feather or an ice cube |
| U or Backspace | Undo a move, or at Moves 0 a restart |
| R | Restart the level |
| N, P | Go to the next or the previous level |
| Enter | Go on from a win to the next level that you haven't won |
| C | Ask for a clue |
| ? | Show the rules |
| Q | Quit, after asking if you have a win or anything to undo in any level |
| Ctrl-C | Quit at once |

### Clues
C nudges you with the fewest moves to the bell and the name of your next hand, and C again shows the
first move. If there's no way from where you are, it says how many moves to undo.

A clue gives up once it has tried 500,000 different positions, which takes a few seconds. It then
sends you back to a position from which it can find a way. That may be further than you need, so it
says, for example, `Undo at most 6 moves.`

### Tries and marks
A *try* is one go at a level, and each restart begins a fresh one. A try is *helped* once a clue has
shown you a move in it, whether or not you make that move, and the screen then says so. Nudges and
advice to undo are free.

The top line has a *mark* for your best win in each level. It's `*` if you won by yourself in par,
which is the fewest moves that can do it, and `+` if you took more. A win in a helped try earns the
least mark, `c`.

### Keys over a slow link
A slow link can split an arrow's code, such as Left's Esc, `[`, `D`, into separate keys. So a
capital letter that comes straight after Esc and `[`, or after Esc and `O`, isn't taken as that
letter, however long the gaps. A split arrow then does no more than a key that has no use. A longer
key code, such as Ctrl-Left's, may still be misread if it's split.

## What's proved
The compiler proves these for any board, and not just for the twelve levels.
- Exactly one hand is alive. At each cell of a slide, the hands feel just the tools that have come
  to their fingertips, and ownership moves if and only if a single other hand then matches.
- A piece slides the way that it's pushed until it's blocked or goes limp, and never through a
  barrier or another piece. A limp hand never moves, and only the living hand rings the bell.
- Undo takes back one move or restart exactly, and undoing every move leads to the level's start.
  Each move records just the hands that it made yours, in order.
- Only a better win replaces a level's best, and a win in a helped try never earns more than `c`.
  No move or undone move changes whether a try is helped.
- No way to the bell is shorter than a clue says, and "no way" means that there's none. If it counts
  undos without "at most", fewer wouldn't do. That its way rings the bell is checked on every call.
- With no slide under way, asking for a clue changes no board, history or best win.
- The game ends itself only at Q with nothing to lose, or at Y in answer to Q's question.

The proofs don't rule out a panic, since indexes and sums are checked as the game runs.

## What's only tested
- Each level's plan is read correctly. Every level can be won, none in fewer moves than par, and
  none without changing hands.
- Each key does its job at any speed, even when its code is split, and a level waits as you left it.
  Random typing is compared with a plain model of the game.
- A slide ends the same way whether you watch it, a key hurries it or a clue tries it out. The
  proved rules on clues and on the hands that a move records rely on this.
- A try becomes helped just when a clue's move is drawn, and a win of your own gets the right one of
  `+` and `*`.
- A clue is for the board on the screen, names the right next hand, and gives up only past its
  limit. Its undos do reach a way, and following the clues wins. The hardest clues that we know of
  take under 10 seconds and 300 MB, which slow/clue_limits.stet checks when it's run by hand.
- The screen shows the board, every hand's touches, the marks and the status line as they are. Q, Y
  and Ctrl-C do quit, and the terminal is put back.

NOTES.md has the finer rules, and AGENTS.md is a guide to the code.
