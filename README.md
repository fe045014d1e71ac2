# Whose Hand Is This

A sliding puzzle for the terminal, in twelve levels. Stroke a rubber hand just as your own is
stroked, and it becomes yours. Pass yourself from hand to hand, across the barriers, and ring the
bell.

    ██████████████████████████████████████████████     ╭ Last touches ───────╮
    ██                    ██                    ██     │ Ada  -- B1 B2  YOU  │
    ██      1 B≡3 4 5     ┼┼    1 2 3 4 5       ██     │ Leo  -- -- --       │
    ██        █ █ █ ▄     ██      █ █ █ ▄       ██     ╰─────────────────────╯
    ██      █ █▄█▄█▄█     ██    █ █▄█▄█▄█       ██
    ██      ▀█ YOU █▀     ██    ▀█ Leo █▀       ██
    ██                    ██                    ██
    ██                    ██                    ██
    ██                    ██        ▟▙          ██
    ██████████████████████████████████████████████

## Running it
It needs a UTF-8 terminal of at least 80 by 24. It saves nothing, and every level is open.

    stet build
    tmp/main
    tmp/main --level 7

## Playing
- A piece slides until something stops it. You can slide your living hand, and any brush `B≡`,
  feather `F~` or ice cube `I*`.
- When a tool and one of a hand's numbers meet, that finger feels it. `B1` is a brush on the thumb.
- When exactly one other hand has felt your last three touches, in the same order, it becomes yours.
  The old hand goes limp where it is, even in the middle of a slide, and forgets its touches.
- Only tools pass a grille `┼┼`. Gates `╬╬` are open while any hand lies on a plate `()`.
- Slide your living hand into the bell `▟▙` to win. Par is the fewest moves that can do it. The top
  line marks a win with `+`, or with `*` if it was in par.

| Key | What it does |
|-|-|
| Arrows, or W A S D | Slide the piece that you hold |
| Tab or Space | Hold the next piece |
| H, B, F, I | Hold your hand, a brush, a feather or an ice cube |
| U or Backspace, R | Undo a move, restart the level |
| N, P, Enter | Next level, previous level, go on after a win |
| C, ?, Q | Show a clue, show the rules, quit |

## What's proved
- Exactly one hand is alive.
- After the touches of any instant, ownership moves if and only if a single other hand matches the
  last three in kind and finger. The old hand forgets, every other keeps its last three, and no
  match is left to bounce ownership back. Working out which touches a slide makes is only tested.
- A limp hand never moves, and the bell rings only when the living hand slides into it.
- No two pieces overlap, no piece is inside a wall, and no hand is inside a grille. Nothing enters a
  gateway unless a hand is on a plate or a piece is in a gateway already.
- Every move that changes the board keeps the board from before it, and undo restores just that.

## What's only tested
- Slides go as far as they should, and make the right touches. The touches are compared with a plain
  model over random play.
- Every level can be won, none in fewer moves than par (by a search of all shorter games), and none
  without changing hands. Following the clues wins.
- Every hand's touches are on the screen during slides, over the rules page and in windows as small
  as 20 by 5.
- The keys, the drawing, and putting the terminal back. Indexes and sums are checked at run time.
