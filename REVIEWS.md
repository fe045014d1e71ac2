# Reviews

## 2027-01-07, of 6f37567
No bug found.

### What I tried
All of it was typed into the built program, on a terminal.
- The ticket's eight cases, and help with undo, restart, a second win, a small window and Ctrl-Z.
- A key from 0 to 25 ms after a clue's move was asked for, 500 times. The win was "with a clue" just
  when the move had reached the terminal.
- Random play in random levels, against a separate model. At 3,300 points the touches, tools, marks,
  move count and status line agreed, and so did 700 clues that the model's own search could settle.
- About 2,000 more clues in the larger levels. None took over 4 seconds or 150 MB, and their advice
  to undo always led back to a way. One after 10,000 moves took 2.5 seconds and 153 MB.
- Forty abandoned clues in a row, signals while thinking, windows from 0 by 0 to 2,000 by 1,000,
  pastes, broken escape sequences and UTF-8, other terminal types, no terminal, and bad options.

### For the owner to decide
These are as NOTES.md or README.md says, but could hurt a player.
1. **One U too many changes which try I'm in, and the screen doesn't say so.** This is the open
   question in NOTES.md, and it cuts both ways. In level 1:
   - Right, C, C, R, Right, U, U, U, Right, H, Down earns only `c`. I restarted to win by myself, but
     undid past the restart into the helped try, and only the `Ding!` line tells me.
   - Right, R, Right, C, C, U, U, U, Right, H, Down earns `*`, though I saw a move and haven't
     pressed R since.

   Should the screen show that a try is helped? Should help carry back across an undone restart?
2. **"No way" may ask for too many undos, in the same words as when it's exact.** In level 12, type
   `bdwidwadhdiahdwbasdhsiwhwa`, and then C. It says `Clue: there's no way to the bell from here.
   Undo 6 moves.` After just 4, the bell is one move away. The clue ticket allows this once the
   search gives up, but the player can't tell that it did, and there's no redo. "I can't tell"
   overshoots too: after `bdwidwadhdiahdwbahdbdaidshw` it asks for 6 undos, where 1 is enough. Should
   the line say that fewer may do?
3. **Q ends the game at once, and every mark goes with it.** It lies beside W and A, which slide.
   It also quits from the rules page, which says "Press a key to go back." Should Q ask first, once
   there's a mark to lose?

## 2027-01-07, of ecf8af3
No bug found. The code is the same as in the review above, so I looked where that one didn't.

### What I tried
All of it was typed into the built program, on a terminal.
- Rare positions, picked from a separate map of each level: all of levels 1, 6, 8 and 10, and the
  first 20 million positions of the others. They included ties, double handovers, tools in gateways
  and on plates, and two hands that share a fingertip's cell. Every par agreed with the map.
- In the four full maps, 52 clues gave the exact count of moves or undos. That includes each level's
  farthest position from the bell, at up to 42 moves, and following the clues from there won.
- The drawn board against a second model, at 4,000 positions on those ways, with color and without:
  walls, gates, tools and their dotted paths, fingertip numbers, labels, touches and the status line.
- A terminal that stops taking output for a while, at each point around a clue, in 174 runs. Also
  the second C sent along with Esc, Ctrl-L, Ctrl-Z, a paste, a resize or thousands more, in a new
  game and after 5,000 moves. The win was "with a clue" just when the move reached the terminal.
- The hardest known clue on a single core: 3 seconds and 146 MB, and keys took 5 ms meanwhile.
  After 30,000 moves a key took 4 ms. Closing the terminal during a slide or a clue ends the program.
- 357 key sequences: those that terminfo lists for eight terminals, and Alt with each character.
  Only the listed keys changed the game, though for a moment after a few of rxvt's, such as
  Shift-F11, the next key is lost. With 16 colors, nothing is drawn in its background's color.

### For the owner to decide
The three questions above are still open. This is a fourth.

4. **An arrow that arrives in two pieces acts as a letter.** A terminal sends Left as Esc, `[`, `D`,
   and a poor remote link can split those. With a gap of 40 ms it's still Left, but with 70 ms it's
   D, so in level 1 the brush slides *right*. In the same way Up slides left, and Right asks for a
   clue. U takes such a move back, but a split F2 ends in `Q`, and quits with every mark lost. I
   don't count it as a bug, since typing those three keys sends the same bytes. But Esc and `[` do
   nothing in this game. Should it ignore a capital that comes soon after Esc and `[` or `O`?
