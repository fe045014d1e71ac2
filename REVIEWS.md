# Reviews

## 2027-01-07, of 6f37567
No bug found.

### What I tried
All of it was typed into the built program, on a terminal.
- The ticket's eight cases, and help with undo, restart, a second win, a small window and Ctrl-Z.
- A key from 0 to 25 ms after a clue's move was asked for, 500 times. The win was "with a clue" just
  when the move had reached the terminal.
- Random play in random levels, against a separate model. At 3,300 points the touches, tools, marks,
  move count and status line agreed, and so did 700 clues that the model's own search could settle.
- About 2,000 more clues in the larger levels. None took over 4 seconds or 150 MB, and their advice
  to undo always led back to a way. One after 10,000 moves took 2.5 seconds and 153 MB.
- Forty abandoned clues in a row, signals while thinking, windows from 0 by 0 to 2,000 by 1,000,
  pastes, broken escape sequences and UTF-8, other terminal types, no terminal, and bad options.

### For the owner to decide
These are as NOTES.md or README.md says, but could hurt a player.
1. **One U too many changes which try I'm in, and the screen doesn't say so.** This is the open
   question in NOTES.md, and it cuts both ways. In level 1:
   - Right, C, C, R, Right, U, U, U, Right, H, Down earns only `c`. I restarted to win by myself, but
     undid past the restart into the helped try, and only the `Ding!` line tells me.
   - Right, R, Right, C, C, U, U, U, Right, H, Down earns `*`, though I saw a move and haven't
     pressed R since.

   Should the screen show that a try is helped? Should help carry back across an undone restart?
2. **"No way" may ask for too many undos, in the same words as when it's exact.** In level 12, type
   `bdwidwadhdiahdwbasdhsiwhwa`, and then C. It says `Clue: there's no way to the bell from here.
   Undo 6 moves.` After just 4, the bell is one move away. The clue ticket allows this once the
   search gives up, but the player can't tell that it did, and there's no redo. "I can't tell"
   overshoots too: after `bdwidwadhdiahdwbahdbdaidshw` it asks for 6 undos, where 1 is enough. Should
   the line say that fewer may do?
3. **Q ends the game at once, and every mark goes with it.** It lies beside W and A, which slide.
   It also quits from the rules page, which says "Press a key to go back." Should Q ask first, once
   there's a mark to lose?
