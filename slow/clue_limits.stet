// Checks that the hardest clues keep to their time and memory, in short games and long ones.
//
//     stet build
//     stet build slow/clue_limits.stet -o tmp/clue_limits
//     PROGRAM=tmp/main tmp/clue_limits
import /test/game { Game, into_the_maze }

const max_time = 10s
const max_bytes = 300_000_000

// Plays `opening`, and then slides the held piece to and fro by `pacing`, which makes two moves.
fn measure(level: Int, opening: (Str, Int), pacing: Str, extra_moves: Int, answer: Str) {
  (keys, moves) = opening
  var game = Game.start(level, max_time)
  game.expect_after(keys, "Moves {moves} ")
  for made in 100..=extra_moves by 100 {
    game.expect_after(pacing.repeat(50), "Moves {moves + made} ")
  }

  started = Clock.monotonic()
  game.expect_after("c", answer)
  time = Clock.monotonic() - started
  peak = game.quit() else panic("its memory couldn't be measured")
  Console.print("level {level}, {moves + extra_moves} moves: {time}, {peak / 1_000_000} MB")
  if peak > max_bytes { panic("it used too much memory") }
}

fn main() {
  for extra in [0, 10_000] {
    measure(
      8,
      ("sad", 3),
      "ad",
      extra,
      "there's no way to the bell from here. Undo {(extra + 1).with_commas()} move",
    )
    measure(
      12,
      (into_the_maze, 13),
      "da",
      extra,
      "can't tell if there's a way from here. Undo at most {(extra + 2).with_commas()} ",
    )
  }
}
