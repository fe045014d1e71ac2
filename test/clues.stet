// Asks the built program for the clues that take too long in an ordinary test.
import ./game { Game, into_the_maze }

const cant_tell = "Clue: I can't tell if there's a way from here. Undo at most 2 moves."

// Without --thorough this gets a development build, which thinks several times more slowly. So the
// limit on a clue's time is left to slow/clue_limits.stet.
const patience = 2m

// How soon a key has to do its job while a clue is being thought about.
const reaction_time = 200ms

fn key_for(word: Str) -> Str {
  match word {
    "hand" => "h"
    "ice" => "i"
    "up." => "w"
    "down." => "s"
    "left." => "a"
    "right." => "d"
    else => panic("{word} isn't a piece or a direction")
  }
}

fn follow_a_long_way() {
  var game = Game.start(6, patience)
  game.expect_after(
    "hsdiadhaiac",
    "Clue: 29 moves to the bell, and Ada is your next hand. C again for a move.",
  )
  game.expect_after("c", "Clue: slide the ice right.")
  for left in reverse 0..29 {
    line = game.text().lines().first_where(each => each.contains("Clue: ")) else panic("no clue")
    [_, _, _, piece, direction] = line.words().list() else panic("{line} isn't a move")
    game.press(key_for(piece) + key_for(direction))
    if left == 0 { break }
    game.expect_after("c", "Clue: {left.with_noun("move", "moves")} to the bell")
    game.expect_after("c", "Clue: slide ")
  }

  game.wait_for("Ding! 35 moves, with a clue.")
  game.quit()
}

fn settle_large_searches() {
  var lost = Game.start(8, patience)
  lost.expect_after("sadc", "Clue: there's no way to the bell from here. Undo 1 move.")
  lost.expect_after(
    "uc",
    "Clue: 11 moves to the bell, and Leo is your next hand. C again for a move.",
  )
  lost.expect_after("c", "Clue: slide your hand right.")
  lost.quit()

  var far = Game.start(12, patience)
  far.expect_after(
    "hwiwc",
    "Clue: 15 moves to the bell, and Leo is your next hand. C again for a move.",
  )
  far.expect_after("c", "Clue: slide your hand down.")
  far.quit()
}

// These clues give up before they've found the fewest undos. 4 would do in the first game, and 1 in
// the second.
fn guess_at_the_undos() {
  for (keys, verdict) in [
    ("bdwidwadhdiahdwbasdhsiwhwa", "there's no way to the bell from here"),
    ("bdwidwadhdiahdwbahdbdaidshw", "I can't tell if there's a way from here"),
  ] {
    var game = Game.start(12, patience)
    game.expect_after(keys + "c", "Clue: {verdict}. Undo ")
    game.wait_at_most(5s, "Clue: {verdict}. Undo at most 6 moves.")
    game.quit()
  }
}

fn thinking_in_the_maze() -> Game {
  var game = Game.start(12, patience)
  game.expect_after(into_the_maze, "Moves 13 ")
  game.expect_after("c", "Thinking…")
  game
}

fn give_up_and_abandon() {
  var game = thinking_in_the_maze()
  started = Clock.monotonic()
  game.wait_for(cant_tell)
  thinking_time = Clock.monotonic() - started

  game.expect_after("hc", "Thinking…")
  game.watch(thinking_time / 4)
  game.press("n")
  game.wait_at_most(reaction_time, "1. In step")
  game.watch(thinking_time)
  if game.text().lines()[16].trim() != "" { panic("the status line isn't blank: {game.text()}") }
  game.expect_after(
    "puuc",
    "Clue: 1 move to the bell, with no change of hands. C again for a move.",
  )
  game.quit()
}

fn quit_while_thinking(keys: Str, code: Int) {
  var game = thinking_in_the_maze()
  game.watch(300ms)
  started = Clock.monotonic()
  game.quit(keys, code)
  if Clock.monotonic() - started > reaction_time { panic("it was slow to quit") }
}

// help.stet tells what was seen by the clock, so this needs a real one. Each key comes as soon as
// the line before it has been read.
fn count_only_moves_that_are_drawn() {
  var game = Game.start(1, patience)
  game.expect_after("cc", "Clue: slide the brush right.")
  game.expect_after("dhs", "Ding! 2 moves, with a clue.")
  game.expect_after("rc", "C again for a move.")
  game.expect_after("cdhs", "Ding! 2 moves, which is par.")
  game.expect_after("phwiwcch" + "uubdwidwadhdiahdwbaha", "Ding! 12 moves, which is par.")
  game.wait_for("*··········*")
  game.quit()
}

fn main() {
  count_only_moves_that_are_drawn()
  follow_a_long_way()
  settle_large_searches()
  guess_at_the_undos()
  give_up_and_abandon()
  quit_while_thinking("qy", 0)
  quit_while_thinking("\x03", 130)
}
