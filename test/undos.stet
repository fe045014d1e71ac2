// Asks the built program for clues that give up before they've found the fewest undos.
import ./game { Game }

// Without --thorough this gets a development build, which thinks several times more slowly.
const patience = 2m

fn expect_guess(keys: Str, verdict: Str) {
  var game = Game.start(12, patience)
  game.expect_after(keys + "c", "Clue: {verdict}. Undo ")
  game.wait_at_most(5s, "Clue: {verdict}. Undo at most 6 moves.")
  game.quit()
}

// 4 undos would do in the first game, and 1 in the second.
fn main() {
  expect_guess("bdwidwadhdiahdwbasdhsiwhwa", "there's no way to the bell from here")
  expect_guess("bdwidwadhdiahdwbahdbdaidshw", "I can't tell if there's a way from here")
}
