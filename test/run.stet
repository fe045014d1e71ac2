// Types into the built program, and checks what it draws.
//
// Keep this to starting, a key or two and quitting. Test whole screens with a ui.Session.
import ./game { Game }

fn main() {
  var game = Game.start(1)
  game.expect_after("d", "Leo  B3 B4 B5  YOU")
  game.expect_after("hs", "Ding!")
  game.quit()
}
