// The keys that slide, undo, restart, change levels and close the rules. C is in asking.tests,
// Enter in marks.tests and Q in quitting.tests. main.tests has how a terminal's bytes become keys.
import random
import ./levels
import ./model { Model }
import ./plain_game { PlainGame }
import ./player {
  Player, is_right_status, marks, says_helped, screen_after, shows_board, shows_every_touch,
  status_line, winning_keys,
}
import ./thinker { Thoughts }
import ./view { shows_rules }

with Thinker = Thoughts.new()

test "the first level is won as its lesson says" {
  var player = Player.new(1)
  expect player.look().contains("Ada  -- -- --  YOU")

  stroked = player.press("\x1b[C")
  expect stroked.contains("Leo tingles, and is yours. Ada goes limp.")
  expect stroked.contains("Ada  -- -- --  ") and stroked.contains("Leo  B3 B4 B5  YOU")
  expect player.press("h\x1b[B").contains("Ding! 2 moves, which is par. Press Enter to go on.")
}

test "typing ahead gives the same screen as waiting for each slide" {
  var patient = Player.new(2)
  for key in ["d", "a", "f", "d"] { _ = patient.press(key) }
  expect patient.look() == screen_after(2, "dafd")
}

test "Caps Lock makes no difference" { expect screen_after(1, "DHS") == screen_after(1, "dhs") }

test "undo and restart bring back the first screen" {
  expect screen_after(1, each("du", "d\x7f", "dhauu", "dhar", "u")) == screen_after(1, "")
}

test "one U takes back a restart, however often R was pressed" {
  expect screen_after(1, "dharrr") == screen_after(1, "")
  expect screen_after(1, "dharrrcc").contains("Clue: slide the brush right.")

  back = screen_after(1, "dharrru")
  expect back == screen_after(1, "dha")
  expect back.contains("Moves 2 ") and back.contains("> H  your hand")
  expect back.contains("Leo  B3 B4 B5  YOU")
  expect screen_after(1, each("dharrruuu", "dharrruuuu")) == screen_after(1, "")
}

test "undo goes on back through earlier restarts" {
  var player = Player.new(1)
  _ = player.press("drsr")
  for earlier in ["s", "", "d", ""] { expect player.press("u") == screen_after(1, earlier) }
}

test "undoing a restart brings back the piece that was held when R was pressed" {
  expect screen_after(1, "dhr" + each("u", "bu", "hru", "suu")) == screen_after(1, "dh")
  expect screen_after(1, "hr") == screen_after(1, "")
}

test "a level waits as it was left, and the levels form a ring" {
  expect screen_after(1, "dn").contains("2. Mirror image")
  expect screen_after(1, "p").contains("12. Many hands")
  expect screen_after(1, each("dnp", "dpn")) == screen_after(1, "d")
}

test "each level keeps its own restarts" {
  expect screen_after(1, "drnu") == screen_after(2, "")
  expect screen_after(1, "drndrpu") == screen_after(1, "d")
}

test "a key closes the rules, and does nothing else" {
  expect shows_rules(screen_after(1, "?"))
  expect screen_after(1, each("?d", "??", "?x")) == screen_after(1, "")
}

// Shift-Right, Ctrl-X and Shift-Tab.
test "a key with a modifier closes the rules, and makes no move" {
  key = each("\x1b[1;2C", "\x18", "\x1b[Z")
  expect screen_after(1, "?{key}") == screen_after(1, "")
  expect screen_after(1, key) == screen_after(1, "")
}

test "a key with no name, or a paste, neither clears a clue nor closes the rules" {
  keypad_middle = "\x1b[E"
  var player = Player.new(1)
  nudged = player.press("d c")
  expect status_line(nudged).ends_with("C again for a move.") and nudged.contains("Moves 1 ")
  expect player.press(keypad_middle) == nudged and player.press("\x1b[200~u\x1b[201~") == nudged
  expect player.status_after("c") == "Clue: slide your hand down."

  rules_page = player.press("?")
  expect shows_rules(rules_page) and rules_page.contains(says_helped)
  expect player.press(keypad_middle) == rules_page
  expect shows_board(player.press("x"), player.app.progress())
}

test "the rules stay open through a small window, unless a key is pressed there" {
  var player = Player.new(1)
  _ = player.press("?")
  _ = player.resize(60, 20)
  expect shows_rules(player.resize(80, 24))

  _ = player.resize(60, 20)
  _ = player.press("x")
  expect player.resize(80, 24) == screen_after(1, "")
}

test "Enter only closes the rules over a win, and a second Enter goes on" {
  var player = Player.new(1)
  won = player.press("dhs")
  rules_page = player.press("?")
  expect shows_rules(rules_page)
  expect status_line(rules_page) == "Ding! 2 moves, which is par. Press Enter to go on."
  expect player.press("\r") == won
  expect player.press("\r").contains("2. Mirror image")
}

// Each run starts along a solution. Keys come before, during and after slides.
test "any keys, at any speed, do just what they do in a plain game" (seed: u64) {
  set_time_limit(120s)
  var rng = random.new(seed)
  index = rng.below(levels.all.size)
  solution = winning_keys(levels.all[index]).char_list()
  choosable = "wasdwasdwasd\t\thhbfiuuuuurrnp\rc?x".char_list()
  known = solution[..min(rng.below(2 * solution.size), solution.size)]
  typed = known + List.filled_by(25, _ => choosable[rng.below(choosable.size)])

  var player = Player.new(index + 1)
  var game = PlainGame.new(index)
  for at, key in typed {
    has_room = at < known.size or rng.below(10) > 0
    player.session.resize(if has_room { (80, 24) } else { (40, 10) })
    player.session.send_keys("{key}")
    game.press(key, has_room)
    screen = player.wait(25ms * rng.below(3))

    var settled = copy player.app.progress()
    settled.finish_slide()
    level = game.levels[game.at]
    expect player.app.level_index == game.at and settled.current.selected == level.held
    expect Model.of(settled.current.board) == level.now
    expect settled.current.turns.map(turn => (Model.of(turn.before), turn.move.piece))
      == level.moves().map(step => (step.before, step.held))
    expect shows_every_touch(screen, player.app.board())
    if not has_room { continue }
    expect screen.contains("Moves {level.moves().size} ")
    expect screen.contains("Press a key to go back") == game.shows_rules
    expect game.shows_rules or shows_board(screen, player.app.progress())
    if player.app.progress().sliding is not none { continue }
    expect marks(screen) == game.marks()
    if player.app.notice is not some(:clue(_)) {
      expect is_right_status(status_line(screen), level.now, level.last_owners())
    }
  }
}
