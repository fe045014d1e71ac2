// When Q ends the game, and when it asks first. main.tests has the exit statuses.
import random
import ./plain_game { PlainGame }
import ./player { Player, screen_after, shows_every_touch, status_line }
import ./thinker { Thinker, Thoughts }

with Thinker = Thoughts.new()

const asks_to_quit = "Quit? Y quits, and loses your marks and moves. Any other key goes back."

test "Q quits at once if there's nothing to lose" {
  var player = Player.new(1)
  _ = player.press(each("q", "Q", "a\tc q", "d u q", "cc q", "r q"))
  expect player.session.has_quit()
}

test "Q asks first if there's a mark, or a move or a restart in any level" {
  var player = Player.new(1)
  before = player.press(each("d", "dr", "dn", "drn", "dhsuu", "dhsuun", "cc dhsuu"))
  expect player.status_after("q") == asks_to_quit and not player.session.has_quit()
  expect player.press("x") == before
  _ = player.press(each("qy", "QY"))
  expect player.session.has_quit()
}

test "Q's question comes ahead of a win, and any key but Y only takes it away" {
  var player = Player.new(1)
  won = player.press("dhs")
  expect player.status_after("q") == asks_to_quit

  // The last three are Ctrl-Y, Alt-Y and the keypad's middle key.
  expect player.press(each("u", "q", "r", "n", "c", "?", "\r", "\x19", "\x1by", "\x1b[E")) == won
  expect player.press("y") == won and not player.session.has_quit()
}

test "Q's question comes ahead of a tie, and ends a clue" {
  var player = Player.new(5)
  tie = player.press("d")
  _ = if each(false, true) { player.press("c") } else { player.type_ahead("cc") }
  expect player.status_after("q") == asks_to_quit
  expect player.press("c") == tie
}

test "a paste doesn't answer Q's question" {
  var player = Player.new(1)
  expect player.status_after("dq\x1b[200~y\x1b[201~") == asks_to_quit
  expect not player.session.has_quit()
}

test "Q's question stays through a small window, and Y then answers it" {
  var player = Player.new(1)
  expect player.status_after("d q") == asks_to_quit
  _ = player.resize(60, 20)
  expect status_line(player.resize(80, 24)) == asks_to_quit and not player.session.has_quit()
  _ = player.press("y")
  expect player.session.has_quit()
}

test "Q only closes the rules" {
  var player = Player.new(1)
  before = player.press(each("", "dhs"))
  expect player.press("? q") == before and not player.session.has_quit()
}

test "a window that's too small pauses the game, but Q still quits" {
  var player = Player.new(1)
  player.session.resize(each((79, 24), (80, 23)))
  expect player.press("d").contains("Make the window 80 by 24")
  player.session.resize((80, 24))
  expect player.look() == screen_after(1, "")

  player.session.resize((1, 1))
  _ = player.press("q")
  expect player.session.has_quit()
}

test "Q's question goes under the touches in a small window, even if that's hiding the rules" {
  var player = Player.new(1)
  _ = player.press(each("d", "d?"))
  player.session.resize((60, 20))
  lines = player.press("q").lines().map(line => copy line.trim())
  expect lines[..2] == ["Ada  -- -- --", "Leo  B3 B4 B5  YOU"]
  expect lines[2..].join(" ").trim() == asks_to_quit and not player.session.has_quit()
  _ = player.press("y")
  expect player.session.has_quit()
}

// Types until the game ends, and checks at each key that it ends or asks just when a plain game
// does. Returns the last two keys if it ended.
fn check_quitting(seed: u64) -> Text? {
  phrases = "q q q q y y d rdhs rdhsuu r u uuu n p ? ? c x \r \t".split(' ').list()
  var rng = random.new(seed), player = Player.new(1), game = PlainGame.new(0), typed = ""
  for _ in 0..30 {
    has_room = rng.below(5) > 0
    player.session.resize(if has_room { (80, 24) } else { (75, 10) })
    for key in phrases[rng.below(phrases.size)].chars {
      player.session.send_keys("{key}")
      game.press(key, has_room)
      typed.push_char(key)
      screen = player.look()
      expect player.session.has_quit() == game.has_quit
      if game.has_quit { return typed.last_bytes(2) }
      expect screen.contains(asks_to_quit) == game.is_asking
      expect shows_every_touch(screen, player.app.board())
    }
  }

  none
}

test "any keys end the game just when they end a plain one" (seed: u64) {
  set_time_limit(120s)
  _ = check_quitting(seed)
}

test "the random typing for quitting ends games in both ways, and leaves others running" {
  set_time_limit(120s)
  endings = List.filled_by(40, seed => check_quitting(u64(seed)))
  expect endings.has("qy") and endings.has(none)
  expect endings.any(ending => ending is some(last_keys) and last_keys.ends_with("q"))
}
