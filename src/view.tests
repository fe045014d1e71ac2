import ./player { Player, screen_after, shows_board, shows_every_touch, winning_keys }
import ./thinker { Thinker, Thoughts }

with Thinker = Thoughts.new()

test "touches appear one by one as a slide goes on" {
  var player = Player.new(1)
  player.session.send_keys("d")
  expect player.wait(100ms).contains("Ada  -- -- B1")
  expect player.wait(150ms).contains("Ada  -- B1 B2")
}

test "every level fits on the screen, with all of its lesson" {
  index = each(0..levels.all.size)
  screen = screen_after(index + 1, "")
  picture = scene.picture(levels.all[index].start(), :tool(0))
  expect picture.text().lines().all(line => screen.contains(line))
  expect screen.words().list().join(" ").contains(levels.all[index].lesson)
  expect not screen.contains("…")
}

pub fn shows_rules(screen: Str) -> Bool { rules.lines().all(line => screen.contains(line)) }

test "the rules say what the three marks mean, and still fit" {
  screen = screen_after(1, "?")
  expect screen.contains("Marks: * won in par, + over par, c with a clue.")
  expect screen.contains("Press a key to go back.") and not screen.contains("…")
}

test "all four hands' touches fit in a window of 20 by 5" {
  var player = Player.new(12)
  _ = player.press(winning_keys(levels.all[11]).first_bytes(each(0, 10, 20, 30)))
  player.session.resize((20, 5))
  expect shows_every_touch(player.look(), player.app.board())
}

test "every hand's touches are in view at every moment of every solution" {
  index = each(0..levels.all.size)
  var player = Player.new(index + 1)
  for key in winning_keys(levels.all[index]).chars {
    player.session.send_keys("{key}")
    loop {
      screen = player.wait(25ms)
      expect shows_every_touch(screen, player.app.board())
      expect screen.count("YOU") == 2  // once on the board, and once by the touches
      expect shows_board(screen, player.app.progress())
      if player.app.progress().sliding is none { break }
    }
  }
}

test "every hand's touches are in view after any keys, in any window" (
  index: u8,
  choices: List<u8>,
) {
  set_time_limit(120s)
  choosable = "wasdwasd\t\thbfiurnp\rc?x".char_list()
  sizes = [(80, 24), (80, 24), (80, 24), (200, 60), (79, 24), (40, 10), (20, 5)]
  var player = Player.new(index % levels.all.size + 1)
  for choice in choices {
    player.session.resize(sizes[choice % sizes.size])
    player.session.send_keys("{choosable[choice % choosable.size]}")
    screen = player.wait(50ms)
    expect shows_every_touch(screen, player.app.board())
  }
}
