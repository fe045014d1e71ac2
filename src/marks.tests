// The mark that each level's wins earn, and where Enter goes by those marks. help.tests has the
// wins with a clue.
import random
import ./levels
import ./plain_game { PlainGame }
import ./player { Player, marks, screen_after, status_line, winning_keys, winning_phrases }
import ./thinker { Thinker, Thoughts }

with Thinker = Thoughts.new()

test "a win in more than par gets a lesser mark" {
  screen = screen_after(1, "dhws")
  expect screen.contains("+···········   Moves 3  Par 2") and screen.contains("Ding! 3 moves. ")
}

test "a win in a thousand moves has a comma on the status line, and none on the top line" {
  set_time_limit(120s)
  screen = screen_after(1, "d{"ad".repeat(499)}hs")
  expect screen.contains("+···········   Moves 1000 ")
  expect status_line(screen) == "Ding! 1,000 moves. Press Enter to go on."
}

test "a mark shows the best win, and the status line the one on the board" {
  var player = Player.new(1)
  expect player.press("dhadsa").contains("+···········   Moves 5 ")
  expect player.press("r").contains("+···········   Moves 0 ")

  in_par = player.press("dhs")
  expect status_line(in_par) == "Ding! 2 moves, which is par. Press Enter to go on."
  expect marks(in_par) == "*···········"

  first_win = player.press("uuu")
  expect status_line(first_win) == "Ding! 5 moves. Press Enter to go on."
  expect marks(first_win) == "*···········"
}

test "a worse win doesn't lower a mark" {
  screen = screen_after(1, "dhs" + each("rdhws", "uws"))
  expect status_line(screen) == "Ding! 3 moves. Press Enter to go on."
  expect marks(screen) == "*···········"
}

test "undo and restart after a win bring back the first screen with its mark, however soon" {
  marked = screen_after(1, "").replace("············   Moves 0", "*···········   Moves 0")
  expect screen_after(1, each("dhsuu", "dhsr")) == marked and marks(marked) == "*···········"
}

test "Enter goes on only from a level that's won, and skips those that are done" {
  expect screen_after(1, "\r") == screen_after(1, "")
  expect screen_after(3, "dhdsppdhs\r").contains("2. Mirror image")
  expect screen_after(3, "dhdspdafdhwd\r").contains("4. Cold snap")
}

test "Enter skips a level that has a mark, and does nothing on one whose bell is still" {
  var player = Player.new(2)
  expect player.press("dafdhwd").contains("which is par")
  expect player.press("rpdhs\r").contains("   3. ")

  restarted = player.press("p")
  expect restarted.contains("2. Mirror image") and restarted.contains("**··········   Moves 0 ")
  expect player.press("\r") == restarted
}

test "Enter goes round from the last level to the first" {
  screen = screen_after(12, "bdwidwadhdiahdwbaha\r")
  expect screen.contains("1. In step") and marks(screen) == "···········*"
}

test "the whole game can be played through" {
  screen = screen_after(1, levels.all.map(level => winning_keys(level) + "\r").join(""))
  expect screen.contains("************") and screen.contains("Give yourself a hand!")
}

test "every bell has rung once all the levels have marks, even if they've been restarted" {
  var player = Player.new(1)
  for level in levels.all[..levels.all.size - 1] {
    expect status_line(player.press(winning_keys(level))).ends_with("Press Enter to go on.")
    _ = player.press("rn")
  }

  screen = player.press(winning_keys(levels.all[levels.all.size - 1]))
  expect marks(screen) == "************"
  expect status_line(screen).ends_with("Every bell has rung. Give yourself a hand!")
  expect player.press("\r") == screen
}

// Random keys seldom win a level twice, so this types whole wins among undos and restarts, and
// several of them at once.
test "marks and Enter go by the best wins, as they do in a plain game" (seed: u64) {
  set_time_limit(120s)
  others: List<Text> = ["u", "uuu", "r", "ru", "s", "p", "\r"]
  var rng = random.new(seed), player = Player.new(1), game = PlainGame.new(0)
  for _ in 0..10 {
    var typed = ""
    for _ in 0..=rng.below(3) {
      way_back: Text = if game.at == winning_phrases.size { "p" } else { "n" }
      wins = winning_phrases.get(game.at).map(phrases => phrases.map(keys => "r{keys}"))
      choosable = wins.map(restarted => restarted + restarted + others) else [way_back]
      phrase = choosable[rng.below(choosable.size)]
      for key in phrase.chars { game.press(key, true) }
      typed.add(phrase)
    }

    screen = player.press(typed)
    level = game.levels[game.at]
    expect marks(screen) == game.marks() and player.app.level_index == game.at
    expect screen.contains("which is par")
      == (level.now.has_rung and level.moves().size == levels.all[game.at].par())
  }
}

test "the winning phrases do win, in par and over it" {
  index = each(0..winning_phrases.size)
  (which, mark) = each((0, "*"), (1, "+"))
  expect marks(screen_after(index + 1, "r{winning_phrases[index][which]}")).contains(mark)
}
