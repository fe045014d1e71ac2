// When a try is helped, what a win in it earns, and the line that says so.
import random
import ./levels
import ./plain_game { PlainGame }
import ./player {
  Player, marks, rest_of_line, says_helped, screen_after, slide_key, status_line, status_row,
  winning_phrases, work_out_clue,
}
import ./room { Direction }
import ./thinker { Thinker, Thoughts }
import ./view { shows_rules }

with Thinker = Thoughts.new()

const own_win = "Ding! 2 moves, which is par. Press Enter to go on."
const helped_win = "Ding! 2 moves, with a clue. Press Enter to go on."

test "a win in a helped try earns a c, however few its moves" {
  var player = Player.new(1)
  player.app.progress().note_help()
  (typed, moves) = each(("dhs", 2), ("dhws", 3))
  screen = player.press(typed)
  expect status_line(screen) == "Ding! {moves} moves, with a clue. Press Enter to go on."
  expect marks(screen) == "c···········"
}

test "a helped win in par neither raises a mark nor lowers one" {
  (runs, mark) = each(("dhws r cc dhs", "+"), ("cc dhs r dhws", "+"), ("dhs uu cc dhs", "*"))
  expect marks(screen_after(1, runs)) == "{mark}···········"
}

test "a c lets Enter go on, and is replaced by a win of my own" {
  var player = Player.new(1)
  expect player.status_after("c c") == "Clue: slide the brush right."
  expect player.status_after("dhs") == helped_win and marks(player.look()) == "c···········"
  expect player.press("\r").contains("2. Mirror image")
  expect player.status_after("prdhs") == own_win and marks(player.look()) == "*···········"
}

test "nudges are free" {
  screen = screen_after(1, "c d c h c s")
  expect status_line(screen) == own_win and marks(screen) == "*···········"
}

test "a clue that says to undo is free" {
  var player = Player.new(1)
  expect player.status_after("shwad c c")
    == "Clue: there's no way to the bell from here. Undo 3 moves."
  expect marks(player.press("uuuudhs")) == "*···········"
}

test "a clue that can't tell is free" {
  var player = Player.new(1)
  _ = player.type_ahead("sdcc")
  Thinker.settle(work_out_clue(limit: 1))
  expect status_line(player.look()).starts_with("Clue: I can't tell")
  expect player.status_after("uudhs") == own_win
}

test "a move is free if I end the thinking before it appears" {
  screen = screen_after(12, "hwiw" + "cch" + "uubdwidwadhdiahdwbaha")
  expect status_line(screen) == "Ding! 12 moves, which is par. Press Enter to go on."
  expect marks(screen) == "···········*"
}

test "a move is free if it's ready, but a key comes before it's drawn" {
  expect status_line(screen_after(1, "c cdhs")) == own_win

  var player = Player.new(1)
  _ = player.type_ahead("cc")
  Thinker.settle(work_out_clue())
  expect player.status_after("dhs") == own_win
}

test "a move that's ready in a small window counts only if the window grows to show it" {
  var player = Player.new(1)
  _ = player.type_ahead("cc")
  player.session.resize((79, 24))
  _ = player.press("")
  is_cleared = each(false, true)
  if is_cleared { _ = player.press("x") }
  player.session.resize((80, 24))
  expect player.look().contains("Clue: slide") == not is_cleared
  expect player.status_after("dhs") == if is_cleared { own_win } else { helped_win }
}

test "a move that was shown still counts once the window has shrunk" {
  var player = Player.new(1)
  _ = player.press("cc")
  player.session.resize((79, 24))
  _ = player.press("x")
  player.session.resize((80, 24))
  expect player.status_after("dhs") == helped_win
}

test "a try stays helped when its moves are undone" {
  var player = Player.new(1)
  expect player.status_after("d c c") == "Clue: slide your hand down."
  expect player.status_after("udhws") == "Ding! 3 moves, with a clue. Press Enter to go on."
  expect marks(player.look()) == "c···········"
}

test "R begins a fresh try, even at Moves 0" {
  screen = screen_after(1, "c c rdhws")
  expect status_line(screen) == "Ding! 3 moves. Press Enter to go on."
  expect marks(screen) == "+···········"
}

test "undoing a restart goes back to the earlier try, helped or not" {
  expect status_line(screen_after(1, "d cc " + each("ru", "rru", "rsuu") + "hs")) == helped_win
  expect status_line(screen_after(1, "dr cc uhs")) == own_win
  expect status_line(screen_after(1, "cc dhs rdhs uuu")) == helped_win
  expect status_line(screen_after(1, "dhsr cc dhs uuu")) == own_win
}

test "each level has a try of its own, which waits for it" {
  var player = Player.new(2)
  expect player.status_after("c c") == "Clue: slide feather 1 right."
  expect player.status_after("pdhs") == own_win
  expect player.status_after("nda\tdhwd") == "Ding! 5 moves, with a clue. Press Enter to go on."
  expect marks(player.look()) == "*c··········"
}

fn line_under_status(screen: Str) -> Text { screen.lines()[status_row + 1].trim() }

fn Player.says_helped_after(edit self, runs: Str) -> Bool {
  line = line_under_status(@press(runs))
  expect line == says_helped or line == ""
  line == says_helped
}

test "the helped line comes back when I undo my way into a helped try" {
  var player = Player.new(1)
  expect not player.says_helped_after("d c")
  expect player.says_helped_after("c")
  expect status_line(player.look()) == "Clue: slide your hand down."
  expect not player.says_helped_after("n") and player.says_helped_after("p")
  expect not player.says_helped_after("r") and not player.says_helped_after("d u")
  expect player.says_helped_after("u") and player.look().contains("Moves 1 ")
  expect player.says_helped_after("h s") and marks(player.look()) == "c···········"
}

test "the helped line goes when I undo my way out of a helped try" {
  var player = Player.new(1)
  expect player.says_helped_after("d r d c c") and player.says_helped_after("u")
  expect not player.says_helped_after("u") and player.look().contains("Moves 1 ")
  expect not player.says_helped_after("h s") and marks(player.look()) == "*···········"
}

test "R at Moves 0 takes the helped line away, and U doesn't bring it back" {
  var player = Player.new(1)
  expect player.says_helped_after("c c")
  expect not player.says_helped_after("r") and not player.says_helped_after("u")
  expect marks(player.press("d h s")) == "*···········"
}

test "the helped line comes in the same frame as the clue's move" {
  var player = Player.new(1)
  expect line_under_status(player.type_ahead("cc")) == ""
  Thinker.settle(work_out_clue())
  screen = player.look()
  expect screen.contains("Clue: slide") and line_under_status(screen) == says_helped
}

test "the helped line shifts nothing, and a small window leaves it out" {
  var player = Player.new(each(1..=levels.all.size))
  before = player.press(each("", "?", "dswaq")).lines().map(line => copy line)
  player.app.progress().note_help()
  screen = player.look()
  expect line_under_status(screen) == says_helped and before[status_row + 1].is_blank()
  expect every at, line in screen.lines() { at == status_row + 1 or line == before[at] }

  player.session.resize((80, 23))
  expect not player.look().contains("helped")
}

// Holds the piece that a clue names, as the legend shows it, and slides it the way that it says.
fn Player.follow(edit self, clue: Str) -> Text {
  move = clue.strip_prefix("Clue: slide ") else panic("{clue} isn't a move")
  (piece, some(way)) = move.trim_suffix(".").cut_last(' ') else panic("{clue} has no direction")
  direction = Direction.from_name(way) else panic("{way} isn't a direction")
  var screen = @press("h")
  while not rest_of_line(screen, "> ").ends_with(piece) { screen = @press("\t") }
  @press(slide_key(direction))
}

test "following the clues through the whole game earns twelve c's" {
  set_time_limit(120s)
  var player = Player.new(1)
  for level in levels.all {
    for _ in 0..level.par() { _ = player.follow(player.status_after("cc")) }
    _ = player.press("\r")
  }

  expect status_line(player.look())
    == "Ding! 12 moves, with a clue. Every bell has rung. Give yourself a hand!"
  expect marks(player.look()) == "cccccccccccc"
  expect shows_rules(player.press("?"))
}

// Plays at random among clues, wins, undos and restarts, and checks each screen against a plain
// game. A clue may be left unanswered, or be answered in a small window. Returns the marks.
fn check_play_with_clues(seed: u64) -> Text {
  others: List<Text> = ["c", "c", "cc", "cc", "cc", "u", "uuu", "uuuuuuu", "r", "r", "d", "?"]
  var rng = random.new(seed), player = Player.new(1), game = PlainGame.new(0)
  for _ in 0..20 {
    other_level: Text = if game.at == 0 { "n" } else { "p" }
    hold_first_tool = ["b", "h\t"][game.at]
    wins = winning_phrases[game.at].map(keys => "{hold_first_tool}{keys}")
    choosable = wins + wins + others + [other_level]
    typed = choosable[rng.below(choosable.size)]
    for key in typed.chars { game.press(key, true) }
    game.see(player.type_ahead(typed))
    match rng.below(6) {
      0 => {}
      1 => {
        player.session.resize((79, 24))
        game.see(player.press(""))
        if rng.below(2) == 0 {
          game.press('x', false)
          game.see(player.press("x"))
        }

        player.session.resize((80, 24))
      }
      else => game.see(player.press(""))
    }

    screen = player.look()
    game.see(screen)
    level = game.levels[game.at]
    is_in_par = level.moves().size == levels.all[game.at].par()
    expect player.look() == screen and player.app.current_try().is_helped == level.is_helped()
    expect marks(screen) == game.marks()
    expect status_line(screen).contains("with a clue") == (level.now.has_rung and level.is_helped())
    expect screen.contains("which is par")
      == (level.now.has_rung and is_in_par and not level.is_helped())
  }

  game.marks()
}

test "a win is helped just if its try was shown a move, as in a plain game" (seed: u64) {
  set_time_limit(120s)
  _ = check_play_with_clues(seed)
}

test "the random play with clues earns each of the marks" {
  set_time_limit(120s)
  earned = List.filled_by(20, seed => check_play_with_clues(u64(seed))).join("")
  expect ["c", "+", "*"].all(mark => earned.contains(mark))
}
