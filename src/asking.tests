// What C puts on the status line, and what the keys do while a clue is being thought about.
// clue.tests checks the clues themselves, and help.tests what they cost the player.
import ./player { Player, screen_after, shows_every_touch, status_line, status_row, work_out_clue }
import ./thinker { Thinker, Thoughts }

with Thinker = Thoughts.new()

const first_nudge = "Clue: 2 moves to the bell, and Leo is your next hand. C again for a move."

test "a clue names the next move, or the way back, until the next key" {
  expect screen_after(1, "cc").contains("Clue: slide the brush right.")
  expect screen_after(1, "dcc").contains("Clue: slide your hand down.")
  expect screen_after(2, "dacc").contains("Clue: slide feather 2 right.")
  expect screen_after(1, "shwadc").contains("Undo 3 moves.")
  expect not screen_after(1, each("cd", "dhsc")).contains("Clue:")
}

test "a clue gives a nudge and then a move, from the position on the board" {
  var player = Player.new(1)
  expect player.status_after("c") == first_nudge
  expect player.status_after("c") == "Clue: slide the brush right."
  expect player.status_after("c") == "Clue: slide the brush right."
  expect player.status_after("dhwc")
    == "Clue: 1 move to the bell, with no change of hands. C again for a move."
  expect player.status_after("c") == "Clue: slide your hand down."
  expect player.status_after("s") == "Ding! 3 moves, with a clue. Press Enter to go on."
  expect player.status_after("c") == "Ding! 3 moves, with a clue. Press Enter to go on."
}

test "a clue breaks ties by piece, and then by direction" {
  expect status_line(screen_after(1, "dhadcc")) == "Clue: slide your hand down."
  expect status_line(screen_after(2, "cc")) == "Clue: slide feather 1 right."
}

test "a clue says when there's no way, and how far back one is" {
  no_way = "Clue: there's no way to the bell from here. Undo 3 moves."
  var player = Player.new(1)
  expect player.status_after("shwadc") == no_way
  expect player.status_after("c") == no_way
  expect player.status_after("rc") == first_nudge
  expect player.status_after("uc") == no_way
  expect player.status_after("uuuc")
    == "Clue: 5 moves to the bell, and Leo is your next hand. C again for a move."
  expect player.status_after("c") == "Clue: slide the brush up."
}

test "a clue never counts the moves before a restart" {
  expect screen_after(1, "drsc") == screen_after(1, "sc")
}

test "a clue takes the line from a tie, and begins again after any other key" {
  nudge = "Clue: 4 moves to the bell, and Max is your next hand. C again for a move."
  var player = Player.new(5)
  expect player.status_after("dc") == nudge
  expect player.status_after("c") == "Clue: slide the feather up."
  expect player.look().contains("> B≡ the brush")
  expect player.status_after("h").starts_with("Leo and Max feel just what you do")
  expect player.status_after("c") == nudge
}

test "every C says so if a clue can't tell" {
  var player = Player.new(1)
  _ = player.type_ahead("sdc")
  Thinker.settle(work_out_clue(limit: 1))
  for typed in ["", "c", "c"] {
    expect player.status_after(typed)
      == "Clue: I can't tell if there's a way from here. Undo at most 2 moves."
  }
}

// There's a way 3 moves back, and the level's known solution is 4 back. The limit is just enough
// to settle that there's no way from here.
test "a clue that gives up on the fewest undos says at most" {
  var player = Player.new(1)
  _ = player.type_ahead("shwadc")
  Thinker.settle(work_out_clue(limit: 12_000))
  expect status_line(player.look())
    == "Clue: there's no way to the bell from here. Undo at most 4 moves."
}

test "while a clue is thought about, only the status line changes, even through a resize" {
  var player = Player.new(1)
  before = player.press("s").lines().map(line => copy line)
  thinking = player.type_ahead("c")
  expect status_line(thinking) == "Thinking…"
  expect every at, line in thinking.lines() { at == status_row or line == before[at] }

  player.session.resize(each((100, 30), (20, 5)))
  expect shows_every_touch(player.look(), player.app.board())
  player.session.resize((80, 24))
  expect player.look() == thinking
  expect player.status_after("").ends_with("C again for a move.")
}

test "a C during the thinking is the second press, and doesn't start it again" {
  var player = Player.new(1)
  _ = player.type_ahead("c")
  clue = work_out_clue()
  expect status_line(player.type_ahead("c")) == "Thinking…"
  Thinker.settle(clue)
  expect status_line(player.look()) == "Clue: slide the brush right."
}

test "a key other than C ends the thinking and does its job, and that clue never turns up" {
  typed = each("n", "d", "u", "x", "?", "\x18", "nc", "dc", "hc")
  expected = screen_after(1, "s{typed}")
  var player = Player.new(1)
  _ = player.type_ahead("sc")
  abandoned = work_out_clue()
  screen = player.type_ahead(typed)
  expect not Thinker.is_thinking()
  Thinker.settle(abandoned)
  expect player.look() == screen
  expect player.press("") == expected
}

test "C thinks about nothing after the bell, on the rules page or in a small window" {
  var player = Player.new(1)
  (typed, size) = each(("dhsc", (80, 24)), ("?c", (80, 24)), ("c", (79, 24)))
  player.session.resize(size)
  _ = player.type_ahead(typed)
  expect Thinker.take_question() is none and player.app.notice is none
}

test "asking for a clue changes nothing in the game, except that its move makes the try helped" {
  var player = Player.new(1)
  _ = player.press(each("", "dhsrd", "drshwad"))
  var expected = copy player.app
  if player.status_after(each("c", "cc")).starts_with("Clue: slide") {
    expected.progress().note_help()
  }

  _ = player.press("x")
  expect player.app == expected
}
