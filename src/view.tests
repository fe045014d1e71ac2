import random
import ./board { Move }
import ./model { Model }
import ./plain_game { PlainGame }
import ./plan
import ./player {
  Player, is_right_status, marks, screen_after, shows_board, shows_every_touch, slide_key,
  status_line, winning_keys,
}
import ./room { Direction }
import ./thinker { Thoughts }

with Thinker = Thoughts.new()

test "the first level is won as its lesson says" {
  var player = Player.new(1)
  expect player.look().contains("Ada  -- -- --  YOU")

  stroked = player.press("\x1b[C")
  expect stroked.contains("Leo tingles, and is yours. Ada goes limp.")
  expect stroked.contains("Ada  -- -- --  ") and stroked.contains("Leo  B3 B4 B5  YOU")
  expect player.press("h\x1b[B").contains("Ding! 2 moves, which is par. Press Enter to go on.")
}

test "touches appear one by one as a slide goes on" {
  var player = Player.new(1)
  player.session.send_keys("d")
  expect player.wait(100ms).contains("Ada  -- -- B1")
  expect player.wait(150ms).contains("Ada  -- B1 B2")
}

test "typing ahead gives the same screen as waiting for each slide" {
  var patient = Player.new(2)
  for key in ["d", "a", "f", "d"] { _ = patient.press(key) }
  expect patient.look() == screen_after(2, "dafd")
}

test "a tie is pointed out" {
  screen = screen_after(5, "d")
  expect screen.contains("Leo and Max feel just what you do")
  expect screen.contains("Leo  B3 B4 B5  tie") and screen.contains("Max  B3 B4 B5  tie")
}

test "a slide that passes ownership away and back says so" {
  screen = screen_after(1, "hwdbdhsawdaswbda" + each("", "wu", "ru"))
  expect screen.contains("Moves 12 ")
  expect screen.contains("Ada  B3 B2 B1  YOU") and screen.contains("Leo  -- -- --")
  expect status_line(screen) == "You pass from Ada to Leo to Ada."
}

test "a slide names a hand that was mine only on the way" {
  screen = screen_after(11, "wdsawasahdfdwdsdwhafasd")
  expect screen.contains("Moves 19 ")
  expect status_line(screen) == "You pass from Leo to Max to Ada."
}

test "undo and restart bring back the first screen" {
  expect screen_after(1, each("du", "d\x7f", "dhauu", "dhar", "u")) == screen_after(1, "")
}

test "one U takes back a restart, however often R was pressed" {
  expect screen_after(1, "dharrr") == screen_after(1, "")
  expect screen_after(1, "dharrrcc").contains("Clue: slide the brush right.")

  back = screen_after(1, "dharrru")
  expect back == screen_after(1, "dha")
  expect back.contains("Moves 2 ") and back.contains("> H  your hand")
  expect back.contains("Leo  B3 B4 B5  YOU")
  expect screen_after(1, each("dharrruuu", "dharrruuuu")) == screen_after(1, "")
}

test "undo goes on back through earlier restarts" {
  var player = Player.new(1)
  _ = player.press("drsr")
  for earlier in ["s", "", "d", ""] { expect player.press("u") == screen_after(1, earlier) }
}

test "undoing a restart brings back the piece that was held when R was pressed" {
  expect screen_after(1, "dhr" + each("u", "bu", "hru", "suu")) == screen_after(1, "dh")
  expect screen_after(1, "hr") == screen_after(1, "")
}

test "each level keeps its own restarts" {
  expect screen_after(1, "drnu") == screen_after(2, "")
  expect screen_after(1, "drndrpu") == screen_after(1, "d")
}

test "Caps Lock makes no difference" { expect screen_after(1, "DHS") == screen_after(1, "dhs") }

test "every level fits on the screen, with all of its lesson" {
  index = each(0..levels.all.size)
  screen = screen_after(index + 1, "")
  picture = scene.picture(levels.all[index].start(), :tool(0))
  expect picture.text().lines().all(line => screen.contains(line))
  expect screen.words().list().join(" ").contains(levels.all[index].lesson)
  expect not screen.contains("…")
}

test "a level waits as it was left, and the levels form a ring" {
  expect screen_after(1, "dn").contains("2. Mirror image")
  expect screen_after(1, "p").contains("12. Many hands")
  expect screen_after(1, each("dnp", "dpn")) == screen_after(1, "d")
}

pub fn shows_rules(screen: Str) -> Bool { rules.lines().all(line => screen.contains(line)) }

test "a key closes the rules, and does nothing else" {
  expect shows_rules(screen_after(1, "?"))
  expect screen_after(1, each("?d", "??", "?x")) == screen_after(1, "")
}

test "the rules say what the three marks mean, and still fit" {
  screen = screen_after(1, "?")
  expect screen.contains("Marks: * won in par, + over par, c with a clue.")
  expect screen.contains("Press a key to go back.") and not screen.contains("…")
}

// Shift-Right, Ctrl-X and Shift-Tab.
test "a key with a modifier closes the rules too, and makes no move" {
  key = each("\x1b[1;2C", "\x18", "\x1b[Z")
  expect screen_after(1, "?{key}") == screen_after(1, "")
  expect screen_after(1, key) == screen_after(1, "")
}

test "all four hands' touches fit in a window of 20 by 5" {
  var player = Player.new(12)
  _ = player.press(winning_keys(levels.all[11]).first_bytes(each(0, 10, 20, 30)))
  player.session.resize((20, 5))
  expect shows_every_touch(player.look(), player.app.attempt().board)
}

test "every hand's touches are in view at every moment of every solution" {
  index = each(0..levels.all.size)
  var player = Player.new(index + 1)
  for key in winning_keys(levels.all[index]).chars {
    player.session.send_keys("{key}")
    loop {
      screen = player.wait(25ms)
      expect shows_every_touch(screen, player.app.attempt().board)
      expect screen.count("YOU") == 2  // once on the board, and once by the touches
      expect shows_board(screen, player.app.attempt())
      if player.app.attempt().sliding is none { break }
    }
  }
}

test "every hand's touches are in view after any keys, in any window" (
  index: u8,
  choices: List<u8>,
) {
  set_time_limit(120s)
  choosable = "wasdwasd\t\thbfiurnp\rc?x".char_list()
  sizes = [(80, 24), (80, 24), (80, 24), (200, 60), (79, 24), (40, 10), (20, 5)]
  var player = Player.new(index % levels.all.size + 1)
  for choice in choices {
    player.session.resize(sizes[choice % sizes.size])
    player.session.send_keys("{choosable[choice % choosable.size]}")
    screen = player.wait(50ms)
    expect shows_every_touch(screen, player.app.attempt().board)
  }
}

// A brush in a lane between the fingertips of four hands, which remember much the same things. In
// the real levels, random play almost never passes ownership twice in one slide.
fn lane_of_hands(edit rng: random.Rng) -> Board {
  var letters = ["a", "b", "c", "d"]
  rng.shuffle(edit letters)
  var palms = List<Text>(), fingers = List<Text>()
  for letter in letters {
    gap = rng.below(5)
    (left, right) = (".".repeat(1 + gap), ".".repeat(5 - gap))
    palms.push(left + letter.repeat(5) + right)
    fingers.push(left + ["12345", "54321"][rng.below(2)] + right)
  }

  (upper, lower) = (palms[0] + palms[1], palms[2] + palms[3])
  lane = "B" + ".".repeat(upper.size - 1)
  rows = [upper, upper, fingers[0] + fingers[1], lane, fingers[2] + fingers[3], lower, lower]
  memories = ["B1 B2 B3", "B3 B2 B1", "B3 B4 B5", "B5 B4 B3", "B2 B3 B4", "B4 B3 B2"]
  plan.read(rows.join("\n"), List.filled_by(4, _ => memories[rng.below(memories.size)]))
}

const sweeps: List<Direction> = [:right, :left, :right, :left, :right, :left]

test "the status line names each owner so far, at every cell and after every undo" (seed: u64) {
  set_time_limit(120s)
  var rng = random.new(seed), player = Player.new(1)
  player.app.attempt() = Attempt.new(lane_of_hands(edit rng))
  var lines = List<Text>()
  for direction in sweeps {
    lines.push(status_line(player.look()))
    var model = Model.of(player.app.attempt().board)
    move = Move { piece: :tool(0), direction }
    owners = model.owner_at_each_cell(move)
    player.app.attempt().push(direction)
    for cell in 1..owners.size {
      _ = model.step(move)
      expect is_right_status(status(player.app).text, model, owners[..=cell])
      player.app.attempt().advance()
    }

    // The line fits on the screen, and pushing the brush at the wall leaves it there.
    expect is_right_status(status_line(player.press(slide_key(direction))), model, owners)
  }

  for line in reverse lines { expect player.status_after("u") == line }
}

test "slides along those lanes pass ownership many times, and back to where it was" {
  var rng = random.new(1), handovers = Set<Int>(), has_come_back = false
  for _ in 0..100 {
    var model = Model.of(lane_of_hands(edit rng))
    for direction in sweeps {
      move = Move { piece: :tool(0), direction }
      var owners = model.owner_at_each_cell(move)
      owners.dedup()
      handovers.add(owners.size - 1)
      if owners[1..].last() == owners[0] { has_come_back = true }
      model.slide(move)
    }
  }

  expect (every count in 0..=4 { handovers.has(count) }) and has_come_back
}

// Each run starts along a solution. Keys come before, during and after slides.
test "any keys, at any speed, do just what they do in a plain game" (seed: u64) {
  set_time_limit(120s)
  var rng = random.new(seed)
  index = rng.below(levels.all.size)
  solution = winning_keys(levels.all[index]).char_list()
  choosable = "wasdwasdwasd\t\thhbfiuuuuurrnp\rc?x".char_list()
  known = solution[..min(rng.below(2 * solution.size), solution.size)]
  typed = known + List.filled_by(25, _ => choosable[rng.below(choosable.size)])

  var player = Player.new(index + 1)
  var game = PlainGame.new(index)
  for at, key in typed {
    has_room = at < known.size or rng.below(10) > 0
    player.session.resize(if has_room { (80, 24) } else { (40, 10) })
    player.session.send_keys("{key}")
    game.press(key, has_room)
    screen = player.wait(25ms * rng.below(3))

    var settled = copy player.app.attempt()
    settled.finish_slide()
    level = game.levels[game.at]
    expect player.app.level_index == game.at and settled.selected == level.held
    expect Model.of(settled.board) == level.now
    expect settled.turns.map(turn => (Model.of(turn.before), turn.move.piece))
      == level.moves().map(step => (step.before, step.held))
    expect shows_every_touch(screen, player.app.attempt().board)
    if not has_room { continue }
    expect screen.contains("Moves {level.moves().size} ")
    expect screen.contains("Press a key to go back") == game.shows_rules
    expect game.shows_rules or shows_board(screen, player.app.attempt())
    if player.app.attempt().sliding is not none { continue }
    expect marks(screen) == game.marks()
    if player.app.notice is not some(:clue(_)) {
      expect is_right_status(status_line(screen), level.now, level.last_owners())
    }
  }
}
