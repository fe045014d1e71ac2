// What the status line says of ties and handovers. Its other news is tested with its subject, in
// asking.tests, help.tests, marks.tests and quitting.tests.
import random
import ./board { Board, Move }
import ./model { Model }
import ./plan
import ./player { Player, is_right_status, screen_after, slide_key, status_line }
import ./progress { Progress }
import ./room { Direction }
import ./thinker { Thoughts }

with Thinker = Thoughts.new()

test "a tie is pointed out" {
  screen = screen_after(5, "d")
  expect screen.contains("Leo and Max feel just what you do")
  expect screen.contains("Leo  B3 B4 B5  tie") and screen.contains("Max  B3 B4 B5  tie")
}

test "a slide that passes ownership away and back says so" {
  screen = screen_after(1, "hwdbdhsawdaswbda" + each("", "wu", "ru"))
  expect screen.contains("Moves 12 ")
  expect screen.contains("Ada  B3 B2 B1  YOU") and screen.contains("Leo  -- -- --")
  expect status_line(screen) == "You pass from Ada to Leo to Ada."
}

test "a slide names a hand that was mine only on the way" {
  screen = screen_after(11, "wdsawasahdfdwdsdwhafasd")
  expect screen.contains("Moves 19 ")
  expect status_line(screen) == "You pass from Leo to Max to Ada."
}

// A brush in a lane between the fingertips of four hands, which remember much the same things. In
// the real levels, random play almost never passes ownership twice in one slide.
fn lane_of_hands(edit rng: random.Rng) -> Board {
  var letters = ["a", "b", "c", "d"]
  rng.shuffle(edit letters)
  var palms = List<Text>(), fingers = List<Text>()
  for letter in letters {
    gap = rng.below(5)
    (left, right) = (".".repeat(1 + gap), ".".repeat(5 - gap))
    palms.push(left + letter.repeat(5) + right)
    fingers.push(left + ["12345", "54321"][rng.below(2)] + right)
  }

  (upper, lower) = (palms[0] + palms[1], palms[2] + palms[3])
  lane = "B" + ".".repeat(upper.size - 1)
  rows = [upper, upper, fingers[0] + fingers[1], lane, fingers[2] + fingers[3], lower, lower]
  memories = ["B1 B2 B3", "B3 B2 B1", "B3 B4 B5", "B5 B4 B3", "B2 B3 B4", "B4 B3 B2"]
  plan.read(rows.join("\n"), List.filled_by(4, _ => memories[rng.below(memories.size)]))
}

const sweeps: List<Direction> = [:right, :left, :right, :left, :right, :left]

test "the status line names each owner so far, at every cell and after every undo" (seed: u64) {
  set_time_limit(120s)
  var rng = random.new(seed), player = Player.new(1)
  player.app.progress() = Progress.new(lane_of_hands(edit rng))
  var lines = List<Text>()
  for direction in sweeps {
    lines.push(status_line(player.look()))
    var model = Model.of(player.app.board())
    move = Move { piece: :tool(0), direction }
    owners = model.owner_at_each_cell(move)
    player.app.progress().push(direction)
    for cell in 1..owners.size {
      _ = model.step(move)
      expect is_right_status(line(player.app).text, model, owners[..=cell])
      player.app.progress().advance()
    }

    // The line fits on the screen, and pushing the brush at the wall leaves it there.
    expect is_right_status(status_line(player.press(slide_key(direction))), model, owners)
  }

  for earlier in reverse lines { expect player.status_after("u") == earlier }
}

test "slides along the random lanes pass ownership many times, and back to where it was" {
  var rng = random.new(1), handovers = Set<Int>(), has_come_back = false
  for _ in 0..100 {
    var model = Model.of(lane_of_hands(edit rng))
    for direction in sweeps {
      move = Move { piece: :tool(0), direction }
      var owners = model.owner_at_each_cell(move)
      owners.dedup()
      handovers.add(owners.size - 1)
      if owners[1..].last() == owners[0] { has_come_back = true }
      model.slide(move)
    }
  }

  expect (every count in 0..=4 { handovers.has(count) }) and has_come_back
}
