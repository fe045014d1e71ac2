import ./levels
import ./plan

fn first_level() -> Attempt { Attempt.new(levels.all[0].start()) }

test "a slide is played a cell at a time, and counts as one move" {
  var attempt = first_level()
  attempt.push(:right)
  expect attempt.board.tools[0].cell.x == 2 and not attempt.has_just_felt
  attempt.advance()
  attempt.advance()
  expect attempt.board.tools[0].cell.x == 4 and attempt.has_just_felt
  attempt.finish_slide()
  expect attempt.board.tools[0].cell.x == 21 and attempt.turns.size == 1
}

test "pushing against a wall isn't a move" {
  var attempt = first_level()
  attempt.push(:left)
  expect attempt == first_level()
}

test "pieces are picked in turn, or by kind" {
  var attempt = Attempt.new(plan.read("12345BFB\naaaaa...\naaaaa...", [""]))
  for expected in [Piece.tool(1), :tool(2), :hand, :tool(0)] {
    attempt.select_next()
    expect attempt.selected == expected
  }

  for (kind, at) in [(Kind.brush, 2), (:brush, 0), (:feather, 1), (:feather, 1), (:ice, 1)] {
    attempt.select_kind(kind)
    expect attempt.selected == :tool(at)
  }
}

test "undo gives the old hand back its life and its touches" {
  var attempt = first_level()
  attempt.push(:right)
  attempt.finish_slide()
  attempt.select_hand()
  expect attempt.board.body.living == 1
  attempt.undo()
  expect attempt == first_level()
}

test "any moves can be undone, back to the start" (level: u8, pushes: List<(Bool, Direction)>) {
  start = levels.all[level % levels.all.size].start()
  var attempt = Attempt.new(start)
  for (changes_piece, direction) in pushes {
    attempt.finish_slide()
    if changes_piece { attempt.select_next() }
    attempt.push(direction)
  }

  while not attempt.turns.is_empty() { attempt.undo() }
  expect attempt.board == start and attempt.sliding is none
}

test "a restart is undone exactly after a slide that ended on a touch" {
  var attempt = Attempt.new(levels.all[7].start())
  attempt.select_hand()
  for direction in [Direction.up, :right, :left] {
    attempt.push(direction)
    attempt.finish_slide()
  }

  expect attempt.heirs == [1]
  before = attempt
  attempt.restart()
  attempt.undo()
  expect attempt == before
}

type Action = push(Direction) | select_next | restart

test "undo takes back every move and every restart, in order" (level: u8, actions: List<Action>) {
  var attempt = Attempt.new(levels.all[level % levels.all.size].start())
  var before_steps = List<Attempt>()
  for action in actions {
    before = attempt
    match action {
      :push(direction) => attempt.push(direction)
      :select_next => attempt.select_next()
      :restart => attempt.restart()
    }

    attempt.finish_slide()
    if attempt.turns.size != before.turns.size { before_steps.push(before) }
  }

  best_win = attempt.best_win
  for before in reverse before_steps {
    attempt.undo()
    expect attempt == Attempt { ..before, best_win }
  }

  at_start = attempt
  attempt.undo()
  expect attempt == at_start
}
