import ./levels
import ./plan

fn first_level() -> Attempt { Attempt.new(levels.all[0].start()) }

// Pushes the piece that's held, and finishes its slide.
pub fn play(edit attempt: Attempt, direction: Direction) {
  attempt.push(direction)
  attempt.finish_slide()
}

test "a slide is played a cell at a time, and counts as one move" {
  var attempt = first_level()
  attempt.push(:right)
  expect attempt.board.tools[0].cell.x == 2 and not attempt.has_just_felt
  attempt.advance()
  attempt.advance()
  expect attempt.board.tools[0].cell.x == 4 and attempt.has_just_felt
  attempt.finish_slide()
  expect attempt.board.tools[0].cell.x == 21 and attempt.turns.size == 1
}

test "pushing against a wall isn't a move" {
  var attempt = first_level()
  attempt.push(:left)
  expect attempt == first_level()
}

test "pieces are picked in turn, or by kind" {
  var attempt = Attempt.new(plan.read("12345BFB\naaaaa...\naaaaa...", [""]))
  for expected in [Piece.tool(1), :tool(2), :hand, :tool(0)] {
    attempt.select_next()
    expect attempt.selected == expected
  }

  for (kind, at) in [(Kind.brush, 2), (:brush, 0), (:feather, 1), (:feather, 1), (:ice, 1)] {
    attempt.select_kind(kind)
    expect attempt.selected == :tool(at)
  }
}

test "undo gives the old hand back its life and its touches" {
  var attempt = first_level()
  play(edit attempt, :right)
  attempt.select_hand()
  expect attempt.board.body.living == 1
  attempt.undo()
  expect attempt == first_level()
}

test "any moves can be undone, back to the start" (level: u8, pushes: List<(Bool, Direction)>) {
  start = levels.all[level % levels.all.size].start()
  var attempt = Attempt.new(start)
  for (changes_piece, direction) in pushes {
    attempt.finish_slide()
    if changes_piece { attempt.select_next() }
    attempt.push(direction)
  }

  while not attempt.turns.is_empty() { attempt.undo() }
  expect attempt.board == start and attempt.sliding is none
}

test "a restart is undone exactly after a slide that ended on a touch" {
  var attempt = Attempt.new(levels.all[7].start())
  attempt.select_hand()
  for direction in [Direction.up, :right, :left] { play(edit attempt, direction) }

  expect attempt.heirs == [1]
  before = attempt
  attempt.restart()
  attempt.undo()
  expect attempt == before
}

// Wins the first level, by sliding the brush and then the new hand.
fn Attempt.win(edit self, hand_moves: [Direction]) {
  play(edit self, :right)
  @select_hand()
  for direction in hand_moves { play(edit self, direction) }
}

test "a win of my own beats a shorter one that was helped, whichever comes first" {
  var attempt = first_level()
  for is_helped in each([true, false], [false, true]) {
    attempt.restart()
    if is_helped { attempt.note_help() }
    attempt.win(if is_helped { [:down] } else { [:up, :down] })
    expect attempt.board.has_rung and attempt.best_win is not none
  }

  expect attempt.best_win == Win { is_helped: false, moves: 3 }
}

test "help outlasts an undone move, but not a restart, even with no moves" {
  var attempt = first_level()
  play(edit attempt, :right)
  attempt.note_help()
  attempt.undo()
  expect attempt.is_helped
  attempt.restart()
  expect attempt == first_level()
}

type Action = push(Direction) | select_next | restart

test "undo takes back every move and every restart, in order" (level: u8, actions: List<Action>) {
  var attempt = Attempt.new(levels.all[level % levels.all.size].start())
  var before_steps = List<Attempt>()
  for action in actions {
    before = attempt
    match action {
      :push(direction) => play(edit attempt, direction)
      :select_next => attempt.select_next()
      :restart => attempt.restart()
    }

    if attempt.turns.size != before.turns.size { before_steps.push(before) }
  }

  best_win = attempt.best_win
  for before in reverse before_steps {
    attempt.undo()
    expect attempt == Attempt { ..before, best_win }
  }

  at_start = attempt
  attempt.undo()
  expect attempt == at_start
}

test "undoing a restart brings back a try that's helped just if it was" {
  var attempt = first_level()
  play(edit attempt, :right)
  if each(false, true) { attempt.note_help() }
  before = attempt
  attempt.restart()
  if each(false, true) { attempt.note_help() }
  attempt.undo()
  expect attempt == before
}
