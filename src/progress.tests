import ./levels
import ./plan

fn first_level() -> Progress { Progress.new(levels.all[0].start()) }

// Pushes the piece that's held, and finishes its slide.
pub fn play(edit progress: Progress, direction: Direction) {
  progress.push(direction)
  progress.finish_slide()
}

test "a slide is played a cell at a time, and counts as one move" {
  var progress = first_level()
  progress.push(:right)
  expect progress.current.board.tools[0].cell.x == 2 and not progress.has_just_felt
  progress.advance()
  progress.advance()
  expect progress.current.board.tools[0].cell.x == 4 and progress.has_just_felt
  progress.finish_slide()
  expect progress.current.board.tools[0].cell.x == 21 and progress.current.turns.size == 1
}

test "pushing against a wall isn't a move" {
  var progress = first_level()
  progress.push(:left)
  expect progress == first_level()
}

test "pieces are picked in turn, or by kind" {
  var progress = Progress.new(plan.read("12345BFB\naaaaa...\naaaaa...", [""]))
  for expected in [Piece.tool(1), :tool(2), :hand, :tool(0)] {
    progress.select_next()
    expect progress.current.selected == expected
  }

  for (kind, at) in [(Kind.brush, 2), (:brush, 0), (:feather, 1), (:feather, 1), (:ice, 1)] {
    progress.select_kind(kind)
    expect progress.current.selected == :tool(at)
  }
}

test "undo gives the old hand back its life and its touches" {
  var progress = first_level()
  play(edit progress, :right)
  progress.select_hand()
  expect progress.current.board.body.living == 1
  progress.undo()
  expect progress == first_level()
}

test "any moves can be undone, back to the start" (level: u8, pushes: List<(Bool, Direction)>) {
  start = levels.all[level % levels.all.size].start()
  var progress = Progress.new(start)
  for (changes_piece, direction) in pushes {
    progress.finish_slide()
    if changes_piece { progress.select_next() }
    progress.push(direction)
  }

  while not progress.current.turns.is_empty() { progress.undo() }
  expect progress.current.board == start and progress.sliding is none
}

test "a restart is undone exactly after a slide that ended on a touch" {
  var progress = Progress.new(levels.all[7].start())
  progress.select_hand()
  for direction in [Direction.up, :right, :left] { play(edit progress, direction) }

  expect progress.current.heirs == [1]
  before = progress
  progress.restart()
  progress.undo()
  expect progress == before
}

// Wins the first level, by sliding the brush and then the new hand.
fn Progress.win(edit self, hand_moves: [Direction]) {
  play(edit self, :right)
  @select_hand()
  for direction in hand_moves { play(edit self, direction) }
}

test "a win of my own beats a shorter one that was helped, whichever comes first" {
  var progress = first_level()
  for is_helped in each([true, false], [false, true]) {
    progress.restart()
    if is_helped { progress.note_help() }
    progress.win(if is_helped { [:down] } else { [:up, :down] })
    expect progress.current.board.has_rung and progress.has_mark()
  }

  expect progress.best_win == Win { is_helped: false, moves: 3 }
}

test "help outlasts an undone move, but not a restart, even with no moves" {
  var progress = first_level()
  play(edit progress, :right)
  progress.note_help()
  progress.undo()
  expect progress.current.is_helped
  progress.restart()
  expect progress == first_level()
}

type Action = push(Direction) | select_next | restart

test "undo takes back every move and every restart, in order" (level: u8, actions: List<Action>) {
  var progress = Progress.new(levels.all[level % levels.all.size].start())
  var before_steps = List<Progress>()
  for action in actions {
    before = progress
    match action {
      :push(direction) => play(edit progress, direction)
      :select_next => progress.select_next()
      :restart => progress.restart()
    }

    if progress.current.turns.size != before.current.turns.size { before_steps.push(before) }
  }

  best_win = progress.best_win
  for before in reverse before_steps {
    progress.undo()
    expect progress == Progress { ..before, best_win }
  }

  at_start = progress
  progress.undo()
  expect progress == at_start
}

test "undoing a restart brings back a try that's helped just if it was" {
  var progress = first_level()
  play(edit progress, :right)
  if each(false, true) { progress.note_help() }
  before = progress
  progress.restart()
  if each(false, true) { progress.note_help() }
  progress.undo()
  expect progress == before
}
