import ./room { Direction }

fn play(edit attempt: Attempt, direction: Direction) {
  attempt.push(direction)
  attempt.finish_slide()
}

test "a clue keeps the moves that were right" {
  level = levels.all[0]
  var attempt = Attempt.new(level.start())
  play(edit attempt, :right)
  play(edit attempt, :up)
  expect find(level, attempt) == Clue { undos: 1, move: Move { piece: :hand, direction: :down } }
}

test "following the clues wins, after any moves" (index: u8, pushes: List<(Bool, Direction)>) {
  level = levels.all[index % levels.all.size]
  var attempt = Attempt.new(level.start())
  for (changes_piece, direction) in pushes {
    if changes_piece { attempt.select_next() }
    play(edit attempt, direction)
  }

  for _ in 0..level.par() {
    if attempt.board.has_rung { break }
    clue = find(level, attempt)
    for _ in 0..clue.undos { attempt.undo() }
    while attempt.selected != clue.move.piece { attempt.select_next() }
    play(edit attempt, clue.move.direction)
  }

  expect attempt.board.has_rung
}
