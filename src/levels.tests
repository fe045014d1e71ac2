import ./body { Memory }
import ./pieces { Hand, Tool }
import ./room { Cell }

test "every level's solution rings the bell" {
  level = all[each(0..all.size)]
  var board = level.start()
  for move in level.winning_moves() { board.slide(move) }
  expect board.has_rung
}

test "no level starts with a match" {
  expect all[each(0..all.size)].start().body.matching_hands().is_empty()
}

// A longer row wouldn't be drawn whole, and a hand with no memory would be read as floor.
test "every plan is a rectangle that fits, and has a memory for each of its hands" {
  level = all[each(0..all.size)]
  rows = level.plan.lines()
  expect rows.size <= 14 and rows.all(row => row.size == rows[0].size <= 27)
  expect level.plan.bytes.count(symbol => symbol is 'a'..='d') == 10 * level.memories.size
}

// Searches breadth first, and returns none if the bell can't be rung.
fn fewest_moves(start: Board) -> Int? {
  var seen = Set<(List<Hand>, List<Tool>, List<Memory>, Size)>()
  var frontier: List<Board> = [start], moves = 0
  pieces = [Piece.hand] + List.filled_by(start.tools.size, at => Piece.tool(at))
  while not frontier.is_empty() {
    moves += 1
    for board in replace(edit frontier, []) {
      for piece in pieces {
        for direction in Direction.all {
          var next = board
          next.slide(Move { piece, direction })
          if next.has_rung { return moves }
          if seen.add((next.hands, next.tools, next.body.memories, next.body.living)) {
            frontier.push(next)
          }
        }
      }
    }
  }

  none
}

test "no level can be won in fewer moves than its solution" {
  set_time_limit(120s)
  level = all[each(0..all.size)]
  expect fewest_moves(level.start()) == level.par()
}

// Returns the places that the first hand could get to if it could stop anywhere, and pass through
// other pieces. That's more than any real moves can do.
fn reach(board: Board, passes_gates: Bool) -> List<Hand> {
  var found: List<Hand> = [board.hands[0]], next = 0
  while next < found.size {
    for direction in Direction.all {
      moved = Hand { ..found[next], corner: found[next].corner.next(direction) }
      is_blocked = moved.covers_any(cell => match board.room.tile(cell) {
        :wall | :grille => true
        :gate => not passes_gates
        :floor | :plate | :bell => false
      })

      if not is_blocked { _ = found.push_unique(moved) }
    }

    next += 1
  }

  found
}

// Returns false only if the first hand can't ring the bell, however the other pieces are moved.
fn might_win_alone(board: Board) -> Bool {
  can_open_gates = board.gates_are_open()
    or reach(board, false).any(hand => hand.covers_any(cell => board.room.tile(cell) is :plate))

  // A hand rings the bell by being pushed at it, even if a wall beside the bell leaves it no room.
  reach(board, can_open_gates).any(hand => Direction.all.any(direction => {
    pushed = Hand { ..hand, corner: hand.corner.next(direction) }
    pushed.covers_any(cell => board.room.tile(cell) is :bell)
  }))
}

test "no level can be won without changing hands" {
  expect not might_win_alone(all[each(0..all.size)].start())
}

test "might_win_alone sees a bell in the open, in a wall, or past a gate that the hand can open" {
  board = plan.read(
    each(
      "12345...\naaaaa..!\naaaaa...",
      "12345..#\naaaaa..!\naaaaa..#",
      "12345.=.\naaaaao=!\naaaaa.=.",
    ),
    [""],
  )
  expect fewest_moves(board) == 1
  expect might_win_alone(board)
}
