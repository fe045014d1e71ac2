// The terms of the search's claims, and the reasons why they hold. None of this is built into the
// game.
part of search

spec fn is_move_on(board: Board, move: Move) -> Bool {
  if move.piece is :tool(at) { at < board.tools.size } else { true }
}

// Whether the bell can be rung in this many moves or fewer.
pub spec fn wins_within(board: Board, moves: Int) -> Bool {
  decreases moves

  if board.has_rung { return true }
  moves > 0 and any move: Move {
    is_move_on(board, move)
      and after_slide(board, move) returns _
      and if after_slide(board, move) returns after { wins_within(after, moves - 1) }
  }
}

// After this move, the bell can be rung in `moves` more.
spec fn leaves_within(board: Board, move: Move, moves: Int) -> Bool {
  is_move_on(board, move)
    and after_slide(board, move) returns _
    and if after_slide(board, move) returns after { wins_within(after, moves) }
}

// The bell can be rung in `count` moves and no fewer, and `move` begins such a way.
pub spec fn is_first_of_fewest(board: Board, move: Move, count: Int) -> Bool {
  wins_within(board, count)
    and not wins_within(board, count - 1)
    and leaves_within(board, move, count - 1)
}

// So that move brings the fewest moves down by exactly one.
pub proof fn counts_down(board: Board, move: Move, count: Size) {
  require is_first_of_fewest(board, move, count), count >= 2
  claim wins_within(after_slide(board, move), count - 1)
  claim not wins_within(after_slide(board, move), count - 2)
}

pub spec fn is_lost(board: Board) -> Bool {
  every moves: Int { not wins_within(board, moves) }
}

spec fn position_wins_within(position: Position, room: Room, moves: Int) -> Bool {
  any board: Board {
    stands_for(position, board) and board.room.value == room and wins_within(board, moves)
  }
}

spec fn any_wins_within(positions: [Position], room: Room, moves: Int) -> Bool {
  any position in positions { position_wins_within(position, room, moves) }
}

// The move doesn't ring the bell, and leads to one of `found`.
spec fn is_covered(board: Board, move: Move, found: [Position]) -> Bool {
  if after_slide(board, move) returns after {
    any position in found { stands_for(position, after) }
  }
}

// However near this position is to the bell, one of `found` is a move nearer.
spec fn has_been_tried(position: Position, found: [Position], room: Room) -> Bool {
  every moves: Int {
    if position_wins_within(position, room, moves) {
      moves > 0 and any_wins_within(found, room, moves - 1)
    }
  }
}

spec fn have_been_tried(found: [Position], count: Int, room: Room) -> Bool {
  every at, position in found {
    if at < count { has_been_tried(position, found, room) }
  }
}

// Once all have been tried, there can't be one that's nearest to the bell.
proof fn none_wins_within(found: [Position], room: Room, moves: Int) {
  require have_been_tried(found, found.size, room)
  claim not any_wins_within(found, room, moves)
  decreases moves

  if moves > 0 { none_wins_within(found, room, moves - 1) }
}
