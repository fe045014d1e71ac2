// The rules of the board, in the terms that its claims use. None of this is built into the game.
// It repeats sizes and tests on purpose, so that a slip in the code can't change a rule too.
part of board

spec fn is_under(hand: Hand, cell: Cell) -> Bool {
  0 <= cell.x - hand.corner.x < 5 and 0 <= cell.y - hand.corner.y < 3
}

spec fn are_apart(a: Hand, b: Hand) -> Bool {
  a.corner.x + 5 <= b.corner.x
    or b.corner.x + 5 <= a.corner.x
    or a.corner.y + 3 <= b.corner.y
    or b.corner.y + 3 <= a.corner.y
}

spec fn is_in_gateway(board: Board) -> Bool {
  (any tool in board.tools { board.room.tile(tool.cell) is :gate }) or any hand in board.hands {
    any cell: Cell { is_under(hand, cell) and board.room.tile(cell) is :gate }
  }
}

spec fn is_plate_pressed(board: Board) -> Bool {
  any hand in board.hands {
    any cell: Cell { is_under(hand, cell) and board.room.tile(cell) is :plate }
  }
}

spec fn shifted(hand: Hand, direction: Direction) -> Hand {
  Hand { ..hand, corner: hand.corner.next(direction) }
}

// A gate stops everything while it's closed, and a grille stops only hands.
spec fn lets_in(board: Board, piece: Piece, cell: Cell) -> Bool {
  match board.room.tile(cell) {
    :floor | :plate => true
    :gate => is_plate_pressed(board) or is_in_gateway(board)
    :grille => piece is :tool(_)
    :wall | :bell => false
  }
}

spec fn can_tool_enter(board: Board, at: Size, cell: Cell) -> Bool {
  lets_in(board, :tool(at), cell)
    and (every hand in board.hands { not is_under(hand, cell) })
    and every other_at, other in board.tools { other_at == at or other.cell != cell }
}

spec fn can_hand_enter(board: Board, place: Hand) -> Bool {
  (every cell: Cell {
    if is_under(place, cell) { lets_in(board, :hand, cell) }
  }) and is_clear_of_pieces(board.hands, board.tools, board.body.living, place)
}

spec fn is_on_hand_tiles(room: Room, place: Hand) -> Bool {
  every cell: Cell {
    if is_under(place, cell) { room.tile(cell) is :floor | :plate | :gate }
  }
}

// The hand at position `at` is the one that's being placed.
spec fn is_clear_of_pieces(hands: [Hand], tools: [Tool], at: Size, place: Hand) -> Bool {
  (every tool in tools { not is_under(place, tool.cell) })
    and every other_at, other in hands { other_at == at or are_apart(place, other) }
}

// Whether the game is still on, and there's nothing in the way for one cell.
pub spec fn can_step(board: Board, move: Move) -> Bool {
  not board.has_rung and match move.piece {
    :hand => can_hand_enter(board, shifted(board.hands[board.body.living], move.direction))
    :tool(at) =>
      at < board.tools.size and can_tool_enter(board, at, board.tools[at].cell.next(move.direction))
  }
}

// The piece can go no further, or is a hand that has gone limp since `start`.
pub spec fn has_come_to_rest(start: Board, move: Move, end: Board) -> Bool {
  not can_step(end, move) or (move.piece is :hand and end.body.living != start.body.living)
}

spec fn strikes_bell(board: Board, move: Move) -> Bool {
  move.piece is :hand and any cell: Cell {
    is_under(shifted(board.hands[board.body.living], move.direction), cell)
      and board.room.tile(cell) is :bell
  }
}

// The chosen piece has gone one cell the way that it was pushed, and nothing else has moved.
spec fn has_stepped(before: Board, move: Move, after: Board) -> Bool {
  living = before.body.living
  match move.piece {
    :hand => after.tools == before.tools
      and after.hands
        == before.hands.with_item_at(living, shifted(before.hands[living], move.direction))
    :tool(at) => after.hands == before.hands
      and at < before.tools.size
      and after.tools == before.tools.with_item_at(at, Tool {
        ..before.tools[at],
        cell: before.tools[at].cell.next(move.direction),
      })
  }
}

spec fn is_still(before: Board, after: Board) -> Bool {
  after.hands == before.hands and after.tools == before.tools and after.body == before.body
}

// How far the piece is from the edge of the room that it's pushed toward.
pub spec fn distance_to_edge(board: Board, move: Move) -> Int {
  claim result >= 0

  if move.piece is :tool(at) and at >= board.tools.size { return 0 }
  cell = match move.piece {
    :hand => board.hands[board.body.living].corner
    :tool(at) => board.tools[at].cell
  }

  row = board.room.rows.get(cell.y) else return 0
  distance = match move.direction {
    :up => cell.y
    :down => board.room.rows.size - cell.y
    :left => cell.x
    :right => row.size - cell.x
  }

  max(distance, 0)
}

// Fingers are counted from the thumb, and each feels the cell just beyond its tip.
spec fn is_at_fingertip(hand: Hand, finger: Int, cell: Cell) -> Bool {
  cell.x - hand.corner.x == (if hand.thumb is :left { finger - 1 } else { 5 - finger })
    and cell.y - hand.corner.y == (if hand.facing is :up { -1 } else { 3 })
}

// A finger is touched when there's a tool at its tip that wasn't there `before`, whichever of them
// moved. `hands` and `tools` are as they lie now.
spec fn new_touch(
  before: Board,
  hands: [Hand],
  tools: [Tool],
  hand: Size,
  finger: Finger,
) -> [Contact] {
  now = hands.get(hand) else return []
  was = before.hands.get(hand) else return []
  at = tools.find_where(tool => is_at_fingertip(now, finger, tool.cell)) else return []
  if before.tools.get(at) is some(tool) and is_at_fingertip(was, finger, tool.cell) { return [] }
  [Contact { hand, touch: Touch { kind: tools[at].kind, finger } }]
}

// The new touches on a hand's first `count` fingers, thumb first.
spec fn new_touches_on(
  before: Board,
  hands: [Hand],
  tools: [Tool],
  hand: Size,
  count: Int,
) -> [Contact] {
  if count < 1 or count > 5 { return [] }
  new_touches_on(before, hands, tools, hand, count - 1)
    + new_touch(before, hands, tools, hand, count)
}

// The new touches on the first `count` hands.
spec fn new_touches(before: Board, hands: [Hand], tools: [Tool], count: Size) -> [Contact] {
  if count == 0 { return [] }
  new_touches(before, hands, tools, count - 1) + new_touches_on(before, hands, tools, count - 1, 5)
}
