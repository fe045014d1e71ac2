// Looks for the shortest way to the bell, breadth first, by making the board's own moves.
part search_rules

import ./board { Board, Move, Piece }
import ./position { Position, pack, stands_for, unpack }
import ./room { Direction, Room }

pub type Outcome = way(List<Move>) | no_way | gave_up

// Searches in one room, which may try `limit` different positions between them. A search that finds
// no way leaves all of its positions in `lost`, so that later ones needn't try them again.
pub type Search { pub readonly room: Frozen<Room>, limit: Size, lost: Set<Position> = Set() }
  claim every moves: Int { not any_wins_within(@lost.keys(), @room.value, moves) }

// How a position was first reached: by `move`, from the position with the number `from`.
data Arrival { from: Size, move: Move }

pub fn Search.new(room: Frozen<Room>, limit: Size) -> Search { Search { room, limit } }

// Of the shortest ways, this finds the one that comes first in the order of `moves_on`.
pub fn Search.shortest_way(edit self, start: Board) -> Outcome {
  proved require start.room == @room
  require not start.has_rung
  claim @room == old @room
  claim if result is :way(moves) {
    moves.size > 0 and is_first_of_fewest(start, moves[0], moves.size)
  }

  claim if result is :no_way { is_lost(start) }

  // Positions are numbered in the order that they're found, after those that are known to be lost.
  // So this is also the queue. It goes back into `lost` only if none of them leads to the bell.
  var found = replace(edit @lost, Set())
  var arrivals = Map<Size, Arrival>(), next = found.size, depth = 0
  found.add(pack(start))
  spec room = @room.value
  loop {
    invariant next <= found.size and depth >= 0
    invariant have_been_tried(found.keys(), next, room)
    invariant every moves: Int {
      if moves >= 0 and wins_within(start, moves) {
        moves >= depth and any_wins_within(found.keys(), room, moves - depth)
      }
    }

    if next == found.size { break }
    layer_end = found.size
    spec layer = found.keys()
    while next < layer_end {
      invariant next <= layer_end and layer.is_prefix_of(found.keys())
      invariant have_been_tried(found.keys(), next, room)

      if found.size > @limit { return :gave_up }
      if try_moves(edit found, edit arrivals, next, @room.value) is some(last) {
        moves = moves_to(next, depth, arrivals) + [last]
        if not rings_bell(start, moves) { panic("a way that's been found rings the bell") }
        return :way(moves)
      }

      next += 1
    }

    depth += 1
  }

  prove every moves: Int { not any_wins_within(found.keys(), room, moves) } by {
    none_wins_within(found.keys(), room, moves)
  }

  @lost = found
  :no_way
}

// Adds whatever one move leads to from the position with the number `from`. If a move rings the
// bell, it stops and returns that.
fn try_moves(
  edit found: Set<Position>,
  edit arrivals: Map<Size, Arrival>,
  from: Size,
  room: Room,
) -> Move? {
  require from < found.size
  claim (old found).keys().is_prefix_of(found.keys())
  claim if result is none { has_been_tried((old found).keys()[from], found.keys(), room) }

  board = unpack(found.key_at(from), room)
  moves = moves_on(board)
  for at, move in moves {
    invariant (old found).keys().is_prefix_of(found.keys())
    invariant every tried in moves[..at] { is_covered(board, tried, found.keys()) }

    after = after_slide(board, move)
    if after.has_rung { return move }
    if after == board { continue }  // This is much quicker than looking it up.
    if found.add(pack(after)) { arrivals[found.size - 1] = Arrival { from, move } }
  }

  none
}

fn after_slide(board: Board, move: Move) -> Board {
  claim result.room == board.room

  var after = board
  after.slide(move)
  after
}

// The hand comes first and then the tools, and each goes up, down, left and then right.
fn moves_on(board: Board) -> List<Move> {
  claim every move: Move { result.has(move) == is_move_on(board, move) }

  pieces = [Piece.hand] + List.filled_by(board.tools.size, at => Piece.tool(at))
  prove every move: Move {
    if is_move_on(board, move) {
      pieces[if move.piece is :tool(at) { at + 1 } else { 0 }] == move.piece
        and Direction.all[Int(move.direction)] == move.direction
    }
  }

  pieces.flat_map(piece => Direction.all.map(direction => Move { piece, direction }))
}

// Returns the `depth` moves that lead from the search's start to the position with this number.
fn moves_to(number: Size, depth: Size, arrivals: Map<Size, Arrival>) -> List<Move> {
  claim result.size == depth

  var moves = List<Move>(), at = number
  for _ in 0..depth {
    moves.push(arrivals[at].move)
    at = arrivals[at].from
  }

  moves.reversed()
}

fn rings_bell(board: Board, moves: [Move]) -> Bool {
  claim if result { wins_within(board, moves.size) }
  claim if result and moves.size > 0 { leaves_within(board, moves[0], moves.size - 1) }

  move = moves.first() else return board.has_rung
  moves_on(board).has(move) and rings_bell(after_slide(board, move), moves[1..])
}
