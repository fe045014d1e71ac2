// Looks for the shortest way to the bell, breadth first, by making the board's own moves.
import ./board { Board, Move, Piece }
import ./position { Position, pack, unpack }
import ./room { Direction, Room }

pub type Outcome = way(List<Move>) | no_way | gave_up

// Searches in one room, which may try `limit` different positions between them. A search that finds
// no way leaves all of its positions in `lost`, so that later ones needn't try them again.
pub type Search { room: Frozen<Room>, limit: Size, lost: Set<Position> = Set() }

// How a position was first reached: by `move`, from the position with the number `from`.
data Arrival { from: Size, move: Move }

pub fn Search.new(room: Frozen<Room>, limit: Size) -> Search { Search { room, limit } }

// Of the shortest ways, this finds the one that comes first in the order of `moves_on`.
pub fn Search.shortest_way(edit self, start: Position) -> Outcome {
  // Positions are numbered in the order that they're found, after those that are known to be lost.
  // So this is also the queue. It goes back into `lost` only if none of them leads to the bell.
  var found = replace(edit @lost, Set())
  first = found.size
  found.add(start)

  var arrivals = Map<Size, Arrival>(), next = first
  while next < found.size {
    if found.size > @limit { return :gave_up }
    board = unpack(found.key_at(next), @room.value)
    for move in moves_on(board) {
      var after = copy board
      after.slide(move)
      if after.has_rung { return :way(moves_to(next, arrivals) + [move]) }
      if after == board { continue }  // This is much quicker than looking it up.
      if found.add(pack(after)) { arrivals[found.size - 1] = Arrival { from: next, move } }
    }

    next += 1
  }

  @lost = found
  :no_way
}

// The hand comes first and then the tools, and each goes up, down, left and then right.
fn moves_on(board: Board) -> List<Move> {
  var moves = List<Move>()
  for piece in [Piece.hand] + List.filled_by(board.tools.size, at => Piece.tool(at)) {
    for direction in Direction.all { moves.push(Move { piece, direction }) }
  }

  moves
}

// Returns the moves that lead from the search's start to the position with this number.
fn moves_to(number: Size, arrivals: Map<Size, Arrival>) -> List<Move> {
  var moves = List<Move>(), at = number
  while arrivals.get(at) is some(arrival) {
    moves.push(arrival.move)
    at = arrival.from
  }

  moves.reversed()
}
