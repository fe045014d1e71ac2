// Helps a player who is stuck, by leading them along the level's known solution.
import ./attempt { Attempt }
import ./board { Board, Move }
import ./levels { Level }

// Undo this many moves, and then make `move`.
pub data Clue { undos: Size, move: Move }

// Goes back only as far as the latest position that the solution passes through.
pub fn find(level: Level, attempt: Attempt) -> Clue {
  moves = level.winning_moves()
  var board = level.start(), path = List<Board>()
  for move in moves {
    path.push(board)
    board.slide(move)
  }

  visited = attempt.turns.map(turn => turn.before) + [attempt.board]
  for at, position in reverse visited {
    if path.find(position) is some(step) {
      return Clue { undos: visited.size - 1 - at, move: moves[step] }
    }
  }

  panic("every attempt begins at its level's start")
}
