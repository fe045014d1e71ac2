// Helps a player who is stuck, by thinking from the position on the board.
import ./board { Board, Move }
import ./levels { Level }
import ./position { Position, pack, stands_for, unpack }
import ./progress { Progress }
import ./search { Search, is_first_of_fewest, is_lost }

// How many different positions a clue tries before it gives up. README.md gives this number.
const max_positions = 500_000

pub type Clue = way(Way) | no_way(Undos) | cant_tell(max_undos: Size)

// How far back a way is. It's `at_most` if the search gave up before settling that fewer won't do.
pub type Undos = fewest(Size) | at_most(Size)

// `next_hand` is the first that ownership passes to, if it ever does.
pub data Way { moves: Size, next_hand: Size?, first_move: Move }

// All that a clue needs to know of a game. `earlier` has the position before each move since the
// last restart.
pub type Question { level: Level, earlier: List<Position>, board: Board }

pub fn Question.new(take level: Level, progress: Progress) -> Question {
  require progress.sliding is none, not progress.current.board.has_rung
  claim result.board == progress.current.board
    and result.earlier.size == progress.current.turns.size
  claim every at, turn in progress.current.turns { stands_for(result.earlier[at], turn.before) }

  Question {
    level,
    earlier: progress.current.turns.map(turn => pack(turn.before)),
    board: progress.current.board,
  }
}

// Undoing this many moves leaves no way to the bell.
spec fn is_lost_after(question: Question, undos: Int) -> Bool {
  position = question.earlier.get(question.earlier.size - undos) else return false
  every board: Board {
    if stands_for(position, board) and board.room == question.board.room { is_lost(board) }
  }
}

// This can take seconds.
pub fn Question.answer(self, limit: Size = max_positions) -> Clue {
  claim if result is :way(way) { is_first_of_fewest(@board, way.first_move, way.moves) }
  claim if result is :no_way(_) { is_lost(@board) }

  // A count that's given as a fact never throws a good move away.
  claim if result is :no_way(:fewest(undos)) {
    every fewer in 1..undos { is_lost_after(self, fewer) }
  }

  var search = Search.new(@board.room, limit)
  match search.shortest_way(@board) {
    :way(moves) =>
      :way(Way { moves: moves.size, next_hand: first_heir(@board, moves), first_move: moves[0] })
    :no_way => :no_way(@undos_to_a_way(edit search))
    :gave_up => :cant_tell(@undos_to_solution())
  }
}

// Goes a cell at a time, since ownership can pass away and come back within one slide.
fn first_heir(start: Board, moves: [Move]) -> Size? {
  var board = copy start
  for move in moves {
    loop {
      goes_on = board.step(move)
      if board.body.living != start.body.living { return board.body.living }
      if not goes_on { break }
    }
  }

  none
}

// Returns the fewest undos that reach a position with a way, unless the search gives up first. It
// goes on with the search that found no way, so the limit covers the whole clue. A fresh search
// from the position that it stops at tries no more than this one has, and so finds the way too.
fn Question.undos_to_a_way(self, edit search: Search) -> Undos {
  proved require search.room == @board.room
  claim if result is :fewest(undos) {
    every fewer in 1..undos { is_lost_after(self, fewer) }
  }

  enough = @undos_to_solution()
  for undos in 1..enough {
    match search.shortest_way(unpack(@earlier[@earlier.size - undos], search.room.value)) {
      :way(_) => return :fewest(undos)
      :no_way => {}
      :gave_up => return :at_most(enough)
    }
  }

  :fewest(enough)
}

// Goes back only as far as the latest position that the level's known solution passes through.
fn Question.undos_to_solution(self) -> Size {
  var board = @level.start(), path = List<Position>()
  for move in @level.winning_moves() {
    path.push(pack(board))
    board.slide(move)
  }

  if path.has(pack(@board)) { return 0 }
  at = @earlier.find_last_where(position => path.has(position))
    else panic("every try begins at its level's start")
  @earlier.size - at
}
