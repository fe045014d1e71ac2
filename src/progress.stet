// The player's progress in one level: the piece that's picked up, the slide under way, the steps to
// undo, and the best win so far. Each restart begins a fresh *try*.
import ./board { Board, Move, Piece, distance_to_edge, has_come_to_rest }
import ./body { Kind }
import ./room { Direction }

// A move, with the board and the `heirs` as they were before it.
pub data Turn { before: Board, heirs_before: List<Size>, move: Move }

// The try that a restart set aside, so that undo can bring it back.
data Restart {
  board: Board,
  turns: List<Turn>,
  heirs: List<Size>,
  selected: Piece,
  is_helped: Bool,
}

pub data Win { is_helped: Bool, moves: Size }

// The better win is the lesser: first by being the player's own, and then by its moves.
Win is Ordered

pub type Progress {
  pub readonly board: Board,
  // The moves since the last of `restarts`.
  pub readonly turns: List<Turn> = [],
  // Every key copies the game's state, so these are frozen to make that cheap.
  restarts: List<Frozen<Restart>> = [],
  // The hands that ownership has passed to during the last turn, in order.
  pub readonly heirs: List<Size> = [],
  pub readonly selected: Piece = :tool(0),
  // The last turn's slide is played one cell at a time, so that the player can watch it.
  pub readonly sliding: Move? = none,
  // Whether anything was felt at the last step of the slide under way.
  pub readonly has_just_felt: Bool = false,
  // Whether a clue has shown a move in this try.
  pub readonly is_helped: Bool = false,
  pub readonly best_win: Win? = none,
}
  // A slide under way can always be undone.
  claim if @sliding is some(move) { @turns.last() is some(turn) and turn.move == move }

  // A slide's pace doesn't outlast it, so undo has none to restore.
  claim if @sliding is none { not @has_just_felt }

  // Whatever is done, undoing every move leads back to the level's start.
  claim every method { first_board(self) == first_board(old self) }
  claim every restart in @restarts {
    restart.turns.first() is some(turn) and turn.before == first_board(self)
  }

  // The board never changes behind undo's back, and an earlier turn is never rewritten.
  claim every method {
    if @turns.size == (old @turns).size and old @sliding is none { @board == old @board }
  }
  claim every method {
    @turns.is_prefix_of(old @turns) or (old @turns).is_prefix_of(@turns)
  }

  // Only restart and undo take anything out of the history.
  claim every method except [restart, undo] {
    (old @turns).is_prefix_of(@turns) and @restarts == old @restarts
  }

  // A try's help is never forgotten, and nothing but a move that's shown makes it helped.
  claim every method except [restart, undo, note_help] { @is_helped == old @is_helped }

  // A win counts from the moment that it's on the board, and nothing but a better one replaces it.
  claim every method except [restart, undo] {
    if @board.has_rung and not (old @board).has_rung {
      has_won_as_well(@is_helped, @turns.size, self)
    }
  }
  claim every method {
    if old @best_win is some(win) { has_won_as_well(win.is_helped, win.moves, self) }
  }

  // Only a win that's really made counts.
  claim every method {
    if @best_win != old @best_win {
      @board.has_rung
        and not (old @board).has_rung
        and @best_win == Win { is_helped: @is_helped, moves: @turns.size }
    }
  }

  // Nothing that's done in a helped try gains, improves or loses a win of the player's own.
  claim every method {
    if old @is_helped { own_moves(self) == own_moves(old self) }
  }

spec fn has_won_as_well(is_helped: Bool, moves: Size, progress: Progress) -> Bool {
  best = progress.best_win else return false
  if best.is_helped == is_helped { best.moves <= moves } else { is_helped }
}

// The fewest moves that have rung the bell in a try that wasn't helped.
spec fn own_moves(progress: Progress) -> Size? {
  if progress.best_win is some(best) and not best.is_helped { best.moves } else { none }
}

spec fn first_board(progress: Progress) -> Board {
  if progress.turns.first() is some(turn) { turn.before } else { progress.board }
}

// Whether the level is at rest, and just as it was when this restart set it aside.
spec fn is_as_at(restart: Restart, progress: Progress) -> Bool {
  progress.board == restart.board
    and progress.turns == restart.turns
    and progress.heirs == restart.heirs
    and progress.selected == restart.selected
    and progress.is_helped == restart.is_helped
    and progress.sliding is none
}

// Picking a piece changes nothing but which piece is held.
spec fn is_same_play(before: Progress, after: Progress) -> Bool {
  after == Progress { ..before, selected: after.selected }
}

// The hand that a step of one cell has made mine, if there is one.
spec fn heirs_of_step(before: Board, after: Board) -> [Size] {
  if after.body.living == before.body.living { [] } else { [after.body.living] }
}

pub fn Progress.new(take board: Board) -> Progress {
  require not board.tools.is_empty()
  claim result.board == board and result.turns.is_empty() and result.best_win is none
  claim not result.is_helped

  Progress { board }
}

// Records that a clue has shown a move in this try.
pub fn Progress.note_help(edit self) {
  claim self == Progress { ..old self, is_helped: true }

  @is_helped = true
}

pub fn Progress.select_hand(edit self) {
  claim is_same_play(old self, self)

  @selected = :hand
}

// Goes through the tools in order, and then to the hand.
pub fn Progress.select_next(edit self) {
  claim is_same_play(old self, self)

  at = @first_tool_after_selected()
  @selected = if at < @board.tools.size { :tool(at) } else { :hand }
}

// Picks the next tool of this kind, if the level has one.
pub fn Progress.select_kind(edit self, kind: Kind) {
  claim is_same_play(old self, self)

  for offset in 0..@board.tools.size {
    at = (@first_tool_after_selected() + offset) % @board.tools.size
    if @board.tools[at].kind == kind {
      @selected = :tool(at)
      return
    }
  }
}

fn Progress.first_tool_after_selected(self) -> Size {
  if @selected is :tool(at) { at + 1 } else { 0 }
}

// Starts the selected piece sliding. Pushing it against something isn't a move.
pub fn Progress.push(edit self, direction: Direction) {
  require @sliding is none

  // Whenever the board changes, the one before it is kept for undo.
  claim if @board == old @board {
    @turns == old @turns and @heirs == old @heirs and @sliding is none
  } else {
    @turns
        == old @turns + [
          Turn {
            before: old @board,
            heirs_before: old @heirs,
            move: Move { piece: @selected, direction },
          },
        ]
      and @heirs == heirs_of_step(old @board, @board)
  }

  // The piece that's held is the one that slides, the way that it was pushed.
  claim (@board, @sliding) == after_step(old @board, Move { piece: old @selected, direction })

  move = Move { piece: @selected, direction }
  @turns.push(Turn { before: @board, heirs_before: @heirs, move })
  @heirs = []
  @sliding = move
  @advance()
  if @board == @turns[@turns.size - 1].before { @undo() }
}

// Plays one more cell of the slide, if there is one.
pub fn Progress.advance(edit self) {
  claim @turns == old @turns

  // What the player watches is the board's own step, and it goes on for as long as the board says.
  claim if old @sliding is some(move) {
    (@board, @sliding) == after_step(old @board, move)
  } else {
    self == old self
  }

  // Every handover is recorded, however many a slide has, and nothing else is.
  claim @heirs == old @heirs + heirs_of_step(old @board, @board)

  move = @sliding else return
  body_before = @board.body
  had_rung = @board.has_rung
  if not @board.step(move) { @sliding = none }
  @has_just_felt = @sliding is not none and @board.body != body_before
  if @board.body.living != body_before.living { @heirs.push(@board.body.living) }
  if @board.has_rung and not had_rung {
    win = Win { is_helped: @is_helped, moves: @turns.size }
    @best_win = min(@best_win else win, win)
  }
}

pub fn Progress.finish_slide(edit self) {
  claim @sliding is none and @turns == old @turns
  claim if old @sliding is none { self == old self }
  claim terminates

  // A slide that's hurried still stops short only if it's a hand that has gone limp.
  claim if old @sliding is some(move) { has_come_to_rest(old @board, move, @board) }

  while @sliding is not none {
    invariant if old @sliding is some(move) {
      if @sliding is none {
        has_come_to_rest(old @board, move, @board)
      } else {
        @sliding == move
          and (move.piece is :tool(_) or @board.body.living == (old @board).body.living)
      }
    }

    decreases if @sliding is some(move) { distance_to_edge(@board, move) + 1 } else { 0 }

    @advance()
  }
}

// Begins a fresh try at the level's start, as a step that can be undone.
pub fn Progress.restart(edit self) {
  require @sliding is none
  claim @board == first_board(old self) and @turns.is_empty() and @selected == :tool(0)
  claim not @is_helped

  // It keeps what it sets aside. With no moves to set aside, it adds no step.
  claim if (old @turns).is_empty() {
    @restarts == old @restarts
  } else {
    @restarts.last() is some(restart)
      and @restarts == old @restarts + [restart]
      and is_as_at(restart.value, old self)
  }

  if not @turns.is_empty() {
    @restarts.push(Frozen.of(Restart {
      board: @board,
      turns: @turns,
      heirs: @heirs,
      selected: @selected,
      is_helped: @is_helped,
    }))

    @board = @turns[0].before
  }

  self = Progress { board: @board, restarts: @restarts, best_win: @best_win }
}

pub fn Progress.can_undo(self) -> Bool { not @turns.is_empty() or not @restarts.is_empty() }

// Takes back the last move, or the last restart if there's been no move since.
pub fn Progress.undo(edit self) {
  // The board is back as it was before that step, touches and all, and just that step is gone.
  claim if (old @turns).last() is some(turn) {
    @board == turn.before
      and @heirs == turn.heirs_before
      and @selected == turn.move.piece
      and @turns + [turn] == old @turns
      and @restarts == old @restarts
      and @is_helped == old @is_helped
      and @sliding is none
  } else if (old @restarts).last() is some(restart) {
    is_as_at(restart.value, self) and @restarts + [restart] == old @restarts
  } else {
    self == old self
  }

  claim (self != old self) == (old self).can_undo()

  if @turns.pop() is some(turn) {
    @board = turn.before
    @heirs = turn.heirs_before
    @selected = turn.move.piece
    @sliding = none
    @has_just_felt = false
  } else if @restarts.pop() is some(restart) {
    @board = restart.board
    @turns = restart.turns
    @heirs = restart.heirs
    @selected = restart.selected
    @is_helped = restart.is_helped
  }
}

// For claims, which can't call `Board.step` themselves. Returns the board one cell later, and the
// move if its slide goes on.
fn after_step(take board: Board, move: Move) -> (Board, Move?) {
  goes_on = board.step(move)
  (board, if goes_on { move } else { none })
}
