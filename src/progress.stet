// The player's progress in one level: the try on the board, the slide under way, the tries that
// restarts have set aside, and the best win so far.
import ./board { Board, Move, Piece, distance_to_edge, has_come_to_rest }
import ./body { Kind }
import ./room { Direction }

// A move, with the board and the `heirs` as they were before it.
pub data Turn { before: Board, heirs_before: List<Size>, move: Move }

// One go at a level. The first begins at the level's start, and so does each one after a restart.
pub data Try {
  board: Board,
  turns: List<Turn> = [],
  // The hands that ownership has passed to during the last turn, in order.
  heirs: List<Size> = [],
  selected: Piece = :tool(0),
  // Whether a clue has shown a move in this try.
  is_helped: Bool = false,
}

pub data Win { is_helped: Bool, moves: Size }

// The better win is the lesser: first by being the player's own, and then by its moves.
Win is Ordered

pub type Progress {
  pub readonly current: Try,
  // What each restart set aside, so that undo can bring it back. Every key copies the game's state,
  // so these are frozen to make that cheap.
  earlier_tries: List<Frozen<Try>> = [],
  // The last turn's slide is played one cell at a time, so that the player can watch it.
  pub readonly sliding: Move? = none,
  // Whether anything was felt at the last step of the slide under way.
  pub readonly has_just_felt: Bool = false,
  pub readonly best_win: Win? = none,
}
  // A slide under way can always be undone.
  claim if @sliding is some(move) { @current.turns.last() is some(turn) and turn.move == move }

  // A slide's pace doesn't outlast it, so undo has none to restore.
  claim if @sliding is none { not @has_just_felt }

  // Whatever is done, undoing every move leads back to the level's start.
  claim every method { first_board(self) == first_board(old self) }
  claim every earlier in @earlier_tries {
    earlier.turns.first() is some(turn) and turn.before == first_board(self)
  }

  // The board never changes behind undo's back, and an earlier turn is never rewritten.
  claim every method {
    if @current.turns.size == (old @current.turns).size and old @sliding is none {
      @current.board == old @current.board
    }
  }
  claim every method {
    @current.turns.is_prefix_of(old @current.turns)
      or (old @current.turns).is_prefix_of(@current.turns)
  }

  // Only restart and undo take anything out of the history.
  claim every method except [restart, undo] {
    (old @current.turns).is_prefix_of(@current.turns) and @earlier_tries == old @earlier_tries
  }

  // A try's help is never forgotten, and nothing but a move that's shown makes it helped.
  claim every method except [restart, undo, note_help] {
    @current.is_helped == old @current.is_helped
  }

  // A win counts from the moment that it's on the board, and nothing but a better one replaces it.
  claim every method except [restart, undo] {
    if @current.board.has_rung and not (old @current.board).has_rung {
      has_won_as_well(@current.is_helped, @current.turns.size, self)
    }
  }
  claim every method {
    if old @best_win is some(win) { has_won_as_well(win.is_helped, win.moves, self) }
  }

  // Only a win that's really made counts.
  claim every method {
    if @best_win != old @best_win {
      @current.board.has_rung
        and not (old @current.board).has_rung
        and @best_win == Win { is_helped: @current.is_helped, moves: @current.turns.size }
    }
  }

  // Nothing that's done in a helped try gains, improves or loses a win of the player's own.
  claim every method {
    if old @current.is_helped { own_moves(self) == own_moves(old self) }
  }

spec fn has_won_as_well(is_helped: Bool, moves: Size, progress: Progress) -> Bool {
  best = progress.best_win else return false
  if best.is_helped == is_helped { best.moves <= moves } else { is_helped }
}

// The fewest moves that have rung the bell in a try that wasn't helped.
spec fn own_moves(progress: Progress) -> Size? {
  if progress.best_win is some(best) and not best.is_helped { best.moves } else { none }
}

spec fn first_board(progress: Progress) -> Board {
  if progress.current.turns.first() is some(turn) { turn.before } else { progress.current.board }
}

// Picking a piece changes nothing but which piece is held.
spec fn is_same_play(before: Progress, after: Progress) -> Bool {
  after
    == Progress { ..before, current: Try { ..before.current, selected: after.current.selected } }
}

// The hand that a step of one cell has made mine, if there is one.
spec fn heirs_of_step(before: Board, after: Board) -> [Size] {
  if after.body.living == before.body.living { [] } else { [after.body.living] }
}

pub fn Progress.new(take board: Board) -> Progress {
  require not board.tools.is_empty()
  claim result.current.board == board
    and result.current.turns.is_empty()
    and result.best_win is none
  claim not result.current.is_helped

  Progress { current: Try { board } }
}

// Any win earns its level a mark. `App.mark` says which.
pub fn Progress.has_mark(self) -> Bool { @best_win is not none }

// Records that a clue has shown a move in this try.
pub fn Progress.note_help(edit self) {
  claim self == Progress { ..old self, current: Try { ..old @current, is_helped: true } }

  @current.is_helped = true
}

pub fn Progress.select_hand(edit self) {
  claim is_same_play(old self, self)

  @current.selected = :hand
}

// Goes through the tools in order, and then to the hand.
pub fn Progress.select_next(edit self) {
  claim is_same_play(old self, self)

  at = @first_tool_after_selected()
  @current.selected = if at < @current.board.tools.size { :tool(at) } else { :hand }
}

// Picks the next tool of this kind, if the level has one.
pub fn Progress.select_kind(edit self, kind: Kind) {
  claim is_same_play(old self, self)

  for offset in 0..@current.board.tools.size {
    at = (@first_tool_after_selected() + offset) % @current.board.tools.size
    if @current.board.tools[at].kind == kind {
      @current.selected = :tool(at)
      return
    }
  }
}

fn Progress.first_tool_after_selected(self) -> Size {
  if @current.selected is :tool(at) { at + 1 } else { 0 }
}

// Starts the selected piece sliding. Pushing it against something isn't a move.
pub fn Progress.push(edit self, direction: Direction) {
  require @sliding is none
  spec was = old @current

  // Whenever the board changes, the one before it is kept for undo.
  claim if @current.board == was.board {
    @current.turns == was.turns and @current.heirs == was.heirs and @sliding is none
  } else {
    turn = Turn {
      before: was.board,
      heirs_before: was.heirs,
      move: Move { piece: @current.selected, direction },
    }

    @current.turns == was.turns + [turn]
      and @current.heirs == heirs_of_step(was.board, @current.board)
  }

  // The piece that's held is the one that slides, the way that it was pushed.
  claim (@current.board, @sliding) == after_step(was.board, Move { piece: was.selected, direction })

  // Only the board's step can tell whether this is a move, since a push that shifts nothing may
  // still ring the bell. `advance` needs the turn to be there already, to count it in such a win.
  // So the turn is made first, and taken back if nothing came of it.
  move = Move { piece: @current.selected, direction }
  @current.turns.push(Turn { before: @current.board, heirs_before: @current.heirs, move })
  @current.heirs = []
  @sliding = move
  @advance()
  if @current.board == @current.turns[@current.turns.size - 1].before { @undo() }
}

// Plays one more cell of the slide, if there is one.
pub fn Progress.advance(edit self) {
  claim @current.turns == old @current.turns

  // What the player watches is the board's own step, and it goes on for as long as the board says.
  claim if old @sliding is some(move) {
    (@current.board, @sliding) == after_step(old @current.board, move)
  } else {
    self == old self
  }

  // Every handover is recorded, however many a slide has, and nothing else is.
  claim @current.heirs == old @current.heirs + heirs_of_step(old @current.board, @current.board)

  move = @sliding else return
  edit board = @current.board
  body_before = board.body
  had_rung = board.has_rung
  if not board.step(move) { @sliding = none }
  @has_just_felt = @sliding is not none and board.body != body_before
  if board.body.living != body_before.living { @current.heirs.push(board.body.living) }
  if board.has_rung and not had_rung {
    win = Win { is_helped: @current.is_helped, moves: @current.turns.size }
    @best_win = min(@best_win else win, win)
  }
}

pub fn Progress.finish_slide(edit self) {
  claim @sliding is none and @current.turns == old @current.turns
  claim if old @sliding is none { self == old self }
  claim terminates

  // A slide that's hurried still stops short only if it's a hand that has gone limp.
  claim if old @sliding is some(move) { has_come_to_rest(old @current.board, move, @current.board) }

  while @sliding is not none {
    invariant if old @sliding is some(move) {
      if @sliding is none {
        has_come_to_rest(old @current.board, move, @current.board)
      } else {
        @sliding == move
          and (move.piece is :tool(_)
            or @current.board.body.living == (old @current.board).body.living)
      }
    }

    decreases if @sliding is some(move) { distance_to_edge(@current.board, move) + 1 } else { 0 }

    @advance()
  }
}

// Begins a fresh try at the level's start, as a step that can be undone.
pub fn Progress.restart(edit self) {
  require @sliding is none
  claim @current.board == first_board(old self)
    and @current.turns.is_empty()
    and @current.selected == :tool(0)
  claim not @current.is_helped

  // It keeps what it sets aside. With no moves to set aside, it adds no step.
  claim if (old @current.turns).is_empty() {
    @earlier_tries == old @earlier_tries
  } else {
    @earlier_tries.last() is some(earlier)
      and @earlier_tries == old @earlier_tries + [earlier]
      and earlier.value == old @current
  }

  start = if @current.turns.first() is some(turn) { turn.before } else { @current.board }
  ended = replace(edit @current, Try { board: start })
  if not ended.turns.is_empty() { @earlier_tries.push(Frozen.of(ended)) }
}

pub fn Progress.can_undo(self) -> Bool {
  not @current.turns.is_empty() or not @earlier_tries.is_empty()
}

// Takes back the last move, or the last restart if there's been no move since.
pub fn Progress.undo(edit self) {
  // The board is back as it was before that step, touches and all, and just that step is gone.
  claim if (old @current.turns).last() is some(turn) {
    @current.board == turn.before
      and @current.heirs == turn.heirs_before
      and @current.selected == turn.move.piece
      and @current.turns + [turn] == old @current.turns
      and @earlier_tries == old @earlier_tries
      and @current.is_helped == old @current.is_helped
      and @sliding is none
  } else if (old @earlier_tries).last() is some(earlier) {
    @current == earlier.value
      and @earlier_tries + [earlier] == old @earlier_tries
      and @sliding is none
  } else {
    self == old self
  }

  claim (self != old self) == (old self).can_undo()

  if @current.turns.pop() is some(turn) {
    @current.board = turn.before
    @current.heirs = turn.heirs_before
    @current.selected = turn.move.piece
    @sliding = none
    @has_just_felt = false
  } else if @earlier_tries.pop() is some(earlier) {
    @current = earlier.value
  }
}

// For claims, which can't call `Board.step` themselves. Returns the board one cell later, and the
// move if its slide goes on.
fn after_step(take board: Board, move: Move) -> (Board, Move?) {
  goes_on = board.step(move)
  (board, if goes_on { move } else { none })
}
