// When a try becomes helped: once a clue's move has been on the screen, however briefly.
//
// The view draws in every pass, but not every pass reaches the screen, and the library doesn't say
// which do. So this goes by its clock. Keys that arrive together are handled at one instant of
// `ui.elapsed()`, only that instant's last pass is painted, and the clock then moves on.
//
// The library doesn't promise that. If it changed, "a win is helped just if a move reached the
// terminal, however soon the next key came" in main.tests would notice, and on a real clock so
// would `count_only_moves_that_are_drawn` in test/clues.stet.
import extra/term_ui as ui
import ./app { App }
import ./board { Move }
import ./thinker { Thinker }

// Watches for a move to reach the screen. `move_drawn_at` is the time of the last pass, if it drew
// one.
pub type Watch { move_drawn_at: Duration? = none }

pub fn Watch.new() -> Watch { Watch {} }

// The view calls this in every pass, before it draws. It can't be a handler, since there's no event
// for a painted frame, but running it again at the same instant changes nothing more.
pub fn Watch.around_keys(edit self, edit app: App, has_room: Bool, handle_keys: fn(edit App)) {
  // This comes before the keys, which may leave the try that the move was shown in.
  if @move_drawn_at is some(drawn_at) and drawn_at < ui.elapsed() { app.progress().note_help() }
  handle_keys(edit app)
  @move_drawn_at = if has_room and move_to_show(app) is not none { ui.elapsed() } else { none }
}

// The move that the status line gives away, if the window has room for that line.
pub fn move_to_show(app: App) -> Move? {
  if app.notice is not some(:clue(:move)) { return none }
  if Thinker.answer() is some(:way(way)) { way.first_move } else { none }
}

// Whether the try on the board is helped, for anyone who sees what this pass draws. The Watch
// records a move only once that has happened.
pub fn is_helped(app: App) -> Bool { app.current_try().is_helped or move_to_show(app) is not none }
