// The whole game's state. This module knows nothing about the screen.
import ./attempt { Attempt }
import ./key_code { KeyCode }
import ./levels { Level }

// Each level has an attempt of its own, which waits while the player looks at other levels.
pub type App {
  attempts: List<Attempt>,
  pub readonly level_index: Size,
  pub notice: Notice? = none,
  pub key_code: KeyCode = :not_begun,
  // When the view last ran, if it drew a clue's move then.
  pub move_drawn_at: Duration? = none,
}

// What the last key put on the screen, which stays until the next. A clue begins as a nudge, and
// gives its move away if it's asked for again.
pub type Notice = clue(Detail) | rules | quit_question

pub type Detail = nudge | move

pub type Standing = unsolved | solved_with_clue | solved | solved_in_par

// Every level's board, touches, held piece, history and best win are the same.
pub spec fn is_same_game(before: App, after: App) -> Bool {
  after.attempts == before.attempts and after.level_index == before.level_index
}

// No level has a mark, or anything that U could take back.
pub spec fn is_untouched(app: App) -> Bool {
  every each_attempt in app.attempts {
    each_attempt.best_win is none and not each_attempt.can_undo()
  }
}

pub fn App.new(level_index: Size) -> App {
  require level_index < levels.all.size

  App { attempts: levels.all.map(level => Attempt.new(level.start())), level_index }
}

pub fn App.level(self) -> read Level { levels.all[@level_index] }

pub fn App.attempt(self) -> edit Attempt { @attempts[@level_index] }

// The levels form a ring, so the first comes after the last.
pub fn App.move_by_levels(edit self, count: Int) {
  @level_index = (@level_index + count).floor_mod(levels.all.size)
}

// Goes on from a bell that has rung to the next level that's never been won, if there is one.
pub fn App.carry_on(edit self) {
  if not @attempt().board.has_rung or @is_finished() { return }
  while @attempt().best_win is not none { @move_by_levels(1) }
}

pub fn App.is_finished(self) -> Bool {
  @attempts.all(each_attempt => each_attempt.best_win is not none)
}

pub fn App.has_something_to_lose(self) -> Bool {
  claim result != is_untouched(self)

  @attempts.any(each_attempt => each_attempt.best_win is not none or each_attempt.can_undo())
}

// Goes by the level's best win, whatever is on its board now.
pub fn App.standing(self, index: Size) -> Standing {
  // Only a win of the player's own earns more than the least mark, and it always does.
  claim (result is :solved | :solved_in_par)
    == (@attempts[index].best_win is some(best) and not best.is_helped)
  claim (result is :unsolved) == (@attempts[index].best_win is none)

  win = @attempts[index].best_win else return :unsolved
  if win.is_helped { return :solved_with_clue }
  if win.moves <= levels.all[index].par() { :solved_in_par } else { :solved }
}
