// The whole game's state. This module knows nothing about how or when it's drawn.
import ./board { Board }
import ./key_code { KeyCode }
import ./levels { Level }
import ./progress { Progress, Try }

// Each level has its own progress, which waits while the player looks at other levels.
pub type App {
  by_level: List<Progress>,
  pub readonly level_index: Size,
  pub notice: Notice? = none,
  pub key_code: KeyCode = :not_begun,
}

// What the last key put on the screen, which stays until the next. A clue begins as a nudge, and
// gives its move away if it's asked for again.
pub type Notice = clue(Detail) | rules | quit_question

pub type Detail = nudge | move

// What a level's best win has earned, from the least to the most.
pub type Mark = with_clue | over_par | in_par

// Every level's board, touches, held piece, history and best win are the same.
pub spec fn is_same_game(before: App, after: App) -> Bool {
  after.by_level == before.by_level and after.level_index == before.level_index
}

// No level has a mark, or anything that U could take back.
pub spec fn is_untouched(app: App) -> Bool {
  every progress in app.by_level { progress.best_win is none and not progress.can_undo() }
}

pub fn App.new(level_index: Size) -> App {
  require level_index < levels.all.size

  App { by_level: levels.all.map(level => Progress.new(level.start())), level_index }
}

pub fn App.level(self) -> read Level { levels.all[@level_index] }

pub fn App.progress(self) -> edit Progress { @by_level[@level_index] }

pub fn App.current_try(self) -> read Try { @by_level[@level_index].current }

pub fn App.board(self) -> read Board { @current_try().board }

// The levels form a ring, so the first comes after the last.
pub fn App.move_by_levels(edit self, count: Int) {
  @level_index = (@level_index + count).floor_mod(levels.all.size)
}

// Goes on from a bell that has rung to the next level that has no mark, if there is one.
pub fn App.carry_on(edit self) {
  if not @board().has_rung or @is_finished() { return }
  while @progress().has_mark() { @move_by_levels(1) }
}

pub fn App.is_finished(self) -> Bool { @by_level.all(progress => progress.has_mark()) }

pub fn App.has_something_to_lose(self) -> Bool {
  claim result != is_untouched(self)

  @by_level.any(progress => progress.has_mark() or progress.can_undo())
}

// Goes by the level's best win, whatever is on its board now.
pub fn App.mark(self, index: Size) -> Mark? {
  // Only a win of the player's own earns more than the least mark, and it always does.
  claim (result is some(:over_par | :in_par))
    == (@by_level[index].best_win is some(best) and not best.is_helped)
  claim (result is none) == (@by_level[index].best_win is none)

  win = try @by_level[index].best_win
  if win.is_helped { return :with_clue }
  if win.moves <= levels.all[index].par() { :in_par } else { :over_par }
}
