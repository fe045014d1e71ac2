// The whole game's state. This module knows nothing about the screen.
import ./attempt { Attempt }
import ./levels { Level }

pub type App { pub readonly level_index: Size, pub attempt: Attempt }

pub fn App.new(level_index: Size) -> App {
  App { level_index, attempt: Attempt.new(levels.all[level_index].start()) }
}

pub fn App.level(self) -> read Level { levels.all[@level_index] }

pub fn App.restart(edit self) { @attempt = Attempt.new(@level().start()) }
