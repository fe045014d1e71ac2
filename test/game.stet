// Runs the built program, PROGRAM, on a terminal of its own, for the scripts beside this file.
import exec
import net
import settings
import tasks
import extra/tui

// In level 12, these keys leave Zoe stuck above the gate, with millions of positions to try.
pub const into_the_maze = "bdwidwadhdiahdwbahwa"

// `screen` is a terminal emulator, on which the program's output is played. `patience` is how long
// to wait for something to appear on it.
pub type Game { child: exec.Child, terminal: net.ConnId, screen: tui.Pane, patience: Duration }

pub fn Game.start(level: Int, patience: Duration = 10s) -> Game {
  program = settings.program("PROGRAM") else panic("PROGRAM isn't set")
  options = exec.Start {
    input: :terminal,
    output: :terminal,
    rows: 24,
    columns: 80,
    input_permit: exec.any_input(),
  }

  :started(child) = exec.start(program, options) else panic("it didn't start")
  terminal = Exec.stream(child, :input) else panic("it has no terminal")
  var game = Game { child, terminal, screen: tui.Pane.new(80, 24, 0), patience }
  game.wait_for("1. In step")
  game.expect_after("n".repeat(level - 1), "   {level}. ")
  game
}

pub fn Game.press(self, keys: Str) { @terminal.add(keys.bytes) }

pub fn Game.text(self) -> Text { @screen.frame(0).text() }

pub fn Game.wait_for(edit self, text: Str) { @wait_at_most(@patience, text) }

// Panics unless the screen shows `text` in time.
pub fn Game.wait_at_most(edit self, time: Duration, text: Str) {
  end = Clock.monotonic() + time
  while not @text().contains(text) {
    if not @read_before(end) { panic("it didn't show {text} in {time}, but {@text()}") }
  }
}

pub fn Game.expect_after(edit self, keys: Str, text: Str) {
  @press(keys)
  @wait_for(text)
}

// Plays all that the program draws for this long.
pub fn Game.watch(edit self, time: Duration) {
  end = Clock.monotonic() + time
  while @read_before(end) {}
}

fn Game.read_before(edit self, end: MonotonicTime) -> Bool {
  output = tasks.limit_waits(end - Clock.monotonic(), () => @terminal.next()) catch _ { none }
  _ = @screen.push(output else return false)
  true
}

// Presses keys that end the program, and panics unless it exits with `code`. Returns the most
// bytes of memory that it used, if the system can tell.
pub fn Game.quit(take self, keys: Str = "qy", code: Int = 0) -> ignorable Int? {
  @press(keys)

  // Read to the end, since it can't end while the terminal's buffer is full.
  while tasks.limit_waits(10s, () => @terminal.next()) is not none {}
  _ = Exec.wait_without_reaping(@child)
  usage = Exec.resource_usage(@child)
  if exec.wait_for_end(@child) != :exited(code) { panic("it didn't end cleanly") }
  if usage is :ok(_, _, peak) { peak } else { none }
}
