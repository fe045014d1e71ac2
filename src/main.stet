// whose-hand
//
// Runs the puzzle on the terminal until the player quits.
import cli
import io
import screen_io { ScreenIo }
import tasks
import terminal
import extra/term_ui as ui
import ./app { App }
import ./help { Watch }
import ./keys
import ./levels
import ./thinker { Thinker, Thoughts }
import ./view

// The claims on `keys.press` say when the game may end, so nothing else may end it.
claim never uses ui.quit except [keys.press]

// A puzzle about passing ownership from one hand to another.
data Options {
  level: LevelNumber = 1,  // start at this level
}

Options is cli.Cli { level as "-l --level" }

type LevelNumber = Int where 1 <= it <= levels.all.size, "there's no such level"

// How long the program has to finish after a signal such as SIGTERM.
const time_to_stop = 5s

// All that the view keeps from one pass to the next.
type ViewState { app: App, watch: Watch = Watch.new() }

fn run_view(edit state: ViewState) -> ui.Ending {
  options = ui.Options { uses_mouse: false, redraw_on: thinker.answered }
  ui.run(edit state, options, (edit draft, edit provider) => with ui.View = edit provider {
    view.show(edit draft.app, edit draft.watch)
  })
}

// Takes over the terminal, runs the view until it ends, and then puts the terminal back.
fn run_on_screen(edit state: ViewState) -> ui.Ending {
  (ending, received) = terminal.full_screen(time_to_stop, screen => with ScreenIo = screen.io() {
    with Thinker = Thoughts.new() { tasks.cancel_when(() => run_view(edit state), thinker.run) }
  })

  // If a signal stopped the program, it exits by that signal once main has returned.
  if received is some(signal) { Signals.exit_with_signal(signal) }
  ending
}

fn main() -> u8 {
  options = cli.read<Options>("whose-hand") catch e { return cli.report(e) }
  var state = ViewState { app: App.new(options.level - 1) }
  ending = run_on_screen(edit state) catch e {
    return io.report(1, "whose-hand: can't use the terminal: {e}")
  }

  match ending {
    :quit => 0
    :interrupted => 130  // as a shell reports Ctrl-C
  }
}
