// Lays out the screen.
import extra/term_ui as ui
import extra/tui { Run, Style }
import ./app { App, Mark }
import ./body { Body, touches_to_match }
import ./help { Watch }
import ./keys
import ./levels
import ./progress { Progress, Try }
import ./room { Tile }
import ./scene { hand_names, piece_name }
import ./status

const screen_columns = 80
const screen_rows = 24
const board_columns = 54
const board_rows = 15

// A slide slows down over fingertips, so that the touches can be seen arriving.
const step_time = 25ms
const touch_time = 140ms

const rules = """
  Slide your living hand into the bell.
  Marks: * won in par, + over par, c with a clue.

  A piece slides until something stops it. When a
  tool meets a number, that finger feels it: B1 is
  a brush on the thumb, and I5 is ice on the pinkie.

  When just one other hand has felt your last three
  touches, in order, it becomes yours. The old hand
  goes limp where it is, and forgets.

  Only tools pass a grille. Gates are open while
  any hand lies on a plate. Press a key to go back.
  """

const bold = Style { bold: true }
const dim = Style { dim: true }

// This runs again after every key or timer, so change the state only inside a handler. The watch is
// the one exception, and help.stet says why.
pub fn show(edit app: App, edit watch: Watch) {
  // The timer is named after its pace, so that a new pace takes effect at once.
  pace = if app.progress().has_just_felt { touch_time } else { step_time }
  if app.progress().sliding is not none and ui.every("slide {pace}", pace) {
    app.progress().advance()
  }

  ui.with_size((columns, rows) => {
    has_room = columns >= screen_columns and rows >= screen_rows
    watch.around_keys(edit app, has_room, (edit watched) => keys.handle(edit watched, has_room))
    if has_room { centered(() => game_screen(app)) } else { cramped_screen(app) }
  })
}

fn centered(content: fn()) {
  ui.spacer()
  ui.row(height: :fixed(screen_rows), () => {
    ui.spacer()
    ui.column(width: :fixed(screen_columns), padding: (1, 0), content)
    ui.spacer()
  })

  ui.spacer()
}

// The touches come first, so that they're the last thing to be cut off.
fn cramped_screen(app: App) {
  touch_lines(app.board().body)
  ui.column(height: :fill, () => if app.notice is some(:quit_question) {
    ui.text(status.quit_question, style: status.warning)
  } else {
    ui.text("Make the window {screen_columns} by {screen_rows} to play, or press Q to quit.")
  })
}

fn game_screen(app: App) {
  header(app)
  ui.row(height: :fixed(board_rows), gap: 1, () => {
    if app.notice is some(:rules) {
      ui.panel("Rules", width: :fixed(board_columns), padding: (1, 0), () => ui.text(rules))
    } else {
      ui.canvas(
        width: :fixed(board_columns),
        (edit frame) => draw_board(edit frame, app.progress()),
      )
    }

    ui.column(width: :fill, () => {
      ui.panel("Last touches", height: :fit, () => touch_lines(app.board().body))
      legend(app.current_try())
    })
  })

  ui.styled_text([status.line(app)], wraps: false)
  ui.label(status.help_news(app), style: Style { color: :cyan })
  ui.column(height: :fill, () => ui.text(app.level().lesson))
  ui.label("")
  key_line([("←↑↓→", "slide"), ("Tab", "next piece"), ("H B F I", "pick a piece"), ("?", "rules")])
  key_line([
    ("U", "undo"),
    ("R", "restart"),
    ("N P", "next, previous level"),
    ("C", "clue"),
    ("Q", "quit"),
  ])
}

fn header(app: App) {
  ui.row(() => {
    ui.label("Whose Hand Is This   ", style: dim)
    ui.label("{app.level_index + 1}. {app.level().title}", style: bold)
    ui.spacer()
    ui.styled_text(List.filled_by(levels.all.size, index => level_mark(app, index)), wraps: false)
    ui.label("   Moves {app.current_try().turns.size}  Par {app.level().par()}")
  })
}

table mark_symbol(mark: Mark?) -> Str {
  none             => "·"
  some(:with_clue) => "c"
  some(:over_par)  => "+"
  some(:in_par)    => "*"
}

fn level_mark(app: App, index: Size) -> Run {
  style = Style { color: :yellow, reverse: index == app.level_index }
  Run { text: mark_symbol(app.mark(index)), style }
}

fn draw_board(edit frame: tui.Frame, progress: Progress) {
  is_waiting = progress.sliding is none and not progress.current.board.has_rung
  picture =
    scene.picture(progress.current.board, if is_waiting { progress.current.selected } else { none })
  frame.put_frame(
    max(frame.columns - picture.columns, 0) / 2,
    max(frame.rows - picture.rows + 1, 0) / 2,
    picture,
  )
}

// The newest touches line up in the last column, so that hands can be compared at a glance.
fn touch_lines(body: Body) {
  for hand, memory in body.memories {
    var runs: List<Run> = [
      Run { text: " {hand_names[hand]} ", style: Style { bold: body.is_alive(hand) } },
      Run { text: " --".repeat(touches_to_match - memory.size), style: dim },
    ]

    for touch in memory {
      runs.push(Run { text: " " })
      runs.push(Run { text: touch.code(), style: scene.tool_style(touch.kind) })
    }

    if body.is_alive(hand) { runs.push(Run { text: "  YOU", style: bold }) }
    if body.matching_hands().has(hand) {
      runs.push(Run { text: "  tie", style: Style { color: :red } })
    }

    ui.styled_text(runs, wraps: false)
  }
}

table tile_meaning(tile: Tile) -> Str? {
  :floor or :wall => none
  :grille         => "grille: no hands"
  :plate          => "plate"
  :gate           => "gate"
  :bell           => "bell"
}

// Lists the pieces, with a mark by the one that's held, and then what else is in this room.
fn legend(current: Try) {
  legend_line(Run { text: "H ", style: bold }, "your hand", current.selected is :hand)
  for at, tool in current.board.tools {
    glyph = Run { text: scene.tool_glyph(tool.kind), style: scene.tool_style(tool.kind) }
    legend_line(glyph, piece_name(current.board, :tool(at)), current.selected == :tool(at))
  }

  ui.label("")
  for tile in Tile.all {
    meaning = tile_meaning(tile) else continue
    if current.board.room.rows.any(row => row.has(tile)) {
      legend_line(scene.tile_look(tile, current.board.gates_are_open()), meaning, false)
    }
  }
}

fn legend_line(glyph: Run, meaning: Str, is_held: Bool) {
  mark = Run { text: if is_held { "> " } else { "  " }, style: bold }
  ui.styled_text([mark, glyph, Run { text: " {meaning}", style: Style { bold: is_held } }])
}

fn key_line(keys_and_uses: [(Str, Str)]) {
  var runs = List<Run>()
  for (key, use) in keys_and_uses {
    runs.append([Run { text: key, style: bold }, Run { text: " {use}   ", style: dim }])
  }

  ui.styled_text(runs, wraps: false)
}
