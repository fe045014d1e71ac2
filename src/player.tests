// Plays the game in a Session, which runs the view with no terminal, and reads what's on its
// screen. A file that uses this needs `with Thinker = Thoughts.new()`.
import extra/term_ui as ui
import ./app { App }
import ./board { Board, Piece }
import ./body { Touch }
import ./clue { Clue }
import ./help { Watch }
import ./levels { Level }
import ./model { Model }
import ./progress { Progress }
import ./room { Direction }
import ./scene { hand_names }
import ./thinker { Thinker }
import ./view { show }

pub data Player { app: App, watch: Watch = Watch.new(), session: ui.Session }

pub fn Player.new(level_number: Size) -> Player {
  Player { app: App.new(level_number - 1), session: ui.Session.new((80, 24)) }
}

// As on a terminal, some time goes by between a frame and whatever comes next. help.stet needs
// that.
pub fn Player.look(edit self) -> Text {
  edit app = @app
  edit watch = @watch
  frame =
    @session.render((edit provider) => with ui.View = edit provider { show(edit app, edit watch) })
  @session.advance(1us)
  frame.text()
}

pub fn Player.wait(edit self, time: Duration) -> Text {
  for _ in 0..time.ms() / 25 {
    _ = @look()
    @session.advance(25ms)
  }

  @look()
}

pub fn Player.resize(edit self, columns: Int, rows: Int) -> Text {
  @session.resize((columns, rows))
  @look()
}

// Returns the screen once the keys have been typed, and any slide has ended. No clue is ready yet.
pub fn Player.type_ahead(edit self, typed: Str) -> Text {
  @session.send_keys(typed)
  _ = @look()
  while @app.progress().sliding is not none { _ = @wait(100ms) }
  @look()
}

// Types each run of keys at once, and waits for its slide and any clue before the next. Spaces part
// the runs.
pub fn Player.press(edit self, runs: Str) -> Text {
  var screen = ""
  for typed in runs.split(' ') {
    screen = @type_ahead(typed)
    question = Thinker.take_question() else continue
    Thinker.settle(question.answer())
    screen = @look()
  }

  screen
}

pub fn Player.status_after(edit self, runs: Str) -> Text { status_line(@press(runs)) }

pub fn screen_after(level_number: Size, runs: Str) -> Text {
  var player = Player.new(level_number)
  player.press(runs)
}

// Does the work of the thinker's task on the question that `type_ahead` left waiting. The clue
// isn't ready for the screen until it's given to `Thinker.settle`.
pub fn work_out_clue(limit: Size? = none) -> Clue {
  question = Thinker.take_question() else panic("nothing was asked")
  if limit is some(positions) { question.answer(positions) } else { question.answer() }
}

pub table slide_key(direction: Direction) -> Str {
  :up    => "w"
  :down  => "s"
  :left  => "a"
  :right => "d"
}

pub fn winning_keys(level: Level) -> Text {
  var typed = ""
  for move in level.winning_moves() {
    tabs = if move.piece is :tool(at) { at + 1 } else { 0 }
    typed.add("h{"\t".repeat(tabs)}{slide_key(move.direction)}")
  }

  typed
}

// For each of the first three levels, keys that win from its start: in par, and then over par.
pub const winning_phrases: List<List<Text>> = [
  ["dhs", "dhws"],
  ["dafdhwd", "dafdhwswd"],
  ["dhds", "dhdws"],
]

// The status line lies under the header and the board.
pub const status_row = 16

pub const says_helped = "A clue helped this try. R begins a fresh one."

pub fn status_line(screen: Str) -> Text { screen.lines()[status_row].trim() }

// The levels' marks come just before the count of moves.
pub fn marks(screen: Str) -> Text { screen.cut_text("   Moves ").0.cut_last(' ').1 else "" }

pub fn rest_of_line(screen: Str, start: Str) -> Text {
  rest = screen.cut_text(start).1 else ""
  rest.cut('\n').0.cut_text("│").0.trim()
}

// Each hand has one line, which has its touches, and then says whether it's alive or in a tie.
pub fn shows_every_touch(screen: Str, board: Board) -> Bool {
  model = Model.of(board)
  every hand, memory in model.felt {
    slots = List<Text>.filled(3 - memory.size, "--") + memory.map(touch => code_of(touch))
    mark = if hand == model.owner { "YOU" } else if model.alike().has(hand) { "tie" } else { "" }
    start = "{hand_names[hand]}  {slots.join(" ")}"
    screen.count(start) == 1 and rest_of_line(screen, start) == mark
  }
}

fn code_of(touch: Touch) -> Text {
  "{touch.kind.name.first_bytes(1).upper_ascii()}{touch.finger}"
}

pub fn shows_board(screen: Str, progress: Progress) -> Bool {
  held: Piece? = if progress.sliding is not none or progress.current.board.has_rung {
    none
  } else {
    progress.current.selected
  }

  scene.picture(progress.current.board, held).text().lines().all(line => screen.contains(line))
}

// Whether this is the right status line, when no clue has been asked for. `owners` has who was mine
// at each cell of the last move.
pub fn is_right_status(line: Str, now: Model, owners: [Int]) -> Bool {
  if now.has_rung { return line.starts_with("Ding!") }
  if now.alike().size > 1 { return line.contains("feel just what you do") }
  var names = owners.map(hand => hand_names[hand])
  names.dedup()
  line == match names {
    [] | [_] => ""
    [was, heir] => "{heir} tingles, and is yours. {was} goes limp."
    else => "You pass from {names.join(" to ")}."
  }
}
