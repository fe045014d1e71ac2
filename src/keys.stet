// What each key does. `command_for` decides that, and `obey` only carries it out.
import extra/term_ui as ui
import extra/tui { Event, Key }
import ./app { App, is_same_game, is_untouched }
import ./body { Kind }
import ./clue { Question }
import ./key_code { KeyCode }
import ./room { Direction }
import ./thinker { Thinker }

// An event, as the game sees it.
type Input =
  | key(Key)           // with any letter made small
  | end_of_split_code  // a capital that isn't a letter, as key_code.stet explains
  | modified_key       // with Ctrl, Alt or Shift
  | unnamed_key        // one that the library can't name, such as the keypad's middle key
  | not_a_key          // such as a paste

type Command =
  | slide(Direction)
  | next_piece
  | hold_hand
  | hold_tool(Kind)
  | undo
  | restart
  | change_level(Int)
  | carry_on
  | ask_for_clue
  | ask_for_move
  | show_rules
  | ask_to_quit
  | quit
  | go_back  // from the rules or from Q's question
  | refuse   // the window is too small to play
  | no_use

// The first arm that matches wins. Every command finishes any slide, and takes away the notice that
// the key before it left. With none, even those stay as they are.
fn command_for(input: Input, app: App, has_room: Bool) -> Command? {
  is_asking = app.notice == :quit_question
  match input {
    :not_a_key => none
    // Q's question takes the next key, whatever it is.
    :key(:char('y')) if is_asking => :quit
    _ if is_asking => :go_back
    :unnamed_key => none
    // Nobody makes moves that they can't see. The rules cover the board, and a window that's too
    // small hides both, but says that Q quits.
    _ if has_room and app.notice == :rules => :go_back
    :key(:char('q')) => if app.has_something_to_lose() { :ask_to_quit } else { :quit }
    _ if not has_room => :refuse
    // From here on, the board is in view.
    :key(:up | :char('w')) => :slide(:up)
    :key(:down | :char('s')) => :slide(:down)
    :key(:left | :char('a')) => :slide(:left)
    :key(:right | :char('d')) => :slide(:right)
    :key(:tab | :char(' ')) => :next_piece
    :key(:char('h')) => :hold_hand
    :key(:char('b')) => :hold_tool(:brush)
    :key(:char('f')) => :hold_tool(:feather)
    :key(:char('i')) => :hold_tool(:ice)
    :key(:char('u') | :backspace) => :undo
    :key(:char('r')) => :restart
    :key(:char('n')) => :change_level(1)
    :key(:char('p')) => :change_level(-1)
    :key(:enter) => :carry_on
    :key(:char('c')) => if app.notice is some(:clue(_)) { :ask_for_move } else { :ask_for_clue }
    :key(:char('?')) => :show_rules
    :key(_) | :end_of_split_code | :modified_key => :no_use
  }
}

pub fn handle(edit app: App, has_room: Bool) {
  // `ui.intercept_keys` wouldn't get the keys that the library can't name.
  ui.on_event(event => press(edit app, event, has_room))
}

// Returns false to pass the event on to the library.
fn press(edit app: App, event: Event, has_room: Bool) -> Bool {
  // Only Q ends a game, and then only if there's nothing to lose, or Y answers its question.
  claim before ui.quit() {
    (event is :key(:char('q' | 'Q'), :plain) and is_untouched(old app))
      or (event is :key(:char('y' | 'Y'), :plain) and (old app).notice == :quit_question)
  }

  // Only Q asks that question, and any key at all takes it away.
  claim if app.notice == :quit_question {
    if (old app).notice == :quit_question {
      event is not :key(_, _) | :unknown(_)
    } else {
      event is :key(:char('q' | 'Q'), :plain)
    }
  }

  input = read_input(edit app.key_code, event)
  command = command_for(input, app, has_room) else return false
  obey(edit app, command)

  // The library needs these too, so that Ctrl-C and Ctrl-Z still work.
  input is not :modified_key
}

fn read_input(edit key_code: KeyCode, event: Event) -> Input {
  if key_code.read(event) { return :end_of_split_code }
  match event {
    // Some terminals send Backspace as Ctrl-H.
    :key(:char('h'), :ctrl) => :key(:backspace)
    :key(:char(letter), :plain) => :key(:char(letter.lower_ascii()))
    :key(key, :plain) => :key(key)
    :key(_, _) => :modified_key
    :unknown(_) => :unnamed_key
    else => :not_a_key
  }
}

fn obey(edit app: App, command: Command) {
  // Asking for a clue changes nothing in the game, once any slide has finished.
  claim if command is :ask_for_clue | :ask_for_move and (old app).progress().sliding is none {
    is_same_game(old app, app)
  }

  // A quick player never waits for a slide, and gets the same result as one who watches it.
  app.progress().finish_slide()
  app.notice = none
  match command {
    :slide(direction) => app.progress().push(direction)
    :next_piece => app.progress().select_next()
    :hold_hand => app.progress().select_hand()
    :hold_tool(kind) => app.progress().select_kind(kind)
    :undo => app.progress().undo()
    :restart => app.progress().restart()
    :change_level(count) => app.move_by_levels(count)
    :carry_on => app.carry_on()
    :ask_for_clue => begin_clue(edit app)
    :ask_for_move => app.notice = :clue(:move)
    :show_rules => app.notice = :rules
    :ask_to_quit => app.notice = :quit_question
    :quit => ui.quit()
    :go_back | :refuse | :no_use => {}
  }

  // The thinking, and its answer, last only as long as the clue does.
  if app.notice is not some(:clue(_)) { Thinker.forget() }
}

fn begin_clue(edit app: App) {
  if app.board().has_rung { return }
  app.notice = :clue(:nudge)
  Thinker.ask(Frozen.of(Question.new(app.level(), app.progress())))
}
