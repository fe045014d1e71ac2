// What each key does.
import extra/term_ui as ui
import extra/tui { Event, Key }
import ./app { App, Notice, is_same_game, is_untouched }
import ./body { Kind }
import ./clue { Question }
import ./room { Direction }
import ./thinker { Thinker }

type Command =
  | slide(Direction)
  | next_piece
  | hold_hand
  | hold_tool(Kind)
  | undo
  | restart
  | change_level(Int)
  | carry_on
  | ask_for_clue
  | show_rules
  | dismiss
  | quit
  | confirm_quit

table command_for(key: Key) -> Command {
  :up or :char('w')        => :slide(:up)
  :down or :char('s')      => :slide(:down)
  :left or :char('a')      => :slide(:left)
  :right or :char('d')     => :slide(:right)
  :tab or :char(' ')       => :next_piece
  :char('h')               => :hold_hand
  :char('b')               => :hold_tool(:brush)
  :char('f')               => :hold_tool(:feather)
  :char('i')               => :hold_tool(:ice)
  :char('u') or :backspace => :undo
  :char('r')               => :restart
  :char('n')               => :change_level(1)
  :char('p')               => :change_level(-1)
  :enter                   => :carry_on
  :char('c')               => :ask_for_clue
  :char('?')               => :show_rules
  :char('q')               => :quit
  :char('y')               => :confirm_quit
  else                     => :dismiss
}

pub fn handle(edit app: App, can_play: Bool) {
  // `ui.intercept_keys` wouldn't get the keys that the library can't name.
  ui.on_event(event => press(edit app, event, can_play))
}

// Returns false to pass the event on to the library.
fn press(edit app: App, event: Event, can_play: Bool) -> Bool {
  // Only Q ends a game, and then only if there's nothing to lose, or Y answers its question.
  claim before ui.quit() {
    (event is :key(:char('q' | 'Q'), :plain) and is_untouched(old app))
      or (event is :key(:char('y' | 'Y'), :plain) and (old app).notice == :quit_question)
  }

  // Only Q asks that question, and any key at all takes it away.
  claim if app.notice == :quit_question {
    if (old app).notice == :quit_question {
      event is not :key(_, _) | :unknown(_)
    } else {
      event is :key(:char('q' | 'Q'), :plain)
    }
  }

  ends_code = app.key_code.read(event)
  command = match event {
    _ if ends_code => Command.dismiss
    // Some terminals send Backspace as Ctrl-H.
    :key(:char('h'), :ctrl) => command_for(:backspace)
    :key(:char(letter), :plain) => command_for(:char(letter.lower_ascii()))
    :key(key, :plain) => command_for(key)
    // These do nothing in the game, but are passed on, so that Ctrl-C and Ctrl-Z still work.
    :key(_, _) => {
      obey(edit app, :dismiss)
      return false
    }
    :unknown(_) if app.notice == :quit_question => :dismiss
    else => return false
  }

  obey(edit app, if is_allowed(command, app.notice, can_play) { command } else { :dismiss })
  true
}

// Nobody makes moves that they can't see. The rules cover the board, and a window that's too small
// hides both.
fn is_allowed(command: Command, notice: Notice?, can_play: Bool) -> Bool {
  if notice == :quit_question { return command is :confirm_quit }
  if command is :confirm_quit { return false }
  if can_play { notice != :rules } else { command is :quit }
}

fn obey(edit app: App, command: Command) {
  // Asking for a clue changes nothing in the game, once any slide has finished.
  claim if command is :ask_for_clue and (old app).progress().sliding is none {
    is_same_game(old app, app)
  }

  // A quick player never waits for a slide, and gets the same result as one who watches it.
  app.progress().finish_slide()
  if command is :ask_for_clue and app.notice is some(:clue(_)) {
    app.notice = :clue(:move)
    return
  }

  app.notice = none
  Thinker.forget()
  match command {
    :slide(direction) => app.progress().push(direction)
    :next_piece => app.progress().select_next()
    :hold_hand => app.progress().select_hand()
    :hold_tool(kind) => app.progress().select_kind(kind)
    :undo => app.progress().undo()
    :restart => app.progress().restart()
    :change_level(count) => app.move_by_levels(count)
    :carry_on => app.carry_on()
    :ask_for_clue => begin_clue(edit app)
    :show_rules => app.notice = :rules
    :dismiss => {}
    :quit if app.has_something_to_lose() => app.notice = :quit_question
    :quit | :confirm_quit => ui.quit()
  }
}

fn begin_clue(edit app: App) {
  if app.board().has_rung { return }
  app.notice = :clue(:nudge)
  Thinker.ask(Frozen.of(Question.new(app.level(), app.progress())))
}
