// The wording of the status line, and of the line under it that says that a try is helped.
import extra/tui { Run, Style }
import ./app { App }
import ./clue { Undos, Way }
import ./help
import ./progress { Try }
import ./scene { hand_names, piece_name }
import ./thinker { Thinker }

pub const quit_question = "Quit? Y quits, and loses your marks and moves. Any other key goes back."

pub const warning = Style { bold: true, color: :red }

// Tells of the most pressing thing that there is to tell.
pub fn line(app: App) -> Run {
  if app.notice is some(:quit_question) { return Run { text: quit_question, style: warning } }

  board = app.board()
  if board.has_rung {
    return Run { text: victory_news(app), style: Style { bold: true, color: :yellow } }
  }

  if app.notice is some(:clue(_)) {
    return Run { text: clue_text(app), style: Style { bold: true, color: :cyan } }
  }

  tied = board.body.matching_hands().map(hand => hand_names[hand])
  if tied.size > 1 {
    text = "{tied.join(" and ")} feel just what you do, so you can't tell which is yours."
    return Run { text, style: warning }
  }

  Run { text: handover_news(app.current_try()), style: Style { bold: true, color: :green } }
}

pub fn help_news(app: App) -> Str {
  if help.is_helped(app) { "A clue helped this try. R begins a fresh one." } else { "" }
}

fn victory_news(app: App) -> Text {
  moves = app.current_try().turns.size
  remark = if help.is_helped(app) {
    ", with a clue"
  } else if moves <= app.level().par() {
    ", which is par"
  } else {
    ""
  }

  next = if app.is_finished() {
    "Every bell has rung. Give yourself a hand!"
  } else {
    "Press Enter to go on."
  }

  "Ding! {moves_text(moves)}{remark}. {next}"
}

fn clue_text(app: App) -> Text {
  if help.move_to_show(app) is some(move) {
    return "Clue: slide {piece_name(app.board(), move.piece)} {move.direction.name}."
  }

  found = Thinker.answer() else return "Thinking…"
  match found {
    :way(way) => "Clue: {nudge_text(way)}. C again for a move."
    :no_way(undos) => "Clue: there's no way to the bell from here. {undo_advice(undos)}"
    :cant_tell(count) =>
      "Clue: I can't tell if there's a way from here. {undo_advice(:at_most(count))}"
  }
}

fn undo_advice(undos: Undos) -> Text {
  match undos {
    :fewest(count) => "Undo {moves_text(count)}."
    :at_most(count) => "Undo at most {moves_text(count)}."
  }
}

fn nudge_text(way: Way) -> Text {
  distance = "{moves_text(way.moves)} to the bell"
  hand = way.next_hand else return "{distance}, with no change of hands"
  "{distance}, and {hand_names[hand]} is your next hand"
}

fn moves_text(count: Size) -> Text { count.with_noun("move", "moves") }

fn handover_news(current: Try) -> Text {
  turn = current.turns.last() else return ""
  was = hand_names[turn.before.body.living]
  match current.heirs.map(hand => hand_names[hand]) {
    [] => ""
    [heir] => "{heir} tingles, and is yours. {was} goes limp."
    heirs => "You pass from {was} to {heirs.join(" to ")}."
  }
}
