// A plain model of what the keys do: picking pieces, undo, restarts, levels, marks, help and
// quitting. Its boards are those of model.tests. It repeats the game's logic on purpose, so that a
// slip there isn't repeated here.
import ./board { Move, Piece }
import ./body { Kind }
import ./levels
import ./model { Model }
import ./player { says_helped }
import ./room { Direction }

// A move, or a restart if it has no direction, with the position, the piece held and the try just
// before it.
pub data PlainStep { before: Model, held: Piece, try_number: Int, direction: Direction? }

// One level of a plain model of the game's keys. It keeps every step in one list, and the number
// of moves of every win in others. Each R begins a try with a new number.
pub data PlainLevel {
  now: Model,
  past: List<PlainStep> = [],
  held: Piece = :tool(0),
  try_number: Int = 0,
  restart_count: Int = 0,
  helped_tries: List<Int> = [],
  own_wins: List<Int> = [],
  helped_wins: List<Int> = [],
}

fn plain_level(index: Int) -> PlainLevel { PlainLevel { now: Model.of(levels.all[index].start()) } }

fn PlainLevel.slide(edit self, direction: Direction) {
  before = @now
  @now.slide(Move { piece: @held, direction })
  if @now != before {
    @past.push(PlainStep { before, held: @held, try_number: @try_number, direction })
  }

  if @now.has_rung and not before.has_rung {
    if @is_helped() { @helped_wins.push(@moves().size) } else { @own_wins.push(@moves().size) }
  }
}

pub fn PlainLevel.is_helped(self) -> Bool { @helped_tries.has(@try_number) }

fn PlainLevel.mark(self, par: Int) -> Str {
  if @own_wins.has(par) { return "*" }
  if not @own_wins.is_empty() { return "+" }
  if @helped_wins.is_empty() { "·" } else { "c" }
}

// The moves since the latest restart.
pub fn PlainLevel.moves(self) -> [PlainStep] {
  restart_at = @past.find_last_where(step => step.direction is none) else return @past
  @past[restart_at + 1..]
}

// Who was mine at each cell of the last of those moves.
pub fn PlainLevel.last_owners(self) -> List<Int> {
  step = @moves().last() else return []
  direction = step.direction else panic("a restart isn't a move")
  step.before.owner_at_each_cell(Move { piece: step.held, direction })
}

// Holds the first piece after the one that's held that's of this kind, or of any if it's none.
fn PlainLevel.hold_next(edit self, kind: Kind?) {
  ring = List.filled_by(@now.tools.size, at => Piece.tool(at)) + [Piece.hand]
  held_at = ring.find(@held) else panic("no such piece")
  for piece in ring[held_at + 1..] + ring[..=held_at] {
    if kind is none or (piece is :tool(at) and kind == @now.tools[at].kind) {
      @held = piece
      return
    }
  }
}

pub data PlainGame {
  levels: List<PlainLevel>,
  at: Int,
  shows_rules: Bool = false,
  is_asking: Bool = false,
  has_quit: Bool = false,
}

pub fn PlainGame.new(at: Int) -> PlainGame {
  PlainGame { levels: List.filled_by(levels.all.size, index => plain_level(index)), at }
}

pub fn PlainGame.marks(self) -> Text {
  var text = ""
  for at, level in @levels { text.add(level.mark(levels.all[at].par())) }
  text
}

// The model works out no clues. It goes by what the player can read, and expects a screen that has
// room to play to say whether a win would earn only a `c`.
pub fn PlainGame.see(edit self, screen: Str) {
  edit level = @levels[@at]
  if screen.contains("Clue: slide") { level.helped_tries.push(level.try_number) }
  has_room = screen.contains("Whose Hand Is This")
  expect screen.contains(says_helped) == (has_room and level.is_helped())
}

pub fn PlainGame.press(edit self, key: Char, has_room: Bool) {
  if replace(edit @is_asking, false) {
    @has_quit = key == 'y'
    return
  }

  if replace(edit @shows_rules, false) and has_room { return }
  if key == 'q' {
    @is_asking = @marks() != "············" or @levels.any(level => not level.past.is_empty())
    @has_quit = not @is_asking
  }

  if not has_room { return }
  edit level = @levels[@at]
  match key {
    'w' => level.slide(:up)
    's' => level.slide(:down)
    'a' => level.slide(:left)
    'd' => level.slide(:right)
    'h' => level.held = :hand
    '\t' => level.hold_next(none)
    'b' => level.hold_next(:brush)
    'f' => level.hold_next(:feather)
    'i' => level.hold_next(:ice)
    'u' => if level.past.pop() is some(step) {
      level.now = step.before
      level.held = step.held
      level.try_number = step.try_number
    }
    'r' => {
      if not level.moves().is_empty() {
        level.past.push(PlainStep {
          before: level.now,
          held: level.held,
          try_number: level.try_number,
          direction: none,
        })
      }

      level.now = plain_level(@at).now
      level.held = :tool(0)
      level.restart_count += 1
      level.try_number = level.restart_count
    }
    'n' => @at = (@at + 1) % @levels.size
    'p' => @at = (@at + @levels.size - 1) % @levels.size
    '\r' => if level.now.has_rung {
      for _ in 0..@levels.size {
        if @marks().char_list()[@at] != '·' { @at = (@at + 1) % @levels.size }
      }
    }
    '?' => @shows_rules = true
    else => {}
  }
}
