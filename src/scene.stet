// Draws a board. A cell is two columns wide, which makes it about square. Everything can be told
// apart without color.
import extra/tui { Color, Frame, Style }
import ./board { Board, Move, Piece }
import ./body { Kind }
import ./pieces { Hand }
import ./room { Cell, Direction, Room, Tile }

pub const hand_names: List<Text> = ["Ada", "Leo", "Max", "Zoe"]

// Tools of one kind are numbered, in the legend as in a clue.
pub fn piece_name(board: Board, piece: Piece) -> Text {
  :tool(at) = piece else return "your hand"
  kind = board.tools[at].kind
  if board.tools.count(tool => tool.kind == kind) == 1 { return "the {kind.name}" }
  "{kind.name} {board.tools[..=at].count(tool => tool.kind == kind)}"
}

const floor_color: Color = :numbered(234)
const ink_color: Color = :numbered(16)
const skin_color: Color = :numbered(216)
const rubber_color: Color = :numbered(103)
const bell_color: Color = :numbered(220)
const gate_color: Color = :numbered(78)

// A hand that faces up, with its thumb on the left.
const hand_picture: List<Text> = [
  "  █ █ █ ▄ ",
  "█ █▄█▄█▄█ ",
  "▀███████▀ ",
]

pub table tool_glyph(kind: Kind) -> Str {
  :brush   => "B≡"
  :feather => "F~"
  :ice     => "I*"
}

table tool_color(kind: Kind) -> Color {
  :brush   => :numbered(179)
  :feather => :numbered(213)
  :ice     => :numbered(117)
}

// Touches are shown in the style of the tool that made them.
pub fn tool_style(kind: Kind) -> Style { Style { color: ink_color, background: tool_color(kind) } }

fn on_floor(color: Color) -> Style { Style { color, background: floor_color } }

pub fn tile_look(tile: Tile, gates_are_open: Bool) -> tui.Run {
  match tile {
    :floor => tui.Run { text: "  ", style: on_floor(:usual) }
    :wall => tui.Run { text: "██", style: on_floor(:numbered(240)) }
    :grille => tui.Run { text: "┼┼", style: on_floor(:numbered(248)) }
    :plate => tui.Run { text: "()", style: on_floor(gate_color) }
    :gate => tui.Run { text: if gates_are_open { "::" } else { "╬╬" }, style: on_floor(gate_color) }
    :bell => tui.Run { text: "▟▙", style: on_floor(bell_color) }
  }
}

// `held` is the piece whose possible slides are marked.
pub fn picture(board: Board, held: Piece?) -> Frame {
  rows = board.room.rows
  var frame = Frame.new((2 * rows[0].size, rows.size))
  gates_are_open = board.gates_are_open()
  for y, row in rows {
    for x, tile in row {
      look = tile_look(tile, gates_are_open)
      frame.put(2 * x, y, look.text, look.style)
    }
  }

  if board.has_rung { draw_ringing(edit frame, board.room.value) }
  if held is some(:tool(at)) { draw_paths(edit frame, board, at) }
  for at in 0..board.hands.size { draw_spots(edit frame, board, at) }
  for at in 0..board.hands.size { draw_hand(edit frame, board, at, held == :hand) }
  for at, tool in board.tools {
    style = Style { ..tool_style(tool.kind), bold: held == :tool(at), underline: held == :tool(at) }
    frame.put(2 * tool.cell.x, tool.cell.y, tool_glyph(tool.kind), style)
  }

  frame
}

// Scatters notes over the floor around the bell.
fn draw_ringing(edit frame: Frame, room: Room) {
  for y, row in room.rows {
    x = row.find(:bell) else continue
    for dy in -2..=2 {
      for dx in -4..=4 {
        if (dx + dy) % 2 == 0 and room.tile(Cell { x: x + dx, y: y + dy }) is :floor {
          frame.put(2 * (x + dx), y + dy, if dy == 0 { "♫" } else { "♪" }, on_floor(bell_color))
        }
      }
    }
  }
}

// Dots the floor as far as a tool would slide in each direction.
fn draw_paths(edit frame: Frame, board: Board, at: Size) {
  style = on_floor(tool_color(board.tools[at].kind))
  for direction in Direction.all {
    var ahead = board
    while ahead.step(Move { piece: :tool(at), direction }) {
      cell = ahead.tools[at].cell
      if board.room.tile(cell) is :floor { frame.put(2 * cell.x, cell.y, "·", style) }
    }
  }
}

fn hand_color(board: Board, at: Size) -> Color {
  if board.body.is_alive(at) { skin_color } else { rubber_color }
}

// The picture's fingers are in the half of each cell that's nearer to the thumb.
fn finger_offset(hand: Hand) -> Int {
  if hand.thumb is :left { 0 } else { 1 }
}

// Numbers the cells where a tool would touch this hand.
fn draw_spots(edit frame: Frame, board: Board, at: Size) {
  hand = board.hands[at]
  for finger in 1..=5 {
    spot = hand.spot(finger)
    if board.room.tile(spot) is :wall | :bell { continue }
    frame.put(2 * spot.x + finger_offset(hand), spot.y, "{finger}", on_floor(hand_color(board, at)))
  }
}

fn draw_hand(edit frame: Frame, board: Board, at: Size, is_hand_held: Bool) {
  hand = board.hands[at]
  is_held = is_hand_held and board.body.is_alive(at)
  color = hand_color(board, at)
  left = 2 * hand.corner.x

  // The background shows the whole block that the hand takes up.
  style = Style { color, background: :numbered(if is_held { 95 } else { 236 }) }
  for row, line in hand_rows(hand) { frame.put(left, hand.corner.y + row, line, style) }

  name = if board.body.is_alive(at) { "YOU" } else { hand_names[at][..] }
  label = if is_held { "<{name}>" } else { " {name} " }
  palm_row = hand.corner.y + (if hand.facing is :up { 2 } else { 0 })
  frame.put(left + 2 + finger_offset(hand), palm_row, label, Style {
    color: ink_color,
    background: color,
  })
}

fn hand_rows(hand: Hand) -> List<Text> {
  var rows = List<Text>()
  for line in hand_picture {
    var chars = line.char_list(), row = ""
    if hand.thumb is :right { chars.reverse() }
    for char in chars {
      row.push_char(if hand.facing is :up { char } else { upside_down(char) })
    }

    rows.push(row)
  }

  if hand.facing is :down { rows.reverse() }
  rows
}

table upside_down(char: Char) -> Char {
  '▀'  => '▄'
  '▄'  => '▀'
  else => char
}
