// Reads a board from a plan, which has one character for each cell:
//
//     .  floor     #  wall     :  grille     =  gate     o  plate     !  bell
//     B  brush     F  feather  I  ice cube
//
// A hand is two rows of `aaaaa`, with its fingers above or below them, as `12345` or `54321`. Hand
// `a` starts out alive, and the others are `b`, `c` and so on.
import ./board { Board }
import ./body { Body, Kind, Memory }
import ./pieces { Facing, Hand, Side, Tool, hand_height, hand_width }
import ./room { Cell, Room, Tile }

pub type PlanError = unknown_symbol | no_hands | no_fingers | bad_memory | crowded

// `memories` has what each hand has already felt, such as "B1 F2", and so says how many there are.
pub fn read(plan: Str, memories: [Str]) -> Board {
  if memories.is_empty() { fail PlanError.no_hands }
  lines = plan.lines()
  var rows = List<List<Tile>>(), tools = List<Tool>()
  for y, line in lines {
    var row = List<Tile>()
    for x, symbol in line.bytes {
      row.push(tile_for(symbol) else fail PlanError.unknown_symbol)
      if Kind.all.first_where(kind => kind.letter.has(symbol)) is some(kind) {
        tools.push(Tool { kind, cell: Cell { x, y } })
      }
    }

    rows.push(row)
  }

  var hands = List<Hand>(), felt = List<Memory>()
  for at, memory in memories {
    hands.push(find_hand(lines, u8(at + 'a')))
    felt.push(body.parse_memory(memory) else fail PlanError.bad_memory)
  }

  Board.new(Room { rows }, hands, tools, Body.new(felt)) else fail PlanError.crowded
}

fn tile_for(symbol: u8) -> Tile? {
  match symbol {
    '#' => :wall
    ':' => :grille
    '!' => :bell
    'o' => :plate
    '=' => :gate
    '.' | 'B' | 'F' | 'I' | 'a'..='d' | '1'..='5' => :floor
    else => none
  }
}

fn find_hand(lines: [Str], letter: u8) -> Hand {
  for y, line in lines {
    x = line.find(letter) else continue
    if thumb_side(lines, Cell { x, y: y - 1 }) is some(thumb) {
      return Hand { corner: Cell { x, y: y - 1 }, facing: :up, thumb }
    }

    thumb = thumb_side(lines, Cell { x, y: y + hand_height - 1 }) else fail PlanError.no_fingers
    return Hand { corner: Cell { x, y }, facing: :down, thumb }
  }

  fail PlanError.no_hands
}

// Returns none unless a row of fingers starts at `start`.
fn thumb_side(lines: [Str], start: Cell) -> Side? {
  line = try lines.get(start.y)
  match try line.slice(start.x, start.x + hand_width) {
    "12345" => :left
    "54321" => :right
    else => none
  }
}

test "a plan gives each hand's place, facing and thumb" {
  board = read(".54321.bbbbb\n.aaaaa.bbbbb\nFaaaaa.12345", ["", "I2"])
  expect board.hands == [
    Hand { corner: Cell { x: 1, y: 0 }, facing: :up, thumb: :right },
    Hand { corner: Cell { x: 7, y: 0 }, facing: :down, thumb: :left },
  ]
  expect board.tools == [Tool { kind: :feather, cell: Cell { x: 0, y: 2 } }]
  expect board.body.living == 0 and board.body.memories[1][0].code() == "I2"
}

test "a faulty plan is refused" {
  expect read("?", [""]) fails :unknown_symbol
  expect read("...", [""]) fails :no_hands
  expect read("aaaaa\naaaaa", [""]) fails :no_fingers
  expect read("12345\naaaaa\naaaaa", ["B9"]) fails :bad_memory
  expect read("12345\naaaaa\naa{each("#", ":", "B")}aa", [""]) fails :crowded
}
