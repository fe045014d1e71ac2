import random
import ./body { Memory }
import ./levels
import ./model { Model }
import ./pieces { Facing, Side }
import ./room { Tile }
import ./plan

fn slid(take board: Board, piece: Piece, directions: [Direction]) -> Board {
  for direction in directions { board.slide(Move { piece, direction }) }
  board
}

fn Board.living_hand(self) -> Hand { @hands[@body.living] }

// A hand and a brush, with `obstacle` six cells to the right of each.
fn corridor(obstacle: Str) -> Board {
  rows = ["12345........", "aaaaa.....{obstacle}..", "aaaaa........", "....B.....{obstacle}.."]
  plan.read(rows.join("\n"), [""])
}

fn hand_stops_at(obstacle: Str) -> Int {
  slid(corridor(obstacle), :hand, [:right]).living_hand().corner.x
}

test hand_stops_at {
  "." => 8
  "#" => 5
  ":" => 5
  "=" => 5
  "o" => 8
  "I" => 5
  "!" => 5
}

fn brush_stops_at(obstacle: Str) -> Int {
  board = corridor(obstacle)
  brush = board.tools.find_where(tool => tool.kind is :brush) else panic("no brush")
  slid(board, :tool(brush), [:right]).tools[brush].cell.x
}

test brush_stops_at {
  "." => 12
  "#" => 9
  ":" => 12
  "=" => 9
  "o" => 12
  "I" => 9
  "!" => 9
}

test "a tool can't get past a barrier from any side" {
  x = each("#", "=", "!")
  rows = [".......", "...{x}...", ".{x}.B.{x}.", "...{x}...", "12345..", "aaaaa..", "aaaaa.."]
  (direction, stop) = each((Direction.up, 3), (:down, 3), (:left, 2), (:right, 4))
  expect slid(board_of(rows, [""]), :tool(0), [direction]).tools[0].cell == Cell { x: stop, y: 2 }
}

test "a rubber hand stops a hand or a tool, and isn't pushed" {
  board = plan.read("12345..12345...B\naaaaa..bbbbb....\naaaaa..bbbbb....", ["", ""])
  after = slid(slid(board, :hand, [:right]), :tool(0), [:left])
  expect after.hands.map(hand => hand.corner.x) == [2, 7] and after.tools[0].cell.x == 12
}

test "the living hand rings the bell, and a tool doesn't" {
  expect not slid(corridor("!"), :tool(0), [:right]).has_rung
  expect not slid(corridor("#"), :hand, [:right]).has_rung
  expect slid(corridor("!"), :hand, [:right]).has_rung
}

test "nothing moves once the bell has rung" {
  won = slid(corridor("!"), :hand, [:right])
  expect slid(won, each(:hand, :tool(0)), [:left]) == won
}

fn felt(board: Board) -> List<Text> {
  board.body.memories.map(memory => memory.map(touch => touch.code()).join(" "))
}

fn board_of(rows: [Str], memories: [Str]) -> Board { plan.read(rows.join("\n"), memories) }

test "a tool that slides past the fingertips strokes each in turn" {
  board = board_of(["F......", ".12345.", ".aaaaa.", ".aaaaa."], [""])
  expect felt(slid(board, :tool(0), [:right])) == ["F3 F4 F5"]
  expect felt(slid(board, :tool(0), [:right, :left])) == ["F3 F2 F1"]
}

test "a hand that faces down is touched from below, and a mirrored one in the other order" {
  board = board_of([".aaaaa.", ".aaaaa.", ".54321.", "B......"], [""])
  expect felt(slid(board, :tool(0), [:right])) == ["B3 B2 B1"]
}

test "a tool that runs into a finger taps it once, and pressing on does nothing" {
  board = board_of([".I...", ".....", "12345", "aaaaa", "aaaaa"], [""])
  expect felt(slid(board, :tool(0), [:down, :down])) == ["I2"]
  expect felt(slid(board, :tool(0), [:down, :up, :down])) == ["I2 I2"]
}

test "the sides and the wrist feel nothing" {
  board = board_of(["12345B", "aaaaa.", "aaaaa.", "......"], [""])
  expect felt(slid(board, :tool(0), [:down, :left, :up])) == [""]
}

test "a hand that meets two tools at once feels them thumb first" {
  board = board_of(["B..F.", ".....", "54321", "aaaaa", "aaaaa"], [""])
  expect felt(slid(board, :hand, [:up])) == ["F2 B5"]
}

test "a tool at rest isn't felt again when something else moves" {
  board = board_of(["B.....F", "12345..", "aaaaa..", "aaaaa.."], [""])
  expect felt(slid(board, :tool(1), [:down])) == [""]
}

test "a tool slides on after it has moved ownership" {
  board = board_of(["B............", ".12345.12345.", ".aaaaa.bbbbb.", ".aaaaa.bbbbb."], ["", ""])
  after = slid(board, :tool(0), [:right])
  expect after.body.living == 1 and felt(after) == ["", "B3 B4 B5"] and after.tools[0].cell.x == 12
}

test "a hand that goes limp in the middle of a slide stops there, and its heir stays put" {
  rows = [".....B..........", "12345......12345", "aaaaa......bbbbb", "aaaaa......bbbbb"]
  after = slid(board_of(rows, ["", "B5 B4 B3"]), :hand, [:right])
  expect after.body.living == 1 and after.hands.map(hand => hand.corner.x) == [3, 11]
}

test "one tool between two hands touches both in the same instant" {
  rows = [
    "......bbbbb",
    "......bbbbb",
    "......12345",
    ".....B.....",
    "12345.12345",
    "aaaaa.ccccc",
    "aaaaa.ccccc",
  ]

  after = slid(board_of(rows, ["B1 B2 B3", "", ""]), :tool(0), [:right])
  expect after.body.living == 0 and felt(after) == ["B1 B2 B3", "B3 B4 B5", "B3 B4 B5"]
}

test "a gate is open while a hand lies on a plate, and a tool is too light" {
  board = board_of(["B.=...oF", "12345...", "aaaaa...", "aaaaa..o"], [""])
  expect slid(board, :tool(0), [:right]).tools[0].cell.x == 1

  pressed = slid(board, :hand, [:right])
  expect slid(pressed, :tool(0), [:right]).tools[0].cell.x == 6
  expect not slid(pressed, :hand, [:left]).gates_are_open()

  tool_on_plate = slid(board, :tool(1), [:down])
  expect not tool_on_plate.gates_are_open()
}

test "a gate doesn't close on a hand that's passing through" {
  board = board_of(["12345.=.......", "aaaaao=.......", "aaaaa.=......."], [""])
  after = slid(board, :hand, [:right])
  expect after.living_hand().corner.x == 9 and not after.gates_are_open()
}

test "a tool that rests in a gateway holds every gate open, until it leaves" {
  var board = board_of(["B.=#....", "F...=...", "12345...", "aaaaa...", "aaaaa..o"], [""])
  board = slid(slid(board, :hand, [:right]), :tool(0), [:right])
  board = slid(board, :hand, [:left])
  expect board.tools[0].cell.x == 2 and board.gates_are_open()
  expect slid(board, :tool(1), [:right]).tools[1].cell.x == 7

  board = slid(board, :tool(0), [:left])
  expect board.tools[0].cell.x == 0 and not board.gates_are_open()
  expect slid(board, :tool(1), [:right]).tools[1].cell.x == 3
}

// Plays the moves on the board and on the model, and compares all of both after every cell.
fn play_beside_model(take board: Board, moves: [Move]) {
  var model = Model.of(board)
  for move in moves {
    loop {
      goes_on = board.step(move)
      expect goes_on == model.step(move)
      expect Model.of(board) == model
      if not goes_on { break }
    }
  }
}

fn random_moves(edit rng: random.Rng, board: Board, count: Size) -> List<Move> {
  List.filled_by(count, _ => {
    choice = rng.below(board.tools.size + 1)
    piece: Piece = if choice == 0 { :hand } else { :tool(choice - 1) }
    Move { piece, direction: Direction.all[rng.below(4)] }
  })
}

// Each run starts somewhere along a solution, since random moves alone seldom change hands.
test "places, touches and ownership agree with the model at every step" (seed: u64) {
  set_time_limit(120s)
  var rng = random.new(seed)
  for level in levels.all {
    board = level.start()
    known = level.winning_moves()[..rng.below(level.par() + 1)]
    play_beside_model(board, known + random_moves(edit rng, board, 40))
  }
}

// A room that no designer would draw: gates and plates anywhere, and hands that lie close together.
// The hands remember nearly the same things, so that matches and ties are common.
fn crowded_room(edit rng: random.Rng) -> Board {
  odd_tiles: List<Tile> = [:gate, :gate, :gate, :gate, :plate, :plate, :grille, :wall, :bell]
  room = Room {
    rows: List.filled_by(
      9,
      _ => List.filled_by(14, _ => odd_tiles.get(rng.below(110)) else :floor),
    ),
  }

  var hands = List<Hand>(), tools = List<Tool>(), memories = List<Memory>()
  var board: Board? = none
  for _ in 0..60 {
    cell = Cell { x: rng.below(14), y: rng.below(9) }
    if hands.size < 3 and tools.size >= 2 * hands.size - 2 {
      hand = Hand { corner: cell, facing: Facing.all[rng.below(2)], thumb: Side.all[rng.below(2)] }
      text = ["B3 B2 B1", "B3 B4 B5", "B4 B3 B2", "B2 B3 B4", "B3 B2", ""][rng.below(6)]
      memory = body.parse_memory(text) else panic("not a memory")
      board = Board.new(room, hands + [hand], tools, Body.new(memories + [memory])) else continue
      hands.push(hand)
      memories.push(memory)
    } else if tools.size < 5 {
      tool = Tool { kind: if tools.size == 3 { :ice } else { :brush }, cell }
      board = Board.new(room, hands, tools + [tool], Body.new(memories)) else continue
      tools.push(tool)
    }
  }

  board else crowded_room(edit rng)
}

test "the board agrees with the model in crowded rooms" (seed: u64) {
  set_time_limit(120s)
  var rng = random.new(seed)
  for _ in 0..5 {
    board = crowded_room(edit rng)
    play_beside_model(board, random_moves(edit rng, board, 60))
  }
}

test "play in crowded rooms reaches the rare cases" {
  var rng = random.new(1), seen = Set<Text>()
  for _ in 0..100 {
    var board = crowded_room(edit rng)
    for move in random_moves(edit rng, board, 60) {
      was_alive = board.body.living
      board.slide(move)
      if board.body.living != was_alive {
        seen.add(if move.piece is :hand { "limp in mid-slide" } else { "handover by a tool" })
      }

      if board.tools.any(tool => board.room.tile(tool.cell) is :gate) { seen.add("tool in a gate") }
      if board.body.matching_hands().size > 1 { seen.add("tie") }
      if board.has_rung { seen.add("bell") }
    }
  }

  expect seen
    == Set.of(["limp in mid-slide", "handover by a tool", "tool in a gate", "tie", "bell"])
}
