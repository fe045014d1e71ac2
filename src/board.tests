import random
import ./levels
import ./plan

fn slid(take board: Board, piece: Piece, directions: [Direction]) -> Board {
  for direction in directions { board.slide(Move { piece, direction }) }
  board
}

// A hand and a brush, with `obstacle` six cells to the right of each.
fn corridor(obstacle: Str) -> Board {
  rows = ["12345........", "aaaaa.....{obstacle}..", "aaaaa........", "....B.....{obstacle}.."]
  plan.read(rows.join("\n"), [""])
}

fn hand_stops_at(obstacle: Str) -> Int {
  slid(corridor(obstacle), :hand, [:right]).living_hand().corner.x
}

test hand_stops_at {
  "." => 8
  "#" => 5
  ":" => 5
  "=" => 5
  "o" => 8
  "I" => 5
  "!" => 5
}

fn brush_stops_at(obstacle: Str) -> Int {
  board = corridor(obstacle)
  brush = board.tools.find_where(tool => tool.kind is :brush) else panic("no brush")
  slid(board, :tool(brush), [:right]).tools[brush].cell.x
}

test brush_stops_at {
  "." => 12
  "#" => 9
  ":" => 12
  "=" => 9
  "o" => 12
  "I" => 9
  "!" => 9
}

test "a tool can't get past a barrier from any side" {
  x = each("#", "=", "!")
  rows = [".......", "...{x}...", ".{x}.B.{x}.", "...{x}...", "12345..", "aaaaa..", "aaaaa.."]
  (direction, stop) = each((Direction.up, 3), (:down, 3), (:left, 2), (:right, 4))
  expect slid(board_of(rows, [""]), :tool(0), [direction]).tools[0].cell == Cell { x: stop, y: 2 }
}

test "a rubber hand stops a hand or a tool, and isn't pushed" {
  board = plan.read("12345..12345...B\naaaaa..bbbbb....\naaaaa..bbbbb....", ["", ""])
  after = slid(slid(board, :hand, [:right]), :tool(0), [:left])
  expect after.hands.map(hand => hand.corner.x) == [2, 7] and after.tools[0].cell.x == 12
}

test "the living hand rings the bell, and a tool doesn't" {
  expect not slid(corridor("!"), :tool(0), [:right]).has_rung
  expect not slid(corridor("#"), :hand, [:right]).has_rung
  expect slid(corridor("!"), :hand, [:right]).has_rung
}

test "nothing moves once the bell has rung" {
  won = slid(corridor("!"), :hand, [:right])
  expect slid(won, each(:hand, :tool(0)), [:left]) == won
}

fn felt(board: Board) -> List<Text> {
  board.body.memories.map(memory => memory.map(touch => touch.code()).join(" "))
}

fn board_of(rows: [Str], memories: [Str]) -> Board { plan.read(rows.join("\n"), memories) }

test "a tool that slides past the fingertips strokes each in turn" {
  board = board_of(["F......", ".12345.", ".aaaaa.", ".aaaaa."], [""])
  expect felt(slid(board, :tool(0), [:right])) == ["F3 F4 F5"]
  expect felt(slid(board, :tool(0), [:right, :left])) == ["F3 F2 F1"]
}

test "a hand that faces down is touched from below, and a mirrored one in the other order" {
  board = board_of([".aaaaa.", ".aaaaa.", ".54321.", "B......"], [""])
  expect felt(slid(board, :tool(0), [:right])) == ["B3 B2 B1"]
}

test "a tool that runs into a finger taps it once, and pressing on does nothing" {
  board = board_of([".I...", ".....", "12345", "aaaaa", "aaaaa"], [""])
  expect felt(slid(board, :tool(0), [:down, :down])) == ["I2"]
  expect felt(slid(board, :tool(0), [:down, :up, :down])) == ["I2 I2"]
}

test "the sides and the wrist feel nothing" {
  board = board_of(["12345B", "aaaaa.", "aaaaa.", "......"], [""])
  expect felt(slid(board, :tool(0), [:down, :left, :up])) == [""]
}

test "a hand that meets two tools at once feels them thumb first" {
  board = board_of(["B..F.", ".....", "54321", "aaaaa", "aaaaa"], [""])
  expect felt(slid(board, :hand, [:up])) == ["F2 B5"]
}

test "a tool at rest isn't felt again when something else moves" {
  board = board_of(["B.....F", "12345..", "aaaaa..", "aaaaa.."], [""])
  expect felt(slid(board, :tool(1), [:down])) == [""]
}

test "a tool slides on after it has moved ownership" {
  board = board_of(["B............", ".12345.12345.", ".aaaaa.bbbbb.", ".aaaaa.bbbbb."], ["", ""])
  after = slid(board, :tool(0), [:right])
  expect after.body.living == 1 and felt(after) == ["", "B3 B4 B5"] and after.tools[0].cell.x == 12
}

test "a hand that goes limp in the middle of a slide stops there, and its heir stays put" {
  rows = [".....B..........", "12345......12345", "aaaaa......bbbbb", "aaaaa......bbbbb"]
  after = slid(board_of(rows, ["", "B5 B4 B3"]), :hand, [:right])
  expect after.body.living == 1 and after.hands.map(hand => hand.corner.x) == [3, 11]
}

test "one tool between two hands touches both in the same instant" {
  rows = [
    "......bbbbb",
    "......bbbbb",
    "......12345",
    ".....B.....",
    "12345.12345",
    "aaaaa.ccccc",
    "aaaaa.ccccc",
  ]

  after = slid(board_of(rows, ["B1 B2 B3", "", ""]), :tool(0), [:right])
  expect after.body.living == 0 and felt(after) == ["B1 B2 B3", "B3 B4 B5", "B3 B4 B5"]
}

test "a gate is open while a hand lies on a plate, and a tool is too light" {
  board = board_of(["B.=...oF", "12345...", "aaaaa...", "aaaaa..o"], [""])
  expect slid(board, :tool(0), [:right]).tools[0].cell.x == 1

  pressed = slid(board, :hand, [:right])
  expect slid(pressed, :tool(0), [:right]).tools[0].cell.x == 6
  expect not slid(pressed, :hand, [:left]).gates_are_open()

  tool_on_plate = slid(board, :tool(1), [:down])
  expect not tool_on_plate.gates_are_open()
}

test "a gate doesn't close on a hand that's passing through" {
  board = board_of(["12345.=.......", "aaaaao=.......", "aaaaa.=......."], [""])
  after = slid(board, :hand, [:right])
  expect after.living_hand().corner.x == 9 and not after.gates_are_open()
}

test "a tool that rests in a gateway holds every gate open, until it leaves" {
  var board = board_of(["B.=#....", "F...=...", "12345...", "aaaaa...", "aaaaa..o"], [""])
  board = slid(slid(board, :hand, [:right]), :tool(0), [:right])
  board = slid(board, :hand, [:left])
  expect board.tools[0].cell.x == 2 and board.gates_are_open()
  expect slid(board, :tool(1), [:right]).tools[1].cell.x == 7

  board = slid(board, :tool(0), [:left])
  expect board.tools[0].cell.x == 0 and not board.gates_are_open()
  expect slid(board, :tool(1), [:right]).tools[1].cell.x == 3
}

// What follows is a plain model of touching, written from the rules, which calls none of the game's
// code. It looks at what's against what before and after a step, and calls anything new a touch.

// Returns (hand, finger, tool) for each tool that's at a fingertip.
fn meetings(board: Board) -> List<(Int, Int, Int)> {
  var found = List<(Int, Int, Int)>()
  for hand_at, hand in board.hands {
    fingers = if hand.thumb is :left { [1, 2, 3, 4, 5] } else { [5, 4, 3, 2, 1] }
    for tool_at, tool in board.tools {
      finger = fingers.get(tool.cell.x - hand.corner.x) else continue
      if tool.cell.y - hand.corner.y == (if hand.facing is :up { -1 } else { 3 }) {
        found.push((hand_at, finger, tool_at))
      }
    }
  }

  found.sorted()
}

type Model { felt: List<List<Touch>>, owner: Int = 0 }

fn Model.watch(edit self, before: Board, after: Board) {
  for (hand, finger, tool) in meetings(after) {
    if meetings(before).has((hand, finger, tool)) { continue }
    @felt[hand].push(Touch { kind: after.tools[tool].kind, finger })
    if @felt[hand].size > 3 { _ = @felt[hand].remove(0) }
  }

  var alike = List<Int>()
  for hand, touches in @felt {
    if hand != @owner and touches.size == 3 and touches == @felt[@owner] { alike.push(hand) }
  }

  if alike.size == 1 {
    @felt[@owner] = []
    @owner = alike[0]
  }
}

// Each run starts somewhere along a solution, since random moves alone seldom change hands.
test "touches and ownership agree with the model at every step" (seed: u64) {
  var rng = random.new(seed)
  for level in levels.all {
    var board = level.start(), moves = copy level.winning_moves()[..rng.below(level.par())]
    var model = Model { felt: board.body.memories.map(memory => copy memory[..]) }
    for _ in 0..40 {
      choice = rng.below(board.tools.size + 1)
      piece: Piece = if choice == 0 { :hand } else { :tool(choice - 1) }
      moves.push(Move { piece, direction: Direction.all[rng.below(4)] })
    }

    for move in moves {
      loop {
        before = board
        goes_on = board.step(move)
        model.watch(before, board)
        expect board.body.living == model.owner
        expect every hand, memory in board.body.memories { memory == model.felt[hand] }
        if not goes_on { break }
      }
    }
  }
}
