import ./plan

fn slid(take board: Board, piece: Piece, directions: [Direction]) -> Board {
  for direction in directions { board.slide(Move { piece, direction }) }
  board
}

// A hand and a brush, with `obstacle` six cells to the right of each.
fn corridor(obstacle: Str) -> Board {
  rows = ["12345........", "aaaaa.....{obstacle}..", "aaaaa........", "....B.....{obstacle}.."]
  plan.read(rows.join("\n"), [""])
}

fn hand_stops_at(obstacle: Str) -> Int {
  slid(corridor(obstacle), :hand, [:right]).living_hand().corner.x
}

test hand_stops_at {
  "." => 8
  "#" => 5
  ":" => 5
  "I" => 5
  "!" => 5
}

fn brush_stops_at(obstacle: Str) -> Int {
  board = corridor(obstacle)
  brush = board.tools.find_where(tool => tool.kind is :brush) else panic("no brush")
  slid(board, :tool(brush), [:right]).tools[brush].cell.x
}

test brush_stops_at {
  "." => 12
  "#" => 9
  ":" => 12
  "I" => 9
  "!" => 9
}

test "a rubber hand stops a hand or a tool, and isn't pushed" {
  board = plan.read("12345..12345...B\naaaaa..bbbbb....\naaaaa..bbbbb....", ["", ""])
  after = slid(slid(board, :hand, [:right]), :tool(0), [:left])
  expect after.hands.map(hand => hand.corner.x) == [2, 7] and after.tools[0].cell.x == 12
}

test "the living hand rings the bell, and a tool doesn't" {
  expect not slid(corridor("!"), :tool(0), [:right]).has_rung
  expect not slid(corridor("#"), :hand, [:right]).has_rung
  expect slid(corridor("!"), :hand, [:right]).has_rung
}

test "nothing moves once the bell has rung" {
  won = slid(corridor("!"), :hand, [:right])
  expect slid(won, each(:hand, :tool(0)), [:left]) == won
}
